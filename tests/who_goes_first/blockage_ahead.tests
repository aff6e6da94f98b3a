// A train is going to be held up further on, where it would block the line. So it's kept back where
// others can pass it, even if it's still on time.

import random { Rng }
import ../../forecast { Forecast }
import ../../situation { Incident, Report, Situation }
import ../../timetable { Section, Timetable, Train }
import ../models/auditor { Audit }
import ../models/inspector { all_stays, inspect }
import ../support/builders {
  arrival, arrived_at, change, closure, departed_from, departure, fault, headway, line, overtake,
  repeated, train,
}
import ../support/forecasts { causes, delays, is_on_time, predict, timing }
import ../support/replaying { forecast_again }
import ../support/seeds { Generator }
import ../support/worlds { World }

// K's motor has failed at B, where L needs its platform.
fn after_breakdown(
  repaired: Int = 7200,
  others: List<Incident> = [],
  now: Int = 110,
  more: List<Report> = [],
) -> Forecast {
  timetable = line("ABC", :double, [
    train("K", "B1 0 100, C1 400 430"),
    train("L", "A1 100 200, B1 500 530, C1 830 860"),
    train("E", "A2 570 600, B2 900 930, C2 1230 1260", priority: 3),
  ])
  reports: List<Report> = [arrived_at("K", "B", 0), arrived_at("L", "A", 100)]
  motor: List<Incident> = [fault("motor", departure("K", "B"), repaired)]
  predict(timetable, motor + others, now, reports + more)
}

test "an express that has passed a late local doesn't wait for the breakdown ahead of that" {
  held = each(571, 659, 660, 900, 930, 931)
  forecast = after_breakdown(others: [fault("signal", departure("L", "A"), held)])
  expect delays(forecast, "E") == "A 0 0, B 0 0, C 0 0"
  expect delays(forecast, "K") == "B 0 7100, C 7100 7100"
  expect delays(forecast, "L") == "A 0 {max(held, 660) - 200}, B 6730 6730, C 6730 6730"
}

const kept_back = "460 s motor > L at B: platform K > L at A: lost_turn E"

test "a local that would block the line is kept back for an express" {
  forecast = after_breakdown()
  expect delays(forecast, "E") == "A 0 0, B 0 0, C 0 0"
  expect delays(forecast, "L") == "A 0 460, B 6730 6730, C 6730 6730"
  expect causes(forecast, departure("L", "A")) == [kept_back]
  expect forecast.overtakes == [overtake("E", "L", "A", false), overtake("E", "K", "B", false)]
}

test "its wait has the same cause while it's overdue, and once it's reported leaving" {
  left = [arrived_at("E", "A", 570), departed_from("E", "A", 600), departed_from("L", "A", 660)]
  for forecast in [after_breakdown(now: 400), after_breakdown(now: 700, more: left)] {
    expect causes(forecast, departure("L", "A")) == [kept_back]
  }
}

test "a local isn't kept back if that wouldn't pay" {
  forecast = after_breakdown(repaired: 900)
  expect delays(forecast, "L") == "A 0 0, B 430 430, C 430 430"
  expect delays(forecast, "E") == "A 0 0, B 90 90, C 90 90"
}

test "a local is kept back at the last station where the express can pass it" {
  timetable = line("ABCD", :double, [
    train("K", "C1 0 100, D1 400 430"),
    train("L", "A1 100 200, B1 500 530, C1 830 860, D1 1160 1190"),
    train("E", "A2 570 600, B1 900 930, C2 1230 1260, D2 1560 1590", priority: 3),
  ])
  reports = [arrived_at("K", "C", 0), arrived_at("L", "A", 100)]
  forecast =
    predict(timetable, [fault("motor", departure("K", "C"), 7200)], now: 110, reports: reports)
  expect delays(forecast, "E") == "A 0 0, B 0 0, C 0 0, D 0 0"
  expect delays(forecast, "L") == "A 0 460, B 460 460, C 6400 6400, D 6400 6400"
}

// L is due to leave A at 200, before anything goes wrong. E needs its platform at B.
fn with_others(others: List<Train>) -> Timetable {
  var timetable = line(
    "ABC",
    :double,
    others + [
      train("L", "A1 100 200, B1 500 530, Z1 830 860"),
      train("E", "A2 570 600, B1 900 930, C2 1230 1260", priority: 3),
    ],
  )
  timetable.stations.append(line("Z", :double, []).stations)
  timetable.sections.push(Section { from: "B", to: "Z", track: :single, headway })
  timetable
}

// Why L leaves A late, given that E is on time.
fn wait_at_a(timetable: Timetable, incident: Incident) -> List<Text> {
  forecast = predict(timetable, [incident])
  expect is_on_time(forecast, "E")
  causes(forecast, departure("L", "A"))
}

test "a local is kept back from a fault of its own, or from a closure that the express avoids" {
  for incident in [
    fault("trouble", arrival("L", "B"), 7200),
    fault("trouble", departure("L", "B"), 7200),
    closure("trouble", "B", "Z", 300, 7200),
  ] {
    expect wait_at_a(with_others([]), incident) == ["460 s trouble > L at A: lost_turn E"]
  }
}

test "a local is kept back from a wait for an opposing train" {
  // V counts for too much to be kept back itself.
  timetable = with_others([train("V", "Z2 0 130, B2 430 460", priority: 1000)])
  expect wait_at_a(timetable, fault("motor", arrival("V", "B"), 7200))
    == ["460 s motor > L at B: single_track V > L at A: lost_turn E"]
}

test "a local is kept back from a wait for a connection" {
  var timetable = with_others([train("F", "C3 0 130, B3 430 460")])
  timetable.connections.push(change("F", "L", "B", max_wait: 1000))

  expect wait_at_a(timetable, fault("door", departure("F", "C"), 1000))
    == ["460 s door > L at B: connection F > L at A: lost_turn E"]

  // One that's out of reach holds nobody up.
  expect wait_at_a(timetable, fault("door", departure("F", "C"), 2000)) == []
}

test "a local isn't kept back for a late train that it can pass itself" {
  timetable = with_others([train("K", "B2 0 400, Z2 700 730")])
  forecast = predict(timetable, [fault("motor", departure("K", "B"), 7200)])
  expect is_on_time(forecast, "L") and is_on_time(forecast, "E")
}

test "a local isn't kept back for an express that couldn't get through either" {
  timetable = line("ABC", :double, [
    train("K", "B1 0 100, C1 400 430"),
    train("L", "A1 100 200, B1 500 530, C1 830 860"),
    train("E", "A2 570 600, B2 900 930, C2 1230 1260", priority: 1000),
  ])
  expect delays(predict(timetable, [closure("wind", "B", "C", 0, 7200)]), "L").starts_with("A 0 0")
}

test "a train is kept off a single track that it would block, for an opposing one" {
  timetable = line("AB", :single, [
    train("L", "A1 100 200, B1 500 530"),
    train("V", "B2 570 600, A2 900 930"),
  ])
  forecast = predict(timetable, [fault("motor", arrival("L", "B"), 7200)])
  expect is_on_time(forecast, "V")
  expect causes(forecast, departure("L", "A")) == ["760 s motor > L at A: lost_turn V"]
}

const stations = "ABCDEF"

fn station(index: Int) -> Str { stations[index..index + 1] }

// It calls at each station from the one numbered `first`, as a train that reached A at `start`
// would.
fn stopping(name: Str, start: Int, platforms: [Int], priority: Int = 1, first: Int = 0) -> Train {
  calls = List.filled_by(platforms.size - first, offset => {
    index = first + offset
    arrives = start + 330 * index
    "{station(index)}{platforms[index]} {arrives} {arrives + 30}"
  })

  train(name, calls.join(", "), priority)
}

const on_platform_1 = [1, 1, 1, 1, 1, 1]

// L uses platform 1, and is due to leave A at 530. E is `behind` seconds after it all the way. It
// has another platform at the station numbered `blocked`, and at some others. K starts from there,
// and may be due to leave before or after L has left the stations before.
data Scene { timetable: Timetable, blocked: Int, behind: Int, priority: Int, loops: List<Int> }

fn random_scene(edit rng: Rng) -> Scene {
  (blocked, behind, priority) = (1 + rng.below(4), 120 + rng.below(400), 1 + rng.below(4))
  platforms = List.filled_by(6, index => if index == blocked { 2 } else { 1 + rng.below(2) })
  timetable = line(stations, :double, [
    stopping("K", 400 - rng.below(400 + 330 * blocked), on_platform_1, first: blocked),
    stopping("L", 500, on_platform_1),
    stopping("E", 500 + behind, platforms, priority),
  ])
  loops = List.filled_by(blocked, index => Int(index)).filter(index => platforms[index] == 2)
  Scene { timetable, blocked, behind, priority, loops }
}

test "wherever an express passes a late local, and however late that is, it gets through" (
  seed: u64,
) {
  var rng = random.new(seed)
  Scene { timetable, blocked, behind, loops, .. } = random_scene(edit rng)
  if loops.is_empty() { return }

  place = loops[rng.below(loops.size)]
  held = 531 + 330 * place + behind + rng.below(1500)
  forecast = predict(timetable, [
    fault("motor", departure("K", station(blocked)), 9000),
    fault("signal", departure("L", station(place)), held),
  ])
  expect is_on_time(forecast, "E")
}

test "a punctual local waits at the last loop, for the blockage's sake, exactly if that pays" (
  seed: u64,
) {
  var rng = random.new(seed)
  Scene { timetable, blocked, behind, priority, loops } = random_scene(edit rng)
  place = loops.last() else 0
  express_due = 500 + behind + 330 * blocked
  repaired = express_due + if rng.below(2) == 0 { rng.below(400) } else { 5000 }
  world = World {
    timetable,
    incidents: [fault("motor", departure("K", station(blocked)), repaired)],
  }

  // Otherwise L would get in 30 s after the repair, and E a headway later.
  wait = behind + 60
  pays = not loops.is_empty() and (repaired + 90 - express_due) * priority > wait
  forecast = predict(timetable, world.incidents)
  for index in 0..=place {
    expect timing(forecast, departure("L", station(index))).delay
      == if pays and index == place { wait } else { 0 }
  }

  if not pays { return }
  expect timing(forecast, arrival("E", station(blocked))).delay == 0
  expect is_on_time(forecast, "E") or repaired < express_due + 90
  expect forecast.overtakes.any(each => each.passed == departure("L", station(place)).visit)

  leaves = timing(forecast, departure("L", station(place))).expected
  for now in [0, leaves - rng.below(wait), leaves, leaves + rng.below(9000)] {
    expect causes(forecast_again(world, now), departure("L", station(place))) == [
      "{wait} s motor > L at {station(blocked)}: platform K > L at {station(place)}: lost_turn E",
    ]
  }
}

// L0 is to break down at E or F. The other locals follow it `gap` seconds apart, and then come the
// expresses, which can pass them anywhere.
fn busy_day(locals: Size, gap: Int, expresses: Size, blocked: Str) -> Forecast {
  trains = repeated(stopping("L", 100, on_platform_1), locals, gap) + repeated(
    stopping("E", 170 + gap * (locals - 1), [2, 2, 2, 2, 2, 2], priority: 20),
    expresses,
    300,
  )
  predict(line(stations, :double, trains), [fault("motor", departure("L0", blocked), 9000)])
}

test "locals that follow one that's kept back wait at the stations before it" {
  forecast = busy_day(locals: 4, gap: 300, expresses: 1, blocked: "E")
  expect is_on_time(forecast, "E0")
  expect causes(forecast, departure("L2", "C")) == [
    "430 s motor > L1 at E: platform L0 > L1 at D: lost_turn E0 > L2 at D: platform L1 > L2 at C: lost_turn E0",
  ]
}

test "however closely the locals follow each other, the expresses get through" (seed: u64) {
  var rng = random.new(seed)
  (locals, gap, expresses) = (2 + rng.below(3), 140 + rng.below(400), 1 + rng.below(3))
  forecast = busy_day(locals, gap, expresses, blocked: station(4 + rng.below(2)))
  for number in 0..expresses { expect is_on_time(forecast, "E{number}") }
  expect forecast.origins == [:incident("motor")]
}

test "a local is kept back only while its whole wait costs less than the next express would lose" (
  seed: u64,
) {
  var rng = random.new(seed)
  (priority, interval, repaired) = (1 + rng.below(3), 120 + rng.below(500), 1000 + rng.below(3000))
  trains: List<Train> = [train("K", "B1 0 100, C1 400 430"), train("L", "A1 100 200, B1 500 530")]
  expresses = repeated(train("E", "A2 570 600, B2 900 930", priority), 12, interval)
  world = World {
    timetable: line("ABC", :double, trains + expresses),
    incidents: [fault("motor", departure("K", "B"), repaired)],
  }

  var leaves = 200
  for express_leaves in 600..600 + 12 * interval by interval {
    express_loss = (repaired + 90) - (express_leaves + 300)
    if express_loss * priority <= express_leaves + 60 - 200 { break }
    leaves = express_leaves + 60
  }

  for now in [0, 200, max(leaves - 1, 200)] {
    expect timing(forecast_again(world, now), departure("L", "A")).expected == leaves
  }
}

// In each, a change of order that's made afterward takes away the reason for a punctual train's
// wait.
test "a train that was kept back in vain is still blamed on what was expected to hold it up" {
  for world in [Generator.world.draw(seed: 28719), Generator.corridor.draw(seed: 85124)] {
    situation = Situation { now: 0, reports: [], incidents: world.incidents }
    forecast = predict(world.timetable, world.incidents)
    expect forecast.origins.all(origin => origin is :incident(_))
    inspect(world.timetable, situation, forecast)
  }
}

test "the model doesn't let a wait in vain be blamed on an origin that had no part in the jam" {
  World { timetable, incidents } = Generator.corridor.draw(seed: 85124)

  elsewhere = fault("elsewhere", departure("t0-7", "s0"), 170)
  situation = Situation { now: 0, reports: [], incidents: incidents + [elsewhere] }
  forecast = predict(timetable, situation.incidents)
  audit = Audit { timetable, situation, forecast, stays: all_stays(timetable, forecast) }

  var step = copy audit.stays.filter(stay => stay.start.event == departure("t0-1", "s1"))[0].start
  expect step.timing.delay == 7 and audit.overblamed(step) == []

  step.timing.causes[0].origin =
    forecast.origins.find(:incident("elsewhere")) else panic("no origin")
  expect audit.overblamed(step) == [:incident("elsewhere")]
}

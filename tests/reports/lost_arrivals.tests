// Arrivals that go unreported: off single track, and of a connection's feeder.

import random
import ../../forecast { Forecast, Outcome }
import ../../knockon { Railway }
import ../../situation { BadSituation, Incident, Report, Situation }
import ../../timetable { Timetable, Track, Train }
import ../models/inspector { all_stays, inspect, is_shown_to_have_arrived }
import ../support/builders {
  arrival, arrived_at, change, departed_from, departure, fault, line, train,
}
import ../support/forecasts { delays, known_timing, predict, times, timing }
import ../support/replaying { reports_of }
import ../support/worlds { random_world }

fn crossing(track: Track = :single) -> Timetable {
  line("ABC", track, [
    train("U", "A1 0 30, B1 330 360, C1 660 690"),
    train("V", "B2 300 420, A2 720 750"),
  ])
}

// U has left A on time, and V has since left B.
fn with_v_leaving(left: Int, incidents: List<Incident> = []) -> Forecast {
  reports = [departed_from("U", "A", 30), departed_from("V", "B", left)]
  predict(crossing(), incidents, now: 430, reports: reports)
}

test "a train is taken to have arrived once an opposing one has entered the section" {
  forecast = with_v_leaving(420)
  expect delays(forecast, "U") == "A - 0, B - 70, C 70 70"
  expect delays(forecast, "V") == "B - 0, A 0 0"
}

test "that stays so once the opposing train has got through" {
  reports = [departed_from("U", "A", 30), departed_from("V", "B", 420), arrived_at("V", "A", 720)]
  expect delays(predict(crossing(), now: 800, reports: reports), "U") == "A - 0, B - 440, C 440 440"
}

test "a train that couldn't have arrived by then is head-on" {
  expect with_v_leaving(330) succeeds
  expect with_v_leaving(329) fails :head_on("U", "V")
  expect with_v_leaving(420, [fault("motor", arrival("U", "B"), 420)]) succeeds
  expect with_v_leaving(420, [fault("motor", arrival("U", "B"), 421)]) fails :head_on("U", "V")
}

test "an opposing train shows nothing on double track, or if its entry isn't reported" {
  left: List<Report> = [departed_from("U", "A", 30)]
  for forecast in [
    predict(crossing(:double), now: 800, reports: left + [departed_from("V", "B", 420)]),
    predict(crossing(), now: 800, reports: left + [arrived_at("V", "A", 720)]),
  ] {
    expect delays(forecast, "U") == "A - 0, B 470 470, C 470 470"
  }
}

// A train on the one section from A to B, which it's reported to have entered.
data Run { name: Text, from: Text, to: Text, entered: Int, soonest: Int, is_reported_off: Bool }

fn Run.is_off(self, runs: [Run]) -> Bool {
  @is_reported_off
    or runs.any(
      other => other.from == @to and other.entered > @entered and other.entered >= @soonest
    )
}

test "trains are head-on exactly if neither is reported or shown to have arrived" (seed: u64) {
  var rng = random.new(seed), trains = List<Train>(), runs = List<Run>()
  var reports = List<Report>(), incidents = List<Incident>()
  for number in 0..3 {
    (from, to) = [("A", "B"), ("B", "A")][rng.below(2)]
    (name, platform, due, run) = ("t{number}", number + 1, 100 * number, 10 * rng.below(4))
    trains.push(train(name, "{from}{platform} {due}, {to}{platform} {due + run}"))

    (entered, held) = (100 + 10 * rng.below(8) + rng.below(2), 10 * rng.below(20))
    is_reported_off = rng.below(4) == 0
    reports.push(departed_from(name, from, entered))
    if is_reported_off { reports.push(arrived_at(name, to, entered + run)) }
    incidents.push(fault("motor", arrival(name, to), held))
    runs.push(Run { name, from, to, entered, soonest: max(entered + run, held), is_reported_off })
  }

  still_on = runs.filter(run => not run.is_off(runs))
  is_head_on = still_on.any(run => run.from != still_on[0].from)
  timetable = line("AB", :single, trains)
  forecast = predict(timetable, incidents, now: 210, reports: reports) catch problem {
    expect is_head_on and problem is BadSituation(:head_on(_, _))
    return
  }

  expect not is_head_on
  for run in runs {
    expect (known_timing(forecast, arrival(run.name, run.to)) is none)
      == (run.is_off(runs) and not run.is_reported_off)
  }
}

test "a day keeps every rule without the arrivals that opposing trains show" (seed: u64) {
  var rng = random.new(seed)
  world = random_world(edit rng)
  railway = Railway.new(world.timetable)
  day = predict(world.timetable, world.incidents)
  stays = all_stays(world.timetable, day)
  for now in 10 + rng.below(20)..250 by 20 {
    reports = reports_of(edit rng, world, day, now, 1)
    full = Situation { now, reports, incidents: world.incidents }
    lost = stays.filter(stay => is_shown_to_have_arrived(world.timetable, full, stay.end.event))
    if lost.is_empty() { continue }

    situation = Situation {
      ..full,
      reports: reports.filter(report => not lost.any(stay => stay.end.event == report.event)),
    }

    inspect(world.timetable, situation, railway.forecast(situation))
  }
}

fn with_change(timetable: Timetable, feeder: Str, onward: Str, transfer: Int) -> Timetable {
  Timetable { ..timetable, connections: [change(feeder, onward, "B", transfer, max_wait: 300)] }
}

// F's passengers need 300 s to reach O, which is due to leave B at 700. F is next seen leaving B.
fn outcome_if_feeder_left(left: Int) -> Outcome {
  timetable = line("ABC", :double, [
    train("F", "A1 0 30, B1 330 360, C1 660 690"),
    train("O", "B2 300 700, A2 1000 1030"),
  ])
  reports = [arrived_at("O", "B", 300), departed_from("F", "A", 30), departed_from("F", "B", left)]
  forecast = predict(with_change(timetable, "F", "O", 300), now: 650, reports: reports)
  expect timing(forecast, departure("O", "B")).expected == 700
  forecast.connections[0]
}

test outcome_if_feeder_left {
  430 => :made
  431 => :unknown
  640 => :unknown
}

// U's passengers need 320 s to reach O, which is due to leave B at 720.
fn outcome_if_opposed(entered: Int, more: List<Report> = []) -> Outcome {
  var timetable = crossing()
  timetable.trains.push(train("O", "B3 300 720, C3 1020 1050"))
  reports: List<Report> = [departed_from("U", "A", 30), departed_from("V", "B", entered)]
  predict(with_change(timetable, "U", "O", 320), now: 440, reports: reports + more).connections[0]
}

test "a feeder had come off single track by the time that an opposing train entered" {
  expect outcome_if_opposed(400) == :made
  expect outcome_if_opposed(401) == :unknown
  expect outcome_if_opposed(400, [departed_from("U", "B", 440)]) == :made
  expect outcome_if_opposed(401, [departed_from("U", "B", 430)]) == :made
}

test "a connection is promised exactly if the latest arrival that the reports allow would do" (
  seed: u64,
) {
  var rng = random.new(seed)
  feeder = train("F", "A1 0 30, B1 130 160, C1 260 290, D1 390 420", slack: 10 * rng.below(3))
  onward = train("O", "B2 0 {600 + 10 * rng.below(10)}, A2 900 930")
  transfer = 10 + 10 * rng.below(46)
  timetable = with_change(line("ABCD", :double, [feeder, onward]), "F", "O", transfer)
  incidents: List<Incident> = [fault("door", departure("F", "A"), 10 * rng.below(25))]

  // The feeder arrives, and runs on as fast as it can until it's next seen.
  arrived = 350 + 10 * rng.below(10) + rng.below(2)
  next_seen = [
    departed_from("F", "B", arrived + 30),
    arrived_at("F", "C", arrived + 30 + feeder.calls[2].min_run),
    departed_from("F", "C", arrived + 60 + feeder.calls[2].min_run),
  ][rng.below(3)]
  forecast = predict(timetable, incidents, now: 610, reports: [next_seen])

  is_in_time = arrived + transfer <= timing(forecast, departure("O", "B")).expected
  expect forecast.connections[0] is not :missed
  expect (forecast.connections[0] is :unknown) == not is_in_time
}

// README.md gives this as a limit.
test "a connection that's surely missed is unknown until the onward departure is reported" {
  trains: List<Train> = [train("P", "A1 0 30, B1 330 360"), train("O", "B2 300 450, C1 750 780")]
  timetable = Timetable { ..line("ABC", :double, trains), connections: [change("P", "O", "B")] }
  door = fault("door", departure("P", "A"), 2000)
  reports: List<Report> = [arrived_at("O", "B", 300), arrived_at("O", "C", 750)]
  forecast = predict(timetable, [door], now: 760, reports: reports)
  expect times(forecast, "P") == "A 0 2000, B 2300 2330"
  expect times(forecast, "O") == "B 300 -, C 750 780"
  expect forecast.connections == [:unknown]

  complete = reports + [departed_from("O", "B", 450)]
  expect predict(timetable, [door], now: 760, reports: complete).connections == [:missed]
}

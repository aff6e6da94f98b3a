// A wait that a train's known delay brought about keeps its causes as it happens.

import random { Rng }
import ../../forecast { Forecast, Origin }
import ../../knockon { Railway }
import ../../situation { Situation }
import ../../timetable { Track, Train }
import ../models/inspector { all_stays }
import ../support/builders {
  arrival, arrived_at, closure, departed_from, departure, fault, line, train,
}
import ../support/forecasts { causes, predict, timing }
import ../support/replaying { forecast_again, reports_of }
import ../support/seeds { Generator, sweep }
import ../support/worlds { World }

// P is late enough to leave A behind Q, which then breaks down before B. P gets there at `arrived`.
fn behind_breakdown(now: Int, arrived: Int = 3060) -> List<Text> {
  timetable =
    line("AB", :double, [train("P", "A1 0 30, B1 330 360"), train("Q", "A2 600 630, B1 930 960")])
  reports = [
    arrived_at("Q", "A", 600),
    departed_from("Q", "A", 630),
    arrived_at("Q", "B", 3000),
    departed_from("Q", "B", 3030),
    arrived_at("P", "A", 0),
    departed_from("P", "A", 900),
    arrived_at("P", "B", arrived),
  ]
  faults = [fault("door", departure("P", "A"), 900), fault("motor", arrival("Q", "B"), 3000)]
  forecast = predict(timetable, faults, now, reports.filter(report => report.time <= now))
  expect timing(forecast, arrival("P", "B")).expected == arrived
  causes(forecast, arrival("P", "B"))
}

const known_causes: List<Text> = ["1860 s motor > P at B: following Q", "870 s door"]

test "a wait behind a broken-down train has the same causes before, during and afterward" {
  expect behind_breakdown(each(900, 2400, 3200)) == known_causes
}

test "any time beyond that wait is unexplained" {
  expect behind_breakdown(3200, 3100) == known_causes + ["40 s lost by the arrival of P at B"]
}

test "a wait for several trains in turn keeps its cause" {
  timetable = line("AB", :double, [
    train("P", "A1 0 30, B1 330 360"),
    train("E", "A2 200 230, B2 530 560", priority: 3),
    train("F", "A3 400 430, B3 730 760", priority: 3),
  ])
  world = World { timetable, incidents: [closure("wind", "A", "B", 0, 900)] }
  forecast = forecast_again(world, each(0, 930, 1000, 1100))
  expect ["E", "F", "P"].map(name => timing(forecast, departure(name, "A")).expected)
    == [900, 960, 1020]
  expect causes(forecast, departure("P", "A")) == ["990 s wind"]
}

test "a train that could have made up its delay, but for the one that passed it, keeps its cause" {
  timetable = line("AB", :double, [
    train("P", "A1 0 30, B1 330 360", slack: 200),
    train("E", "A2 135 165, B2 465 495", priority: 5),
  ])
  world = World { timetable, incidents: [fault("door", departure("P", "A"), 205)] }
  expect causes(forecast_again(world, each(0, 300, 600)), arrival("P", "B"))
    == ["195 s door > P at B: lost_turn E"]
}

// Every arrival and departure, with its time and each origin's seconds.
fn accounts(world: World, forecast: Forecast) -> List<(Int, Map<Origin, Int>)> {
  all_stays(world.timetable, forecast).flat_map(stay => [stay.start, stay.end]).map(step => {
    (
      step.timing.expected,
      Map.of(step.timing.causes, cause => (forecast.origins[cause.origin], cause.seconds)),
    )
  })
}

// P is held at A while up to four later trains, going either way, are let by in turn.
fn random_queue(edit rng: Rng) -> World {
  var trains: List<Train> = [train("P", "A1 0 30, B1 330 360", slack: rng.below(250))]
  var due: Int = 0
  track = Track.all[rng.below(2)]
  for number in 0..=rng.below(4) {
    due += rng.below(200) + if track is :single { 360 } else { 90 }
    (from, to) = if track is :single and rng.below(2) == 0 { ("B", "A") } else { ("A", "B") }
    calls = "{from}3 {due} {due + 30}, {to}{1 + rng.below(2)} {due + 330} {due + 360}"
    trains.push(train("t{number}", calls, priority: 1 + rng.below(5)))
  }

  until = 31 + rng.below(due + 300)
  incident = [fault("door", departure("P", "A"), until), closure("wind", "A", "B", 0, until)]
  World { timetable: line("AB", track, trains), incidents: [incident[rng.below(2)]] }
}

test "behind any trains, and any that then breaks down, a wait keeps its causes as it happens" (
  seed: u64,
) {
  var rng = random.new(seed), world = random_queue(edit rng)

  // The breakdown becomes known once P has set out, so nobody is kept back from it.
  railway = Railway.new(world.timetable)
  planned = predict(world.timetable, world.incidents)
  left = timing(planned, departure("P", "A")).expected
  reports = reports_of(edit rng, world, planned, left, 1)
  broken = world.timetable.trains[rng.below(world.timetable.trains.size)]
  end = arrival(broken.name, broken.calls[1].station)
  if timing(planned, end).expected > left {
    world.incidents.push(fault("motor", end, left + rng.below(3000)))
  }

  first = railway.forecast(Situation { now: left, reports, incidents: world.incidents })
  expect first.origins.all(origin => origin is :incident(_))

  for now in [timing(first, arrival("P", "B")).expected - rng.below(50), 100_000] {
    later = railway.forecast(Situation {
      now,
      reports: reports_of(edit rng, world, first, now, 1),
      incidents: world.incidents,
    })

    expect causes(later, arrival("P", "B")) == causes(first, arrival("P", "B"))
    expect causes(later, departure("P", "A")) == causes(planned, departure("P", "A"))
  }
}

// README.md gives the exceptions as a limit.
test "on random railways, a day that goes as forecast nearly always ends with the same causes" {
  set_time_limit(120s)
  found = sweep(Generator.all, seeds: 300, world => {
    before = accounts(world, predict(world.timetable, world.incidents))
    afterward = accounts(world, forecast_again(world, now: 100_000))
    if afterward == before { [] } else { ["changed"] }
  })

  expect found == ["corridor 45: changed", "corridor 86: changed"]
}

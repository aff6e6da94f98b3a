// An arrival at a terminus goes unreported, and the train that it forms is then reported there.

import random
import ../../forecast { Forecast }
import ../../knockon { Railway }
import ../../situation { Event, Incident, Report, Side, Situation }
import ../../timetable { Timetable, Track, Train, Visit }
import ../models/carriages { shown_by_next_trains }
import ../models/inspector { inspect }
import ../support/builders {
  arrival, arrived_at, change, departed_from, departure, fault, forms, line, train, train_named,
  visit_at,
}
import ../support/forecasts { causes, predict, times }
import ../support/replaying { reports_of }
import ../support/worlds { random_circulation }

fn terminus(track: Track, v_platform: Str = "B1", others: List<Train> = []) -> Timetable {
  trains: List<Train> = [
    train("P", "A1 0 30, B1 330 360"),
    train("V", "{v_platform} 570 600, A2 900 930"),
  ]
  Timetable { ..line("AB", track, trains + others), turnarounds: [forms("P", "V")] }
}

fn seen(left: Int) -> List<Report> { [departed_from("P", "A", left), arrived_at("V", "B", 570)] }

test "a train is taken to have arrived once the one that it forms is reported at its platform" {
  forecast = predict(terminus(each(Track.all)), now: 580, reports: seen(30))
  expect times(forecast, "P") == "A - 30, B - -"
  expect times(forecast, "V") == "B 570 600, A 900 930"
  expect forecast.origins == []
}

fn after_door(left: Int) -> Forecast {
  predict(
    terminus(:single),
    [fault("door", departure("P", "A"), left)],
    now: 580,
    reports: seen(left),
  )
}

test "it came as early as it could, and the next train waits for the minimum turn" {
  expect times(after_door(200), "V") == "B 570 680, A 980 1010"
  expect causes(after_door(200), departure("V", "B")) == ["80 s door > V at B: turnaround P"]
  expect times(after_door(270), "P") == "A - 270, B - -"
  expect times(after_door(270), "V") == "B 570 750, A 1050 1080"
}

fn motor(until: Int) -> List<Incident> { [fault("motor", arrival("P", "B"), until)] }

test "it's still outside if it couldn't have arrived, or the next train has spare carriages" {
  expect after_door(271) fails :gridlock(_)
  expect predict(terminus(:single), motor(571), now: 580, reports: seen(30)) fails :gridlock(_)
  expect predict(terminus(:single), motor(570), now: 580, reports: seen(30)) succeeds
  expect predict(terminus(:single), now: 580, reports: seen(30), spare_carriages: [
    "V",
  ]) fails :gridlock(_)
}

test "no train is queued behind one that's taken to have arrived" {
  timetable = terminus(:double, others: [train("Q", "A1 370 400, B2 700 730")])
  reports = seen(30) + [departed_from("Q", "A", 400)]
  forecast =
    predict(timetable, [fault("crew", departure("V", "B"), 3000)], now: 580, reports: reports)
  expect times(forecast, "P") == "A - 30, B - -"
  expect times(forecast, "Q") == "A - 400, B 700 730"
  expect times(forecast, "V") == "B 570 3000, A 3300 3330"
}

test "a report at another platform shows nothing" {
  forecast = predict(terminus(:double, "B2"), now: 580, reports: seen(30))
  expect times(forecast, "P") == "A - 30, B 580 610"
  expect times(forecast, "V") == "B 570 600, A 900 930"
}

// P can't have arrived before 580.
fn p_after(reports_of_v: List<Report>) -> Text {
  reports = reports_of_v + [departed_from("P", "A", 280)]
  times(predict(terminus(:double), now: 900, reports: reports), "P")
}

test "only the next train's first report counts, which may be of its leaving the platform" {
  expect p_after([departed_from("V", "B", 600)]) == "A - 280, B - -"
  expect p_after([arrived_at("V", "B", 570), departed_from("V", "B", 600)]) == "A - 280, B 900 930"
  expect p_after([arrived_at("V", "A", 900)]) == "A - 280, B 900 930"
}

// P also has passengers for O.
fn with_connection(track: Track) -> Timetable {
  Timetable {
    ..line("ABC", track, terminus(track).trains + [train("O", "B2 870 900, C1 1200 1230")]),
    connections: [change("P", "O", "B")],
    turnarounds: [forms("P", "V")],
  }
}

test "the next train's report at its platform settles no connection" {
  forecast = predict(with_connection(each(Track.all)), now: 580, reports: seen(30))
  expect times(forecast, "P") == "A - 30, B - -"
  expect times(forecast, "V") == "B 570 600, A 900 930"
  expect times(forecast, "O") == "B 870 900, C 1200 1230"
  expect forecast.connections == [:unknown]
}

test "its leaving settles one only on single track, which the feeder must have come off" {
  reports = seen(30) + [departed_from("V", "B", 600)]
  expect predict(with_connection(:double), now: 610, reports: reports).connections == [:unknown]
  expect predict(with_connection(:single), now: 610, reports: reports).connections == [:made]
}

fn last_visit(found: Train) -> Visit { visit_at(found, found.calls.size - 1) }

// Loses the last call of each train whose carriages are reported at that platform as another.
fn without_last_calls(timetable: Timetable, take situation: Situation) -> Situation {
  for turnaround in timetable.turnarounds {
    (first, next) =
      (train_named(timetable, turnaround.first), train_named(timetable, turnaround.next))
    if first.calls.last()?.platform == next.calls[0].platform
        and situation.reports.any(report => report.event.visit.train == next.name) {
      situation.reports.retain(report => report.event.visit != last_visit(first))
    }
  }

  situation
}

// Reports a train's last call, as early as it could have been and no later than `shown`.
fn earliest_last_call(found: Train, situation: Situation, shown: Int) -> List<Report> {
  call = found.calls[found.calls.size - 1]
  var time: Int = situation.reports
      .filter(report => report.event.visit.train == found.name)
      .map(report => report.time)
      .max()
    else panic("no report")

  var reports = List<Report>()
  for (side, due, least) in [
    (Side.arrival, call.arrival, call.min_run),
    (Side.departure, call.departure, call.min_dwell),
  ] {
    event = Event { visit: last_visit(found), side }
    time = max(time + least, due)
    for incident in situation.incidents {
      if incident.effect is :holds(held, until) and held == event { time = max(time, until) }
    }

    reports.push(Report { event, time: min(time, shown) })
  }

  reports
}

fn predictions(forecast: Forecast) -> List<Int> {
  forecast.trains
    .flat_map(found => found.calls.flat_map(call => [call.arrival, call.departure]))
    .filter_map(found => if found?.is_reported == false { found?.expected } else { none })
}

test "without the last calls that next trains show, a day goes on as if they had been early" (
  seed: u64,
) {
  var rng = random.new(seed)
  world = random_circulation(edit rng)
  railway = Railway.new(world.timetable)
  day = predict(world.timetable, world.incidents)
  for now in 10 + rng.below(40)..250 by 40 {
    reports = reports_of(edit rng, world, day, now, 1)
    situation =
      without_last_calls(world.timetable, Situation { now, reports, incidents: world.incidents })
    if situation.reports == reports { continue }

    forecast = railway.forecast(situation)
    inspect(world.timetable, situation, forecast)

    var restored = copy situation
    for name, shown in shown_by_next_trains(world.timetable, situation) {
      restored.reports.append(
        earliest_last_call(train_named(world.timetable, name), situation, shown)
      )
    }

    expect predictions(forecast) == predictions(railway.forecast(restored))
  }
}

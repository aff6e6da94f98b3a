// Forecasts that start from where the trains are reported to be.

import random
import ../../situation { BadSituation, Report }
import ../../timetable { Timetable, Track, Train }
import ../models/inspector { all_stays, is_safely_ahead }
import ../support/builders {
  arrival, arrived_at, change, closure, departed_from, departure, fault, line, train,
}
import ../support/forecasts { causes, delays, predict, timing }

// They're due to cross at B, where the down train takes passengers from the up train.
fn crossing() -> Timetable {
  trains = [
    train("up", "A1 0 30, B1 330 390, C1 690 720"),
    train("down", "C2 0 30, B2 330 390, A2 690 720"),
  ]
  connection = change("up", "down", "B", transfer: 30, max_wait: 60)
  Timetable { ..line("ABC", :single, trains), connections: [connection] }
}

test "a reported delay spreads, and is unexplained if no incident is known" {
  reports = [departed_from("up", "A", 130), departed_from("down", "C", 30)]
  forecast = predict(crossing(), now: 200, reports: reports)
  expect delays(forecast, "up") == "A - 100, B 100 70, C 70 70"
  expect timing(forecast, departure("up", "A")).is_reported
  expect not timing(forecast, arrival("up", "B")).is_reported
  expect causes(forecast, arrival("down", "A"))
    == ["100 s lost by the departure of up at A > down at B: single_track up"]
}

test "a train that's overdue is expected no sooner than now" {
  reports = [departed_from("up", "A", 30), arrived_at("down", "B", 330)]
  forecast = predict(crossing(), now: 340, reports: reports)
  expect causes(forecast, arrival("up", "B")) == ["10 s lost by the arrival of up at B"]
}

test "a train with no report hasn't set out, and is taken to be ready at its platform" {
  reports: List<Report> = [departed_from("down", "C", 30)]
  expect delays(predict(crossing(), now: 30, reports: reports), "up") == "A 0 0, B 0 0, C 0 0"
  expect delays(predict(crossing(), now: 40, reports: reports), "up") == "A 0 10, B 10 0, C 0 0"
}

test "a reported delay is traced to its incident, even if only the latest positions are given" {
  reports = [departed_from("up", "B", 460), departed_from("down", "B", 495)]
  forecast =
    predict(crossing(), [fault("door", departure("up", "A"), 130)], now: 500, reports: reports)
  expect causes(forecast, arrival("up", "C")) == ["70 s door"]
  expect causes(forecast, arrival("down", "A"))
    == ["100 s door > down at B: single_track up", "5 s lost by the departure of down at B"]
  expect forecast.connections == [:unknown]
}

test "a report overrules an incident that ended early" {
  reports = [departed_from("up", "A", 50), departed_from("down", "C", 30)]
  forecast =
    predict(crossing(), [fault("door", departure("up", "A"), 600)], now: 60, reports: reports)
  expect causes(forecast, arrival("up", "B")) == ["20 s door"]
}

test "an early report is repeated as it is, and the train then waits for its time" {
  reports = [departed_from("up", "A", 20), departed_from("down", "C", 30)]
  forecast = predict(crossing(), now: 30, reports: reports)
  expect timing(forecast, departure("up", "A")).expected == 20
  expect delays(forecast, "up") == "A - 0, B 0 0, C 0 0"
  expect timing(forecast, departure("up", "B")).expected == 390
}

test "a train that has reached its last station clears the platform by itself" {
  timetable =
    line("AB", :double, [train("x", "A1 0 30, B1 330 360"), train("y", "A1 600 630, B1 930 960")])
  reports = [arrived_at("x", "B", 330), departed_from("y", "A", 630)]
  forecast = predict(timetable, now: 900, reports: reports)
  expect delays(forecast, "x") == "A - -, B 0 -"
  expect delays(forecast, "y") == "A - 0, B 0 0"
}

test "a later report of the same event corrects an earlier one" {
  reports = [departed_from("up", "A", 900), departed_from("up", "A", 40)]
  forecast = predict(crossing(), now: 50, reports: reports)
  expect timing(forecast, departure("up", "A")).expected == 40
}

test "reports that can't be true are refused" {
  nowhere = [departed_from("up", "Z", 30)]
  expect predict(crossing(), now: 50, reports: nowhere) fails :unknown_visit(_)

  future = [departed_from("up", "A", 51)]
  expect predict(crossing(), now: 50, reports: future) fails :report_after_now(_)

  backward = [arrived_at("up", "B", 39), departed_from("up", "A", 40)]
  expect predict(crossing(), now: 50, reports: backward) fails :report_out_of_order(_)

  facing = [departed_from("up", "A", 30), departed_from("down", "B", 329)]
  expect predict(crossing(), now: 400, reports: facing) fails :head_on("up", "down")
}

test "a train that has been sent on out of turn keeps going" {
  reports = [departed_from("down", "B", 390), arrived_at("up", "A", 0)]
  forecast = predict(crossing(), now: 400, reports: reports)
  expect delays(forecast, "down") == "C - -, B - 0, A 0 0"
  expect timing(forecast, departure("up", "A")).expected == 750
  expect forecast.connections == [:missed]
}

test "trains that can't get past each other on their platforms are refused" {
  timetable = line("ABC", :single, [
    train("up", "A1 0 30, B1 330 360, C1 660 690"),
    train("down", "C2 690 720, B1 1020 1050, A2 1350 1380"),
  ])
  reports = [departed_from("up", "A", 700), departed_from("down", "C", 720)]
  expect predict(timetable, now: 730, reports: reports) fails :gridlock("down")
}

test "a fault that outlasts its estimate is still the cause" {
  reports = [departed_from("down", "C", 30)]
  forecast =
    predict(crossing(), [fault("door", departure("up", "A"), 60)], now: 90, reports: reports)
  expect causes(forecast, departure("up", "A")) == ["60 s door"]
}

// The train is due to leave at 30, and nothing says why it hasn't when the line closes at 60.
fn causes_with_closure(now: Int, reports: List<Report>) -> List<Text> {
  timetable = line("AB", :double, [train("x", "A1 0 30, B1 330 360")])
  forecast = predict(timetable, [closure("wind", "A", "B", 60, 4000)], now, reports)
  causes(forecast, arrival("x", "B"))
}

test "a closure is blamed for the time that it holds a train that was already overdue" {
  expect causes_with_closure(each(60, 100, 4000), [])
    == ["3940 s wind", "30 s lost by the departure of x at A"]
  expect causes_with_closure(4100, [departed_from("x", "A", 4005)])
    == ["3940 s wind", "35 s lost by the departure of x at A"]
  expect causes_with_closure(59, []) == ["29 s lost by the departure of x at A"]
}

// The express passes B at 2580, and the local leaves there a headway later.
fn passed_local_causes(door_fault_until: Int) -> List<Text> {
  timetable = line("ABC", :double, [
    train("local", "A2 0 30, B2 330 360, C2 660 690"),
    train("express", "A1 2350 2380, B1 2580, C1 2780 2810"),
  ])
  reports = [
    arrived_at("local", "B", door_fault_until + 300),
    departed_from("express", "B", 2580),
    departed_from("local", "B", 2640),
  ]
  door = fault("door", departure("local", "A"), door_fault_until)
  causes(predict(timetable, [door], now: 2640, reports: reports), departure("local", "B"))
}

test "an earlier incident is blamed for a lost turn only if it put the train in the other's way" {
  expect passed_local_causes(2130) == ["2280 s door"]
  expect passed_local_causes(40) == ["2270 s lost by the departure of local at B", "10 s door"]
}

test "two trains that are reported at one platform leave it in order, before a third comes in" {
  timetable = line("ABC", :double, [
    train("x", "A1 0 30, B1 330 360, C1 660 690"),
    train("y", "A1 120 150, B1 450 480, C1 780 810"),
    train("z", "A1 240 270, B1 570 600, C1 900 930"),
  ])
  reports = [arrived_at("x", "B", 330), arrived_at("y", "B", 450), departed_from("z", "A", 270)]
  forecast = predict(timetable, now: 560, reports: reports)
  events = [departure("x", "B"), departure("y", "B"), arrival("z", "B")]
  expect events.map(event => timing(forecast, event).expected) == [560, 620, 650]
}

// The down train is reported leaving D 390 s early, so the up train has to wait for it at C.
test "a fault that was made up an hour ago isn't blamed for a wait behind an early train" {
  timetable = line("ABCD", :single, [
    train("up", "A1 0 30, B1 330 390, C1 3690 3750, D1 4050 4080"),
    train("down", "D2 3700 4110, C2 4410 4440"),
  ])
  reports = [
    departed_from("up", "A", 40),
    arrived_at("up", "C", 3690),
    departed_from("down", "D", 3720),
  ]
  forecast =
    predict(timetable, [fault("door", departure("up", "A"), 40)], now: 3720, reports: reports)
  expect causes(forecast, arrival("up", "D")) == ["720 s lost by the departure of up at C"]
}

test "a short fault isn't blamed for a turn that the train would have lost without it" (seed: u64) {
  var rng = random.new(seed)
  own = train("own", "A1 0 30, B1 330 {360 + 60 * rng.below(2)}, C1 990 1020, D1 1320 1350")

  // The other is due on the section from C to D well after this train, and enters it just before.
  (calls, entry) = [
    ("C2 0 2000, D2 2300 2330", departure("other", "C")),
    ("D2 0 2000, C2 2300 2330", departure("other", "D")),
  ][rng.below(2)]
  timetable = line("ABCD", :single, [own, train("other", calls)])
  struck = own.calls[rng.below(3)]
  length = 1 + rng.below(60)
  door = fault("door", departure("own", struck.station), struck.departure + length)

  now = 900 + rng.below(120)
  planned = predict(timetable, [door])
  var reports: List<Report> = [Report { event: entry, time: now }]
  for call in own.calls {
    for event in [arrival("own", call.station), departure("own", call.station)] {
      time = timing(planned, event).expected
      if time <= now { reports.push(Report { event, time }) }
    }
  }

  forecast = predict(timetable, [door], now, reports)
  found = timing(forecast, arrival("own", "D"))
  expect found.delay >= 1040
  for cause in found.causes {
    expect forecast.origins[cause.origin] is :unexplained(_) or cause.seconds <= length
  }
}

// The feed has lost x, which seems still to be on the section that y has since run through.
test "a train keeps its headway behind a reported one, even if an older report has gone stale" {
  var timetable = line("AB", :double, [
    train("x", "A1 0 30, B1 130 160"),
    train("y", "A1 300 330, B2 430 460"),
    train("z", "A2 480 510, B3 610 640"),
  ])
  timetable.sections[0].headway = 180
  reports = [departed_from("x", "A", 30), departed_from("y", "A", 400), arrived_at("y", "B", 500)]
  expect causes(predict(timetable, now: 510, reports: reports), departure("z", "A"))
    == ["70 s lost by the departure of y at A > z at A: following y"]
}

test "whatever the reports say of each other, no train is predicted too close behind one" (
  seed: u64,
) {
  var rng = random.new(seed), trains = List<Train>(), reports = List<Report>()
  for number in 0..4 {
    (from, to) = [("A", "B"), ("B", "A")][rng.below(2)]
    (name, platform, due) = ("t{number}", 1 + rng.below(3), 200 * number)
    trains.push(train(name, "{from}{platform} {due}, {to}{platform} {due + 20}"))

    var time = 850 + rng.below(60)
    events = [arrival(name, from), departure(name, from), arrival(name, to), departure(name, to)]
    for event in events[..rng.below(5)] {
      time += rng.below(20)
      reports.push(Report { event, time })
    }
  }

  timetable = line("AB", Track.all[rng.below(2)], trains)
  latest = reports.map(report => report.time).max() else 0
  forecast = predict(timetable, now: latest, reports: reports) catch problem {
    expect problem is BadSituation(:head_on(_, _) | :gridlock(_))
    return
  }

  stays = all_stays(timetable, forecast)
  for ahead in stays.filter(stay => stay.start.timing.is_reported) {
    for behind in stays.filter(stay => not stay.start.timing.is_reported) {
      expect ahead.train == behind.train or is_safely_ahead(timetable, ahead, behind)
    }
  }
}

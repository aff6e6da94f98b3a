// Control cancels a train for its whole journey.

import ../../forecast { CallForecast, Forecast, TrainForecast }
import ../../knockon { Railway }
import ../../situation { Event, Incident, Report, Situation }
import ../../timetable { Connection, Timetable, Train }
import ../support/builders {
  arrival, closure, departure, fault, forms, line, overtake, train, visit,
}
import ../support/forecasts { causes, times }
import ../support/shuttle_line { shuttle }

fn p() -> Train { train("P", "A1 0 30, B1 330 360") }

fn p_and_q() -> Timetable {
  line("ABC", :double, [p(), train("Q", "A1 200 230, B1 530 560")])
}

fn wind() -> Incident { closure("wind", "A", "B", 0, 600) }

fn cancelling(
  timetable: Timetable,
  cancelled: List<Text>,
  incidents: List<Incident> = [],
  now: Int = 0,
  reports: List<(Event, Int)> = [],
  spare_carriages: List<Text> = [],
) -> Forecast {
  listed = reports.map(((event, time)) => Report { event, time })
  Railway.new(timetable)
    .forecast(Situation { now, reports: listed, incidents, spare_carriages, cancelled })
}

fn cancelled_from_a_to_b(name: Str) -> TrainForecast {
  calls = ["A", "B"].map(station => CallForecast { station, arrival: none, departure: none })
  TrainForecast { name, is_cancelled: true, calls }
}

test "no train queues behind a cancelled one, which keeps its place in the list" {
  running = cancelling(p_and_q(), [], [wind()])
  expect times(running, "P") == "A 0 600, B 900 930"
  expect times(running, "Q") == "A 630 660, B 960 990"
  expect running.trains.all(found => not found.is_cancelled)

  forecast = cancelling(p_and_q(), ["P"], [wind()])
  expect times(forecast, "Q") == "A 200 600, B 900 930"
  expect causes(forecast, departure("Q", "A")) == ["370 s wind"]
  expect forecast.trains[0] == cancelled_from_a_to_b("P") and not forecast.trains[1].is_cancelled
}

test "naming a train twice, or for spare carriages too, changes nothing" {
  once = cancelling(p_and_q(), ["P"], [wind()])
  expect cancelling(p_and_q(), ["P", "P"], [wind()]) == once
  expect cancelling(p_and_q(), ["P"], [wind()], spare_carriages: ["P"]) == once
}

test "every train may be cancelled" {
  forecast = cancelling(p_and_q(), ["Q", "P"], [wind()])
  expect forecast.trains == [cancelled_from_a_to_b("P"), cancelled_from_a_to_b("Q")]
  expect forecast.origins == []
}

test "a cancelled train takes no single track" {
  timetable = line("ABC", :single, [p(), train("R", "B2 360 420, A2 720 750")])
  expect times(cancelling(timetable, [], [wind()]), "R") == "B 360 960, A 1260 1290"

  forecast = cancelling(timetable, ["P"], [wind()])
  expect times(forecast, "R") == "B 360 600, A 900 930"
  expect causes(forecast, departure("R", "B")) == ["180 s wind"]
}

fn junction() -> Timetable {
  change = Connection {
    feeder: visit("P", "B"),
    onward: visit("O", "B"),
    transfer: 60,
    max_wait: 120,
  }

  Timetable {
    ..line("ABC", :double, [p(), train("O", "B2 300 450, C1 750 780")]),
    connections: [change],
  }
}

fn door() -> Incident { fault("door", departure("P", "A"), 150) }

test "a connection from a cancelled train is missed, and an incident on it delays nothing" {
  running = cancelling(junction(), [], [door()])
  expect times(running, "O") == "B 300 510, C 810 840" and running.connections == [:held(60)]

  forecast = cancelling(junction(), ["P"], [door()])
  expect times(forecast, "O") == "B 300 450, C 750 780"
  expect forecast.connections == [:missed] and forecast.origins == []
}

test "a connection to a cancelled train is missed" {
  forecast = cancelling(junction(), ["O"], [door()])
  expect forecast.connections == [:missed]
  expect times(forecast, "P") == "A 0 150, B 450 480"
  expect causes(forecast, arrival("P", "B")) == ["120 s door"]
}

test "time that a train has already lost for a cancelled feeder is unexplained" {
  forecast = cancelling(junction(), ["P"], [door()], 520, [(departure("O", "B"), 510)])
  expect forecast.connections == [:missed]
  expect causes(forecast, departure("O", "B")) == ["60 s lost by the departure of O at B"]
}

test "an incident on a cancelled train still has to name one of its calls" {
  expect cancelling(
    junction(),
    ["P"],
    [fault("door", departure("P", "C"), 150)],
  ) fails :unknown_visit(visit("P", "C"))
}

test "a cancelled train is in no overtake" {
  trains: List<Train> = [
    train("L", "A1 0 30, B2 330 600, C1 900 930"),
    train("E", "A1 120 150, B1 450 480, C1 780 810"),
  ]
  timetable = line("ABC", :double, trains)
  running = cancelling(timetable, [])
  expect running.overtakes == [overtake("E", "L", "B", true)]

  (cancelled, other) = each(("L", "E"), ("E", "L"))
  forecast = cancelling(timetable, [cancelled])
  expect times(forecast, other) == times(running, other)
  expect forecast.overtakes == [] and forecast.origins == []
}

test "a cancelled train is never overdue" {
  reports = [(arrival("Q", "A"), 200), (departure("Q", "A"), 230)]
  running = cancelling(p_and_q(), [], now: 300, reports: reports)
  expect times(running, "P").contains(" 300, B")
  expect running.origins.all(origin => origin is :unexplained(_)) and running.origins != []

  forecast = cancelling(p_and_q(), ["P"], now: 300, reports: reports)
  expect times(forecast, "Q") == "A 200 230, B 530 560"
  expect forecast.origins == []
}

test "carriages don't keep their platform for a cancelled train" {
  trains: List<Train> = [
    p(),
    train("V", "B1 570 600, A2 900 930"),
    train("X", "A1 930 960, B1 1260 1290", priority: 10),
  ]
  timetable = Timetable { ..line("ABC", :single, trains), turnarounds: [forms("P", "V")] }
  reports = [(departure("P", "A"), 30), (arrival("P", "B"), 330)]
  crew = fault("crew", arrival("V", "B"), 3000)
  expect times(cancelling(timetable, [], [crew], 400, reports), "X").ends_with("B 3690 3720")
  expect times(cancelling(timetable, ["V"], [crew], 400, reports), "X") == "A 930 960, B 1260 1290"
}

test "an unknown train can't be cancelled" {
  expect cancelling(p_and_q(), ["P", "Z"], now: 100) fails :unknown_train("Z")
  expect cancelling(p_and_q(), ["P"], spare_carriages: ["Z"]) fails :unknown_train("Z")
}

test "nor can one that has a report, even of coming to its platform" {
  report = each((departure("P", "A"), 30), (arrival("P", "A"), 0))
  expect cancelling(p_and_q(), ["P"], now: 100, reports: [report]) fails :cannot_cancel(
    "P",
    :has_report,
  )
  expect cancelling(p_and_q(), ["Q"], now: 100, reports: [report]).trains[1].is_cancelled
}

// U forms V, and V forms W.
fn verdict(cancelled: List<Text>, spare_carriages: List<Text>) -> Text {
  _ = cancelling(shuttle(), cancelled, spare_carriages: spare_carriages) catch problem {
    return "{problem}"
  }

  "accepted"
}

const strands_v =
  "U can't be cancelled: its carriages form V, which isn't cancelled and has no spare ones"

const strands_w =
  "V can't be cancelled: its carriages form W, which isn't cancelled and has no spare ones"

test verdict {
  ["U"], []           => strands_v
  ["U"], ["U", "W"]   => strands_v
  ["U"], ["V"]        => "accepted"
  ["V"], []           => strands_w
  ["V"], ["W"]        => "accepted"
  ["W"], []           => "accepted"
  ["U", "V"], []      => strands_w
  ["U", "V"], ["V"]   => strands_w
  ["U", "V"], ["W"]   => "accepted"
  ["W", "V", "U"], [] => "accepted"
}

test "a train that's reported has other carriages than a cancelled one's, and passes them on" {
  crew = fault("crew", departure("V", "B"), 760)
  forecast = cancelling(shuttle(), ["U"], [crew], 400, [(arrival("V", "B"), 390)])
  expect times(forecast, "V") == "B 390 760, A 1060 1090"
  expect causes(forecast, departure("W", "A")) == ["40 s crew > W at A: turnaround V"]
}

// README.md gives this as a limit.
test "carriages don't pass over a cancelled round trip" {
  trains: List<Train> = [
    p(),
    train("V", "B1 570 600, A2 900 930"),
    train("W", "A2 1170 1200, B2 1500 1530"),
    train("X", "B2 1770 1800, A2 2100 2130"),
  ]
  timetable = Timetable {
    ..line("AB", :double, trains),
    turnarounds: [forms("P", "V"), forms("V", "W"), forms("W", "X")],
  }

  late = fault("door", departure("P", "A"), 5000)
  expect cancelling(timetable, ["V", "W"], [late]) fails :cannot_cancel("W", :forms("X"))

  forecast = cancelling(timetable, ["V", "W"], [late], spare_carriages: ["X"])
  expect times(forecast, "X") == "B 1770 1800, A 2100 2130"
  expect times(forecast, "P") == "A 0 5000, B 5300 5330"
}

// Control cancels a train for its whole journey.

import ../../forecast { CallForecast, TrainForecast }
import ../../situation { Incident }
import ../../timetable { Timetable, Train }
import ../support/builders {
  arrival, arrived_at, change, closure, departed_from, departure, fault, forms, line, overtake,
  train, visit,
}
import ../support/forecasts { causes, predict, times }
import ../support/shuttle_line { shuttle }

fn p() -> Train { train("P", "A1 0 30, B1 330 360") }

fn p_and_q() -> Timetable {
  line("ABC", :double, [p(), train("Q", "A1 200 230, B1 530 560")])
}

fn wind() -> Incident { closure("wind", "A", "B", 0, 600) }

fn cancelled_from_a_to_b(name: Str) -> TrainForecast {
  calls = ["A", "B"].map(station => CallForecast { station, arrival: none, departure: none })
  TrainForecast { name, is_cancelled: true, calls }
}

test "no train queues behind a cancelled one, which keeps its place in the list" {
  running = predict(p_and_q(), [wind()])
  expect times(running, "P") == "A 0 600, B 900 930"
  expect times(running, "Q") == "A 630 660, B 960 990"
  expect running.trains.all(found => not found.is_cancelled)

  forecast = predict(p_and_q(), [wind()], cancelled: ["P"])
  expect times(forecast, "Q") == "A 200 600, B 900 930"
  expect causes(forecast, departure("Q", "A")) == ["370 s wind"]
  expect forecast.trains[0] == cancelled_from_a_to_b("P") and not forecast.trains[1].is_cancelled
}

test "naming a train twice, or for spare carriages too, changes nothing" {
  once = predict(p_and_q(), [wind()], cancelled: ["P"])
  expect predict(p_and_q(), [wind()], cancelled: ["P", "P"]) == once
  expect predict(p_and_q(), [wind()], spare_carriages: ["P"], cancelled: ["P"]) == once
}

test "every train may be cancelled" {
  forecast = predict(p_and_q(), [wind()], cancelled: ["Q", "P"])
  expect forecast.trains == [cancelled_from_a_to_b("P"), cancelled_from_a_to_b("Q")]
  expect forecast.origins == []
}

test "a cancelled train takes no single track" {
  timetable = line("ABC", :single, [p(), train("R", "B2 360 420, A2 720 750")])
  expect times(predict(timetable, [wind()]), "R") == "B 360 960, A 1260 1290"

  forecast = predict(timetable, [wind()], cancelled: ["P"])
  expect times(forecast, "R") == "B 360 600, A 900 930"
  expect causes(forecast, departure("R", "B")) == ["180 s wind"]
}

fn junction() -> Timetable {
  connection = change("P", "O", "B")
  Timetable {
    ..line("ABC", :double, [p(), train("O", "B2 300 450, C1 750 780")]),
    connections: [connection],
  }
}

fn door() -> Incident { fault("door", departure("P", "A"), 150) }

test "a connection from a cancelled train is missed, and an incident on it delays nothing" {
  running = predict(junction(), [door()])
  expect times(running, "O") == "B 300 510, C 810 840" and running.connections == [:held(60)]

  forecast = predict(junction(), [door()], cancelled: ["P"])
  expect times(forecast, "O") == "B 300 450, C 750 780"
  expect forecast.connections == [:missed] and forecast.origins == []
}

test "a connection to a cancelled train is missed" {
  forecast = predict(junction(), [door()], cancelled: ["O"])
  expect forecast.connections == [:missed]
  expect times(forecast, "P") == "A 0 150, B 450 480"
  expect causes(forecast, arrival("P", "B")) == ["120 s door"]
}

test "time that a train has already lost for a cancelled feeder is unexplained" {
  reports = [departed_from("O", "B", 510)]
  forecast = predict(junction(), [door()], now: 520, reports: reports, cancelled: ["P"])
  expect forecast.connections == [:missed]
  expect causes(forecast, departure("O", "B")) == ["60 s lost by the departure of O at B"]
}

test "an incident on a cancelled train still has to name one of its calls" {
  expect predict(junction(), [fault("door", departure("P", "C"), 150)], cancelled: [
    "P",
  ]) fails :unknown_visit(visit("P", "C"))
}

test "a cancelled train is in no overtake" {
  trains: List<Train> = [
    train("L", "A1 0 30, B2 330 600, C1 900 930"),
    train("E", "A1 120 150, B1 450 480, C1 780 810"),
  ]
  timetable = line("ABC", :double, trains)
  running = predict(timetable)
  expect running.overtakes == [overtake("E", "L", "B", true)]

  (cancelled, other) = each(("L", "E"), ("E", "L"))
  forecast = predict(timetable, cancelled: [cancelled])
  expect times(forecast, other) == times(running, other)
  expect forecast.overtakes == [] and forecast.origins == []
}

test "a cancelled train is never overdue" {
  reports = [arrived_at("Q", "A", 200), departed_from("Q", "A", 230)]
  running = predict(p_and_q(), now: 300, reports: reports)
  expect times(running, "P").contains(" 300, B")
  expect running.origins.all(origin => origin is :unexplained(_)) and running.origins != []

  forecast = predict(p_and_q(), now: 300, reports: reports, cancelled: ["P"])
  expect times(forecast, "Q") == "A 200 230, B 530 560"
  expect forecast.origins == []
}

test "carriages don't keep their platform for a cancelled train" {
  trains: List<Train> = [
    p(),
    train("V", "B1 570 600, A2 900 930"),
    train("X", "A1 930 960, B1 1260 1290", priority: 10),
  ]
  timetable = Timetable { ..line("ABC", :single, trains), turnarounds: [forms("P", "V")] }
  reports = [departed_from("P", "A", 30), arrived_at("P", "B", 330)]
  crew = fault("crew", arrival("V", "B"), 3000)
  running = predict(timetable, [crew], now: 400, reports: reports)
  expect times(running, "X").ends_with("B 3690 3720")

  forecast = predict(timetable, [crew], now: 400, reports: reports, cancelled: ["V"])
  expect times(forecast, "X") == "A 930 960, B 1260 1290"
}

test "an unknown train can't be cancelled" {
  expect predict(p_and_q(), now: 100, cancelled: ["P", "Z"]) fails :unknown_train("Z")
  expect predict(p_and_q(), spare_carriages: ["Z"], cancelled: ["P"]) fails :unknown_train("Z")
}

test "nor can one that has a report, even of coming to its platform" {
  report = each(departed_from("P", "A", 30), arrived_at("P", "A", 0))
  expect predict(p_and_q(), now: 100, reports: [report], cancelled: ["P"]) fails :cannot_cancel(
    "P",
    :has_report,
  )
  expect predict(p_and_q(), now: 100, reports: [report], cancelled: ["Q"]).trains[1].is_cancelled
}

// U forms V, and V forms W.
fn verdict(cancelled: List<Text>, spare_carriages: List<Text>) -> Text {
  _ = predict(shuttle(), spare_carriages: spare_carriages, cancelled: cancelled) catch problem {
    return "{problem}"
  }

  "accepted"
}

const strands_v =
  "U can't be cancelled: its carriages form V, which isn't cancelled and has no spare ones"

const strands_w =
  "V can't be cancelled: its carriages form W, which isn't cancelled and has no spare ones"

test verdict {
  ["U"], []           => strands_v
  ["U"], ["U", "W"]   => strands_v
  ["U"], ["V"]        => "accepted"
  ["V"], []           => strands_w
  ["V"], ["W"]        => "accepted"
  ["W"], []           => "accepted"
  ["U", "V"], []      => strands_w
  ["U", "V"], ["V"]   => strands_w
  ["U", "V"], ["W"]   => "accepted"
  ["W", "V", "U"], [] => "accepted"
}

test "a train that's reported has other carriages than a cancelled one's, and passes them on" {
  crew = fault("crew", departure("V", "B"), 760)
  reports = [arrived_at("V", "B", 390)]
  forecast = predict(shuttle(), [crew], now: 400, reports: reports, cancelled: ["U"])
  expect times(forecast, "V") == "B 390 760, A 1060 1090"
  expect causes(forecast, departure("W", "A")) == ["40 s crew > W at A: turnaround V"]
}

// README.md gives this as a limit.
test "carriages don't pass over a cancelled round trip" {
  trains: List<Train> = [
    p(),
    train("V", "B1 570 600, A2 900 930"),
    train("W", "A2 1170 1200, B2 1500 1530"),
    train("X", "B2 1770 1800, A2 2100 2130"),
  ]
  timetable = Timetable {
    ..line("AB", :double, trains),
    turnarounds: [forms("P", "V"), forms("V", "W"), forms("W", "X")],
  }

  late = fault("door", departure("P", "A"), 5000)
  expect predict(timetable, [late], cancelled: ["V", "W"]) fails :cannot_cancel("W", :forms("X"))

  forecast = predict(timetable, [late], spare_carriages: ["X"], cancelled: ["V", "W"])
  expect times(forecast, "X") == "B 1770 1800, A 2100 2130"
  expect times(forecast, "P") == "A 0 5000, B 5300 5330"
}

// A train waits for the carriages that form it, unless it has spare ones, and inherits their
// causes.

import ../../situation { Event, Incident, Report }
import ../../timetable { Timetable, Track, Train }
import ../support/builders {
  arrival, arrived_at, departed_from, departure, fault, forms, line, train,
}
import ../support/forecasts { causes, predict, times }
import ../support/shuttle_line { door_on_u, shuttle }

fn crew(until: Int) -> Incident { fault("crew", departure("V", "B"), until) }

fn times_after_door(until: Int, name: Str) -> Text {
  times(predict(shuttle(), [door_on_u(until)]), name)
}

test times_after_door {
  0, "V"   => "B 390 600, A 900 930"
  0, "W"   => "A 960 1200, B 1500 1530"
  120, "V" => "B 480 600, A 900 930"
  121, "V" => "B 481 601, A 901 931"
  430, "U" => "A 0 430, B 730 760"
  430, "V" => "B 790 910, A 1210 1240"
  430, "W" => "A 1270 1390, B 1690 1720"
}

test "a train never goes ahead of its carriages, whatever its priority" {
  var timetable = shuttle(track: :single)
  timetable.trains[1].priority = 10
  forecast = predict(timetable, [door_on_u(430)])
  expect times(forecast, "U") == "A 0 430, B 730 760"
  expect times(forecast, "V") == "B 790 910, A 1210 1240"
  expect times(forecast, "W") == "A 1270 1390, B 1690 1720"

  timetable.turnarounds = []
  expect times(predict(timetable, [door_on_u(430)]), "V") == "B 390 600, A 900 930"
}

test "a train that's waiting for its carriages gives way" {
  (v_start, comes) = each(("B1 390 600", 1790), ("B2 360 600", 1760))
  forecast = predict(shuttle(v_start, [train("Y", "B2 670 700, A3 1000 1030")]), [door_on_u(1430)])
  expect times(forecast, "Y") == "B 670 700, A 1000 1030"
  expect times(forecast, "V") == "B {comes} 1910, A 2210 2240"
  expect times(forecast, "W") == "A 2270 2390, B 2690 2720"
}

// U would lose 110 s by letting E go first, and E would lose 10 s behind U.
test "delay that would pass to a later trip doesn't count in choosing who goes first" {
  (priority, leaves) = each((11, 430), (12, 540))
  var timetable = shuttle(others: [train("E", "A3 450 480, B3 780 810", priority)])
  timetable.trains[1].priority = 1000
  expect times(predict(timetable, [door_on_u(430)]), "U").starts_with("A 0 {leaves},")
}

test "spare carriages drop one turnaround, and later ones stand" {
  forecast = predict(shuttle(), [door_on_u(430)], spare_carriages: ["V"])
  expect times(forecast, "U") == "A 0 430, B 730 760"
  expect times(forecast, "V") == "B 390 600, A 900 930"
  expect times(forecast, "W") == "A 960 1200, B 1500 1530"

  late = predict(shuttle(), [door_on_u(430), crew(700)], spare_carriages: ["V"])
  expect times(late, "W") == "A 1060 1200, B 1500 1530"

  later = predict(shuttle(), [door_on_u(430), crew(760)], spare_carriages: ["V"])
  expect times(later, "W") == "A 1120 1240, B 1540 1570"
}

test "any train may be named for spare carriages, any number of times" {
  expect predict(shuttle(), [door_on_u(430)], spare_carriages: ["V", "U", "V"])
    == predict(shuttle(), [door_on_u(430)], spare_carriages: ["V"])
  expect predict(shuttle(), spare_carriages: ["V", "Q"]) fails :unknown_train("Q")
}

test "a train that's reported while the first has yet to arrive has spare carriages" {
  reports = [departed_from("U", "A", 430), arrived_at("V", "B", 390)]
  forecast = predict(shuttle(), [door_on_u(430)], now: 440, reports: reports)
  expect times(forecast, "U") == "A - 430, B 730 760"
  expect times(forecast, "V") == "B 390 600, A 900 930"
  expect times(forecast, "W") == "A 960 1200, B 1500 1530"
}

// U reached B at 730, whether that's reported or is just as early as it could have.
test "so has one whose report is earlier than that arrival" {
  (came, leaves) = each((729, 770), (730, 910))
  last_seen = each(arrived_at("U", "B", 730), departed_from("U", "B", 770))
  reports = [last_seen, arrived_at("V", "B", came)]
  forecast = predict(shuttle("B2 360 600"), [door_on_u(430)], now: 770, reports: reports)
  expect times(forecast, "V").starts_with("B {came} {leaves},")
}

const by_turnaround = "door > V at B: turnaround U"

test "a wait for carriages is traced through each turnaround" {
  forecast = predict(shuttle(track: each(Track.all)), [door_on_u(430)])
  expect causes(forecast, arrival("V", "B")) == ["400 s {by_turnaround}"]
  expect causes(forecast, departure("V", "B")) == ["310 s {by_turnaround}"]
  expect causes(forecast, departure("W", "A")) == ["190 s {by_turnaround} > W at A: turnaround V"]

  with_spare = predict(shuttle(), [door_on_u(430), crew(760)], spare_carriages: ["V"])
  expect causes(with_spare, departure("W", "A")) == ["40 s crew > W at A: turnaround V"]
}

test "it's divided among the first train's causes" {
  forecast = predict(shuttle(), [door_on_u(330), fault("motor", arrival("U", "B"), 730)])
  expect causes(forecast, departure("V", "B"))
    == ["232 s {by_turnaround}", "78 s motor > V at B: turnaround U"]
}

test "it comes before an incident on the spot" {
  expect causes(predict(shuttle(), [door_on_u(430), crew(1000)]), departure("V", "B"))
    == ["310 s {by_turnaround}", "90 s crew"]

  shunting = fault("shunting", arrival("V", "B"), 850)
  expect causes(predict(shuttle(), [door_on_u(430), shunting]), departure("V", "B"))
    == ["310 s {by_turnaround}"]
}

fn causes_if_reported(event: Event, time: Int) -> List<Text> {
  reports = [departed_from("U", "A", 430), arrived_at("U", "B", 730), Report { event, time }]
  causes(predict(shuttle(), [door_on_u(430)], now: max(time, 950), reports: reports), event)
}

test causes_if_reported {
  departure("V", "B"), 910 => ["310 s {by_turnaround}"]
  departure("V", "B"), 850 => ["250 s {by_turnaround}"]
  departure("V", "B"), 940 => ["310 s {by_turnaround}", "30 s lost by the departure of V at B"]
  arrival("V", "B"), 740   => ["350 s {by_turnaround}"]
  arrival("V", "A"), 1210  => ["310 s {by_turnaround}"]
}

test "a turn that takes no time keeps its cause, however the trains are listed" {
  var trains: List<Train> = [train("U", "A1 30, B1 330"), train("V", "B2 330, A2 630")]
  if each(false, true) { trains.reverse() }
  timetable = Timetable { ..line("AB", :double, trains), turnarounds: [forms("U", "V", 0)] }
  expect causes(predict(timetable, [door_on_u(430)]), departure("V", "B"))
    == ["400 s {by_turnaround}"]
}

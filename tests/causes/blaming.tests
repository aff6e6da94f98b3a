// What each delay is blamed on.

import ../../timetable { Timetable }
import ../support/builders { arrival, closure, departed_from, departure, fault, line, train }
import ../support/forecasts { causes, predict, timing }

// The down train crosses the up train at B, and a second down train follows it.
fn crossing() -> Timetable {
  line("AB", :single, [
    train("up", "A1 0 30, B1 330 360"),
    train("down", "B2 360 390, A2 690 720"),
    train("next", "B3 420 450, A3 750 780"),
  ])
}

test "a train that's on time has no causes" {
  expect causes(predict(crossing()), departure("down", "B")).is_empty()
}

test "a delay is traced through other trains to its incident" {
  forecast = predict(crossing(), [fault("door", departure("up", "A"), 70)])
  expect causes(forecast, arrival("up", "B")) == ["40 s door"]
  expect causes(forecast, arrival("down", "A")) == ["40 s door > down at B: single_track up"]
  expect causes(forecast, arrival("next", "A"))
    == ["40 s door > down at B: single_track up > next at B: following down"]
}

test "a wait for a platform is blamed on the train that's there" {
  timetable =
    line("ABC", :double, [train("x", "A1 0 30, B1 330 360"), train("y", "C1 60 90, B1 390 420")])
  forecast = predict(timetable, [fault("door", departure("x", "B"), 400)])
  expect causes(forecast, arrival("y", "B")) == ["40 s door > y at B: platform x"]
}

test "where two causes overlap, the train's own fault is blamed first" {
  forecast = predict(crossing(), [
    fault("door", departure("up", "A"), 70),
    fault("horn", departure("down", "B"), 400),
  ])
  expect causes(forecast, departure("down", "B"))
    == ["30 s door > down at B: single_track up", "10 s horn"]
}

test "of two faults on one departure, the first listed is blamed first, and the longer for any more" {
  timetable = line("AB", :double, [train("P", "A1 0 30, B1 330 360")])
  faults = [fault("door", departure("P", "A"), 100), fault("crew", departure("P", "A"), 200)]
  forecast = predict(timetable, faults)
  expect timing(forecast, departure("P", "A")).expected == 200
  expect causes(forecast, departure("P", "A")) == ["100 s crew", "70 s door"]

  later = predict(timetable, faults, now: 260, reports: [departed_from("P", "A", 260)])
  expect causes(later, departure("P", "A")) == ["160 s crew", "70 s door"]
}

test "recovered time comes off each cause in proportion" {
  timetable = line("ABC", :double, [train("x", "A1 0 30, B1 330 360, C1 660 690", slack: 30)])
  forecast = predict(timetable, [
    fault("door", departure("x", "A"), 120),
    closure("wind", "B", "C", 400, 450),
  ])
  expect causes(forecast, departure("x", "B")) == ["60 s door", "30 s wind"]
  expect causes(forecast, arrival("x", "C")) == ["40 s door", "20 s wind"]
}

test "an incident with several effects is one cause" {
  timetable = line("ABC", :double, [train("x", "A1 0 30, B1 330 360, C1 660 690")])
  forecast =
    predict(timetable, [closure("storm", "A", "B", 0, 100), closure("storm", "B", "C", 0, 500)])
  expect causes(forecast, arrival("x", "C")) == ["140 s storm"]
  expect forecast.origins == [:incident("storm")]
}

test "a train that lost its turn isn't blamed for the other train's own fault" {
  timetable = line("AB", :single, [
    train("up", "A1 0 30, B1 330 360"),
    train("down", "B2 360 390, A2 690 720", priority: 100),
  ])
  forecast = predict(timetable, [
    fault("door", departure("up", "A"), 630),
    fault("motor", arrival("down", "A"), 890),
  ])
  expect causes(forecast, departure("up", "A"))
    == ["720 s door", "200 s motor > up at A: single_track down"]
}

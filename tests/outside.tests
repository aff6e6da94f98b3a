// A train is kept outside a station only if its lateness alone would put it in another's way.

import ../forecast { Forecast }
import ../timetable { Timetable }
import ./generated { forecast_again }
import ./lines { arrival, causes, departure, fault, line, predict, times, train }
import ./worlds { World }

// P is going to be held at B1, which Q is due to use from 1800.
fn after_door(until: Int) -> Forecast {
  timetable = line("ABC", :double, [
    train("P", "A1 0 30, B1 330 360, C1 660 690"),
    train("Q", "C2 1470 1500, B1 1800 1830, A1 2130 2160"),
  ])
  predict(timetable, [
    fault("crew", departure("P", "B"), 3600),
    fault("door", departure("P", "A"), until),
  ])
}

test "a fault of 1 s doesn't keep a train outside an empty platform" {
  expect times(after_door(31), "P") == "A 0 31, B 331 3600, C 3900 3930"
  expect causes(after_door(31), departure("P", "B")) == ["3239 s crew", "1 s door"]
  expect times(after_door(each(30, 31, 1440)), "Q") == "C 1470 1500, B 3630 3660, A 3960 3990"
  expect times(after_door(1440), "P") == "A 0 1440, B 1740 3600, C 3900 3930"
}

test "a train that's late enough to be in the other's way is kept outside" {
  expect times(after_door(1441), "Q") == "C 1470 1500, B 1800 1830, A 2130 2160"
  expect times(after_door(1441), "P") == "A 0 1441, B 1860 3600, C 3900 3930"
  expect causes(after_door(1441), arrival("P", "B")) == ["1530 s door"]
}

test "priority makes no difference, and nothing is unexplained once it's reported" {
  timetable: Timetable = line("ABC", :double, [
    train("L", "A1 0 30, B1 330 360, C1 660 690"),
    train("E", "C2 400 430, B1 730 1030", priority: 4),
  ])
  world = World {
    timetable,
    incidents: [fault("door", departure("L", "A"), 200), fault("crew", departure("L", "B"), 1400)],
  }

  forecast = forecast_again(world, each(0, 1100))
  expect times(forecast, "L") == "A 0 200, B 500 1400, C 1700 1730"
  expect times(forecast, "E") == "C 400 430, B 1430 1460"
  expect causes(forecast, arrival("L", "B")) == ["170 s door"]
  expect forecast.origins == [:incident("door"), :incident("crew")]
}

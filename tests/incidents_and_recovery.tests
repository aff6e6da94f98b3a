// How trains run late, recover and hold each other up.

import ../situation { Event }
import ../timetable { Timetable, Visit }
import ./support/builders { arrival, closure, departure, fault, line, train }
import ./support/forecasts { delays, predict, timing }

// It has 20 s to spare on each run, and 30 s at B.
fn lone_train() -> Timetable {
  line("ABCD", :double, [train("x", "A1 0 30, B1 330 390, C1 690, D1 990 1020", slack: 20)])
}

test "with no incident, a train keeps its times and doesn't use its slack to run early" {
  expect delays(predict(lone_train()), "x") == "A 0 0, B 0 0, C 0 0, D 0 0"
}

test "a late train recovers time on runs and at stops, until it's on time" {
  forecast = predict(lone_train(), [fault("door", departure("x", "A"), 110)])
  expect delays(forecast, "x") == "A 0 80, B 60 30, C 10 10, D 0 0"
  expect timing(forecast, departure("x", "B")).expected == 420
}

test "a breakdown between stations holds the arrival" {
  forecast = predict(lone_train(), [fault("motor", arrival("x", "C"), 790)])
  expect delays(forecast, "x") == "A 0 0, B 0 0, C 100 100, D 80 80"
}

test "a closure stops trains from entering, from its first second up to its last" {
  expect delays(predict(lone_train(), [closure("wind", "C", "B", 390, 400)]), "x")
    == "A 0 0, B 0 10, C 0 0, D 0 0"
  for (since, until) in [(0, 390), (391, 9000), (390, 390)] {
    forecast = predict(lone_train(), [closure("wind", "B", "C", since, until)])
    expect delays(forecast, "x") == "A 0 0, B 0 0, C 0 0, D 0 0"
  }
}

test "a train can be held into a closure, and from one closure into the next" {
  forecast = predict(lone_train(), [
    closure("snow", "A", "B", 200, 300),
    closure("wind", "A", "B", 100, 200),
    fault("door", departure("x", "A"), 150),
  ])
  expect timing(forecast, departure("x", "A")).expected == 300
}

test "a following train keeps its headway, and waits outside a platform that's in use" {
  timetable = line("ABC", :double, [
    train("x", "A1 0 30, B1 330 360, C1 660 690"),
    train("y", "A1 120 150, B1 450 480, C1 780 810"),
  ])
  forecast = predict(timetable, [fault("door", departure("x", "B"), 660)])
  expect delays(forecast, "y") == "A 0 0, B 240 240, C 240 240"
}

test "a train waits for an opposing one to clear single track, and not double" {
  trains = [train("up", "A1 0 30, B1 330 360"), train("down", "B2 370 400, A2 700 730")]
  incidents = [fault("door", departure("up", "A"), 130)]
  expect delays(predict(line("AB", :single, trains), incidents), "down") == "B 0 90, A 90 90"
  expect delays(predict(line("AB", :double, trains), incidents), "down") == "B 0 0, A 0 0"
}

test "an incident can name a train's second visit to a station" {
  timetable = line("AB", :single, [train("x", "A1 0 30, B1 330 360, A1 660 690")])
  second = Event { visit: Visit { train: "x", station: "A", earlier_visits: 1 }, side: :arrival }
  expect delays(predict(timetable, [fault("motor", second, 700)]), "x") == "A 0 0, B 0 0, A 40 40"
}

test "an incident has to be somewhere on the railway" {
  expect predict(lone_train(), [fault("door", arrival("z", "A"), 9)]) fails :unknown_visit(_)
  expect predict(lone_train(), [fault("door", arrival("x", "Z"), 9)]) fails :unknown_visit(_)
  expect predict(lone_train(), [closure("wind", "A", "C", 0, 9)]) fails :unknown_section("A", "C")
  expect predict(lone_train(), [closure("wind", "A", "B", 9, 8)]) fails :backward_closure("wind")
}

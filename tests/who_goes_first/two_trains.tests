// Two trains want the same track, and one is late. Their delays, priorities and connections decide
// which goes first, and so where they overtake or cross.

import ../../forecast { Forecast }
import ../../timetable { Timetable }
import ../support/builders {
  arrival, change, departed_from, departure, fault, line, overtake, train,
}
import ../support/forecasts { causes, delays, predict }

// The express is due to overtake at C. The local also has a platform of its own at B and D.
fn main_line(express_priority: Int = 3, local_platform_at_b: Str = "2") -> Timetable {
  line("ABCD", :double, [
    train("local", "A2 0 30, B{local_platform_at_b} 330 360, C2 660 840, D2 1140 1170"),
    train("express", "A1 350 380, B1 580, C1 780, D1 980 1010", priority: express_priority),
  ])
}

fn with_local_held_at_b(timetable: Timetable, until: Int) -> Forecast {
  predict(timetable, [fault("door", departure("local", "B"), until)])
}

test "a local that's a little late keeps its turn, and the express follows it" {
  forecast = with_local_held_at_b(main_line(), 440)
  expect delays(forecast, "express") == "A 0 0, B 0 0, C 20 20, D 20 20"
}

test "a local that's later is overtaken sooner, and its wait is blamed on its own fault" {
  forecast = with_local_held_at_b(main_line(), 500)
  expect delays(forecast, "express") == "A 0 0, B 0 0, C 0 0, D 0 0"
  expect causes(forecast, departure("local", "B")) == ["280 s door"]
}

test "priority decides a close call" {
  forecast = with_local_held_at_b(main_line(express_priority: 1), 500)
  expect delays(forecast, "express") == "A 0 0, B 0 0, C 80 80, D 80 80"
}

test "a lost turn is in the chain when it's the larger part" {
  forecast = with_local_held_at_b(main_line(express_priority: 100), 430)
  expect causes(forecast, departure("local", "B")) == ["280 s door > local at B: lost_turn express"]
}

test "an express can't overtake a train that's at its platform" {
  door = fault("door", departure("local", "B"), 2000)
  reports = [departed_from("local", "A", 30)]
  forecast = predict(main_line(local_platform_at_b: "1"), [door], now: 30, reports: reports)
  expect causes(forecast, arrival("express", "B")) == ["1450 s door > express at B: platform local"]
}

test "a local waits for an express that's a little late, and not for one that's very late" {
  soon = predict(main_line(), [fault("door", departure("express", "A"), 420)])
  expect delays(soon, "local") == "A 0 0, B 0 0, C 0 40, D 40 40"

  later = predict(main_line(), [fault("door", departure("express", "A"), 900)])
  expect delays(later, "local") == "A 0 0, B 0 0, C 0 0, D 0 0"
}

test "the forecast says where the express overtakes" {
  expect predict(main_line()).overtakes == [overtake("express", "local", "C", true)]
  expect with_local_held_at_b(main_line(), 500).overtakes
    == [overtake("express", "local", "B", false)]
  expect predict(main_line(), [fault("door", departure("express", "A"), 900)]).overtakes.is_empty()
}

test "a train that starts at a station is overtaken there only by one that was due out after it" {
  timetable = line("ABC", :double, [
    train("early", "A1 0 30, B2 330 360, C1 660 690"),
    train("starter", "B1 100 500, C1 800 830"),
    train("later", "A1 300 330, B2 630 660, C1 960 990"),
  ])
  expect predict(timetable).overtakes.is_empty()
  expect predict(timetable, [fault("door", departure("starter", "B"), 2000)]).overtakes
    == [overtake("later", "starter", "B", false)]
  expect predict(timetable, [fault("depot", arrival("starter", "B"), 2000)]).overtakes.is_empty()
}

// The two are due to cross at C.
fn branch_line(down_platform_at_b: Str) -> Timetable {
  line("ABCD", :single, [
    train("up", "A1 0 30, B1 330 360, C1 660 720, D1 1020 1050"),
    train("down", "D2 330 360, C2 660 720, B{down_platform_at_b} 1020 1080, A2 1380 1410"),
  ])
}

test "a crossing moves to another loop when one train is very late" {
  forecast = predict(branch_line("2"), [fault("door", departure("up", "A"), 720)])
  expect delays(forecast, "down") == "D 0 0, C 0 0, B 0 0, A 0 0"
  expect delays(forecast, "up") == "A 0 690, B 690 720, C 720 690, D 690 690"
  expect forecast.overtakes.is_empty()
}

test "a crossing doesn't move to a station where both need the same platform" {
  forecast = predict(branch_line("1"), [fault("door", departure("up", "A"), 720)])
  expect delays(forecast, "up") == "A 0 690, B 690 690, C 690 660, D 660 660"
  expect causes(forecast, departure("down", "C")) == ["690 s door > down at C: single_track up"]
}

test "a feeder keeps its turn while its connection can still be held" {
  trains = [
    train("feeder", "A1 0 30, B1 330 360"),
    train("onward", "B2 360 390, A2 690 720", priority: 100),
  ]
  for (max_wait, delay) in [(200, 200), (199, 0)] {
    connection = change("feeder", "onward", "B", max_wait: max_wait)
    timetable = Timetable { ..line("AB", :single, trains), connections: [connection] }
    forecast = predict(timetable, [fault("door", departure("feeder", "A"), 230)])
    expect delays(forecast, "onward") == "B 0 {delay}, A {delay} {delay}"
  }
}

test "a feeder doesn't stand aside for an express if that would lose its connection" {
  var timetable = main_line()
  timetable.trains.push(train("branch", "C3 600 720, B3 1020 1050"))
  timetable.connections.push(change("local", "branch", "C", max_wait: 180))

  expect with_local_held_at_b(timetable, 500).connections == [:held(140)]

  // Once the connection is out of reach, the express goes first.
  expect with_local_held_at_b(timetable, 540).connections == [:held(180)]
  expect delays(with_local_held_at_b(timetable, 541), "express") == "A 0 0, B 0 0, C 0 0, D 0 0"
}

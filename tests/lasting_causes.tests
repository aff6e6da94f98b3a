// A wait that a train's known delay brought about keeps its causes as it happens.

import ./generated { forecast_again }
import ./lines { arrival, causes, closure, departure, fault, line, predict_from, timing, train }
import ./worlds { World }

// P is late enough to leave A behind Q, which then breaks down before B. P gets there at `arrived`.
fn behind_breakdown(now: Int, arrived: Int = 3060) -> List<Text> {
  timetable =
    line("AB", :double, [train("P", "A1 0 30, B1 330 360"), train("Q", "A2 600 630, B1 930 960")])
  reports = [
    (arrival("Q", "A"), 600),
    (departure("Q", "A"), 630),
    (arrival("Q", "B"), 3000),
    (departure("Q", "B"), 3030),
    (arrival("P", "A"), 0),
    (departure("P", "A"), 900),
    (arrival("P", "B"), arrived),
  ]
  forecast = predict_from(timetable, now, reports.filter(report => report.1 <= now), [
    fault("door", departure("P", "A"), 900),
    fault("motor", arrival("Q", "B"), 3000),
  ])
  expect timing(forecast, arrival("P", "B")).expected == arrived
  causes(forecast, arrival("P", "B"))
}

const known_causes: List<Text> = ["1860 s motor > P at B: following Q", "870 s door"]

test "a wait behind a broken-down train has the same causes before, during and afterward" {
  expect behind_breakdown(each(900, 2400, 3200)) == known_causes
}

test "any time beyond that wait is unexplained" {
  expect behind_breakdown(3200, 3100) == known_causes + ["40 s lost by the arrival of P at B"]
}

test "a wait for several trains in turn keeps its cause" {
  timetable = line("AB", :double, [
    train("P", "A1 0 30, B1 330 360"),
    train("E", "A2 200 230, B2 530 560", priority: 3),
    train("F", "A3 400 430, B3 730 760", priority: 3),
  ])
  world = World { timetable, incidents: [closure("wind", "A", "B", 0, 900)] }
  forecast = forecast_again(world, each(0, 930, 1000, 1100))
  expect ["E", "F", "P"].map(name => timing(forecast, departure(name, "A")).expected)
    == [900, 960, 1020]
  expect causes(forecast, departure("P", "A")) == ["990 s wind"]
}

// A jam behind a broken train holds up only the trains that can't get around it.

import ./lines { delays, departure, fault, line, predict, train }

test "a train with a clear line doesn't wait for a breakdown that another train is stuck behind" {
  timetable = line("ABC", :double, [
    train("broken", "A2 0 30, B2 330 360, C2 660 690"),
    train("stuck", "A2 300 330, B2 630 660, C2 960 990"),
    train("clear", "B3 900 960, C3 1260 1290"),
  ])
  forecast = predict(timetable, [fault("door", departure("broken", "B"), 9000)])
  expect delays(forecast, "clear") == "B 0 0, C 0 0"
  expect delays(forecast, "broken") == "A 0 0, B 0 8640, C 8640 8640"
  expect delays(forecast, "stuck") == "A 0 0, B 8400 8400, C 8400 8400"
}

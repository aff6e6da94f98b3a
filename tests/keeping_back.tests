// A train that's going to be held up waits where others can pass it.

import ../forecast { Forecast }
import ../situation { Event, Incident }
import ./lines { arrival, delays, departure, fault, line, predict_from, train }

// K's motor has failed at B, where L needs its platform.
fn after_breakdown(
  repaired: Int = 7200,
  others: List<Incident> = [],
  now: Int = 110,
  more: List<(Event, Int)> = [],
) -> Forecast {
  timetable = line("ABC", :double, [
    train("K", "B1 0 100, C1 400 430"),
    train("L", "A1 100 200, B1 500 530, C1 830 860"),
    train("E", "A2 570 600, B2 900 930, C2 1230 1260", priority: 3),
  ])
  reports: List<(Event, Int)> = [(arrival("K", "B"), 0), (arrival("L", "A"), 100)]
  motor: List<Incident> = [fault("motor", departure("K", "B"), repaired)]
  predict_from(timetable, now, reports + more, motor + others)
}

test "an express that has passed a late local doesn't wait for the breakdown ahead of that" {
  held = each(571, 659, 660, 900, 930, 931)
  forecast = after_breakdown(others: [fault("signal", departure("L", "A"), held)])
  expect delays(forecast, "E") == "A 0 0, B 0 0, C 0 0"
  expect delays(forecast, "K") == "B 0 7100, C 7100 7100"
  expect delays(forecast, "L") == "A 0 {max(held, 660) - 200}, B 6730 6730, C 6730 6730"
}

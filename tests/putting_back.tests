// Putting a train behind later ones has to pay for all the waiting that it brings.

import ../forecast { Forecast }
import ../timetable { Timetable }
import ./lines { arrival, delays, fault, line, predict, repeated, train }

// Expresses overtake at B and C, which ties each local to the next and leaves no room between them.
fn commuter_line(count: Size) -> Timetable {
  local = train("L", "A2 0 30, B2 630 810, C2 1410 1590, D2 2190 2220")
  express = train("E", "A1 510 540, B1 720, C1 900, D1 1080 1110", priority: 3)
  line("ABCD", :double, repeated(local, count, 600) + repeated(express, count, 600))
}

fn after_depot_fault(count: Size) -> Forecast {
  predict(commuter_line(count), [fault("depot", arrival("L0", "A"), 780)])
}

test "a local that's 13 minutes late isn't put behind the rest of the day's locals" {
  forecast = after_depot_fault(20)
  expect delays(forecast, "L0") == delays(after_depot_fault(40), "L0")
  for call in forecast.trains.flat_map(found => found.calls) {
    for found in [call.arrival, call.departure] {
      expect found is some(known) and known.delay <= 1800
    }
  }
}

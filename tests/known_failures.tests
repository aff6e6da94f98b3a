// The inputs of the two known failures in README.md. Each test checks only what's right about its
// forecast, so it should still pass once the failure is fixed.

import ../timetable { Timetable, Train }
import ./support/builders { arrival, arrived_at, change, departure, fault, forms, line, train }
import ./support/forecasts { causes, predict, timing }

// What's wrong: the connection is listed as held for 60 s, where it should be made. F's passengers
// are aboard at 990, and V's carriages aren't ready until 1430.
test "a train that waits for its carriages beyond its allowed wait has the right time and origin" {
  trains: List<Train> = [
    train("P", "A1 0 30, B1 330 360"),
    train("V", "B1 900 930, A2 1230 1260"),
    train("F", "C1 500 530, B2 830 860"),
  ]
  timetable = Timetable {
    ..line("ABC", :double, trains),
    connections: [change("F", "V", "B")],
    turnarounds: [forms("P", "V", 600)],
  }

  forecast = predict(timetable, [
    fault("door", departure("P", "A"), 530),
    fault("signal", departure("F", "C"), 630),
  ])
  expect timing(forecast, arrival("F", "B")).expected == 930
  expect causes(forecast, arrival("F", "B")) == ["100 s signal"]
  expect timing(forecast, departure("V", "B")).expected == 1430
  expect causes(forecast, departure("V", "B")) == ["500 s door > V at B: turnaround P"]
}

// What's wrong: T's chain says that it follows D, which it shares no track with.
test "a train whose chain has a false link has the right time and origin" {
  trains: List<Train> = [
    train("D", "C3 690 750, B1 870 930"),
    train("P", "C3 840 870, B2 1050 1080, A1 1320 1320"),
    train("V", "A1 1380 1440, B2 1530 1530, C2 1650 1680", priority: 10),
    train("S", "B1 1260 1290, C3 1410 1470"),
    train("T", "B3 1770 1800, C1 1980 2040"),
    train("U", "C1 2100 2130, B3 2310 2340"),
  ]
  timetable = Timetable { ..line("ABC", :double, trains), turnarounds: [forms("P", "V", 0)] }
  reports = [arrived_at("D", "C", 690), arrived_at("S", "B", 1260)]
  forecast =
    predict(timetable, [fault("door", departure("D", "C"), 2400)], now: 1680, reports: reports)

  found = timing(forecast, arrival("T", "C"))
  expect found.expected == 2160
  expect found.causes.map(cause => (cause.seconds, forecast.origins[cause.origin]))
    == [(180, :incident("door"))]
}

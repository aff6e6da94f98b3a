// The last check has to refuse a bad forecast, and the engine never gives it one.

import ./tests/lines { line, predict, train, visit }
import ./timetable { Connection, Track }

fn there_and_back(track: Track) -> Timetable {
  trains = [train("up", "A1 0 30, B1 330 360"), train("down", "B2 360 390, A2 690 720")]
  change = Connection {
    feeder: visit("up", "B"),
    onward: visit("down", "B"),
    transfer: 30,
    max_wait: 60,
  }

  Timetable { ..line("AB", track, trains), connections: [change] }
}

test "a hold that's too long is caught" {
  timetable = there_and_back(:single)
  forecast = predict(timetable, [])
  expect holds_within_allowed_waits(timetable, Forecast { ..forecast, connections: [:held(60)] })
  expect not holds_within_allowed_waits(timetable, Forecast {
    ..forecast,
    connections: [:held(61)],
  })

  expect not holds_within_allowed_waits(timetable, Forecast { ..forecast, connections: [] })
}

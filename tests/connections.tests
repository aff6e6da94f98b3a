// Which connections wait.

import ../forecast { Forecast, Outcome }
import ../knockon { Railway }
import ../timetable { Connection, Timetable }
import ./lines { arrival, causes, departure, fault, line, predict, timing, train, visit }

fn change(from: Str, to: Str, station: Str, transfer: Int = 60, max_wait: Int = 120) -> Connection {
  Connection { feeder: visit(from, station), onward: visit(to, station), transfer, max_wait }
}

// The feeder is due at B at 330, and the branch train leaves there at 420.
fn junction(connections: List<Connection>) -> Timetable {
  trains = [train("feeder", "A1 0 30, B1 330 420"), train("branch", "B2 300 420, C1 720")]
  Timetable { ..line("ABC", :double, trains), connections }
}

fn with_feeder_late_by(seconds: Int) -> Forecast {
  incident = fault("door", departure("feeder", "A"), 30 + seconds)
  predict(junction([change("feeder", "branch", "B")]), [incident])
}

// The connection's outcome, and how late the branch train leaves.
fn decision(feeder_delay: Int) -> (Outcome, Int) {
  forecast = with_feeder_late_by(feeder_delay)
  (forecast.connections[0], timing(forecast, departure("branch", "B")).delay)
}

test decision {
  0     => (:made, 0)
  30    => (:made, 0)
  31    => (:held(1), 1)
  150   => (:held(120), 120)
  151   => (:missed, 0)
  86400 => (:missed, 0)
}

test "a held train's delay is traced to the feeder's incident" {
  expect causes(with_feeder_late_by(100), arrival("branch", "C"))
    == ["70 s door > branch at B: connection feeder"]
}

test "a train that's late anyway takes the passengers, and isn't held past its allowed wait" {
  timetable = junction([change("feeder", "branch", "B")])
  for (ready, outcome) in [(590, Outcome.made), (589, :missed)] {
    forecast = predict(timetable, [
      fault("door", departure("feeder", "A"), 230),
      fault("horn", departure("branch", "B"), ready),
    ])
    expect forecast.connections == [outcome]
    expect timing(forecast, departure("branch", "B")).expected == ready
  }
}

test "two trains can each wait for the other" {
  timetable = junction([change("feeder", "branch", "B"), change("branch", "feeder", "B")])
  forecast = predict(timetable, [
    fault("door", departure("feeder", "A"), 130),
    fault("depot", arrival("branch", "B"), 440),
  ])
  expect forecast.connections == [:held(70), :held(80)]
}

test "a connection has to be one that passengers could make" {
  expect Railway.new(junction([change("feeder", "branch", "B", transfer: 90)])) succeeds
  for bad in [change("feeder", "branch", "B", transfer: 91), change("feeder", "feeder", "B")] {
    expect Railway.new(junction([bad])) fails :impossible_connection(_, _)
  }

  expect Railway.new(junction([change("feeder", "branch", "A")])) fails :no_such_stop(_)
  passing = Connection { ..change("feeder", "branch", "B"), onward: visit("branch", "C") }
  expect Railway.new(junction([passing])) fails :no_such_stop(_)
}

// Which connections wait.

import random
import ../forecast { Forecast, Outcome }
import ../knockon { Railway }
import ../situation { Incident, Report }
import ../timetable { Connection, Section, Timetable, Track }
import ./support/builders {
  arrival, arrived_at, change, closure, departed_from, departure, fault, headway, line, repeated,
  train, visit,
}
import ./support/forecasts { causes, predict, timing }

// The feeder is due at B at 330, and the branch train leaves there at 420.
fn junction(connections: List<Connection>) -> Timetable {
  trains = [train("feeder", "A1 0 30, B1 330 420"), train("branch", "B2 300 420, C1 720")]
  Timetable { ..line("ABC", :double, trains), connections }
}

fn with_feeder_late_by(seconds: Int) -> Forecast {
  incident = fault("door", departure("feeder", "A"), 30 + seconds)
  predict(junction([change("feeder", "branch", "B")]), [incident])
}

// The connection's outcome, and how late the branch train leaves.
fn decision(feeder_delay: Int) -> (Outcome, Int) {
  forecast = with_feeder_late_by(feeder_delay)
  (forecast.connections[0], timing(forecast, departure("branch", "B")).delay)
}

test decision {
  0     => (:made, 0)
  30    => (:made, 0)
  31    => (:held(1), 1)
  150   => (:held(120), 120)
  151   => (:missed, 0)
  86400 => (:missed, 0)
}

test "a held train's delay is traced to the feeder's incident" {
  expect causes(with_feeder_late_by(100), arrival("branch", "C"))
    == ["70 s door > branch at B: connection feeder"]
}

test "a train that's late anyway takes the passengers, and isn't held past its allowed wait" {
  timetable = junction([change("feeder", "branch", "B")])
  for (ready, outcome) in [(590, Outcome.made), (589, :missed)] {
    forecast = predict(timetable, [
      fault("door", departure("feeder", "A"), 230),
      fault("horn", departure("branch", "B"), ready),
    ])
    expect forecast.connections == [outcome]
    expect timing(forecast, departure("branch", "B")).expected == ready
  }
}

// The branch train may be held until 540, and then has to follow another that leaves at 520.
fn causes_of_hold_and_headway(second_fault: Str) -> List<Text> {
  var timetable = junction([change("feeder", "branch", "B")])
  timetable.trains.push(train("ahead", "B3 300 360, C3 660"))
  forecast = predict(timetable, [
    fault("door", departure("feeder", "A"), 180),
    fault(second_fault, departure("ahead", "B"), 520),
  ])
  expect forecast.connections == [:held(120)]
  causes(forecast, departure("branch", "B"))
}

test "what a held train loses after its allowed wait isn't put down to the connection" {
  expect causes_of_hold_and_headway("horn")
    == ["120 s door > branch at B: connection feeder", "40 s horn > branch at B: following ahead"]
}

// README.md gives this as a limit.
test "one origin that causes a hold and a shorter wait after it is listed with the hold's chain" {
  expect causes_of_hold_and_headway("door") == ["160 s door > branch at B: connection feeder"]
}

// O is due to leave B at 450, and may be held until 570. F's passengers would be aboard at 520.
fn with_closures(closures: List<Incident>) -> Forecast {
  trains = [train("F", "A1 0 30, B1 330 360"), train("O", "B2 300 450, C1 750 780, D1 1080")]
  timetable = Timetable { ..line("ABCD", :double, trains), connections: [change("F", "O", "B")] }
  predict(timetable, [fault("door", departure("F", "A"), 160)] + closures)
}

// The connection's outcome, and when O leaves.
fn decision_if_closed(since: Int, until: Int) -> (Outcome, Int) {
  forecast = with_closures([closure("wind", "B", "C", since, until)])
  (forecast.connections[0], timing(forecast, departure("O", "B")).expected)
}

test decision_if_closed {
  500, 4000 => (:missed, 450)
  500, 571  => (:missed, 450)
  500, 570  => (:held(70), 570)
  520, 4000 => (:missed, 450)
  521, 4000 => (:held(70), 520)
  450, 4000 => (:made, 4000)
}

test "however the line is closed, no hold keeps a train beyond its allowed wait" (seed: u64) {
  var rng = random.new(seed), closed = Set<Int>()
  var incidents: List<Incident> = [fault("door", departure("feeder", "A"), 30 + 10 * rng.below(18))]
  for _ in 0..3 {
    since = 400 + 10 * rng.below(16) + rng.below(2)
    until = since + 10 * rng.below(12)
    incidents.push(closure("wind", "C", "B", since, until))
    for second in since..until { closed.add(second) }
  }

  forecast = predict(junction([change("feeder", "branch", "B")]), incidents)
  found = timing(forecast, departure("branch", "B"))
  var leaves = max(timing(forecast, arrival("feeder", "B")).expected + 60, 420)
  while closed.has(leaves) { leaves += 1 }
  if leaves <= 540 {
    expect found.expected == leaves and forecast.connections != [:missed]
  } else {
    alone = predict(junction([]), incidents)
    expect found.expected == timing(alone, departure("branch", "B")).expected
    expect causes(forecast, departure("branch", "B")) == causes(alone, departure("branch", "B"))
    expect forecast.connections[0] is :made | :missed
  }
}

test "a train that another puts into a closure takes the passengers, and wasn't held for them" {
  var timetable = junction([change("feeder", "branch", "B")])
  timetable.trains.push(train("ahead", "B3 300 360, C3 660", priority: 1000))
  forecast = predict(timetable, [
    fault("door", departure("feeder", "A"), 130),
    fault("horn", departure("ahead", "B"), 400),
    closure("wind", "B", "C", 450, 4000),
  ])
  expect forecast.connections == [:made]
  expect causes(forecast, departure("branch", "B"))
    == ["3540 s wind", "40 s horn > branch at B: following ahead"]
}

test "a connection is held even if a section further down the line closes meanwhile" {
  forecast = with_closures([closure("wind", "C", "D", 800, 4000)])
  expect causes(forecast, departure("O", "C"))
    == ["3150 s wind", "70 s door > O at B: connection F"]
}

test "two trains can each wait for the other" {
  timetable = junction([change("feeder", "branch", "B"), change("branch", "feeder", "B")])
  forecast = predict(timetable, [
    fault("door", departure("feeder", "A"), 130),
    fault("depot", arrival("branch", "B"), 440),
  ])
  expect forecast.connections == [:held(70), :held(80)]
}

test "a connection has to be one that passengers could make" {
  expect Railway.new(junction([change("feeder", "branch", "B", transfer: 90)])) succeeds
  for bad in [change("feeder", "branch", "B", transfer: 91), change("feeder", "feeder", "B")] {
    expect Railway.new(junction([bad])) fails :impossible_connection(_, _)
  }

  expect Railway.new(junction([change("feeder", "branch", "A")])) fails :no_such_stop(_)
  passing = Connection { ..change("feeder", "branch", "B"), onward: visit("branch", "C") }
  expect Railway.new(junction([passing])) fails :no_such_stop(_)
}

// F's door fault lasts until `repaired`, and it reaches B 300 s later. O is due to leave at 450.
fn with_onward_reported(repaired: Int, left: Int) -> Forecast {
  trains = [train("F", "A1 0 30, B1 330 360"), train("O", "B2 300 450, C1 750 780")]
  timetable = Timetable { ..line("ABC", :double, trains), connections: [change("F", "O", "B")] }
  reports = [
    arrived_at("F", "A", 0),
    departed_from("F", "A", repaired),
    arrived_at("F", "B", repaired + 300),
    arrived_at("O", "B", 300),
    departed_from("O", "B", left),
  ]
  predict(timetable, [fault("door", departure("F", "A"), repaired)], now: 600, reports: reports)
}

fn reported_hold(repaired: Int, left: Int) -> (Outcome, Text) {
  forecast = with_onward_reported(repaired, left)
  (forecast.connections[0], causes(forecast, arrival("O", "C")).join(", "))
}

test reported_hold {
  200, 560 => (:held(110), "110 s door > O at B: connection F")
  200, 559 => (:missed, "109 s door > O at B: connection F")
  200, 501 => (:missed, "51 s door > O at B: connection F")
  200, 500 => (:missed, "50 s lost by the departure of O at B")
  200, 565 => (:held(110), "110 s door > O at B: connection F, 5 s lost by the departure of O at B")
  215, 575 => (:made, "125 s lost by the departure of O at B")
}

test "a held train that leaves a second sooner than expected has nothing unexplained" {
  forecast = with_onward_reported(200, 559)
  expect timing(forecast, arrival("O", "C")).expected == 859
  expect forecast.origins == [:incident("door")]
}

test "a reported wait is traced to the feeders, in the order that their passengers are aboard" (
  seed: u64,
) {
  var rng = random.new(seed)
  trains = [
    train("x", "A1 0 30, B1 330 360"),
    train("y", "C3 0 30, B3 330 360"),
    train("O", "B2 300 450, C1 750 780"),
  ]
  var timetable = line("ABC", :double, trains)
  (ready, left) = (450 + rng.below(30), 480 + rng.below(150))
  var reports: List<Report> = [arrived_at("O", "B", ready - 30), departed_from("O", "B", left)]
  var incidents: List<Incident> = [fault("depot", arrival("O", "B"), ready - 30)]
  var waits: List<(Int, Text)> = [(ready, "depot")]
  for name in ["x", "y"] {
    (arrived, transfer, max_wait) = (400 + rng.below(200), 1 + rng.below(120), rng.below(240))
    timetable.connections.push(change(name, "O", "B", transfer, max_wait))
    reports.push(arrived_at(name, "B", arrived))
    incidents.push(fault("{name}'s fault", arrival(name, "B"), arrived))
    if arrived < left and arrived + transfer <= 450 + max_wait {
      waits.push((arrived + transfer, "{name}'s fault > O at B: connection {name}"))
    }
  }

  // Each second goes to the first wait that hadn't ended by then.
  waits[1..].sort()
  var seconds = Map<Text, Int>()
  for second in 450..left {
    seconds.increment(
      waits.first_where(wait => second < wait.0)?.1 else "lost by the departure of O at B"
    )
  }

  forecast = predict(timetable, incidents, now: 700, reports: reports)
  expect causes(forecast, departure("O", "B")).sorted()
    == seconds.map((cause, count) => "{count} s {cause}").sorted()
}

test "later trains never cost a feeder a connection that it would have kept without them" (
  seed: u64,
) {
  var rng = random.new(seed)
  feeder = train("feeder", "A2 0 30, B2 330 390, C2 690 750, D2 1050 1080", slack: rng.below(60))
  (station, arrives) = [("B", 330), ("C", 690), ("D", 1050)][rng.below(3)]
  leaves = arrives + 60 + rng.below(200)
  onward = train("onward", "{station}3 0 {leaves}, Z3 {leaves + 300}")
  var alone = line("ABCD", Track.all[rng.below(2)], [feeder, onward])
  alone.stations.append(line("Z", :double, []).stations)
  alone.sections.push(Section { from: station, to: "Z", track: :single, headway })
  alone.connections.push(change("feeder", "onward", station, max_wait: rng.below(600)))

  // They follow the feeder, or come the other way once it's through.
  calls =
    ["A1 490 520, B1 720, C1 920, D1 1120", "D1 1110, C1 1310, B1 1510, A1 1710"][rng.below(2)]
  later = repeated(train("later", calls, 1 + rng.below(20)), 4, 120 + rng.below(200))
  crowded = Timetable { ..alone, trains: alone.trains + later }

  call = feeder.calls[rng.below(3)]
  incident = fault("door", departure("feeder", call.station), call.departure + rng.below(800))
  expect (predict(crowded, [incident]).connections == [:missed])
    == (predict(alone, [incident]).connections == [:missed])
}

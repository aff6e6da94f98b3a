// A broken train has others stuck behind it. One that can get around them passes the whole jam.

import random { Rng }
import ../../knockon { Railway }
import ../../timetable { Section, Timetable, Track }
import ../models/clear_runs { needlessly_late }
import ../support/builders {
  arrival, arrived_at, change, departed_from, departure, due_to_leave, fault, headway, line,
  repeated, train, visit,
}
import ../support/forecasts { delays, predict }
import ../support/seeds { sweep }
import ../support/worlds { World }

test "a train with a clear line doesn't wait for a breakdown that another train is stuck behind" {
  timetable = line("ABC", :double, [
    train("broken", "A2 0 30, B2 330 360, C2 660 690"),
    train("stuck", "A2 300 330, B2 630 660, C2 960 990"),
    train("clear", "B3 900 960, C3 1260 1290"),
  ])
  forecast = predict(timetable, [fault("door", departure("broken", "B"), 9000)])
  expect delays(forecast, "clear") == "B 0 0, C 0 0"
  expect delays(forecast, "broken") == "A 0 0, B 0 8640, C 8640 8640"
  expect delays(forecast, "stuck") == "A 0 0, B 8400 8400, C 8400 8400"
}

test "an express waits behind a local only if that has already been let onto the section" {
  timetable = line("ABC", :double, [
    train("broken", "A2 0 30, B2 330 360, C2 660 690"),
    train("stuck", "A2 400 430, B2 730 760, C2 1060 1090"),
    train("express", "A1 800 830, B1 1030, C1 1230 1260", priority: 1000),
  ])
  door = fault("door", departure("broken", "B"), 9000)
  expect delays(predict(timetable, [door]), "express") == "A 0 0, B 0 0, C 0 0"

  reports = [arrived_at("broken", "B", 330), departed_from("stuck", "A", 430)]
  expect delays(predict(timetable, [door], now: 430, reports: reports), "express")
    == "A 0 0, B 8060 8060, C 8130 8130"

  kept_back = fault("door", departure("stuck", "A"), 8700)
  expect delays(predict(timetable, [door, kept_back]), "express") == "A 0 0, B 0 0, C 0 0"
}

// Locals and expresses from A share the line from J to C with trains that join it, start at J or
// come the other way.
fn random_junction(edit rng: Rng) -> Timetable {
  var timetable = line("ZJC", :double, [])
  timetable.stations.append(line("A", :double, []).stations)
  timetable.sections.push(Section { from: "A", to: "J", track: :double, headway })
  timetable.sections[1].track = Track.all[rng.below(2)]
  for (name, calls) in [
    ("local", "A2 0 30, J2 330 360, C2 480 510"),
    ("express", "A1 0 30, J1 230, C1 330 360"),
    [
      ("joining", "Z3 0 30, J3 330 360, C3 480 510"),
      ("starting", "J3 0 60, C3 180 210"),
      ("opposing", "C3 0 30, J3 150 180, Z3 480 510"),
    ][rng.below(3)],
  ] {
    for _ in 0..10 {
      first = repeated(train(name, calls, priority: 1 + rng.below(3)), 2, rng.below(900))[1]
      fuller = Timetable { ..timetable, trains: timetable.trains + repeated(first, 6, 900) }
      _ = Railway.new(fuller) catch :conflict(_, _) { continue }
      timetable = fuller
      break
    }
  }

  // Passengers change at J from a local to the next of the other trains.
  for local in timetable.trains.filter(each => each.name.starts_with("local")) {
    for other in timetable.trains.filter(each => each.calls[0].platform == "3") {
      connection = change(local.name, other.name, "J", max_wait: 180)
      spare = due_to_leave(timetable, connection.onward) - local.calls[1].arrival
      if 60 <= spare < 400 { timetable.connections.push(connection) }
    }
  }

  timetable
}

test "whichever train breaks down at a junction, those with a clear run are on time" (seed: u64) {
  var rng = random.new(seed)
  timetable = random_junction(edit rng)
  struck = timetable.trains[rng.below(timetable.trains.size)]
  call = struck.calls[rng.below(struck.calls.size)]
  event = [arrival(struck.name, call.station), departure(struck.name, call.station)][rng.below(2)]
  until = call.departure + rng.below(6000)

  late = needlessly_late(World { timetable, incidents: [fault("fault", event, until)] })
  first = late.min_by(name => due_to_leave(timetable, visit(name, "J")))

  // A train keeps its place behind a feeder that might yet be in time, and others wait behind it.
  expect first is none or timetable.connections.any(each => {
    first == each.onward.train
      and until + each.transfer <= due_to_leave(timetable, each.onward) + each.max_wait
  })
}

// README.md gives the exceptions as a limit.
test "on random railways, few trains are late that had a clear run" {
  set_time_limit(120s)
  expect sweep([:corridor, :world], seeds: 400, needlessly_late) == [
    "world 33: t3", "world 129: t6", "world 148: t1", "world 349: t12", "world 374: t9",
    "world 399: t3", "world 399: t43",
  ]
}

// A train that's let past brings along all those that it has to wait for. The change of order has
// to pay for all the waiting that this causes, and not just for the two trains'.

import random
import ../../forecast { Forecast }
import ../../situation { Incident }
import ../../timetable { Timetable }
import ../models/fairness { unfair_waits }
import ../support/builders { arrival, closure, departure, fault, line, repeated, train }
import ../support/forecasts { causes, delays, predict, timing }
import ../support/replaying { forecast_again }
import ../support/seeds { Generator, sweep }
import ../support/worlds { World }

// Expresses overtake at B and C, which ties each local to the next and leaves no room between them.
fn commuter_line(count: Size) -> Timetable {
  local = train("L", "A2 0 30, B2 630 810, C2 1410 1590, D2 2190 2220")
  express = train("E", "A1 510 540, B1 720, C1 900, D1 1080 1110", priority: 3)
  line("ABCD", :double, repeated(local, count, 600) + repeated(express, count, 600))
}

fn after_depot_fault(count: Size) -> Forecast {
  predict(commuter_line(count), [fault("depot", arrival("L0", "A"), 780)])
}

test "a local that's 13 minutes late isn't put behind the rest of the day's locals" {
  forecast = after_depot_fault(20)
  expect delays(forecast, "L0") == delays(after_depot_fault(40), "L0")
  for call in forecast.trains.flat_map(found => found.calls) {
    for found in [call.arrival, call.departure] {
      expect found is some(known) and known.delay <= 1800
    }
  }
}

test "a train doesn't give up a single track to one that would be stuck on it" {
  timetable = line("ABC", :single, [
    train("up", "B2 0 30, C2 330 360"),
    train("down", "C1 360 390, B1 690 720", priority: 3),
    train("broken", "B1 0 30, A1 330 360"),
  ])
  forecast = predict(timetable, [
    fault("door", departure("up", "B"), 400),
    fault("motor", departure("broken", "B"), 9000),
  ])
  expect delays(forecast, "up") == "B 0 370, C 370 370"
}

// The express is due to leave at 390, and the line closes ten seconds later.
fn delays_before_closure(local_ready: Int) -> (Text, Text) {
  timetable = line("AB", :double, [
    train("L", "A2 0 30, B2 630 660"),
    train("E", "A1 360 390, B1 690 720", priority: 3),
  ])
  forecast = predict(timetable, [
    fault("door", departure("L", "A"), local_ready),
    closure("wind", "A", "B", 400, 4000),
  ])
  (delays(forecast, "L"), delays(forecast, "E"))
}

test "a closure counts for whichever train it would catch" {
  expect delays_before_closure(200) == ("A 0 170, B 170 170", "A 0 0, B 170 170")
  expect delays_before_closure(380) == ("A 0 3970, B 3970 3970", "A 0 0, B 0 0")
}

test "an express gets past two late locals, and the less late one goes next" {
  timetable = line("ABC", :double, [
    train("first", "B2 0 30, C2 630 660"),
    train("second", "A3 100 130, B3 430 460, C3 1060 1090"),
    train("express", "A1 600 630, B1 830, C1 1130 1160", priority: each(1, 3)),
  ])
  forecast = predict(timetable, [
    fault("door", departure("first", "B"), 3000),
    fault("motor", departure("second", each("A", "B")), 9000),
  ])
  expect delays(forecast, "express") == "A 0 0, B 0 0, C 0 0"
  expect delays(forecast, "first") == "B 0 2970, C 2970 2970"
}

test "whatever fault strikes the commuter line, a train waits for later ones only where that pays" (
  seed: u64,
) {
  var rng = random.new(seed)
  timetable = commuter_line(8)
  struck = timetable.trains[rng.below(timetable.trains.size)]
  call = struck.calls[rng.below(struck.calls.size)]
  event = [arrival(struck.name, call.station), departure(struck.name, call.station)][rng.below(2)]
  until = call.departure + rng.below(3000)
  world = World { timetable, incidents: [fault("fault", event, until)] }
  for now in [0, rng.below(until + 1000)] { expect unfair_waits(world, now) == [] }
}

test "locals that are reported past a late one don't take a punctual express's turn" {
  (late, until, now) = each(("L1", 3036, 3562), ("L0", 2727, 3678))
  world = World {
    timetable: commuter_line(8),
    incidents: [fault("depot", arrival(late, "A"), until)],
  }

  expect unfair_waits(world, now) == []
}

test "a tie keeps the timetable's order, even if reports have the later train out of turn" {
  timetable = line("AB", :double, [
    train("missing", "A1 0 30, B1 330 360"),
    train("earlier", "A2 300 330, B2 630 660"),
    train("later", "A1 360 390, B1 690 720"),
  ])
  incidents: List<Incident> = [
    fault("depot", arrival("missing", "A"), 5000),
    closure("wind", "A", "B", 100, 1000),
  ]
  forecast = forecast_again(World { timetable, incidents }, each(0, 500))
  expect delays(forecast, "earlier") == "A 0 670, B 670 670"
}

// Clearing t15 out of a late train's way sends it ahead of t11, which could still leave on time.
test "a punctual train gets back a turn that untangling the reports gave away" {
  forecast = forecast_again(Generator.world.draw(seed: 16793805559178797901), now: 92)
  expect timing(forecast, departure("t11", "s3")).delay == 0
  expect forecast.origins.all(origin => origin is :incident(_))
}

// README.md gives this as a limit.
test "a punctual train whose turn can't be handed back has an unexplained wait" {
  forecast = forecast_again(Generator.corridor.draw(seed: 588), now: 65)
  expect causes(forecast, departure("t0-1", "s3")) == ["12 s lost by the departure of t0-1 at s3"]
}

// A change is weighed on the order as it stands, so one that's made afterward for other trains can
// undo its gain, when it's too late to hand the turn back. README.md gives this as a limit.
test "on random railways, a train waits for later ones only where that pays" {
  set_time_limit(120s)
  found = sweep([:corridor, :world], seeds: 400, world => {
    Set.of(unfair_waits(world, now: 0) + unfair_waits(world, now: 90)).keys()
  })

  expect found == ["world 303: 6 s at the departure of t10 at s1"]
}

// A late train gives way before it reaches a platform, and not as it leaves one, only if its
// lateness alone would put it in the other's way.

import random { Rng }
import ../../forecast { Forecast }
import ../../situation { Incident }
import ../../timetable { Train }
import ../models/fairness { needless_waits_outside }
import ../support/builders { arrival, closure, departure, fault, forms, line, train }
import ../support/forecasts { causes, predict, times }
import ../support/replaying { forecast_again }
import ../support/seeds { Generator, sweep }
import ../support/worlds { World }

// P is going to be held at B1, which Q is due to use from 1800.
fn after_door(until: Int) -> Forecast {
  timetable = line("ABC", :double, [
    train("P", "A1 0 30, B1 330 360, C1 660 690"),
    train("Q", "C2 1470 1500, B1 1800 1830, A1 2130 2160"),
  ])
  predict(timetable, [
    fault("crew", departure("P", "B"), 3600),
    fault("door", departure("P", "A"), until),
  ])
}

test "a fault of 1 s doesn't keep a train outside an empty platform" {
  expect times(after_door(31), "P") == "A 0 31, B 331 3600, C 3900 3930"
  expect causes(after_door(31), departure("P", "B")) == ["3239 s crew", "1 s door"]
  expect times(after_door(each(30, 31, 1440)), "Q") == "C 1470 1500, B 3630 3660, A 3960 3990"
  expect times(after_door(1440), "P") == "A 0 1440, B 1740 3600, C 3900 3930"
}

test "a train that's late enough to be in the other's way is kept outside" {
  expect times(after_door(1441), "Q") == "C 1470 1500, B 1800 1830, A 2130 2160"
  expect times(after_door(1441), "P") == "A 0 1441, B 1860 3600, C 3900 3930"
  expect causes(after_door(1441), arrival("P", "B")) == ["1530 s door"]
}

test "priority makes no difference, and nothing is unexplained once it's reported" {
  timetable = line("ABC", :double, [
    train("L", "A1 0 30, B1 330 360, C1 660 690"),
    train("E", "C2 400 430, B1 730 1030", priority: 4),
  ])
  world = World {
    timetable,
    incidents: [fault("door", departure("L", "A"), 200), fault("crew", departure("L", "B"), 1400)],
  }

  forecast = forecast_again(world, each(0, 1100))
  expect times(forecast, "L") == "A 0 200, B 500 1400, C 1700 1730"
  expect times(forecast, "E") == "C 400 430, B 1430 1460"
  expect causes(forecast, arrival("L", "B")) == ["170 s door"]
  expect forecast.origins == [:incident("door"), :incident("crew")]
}

// P is late to B1, where it calls, starts or turns round, and is going to be held there. Q needs
// that platform later, and may itself be held up behind K.
fn random_hold(edit rng: Rng) -> World {
  (calls, role) = ("B1 330 {360 + 300 * rng.below(3)}", rng.below(3))
  trains: List<Train> = [
    train(
      "P",
      ["A1 0 30, {calls}, C1 1300 1330", "{calls}, C1 1300 1330", "A1 0 30, {calls}"][role],
    ),
    train("K", "C3 1200 1230, B3 1530 1560"),
    train("Q", "C2 1470 1500, B1 1800 1830, A1 2130 2160", priority: 1 + rng.below(6)),
  ]
  var timetable = line("ABC", :double, trains), held = "P"
  if role == 2 {
    timetable.trains.push(train("V", "B1 1000 1030, C1 1330 1360"))
    timetable.turnarounds.push(forms("P", "V"))
    held = "V"
  }

  until = 1800 + rng.below(3000)
  var incidents: List<Incident> = [
    fault("door", arrival("P", "B"), 331 + rng.below(1600)),
    [fault("crew", departure(held, "B"), until), closure("wind", "B", "C", 1501, until)][rng.below(
      2
    )],
  ]
  if rng.below(2) == 0 {
    incidents.push(fault("motor", arrival("K", "B"), 1700 + rng.below(600)))
  }

  World { timetable, incidents }
}

test "whatever is going to hold a train at a platform, that alone doesn't keep it out" (seed: u64) {
  var rng = random.new(seed)
  for _ in 0..5 {
    world = random_hold(edit rng)
    for now in [0, rng.below(1800)] { expect needless_waits_outside(world, now) == [] }
  }
}

// README.md gives the exception as a limit.
test "on random railways, a train is seldom kept from a platform when it wasn't in the way" {
  set_time_limit(120s)
  expect sweep(Generator.all, seeds: 300, world => needless_waits_outside(world, now: 0))
    == ["world 107: the arrival of t4 at s2 (after 1 earlier there), for t8"]
}

// A late train is asked to give way to one train after another. What it has already lost counts on
// its side, so it doesn't wait for them all.

import random
import ../../forecast { Forecast }
import ../../situation { Incident, Report }
import ../../timetable { Timetable, Train }
import ../support/builders {
  arrival, arrived_at, change, closure, departed_from, departure, fault, line, repeated, train,
}
import ../support/forecasts { causes, late_trains, predict, timing }
import ../support/replaying { forecast_again }
import ../support/worlds { World }

fn busy_line() -> Timetable {
  var trains: List<Train> = [train("L", "A2 0 30, B2 630 660")]
  trains.append(repeated(train("E", "A1 360 390, B1 690 720", priority: 3), 40, 300))
  line("AB", :double, trains)
}

fn after_door_fault(now: Int, reports: List<Report>) -> Forecast {
  predict(busy_line(), [fault("door", departure("L", "A"), 200)], now, reports)
}

fn first_express_gone() -> List<Report> {
  [arrived_at("L", "A", 0), arrived_at("E0", "A", 360), departed_from("E0", "A", 390)]
}

test "a local stands aside for one express, and not for every one in turn" {
  forecast = after_door_fault(0, [])
  expect late_trains(forecast) == ["L: A 0 420, B 420 420", "E1: A 0 0, B 120 120"]
  expect causes(forecast, arrival("E1", "B"))
    == ["120 s door > L at A: lost_turn E0 > E1 at B: following L"]
}

test "an express that's reported to have gone first counts as a predicted one does" {
  expect late_trains(after_door_fault(440, first_express_gone()))
    == ["L: A 0 420, B 420 420", "E1: A 0 0, B 120 120"]
}

test "a local that's reported to have let a second express by goes before the third" {
  more: List<Report> = [
    arrived_at("E0", "B", 690),
    arrived_at("E1", "A", 660),
    departed_from("E1", "A", 690),
  ]
  expect late_trains(after_door_fault(700, first_express_gone() + more))
    == ["L: A 0 720, B 720 720", "E2: A 0 0, B 120 120"]
}

type Hindrance = door | depot | closed_line | earlier_train | connection

// Keeps L from leaving A until `free`, in a way that has nothing to do with later trains.
fn Hindrance.incidents(self, free: Int) -> List<Incident> {
  match self {
    :door => [fault("door", departure("L", "A"), free)]
    :depot => [fault("depot", arrival("L", "A"), free - 30)]
    :closed_line => [closure("wind", "A", "B", 60, free)]
    :earlier_train => [closure("wind", "A", "B", 0, free - 60)]
    :connection => [fault("depot", arrival("F", "A"), free - 60)]
  }
}

test "a local stands aside for as long as its whole wait costs less than an express would lose" (
  seed: u64,
) {
  var rng = random.new(seed)
  (priority, express_priority) = (1 + rng.below(2), 1 + rng.below(12))
  (run, interval, free) =
    (300 + 30 * rng.below(9), 120 + 30 * rng.below(9), 120 + 30 * rng.below(8))
  var trains: List<Train> = [
    train("K", "A3 0 30, B3 330 360", priority: 1000),
    train("F", "A1 0 30, Z1 330 360"),
    train("L", "A2 60 90, B2 {90 + run} {120 + run}", priority),
  ]
  trains.append(repeated(train("E", "A1 360 390, B1 690 720", express_priority), 12, interval))
  connection = change("F", "L", "A", max_wait: 300)
  world = World {
    timetable: Timetable { ..line("ZAB", :double, trains), connections: [connection] },
    incidents: Hindrance.all[rng.below(Hindrance.all.size)].incidents(free),
  }

  var leaves = free
  for express_leaves in 390..390 + 12 * interval by interval {
    whole_wait = express_leaves + 60 - free
    express_loss = (leaves + run + 60) - (express_leaves + 300)
    if whole_wait * priority >= express_loss * express_priority { break }
    leaves = express_leaves + 60
  }

  for now in [0, rng.below(leaves), leaves - 1] {
    expect timing(forecast_again(world, now), departure("L", "A")).expected == leaves
  }
}

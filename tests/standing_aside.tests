// What a train has already lost by letting later ones go first counts on its side.

import ../forecast { Forecast }
import ../situation { Event }
import ../timetable { Timetable, Train }
import ./lines { arrival, causes, delays, departure, fault, line, predict_from, repeated, train }

fn busy_line() -> Timetable {
  var trains: List<Train> = [train("L", "A2 0 30, B2 630 660")]
  trains.append(repeated(train("E", "A1 360 390, B1 690 720", priority: 3), 40, 300))
  line("AB", :double, trains)
}

fn after_door_fault(now: Int, reports: List<(Event, Int)>) -> Forecast {
  predict_from(busy_line(), now, reports, [fault("door", departure("L", "A"), 200)])
}

fn late_trains(forecast: Forecast) -> List<Text> {
  forecast.trains
    .map(found => "{found.name}: {delays(forecast, found.name)}")
    .filter(text => not text.ends_with("A 0 0, B 0 0"))
}

fn first_express_gone() -> List<(Event, Int)> {
  [(arrival("L", "A"), 0), (arrival("E0", "A"), 360), (departure("E0", "A"), 390)]
}

test "a local stands aside for one express, and not for every one in turn" {
  forecast = after_door_fault(0, [])
  expect late_trains(forecast) == ["L: A 0 420, B 420 420", "E1: A 0 0, B 120 120"]
  expect causes(forecast, arrival("E1", "B"))
    == ["120 s door > L at A: lost_turn E0 > E1 at B: following L"]
}

test "an express that's reported to have gone first counts as a predicted one does" {
  expect late_trains(after_door_fault(440, first_express_gone()))
    == ["L: A 0 420, B 420 420", "E1: A 0 0, B 120 120"]
}

test "a local that's reported to have let a second express by goes before the third" {
  more: List<(Event, Int)> = [
    (arrival("E0", "B"), 690),
    (arrival("E1", "A"), 660),
    (departure("E1", "A"), 690),
  ]
  expect late_trains(after_door_fault(700, first_express_gone() + more))
    == ["L: A 0 720, B 720 720", "E2: A 0 0, B 120 120"]
}

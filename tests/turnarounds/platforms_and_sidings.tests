// Carriages that stand at a platform keep other trains out of it, unless they go to a siding.

import random { Rng }
import ../../forecast { Forecast }
import ../../situation { Event, Incident, Report, Side, Situation }
import ../../timetable { Timetable, Train }
import ../models/carriages { turnings }
import ../models/inspector { all_stays }
import ../support/builders {
  arrival, arrived_at, departed_from, departure, fault, forms, line, train, visit_at,
}
import ../support/forecasts { causes, predict, times }
import ../support/replaying { forecast_again }
import ../support/shuttle_line { door_on_u }
import ../support/worlds { World, random_circulation }

// X needs the platform where U's carriages wait to form V.
fn terminus(v_platform: Str = "B1") -> Timetable {
  trains: List<Train> = [
    train("U", "A1 0 30, B1 330 360"),
    train("V", "{v_platform} 570 600, A2 900 930"),
    train("X", "A1 930 960, B1 1260 1290", priority: 10),
  ]
  Timetable { ..line("ABC", :single, trains), turnarounds: [forms("U", "V")] }
}

// U has arrived on time.
fn without_crew(timetable: Timetable, now: Int, more: List<Report> = []) -> Forecast {
  reports: List<Report> = [departed_from("U", "A", 30), arrived_at("U", "B", 330)]
  predict(timetable, [fault("crew", arrival("V", "B"), 3000)], now, reports + more)
}

test "a train isn't sent toward a platform where carriages stand" {
  forecast = without_crew(terminus(), 400)
  expect times(forecast, "V") == "B 3000 3030, A 3330 3360"
  expect times(forecast, "X") == "A 930 3390, B 3690 3720"
  expect causes(forecast, arrival("X", "B")) == ["2430 s crew > X at A: single_track V"]
}

test "carriages that change platform wait in a siding" {
  forecast = without_crew(terminus("B2"), 400)
  expect times(forecast, "V") == "B 3000 3030, A 3330 3360"
  expect times(forecast, "X") == "A 930 960, B 1260 1290"
}

test "they go to a siding if the reports leave no other way" {
  forecast = without_crew(terminus(), 1000, [departed_from("X", "A", 960)])
  expect times(forecast, "V") == "B 3000 3030, A 3330 3360"
  expect times(forecast, "X") == "A - 960, B 1260 1290"
}

test "they've gone to a siding once another train is reported at their platform" {
  var timetable = terminus()
  timetable.trains.push(train("Y", "C1 1600 1630, B1 1930 1960"))
  forecast =
    without_crew(timetable, 1270, [departed_from("X", "A", 960), arrived_at("X", "B", 1260)])
  expect times(forecast, "V") == "B 3000 3030, A 3330 3360"
  expect times(forecast, "X") == "A - 960, B 1260 1290"
  expect times(forecast, "Y") == "C 1600 1630, B 1930 1960"
}

// U would be at B from 730 to 760, before Z is due, but its carriages would stay until 910.
fn z_at_b(priority: Int) -> Text {
  var timetable = terminus()
  timetable.trains[2] = train("Z", "C1 500 530, B1 830 860", priority)
  forecast = predict(timetable, [door_on_u(430)])
  expect forecast.origins == [:incident("door")]
  times(forecast, "Z")
}

test z_at_b {
  1 => "C 500 530, B 940 970"
  2 => "C 500 530, B 830 860"
}

// Two workings use C1, and X can pass both at B.
fn shared_terminus() -> Timetable {
  trains: List<Train> = [
    train("P", "B2 900 930, C1 1170 1200"),
    train("V", "C1 1260 1290, B2 1590 1620, A1 1800 1830"),
    train("Q", "B1 0 30, A1 270 300"),
    train("W", "A1 360 390, B2 510 540, C1 840 870"),
    train("X", "B2 1680 1980, A2 2220 2250"),
  ]
  Timetable {
    ..line("ABC", :double, trains),
    turnarounds: [forms("P", "V", 60), forms("Q", "W", 60)],
  }
}

test "carriages keep their platform when their train and another working both give way" {
  forecast = predict(shared_terminus(), [
    fault("door", departure("P", "C"), 4080),
    fault("crew", arrival("Q", "B"), 3300),
  ])
  expect times(forecast, "P") == "B 900 930, C 1170 4080"
  expect times(forecast, "V").starts_with("C 4110 4140,")
  expect times(forecast, "W").ends_with("C 4170 4200")
  expect times(forecast, "X") == "B 1680 1980, A 2220 2250"
}

// Holds about half of the trains, each at any arrival or departure and for up to `longest` seconds.
fn breakdowns(edit rng: Rng, timetable: Timetable, longest: Int) -> List<Incident> {
  timetable.trains.filter_map(held => {
    if rng.below(2) == 0 { return none }
    index = rng.below(held.calls.size)
    event = Event { visit: visit_at(held, index), side: Side.all[rng.below(2)] }
    fault(held.name, event, held.calls[index].departure + rng.below(longest))
  })
}

test "however many trains break down, none is predicted into a platform where carriages stand" (
  seed: u64,
) {
  var rng = random.new(seed)
  for (timetable, longest, days) in [
    (shared_terminus(), 7200, 20),
    (random_circulation(edit rng).timetable, 400, 3),
  ] {
    for _ in 0..days {
      world = World { timetable, incidents: breakdowns(edit rng, timetable, longest) }
      for now in [0, rng.below(longest)] {
        stays = all_stays(timetable, forecast_again(world, now))
        for turn in turnings(timetable, Situation { now, reports: [], incidents: [] }, stays) {
          expect turn.intruders(stays) == []
        }
      }
    }
  }
}

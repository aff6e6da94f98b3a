// Reports a forecast as coming true.

import random { Rng }
import ../../forecast { Forecast }
import ../../situation { Event, Report, Side }
import ./builders { visit_at }
import ./forecasts { predict }
import ./worlds { World }

// Reports the events that a forecast puts at or before `now`. Each train's latest is always
// reported, and one in `keep_one_in` of the others.
pub fn reports_of(
  edit rng: Rng,
  world: World,
  forecast: Forecast,
  now: Int,
  keep_one_in: Int,
) -> List<Report> {
  var reports = List<Report>()
  for number, train in world.timetable.trains {
    var made = List<Report>()
    for index, call in forecast.trains[number].calls {
      for (side, found) in [(Side.arrival, call.arrival), (Side.departure, call.departure)] {
        if found is some(timing) and timing.expected <= now {
          made.push(Report {
            event: Event { visit: visit_at(train, index), side },
            time: timing.expected,
          })
        }
      }
    }

    for index, report in made {
      if index == made.size - 1 or rng.below(keep_one_in) == 0 { reports.push(report) }
    }
  }

  rng.shuffle(edit reports)
  reports
}

// The forecast at `now`, if the one from the start of the day has come true so far.
pub fn forecast_again(world: World, now: Int) -> Forecast {
  var rng = random.new(0)
  reports = reports_of(edit rng, world, predict(world.timetable, world.incidents), now, 1)
  predict(world.timetable, world.incidents, now, reports)
}

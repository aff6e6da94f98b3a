// Lemmas that turn what's proved of the engine's moves into the rules, which are in the caller's
// terms.

import ../forecast { Forecast }
import ../rules
import ../situation { Situation }
import ../steps { Step }
import ./dispatch
import ./past { Past }
import ./publish { shows }

pub proof fn reports_are_marked(
  situation: Situation,
  past: Past,
  times: [Int],
  forecast: Forecast,
) {
  require shows(forecast, past, times), past.records(situation.reports)
  claim rules.marks_the_reports(past.network.timetable, situation, forecast)

  network = past.network
  prove every step: Step {
    if step.is_in(network.timetable)
        and step.timing(forecast) is some(timing)
        and timing.is_reported {
      past.is_reported[network.move_of(step)] and timing.expected == times[network.move_of(step)]
    }
  }
}

pub proof fn steps_are_timed(past: Past, times: [Int], forecast: Forecast) {
  require shows(forecast, past, times)
  claim rules.times_every_step(past.network.timetable, forecast)

  network = past.network
  prove every step: Step {
    if step.is_in(network.timetable) and step.timing(forecast) is none {
      rules.has_gone_by(network.timetable, forecast, step)
    }
  } by {
    prove past.is_gap(network.move_of(step))
    latest = past.next_moves[step.train] - 1
    seen = if past.is_reported[latest] { latest } else { latest - 1 }
    prove network.step(seen).is_reported(forecast)
  }
}

pub proof fn nothing_is_early(past: Past, times: [Int], forecast: Forecast) {
  require shows(forecast, past, times), dispatch.has_risen(past.times, times)
  claim rules.is_nowhere_early(past.network.timetable, forecast)

  network = past.network
  prove every step: Step {
    if step.is_in(network.timetable) and step.predicted(forecast) is some(time) {
      time >= step.scheduled(network.timetable)
    }
  } by {
    prove not past.has(network.move_of(step))
  }
}

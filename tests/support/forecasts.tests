// Asks for a forecast, and reads it.

import ../../forecast { Forecast, Timing }
import ../../knockon { Railway }
import ../../situation { Event, Incident, Report, Situation }
import ../../timetable { Timetable }

pub fn predict(
  timetable: Timetable,
  incidents: List<Incident> = [],
  now: Int = 0,
  reports: List<Report> = [],
  spare_carriages: List<Text> = [],
  cancelled: List<Text> = [],
) -> Forecast {
  Railway.new(timetable).forecast(Situation { now, reports, incidents, spare_carriages, cancelled })
}

pub fn timing(forecast: Forecast, event: Event) -> Timing {
  known_timing(forecast, event) else panic("no timing")
}

pub fn known_timing(forecast: Forecast, event: Event) -> Timing? {
  found = forecast.trains.first_where(each => each.name == event.visit.train) else panic("no train")
  call = found.calls.filter(each => each.station == event.visit.station)[event.visit.earlier_visits]
  if event.side is :arrival { call.arrival } else { call.departure }
}

// A train's delay at each arrival and departure, as in "A 0 60, B 40 10".
pub fn delays(forecast: Forecast, train_name: Str) -> Text {
  found = forecast.trains.first_where(each => each.name == train_name) else panic("no train")
  found.calls.map(call => "{call.station} {delay(call.arrival)} {delay(call.departure)}").join(", ")
}

// A train's times, as in "A - 60, B 360 390".
pub fn times(forecast: Forecast, train_name: Str) -> Text {
  found = forecast.trains.first_where(each => each.name == train_name) else panic("no train")
  found.calls.map(call => "{call.station} {clock(call.arrival)} {clock(call.departure)}").join(", ")
}

fn clock(found: Timing?) -> Text {
  if found is some(known) { "{known.expected}" } else { "-" }
}

fn delay(found: Timing?) -> Text {
  if found is some(known) { "{known.delay}" } else { "-" }
}

// An event's causes, as in "60 s door > y at B: single_track x", with a `>` before each knock-on.
pub fn causes(forecast: Forecast, event: Event) -> List<Text> {
  timing(forecast, event).causes.map(cause => {
    var chain = "", position = cause.last_knock_on
    while position is some(index) {
      link = forecast.knock_ons[index]
      chain = " > {link.waiting.visit}: {link.reason} {link.other_train}{chain}"
      position = link.previous
    }

    match forecast.origins[cause.origin] {
      :incident(name) => "{cause.seconds} s {name}{chain}"
      :unexplained(place) => "{cause.seconds} s lost by {place}{chain}"
    }
  })
}

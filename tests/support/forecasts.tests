// Asks for a forecast, and reads it.

import ../../forecast { Forecast, Timing, TrainForecast }
import ../../knockon { Railway }
import ../../situation { Event, Incident, Report, Situation }
import ../../timetable { Timetable }

pub fn predict(
  timetable: Timetable,
  incidents: List<Incident> = [],
  now: Int = 0,
  reports: List<Report> = [],
  spare_carriages: List<Text> = [],
  cancelled: List<Text> = [],
) -> Forecast {
  Railway.new(timetable).forecast(Situation { now, reports, incidents, spare_carriages, cancelled })
}

fn train_in(forecast: Forecast, name: Str) -> read TrainForecast {
  forecast.trains.first_where(each => each.name == name) else panic("no train")
}

pub fn timing(forecast: Forecast, event: Event) -> Timing {
  known_timing(forecast, event) else panic("no timing")
}

pub fn known_timing(forecast: Forecast, event: Event) -> Timing? {
  found = train_in(forecast, event.visit.train)
  call = found.calls.filter(each => each.station == event.visit.station)[event.visit.earlier_visits]
  if event.side is :arrival { call.arrival } else { call.departure }
}

// A train's delay at each arrival and departure, as in "A 0 60, B 40 10".
pub fn delays(forecast: Forecast, train_name: Str) -> Text {
  found = train_in(forecast, train_name)
  found.calls.map(call => "{call.station} {delay(call.arrival)} {delay(call.departure)}").join(", ")
}

// Whether a train has all of its times, and none is late.
pub fn is_on_time(forecast: Forecast, train_name: Str) -> Bool {
  found = train_in(forecast, train_name)
  found.calls.all(call => call.arrival?.delay == 0 and call.departure?.delay == 0)
}

// The trains that aren't on time, from the one numbered `from` on, as in "x: A 0 60, B 40 10".
pub fn late_trains(forecast: Forecast, from: Size = 0) -> List<Text> {
  forecast.trains[from..]
    .filter(found => not is_on_time(forecast, found.name))
    .map(found => "{found.name}: {delays(forecast, found.name)}")
}

// A train's times, as in "A - 60, B 360 390".
pub fn times(forecast: Forecast, train_name: Str) -> Text {
  found = train_in(forecast, train_name)
  found.calls.map(call => "{call.station} {clock(call.arrival)} {clock(call.departure)}").join(", ")
}

fn clock(found: Timing?) -> Text {
  if found is some(known) { "{known.expected}" } else { "-" }
}

fn delay(found: Timing?) -> Text {
  if found is some(known) { "{known.delay}" } else { "-" }
}

// An event's causes, as in "60 s door > y at B: single_track x", with a `>` before each knock-on.
pub fn causes(forecast: Forecast, event: Event) -> List<Text> {
  timing(forecast, event).causes.map(cause => {
    var chain = "", position = cause.last_knock_on
    while position is some(index) {
      link = forecast.knock_ons[index]
      chain = " > {link.waiting.visit}: {link.reason} {link.other_train}{chain}"
      position = link.previous
    }

    match forecast.origins[cause.origin] {
      :incident(name) => "{cause.seconds} s {name}{chain}"
      :unexplained(place) => "{cause.seconds} s lost by {place}{chain}"
    }
  })
}

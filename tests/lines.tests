// Small railways for the tests. Stations are named by one letter.

import ../forecast { Forecast, Overtake, Timing }
import ../knockon { Railway }
import ../situation { Event, Incident, Report, Situation }
import ../timetable {
  Call, Connection, Section, Station, Timetable, Track, Train, Turnaround, Visit,
}

pub const headway = 60
pub const platform_gap = 30

// A line through the stations in `names`, each of which has platforms 1, 2 and 3.
pub fn line(names: Str, track: Track, trains: List<Train>) -> Timetable {
  letters = names.char_list().map(letter => "{letter}")
  stations = letters.map(name => Station { name, platforms: ["1", "2", "3"], platform_gap })
  var sections = List<Section>()
  for index in 1..letters.size {
    sections.push(Section { from: letters[index - 1], to: letters[index], track, headway })
  }

  Timetable { stations, sections, trains }
}

// Reads calls such as "A1 0 30, B2 330", each with a station and platform, an arrival, and a
// departure if the train stops. A stop takes at least 30 s, unless it has no length, and each run
// has `slack` to spare.
pub fn train(name: Str, calls: Str, priority: Int = 1, slack: Int = 0) -> Train {
  var parsed = List<Call>()
  for text in calls.split(',') {
    words = text.words().list()
    times = words[1..].map(word => word.to_int() else panic("a time is a number"))
    is_passenger_stop = times.size == 2
    parsed.push(Call {
      station: words[0][..1],
      platform: words[0][1..],
      is_passenger_stop,
      arrival: times[0],
      departure: times[times.size - 1],
      min_run: if parsed.last() is some(last) {
        max(times[0] - last.departure - slack, 0)
      } else {
        0
      },
      min_dwell: if times.last() != times.first() { 30 } else { 0 },
    })
  }

  Train { name, priority, calls: parsed }
}

// Copies of a train, `interval` seconds apart, with their names numbered from 0.
pub fn repeated(first: Train, count: Size, interval: Int) -> List<Train> {
  List.filled_by(count, number => {
    shift = number * interval
    calls = first.calls.map(call => Call {
      ..call,
      arrival: call.arrival + shift,
      departure: call.departure + shift,
    })

    Train { name: "{first.name}{number}", priority: first.priority, calls }
  })
}

pub fn change(
  from: Str,
  to: Str,
  station: Str,
  transfer: Int = 60,
  max_wait: Int = 120,
) -> Connection {
  Connection { feeder: visit(from, station), onward: visit(to, station), transfer, max_wait }
}

pub fn forms(first: Str, next: Str, min_turn: Int = 180) -> Turnaround {
  Turnaround { first, next, min_turn }
}

pub fn visit(train_name: Str, station: Str) -> Visit { Visit { train: train_name, station } }

pub fn arrival(train_name: Str, station: Str) -> Event {
  Event { visit: visit(train_name, station), side: :arrival }
}

pub fn departure(train_name: Str, station: Str) -> Event {
  Event { visit: visit(train_name, station), side: :departure }
}

pub fn overtake(passing: Str, passed: Str, station: Str, is_timetabled: Bool) -> Overtake {
  Overtake { passing: visit(passing, station), passed: visit(passed, station), is_timetabled }
}

pub fn fault(name: Str, event: Event, until: Int) -> Incident {
  Incident { name, effect: :holds(event, until) }
}

pub fn closure(name: Str, from: Str, to: Str, since: Int, until: Int) -> Incident {
  Incident { name, effect: :closes(from, to, since, until) }
}

pub fn predict(timetable: Timetable, incidents: List<Incident>) -> Forecast {
  Railway.new(timetable).forecast(Situation { now: 0, reports: [], incidents })
}

pub fn predict_from(
  timetable: Timetable,
  now: Int,
  reports: List<(Event, Int)>,
  incidents: List<Incident> = [],
) -> Forecast {
  listed = reports.map(((event, time)) => Report { event, time })
  Railway.new(timetable).forecast(Situation { now, reports: listed, incidents })
}

pub fn timing(forecast: Forecast, event: Event) -> Timing {
  known_timing(forecast, event) else panic("no timing")
}

pub fn known_timing(forecast: Forecast, event: Event) -> Timing? {
  found = forecast.trains.first_where(each => each.name == event.visit.train) else panic("no train")
  call = found.calls.filter(each => each.station == event.visit.station)[event.visit.earlier_visits]
  if event.side is :arrival { call.arrival } else { call.departure }
}

// A train's delay at each arrival and departure, as in "A 0 60, B 40 10".
pub fn delays(forecast: Forecast, train_name: Str) -> Text {
  found = forecast.trains.first_where(each => each.name == train_name) else panic("no train")
  found.calls.map(call => "{call.station} {delay(call.arrival)} {delay(call.departure)}").join(", ")
}

// A train's times, as in "A - 60, B 360 390".
pub fn times(forecast: Forecast, train_name: Str) -> Text {
  found = forecast.trains.first_where(each => each.name == train_name) else panic("no train")
  found.calls.map(call => "{call.station} {clock(call.arrival)} {clock(call.departure)}").join(", ")
}

fn clock(found: Timing?) -> Text {
  if found is some(known) { "{known.expected}" } else { "-" }
}

fn delay(found: Timing?) -> Text {
  if found is some(known) { "{known.delay}" } else { "-" }
}

// An event's causes, as in "60 s door > y at B: single_track x", with a `>` before each knock-on.
pub fn causes(forecast: Forecast, event: Event) -> List<Text> {
  timing(forecast, event).causes.map(cause => {
    var chain = "", position = cause.last_knock_on
    while position is some(index) {
      link = forecast.knock_ons[index]
      chain = " > {link.waiting.visit}: {link.reason} {link.other_train}{chain}"
      position = link.previous
    }

    match forecast.origins[cause.origin] {
      :incident(name) => "{cause.seconds} s {name}{chain}"
      :unexplained(place) => "{cause.seconds} s lost by {place}{chain}"
    }
  })
}

// Builds small railways by hand, and the things that happen on them. Stations are named by one
// letter.

import ../../forecast { Overtake }
import ../../situation { Event, Incident, Report }
import ../../timetable {
  Call, Connection, Section, Station, Timetable, Track, Train, Turnaround, Visit,
}

pub const headway = 60
pub const platform_gap = 30

// A line through the stations in `names`, each of which has platforms 1, 2 and 3.
pub fn line(names: Str, track: Track, trains: List<Train>) -> Timetable {
  letters = names.char_list().map(letter => "{letter}")
  stations = letters.map(name => Station { name, platforms: ["1", "2", "3"], platform_gap })
  var sections = List<Section>()
  for index in 1..letters.size {
    sections.push(Section { from: letters[index - 1], to: letters[index], track, headway })
  }

  Timetable { stations, sections, trains }
}

// Reads calls such as "A1 0 30, B2 330", each with a station and platform, an arrival, and a
// departure if the train stops. A stop takes at least 30 s, unless it has no length, and each run
// has `slack` to spare.
pub fn train(name: Str, calls: Str, priority: Int = 1, slack: Int = 0) -> Train {
  var parsed = List<Call>()
  for text in calls.split(',') {
    words = text.words().list()
    times = words[1..].map(word => word.to_int() else panic("a time is a number"))
    is_passenger_stop = times.size == 2
    parsed.push(Call {
      station: words[0][..1],
      platform: words[0][1..],
      is_passenger_stop,
      arrival: times[0],
      departure: times[times.size - 1],
      min_run: if parsed.last() is some(last) {
        max(times[0] - last.departure - slack, 0)
      } else {
        0
      },
      min_dwell: if times.last() != times.first() { 30 } else { 0 },
    })
  }

  Train { name, priority, calls: parsed }
}

// Copies of a train, `interval` seconds apart, with their names numbered from 0.
pub fn repeated(first: Train, count: Size, interval: Int) -> List<Train> {
  List.filled_by(count, number => {
    shift = number * interval
    calls = first.calls.map(call => Call {
      ..call,
      arrival: call.arrival + shift,
      departure: call.departure + shift,
    })

    Train { name: "{first.name}{number}", priority: first.priority, calls }
  })
}

pub fn change(
  from: Str,
  to: Str,
  station: Str,
  transfer: Int = 60,
  max_wait: Int = 120,
) -> Connection {
  Connection { feeder: visit(from, station), onward: visit(to, station), transfer, max_wait }
}

pub fn forms(first: Str, next: Str, min_turn: Int = 180) -> Turnaround {
  Turnaround { first, next, min_turn }
}

pub fn train_named(timetable: Timetable, name: Str) -> read Train {
  timetable.trains.first_where(train => train.name == name) else panic("no train")
}

pub fn visit(train_name: Str, station: Str) -> Visit { Visit { train: train_name, station } }

pub fn visit_at(train: Train, index: Int) -> Visit {
  station = train.calls[index].station
  earlier_visits = train.calls[..index].count(call => call.station == station)
  Visit { train: train.name, station, earlier_visits }
}

pub fn due_to_leave(timetable: Timetable, place: Visit) -> Int {
  calls = train_named(timetable, place.train).calls
  calls.filter(call => call.station == place.station)[place.earlier_visits].departure
}

pub fn arrival(train_name: Str, station: Str) -> Event {
  Event { visit: visit(train_name, station), side: :arrival }
}

pub fn departure(train_name: Str, station: Str) -> Event {
  Event { visit: visit(train_name, station), side: :departure }
}

pub fn arrived_at(train_name: Str, station: Str, time: Int) -> Report {
  Report { event: arrival(train_name, station), time }
}

pub fn departed_from(train_name: Str, station: Str, time: Int) -> Report {
  Report { event: departure(train_name, station), time }
}

pub fn overtake(passing: Str, passed: Str, station: Str, is_timetabled: Bool) -> Overtake {
  Overtake { passing: visit(passing, station), passed: visit(passed, station), is_timetabled }
}

pub fn fault(name: Str, event: Event, until: Int) -> Incident {
  Incident { name, effect: :holds(event, until) }
}

pub fn closure(name: Str, from: Str, to: Str, since: Int, until: Int) -> Incident {
  Incident { name, effect: :closes(from, to, since, until) }
}

// What's left of a day without its cancelled trains, for claims. It shares no code with the engine.

import ./forecast { Forecast }
import ./situation { Incident, Situation }
import ./timetable { Connection, Timetable }

pub spec fn is_cut(connection: Connection, cancelled: [Text]) -> Bool {
  cancelled.has(connection.feeder.train) or cancelled.has(connection.onward.train)
}

pub spec fn holds_one_of(incident: Incident, cancelled: [Text]) -> Bool {
  incident.effect is :holds(event, _) and cancelled.has(event.visit.train)
}

// The positions of the trains that run.
pub spec fn trains(whole: Timetable, cancelled: [Text]) -> [Int] {
  range_list(0, whole.trains.size).filter(index => not cancelled.has(whole.trains[index].name))
}

// The positions of the connections between those.
pub spec fn connections(whole: Timetable, cancelled: [Text]) -> [Int] {
  range_list(0, whole.connections.size)
    .filter(index => not is_cut(whole.connections[index], cancelled))
}

pub spec fn timetable(whole: Timetable, cancelled: [Text]) -> Timetable {
  Timetable {
    ..whole,
    trains: trains(whole, cancelled).map(index => whole.trains[index]),
    connections: connections(whole, cancelled).map(index => whole.connections[index]),
    turnarounds: whole.turnarounds.filter(
      each => not cancelled.has(each.first) and not cancelled.has(each.next)
    ),
  }
}

pub spec fn situation(whole: Situation) -> Situation {
  Situation {
    ..whole,
    incidents: whole.incidents.filter(incident => not holds_one_of(incident, whole.cancelled)),
    spare_carriages: whole.spare_carriages.filter(name => not whole.cancelled.has(name)),
    cancelled: [],
  }
}

pub spec fn forecast(planned: Timetable, cancelled: [Text], whole: Forecast) -> Forecast {
  require whole.trains.size == planned.trains.size
  require whole.connections.size == planned.connections.size

  Forecast {
    ..whole,
    trains: trains(planned, cancelled).map(index => whole.trains[index]),
    connections: connections(planned, cancelled).map(index => whole.connections[index]),
  }
}

// With no cancellations, the claims are about the caller's own values.
pub proof fn all_is_left(planned: Timetable, day: Situation, whole: Forecast) {
  require day.cancelled.is_empty()
  require whole.trains.size == planned.trains.size
  require whole.connections.size == planned.connections.size
  claim timetable(planned, day.cancelled) == planned and situation(day) == day
  claim forecast(planned, day.cancelled, whole) == whole

  prove trains(planned, day.cancelled) == range_list(0, planned.trains.size)
  prove connections(planned, day.cancelled) == range_list(0, planned.connections.size)
}

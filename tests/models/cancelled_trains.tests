// What cancelling trains should do, worked out by hand and without any of the library's code.

import ../../forecast { Forecast }
import ../../situation { BadSituation, Situation }
import ../../timetable { Connection, Timetable }

pub fn has_report(situation: Situation, name: Text) -> Bool {
  situation.reports.any(report => report.event.visit.train == name)
}

// Every reason that there is to refuse the cancellations.
pub fn objections(timetable: Timetable, situation: Situation) -> List<BadSituation> {
  var found = List<BadSituation>()
  for name in situation.cancelled {
    if has_report(situation, name) { found.push(:cannot_cancel(name, :has_report)) }
    next = timetable.turnarounds.first_where(each => each.first == name)?.next else continue
    if situation.cancelled.has(next) or situation.spare_carriages.has(next) { continue }
    if not has_report(situation, next) { found.push(:cannot_cancel(name, :forms(next))) }
  }

  found
}

fn is_cut(connection: Connection, cancelled: [Text]) -> Bool {
  cancelled.has(connection.feeder.train) or cancelled.has(connection.onward.train)
}

// The same day, as if the cancelled trains had never been in the timetable.
pub fn rebuilt(take timetable: Timetable, take situation: Situation) -> (Timetable, Situation) {
  for name in replace(edit situation.cancelled, []) {
    timetable.trains.retain(train => train.name != name)
    timetable.connections.retain(connection => not is_cut(connection, [name]))
    timetable.turnarounds.retain(each => each.first != name and each.next != name)
    situation.spare_carriages.retain(spare => spare != name)
    situation.incidents.retain(
      each => not (each.effect is :holds(event, _) and event.visit.train == name)
    )
  }

  (timetable, situation)
}

// Checks how the cancelled trains and their connections are listed, and returns the rest.
pub fn running_part(timetable: Timetable, cancelled: [Text], take forecast: Forecast) -> Forecast {
  expect forecast.trains.map(train => train.name) == timetable.trains.map(train => train.name)
  expect forecast.connections.size == timetable.connections.size
  for number, train in reverse timetable.trains {
    expect forecast.trains[number].is_cancelled == cancelled.has(train.name)
    if not cancelled.has(train.name) { continue }
    calls = forecast.trains.remove(number).calls
    expect calls.map(call => call.station) == train.calls.map(call => call.station)
    expect calls.all(call => call.arrival is none and call.departure is none)
  }

  for index, connection in reverse timetable.connections {
    if is_cut(connection, cancelled) { expect forecast.connections.remove(index) is :missed }
  }

  forecast
}

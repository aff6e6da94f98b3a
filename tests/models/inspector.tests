// Judges a forecast by the rules of the railway, slowly, and without any of the library's code.

import ../../forecast { Forecast, Timing }
import ../../situation { Event, Incident, Side, Situation }
import ../../timetable { Connection, Section, Timetable, Train, Visit }
import ../support/builders { line, visit_at }
import ../support/forecasts { timing }
import ./auditor { Audit }
import ./carriages { Turning, shown_by_next_trains, turnings }

// A platform of a station, or a section as it's run from one station to the next.
pub type Place = platform(station: Text, name: Text) | line(from: Text, to: Text)

pub data Step { event: Event, timing: Timing, min_time: Int }

// One train's time in one place.
pub data Stay { train: Text, place: Place, start: Step, end: Step }

pub fn inspect(timetable: Timetable, situation: Situation, forecast: Forecast) {
  expect Set.of(forecast.origins).size == forecast.origins.size
  stays = all_stays(timetable, forecast)
  inspect_missing_times(timetable, situation, forecast)

  // Where a report is missing, so may be the reason for a wait.
  is_complete = stays.size == timetable.trains.sum(train => 2 * train.calls.size - 1)
  if is_complete {
    inspect_connections(timetable, situation, forecast)
    inspect_overtakes(stays, forecast)
  }

  turns = turnings(timetable, situation, stays)
  for turn in turns { inspect_turn(situation, stays, turn) }

  Audit { timetable, situation, forecast, stays, turns }.check(is_complete)
  for stay in stays {
    if not stay.end.timing.is_reported {
      expect stay.end.timing.expected - stay.start.timing.expected >= stay.end.min_time
      expect stay.end.timing.expected >= situation.now
    }

    for step in [stay.start, stay.end] {
      expect step.timing.delay == max(step.timing.expected - step.timing.scheduled, 0)
      inspect_causes(situation, forecast, step)

      report = situation.reports.last_where(each => each.event == step.event)
      expect report?.time == if step.timing.is_reported { step.timing.expected } else { none }
      if step.timing.is_reported { continue }

      expect step.timing.expected >= step.timing.scheduled
      expect not situation.incidents.any(incident => forbids(incident, stay, step))
      if is_complete {
        expect has_reason(timetable, situation, stays, step)
          or is_held(timetable, forecast, step)
          or turns.any(
            turn => turn.wait(timetable, step) is some((_, until)) and until == step.timing.expected
          )
      }
    }

    for other in stays {
      if other.train == stay.train { continue }
      expect is_safely_ahead(timetable, stay, other) or is_safely_ahead(timetable, other, stay)
    }
  }
}

fn inspect_turn(situation: Situation, stays: [Stay], turn: Turning) {
  (comes, leaves) = (turn.next.start.timing, turn.next.end.timing)
  expect comes.is_reported or comes.expected >= turn.first.end.timing.expected
  expect leaves.is_reported or leaves.expected >= turn.first.start.timing.expected + turn.min_turn

  // Only reports can send carriages from their platform to a siding.
  if situation.reports.is_empty() { expect turn.intruders(stays) == [] }
}

// Only what has gone by may lack a time, so the rest of a train's journey can't be left out.
fn inspect_missing_times(timetable: Timetable, situation: Situation, forecast: Forecast) {
  turned = shown_by_next_trains(timetable, situation)
  for number, train in forecast.trains {
    timings = train.calls.flat_map(call => [call.arrival, call.departure])
    if turned.has(train.name) {
      expect timings.last_items(2).all(found => found is none)
      continue
    }

    var next = (timings.find_last_where(found => found?.is_reported == true) else -1) + 1
    if next < timings.size and next % 2 == 0 {
      event = Event { visit: visit_at(timetable.trains[number], next / 2), side: :arrival }
      if is_shown_to_have_arrived(timetable, situation, event) {
        expect timings[next] is none
        next += 1
      }
    }

    // A train that has reached its last station may have cleared the platform too.
    if next < timings.size - 1 { expect timings[next..].all(found => found is not none) }
  }
}

// Whether this is an arrival off single track, and an opposing train is reported entering the
// section late enough to show that it was made.
pub fn is_shown_to_have_arrived(timetable: Timetable, situation: Situation, event: Event) -> Bool {
  (train, index) = find_call(timetable, event.visit)
  if event.side is :departure or index == 0 { return false }
  (from, to) = (train.calls[index - 1].station, event.visit.station)
  entry = Event { visit: visit_at(train, index - 1), side: :departure }
  entered = situation.reports.last_where(report => report.event == entry)?.time else return false

  section_of(timetable, :line(from, to)).track is :single and situation.reports.any(report => {
    (other, at) = find_call(timetable, report.event.visit)
    report.event.side is :departure
      and report.event.visit.station == to
      and other.calls.get(at + 1)?.station == from
      and report.time > entered
      and report.time >= entered + train.calls[index].min_run
      and not situation.incidents.any(
        each => each.effect is :holds(held, until) and held == event and until > report.time
      )
  })
}

fn find_call(timetable: Timetable, visit: Visit) -> (read Train, Int) {
  train = timetable.trains.first_where(each => each.name == visit.train) else panic("no train")
  for index in 0..train.calls.size {
    if visit_at(train, index) == visit { return (train, index) }
  }

  panic("no call")
}

pub fn forbids(incident: Incident, stay: Stay, step: Step) -> Bool {
  forbids_at(incident, stay, step.event, step.timing.expected)
}

pub fn forbids_at(incident: Incident, stay: Stay, event: Event, time: Int) -> Bool {
  match incident.effect {
    :holds(held, until) => time < until and event == held
    :closes(from, to, since, until) =>
      since <= time < until and event == stay.start.event and is_between(stay.place, from, to)
  }
}

// Those whose times are both in the forecast.
pub fn all_stays(timetable: Timetable, forecast: Forecast) -> List<Stay> {
  expect forecast.trains.map(train => train.name) == timetable.trains.map(train => train.name)

  var stays = List<Stay>()
  for number, train in timetable.trains {
    var steps = List<Step?>(), places = List<Place>()
    for index, call in train.calls {
      found = forecast.trains[number].calls[index]
      expect found.station == call.station
      for (side, known, scheduled, min_time) in [
        (Side.arrival, found.arrival, call.arrival, call.min_run),
        (Side.departure, found.departure, call.departure, call.min_dwell),
      ] {
        if known is some(each) { expect each.scheduled == scheduled }
        event = Event { visit: visit_at(train, index), side }
        steps.push(known.map(each => Step { event, timing: each, min_time }))
      }

      if index > 0 {
        places.push(:line(train.calls[index - 1].station, call.station))
      }

      places.push(:platform(call.station, call.platform))
    }

    for index, place in places {
      if steps[index] is some(start) and steps[index + 1] is some(end) {
        stays.push(Stay { train: train.name, place, start, end })
      }
    }
  }

  stays
}

fn is_between(place: Place, a: Str, b: Str) -> Bool { place == :line(a, b) or place == :line(b, a) }

fn section_of(timetable: Timetable, place: Place) -> Section {
  timetable.sections.first_where(each => is_between(place, each.from, each.to))
    else panic("no section")
}

// The earliest that `behind` could start and end, if `ahead` goes first. It's none if the two have
// no track in common.
pub fn earliest_behind(timetable: Timetable, ahead: Stay, behind: Stay) -> (Int, Int)? {
  start = ahead.start.timing.expected
  end = ahead.end.timing.expected
  match ahead.place {
    :platform(name, _) => {
      if behind.place != ahead.place { return none }
      station = timetable.stations.first_where(each => each.name == name) else panic("no station")
      (end + station.platform_gap, end + station.platform_gap)
    }
    :line(from, to) => {
      if not is_between(behind.place, from, to) { return none }
      section = section_of(timetable, ahead.place)
      if behind.place == ahead.place { return (start + section.headway, end + section.headway) }
      if section.track is :single { (end + section.headway, end + section.headway) } else { none }
    }
  }
}

pub fn is_safely_ahead(timetable: Timetable, ahead: Stay, behind: Stay) -> Bool {
  (start, end) = earliest_behind(timetable, ahead, behind) else return true
  behind.start.timing.expected >= start and behind.end.timing.expected >= end
}

// A train never stands idle: it moves at the very second that something lets it.
fn has_reason(timetable: Timetable, situation: Situation, stays: [Stay], step: Step) -> Bool {
  time = step.timing.expected
  if time == step.timing.scheduled or time == situation.now { return true }

  for incident in situation.incidents {
    if incident.effect == :holds(step.event, time) { return true }
  }

  for stay in stays {
    if stay.end.event == step.event {
      if time == stay.start.timing.expected + step.min_time { return true }
      if stays.any(
        ahead => earliest_behind(timetable, ahead, stay) is some((_, end)) and end == time
      ) {
        return true
      }
    }

    if stay.start.event == step.event {
      if stays.any(
        ahead => earliest_behind(timetable, ahead, stay) is some((start, _)) and start == time
      ) {
        return true
      }

      for incident in situation.incidents {
        if incident.effect is :closes(from, to, _, until)
            and is_between(stay.place, from, to)
            and until == time {
          return true
        }
      }
    }
  }

  false
}

pub fn passengers_ready(forecast: Forecast, connection: Connection) -> Int {
  timing(forecast, Event { visit: connection.feeder, side: :arrival }).expected
    + connection.transfer
}

// Whether the onward train's way out is open at some second from when the passengers are aboard to
// the end of its allowed wait.
pub fn may_hold(
  timetable: Timetable,
  incidents: [Incident],
  connection: Connection,
  aboard: Int,
) -> Bool {
  (train, index) = find_call(timetable, connection.onward)
  call = train.calls[index]
  way_out = Place.line(call.station, train.calls.get(index + 1)?.station else "")
  for second in aboard..=call.departure + connection.max_wait {
    is_closed = incidents.any(each => {
      each.effect is :closes(from, to, since, until)
        and since <= second < until
        and is_between(way_out, from, to)
    })

    if not is_closed { return true }
  }

  false
}

// The train leaves as soon as a connection's passengers are aboard, and within its allowed wait.
fn is_held(timetable: Timetable, forecast: Forecast, step: Step) -> Bool {
  timetable.connections.any(connection => {
    step.event == Event { visit: connection.onward, side: :departure }
      and step.timing.expected == passengers_ready(forecast, connection)
      and step.timing.delay <= connection.max_wait
  })
}

fn inspect_connections(timetable: Timetable, situation: Situation, forecast: Forecast) {
  expect forecast.connections.size == timetable.connections.size
  for index, connection in timetable.connections {
    onward = timing(forecast, Event { visit: connection.onward, side: :departure })
    ready = passengers_ready(forecast, connection)
    outcome = forecast.connections[index]
    expect (outcome is :missed) == (onward.expected < ready)

    // Only what has really happened can lose a connection that could be held.
    is_in_reach = may_hold(timetable, situation.incidents, connection, ready)
    if situation.reports.is_empty() and is_in_reach { expect outcome is not :missed }

    if outcome is :held(wait) {
      expect wait == ready - onward.scheduled and 0 < wait <= connection.max_wait
      expect is_in_reach or onward.is_reported
    }
  }
}

// An overtake is listed exactly when two trains swap their order between one line and the next. If
// either starts at the station, they must also be leaving out of timetable order.
fn inspect_overtakes(stays: [Stay], forecast: Forecast) {
  stops = List
    .filled_by(stays.size, index => Int(index))
    .filter(index => stays.get(index + 1)?.place is some(:line(_, _)))

  var count = 0
  for a in stops {
    for b in stops {
      (passing, passed) = (stays[a], stays[b])
      is_new_order = if [a, b].all(index => stays.get(index - 1)?.place is some(:line(_, _))) {
        stays[a - 1].place == stays[b - 1].place
      } else {
        passed.end.timing.scheduled < passing.end.timing.scheduled
      }

      if is_new_order
          and not passed.end.timing.is_reported
          and stays[a + 1].place == stays[b + 1].place
          and passed.start.timing.expected < passing.start.timing.expected
          and passing.end.timing.expected < passed.end.timing.expected {
        count += 1
        expect forecast.overtakes.any(
          each => each.passing == passing.end.event.visit and each.passed == passed.end.event.visit
        )
      }
    }
  }

  expect forecast.overtakes.size == count
}

// The causes add up, and each has an unbroken chain of trains back to one that its origin struck.
fn inspect_causes(situation: Situation, forecast: Forecast, step: Step) {
  causes = step.timing.causes
  expect causes.sum(cause => cause.seconds) == step.timing.delay
  for cause in causes {
    expect cause.seconds > 0 and causes.count(other => other.origin == cause.origin) == 1

    var train = step.event.visit.train, position = cause.last_knock_on
    while position is some(index) {
      link = forecast.knock_ons[index]
      expect link.waiting.visit.train == train and link.other_train != train
      if link.reason is not :lost_turn { train = link.other_train }
      position = link.previous
    }

    match forecast.origins[cause.origin] {
      :incident(name) => {
        incident =
          situation.incidents.first_where(each => each.name == name) else panic("no incident")
        if incident.effect is :holds(event, _) { expect event.visit.train == train }
      }
      // Only reports, or the lack of them, can show a delay that has no incident.
      :unexplained(event) => expect event.visit.train == train and situation.now > 0
    }
  }
}

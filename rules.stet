// The rules that every forecast keeps, in the caller's terms. They share no code with the engine.

import ./forecast { Forecast, KnockOn, Outcome, Timing, TrainForecast }
import ./running
import ./situation { Event, Incident, Situation }
import ./steps { Place, Step }
import ./timetable { Connection, Timetable, Train, Turnaround }

// The forecast has the timetable's trains, calls and scheduled times.
pub spec fn lists_every_call(timetable: Timetable, forecast: Forecast) -> Bool {
  forecast.trains.size == timetable.trains.size
    and every number, train in timetable.trains { lists_calls_of(train, forecast.trains[number]) }
}

pub spec fn lists_calls_of(train: Train, found: TrainForecast) -> Bool {
  found.name == train.name
    and found.calls.size == train.calls.size
    and every index, call in found.calls {
      planned = train.calls[index]
      call.station == planned.station
        and (call.arrival is none or call.arrival?.scheduled == planned.arrival)
        and (call.departure is none or call.departure?.scheduled == planned.departure)
    }
}

// A time is marked as reported only if a report gives it, and no report's event goes unmarked.
pub spec fn repeats_the_reports(
  timetable: Timetable,
  situation: Situation,
  forecast: Forecast,
) -> Bool {
  (every step: Step {
    if step.is_in(timetable) and step.is_reported(forecast) {
      has_its_report(timetable, situation, forecast, step)
    }
  })
    and every report in situation.reports {
      any step: Step {
        step.is_named(timetable, report.event) and step.is_reported(forecast)
      }
    }
}

pub spec fn has_its_report(
  timetable: Timetable,
  situation: Situation,
  forecast: Forecast,
  step: Step,
) -> Bool {
  any report in situation.reports {
    step.is_named(timetable, report.event)
      and step.time(forecast) == Int(report.time)
      and report.time <= situation.now
  }
}

// Every step has a time, unless the reports show that it has gone by.
pub spec fn times_every_step(
  timetable: Timetable,
  situation: Situation,
  forecast: Forecast,
) -> Bool {
  every step: Step {
    if step.is_in(timetable) and step.timing(forecast) is none {
      has_gone_by(timetable, situation, forecast, step)
    }
  }
}

// The train is known to have got this far, or to the end of its journey.
pub spec fn has_gone_by(
  timetable: Timetable,
  situation: Situation,
  forecast: Forecast,
  step: Step,
) -> Bool {
  any seen: Step {
    seen.train == step.train
      and seen.is_in(timetable)
      and (seen.is_reported(forecast)
        or is_shown_to_have_arrived(timetable, situation, forecast, seen, situation.now)
        or is_shown_by_next_train(timetable, situation, forecast, seen))
      and (seen.index >= step.index or not seen.next().next().is_in(timetable))
  }
}

// An opposing train's report shows that this one had come off single track by `deadline`.
pub spec fn is_shown_to_have_arrived(
  timetable: Timetable,
  situation: Situation,
  forecast: Forecast,
  step: Step,
  deadline: Int,
) -> Bool {
  opaque

  any opposing: Step {
    shows_arrival(timetable, situation, forecast, step, opposing)
      and opposing.reported(forecast) is some(time)
      and time <= deadline
  }
}

// The opposing train is reported entering the single track that `step` leaves, after this one did
// and at a time by which this one could have arrived.
pub spec fn shows_arrival(
  timetable: Timetable,
  situation: Situation,
  forecast: Forecast,
  step: Step,
  opposing: Step,
) -> Bool {
  step.is_in(timetable)
    and are_opposed(timetable, step.previous(), opposing)
    and step.previous().reported(forecast) is some(entered)
    and opposing.reported(forecast) is some(time)
    and time > entered
    and time >= entered + step.min_time(timetable)
    and not is_held_at(timetable, situation.incidents, step, time)
}

// A step is a train's last arrival, and the report of the train that it forms shows that it was
// made.
pub spec fn is_shown_by_next_train(
  timetable: Timetable,
  situation: Situation,
  forecast: Forecast,
  step: Step,
) -> Bool {
  opaque

  any turnaround in timetable.turnarounds {
    any start: Step {
      turns_between(timetable, turnaround, step, start)
        and not situation.spare_carriages.has(turnaround.next)
        and shows_carriages(timetable, situation, forecast, step, start)
    }
  }
}

// The next train is first reported at the platform that `arrival` leads to, at a time by which that
// could have been made.
pub spec fn shows_carriages(
  timetable: Timetable,
  situation: Situation,
  forecast: Forecast,
  arrival: Step,
  start: Step,
) -> Bool {
  arrival.is_in(timetable)
    and arrival.enters(timetable) == start.enters(timetable)
    and arrival.previous().reported(forecast) is some(entered)
    and (start.reported(forecast) else start.next().reported(forecast)) is some(time)
    and time >= entered + arrival.min_time(timetable)
    and not is_held_at(timetable, situation.incidents, arrival, time)
}

pub spec fn is_held_at(timetable: Timetable, incidents: [Incident], step: Step, time: Int) -> Bool {
  any incident in incidents {
    incident.effect is :holds(event, until) and step.is_named(timetable, event) and time < until
  }
}

pub spec fn causes_add_up(forecast: Forecast) -> Bool {
  every train in forecast.trains {
    every call in train.calls {
      is_accounted_for(call.arrival) and is_accounted_for(call.departure)
    }
  }
}

pub spec fn is_accounted_for(found: Timing?) -> Bool {
  timing = found else return true
  timing.delay == max(timing.expected - timing.scheduled, 0)
    and timing.causes.sum(cause => cause.seconds) == timing.delay
    and every cause in timing.causes { cause.seconds > 0 }
}

// No arrival or departure is predicted before its timetabled time.
pub spec fn is_nowhere_early(timetable: Timetable, forecast: Forecast) -> Bool {
  every step: Step {
    if step.is_in(timetable) and step.predicted(forecast) is some(time) {
      time >= step.scheduled(timetable)
    }
  }
}

// No connection is listed as held for longer than its allowed wait, and what's listed agrees with
// the two trains' times. One whose onward train has yet to leave is promised only if no missing
// report leaves it in doubt, and is unknown only if one does.
pub spec fn holds_within_allowed_waits(
  timetable: Timetable,
  situation: Situation,
  forecast: Forecast,
) -> Bool {
  forecast.connections.size == timetable.connections.size
    and every index, connection in timetable.connections {
      is_outcome_of(timetable, situation, forecast, connection, forecast.connections[index])
    }
}

pub spec fn is_outcome_of(
  timetable: Timetable,
  situation: Situation,
  forecast: Forecast,
  connection: Connection,
  outcome: Outcome,
) -> Bool {
  any feeder: Step {
    any onward: Step {
      joins(timetable, connection, feeder, onward)
        and agrees(
          connection,
          outcome,
          onward.scheduled(timetable),
          feeder.time(forecast),
          onward.time(forecast),
        )
        and if onward.predicted(forecast) is some(leaves) and outcome is not :missed {
          (outcome is :unknown)
            == is_in_doubt(timetable, situation, forecast, feeder, leaves - connection.transfer)
        }
    }
  }
}

// A step has no time, and the reports would allow it to have been made after `deadline`.
pub spec fn is_in_doubt(
  timetable: Timetable,
  situation: Situation,
  forecast: Forecast,
  step: Step,
  deadline: Int,
) -> Bool {
  step.time(forecast) is none
    and not is_seen_in_time(timetable, forecast, step, deadline)
    and not is_shown_to_have_arrived(timetable, situation, forecast, step, deadline)
}

// The train's next report is so soon that, by its minimum times, it made this step by `deadline`.
pub spec fn is_seen_in_time(
  timetable: Timetable,
  forecast: Forecast,
  step: Step,
  deadline: Int,
) -> Bool {
  decreases if step.is_in(timetable) {
    2 * timetable.trains[step.train].calls.size - step.index
  } else {
    0
  }

  next = step.next()
  if not step.is_in(timetable) or not next.is_in(timetable) { return false }
  latest = deadline + next.min_time(timetable)
  if next.reported(forecast) is some(time) {
    time <= latest
  } else {
    is_seen_in_time(timetable, forecast, next, latest)
  }
}

pub spec fn joins(
  timetable: Timetable,
  connection: Connection,
  feeder: Step,
  onward: Step,
) -> Bool {
  onward.is_in(timetable)
    and feeder.is_named(timetable, Event { visit: connection.feeder, side: :arrival })
    and onward.is_named(timetable, Event { visit: connection.onward, side: :departure })
}

pub spec fn agrees(
  connection: Connection,
  outcome: Outcome,
  due: Int,
  arrival: Int?,
  departure: Int?,
) -> Bool {
  if outcome is :unknown { return arrival is none or departure is none }

  leaves = departure else return false
  if outcome is :held(wait) and not (0 < wait <= connection.max_wait and leaves >= due + wait) {
    return false
  }

  arrives = arrival else return true
  aboard = arrives + connection.transfer
  if outcome is :held(wait) {
    due + wait == aboard
  } else {
    (outcome is :missed) == (leaves < aboard)
  }
}

// Nothing is predicted before now, or sooner than a train's minimum times allow. Only its first
// step is let off, since it may be at its first platform already.
pub spec fn keeps_minimum_times(timetable: Timetable, now: Int, forecast: Forecast) -> Bool {
  every step: Step {
    if step.is_in(timetable) and step.index > 0 and step.predicted(forecast) is some(time) {
      time >= now
        and soonest(timetable, forecast, step.previous()) is some(since)
        and time >= since + step.min_time(timetable)
    }
  }
}

// A step's time. If it has none, it was at least its minimum time after the one before.
pub spec fn soonest(timetable: Timetable, forecast: Forecast, step: Step) -> Int? {
  require step.is_in(timetable)

  step.time(forecast) else ((try step.previous().time(forecast)) + step.min_time(timetable))
}

// Of two opposing runs on one single track that have yet to end, one is over before the other
// begins.
pub spec fn keeps_opposing_trains_apart(timetable: Timetable, forecast: Forecast) -> Bool {
  every a: Step {
    every b: Step {
      if are_opposed(timetable, a, b)
          and is_unfinished(forecast, a)
          and is_unfinished(forecast, b) {
        is_over_before(forecast, a, b) or is_over_before(forecast, b, a)
      }
    }
  }
}

// The two departures are onto one single-track section, from its two ends.
pub spec fn are_opposed(timetable: Timetable, a: Step, b: Step) -> Bool {
  a.enters(timetable) is some(place)
    and place.is_single_track(timetable)
    and place != place.reversed()
    and b.enters(timetable) == place.reversed()
}

// The train has yet to leave the place that this step takes it to.
pub spec fn is_unfinished(forecast: Forecast, entry: Step) -> Bool {
  entry.next().predicted(forecast) is not none
}

pub spec fn is_over_before(forecast: Forecast, first: Step, second: Step) -> Bool {
  first.next().time(forecast) is some(arrives)
    and second.time(forecast) is some(leaves)
    and arrives <= leaves
}

// Of two trains that have yet to enter the same track, one stays a headway or a platform gap behind
// the other.
pub spec fn keeps_margins(timetable: Timetable, forecast: Forecast) -> Bool {
  every a: Step {
    every b: Step { keep_their_margin(timetable, forecast, a, b) }
  }
}

pub spec fn keep_their_margin(timetable: Timetable, forecast: Forecast, a: Step, b: Step) -> Bool {
  if a.train != b.train
      and a.predicted(forecast) is not none
      and b.predicted(forecast) is not none
      and a.enters(timetable) is some(place)
      and b.enters(timetable) is some(other)
      and place.is_same_track(timetable, other) {
    can_follow = place is :line(_, _) and place == other
    any margin: Int {
      place.has_margin(timetable, margin)
        and (is_behind(forecast, a, b, can_follow, margin)
          or is_behind(forecast, b, a, can_follow, margin))
    }
  } else {
    true
  }
}

pub spec fn is_behind(
  forecast: Forecast,
  ahead: Step,
  behind: Step,
  can_follow: Bool,
  margin: Int,
) -> Bool {
  is_after(forecast, behind, if can_follow { ahead } else { ahead.next() }, margin)
    and is_after(forecast, behind.next(), ahead.next(), margin)
}

spec fn is_after(forecast: Forecast, step: Step, earlier: Step, margin: Int) -> Bool {
  step.time(forecast) is some(time)
    and earlier.time(forecast) is some(since)
    and time >= since + margin
}

// Unless it has spare carriages, no train is predicted at its platform before the one that forms it
// has finished, or to leave before that has arrived and had its minimum turn.
pub spec fn waits_for_carriages(
  timetable: Timetable,
  situation: Situation,
  forecast: Forecast,
) -> Bool {
  every turnaround in timetable.turnarounds {
    situation.spare_carriages.has(turnaround.next) or is_kept(timetable, forecast, turnaround)
  }
}

pub spec fn is_kept(timetable: Timetable, forecast: Forecast, turnaround: Turnaround) -> Bool {
  any arrival: Step {
    any start: Step {
      turns_between(timetable, turnaround, arrival, start)
        and keeps_turn(forecast, arrival, start, turnaround.min_turn)
    }
  }
}

// These are the first train's last arrival, and the next train's coming to its platform.
pub spec fn turns_between(
  timetable: Timetable,
  turnaround: Turnaround,
  arrival: Step,
  start: Step,
) -> Bool {
  arrival.is_in(timetable)
    and start.is_in(timetable)
    and timetable.trains[arrival.train].name == turnaround.first
    and timetable.trains[start.train].name == turnaround.next
    and arrival.index == 2 * timetable.trains[arrival.train].calls.size - 2
    and start.index == 0
}

pub spec fn keeps_turn(forecast: Forecast, arrival: Step, start: Step, min_turn: Int) -> Bool {
  is_reported_first(forecast, start, arrival)
    or (is_not_predicted_before(forecast, start, arrival.next(), 0)
      and is_not_predicted_before(forecast, start.next(), arrival, min_turn))
}

// A step is reported, and the other is still to come or was made later.
spec fn is_reported_first(forecast: Forecast, step: Step, other: Step) -> Bool {
  step.reported(forecast) is some(time)
    and other.time(forecast) is some(later)
    and (not other.is_reported(forecast) or time < later)
}

spec fn is_not_predicted_before(forecast: Forecast, step: Step, other: Step, gap: Int) -> Bool {
  if step.predicted(forecast) is some(time) and other.time(forecast) is some(since) {
    time >= since + gap
  } else {
    true
  }
}

// Each step is predicted for the very second at which something lets it go. A connection is such a
// reason only within its allowed wait, so a train that leaves any later isn't being held for one.
pub spec fn waits_only_for_a_reason(
  timetable: Timetable,
  situation: Situation,
  forecast: Forecast,
) -> Bool {
  every step: Step {
    if step.is_in(timetable) and step.predicted(forecast) is some(time) {
      has_reason(timetable, situation, forecast, step, time)
    }
  }
}

pub spec fn has_reason(
  timetable: Timetable,
  situation: Situation,
  forecast: Forecast,
  step: Step,
  time: Int,
) -> Bool {
  require step.is_in(timetable)

  time == step.scheduled(timetable)
    or time == situation.now
    or (step.index > 0
      and may_be_at(situation.now, forecast, step.previous(), time - step.min_time(timetable)))
    or is_incident_over(timetable, situation.incidents, step, time)
    or is_track_clear(timetable, situation.now, forecast, step, time)
    or is_hold_over(timetable, situation.now, forecast, step, time)
    or is_turn_over(timetable, situation, forecast, step, time)
}

// An incident that holds the step, or closes the section that it enters, ends at this time.
pub spec fn is_incident_over(
  timetable: Timetable,
  incidents: [Incident],
  step: Step,
  time: Int,
) -> Bool {
  opaque

  any incident in incidents {
    match incident.effect {
      :holds(event, until) => until == time and step.is_named(timetable, event)
      :closes(from, to, _, until) => until == time
        and (step.enters(timetable) == Place.line(from, to)
          or step.enters(timetable) == Place.line(to, from))
    }
  }
}

// It's just a headway or a platform gap since another train was where the step leads, or left where
// it starts.
pub spec fn is_track_clear(
  timetable: Timetable,
  now: Int,
  forecast: Forecast,
  step: Step,
  time: Int,
) -> Bool {
  opaque

  any other: Step {
    any margin: Int {
      is_cleared_by(timetable, now, forecast, step, time, other, margin)
    }
  }
}

pub spec fn is_cleared_by(
  timetable: Timetable,
  now: Int,
  forecast: Forecast,
  step: Step,
  time: Int,
  other: Step,
  margin: Int,
) -> Bool {
  theirs = other.enters(timetable) else return false
  if other.train == step.train or not theirs.has_margin(timetable, margin) { return false }

  if step.previous().enters(timetable) is some(left)
      and theirs.is_same_track(timetable, left)
      and may_be_at(now, forecast, other.next(), time - margin) {
    return true
  }

  entered = step.enters(timetable) else return false
  can_follow = entered is :line(_, _) and entered == theirs
  theirs.is_same_track(timetable, entered)
    and may_be_at(now, forecast, if can_follow { other } else { other.next() }, time - margin)
}

// A connection's passengers are aboard at this time, and it's within the allowed wait.
pub spec fn is_hold_over(
  timetable: Timetable,
  now: Int,
  forecast: Forecast,
  step: Step,
  time: Int,
) -> Bool {
  opaque

  any connection in timetable.connections {
    any feeder: Step {
      joins(timetable, connection, feeder, step)
        and may_be_at(now, forecast, feeder, time - connection.transfer)
        and time <= step.scheduled(timetable) + connection.max_wait
    }
  }
}

// The train's carriages are ready for this step at this time, and it isn't named for spare ones.
pub spec fn is_turn_over(
  timetable: Timetable,
  situation: Situation,
  forecast: Forecast,
  step: Step,
  time: Int,
) -> Bool {
  opaque

  any turnaround in timetable.turnarounds {
    any arrival: Step {
      not situation.spare_carriages.has(turnaround.next)
        and is_turned_by(timetable, situation.now, forecast, step, time, turnaround, arrival)
    }
  }
}

pub spec fn is_turned_by(
  timetable: Timetable,
  now: Int,
  forecast: Forecast,
  step: Step,
  time: Int,
  turnaround: Turnaround,
  arrival: Step,
) -> Bool {
  if turns_between(timetable, turnaround, arrival, step.previous()) {
    return may_be_at(now, forecast, arrival, time - turnaround.min_turn)
  }

  turns_between(timetable, turnaround, arrival, step) and any gap: Int {
    is_gap_between(timetable, arrival, step, gap)
      and may_be_at(now, forecast, arrival.next(), time - gap)
  }
}

// Whether `gap` is 0, or is the gap of a platform that both steps lead to.
pub spec fn is_gap_between(timetable: Timetable, a: Step, b: Step, gap: Int) -> Bool {
  gap == 0
    or (a.enters(timetable) is some(place)
      and b.enters(timetable) == place
      and place.has_margin(timetable, gap))
}

// A step that went by with no report may have been at any time up to now.
spec fn may_be_at(now: Int, forecast: Forecast, step: Step, time: Int) -> Bool {
  if step.time(forecast) is some(known) { time == known } else { time <= now }
}

// A delay is put down to a connection only if the timetable has it, and its passengers would be
// aboard within the allowed wait.
pub spec fn blames_only_allowed_holds(timetable: Timetable, forecast: Forecast) -> Bool {
  every link in forecast.knock_ons {
    link.reason is not :connection or is_allowed_hold(timetable, forecast, link)
  }
}

pub spec fn is_allowed_hold(timetable: Timetable, forecast: Forecast, link: KnockOn) -> Bool {
  any connection in timetable.connections {
    any feeder: Step {
      any onward: Step {
        joins(timetable, connection, feeder, onward)
          and onward.is_named(timetable, link.waiting)
          and link.other_train == connection.feeder.train
          and if feeder.time(forecast) is some(arrives) {
            arrives + connection.transfer <= onward.scheduled(timetable) + connection.max_wait
          }
      }
    }
  }
}

// All the rules above, which are for a day on which every train runs.
pub spec fn are_all_kept(timetable: Timetable, situation: Situation, forecast: Forecast) -> Bool {
  lists_every_call(timetable, forecast)
    and times_every_step(timetable, situation, forecast)
    and repeats_the_reports(timetable, situation, forecast)
    and is_nowhere_early(timetable, forecast)
    and keeps_minimum_times(timetable, situation.now, forecast)
    and keeps_opposing_trains_apart(timetable, forecast)
    and keeps_margins(timetable, forecast)
    and waits_for_carriages(timetable, situation, forecast)
    and holds_within_allowed_waits(timetable, situation, forecast)
    and waits_only_for_a_reason(timetable, situation, forecast)
    and blames_only_allowed_holds(timetable, forecast)
    and causes_add_up(forecast)
}

// A train is marked as cancelled exactly if it's named, and it then has no times.
pub spec fn gives_cancelled_trains_no_times(cancelled: [Text], forecast: Forecast) -> Bool {
  every train in forecast.trains {
    train.is_cancelled == cancelled.has(train.name)
      and if train.is_cancelled {
        every call in train.calls { call.arrival is none and call.departure is none }
      }
  }
}

pub spec fn misses_cancelled_connections(
  timetable: Timetable,
  cancelled: [Text],
  forecast: Forecast,
) -> Bool {
  forecast.connections.size == timetable.connections.size
    and every index, connection in timetable.connections {
      if running.is_cut(connection, cancelled) { forecast.connections[index] is :missed }
    }
}

// No overtake, link or origin names a cancelled train, or an incident that holds only those.
pub spec fn blames_no_cancelled_train(situation: Situation, forecast: Forecast) -> Bool {
  cancelled = situation.cancelled
  (every overtake in forecast.overtakes {
    not cancelled.has(overtake.passing.train) and not cancelled.has(overtake.passed.train)
  })
    and (every link in forecast.knock_ons {
      not cancelled.has(link.waiting.visit.train) and not cancelled.has(link.other_train)
    })
    and every origin in forecast.origins {
      match origin {
        :unexplained(event) => not cancelled.has(event.visit.train)
        :incident(name) => any incident in situation.incidents {
          incident.name == name and not running.holds_one_of(incident, cancelled)
        }
      }
    }
}

// No train runs on a cancelled one's carriages. It's named for spare ones, or a report shows that
// it has them.
pub spec fn strands_no_train(timetable: Timetable, situation: Situation) -> Bool {
  every turnaround in timetable.turnarounds {
    if situation.cancelled.has(turnaround.first) {
      situation.cancelled.has(turnaround.next)
        or situation.spare_carriages.has(turnaround.next)
        or any report in situation.reports { report.event.visit.train == turnaround.next }
    }
  }
}

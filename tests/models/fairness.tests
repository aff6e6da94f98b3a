// A train only waits for later ones where that saves them more than it costs the train. This judges
// that from a finished forecast, slowly, and without any of the library's code.

import ../../forecast { Forecast }
import ../../situation { Event, Situation }
import ../support/replaying { forecast_again }
import ../support/worlds { World }
import ./carriages { Turning, turnings }
import ./inspector { Stay, Step, all_stays, earliest_behind, forbids, may_hold, passengers_ready }

data Day { world: World, now: Int, forecast: Forecast, stays: List<Stay>, turns: List<Turning> }

fn Day.new(world: World, now: Int) -> Day {
  forecast = forecast_again(world, now)
  stays = all_stays(world.timetable, forecast)
  turns = turnings(world.timetable, Situation { now, reports: [], incidents: [] }, stays)
  Day { world, now, forecast, stays, turns }
}

// Where the forecast at `now` has a train wait for later ones, and shouldn't.
pub fn unfair_waits(world: World, now: Int) -> List<Text> {
  day = Day(world, now)
  var found = List<Text>()
  for train in world.timetable.trains {
    journey = day.stays.filter(stay => stay.train == train.name)
    for index, stay in journey {
      if stay.start.timing.is_reported { continue }
      lost = stay.start.timing.expected - day.earliest(journey, journey, index, 0)
      if lost > 0 and not day.saves_more(journey, index, lost * train.priority) {
        found.push("{lost} s at {stay.start.event}")
      }
    }
  }

  found
}

// Where the forecast at `now` keeps a train from a platform for later ones, though its lateness
// alone wouldn't have put it in their way.
pub fn needless_waits_outside(world: World, now: Int) -> List<Text> {
  day = Day(world, now)
  var found = List<Text>()
  for train in world.timetable.trains {
    journey = day.stays.filter(stay => stay.train == train.name)
    for index, stay in journey {
      if stay.place is not :platform(_, _) { continue }
      passing = day.ahead_of(stay).filter(other => is_later(other, stay))
      for other in passing {
        if day.turns.any(turn => turn.next == other and turn.stands(day.stays)) { continue }

        // A train that's let past brings along those that are ahead of it.
        since = other.start.timing.expected
        ready = day.earliest(journey, journey, index, since)
        clear_run = day.clear_run(journey[index..], ready)
        if ready < stay.start.timing.expected
            and not passing.any(
              each => each.start.timing.expected >= since and day.is_in_the_way(clear_run, each)
            ) {
          found.push("{stay.start.event}, for {other.train}")
        }
      }
    }
  }

  found
}

// The rest of a journey, if it began at `start` and nothing held it up. Carriages that stand at its
// last platform stay until they could leave.
fn Day.clear_run(self, journey: [Stay], start: Int) -> List<Stay> {
  var run = copy journey, time = start
  for edit stay in run {
    stay.start.timing.expected = time
    time = max(max(time + stay.end.min_time, stay.end.timing.scheduled), @now)
    stay.end.timing.expected = time
  }

  if @turns.first_where(each => each.first == journey.last() and each.stands(@stays))
      is some(turn) {
    edit last = run[run.size - 1]
    Stay { start: comes, end: leaves, .. } = turn.next
    (_, free) = Turning { ..turn, first: last }.wait(@world.timetable, comes) else panic("no wait")
    last.end.timing.expected = max(
      max(leaves.timing.scheduled, free + leaves.min_time),
      max(last.start.timing.expected + turn.min_turn, @now),
    )
  }

  run
}

// Whether a run would hold up the train that makes the stay `other`, by going first all along the
// track that they share from there.
fn Day.is_in_the_way(self, run: [Stay], other: Stay) -> Bool {
  theirs = @stays.filter(stay => stay.train == other.train)
  first = theirs.find(other) else panic("no stay")
  for direction in [1, -1] {
    for count, own in run {
      behind = theirs.get(first + direction * count) else break
      (start, end) = earliest_behind(@world.timetable, own, behind) else break
      if start > behind.start.timing.expected or end > behind.end.timing.expected { return true }
    }
  }

  false
}

// Whether the train could have stopped giving way at some point, up to stay `last`, and that would
// have cost the trains that it let by from then on more than `cost`.
fn Day.saves_more(self, journey: [Stay], last: Int, cost: Int) -> Bool {
  for first in reverse 0..=last {
    for passing in @ahead_of(journey[first]).filter(other => is_later(other, journey[first])) {
      var losses = Map.of(@world.timetable.trains, train => (train.name, 0))
      @add_losses(edit losses, journey, first, passing, [])
      if @world.timetable.trains.sum(train => losses[train.name] * train.priority) > cost {
        return true
      }
    }
  }

  false
}

// Finds what the later trains that passed a journey would have lost, if it had stopped giving way
// when one of them began the stay `passing`. `behind` has the trains that would have kept that one
// from passing.
fn Day.add_losses(
  self,
  edit losses: Map<Text, Int>,
  journey: [Stay],
  first: Int,
  passing: Stay,
  behind: [Text],
) {
  var sooner = copy journey
  for index in first..=journey.size {
    time = @earliest(journey, sooner, index, passing.start.timing.expected)
    if index < journey.size { sooner[index].start.timing.expected = time }
    if index > 0 { sooner[index - 1].end.timing.expected = time }
  }

  // Its carriages would have kept the last platform until their next train left.
  if @turns.first_where(turn => turn.first == journey.last() and turn.stands(@stays))
      is some(turn) {
    edit last = sooner[sooner.size - 1]
    last.end.timing.expected = @departure_of(Turning { ..turn, first: last })
  }

  for index in first..journey.size {
    stay = journey[index]
    for other in @ahead_of(stay).filter(each => is_later(each, stay)) {
      (start, end) =
        earliest_behind(@world.timetable, sooner[index], other) else panic("no track in common")
      loss = max(
        @allowed_time(other, other.start, start) - other.start.timing.expected,
        end - other.end.timing.expected,
      )
      losses[other.train] = max(losses[other.train], loss)
    }

    // Stuck behind this train, the other couldn't have passed one that has the platform before it.
    if stay.place is :platform(_, _)
        and index > first
        and @ahead_of(journey[index - 1]).any(other => other.train == passing.train) {
      ahead = @ahead_of(stay)
          .filter(each => is_later(stay, each))
          .max_by(each => each.start.timing.expected)
        else continue
      if behind.has(ahead.train) { continue }
      theirs = @stays.filter(each => each.train == ahead.train)
      next = (theirs.find(ahead) else panic("no stay")) + 1
      if theirs.get(next) is some(onward)
          and @ahead_of(onward)
              .first_where(each => each.train == passing.train and is_later(each, onward))
            is some(passed) {
        @add_losses(edit losses, theirs, next, passed, behind + [stay.train])
      }
    }
  }
}

// When a turn's next train could leave, if it let no later train by.
fn Day.departure_of(self, turn: Turning) -> Int {
  day = Day { ..self, turns: [turn] }
  journey = @stays.filter(stay => stay.train == turn.next.train)
  var sooner = copy journey
  (_, comes) = turn.wait(@world.timetable, turn.next.start) else panic("no wait")
  sooner[0].start.timing.expected =
    @allowed_time(turn.next, turn.next.start, max(comes, turn.next.start.timing.scheduled))
  Day { ..day, stays: @stays.filter(stay => stay.place != turn.next.place) }.earliest(
    journey,
    sooner,
    1,
    0,
  )
}

// When a train could begin stay `index`, or end its last, if it had run as in `sooner` so far and
// let no later train by from the time `since` on.
fn Day.earliest(self, journey: [Stay], sooner: [Stay], index: Int, since: Int) -> Int {
  stay = journey[min(index, journey.size - 1)]
  step = if index < journey.size { stay.start } else { stay.end }
  if step.timing.is_reported { return step.timing.expected }

  var time = step.timing.scheduled
  if index > 0 {
    time = max(max(time, @now), sooner[index - 1].start.timing.expected + step.min_time)
  }

  for turn in @turns {
    if turn.wait(@world.timetable, step) is some((_, until)) { time = max(time, until) }
  }

  for place in [index - 1, index] {
    own = journey.get(place) else continue
    for other in @ahead_of(own) {
      is_by_choice = is_later(other, own)
        and not other.start.timing.is_reported
        and not @makes_room(other, journey[..place])
      if is_by_choice and other.start.timing.expected >= since { continue }

      (start, end) = earliest_behind(@world.timetable, other, own) else panic("no track in common")
      time = max(time, if place == index { start } else { end })
    }
  }

  for connection in @world.timetable.connections {
    if step.event != (Event { visit: connection.onward, side: :departure }) { continue }
    ready = passengers_ready(@forecast, connection)
    if may_hold(@world.timetable, @world.incidents, connection, ready) { time = max(time, ready) }
  }

  @allowed_time(stay, step, time)
}

// The first time from `ready` on at which no incident forbids a step.
fn Day.allowed_time(self, stay: Stay, take step: Step, ready: Int) -> Int {
  step.timing.expected = ready
  while @world.incidents.any(incident => forbids(incident, stay, step)) {
    step.timing.expected += 1
  }

  step.timing.expected
}

// Whether a train has to begin this stay before a journey can go on, because an earlier train
// that's ahead of the journey needs the place that it leaves.
fn Day.makes_room(self, stay: Stay, so_far: [Stay]) -> Bool {
  left = @stays.first_where(each => each.end.event == stay.start.event) else return false
  @stays.any(next => {
    next.place == left.place
      and next.start.timing.expected > stay.start.timing.expected
      and left.place is :platform(_, _)
      and @stays.first_where(each => each.end.event == next.start.event) is some(approach)
      and so_far.any(
        own => own.place == approach.place
          and is_later(own, approach)
          and approach.start.timing.expected < own.start.timing.expected
      )
  })
}

// The other trains' stays that came before this one on the same track.
fn Day.ahead_of(self, stay: Stay) -> List<Stay> {
  @stays.filter(other => {
    other.start.timing.expected < stay.start.timing.expected
      and other.train != stay.train
      and earliest_behind(@world.timetable, other, stay) is not none
  })
}

fn is_later(a: Stay, b: Stay) -> Bool { a.start.timing.scheduled > b.start.timing.scheduled }

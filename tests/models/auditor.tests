// Works out how much of a delay each origin may be blamed for, by the rules on causes in NOTES.md,
// and without any of the library's code. It rounds every share up. Since the causes add up to the
// delay, one that has too little leaves another with too much.

import ../../forecast { Forecast, Origin, Timing }
import ../../situation { Event, Incident, Situation }
import ../../timetable { Timetable }
import ../support/forecasts { known_timing }
import ./carriages { Turning }
import ./inspector { Stay, Step, earliest_behind, forbids_at, may_hold }

pub data Audit {
  timetable: Timetable,
  situation: Situation,
  forecast: Forecast,
  stays: List<Stay>,
  turns: List<Turning> = [],
}

// A step couldn't be made before `until`, because of another train's step at `awaited`. It
// `is_to_leave` if that train is ahead on the track that the step leaves.
data Wait { until: Int, awaited: Timing, kind: WaitKind = :in_turn, is_to_leave: Bool = false }

// A train that passed out of turn is blamed for its own lateness, and the rest is a lost turn.
type WaitKind = in_turn | lost_turn(Passing) | late_passer(Passing)

data Passing { ahead: Stay, behind: Stay }

// A delay's length, and the most of it that each origin has.
data Shares { total: Int = 0, most: Map<Origin, Int> = Map() }

// A step's delay, shared out from its scheduled time on. `stay` is the one that it begins, if any.
data Tally { step: Step, stay: Stay, shares: Shares = Shares {} }

pub fn Audit.check(self, has_every_time: Bool) {
  @check_origins()
  last_steps = @stays.map(stay => stay.end).filter(step => @stay_starting_at(step) is none)
  for step in @stays.map(stay => stay.start) + last_steps {
    if has_every_time { expect @overblamed(step) == [] } else { @check_unexplained(step) }
  }
}

// The origins that have more than their share of a step's delay. Every time has to be known.
pub fn Audit.overblamed(self, step: Step) -> List<Origin> {
  if step.timing.delay == 0 { return [] }

  // If other trains wait for this one, its wait may be what makes its own blockage late.
  is_waited_for = @forecast.knock_ons.any(
    link => link.other_train == step.event.visit.train and link.reason is not :lost_turn
  )

  var blamed = @causes_of(step.timing).most
  for is_in_vain in [false, true] {
    for is_circular in [false, is_waited_for] {
      limits = @tally(step, is_circular, is_in_vain).shares.most
      blamed.retain((origin, seconds) => seconds > (limits.get(origin) else 0))
      if blamed.is_empty() { return [] }
    }
  }

  blamed.keys()
}

// Where reports have gaps, a train may have waited for one that we can't see. But time that it
// brought with it, or lost to an incident, still isn't a new unexplained delay.
fn Audit.check_unexplained(self, step: Step) {
  seconds = @causes_of(step.timing).most.get(:unexplained(step.event)) else return
  var tally = @own_tally(step)

  // A fault on the spot takes the rest, unless an early train may have taken this one's turn.
  origin = if @has_early_report() { Origin.unexplained(step.event) } else { @fallback(step) }
  @add_standstill(edit tally, step.timing.expected, origin)
  expect seconds <= (tally.shares.most.get(:unexplained(step.event)) else 0)
}

fn Audit.has_early_report(self) -> Bool {
  @situation.reports.any(report => {
    known_timing(@forecast, report.event) is some(timing) and timing.expected < timing.scheduled
  })
}

// Unexplained time is first seen where it's said to be lost.
fn Audit.check_origins(self) {
  for origin in @forecast.origins {
    if origin is :unexplained(event) {
      expect known_timing(@forecast, event) is some(timing) and @causes_of(timing).most.has(origin)
    }
  }
}

// What the train brought with it or waited for its carriages, and then incidents on the spot.
fn Audit.own_tally(self, step: Step) -> Tally {
  stay = @stay_starting_at(step) else @stay_ending_at(step) else panic("a step is part of a stay")
  var tally = Tally { step, stay }
  carried = @stay_ending_at(step).map(last => last.start.timing.expected + step.min_time)
  for turn in @turns {
    if turn.wait(@timetable, step) is some((awaited, until)) and until >= (carried else until) {
      tally.share(until, @causes_of(awaited.timing))
    }
  }

  if @stay_ending_at(step) is some(last) {
    tally.share(last.start.timing.expected + step.min_time, @causes_of(last.start.timing))
  }

  @add_incidents(edit tally)
  tally
}

// A blockage that `is_circular` has no causes to pass on. A wait `is_in_vain` if it was for a jam
// that the train turned out to be clear of.
fn Audit.tally(self, step: Step, is_circular: Bool, is_in_vain: Bool) -> Tally {
  var tally = @own_tally(step)
  waits = @waits(step)
  for index, wait in waits {
    if wait.until <= tally.reached() { continue }

    if @kept_back_by(tally, waits[index..]) is some(blockage) {
      if wait.kind is :lost_turn(_) and not is_circular { tally.share(wait.until, blockage) }
    } else if wait.kind is not :in_turn and not @had_to_wait(tally, waits[index..]) {
      @add_standstill(edit tally, @situation.now, @fallback(step))
    } else if wait.kind is :lost_turn(_)
        and not @had_to_wait(tally, waits[index..], is_never_early: true) {
      @add_standstill(edit tally, wait.until, :unexplained(step.event))
    }

    basis = if wait.kind is :lost_turn(passing) {
      @own_lateness(tally, passing.behind)
    } else {
      @causes_of(wait.awaited)
    }

    tally.share(wait.until, basis)

    // The forecast doesn't show what a train was expected to be held up by, if that has gone away.
    if is_in_vain
        and wait.kind is :lost_turn(passing)
        and basis.total == 0
        and not step.timing.is_reported {
      tally.share(wait.until, Shares {
        total: 1,
        most: Map.of(@origins_of_jam(passing.behind), origin => (origin, 1)),
      })
    }

    @add_incidents(edit tally)
  }

  @add_standstill(edit tally, step.timing.expected, @fallback(step))
  tally
}

// The origins that could have held a train up if it had kept its turn for this stay: the incidents
// and the late trains that were then in its way, those that were in theirs, and so on.
fn Audit.origins_of_jam(self, given_up: Stay) -> List<Origin> {
  var jam = @journey_from(given_up), origins = List<Origin>(), index = 0
  while copy jam.get(index) is some(stay) {
    for step in [stay.start, stay.end] {
      for incident in @situation.incidents {
        if strikes(incident, stay, step) { origins.push(:incident(incident.name)) }
      }
    }

    for other in @stays.filter(each => @could_hold_up(each, stay)) {
      origins.append([other.start, other.end].flat_map(step => @causes_of(step.timing).most.keys()))
      jam.push_unique(other)
    }

    index += 1
  }

  origins
}

fn Audit.journey_from(self, first: Stay) -> List<Stay> {
  @stays[@stays.find(first) else panic("no stay")..].filter(stay => stay.train == first.train)
}

// Whether an incident is in a step's way at any time from when it's due until it's made.
fn strikes(incident: Incident, stay: Stay, step: Step) -> Bool {
  for time in step.timing.scheduled..=step.timing.expected {
    if forbids_at(incident, stay, step.event, time) { return true }
  }

  false
}

// Whether another train is due on a stay's track first, or feeds it, and isn't in time for it.
fn Audit.could_hold_up(self, other: Stay, stay: Stay) -> Bool {
  is_in_the_way = other.train != stay.train
    and other.start.timing.scheduled < stay.start.timing.scheduled
    and earliest_behind(@timetable, other, stay) is some((start, end))
    and (start > stay.start.timing.scheduled or end > stay.end.timing.scheduled)

  is_in_the_way or @timetable.connections.any(connection => {
    other.start.event == (Event { visit: connection.feeder, side: :arrival })
      and stay.end.event == (Event { visit: connection.onward, side: :departure })
      and other.start.timing.expected + connection.transfer > stay.end.timing.scheduled
  })
}

fn Tally.reached(self) -> Int { @step.timing.scheduled + @shares.total }

fn Tally.give(edit self, until: Int, origin: Origin) { @share(until, all_from(origin)) }

fn Tally.share(edit self, until: Int, basis: Shares) {
  seconds = min(until, @step.timing.expected) - @reached()
  if seconds <= 0 or basis.total == 0 { return }

  @shares.total += seconds
  for origin, part in basis.most {
    @shares.most.get_or_insert(origin, 0) += (seconds * part).ceil_div(basis.total)
  }
}

fn Audit.add_incidents(self, edit tally: Tally) {
  while tally.reached() < tally.step.timing.expected
      and @incident_at(tally, tally.reached()) is some(incident) {
    (:holds(_, until) | :closes(_, _, _, until)) = incident.effect
    tally.give(until, :incident(incident.name))
  }
}

// A second is unexplained only if no incident is in the way then.
fn Audit.add_standstill(self, edit tally: Tally, until: Int, origin: Origin) {
  while tally.reached() < min(until, tally.step.timing.expected) {
    tally.shares.total += 1
    tally.shares.most.increment(origin)
    @add_incidents(edit tally)
  }
}

// A fault on the train comes before a closure.
fn Audit.incident_at(self, tally: Tally, time: Int) -> Incident? {
  in_the_way =
    @situation.incidents.filter(each => forbids_at(each, tally.stay, tally.step.event, time))
  in_the_way.first_where(each => each.effect is :holds(_, _)) else in_the_way.first()
}

// What's blamed for time that nothing else accounts for.
fn Audit.fallback(self, step: Step) -> Origin {
  holds = @situation.incidents.filter_map(incident => {
    if incident.effect is :holds(event, until) and event == step.event {
      (until, incident.name)
    } else {
      none
    }
  })

  if holds.max_by(hold => hold.0) is some((_, name)) {
    :incident(name)
  } else {
    :unexplained(step.event)
  }
}

// The train's delay so far at this step, or else the last one that it's still to have, or had as it
// began the stay for which it was passed.
fn Audit.own_lateness(self, tally: Tally, passed: Stay) -> Shares {
  var causes = copy tally.shares, step = copy tally.step
  while causes.total == 0
      and @stay_ending_at(step) is some(stay)
      and (not stay.start.timing.is_reported or stay == passed) {
    step = stay.start
    causes = @causes_of(step.timing)
  }

  causes
}

// In the order that they're blamed. Of two that end together, the train that went first is.
fn Audit.waits(self, step: Step) -> List<Wait> {
  var waits = List<Wait>()
  for found in [@stay_ending_at(step), @stay_starting_at(step)] {
    own = found else continue
    earlier = @stays.filter(other => {
      other.start.timing.expected < own.start.timing.expected
        and other.train != own.train
        and earliest_behind(@timetable, other, own) is not none
    })

    for ahead in earlier.sorted_by(other => other.start.timing.expected) {
      waits.append(@waits_behind(Passing { ahead, behind: own }, step))
    }
  }

  for connection in @timetable.connections {
    if step.event != (Event { visit: connection.onward, side: :departure }) { continue }
    awaited =
      known_timing(@forecast, Event { visit: connection.feeder, side: :arrival }) else continue
    until = awaited.expected + connection.transfer
    has_waited = if step.timing.is_reported {
      awaited.expected < step.timing.expected
    } else {
      until <= step.timing.expected
        and may_hold(@timetable, @situation.incidents, connection, until)
    }

    if has_waited and until <= step.timing.scheduled + connection.max_wait {
      waits.push(Wait { until, awaited })
    }
  }

  waits.sorted_by(wait => (wait.kind is not :in_turn, wait.until))
}

fn Audit.waits_behind(self, passing: Passing, step: Step) -> List<Wait> {
  Passing { ahead, behind } = passing
  (start, end) = earliest_behind(@timetable, ahead, behind) else panic("no track in common")
  is_entering = step.event == behind.start.event
  is_following = is_entering and ahead.place == behind.place and ahead.place is :line(_, _)
  awaited = if is_following { ahead.start.timing } else { ahead.end.timing }
  until = if is_entering { start } else { end }
  if ahead.start.timing.scheduled <= behind.start.timing.scheduled {
    return [Wait { until, awaited, is_to_leave: not is_entering }]
  }

  [
    Wait { until: until - awaited.delay, awaited, kind: :lost_turn(passing) },
    Wait { until, awaited, kind: :late_passer(passing), is_to_leave: not is_entering },
  ]
}

// Whether the delay so far put a train behind one of those that it has still to wait for, and so
// behind all that come before that one. If not, it was standing for a reason of its own.
fn Audit.had_to_wait(self, tally: Tally, waits: [Wait], is_never_early: Bool = false) -> Bool {
  waits.any(wait => {
    wait.kind is :lost_turn(passing) | :late_passer(passing)
      and @would_hinder(tally, passing, is_never_early)
  })
}

// Whether the passed train, going on with just the delay so far, would have held the other up on
// the track that they share from here on. It may be on that already.
fn Audit.would_hinder(self, tally: Tally, passing: Passing, is_never_early: Bool) -> Bool {
  entered = @stay_ending_at(tally.step)?.start
  @shared(passing).any(((mine, theirs)) => {
    var other = copy theirs
    if is_never_early {
      other = retimed(other, step => max(step.timing.expected, step.timing.scheduled))
    }

    supposed = @supposed(mine, step => {
      if step == entered {
        step.timing.expected
      } else {
        step.timing.scheduled + tally.shares.total
      }
    })

    @loss(supposed, other) > 0
  })
}

// The passed train's stays on the track that the two share from here on, each with the other's.
fn Audit.shared(self, passing: Passing) -> List<(Stay, Stay)> {
  var pairs = List<(Stay, Stay)>()
  for direction in [1, -1] {
    var own = @stay_starting_at(passing.behind.start)
    var other = @stay_starting_at(passing.ahead.start)
    while own is some(mine)
        and other is some(theirs)
        and earliest_behind(@timetable, mine, theirs) is not none {
      pairs.push((mine, @with_carriages(theirs)))
      own = @stay_starting_at(mine.end)
      other = if direction == 1 {
        @stay_starting_at(theirs.end)
      } else {
        @stay_ending_at(theirs.start)
      }
    }
  }

  pairs
}

// A stay, with any time for which its carriages stand there before or afterward.
fn Audit.with_carriages(self, stay: Stay) -> Stay {
  turn = @turns.first_where(each => [each.first, each.next].has(stay) and each.stands(@stays))
    else return stay
  Stay { ..stay, start: turn.first.start, end: turn.next.end }
}

// A stay at other times. If its carriages stand there, it lasts until they could leave.
fn Audit.supposed(self, stay: Stay, time_of: fn(Step) -> Int) -> Stay {
  var moved = retimed(stay, time_of)
  found = @turns.first_where(each => each.first == stay and each.stands(@stays)) else return moved
  turn = Turning { ..found, first: moved }
  Stay { start, end, .. } = turn.next
  (_, comes) = turn.wait(@timetable, start) else panic("no wait")
  (_, turned) = turn.wait(@timetable, end) else panic("no wait")
  moved.end.timing.expected = max(end.timing.scheduled, max(comes + end.min_time, turned))
  moved
}

fn retimed(take stay: Stay, time_of: fn(Step) -> Int) -> Stay {
  stay.start.timing.expected = time_of(stay.start)
  stay.end.timing.expected = time_of(stay.end)
  stay
}

// The seconds that one train would lose behind another, on one track.
fn Audit.loss(self, ahead: Stay, behind: Stay) -> Int {
  (start, end) = earliest_behind(@timetable, ahead, behind) else panic("no track in common")
  max(max(start - behind.start.timing.expected, end - behind.end.timing.expected), 0)
}

// If the first of a departure's waits is for a train that it wasn't late enough to give way to,
// this is what it would have been held up by, in the way of that train or of one that passed it
// afterward.
fn Audit.kept_back_by(self, tally: Tally, waits: [Wait]) -> Shares? {
  (:lost_turn(first) | :late_passer(first)) = waits[0].kind else return none
  if tally.step.event.side is :arrival { return none }
  if tally.shares.total > 0 and @was_late_enough(first, tally.shares.total) { return none }

  for wait in waits {
    if wait.kind is :late_passer(passing) and @blockage(tally, passing) is some(found) {
      return found
    }
  }

  none
}

fn Audit.was_late_enough(self, passing: Passing, delay: Int) -> Bool {
  var lost = 0, saved = 0
  for (mine, theirs) in @shared(passing) {
    late = @supposed(mine, step => step.timing.scheduled + delay)
    lost = max(lost, @loss(theirs, late))
    saved = max(saved, @loss(late, theirs))
  }

  saved * @priority(passing.ahead.train) > lost * @priority(passing.behind.train)
}

fn Audit.priority(self, name: Str) -> Int {
  @timetable.trains.first_where(train => train.name == name)?.priority else panic("no train")
}

// Sends the train on without waiting, and gives the causes of its longest wait on the track that it
// shares with the other, if it would then have been in that one's way.
fn Audit.blockage(self, tally: Tally, passing: Passing) -> Shares? {
  shared = @shared(passing)
  var times = Map.of_pairs([(tally.step.event, tally.reached())])
  var worst: Shares? = none
  var longest = 0
  for (stay, _) in shared {
    entered = times.get(stay.start.event) else continue
    step = stay.end
    free = max(step.timing.scheduled, entered + step.min_time)
    waits = @waits(step).filter(
      wait => wait.awaited.delay > 0 and not wait.is_to_leave and match wait.kind {
        :in_turn => true
        :lost_turn(_) => false
        :late_passer(other) => other.ahead.start.timing.expected <= free
      }
    )

    var time = free
    onward = Tally { step, stay: @stay_starting_at(step) else stay }
    loop {
      (until, causes) = if @incident_at(onward, time) is some(incident) {
        (:holds(_, end) | :closes(_, _, _, end)) = incident.effect
        (Int(end), all_from(:incident(incident.name)))
      } else {
        wait = waits.filter(each => each.until > time).min_by(each => each.until) else break
        (wait.until, @causes_of(wait.awaited))
      }

      if until - time > longest { (longest, worst) = (until - time, causes) }
      time = until
    }

    times[step.event] = time
  }

  is_in_the_way = shared.any(((mine, theirs)) => {
    @loss(@supposed(mine, step => times.get(step.event) else step.timing.expected), theirs) > 0
  })

  if is_in_the_way { worst } else { none }
}

fn all_from(origin: Origin) -> Shares { Shares { total: 1, most: Map.of_pairs([(origin, 1)]) } }

fn Audit.causes_of(self, timing: Timing) -> Shares {
  most = Map.of(timing.causes, cause => (@forecast.origins[cause.origin], cause.seconds))
  Shares { total: timing.delay, most }
}

fn Audit.stay_starting_at(self, step: Step) -> read Stay? {
  @stays.first_where(stay => stay.start.event == step.event)
}

fn Audit.stay_ending_at(self, step: Step) -> read Stay? {
  @stays.first_where(stay => stay.end.event == step.event)
}

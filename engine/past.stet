// What has already happened, according to the reports.

import ../situation { BadSituation, Report, Situation }
import ./incidents { Incidents }
import ./network { MoveId, Network, Route, Wait, is_departure }
import ./turnarounds { Turnaround }

pub type Past {
  pub readonly network: read Network,
  pub readonly now: Int,
  // A past move with no report has an estimate, which is used for tracing causes and is never
  // published. A move that's still to come has its scheduled time.
  pub readonly times: List<Int>,
  pub readonly is_reported: List<Bool>,
  // For each train, the first move that it hasn't made.
  pub readonly next_moves: List<MoveId> = [],
  // For each train, the turnaround that forms it, unless it has spare carriages.
  pub readonly turnarounds: List<Turnaround?>,
}

// Each report is of a move that's marked as reported, and each such move has a report's time.
pub spec fn Past.records(self, reports: [Report]) -> Bool {
  @times.size == @network.moves.size
    and @is_reported.size == @times.size
    and (every id in 0..@times.size {
      if @is_reported[id] { reports_time(@network, reports, id, @times[id]) }
    })
    and every report in reports { marks(@network, @is_reported, report) }
}

spec fn reports_time(network: Network, reports: [Report], id: Int, time: Int) -> Bool {
  require network.has(id)

  any report in reports {
    network.step(id).is_named(network.timetable, report.event) and report.time == time
  }
}

spec fn marks(network: Network, is_reported: [Bool], report: Report) -> Bool {
  any id in 0..is_reported.size {
    is_reported[id]
      and network.has(id)
      and network.step(id).is_named(network.timetable, report.event)
  }
}

// Every train has been placed, and no move that it has made is after `now`. It's where its furthest
// report left it, except that it may also have made the next arrival, and cleared its last
// platform. `has_evidence` says what may show that arrival.
pub spec fn Past.is_sound(self) -> Bool {
  @next_moves.size == @network.routes.size and @has_placed_trains()
}

spec fn Past.has_placed_trains(self) -> Bool {
  @times.size == @network.moves.size
    and @is_reported.size == @times.size
    and @next_moves.size <= @network.routes.size
    and (every train, next in @next_moves {
      route = @network.routes[train]
      next == route.first
        or (route.first < next <= route.last + 1 and @was_seen(next - 1))
        or (next == route.last + 1 and @was_seen(next - 2))
    })
    and every id, move in @network.moves {
      if move.train >= @next_moves.size {
        @is_reported[id] or @times[id] == move.scheduled
      } else if id < @next_moves[move.train] {
        @times[id] <= @now
      } else {
        not @is_reported[id] and @times[id] == move.scheduled
      }
    }
}

// The move is reported, or is an arrival at the end of a run whose start is.
spec fn Past.was_seen(self, id: Int) -> Bool {
  require @times.size == @network.moves.size and @is_reported.size == @times.size

  @network.has(id)
    and (@is_reported[id]
      or (id % 2 == 0
        and @network.step(id).index > 0
        and @is_reported[id - 1]
        and @times[id] >= @times[id - 1] + @network.moves[id].min_time))
}

// Each train that has been placed is no further on than its own reports show, or those of an
// opposing train or of the one that it forms.
pub spec fn Past.has_evidence(self, incidents: Incidents) -> Bool {
  every train, next in @next_moves {
    @network.routes.get(train) is some(route)
      and (next == route.first
        or @is_evident(incidents, next - 1)
        or (next == route.last + 1 and @is_evident(incidents, next - 2)))
  }
}

pub spec fn Past.is_evident(self, incidents: Incidents, id: Int) -> Bool {
  @is_reported.get(id) == true
    or @shows_arrival(incidents, id, @now)
    or any turnaround in @network.turnarounds {
      turnaround.arrival == id and @keeps(turnaround) and @shows_carriages(incidents, turnaround)
    }
}

// The next train is first reported at the first one's platform, when that could have arrived.
pub spec fn Past.shows_carriages(self, incidents: Incidents, turnaround: Turnaround) -> Bool {
  opaque

  seen = if @is_reported.get(turnaround.start) == true {
    turnaround.start
  } else {
    turnaround.start + 1
  }

  @network.share_resource(turnaround.arrival, turnaround.start)
    and @network.step(turnaround.arrival).index > 0
    and @is_reported.get(turnaround.arrival - 1) == true
    and @is_reported.get(seen) == true
    and @times.get(turnaround.arrival - 1) is some(entered)
    and @times.get(seen) is some(time)
    and time >= entered + @network.moves[turnaround.arrival].min_time
    and not incidents.holds_at(turnaround.arrival, time)
}

// An opposing train's report shows that an arrival off single track was made by `deadline`.
pub spec fn Past.shows_arrival(self, incidents: Incidents, id: Int, deadline: Int) -> Bool {
  opaque

  any other in 0..@times.size {
    @is_shown_by(incidents, id, other) and @times[other] <= deadline
  }
}

pub spec fn Past.is_shown_by(self, incidents: Incidents, id: Int, other: Int) -> Bool {
  own = id - 1
  @times.size == @network.moves.size
    and @is_reported.size == @times.size
    and @network.has(id)
    and id % 2 == 0
    and @network.share_resource(own, other)
    and @network.resource_of(own).kind is :single_track
    and @network.moves[own].is_reversed != @network.moves[other].is_reversed
    and @is_reported[own]
    and @is_reported[other]
    and @times[other] > @times[own]
    and @times[other] >= @times[own] + @network.moves[id].min_time
    and not incidents.holds_at(id, @times[other])
}

// What the reports show doesn't depend on the estimates.
proof fn evidence_lasts(before: Past, after: Past, incidents: Incidents) {
  require identical(before.network, after.network), before.now == after.now
  require before.is_reported == after.is_reported, before.times.size == after.times.size
  require every id, time in after.times {
    if after.is_reported.get(id) == true { time == before.times[id] }
  }

  require every turnaround in before.network.turnarounds {
    if before.keeps(turnaround) { after.keeps(turnaround) }
  }

  claim every id: Int {
    if before.is_evident(incidents, id) { after.is_evident(incidents, id) }
  }
}

// The train's next report is so soon that, by its minimum times, it made this move by `deadline`.
pub spec fn Past.is_seen_in_time(self, id: Int, deadline: Int) -> Bool {
  require @is_sound() and @network.has(id)
  decreases @network.moves.size - id

  if id >= @network.route(id).last { return false }
  latest = deadline + @network.moves[id + 1].min_time
  if @is_reported[id + 1] { @times[id + 1] <= latest } else { @is_seen_in_time(id + 1, latest) }
}

// The turnarounds that stand are the network's, apart from those of the named trains and of some
// that have reports.
pub spec fn Past.has_turnarounds(self, spare_carriages: [Text]) -> Bool {
  opaque

  @has_only_turnarounds(spare_carriages)
    and every turnaround in @network.turnarounds { @accounts_for(spare_carriages, turnaround) }
}

spec fn Past.has_only_turnarounds(self, spare_carriages: [Text]) -> Bool {
  every found in @turnarounds {
    if found is some(turnaround) {
      @network.turnarounds.has(turnaround)
        and not is_named(@network, spare_carriages, turnaround.next)
    }
  }
}

// The turnaround stands, or its next train may have spare carriages.
pub spec fn Past.accounts_for(self, spare_carriages: [Text], turnaround: Turnaround) -> Bool {
  is_named(@network, spare_carriages, turnaround.next)
    or @may_overrule(turnaround)
    or @keeps(turnaround)
}

pub spec fn Past.keeps(self, turnaround: Turnaround) -> Bool {
  @turnarounds.get(turnaround.next) is some(some(kept)) and kept == turnaround
}

spec fn is_named(network: Network, names: [Text], id: Int) -> Bool {
  network.timetable.trains.get(id) is some(train) and names.has(train.name)
}

// The next train is at its platform or beyond, and isn't reported coming after the first arrived.
pub spec fn Past.may_overrule(self, turnaround: Turnaround) -> Bool {
  @has_made(turnaround.start)
    and not (@is_reported.get(turnaround.start) == true
      and @is_reported.get(turnaround.arrival) == true
      and @times.get(turnaround.start) is some(came)
      and @times.get(turnaround.arrival) is some(arrived)
      and came >= arrived)
}

// The turnaround that a move waits for.
pub spec fn Past.turnaround_at(self, id: Int) -> Turnaround? {
  turnaround = try (try @turnarounds.get((try @network.moves.get(id)).train))
  if id == turnaround.start or id == turnaround.start + 1 { turnaround } else { none }
}

pub fn Past.new(network: Network, incidents: Incidents, situation: Situation) -> Past
    fails BadSituation {
  proved require network.has_all_turnarounds()
  claim if succeeds {
    identical(result.network, network) and result.now == situation.now
  }

  claim if succeeds { result.is_sound() and result.records(situation.reports) }
  claim if succeeds { result.has_evidence(incidents) }
  claim if succeeds { result.has_turnarounds(situation.spare_carriages) }

  var past = Past {
    network,
    now: situation.now,
    times: network.moves.map(move => move.scheduled),
    is_reported: List.filled(network.moves.size, false),
    turnarounds: List.filled<Turnaround?>(network.routes.size, none),
  }

  for index, report in situation.reports {
    invariant past.has_placed_trains() and past.records(situation.reports[..index])

    event = report.event
    id = network.find(event.visit, event.side) else fail :unknown_visit(event.visit)
    past.times[id] = report.time
    past.is_reported[id] = true
  }

  for train, route in network.routes {
    invariant past.next_moves.size == train and past.has_evidence(incidents)

    past.add_train(incidents, route)
  }

  past.add_turnarounds(incidents, situation.spare_carriages)
  past
}

pub fn Past.has(self, id: MoveId) -> Bool { id < @next_moves[@network.moves[id].train] }

pub spec fn Past.has_made(self, id: Int) -> Bool { @network.is_made(@next_moves, id) }

// The trains that the reports leave on any one resource all face the same way.
pub spec fn Past.has_no_head_on(self) -> Bool {
  @is_sound() and every resource in 0..@network.users.size { @is_one_way(resource) }
}

pub spec fn Past.is_one_way(self, resource: Int) -> Bool {
  require @is_sound()

  every a, one in @network.moves {
    every b, other in @network.moves {
      if @leaves_on(resource, a) and @leaves_on(resource, b) {
        one.is_reversed == other.is_reversed
      }
    }
  }
}

// Whether a move took its train onto a resource, and the train is still there.
pub spec fn Past.leaves_on(self, resource: Int, id: Int) -> Bool {
  require @is_sound()

  @network.has(id)
    and @network.moves[id].enters == resource
    and @next_moves[@network.moves[id].train] == id + 1
}

// Whether a move has been made at a time that nobody reported.
pub fn Past.is_gap(self, id: MoveId) -> Bool { @has(id) and not @is_reported[id] }

fn Past.add_train(edit self, incidents: Incidents, route: Route) fails BadSituation {
  proved require @has_placed_trains() and @network.routes.get(@next_moves.size) == route
  proved require @has_evidence(incidents)
  claim if succeeds { @has_evidence(incidents) }
  claim if succeeds {
    @has_placed_trains() and @next_moves.size == old @next_moves.size + 1
  }

  claim @times.size == old @times.size
  claim every id, time in @times {
    if @is_reported[id] { time == (old @times)[id] }
  }

  var next = route.first
  for id in route.first..=route.last {
    invariant route.first <= next <= id
    invariant every made in route.first..next { @times[made] <= @now }
    invariant every coming in next..id { not @is_reported[coming] }
    invariant every other, time in @times {
      if @is_reported[other] or not route.first <= other < next { time == (old @times)[other] }
    }

    if not @is_reported[id] { continue }
    if @times[id] > @now { fail :report_after_now(@network.event(id)) }
    if next > route.first and @times[id] < @times[next - 1] {
      fail :report_out_of_order(@network.event(id))
    }

    @fill_gap(incidents, next, id)
    next = id + 1
  }

  // An opposing train may show that the report of an arrival was lost. One after now is refused
  // later.
  spec reported = self
  if next <= route.last and @opposing_entry(incidents, next) is some(entered) and entered <= @now {
    @times[next] = min(@earliest(incidents, next), entered)
    next += 1
  }

  spec reached = next
  prove reached == route.first or reported.is_evident(incidents, reached - 1)

  // A feed needn't say that a train has cleared its last platform.
  if next == route.last and @earliest(incidents, next) <= @now {
    @times[next] = @earliest(incidents, next)
    next += 1
  }

  @next_moves.push(next)
  proof evidence_lasts(old self, self, incidents)
  proof evidence_lasts(reported, self, incidents)
  prove reached == route.first or @is_evident(incidents, reached - 1)
}

// They're taken in order, since each may change the estimate of the arrival that the next goes by.
fn Past.add_turnarounds(edit self, incidents: Incidents, spare_carriages: [Text])
    fails BadSituation {
  proved require @network.has_all_turnarounds() and every found in @turnarounds { found is none }
  proved require @is_sound() and @has_evidence(incidents)
  claim @is_sound() and @has_evidence(incidents) and @keeps_reports_of(old self)
  claim if succeeds { @has_turnarounds(spare_carriages) }

  has_spare = named_trains(@network, spare_carriages)
  for index, turnaround in @network.turnarounds {
    invariant every done in @network.turnarounds[..index] { @accounts_for(spare_carriages, done) }

    if has_spare[turnaround.next] { continue }
    seen = @carriages_seen(incidents, turnaround)
    if seen is none and @overrules(turnaround) { continue }

    @turnarounds[turnaround.next] = turnaround
    if seen is some(time) { @add_last_call(incidents, turnaround, time) }
    @estimate_start(incidents, turnaround)
  }
}

// If the first train's reports end as it enters its last section, this is when the next is first
// reported at its platform, provided that it could have arrived by then.
fn Past.carriages_seen(self, incidents: Incidents, turnaround: Turnaround) -> Int? {
  proved require @is_sound()
  require turnaround.arrival > @network.route(turnaround.arrival).first
  claim if result is some(time) { @may_finish(incidents, turnaround, time) }

  Turnaround { arrival, start, .. } = turnaround
  seen = try @next_report(start)
  time = @times[seen]
  is_shown = seen <= start + 1
    and @network.resource(arrival) == @network.resource(start)
    and @is_reported[arrival - 1]
    and @next_report(arrival) is none
    and @could_arrive_by(incidents, arrival, time)
  if is_shown { time } else { none }
}

// Takes a turnaround's first train to have arrived and finished as early as it could, and by
// `deadline`.
fn Past.add_last_call(edit self, incidents: Incidents, turnaround: Turnaround, deadline: Int) {
  proved require @is_sound()
    and @has_evidence(incidents)
    and @may_finish(incidents, turnaround, deadline)
  proved require @network.has_all_turnarounds()
    and @network.turnarounds.has(turnaround)
    and @keeps(turnaround)
  claim @is_sound() and @has_evidence(incidents) and @keeps_reports_of(old self)

  // An opposing train may already have shown that it arrived, and sooner.
  arrival = turnaround.arrival
  soonest = if @has(arrival) { @times[arrival] } else { @earliest(incidents, arrival) }
  @times[arrival] = min(soonest, deadline)
  @times[arrival + 1] = min(@earliest(incidents, arrival + 1), deadline)
  @next_moves[turnaround.first] = arrival + 2
  proof evidence_lasts(old self, self, incidents)
}

// The first train's last call has no report, and it can be taken to have been over by `deadline`.
spec fn Past.may_finish(self, incidents: Incidents, turnaround: Turnaround, deadline: Int) -> Bool {
  @shows_carriages(incidents, turnaround)
    and @is_reported.get(turnaround.arrival) == false
    and @is_reported.get(turnaround.arrival + 1) == false
    and @times.get(turnaround.arrival - 1) is some(entered)
    and @network.moves.get(turnaround.arrival) is some(move)
    and entered + move.min_time <= deadline <= @now
}

// For each train, whether it has one of these names.
fn named_trains(network: Network, names: [Text]) -> List<Bool> fails BadSituation {
  claim if succeeds {
    every id, is_listed in result { is_listed == is_named(network, names, id) }
  }

  var listed = List.filled(network.routes.size, false)
  for name in names {
    listed[network.find_train(name) else fail :unknown_train(name)] = true
  }

  listed
}

// Only estimates, turnarounds and the last calls that those show differ.
spec fn Past.keeps_reports_of(self, before: Past) -> Bool {
  identical(@network, before.network)
    and @now == before.now
    and @is_reported == before.is_reported
    and @next_moves.size == before.next_moves.size
    and (every train, next in @next_moves { next >= before.next_moves[train] })
    and @times.size == before.times.size
    and every id, time in @times {
      if @is_reported.get(id) == true { time == before.times[id] }
    }
}

// If the next train has set out with no report of that, it's taken to have waited.
fn Past.estimate_start(edit self, incidents: Incidents, turnaround: Turnaround) {
  proved require @is_sound() and @has_evidence(incidents)
  claim @is_sound() and @has_evidence(incidents) and @keeps_reports_of(old self)

  first = if @is_reported[turnaround.start] { turnaround.start + 1 } else { turnaround.start }
  if @next_report(first) is some(reported) { @fill_gap(incidents, first, reported) }
  proof evidence_lasts(old self, self, incidents)
}

// Whether the next train is reported before the first has arrived.
fn Past.overrules(self, turnaround: Turnaround) -> Bool {
  proved require @is_sound()
  claim if result { @may_overrule(turnaround) }

  seen = @next_report(turnaround.start) else return false
  not @has(turnaround.arrival) or @times[seen] < @times[turnaround.arrival]
}

// A train's first reported move from this one on.
fn Past.next_report(self, first: MoveId) -> MoveId? {
  proved require @is_sound()
  claim if result is some(id) {
    first <= id
      and @network.has(first)
      and @has_made(id)
      and @network.moves[id].train == @network.moves[first].train
      and @is_reported[id]
      and every gap in first..id { not @is_reported[gap] }
  }

  for id in first..@next_moves[@network.moves[first].train] {
    if @is_reported[id] { return id }
  }

  none
}

// What a move waits for in the train that forms its own.
pub fn Past.carriage_wait(self, id: MoveId) -> Wait? {
  claim if @turnaround_at(id) is some(turnaround) {
    result is some(wait) and wait.after == turnaround.awaited(id) and wait.gap == turnaround.gap(id)
  } else {
    result is none
  }

  (try @turnarounds[@network.moves[id].train]).wait(id)
}

// Whether the reports leave no doubt that a move was made by `deadline`.
pub fn Past.is_surely_made_by(self, incidents: Incidents, id: MoveId, deadline: Int) -> Bool {
  proved require @is_sound() and @network.has(id)
  claim result == (@shows_arrival(incidents, id, deadline) or @is_seen_in_time(id, deadline))

  if @opposing_entry(incidents, id) is some(entered) and entered <= deadline { return true }

  var latest = deadline
  for later in id + 1..@network.route(id).last + 1 {
    invariant @is_seen_in_time(id, deadline) == @is_seen_in_time(later - 1, latest)

    latest += @network.moves[later].min_time
    if @is_reported[later] { return @times[later] <= latest }
  }

  false
}

// If a move takes its train off single track, this is the first time that an opposing train is
// reported entering after it, by which it could have been made.
fn Past.opposing_entry(self, incidents: Incidents, id: MoveId) -> Int? {
  proved require @times.size == @network.moves.size and @is_reported.size == @times.size
  claim every deadline: Int {
    @shows_arrival(incidents, id, deadline) == (result is some(time) and time <= deadline)
  }

  claim if result is some(time) {
    id % 2 == 0
      and @network.step(id).index > 0
      and @is_reported[id - 1]
      and time >= @times[id - 1] + @network.moves[id].min_time
  }

  own = id - 1
  if is_departure(id)
      or id == @network.route(id).first
      or not @is_reported[own]
      or @network.kind(own) is not :single_track {
    return none
  }

  var first: Int? = none
  users = @network.users[@network.resource(own)]
  for index, other in users {
    invariant if first is some(time) {
      any each in users { @is_shown_by(incidents, id, each) and @times[each] == time }
    }

    invariant every each in users[..index] {
      if @is_shown_by(incidents, id, each) { first is some(time) and time <= @times[each] }
    }

    time = @times[other]
    if @is_reported[other]
        and not @network.can_follow(own, other)
        and time > @times[own]
        and @could_arrive_by(incidents, id, time) {
      first = min(time, first else time)
    }
  }

  first
}

// Whether a train's minimum run and any incident would let it make this arrival by `time`.
fn Past.could_arrive_by(self, incidents: Incidents, id: MoveId, time: Int) -> Bool {
  time >= @times[id - 1] + @network.moves[id].min_time and not incidents.is_held(id, time)
}

// Estimates the moves from `first` up to a reported one. The train is taken to have run as early as
// it could, so time that it lost for no known reason is lost at the report.
fn Past.fill_gap(edit self, incidents: Incidents, first: MoveId, reported: MoveId) {
  proved require @times.size == @network.moves.size and @network.has(reported)
  proved require @network.route(reported).first <= first <= reported
  proved require @times[reported] <= @now
  proved require first == @network.route(reported).first or @times[first - 1] <= @now
  claim @times.size == old @times.size
  claim every id, time in @times {
    if first <= id < reported { time <= @now } else { time == (old @times)[id] }
  }

  for id in reverse first..reported {
    @times[id] = @times[id + 1] - @network.moves[id + 1].min_time
  }

  for id in first..reported {
    @times[id] = min(@times[id], @earliest(incidents, id))

    // Reports can show a train going faster than its minimum times.
    if id > @network.route(id).first { @times[id] = max(@times[id], @times[id - 1]) }
  }
}

fn Past.earliest(self, incidents: Incidents, id: MoveId) -> Int {
  move = @network.moves[id]
  var time = move.scheduled
  if id > @network.route(id).first { time = max(time, @times[id - 1] + move.min_time) }
  if @carriage_wait(id) is some(wait) { time = max(time, @times[wait.after] + wait.gap) }
  incidents.clear_time(id, time)
}

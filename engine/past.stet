// What has already happened, according to the reports.

import ../situation { BadSituation, Report, Situation }
import ./incidents { Incidents }
import ./network { MoveId, Network, Route }

pub type Past {
  pub readonly network: read Network,
  pub readonly now: Int,
  // A past move with no report has an estimate, which is used for tracing causes and is never
  // published. A move that's still to come has its scheduled time.
  pub readonly times: List<Int>,
  pub readonly is_reported: List<Bool>,
  // For each train, the first move that it hasn't made.
  pub readonly next_moves: List<MoveId> = [],
}

// Each report is of a move that's marked as reported, and each such move has a report's time.
pub spec fn Past.records(self, reports: [Report]) -> Bool {
  @times.size == @network.moves.size
    and @is_reported.size == @times.size
    and (every id in 0..@times.size {
      if @is_reported[id] { reports_time(@network, reports, id, @times[id]) }
    })
    and every report in reports { marks(@network, @is_reported, report) }
}

spec fn reports_time(network: Network, reports: [Report], id: Int, time: Int) -> Bool {
  require network.has(id)

  any report in reports {
    network.step(id).is_named(network.timetable, report.event) and report.time == time
  }
}

spec fn marks(network: Network, is_reported: [Bool], report: Report) -> Bool {
  any id in 0..is_reported.size {
    is_reported[id]
      and network.has(id)
      and network.step(id).is_named(network.timetable, report.event)
  }
}

// Every train is where its furthest report left it.
pub spec fn Past.is_sound(self) -> Bool {
  @next_moves.size == @network.routes.size and @has_placed_trains()
}

spec fn Past.has_placed_trains(self) -> Bool {
  @times.size == @network.moves.size
    and @is_reported.size == @times.size
    and @next_moves.size <= @network.routes.size
    and (every train, next in @next_moves {
      follows_report(@is_reported, @network.routes[train], next)
    })
    and every id, move in @network.moves {
      if move.train >= @next_moves.size {
        @is_reported[id] or @times[id] == move.scheduled
      } else if id < @next_moves[move.train] {
        @times[id] <= @now
      } else {
        not @is_reported[id] and @times[id] == move.scheduled
      }
    }
}

spec fn follows_report(is_reported: [Bool], route: Route, next: Int) -> Bool {
  next == route.first
    or (route.first < next <= route.last + 1 and is_reported.get(next - 1) == true)
    or (next == route.last + 1 and is_reported.get(next - 2) == true)
}

pub fn Past.new(network: Network, incidents: Incidents, situation: Situation) -> Past
    fails BadSituation {
  claim if succeeds {
    identical(result.network, network) and result.now == situation.now
  }

  claim if succeeds { result.is_sound() and result.records(situation.reports) }

  var past = Past {
    network,
    now: situation.now,
    times: network.moves.map(move => move.scheduled),
    is_reported: List.filled(network.moves.size, false),
  }

  for index, report in situation.reports {
    invariant past.has_placed_trains() and past.records(situation.reports[..index])

    event = report.event
    id = network.find(event.visit, event.side) else fail :unknown_visit(event.visit)
    past.times[id] = report.time
    past.is_reported[id] = true
  }

  for train, route in network.routes {
    invariant past.next_moves.size == train

    past.add_train(incidents, route)
  }

  past
}

pub fn Past.has(self, id: MoveId) -> Bool { id < @next_moves[@network.moves[id].train] }

pub spec fn Past.has_made(self, id: Int) -> Bool { @network.is_made(@next_moves, id) }

// The trains that the reports leave on any one resource all face the same way.
pub spec fn Past.has_no_head_on(self) -> Bool {
  @is_sound() and every resource in 0..@network.users.size { @is_one_way(resource) }
}

pub spec fn Past.is_one_way(self, resource: Int) -> Bool {
  require @is_sound()

  every a, one in @network.moves {
    every b, other in @network.moves {
      if @leaves_on(resource, a) and @leaves_on(resource, b) {
        one.is_reversed == other.is_reversed
      }
    }
  }
}

// Whether a move took its train onto a resource, and the train is still there.
pub spec fn Past.leaves_on(self, resource: Int, id: Int) -> Bool {
  require @is_sound()

  @network.has(id)
    and @network.moves[id].enters == resource
    and @next_moves[@network.moves[id].train] == id + 1
}

// Whether a move has been made at a time that nobody reported.
pub fn Past.is_gap(self, id: MoveId) -> Bool { @has(id) and not @is_reported[id] }

fn Past.add_train(edit self, incidents: Incidents, route: Route) fails BadSituation {
  proved require @has_placed_trains() and @network.routes.get(@next_moves.size) == route
  claim if succeeds {
    @has_placed_trains() and @next_moves.size == old @next_moves.size + 1
  }

  claim @times.size == old @times.size
  claim every id, time in @times {
    if @is_reported[id] { time == (old @times)[id] }
  }

  var next = route.first
  for id in route.first..=route.last {
    invariant route.first <= next <= id
    invariant every made in route.first..next { @times[made] <= @now }
    invariant every coming in next..id { not @is_reported[coming] }
    invariant every other, time in @times {
      if @is_reported[other] or not route.first <= other < next { time == (old @times)[other] }
    }

    if not @is_reported[id] { continue }
    if @times[id] > @now { fail :report_after_now(@network.event(id)) }
    if next > route.first and @times[id] < @times[next - 1] {
      fail :report_out_of_order(@network.event(id))
    }

    @fill_gap(incidents, next, id)
    next = id + 1
  }

  // An opposing train may show that the report of an arrival was lost. A later one is refused.
  if next <= route.last and @opposing_entry(incidents, next) is some(entered) and entered <= @now {
    @times[next] = min(@earliest(incidents, next), entered)
    next += 1
  }

  // A feed needn't say that a train has cleared its last platform.
  if next == route.last and @earliest(incidents, next) <= @now {
    @times[next] = @earliest(incidents, next)
    next += 1
  }

  @next_moves.push(next)
}

// Whether the reports leave no doubt that a move was made by `deadline`.
pub fn Past.is_surely_made_by(self, incidents: Incidents, id: MoveId, deadline: Int) -> Bool {
  if @opposing_entry(incidents, id) is some(entered) and entered <= deadline { return true }

  var latest = deadline
  for later in id + 1..=@network.route(id).last {
    latest += @network.moves[later].min_time
    if @is_reported[later] { return @times[later] <= latest }
  }

  false
}

// If a move takes its train off single track, this is the first time that an opposing train is
// reported entering after it, by which it could have been made.
fn Past.opposing_entry(self, incidents: Incidents, id: MoveId) -> Int? {
  own = id - 1
  if id == @network.route(id).first
      or not @is_reported[own]
      or @network.kind(own) is not :single_track {
    return none
  }

  soonest = incidents.clear_time(id, @times[own] + @network.moves[id].min_time)
  @network.users[@network.resource(own)]
    .filter(other => @is_reported[other] and not @network.can_follow(own, other))
    .map(other => @times[other])
    .filter(time => time > @times[own] and time >= soonest)
    .min()
}

// Estimates the moves from `first` up to a reported one. The train is taken to have run as early as
// it could, so time that it lost for no known reason is lost at the report.
fn Past.fill_gap(edit self, incidents: Incidents, first: MoveId, reported: MoveId) {
  proved require @times.size == @network.moves.size and @network.has(reported)
  proved require @network.route(reported).first <= first <= reported
  proved require @times[reported] <= @now
  proved require first == @network.route(reported).first or @times[first - 1] <= @now
  claim @times.size == old @times.size
  claim every id, time in @times {
    if first <= id < reported { time <= @now } else { time == (old @times)[id] }
  }

  for id in reverse first..reported {
    @times[id] = @times[id + 1] - @network.moves[id + 1].min_time
  }

  for id in first..reported {
    @times[id] = min(@times[id], @earliest(incidents, id))

    // Reports can show a train going faster than its minimum times.
    if id > @network.route(id).first { @times[id] = max(@times[id], @times[id - 1]) }
  }
}

fn Past.earliest(self, incidents: Incidents, id: MoveId) -> Int {
  move = @network.moves[id]
  if id == @network.route(id).first { return incidents.clear_time(id, move.scheduled) }
  incidents.clear_time(id, max(move.scheduled, @times[id - 1] + move.min_time))
}

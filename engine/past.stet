// What has already happened, according to the reports.

import ../situation { BadSituation, Situation }
import ./incidents { Incidents }
import ./network { MoveId, Network, Route }

pub type Past {
  network: read Network,
  pub readonly now: Int,
  // A past move with no report has an estimate, which is used for tracing causes and is never
  // published. A move that's still to come has its scheduled time.
  pub readonly times: List<Int>,
  pub readonly is_reported: List<Bool>,
  // For each train, the first move that it hasn't made.
  pub readonly next_moves: List<MoveId> = [],
}

pub fn Past.new(network: Network, incidents: Incidents, situation: Situation) -> Past
    fails BadSituation {
  var past = Past {
    network,
    now: situation.now,
    times: network.moves.map(move => move.scheduled),
    is_reported: List.filled(network.moves.size, false),
  }

  for report in situation.reports {
    event = report.event
    id = network.find(event.visit, event.side) else fail :unknown_visit(event.visit)
    past.times[id] = report.time
    past.is_reported[id] = true
  }

  for route in network.routes { past.add_train(incidents, route) }
  past
}

pub fn Past.has(self, id: MoveId) -> Bool { id < @next_moves[@network.moves[id].train] }

// Whether a move has been made at a time that nobody reported.
pub fn Past.is_gap(self, id: MoveId) -> Bool { @has(id) and not @is_reported[id] }

fn Past.add_train(edit self, incidents: Incidents, route: Route) fails BadSituation {
  var next = route.first
  for id in route.first..=route.last {
    if not @is_reported[id] { continue }
    if @times[id] > @now { fail :report_after_now(@network.event(id)) }
    if next > route.first and @times[id] < @times[next - 1] {
      fail :report_out_of_order(@network.event(id))
    }

    @fill_gap(incidents, next, id)
    next = id + 1
  }

  // A feed needn't say that a train has cleared its last platform.
  if next == route.last and @earliest(incidents, next) <= @now {
    @times[next] = @earliest(incidents, next)
    next += 1
  }

  @next_moves.push(next)
}

// Estimates the moves from `first` up to a reported one. The train is taken to have run as early as
// it could, so time that it lost for no known reason is lost at the report.
fn Past.fill_gap(edit self, incidents: Incidents, first: MoveId, reported: MoveId) {
  for id in reverse first..reported {
    @times[id] = @times[id + 1] - @network.moves[id + 1].min_time
  }

  for id in first..reported {
    @times[id] = min(@times[id], @earliest(incidents, id))

    // Reports can show a train going faster than its minimum times.
    if id > @network.route(id).first { @times[id] = max(@times[id], @times[id - 1]) }
  }
}

fn Past.earliest(self, incidents: Incidents, id: MoveId) -> Int {
  move = @network.moves[id]
  if id == @network.route(id).first { return incidents.clear_time(id, move.scheduled) }
  incidents.clear_time(id, max(move.scheduled, @times[id - 1] + move.min_time))
}

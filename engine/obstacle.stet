// Finds what a train was kept back from. That's worked out from the final times, so that it's the
// same whether the wait is predicted, under way or reported.

part of explain

// An incident would have held the train up, or its move `waiting` would have waited for another's.
type Obstacle = incident(IncidentId) | train(waiting: MoveId, awaited: MoveId, reason: Reason)

// An obstacle that's a connection is one that the train could be held for.
spec fn is_allowed(found: Obstacle?, network: Network, times: [Int]) -> Bool {
  if found is some(:train(waiting, awaited, reason)) {
    Link { waiting, awaited, reason, previous: none }.is_allowed(network, times)
  } else {
    true
  }
}

// The times that a train would have had from some move on, and what it would have waited for
// longest.
data Run { times: List<Int>, obstacle: Obstacle? = none, longest_wait: Int = 0 }

// If the first of a departure's holdups is by a train that it wasn't late enough to give way to,
// this is what would have held it up in the way of that train, or of one that passed it afterward.
fn Explanation.obstacle(self, id: MoveId, holdups: [Holdup], blame: Blame) -> Obstacle? {
  claim is_allowed(result, @network, @times)

  first = holdups[0]
  if is_arrival(id)
      or not first.is_out_of_turn
      or (blame.total > 0
        and contest.would_give_way(@order, first.behind, blame.total, first.ahead, @times)) {
    return none
  }

  for holdup in holdups {
    if holdup.reason is :lost_turn { continue }
    run = @run_on(id, blame, contest.parting(@network, holdup.behind, holdup.ahead))
    obstacle = run.obstacle else continue
    is_in_the_way = contest.hinders(
      @order,
      holdup.behind,
      holdup.ahead,
      move => run.times.get(move - id) else @times[move],
      move => @times[move],
    )

    if is_in_the_way { return obstacle }
  }

  none
}

// What a punctual train was expected to be stuck behind when it lost a turn, though later changes
// of order have since cleared its way.
fn Explanation.expected_obstacle(self, id: MoveId, holdup: Holdup, blame: Blame) -> Obstacle? {
  claim is_allowed(result, @network, @times)

  head = try @jams.get(holdup.behind)
  if @network.moves[head].train == @network.moves[id].train {
    @run_on(id, blame, head).obstacle
  } else {
    Obstacle.train(id, head, :following)
  }
}

// Sends a train on as soon as it's ready, as far as the move `last`. It waits to enter each
// resource, though not for the later trains that it would then have been ahead of.
fn Explanation.run_on(self, id: MoveId, blame: Blame, last: MoveId) -> Run {
  claim is_allowed(result.obstacle, @network, @times)

  var run = Run { times: [@network.moves[id].scheduled + blame.total] }
  for move in id + 1..=last {
    ready = @network.ready_time(move, run.times[move - id - 1])
    run.times.push(ready)
    run.wait_for_incidents(@incidents, move)
    for holdup in @holdups(move, ready).sorted_by(holdup => holdup.until) {
      if holdup.behind == move
          and holdup.reason is not :lost_turn
          and @network.moves[holdup.ahead].train != @network.moves[id].train
          and @times[holdup.awaited] > @network.moves[holdup.awaited].scheduled
          and (not holdup.is_out_of_turn or @times[holdup.ahead] <= ready) {
        run.wait(holdup.until, :train(move, holdup.awaited, holdup.reason))
        run.wait_for_incidents(@incidents, move)
      }
    }
  }

  run
}

// Puts the latest move off.
fn Run.wait(edit self, until: Int, obstacle: Obstacle) {
  claim @obstacle == old @obstacle or @obstacle == obstacle

  edit time = @times[@times.size - 1]
  if until - time > @longest_wait {
    @longest_wait = until - time
    @obstacle = obstacle
  }

  time = max(time, until)
}

fn Run.wait_for_incidents(edit self, incidents: Incidents, id: MoveId) {
  claim @obstacle == old @obstacle or @obstacle is some(:incident(_))

  while incidents.stoppage_at(id, @times[@times.size - 1]) is some(stoppage) {
    @wait(stoppage.until, :incident(stoppage.incident))
  }
}

// The delay behind an obstacle, with one more link in each chain if it's another train.
fn Explanation.delay_behind(edit self, obstacle: Obstacle, may_wait: Bool) -> Blame? fails NotYet {
  proved require is_allowed(obstacle, @network, @times)

  var basis = Blame.new()
  match obstacle {
    :incident(incident) => basis.add(Share { source: :incident(incident), seconds: 1 })
    :train(waiting, awaited, reason) => {
      if may_wait and @accounts[awaited] is none { fail NotYet { needed: awaited } }
      for share in copy (try @accounts[awaited]).blame.shares {
        basis.add(Share { ..share, link: @links.size })
        @links.push(Link { waiting, awaited, reason, previous: share.link })
      }
    }
  }

  if basis.total > 0 { basis } else { none }
}

// Traces each delay back to its origins, once all the times are known.
//
// A move's delay is built up from its scheduled time. First comes what the train brought with it
// or waited for its carriages, then incidents on the spot, then other trains in the order that they
// got out of its way, and last the trains that it lost its turn to. Each is blamed only for the
// seconds that it adds.

part obstacle

import ../forecast { Reason }
import ./blame { Account, Blame, Share, Source }
import ./contest
import ./incidents { IncidentId, Incidents }
import ./network { MoveId, Network, Transfer, Wait, is_arrival }
import ./order { Order }
import ./past { Past }

// One move waited for another train's. `previous` is the link before this one in its chain.
pub data Link { waiting: MoveId, awaited: MoveId, reason: Reason, previous: Size? }

// One train's move `ahead` came before another's move `behind`, and so the second train had to wait
// until `until`.
data Holdup {
  ahead: MoveId,
  behind: MoveId,
  awaited: MoveId,
  until: Int,
  reason: Reason,
  // Whether the timetable has the two the other way around.
  is_out_of_turn: Bool = false,
}

pub type Explanation {
  pub readonly network: read Network,
  incidents: read Incidents,
  order: read Order,
  pub readonly times: [Int],
  past: read Past,
  jams: read Map<MoveId, MoveId>,
  accounts: List<Account?>,
  pub readonly links: List<Link> = [],
  // Those that are blamed for anything, in the order that they struck.
  pub readonly sources: Set<Source> = Set(),
  // The moves that can't be explained until some other has been, and which are waiting for each.
  postponed: Set<MoveId> = Set(),
  dependents: Map<MoveId, List<MoveId>> = Map(),
}
  claim every id, found in @accounts {
    if found is some(account) {
      @network.moves.get(id)?.scheduled == account.scheduled and @times.get(id) == account.time
    }
  }
  claim every link in @links { link.is_allowed(@network, @times) }

// A link that blames a connection is for one that the train could be held for.
pub spec fn Link.is_allowed(self, network: Network, times: [Int]) -> Bool {
  @reason is not :connection
    or any transfer in network.transfers { is_in_reach(transfer, times, @awaited, @waiting) }
}

// The connection joins these two moves, and its passengers are aboard within the allowed wait.
pub spec fn is_in_reach(transfer: Transfer, times: [Int], arrival: Int, departure: Int) -> Bool {
  policy = transfer.policy
  transfer.arrival == arrival
    and transfer.departure == departure
    and times.get(arrival) is some(time)
    and time + policy.transfer_time <= policy.scheduled + policy.max_wait
}

// Whether a connection allows a departure to be `delay` seconds late for a feeder's arrival.
spec fn allows_delay(
  network: Network,
  times: [Int],
  arrival: Int,
  departure: Int,
  delay: Int,
) -> Bool {
  any transfer in network.transfers {
    is_in_reach(transfer, times, arrival, departure) and delay <= transfer.policy.max_wait
  }
}

spec fn Holdup.is_allowed(self, network: Network, times: [Int], id: Int) -> Bool {
  @reason is not :connection
    or (network.has(id)
      and allows_delay(network, times, @awaited, id, @until - network.moves[id].scheduled))
}

pub fn Explanation.new(
  network: Network,
  incidents: Incidents,
  order: Order,
  times: [Int],
  past: Past,
  jams: Map<MoveId, MoveId>,
) -> Explanation {
  claim identical(result.network, network) and result.times == times

  accounts = List.filled<Account?>(times.size, none)
  var explanation = Explanation { network, incidents, order, times, past, jams, accounts }

  // In this order, whatever a move waited for comes before it. But what a train was kept back from
  // comes later, so that move is postponed, along with those that it delays.
  var ids = List.filled_by(times.size, id => Int(id))
  ids.sort_by_int(id => times[id])
  for id in ids { explanation.explain_from(id, may_wait: true) }

  // If any are left, a train's wait has delayed its own obstacle. It's explained without that.
  // That takes another round if a train is reported before the one that forms it finishes.
  while not explanation.postponed.is_empty() {
    for id in ids {
      if explanation.postponed.has(id) { explanation.explain_from(id, may_wait: false) }
    }
  }

  explanation
}

pub fn Explanation.account(self, id: MoveId) -> read Account {
  @accounts[id] else panic("a move is explained before it's asked about")
}

// A move can't be explained until this one has been.
data NotYet { needed: MoveId }

// Explains a move, and then those that were waiting for it.
fn Explanation.explain_from(edit self, first: MoveId, may_wait: Bool) {
  var next: MoveId? = first, ready = List<MoveId>()
  while next is some(id) {
    if @accounts[id] is none and @try_to_explain(id, may_wait or id != first) {
      @postponed.swap_remove(id)
      if @dependents.swap_remove(id) is some(waiting) { ready.extend(waiting) }
    }

    next = ready.pop()
  }
}

// Returns false if the move is postponed.
fn Explanation.try_to_explain(edit self, id: MoveId, may_wait: Bool) -> Bool {
  link_count = @links.size
  @explain(id, may_wait) catch problem {
    @links.truncate(link_count)
    @postponed.add(id)
    @dependents.get_or_insert(problem.needed, []).push(id)
    return false
  }

  true
}

fn Explanation.explain(edit self, id: MoveId, may_wait: Bool) fails NotYet {
  if id > @network.route(id).first and @postponed.has(id - 1) { fail NotYet { needed: id - 1 } }

  scheduled = @network.moves[id].scheduled
  var blame = Blame.new()
  if @times[id] > scheduled {
    if @turnaround(id) is some(holdup) {
      if @accounts[holdup.awaited] is none { fail NotYet { needed: holdup.awaited } }
      @blame_holdup(id, holdup, none, may_wait, edit blame)
    } else {
      blame = @carried(id)
    }

    @blame_incidents(id, edit blame)
    holdups = @holdups(id, scheduled + blame.total)
    for index, holdup in holdups {
      if @unblamed(id, holdup.until, blame) <= 0 { continue }

      obstacle = @obstacle(id, holdups[index..], blame)
      if obstacle is none and @was_stopped_anyway(id, holdups[index..], blame) {
        @blame_until(id, @past.now, @fallback(id), edit blame)
      } else if obstacle is none and @was_passed_early(id, holdups[index..], blame) {
        @blame_until(id, holdup.until, :unexplained(id), edit blame)
      }

      @blame_holdup(id, holdup, obstacle, may_wait, edit blame)
      @blame_incidents(id, edit blame)
    }

    @blame_until(id, @times[id], @fallback(id), edit blame)
  }

  account = Account.new(scheduled, @times[id], blame)
  for share in account.blame.shares { @sources.add(share.source) }
  @accounts[id] = account
}

// What's blamed for time that only the reports show. A fault on the spot is taken to have lasted
// longer than was expected.
fn Explanation.fallback(self, id: MoveId) -> Source {
  if @incidents.longest_hold(id) is some(incident) { :incident(incident) } else { :unexplained(id) }
}

// Whether a train had no need to wait for any of the others that were still to pass it, given the
// delay that's known so far. It was then standing for a reason of its own, which an earlier
// incident mustn't be blamed for.
fn Explanation.was_stopped_anyway(self, id: MoveId, holdups: [Holdup], blame: Blame) -> Bool {
  holdups[0].is_out_of_turn and not @would_hinder(id, holdups, blame, move => @times[move])
}

// Whether a train's delay so far wouldn't have lost it its turn, if the others hadn't been early.
fn Explanation.was_passed_early(self, id: MoveId, holdups: [Holdup], blame: Blame) -> Bool {
  holdups[0].reason is :lost_turn and not @would_hinder(id, holdups, blame, move => {
    max(@times[move], @network.moves[move].scheduled)
  })
}

// Whether a train would have held up any of these others by going first, if it had run as it did up
// to a move and with just the delay in `blame` from then on. To let one of them by, it has to wait
// for those before it too. `time_of` gives their times.
fn Explanation.would_hinder(
  self,
  id: MoveId,
  holdups: [Holdup],
  blame: Blame,
  time_of: fn(MoveId) -> Int,
) -> Bool {
  holdups.any(
    holdup => contest.hinders(
      @order,
      holdup.behind,
      holdup.ahead,
      move => if move < id { @times[move] } else { @network.moves[move].scheduled + blame.total },
      time_of,
    )
  )
}

// Blames the time up to `until` on `source`, apart from any for which the train's way was closed.
fn Explanation.blame_until(self, id: MoveId, until: Int, source: Source, edit blame: Blame) {
  claim if @is_within_delay(id, old blame) { @is_within_delay(id, blame) }

  while @unblamed(id, until, blame) > 0 {
    closes = @incidents.next_closure(id, @network.moves[id].scheduled + blame.total) else until
    blame.add(Share { source, seconds: @unblamed(id, min(closes, until), blame) })
    @blame_incidents(id, edit blame)
  }
}

// No more is blamed than the move's delay.
spec fn Explanation.is_within_delay(self, id: Int, blame: Blame) -> Bool {
  @network.has(id) and id < @times.size and blame.total <= @times[id] - @network.moves[id].scheduled
}

// How much of a move's delay up to `until` is left once `blame` is counted.
fn Explanation.unblamed(self, id: MoveId, until: Int, blame: Blame) -> Int {
  min(until, @times[id]) - @network.moves[id].scheduled - blame.total
}

// What's left of the train's earlier delay after it has used its slack.
fn Explanation.carried(self, id: MoveId) -> Blame {
  claim result.total == 0 or @is_within_delay(id, result)

  if id == @network.route(id).first { return Blame.new() }

  seconds = @unblamed(id, @times[id - 1] + @network.moves[id].min_time, Blame.new())
  if seconds > 0 { @account(id - 1).blame.scaled(seconds) } else { Blame.new() }
}

// A move's wait for its carriages, unless the train's earlier delay lasts longer.
fn Explanation.turnaround(self, id: MoveId) -> Holdup? {
  wait = try @past.carriage_wait(id)
  until = @times[wait.after] + wait.gap
  if id > @network.route(id).first and until < @times[id - 1] + @network.moves[id].min_time {
    return none
  }

  Holdup { ahead: wait.after, behind: id, awaited: wait.after, until, reason: :turnaround }
}

fn Explanation.blame_incidents(self, id: MoveId, edit blame: Blame) {
  claim if @is_within_delay(id, old blame) { @is_within_delay(id, blame) }

  while @incidents.stoppage_at(id, @network.moves[id].scheduled + blame.total) is some(stoppage) {
    seconds = @unblamed(id, stoppage.until, blame)
    if seconds <= 0 { return }
    blame.add(Share { source: :incident(stoppage.incident), seconds })
  }
}

// Passes on a part of the delay behind a holdup, with one more link in each chain.
fn Explanation.blame_holdup(
  edit self,
  id: MoveId,
  holdup: Holdup,
  obstacle: Obstacle?,
  may_wait: Bool,
  edit blame: Blame,
) fails NotYet {
  proved require holdup.is_allowed(@network, @times, id) and is_allowed(obstacle, @network, @times)
  claim if @is_within_delay(id, old blame) { @is_within_delay(id, blame) }

  // Every second that's put down to a connection falls within its allowed wait.
  claim if holdup.reason is :connection and blame.total != old blame.total {
    allows_delay(@network, @times, holdup.awaited, id, blame.total)
  }

  seconds = @unblamed(id, holdup.until, blame)
  if seconds <= 0 { return }

  basis = @basis(id, holdup, obstacle, may_wait, blame) else return
  parts = basis.scaled(seconds)
  for index, share in parts.shares {
    invariant blame.total == old blame.total + parts.shares[..index].sum(part => part.seconds)

    if blame.add(Share { ..share, link: @links.size }) {
      link = Link {
        waiting: id,
        awaited: holdup.awaited,
        reason: holdup.reason,
        previous: share.link,
      }

      @links.push(link)
    }
  }
}

// The delay that a holdup is blamed on. A train that lost its turn has its obstacle to blame, or
// else its own lateness, even if it's to make that up first. Lateness that's over lost it nothing,
// unless it came onto its present track behind the other train. It's none if there's no delay to
// blame.
fn Explanation.basis(
  edit self,
  id: MoveId,
  holdup: Holdup,
  obstacle: Obstacle?,
  may_wait: Bool,
  blame: Blame,
) -> Blame? fails NotYet {
  proved require is_allowed(obstacle, @network, @times)

  if holdup.reason is not :lost_turn {
    if may_wait and @postponed.has(holdup.awaited) { fail NotYet { needed: holdup.awaited } }
    awaited = try @accounts[holdup.awaited]
    return if awaited.blame.total > 0 { awaited.blame } else { none }
  }

  if obstacle is some(found) and @delay_behind(found, may_wait) is some(basis) { return basis }
  if blame.total > 0 { return blame }
  for earlier in reverse min(@past.next_moves[@network.moves[id].train], holdup.behind)..id {
    if @account(earlier).blame.total > 0 { return @account(earlier).blame }
  }

  @delay_behind(try @expected_obstacle(id, holdup, blame), may_wait)
}

// The other trains that were still in a move's way at `ready`, in the order that they're blamed.
fn Explanation.holdups(self, id: MoveId, ready: Int) -> List<Holdup> {
  claim every holdup in result { holdup.is_allowed(@network, @times, id) }

  var holdups = List<Holdup>()
  if id > @network.route(id).first {
    for ahead in @recent_users(id - 1, ready) {
      holdups.append(@holdups_by(ahead, id - 1, @network.exit_wait(ahead, id - 1)))
    }
  }

  if id < @network.route(id).last {
    for ahead in @recent_users(id, ready) {
      holdups.append(@holdups_by(ahead, id, @network.entry_wait(ahead, id)))
    }
  }

  for transfer in @network.transfers_into(id) {
    until = @hold_until(transfer) else continue

    // A real train leaves once the passengers are aboard, which may take less than the transfer
    // time.
    left_after_feeder = @past.is_reported[id] and @times[transfer.arrival] < @times[id]
    if until <= @times[id] or left_after_feeder {
      holdups.push(Holdup {
        ahead: transfer.arrival,
        behind: id,
        awaited: transfer.arrival,
        until,
        reason: :connection,
      })
    }
  }

  holdups.sort_by(holdup => (holdup.is_out_of_turn, holdup.until))
  holdups
}

// When a connection's passengers are aboard, if the onward train could be held for them. One that
// has left may have been, whatever was closed.
pub fn Explanation.hold_until(self, transfer: Transfer) -> Int? {
  claim if result is some(until) {
    is_in_reach(transfer, @times, transfer.arrival, transfer.departure)
      and until == @times[transfer.arrival] + transfer.policy.transfer_time
  }

  arrived = @times[transfer.arrival]
  if @past.has(transfer.departure) {
    transfer.policy.hold_until(arrived)
  } else {
    @incidents.hold_until(transfer, arrived)
  }
}

// The moves that entered the same resource before this one, and weren't clear of it by `ready`.
fn Explanation.recent_users(self, id: MoveId, ready: Int) -> [MoveId] {
  resource = @network.resource(id)
  earlier = @order.queues[resource][..@order.slots[id]]
  margin = @network.tracks.resources[resource].margin
  last_clear = earlier.find_last_where(ahead => @times[ahead + 1] + margin <= ready)
  if last_clear is some(slot) { earlier[slot + 1..] } else { earlier }
}

// A train that went ahead out of turn is only blamed for its own lateness. The wait that would be
// left if it were on time is a lost turn.
fn Explanation.holdups_by(self, ahead: MoveId, behind: MoveId, wait: Wait) -> List<Holdup> {
  reason: Reason = if @network.kind(behind) is :platform {
    :platform
  } else if @network.can_follow(ahead, behind) {
    :following
  } else {
    :single_track
  }

  is_out_of_turn = @network.moves[ahead].scheduled > @network.moves[behind].scheduled
  until = @times[wait.after] + wait.gap
  holdup = Holdup { ahead, behind, awaited: wait.after, until, reason, is_out_of_turn }
  if not is_out_of_turn { return [holdup] }

  if_on_time = min(until, @network.moves[wait.after].scheduled + wait.gap)
  [Holdup { ..holdup, until: if_on_time, reason: :lost_turn }, holdup]
}

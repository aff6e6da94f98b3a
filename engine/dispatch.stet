// Chooses who goes first, just before each move is booked.

import ./blockage { Blockage }
import ./carriages { Carriages }
import ./contest { Findings, Proposal }
import ./draft { Draft }
import ./foresight
import ./layout
import ./network { MoveId, Network }
import ./order { Span }
import ./projection { Projection }
import ./standstill { Standstill, Stop }

pub type Dispatcher {
  network: read Network,
  carriages: read Carriages,
  pub readonly draft: Draft,
  // A move gives way to each rival at most once, so two trains can't hand a turn back and forth
  // forever.
  concessions: Set<(MoveId, MoveId)> = Set(),
  // For each resource, the moves that untangling the reports has put behind later ones, without
  // weighing anything.
  passed: List<List<MoveId>>,
  // For each punctual move that has been put back, the move at the head of the jam that it was for.
  pub readonly jams: Map<MoveId, MoveId> = Map(),
}
  claim identical(@draft.order.network, @network)

pub fn Dispatcher.new(network: Network, carriages: Carriages, take draft: Draft) -> Dispatcher {
  proved require identical(draft.order.network, network)
  claim identical(result.draft, draft)

  Dispatcher { network, carriages, passed: draft.order.passed_moves(), draft }
}

pub fn Dispatcher.run(edit self) {
  claim @draft.is_finished()

  ids = layout.by_schedule(@network.moves)
  var cleared = Set<MoveId>()
  for index, id in ids {
    invariant every done in ids[..index] { @draft.order.has_booked(done) }

    @settle(id, edit cleared)
  }
}

// Books a move, after whatever it waits for. `cleared` is for `foresight.head_of_chain`.
fn Dispatcher.settle(edit self, goal: MoveId, edit cleared: Set<MoveId>) {
  claim @draft.order.has_booked(goal)
  claim every id in 0..@draft.times.size {
    if (old @draft.order).has_booked(id) { @draft.order.has_booked(id) }
  }

  var pending: List<MoveId> = [goal]
  while pending.last() is some(id) {
    invariant pending.first() == goal or @draft.order.has_booked(goal)
    invariant every other in 0..@draft.times.size {
      if (old @draft.order).has_booked(other) { @draft.order.has_booked(other) }
    }

    if @draft.order.is_booked(id) {
      _ = pending.pop()
    } else if @prerequisite(id) is some(earlier) {
      if pending.size > 2 * @draft.times.size { panic("no move waits for itself") }
      pending.push(earlier)
    } else {
      @draft.postpone_until_ready(id)
      ahead = foresight.likely_blockages(@draft.outlook(), id)
      if @keeps_train_back(blockage.behind(@draft.outlook(), id))
          or @gives_way(id)
          or @brings_passed_train_up(id)
          or @lets_past_jam(id)
          or @lets_past_tangle(id)
          or @keeps_train_back(
            ahead.filter_map(likely => blockage.find(@draft.outlook(), likely.move))
          ) {
        pending.truncate(1)
      } else if @to_settle_first(id, ahead, pending, edit cleared) is some(first) {
        pending.push(first)
      } else {
        @draft.book(id)
      }
    }
  }
}

// A move whose time has to be known before this one's is. Nothing is lost by looking at a feeder,
// since a train whose feeder turns out too late is booked as if it had never waited.
fn Dispatcher.prerequisite(self, id: MoveId) -> MoveId? {
  if @draft.blocker(id) is some(blocker) { return blocker }

  // Reports may have left a feeder stuck behind the train that would wait for it.
  train = @network.moves[id].train
  @draft.order
    .feeders(id, arrival => @draft.times[arrival])
    .first_where(arrival => @draft.order.can_precede(arrival, train, @draft.times))
}

// A move further down the line that decides whether this one is kept back from the blockages
// `ahead`, or behind another train that is.
fn Dispatcher.to_settle_first(
  self,
  id: MoveId,
  ahead: [Blockage],
  pending: [MoveId],
  edit cleared: Set<MoveId>,
) -> MoveId? {
  var moves = foresight.deciding_moves(@draft.outlook(), ahead)
  if foresight.head_of_chain(@draft.outlook(), id, edit cleared) is some(head) { moves.push(head) }

  // It mustn't need a pending move. One that has a blocker needs the next, so that isn't checked.
  moves.first_where(move => pending.all(other => {
    @draft.order.is_booked(other)
      or @draft.order.blocker(other) is not none
      or @draft.order.can_precede(move, @network.moves[other].train, @draft.times)
  }))
}

// Keeps a train back from one of these blockages, if that pays. Returns whether the order changed.
// It's asked before the train that's in the way is booked, so that the rival can pass that too, and
// again at the blocked train's last chance to wait.
fn Dispatcher.keeps_train_back(edit self, blockages: [Blockage]) -> Bool {
  claim @draft.keeps_bookings_of(old @draft)
  claim result or @draft.order.slots == old @draft.order.slots

  for found in blockages {
    // Once it doesn't pay for one rival, it can only pay for a later one whose seconds count for
    // more.
    var refused = 0
    while found.first_pass(@draft.outlook(), each => {
      @network.route(each.rival).priority > refused
        and not @concessions.has((each.held, each.passing))
    }) is some(pass) {
      var idle = Standstill.keeping_back(@carriages, pass.stop())
      pass.add_others(@draft.outlook(), edit idle)
      proposal = Proposal { idle, rival: pass.passing, purpose: :keep_back(pass) }
      if @decide(proposal) is :adopted { return true }
      refused = @network.route(pass.rival).priority
    }
  }

  false
}

// Lets one rival go ahead of a move, if that pays, or else asks a straggler that spoiled the trial
// to give way. Returns whether the order changed.
fn Dispatcher.gives_way(edit self, id: MoveId) -> Bool {
  proved require not @draft.order.has_booked(id)
  claim @draft.keeps_bookings_of(old @draft)
  claim result or @draft.order.slots == old @draft.order.slots

  match @offer_turn(id) {
    :adopted => true
    :untried => false
    :rejected(projected) =>
      @worst_straggler(id, projected) is some(straggler) and @offer_turn(straggler) is :adopted
  }
}

// Offers a move's turn to the first rival that seems to have the better claim to it. Rivals' times
// are only estimates, so a rival may hand the turn back when its own comes.
fn Dispatcher.offer_turn(edit self, id: MoveId) -> Decision {
  proved require not @draft.order.has_booked(id)
  claim @draft.keeps_bookings_of(old @draft)
  claim result is :adopted or @draft.order.slots == old @draft.order.slots

  move = @network.moves[id]
  resource = move.enters else return :untried
  for slot in @draft.order.slots[id] + 1..@draft.order.queues[resource].size {
    rival = @draft.order.queues[resource][slot]
    if @carriages.working(rival) == @carriages.working(id) { continue }

    // Anyone further back would have to pass this rival too, which is for `lets_past_jam`.
    if contest.is_stuck_behind(@network, id, rival) { break }

    if @draft.order.ahead_of(id) is some(ahead) and @draft.order.is_booked(ahead) {
      @draft.keep_behind(ahead, rival)
    }

    match contest.judge(@draft.outlook(), id, rival) {
      :no_contest => break
      :go_first => if @owes_turn(id, rival)
          and not @concessions.has((id, rival))
          and @decide(Proposal { idle: Standstill.new(@carriages, @draft.times, id), rival })
            is :adopted {
        return :adopted
      }
      :give_way => if not @concessions.has((id, rival)) {
        return @decide(Proposal { idle: Standstill.new(@carriages, @draft.times, id), rival })
      }
    }
  }

  :untried
}

// Lets a train that's ready sooner go ahead of a late move and of the trains that are stuck behind
// it, if that pays. Returns whether the order changed.
fn Dispatcher.lets_past_jam(edit self, id: MoveId) -> Bool {
  proved require not @draft.order.has_booked(id)
  claim @draft.keeps_bookings_of(old @draft)
  claim result or @draft.order.slots == old @draft.order.slots

  move = @network.moves[id]
  resource = move.enters else return false
  if @draft.delay(id) == 0 { return false }

  // Where one train can't get by, those that come up behind it needn't be tried, unless it's so
  // late that they could pass it on the way.
  var blocked = List<MoveId>()
  for slot in @draft.order.slots[id] + 1..@draft.order.queues[resource].size {
    rival = @draft.order.queues[resource][slot]
    if @network.moves[rival].scheduled >= @draft.times[id] { break }
    approach = contest.approach(@network, rival)
    if @carriages.working(rival) == @carriages.working(id)
        or blocked.any(
          other => @draft.order.follows(approach, other) and not @is_straggler(other, approach)
        ) {
      continue
    }

    if contest.is_stuck_behind(@network, id, rival) {
      blocked.push(approach)
    } else if @draft.times[rival] < @draft.times[id]
        and not @concessions.has((id, rival))
        and contest.judge(@draft.outlook(), id, rival) is :give_way {
      var idle = Standstill.new(@carriages, @draft.times, id)
      idle.add_jam(@draft.order, @draft.times, rival)
      if @decide(Proposal { idle, rival }) is :adopted { return true }
      blocked.push(approach)
    }
  }

  false
}

// Untangling may have left trains queued behind a move that go on by the track that it leaves.
// This lets a punctual train go ahead of them all, if that pays. Returns whether the order changed.
fn Dispatcher.lets_past_tangle(edit self, id: MoveId) -> Bool {
  proved require not @draft.order.has_booked(id)
  claim @draft.keeps_bookings_of(old @draft)
  claim result or @draft.order.slots == old @draft.order.slots

  resource = @network.moves[id].enters else return false
  if id == @network.route(id).first { return false }

  var stuck = List<MoveId>()
  for slot in @draft.order.slots[id] + 1..@draft.order.queues[resource].size {
    other = @draft.order.queues[resource][slot]
    if @network.moves[other].scheduled >= @draft.times[id] { break }

    if @network.moves[other + 1].enters == @network.moves[id - 1].enters {
      if not @passed[resource].has(other) { break }
      stuck.push(other)
    } else if not stuck.is_empty()
        and @draft.delay(other) + @draft.delay(other + 1) == 0
        and not @concessions.has((id, other)) {
      var idle = Standstill.new(@carriages, @draft.times, id)
      for move in stuck {
        idle.add(Stop { move, blocked: move, until: @draft.times[id] })
      }

      return @decide(Proposal { idle, rival: other }) is :adopted
    }
  }

  false
}

type Decision =
  | adopted
  // There was no change to try.
  | untried
  // A change was tried, and its first trial gave these times.
  | rejected(Projection)

// Adopts a proposal if it can be carried out and passes its trials.
fn Dispatcher.decide(edit self, proposal: Proposal) -> Decision {
  claim @draft.keeps_bookings_of(old @draft)
  claim result is :adopted or @draft.order.slots == old @draft.order.slots

  idle = proposal.idle
  way = @draft.order.way_past(idle, proposal.rival, @draft.times) else return :untried

  // Allowing for turnarounds can take long, and only adds to the cost, so the first trial doesn't.
  has_later_trips = idle.has_later_trips()
  first = proposal.try_out(
    edit @draft,
    way,
    move => not (has_later_trips and idle.has_on_later_trip(move)),
  )
  if not @approves(proposal, first) { return :rejected(first.projected) }

  change = @draft.allowing_for_turnarounds(idle, way) else return :rejected(first.projected)
  if has_later_trips or change != way {
    second = proposal.try_out(edit @draft, change, _ => true)
    if not @approves(proposal, second) { return :rejected(first.projected) }
  }

  @adopt(proposal, change)
  :adopted
}

fn Dispatcher.approves(self, proposal: Proposal, findings: Findings) -> Bool {
  findings.is_worthwhile or (findings.ends_wait and @owes_turn(proposal.idle.held, proposal.rival))
}

fn Dispatcher.adopt(edit self, proposal: Proposal, change: [Span]) {
  proved require @draft.order.can_apply(change)
  claim @draft.keeps_bookings_of(old @draft)

  Proposal { idle, rival, .. } = proposal
  @draft.reorder(change)
  @concessions.add((idle.held, rival))
  for span in change {
    for move in span.moves {
      if idle.has_on_stopped_trip(move) and @draft.delay(move) == 0 {
        @jams[move] = idle.stops[@carriages.working(idle.held)].blocked
      }
    }
  }
}

// Whether a move hands a rival its turn back whatever that costs, since the rival's wait would have
// no cause.
fn Dispatcher.owes_turn(self, id: MoveId, rival: MoveId) -> Bool {
  @has_passed_punctual_train(id, rival) or @keeps_outside_for_nothing(id, rival)
}

// Whether untangling the reports put a move ahead of a rival that's still on time.
fn Dispatcher.has_passed_punctual_train(self, id: MoveId, rival: MoveId) -> Bool {
  @draft.delay(rival) == 0
    and @draft.times[rival] < @network.moves[id].scheduled
    and @passed[@network.resource(id)].has(rival)
}

// Whether a move is now so late that a rival which gave it a platform wouldn't be in its way.
fn Dispatcher.keeps_outside_for_nothing(self, id: MoveId, rival: MoveId) -> Bool {
  @draft.order.next_moves[@network.moves[rival].train] == rival
    and not contest.may_wait_for(@draft.outlook(), rival, id)
}

// A trial may have had everyone waiting for a train that just hasn't been asked to give way yet.
// This is the most delayed such move, apart from those of `id`'s own working.
fn Dispatcher.worst_straggler(self, id: MoveId, projected: Projection) -> MoveId? {
  projected.moves
    .filter_map(move => @straggler_ahead_of(move))
    .filter(move => @carriages.working(move) != @carriages.working(id) and not @is_far_off(move))
    .max_by(move => @draft.delay(move))
}

// The move just ahead of this one, if it's a straggler that might give way.
fn Dispatcher.straggler_ahead_of(self, id: MoveId) -> MoveId? {
  ahead = try @draft.order.ahead_of(id)
  if not @is_straggler(ahead, id) or contest.is_stuck_behind(@network, ahead, id) {
    none
  } else {
    ahead
  }
}

// Whether the train that forms a move's own has yet to be given any time. It's then too soon to
// ask that move to give way.
fn Dispatcher.is_far_off(self, id: MoveId) -> Bool {
  turnaround = @draft.past.turnarounds[@network.moves[id].train] else return false
  not @draft.order.is_booked(@network.routes[turnaround.first].first)
}

// Whether a move that isn't booked would more than double the delay of one behind it.
fn Dispatcher.is_straggler(self, ahead: MoveId, id: MoveId) -> Bool {
  not @draft.order.is_booked(ahead) and @draft.times[ahead] - @draft.times[id] > @draft.delay(id)
}

// A move can't hand a passed train its turn back until those between them have given way, so this
// asks them before the move is booked. Returns whether the order changed.
fn Dispatcher.brings_passed_train_up(edit self, id: MoveId) -> Bool {
  proved require not @draft.order.has_booked(id)
  claim @draft.keeps_bookings_of(old @draft)
  claim result or @draft.order.slots == old @draft.order.slots

  move = @network.moves[id]
  resource = move.enters else return false
  owed = @passed[resource].first_where(other => {
    @draft.order.slots[other] > @draft.order.slots[id] + 1
      and @network.moves[other].scheduled < move.scheduled
      and not contest.is_stuck_behind(@network, id, other)
      and contest.judge(@draft.outlook(), id, other) is :give_way
  }) else return false

  @offer_turn(@draft.order.queues[resource][@draft.order.slots[owed] - 1]) is :adopted
}

// Books every move, and chooses who goes first just before each one.
//
// reordering.stet proposes changes of order, and deciding.stet adopts those that pass a trial. The
// times are left to draft.stet.

part deciding, reordering

import ./blockage { Blockage }
import ./carriages { Carriages }
import ./contest { Findings, Proposal }
import ./draft { Draft }
import ./foresight
import ./layout
import ./network { MoveId, Network }
import ./order { Span }
import ./projection { Projection }
import ./standstill { Standstill, Stop }

pub type Dispatcher {
  network: read Network,
  carriages: read Carriages,
  pub readonly draft: Draft,
  // A move gives way to each rival at most once, so two trains can't hand a turn back and forth
  // forever.
  concessions: Set<(MoveId, MoveId)> = Set(),
  // For each resource, the moves that untangling the reports has put behind later ones, without
  // weighing anything.
  passed: List<List<MoveId>>,
  // For each punctual move that has been put back, the move at the head of the jam that it was for.
  pub readonly jams: Map<MoveId, MoveId> = Map(),
}
  claim identical(@draft.order.network, @network)

pub fn Dispatcher.new(network: Network, carriages: Carriages, take draft: Draft) -> Dispatcher {
  proved require identical(draft.order.network, network)
  claim identical(result.draft, draft)

  Dispatcher { network, carriages, passed: draft.order.passed_moves(), draft }
}

pub fn Dispatcher.run(edit self) {
  claim @draft.is_finished()

  ids = layout.by_schedule(@network.moves)
  var cleared = Set<MoveId>()
  for index, id in ids {
    invariant every done in ids[..index] { @draft.order.has_booked(done) }

    @settle(id, edit cleared)
  }
}

// Books a move, after whatever it waits for. `cleared` is for `foresight.head_of_chain`.
fn Dispatcher.settle(edit self, goal: MoveId, edit cleared: Set<MoveId>) {
  claim @draft.order.has_booked(goal)
  claim every id in 0..@draft.times.size {
    if (old @draft.order).has_booked(id) { @draft.order.has_booked(id) }
  }

  var pending: List<MoveId> = [goal]
  while pending.last() is some(id) {
    invariant pending.first() == goal or @draft.order.has_booked(goal)
    invariant every other in 0..@draft.times.size {
      if (old @draft.order).has_booked(other) { @draft.order.has_booked(other) }
    }

    if @draft.order.is_booked(id) {
      _ = pending.pop()
    } else if @prerequisite(id) is some(earlier) {
      if pending.size > 2 * @draft.times.size { panic("no move waits for itself") }
      pending.push(earlier)
    } else {
      @draft.postpone_until_ready(id)
      ahead = foresight.likely_blockages(@draft.outlook(), id)
      if @try_reordering(id, ahead) {
        // The goal may now wait for other moves than these.
        pending.truncate(1)
      } else if @to_settle_first(id, ahead, pending, edit cleared) is some(first) {
        pending.push(first)
      } else {
        @draft.book(id)
      }
    }
  }
}

// A move whose time has to be known before this one's is. Nothing is lost by looking at a feeder,
// since a train whose feeder turns out too late is booked as if it had never waited.
fn Dispatcher.prerequisite(self, id: MoveId) -> MoveId? {
  if @draft.blocker(id) is some(blocker) { return blocker }

  // Reports may have left a feeder stuck behind the train that would wait for it.
  train = @network.moves[id].train
  @draft.order
    .feeders(id, arrival => @draft.times[arrival])
    .first_where(arrival => @draft.order.can_precede(arrival, train, @draft.times))
}

// A move further down the line that decides whether this one is kept back from the blockages
// `ahead`, or behind another train that is.
fn Dispatcher.to_settle_first(
  self,
  id: MoveId,
  ahead: [Blockage],
  pending: [MoveId],
  edit cleared: Set<MoveId>,
) -> MoveId? {
  var moves = foresight.deciding_moves(@draft.outlook(), ahead)
  if foresight.head_of_chain(@draft.outlook(), id, edit cleared) is some(head) { moves.push(head) }

  // It mustn't need a pending move. One that has a blocker needs the next, so that isn't checked.
  moves.first_where(move => pending.all(other => {
    @draft.order.is_booked(other)
      or @draft.order.blocker(other) is not none
      or @draft.order.can_precede(move, @network.moves[other].train, @draft.times)
  }))
}

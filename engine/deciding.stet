// Decides whether a proposed change of order is made.

part of dispatch

type Decision =
  | adopted
  // Nothing is changed, and there's no trial to look into.
  | dropped
  // A change was tried, and its first trial gave these times.
  | rejected(Projection)

// Adopts a proposal if it can be carried out and passes its trials.
fn Dispatcher.decide(edit self, proposal: Proposal) -> Decision {
  claim @draft.keeps_bookings_of(old @draft)
  claim result is :adopted or @draft.order.slots == old @draft.order.slots

  idle = proposal.idle
  way = @draft.order.way_past(idle, proposal.rival, @draft.times) else return :dropped

  // Allowing for turnarounds can take long, and only adds to the cost, so the first trial doesn't.
  first = if idle.has_later_trips() {
    proposal.try_out(edit @draft, way, move => not idle.has_on_later_trip(move))
  } else {
    proposal.try_out(edit @draft, way, _ => true)
  }

  if not @approves(proposal, first) { return :rejected(first.projected) }

  change = @draft.allowing_for_turnarounds(idle, way) else return :rejected(first.projected)
  if idle.has_later_trips() or change != way {
    second = proposal.try_out(edit @draft, change, _ => true)
    if not @approves(proposal, second) { return :rejected(first.projected) }
  }

  @adopt(proposal, change)
  :adopted
}

fn Dispatcher.approves(self, proposal: Proposal, findings: Findings) -> Bool {
  findings.is_worthwhile or (findings.ends_wait and @owes_turn(proposal.idle.held, proposal.rival))
}

fn Dispatcher.adopt(edit self, proposal: Proposal, change: [Span]) {
  proved require @draft.order.can_apply(change)
  claim @draft.keeps_bookings_of(old @draft)

  Proposal { idle, rival, .. } = proposal
  @draft.reorder(change)
  @concessions.add((idle.held, rival))
  for span in change {
    for move in span.moves {
      if idle.has_on_stopped_trip(move) and @draft.delay(move) == 0 {
        @jams[move] = idle.stops[@carriages.working(idle.held)].blocked
      }
    }
  }
}

// Whether a move hands a rival its turn back whatever that costs, since the rival's wait would have
// no cause.
fn Dispatcher.owes_turn(self, id: MoveId, rival: MoveId) -> Bool {
  @has_passed_punctual_train(id, rival) or @keeps_outside_for_nothing(id, rival)
}

// Whether untangling the reports put a move ahead of a rival that's still on time.
fn Dispatcher.has_passed_punctual_train(self, id: MoveId, rival: MoveId) -> Bool {
  @draft.delay(rival) == 0
    and @draft.times[rival] < @network.moves[id].scheduled
    and @passed[@network.resource(id)].has(rival)
}

// Whether a move is now so late that a rival which gave it a platform wouldn't be in its way.
fn Dispatcher.keeps_outside_for_nothing(self, id: MoveId, rival: MoveId) -> Bool {
  @draft.order.next_moves[@network.moves[rival].train] == rival
    and not contest.may_wait_for(@draft.outlook(), rival, id)
}

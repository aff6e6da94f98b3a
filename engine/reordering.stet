// The changes of order that are proposed before a move is booked. Each `try_` function makes at
// most one, and returns whether it did.

part of dispatch

// `ahead` has the blockages that the move's own train is likely to meet.
//
// One change puts the grounds for any other out of date, so the first that's adopted wins, and the
// order here affects the forecast. It runs down the line: behind the move, at it, and ahead of it.
fn Dispatcher.try_reordering(edit self, id: MoveId, ahead: [Blockage]) -> Bool {
  proved require not @draft.order.has_booked(id)
  claim @draft.keeps_bookings_of(old @draft)
  claim result or @draft.order.slots == old @draft.order.slots

  // A rival can't pass this train while it's queued behind others that this one blocks.
  if @try_keeping_back(blockage.behind(@draft.outlook(), id)) { return true }

  // These put back one train. The second only clears the way for another try at the first.
  if @try_giving_way(id) or @try_bringing_up_passed_train(id) { return true }

  // These put back several, so they're for a rival that can't get by with less.
  if @try_passing_jam(id) or @try_passing_tangle(id) { return true }

  // The train has kept its turn here, so it's now worth asking what it would run into.
  @try_keeping_back(ahead.filter_map(likely => blockage.find(@draft.outlook(), likely.move)))
}

// Keeps a train back from one of these blockages, if that pays. It's asked before the train that's
// in the way is booked, so that the rival can pass that too, and again at the blocked train's last
// chance to wait.
fn Dispatcher.try_keeping_back(edit self, blockages: [Blockage]) -> Bool {
  claim @draft.keeps_bookings_of(old @draft)
  claim result or @draft.order.slots == old @draft.order.slots

  for found in blockages {
    // Once it doesn't pay for one rival, it can only pay for a later one whose seconds count for
    // more.
    var refused = 0
    while found.first_pass(@draft.outlook(), each => {
      @network.route(each.rival).priority > refused
        and not @concessions.has((each.held, each.passing))
    }) is some(pass) {
      var idle = Standstill.keeping_back(@carriages, pass.stop())
      pass.add_others(@draft.outlook(), edit idle)
      proposal = Proposal { idle, rival: pass.passing, purpose: :keep_back(pass) }
      if @decide(proposal) is :adopted { return true }
      refused = @network.route(pass.rival).priority
    }
  }

  false
}

// Lets one rival go ahead of a move, if that pays, or else asks a straggler that spoiled the trial
// to give way.
fn Dispatcher.try_giving_way(edit self, id: MoveId) -> Bool {
  proved require not @draft.order.has_booked(id)
  claim @draft.keeps_bookings_of(old @draft)
  claim result or @draft.order.slots == old @draft.order.slots

  match @offer_turn(id) {
    :adopted => true
    :dropped => false
    :rejected(projected) =>
      @worst_straggler(id, projected) is some(straggler) and @offer_turn(straggler) is :adopted
  }
}

// Offers a move's turn to the first rival that seems to have the better claim to it. Rivals' times
// are only estimates, so a rival may hand the turn back when its own comes.
fn Dispatcher.offer_turn(edit self, id: MoveId) -> Decision {
  proved require not @draft.order.has_booked(id)
  claim @draft.keeps_bookings_of(old @draft)
  claim result is :adopted or @draft.order.slots == old @draft.order.slots

  move = @network.moves[id]
  resource = move.enters else return :dropped
  for slot in @draft.order.slots[id] + 1..@draft.order.queues[resource].size {
    rival = @draft.order.queues[resource][slot]
    if @carriages.working(rival) == @carriages.working(id) { continue }

    // Anyone further back would have to pass this rival too, which is for `try_passing_jam`.
    if contest.is_stuck_behind(@network, id, rival) { break }

    if @draft.order.ahead_of(id) is some(ahead) and @draft.order.is_booked(ahead) {
      @draft.keep_behind(ahead, rival)
    }

    match contest.judge(@draft.outlook(), id, rival) {
      :no_contest => break
      :go_first => if @owes_turn(id, rival)
          and not @concessions.has((id, rival))
          and @decide(Proposal { idle: Standstill.new(@carriages, @draft.times, id), rival })
            is :adopted {
        return :adopted
      }
      :give_way => if not @concessions.has((id, rival)) {
        return @decide(Proposal { idle: Standstill.new(@carriages, @draft.times, id), rival })
      }
    }
  }

  :dropped
}

// A move can't hand a passed train its turn back until those between them have given way, so this
// asks them before the move is booked.
fn Dispatcher.try_bringing_up_passed_train(edit self, id: MoveId) -> Bool {
  proved require not @draft.order.has_booked(id)
  claim @draft.keeps_bookings_of(old @draft)
  claim result or @draft.order.slots == old @draft.order.slots

  move = @network.moves[id]
  resource = move.enters else return false
  owed = @passed[resource].first_where(other => {
    @draft.order.slots[other] > @draft.order.slots[id] + 1
      and @network.moves[other].scheduled < move.scheduled
      and not contest.is_stuck_behind(@network, id, other)
      and contest.judge(@draft.outlook(), id, other) is :give_way
  }) else return false

  @offer_turn(@draft.order.queues[resource][@draft.order.slots[owed] - 1]) is :adopted
}

// Lets a train that's ready sooner go ahead of a late move and of the trains that are stuck behind
// it, if that pays.
fn Dispatcher.try_passing_jam(edit self, id: MoveId) -> Bool {
  proved require not @draft.order.has_booked(id)
  claim @draft.keeps_bookings_of(old @draft)
  claim result or @draft.order.slots == old @draft.order.slots

  move = @network.moves[id]
  resource = move.enters else return false
  if @draft.delay(id) == 0 { return false }

  // Where one train can't get by, those that come up behind it needn't be tried, unless it's so
  // late that they could pass it on the way.
  var blocked = List<MoveId>()
  for slot in @draft.order.slots[id] + 1..@draft.order.queues[resource].size {
    rival = @draft.order.queues[resource][slot]
    if @network.moves[rival].scheduled >= @draft.times[id] { break }
    approach = contest.approach(@network, rival)
    if @carriages.working(rival) == @carriages.working(id)
        or blocked.any(
          other => @draft.order.follows(approach, other) and not @is_straggler(other, approach)
        ) {
      continue
    }

    if contest.is_stuck_behind(@network, id, rival) {
      blocked.push(approach)
    } else if @draft.times[rival] < @draft.times[id]
        and not @concessions.has((id, rival))
        and contest.judge(@draft.outlook(), id, rival) is :give_way {
      var idle = Standstill.new(@carriages, @draft.times, id)
      idle.add_jam(@draft.order, @draft.times, rival)
      if @decide(Proposal { idle, rival }) is :adopted { return true }
      blocked.push(approach)
    }
  }

  false
}

// Untangling may have left trains queued behind a move that go on by the track that it leaves.
// This lets a punctual train go ahead of them all, if that pays.
fn Dispatcher.try_passing_tangle(edit self, id: MoveId) -> Bool {
  proved require not @draft.order.has_booked(id)
  claim @draft.keeps_bookings_of(old @draft)
  claim result or @draft.order.slots == old @draft.order.slots

  resource = @network.moves[id].enters else return false
  if id == @network.route(id).first or @passed[resource].is_empty() { return false }

  var stuck = List<MoveId>()
  for slot in @draft.order.slots[id] + 1..@draft.order.queues[resource].size {
    other = @draft.order.queues[resource][slot]
    if @network.moves[other].scheduled >= @draft.times[id] { break }

    if @network.moves[other + 1].enters == @network.moves[id - 1].enters {
      if not @passed[resource].has(other) { break }
      stuck.push(other)
    } else if not stuck.is_empty()
        and @draft.delay(other) + @draft.delay(other + 1) == 0
        and not @concessions.has((id, other)) {
      var idle = Standstill.new(@carriages, @draft.times, id)
      for move in stuck {
        idle.add(Stop { move, blocked: move, until: @draft.times[id] })
      }

      return @decide(Proposal { idle, rival: other }) is :adopted
    }
  }

  false
}

// A trial may have had everyone waiting for a train that just hasn't been asked to give way yet.
// This is the most delayed such move, apart from those of `id`'s own working.
fn Dispatcher.worst_straggler(self, id: MoveId, projected: Projection) -> MoveId? {
  projected.moves
    .filter_map(move => @straggler_ahead_of(move))
    .filter(move => @carriages.working(move) != @carriages.working(id) and not @is_far_off(move))
    .max_by(move => @draft.delay(move))
}

// The move just ahead of this one, if it's a straggler that might give way.
fn Dispatcher.straggler_ahead_of(self, id: MoveId) -> MoveId? {
  ahead = try @draft.order.ahead_of(id)
  if not @is_straggler(ahead, id) or contest.is_stuck_behind(@network, ahead, id) {
    none
  } else {
    ahead
  }
}

// A *straggler* is a move that isn't booked, and would more than double the delay of one behind it.
fn Dispatcher.is_straggler(self, ahead: MoveId, id: MoveId) -> Bool {
  not @draft.order.is_booked(ahead) and @draft.times[ahead] - @draft.times[id] > @draft.delay(id)
}

// Whether the train that forms a move's own has yet to be given any time. It's then too soon to
// ask that move to give way.
fn Dispatcher.is_far_off(self, id: MoveId) -> Bool {
  turnaround = @draft.past.turnarounds[@network.moves[id].train] else return false
  not @draft.order.is_booked(@network.routes[turnaround.first].first)
}

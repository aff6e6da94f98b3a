// Runs the trains forward, and gives every move its time.
//
// There's no clock. A move is booked once all that it waits for has been, at the earliest time that
// they allow.

import ./blockage { Blockage, Pass }
import ./carriages { Carriages }
import ./contest { Trial }
import ./foresight
import ./incidents { Incidents }
import ./layout
import ./network { MoveId, Network, TrainId }
import ./order { Order, Span, is_in_stages, one_is_ahead }
import ./outlook { Outlook }
import ./past { Past }
import ./projection { Projection }
import ./reasons { has_reasons, is_reason, reasons_last }
import ./spacing { has_carriages, has_waited, is_paced, is_spaced, keeps_pace, keeps_turnarounds }
import ./standstill { Standstill, Stop }

pub type Dispatcher {
  network: read Network,
  pub readonly incidents: read Incidents,
  pub readonly past: read Past,
  carriages: read Carriages,
  pub readonly order: Order,
  // For a move that isn't booked yet, this is an estimate, which can only rise.
  pub readonly times: List<Int>,
  // A move gives way to each rival at most once, so two trains can't hand a turn back and forth
  // forever.
  concessions: Set<(MoveId, MoveId)> = Set(),
  // For each resource, the moves that untangling the reports has put behind later ones, without
  // weighing anything.
  passed: List<List<MoveId>>,
  // For each punctual move that has been put back, the move at the head of the jam that it was for.
  pub readonly jams: Map<MoveId, MoveId> = Map(),
}
  claim identical(@order.network, @network)
    and identical(@past.network, @network)
    and @past.is_sound()
  claim has_risen(@past.times, @times)
  claim keeps_the_past(@past, @order, @times) and is_in_stages(@past, @order.slots)
  claim @past.has_no_head_on()
  claim keeps_pace(@past, @times)
  claim is_spaced(@past, @order, @times)
  claim keeps_turnarounds(@past, @order, @times)
  claim has_reasons(@past, @incidents, @order, @times)

pub spec fn keeps_the_past(past: Past, order: Order, times: [Int]) -> Bool {
  every id, time in times {
    if past.has_made(id) { order.has_booked(id) and past.times.get(id) == time }
  }
}

// Nothing that was booked has changed, and other moves have only been reordered or put off.
spec fn Dispatcher.keeps_bookings_of(self, before: Dispatcher) -> Bool {
  @order.keeps_bookings_of(before.order)
    and has_risen(before.times, @times)
    and every id, time in @times {
      if @order.has_booked(id) { time == before.times[id] }
    }
}

pub spec fn Dispatcher.is_finished(self) -> Bool {
  every id in 0..@times.size { @order.has_booked(id) }
}

pub spec fn has_risen(before: [Int], after: [Int]) -> Bool {
  after.size == before.size and every id, time in after { time >= before[id] }
}

pub fn Dispatcher.new(
  network: Network,
  incidents: Incidents,
  past: Past,
  carriages: Carriages,
  take order: Order,
) -> Dispatcher {
  proved require identical(order.network, network) and order.next_moves == past.next_moves
  proved require is_in_stages(past, order.slots) and past.has_no_head_on()
  proved require identical(past.network, network) and past.is_sound()
  claim identical(result.past, past) and identical(result.incidents, incidents)

  passed = order.passed_moves()
  Dispatcher {
    network,
    incidents,
    past,
    carriages,
    order,
    times: first_estimates(incidents, past, proof_only(order)),
    passed,
  }
}

// Each move's time if its train had the railway to itself.
fn first_estimates(incidents: Incidents, past: Past, order: ProofOnly<Order>) -> List<Int> {
  proved require past.is_sound() and identical(order.network, past.network)
  claim has_reasons(past, incidents, order, result)
  claim has_risen(past.times, result) and keeps_pace(past, result)
  claim every id, time in result {
    if past.has_made(id) { time == past.times[id] }
  }

  network = past.network
  var times = copy past.times
  for id, move in network.moves {
    invariant every other, time in times {
      time == past.times[other]
        or time == past.now
        or incidents.ends_at(other, time)
        or (network.step(other).index > 0
          and time <= times[other - 1] + network.moves[other].min_time)
    }

    invariant every other, time in times {
      if other >= id or past.has_made(other) { time == past.times[other] }
    }

    if past.has(id) { continue }

    // A feed needn't say that a train has been brought to its first platform, so that may be before
    // now.
    earliest = if id == network.route(id).first {
      move.scheduled
    } else {
      max(past.now, times[id - 1] + move.min_time)
    }

    times[id] = incidents.clear_time(id, max(earliest, move.scheduled))
  }

  times
}

pub fn Dispatcher.run(edit self) {
  claim @is_finished()

  for turnaround in @network.turnarounds { @wait_for_carriages(turnaround.next) }

  ids = layout.by_schedule(@network.moves)
  var cleared = Set<MoveId>()
  for index, id in ids {
    invariant every done in ids[..index] { @order.has_booked(done) }

    @settle(id, edit cleared)
  }
}

// Books a move, after whatever it waits for. `cleared` is for `foresight.head_of_chain`.
fn Dispatcher.settle(edit self, goal: MoveId, edit cleared: Set<MoveId>) {
  claim @order.has_booked(goal)
  claim every id in 0..@times.size {
    if (old @order).has_booked(id) { @order.has_booked(id) }
  }

  var pending: List<MoveId> = [goal]
  while pending.last() is some(id) {
    invariant pending.first() == goal or @order.has_booked(goal)
    invariant every other in 0..@times.size {
      if (old @order).has_booked(other) { @order.has_booked(other) }
    }

    if @order.is_booked(id) {
      _ = pending.pop()
    } else if @prerequisite(id) is some(earlier) {
      if pending.size > 2 * @times.size { panic("no move waits for itself") }
      pending.push(earlier)
    } else {
      @keep_behind_reports(id)
      @postpone(id, @ready_time(id))
      prove has_waited(@order, @times, id) and has_carriages(@past, @order, @times, id)
      ahead = foresight.likely_blockages(@outlook(), id)
      if @keeps_train_back(blockage.behind(@outlook(), id))
          or @gives_way(id)
          or @brings_passed_train_up(id)
          or @lets_past_jam(id)
          or @lets_past_tangle(id)
          or @keeps_train_back(ahead.filter_map(likely => blockage.find(@outlook(), likely.move))) {
        pending.truncate(1)
      } else if @to_settle_first(id, ahead, pending, edit cleared) is some(first) {
        pending.push(first)
      } else {
        @book(id)
      }
    }
  }
}

fn Dispatcher.book(edit self, id: MoveId) {
  proved require @order.is_clear(id) and has_waited(@order, @times, id)
  proved require has_carriages(@past, @order, @times, id)
  claim @order.books(id, old @order)

  @order.book(id)
  proof spacing.booking_keeps_spacing(@past, old @order, @order, @times, id)
  proof reasons_last(@past, @incidents, old @order, @times, @order, @times)
}

// A move whose time has to be known before this one's is. Nothing is lost by looking at a feeder,
// since a train whose feeder turns out too late is booked as if it had never waited.
fn Dispatcher.prerequisite(self, id: MoveId) -> MoveId? {
  if @order.blocker(id) is some(blocker) { return blocker }
  if @past.carriage_wait(id) is some(wait) and not @order.is_booked(wait.after) {
    return wait.after
  }

  // Reports may have left a feeder stuck behind the train that would wait for it.
  train = @network.moves[id].train
  @order
    .feeders(id, arrival => @times[arrival])
    .first_where(arrival => @order.can_precede(arrival, train, @times))
}

// A move further down the line that decides whether this one is kept back from the blockages
// `ahead`, or behind another train that is.
fn Dispatcher.to_settle_first(
  self,
  id: MoveId,
  ahead: [Blockage],
  pending: [MoveId],
  edit cleared: Set<MoveId>,
) -> MoveId? {
  var moves = foresight.deciding_moves(@outlook(), ahead)
  if foresight.head_of_chain(@outlook(), id, edit cleared) is some(head) { moves.push(head) }

  // It mustn't need a pending move. One that has a blocker needs the next, so that isn't checked.
  moves.first_where(move => pending.all(other => {
    @order.is_booked(other)
      or @order.blocker(other) is not none
      or @order.can_precede(move, @network.moves[other].train, @times)
  }))
}

// Keeps a train back from one of these blockages, if that pays. Returns whether the order changed.
// It's asked before the train that's in the way is booked, so that the rival can pass that too, and
// again at the blocked train's last chance to wait.
fn Dispatcher.keeps_train_back(edit self, blockages: [Blockage]) -> Bool {
  claim @keeps_bookings_of(old self)
  claim result or @order.slots == old @order.slots

  for found in blockages {
    // Once it doesn't pay for one rival, it can only pay for a later one whose seconds count for
    // more.
    var refused = 0
    while found.first_pass(@outlook(), each => {
      @network.route(each.rival).priority > refused
        and not @concessions.has((each.held, each.passing))
    }) is some(pass) {
      var idle = Standstill.keeping_back(@carriages, pass.stop())
      pass.add_others(@outlook(), edit idle)
      if @lets_past(idle, pass.passing, may_ask_others: false, pass) { return true }
      refused = @network.route(pass.rival).priority
    }
  }

  false
}

// Lets another train go first, if that's better and can be done, and returns whether the order
// changed. Rivals' times are only estimates, so a rival may hand the turn back when its own comes.
fn Dispatcher.gives_way(edit self, id: MoveId, may_ask_others: Bool = true) -> Bool {
  proved require not @order.has_booked(id)
  claim @keeps_bookings_of(old self)
  claim result or @order.slots == old @order.slots

  move = @network.moves[id]
  resource = move.enters else return false
  for slot in @order.slots[id] + 1..@order.queues[resource].size {
    rival = @order.queues[resource][slot]
    if @carriages.working(rival) == @carriages.working(id) { continue }

    // Anyone further back would have to pass this rival too, which is for `lets_past_jam`.
    if contest.is_stuck_behind(@network, id, rival) { return false }

    if @order.ahead_of(id) is some(ahead) and @order.is_booked(ahead) { @keep_behind(ahead, rival) }

    match contest.judge(@outlook(), id, rival) {
      :no_contest => return false
      :go_first => if @owes_turn(id, rival)
          and @lets_past(Standstill.new(@carriages, @times, id), rival, may_ask_others: false) {
        return true
      }
      :give_way => if not @concessions.has((id, rival)) {
        return @lets_past(Standstill.new(@carriages, @times, id), rival, may_ask_others)
      }
    }
  }

  false
}

// Lets a train that's ready sooner go ahead of a late move and of the trains that are stuck behind
// it, if that pays. Returns whether the order changed.
fn Dispatcher.lets_past_jam(edit self, id: MoveId) -> Bool {
  proved require not @order.has_booked(id)
  claim @keeps_bookings_of(old self)
  claim result or @order.slots == old @order.slots

  move = @network.moves[id]
  resource = move.enters else return false
  if @delay(id) == 0 { return false }

  // Where one train can't get by, those that come up behind it needn't be tried, unless it's so
  // late that they could pass it on the way.
  var blocked = List<MoveId>()
  for slot in @order.slots[id] + 1..@order.queues[resource].size {
    rival = @order.queues[resource][slot]
    if @network.moves[rival].scheduled >= @times[id] { break }
    approach = contest.approach(@network, rival)
    if @carriages.working(rival) == @carriages.working(id)
        or blocked.any(
          other => @order.follows(approach, other) and not @is_straggler(other, approach)
        ) {
      continue
    }

    if contest.is_stuck_behind(@network, id, rival) {
      blocked.push(approach)
    } else if @times[rival] < @times[id]
        and not @concessions.has((id, rival))
        and contest.judge(@outlook(), id, rival) is :give_way {
      var idle = Standstill.new(@carriages, @times, id)
      idle.add_jam(@order, @times, rival)
      if @lets_past(idle, rival, may_ask_others: false) { return true }
      blocked.push(approach)
    }
  }

  false
}

// Untangling may have left trains queued behind a move that go on by the track that it leaves.
// This lets a punctual train go ahead of them all, if that pays. Returns whether the order changed.
fn Dispatcher.lets_past_tangle(edit self, id: MoveId) -> Bool {
  proved require not @order.has_booked(id)
  claim @keeps_bookings_of(old self)
  claim result or @order.slots == old @order.slots

  resource = @network.moves[id].enters else return false
  if id == @network.route(id).first { return false }

  var stuck = List<MoveId>()
  for slot in @order.slots[id] + 1..@order.queues[resource].size {
    other = @order.queues[resource][slot]
    if @network.moves[other].scheduled >= @times[id] { break }

    if @network.moves[other + 1].enters == @network.moves[id - 1].enters {
      if not @passed[resource].has(other) { break }
      stuck.push(other)
    } else if not stuck.is_empty()
        and @delay(other) + @delay(other + 1) == 0
        and not @concessions.has((id, other)) {
      var idle = Standstill.new(@carriages, @times, id)
      for move in stuck { idle.add(Stop { move, blocked: move, until: @times[id] }) }
      return @lets_past(idle, other, may_ask_others: false)
    }
  }

  false
}

// Whether this move has a rival's turn, and hands it back whatever that costs, since the rival's
// wait would have no cause. Either untangling the reports took it from a train that's still on
// time, or this train is now so late that the other is kept from a platform for nothing.
fn Dispatcher.owes_turn(self, id: MoveId, rival: MoveId) -> Bool {
  is_punctual = @delay(rival) == 0
    and @times[rival] < @network.moves[id].scheduled
    and @passed[@network.resource(id)].has(rival)
  is_kept_out = @order.next_moves[@network.moves[rival].train] == rival
    and not contest.may_wait_for(@outlook(), rival, id)
  (is_punctual or is_kept_out) and not @concessions.has((id, rival))
}

// Puts the idle moves behind a rival, if that can be done and pays. The rival brings along every
// train that it has to wait for, and those bring others, so this can cost far more than it seems.
// If the idle trains are being kept back, `pass` says from what.
fn Dispatcher.lets_past(
  edit self,
  idle: Standstill,
  rival: MoveId,
  may_ask_others: Bool,
  pass: Pass? = none,
) -> Bool {
  claim @keeps_bookings_of(old self)
  claim result or @order.slots == old @order.slots

  id = idle.held
  way = @order.way_past(idle, rival, @times) else return false

  // Allowing for turnarounds can take long, and only adds to the cost, so the first look doesn't.
  (is_promising, projected) = @weigh(idle, rival, way, pass, is_first_look: true)
  if is_promising and @adopts(idle, rival, way, pass) { return true }
  if not may_ask_others { return false }

  // The trial may have had everyone waiting for a train that just hasn't been asked to give way
  // yet.
  stragglers = projected.moves
    .filter_map(move => @straggler_ahead_of(move))
    .filter(move => @carriages.working(move) != @carriages.working(id) and not @is_far_off(move))
  latest = stragglers.max_by(move => @delay(move)) else return false
  @gives_way(latest, may_ask_others: false)
}

// Makes a promising change, if it's still better once turnarounds are allowed for.
fn Dispatcher.adopts(
  edit self,
  idle: Standstill,
  rival: MoveId,
  way: List<Span>,
  pass: Pass?,
) -> Bool {
  proved require @order.can_apply(way)
  claim @keeps_bookings_of(old self)
  claim result or @order.slots == old @order.slots

  found = @order.allowing_for_turnarounds(idle, way, @times)
  proof reasons_last(@past, @incidents, old @order, @times, @order, @times)
  change = found else return false
  if idle.has_later_trips() or change != way {
    (is_better, _) = @weigh(idle, rival, change, pass, is_first_look: false)
    if not is_better { return false }
  }

  @order.apply(change)
  proof reasons_last(@past, @incidents, old @order, @times, @order, @times)
  @concessions.add((idle.held, rival))
  for span in change {
    for move in span.moves {
      if idle.has_on_stopped_trip(move) and @delay(move) == 0 {
        @jams[move] = idle.stops[@carriages.working(idle.held)].blocked
      }
    }
  }

  true
}

// Tries a change out and takes it back. Returns whether it's better, and the times that it gave.
fn Dispatcher.weigh(
  edit self,
  idle: Standstill,
  rival: MoveId,
  change: [Span],
  pass: Pass?,
  is_first_look: Bool,
) -> (Bool, Projection) {
  proved require @order.can_apply(change)
  claim @keeps_bookings_of(old self) and @order.slots == old @order.slots
  claim @order.can_apply(change)

  id = idle.held

  // For each train that's put back, the move that takes it off the last track where it is. Later
  // trips count on neither side.
  var exits = Map.of_pairs([(@network.moves[id].train, id + 1)]), passing = List<MoveId>()
  for span in change {
    var is_passing = span.resource == @network.resource(id)
    for move in span.moves {
      if move == id { is_passing = false }
      if idle.has_on_stopped_trip(move) {
        edit exit = exits.get_or_insert(@network.moves[move].train, move + 1)
        exit = max(exit, move + 1)
      } else if is_passing
          and not idle.has_on_any_trip(move)
          and not passing.any(earlier => @carriages.is_later_trip(move, earlier)) {
        passing.push(move)
      }
    }
  }

  goals = exits.map((_, exit) => @order.vacated_by(exit))
  before = @outlook().project(goals, _ => true)
  undo = @order.apply(change)
  proof reasons_last(@past, @incidents, old @order, @times, @order, @times)
  skips_trips = is_first_look and idle.has_later_trips()
  after = @outlook().project(goals, move => not (skips_trips and idle.has_on_later_trip(move)))
  trial = Trial { idle, passing, before, after }
  gets_through = pass.map(each => each.gets_through(trial.after)) else true
  is_better = (gets_through and trial.pays(@outlook()) and not trial.loses_connection(@outlook()))
    or (@owes_turn(id, rival) and trial.ends_wait(@outlook(), rival))

  @order.apply(undo)
  proof reasons_last(@past, @incidents, old @order, @times, @order, @times)
  (is_better, trial.after)
}

// The move just ahead of this one, if it's a straggler that might give way.
fn Dispatcher.straggler_ahead_of(self, id: MoveId) -> MoveId? {
  ahead = try @order.ahead_of(id)
  if not @is_straggler(ahead, id) or contest.is_stuck_behind(@network, ahead, id) {
    none
  } else {
    ahead
  }
}

// Whether the train that forms a move's own has yet to be given any time. It's then too soon to
// ask that move to give way.
fn Dispatcher.is_far_off(self, id: MoveId) -> Bool {
  turnaround = @past.turnarounds[@network.moves[id].train] else return false
  not @order.is_booked(@network.routes[turnaround.first].first)
}

// Whether a move that isn't booked would more than double the delay of one behind it.
fn Dispatcher.is_straggler(self, ahead: MoveId, id: MoveId) -> Bool {
  not @order.is_booked(ahead) and @times[ahead] - @times[id] > @delay(id)
}

fn Dispatcher.delay(self, id: MoveId) -> Int { @times[id] - @network.moves[id].scheduled }

// A move can't hand a passed train its turn back until those between them have given way, so this
// asks them before the move is booked. Returns whether the order changed.
fn Dispatcher.brings_passed_train_up(edit self, id: MoveId) -> Bool {
  proved require not @order.has_booked(id)
  claim @keeps_bookings_of(old self)
  claim result or @order.slots == old @order.slots

  move = @network.moves[id]
  resource = move.enters else return false
  owed = @passed[resource].first_where(other => {
    @order.slots[other] > @order.slots[id] + 1
      and @network.moves[other].scheduled < move.scheduled
      and not contest.is_stuck_behind(@network, id, other)
      and contest.judge(@outlook(), id, other) is :give_way
  }) else return false

  @gives_way(@order.queues[resource][@order.slots[owed] - 1], may_ask_others: false)
}

fn Dispatcher.outlook(self) -> Outlook {
  Outlook {
    network: @network,
    incidents: @incidents,
    past: @past,
    carriages: @carriages,
    order: @order,
    times: @times,
  }
}

// When the trains ahead, the carriages and the connecting passengers let a move be made.
fn Dispatcher.ready_time(self, id: MoveId) -> Int {
  proved require @network.has(id) and not @order.has_booked(id) and @order.is_clear(id)
  proved require if @order.just_ahead(id - 1) is some(ahead) { @order.has_booked(ahead + 1) }
  claim @may_postpone(id, result)
  claim if @past.turnaround_at(id) is some(turnaround) {
    @times.get(turnaround.awaited(id)) is some(since) and result >= since + turnaround.gap(id)
  }

  claim if @order.just_ahead(id - 1) is some(ahead) {
    result >= @times[ahead + 1] + @network.margin_between(ahead, id - 1)
  }

  claim if @order.just_ahead(id) is some(ahead) {
    result >= @times[@network.cleared_by(ahead, id)] + @network.margin_between(ahead, id)
  }

  proof if @order.just_ahead(id - 1) is some(ahead) { may_wait_to_leave(self, ahead, id) }
  proof if @order.just_ahead(id) is some(ahead) { may_wait_to_enter(self, ahead, id) }

  var time = @carriage_time(id)
  for found in @order.waits(id) {
    if found is some(wait) { time = max(time, @times[wait.after] + wait.gap) }
  }

  @outlook().after_booked_feeders(id, time)
}

// A move's estimate, or when its carriages are expected to let it be made if that's later.
fn Dispatcher.carriage_time(self, id: MoveId) -> Int {
  claim @may_postpone(id, result) and result >= @times[id]
  claim if @past.turnaround_at(id) is some(turnaround) {
    @times.get(turnaround.awaited(id)) is some(since) and result >= since + turnaround.gap(id)
  }

  wait = @past.carriage_wait(id) else return @times[id]
  max(@times[id], @times[wait.after] + wait.gap)
}

// It's usually enough to keep behind the train just ahead, which has kept behind the others. But
// reported trains needn't have, so the first move after them looks at them all.
fn Dispatcher.keep_behind_reports(edit self, id: MoveId) {
  proved require not @order.has_booked(id) and @order.is_clear(id)
  claim @keeps_bookings_of(old self) and @order.slots == old @order.slots

  if @order.ahead_of(id) is some(last) and @past.has(last) {
    resource = @network.resource(id)
    for slot in 0..@order.slots[last] { @keep_behind(@order.queues[resource][slot], id) }
  }
}

// Puts a move off until it can enter its resource behind a booked one.
fn Dispatcher.keep_behind(edit self, ahead: MoveId, id: MoveId) {
  proved require @network.share_resource(ahead, id)
  proved require @order.has_booked(ahead) and not @order.has_booked(id)
  claim @keeps_bookings_of(old self) and @order.slots == old @order.slots

  wait = @network.entry_wait(ahead, id)
  proof may_wait_to_enter(self, ahead, id)
  @postpone(id, @times[wait.after] + wait.gap)
}

// The move has a reason to wait until then, or is that late already.
spec fn Dispatcher.may_postpone(self, id: Int, time: Int) -> Bool {
  @network.has(id)
    and (time <= @times[id] or is_reason(@past, @incidents, @order, @times, id, time))
}

proof fn may_wait_to_enter(dispatcher: Dispatcher, ahead: Int, id: Int) {
  spec network = dispatcher.network
  spec order = dispatcher.order
  spec times = dispatcher.times

  require network.share_resource(ahead, id), order.has_booked(ahead), not order.has_booked(id)

  spec awaited = network.cleared_by(ahead, id)
  spec until = times[awaited] + network.margin_between(ahead, id)
  claim dispatcher.may_postpone(id, until)

  if network.moves[ahead].train == network.moves[id].train {
    reasons.own_moves_come_first(dispatcher.past, times, awaited, id)
  } else {
    one_is_ahead(order, ahead, id)
  }
}

proof fn may_wait_to_leave(dispatcher: Dispatcher, ahead: Int, id: Int) {
  spec network = dispatcher.network
  spec order = dispatcher.order
  spec times = dispatcher.times

  require order.is_ahead(ahead, id - 1), order.has_booked(ahead + 1), not order.has_booked(id)

  spec until = times[ahead + 1] + network.margin_between(ahead, id - 1)
  claim dispatcher.may_postpone(id, until)

  if network.moves[ahead].train == network.moves[id].train {
    reasons.own_moves_come_first(dispatcher.past, times, ahead + 1, id)
  } else {
    prove reasons.is_exit_wait(order, times, ahead, id - 1, until)
  }
}

// Puts a move off until `earliest`, and the train's later moves and trips as far as their slack
// doesn't absorb that.
fn Dispatcher.postpone(edit self, first: MoveId, earliest: Int) {
  proved require not @order.has_booked(first) and @may_postpone(first, earliest)
  claim @keeps_bookings_of(old self) and @times[first] >= earliest

  @postpone_trip(first, earliest)
  var train = @network.moves[first].train
  while @carriages.next_trip(train) is some(next) and @wait_for_carriages(next) { train = next }
}

// Puts a train off until its carriages are expected. Returns whether it then finishes any later.
fn Dispatcher.wait_for_carriages(edit self, train: TrainId) -> ignorable Bool {
  claim @keeps_bookings_of(old self)

  route = @network.routes[train]
  ending = (@times[route.last - 1], @times[route.last])
  for id in route.first..route.first + 2 {
    if not @order.is_booked(id) { @postpone_trip(id, @carriage_time(id)) }
  }

  (@times[route.last - 1], @times[route.last]) != ending
}

fn Dispatcher.postpone_trip(edit self, first: MoveId, earliest: Int) {
  proved require not @order.has_booked(first) and @may_postpone(first, earliest)
  claim @keeps_bookings_of(old self) and @times[first] >= earliest

  end = @network.route(first).last + 1
  for id in first..end {
    invariant has_risen(old @times, @times)
    invariant has_reasons(@past, @incidents, @order, @times)
    invariant id > first or @times == old @times
    invariant every other, time in @times { first <= other < id or time == (old @times)[other] }
    invariant id == first or @times[first] >= earliest
    invariant every other in 0..@times.size {
      (other == id and first < id < end) or is_paced(@past, @times, other)
    }

    ready = if id == first { earliest } else { @times[id - 1] + @network.moves[id].min_time }
    time = @incidents.clear_time(id, max(ready, @times[id]))
    if time == @times[id] { return }

    spec earlier = @times
    prove is_reason(@past, @incidents, @order, @times, id, time)
    @times[id] = time
    proof reasons_last(@past, @incidents, @order, earlier, @order, @times)
  }
}

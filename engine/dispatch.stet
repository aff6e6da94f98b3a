// Chooses who goes first, just before each move is booked.

import ./blockage { Blockage, Pass }
import ./carriages { Carriages }
import ./contest { Trial }
import ./draft { Draft }
import ./foresight
import ./layout
import ./network { MoveId, Network }
import ./order { Span }
import ./projection { Projection }
import ./standstill { Standstill, Stop }

pub type Dispatcher {
  network: read Network,
  carriages: read Carriages,
  pub readonly draft: Draft,
  // A move gives way to each rival at most once, so two trains can't hand a turn back and forth
  // forever.
  concessions: Set<(MoveId, MoveId)> = Set(),
  // For each resource, the moves that untangling the reports has put behind later ones, without
  // weighing anything.
  passed: List<List<MoveId>>,
  // For each punctual move that has been put back, the move at the head of the jam that it was for.
  pub readonly jams: Map<MoveId, MoveId> = Map(),
}
  claim identical(@draft.order.network, @network)

pub fn Dispatcher.new(network: Network, carriages: Carriages, take draft: Draft) -> Dispatcher {
  proved require identical(draft.order.network, network)
  claim identical(result.draft, draft)

  Dispatcher { network, carriages, passed: draft.order.passed_moves(), draft }
}

pub fn Dispatcher.run(edit self) {
  claim @draft.is_finished()

  ids = layout.by_schedule(@network.moves)
  var cleared = Set<MoveId>()
  for index, id in ids {
    invariant every done in ids[..index] { @draft.order.has_booked(done) }

    @settle(id, edit cleared)
  }
}

// Books a move, after whatever it waits for. `cleared` is for `foresight.head_of_chain`.
fn Dispatcher.settle(edit self, goal: MoveId, edit cleared: Set<MoveId>) {
  claim @draft.order.has_booked(goal)
  claim every id in 0..@draft.times.size {
    if (old @draft.order).has_booked(id) { @draft.order.has_booked(id) }
  }

  var pending: List<MoveId> = [goal]
  while pending.last() is some(id) {
    invariant pending.first() == goal or @draft.order.has_booked(goal)
    invariant every other in 0..@draft.times.size {
      if (old @draft.order).has_booked(other) { @draft.order.has_booked(other) }
    }

    if @draft.order.is_booked(id) {
      _ = pending.pop()
    } else if @prerequisite(id) is some(earlier) {
      if pending.size > 2 * @draft.times.size { panic("no move waits for itself") }
      pending.push(earlier)
    } else {
      @draft.postpone_until_ready(id)
      ahead = foresight.likely_blockages(@draft.outlook(), id)
      if @keeps_train_back(blockage.behind(@draft.outlook(), id))
          or @gives_way(id)
          or @brings_passed_train_up(id)
          or @lets_past_jam(id)
          or @lets_past_tangle(id)
          or @keeps_train_back(
            ahead.filter_map(likely => blockage.find(@draft.outlook(), likely.move))
          ) {
        pending.truncate(1)
      } else if @to_settle_first(id, ahead, pending, edit cleared) is some(first) {
        pending.push(first)
      } else {
        @draft.book(id)
      }
    }
  }
}

// A move whose time has to be known before this one's is. Nothing is lost by looking at a feeder,
// since a train whose feeder turns out too late is booked as if it had never waited.
fn Dispatcher.prerequisite(self, id: MoveId) -> MoveId? {
  if @draft.blocker(id) is some(blocker) { return blocker }

  // Reports may have left a feeder stuck behind the train that would wait for it.
  train = @network.moves[id].train
  @draft.order
    .feeders(id, arrival => @draft.times[arrival])
    .first_where(arrival => @draft.order.can_precede(arrival, train, @draft.times))
}

// A move further down the line that decides whether this one is kept back from the blockages
// `ahead`, or behind another train that is.
fn Dispatcher.to_settle_first(
  self,
  id: MoveId,
  ahead: [Blockage],
  pending: [MoveId],
  edit cleared: Set<MoveId>,
) -> MoveId? {
  var moves = foresight.deciding_moves(@draft.outlook(), ahead)
  if foresight.head_of_chain(@draft.outlook(), id, edit cleared) is some(head) { moves.push(head) }

  // It mustn't need a pending move. One that has a blocker needs the next, so that isn't checked.
  moves.first_where(move => pending.all(other => {
    @draft.order.is_booked(other)
      or @draft.order.blocker(other) is not none
      or @draft.order.can_precede(move, @network.moves[other].train, @draft.times)
  }))
}

// Keeps a train back from one of these blockages, if that pays. Returns whether the order changed.
// It's asked before the train that's in the way is booked, so that the rival can pass that too, and
// again at the blocked train's last chance to wait.
fn Dispatcher.keeps_train_back(edit self, blockages: [Blockage]) -> Bool {
  claim @draft.keeps_bookings_of(old @draft)
  claim result or @draft.order.slots == old @draft.order.slots

  for found in blockages {
    // Once it doesn't pay for one rival, it can only pay for a later one whose seconds count for
    // more.
    var refused = 0
    while found.first_pass(@draft.outlook(), each => {
      @network.route(each.rival).priority > refused
        and not @concessions.has((each.held, each.passing))
    }) is some(pass) {
      var idle = Standstill.keeping_back(@carriages, pass.stop())
      pass.add_others(@draft.outlook(), edit idle)
      if @lets_past(idle, pass.passing, may_ask_others: false, pass) { return true }
      refused = @network.route(pass.rival).priority
    }
  }

  false
}

// Lets another train go first, if that's better and can be done, and returns whether the order
// changed. Rivals' times are only estimates, so a rival may hand the turn back when its own comes.
fn Dispatcher.gives_way(edit self, id: MoveId, may_ask_others: Bool = true) -> Bool {
  proved require not @draft.order.has_booked(id)
  claim @draft.keeps_bookings_of(old @draft)
  claim result or @draft.order.slots == old @draft.order.slots

  move = @network.moves[id]
  resource = move.enters else return false
  for slot in @draft.order.slots[id] + 1..@draft.order.queues[resource].size {
    rival = @draft.order.queues[resource][slot]
    if @carriages.working(rival) == @carriages.working(id) { continue }

    // Anyone further back would have to pass this rival too, which is for `lets_past_jam`.
    if contest.is_stuck_behind(@network, id, rival) { return false }

    if @draft.order.ahead_of(id) is some(ahead) and @draft.order.is_booked(ahead) {
      @draft.keep_behind(ahead, rival)
    }

    match contest.judge(@draft.outlook(), id, rival) {
      :no_contest => return false
      :go_first => if @owes_turn(id, rival)
          and @lets_past(
            Standstill.new(@carriages, @draft.times, id),
            rival,
            may_ask_others: false,
          ) {
        return true
      }
      :give_way => if not @concessions.has((id, rival)) {
        return @lets_past(Standstill.new(@carriages, @draft.times, id), rival, may_ask_others)
      }
    }
  }

  false
}

// Lets a train that's ready sooner go ahead of a late move and of the trains that are stuck behind
// it, if that pays. Returns whether the order changed.
fn Dispatcher.lets_past_jam(edit self, id: MoveId) -> Bool {
  proved require not @draft.order.has_booked(id)
  claim @draft.keeps_bookings_of(old @draft)
  claim result or @draft.order.slots == old @draft.order.slots

  move = @network.moves[id]
  resource = move.enters else return false
  if @draft.delay(id) == 0 { return false }

  // Where one train can't get by, those that come up behind it needn't be tried, unless it's so
  // late that they could pass it on the way.
  var blocked = List<MoveId>()
  for slot in @draft.order.slots[id] + 1..@draft.order.queues[resource].size {
    rival = @draft.order.queues[resource][slot]
    if @network.moves[rival].scheduled >= @draft.times[id] { break }
    approach = contest.approach(@network, rival)
    if @carriages.working(rival) == @carriages.working(id)
        or blocked.any(
          other => @draft.order.follows(approach, other) and not @is_straggler(other, approach)
        ) {
      continue
    }

    if contest.is_stuck_behind(@network, id, rival) {
      blocked.push(approach)
    } else if @draft.times[rival] < @draft.times[id]
        and not @concessions.has((id, rival))
        and contest.judge(@draft.outlook(), id, rival) is :give_way {
      var idle = Standstill.new(@carriages, @draft.times, id)
      idle.add_jam(@draft.order, @draft.times, rival)
      if @lets_past(idle, rival, may_ask_others: false) { return true }
      blocked.push(approach)
    }
  }

  false
}

// Untangling may have left trains queued behind a move that go on by the track that it leaves.
// This lets a punctual train go ahead of them all, if that pays. Returns whether the order changed.
fn Dispatcher.lets_past_tangle(edit self, id: MoveId) -> Bool {
  proved require not @draft.order.has_booked(id)
  claim @draft.keeps_bookings_of(old @draft)
  claim result or @draft.order.slots == old @draft.order.slots

  resource = @network.moves[id].enters else return false
  if id == @network.route(id).first { return false }

  var stuck = List<MoveId>()
  for slot in @draft.order.slots[id] + 1..@draft.order.queues[resource].size {
    other = @draft.order.queues[resource][slot]
    if @network.moves[other].scheduled >= @draft.times[id] { break }

    if @network.moves[other + 1].enters == @network.moves[id - 1].enters {
      if not @passed[resource].has(other) { break }
      stuck.push(other)
    } else if not stuck.is_empty()
        and @draft.delay(other) + @draft.delay(other + 1) == 0
        and not @concessions.has((id, other)) {
      var idle = Standstill.new(@carriages, @draft.times, id)
      for move in stuck {
        idle.add(Stop { move, blocked: move, until: @draft.times[id] })
      }

      return @lets_past(idle, other, may_ask_others: false)
    }
  }

  false
}

// Whether this move has a rival's turn, and hands it back whatever that costs, since the rival's
// wait would have no cause. Either untangling the reports took it from a train that's still on
// time, or this train is now so late that the other is kept from a platform for nothing.
fn Dispatcher.owes_turn(self, id: MoveId, rival: MoveId) -> Bool {
  is_punctual = @draft.delay(rival) == 0
    and @draft.times[rival] < @network.moves[id].scheduled
    and @passed[@network.resource(id)].has(rival)
  is_kept_out = @draft.order.next_moves[@network.moves[rival].train] == rival
    and not contest.may_wait_for(@draft.outlook(), rival, id)
  (is_punctual or is_kept_out) and not @concessions.has((id, rival))
}

// Puts the idle moves behind a rival, if that can be done and pays. The rival brings along every
// train that it has to wait for, and those bring others, so this can cost far more than it seems.
// If the idle trains are being kept back, `pass` says from what.
fn Dispatcher.lets_past(
  edit self,
  idle: Standstill,
  rival: MoveId,
  may_ask_others: Bool,
  pass: Pass? = none,
) -> Bool {
  claim @draft.keeps_bookings_of(old @draft)
  claim result or @draft.order.slots == old @draft.order.slots

  id = idle.held
  way = @draft.order.way_past(idle, rival, @draft.times) else return false

  // Allowing for turnarounds can take long, and only adds to the cost, so the first look doesn't.
  (is_promising, projected) = @weigh(idle, rival, way, pass, is_first_look: true)
  if is_promising and @adopts(idle, rival, way, pass) { return true }
  if not may_ask_others { return false }

  // The trial may have had everyone waiting for a train that just hasn't been asked to give way
  // yet.
  stragglers = projected.moves
    .filter_map(move => @straggler_ahead_of(move))
    .filter(move => @carriages.working(move) != @carriages.working(id) and not @is_far_off(move))
  latest = stragglers.max_by(move => @draft.delay(move)) else return false
  @gives_way(latest, may_ask_others: false)
}

// Makes a promising change, if it's still better once turnarounds are allowed for.
fn Dispatcher.adopts(
  edit self,
  idle: Standstill,
  rival: MoveId,
  way: List<Span>,
  pass: Pass?,
) -> Bool {
  proved require @draft.order.can_apply(way)
  claim @draft.keeps_bookings_of(old @draft)
  claim result or @draft.order.slots == old @draft.order.slots

  change = @draft.allowing_for_turnarounds(idle, way) else return false
  if idle.has_later_trips() or change != way {
    (is_better, _) = @weigh(idle, rival, change, pass, is_first_look: false)
    if not is_better { return false }
  }

  @draft.reorder(change)
  @concessions.add((idle.held, rival))
  for span in change {
    for move in span.moves {
      if idle.has_on_stopped_trip(move) and @draft.delay(move) == 0 {
        @jams[move] = idle.stops[@carriages.working(idle.held)].blocked
      }
    }
  }

  true
}

// Tries a change out and takes it back. Returns whether it's better, and the times that it gave.
fn Dispatcher.weigh(
  edit self,
  idle: Standstill,
  rival: MoveId,
  change: [Span],
  pass: Pass?,
  is_first_look: Bool,
) -> (Bool, Projection) {
  proved require @draft.order.can_apply(change)
  claim @draft.keeps_bookings_of(old @draft) and @draft.order.slots == old @draft.order.slots
  claim @draft.order.can_apply(change)

  id = idle.held

  // For each train that's put back, the move that takes it off the last track where it is. Later
  // trips count on neither side.
  var exits = Map.of_pairs([(@network.moves[id].train, id + 1)]), passing = List<MoveId>()
  for span in change {
    var is_passing = span.resource == @network.resource(id)
    for move in span.moves {
      if move == id { is_passing = false }
      if idle.has_on_stopped_trip(move) {
        edit exit = exits.get_or_insert(@network.moves[move].train, move + 1)
        exit = max(exit, move + 1)
      } else if is_passing
          and not idle.has_on_any_trip(move)
          and not passing.any(earlier => @carriages.is_later_trip(move, earlier)) {
        passing.push(move)
      }
    }
  }

  goals = exits.map((_, exit) => @draft.order.vacated_by(exit))
  before = @draft.outlook().project(goals, _ => true)
  undo = @draft.reorder(change)
  skips_trips = is_first_look and idle.has_later_trips()
  after =
    @draft.outlook().project(goals, move => not (skips_trips and idle.has_on_later_trip(move)))
  trial = Trial { idle, passing, before, after }
  gets_through = pass.map(each => each.gets_through(trial.after)) else true
  is_better = (gets_through
      and trial.pays(@draft.outlook())
      and not trial.loses_connection(@draft.outlook()))
    or (@owes_turn(id, rival) and trial.ends_wait(@draft.outlook(), rival))

  @draft.reorder(undo)
  (is_better, trial.after)
}

// The move just ahead of this one, if it's a straggler that might give way.
fn Dispatcher.straggler_ahead_of(self, id: MoveId) -> MoveId? {
  ahead = try @draft.order.ahead_of(id)
  if not @is_straggler(ahead, id) or contest.is_stuck_behind(@network, ahead, id) {
    none
  } else {
    ahead
  }
}

// Whether the train that forms a move's own has yet to be given any time. It's then too soon to
// ask that move to give way.
fn Dispatcher.is_far_off(self, id: MoveId) -> Bool {
  turnaround = @draft.past.turnarounds[@network.moves[id].train] else return false
  not @draft.order.is_booked(@network.routes[turnaround.first].first)
}

// Whether a move that isn't booked would more than double the delay of one behind it.
fn Dispatcher.is_straggler(self, ahead: MoveId, id: MoveId) -> Bool {
  not @draft.order.is_booked(ahead) and @draft.times[ahead] - @draft.times[id] > @draft.delay(id)
}

// A move can't hand a passed train its turn back until those between them have given way, so this
// asks them before the move is booked. Returns whether the order changed.
fn Dispatcher.brings_passed_train_up(edit self, id: MoveId) -> Bool {
  proved require not @draft.order.has_booked(id)
  claim @draft.keeps_bookings_of(old @draft)
  claim result or @draft.order.slots == old @draft.order.slots

  move = @network.moves[id]
  resource = move.enters else return false
  owed = @passed[resource].first_where(other => {
    @draft.order.slots[other] > @draft.order.slots[id] + 1
      and @network.moves[other].scheduled < move.scheduled
      and not contest.is_stuck_behind(@network, id, other)
      and contest.judge(@draft.outlook(), id, other) is :give_way
  }) else return false

  @gives_way(@draft.order.queues[resource][@draft.order.slots[owed] - 1], may_ask_others: false)
}

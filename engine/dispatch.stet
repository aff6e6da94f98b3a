// Runs the trains forward, and gives every move its time.
//
// There's no clock. A move is booked once all that it waits for has been, at the earliest time that
// they allow.

import ./contest { Trial }
import ./incidents { Incidents }
import ./layout
import ./network { MoveId, Network }
import ./order { Order }
import ./outlook { Outlook }
import ./past { Past }

pub type Dispatcher {
  network: read Network,
  incidents: read Incidents,
  pub readonly past: read Past,
  pub readonly order: Order,
  // For a move that isn't booked yet, this is an estimate, which can only rise.
  pub readonly times: List<Int>,
  // A move gives way to each rival at most once, so two trains can't hand a turn back and forth
  // forever.
  concessions: Set<(MoveId, MoveId)> = Set(),
  // For each resource, the moves that untangling the reports has put behind later ones, without
  // weighing anything.
  passed: List<List<MoveId>>,
}
  claim identical(@order.network, @network)
    and identical(@past.network, @network)
    and @past.is_sound()
  claim has_risen(@past.times, @times)

pub spec fn has_risen(before: [Int], after: [Int]) -> Bool {
  after.size == before.size and every id, time in after { time >= before[id] }
}

pub fn Dispatcher.new(
  network: Network,
  incidents: Incidents,
  past: Past,
  take order: Order,
) -> Dispatcher {
  proved require identical(order.network, network)
  proved require identical(past.network, network) and past.is_sound()
  claim identical(result.past, past)

  passed = order.passed_moves()
  var dispatcher = Dispatcher { network, incidents, past, order, times: past.times, passed }
  for id, move in network.moves {
    if past.has(id) { continue }

    // A feed needn't say that a train has been brought to its first platform, so that may be before
    // now.
    earliest = if id == network.route(id).first {
      move.scheduled
    } else {
      max(past.now, dispatcher.times[id - 1] + move.min_time)
    }

    dispatcher.postpone(id, earliest)
  }

  dispatcher
}

pub fn Dispatcher.run(edit self) {
  for id in layout.by_schedule(@network.moves) { @settle(id) }
}

// Books a move, after whatever it waits for.
fn Dispatcher.settle(edit self, goal: MoveId) {
  var pending: List<MoveId> = [goal]
  while pending.last() is some(id) {
    if @order.is_booked(id) {
      _ = pending.pop()
    } else if @prerequisite(id) is some(earlier) {
      if pending.size > 2 * @times.size { panic("no move waits for itself") }
      pending.push(earlier)
    } else {
      @postpone(id, @ready_time(id))
      if @gives_way(id) or @brings_passed_train_up(id) {
        pending.truncate(1)
      } else {
        @order.book(id)
      }
    }
  }
}

// A move whose time has to be known before this one's is. Nothing is lost by looking at a feeder,
// since a train whose feeder turns out too late is booked as if it had never waited.
fn Dispatcher.prerequisite(self, id: MoveId) -> MoveId? {
  if @order.blocker(id) is some(blocker) { return blocker }

  // Reports may have left a feeder stuck behind the train that would wait for it.
  train = @network.moves[id].train
  @order.feeders(id, @times).first_where(arrival => @order.can_precede(arrival, train, @times))
}

// Lets another train go first, if that's better and can be done, and returns whether the order
// changed. Rivals' times are only estimates, so a rival may hand the turn back when its own comes.
fn Dispatcher.gives_way(edit self, id: MoveId, may_ask_others: Bool = true) -> Bool {
  proved require not @order.has_booked(id)
  claim @order.keeps_bookings_of(old @order)
  claim result or @order.slots == old @order.slots

  move = @network.moves[id]
  resource = move.enters else return false
  for slot in @order.slots[id] + 1..@order.queues[resource].size {
    rival = @order.queues[resource][slot]
    if @network.moves[rival].train == move.train { continue }

    // Everyone further back is stuck behind this rival too.
    if contest.is_stuck_behind(@network, id, rival) { return false }

    if @order.ahead_of(id) is some(ahead) and @order.is_booked(ahead) {
      wait = @network.entry_wait(ahead, rival)
      @postpone(rival, @times[wait.after] + wait.gap)
    }

    match contest.judge(@outlook(), id, rival) {
      :no_contest => return false
      :go_first => {}
      :give_way => if not @concessions.has((id, rival)) {
        return @lets_past(id, rival, may_ask_others)
      }
    }
  }

  false
}

// Puts a move behind a rival, if that can be done and pays. The rival brings along every train that
// it has to wait for, and those bring others, so this can cost far more than the two alone suggest.
fn Dispatcher.lets_past(edit self, id: MoveId, rival: MoveId, may_ask_others: Bool) -> Bool {
  proved require not @order.has_booked(id)
  claim @order.keeps_bookings_of(old @order)
  claim result or @order.slots == old @order.slots

  train = @network.moves[id].train
  change = @order.way_past(id, rival, @times) else return false
  var last_put_back = id, passing = List<MoveId>()
  for span in change {
    for move in span.moves {
      if @network.moves[move].train == train {
        last_put_back = max(last_put_back, move)
      } else if span.resource == @network.resource(id) {
        passing.push(move)
      }
    }
  }

  before = @outlook().project(last_put_back + 1)
  undo = @order.apply(change)
  trial = Trial { id, passing, before, after: @outlook().project(last_put_back + 1) }
  if trial.pays(@outlook()) {
    @concessions.add((id, rival))
    return true
  }

  @order.apply(undo)
  if not may_ask_others { return false }

  // The trial may have had everyone waiting for a train that just hasn't been asked to give way
  // yet.
  stragglers = trial.after
    .filter_map((move, _) => @straggler_ahead_of(move))
    .filter(move => @network.moves[move].train != train)
  latest = stragglers.max_by(move => @delay(move)) else return false
  @gives_way(latest, may_ask_others: false)
}

// The move just ahead of this one, if it would more than double this one's delay and might give
// way.
fn Dispatcher.straggler_ahead_of(self, id: MoveId) -> MoveId? {
  ahead = try @order.ahead_of(id)
  if @times[ahead] - @times[id] <= @delay(id) or @order.is_booked(ahead) { return none }
  if contest.is_stuck_behind(@network, ahead, id) { none } else { ahead }
}

fn Dispatcher.delay(self, id: MoveId) -> Int { @times[id] - @network.moves[id].scheduled }

// A move can't hand a passed train its turn back until those between them have given way, so this
// asks them before the move is booked. Returns whether the order changed.
fn Dispatcher.brings_passed_train_up(edit self, id: MoveId) -> Bool {
  proved require not @order.has_booked(id)
  claim @order.keeps_bookings_of(old @order)
  claim result or @order.slots == old @order.slots

  move = @network.moves[id]
  resource = move.enters else return false
  owed = @passed[resource].first_where(other => {
    @order.slots[other] > @order.slots[id] + 1
      and @network.moves[other].scheduled < move.scheduled
      and not contest.is_stuck_behind(@network, id, other)
      and contest.judge(@outlook(), id, other) is :give_way
  }) else return false

  @gives_way(@order.queues[resource][@order.slots[owed] - 1], may_ask_others: false)
}

fn Dispatcher.outlook(self) -> Outlook {
  Outlook { network: @network, incidents: @incidents, order: @order, times: @times }
}

// When the trains ahead and the connecting passengers let a move be made.
fn Dispatcher.ready_time(self, id: MoveId) -> Int {
  var time = @times[id]
  for found in @order.waits(id) {
    if found is some(wait) { time = max(time, @times[wait.after] + wait.gap) }
  }

  for transfer in @network.transfers_into(id) {
    if not @order.is_booked(transfer.arrival) { continue }
    if transfer.policy.hold_until(@times[transfer.arrival]) is some(until) {
      time = max(time, until)
    }
  }

  time
}

// Puts a move off until `earliest`, and the train's later moves as far as its slack doesn't absorb
// that.
fn Dispatcher.postpone(edit self, first: MoveId, earliest: Int) {
  for id in first..=@network.route(first).last {
    ready = if id == first { earliest } else { @times[id - 1] + @network.moves[id].min_time }
    time = @incidents.clear_time(id, max(ready, @times[id]))
    if time == @times[id] { return }
    @times[id] = time
  }
}

// Runs the trains forward, and gives every move its time.
//
// There's no clock. A move is booked once all that it waits for has been, at the earliest time that
// they allow.

import ./incidents { Incidents }
import ./network { MoveId, Network }
import ./order { Order }

pub type Dispatcher {
  network: read Network,
  incidents: read Incidents,
  pub readonly order: Order,
  // For a move that isn't booked yet, this is an estimate, which can only rise.
  pub readonly times: List<Int>,
}

pub fn Dispatcher.new(network: Network, incidents: Incidents, take order: Order) -> Dispatcher {
  times = network.moves.map(move => move.scheduled)
  var dispatcher = Dispatcher { network, incidents, order, times }
  for id, move in network.moves { dispatcher.postpone(id, move.scheduled) }
  dispatcher
}

pub fn Dispatcher.run(edit self) {
  for id in @network.moves_by_schedule() { @settle(id) }
}

// Books a move, after whatever it waits for.
fn Dispatcher.settle(edit self, goal: MoveId) {
  var pending: List<MoveId> = [goal]
  while pending.last() is some(id) {
    if pending.size > @times.size { panic("no move waits for itself") }

    if @order.is_booked(id) {
      _ = pending.pop()
    } else if @order.blocker(id) is some(blocker) {
      pending.push(blocker)
    } else if @awaited_feeder(id) is some(arrival) {
      pending.push(arrival)
    } else {
      @postpone(id, @ready_time(id))
      @order.book(id)
    }
  }
}

// A feeder's arrival that has to be known before this departure is. Nothing is lost by looking,
// since a train whose feeder turns out too late is booked as if it had never waited.
fn Dispatcher.awaited_feeder(self, id: MoveId) -> MoveId? {
  @network.transfers_into(id)
    .first_where(transfer => not @order.is_booked(transfer.arrival))?.arrival
}

// When the trains ahead and the connecting passengers let a move be made.
fn Dispatcher.ready_time(self, id: MoveId) -> Int {
  var time = @times[id]
  for found in @order.waits(id) {
    if found is some(wait) { time = max(time, @times[wait.after] + wait.gap) }
  }

  for transfer in @network.transfers_into(id) {
    if transfer.policy.hold_until(@times[transfer.arrival]) is some(until) {
      time = max(time, until)
    }
  }

  time
}

// Puts a move off until `earliest`, and the train's later moves as far as its slack doesn't absorb
// that.
fn Dispatcher.postpone(edit self, first: MoveId, earliest: Int) {
  for id in first..=@network.route(first).last {
    ready = if id == first { earliest } else { @times[id - 1] + @network.moves[id].min_time }
    time = @incidents.clear_time(id, max(ready, @times[id]))
    if time == @times[id] { return }
    @times[id] = time
  }
}

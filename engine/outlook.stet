// What the present order means for a train, without booking anything.

import ./carriages { Carriages }
import ./incidents { Incidents }
import ./network { MoveId, Network, Wait }
import ./order { Order }
import ./past { Past }
import ./projection { Projection }
import ./reasons { is_hold }

pub data Outlook {
  network: read Network,
  incidents: read Incidents,
  past: read Past,
  carriages: read Carriages,
  order: read Order,
  times: [Int],
}

// The times that some moves, and every unbooked one that they wait for, would have if no more
// trains gave way. They wait only for the moves that `counts` allows.
pub fn Outlook.project(self, goals: [MoveId], counts: fn(MoveId) -> Bool) -> Projection {
  var projected = Projection(), pending = copy goals
  while pending.last() is some(id) {
    if projected.has(id) {
      _ = pending.pop()
      continue
    }

    own = Wait { after: id - 1, gap: @network.moves[id].min_time }
    [leaving, entering] = @order.waits(id)
    var time = @after_likely_feeders(id, @times[id])
    running = if id > @network.route(id).first { own } else { none }
    for found in [running, @past.carriage_wait(id), leaving, entering] {
      wait = found else continue
      if @order.is_booked(wait.after) {
        time = max(time, @times[wait.after] + wait.gap)
      } else if projected.get(wait.after) is some(known) {
        time = max(time, known + wait.gap)
      } else if counts(wait.after) {
        pending.push(wait.after)
      }
    }

    if pending.last() == id {
      projected.add(id, @incidents.clear_time(id, time))
      _ = pending.pop()
    }
  }

  projected
}

// The soonest that a train can make the move `last`, whichever trains give way from now on. It goes
// by what's in its way from the move `first` on.
pub fn Outlook.soonest(self, first: MoveId, last: MoveId) -> Int {
  var time = @times[first]
  for id in first..=last {
    if id > first { time = max(@times[id], time + @network.moves[id].min_time) }
    if id > @network.route(id).first and @order.booked_ahead_of(id - 1).last() is some(ahead) {
      time = max(time, @end_of(@network.exit_wait(ahead, id - 1)))
    }

    time = @entry_time(id, time, _ => true)
  }

  time
}

fn Outlook.end_of(self, wait: Wait) -> Int { @times[wait.after] + wait.gap }

// When incidents, booked feeders and booked trains let a move that's ready at `ready` enter its
// resource. `counts` says which of the trains ahead it waits for.
pub fn Outlook.entry_time(self, id: MoveId, ready: Int, counts: fn(MoveId) -> Bool) -> Int {
  var time = ready
  if @order.booked_ahead_of(id).last_where(counts) is some(ahead) {
    time = max(time, @end_of(@network.entry_wait(ahead, id)))
  }

  @incidents.clear_time(id, @after_booked_feeders(id, time))
}

// When a move would be made in the present order, going by the estimates of those just ahead of it.
pub fn Outlook.likely(self, id: MoveId) -> Int {
  var time = @times[id]
  if @order.is_booked(id) { return time }
  if @order.ahead_of(id) is some(ahead) {
    time = max(time, @end_of(@network.entry_wait(ahead, id)))
  }

  @incidents.clear_time(id, @after_likely_feeders(id, time))
}

// The seconds that a move has lost by letting trains that are later in the timetable go first. It's
// read from the queues, and takes no account of `now`, so reported trains count as predicted ones
// do. A move that isn't booked counts if it has a time in `projected`.
pub fn Outlook.already_lost(self, id: MoveId, projected: Projection = Projection()) -> Int {
  move = @network.moves[id]
  is_first = id == @network.route(id).first
  var free = @after_likely_feeders(id, move.scheduled), passed_until = 0
  if not is_first {
    free = max(free, (projected.get(id - 1) else @times[id - 1]) + move.min_time)
  }

  if @past.carriage_wait(id) is some(wait) {
    free = max(free, (projected.get(wait.after) else @times[wait.after]) + wait.gap)
  }

  // It may have waited on the resource that it leaves, as well as for the one that it enters.
  for entry in (if is_first { id } else { id - 1 })..=id {
    for ahead in reverse @order.queues[@network.resource(entry)][..@order.slots[entry]] {
      wait = if entry == id {
        @network.entry_wait(ahead, entry)
      } else {
        @network.exit_wait(ahead, entry)
      }

      until = (projected.get(wait.after) else @times[wait.after]) + wait.gap
      if @network.moves[ahead].scheduled <= @network.moves[entry].scheduled {
        // This earlier train held it anyway, for longer than any further ahead did.
        free = max(free, until)
        break
      }

      if @order.is_booked(ahead) or projected.has(ahead) { passed_until = max(passed_until, until) }
    }
  }

  held_until = min(@incidents.clear_time(id, passed_until), projected.get(id) else @times[id])
  max(held_until - @incidents.clear_time(id, free), 0)
}

// When a move that's ready at `ready` can be made, if it's held for the feeders that are booked.
pub inline fn Outlook.after_booked_feeders(self, id: MoveId, ready: Int) -> Int {
  claim result >= ready
  claim result == ready or any transfer in @network.transfers {
    transfer.departure == id and is_hold(@order, @times, transfer, result)
  }

  @after_feeders(id, ready, arrival => @order.is_booked(arrival))
}

// The same, if it's also held for those that only seem to be in time.
inline fn Outlook.after_likely_feeders(self, id: MoveId, ready: Int) -> Int {
  @after_feeders(id, ready, _ => true)
}

// These are inline because they're asked of every move, and few moves have a feeder.
inline fn Outlook.after_feeders(self, id: MoveId, ready: Int, counts: fn(MoveId) -> Bool) -> Int {
  var time = ready
  for transfer in @network.transfers_into(id) {
    if counts(transfer.arrival)
        and @incidents.hold_until(transfer, @times[transfer.arrival]) is some(until) {
      time = max(time, until)
    }
  }

  time
}

// What may put a move off. A draft is proved to have no other waits, and that's what keeps a
// train from being held for a connection beyond its allowed wait.

import ./incidents { Incidents }
import ./network { Transfer }
import ./order { Order, one_is_ahead }
import ./past { Past }
import ./spacing { is_paced, keeps_pace }

pub spec fn has_reasons(past: Past, incidents: Incidents, order: Order, times: [Int]) -> Bool {
  opaque

  every id, time in times {
    past.has_made(id) or is_reason(past, incidents, order, times, id, time)
  }
}

// Whether something keeps a move from being made before `time`.
pub spec fn is_reason(
  past: Past,
  incidents: Incidents,
  order: Order,
  times: [Int],
  id: Int,
  time: Int,
) -> Bool {
  opaque

  network = order.network
  times.size == network.moves.size
    and network.has(id)
    and (time == network.moves[id].scheduled
      or time == past.now
      or (network.step(id).index > 0 and time <= times[id - 1] + network.moves[id].min_time)
      or incidents.ends_at(id, time)
      or is_carriage_wait(past, times, id, time)
      or (any transfer in network.transfers {
        transfer.departure == id and is_hold(order, times, transfer, time)
      })
      or (any ahead in 0..times.size { is_entry_wait(past, order, times, ahead, id, time) })
      or any ahead in 0..times.size { is_exit_wait(order, times, ahead, id - 1, time) })
}

// The carriages may have been put off again since `time` was worked out.
pub spec fn is_carriage_wait(past: Past, times: [Int], id: Int, time: Int) -> Bool {
  past.turnaround_at(id) is some(turnaround)
    and times.get(turnaround.awaited(id)) is some(since)
    and time <= since + turnaround.gap(id)
}

pub spec fn is_hold(order: Order, times: [Int], transfer: Transfer, time: Int) -> Bool {
  order.has_booked(transfer.arrival)
    and times.get(transfer.arrival) == time - transfer.policy.transfer_time
    and time <= transfer.policy.scheduled + transfer.policy.max_wait
}

// The train ahead may have been put off again since `time` was worked out.
pub spec fn is_entry_wait(
  past: Past,
  order: Order,
  times: [Int],
  ahead: Int,
  behind: Int,
  time: Int,
) -> Bool {
  if not is_in_the_way(order, ahead, behind) { return false }
  awaited = order.network.cleared_by(ahead, behind)
  since = times.get(awaited) else return false
  until = since + order.network.margin_between(ahead, behind)
  time == until or (time < until and not past.has_made(awaited))
}

pub spec fn is_exit_wait(order: Order, times: [Int], ahead: Int, behind: Int, time: Int) -> Bool {
  is_in_the_way(order, ahead, behind)
    and order.has_booked(ahead + 1)
    and times.get(ahead + 1) == time - order.network.margin_between(ahead, behind)
}

spec fn is_in_the_way(order: Order, ahead: Int, behind: Int) -> Bool {
  order.is_ahead(ahead, behind)
    and order.has_booked(ahead)
    and order.network.moves[ahead].train != order.network.moves[behind].train
}

// What was booked still is, with the same slot and time, and no time has fallen.
pub spec fn carries_on(before: Order, earlier: [Int], after: Order, later: [Int]) -> Bool {
  identical(before.network, after.network)
    and (after.slots == before.slots or after.next_moves == before.next_moves)
    and earlier.size == before.slots.size
    and later.size == earlier.size
    and every id, time in later {
      if before.has_booked(id) {
        after.has_booked(id) and after.slots[id] == before.slots[id] and time == earlier[id]
      } else {
        time >= earlier[id]
      }
    }
}

proof fn reason_lasts(
  past: Past,
  incidents: Incidents,
  before: Order,
  earlier: [Int],
  after: Order,
  later: [Int],
  id: Int,
  time: Int,
) {
  require carries_on(before, earlier, after, later)
  require every made in 0..later.size {
    if past.has_made(made) { before.has_booked(made) }
  }

  require is_reason(past, incidents, before, earlier, id, time)
  claim is_reason(past, incidents, after, later, id, time)

  prove every a in 0..later.size {
    every b in 0..later.size {
      if is_in_the_way(before, a, b) { is_in_the_way(after, a, b) }
    }
  } by {
    one_is_ahead(after, a, b)
  }
}

// Each time that has changed needs a reason, and the others keep theirs.
pub proof fn reasons_last(
  past: Past,
  incidents: Incidents,
  before: Order,
  earlier: [Int],
  after: Order,
  later: [Int],
) {
  require carries_on(before, earlier, after, later)
  require every made in 0..later.size {
    if past.has_made(made) { before.has_booked(made) }
  }

  require has_reasons(past, incidents, before, earlier)
  require every id, time in later {
    time == earlier[id] or is_reason(past, incidents, before, earlier, id, time)
  }

  claim has_reasons(past, incidents, after, later)

  prove every id, time in later {
    if not past.has_made(id) { is_reason(past, incidents, after, later, id, time) }
  } by {
    reason_lasts(past, incidents, before, earlier, after, later, id, time)
  }
}

// A train that comes back to a resource never has to wait for itself.
pub proof fn own_moves_come_first(past: Past, times: [Int], earlier: Int, id: Int) {
  spec network = past.network

  require times.size == network.moves.size, keeps_pace(past, times)
  require every made, time in times {
    if past.has_made(made) { time <= past.now }
  }

  require 0 <= earlier <= id < times.size, not past.has_made(id)
  require network.moves[earlier].train == network.moves[id].train
  decreases id

  claim times[earlier] <= times[id]

  if earlier < id and not past.has_made(earlier) {
    own_moves_come_first(past, times, earlier, id - 1)
  }
}

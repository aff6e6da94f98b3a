// What booking each move behind the one just ahead of it guarantees about every pair of trains.

import ./order { Order, is_in_stages }
import ./past { Past }

// Each booked move keeps its distance from all that's ahead of it. Reports needn't have kept
// theirs.
pub spec fn is_spaced(past: Past, order: Order, times: [Int]) -> Bool {
  opaque

  every a in 0..times.size {
    every b in 0..times.size {
      if order.is_ahead(a, b) { keeps_behind(past, order, times, a, b) }
    }
  }
}

pub spec fn keeps_behind(past: Past, order: Order, times: [Int], ahead: Int, behind: Int) -> Bool {
  require order.is_ahead(ahead, behind)

  network = order.network
  entry = network.cleared_by(ahead, behind)
  gap = network.margin_between(ahead, behind)
  (past.has_made(ahead + 1)
      or not order.has_booked(behind + 1)
      or comes_after(order, times, behind + 1, ahead + 1, gap))
    and (past.has_made(entry)
      or past.has_made(behind)
      or not order.has_booked(behind)
      or comes_after(order, times, behind, entry, gap))
}

pub spec fn comes_after(order: Order, times: [Int], id: Int, earlier: Int, gap: Int) -> Bool {
  order.has_booked(earlier)
    and times.get(earlier) is some(since)
    and times.get(id) is some(time)
    and time >= since + gap
}

// A move has waited for the train just ahead, on the resource that it leaves and the one it enters.
pub spec fn has_waited(order: Order, times: [Int], id: Int) -> Bool {
  network = order.network
  (if order.just_ahead(id - 1) is some(ahead) {
    comes_after(order, times, id, ahead + 1, network.margin_between(ahead, id - 1))
  })
    and if order.just_ahead(id) is some(ahead) {
      comes_after(
        order,
        times,
        id,
        network.cleared_by(ahead, id),
        network.margin_between(ahead, id),
      )
    }
}

// Each booked move that's still to come has waited for its carriages.
pub spec fn keeps_turnarounds(past: Past, order: Order, times: [Int]) -> Bool {
  opaque

  every id in 0..times.size {
    if order.has_booked(id) and not past.has_made(id) { has_carriages(past, order, times, id) }
  }
}

pub spec fn has_carriages(past: Past, order: Order, times: [Int], id: Int) -> Bool {
  turnaround = past.turnaround_at(id) else return true
  comes_after(order, times, id, turnaround.awaited(id), turnaround.gap(id))
}

// No move that's still to come is before now, or sooner than the train's minimum times allow.
pub spec fn keeps_pace(past: Past, times: [Int]) -> Bool {
  opaque

  every id in 0..times.size { is_paced(past, times, id) }
}

pub spec fn is_paced(past: Past, times: [Int], id: Int) -> Bool {
  network = past.network
  network.has(id)
    and id < times.size
    and (past.has_made(id)
      or network.step(id).index == 0
      or times[id] >= max(past.now, times[id - 1] + network.moves[id].min_time))
}

pub proof fn booking_keeps_spacing(past: Past, before: Order, after: Order, times: [Int], id: Int) {
  require identical(past.network, before.network), times.size == before.slots.size
  require after.books(id, before), has_waited(before, times, id)
  require is_spaced(past, before, times), keeps_pace(past, times)
  require past.has_no_head_on(), is_in_stages(past, before.slots)
  claim is_spaced(past, after, times)

  network = before.network
  prove every a in 0..times.size {
    if before.is_ahead(a, id - 1) and not past.has_made(a + 1) {
      comes_after(before, times, id, a + 1, network.margin_between(a, id - 1))
    }
  } by {
    if before.just_ahead(id - 1) is some(last) and last != a {
      prove keeps_behind(past, before, times, a, last)
    }
  }

  prove every a in 0..times.size {
    if before.is_ahead(a, id) and not past.has_made(network.cleared_by(a, id)) {
      comes_after(before, times, id, network.cleared_by(a, id), network.margin_between(a, id))
    }
  } by {
    if before.just_ahead(id) is some(last) and last != a {
      prove keeps_behind(past, before, times, a, last)
      prove is_paced(past, times, a + 1)
      prove past.is_one_way(network.moves[id].enters else never)
      prove if past.has_made(last) {
        network.moves[a].is_reversed == network.moves[last].is_reversed
      }

      cases network.cleared_by(last, id) == last, network.cleared_by(a, id) == a
    }
  }

  prove every a in 0..times.size {
    every b in 0..times.size {
      if after.is_ahead(a, b) { keeps_behind(past, after, times, a, b) }
    }
  }
}

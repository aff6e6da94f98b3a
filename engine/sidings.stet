// Finds the order that the dispatcher starts from, and with it which carriages stay at their
// platform and which are taken to go to a siding.

import ../situation { BadSituation }
import ./carriages { Carriages }
import ./first_come
import ./incidents { Incidents }
import ./network { MoveId }
import ./order { Order, is_in_stages }
import ./past { Past }
import ./positions { Positions }
import ./turnarounds { Turnaround }
import ./untangle

pub fn first_order(incidents: Incidents, past: Past, carriages: Carriages) -> Order
    fails BadSituation {
  proved require past.is_sound()
  claim if succeeds {
    identical(result.network, past.network) and result.next_moves == past.next_moves
  }

  claim if succeeds { is_in_stages(past, result.slots) and past.has_no_head_on() }

  // Only this search can refuse the reports, and it knows nothing of turnarounds. It moves no train
  // that hasn't set out, so none goes ahead of its carriages.
  network = past.network
  positions = Positions.new(network, past)
  first_moves = untangle.moves_back_to_order(network, positions)
  var order = Order.new(network, incidents, past, carriages, positions, first_moves)

  standing = standing_turnarounds(past)
  broken = order.reserve_all(standing)
  if moves_with_fewer_sidings(carriages, positions, standing, broken) is some(moves) {
    order = Order.new(network, incidents, past, carriages, positions, moves)
    _ = order.reserve_all(standing)
  }

  order
}

// There's a way if the carriages of the `broken` turnarounds go to sidings. This looks for one in
// which each of those that still do has to. It's none if they all have to.
fn moves_with_fewer_sidings(
  carriages: Carriages,
  start: Positions,
  standing: [Turnaround],
  broken: [Turnaround],
) -> List<MoveId>? {
  if broken.is_empty() { return none }

  // Usually none is needed, so they're tried all together, and then by halves.
  var in_sidings = Set.of(broken), best: List<MoveId>? = none, groups: List<[Turnaround]> = [broken]
  while groups.pop() is some(group) {
    kept = standing.filter(turnaround => not in_sidings.has(turnaround) or group.has(turnaround))
    if find_way(carriages, (copy start).with_standing(kept), group) is some(moves) {
      best = moves
      in_sidings.retain(turnaround => not group.has(turnaround))
    } else if group.size > 1 {
      groups.extend([group[group.size / 2..], group[..group.size / 2]])
    }
  }

  best
}

// Moves that leave every train in turn. If none are found, it's because of the `doubtful`
// turnarounds.
fn find_way(carriages: Carriages, start: Positions, doubtful: [Turnaround]) -> List<MoveId>? {
  var positions = copy start
  for is_cautious in [false, true] {
    positions.undo_to(start.made.size)
    if first_come.run(carriages, edit positions, is_cautious) { return positions.made }
  }

  // A search that fails is slow, so a turnaround that got stuck is only searched for by itself.
  if doubtful.first_where(turnaround => not positions.has_finished(turnaround.next)) is some(stuck)
      and (doubtful.size > 1 or untangle.is_trapped(carriages.network, start, stuck.first)) {
    return none
  }

  untangle.moves_back_to_order(carriages.network, start) catch _ { return none }
}

// The turnarounds whose carriages stay at their platform, if there's a way.
fn standing_turnarounds(past: Past) -> List<Turnaround> {
  past.network.turnarounds.filter(turnaround => {
    turnaround.platform_gap is not none
      and past.turnarounds[turnaround.next] is not none
      and (past.has(turnaround.start) or not is_displaced(past, turnaround))
  })
}

// Whether the reports put another train at the carriages' platform after they came. Of two trains
// that came in the same second, the one that was due first came first.
fn is_displaced(past: Past, turnaround: Turnaround) -> Bool {
  network = past.network
  (came, due) = (past.times[turnaround.arrival], network.moves[turnaround.arrival].scheduled)
  past.has(turnaround.arrival) and network.users[network.resource(turnaround.arrival)].any(id => {
    network.moves[id].train != turnaround.first
      and past.has(id)
      and ((past.times[id], network.moves[id].scheduled) > (came, due)
        or (past.is_reported[id + 1] and past.times[id + 1] > came))
  })
}

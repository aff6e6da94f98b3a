// Finds the order that the dispatcher starts from, and with it which carriages stay at their
// platform and which are taken to go to a siding.

import ../situation { BadSituation }
import ./carriages { Carriages }
import ./incidents { Incidents }
import ./network { MoveId, Network }
import ./order { Order, is_in_stages }
import ./past { Past }
import ./positions { Positions }
import ./turns { Turn }
import ./untangle

pub fn first_order(incidents: Incidents, past: Past, carriages: Carriages) -> Order
    fails BadSituation {
  proved require past.is_sound()
  claim if succeeds {
    identical(result.network, past.network) and result.next_moves == past.next_moves
  }

  claim if succeeds { is_in_stages(past, result.slots) and past.has_no_head_on() }

  // Only this search can refuse the reports, and it knows nothing of turnarounds. It moves no train
  // that hasn't set out, so none goes ahead of its carriages.
  network = past.network
  positions = Positions.new(network, past)
  first_moves = untangle.moves_back_to_order(network, positions)
  var order = Order.new(network, incidents, past, carriages, positions, first_moves)

  standing = standing_turns(past)
  var broken = List<Turn>()
  for turn in order.reserve_all(standing) {
    if not makes_room(edit order, carriages, turn) { broken.push(turn) }
  }

  if moves_with_fewer_sidings(network, positions, standing, broken) is some(moves) {
    order = Order.new(network, incidents, past, carriages, positions, moves)
    _ = order.reserve_all(standing)
  }

  order
}

// Has the trains that come between a turn's two wait for them. That nearly always works, and it
// stays far closer to the timetable than a search does. Returns whether it did.
fn makes_room(edit order: Order, carriages: Carriages, turn: Turn) -> Bool {
  claim order.keeps_bookings_of(old order)

  workings = Set.of(order.intruders(turn).map(id => carriages.working(id)))
  var closed = copy order
  if not closed.close_up([turn], [], id => workings.has(carriages.working(id)), _ => []) {
    return false
  }

  order = closed
  true
}

// There's a way if the carriages of the `broken` turns go to sidings. This looks for one that does
// without each of those in turn. It's none if they're all needed.
fn moves_with_fewer_sidings(
  network: Network,
  start: Positions,
  standing: [Turn],
  broken: [Turn],
) -> List<MoveId>? {
  var in_sidings = copy broken, best: List<MoveId>? = none
  for turn in broken {
    kept = standing.filter(each => each == turn or not in_sidings.has(each))
    positions = (copy start).with_standing(kept)
    if untangle.is_trapped(network, positions, turn.first) { continue }
    best = untangle.moves_back_to_order(network, positions) catch _ { continue }
    in_sidings.retain(each => each != turn)
  }

  best
}

// The turns whose carriages stay at their platform, if there's a way.
fn standing_turns(past: Past) -> List<Turn> {
  past.network.turns.in_order.filter(turn => {
    turn.platform_gap is not none
      and past.turns[turn.next] is not none
      and (past.has(turn.start) or not is_displaced(past, turn))
  })
}

// Whether the reports put another train at the carriages' platform after they came. Of two trains
// that came in the same second, the one that was due first came first.
fn is_displaced(past: Past, turn: Turn) -> Bool {
  network = past.network
  (came, due) = (past.times[turn.arrival], network.moves[turn.arrival].scheduled)
  past.has(turn.arrival) and network.users[network.resource(turn.arrival)].any(id => {
    network.moves[id].train != turn.first
      and past.has(id)
      and ((past.times[id], network.moves[id].scheduled) > (came, due)
        or (past.is_reported[id + 1] and past.times[id + 1] > came))
  })
}

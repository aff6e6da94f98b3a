// Finds the order that the dispatcher starts from, and with it which carriages stay at their
// platform and which are taken to go to a siding.

import ../situation { BadSituation }
import ./carriages { Carriages }
import ./incidents { Incidents }
import ./order { Order, is_in_stages }
import ./past { Past }
import ./positions { Positions }
import ./turns { Turn }
import ./untangle

pub fn first_order(incidents: Incidents, past: Past, carriages: Carriages) -> Order
    fails BadSituation {
  proved require past.is_sound()
  claim if succeeds {
    identical(result.network, past.network) and result.next_moves == past.next_moves
  }

  claim if succeeds { is_in_stages(past, result.slots) and past.has_no_head_on() }

  // Only this search can refuse the reports, and it knows nothing of turnarounds. It moves no train
  // that hasn't set out, so none goes ahead of its carriages.
  network = past.network
  positions = Positions.new(network, past)
  first_moves = untangle.moves_back_to_order(network, positions)
  var order = Order.new(network, incidents, past, carriages, positions, first_moves)

  for turn in standing_turns(past) {
    if order.is_unbroken(turn) { order.reserve(turn) }
  }

  order
}

// The turns whose carriages stay at their platform, if there's a way.
fn standing_turns(past: Past) -> List<Turn> {
  past.network.turns.in_order.filter(turn => {
    turn.platform_gap is not none
      and past.turns[turn.next] is not none
      and (past.has(turn.start) or not is_displaced(past, turn))
  })
}

// Whether the reports put another train at the carriages' platform after they came. Of two trains
// that came in the same second, the one that was due first came first.
fn is_displaced(past: Past, turn: Turn) -> Bool {
  network = past.network
  (came, due) = (past.times[turn.arrival], network.moves[turn.arrival].scheduled)
  past.has(turn.arrival) and network.users[network.resource(turn.arrival)].any(id => {
    network.moves[id].train != turn.first
      and past.has(id)
      and ((past.times[id], network.moves[id].scheduled) > (came, due)
        or (past.is_reported[id + 1] and past.times[id + 1] > came))
  })
}

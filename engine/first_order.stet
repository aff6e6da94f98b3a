// Finds the order that the dispatcher starts from. It only has to be free of gridlock, since the
// dispatcher improves on it.
//
// Timetable order will do if every train is in turn (positions.stet). Otherwise some moves have to
// come first, to get them all back in turn. Those are a *way*, and one is found in two stages.
//
// The first stage ignores carriages that stand at a platform, and only it can refuse the reports:
// - untangle.stet gets the trains back in turn one by one, by the quick search in search.stet.
// - tangle.stet is its last resort for a train that gets stuck. It gathers the few trains that are
//   caught up with that one, a *tangle*, and gives them the thorough search.
//
// That way may send a train to a platform where carriages do stand, which then need a siding. So in
// the second stage, sidings.stet looks for another way that leaves them there:
// - It tries first_come.stet, which lets the trains go as they come and doesn't search.
// - If that gets stuck it untangles them again, but skips the last resort if many are out of turn.

import ../situation { BadSituation }
import ./carriages { Carriages }
import ./incidents { Incidents }
import ./network { MoveId }
import ./order { Order, is_in_stages }
import ./past { Past }
import ./positions { Positions }
import ./sidings
import ./untangle { NoWay, Untangling }

pub fn find(incidents: Incidents, past: Past, carriages: Carriages) -> Order fails BadSituation {
  proved require past.is_sound()
  claim if succeeds {
    identical(result.network, past.network) and result.next_moves == past.next_moves
  }

  claim if succeeds { is_in_stages(past, result.slots) and past.has_no_head_on() }

  network = past.network
  positions = Positions.new(network, past)
  way = way_with_any_sidings(positions) catch problem {
    fail :gridlock(network.timetable.trains[problem.stuck].name)
  }

  var order = Order.new(network, incidents, past, carriages, positions, way)
  standing = sidings.standing_turnarounds(past)
  broken = order.reserve_all(standing)
  if sidings.way_with_fewer(carriages, positions, standing, broken) is some(better) {
    order = Order.new(network, incidents, past, carriages, positions, better)
    _ = order.reserve_all(standing)
  }

  order
}

// No train goes ahead of its carriages, since one that hasn't set out moves only in timetable
// order.
fn way_with_any_sidings(start: Positions) -> List<MoveId> fails NoWay {
  var untangling = Untangling(start)
  loop {
    match untangling.attempt() {
      :way(moves) => return moves
      :stuck(train) => untangling.add_tangle(train)
    }
  }
}

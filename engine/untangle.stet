// Finds a way back to timetable order, when reports show trains out of turn.
//
// The timetable's order may then lead to a gridlock, so some moves have to come first. This only
// finds an order that works. The dispatcher improves on it.

part tangle

import ../situation { BadSituation }
import ./network { MoveId, Network, TrainId }
import ./positions { Positions }
import ./search
import ./tracks { ResourceId }

// To avoid a siding, the last resort may send carriages round all day before other trains that are
// out of turn have moved. With more of those than this, that's slow and does more harm than good.
const max_trains_for_siding = 20

// Moves that can be made one after another, and that leave every train in turn.
pub fn moves_back_to_order(network: Network, start: Positions) -> List<MoveId> fails BadSituation {
  var trains = start.trains_out_of_turn(), promoted = Set<TrainId>(), tangles = List<Tangle>()
  loop {
    var positions = clear_tangles(network, start, edit tangles)
    trains.retain(train => not tangles.any(tangle => tangle.trains.has(train)))
    stuck = settle_one_by_one(edit positions, trains) else return positions.made

    // An earlier train may have been sent into this one's way, so try again with this one first.
    if stuck != trains[0] and promoted.add(stuck) {
      trains.sort_by(train => train != stuck)
    } else if trains.size > max_trains_for_siding
        and trains.any(each => start.leaves_carriages(each)) {
      fail :gridlock(network.timetable.trains[stuck].name)
    } else {
      tangles.push(Tangle(network, start, stuck, [stuck]))
    }
  }
}

// Whether a train and those in its way would be stuck even with the railway to themselves. That's
// far quicker to find out than that there's no way for all the trains.
pub fn is_trapped(network: Network, positions: Positions, train: TrainId) -> Bool {
  var involved: List<TrainId> = [positions.current_trip(train)], index = 0
  while involved.get(index) is some(each) {
    for blocker in first_blockers(network, positions, each) { involved.push_unique(blocker) }
    index += 1
  }

  _ = moves_back_to_order(network, positions.with_only(involved)) catch _ { return true }
  false
}

// The first trains that this one's carriages would come up against.
fn first_blockers(network: Network, positions: Positions, train: TrainId) -> List<TrainId> {
  for trip in positions.trips(train) {
    for id in positions.next_moves[trip]..=network.routes[trip].last {
      blockers = positions.blockers(id).filter(blocker => blocker != train)
      if not blockers.is_empty() { return blockers }
    }
  }

  []
}

// Returns the first train that couldn't be got back in turn.
fn settle_one_by_one(edit positions: Positions, trains: [TrainId]) -> TrainId? {
  for index, train in trains {
    if not search.quick(edit positions, train, left_for_later: trains[index + 1..]) { return train }
  }

  none
}

// Finds a way back to timetable order, when reports show trains out of turn.
//
// The timetable's order may then lead to a gridlock, so some moves have to come first. This only
// finds an order that works. The dispatcher improves on it.

part tangle

import ../situation { BadSituation }
import ./network { MoveId, Network, TrainId }
import ./positions { Positions }
import ./tracks { ResourceId }

// Whether a gridlock can be avoided is an NP-complete question, so one train's search has to stop
// somewhere.
const max_positions_tried = 20_000

// To avoid a siding, the last resort may send carriages round all day before other trains that are
// out of turn have moved. With more of those than this, that's slow and does more harm than good.
const max_trains_for_siding = 20

// Moves that can be made one after another, and that leave every train in turn.
pub fn moves_back_to_order(network: Network, start: Positions) -> List<MoveId> fails BadSituation {
  var trains = start.trains_out_of_turn(), promoted = Set<TrainId>(), tangles = List<Tangle>()
  loop {
    var positions = clear_tangles(network, start, edit tangles)
    trains.retain(train => not tangles.any(tangle => tangle.trains.has(train)))
    stuck = settle_one_by_one(network, edit positions, trains) else return positions.made

    // An earlier train may have been sent into this one's way, so try again with this one first.
    if stuck != trains[0] and promoted.add(stuck) {
      trains.sort_by(train => train != stuck)
    } else if trains.size > max_trains_for_siding
        and trains.any(each => start.leaves_carriages(each)) {
      fail :gridlock(network.timetable.trains[stuck].name)
    } else {
      tangles.push(Tangle(network, start, stuck, [stuck]))
    }
  }
}

// Whether a train and those in its way would be stuck even with the railway to themselves. That's
// far quicker to find out than that there's no way for all the trains.
pub fn is_trapped(network: Network, positions: Positions, train: TrainId) -> Bool {
  var involved: List<TrainId> = [positions.current_trip(train)], index = 0
  while involved.get(index) is some(each) {
    for blocker in first_blockers(network, positions, each) { involved.push_unique(blocker) }
    index += 1
  }

  _ = moves_back_to_order(network, positions.with_only(involved)) catch _ { return true }
  false
}

// The first trains that this one's carriages would come up against.
fn first_blockers(network: Network, positions: Positions, train: TrainId) -> List<TrainId> {
  for trip in positions.trips(train) {
    for id in positions.next_moves[trip]..=network.routes[trip].last {
      blockers = positions.blockers(id).filter(blocker => blocker != train)
      if not blockers.is_empty() { return blockers }
    }
  }

  []
}

// Returns the first train that couldn't be got back in turn.
fn settle_one_by_one(network: Network, edit positions: Positions, trains: [TrainId]) -> TrainId? {
  for index, train in trains {
    search = Search { targets: [train], left_for_later: trains[index + 1..] }
    if not search.run(network, edit positions) { return train }
  }

  none
}

// Looks for moves that put the targets in turn, along with any other train that it moves.
data Search {
  targets: List<TrainId>,
  // These may stay out of turn.
  left_for_later: [TrainId] = [],
  // These may be moved even if they're in nobody's way.
  helpers: List<TrainId> = [],
}

// A point in a search: how many moves had been made, and the runs still to try from there, each
// given by its last move.
data Fork { made: Size, runs: Deque<MoveId> }

// Goes depth first. If it succeeds, it leaves the moves made.
fn Search.run(self, network: Network, edit positions: Positions) -> Bool {
  start = positions.made.size
  var forks = List<Fork>(), tried = Set<List<(MoveId, Int?)>>()
  while tried.size < max_positions_tried {
    var trains = Set.of(@targets)
    for id in positions.made[start..] { trains.add(network.moves[id].train) }
    unsettled = trains.keys()
      .filter(train => not positions.is_in_turn(train) and not @left_for_later.has(train))
    if unsettled.is_empty() { return true }

    if tried.add(trains.map(train => positions.place_of(train)).sorted_by(place => place.0)) {
      forks.push(Fork { made: positions.made.size, runs: @choices(network, positions, unsettled) })
    }

    while forks.last() is some(fork) and fork.runs.is_empty() { _ = forks.pop() }
    edit fork = forks.last() else return false
    positions.undo_to(fork.made)
    positions.run_to(fork.runs.pop_front() else panic("empty forks were dropped"))
  }

  false
}

// A run to a refuge almost never does harm, so only the last resort looks for alternatives to one.
fn Search.choices(
  self,
  network: Network,
  positions: Positions,
  take unsettled: List<TrainId>,
) -> Deque<MoveId> {
  if @helpers.is_empty() and run_to_refuge(network, positions, unsettled) is some(id) {
    return Deque.of([id])
  }

  helpers = @helpers.map(helper => positions.current_trip(helper))
  for helper in helpers { unsettled.push_unique(helper) }

  // Getting a train off the railway can't do any harm at all, and leaves fewer moves to consider.
  if helpers.first_where(train => can_finish(network, positions, train)) is some(train) {
    return Deque.of([network.routes[train].last])
  }

  useful_runs(network, positions, unsettled)
}

// Whether a train that hasn't finished has a clear run off the railway.
fn can_finish(network: Network, positions: Positions, train: TrainId) -> Bool {
  next = positions.next_moves[train]
  last = network.routes[train].last
  for id in next..=last {
    if not positions.blockers(id).is_empty() { return false }
  }

  next <= last and not positions.leaves_carriages(train)
}

// A clear run to a refuge, for an unsettled train or else for one that's in its way, and so on. It
// goes to the first refuge where the train is in turn, or to the last that it can reach.
fn run_to_refuge(network: Network, positions: Positions, take involved: List<TrainId>) -> MoveId? {
  var index = 0
  while involved.get(index) is some(train) {
    var refuge: MoveId? = none
    for id in positions.next_moves[train]..=network.routes[train].last {
      blockers = positions.blockers(id)
      for blocker in blockers { involved.push_unique(blocker) }
      if not blockers.is_empty() { break }

      if positions.is_refuge(id) {
        refuge = id
        if positions.has_turn(id) { break }
      }
    }

    if refuge is not none { return refuge }
    index += 1
  }

  none
}

// What the unsettled trains could do, and the trains in their way, and so on. A clear run to where
// a train is in turn nearly always works, so those come before single steps.
fn useful_runs(
  network: Network,
  positions: Positions,
  take involved: List<TrainId>,
) -> Deque<MoveId> {
  var runs = Deque<MoveId>(), steps = List<MoveId>(), index = 0
  while involved.get(index) is some(train) {
    first = positions.next_moves[train]
    for id in first..=network.routes[train].last {
      blockers = positions.blockers(id)
      for blocker in blockers { involved.push_unique(blocker) }
      if not blockers.is_empty() { break }

      if positions.has_turn(id) {
        runs.push_back(id)
        break
      }

      if id == first { steps.push(id) }
    }

    index += 1
  }

  for id in steps { runs.push_back(id) }
  runs
}

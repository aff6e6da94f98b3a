// Two searches for moves that put trains back in turn. If one succeeds, it leaves its moves made.
//
// A *run* is one or more moves that a train makes in one go, and is given by the last of them.

import ./network { MoveId, TrainId }
import ./positions { Positions }

// Whether a gridlock can be avoided is an NP-complete question, so each search has to stop
// somewhere.
const max_positions_tried = 20_000

// Puts one train in turn, and moves others only to get them out of its way. Those end up in turn
// too, unless they're `left_for_later`. A run to a refuge almost never does harm, so this looks for
// no alternative to one, and can miss a way that there is.
pub fn quick(edit positions: Positions, train: TrainId, left_for_later: [TrainId]) -> Bool {
  depth_first(edit positions, [train], left_for_later, (reached, unsettled) => {
    if run_to_refuge(reached, unsettled) is some(id) {
      [id]
    } else {
      useful_runs(reached, unsettled)
    }
  })
}

// Puts all of these trains in turn. It tries every move of each, even of one that's in nobody's
// way, so it's only for a few trains.
pub fn thorough(edit positions: Positions, trains: [TrainId]) -> Bool {
  depth_first(edit positions, trains, [], (reached, unsettled) => {
    trips = trains.map(train => reached.current_trip(train))

    // Getting a train off the railway can't do any harm at all, and leaves fewer moves to consider.
    if trips.first_where(trip => can_finish(reached, trip)) is some(trip) {
      return [reached.network.routes[trip].last]
    }

    var movable = copy unsettled
    for trip in trips { movable.push_unique(trip) }
    useful_runs(reached, movable)
  })
}

// A point in a search: how many moves had been made, and the runs still to try from there.
data Fork { made: Size, runs: Deque<MoveId> }

// Puts the targets in turn, along with any other train that it moves and that isn't
// `left_for_later`. `runs_from` is given those that are still out of turn, and lists the runs to
// try, best first.
fn depth_first(
  edit positions: Positions,
  targets: [TrainId],
  left_for_later: [TrainId],
  runs_from: fn(Positions, List<TrainId>) -> List<MoveId>,
) -> Bool {
  start = positions.made.size
  var forks = List<Fork>(), tried = Set<List<(MoveId, Int?)>>()
  while tried.size < max_positions_tried {
    var trains = Set.of(targets)
    for id in positions.made[start..] { trains.add(positions.network.moves[id].train) }
    unsettled = trains.keys()
      .filter(train => not positions.is_in_turn(train) and not left_for_later.has(train))
    if unsettled.is_empty() { return true }

    if tried.add(trains.map(train => positions.place_of(train)).sorted_by(place => place.0)) {
      runs = Deque.of(runs_from(positions, unsettled))
      forks.push(Fork { made: positions.made.size, runs })
    }

    while forks.last() is some(fork) and fork.runs.is_empty() { _ = forks.pop() }
    edit fork = forks.last() else return false
    positions.undo_to(fork.made)
    positions.run_to(fork.runs.pop_front() else panic("empty forks were dropped"))
  }

  false
}

// Whether a train that hasn't finished has a clear run off the railway.
fn can_finish(positions: Positions, train: TrainId) -> Bool {
  next = positions.next_moves[train]
  last = positions.network.routes[train].last
  next <= last
    and not positions.leaves_carriages(train)
    and positions.first_blocker(next, last) is none
}

// A clear run to a refuge, for one of these trains or else for one that's in its way, and so on. It
// goes to the first refuge where the train is in turn, or to the last that it can reach.
fn run_to_refuge(positions: Positions, take trains: List<TrainId>) -> MoveId? {
  var survey = Survey { trains }
  loop {
    reach =
      try survey.next_reach(positions, id => positions.has_turn(id) and positions.is_refuge(id))
    if reach.goal is some(id) { return id }
    for id in reverse reach.first..reach.end {
      if positions.is_refuge(id) { return id }
    }
  }
}

// What these trains could do, and the trains in their way, and so on. A clear run to where a train
// is in turn nearly always works, so those come before single steps.
fn useful_runs(positions: Positions, take trains: List<TrainId>) -> List<MoveId> {
  var survey = Survey { trains }, runs = List<MoveId>(), steps = List<MoveId>()
  while survey.next_reach(positions, id => positions.has_turn(id)) is some(reach) {
    if reach.goal is some(id) { runs.push(id) }
    if reach.first < reach.end { steps.push(reach.first) }
  }

  runs + steps
}

// Looks down the line from each of some trains, then from those that are in their way, and so on.
data Survey { trains: List<TrainId>, done: Size = 0 }

// A train is free to make the moves first..end, none of which is a goal, and then any `goal`.
data Reach { first: MoveId, end: MoveId, goal: MoveId? = none }

// How far the next train could go, up to its first goal, if the others stayed put.
fn Survey.next_reach(edit self, positions: Positions, is_goal: fn(MoveId) -> Bool) -> Reach? {
  train = try @trains.get(@done)
  @done += 1

  (first, last) = (positions.next_moves[train], positions.network.routes[train].last)
  for id in first..=last {
    blockers = positions.blockers(id)
    for blocker in blockers { @trains.push_unique(blocker) }
    if not blockers.is_empty() { return Reach { first, end: id } }
    if is_goal(id) { return Reach { first, end: id, goal: id } }
  }

  Reach { first, end: last + 1 }
}

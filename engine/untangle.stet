// Finds a way back to timetable order, when reports show trains out of turn. first_order.stet says
// what that's used for.

part tangle

import ./network { MoveId, TrainId }
import ./positions { Positions }
import ./search
import ./tracks { ResourceId }

// No way was found for this train and those that it's caught up with.
pub data NoWay { stuck: TrainId }

pub type Attempt =
  // These moves can be made one after another, and leave every train in turn.
  | way(List<MoveId>)
  // This train can't be got back in turn by itself.
  | stuck(TrainId)

// If an attempt gets stuck, the caller can give up, or add a tangle for that train and try again.
pub type Untangling {
  start: read Positions,
  // The trains that are out of turn and in no tangle, in the order that they're tried.
  pub readonly loose: List<TrainId>,
  // Those that have been moved to the front of that list, which each is only once.
  promoted: Set<TrainId> = Set(),
  tangles: List<Tangle> = [],
}

pub fn Untangling.new(start: Positions) -> Untangling {
  Untangling { start, loose: start.trains_out_of_turn() }
}

// Clears the tangles, and then gets the loose trains back in turn one by one.
pub fn Untangling.attempt(edit self) -> Attempt fails NoWay {
  loop {
    var positions = clear_tangles(@start, edit @tangles)
    @loose.retain(train => not @tangles.any(tangle => tangle.trains.has(train)))
    stuck = settle_one_by_one(edit positions, @loose) else return :way(positions.made)
    if stuck == @loose[0] or not @promoted.add(stuck) { return :stuck(stuck) }

    // An earlier train may have been sent into this one's way, so try again with this one first.
    @loose.sort_by(train => train != stuck)
  }
}

// Turns to the last resort for a train that got stuck.
pub fn Untangling.add_tangle(edit self, stuck: TrainId) fails NoWay {
  @tangles.push(Tangle(@start, stuck, [stuck]))
}

// Returns the first train that couldn't be got back in turn.
fn settle_one_by_one(edit positions: Positions, trains: [TrainId]) -> TrainId? {
  for index, train in trains {
    if not search.quick(edit positions, train, left_for_later: trains[index + 1..]) { return train }
  }

  none
}

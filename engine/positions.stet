// Where the trains are, without regard to time.
//
// A train is *in turn* if all the trains that the timetable puts on its resource before it have
// gone ahead of it. If every train is, they can all finish in timetable order.

import ../situation { BadSituation }
import ./network { MoveId, Network, TrainId }
import ./past { Past }

pub type Positions {
  network: read Network,
  next_moves: List<MoveId>,
  // For each resource, the moves that brought the trains that are on it, from front to back.
  // Reports can put several on a platform, and those leave in the order that they came.
  pub readonly occupants: List<List<MoveId>> = [],
  // For each resource, the moves onto it that the reports don't show, in timetable order.
  expected: List<List<MoveId>> = [],
}

pub fn Positions.new(network: Network, past: Past) -> Positions fails BadSituation {
  var positions = Positions { network, next_moves: past.next_moves }
  for resource in network.resources {
    var occupants = resource.users.filter(id => past.has(id) and not past.has(id + 1))
    occupants.sort_by_int(id => past.times[id])
    if resource.kind is :single_track
        and occupants.first_where(id => not network.can_follow(occupants[0], id))
          is some(opposing) {
      fail :head_on(network.train_name(occupants[0]), network.train_name(opposing))
    }

    positions.occupants.push(occupants)
    positions.expected.push(resource.users.filter(id => not past.has(id)))
  }

  positions
}

pub fn Positions.trains_out_of_turn(self) -> List<TrainId> {
  List.filled_by(@next_moves.size, train => Int(train)).filter(train => not @is_in_turn(train))
}

pub fn Positions.is_in_turn(self, train: TrainId) -> Bool {
  route = @network.routes[train]
  entry = @next_moves[train] - 1
  if not route.first <= entry < route.last { return true }

  occupants = @occupants[@network.resource(entry)]
  place = occupants.find(entry) else panic("a train is on the resource that it last entered")
  @has_turn(entry) and not occupants[place + 1..].any(behind => @is_due_before(behind, entry))
}

// Whether no other train is still to enter a resource before this move does, by the timetable.
fn Positions.has_turn(self, id: MoveId) -> Bool {
  for other in @expected[@network.resource(id)] {
    if not @is_due_before(other, id) { break }

    train = @network.moves[other].train
    if train != @network.moves[id].train and other >= @next_moves[train] { return false }
  }

  true
}

fn Positions.is_due_before(self, a: MoveId, b: MoveId) -> Bool {
  @network.moves[a].scheduled < @network.moves[b].scheduled
}

// Which trains are still waiting for which others' carriages.
//
// A *working* is a train that has its carriages, followed by the *later trips* that they're still
// to form. A train with no turnarounds is a working by itself.

import ./network { MoveId, Network, TrainId }
import ./past { Past }

// A working goes by the id of its first train.
pub type WorkingId = Int

// `number` counts a working's trips from 0.
data Trip { working: WorkingId, number: Int = 0, next: TrainId? = none }

pub type Carriages {
  pub readonly network: read Network,
  // One for each train.
  trips: List<Trip>,
}

pub fn Carriages.new(past: Past) -> Carriages {
  network = past.network
  var trips = List.filled_by(network.routes.size, train => Trip { working: train })
  for turnaround in network.turnarounds {
    if past.turnarounds[turnaround.next] is none or past.has(turnaround.start) { continue }
    trips[turnaround.first].next = turnaround.next
    Trip { working, number, .. } = trips[turnaround.first]
    trips[turnaround.next] = Trip { working, number: number + 1 }
  }

  Carriages { network, trips }
}

fn Carriages.trip(self, id: MoveId) -> Trip { @trips[@network.moves[id].train] }

pub fn Carriages.working(self, id: MoveId) -> WorkingId { @trip(id).working }

// The train that's waiting for this one's carriages.
pub fn Carriages.next_trip(self, train: TrainId) -> TrainId? { @trips[train].next }

// Whether a move is on a later trip of another's working.
pub fn Carriages.is_later_trip(self, id: MoveId, other: MoveId) -> Bool {
  @working(id) == @working(other) and @trip(id).number > @trip(other).number
}

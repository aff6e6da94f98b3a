// The order in which trains use each resource, and how far each train has been *booked*, which is
// to say given its final times.
//
// No move ever waits for itself, however indirectly, and that's what rules out a gridlock. It's
// true of the order that this starts with, and every change here has to keep it so.

import ./network { MoveId, Network, Wait }

pub type Order {
  network: read Network,
  // For each resource, the moves that enter it.
  pub readonly queues: List<List<MoveId>>,
  // For each move that enters a resource, its position in that queue.
  pub readonly slots: List<Int>,
  // For each train, its first move that isn't booked.
  next_moves: List<MoveId>,
}

pub fn Order.new(network: Network) -> Order {
  queues = network.resources.map(resource => resource.users)
  var slots = List.filled(network.moves.size, 0)
  for queue in queues {
    for slot, id in queue { slots[id] = slot }
  }

  Order { network, queues, slots, next_moves: network.routes.map(route => route.first) }
}

pub fn Order.is_booked(self, id: MoveId) -> Bool { id < @next_moves[@network.moves[id].train] }

pub fn Order.book(edit self, id: MoveId) {
  train = @network.moves[id].train
  if id != @next_moves[train] { panic("a train's moves are booked in order") }
  @next_moves[train] += 1
}

// The move that enters the same resource just before this one.
fn Order.ahead_of(self, id: MoveId) -> MoveId? {
  resource = try @network.moves[id].enters
  @queues[resource].get(@slots[id] - 1)
}

// What a move waits for on the resource that it leaves, and on the one that it enters.
pub fn Order.waits(self, id: MoveId) -> [Wait?; 2] {
  left_behind = if id > @network.route(id).first { @ahead_of(id - 1) } else { none }
  [
    left_behind.map(ahead => @network.exit_wait(ahead, id - 1)),
    @ahead_of(id).map(ahead => @network.entry_wait(ahead, id)),
  ]
}

// A move that has to be booked before this one can be.
pub fn Order.blocker(self, id: MoveId) -> MoveId? {
  next = @next_moves[@network.moves[id].train]
  if next < id { return next }

  for found in @waits(id) {
    if found is some(wait) and not @is_booked(wait.after) { return wait.after }
  }

  none
}

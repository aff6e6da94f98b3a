// The order in which trains use each resource, and how far each train has been *booked*, which is
// to say given its final times.
//
// No move ever waits for itself, however indirectly, and that's what rules out a gridlock. It's
// true of the order that this starts with, and every change here has to keep it so.

import ./network { MoveId, Network, TrainId, Wait }
import ./past { Past }
import ./positions { Positions }
import ./tracks { ResourceId }

pub type Order {
  network: read Network,
  // For each resource, the moves that enter it.
  pub readonly queues: List<List<MoveId>>,
  // For each move that enters a resource, its position in that queue.
  pub readonly slots: List<Int>,
  // For each train, its first move that isn't booked.
  next_moves: List<MoveId>,
}

// A new order for part of a resource's queue, from the slot `first` on.
pub data Span { resource: ResourceId, first: Int, moves: List<MoveId> }

// Starts with the past booked. Next come `first_moves`, which have to leave every train in turn,
// and then the rest in timetable order.
pub fn Order.new(
  network: Network,
  past: Past,
  positions: Positions,
  first_moves: [MoveId],
) -> Order {
  var ranks = List.filled(network.moves.size, first_moves.size)
  for rank, id in first_moves { ranks[id] = rank }

  var queues = List<List<MoveId>>(), slots = List.filled(network.moves.size, 0)
  for resource, users in network.users {
    var queue = users.filter(id => past.has(id + 1))
    queue.sort_by_int(id => past.times[id + 1])
    queue.extend(positions.occupants[resource])
    queue.extend(users.filter(id => not past.has(id)).sorted_by(id => ranks[id]))
    for slot, id in queue { slots[id] = slot }
    queues.push(queue)
  }

  Order { network, queues, slots, next_moves: past.next_moves }
}

pub fn Order.is_booked(self, id: MoveId) -> Bool { id < @next_moves[@network.moves[id].train] }

pub fn Order.book(edit self, id: MoveId) {
  train = @network.moves[id].train
  if id != @next_moves[train] { panic("a train's moves are booked in order") }
  @next_moves[train] += 1
}

// The move that enters the same resource just before this one.
pub fn Order.ahead_of(self, id: MoveId) -> MoveId? {
  resource = try @network.moves[id].enters
  @queues[resource].get(@slots[id] - 1)
}

// For each resource, the moves that are queued behind an unbooked one that's later in the
// timetable.
pub fn Order.passed_moves(self) -> List<List<MoveId>> {
  @queues.map(queue => {
    var passed = List<MoveId>(), latest = 0
    for id in queue {
      if @is_booked(id) { continue }
      due = @network.moves[id].scheduled
      if due < latest { passed.push(id) } else { latest = due }
    }

    passed
  })
}

// What a move waits for on the resource that it leaves, and on the one that it enters.
pub fn Order.waits(self, id: MoveId) -> [Wait?; 2] {
  left_behind = if id > @network.route(id).first { @ahead_of(id - 1) } else { none }
  [
    left_behind.map(ahead => @network.exit_wait(ahead, id - 1)),
    @ahead_of(id).map(ahead => @network.entry_wait(ahead, id)),
  ]
}

// A move that has to be booked before this one can be.
pub fn Order.blocker(self, id: MoveId) -> MoveId? {
  next = @next_moves[@network.moves[id].train]
  if next < id { return next }

  for found in @waits(id) {
    if found is some(wait) and not @is_booked(wait.after) { return wait.after }
  }

  none
}

// The feeders' arrivals that aren't booked yet, and that a departure might still be held for.
pub fn Order.feeders(self, id: MoveId, times: [Int]) -> List<MoveId> {
  @network.transfers_into(id).filter_map(transfer => {
    is_in_time = transfer.policy.hold_until(times[transfer.arrival]) is not none
    if is_in_time and not @is_booked(transfer.arrival) { transfer.arrival } else { none }
  })
}

// Whether a move can be made, in the present order, before a train goes any further.
pub fn Order.can_precede(self, id: MoveId, train: TrainId, times: [Int]) -> Bool {
  @progress_without(@next_moves[train], Map(), id, times) is not none
}

// How to reorder the queues so that `rival` is made before `held`. It's none if the held move's
// train is in the way or is owed its turn.
//
// All the moves that this takes keep their order, and so do all the others, which come after them.
// So the new order can't have a gridlock if the old one had none.
pub fn Order.way_past(self, held: MoveId, rival: MoveId, times: [Int]) -> List<Span>? {
  train = @network.moves[held].train
  places = @queue_places(held)
  progress = try @progress_without(held, places, rival, times)
  var change = List<Span>()
  for resource, first in places {
    rest = @queues[resource][first..]
    untouched = rest.find_where(id => {
      user = @network.moves[id].train
      user != train and id >= progress[user]
    })

    touched = rest[..untouched else rest.size]
    if touched.any(id => @network.moves[id].train != train) {
      moves = touched.sorted_by(id => @network.moves[id].train == train)
      change.push(Span { resource, first, moves })
    }
  }

  change
}

// Makes a change that's just been worked out, and returns the one that would undo it.
pub fn Order.apply(edit self, take change: List<Span>) -> ignorable List<Span> {
  for edit span in change {
    for index in 0..span.moves.size {
      slot = span.first + index
      @slots[span.moves[index]] = slot
      swap(edit span.moves[index], edit @queues[span.resource][slot])
    }
  }

  change
}

// For each resource that a train enters from the move `first` on, its first slot in that queue.
fn Order.queue_places(self, first: MoveId) -> Map<ResourceId, Int> {
  var places = Map<ResourceId, Int>()
  for id in reverse first..@network.route(first).last { places[@network.resource(id)] = @slots[id] }

  places
}

// How far each train has to go for `goal` to be made before `held`, as the first move that it
// needn't make. It's none if that can't be done. The held move's train is *idle*, and gives up its
// turns on the resources in `places`, and no others.
fn Order.progress_without(
  self,
  held: MoveId,
  places: Map<ResourceId, Int>,
  goal: MoveId,
  times: [Int],
) -> List<MoveId>? {
  // A train that's on time keeps every turn that the timetable gave it. If it lost one, its delay
  // would have no cause.
  is_on_time = times[held] == @network.moves[held].scheduled
  idle = @network.moves[held].train

  var progress = copy @next_moves, needed: List<MoveId> = [goal]
  while needed.pop() is some(target) {
    train = @network.moves[target].train
    if target < progress[train] { continue }
    if train == idle and target >= held { return none }

    for id in progress[train]..=target {
      needed.extend(@feeders(id, times))
      if id > @network.routes[train].first
          and @ahead_skipping(held, places, id - 1) is some(ahead) {
        needed.push(@network.exit_wait(ahead, id - 1).after)
      }

      if @ahead_skipping(held, places, id) is some(ahead) {
        needed.push(@network.entry_wait(ahead, id).after)
      }

      // A train that takes the idle one's turn has to go on until it's out of its way.
      if @network.moves[id].enters is some(resource)
          and places.get(resource) is some(slot)
          and slot < @slots[id] {
        turn = @network.moves[@queues[resource][slot]].scheduled
        if is_on_time and turn < @network.moves[id].scheduled { return none }
        needed.push(id + 1)
      }
    }

    progress[train] = target + 1
  }

  progress
}

// The move ahead of this one in its queue, apart from the turns that the idle train gives up.
fn Order.ahead_skipping(self, held: MoveId, places: Map<ResourceId, Int>, id: MoveId) -> MoveId? {
  var ahead = try @ahead_of(id)
  if not places.has(@network.resource(id)) { return ahead }

  while @network.moves[ahead].train == @network.moves[held].train and ahead >= held {
    ahead = try @ahead_of(ahead)
  }

  ahead
}

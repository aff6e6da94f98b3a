// The order in which trains use each resource, and how far each train has been *booked*, which is
// to say given its final times.
//
// No move ever waits for itself, however indirectly, and that's what rules out a gridlock. It's
// true of the order that this starts with, and every change here has to keep it so.

part reserving

import ./carriages { Carriages }
import ./incidents { Incidents }
import ./layout
import ./network { MoveId, Network, TrainId, Wait, is_arrival }
import ./past { Past }
import ./positions { Positions, lists_occupants }
import ./rehearsal { Rehearsal }
import ./standstill { Standstill }
import ./tracks { ResourceId }
import ./turnarounds { Turnaround }

pub type Order {
  pub readonly network: read Network,
  incidents: read Incidents,
  past: read Past,
  carriages: read Carriages,
  // For each resource, the moves that enter it.
  pub readonly queues: List<List<MoveId>>,
  // For each move that enters a resource, its position in that queue.
  pub readonly slots: List<Int>,
  // For each train, its first move that isn't booked.
  pub readonly next_moves: List<MoveId>,
  // The turnarounds whose carriages keep their platform, by each of the two moves onto it.
  reserved: Map<MoveId, Turnaround> = Map(),
}
  claim @queues.size == @network.users.size and @slots.size == @network.moves.size
  claim @next_moves.size == @network.routes.size
  claim every resource, queue in @queues { is_queue(@network, @slots, resource, queue) }
  claim books_from_front(@network, @slots, @next_moves)

// The queue has the moves that enter the resource, each in its slot, and no others.
spec fn is_queue(network: Network, slots: [Int], resource: Int, queue: [MoveId]) -> Bool {
  slots.size == network.moves.size
    and (every slot, id in queue {
      network.has(id) and network.moves[id].enters == resource and slots[id] == slot
    })
    and every id, move in network.moves {
      if move.enters == resource { queue.get(slots[id]) == id }
    }
}

// In each queue, the booked moves come first.
spec fn books_from_front(network: Network, slots: [Int], next_moves: [MoveId]) -> Bool {
  opaque

  slots.size == network.moves.size and every a in 0..slots.size {
    every b in 0..slots.size {
      if network.share_resource(a, b) and slots[a] < slots[b] and network.is_made(next_moves, b) {
        network.is_made(next_moves, a)
      }
    }
  }
}

pub spec fn Order.is_ahead(self, a: Int, b: Int) -> Bool {
  @network.share_resource(a, b) and @slots[a] < @slots[b]
}

pub proof fn one_is_ahead(order: Order, a: Int, b: Int) {
  require order.network.share_resource(a, b), a != b
  claim order.is_ahead(a, b) or order.is_ahead(b, a)

  resource = order.network.moves[a].enters else never
  prove is_queue(order.network, order.slots, resource, order.queues[resource])
}

pub spec fn Order.has_booked(self, id: Int) -> Bool { @network.is_made(@next_moves, id) }

// The two differ only in the order of moves that aren't booked.
pub spec fn Order.keeps_bookings_of(self, other: Order) -> Bool {
  identical(@network, other.network)
    and @next_moves == other.next_moves
    and every id, slot in @slots {
      if @has_booked(id) { slot == other.slots[id] }
    }
}

// A new order for part of a resource's queue, from the slot `first` on.
pub data Span { resource: ResourceId, first: Int, moves: List<MoveId> }

// The span has just the moves that are in its slots now, and none of those is booked.
pub spec fn Order.fits(self, span: Span) -> Bool {
  opaque

  end = span.first + span.moves.size
  @queues.get(span.resource) is some(queue)
    and 0 <= span.first <= end <= queue.size
    and span.moves.all_distinct(id => id)
    and (every id in span.moves {
      @network.has(id)
        and @network.moves[id].enters == span.resource
        and span.first <= @slots[id] < end
        and not @has_booked(id)
    })
    and every slot in span.first..end { span.moves.has(queue[slot]) }
}

pub spec fn Order.can_apply(self, change: [Span]) -> Bool {
  change.all_distinct(span => span.resource) and every span in change { @fits(span) }
}

// Whether a change rearranges the slots `before` into those `after`.
pub spec fn rearranges(change: [Span], before: [Int], after: [Int]) -> Bool {
  after.size == before.size
    and (every span in change { span.is_in(after) })
    and every id, slot in after {
      slot == before[id] or any span in change { span.moves.has(id) }
    }
}

spec fn Span.is_in(self, slots: [Int]) -> Bool {
  every index, id in @moves { slots.get(id) == @first + index }
}

// Starts with the past booked. Next come `first_moves`, which have to leave every train in turn,
// and then the rest in timetable order.
pub fn Order.new(
  network: Network,
  incidents: Incidents,
  past: Past,
  carriages: Carriages,
  positions: Positions,
  first_moves: [MoveId],
) -> Order {
  from network, incidents, past, carriages
  proved require identical(past.network, network) and past.is_sound()
  proved require every resource, occupants in positions.occupants {
    lists_occupants(past, resource, occupants)
  }

  claim identical(result.network, network) and result.next_moves == past.next_moves
  claim is_in_stages(past, result.slots)

  var ranks = List.filled(network.moves.size, first_moves.size)
  for rank, id in first_moves { ranks[id] = rank }

  var queues = List<List<MoveId>>(), slots = List.filled(network.moves.size, 0)
  for resource in 0..network.users.size {
    invariant queues.size == resource and slots.size == network.moves.size
    invariant every each, done in queues {
      is_queue(network, slots, each, done) and is_by_progress(past, done)
    }

    queue = first_queue(past, resource, positions.occupants[resource], ranks)
    set_slots(edit slots, 0, queue)
    queues.push(queue)
  }

  Order { network, incidents, past, carriages, queues, slots, next_moves: past.next_moves }
}

// Trains that have left a resource are ahead of those that are on it, and then come the rest.
pub spec fn is_in_stages(past: Past, slots: [Int]) -> Bool {
  every a in 0..slots.size {
    every b in 0..slots.size {
      if past.network.share_resource(a, b) and slots[a] < slots[b] {
        stage(past, a) <= stage(past, b)
      }
    }
  }
}

// It's 0 if the train has left the resource that this move enters, 1 if it's on it, and
// otherwise 2.
spec fn stage(past: Past, id: Int) -> Int {
  if not past.network.is_made(past.next_moves, id) { return 2 }
  if past.network.is_made(past.next_moves, id + 1) { 0 } else { 1 }
}

spec fn is_by_progress(past: Past, queue: [MoveId]) -> Bool {
  every j in 0..queue.size {
    every i in 0..j { stage(past, queue[i]) <= stage(past, queue[j]) }
  }
}

fn first_queue(
  past: Past,
  resource: ResourceId,
  occupants: [MoveId],
  ranks: [Int],
) -> List<MoveId> {
  proved require past.is_sound() and lists_occupants(past, resource, occupants)
  claim layout.lists_users(past.network.moves, resource, result) and is_by_progress(past, result)

  users = past.network.users[resource]
  gone = ordered(users.filter(id => past.has(id + 1)), id => past.times[id + 1])
  coming = ordered(users.filter(id => not past.has(id)), id => ranks[id])
  prove lists_stage(past, users, 0, gone)
  prove lists_stage(past, users, 1, occupants)
  prove lists_stage(past, users, 2, coming)
  proof stages_join(past, resource, users, gone, occupants, coming)
  gone + occupants + coming
}

spec fn lists_stage(past: Past, users: [Int], wanted: Int, ids: [Int]) -> Bool {
  ids.all_distinct(id => id)
    and (every id in ids { users.has(id) and stage(past, id) == wanted })
    and every id in users {
      if stage(past, id) == wanted { ids.has(id) }
    }
}

proof fn stages_join(
  past: Past,
  resource: Int,
  users: [Int],
  gone: [Int],
  occupants: [Int],
  coming: [Int],
) {
  require layout.lists_users(past.network.moves, resource, users)
  require lists_stage(past, users, 0, gone)
  require lists_stage(past, users, 1, occupants)
  require lists_stage(past, users, 2, coming)
  claim layout.lists_users(past.network.moves, resource, gone + occupants + coming)
  claim is_by_progress(past, gone + occupants + coming)

  prove every id in users { (gone + occupants + coming).has(id) }
}

fn ordered(take ids: List<MoveId>, key: fn(MoveId) -> Int) -> List<MoveId> {
  proved require ids.all_distinct(id => id)
  claim result.all_distinct(id => id)
  claim (every id in result { ids.has(id) }) and every id in ids { result.has(id) }

  ids.sort_by_int(key)
  ids
}

fn set_slots(edit slots: List<Int>, first: Int, moves: [MoveId]) {
  proved require moves.all_distinct(id => id)
  claim slots.size == old slots.size
  claim every index, id in moves { slots.get(id) == first + index }
  claim every id, slot in slots { moves.has(id) or slot == (old slots)[id] }

  for index, id in moves { slots[id] = first + index }
}

pub fn Order.is_booked(self, id: MoveId) -> Bool { id < @next_moves[@network.moves[id].train] }

// Every move that's ahead of this one is booked.
pub spec fn Order.is_clear(self, id: Int) -> Bool {
  every other in 0..@slots.size {
    if @is_ahead(other, id) { @has_booked(other) }
  }
}

// This order is `before` with one more move booked, which is its train's next.
pub spec fn Order.books(self, id: Int, before: Order) -> Bool {
  identical(@network, before.network)
    and @slots == before.slots
    and @network.has(id)
    and before.next_moves[@network.moves[id].train] == id
    and every other in 0..@slots.size {
      @has_booked(other) == (other == id or before.has_booked(other))
    }
}

pub fn Order.book(edit self, id: MoveId) {
  proved require @is_clear(id)
  claim @books(id, old self)

  train = @network.moves[id].train
  if id != @next_moves[train] { panic("a train's moves are booked in order") }
  @next_moves[train] += 1
}

// Whether a move enters the same resource as another, some time after it.
pub fn Order.follows(self, id: MoveId, other: MoveId) -> Bool {
  @network.resource(id) == @network.resource(other) and @slots[id] > @slots[other]
}

// The moves that enter the same resource after this one.
pub fn Order.queued_behind(self, id: MoveId) -> [MoveId] {
  @queues[@network.resource(id)][@slots[id] + 1..]
}

// A train's move onto the resource that `id` leaves, if it's queued behind the train that makes
// `id`.
pub fn Order.follower(self, id: MoveId, train: TrainId) -> MoveId? {
  if id == @network.route(id).first { return none }
  @queued_behind(id - 1).first_where(other => @network.moves[other].train == train)
}

// The booked moves that enter the same resource before this one.
pub fn Order.booked_ahead_of(self, id: MoveId) -> [MoveId] {
  resource = @network.moves[id].enters else return []
  earlier = @queues[resource][..@slots[id]]
  earlier[..earlier.partition_point(other => @is_booked(other))]
}

// The move that enters the same resource just before this one.
pub fn Order.ahead_of(self, id: MoveId) -> MoveId? {
  claim @network.has(id) and result == @just_ahead(id)

  resource = try @network.moves[id].enters
  @queues[resource].get(@slots[id] - 1)
}

pub spec fn Order.just_ahead(self, id: Int) -> MoveId? {
  opaque

  claim if result is some(ahead) { @is_ahead(ahead, id) }
  claim every other in 0..@slots.size {
    if @is_ahead(other, id) {
      result is some(ahead) and (other == ahead or @is_ahead(other, ahead))
    }
  }

  resource = try (try @network.moves.get(id)).enters
  (try @queues.get(resource)).get(@slots[id] - 1)
}

// For each resource, the moves that are queued behind an unbooked one that's later in the
// timetable.
pub fn Order.passed_moves(self) -> List<List<MoveId>> {
  @queues.map(queue => {
    var passed = List<MoveId>(), latest = 0
    for id in queue {
      if @is_booked(id) { continue }
      due = @network.moves[id].scheduled
      if due < latest { passed.push(id) } else { latest = due }
    }

    passed
  })
}

// What a move waits for on the resource that it leaves, and on the one that it enters.
pub fn Order.waits(self, id: MoveId) -> [Wait?; 2] {
  claim if @just_ahead(id - 1) is some(ahead) {
    result[0] is some(wait)
      and wait.after == ahead + 1
      and wait.gap == @network.margin_between(ahead, id - 1)
  } else {
    result[0] is none
  }

  claim if @just_ahead(id) is some(ahead) {
    result[1] is some(wait)
      and wait.after == @network.cleared_by(ahead, id)
      and wait.gap == @network.margin_between(ahead, id)
  } else {
    result[1] is none
  }

  left_behind = if id > @network.route(id).first { @ahead_of(id - 1) } else { none }
  [
    left_behind.map(ahead => @network.exit_wait(ahead, id - 1)),
    @ahead_of(id).map(ahead => @network.entry_wait(ahead, id)),
  ]
}

// A move that has to be booked before this one can be.
pub fn Order.blocker(self, id: MoveId) -> MoveId? {
  claim if result is none { @is_clear(id) }
  claim if result is none and @just_ahead(id - 1) is some(ahead) { @has_booked(ahead + 1) }
  claim if result is none and @just_ahead(id) is some(ahead) {
    @has_booked(@network.cleared_by(ahead, id))
  }

  next = @next_moves[@network.moves[id].train]
  if next < id { return next }

  for found in @waits(id) {
    if found is some(wait) and not @is_booked(wait.after) { return wait.after }
  }

  none
}

// The feeders' arrivals that aren't booked yet, and that a departure might still be held for.
pub fn Order.feeders(self, id: MoveId, time_of: fn(MoveId) -> Int) -> List<MoveId> {
  @network.transfers_into(id).filter_map(transfer => {
    is_in_time = @incidents.hold_until(transfer, time_of(transfer.arrival)) is not none
    if is_in_time and not @is_booked(transfer.arrival) { transfer.arrival } else { none }
  })
}

// Whether a move can be made, in the present order, before a train goes any further.
pub fn Order.can_precede(self, id: MoveId, train: TrainId, times: [Int]) -> Bool {
  idle = Standstill.new(@carriages, times, @next_moves[train])
  not @is_plainly_behind(idle, id) and @progress_without(idle, Map(), id, times) is not none
}

// A quick look for an idle move ahead of a train on its next section, if it needs that for `id`.
fn Order.is_plainly_behind(self, idle: Standstill, id: MoveId) -> Bool {
  next = @next_moves[@network.moves[id].train]
  var departure = if is_arrival(next) { next + 1 } else { next }
  if departure > id { return false }

  while @ahead_of(departure) is some(ahead) and not @is_booked(ahead) {
    if idle.has_on_any_trip(ahead) { return true }
    departure = ahead
  }

  false
}

// How to reorder the queues so that `rival` is made before any idle move. It's none if an idle
// train is in the way or is owed its turn.
//
// All the moves that this takes keep their order, and so do all the others, which come after them.
// So the new order can't have a gridlock if the old one had none. That leaves turnarounds aside,
// which are for `allowing_for_turnarounds`.
pub fn Order.way_past(self, idle: Standstill, rival: MoveId, times: [Int]) -> List<Span>? {
  claim if result is some(spans) { @can_apply(spans) }

  places = @queue_places(idle)
  progress = try @progress_without(idle, places, rival, times)
  var change = List<Span>()
  for resource, first in places {
    invariant every span in change { not _rest.has(span.resource) }

    rest = @queues[resource][first..]
    untouched = rest.find_where(
      id => not idle.has_on_any_trip(id) and id >= progress[@network.moves[id].train]
    )
    touched = rest[..untouched else rest.size]
    if touched.any(id => not idle.has_on_any_trip(id)) {
      change.push(@putting_last(resource, first, touched.size, id => idle.has_on_any_trip(id)))
    }
  }

  change
}

// Puts the moves that yield at the back of `count` slots of a queue.
fn Order.putting_last(
  self,
  resource: ResourceId,
  first: Int,
  count: Size,
  yields: fn(MoveId) -> Bool,
) -> Span {
  proved require @is_open_from(resource, first)
  claim @fits(result) and result.resource == resource

  touched = @queues[resource][first..first + count]
  Span { resource, first, moves: touched.sorted_by(yields) }
}

spec fn Order.is_open_from(self, resource: Int, slot: Int) -> Bool {
  @queues.get(resource) is some(queue) and queue.get(slot) is some(id) and not @has_booked(id)
}

// Makes a change that's just been worked out, and returns the one that would undo it.
pub fn Order.apply(edit self, change: [Span]) -> ignorable List<Span> {
  proved require @can_apply(change)
  claim @can_apply(result) and @keeps_bookings_of(old self)
  claim rearranges(change, old @slots, @slots) and rearranges(result, @slots, old @slots)

  var undo = List<Span>()
  for index, span in change {
    invariant @keeps_bookings_of(old self) and undo.size == index

    invariant rearranges(change[..index], old @slots, @slots)
      and rearranges(undo, @slots, old @slots)

    undo.push(@apply_span(span))
  }

  undo
}

fn Order.apply_span(edit self, span: Span) -> Span {
  proved require @fits(span)
  claim @fits(result) and result.resource == span.resource and @keeps_bookings_of(old self)
  claim span.is_in(@slots) and result.is_in(old @slots)
  claim every id, slot in @slots {
    slot == (old @slots)[id]
      or (@network.moves[id].enters == span.resource
        and span.moves.has(id)
        and result.moves.has(id))
  }

  claim every other: Span {
    if other.resource != span.resource and (old self).fits(other) { @fits(other) }
  }

  replaced = copy @queues[span.resource][span.first..span.first + span.moves.size]
  overwrite(edit @queues[span.resource], span.first, span.moves)
  set_slots(edit @slots, span.first, span.moves)
  Span { resource: span.resource, first: span.first, moves: replaced }
}

fn overwrite(edit queue: List<MoveId>, first: Int, moves: [MoveId]) {
  claim queue.size == old queue.size
  claim every slot, id in queue { id == (moves.get(slot - first) else (old queue)[slot]) }

  for index, id in moves { queue[first + index] = id }
}

// For each resource that an idle move enters, the first slot that one has in its queue.
fn Order.queue_places(self, idle: Standstill) -> Map<ResourceId, Int> {
  claim every resource, slot in result { @is_open_from(resource, slot) }

  var places = Map<ResourceId, Int>()
  for _, stop in idle.stops {
    first = stop.move
    if @is_booked(first) { panic("a booked move can't be idle") }
    for id in first..@network.route(first).last {
      resource = @network.resource(id)
      places[resource] = min(@slots[id], places.get(resource) else @slots[id])
    }
  }

  places
}

// How far each train has to go for `goal` to be made before any idle move, as the first move that
// it needn't make. It's none if that can't be done. The idle moves give up their turns, unless
// `places` is empty.
fn Order.progress_without(
  self,
  idle: Standstill,
  places: Map<ResourceId, Int>,
  goal: MoveId,
  times: [Int],
) -> List<MoveId>? {
  var progress = copy @next_moves, needed: List<MoveId> = [goal]
  while needed.pop() is some(target) {
    train = @network.moves[target].train
    if target < progress[train] { continue }
    if idle.has_on_any_trip(target) { return none }

    for id in progress[train]..=target {
      needed.extend(@feeders(id, arrival => idle.estimate(times, arrival)))
      if @past.carriage_wait(id) is some(wait) { needed.push(wait.after) }
      if id > @network.routes[train].first
          and @ahead_skipping(idle, places, id - 1) is some(ahead) {
        needed.push(@network.exit_wait(ahead, id - 1).after)
      }

      if @ahead_skipping(idle, places, id) is some(ahead) {
        needed.push(@network.entry_wait(ahead, id).after)
      }

      // A train that takes an idle one's turn has to go on until it's out of its way.
      if @network.moves[id].enters is some(resource)
          and places.get(resource) is some(slot)
          and slot < @slots[id] {
        idle_due = @network.moves[@queues[resource][slot]].scheduled
        if idle.is_on_time and idle_due < @network.moves[id].scheduled { return none }
        needed.push(id + 1)
      }
    }

    progress[train] = target + 1
  }

  progress
}

// The move ahead of this one in its queue, apart from the turns that idle moves give up. Carriages
// can't give up a platform that they already stand at.
fn Order.ahead_skipping(
  self,
  idle: Standstill,
  places: Map<ResourceId, Int>,
  id: MoveId,
) -> MoveId? {
  var ahead = try @ahead_of(id)
  if places.is_empty() { return ahead }

  while idle.has_on_any_trip(@occupied_by(ahead)) { ahead = try @ahead_of(ahead) }
  ahead
}

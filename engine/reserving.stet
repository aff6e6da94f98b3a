// Keeps a platform for the carriages that stand there. In its queue, nothing then comes between the
// first train and the next.

part of order

// Whether no train that's still to come is queued between a turnaround's two.
fn Order.is_unbroken(self, turnaround: Turnaround) -> Bool {
  ahead = @ahead_of(turnaround.start) else return false
  ahead == turnaround.arrival or (@is_booked(ahead) and not @is_booked(turnaround.start))
}

// Keeps the platform for each turnaround that it can, and returns the others that are still to
// come.
pub fn Order.reserve_all(edit self, turnarounds: [Turnaround]) -> List<Turnaround> {
  claim @keeps_bookings_of(old self)

  var broken = List<Turnaround>()
  for turnaround in turnarounds {
    if @is_unbroken(turnaround) {
      @reserve(turnaround)
    } else if not @is_booked(turnaround.start) {
      broken.push(turnaround)
    }
  }

  broken
}

fn Order.reserve(edit self, turnaround: Turnaround) {
  @reserved[turnaround.arrival] = turnaround
  @reserved[turnaround.start] = turnaround
}

// The turnaround that keeps the platform which a move enters.
pub fn Order.reservation(self, id: MoveId) -> Turnaround? { @reserved.get(id) }

// The move that brought the carriages onto the resource that a move enters. That's the move itself,
// unless they were standing there already.
pub fn Order.occupied_by(self, id: MoveId) -> MoveId { @reserved.get(id)?.arrival else id }

// The move that takes the carriages off the resource that a move leaves. That's the move itself,
// unless they go on standing there.
pub fn Order.vacated_by(self, id: MoveId) -> MoveId {
  if @reserved.get(id - 1) is some(turnaround) { turnaround.start + 1 } else { id }
}

// Adds whatever turnarounds call for to a change that lets trains past idle ones. The idle moves
// also go behind what those trains form at their platforms, and later trips lose the turns that
// they can't keep. It's none if that can't be done. The order itself is left as it was.
pub fn Order.allowing_for_turnarounds(
  edit self,
  idle: Standstill,
  take change: List<Span>,
  times: [Int],
) -> List<Span>? {
  proved require @can_apply(change)
  claim @keeps_bookings_of(old self) and @slots == old @slots
  claim if result is some(spans) { @can_apply(spans) }

  if @reserved.is_empty() and not idle.has_later_trips() { return change }

  moved = change.flat_map(span => span.moves)
  put_back = moved.filter(id => idle.has_on_any_trip(id))
  undo = @apply(change)
  broken =
    moved.filter_map(id => @reservation(id)).filter(turnaround => not @is_unbroken(turnaround))
  var rehearsal = Rehearsal.new(@past, @next_moves, put_back)
  if broken.is_empty() and rehearsal.find_knot(self, _ => []) is none {
    @apply(undo)
    return change
  }

  var closed = copy self
  @apply(undo)
  is_done = closed.close_up(
    broken,
    put_back,
    id => idle.has_on_any_trip(id),
    id => { @feeders(id, arrival => idle.estimate(times, arrival)) },
  )

  if is_done { @change_to(closed) } else { none }
}

// The change that would give this order another's queues.
fn Order.change_to(self, other: Order) -> List<Span> {
  proved require other.keeps_bookings_of(self)
  claim @can_apply(result)

  var change = List<Span>()
  for resource in 0..@queues.size {
    invariant every span in change { span.resource < resource }

    if @span_to(other, resource) is some(span) { change.push(span) }
  }

  change
}

fn Order.span_to(self, other: Order, resource: ResourceId) -> Span? {
  proved require other.keeps_bookings_of(self)
  claim if result is some(span) { @fits(span) and span.resource == resource }

  (queue, wanted) = (@queues[resource], other.queues[resource])
  if queue == wanted { return none }
  if queue.size != wanted.size { panic("a queue has the same moves in any order") }

  var first = 0, end = queue.size
  while queue[first] == wanted[first] { first += 1 }
  while queue[end - 1] == wanted[end - 1] { end -= 1 }

  span = Span { resource, first, moves: wanted[first..end] }
  proof difference_fits(self, other, span)
  span
}

// Where two orders of one queue differ, they have the same moves, and none of those is booked.
proof fn difference_fits(order: Order, other: Order, span: Span) {
  require other.keeps_bookings_of(order), 0 <= span.resource < order.queues.size

  spec queue = order.queues[span.resource]
  spec wanted = other.queues[span.resource]
  spec end = span.first + span.moves.size

  require 0 <= span.first <= end <= queue.size, wanted.size == queue.size
  require span.moves == wanted[span.first..end], queue.get(span.first) != wanted.get(span.first)
  require every slot in 0..queue.size { span.first <= slot < end or queue[slot] == wanted[slot] }

  claim order.fits(span)

  prove is_queue(order.network, order.slots, span.resource, queue)
  prove is_queue(order.network, other.slots, span.resource, wanted)
  prove not order.has_booked(queue[span.first])
}

// Keeps the platform for these broken turnarounds, by putting the trains that come between behind
// them. That may tie knots, and so may the moves that were just `put_back`. Each is undone by
// putting back a move that `yields`, and the other moves have to be able to wait for their
// `feeders`. If this returns false, it found no such way, and the order is left with a gridlock.
pub fn Order.close_up(
  edit self,
  turnarounds: [Turnaround],
  put_back: [MoveId],
  yields: fn(MoveId) -> Bool,
  feeders: fn(MoveId) -> List<MoveId>,
) -> Bool {
  claim @keeps_bookings_of(old self)

  var rehearsal = Rehearsal.new(@past, @next_moves, put_back)
  for turnaround in turnarounds {
    intruders = @intruders(turnaround)
    for id in intruders { rehearsal.reconsider(id) }
    if intruders.first() is some(first) { @put_back(first, turnaround.start, yields) }
    @reserve(turnaround)
  }

  // This ends, since moves that yield only ever go behind those that don't.
  while rehearsal.find_knot(self, id => if yields(id) { [] } else { feeders(id) }) is some(knot) {
    (ahead, behind) =
      knot.filter_map(id => (try @yielding_to(id, yields), id)).last() else return false
    @put_back(ahead, @vacated_by(behind + 1) - 1, yields)
    rehearsal.reconsider(ahead)
  }

  true
}

// The moves that are still to come between a turnaround's two trains.
pub fn Order.intruders(self, turnaround: Turnaround) -> List<MoveId> {
  queue = @queues[@network.resource(turnaround.start)]
  queue[@slots[turnaround.arrival] + 1..@slots[turnaround.start]].filter(id => not @is_booked(id))
}

// The move that brings the train just ahead of this one, if it could be put behind.
fn Order.yielding_to(self, id: MoveId, yields: fn(MoveId) -> Bool) -> MoveId? {
  ahead = @occupied_by(try @ahead_of(id))
  if yields(ahead) and not yields(id) and not @is_booked(ahead) { ahead } else { none }
}

// Of the moves that are queued from `first` to `last`, puts those that yield at the back. A train
// whose carriages stand there only yields along with the one that brings them.
fn Order.put_back(edit self, first: MoveId, last: MoveId, yields: fn(MoveId) -> Bool) {
  claim @keeps_bookings_of(old self)

  if @is_booked(first) { panic("a booked move can't be put back") }
  count = @slots[last] + 1 - @slots[first]
  span =
    @putting_last(@network.resource(first), @slots[first], count, id => yields(@occupied_by(id)))
  _ = @apply_span(span)
}

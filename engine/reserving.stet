// Keeps a platform for the carriages that stand there. In its queue, nothing then comes between the
// first train and the next.

part of order

// Whether no train that's still to come is queued between a turn's two.
fn Order.is_unbroken(self, turn: Turn) -> Bool {
  ahead = @ahead_of(turn.start) else return false
  ahead == turn.arrival or (@is_booked(ahead) and not @is_booked(turn.start))
}

// Keeps the platform for each turn that it can, and returns the others that are still to come.
pub fn Order.reserve_all(edit self, turns: [Turn]) -> List<Turn> {
  claim @keeps_bookings_of(old self)

  var broken = List<Turn>()
  for turn in turns {
    if @is_unbroken(turn) {
      @reserve(turn)
    } else if not @is_booked(turn.start) {
      broken.push(turn)
    }
  }

  broken
}

fn Order.reserve(edit self, turn: Turn) {
  @reserved[turn.arrival] = turn
  @reserved[turn.start] = turn
}

// The turn that keeps the platform which a move enters.
pub fn Order.reservation(self, id: MoveId) -> Turn? { @reserved.get(id) }

// The move that brought the carriages onto the resource that a move enters. That's the move itself,
// unless they were standing there already.
pub fn Order.occupied_by(self, id: MoveId) -> MoveId { @reserved.get(id)?.arrival else id }

// The move that takes the carriages off the resource that a move leaves. That's the move itself,
// unless they go on standing there.
pub fn Order.vacated_by(self, id: MoveId) -> MoveId {
  if @reserved.get(id - 1) is some(turn) { turn.start + 1 } else { id }
}

// The reserved turns that a change has let other trains into.
pub fn Order.broken_by(self, change: [Span]) -> List<Turn> {
  var broken = List<Turn>()
  for span in change {
    for id in span.moves {
      if @reserved.get(id) is some(turn) and not @is_unbroken(turn) { broken.push_unique(turn) }
    }
  }

  broken
}

// Keeps the platform for these broken turns, by putting the trains that come between behind them.
// Moves that `yields` allows are then put back wherever else they have to be to avoid a gridlock,
// and no further. Other moves have to be able to wait for their `feeders`. If this returns false,
// there's no such way, and the order is left with a gridlock.
pub fn Order.close_up(
  edit self,
  turns: [Turn],
  yields: fn(MoveId) -> Bool,
  feeders: fn(MoveId) -> List<MoveId>,
) -> Bool {
  claim @keeps_bookings_of(old self)

  var rehearsal = Rehearsal.new(@network, @next_moves)
  for turn in turns {
    intruders = @intruders(turn)
    for id in intruders { rehearsal.reconsider(id) }
    if intruders.first() is some(first) { @put_back(first, turn.start, yields) }
    @reserve(turn)
  }

  // This ends, since moves that yield only ever go behind those that don't.
  while rehearsal.find_knot(self, id => if yields(id) { [] } else { feeders(id) }) is some(knot) {
    (ahead, behind) =
      knot.filter_map(id => (try @yielding_to(id, yields), id)).last() else return false
    @put_back(ahead, @vacated_by(behind + 1) - 1, yields)
    rehearsal.reconsider(ahead)
  }

  true
}

// The moves that are still to come between a turn's two trains.
pub fn Order.intruders(self, turn: Turn) -> List<MoveId> {
  queue = @queues[@network.resource(turn.start)]
  queue[@slots[turn.arrival] + 1..@slots[turn.start]].filter(id => not @is_booked(id))
}

// The move that brings the train just ahead of this one, if it could be put behind.
fn Order.yielding_to(self, id: MoveId, yields: fn(MoveId) -> Bool) -> MoveId? {
  ahead = @occupied_by(try @ahead_of(id))
  if yields(ahead) and not yields(id) and not @is_booked(ahead) { ahead } else { none }
}

// Of the moves that are queued from `first` to `last`, puts those that yield at the back.
fn Order.put_back(edit self, first: MoveId, last: MoveId, yields: fn(MoveId) -> Bool) {
  claim @keeps_bookings_of(old self)

  if @is_booked(first) { panic("a booked move can't be put back") }
  count = @slots[last] + 1 - @slots[first]
  _ = @apply_span(@putting_last(@network.resource(first), @slots[first], count, yields))
}

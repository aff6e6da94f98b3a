// Keeps a platform for the carriages that stand there. In its queue, nothing then comes between the
// first train and the next.

part of order

// Whether no train that's still to come is queued between a turn's two.
fn Order.is_unbroken(self, turn: Turn) -> Bool {
  ahead = @ahead_of(turn.start) else return false
  ahead == turn.arrival or (@is_booked(ahead) and not @is_booked(turn.start))
}

// Keeps the platform for each turn that it can, and returns the others.
pub fn Order.reserve_all(edit self, turns: [Turn]) -> List<Turn> {
  claim @keeps_bookings_of(old self)

  var broken = List<Turn>()
  for turn in turns {
    if @is_unbroken(turn) { @reserve(turn) } else { broken.push(turn) }
  }

  broken
}

fn Order.reserve(edit self, turn: Turn) {
  @reserved[turn.arrival] = turn
  @reserved[turn.start] = turn
}

// The turn that keeps the platform which a move enters.
pub fn Order.reservation(self, id: MoveId) -> Turn? { @reserved.get(id) }

// The move that brought the carriages onto the resource that a move enters. That's the move itself,
// unless they were standing there already.
pub fn Order.occupied_by(self, id: MoveId) -> MoveId { @reserved.get(id)?.arrival else id }

// The move that takes the carriages off the resource that a move leaves. That's the move itself,
// unless they go on standing there.
pub fn Order.vacated_by(self, id: MoveId) -> MoveId {
  if @reserved.get(id - 1) is some(turn) { turn.start + 1 } else { id }
}

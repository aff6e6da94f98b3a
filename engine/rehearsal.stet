// Runs trains through an order without regard to time, to find a *knot*: a ring of trains in which
// each waits for the next.

import ./network { MoveId, Network }
import ./order { Order }
import ./past { Past }

// A train can't go on until the move `awaited` is made. If that's for the sake of a queue, `behind`
// is the train's own move in it.
data Need { awaited: MoveId, behind: MoveId? = none }

pub type Rehearsal {
  network: read Network,
  past: read Past,
  next_moves: List<MoveId>,
  made: List<MoveId> = [],
  // Any knot keeps one of these from being made.
  goals: List<MoveId> = [],
}

pub fn Rehearsal.new(past: Past, take next_moves: List<MoveId>, put_back: [MoveId]) -> Rehearsal {
  from past

  Rehearsal { network: past.network, past, next_moves, goals: put_back.map(entry => entry + 1) }
}

// Takes note that a move has been put back in its queue, which may have tied a knot.
pub fn Rehearsal.reconsider(edit self, entry: MoveId) {
  while @has_made(entry) and @made.pop() is some(id) {
    @next_moves[@network.moves[id].train] = id
    @goals.push(id)
  }

  @goals.push(entry + 1)
}

// The moves of a knot that wait for the one just ahead in their queue, or none if there's no knot.
// `feeders` gives the arrivals that a move has to wait for too.
pub fn Rehearsal.find_knot(
  edit self,
  order: Order,
  feeders: fn(MoveId) -> List<MoveId>,
) -> List<MoveId>? {
  while @goals.last() is some(goal) {
    if not @has_made(goal) and @run_to(order, goal, feeders) is some(knot) { return knot }
    _ = @goals.pop()
  }

  none
}

fn Rehearsal.run_to(
  edit self,
  order: Order,
  goal: MoveId,
  feeders: fn(MoveId) -> List<MoveId>,
) -> List<MoveId>? {
  moves = @network.moves
  var path: List<Need> = [Need { awaited: goal }]
  while path.last()?.awaited is some(awaited) {
    train = moves[awaited].train
    if @has_made(awaited) {
      _ = path.pop()
    } else if @need(order, @next_moves[train], feeders(@next_moves[train])) is some(need) {
      start = path.find_where(each => moves[each.awaited].train == moves[need.awaited].train)
      path.push(need)
      if start is some(index) { return path[index + 1..].filter_map(each => each.behind) }
    } else {
      @made.push(@next_moves[train])
      @next_moves[train] += 1
    }
  }

  none
}

fn Rehearsal.need(self, order: Order, id: MoveId, feeders: [MoveId]) -> Need? {
  if @past.carriage_wait(id) is some(wait) and not @has_made(wait.after) {
    return Need { awaited: wait.after }
  }

  [leaving, entering] = order.waits(id)
  for (found, behind) in [(leaving, id - 1), (entering, id)] {
    if found is some(wait) and not @has_made(wait.after) {
      return Need { awaited: wait.after, behind }
    }
  }

  Need { awaited: try feeders.first_where(arrival => not @has_made(arrival)) }
}

fn Rehearsal.has_made(self, id: MoveId) -> Bool { id < @next_moves[@network.moves[id].train] }

// Finds a way back to timetable order by letting the trains go as they come.
//
// Carriages that have passed others on the same platforms stay out of turn for trip after trip.
// Untangling would send them round all day before anything else moved. This keeps every train going
// meanwhile, but it can get stuck where untangling wouldn't.

import ./carriages { Carriages }
import ./layout
import ./network { MoveId, Network, TrainId }
import ./positions { Positions }

// A train could make this move at this time, if nothing were in its way. `since` is how many moves
// had been made when that became so.
data Ready { time: Int, due: Int, since: Size, move: MoveId }

// A tie goes to the train that was last on the move. That favors neither direction on a line, and
// doesn't depend on trains elsewhere.
fn is_sooner(a: Ready, b: Ready) -> Bool {
  (a.time, a.due, b.since, a.move) < (b.time, b.due, a.since, b.move)
}

// Runs the trains until they're all in turn, and returns whether they got that far. A train
// only sets out along single track if it can get all the way to where it may wait. Unless this
// `is_cautious`, trains that are just following the timetable are let off that. Those that keep
// clear of the trouble always are, and keep their times and so their order.
pub fn run(carriages: Carriages, edit positions: Positions, is_cautious: Bool) -> Bool {
  network = carriages.network
  is_clear = clear_moves(positions)
  var ready = Heap<Ready>(), waiting_for = Map<TrainId, List<Ready>>()
  for train, next in positions.next_moves {
    if next <= network.routes[train].last and has_carriages(positions, next) {
      ready.push(ready_at(positions, is_clear, next, positions.past.now), is_sooner)
    }
  }

  while ready.pop(is_sooner) is some(first) {
    var last = first.move
    while not may_wait_after(network, last) { last += 1 }
    if is_clear[last]
        or (last > first.move
          and not is_cautious
          and follows_timetable(positions, first.move, last)) {
      last = first.move
    }

    if positions.first_blocker(first.move, last) is some(blocker) {
      waiting_for.get_or_insert(blocker, []).push(first)
      continue
    }

    positions.run_to(last)
    train = network.moves[last].train
    for waiting in waiting_for.swap_remove(train) else [] {
      ready.push(Ready { ..waiting, time: first.time, since: positions.made.size }, is_sooner)
    }

    if last < network.routes[train].last {
      running = network.moves[first.move + 1..last + 2].sum(move => move.min_time)
      ready.push(ready_at(positions, is_clear, last + 1, first.time + running), is_sooner)
    } else if not is_clear[last] and positions.are_all_in_turn() {
      return true
    } else if carriages.next_trip(train) is some(next) {
      ready.push(ready_at(positions, is_clear, positions.next_moves[next], first.time), is_sooner)
    }
  }

  positions.are_all_in_turn()
}

// For each move, whether timetable order keeps it clear of every train that's overdue or out of
// turn, and of all that would wait for those.
fn clear_moves(positions: Positions) -> List<Bool> {
  (network, past) = (positions.network, positions.past)
  entries = positions.trains_out_of_turn().map(train => positions.next_moves[train] - 1)
  var track = Set.of(entries.map(entry => network.resource(entry)))
  var is_clear = List.filled(network.moves.size, true)
  for id in layout.by_schedule(network.moves) {
    if positions.has_made(id) { continue }
    used = network.resources_used(id)
    if used.any(resource => track.has(resource))
        or (id > network.route(id).first and network.moves[id].scheduled < past.now)
        or (past.carriage_wait(id) is some(wait) and not is_clear[wait.after]) {
      is_clear[id] = false
      track.extend(used)
    }
  }

  is_clear
}

fn has_carriages(positions: Positions, id: MoveId) -> Bool {
  wait = positions.past.carriage_wait(id) else return true
  positions.has_made(wait.after)
}

fn ready_at(positions: Positions, is_clear: [Bool], move: MoveId, soonest: Int) -> Ready {
  due = positions.network.moves[move].scheduled
  time = if is_clear[move] { due } else { max(soonest, due) }
  Ready { time, due, since: positions.made.size, move }
}

// Whether a train has its turn for these moves, and those that are in its way are in turn too.
fn follows_timetable(positions: Positions, first: MoveId, last: MoveId) -> Bool {
  for id in first..=last {
    if not positions.has_turn(id) { return false }
    if positions.blockers(id).any(train => not positions.is_in_turn(train)) { return false }
  }

  true
}

// Whether a move leaves its train where no other could come up against it from single track.
fn may_wait_after(network: Network, id: MoveId) -> Bool {
  if id >= network.route(id).last - 1 { return true }
  if network.kind(id) is :single_track { return false }

  way_out = network.moves[id + 1].enters
  network.kind(id + 1) is not :single_track or network.users[network.resource(id)].all(other => {
    other == network.route(other).first or network.moves[other - 1].enters != way_out
  })
}

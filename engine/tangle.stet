// The last resort, for a train that can't be got back in turn by itself. It tries every move, and
// so has to keep to the few trains that are really caught up together. The others stay in turn.

part of untangle

// `way` would put these trains in turn if no others were in their way. `stuck` is the one that a
// refusal names.
data Tangle { stuck: TrainId, trains: Set<TrainId>, way: List<MoveId> }

// It has the `wanted` trains, any others on the same resources, and those that will stand in their
// place. If they have no way with the railway to themselves, they have none at all.
fn Tangle.new(start: Positions, stuck: TrainId, wanted: [TrainId]) -> Tangle fails NoWay {
  present = wanted + wanted.flat_map(train => start.trains_with(train))
  trains = Set.of(present.flat_map(train => start.trips(train)))
  running = start.running_trains().filter(train => trains.has(train))
  var positions = (copy start).with_way_clear_for(running)
  if not search.thorough(edit positions, running) { fail NoWay { stuck } }

  Tangle { stuck, trains, way: positions.made }
}

// The positions once each tangle is cleared. A train that can't get out of a tangle's way joins it,
// along with any tangle of its own, and they all start again.
fn clear_tangles(start: Positions, edit tangles: List<Tangle>) -> Positions fails NoWay {
  var positions = copy start, index = 0
  while copy tangles.get(index) is some(tangle) {
    kept = Set.of(start.trains_out_of_turn() + tangles.flat_map(each => each.trains.keys()))
    index += 1
    blocker = tangle.follow(edit positions, kept) else continue

    var trains = [blocker] + tangle.trains.keys()
    while tangles.find_where(each => trains.any(train => each.trains.has(train))) is some(found) {
      trains += tangles.remove(found).trains.keys()
    }

    tangles.push(Tangle(start, tangle.stuck, trains))
    positions.undo_to(start.made.size)
    index = 0
  }

  positions
}

// Makes only as much of the way as it takes to put the trains in turn. Others go first wherever
// they can in timetable order, unless they're `kept`. Returns a train that's left in the way, if
// any is.
fn Tangle.follow(self, edit positions: Positions, kept: Set<TrainId>) -> TrainId? {
  while @trains.keys().first_where(train => not positions.is_in_turn(train)) is some(train) {
    for id in @leading_up_to(positions, positions.next_moves[train]) {
      if positions.has_made(id) { continue }
      for earlier in positions.due_before(id) {
        if not run_in_turn(edit positions, earlier, kept) { break }
      }

      while positions.blockers(id).first() is some(blocker) {
        if not run_in_turn(edit positions, positions.next_moves[blocker], kept) { return blocker }
      }

      positions.run_to(id)
    }
  }

  none
}

// The moves of the way that are still to be made up to `goal`, if each resource keeps their order.
fn Tangle.leading_up_to(self, positions: Positions, goal: MoveId) -> List<MoveId> {
  var needed = List<MoveId>(), track = Set<ResourceId>()
  for id in reverse @way {
    used = positions.network.resources_used(id)
    if not positions.has_made(id) and (id == goal or used.any(resource => track.has(resource))) {
      needed.push(id)
      track.extend(used)
    }
  }

  if needed.is_empty() { panic("the way leaves every train in turnaround") }
  needed.reversed()
}

// Makes a move in timetable order, after all that it has to wait for. If that would move a train
// that's `kept`, it makes none and returns false.
fn run_in_turn(edit positions: Positions, goal: MoveId, kept: Set<TrainId>) -> Bool {
  made = positions.made.size
  var pending: List<MoveId> = [goal]
  while pending.last() is some(target) {
    train = positions.network.moves[target].train
    if positions.has_made(target) {
      _ = pending.pop()
    } else if positions.trips(train).any(trip => kept.has(trip)) {
      positions.undo_to(made)
      return false
    } else if positions.awaited_by(positions.next_moves[train]) is some(awaited) {
      pending.push(awaited)
    } else {
      positions.run_to(positions.next_moves[train])
    }
  }

  true
}

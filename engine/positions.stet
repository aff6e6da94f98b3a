// Where the trains are, without regard to time.
//
// A train is *in turn* if all the trains that the timetable puts on its resource before it have
// gone ahead of it. If every train is, they can all finish in timetable order.

import ../situation { BadSituation }
import ./network { MoveId, Network, TrainId, resources_are_tracks }
import ./past { Past }
import ./tracks { ResourceId }
import ./turnarounds { Turnaround }

pub type Positions {
  pub readonly network: read Network,
  pub readonly past: read Past,
  pub readonly next_moves: List<MoveId>,
  // The moves that have been tried out since the reports.
  pub readonly made: List<MoveId> = [],
  // For each resource, the moves that brought the trains that are on it, from front to back.
  // Reports can put several on a platform, and those leave in the order that they came.
  pub readonly occupants: List<List<MoveId>> = [],
  // For each resource, the moves onto it that the reports don't show, in timetable order.
  expected: List<List<MoveId>> = [],
  // The turnarounds whose carriages stay at their platform, by first train. As soon as that has
  // finished, the next one stands in its place.
  standing: Map<TrainId, Turnaround> = Map(),
}

// The list has the moves that brought the trains that the reports leave on a resource, once each.
pub spec fn lists_occupants(past: Past, resource: Int, occupants: [MoveId]) -> Bool {
  opaque

  past.is_sound()
    and occupants.all_distinct(id => id)
    and (every id in occupants { past.leaves_on(resource, id) })
    and every id in 0..past.times.size {
      if past.leaves_on(resource, id) { occupants.has(id) }
    }
}

pub fn Positions.new(network: Network, past: Past) -> Positions fails BadSituation {
  proved require identical(past.network, network) and past.is_sound()
  claim if succeeds { past.has_no_head_on() }
  claim if succeeds { result.occupants.size == network.users.size }
  claim if succeeds {
    every resource, occupants in result.occupants { lists_occupants(past, resource, occupants) }
  }

  var positions = Positions { network, past, next_moves: past.next_moves }
  for resource, users in network.users {
    occupants = occupants_of(past, resource)
    if network.tracks.resources[resource].kind is :single_track
        and occupants.first_where(id => not network.can_follow(occupants[0], id))
          is some(opposing) {
      fail :head_on(network.train_name(occupants[0]), network.train_name(opposing))
    }

    prove every id in occupants {
      network.moves[id].is_reversed == network.moves[occupants[0]].is_reversed
    } by {
      resources_are_tracks(network, id, occupants[0])
    }

    prove past.is_one_way(resource)
    positions.occupants.push(occupants)
    positions.expected.push(users.filter(id => not past.has(id)))
  }

  positions
}

fn occupants_of(past: Past, resource: ResourceId) -> List<MoveId> {
  proved require past.is_sound()
  claim lists_occupants(past, resource, result)

  var occupants = past.network.users[resource].filter(id => past.has(id) and not past.has(id + 1))
  occupants.sort_by_int(id => past.times[id])
  occupants
}

// Leaves these turnarounds' carriages at their platforms.
pub fn Positions.with_standing(take self, turnarounds: [Turnaround]) -> Positions {
  for turnaround in turnarounds {
    if @next_moves[turnaround.next] > turnaround.start { continue }
    @standing[turnaround.first] = turnaround
    if @has_finished(turnaround.first) { @run_to(turnaround.start) }
  }

  self
}

// Takes every train off the railway but these, and those that come to stand in their place.
pub fn Positions.with_only(take self, trains: [TrainId]) -> Positions {
  kept = Set.of(trains.flat_map(train => @trips(train)))
  for train, route in @network.routes {
    if not kept.has(train) { @next_moves[train] = route.last + 1 }
  }

  @with_way_clear_for(trains)
}

// Leaves only these trains in anyone's way. The others still have their turns in the timetable.
pub fn Positions.with_way_clear_for(take self, trains: [TrainId]) -> Positions {
  kept = Set.of(trains.flat_map(train => @trips(train)))
  for edit entries in @occupants {
    entries.retain(entry => kept.has(@network.moves[entry].train))
  }

  self
}

// A train, the one that will stand in its place, and so on.
pub fn Positions.trips(self, first: TrainId) -> List<TrainId> {
  var trains: List<TrainId> = [first]
  while @standing.get(trains[trains.size - 1]) is some(turnaround) { trains.push(turnaround.next) }
  trains
}

// The train that has this one's carriages now.
pub fn Positions.current_trip(self, first: TrainId) -> TrainId {
  var train = first
  while @has_finished(train) and @standing.get(train) is some(turnaround) {
    train = turnaround.next
  }

  train
}

pub fn Positions.leaves_carriages(self, train: TrainId) -> Bool { @standing.has(train) }

pub fn Positions.has_finished(self, train: TrainId) -> Bool {
  @next_moves[train] > @network.routes[train].last
}

// The move that takes a train's carriages to where they are once it has made this one.
fn Positions.resting_move(self, id: MoveId) -> MoveId {
  move = @network.moves[id]
  if move.enters is none and @leaves_carriages(move.train) { id - 1 } else { id }
}

// The trains that have set out and haven't finished.
pub fn Positions.running_trains(self) -> List<TrainId> {
  @occupants.flat_map(entries => entries.map(entry => @network.moves[entry].train))
}

pub fn Positions.trains_out_of_turn(self) -> List<TrainId> {
  @running_trains().filter(train => not @is_in_turn(train))
}

pub fn Positions.are_all_in_turn(self) -> Bool {
  @occupants.all(entries => entries.all(entry => @is_in_turn(@network.moves[entry].train)))
}

pub fn Positions.has_made(self, id: MoveId) -> Bool { id < @next_moves[@network.moves[id].train] }

// A train's latest move, and how many trains are ahead of it on that resource, if it's on one.
pub fn Positions.place_of(self, train: TrainId) -> (MoveId, Int?) {
  entry = @next_moves[train] - 1
  route = @network.routes[train]
  if not route.first <= entry < route.last { return (entry, none) }
  (entry, @occupants[@network.resource(entry)].find(entry))
}

pub fn Positions.is_in_turn(self, train: TrainId) -> Bool {
  (entry, place) = @place_of(train)
  ahead = place else return true
  behind = @occupants[@network.resource(entry)][ahead + 1..]
  @has_turn(entry) and not behind.any(other => @is_due_before(other, entry))
}

// Whether no other train is still to enter a resource before this move does, by the timetable.
pub fn Positions.has_turn(self, last: MoveId) -> Bool {
  id = @resting_move(last)
  resource = @network.moves[id].enters else return true
  for other in @expected[resource] {
    if not @is_due_before(other, id) { break }

    train = @network.moves[other].train
    if train != @network.moves[id].train and other >= @next_moves[train] { return false }
  }

  true
}

// The other trains' moves that are still to enter a resource before this one does, by the
// timetable.
pub fn Positions.due_before(self, id: MoveId) -> List<MoveId> {
  resource = @network.moves[id].enters else return []
  train = @network.moves[id].train
  @expected[resource].filter(other => {
    @is_due_before(other, id) and @network.moves[other].train != train and not @has_made(other)
  })
}

// A move that a train's next one has to wait for, if it's to be made in timetable order.
pub fn Positions.awaited_by(self, id: MoveId) -> MoveId? {
  if @past.carriage_wait(id) is some(wait) and not @has_made(wait.after) { return wait.after }
  @due_before(id).first() else @blockers(id).first().map(train => @next_moves[train])
}

// The trains that are on the same resource as this one, if it's on any.
pub fn Positions.trains_with(self, train: TrainId) -> List<TrainId> {
  (entry, place) = @place_of(train)
  if place is none { return [] }
  @occupants[@network.resource(entry)].map(other => @network.moves[other].train)
}

fn Positions.is_due_before(self, a: MoveId, b: MoveId) -> Bool {
  @network.moves[a].scheduled < @network.moves[b].scheduled
}

// The other trains that would stop a train from making one of its later moves, if they stayed put.
pub fn Positions.blockers(self, id: MoveId) -> List<TrainId> {
  var blocking = List<MoveId>()
  if id > @network.route(id).first {
    occupants = @occupants[@network.resource(id - 1)]
    blocking.extend(occupants[..occupants.find(id - 1) else occupants.size])
  }

  if @network.moves[id].enters is some(resource) {
    blocking.extend(@occupants[resource].filter(ahead => not @network.can_follow(ahead, id)))
  }

  blocking
    .map(entry => @network.moves[entry].train)
    .filter(train => train != @network.moves[id].train)
}

// The first train that's in the way of these moves of another.
pub fn Positions.first_blocker(self, first: MoveId, last: MoveId) -> TrainId? {
  for id in first..=last {
    if @blockers(id).first() is some(train) { return train }
  }

  none
}

// Whether this move takes its train to a *refuge*, where it would be in the way only of trains that
// are already stuck behind it. Those that haven't set out don't count, since they can wait.
pub fn Positions.is_refuge(self, last: MoveId) -> Bool {
  id = @resting_move(last)
  resource = @network.moves[id].enters else return true
  train = @network.moves[id].train
  held = @network.moves[@next_moves[train] - 1].enters
  @expected[resource].all(other => {
    user = @network.moves[other].train
    next = @next_moves[user]
    user == train
      or other < next
      or next == @network.routes[user].first
      or @network.moves[next - 1..other].any(move => move.enters == held)
  })
}

// Makes a train's moves up to and including `last`, none of which may have blockers.
pub fn Positions.run_to(edit self, last: MoveId) {
  train = @network.moves[last].train
  for id in @next_moves[train]..=last {
    if id > @network.routes[train].first { _ = @occupants[@network.resource(id - 1)].remove(0) }
    if @network.moves[id].enters is some(resource) { @occupants[resource].push(id) }
    @made.push(id)
  }

  @next_moves[train] = last + 1
  if @has_finished(train) and @standing.get(train) is some(turnaround) { @run_to(turnaround.start) }
}

// Takes back all but the first `count` of the moves that have been tried out.
pub fn Positions.undo_to(edit self, count: Size) {
  for id in reverse @made.split_off(count) {
    if @network.moves[id].enters is some(resource) { _ = @occupants[resource].pop() }
    if id > @network.route(id).first { @occupants[@network.resource(id - 1)].insert(0, id - 1) }
    @next_moves[@network.moves[id].train] = id
  }
}

// Numbers a timetable's moves. It's a network that's still being built, so it doesn't
// have to keep a network's claims yet.

import ../steps { Step }
import ../timetable { BadTimetable, Call, Timetable, Train, Visit }
import ./network { Move, MoveId, Route, TrainId }
import ./tracks { Line, ResourceId, Tracks }

pub data Layout {
  tracks: Tracks,
  moves: List<Move> = [],
  routes: List<Route> = [],
  train_ids: Map<Text, TrainId> = Map(),
}

// Each route has one move for each of its train's steps, and there are no other moves.
pub spec fn is_numbered(
  timetable: Timetable,
  tracks: Tracks,
  routes: [Route],
  moves: [Move],
) -> Bool {
  routes.size <= timetable.trains.size
    and moves.size % 2 == 0
    and (every train, route in routes {
      0 <= route.first < route.last < moves.size
        and route.first % 2 == 0
        and route.last - route.first + 1 == 2 * timetable.trains[train].calls.size
        and every id in route.first..route.last + 1 { moves[id].train == train }
    })
    and every id, move in moves {
      0 <= move.train < routes.size
        and makes_step(timetable, tracks, move, id - routes[move.train].first)
    }
}

spec fn makes_step(timetable: Timetable, tracks: Tracks, move: Move, index: Int) -> Bool {
  step = Step { train: move.train, index }
  step.is_in(timetable)
    and move.scheduled == step.scheduled(timetable)
    and move.min_time == step.min_time(timetable)
    and (move.enters is not none) == step.next().is_in(timetable)
    and if move.enters is some(resource) {
      step.enters(timetable) is some(place)
        and tracks.find(place) == Line { resource, is_reversed: move.is_reversed }
    } else {
      true
    }
}

pub spec fn indexes_trains(timetable: Timetable, train_ids: Map<Text, TrainId>) -> Bool {
  every name, id in train_ids { timetable.trains.get(id)?.name == name }
}

// The first `count` trains are each found by their name, so no two of them share one.
pub spec fn finds_trains(timetable: Timetable, train_ids: Map<Text, TrainId>, count: Int) -> Bool {
  every id, train in timetable.trains {
    if id < count { train_ids.get(train.name) == id }
  }
}

pub fn Layout.new(timetable: Timetable) -> Layout fails BadTimetable {
  claim if succeeds { result.tracks.matches(timetable) }
  claim if succeeds {
    every section in timetable.sections { result.tracks.has_section(section) }
  }

  claim if succeeds { result.routes.size == timetable.trains.size }
  claim if succeeds {
    is_numbered(timetable, result.tracks, result.routes, result.moves)
  }

  claim if succeeds { indexes_trains(timetable, result.train_ids) }
  claim if succeeds {
    finds_trains(timetable, result.train_ids, timetable.trains.size)
  }

  var layout = Layout { tracks: Tracks.new(timetable) }
  for train in 0..timetable.trains.size { layout.add_train(timetable, train) }

  layout
}

fn Layout.add_train(edit self, timetable: Timetable, id: TrainId) fails BadTimetable {
  proved require id == @routes.size and is_numbered(timetable, @tracks, @routes, @moves)
  proved require indexes_trains(timetable, @train_ids) and finds_trains(timetable, @train_ids, id)
  claim if succeeds {
    @routes.size == id + 1 and is_numbered(timetable, @tracks, @routes, @moves)
  }

  claim indexes_trains(timetable, @train_ids)
  claim if succeeds { finds_trains(timetable, @train_ids, id + 1) }

  train = timetable.trains[id]
  if @train_ids.has(train.name) { fail :duplicate_train(train.name) }
  if train.calls.size < 2 { fail :too_few_calls(train.name) }

  @train_ids[train.name] = id
  first = @moves.size
  @moves.append(@journey(timetable, id))
  @routes.push(Route { first, last: @moves.size - 1, priority: train.priority })
}

fn Layout.journey(self, timetable: Timetable, id: TrainId) -> List<Move> fails BadTimetable {
  require 0 <= id < timetable.trains.size
  claim if succeeds { result.size == 2 * timetable.trains[id].calls.size }
  claim if succeeds {
    every index, move in result {
      move.train == id and makes_step(timetable, @tracks, move, index)
    }
  }

  train = timetable.trains[id]
  var moves = List<Move>()
  for index, call in train.calls {
    invariant moves.size == max(2 * index - 1, 0)
    invariant every at, move in moves {
      move.train == id and makes_step(timetable, @tracks, move, at)
    }

    platform = @platform(train, index)
    if index > 0 {
      moves.push(departure(id, train.calls[index - 1], @line_into(train, index)))
    }

    moves.push(Move {
      train: id,
      scheduled: call.arrival,
      min_time: call.min_run,
      enters: platform,
    })
  }

  moves.push(departure(id, train.calls[train.calls.size - 1], none))
  moves
}

fn departure(train: TrainId, call: Call, line: Line?) -> Move {
  Move {
    train,
    scheduled: call.departure,
    min_time: call.min_dwell,
    enters: line?.resource,
    is_reversed: line?.is_reversed else false,
  }
}

fn Layout.platform(self, train: Train, index: Int) -> ResourceId fails BadTimetable {
  call = train.calls[index]
  platforms = @tracks.platforms.get(call.station) else fail :unknown_station(call.station)
  platform = platforms.get(call.platform) else fail :unknown_platform(visit(train, index))
  if call.departure - call.arrival < call.min_dwell { fail :too_fast(visit(train, index)) }
  platform
}

// The line by which a train reaches one of its calls.
fn Layout.line_into(self, train: Train, index: Int) -> Line fails BadTimetable {
  previous = train.calls[index - 1]
  call = train.calls[index]
  line =
    @tracks.lines.get((previous.station, call.station)) else fail :no_section(visit(train, index))
  if call.arrival - previous.departure < call.min_run { fail :too_fast(visit(train, index)) }
  line
}

// The list has each move that enters the resource, just once, and no others.
pub spec fn lists_users(moves: [Move], resource: Int, users: [MoveId]) -> Bool {
  opaque

  users.all_distinct(id => id)
    and (every id in users { 0 <= id < moves.size and moves[id].enters == resource })
    and every id, move in moves {
      if move.enters == resource { users.has(id) }
    }
}

// For each resource, the moves that enter it, in timetable order.
pub fn users(moves: [Move], resource_count: Size) -> List<List<MoveId>> {
  claim result.size == resource_count
  claim every resource, ids in result { lists_users(moves, resource, ids) }

  var lists = List.filled(resource_count, List<MoveId>())
  ids = by_schedule(moves)
  for index, id in ids {
    invariant every resource, list in lists {
      every user in list { ids[..index].has(user) and moves[user].enters == resource }
    }

    invariant every user in ids[..index] {
      if moves[user].enters is some(resource) {
        lists.get(resource) is some(list) and list.has(user)
      }
    }

    if moves[id].enters is some(resource) { lists[resource].push(id) }
  }

  lists
}

pub fn by_schedule(moves: [Move]) -> List<MoveId> {
  claim result.all_distinct(id => id)
  claim every id in result { 0 <= id < moves.size }
  claim every id in 0..moves.size { result.has(id) }

  var ids = List.filled_by(moves.size, id => Int(id))
  ids.sort_by_int(id => moves[id].scheduled)
  ids
}

// The caller's name for one of a train's calls.
pub fn visit(train: Train, index: Int) -> Visit {
  station = train.calls[index].station
  earlier_visits = train.calls[..index].count(call => call.station == station)
  Visit { train: train.name, station, earlier_visits }
}

// Numbers a timetable's resources and moves. It's a network that's still being built, so it doesn't
// have to keep a network's claims yet.

import ../steps { Step }
import ../timetable { BadTimetable, Call, Margin, Section, Station, Timetable, Train, Visit }
import ./network { Kind, Move, MoveId, Resource, ResourceId, Route, TrainId }

// A section as it's run in one direction.
pub data Line { resource: ResourceId, is_reversed: Bool }

pub data Layout {
  resources: List<Resource> = [],
  moves: List<Move> = [],
  routes: List<Route> = [],
  train_ids: Map<Text, TrainId> = Map(),
  // By station, and then by platform.
  platforms: Map<Text, Map<Text, ResourceId>> = Map(),
  lines: Map<(Text, Text), Line> = Map(),
}

// Each route has one move for each of its train's steps, and there are no other moves.
pub spec fn is_numbered(timetable: Timetable, routes: [Route], moves: [Move]) -> Bool {
  routes.size <= timetable.trains.size
    and (every train, route in routes {
      0 <= route.first < route.last < moves.size
        and route.last - route.first + 1 == 2 * timetable.trains[train].calls.size
        and every id in route.first..route.last + 1 { moves[id].train == train }
    })
    and every id, move in moves {
      0 <= move.train < routes.size and makes_step(timetable, move, id - routes[move.train].first)
    }
}

spec fn makes_step(timetable: Timetable, move: Move, index: Int) -> Bool {
  step = Step { train: move.train, index }
  step.is_in(timetable)
    and move.scheduled == step.scheduled(timetable)
    and move.min_time == step.min_time(timetable)
    and (move.enters is not none) == step.next().is_in(timetable)
}

pub spec fn indexes_trains(timetable: Timetable, train_ids: Map<Text, TrainId>) -> Bool {
  every name, id in train_ids { timetable.trains.get(id)?.name == name }
}

pub fn Layout.new(timetable: Timetable) -> Layout fails BadTimetable {
  claim if succeeds { result.routes.size == timetable.trains.size }
  claim if succeeds { is_numbered(timetable, result.routes, result.moves) }
  claim if succeeds { indexes_trains(timetable, result.train_ids) }

  var layout = Layout {}
  for station in timetable.stations { layout.add_station(station) }
  for section in timetable.sections { layout.add_section(section) }
  for train in 0..timetable.trains.size {
    invariant layout.routes.size == train and is_numbered(timetable, layout.routes, layout.moves)
    invariant indexes_trains(timetable, layout.train_ids)

    layout.add_train(timetable, train)
  }

  layout.order_users()
  layout
}

fn Layout.add_resource(edit self, kind: Kind, margin: Margin) -> ResourceId {
  @resources.push(Resource { kind, margin })
  @resources.size - 1
}

fn Layout.add_station(edit self, station: Station) fails BadTimetable {
  if @platforms.has(station.name) { fail :duplicate_station(station.name) }

  var platforms = Map<Text, ResourceId>()
  for name in station.platforms {
    platforms[name] = @add_resource(:platform, station.platform_gap)
  }

  @platforms[station.name] = platforms
}

fn Layout.add_section(edit self, section: Section) fails BadTimetable {
  Section { from, to, track, headway } = section
  if not @platforms.has(from) { fail :unknown_station(from) }
  if not @platforms.has(to) { fail :unknown_station(to) }
  if @lines.has((from, to)) { fail :duplicate_section(from, to) }

  forward = @add_resource(if track is :single { :single_track } else { :double_track }, headway)
  backward = if track is :single { forward } else { @add_resource(:double_track, headway) }
  @lines[(from, to)] = Line { resource: forward, is_reversed: false }
  @lines[(to, from)] = Line { resource: backward, is_reversed: true }
}

fn Layout.add_train(edit self, timetable: Timetable, id: TrainId) fails BadTimetable {
  proved require id == @routes.size and is_numbered(timetable, @routes, @moves)
  proved require indexes_trains(timetable, @train_ids)
  claim if succeeds {
    @routes.size == id + 1 and is_numbered(timetable, @routes, @moves)
  }

  claim indexes_trains(timetable, @train_ids)

  train = timetable.trains[id]
  if @train_ids.has(train.name) { fail :duplicate_train(train.name) }
  if train.calls.size < 2 { fail :too_few_calls(train.name) }

  @train_ids[train.name] = id
  first = @moves.size
  @moves.append(@journey(timetable, id))
  @routes.push(Route { first, last: @moves.size - 1, priority: train.priority })
}

fn Layout.journey(self, timetable: Timetable, id: TrainId) -> List<Move> fails BadTimetable {
  require 0 <= id < timetable.trains.size
  claim if succeeds { result.size == 2 * timetable.trains[id].calls.size }
  claim if succeeds {
    every index, move in result { move.train == id and makes_step(timetable, move, index) }
  }

  train = timetable.trains[id]
  var moves = List<Move>()
  for index, call in train.calls {
    invariant moves.size == max(2 * index - 1, 0)
    invariant every at, move in moves { move.train == id and makes_step(timetable, move, at) }

    platform = @platform(train, index)
    if index > 0 {
      moves.push(departure(id, train.calls[index - 1], @line_into(train, index)))
    }

    moves.push(Move {
      train: id,
      scheduled: call.arrival,
      min_time: call.min_run,
      enters: platform,
    })
  }

  moves.push(departure(id, train.calls[train.calls.size - 1], none))
  moves
}

fn departure(train: TrainId, call: Call, line: Line?) -> Move {
  Move {
    train,
    scheduled: call.departure,
    min_time: call.min_dwell,
    enters: line?.resource,
    is_reversed: line?.is_reversed else false,
  }
}

fn Layout.platform(self, train: Train, index: Int) -> ResourceId fails BadTimetable {
  call = train.calls[index]
  platforms = @platforms.get(call.station) else fail :unknown_station(call.station)
  platform = platforms.get(call.platform) else fail :unknown_platform(visit(train, index))
  if call.departure - call.arrival < call.min_dwell { fail :too_fast(visit(train, index)) }
  platform
}

// The line by which a train reaches one of its calls.
fn Layout.line_into(self, train: Train, index: Int) -> Line fails BadTimetable {
  previous = train.calls[index - 1]
  call = train.calls[index]
  line = @lines.get((previous.station, call.station)) else fail :no_section(visit(train, index))
  if call.arrival - previous.departure < call.min_run { fail :too_fast(visit(train, index)) }
  line
}

fn Layout.order_users(edit self) {
  for id in by_schedule(@moves) {
    if @moves[id].enters is some(resource) { @resources[resource].users.push(id) }
  }
}

pub fn by_schedule(moves: [Move]) -> List<MoveId> {
  var ids = List.filled_by(moves.size, id => Int(id))
  ids.sort_by_int(id => moves[id].scheduled)
  ids
}

// The caller's name for one of a train's calls.
pub fn visit(train: Train, index: Int) -> Visit {
  station = train.calls[index].station
  earlier_visits = train.calls[..index].count(call => call.station == station)
  Visit { train: train.name, station, earlier_visits }
}

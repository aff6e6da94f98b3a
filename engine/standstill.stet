// The moves that are held back while other trains are let past. Those moves are *idle*, and so are
// those of their trains' later trips.

import ./carriages { Carriages, WorkingId }
import ./network { MoveId, Network }
import ./order { Order }
import ./tracks { ResourceId }

// A train is idle from `move` on, and can't make the move `blocked` before `until`. The two differ
// if it's kept back from there.
pub data Stop { move: MoveId, blocked: MoveId, until: Int }

pub type Standstill {
  network: read Network,
  carriages: read Carriages,
  // The move that's asked to give way.
  pub readonly held: MoveId,
  // A train that's on time, and won't be held up, keeps every turn that the timetable gave it. If
  // it lost one, its delay would have no cause.
  pub readonly is_on_time: Bool,
  // Each idle working's first idle move.
  pub readonly stops: Map<WorkingId, Stop>,
}

// One train is idle, from the move `held` on.
pub fn Standstill.new(carriages: Carriages, times: [Int], held: MoveId) -> Standstill {
  stop = Stop { move: held, blocked: held, until: times[held] }
  is_on_time = times[held] == carriages.network.moves[held].scheduled
  Standstill { ..Standstill.keeping_back(carriages, stop), is_on_time }
}

// One train is kept back. It's going to be late, so it isn't owed its turns.
pub fn Standstill.keeping_back(carriages: Carriages, stop: Stop) -> Standstill {
  stops = Map.of_pairs([(carriages.working(stop.move), stop)])
  Standstill { network: carriages.network, carriages, held: stop.move, is_on_time: false, stops }
}

// Adds the late trains that are queued before a rival and can't be there as soon as it can, the
// trains that are stuck behind those or the held one, and so on. All of them are sure to be late.
pub fn Standstill.add_jam(edit self, order: Order, times: [Int], rival: MoveId) {
  var standing = Deque<Stop>()
  for late in order.queues[@network.resource(rival)][order.slots[@held]..order.slots[rival]] {
    // It's in the way further back too, wherever it's still to get past by then.
    var first = late + 1
    while first > @network.route(late).first
        and times[first - 1] > max(times[rival], @network.moves[first - 1].scheduled) {
      first -= 1
    }

    // But it can't stand where the rival has to follow it, so it goes on until it's out of the way.
    while first < late
        and not order.is_booked(first)
        and order.follower(first, @network.moves[rival].train) is not none {
      first += 1
    }

    for move in first..=late {
      stop = Stop { move, blocked: move, until: times[move] }
      if not order.is_booked(move) { @add(stop) }
      standing.push_back(stop)
    }
  }

  @add_those_behind(order, standing, (move, until) => Stop { move, blocked: move, until })
}

// Adds the trains that are stuck behind the standing ones, and so on. `place` is given the move
// that one can't make and the time until which it can't, and says where it stops.
pub fn Standstill.add_those_behind(
  edit self,
  order: Order,
  take standing: Deque<Stop>,
  place: fn(MoveId, Int) -> Stop,
) {
  var blocked = Set<ResourceId>()
  while standing.pop_front() is some(stop) {
    // A train that hasn't set out is in nobody's way, unless its carriages are.
    is_first = stop.move == @network.route(stop.move).first
    entry = if is_first { order.occupied_by(stop.move) } else { stop.move - 1 }
    if entry == stop.move or @has_on_any_trip(entry) { continue }
    if not blocked.add(@network.resource(entry)) { continue }

    for behind in order.queued_behind(entry) {
      if @network.moves[behind].scheduled > stop.until { break }
      waiting = if @network.can_follow(entry, behind) { behind + 1 } else { behind }
      move = max(waiting, order.next_moves[@network.moves[behind].train])
      if move <= @network.route(behind).last and @network.moves[move].scheduled <= stop.until {
        stuck = place(move, stop.until)
        if @add(stuck) { standing.push_back(Stop { ..stuck, until: stop.until }) }
      }
    }
  }
}

// Returns whether that makes any more moves idle. The held train always stops at its held move.
pub fn Standstill.add(edit self, stop: Stop) -> ignorable Bool {
  working = @carriages.working(stop.move)
  if working == @carriages.working(@held) or @has_on_any_trip(stop.move) { return false }
  @stops[working] = stop
  true
}

// Whether a move is idle because its own train is stopped.
pub fn Standstill.has_on_stopped_trip(self, id: MoveId) -> Bool { @stop_before(id) is not none }

// Whether a move is idle, on the trip that's stopped or on a later one.
pub fn Standstill.has_on_any_trip(self, id: MoveId) -> Bool {
  stop = @stops.get(@carriages.working(id)) else return false
  stop.move <= id <= @network.route(stop.move).last or @carriages.is_later_trip(id, stop.move)
}

// Whether a move is idle because an earlier trip of its working is stopped.
pub fn Standstill.has_on_later_trip(self, id: MoveId) -> Bool {
  @stops.get(@carriages.working(id)) is some(stop) and @carriages.is_later_trip(id, stop.move)
}

pub fn Standstill.has_later_trips(self) -> Bool {
  @stops.any((_, stop) => @carriages.next_trip(@network.moves[stop.move].train) is not none)
}

// A stuck train's estimates don't show yet that it's stuck.
pub fn Standstill.estimate(self, times: [Int], id: MoveId) -> Int {
  stop = @stop_before(id) else return times[id]
  if id < stop.blocked { return times[id] }
  max(times[id], stop.until + @network.moves[stop.blocked + 1..id + 1].sum(move => move.min_time))
}

// Where a move's own train stops, if that's at or before it.
pub fn Standstill.stop_before(self, id: MoveId) -> Stop? {
  stop = try @stops.get(@carriages.working(id))
  if stop.move <= id <= @network.route(stop.move).last { stop } else { none }
}

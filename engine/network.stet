// The timetable, checked and numbered.
//
// A *move* is one arrival or departure. A *resource* is a platform, a single-track section or one
// line of a double-track section. A train's moves are numbered consecutively, and each takes it off
// one resource and onto the next. So the resource that move m enters is left by move m + 1.
// Arrivals have even numbers.

import ../rules
import ../situation { Event, Side }
import ../steps { Place, Step }
import ../timetable { BadTimetable, Call, Connection, Priority, Timetable, Visit }
import ./foresight
import ./holding { Policy }
import ./layout { Layout }
import ./tracks { Kind, Resource, ResourceId, Tracks }
import ./turnarounds { Turnaround, lists_turnarounds }

pub type MoveId = Int
pub type TrainId = Int

pub fn is_arrival(id: MoveId) -> Bool { id % 2 == 0 }

pub fn is_departure(id: MoveId) -> Bool { not is_arrival(id) }

pub data Move {
  train: TrainId,
  scheduled: Int,
  // The least time since the train's previous move.
  min_time: Int,
  // This is none for a train's last move, which takes it off the railway.
  enters: ResourceId?,
  // Whether it runs from a section's `to` toward its `from`.
  is_reversed: Bool = false,
}

// A train's moves are first..=last.
pub data Route { first: MoveId, last: MoveId, priority: Priority }

// Says that a move can't be made until `gap` seconds after another.
pub data Wait { after: MoveId, gap: Int }

// A connection, from the feeder's arrival to the onward train's departure.
pub data Transfer { arrival: MoveId, departure: MoveId, policy: Policy }

pub spec fn Transfer.stands_for(
  self,
  timetable: Timetable,
  routes: [Route],
  moves: [Move],
  connection: Connection,
) -> Bool {
  step_of(routes, moves, @arrival) is some(feeder)
    and step_of(routes, moves, @departure) is some(onward)
    and rules.joins(timetable, connection, feeder, onward)
    and @policy.scheduled == onward.scheduled(timetable)
    and @policy.transfer_time == connection.transfer
    and @policy.max_wait == connection.max_wait
}

spec fn step_of(routes: [Route], moves: [Move], id: Int) -> Step? {
  train = (try moves.get(id)).train
  Step { train, index: id - (try routes.get(train)).first }
}

pub type Network {
  pub readonly timetable: Timetable,
  pub readonly tracks: Tracks,
  // For each resource, the moves that enter it, in timetable order.
  pub readonly users: List<List<MoveId>>,
  pub readonly moves: List<Move>,
  pub readonly routes: List<Route>,
  // One for each of the timetable's connections.
  pub readonly transfers: List<Transfer> = [],
  // Each comes after the one that forms its first train.
  pub readonly turnarounds: List<Turnaround> = [],
  // For each move, how far down its route to look before it's booked.
  pub readonly horizons: List<MoveId> = [],
  transfers_by_departure: List<List<Transfer>>,
  transfers_by_arrival: Map<MoveId, List<Transfer>> = Map(),
  train_ids: Map<Text, TrainId>,
}
  claim @tracks.matches(@timetable)
  claim every section in @timetable.sections { @tracks.has_section(section) }
  claim @users.size == @tracks.resources.size
  claim every resource, users in @users { layout.lists_users(@moves, resource, users) }
  claim @routes.size == @timetable.trains.size
    and layout.is_numbered(@timetable, @tracks, @routes, @moves)
  claim layout.indexes_trains(@timetable, @train_ids)
  claim layout.finds_trains(@timetable, @train_ids, @timetable.trains.size)
  claim every index, transfer in @transfers {
    @timetable.connections.get(index) is some(connection)
      and transfer.stands_for(@timetable, @routes, @moves, connection)
  }
  claim every id, listed in @transfers_by_departure {
    every transfer in listed { transfer.departure == id and @transfers.has(transfer) }
  }
  claim every id, move in @moves {
    if move.enters is some(resource) {
      0 <= resource < @users.size and @moves.get(id + 1)?.train == move.train
    }
  }

pub fn Network.new(timetable: Timetable) -> Network fails BadTimetable {
  claim if succeeds { result.timetable == timetable }
  claim if succeeds {
    result.has_all_connections() and result.has_all_turnarounds()
  }

  Layout { tracks, moves, routes, train_ids } = Layout.new(timetable)
  users = layout.users(moves, tracks.resources.size)
  transfers_by_departure = List.filled(moves.size, List<Transfer>())
  var network = Network {
    timetable,
    tracks,
    users,
    moves,
    routes,
    train_ids,
    transfers_by_departure,
  }

  for index, connection in timetable.connections {
    invariant network.transfers.size == index

    network.add_connection(connection)
  }

  network.refuse_conflicts()
  network.turnarounds = turnarounds.checked(network)
  network.horizons = foresight.horizons(network)
  network
}

pub spec fn Network.has_all_connections(self) -> Bool {
  @transfers.size == @timetable.connections.size
}

pub spec fn Network.has_all_turnarounds(self) -> Bool {
  lists_turnarounds(@timetable, @routes, @turnarounds)
}

fn Network.add_connection(edit self, connection: Connection) fails BadTimetable {
  proved require @timetable.connections.get(@transfers.size) == connection
  claim if succeeds { @transfers.size == old @transfers.size + 1 }

  Connection { feeder, onward, transfer, max_wait } = connection
  arrival = @passenger_move(feeder, :arrival)
  departure = @passenger_move(onward, :departure)
  if feeder.train == onward.train
      or not @is_timetabled(departure, Wait { after: arrival, gap: transfer }) {
    fail :impossible_connection(feeder, onward)
  }

  policy = Policy { transfer_time: transfer, scheduled: @moves[departure].scheduled, max_wait }
  added = Transfer { arrival, departure, policy }
  @transfers.push(added)
  @transfers_by_departure[departure].push(added)
  @transfers_by_arrival.get_or_insert(arrival, []).push(added)
}

fn Network.passenger_move(self, visit: Visit, side: Side) -> MoveId fails BadTimetable {
  id = @find(visit, side) else fail :no_such_stop(visit)
  if not @call(id).is_passenger_stop { fail :no_such_stop(visit) }
  id
}

// A timetable with a conflict would make trains late with no incident to blame, and its order of
// trains might end in a gridlock.
fn Network.refuse_conflicts(self) fails BadTimetable {
  for users in @users {
    for slot in 1..users.size {
      ahead = users[slot - 1]
      behind = users[slot]
      if not @is_timetabled(behind, @entry_wait(ahead, behind))
          or not @is_timetabled(behind + 1, @exit_wait(ahead, behind)) {
        fail :conflict(@visit(ahead), @visit(behind))
      }
    }
  }
}

fn Network.is_timetabled(self, id: MoveId, wait: Wait) -> Bool {
  @moves[id].scheduled >= @moves[wait.after].scheduled + wait.gap
}

pub spec fn Network.has(self, id: Int) -> Bool { 0 <= id < @moves.size }

// Whether a move comes before its train's entry in `next_moves`.
pub spec fn Network.is_made(self, next_moves: [MoveId], id: Int) -> Bool {
  @has(id) and next_moves.get(@moves[id].train) is some(next) and id < next
}

pub spec fn Network.share_resource(self, a: Int, b: Int) -> Bool {
  @has(a) and @has(b) and @moves[a].enters is not none and @moves[a].enters == @moves[b].enters
}

// A move in the caller's terms.
pub spec fn Network.step(self, id: Int) -> Step {
  require @has(id)
  claim result.is_in(@timetable)

  Step { train: @moves[id].train, index: id - @routes[@moves[id].train].first }
}

pub spec fn Network.move_of(self, step: Step) -> Int {
  require step.is_in(@timetable)
  claim @has(result) and @step(result) == step

  @routes[step.train].first + step.index
}

// Where a move takes its train, in the caller's terms.
pub spec fn Network.place(self, id: Int) -> Place {
  opaque

  require @share_resource(id, id)
  claim @step(id).enters(@timetable) == result and @resource_of(id).suits(@timetable, result)
  claim @tracks.find(result) is some(line)
    and @moves[id].enters == line.resource
    and @moves[id].is_reversed == line.is_reversed
  claim if result.is_single_track(@timetable) { @resource_of(id).kind is :single_track }

  @step(id).enters(@timetable) else never
}

// The move that makes a step which takes its train somewhere.
pub spec fn Network.entry_of(self, step: Step) -> Int {
  require step.enters(@timetable) is not none
  claim @share_resource(result, result) and @step(result) == step

  @move_of(step)
}

pub proof fn resources_are_tracks(network: Network, a: Int, b: Int) {
  require network.share_resource(a, a), network.share_resource(b, b)
  claim network.share_resource(a, b)
    == network.place(a).is_same_track(network.timetable, network.place(b))
  claim if network.share_resource(a, b) {
    (network.moves[a].is_reversed == network.moves[b].is_reversed)
      == (network.place(a) == network.place(b))
  }
}

// No event names two moves.
pub proof fn names_are_unique(network: Network, event: Event, a: Int, b: Int) {
  require network.has(a), network.step(a).is_named(network.timetable, event)
  require network.has(b), network.step(b).is_named(network.timetable, event)
  claim a == b

  calls = network.timetable.trains[network.step(a).train].calls
  (one, other) = (network.step(a).index / 2, network.step(b).index / 2)
  if one != other {
    visits_rise(calls, event.visit.station, min(one, other), max(one, other))
  }
}

proof fn visits_rise(calls: [Call], station: Text, earlier: Int, later: Int) {
  require 0 <= earlier < later <= calls.size, calls[earlier].station == station
  decreases later

  claim calls[..earlier].count(call => call.station == station)
    < calls[..later].count(call => call.station == station)

  if earlier + 1 < later { visits_rise(calls, station, earlier, later - 1) }
}

pub fn Network.route(self, id: MoveId) -> Route { @routes[@moves[id].train] }

// The resource that a move enters. It mustn't be a train's last move.
pub fn Network.resource(self, id: MoveId) -> ResourceId {
  @moves[id].enters else panic("a train's last move enters nothing")
}

// The resources that a move leaves and enters.
pub fn Network.resources_used(self, id: MoveId) -> List<ResourceId> {
  @moves[max(id - 1, @route(id).first)..id + 1].filter_map(move => move.enters)
}

pub fn Network.kind(self, id: MoveId) -> Kind { @tracks.resources[@resource(id)].kind }

// Whether two moves onto one resource may be on it together, one behind the other.
pub fn Network.can_follow(self, ahead: MoveId, behind: MoveId) -> Bool {
  @kind(ahead) is not :platform and @moves[ahead].is_reversed == @moves[behind].is_reversed
}

// The move that lets `behind` in. A train can be followed as soon as it has entered a section, but
// has to have left a platform, or a track that's wanted in the other direction.
pub spec fn Network.cleared_by(self, ahead: Int, behind: Int) -> Int {
  require @share_resource(ahead, behind)

  is_followed = @resource_of(ahead).kind is not :platform
    and @moves[ahead].is_reversed == @moves[behind].is_reversed
  if is_followed { ahead } else { ahead + 1 }
}

pub spec fn Network.margin_between(self, a: Int, b: Int) -> Int {
  require @share_resource(a, b)

  if @moves[a].train == @moves[b].train { 0 } else { @resource_of(a).margin }
}

pub spec fn Network.resource_of(self, id: Int) -> Resource {
  require @share_resource(id, id)

  @tracks.resources[@moves[id].enters else never]
}

// What the move `behind` waits for, if `ahead` enters the same resource before it.
pub fn Network.entry_wait(self, ahead: MoveId, behind: MoveId) -> Wait {
  after = if @can_follow(ahead, behind) { ahead } else { ahead + 1 }
  Wait { after, gap: @gap(ahead, behind) }
}

// What that train then waits for before it leaves the resource.
pub fn Network.exit_wait(self, ahead: MoveId, behind: MoveId) -> Wait {
  Wait { after: ahead + 1, gap: @gap(ahead, behind) }
}

// A train that turns back needs no margin from itself.
fn Network.gap(self, ahead: MoveId, behind: MoveId) -> Int {
  is_same_train = @moves[ahead].train == @moves[behind].train
  if is_same_train { 0 } else { @tracks.resources[@resource(ahead)].margin }
}

// Whether two moves take their trains off the same resource.
pub fn Network.share_approach(self, a: MoveId, b: MoveId) -> Bool {
  a > @route(a).first and b > @route(b).first and @resource(a - 1) == @resource(b - 1)
}

// When a move would be made with nothing in its way, if the one before it is made at `since`.
pub fn Network.ready_time(self, id: MoveId, since: Int) -> Int {
  max(@moves[id].scheduled, since + @moves[id].min_time)
}

// The connections that a departure may wait for.
pub fn Network.transfers_into(self, id: MoveId) -> [Transfer] {
  claim every transfer in result { transfer.departure == id and @transfers.has(transfer) }

  @transfers_by_departure[id]
}

// The connections that an arrival feeds.
pub fn Network.transfers_from(self, id: MoveId) -> [Transfer] {
  @transfers_by_arrival.get(id) else []
}

fn Network.call(self, id: MoveId) -> read Call {
  @timetable.trains[@moves[id].train].calls[(id - @route(id).first) / 2]
}

// The caller's name for the call that a move belongs to.
pub fn Network.visit(self, id: MoveId) -> Visit {
  layout.visit(@timetable.trains[@moves[id].train], (id - @route(id).first) / 2)
}

pub fn Network.event(self, id: MoveId) -> Event {
  claim @has(id) and @step(id).is_named(@timetable, result)

  Event { visit: @visit(id), side: if is_arrival(id) { :arrival } else { :departure } }
}

pub fn Network.train_name(self, id: MoveId) -> Str { @timetable.trains[@moves[id].train].name }

pub fn Network.find_train(self, name: Str) -> TrainId? {
  claim every id, train in @timetable.trains { (result == id) == (train.name == name) }
  claim if result is some(id) { 0 <= id < @routes.size }

  @train_ids.get(name)
}

// The move that makes an event, or none if the timetable has no such call.
pub fn Network.find(self, visit: Visit, side: Side) -> MoveId? {
  claim if result is some(id) {
    @has(id) and @step(id).is_named(@timetable, Event { visit, side })
  }

  train = try @train_ids.get(visit.train)
  var visits_to_skip = visit.earlier_visits
  for index, call in @timetable.trains[train].calls {
    invariant visit.earlier_visits - visits_to_skip
      == @timetable.trains[train].calls[..index].count(each => each.station == visit.station)

    if call.station != visit.station { continue }
    arrival = @routes[train].first + 2 * index
    if visits_to_skip == 0 {
      return if side is :arrival { arrival } else { arrival + 1 }
    }

    visits_to_skip -= 1
  }

  none
}

// The resource that a train uses to run between two neighboring stations.
pub fn Network.find_line(self, from: Str, to: Str) -> ResourceId? {
  @tracks.lines.get((from, to))?.resource
}

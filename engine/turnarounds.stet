// The timetable's turnarounds, checked and numbered.

import ../rules
import ../steps { Step }
import ../timetable { BadTimetable, Timetable, TurnaroundFault }
import ./network { MoveId, Network, Route, TrainId, Wait }

// Where the caller's own turnaround is needed beside one of these, it's called `planned`.
pub data Turnaround {
  first: TrainId,
  next: TrainId,
  // The first train's last arrival. It finishes by the move after that.
  arrival: MoveId,
  // The next train's coming to its platform. It leaves by the move after that.
  start: MoveId,
  min_turn: Int,
  // This is none if the two trains have different platforms.
  platform_gap: Int?,
}

pub spec fn Turnaround.stands_for(
  self,
  timetable: Timetable,
  routes: [Route],
  planned: timetable.Turnaround,
) -> Bool {
  route = routes.get(@first) else return false
  arrival = Step { train: @first, index: @arrival - route.first }
  start = Step { train: @next, index: 0 }
  routes.get(@next)?.first == @start
    and rules.turns_between(timetable, planned, arrival, start)
    and rules.is_gap_between(timetable, arrival, start, @platform_gap else 0)
    and @min_turn == planned.min_turn
}

// The list has one for each of the timetable's turnarounds, and no other.
pub spec fn lists_turnarounds(
  timetable: Timetable,
  routes: [Route],
  turnarounds: [Turnaround],
) -> Bool {
  opaque

  turnarounds.all_distinct(turnaround => turnaround.next)
    and (every turnaround in turnarounds {
      any planned in timetable.turnarounds { turnaround.stands_for(timetable, routes, planned) }
    })
    and every planned in timetable.turnarounds {
      any turnaround in turnarounds { turnaround.stands_for(timetable, routes, planned) }
    }
}

// The move that the next train's first or second move waits for, and for how long afterward.
pub spec fn Turnaround.awaited(self, id: Int) -> Int {
  if id == @start { @arrival + 1 } else { @arrival }
}

pub spec fn Turnaround.gap(self, id: Int) -> Int {
  if id == @start { @platform_gap else 0 } else { @min_turn }
}

// What one of the next train's moves waits for.
pub fn Turnaround.wait(self, id: MoveId) -> Wait? {
  if id == @start {
    return Wait { after: @arrival + 1, gap: @platform_gap else 0 }
  }

  if id == @start + 1 { Wait { after: @arrival, gap: @min_turn } } else { none }
}

// When the next train could leave, if the first arrives and finishes at these times.
pub fn Turnaround.soonest_departure(self, network: Network, arrives: Int, finishes: Int) -> Int {
  comes = finishes + (@platform_gap else 0)
  max(network.ready_time(@start + 1, comes), arrives + @min_turn)
}

// Each comes after the one that forms its first train.
pub fn checked(network: Network) -> List<Turnaround> fails BadTimetable {
  claim if succeeds { lists_turnarounds(network.timetable, network.routes, result) }

  unformed = List.filled<Turnaround?>(network.routes.size, none)
  var turnarounds = List<Turnaround>(), chains = Chains { into: unformed, out_of: unformed }
  for index, planned in network.timetable.turnarounds {
    invariant turnarounds.size == index and turnarounds.all_distinct(turnaround => turnaround.next)
    invariant every at, turnaround in turnarounds {
      turnaround.stands_for(network.timetable, network.routes, network.timetable.turnarounds[at])
        and chains.into.get(turnaround.next) is some(some(_))
    }

    turnaround = numbered(network, planned)
    if (chains.clash(network, turnaround) else fault(network, turnaround)) is some(found) {
      fail refusal(planned, found)
    }

    chains.into[turnaround.next] = turnaround
    chains.out_of[turnaround.first] = turnaround
    turnarounds.push(turnaround)
  }

  depths = chains.depths()
  turnarounds.sort_by_int(turnaround => depths[turnaround.next])
  turnarounds
}

// For each train, the turnaround that forms it, and the one by which it forms another.
data Chains { into: List<Turnaround?>, out_of: List<Turnaround?> }

fn refusal(planned: timetable.Turnaround, fault: TurnaroundFault) -> BadTimetable {
  :bad_turnaround(planned.first, planned.next, fault)
}

fn numbered(network: Network, planned: timetable.Turnaround) -> Turnaround fails BadTimetable {
  claim if succeeds {
    result.stands_for(network.timetable, network.routes, planned)
  }

  first =
    network.find_train(planned.first) else fail refusal(planned, :unknown_train(planned.first))
  next = network.find_train(planned.next) else fail refusal(planned, :unknown_train(planned.next))

  (arrival, start) = (network.routes[first].last - 1, network.routes[next].first)
  platform = network.resource(arrival)
  platform_gap: Int? = if platform == network.resource(start) {
    network.tracks.resources[platform].margin
  } else {
    none
  }

  Turnaround { first, next, arrival, start, min_turn: planned.min_turn, platform_gap }
}

// Why a turnaround can't be added to these.
fn Chains.clash(self, network: Network, turnaround: Turnaround) -> TurnaroundFault? {
  claim if result is none { @into.get(turnaround.next) is some(none) }

  if @out_of[turnaround.first] is some(other) {
    return :already_forms(network.train_name(other.start))
  }

  if @into[turnaround.next] is some(other) {
    return :already_formed_by(network.train_name(other.arrival))
  }

  var last = turnaround.next
  while @out_of[last] is some(later) { last = later.next }
  if last == turnaround.first { :circular } else { none }
}

// Why punctual trains couldn't make a turnaround.
fn fault(network: Network, turnaround: Turnaround) -> TurnaroundFault? {
  Turnaround { arrival, start, .. } = turnaround
  moves = network.moves
  if network.visit(arrival).station != network.visit(start).station { return :different_stations }
  if moves[start].scheduled < moves[arrival + 1].scheduled { return :starts_too_soon }
  if moves[start + 1].scheduled < moves[arrival].scheduled + turnaround.min_turn {
    return :turn_too_short
  }

  if turnaround.platform_gap is none { return none }

  users = network.users[network.resource(arrival)]
  following = users[users.partition_point(id => moves[id].scheduled <= moves[arrival].scheduled)]
  if following == start { none } else { :platform_needed(network.visit(following)) }
}

// For each train, how many turnarounds lead up to it.
fn Chains.depths(self) -> List<Int> {
  var depths = List.filled(@into.size, 0)
  for head, found in @into {
    var train = Int(head)
    while found is none and @out_of[train] is some(turnaround) {
      depths[turnaround.next] = depths[train] + 1
      train = turnaround.next
    }
  }

  depths
}

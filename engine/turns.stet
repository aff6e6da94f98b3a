// The timetable's turnarounds, checked and numbered.

import ../rules
import ../steps { Step }
import ../timetable { BadTimetable, Timetable, Turnaround, TurnaroundFault }
import ./network { MoveId, Network, Route, TrainId, Wait }

pub data Turn {
  first: TrainId,
  next: TrainId,
  // The first train's last arrival. It finishes by the move after that.
  arrival: MoveId,
  // The next train's coming to its platform. It leaves by the move after that.
  start: MoveId,
  min_turn: Int,
  // This is none if the two trains have different platforms.
  platform_gap: Int?,
}

pub spec fn Turn.stands_for(
  self,
  timetable: Timetable,
  routes: [Route],
  turnaround: Turnaround,
) -> Bool {
  route = routes.get(@first) else return false
  arrival = Step { train: @first, index: @arrival - route.first }
  start = Step { train: @next, index: 0 }
  routes.get(@next)?.first == @start
    and rules.turns_between(timetable, turnaround, arrival, start)
    and rules.is_gap_between(timetable, arrival, start, @platform_gap else 0)
    and @min_turn == turnaround.min_turn
}

// There's a turn for each of the timetable's turnarounds, and no other.
pub spec fn lists_turnarounds(timetable: Timetable, routes: [Route], turns: [Turn]) -> Bool {
  opaque

  turns.all_distinct(turn => turn.next)
    and (every turn in turns {
      any turnaround in timetable.turnarounds { turn.stands_for(timetable, routes, turnaround) }
    })
    and every turnaround in timetable.turnarounds {
      any turn in turns { turn.stands_for(timetable, routes, turnaround) }
    }
}

// The move that the next train's first or second move waits for, and for how long afterward.
pub spec fn Turn.awaited(self, id: Int) -> Int {
  if id == @start { @arrival + 1 } else { @arrival }
}

pub spec fn Turn.gap(self, id: Int) -> Int {
  if id == @start { @platform_gap else 0 } else { @min_turn }
}

// What one of the next train's moves waits for.
pub fn Turn.wait(self, id: MoveId) -> Wait? {
  if id == @start {
    return Wait { after: @arrival + 1, gap: @platform_gap else 0 }
  }

  if id == @start + 1 { Wait { after: @arrival, gap: @min_turn } } else { none }
}

// When the next train could leave, if the first arrives and finishes at these times.
pub fn Turn.soonest_departure(self, network: Network, arrives: Int, finishes: Int) -> Int {
  comes = finishes + (@platform_gap else 0)
  max(network.ready_time(@start + 1, comes), arrives + @min_turn)
}

// Each comes after the one that forms its first train.
pub fn checked(network: Network) -> List<Turn> fails BadTimetable {
  claim if succeeds { lists_turnarounds(network.timetable, network.routes, result) }

  unformed = List.filled<Turn?>(network.routes.size, none)
  var turns = List<Turn>(), chains = Chains { into: unformed, out_of: unformed }
  for index, turnaround in network.timetable.turnarounds {
    invariant turns.size == index and turns.all_distinct(turn => turn.next)
    invariant every at, turn in turns {
      turn.stands_for(network.timetable, network.routes, network.timetable.turnarounds[at])
        and chains.into.get(turn.next) is some(some(_))
    }

    turn = numbered(network, turnaround)
    if (chains.clash(network, turn) else fault(network, turn)) is some(found) {
      fail refusal(turnaround, found)
    }

    chains.into[turn.next] = turn
    chains.out_of[turn.first] = turn
    turns.push(turn)
  }

  depths = chains.depths()
  turns.sort_by_int(turn => depths[turn.next])
  turns
}

// For each train, the turn that forms it, and the one by which it forms another.
data Chains { into: List<Turn?>, out_of: List<Turn?> }

fn refusal(turnaround: Turnaround, fault: TurnaroundFault) -> BadTimetable {
  :bad_turnaround(turnaround.first, turnaround.next, fault)
}

fn numbered(network: Network, turnaround: Turnaround) -> Turn fails BadTimetable {
  claim if succeeds {
    result.stands_for(network.timetable, network.routes, turnaround)
  }

  first = network.find_train(turnaround.first)
    else fail refusal(turnaround, :unknown_train(turnaround.first))
  next = network.find_train(turnaround.next)
    else fail refusal(turnaround, :unknown_train(turnaround.next))

  (arrival, start) = (network.routes[first].last - 1, network.routes[next].first)
  platform = network.resource(arrival)
  platform_gap: Int? = if platform == network.resource(start) {
    network.tracks.resources[platform].margin
  } else {
    none
  }

  Turn { first, next, arrival, start, min_turn: turnaround.min_turn, platform_gap }
}

// Why a turn can't be added to these.
fn Chains.clash(self, network: Network, turn: Turn) -> TurnaroundFault? {
  claim if result is none { @into.get(turn.next) is some(none) }

  if @out_of[turn.first] is some(other) { return :already_forms(network.train_name(other.start)) }
  if @into[turn.next] is some(other) {
    return :already_formed_by(network.train_name(other.arrival))
  }

  var last = turn.next
  while @out_of[last] is some(later) { last = later.next }
  if last == turn.first { :circular } else { none }
}

// Why punctual trains couldn't make a turn.
fn fault(network: Network, turn: Turn) -> TurnaroundFault? {
  Turn { arrival, start, .. } = turn
  moves = network.moves
  if network.visit(arrival).station != network.visit(start).station { return :different_stations }
  if moves[start].scheduled < moves[arrival + 1].scheduled { return :starts_too_soon }
  if moves[start + 1].scheduled < moves[arrival].scheduled + turn.min_turn {
    return :turn_too_short
  }

  if turn.platform_gap is none { return none }

  users = network.users[network.resource(arrival)]
  following = users[users.partition_point(id => moves[id].scheduled <= moves[arrival].scheduled)]
  if following == start { none } else { :platform_needed(network.visit(following)) }
}

// For each train, how many turns lead up to it.
fn Chains.depths(self) -> List<Int> {
  var depths = List.filled(@into.size, 0)
  for head, found in @into {
    var train = Int(head)
    while found is none and @out_of[train] is some(turn) {
      depths[turn.next] = depths[train] + 1
      train = turn.next
    }
  }

  depths
}

// The timetable's turnarounds, checked and numbered.

import ../timetable { BadTimetable, Turnaround, TurnaroundFault }
import ./network { MoveId, Network, TrainId, Wait }

pub data Turn {
  first: TrainId,
  next: TrainId,
  // The first train's last arrival. It finishes by the move after that.
  arrival: MoveId,
  // The next train's coming to its platform. It leaves by the move after that.
  start: MoveId,
  min_turn: Int,
  // This is none if the two trains have different platforms.
  platform_gap: Int?,
}

// What one of the next train's moves waits for.
pub fn Turn.wait(self, id: MoveId) -> Wait? {
  if id == @start {
    return Wait { after: @arrival + 1, gap: @platform_gap else 0 }
  }

  if id == @start + 1 { Wait { after: @arrival, gap: @min_turn } } else { none }
}

// When the next train could leave, if the first arrives and finishes at these times.
pub fn Turn.soonest_departure(self, network: Network, arrives: Int, finishes: Int) -> Int {
  comes = finishes + (@platform_gap else 0)
  max(network.ready_time(@start + 1, comes), arrives + @min_turn)
}

pub data Turns {
  // For each train, the turn that forms it, and the one by which it forms another.
  into: List<Turn?> = [],
  out_of: List<Turn?> = [],
  // Each comes after the one that forms its first train.
  in_order: List<Turn> = [],
}

pub fn Turns.new(network: Network) -> Turns fails BadTimetable {
  unformed = List.filled<Turn?>(network.routes.size, none)
  var turns = Turns { into: unformed, out_of: unformed }
  for turnaround in network.timetable.turnarounds {
    turn = numbered(network, turnaround)
    if (turns.clash(network, turn) else fault(network, turn)) is some(found) {
      fail refusal(turnaround, found)
    }

    turns.into[turn.next] = turn
    turns.out_of[turn.first] = turn
  }

  Turns { ..turns, in_order: turns.chains() }
}

fn refusal(turnaround: Turnaround, fault: TurnaroundFault) -> BadTimetable {
  :bad_turnaround(turnaround.first, turnaround.next, fault)
}

fn numbered(network: Network, turnaround: Turnaround) -> Turn fails BadTimetable {
  first = network.find_train(turnaround.first)
    else fail refusal(turnaround, :unknown_train(turnaround.first))
  next = network.find_train(turnaround.next)
    else fail refusal(turnaround, :unknown_train(turnaround.next))

  (arrival, start) = (network.routes[first].last - 1, network.routes[next].first)
  platform = network.resource(arrival)
  platform_gap: Int? = if platform == network.resource(start) {
    network.tracks.resources[platform].margin
  } else {
    none
  }

  Turn { first, next, arrival, start, min_turn: turnaround.min_turn, platform_gap }
}

// Why a turn can't be added to these.
fn Turns.clash(self, network: Network, turn: Turn) -> TurnaroundFault? {
  if @out_of[turn.first] is some(other) { return :already_forms(network.train_name(other.start)) }
  if @into[turn.next] is some(other) {
    return :already_formed_by(network.train_name(other.arrival))
  }

  var last = turn.next
  while @out_of[last] is some(later) { last = later.next }
  if last == turn.first { :circular } else { none }
}

// Why punctual trains couldn't make a turn.
fn fault(network: Network, turn: Turn) -> TurnaroundFault? {
  Turn { arrival, start, .. } = turn
  moves = network.moves
  if network.visit(arrival).station != network.visit(start).station { return :different_stations }
  if moves[start].scheduled < moves[arrival + 1].scheduled { return :starts_too_soon }
  if moves[start + 1].scheduled < moves[arrival].scheduled + turn.min_turn {
    return :turn_too_short
  }

  if turn.platform_gap is none { return none }

  users = network.users[network.resource(arrival)]
  following = users[users.partition_point(id => moves[id].scheduled <= moves[arrival].scheduled)]
  if following == start { none } else { :platform_needed(network.visit(following)) }
}

fn Turns.chains(self) -> List<Turn> {
  var chains = List<Turn>()
  for head, found in @into {
    var train = Int(head)
    while found is none and @out_of[train] is some(turn) {
      chains.push(turn)
      train = turn.next
    }
  }

  chains
}

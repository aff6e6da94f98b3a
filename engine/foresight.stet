// Looks down the line before a departure is booked, since it's then too late to keep the train
// back.

import ./blockage { Blockage }
import ./contest
import ./network { MoveId, Network, is_departure }
import ./outlook { Outlook }

// For each departure, the last of its train's moves at which it would block a later train that
// could have passed it at the station. The next train to come each other way stands for them all.
// For an arrival, or if there's no such train, it's the move itself.
pub fn horizons(network: Network) -> List<MoveId> {
  moves = network.moves
  var found = List.filled_by(moves.size, id => Int(id))
  for resource, users in network.users {
    if network.tracks.resources[resource].kind is :platform { continue }

    var next_by_way = Map<(Int?, Int?), MoveId>()
    for id in reverse users {
      for _, rival in next_by_way {
        if moves[rival].train != moves[id].train
            and not contest.is_stuck_behind(network, id, rival) {
          found[id] = max(found[id], contest.parting(network, id, rival))
        }
      }

      next_by_way[(moves[id - 1].enters, moves[id + 1].enters)] = id
    }
  }

  found
}

// Where a train is likely to be held up within a departure's horizon, if nobody gives way to it.
pub fn likely_blockages(outlook: Outlook, id: MoveId) -> List<Blockage> {
  Outlook { network, order, times, .. } = outlook
  var found = List<Blockage>()
  for move in id + 1..=network.horizons[id] {
    var until = outlook.likely(move), ahead = order.ahead_of(move)
    while ahead is some(other) {
      wait = network.entry_wait(other, move)
      until = max(until, outlook.likely(wait.after) + wait.gap)
      ahead = if order.is_booked(other) { none } else { order.ahead_of(other) }
    }

    if until > network.ready_time(move, times[move - 1]) { found.push(Blockage { move, until }) }
  }

  found
}

// The unbooked moves that decide whether a train is worth keeping back from these blockages.
pub fn deciding_moves(outlook: Outlook, blockages: [Blockage]) -> List<MoveId> {
  Outlook { order, times, .. } = outlook
  var moves = List<MoveId>()
  for found in blockages {
    var awaited = order.feeders(found.move, arrival => times[arrival])
    for wait in order.waits(found.move) {
      if wait is some(each) and not order.is_booked(each.after) { awaited.push(each.after) }
    }

    if not awaited.is_empty() and found.first_pass(outlook, _ => true) is not none {
      moves.append(awaited)
    }
  }

  moves
}

// If the train ahead is to be kept back at the next station where it can be passed, this one may
// have to wait here too, and so on down the line. This finds the departure at the head of such a
// chain. `cleared` has those that were seen to be in nobody's way, which aren't looked at again.
pub fn head_of_chain(outlook: Outlook, id: MoveId, edit cleared: Set<MoveId>) -> MoveId? {
  Outlook { network, order, .. } = outlook
  var departure = id
  loop {
    departure = try next_in_chain(outlook, departure)
    if cleared.has(departure) { continue }

    var is_clear = true
    for found in likely_blockages(outlook, departure) {
      pass = found.first_pass(outlook, each => {
        is_clear = false
        order.follower(id + 1, network.moves[each.rival].train) is not none
      })

      if pass is not none { return departure }
    }

    if is_clear { cleared.add(departure) }
  }
}

// The departure that frees the platform at a departure's horizon, if it would be booked after that.
fn next_in_chain(outlook: Outlook, id: MoveId) -> MoveId? {
  Outlook { network, order, .. } = outlook
  horizon = network.horizons[id]
  if horizon == id or is_departure(horizon) { return none }

  // A chain doesn't go on round a terminus.
  ahead = try order.ahead_of(horizon)
  if order.reservation(ahead) is not none { return none }

  next = ahead + 1
  is_later = network.moves[next].scheduled > network.moves[id].scheduled
  if is_later and not order.is_booked(next) { next } else { none }
}

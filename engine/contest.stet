// Which of two trains should go first, where both want the same track.
//
// Once one of them has gone, the other can't get past until their routes part, at a station where
// they have different platforms. So they're compared over all of that stretch.

import ./network { MoveId, Network }

pub type Verdict =
  | go_first
  | give_way
  // The rival is on time and won't be held up, so trains behind it needn't be considered.
  | no_contest

// `id` is next in its queue, and `rival` is further back. The order that costs less delay wins,
// with each train's seconds multiplied by its priority. A tie changes nothing.
pub fn judge(network: Network, times: [Int], id: MoveId, rival: MoveId) -> Verdict {
  (own_loss, rival_loss) = losses(network, id, rival, move => times[move])
  if rival_loss == 0 and times[rival] == network.moves[rival].scheduled { return :no_contest }

  own_cost = own_loss * network.route(id).priority
  rival_cost = rival_loss * network.route(rival).priority
  if own_cost < rival_cost { :give_way } else { :go_first }
}

// Whether a train would have held up a rival by going first, if it had run `delay` seconds late.
pub fn would_hinder(network: Network, times: [Int], id: MoveId, delay: Int, rival: MoveId) -> Bool {
  (_, rival_loss) = losses(network, id, rival, other => {
    move = network.moves[other]
    if move.train == network.moves[id].train { move.scheduled + delay } else { times[other] }
  })

  rival_loss > 0
}

// The seconds that each of the two would lose by going second.
fn losses(network: Network, id: MoveId, rival: MoveId, time_of: fn(MoveId) -> Int) -> (Int, Int) {
  var own_loss = 0, rival_loss = 0
  rival_route = network.route(rival)

  // An opposing rival meets the stretch's resources in reverse.
  for step in [1, -1] {
    var own = id, other = rival
    while rival_route.first <= other < rival_route.last
        and network.moves[own].enters == network.moves[other].enters {
      own_loss = max(own_loss, loss_behind(network, other, own, time_of))
      rival_loss = max(rival_loss, loss_behind(network, own, other, time_of))
      own += 1
      other += step
    }
  }

  (own_loss, rival_loss)
}

fn loss_behind(network: Network, ahead: MoveId, behind: MoveId, time_of: fn(MoveId) -> Int) -> Int {
  entry = network.entry_wait(ahead, behind)
  exit = network.exit_wait(ahead, behind)
  max(
    time_of(entry.after) + entry.gap - time_of(behind),
    time_of(exit.after) + exit.gap - time_of(behind + 1),
  )
}

// Whether the rival needs the resource that the train is on, just before or after the contested
// one.
pub fn is_stuck_behind(network: Network, id: MoveId, rival: MoveId) -> Bool {
  if id == network.route(id).first { return false }

  held = network.moves[id - 1].enters
  held == network.moves[rival + 1].enters
    or (rival > network.route(rival).first and held == network.moves[rival - 1].enters)
}

// Which of two trains should go first, where both want the same track.
//
// Once one of them has gone, the other can't get past until their routes part, at a station where
// they have different platforms. So they're compared over all of that stretch.

part trial

import ./blockage { Pass }
import ./draft { Draft }
import ./network { MoveId, Network, TrainId, is_arrival, is_departure }
import ./order { Order, Span }
import ./outlook { Outlook }
import ./projection { Projection }
import ./standstill { Standstill }

pub type Verdict =
  | go_first
  | give_way
  // The rival is on time and won't be held up, so trains behind it needn't be considered.
  | no_contest

// `rival` is behind `id` in a queue. The order that costs less wins.
pub fn judge(outlook: Outlook, id: MoveId, rival: MoveId) -> Verdict {
  Outlook { network, order, times, .. } = outlook
  (own_loss, rival_loss) =
    losses(network, id, rival, ignoring_closures, move => times[order.vacated_by(move)])
  if rival_loss == 0 and times[rival] == network.moves[rival].scheduled { return :no_contest }

  pays = outweighs(
    network,
    id,
    [rival],
    saving(outlook, id, rival, rival_loss),
    cost(outlook, id, own_loss),
  )
  if pays and may_wait_for(outlook, id, rival) { :give_way } else { :go_first }
}

// A train is kept from a platform for a later one only if its lateness alone would put it in that
// one's way. So whatever is going to hold it up from there on is left out.
pub fn may_wait_for(outlook: Outlook, id: MoveId, rival: MoveId) -> Bool {
  Outlook { network, past, order, times, .. } = outlook
  if is_departure(id) or is_earlier(network, rival, id) { return true }

  var clear_run: List<Int> = [times[id]]
  for move in id + 1..=parting(network, id, rival) {
    clear_run.push(max(network.ready_time(move, clear_run[move - id - 1]), past.now))
  }

  hinders(order, id, rival, move => clear_run[move - id], move => times[move])
}

// A tie leaves the timetable's order as it is, so it goes to the passing trains if they're earlier.
fn outweighs(network: Network, id: MoveId, passing: [MoveId], saved: Int, lost: Int) -> Bool {
  saved > lost
    or (saved == lost and saved > 0 and passing.all(rival => is_earlier(network, rival, id)))
}

fn is_earlier(network: Network, a: MoveId, b: MoveId) -> Bool {
  network.moves[a].scheduled < network.moves[b].scheduled
}

// What counts on a train's side if it would lose `loss` seconds now.
pub fn cost(outlook: Outlook, id: MoveId, loss: Int) -> Int {
  (loss + outlook.already_lost(id)) * outlook.network.route(id).priority
}

// What counts on the side of a rival that would lose `loss` seconds behind `id`. What it has
// already lost can win back its timetabled turn, but can't take an earlier train's, which is only
// put back for seconds that are really saved.
fn saving(outlook: Outlook, id: MoveId, rival: MoveId, loss: Int) -> Int {
  network = outlook.network
  if is_earlier(network, rival, id) and loss > 0 {
    cost(outlook, rival, loss)
  } else {
    loss * network.route(rival).priority
  }
}

// Whether a train would hold up a rival by going first, if the two had these times.
pub fn hinders(
  order: Order,
  id: MoveId,
  rival: MoveId,
  own_time: fn(MoveId) -> Int,
  rival_time: fn(MoveId) -> Int,
) -> Bool {
  (_, rival_loss) = supposed_losses(order, id, rival, own_time, rival_time)
  rival_loss > 0
}

// Whether it would pay for a train to let a rival go first, if it ran just `delay` seconds late.
pub fn would_give_way(order: Order, id: MoveId, delay: Int, rival: MoveId, times: [Int]) -> Bool {
  network = order.network
  (own_loss, rival_loss) = supposed_losses(
    order,
    id,
    rival,
    move => network.moves[move].scheduled + delay,
    move => times[move],
  )
  rival_loss * network.route(rival).priority > own_loss * network.route(id).priority
}

// The losses if the two had these times. Each keeps a platform for as long as its carriages do.
fn supposed_losses(
  order: Order,
  id: MoveId,
  rival: MoveId,
  own_time: fn(MoveId) -> Int,
  rival_time: fn(MoveId) -> Int,
) -> (Int, Int) {
  network = order.network
  losses(network, id, rival, ignoring_closures, move => {
    if network.moves[move].train != network.moves[id].train {
      rival_time(order.occupied_by(order.vacated_by(move)))
    } else if order.reservation(move - 1) is some(turnaround) and move == turnaround.arrival + 1 {
      turnaround.soonest_departure(network, own_time(move - 1), own_time(move))
    } else {
      own_time(move)
    }
  })
}

// The seconds that each of the two would lose by going second. `clear_time` says when a move
// can be made if it's put off until a given time.
fn losses(
  network: Network,
  id: MoveId,
  rival: MoveId,
  clear_time: fn(MoveId, Int) -> Int,
  time_of: fn(MoveId) -> Int,
) -> (Int, Int) {
  var own_loss = 0, rival_loss = 0
  walk_shared_track(network, id, rival, (own, other) => {
    own_loss = max(own_loss, loss_behind(network, other, own, clear_time, time_of))
    rival_loss = max(rival_loss, loss_behind(network, own, other, clear_time, time_of))
  })

  (own_loss, rival_loss)
}

fn loss_behind(
  network: Network,
  ahead: MoveId,
  behind: MoveId,
  clear_time: fn(MoveId, Int) -> Int,
  time_of: fn(MoveId) -> Int,
) -> Int {
  entry = network.entry_wait(ahead, behind)
  exit = network.exit_wait(ahead, behind)
  max(
    clear_time(behind, time_of(entry.after) + entry.gap) - time_of(behind),
    clear_time(behind + 1, time_of(exit.after) + exit.gap) - time_of(behind + 1),
  )
}

fn ignoring_closures(_id: MoveId, ready: Int) -> Int { ready }

// Whether the rival needs the resource that the train is on, just before or after the contested
// one.
pub fn is_stuck_behind(network: Network, id: MoveId, rival: MoveId) -> Bool {
  if id == network.route(id).first { return false }

  held = network.moves[id - 1].enters
  held == network.moves[rival + 1].enters
    or (rival > network.route(rival).first and held == network.moves[rival - 1].enters)
}

// Goes back from two moves onto one resource, to where the first train joins the track that they
// share. Returns each train's move onto that.
pub fn passing_place(network: Network, id: MoveId, rival: MoveId) -> (MoveId, MoveId) {
  var own = id, other = rival
  while is_stuck_behind(network, own, other) {
    own -= 1
    other += if network.moves[other + 1].enters == network.moves[own].enters { 1 } else { -1 }
  }

  (own, other)
}

// The move by which a train leaves the track that it shares with a rival from here on.
pub fn parting(network: Network, id: MoveId, rival: MoveId) -> MoveId {
  var last = id
  walk_shared_track(network, id, rival, (own, _) => { last = max(last, own + 1) })
  last
}

// Visits each resource that two trains share from here on, with each one's move onto it.
fn walk_shared_track(network: Network, id: MoveId, rival: MoveId, visit: fn(MoveId, MoveId)) {
  rival_route = network.route(rival)

  // An opposing rival meets the stretch's resources in reverse.
  for step in [1, -1] {
    var own = id, other = rival
    while rival_route.first <= other < rival_route.last
        and network.moves[own].enters == network.moves[other].enters {
      visit(own, other)
      own += 1
      other += step
    }
  }
}

// The move by which a train comes up to the station where it makes this one, or starts there.
pub fn approach(network: Network, id: MoveId) -> MoveId {
  max(if is_arrival(id) { id - 1 } else { id - 2 }, network.route(id).first)
}

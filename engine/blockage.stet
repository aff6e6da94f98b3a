// Finds the trains that are going to be held up where they'd block others, and where each could
// wait instead.

import ./contest
import ./network { MoveId, is_arrival, is_departure }
import ./outlook { Outlook }
import ./projection { Projection }
import ./standstill { Standstill, Stop }

// A train can't make `move` before `until`, and so stands wherever the move before took it.
pub data Blockage { move: MoveId, until: Int }

fn Blockage.stop(self, from: MoveId) -> Stop { Stop { move: from, blocked: @move, until: @until } }

// A blocked train could be kept back at its move `held`, where a rival makes the move `passing`.
// Otherwise the rival comes up to it by the move `rival`, and can't make `hindered`.
pub data Pass { blockage: Blockage, held: MoveId, passing: MoveId, rival: MoveId, hindered: MoveId }

// What's sure to hold a move up, if its train could still be kept back from there.
pub fn find(outlook: Outlook, id: MoveId) -> Blockage? {
  Outlook { network, order, times, .. } = outlook
  if id == network.route(id).first or order.is_booked(id - 1) { return none }

  // A later train that's let past it only has that turn because of some other blockage.
  ready = network.ready_time(id, times[id - 1])
  until = outlook.entry_time(id, ready, ahead => {
    network.moves[ahead].scheduled <= network.moves[id].scheduled or times[ahead] <= ready
  })

  if until > ready { Blockage { move: id, until } } else { none }
}

// The blockages of the trains that need the resource which a late move leaves. Where several would
// stand in one place, only the first is listed.
pub fn behind(outlook: Outlook, id: MoveId) -> List<Blockage> {
  Outlook { network, order, times, .. } = outlook
  var found = List<Blockage>()
  if id == network.route(id).first or times[id] == network.moves[id].scheduled { return found }

  for other in order.queued_behind(id - 1) {
    wait = network.entry_wait(id - 1, other)
    if network.moves[other].scheduled >= times[id] + wait.gap { break }
    if wait.after == id
        and not found.any(each => network.share_approach(each.move, other))
        and find(outlook, other) is some(blockage) {
      found.push(blockage)
    }
  }

  found
}

// The first wanted way of keeping the train back that seems to pay.
pub fn Blockage.first_pass(self, outlook: Outlook, is_wanted: fn(Pass) -> Bool) -> Pass? {
  Outlook { network, carriages, order, times, .. } = outlook
  entry = @move - 1
  var refused = List<MoveId>()
  for rival in order.queued_behind(entry) {
    if network.moves[rival].scheduled >= @until { break }
    if carriages.working(rival) == carriages.working(entry)
        or times[rival] >= @until
        or refused.any(other => is_no_better(outlook, rival, other)) {
      continue
    }

    pass = @pass(outlook, rival) else {
      refused.push(rival)
      continue
    }

    if is_wanted(pass) { return pass }
  }

  none
}

// How the train could be kept back for one rival, if that seems to pay.
fn Blockage.pass(self, outlook: Outlook, rival: MoveId) -> Pass? {
  hindered = if outlook.network.can_follow(@move - 1, rival) { rival + 1 } else { rival }
  if outlook.soonest(hindered, hindered) >= @until { return none }

  (held, passing) = contest.passing_place(outlook.network, @move - 1, rival)
  pass = Pass { blockage: self, held, passing, rival, hindered }
  if may_wait_at(outlook, held, passing) and pass.seems_to_pay(outlook) { pass } else { none }
}

// Whether a train comes the same way as another, no sooner and with no more priority.
fn is_no_better(outlook: Outlook, id: MoveId, other: MoveId) -> Bool {
  Outlook { network, times, .. } = outlook
  times[id] >= times[other]
    and network.route(id).priority <= network.route(other).priority
    and network.share_approach(id, other)
    and network.moves[id + 1].enters == network.moves[other + 1].enters
}

// A train is only kept back at a station, unless it's so late that it would give way anyway.
fn may_wait_at(outlook: Outlook, id: MoveId, passing: MoveId) -> Bool {
  Outlook { network, order, times, .. } = outlook
  if order.is_booked(id) { return false }

  delay = times[id] - network.moves[id].scheduled
  is_departure(id)
    or (delay > 0
      and contest.would_give_way(order, id, delay, passing, times)
      and contest.may_wait_for(outlook, id, passing))
}

// A first look, which goes by just the two trains and those that are booked.
fn Pass.seems_to_pay(self, outlook: Outlook) -> Bool {
  Outlook { network, order, .. } = outlook
  Blockage { move, until } = @blockage
  first = max(min(@passing, @rival) - 2, order.next_moves[network.moves[@rival].train])
  free = outlook.soonest(first, @hindered)
  if free >= until { return false }

  gap = network.exit_wait(move - 1, @rival).gap
  var saved = until + gap - free

  // A rival that gets into a station hasn't got through until it can leave.
  if is_arrival(@hindered) {
    leaves = outlook.soonest(@hindered + 1, @hindered + 1)
    stuck = max(leaves - network.ready_time(@hindered + 1, free), 0)
    if stuck > 0 and leaves + gap >= until { return false }
    saved -= stuck
  }

  wait = network.entry_wait(@passing, @held)
  lost = max(outlook.soonest(first, wait.after) + wait.gap - outlook.soonest(@held, @held), 0)
  saved * network.route(@rival).priority > contest.cost(outlook, @held, lost)
}

// Whether these projected times have the rival go by before the blockage is over.
pub fn Pass.gets_through(self, projected: Projection) -> Bool {
  projected.get(@hindered) is some(time) and time < @blockage.until
}

pub fn Pass.stop(self) -> Stop { @blockage.stop(@held) }

// Adds the other trains that would be stuck in the rival's way: those that are between the two and
// blocked too, and those that need a place where any of them waits.
pub fn Pass.add_others(self, outlook: Outlook, edit idle: Standstill) {
  Outlook { network, order, times, .. } = outlook
  var last_due = max(network.moves[@passing].scheduled, network.moves[@rival].scheduled)
  for other in order.queued_behind(@blockage.move - 1) {
    if other == @rival { break }
    last_due = max(last_due, network.moves[other].scheduled)
    if find(outlook, other + 1) is some(found) and found.until > times[@hindered] {
      idle.add(@out_of_the_way(outlook, found.stop(found.move)))
    }
  }

  // Trains that are due later than all of these aren't in the rival's way.
  blocked = copy idle
  standing = Deque.of(blocked.stops.map((_, stop) => Stop { ..stop, until: last_due }))
  idle.add_those_behind(order, standing, (move, _) => {
    // One that isn't blocked itself may yet be in time for a connection.
    known = blocked.stop_before(network.route(move).last)
      else Stop { move, blocked: move, until: times[move] }
    @out_of_the_way(outlook, Stop { ..known, move })
  })
}

// Moves a stop back to where the rival can pass, if the train would stand in its way.
fn Pass.out_of_the_way(self, outlook: Outlook, stop: Stop) -> Stop {
  Outlook { network, order, .. } = outlook
  rival = order.follower(stop.move, network.moves[@rival].train) else return stop
  (move, passing) = contest.passing_place(network, stop.move - 1, rival)
  if may_wait_at(outlook, move, passing) { Stop { ..stop, move } } else { stop }
}

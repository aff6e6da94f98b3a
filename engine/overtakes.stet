// Finds where trains pass each other, once their order is settled.

import ./network { MoveId, Network }
import ./order { Order }
import ./past { Past }

// Two departures by trains that came in on one line, and leave on one line in the other order.
pub data Passing { passing: MoveId, passed: MoveId }

// Those that aren't over, in the order that they happen.
pub fn find(network: Network, past: Past, order: Order, times: [Int]) -> List<Passing> {
  var found = List<Passing>()
  for resource, queue in order.queues {
    if network.tracks.resources[resource].kind is :platform { continue }

    for slot, passed in queue {
      if past.has(passed) { continue }
      for passing in reverse queue[..slot] {
        // Nobody that left before this train arrived can have passed it.
        if times[passing] < times[passed - 1] { break }
        if is_overtake(network, order, passing, passed) { found.push(Passing { passing, passed }) }
      }
    }
  }

  found.sort_by_int(each => times[each.passing])
  found
}

// `passing` leaves first, by the same section as `passed`.
fn is_overtake(network: Network, order: Order, passing: MoveId, passed: MoveId) -> Bool {
  passing_in = run_into(network, passing) else return false
  passed_in = run_into(network, passed) else return false
  network.can_follow(passing, passed)
    and network.resource(passing_in) == network.resource(passed_in)
    and order.slots[passed_in] < order.slots[passing_in]
}

// The departure from the previous station, or none if the train starts here.
fn run_into(network: Network, departure: MoveId) -> MoveId? {
  if departure - 2 > network.route(departure).first { departure - 2 } else { none }
}

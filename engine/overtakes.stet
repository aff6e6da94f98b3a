// Finds where trains pass each other, once their order is settled.

import ./network { MoveId, Network }
import ./order { Order }
import ./past { Past }

// Two departures by one line, the first by the train that came to the station second.
pub data Passing { passing: MoveId, passed: MoveId }

// Those that aren't over, in the order that they happen.
pub fn find(network: Network, past: Past, order: Order, times: [Int]) -> List<Passing> {
  var found = List<Passing>()
  for resource, queue in order.queues {
    if network.tracks.resources[resource].kind is :platform { continue }

    for slot, passed in queue {
      if past.has(passed) { continue }
      for passing in reverse queue[..slot] {
        // Nobody that left before this train arrived can have passed it.
        if times[passing] < times[passed - 1] { break }
        if is_overtake(network, order, times, passing, passed) {
          found.push(Passing { passing, passed })
        }
      }
    }
  }

  found.sort_by_int(each => times[each.passing])
  found
}

// `passing` leaves first, by the same section as `passed`.
fn is_overtake(
  network: Network,
  order: Order,
  times: [Int],
  passing: MoveId,
  passed: MoveId,
) -> Bool {
  if not network.can_follow(passing, passed) { return false }

  if run_into(network, passing) is some(passing_in)
      and run_into(network, passed) is some(passed_in) {
    network.resource(passing_in) == network.resource(passed_in)
      and order.slots[passed_in] < order.slots[passing_in]
  } else {
    // A train that starts here may stand for long, and isn't overtaken by those due out before it.
    times[passed - 1] < times[passing - 1]
      and network.moves[passed].scheduled < network.moves[passing].scheduled
  }
}

// The departure from the previous station, or none if the train starts here.
fn run_into(network: Network, departure: MoveId) -> MoveId? {
  if departure - 2 > network.route(departure).first { departure - 2 } else { none }
}

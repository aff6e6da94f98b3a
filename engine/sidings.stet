// Decides which carriages stay at their platform, and which are taken to go to a siding. It's the
// second stage in first_order.stet.

import ./carriages { Carriages }
import ./first_come
import ./network { MoveId, TrainId }
import ./past { Past }
import ./positions { Positions }
import ./turnarounds { Turnaround }
import ./untangle { NoWay, Untangling }

// To avoid a siding, the last resort may send carriages round all day before other trains that are
// out of turn have moved. With more of those than this, that's slow and does more harm than good.
const max_trains_for_last_resort = 20

// There's a way if the carriages of the `broken` turnarounds go to sidings. This looks for one in
// which each of those that still do has to. It's none if they all have to.
pub fn way_with_fewer(
  carriages: Carriages,
  start: Positions,
  standing: [Turnaround],
  broken: [Turnaround],
) -> List<MoveId>? {
  if broken.is_empty() { return none }

  // Usually none is needed, so they're tried all together, and then by halves.
  var in_sidings = Set.of(broken), best: List<MoveId>? = none, groups: List<[Turnaround]> = [broken]
  while groups.pop() is some(group) {
    kept = standing.filter(turnaround => not in_sidings.has(turnaround) or group.has(turnaround))
    if find_way(carriages, (copy start).with_standing(kept), group) is some(moves) {
      best = moves
      in_sidings.retain(turnaround => not group.has(turnaround))
    } else if group.size > 1 {
      groups.extend([group[group.size / 2..], group[..group.size / 2]])
    }
  }

  best
}

// Moves that leave every train in turn. If none are found, it's because of the `doubtful`
// turnarounds.
fn find_way(carriages: Carriages, start: Positions, doubtful: [Turnaround]) -> List<MoveId>? {
  var positions = copy start
  for is_cautious in [false, true] {
    positions.undo_to(start.made.size)
    if first_come.run(carriages, edit positions, is_cautious) { return positions.made }
  }

  // A search that fails is slow, so a turnaround that got stuck is only searched for by itself.
  if doubtful.first_where(turnaround => not positions.has_finished(turnaround.next)) is some(stuck)
      and (doubtful.size > 1 or is_trapped(start, stuck.first)) {
    return none
  }

  way_by_untangling(start)
}

// It's none if no way is found, or if one isn't worth the last resort.
fn way_by_untangling(start: Positions) -> List<MoveId>? {
  var untangling = Untangling(start)
  loop {
    attempt = untangling.attempt() catch NoWay(_) { return none }
    match attempt {
      :way(moves) => return moves
      :stuck(_) if is_too_crowded(start, untangling.loose) => return none
      :stuck(train) => untangling.add_tangle(train) catch NoWay(_) { return none }
    }
  }
}

fn is_too_crowded(positions: Positions, out_of_turn: [TrainId]) -> Bool {
  out_of_turn.size > max_trains_for_last_resort
    and out_of_turn.any(train => positions.leaves_carriages(train))
}

// Whether a train and those in its way would be stuck even with the railway to themselves. That's
// far quicker to find out than that there's no way for all the trains.
fn is_trapped(positions: Positions, train: TrainId) -> Bool {
  var involved: List<TrainId> = [positions.current_trip(train)], index = 0
  while involved.get(index) is some(each) {
    for blocker in first_blockers(positions, each) { involved.push_unique(blocker) }
    index += 1
  }

  way_by_untangling(positions.with_only(involved)) is none
}

// The first trains that this one's carriages would come up against.
fn first_blockers(positions: Positions, train: TrainId) -> List<TrainId> {
  for trip in positions.trips(train) {
    for id in positions.next_moves[trip]..=positions.network.routes[trip].last {
      blockers = positions.blockers(id).filter(blocker => blocker != train)
      if not blockers.is_empty() { return blockers }
    }
  }

  []
}

// The turnarounds whose carriages stay at their platform, if there's a way.
pub fn standing_turnarounds(past: Past) -> List<Turnaround> {
  past.network.turnarounds.filter(turnaround => {
    turnaround.platform_gap is not none
      and past.turnarounds[turnaround.next] is not none
      and (past.has(turnaround.start) or not is_displaced(past, turnaround))
  })
}

// Whether the reports put another train at the carriages' platform after they came. Of two trains
// that came in the same second, the one that was due first came first.
fn is_displaced(past: Past, turnaround: Turnaround) -> Bool {
  network = past.network
  (came, due) = (past.times[turnaround.arrival], network.moves[turnaround.arrival].scheduled)
  past.has(turnaround.arrival) and network.users[network.resource(turnaround.arrival)].any(id => {
    network.moves[id].train != turnaround.first
      and past.has(id)
      and ((past.times[id], network.moves[id].scheduled) > (came, due)
        or (past.is_reported[id + 1] and past.times[id + 1] > came))
  })
}

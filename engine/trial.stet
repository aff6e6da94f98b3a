// Tries out a change of order, by running the trains forward with it and without it.
//
// `judge` compares just two trains. But a rival brings along every train that it has to wait for,
// and those bring others, so letting it past can cost far more than it seems.

part of contest

// The idle moves could be put behind a rival.
pub data Proposal { idle: Standstill, rival: MoveId, purpose: Purpose = :give_way }

pub type Purpose =
  // The idle trains are so late that they'd hold the rival up.
  | give_way
  // They're kept back from a blockage further on, so that the rival gets by before it's over.
  | keep_back(Pass)

// What a trial shows.
pub data Findings {
  // The change serves its purpose, saves more than it costs, and loses no connection.
  is_worthwhile: Bool,
  // It lets the rival go as soon as it's ready, and lets only earlier trains past.
  ends_wait: Bool,
  // The times that it gives the idle trains, and all that they then wait for.
  projected: Projection,
}

// A change that puts the idle trains behind the moves in `passing`, with the times that are
// projected for those trains and all that they wait for, before and after the change.
data Trial { idle: read Standstill, passing: List<MoveId>, before: Projection, after: Projection }

// Makes a change that carries the proposal out, and takes it back. With the change made, trains
// wait only for the moves that `counts` allows.
pub fn Proposal.try_out(
  self,
  edit draft: Draft,
  change: [Span],
  counts: fn(MoveId) -> Bool,
) -> Findings {
  proved require draft.order.can_apply(change)
  claim draft.keeps_bookings_of(old draft) and draft.order.slots == old draft.order.slots
  claim draft.order.can_apply(change)

  exits = @exits(draft.outlook(), change)
  passing = @passing(draft.outlook(), change)
  before = draft.outlook().project(exits, _ => true)
  undo = draft.reorder(change)
  after = draft.outlook().project(exits, counts)
  findings = @findings(draft.outlook(), Trial { idle: @idle, passing, before, after })
  draft.reorder(undo)
  findings
}

// For each train that a change puts back, the move that takes it off the last track where it is.
// Later trips don't count.
fn Proposal.exits(self, outlook: Outlook, change: [Span]) -> List<MoveId> {
  Outlook { network, order, .. } = outlook
  var exits = Map.of_pairs([(network.moves[@idle.held].train, @idle.held + 1)])
  for span in change {
    for move in span.moves {
      if not @idle.has_on_stopped_trip(move) { continue }
      edit exit = exits.get_or_insert(network.moves[move].train, move + 1)
      exit = max(exit, move + 1)
    }
  }

  exits.map((_, exit) => order.vacated_by(exit))
}

// The moves that a change lets past the held one. Later trips don't count on this side either.
fn Proposal.passing(self, outlook: Outlook, change: [Span]) -> List<MoveId> {
  Outlook { network, carriages, .. } = outlook
  span = change.first_where(each => each.resource == network.resource(@idle.held)) else return []
  var passing = List<MoveId>()
  for move in span.moves {
    if move == @idle.held { break }
    if not @idle.has_on_any_trip(move)
        and not passing.any(earlier => carriages.is_later_trip(move, earlier)) {
      passing.push(move)
    }
  }

  passing
}

// The outlook has to have the change made, since what a train has already lost is read from its
// queues.
fn Proposal.findings(self, outlook: Outlook, take trial: Trial) -> Findings {
  serves_purpose = match @purpose {
    :give_way => true
    :keep_back(pass) => pass.gets_through(trial.after)
  }

  is_worthwhile = serves_purpose and trial.pays(outlook) and not trial.loses_connection(outlook)
  ends_wait = trial.ends_wait(outlook, @rival)
  Findings { is_worthwhile, ends_wait, projected: take trial.after }
}

// Whether the change saves the passing trains more than it costs those that are put back.
fn Trial.pays(self, outlook: Outlook) -> Bool {
  Outlook { network, incidents, order, times, .. } = outlook
  id = @idle.held
  train = network.moves[id].train
  var waits = Map<TrainId, Int>()
  for move in @before.moves {
    if @idle.has_on_stopped_trip(move)
        and @before.get(move) is some(time)
        and @after.get(move) is some(later) {
      edit wait = waits.get_or_insert(network.moves[move].train, 0)
      wait = max(wait, later - time)
    }
  }

  // A train that's kept back may have let others by that aren't booked yet.
  var lost = 0
  for each, wait in waits {
    stop = @idle.stop_before(network.routes[each].last) else panic("the train is idle")
    lost += if stop.move < stop.blocked {
      (wait + outlook.already_lost(stop.move, @before)) * network.routes[each].priority
    } else if each == train {
      cost(outlook, id, wait)
    } else {
      wait * network.routes[each].priority
    }
  }

  saved = @passing.sum(rival => {
    (_, rival_loss) = losses(
      network,
      id,
      rival,
      (move, ready) => incidents.clear_time(move, ready),
      move => {
        leaving = order.vacated_by(move)
        projected = if network.moves[move].train == train {
          @before.get(leaving)
        } else {
          @after.get(leaving)
        }

        projected else times[leaving]
      },
    )

    saving(outlook, id, rival, rival_loss)
  })

  outweighs(network, id, @passing, saved, lost)
}

// Whether the change lets later trains past a feeder whose connection could otherwise be held.
fn Trial.loses_connection(self, outlook: Outlook) -> Bool {
  Outlook { network, incidents, order, times, .. } = outlook
  if @passing.all(other => is_earlier(network, other, @idle.held)) { return false }

  for _, stop in @idle.stops {
    // Beyond the projected times, the train is taken to have a clear run.
    var sooner = 0, later = 0
    for id in stop.move..=network.route(stop.move).last {
      min_time = network.moves[id].min_time
      sooner = @before.get(id) else max(times[id], sooner + min_time)
      later = @after.get(id) else max(times[id], later + min_time)
      for transfer in network.transfers_from(id) {
        if not order.is_booked(transfer.departure)
            and incidents.hold_until(transfer, sooner) is not none
            and incidents.hold_until(transfer, later) is none {
          return true
        }
      }
    }
  }

  false
}

fn Trial.ends_wait(self, outlook: Outlook, rival: MoveId) -> Bool {
  @after.get(rival) == outlook.times[rival]
    and @passing.all(other => is_earlier(outlook.network, other, @idle.held))
}

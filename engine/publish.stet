// Puts the dispatcher's results in the caller's terms.

import ../forecast {
  CallForecast, Cause, Forecast, KnockOn, Origin, Outcome, Overtake, Timing, TrainForecast,
}
import ../rules
import ../situation { Incident, Situation }
import ../timetable { Timetable }
import ./blame { Account, Share, Source }
import ./explain { Explanation, Link }
import ./incidents { Incidents }
import ./network { MoveId, Network, TrainId, Transfer }
import ./overtakes { Passing }
import ./past { Past }

pub data Results {
  network: read Network,
  situation: read Situation,
  incidents: read Incidents,
  past: read Past,
  explanation: read Explanation,
  passings: List<Passing>,
}

// The forecast gives each move its time, unless that's a gap in the reports.
pub spec fn shows(forecast: Forecast, past: Past, times: [Int]) -> Bool {
  past.is_sound() and times.size == past.times.size and every id in 0..times.size {
    shows_move(past.network.step(id).timing(forecast), past, times, id)
  }
}

spec fn shows_move(found: Timing?, past: Past, times: [Int], id: MoveId) -> Bool {
  require past.is_sound() and past.network.has(id)

  timing = found else return past.is_gap(id)
  times.get(id) == timing.expected
    and timing.is_reported == past.is_reported[id]
    and not past.is_gap(id)
}

pub spec fn shows_outcomes(
  forecast: Forecast,
  past: Past,
  incidents: Incidents,
  times: [Int],
) -> Bool {
  forecast.connections.size == past.network.transfers.size
    and every index, outcome in forecast.connections {
      is_outcome(past, incidents, times, past.network.transfers[index], outcome)
    }
}

spec fn is_outcome(
  past: Past,
  incidents: Incidents,
  times: [Int],
  transfer: Transfer,
  outcome: Outcome,
) -> Bool {
  Transfer { arrival, departure, policy } = transfer
  arrives = times.get(arrival) else return false
  aboard = arrives + policy.transfer_time
  leaves = times.get(departure) else return false
  if not past.is_sound() or not past.network.has(arrival) { return false }

  needed_by = leaves - policy.transfer_time
  is_in_doubt = is_hidden(past, arrival)
    and not past.shows_arrival(incidents, arrival, needed_by)
    and not past.is_seen_in_time(arrival, needed_by)
  (past.has_made(departure) or outcome is :missed or (outcome is :unknown) == is_in_doubt)
    and match outcome {
      :unknown => is_hidden(past, departure) or is_hidden(past, arrival)
      :held(wait) => 0 < wait <= policy.max_wait
        and policy.scheduled + wait == aboard
        and aboard <= leaves
        and not is_hidden(past, departure)
      :made | :missed =>
        (outcome is :missed) == (leaves < aboard) and not is_hidden(past, departure)
    }
}

spec fn is_hidden(past: Past, id: Int) -> Bool {
  past.has_made(id) and past.is_reported.get(id) == false
}

pub spec fn shows_links(forecast: Forecast, network: Network, links: [Link]) -> Bool {
  forecast.knock_ons.size == links.size
    and every index, knock_on in forecast.knock_ons { shows_link(knock_on, network, links[index]) }
}

spec fn shows_link(knock_on: KnockOn, network: Network, link: Link) -> Bool {
  network.has(link.waiting)
    and network.has(link.awaited)
    and network.step(link.waiting).is_named(network.timetable, knock_on.waiting)
    and knock_on.other_train == network.timetable.trains[network.step(link.awaited).train].name
    and knock_on.reason == link.reason
}

// The forecast cancels nothing, and names no train or incident but these.
pub spec fn keeps_to(forecast: Forecast, timetable: Timetable, incidents: [Incident]) -> Bool {
  (every train in forecast.trains { not train.is_cancelled })
    and (every overtake in forecast.overtakes {
      has_train(timetable, overtake.passing.train) and has_train(timetable, overtake.passed.train)
    })
    and (every link in forecast.knock_ons {
      has_train(timetable, link.waiting.visit.train) and has_train(timetable, link.other_train)
    })
    and every origin in forecast.origins {
      match origin {
        :unexplained(event) => has_train(timetable, event.visit.train)
        :incident(name) => any incident in incidents { incident.name == name }
      }
    }
}

spec fn has_train(timetable: Timetable, name: Text) -> Bool {
  any train in timetable.trains { train.name == name }
}

pub spec fn Results.is_sound(self) -> Bool {
  identical(@past.network, @network)
    and identical(@explanation.network, @network)
    and @past.is_sound()
    and @explanation.times.size == @network.moves.size
}

pub fn Results.forecast(self) -> Forecast {
  proved require @is_sound()
  claim rules.lists_every_call(@network.timetable, result)
  claim shows(result, @past, @explanation.times)
  claim shows_outcomes(result, @past, @incidents, @explanation.times)
  claim shows_links(result, @network, @explanation.links)
  claim rules.causes_add_up(result)
  claim keeps_to(result, @network.timetable, @situation.incidents)

  Forecast {
    trains: List.filled_by(@network.routes.size, train => @train(train)),
    connections: @network.transfers.map(transfer => @outcome(transfer)),
    overtakes: @passings.map(passing => @overtake(passing)),
    origins: @explanation.sources.map(source => @origin(source)),
    knock_ons: @explanation.links.map(link => @knock_on(link)),
  }
}

fn Results.train(self, id: TrainId) -> TrainForecast {
  proved require @is_sound() and 0 <= id < @network.routes.size
  claim rules.lists_calls_of(@network.timetable.trains[id], result) and not result.is_cancelled
  claim every index, call in result.calls {
    arrival = @network.routes[id].first + 2 * index
    shows_move(call.arrival, @past, @explanation.times, arrival)
      and shows_move(call.departure, @past, @explanation.times, arrival + 1)
  }

  train = @network.timetable.trains[id]
  calls = List.filled_by(train.calls.size, index => {
    arrival = @network.routes[id].first + 2 * index
    CallForecast {
      station: train.calls[index].station,
      arrival: @known_timing(arrival),
      departure: @known_timing(arrival + 1),
    }
  })

  TrainForecast { name: train.name, is_cancelled: false, calls }
}

fn Results.known_timing(self, id: MoveId) -> Timing? {
  if @past.is_gap(id) { none } else { @timing(@explanation.account(id), @past.is_reported[id]) }
}

fn Results.timing(self, account: Account, is_reported: Bool) -> Timing {
  claim rules.is_accounted_for(result)

  var causes = account.blame.shares.map(share => @cause(share))
  causes.sort_by_int(cause => -cause.seconds)
  Timing {
    scheduled: account.scheduled,
    expected: account.time,
    is_reported,
    delay: account.blame.total,
    causes,
  }
}

fn Results.cause(self, share: Share) -> Cause {
  origin = @explanation.sources.position(share.source) else panic("every source is listed")
  Cause { origin, seconds: share.seconds, last_knock_on: share.link }
}

fn Results.origin(self, source: Source) -> Origin {
  match source {
    :incident(id) => :incident(@situation.incidents[id].name)
    :unexplained(id) => :unexplained(@network.event(id))
  }
}

fn Results.outcome(self, transfer: Transfer) -> Outcome {
  proved require @is_sound() and @network.has(transfer.arrival)
  claim is_outcome(@past, @incidents, @explanation.times, transfer, result)

  id = transfer.departure
  if @past.has(id) and (@past.is_gap(id) or @past.is_gap(transfer.arrival)) { return :unknown }

  move = @network.moves[id]
  dwell_end = @explanation.account(id - 1).time + move.min_time
  departure = @explanation.account(id).time
  outcome = transfer.policy.outcome(
    feeder_arrival: @explanation.account(transfer.arrival).time,
    ready: @incidents.clear_time(id, max(move.scheduled, dwell_end)),
    departure,
  )

  // An arrival with no report is estimated to be as early as it could be, which promises nothing.
  needed_by = departure - transfer.policy.transfer_time
  if outcome is not :missed
      and @past.is_gap(transfer.arrival)
      and not @past.is_surely_made_by(@incidents, transfer.arrival, needed_by) {
    return :unknown
  }

  if outcome is :held(_) and @explanation.hold_until(transfer) is none { :made } else { outcome }
}

fn Results.overtake(self, found: Passing) -> Overtake {
  Passing { passing, passed } = found
  moves = @network.moves
  Overtake {
    passing: @network.visit(passing),
    passed: @network.visit(passed),
    is_timetabled: moves[passed - 1].scheduled < moves[passing - 1].scheduled
      and moves[passing].scheduled < moves[passed].scheduled,
  }
}

fn Results.knock_on(self, link: Link) -> KnockOn {
  claim shows_link(result, @network, link)

  KnockOn {
    waiting: @network.event(link.waiting),
    other_train: @network.train_name(link.awaited),
    reason: link.reason,
    previous: link.previous,
  }
}

// Puts the dispatcher's results in the caller's terms.

import ../forecast {
  CallForecast, Cause, Forecast, KnockOn, Origin, Outcome, Overtake, Timing, TrainForecast,
}
import ../rules
import ../situation { Situation }
import ./blame { Account, Share, Source }
import ./explain { Explanation, Link }
import ./incidents { Incidents }
import ./network { MoveId, Network, TrainId, Transfer }
import ./overtakes { Passing }
import ./past { Past }

pub data Results {
  network: read Network,
  situation: read Situation,
  incidents: read Incidents,
  past: read Past,
  explanation: read Explanation,
  passings: List<Passing>,
}

pub fn Results.forecast(self) -> Forecast {
  claim rules.causes_add_up(result)

  Forecast {
    trains: List.filled_by(@network.routes.size, train => @train(train)),
    connections: @network.transfers.map(transfer => @outcome(transfer)),
    overtakes: @passings.map(passing => @overtake(passing)),
    origins: @explanation.sources.map(source => @origin(source)),
    knock_ons: @explanation.links.map(link => @knock_on(link)),
  }
}

fn Results.train(self, id: TrainId) -> TrainForecast {
  train = @network.timetable.trains[id]
  calls = List.filled_by(train.calls.size, index => {
    arrival = @network.routes[id].first + 2 * index
    CallForecast {
      station: train.calls[index].station,
      arrival: @known_timing(arrival),
      departure: @known_timing(arrival + 1),
    }
  })

  TrainForecast { name: train.name, calls }
}

fn Results.known_timing(self, id: MoveId) -> Timing? {
  if @past.is_gap(id) { none } else { @timing(@explanation.account(id), @past.is_reported[id]) }
}

fn Results.timing(self, account: Account, is_reported: Bool) -> Timing {
  claim rules.is_accounted_for(result)

  var causes = account.blame.shares.map(share => @cause(share))
  causes.sort_by_int(cause => -cause.seconds)
  Timing {
    scheduled: account.scheduled,
    expected: account.time,
    is_reported,
    delay: account.blame.total,
    causes,
  }
}

fn Results.cause(self, share: Share) -> Cause {
  origin = @explanation.sources.position(share.source) else panic("every source is listed")
  Cause { origin, seconds: share.seconds, last_knock_on: share.link }
}

fn Results.origin(self, source: Source) -> Origin {
  match source {
    :incident(id) => :incident(@situation.incidents[id].name)
    :unexplained(id) => :unexplained(@network.event(id))
  }
}

fn Results.outcome(self, transfer: Transfer) -> Outcome {
  id = transfer.departure
  if @past.has(id) and (@past.is_gap(id) or @past.is_gap(transfer.arrival)) { return :unknown }

  move = @network.moves[id]
  dwell_end = @explanation.account(id - 1).time + move.min_time
  transfer.policy.outcome(
    feeder_arrival: @explanation.account(transfer.arrival).time,
    ready: @incidents.clear_time(id, max(move.scheduled, dwell_end)),
    departure: @explanation.account(id).time,
  )
}

fn Results.overtake(self, found: Passing) -> Overtake {
  Passing { passing, passed } = found
  moves = @network.moves
  Overtake {
    passing: @network.visit(passing),
    passed: @network.visit(passed),
    is_timetabled: moves[passed - 1].scheduled < moves[passing - 1].scheduled
      and moves[passing].scheduled < moves[passed].scheduled,
  }
}

fn Results.knock_on(self, link: Link) -> KnockOn {
  KnockOn {
    waiting: @network.event(link.waiting),
    other_train: @network.train_name(link.awaited),
    reason: link.reason,
    previous: link.previous,
  }
}

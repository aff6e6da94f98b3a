// Takes the cancelled trains out of a day, and lists them again in its forecast.
//
// The rest of the engine never sees them, so none of its choices can depend on one.

import ../forecast { CallForecast, Forecast, Outcome, TrainForecast }
import ../rules
import ../running
import ../situation { BadSituation, Situation }
import ../timetable { Timetable, Train, Turnaround }
import ./network { Network }
import ./publish { keeps_to }

pub type Cancellations {
  pub readonly timetable: read Timetable,
  pub readonly situation: read Situation,
  names: Set<Text>,
  // The positions in the timetable of the trains that run, and of the connections between those.
  trains: List<Int>,
  connections: List<Int>,
}
  claim every name: Text { @names.has(name) == @situation.cancelled.has(name) }
  claim @trains == running.trains(@timetable, @situation.cancelled)
  claim @connections == running.connections(@timetable, @situation.cancelled)

pub fn Cancellations.new(network: Network, situation: Situation) -> Cancellations
    fails BadSituation {
  claim if succeeds {
    result.timetable == network.timetable and result.situation == situation
  }

  claim if succeeds { rules.strands_no_train(network.timetable, situation) }

  timetable = network.timetable
  names = Set.of(situation.cancelled)
  check(network, situation, names)

  trains = positions_where(timetable.trains, train => not names.has(train.name))
  connections = positions_where(timetable.connections, connection => {
    not names.has(connection.feeder.train) and not names.has(connection.onward.train)
  })

  Cancellations { timetable, situation, names, trains, connections }
}

fn check(network: Network, situation: Situation, cancelled: Set<Text>) fails BadSituation {
  proved require every name: Text { cancelled.has(name) == situation.cancelled.has(name) }
  claim if succeeds { rules.strands_no_train(network.timetable, situation) }

  reported = Set.of(situation.reports.map(report => report.event.visit.train))
  for name in situation.cancelled {
    if network.find_train(name) is none { fail :unknown_train(name) }
    if reported.has(name) { fail :cannot_cancel(name, :has_report) }
  }

  // The next train would be forecast to leave with carriages that never come. One that has a report
  // has evidently got others.
  has_spare = Set.of(situation.spare_carriages)
  for turnaround in network.timetable.turnarounds {
    Turnaround { first, next, .. } = turnaround
    if cancelled.has(first)
        and not (cancelled.has(next) or has_spare.has(next) or reported.has(next)) {
      fail :cannot_cancel(first, :forms(next))
    }
  }

  // The engine won't see these incidents, so it can't check them.
  for incident in situation.incidents {
    if incident.effect is :holds(event, _)
        and cancelled.has(event.visit.train)
        and network.find(event.visit, event.side) is none {
      fail :unknown_visit(event.visit)
    }
  }
}

fn positions_where<T>(items: [T], is_wanted: fn(T) -> Bool) -> List<Int> {
  claim result == range_list(0, items.size).filter(index => is_wanted(items[index]))

  positions = List.filled_by(items.size, index => Int(index))
  prove positions == range_list(0, items.size)
  positions.filter(index => is_wanted(items[index]))
}

fn Cancellations.runs(self, train: Text) -> Bool { not @names.has(train) }

pub fn Cancellations.running_network(self) -> Network {
  claim result.timetable == running.timetable(@timetable, @situation.cancelled)
  claim result.has_all_connections() and result.has_all_turnarounds()

  timetable = Timetable {
    stations: @timetable.stations,
    sections: @timetable.sections,
    trains: @trains.map(index => @timetable.trains[index]),
    connections: @connections.map(index => @timetable.connections[index]),
    turnarounds: @timetable.turnarounds.filter(each => @runs(each.first) and @runs(each.next)),
  }

  Network.new(timetable) catch _ { panic("a timetable can still be kept with fewer trains") }
}

pub fn Cancellations.running_situation(self) -> Situation {
  claim result == running.situation(@situation)

  Situation {
    now: @situation.now,
    reports: @situation.reports,
    incidents: @situation.incidents.filter(incident => {
      if incident.effect is :holds(event, _) { @runs(event.visit.train) } else { true }
    }),
    spare_carriages: @situation.spare_carriages.filter(name => @runs(name)),
  }
}

// Turns the running trains' forecast into one for the whole timetable.
pub fn Cancellations.restore(self, take forecast: Forecast) -> Forecast {
  spec cancelled = @situation.cancelled
  spec fewer = running.timetable(@timetable, cancelled)

  proved require rules.lists_every_call(fewer, forecast) and rules.causes_add_up(forecast)
  proved require forecast.connections.size == fewer.connections.size
  proved require keeps_to(forecast, fewer, running.situation(@situation).incidents)
  claim rules.lists_every_call(@timetable, result) and rules.causes_add_up(result)
  claim rules.gives_cancelled_trains_no_times(cancelled, result)
  claim rules.misses_cancelled_connections(@timetable, cancelled, result)
  claim rules.blames_no_cancelled_train(@situation, result)
  claim running.forecast(@timetable, cancelled, result) == old forecast

  missed = List.filled(@timetable.connections.size, Outcome.missed)
  Forecast {
    trains: placed(take forecast.trains, @trains, @timetable.trains.map(without_times)),
    connections: placed(take forecast.connections, @connections, missed),
    overtakes: forecast.overtakes,
    origins: forecast.origins,
    knock_ons: forecast.knock_ons,
  }
}

// Puts each item at its position in the list, in place of what was there.
fn placed<T: Owned>(take items: List<T>, positions: [Int], take list: List<T>) -> List<T> {
  proved require positions.size == items.size and positions.all_distinct(index => index)
  claim result.size == old list.size
  claim every at, index in positions {
    0 <= index < result.size and identical(result[index], (old items)[at])
  }

  claim every index, item in result { positions.has(index) or identical(item, (old list)[index]) }

  for at, item in take items {
    invariant every done, index in positions[..at] {
      0 <= index < list.size and identical(list[index], (old items)[done])
    }

    list[positions[at]] = item
  }

  list
}

fn without_times(train: Train) -> TrainForecast {
  calls =
    train.calls.map(call => CallForecast { station: call.station, arrival: none, departure: none })
  TrainForecast { name: train.name, is_cancelled: true, calls }
}

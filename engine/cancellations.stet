// Takes the cancelled trains out of a day, and lists them again in its forecast.
//
// The rest of the engine never sees them, so none of its choices can depend on one.

import ../forecast { CallForecast, Forecast, Outcome, TrainForecast }
import ../situation { BadSituation, Situation }
import ../timetable { Timetable, Train, Turnaround }
import ./network { Network }

pub type Cancellations {
  timetable: read Timetable,
  situation: read Situation,
  names: Set<Text>,
  // The positions in the timetable of the trains that run, and of the connections between those.
  trains: List<Int>,
  connections: List<Int>,
}

pub fn Cancellations.new(network: Network, situation: Situation) -> Cancellations
    fails BadSituation {
  timetable = network.timetable
  names = Set.of(situation.cancelled)
  check(network, situation, names)

  trains = positions_where(timetable.trains, train => not names.has(train.name))
  connections = positions_where(timetable.connections, connection => {
    not names.has(connection.feeder.train) and not names.has(connection.onward.train)
  })

  Cancellations { timetable, situation, names, trains, connections }
}

fn check(network: Network, situation: Situation, cancelled: Set<Text>) fails BadSituation {
  reported = Set.of(situation.reports.map(report => report.event.visit.train))
  for name in situation.cancelled {
    if network.find_train(name) is none { fail :unknown_train(name) }
    if reported.has(name) { fail :cannot_cancel(name, :has_report) }
  }

  // The next train would be forecast to leave with carriages that never come. One that has a report
  // has evidently got others.
  has_spare = Set.of(situation.spare_carriages)
  for turnaround in network.timetable.turnarounds {
    Turnaround { first, next, .. } = turnaround
    if cancelled.has(first)
        and not (cancelled.has(next) or has_spare.has(next) or reported.has(next)) {
      fail :cannot_cancel(first, :forms(next))
    }
  }

  // The engine won't see these incidents, so it can't check them.
  for incident in situation.incidents {
    if incident.effect is :holds(event, _)
        and cancelled.has(event.visit.train)
        and network.find(event.visit, event.side) is none {
      fail :unknown_visit(event.visit)
    }
  }
}

fn positions_where<T>(items: [T], is_wanted: fn(T) -> Bool) -> List<Int> {
  List.filled_by(items.size, index => Int(index)).filter(index => is_wanted(items[index]))
}

fn Cancellations.runs(self, train: Text) -> Bool { not @names.has(train) }

pub fn Cancellations.running_network(self) -> Network {
  running = Timetable {
    stations: @timetable.stations,
    sections: @timetable.sections,
    trains: @trains.map(index => @timetable.trains[index]),
    connections: @connections.map(index => @timetable.connections[index]),
    turnarounds: @timetable.turnarounds.filter(each => @runs(each.first) and @runs(each.next)),
  }

  Network.new(running) catch _ { panic("a timetable can still be kept with fewer trains") }
}

pub fn Cancellations.running_situation(self) -> Situation {
  Situation {
    now: @situation.now,
    reports: @situation.reports,
    incidents: @situation.incidents.filter(incident => {
      if incident.effect is :holds(event, _) { @runs(event.visit.train) } else { true }
    }),
    spare_carriages: @situation.spare_carriages.filter(name => @runs(name)),
  }
}

// Turns the running trains' forecast into one for the whole timetable.
pub fn Cancellations.restore(self, take running: Forecast) -> Forecast {
  var trains = @timetable.trains.map(without_times)
  for index, train in take running.trains { trains[@trains[index]] = train }

  var connections = List.filled(@timetable.connections.size, Outcome.missed)
  for index, outcome in running.connections { connections[@connections[index]] = outcome }

  Forecast {
    trains,
    connections,
    overtakes: running.overtakes,
    origins: running.origins,
    knock_ons: running.knock_ons,
  }
}

fn without_times(train: Train) -> TrainForecast {
  calls =
    train.calls.map(call => CallForecast { station: call.station, arrival: none, departure: none })
  TrainForecast { name: train.name, is_cancelled: true, calls }
}

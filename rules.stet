// The rules that every forecast keeps, in the caller's terms, and a last check of the ones that
// aren't proved of the engine. It shares no code with the engine.

import ./forecast { Forecast, Timing, TrainForecast }
import ./situation { Situation }
import ./steps { Step }
import ./timetable { Timetable, Train }

// The forecast has the timetable's trains, calls and scheduled times.
pub spec fn lists_every_call(timetable: Timetable, forecast: Forecast) -> Bool {
  forecast.trains.size == timetable.trains.size
    and every number, train in timetable.trains { lists_calls_of(train, forecast.trains[number]) }
}

pub spec fn lists_calls_of(train: Train, found: TrainForecast) -> Bool {
  found.name == train.name
    and found.calls.size == train.calls.size
    and every index, call in found.calls {
      planned = train.calls[index]
      call.station == planned.station
        and (call.arrival is none or call.arrival?.scheduled == planned.arrival)
        and (call.departure is none or call.departure?.scheduled == planned.departure)
    }
}

// The steps that are marked as reported are those that the reports name.
pub spec fn marks_the_reports(
  timetable: Timetable,
  situation: Situation,
  forecast: Forecast,
) -> Bool {
  (every step: Step {
    if step.is_in(timetable) and step.is_reported(forecast) {
      any report in situation.reports { step.is_named(timetable, report.event) }
    }
  })
    and every report in situation.reports {
      any step: Step {
        step.is_named(timetable, report.event) and step.is_reported(forecast)
      }
    }
}

// Every step has a time, unless the reports show that it has gone by.
pub spec fn times_every_step(timetable: Timetable, forecast: Forecast) -> Bool {
  every step: Step {
    if step.is_in(timetable) and step.timing(forecast) is none {
      has_gone_by(timetable, forecast, step)
    }
  }
}

// The train is reported further on, or at the end of its journey.
pub spec fn has_gone_by(timetable: Timetable, forecast: Forecast, step: Step) -> Bool {
  any seen: Step {
    seen.train == step.train
      and seen.is_in(timetable)
      and seen.is_reported(forecast)
      and (seen.index > step.index or not seen.next().next().is_in(timetable))
  }
}

pub spec fn causes_add_up(forecast: Forecast) -> Bool {
  every train in forecast.trains {
    every call in train.calls {
      is_accounted_for(call.arrival) and is_accounted_for(call.departure)
    }
  }
}

pub spec fn is_accounted_for(found: Timing?) -> Bool {
  timing = found else return true
  timing.delay == max(timing.expected - timing.scheduled, 0)
    and timing.causes.sum(cause => cause.seconds) == timing.delay
    and every cause in timing.causes { cause.seconds > 0 }
}

// No arrival or departure is predicted before its timetabled time.
pub spec fn is_nowhere_early(timetable: Timetable, forecast: Forecast) -> Bool {
  every step: Step {
    if step.is_in(timetable) and step.predicted(forecast) is some(time) {
      time >= step.scheduled(timetable)
    }
  }
}

pub fn holds_within_allowed_waits(timetable: Timetable, forecast: Forecast) -> Bool {
  if forecast.connections.size != timetable.connections.size { return false }
  for index, connection in timetable.connections {
    if forecast.connections[index] is :held(wait) and wait > connection.max_wait { return false }
  }

  true
}

// A train's time between two stations.
pub data Run { from: Text, to: Text, leaves: Int, arrives: Int }

// The run that ends at a call, unless that's over.
pub fn run_to(train: TrainForecast, index: Int) -> Run? {
  previous = try train.calls.get(index - 1)
  call = try train.calls.get(index)
  leaves = try previous.departure?.expected
  arrival = try call.arrival
  if arrival.is_reported { return none }
  Run { from: previous.station, to: call.station, leaves, arrives: arrival.expected }
}

pub fn unfinished_runs(forecast: Forecast) -> List<Run> {
  claim every train in forecast.trains {
    every index in 0..train.calls.size {
      if run_to(train, index) is some(run) { result.has(run) }
    }
  }

  var runs = List<Run>()
  for train in forecast.trains {
    for index in 0..train.calls.size {
      if run_to(train, index) is some(run) { runs.push(run) }
    }
  }

  runs
}

pub spec fn is_single_track(timetable: Timetable, from: Text, to: Text) -> Bool {
  any section in timetable.sections {
    section.track is :single
      and ((section.from == from and section.to == to)
        or (section.from == to and section.to == from))
  }
}

pub spec fn meet_head_on(timetable: Timetable, a: Run, b: Run) -> Bool {
  is_single_track(timetable, a.from, a.to)
    and a.from != a.to
    and a.from == b.to
    and a.to == b.from
    and a.leaves < b.arrives
    and b.leaves < a.arrives
}

// Goes through the runs once, in order of time, instead of comparing every pair.
pub fn keeps_opposing_trains_apart(timetable: Timetable, runs: [Run]) -> Bool {
  claim if result {
    every a in runs {
      every b in runs { not meet_head_on(timetable, a, b) }
    }
  }

  single = single_tracks(timetable)
  sorted = runs.sorted_by(run => run.leaves)
  var busy_until = Map<(Text, Text), Int>()
  for index, run in sorted {
    invariant every a in sorted[..index] {
      busy_until.get((a.from, a.to)) is some(time) and time >= a.arrives
    }

    invariant every a in sorted[..index] {
      every b in sorted[..index] { not meet_head_on(timetable, a, b) }
    }

    if run.from != run.to
        and single.has((run.from, run.to))
        and busy_until.get((run.to, run.from)) is some(time)
        and time > run.leaves {
      return false
    }

    busy_until[(run.from, run.to)] =
      max(run.arrives, busy_until.get((run.from, run.to)) else run.arrives)
  }

  true
}

// Each single-track section, in both directions.
fn single_tracks(timetable: Timetable) -> Set<(Text, Text)> {
  claim every section in timetable.sections {
    if section.track is :single {
      result.has((section.from, section.to)) and result.has((section.to, section.from))
    }
  }

  var single = Set<(Text, Text)>()
  for section in timetable.sections {
    if section.track is :double { continue }
    single.add((section.from, section.to))
    single.add((section.to, section.from))
  }

  single
}

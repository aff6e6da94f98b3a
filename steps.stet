// Words for claims about one arrival or departure. They use only the caller's types.

import ./forecast { Forecast, Timing }
import ./situation { Event }
import ./timetable { Call, Timetable }

// An arrival or a departure, by position. A train's steps are numbered from 0, two to a call, so
// arrivals have even numbers.
pub spec data Step { train: Int, index: Int }

pub spec fn Step.is_in(self, timetable: Timetable) -> Bool {
  0 <= @train < timetable.trains.size and 0 <= @index < 2 * timetable.trains[@train].calls.size
}

pub spec fn Step.is_arrival(self) -> Bool { @index % 2 == 0 }

pub spec fn Step.previous(self) -> Step { Step { train: @train, index: @index - 1 } }

pub spec fn Step.next(self) -> Step { Step { train: @train, index: @index + 1 } }

pub spec fn Step.call(self, timetable: Timetable) -> Call {
  require @is_in(timetable)

  timetable.trains[@train].calls[@index / 2]
}

pub spec fn Step.scheduled(self, timetable: Timetable) -> Int {
  require @is_in(timetable)

  if @is_arrival() { @call(timetable).arrival } else { @call(timetable).departure }
}

// The least time since the train's previous step.
pub spec fn Step.min_time(self, timetable: Timetable) -> Int {
  require @is_in(timetable)

  if @is_arrival() { @call(timetable).min_run } else { @call(timetable).min_dwell }
}

// Whether this is the step that a report, an incident or a connection means by `event`.
pub spec fn Step.is_named(self, timetable: Timetable, event: Event) -> Bool {
  opaque

  if not @is_in(timetable) { return false }
  train = timetable.trains[@train]
  visit = event.visit
  train.name == visit.train
    and @call(timetable).station == visit.station
    and train.calls[..@index / 2].count(call => call.station == visit.station)
      == visit.earlier_visits
    and @is_arrival() == (event.side is :arrival)
}

pub spec fn Step.timing(self, forecast: Forecast) -> Timing? {
  train = try forecast.trains.get(@train)
  call = try train.calls.get(@index / 2)
  if @is_arrival() { call.arrival } else { call.departure }
}

pub spec fn Step.is_reported(self, forecast: Forecast) -> Bool {
  @timing(forecast) is some(timing) and timing.is_reported
}

// The step's time, if that's a prediction.
pub spec fn Step.predicted(self, forecast: Forecast) -> Int? {
  timing = try @timing(forecast)
  if timing.is_reported { none } else { timing.expected }
}

// Words for claims about arrivals, departures and the places between them. They use only the
// caller's types.

import ./forecast { Forecast, Timing }
import ./situation { Event }
import ./timetable { Call, Section, Timetable }

// An arrival or a departure, by position. A train's steps are numbered from 0, two to a call, so
// arrivals have even numbers.
pub spec data Step { train: Int, index: Int }

pub spec fn Step.is_in(self, timetable: Timetable) -> Bool {
  0 <= @train < timetable.trains.size and 0 <= @index < 2 * timetable.trains[@train].calls.size
}

pub spec fn Step.is_arrival(self) -> Bool { @index % 2 == 0 }

pub spec fn Step.previous(self) -> Step { Step { train: @train, index: @index - 1 } }

pub spec fn Step.next(self) -> Step { Step { train: @train, index: @index + 1 } }

pub spec fn Step.call(self, timetable: Timetable) -> Call {
  require @is_in(timetable)

  timetable.trains[@train].calls[@index / 2]
}

pub spec fn Step.scheduled(self, timetable: Timetable) -> Int {
  require @is_in(timetable)

  if @is_arrival() { @call(timetable).arrival } else { @call(timetable).departure }
}

// The least time since the train's previous step.
pub spec fn Step.min_time(self, timetable: Timetable) -> Int {
  require @is_in(timetable)

  if @is_arrival() { @call(timetable).min_run } else { @call(timetable).min_dwell }
}

// Whether this is the step that a report, an incident or a connection means by `event`.
pub spec fn Step.is_named(self, timetable: Timetable, event: Event) -> Bool {
  opaque

  if not @is_in(timetable) { return false }
  train = timetable.trains[@train]
  visit = event.visit
  train.name == visit.train
    and @call(timetable).station == visit.station
    and train.calls[..@index / 2].count(call => call.station == visit.station)
      == visit.earlier_visits
    and @is_arrival() == (event.side is :arrival)
}

pub spec fn Step.timing(self, forecast: Forecast) -> Timing? {
  train = try forecast.trains.get(@train)
  call = try train.calls.get(@index / 2)
  if @is_arrival() { call.arrival } else { call.departure }
}

pub spec fn Step.time(self, forecast: Forecast) -> Int? { @timing(forecast)?.expected }

pub spec fn Step.is_reported(self, forecast: Forecast) -> Bool {
  @timing(forecast) is some(timing) and timing.is_reported
}

pub spec fn Step.reported(self, forecast: Forecast) -> Int? {
  if @is_reported(forecast) { @time(forecast) } else { none }
}

// The step's time, if that's a prediction.
pub spec fn Step.predicted(self, forecast: Forecast) -> Int? {
  timing = try @timing(forecast)
  if timing.is_reported { none } else { timing.expected }
}

// A platform, or a section as it's run from one station to the next.
pub spec type Place = platform(station: Text, name: Text) | line(from: Text, to: Text)

// Where a step takes its train. It's none for a train's last step.
pub spec fn Step.enters(self, timetable: Timetable) -> Place? {
  opaque

  if not @is_in(timetable) or not @next().is_in(timetable) { return none }
  call = @call(timetable)
  if @is_arrival() {
    Place.platform(call.station, call.platform)
  } else {
    Place.line(call.station, @next().call(timetable).station)
  }
}

pub spec fn Place.reversed(self) -> Place {
  if self is :line(from, to) { :line(to, from) } else { self }
}

pub spec fn Place.is_on(self, section: Section) -> Bool {
  self == :line(section.from, section.to) or self == :line(section.to, section.from)
}

pub spec fn Place.is_single_track(self, timetable: Timetable) -> Bool {
  any section in timetable.sections { section.track is :single and @is_on(section) }
}

// The two are one place, or the two directions of a single track.
pub spec fn Place.is_same_track(self, timetable: Timetable, other: Place) -> Bool {
  other == self or (other == @reversed() and @is_single_track(timetable))
}

// Whether `seconds` is the platform gap or the headway here.
pub spec fn Place.has_margin(self, timetable: Timetable, seconds: Int) -> Bool {
  if self is :platform(name, _) {
    any station in timetable.stations { station.name == name and station.platform_gap == seconds }
  } else {
    any section in timetable.sections { @is_on(section) and section.headway == seconds }
  }
}

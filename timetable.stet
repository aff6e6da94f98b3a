// What the caller says about the railway and its planned day.

// Seconds since a moment that the caller chooses, such as the midnight that starts the service day.
// Unix times fit too.
pub type Time = Int where 0 <= it <= 4_294_967_295

pub type Seconds = Int where 0 <= it <= 4_294_967_295

// A gap between two things that can't happen in the same second.
pub type Margin = Int where 1 <= it <= 4_294_967_295

// What a second of this train's delay counts for, when two trains want the same track.
pub type Priority = Int where 1 <= it <= 1000

pub data Station {
  name: Text,
  // Each holds one train at a time. A through track with no platform edge is listed here too.
  platforms: List<Text>,
  // The time from one train leaving a platform to the next one arriving there.
  platform_gap: Margin,
}

// Single track is shared by both directions. Double track has one line for each.
pub type Track = single | double

// The line between two neighboring stations, in both directions. Trains can't pass each other on it
// while going the same way.
pub data Section {
  from: Text,
  to: Text,
  track: Track,
  // The time between trains that follow each other, at both ends. On single track, it's also the
  // time from one train leaving the section to an opposing one entering it.
  headway: Margin,
}

// A train's time at one station, whether it stops or passes through.
pub data Call {
  station: Text,
  platform: Text,
  is_passenger_stop: Bool,
  // At the first station, this is when the train is brought to its platform.
  arrival: Time,
  // At the last station, this is when the train clears its platform.
  departure: Time,
  // The quickest run from the previous station. It isn't used at the first one.
  min_run: Seconds,
  // The shortest stay here.
  min_dwell: Seconds,
}

// A train has a call at every station on its route.
pub data Train { name: Text, priority: Priority, calls: List<Call> }

// Names one of a train's calls.
pub data Visit {
  train: Text,
  station: Text,
  // How many times the train has already been at this station, as on a loop line.
  earlier_visits: Size = 0,
}

Visit is Shown {
  fn text(self) -> Text {
    place = "{@train} at {@station}"
    if @earlier_visits == 0 { place } else { "{place} (after {@earlier_visits} earlier there)" }
  }
}

// Passengers change from the feeder to the onward train, which may wait for them.
pub data Connection {
  feeder: Visit,
  onward: Visit,
  // The time that they need from the feeder's arrival to the onward train's departure.
  transfer: Margin,
  // How long after its timetabled departure the onward train may be held.
  max_wait: Seconds,
}

// The carriages of the first train form the next, at the station where the first ends. If both use
// one platform they stand there in between, and otherwise they wait in a siding.
pub data Turnaround {
  first: Text,
  next: Text,
  // The least time from the first train's last arrival to the next one's departure.
  min_turn: Seconds,
}

pub data Timetable {
  stations: List<Station>,
  sections: List<Section>,
  trains: List<Train>,
  connections: List<Connection> = [],
  turnarounds: List<Turnaround> = [],
}

// Why a turnaround is refused.
pub type TurnaroundFault =
  | unknown_train(Text)
  // The first train forms this one too.
  | already_forms(Text)
  // The next train is formed by this one too.
  | already_formed_by(Text)
  // The turnarounds lead from the next train back to the first.
  | circular
  | different_stations
  // The next train is due at its platform before the first is due to finish.
  | starts_too_soon
  | turn_too_short
  // This call is due at the platform while the carriages stand there.
  | platform_needed(Visit)

TurnaroundFault is Shown {
  fn text(self) -> Text {
    match self {
      :unknown_train(name) => "there's no train named {name}"
      :already_forms(name) => "the first already forms {name}"
      :already_formed_by(name) => "the next is already formed by {name}"
      :circular => "the first gets its carriages from the next"
      :different_stations => "the next doesn't start where the first ends"
      :starts_too_soon => "the next is due at its platform before the first finishes"
      :turn_too_short => "the next is due to leave before the minimum turn is over"
      :platform_needed(visit) => "{visit} needs the platform where the carriages stand"
    }
  }
}

pub type BadTimetable =
  | duplicate_station(Text)
  | duplicate_train(Text)
  | duplicate_section(from: Text, to: Text)
  | unknown_station(Text)
  | unknown_platform(Visit)
  // No section leads to this call from the one before it.
  | no_section(Visit)
  | too_few_calls(Text)
  // The timetable allows less than the call's min_run or min_dwell.
  | too_fast(Visit)
  // Even on time, these two would be too close at a platform, or on the section that they leave by.
  | conflict(first: Visit, second: Visit)
  // A connection names a call that isn't a passenger stop, or that doesn't exist.
  | no_such_stop(Visit)
  // Even on time, passengers couldn't change between these two.
  | impossible_connection(feeder: Visit, onward: Visit)
  | bad_turnaround(first: Text, next: Text, fault: TurnaroundFault)

BadTimetable is Shown {
  fn text(self) -> Text {
    match self {
      :duplicate_station(name) => "two stations are named {name}"
      :duplicate_train(name) => "two trains are named {name}"
      :duplicate_section(from, to) => "the section between {from} and {to} is given twice"
      :unknown_station(name) => "there's no station named {name}"
      :unknown_platform(visit) => "{visit} uses a platform that the station doesn't have"
      :no_section(visit) => "{visit} has no section from its previous station"
      :too_few_calls(name) => "{name} has fewer than two calls"
      :too_fast(visit) => "{visit} is given less than its minimum run or dwell"
      :conflict(first, second) => "{second} is timetabled too close to {first}"
      :no_such_stop(visit) => "a connection needs {visit} to be a passenger stop"
      :impossible_connection(feeder, onward) => "passengers can't change from {feeder} to {onward}"
      :bad_turnaround(first, next, fault) => "{first} can't form {next}: {fault}"
    }
  }
}

// What the library tells the caller.

import ./situation { Event }
import ./timetable { Visit }

// Where a delay began.
pub type Origin =
  // The incident of this name.
  | incident(Text)
  // Time was lost here, and nothing that the library was told accounts for it.
  | unexplained(Event)

// Why one train waited for another.
pub type Reason =
  // The other was ahead of it on the line.
  | following
  // The other was coming toward it on single track.
  | single_track
  // The other was at its platform.
  | platform
  // It was held for the other's passengers.
  | connection
  // The other went first, against the timetable, because this train was so late or was going to be
  // held up further on. The chain goes on through the waiting train's own delay, and not the
  // other's. If it was kept back, the link before is the wait that it would have had further on.
  | lost_turn
  // The other's carriages form it.
  | turnaround

// One link in a chain of causes: `waiting` was put off for `other_train`.
pub data KnockOn {
  waiting: Event,
  other_train: Text,
  reason: Reason,
  // The link before this one, as a position in the forecast's `knock_ons`. It's none in the link
  // that's nearest to the origin.
  previous: Size?,
}

// One origin's part in a delay.
pub data Cause {
  // A position in the forecast's `origins`.
  origin: Size,
  seconds: Int,
  // The end of the chain from the origin to this train, as a position in the forecast's
  // `knock_ons`. It's none if the origin struck this train itself.
  last_knock_on: Size?,
}

// One arrival or departure, on the timetable's clock.
pub data Timing {
  scheduled: Int,
  expected: Int,
  // If so, it has happened, and `expected` is the time that was reported.
  is_reported: Bool,
  // Seconds late, which is 0 for a train that's reported early.
  delay: Int,
  // One for each origin, with the largest first. Their seconds add up to `delay`.
  causes: List<Cause>,
}

// A timing is none if the train is cancelled, or has gone by without a report of it.
pub data CallForecast { station: Text, arrival: Timing?, departure: Timing? }

pub data TrainForecast { name: Text, is_cancelled: Bool, calls: List<CallForecast> }

// What becomes of a connection.
pub type Outcome =
  // Passengers make it, and the onward train doesn't have to wait for them.
  | made
  // The onward train is held for them until this many seconds after its timetabled departure.
  | held(Int)
  // The onward train leaves too soon for them, or either train is cancelled.
  | missed
  // A report that would settle it is missing.
  | unknown

// One train passes another at a station.
pub data Overtake {
  passing: Visit,
  passed: Visit,
  // Whether the timetable has it here too.
  is_timetabled: Bool,
}

pub data Forecast {
  // Trains and their calls are in the timetable's order.
  trains: List<TrainForecast>,
  // One for each of the timetable's connections, in its order.
  connections: List<Outcome>,
  // Those where the passed train has yet to leave, in the order that they happen.
  overtakes: List<Overtake>,
  // Where the delays began. Each is listed once.
  origins: List<Origin>,
  // The links of every chain of causes. They're kept in one list because long chains share most of
  // them.
  knock_ons: List<KnockOn>,
}

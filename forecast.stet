// What the library tells the caller.

// One arrival or departure, on the timetable's clock.
pub data Timing {
  scheduled: Int,
  expected: Int,
  // Seconds late.
  delay: Int,
}

pub data CallForecast { station: Text, arrival: Timing, departure: Timing }

pub data TrainForecast { name: Text, calls: List<CallForecast> }

// Trains and their calls are in the timetable's order.
pub data Forecast { trains: List<TrainForecast> }

// Whether a connection waits.

import ../forecast { Outcome }
import ../timetable { Margin, Seconds }

// `scheduled` is the onward train's timetabled departure.
pub data Policy { transfer_time: Margin, scheduled: Int, max_wait: Seconds }

// When the feeder's passengers would be aboard, or none if the onward train may not wait that long.
pub fn Policy.hold_until(self, feeder_arrival: Int) -> Int? {
  claim (result is not none) == (feeder_arrival + @transfer_time <= @scheduled + @max_wait)
  claim if result is some(until) { until == feeder_arrival + @transfer_time }

  aboard = feeder_arrival + @transfer_time
  if @allows(aboard) { aboard } else { none }
}

// Whether the onward train may be held until this time.
pub fn Policy.allows(self, time: Int) -> Bool { time - @scheduled <= @max_wait }

// `ready` is when the onward train could have left if it had the railway to itself.
pub fn Policy.outcome(self, feeder_arrival: Int, ready: Int, departure: Int) -> Outcome {
  require ready >= @scheduled
  claim if result is :held(wait) { 0 < wait <= @max_wait and @scheduled + wait <= departure }
  claim if result is :held(wait) { @scheduled + wait == feeder_arrival + @transfer_time }

  // Nobody is promised a train that leaves before they can reach it.
  claim (result is :missed) == (departure - feeder_arrival < @transfer_time)

  if departure < feeder_arrival + @transfer_time { return :missed }
  until = @hold_until(feeder_arrival) else return :made
  if until > ready { :held(until - @scheduled) } else { :made }
}

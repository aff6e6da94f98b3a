// Predicts how a delay spreads through a railway.

import ./engine/network { Network }
import ./timetable { BadTimetable, Timetable }

// A railway and its timetable for one day.
pub type Railway { network: Network }

// Checks a timetable, which has to be one that the trains could keep.
export fn Railway.new(timetable: Timetable) -> Railway fails BadTimetable {
  Railway { network: Network.new(timetable) }
}

// One set of carriages that goes back and forth between A and B.

import ../../situation { Incident }
import ../../timetable { Timetable, Track, Train }
import ./builders { departure, fault, forms, line, train }

// U forms V, and V forms W.
pub fn shuttle(
  v_start: Str = "B1 390 600",
  others: List<Train> = [],
  track: Track = :double,
) -> Timetable {
  trains: List<Train> = [
    train("U", "A1 0 30, B1 330 360"),
    train("V", "{v_start}, A2 900 930"),
    train("W", "A2 960 1200, B1 1500 1530"),
  ]
  Timetable {
    ..line("ABC", track, trains + others),
    turnarounds: [forms("U", "V"), forms("V", "W")],
  }
}

pub fn door_on_u(until: Int) -> Incident { fault("door", departure("U", "A"), until) }

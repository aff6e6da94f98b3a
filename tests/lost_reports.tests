// A train whose arrival off single track goes unreported.

import ../forecast { Forecast }
import ../situation { Event, Incident }
import ../timetable { Timetable, Track }
import ./lines { arrival, delays, departure, fault, line, predict_from, train }

fn crossing(track: Track = :single) -> Timetable {
  line("ABC", track, [
    train("U", "A1 0 30, B1 330 360, C1 660 690"),
    train("V", "B2 300 420, A2 720 750"),
  ])
}

// U has left A on time, and V has since left B.
fn with_v_leaving(left: Int, incidents: List<Incident> = []) -> Forecast {
  reports = [(departure("U", "A"), 30), (departure("V", "B"), left)]
  predict_from(crossing(), 430, reports, incidents)
}

test "a train is taken to have arrived once an opposing one has entered the section" {
  forecast = with_v_leaving(420)
  expect delays(forecast, "U") == "A - 0, B - 70, C 70 70"
  expect delays(forecast, "V") == "B - 0, A 0 0"
}

test "that stays so once the opposing train has got through" {
  reports = [(departure("U", "A"), 30), (departure("V", "B"), 420), (arrival("V", "A"), 720)]
  expect delays(predict_from(crossing(), 800, reports), "U") == "A - 0, B - 440, C 440 440"
}

test "a train that couldn't have arrived by then is head-on" {
  expect with_v_leaving(330) succeeds
  expect with_v_leaving(329) fails :head_on("U", "V")
  expect with_v_leaving(420, [fault("motor", arrival("U", "B"), 420)]) succeeds
  expect with_v_leaving(420, [fault("motor", arrival("U", "B"), 421)]) fails :head_on("U", "V")
}

test "an opposing train shows nothing on double track, or if its entry isn't reported" {
  left: List<(Event, Int)> = [(departure("U", "A"), 30)]
  for forecast in [
    predict_from(crossing(:double), 800, left + [(departure("V", "B"), 420)]),
    predict_from(crossing(), 800, left + [(arrival("V", "A"), 720)]),
  ] {
    expect delays(forecast, "U") == "A - 0, B 470 470, C 470 470"
  }
}

// A tangle leaves alone the punctual trains that keep clear of it.

import ../forecast { Forecast }
import ../situation { Event }
import ../timetable { Section, Station, Timetable }
import ./lines { arrival, departure, headway, line, predict_from, times, train }

// R has followed P out of C, and Q has to wait outside until P has been to A and back.
fn tangle() -> Timetable {
  var timetable = line("ABCD", :single, [
    train("P", "C1 900 930, B1 1230 1260, A1 1560 1590, B1 1890 1920, C1 2220 2250"),
    train("Q", "D1 0 30, C1 330 360, B1 660 690, A1 990 1020"),
    train("R", "C1 1290 1320, B1 1620 1650"),
  ])
  timetable.sections[2].track = :double
  timetable
}

fn tangle_reports() -> List<(Event, Int)> {
  [
    (arrival("P", "C"), 900),
    (departure("P", "C"), 930),
    (arrival("Q", "D"), 0),
    (departure("Q", "D"), 1300),
    (arrival("R", "C"), 1290),
    (departure("R", "C"), 1320),
  ]
}

// Adds single lines, each with two punctual trains on their way to cross. If they're joined to D,
// the second of each goes on to there.
fn beside_lines(count: Size, is_joined: Bool) -> Forecast {
  var timetable = tangle(), reports = tangle_reports()
  for number in 0..count {
    onward = if is_joined { ", D1 {2290 + 60 * number} {2320 + 60 * number}" } else { "" }
    branch = line("XYZ", :single, [
      train("out{number}", "X1 1270 1300, Y1 1600 1660, Z1 1960 1990"),
      train("in{number}", "Z2 1270 1300, Y2 1600 1660, X2 1960 1990{onward}"),
    ])
    for station in branch.stations {
      timetable.stations.push(Station { ..station, name: "{station.name}{number}" })
    }

    for section in branch.sections {
      (from, to) = ("{section.from}{number}", "{section.to}{number}")
      timetable.sections.push(Section { ..section, from, to })
    }

    if is_joined {
      timetable.sections.push(Section { from: "X{number}", to: "D", track: :double, headway })
    }

    for found in branch.trains {
      var added = copy found
      for edit call in added.calls[..3] { call.station += "{number}" }
      reports.push((arrival(added.name, added.calls[0].station), 1270))
      reports.push((departure(added.name, added.calls[0].station), 1300))
      timetable.trains.push(added)
    }
  }

  predict_from(timetable, 1400, reports)
}

test "three trains in a tangle get the same forecast beside punctual ones, which keep their times" {
  alone = beside_lines(0, is_joined: false)
  expect times(alone, "P").ends_with("C 2390 2420")
  expect times(alone, "Q").starts_with("D 0 1300, C 2450 ")

  forecast = beside_lines(each(7, 20), is_joined: each(false, true))
  expect forecast.trains[..3] == alone.trains
  expect forecast.origins == alone.origins and forecast.knock_ons == alone.knock_ons
  for call in forecast.trains[3..].flat_map(found => found.calls) {
    expect call.arrival?.delay == 0 and call.departure?.delay == 0
  }
}

// A tangle leaves alone the punctual trains that keep clear of it.

import random { Rng }
import ../../forecast { Forecast }
import ../../knockon { Railway }
import ../../situation { Report, Situation }
import ../../timetable { Section, Station, Timetable }
import ../models/inspector { all_stays, is_safely_ahead }
import ../models/wandering { wander }
import ../support/builders { arrived_at, departed_from, headway, line, train }
import ../support/forecasts { late_trains, predict, times }
import ../support/replaying { reports_of }
import ../support/worlds { World, any_world }

// R has followed P out of C, and Q has to wait outside until P has been to A and back.
fn tangle() -> Timetable {
  var timetable = line("ABCD", :single, [
    train("P", "C1 900 930, B1 1230 1260, A1 1560 1590, B1 1890 1920, C1 2220 2250"),
    train("Q", "D1 0 30, C1 330 360, B1 660 690, A1 990 1020"),
    train("R", "C1 1290 1320, B1 1620 1650"),
  ])
  timetable.sections[2].track = :double
  timetable
}

fn tangled() -> Situation {
  reports: List<Report> = [
    arrived_at("P", "C", 900),
    departed_from("P", "C", 930),
    arrived_at("Q", "D", 0),
    departed_from("Q", "D", 1300),
    arrived_at("R", "C", 1290),
    departed_from("R", "C", 1320),
  ]
  Situation { now: 1400, reports, incidents: [] }
}

// Adds single lines, each with two punctual trains on their way to cross. If they're joined to D,
// the second of each goes on to there.
fn beside_lines(count: Size, is_joined: Bool) -> Forecast {
  var timetable = tangle(), reports = tangled().reports
  for number in 0..count {
    onward = if is_joined { ", D1 {2290 + 60 * number} {2320 + 60 * number}" } else { "" }
    branch = line("XYZ", :single, [
      train("out{number}", "X1 1270 1300, Y1 1600 1660, Z1 1960 1990"),
      train("in{number}", "Z2 1270 1300, Y2 1600 1660, X2 1960 1990{onward}"),
    ])
    for station in branch.stations {
      timetable.stations.push(Station { ..station, name: "{station.name}{number}" })
    }

    for section in branch.sections {
      (from, to) = ("{section.from}{number}", "{section.to}{number}")
      timetable.sections.push(Section { ..section, from, to })
    }

    if is_joined {
      timetable.sections.push(Section { from: "X{number}", to: "D", track: :double, headway })
    }

    for found in branch.trains {
      var added = copy found
      for edit call in added.calls[..3] { call.station += "{number}" }
      reports.push(arrived_at(added.name, added.calls[0].station, 1270))
      reports.push(departed_from(added.name, added.calls[0].station, 1300))
      timetable.trains.push(added)
    }
  }

  predict(timetable, now: 1400, reports: reports)
}

test "three trains in a tangle get the same forecast beside punctual ones, which keep their times" {
  alone = beside_lines(0, is_joined: false)
  expect times(alone, "P").ends_with("C 2390 2420")
  expect times(alone, "Q").starts_with("D 0 1300, C 2450 ")

  forecast = beside_lines(each(7, 20), is_joined: each(false, true))
  expect forecast.trains[..3] == alone.trains
  expect forecast.origins == alone.origins and forecast.knock_ons == alone.knock_ons
  expect late_trains(forecast, from: 3) == []
}

// The reports of a timetable that has been kept so far.
fn punctual_reports(timetable: Timetable, now: Int) -> List<Report> {
  var rng = random.new(0)
  reports_of(edit rng, World { timetable, incidents: [] }, predict(timetable), now, 1)
}

// A railway like this one, with other names and later times, and without its connections.
fn elsewhere(take timetable: Timetable, shift: Int) -> Timetable {
  for edit station in timetable.stations { station.name += "'" }
  for edit section in timetable.sections {
    section.from += "'"
    section.to += "'"
  }

  for edit found in timetable.trains {
    found.name += "'"
    for edit call in found.calls {
      call.station += "'"
      call.arrival += shift
      call.departure += shift
    }
  }

  for edit turnaround in timetable.turnarounds {
    turnaround.first += "'"
    turnaround.next += "'"
  }

  Timetable { ..timetable, connections: [] }
}

fn joined(one: Timetable, other: Timetable) -> Timetable {
  Timetable {
    stations: one.stations + other.stations,
    sections: one.sections + other.sections,
    trains: one.trains + other.trains,
    connections: one.connections + other.connections,
    turnarounds: one.turnarounds + other.turnarounds,
  }
}

fn all_times(forecast: Forecast, count: Size) -> List<Text> {
  forecast.trains[..count].map(found => times(forecast, found.name))
}

test "wherever trains have got to, a punctual railway beside them changes nothing for either" (
  seed: u64,
) {
  var rng = random.new(seed)
  world = any_world(edit rng, 1)
  other = any_world(edit rng, 2).timetable
  for (timetable, situation) in [
    (tangle(), tangled()),
    (world.timetable, wander(edit rng, world).1),
  ] {
    punctual = elsewhere(other, max(situation.now - rng.below(250), 0))
    reports = situation.reports + punctual_reports(punctual, situation.now)
    (railway, both) = (Railway.new(joined(timetable, punctual)), Situation { ..situation, reports })
    alone = Railway.new(timetable).forecast(situation) catch :gridlock(name) {
      expect railway.forecast(both) fails :gridlock(name)
      continue
    }

    forecast = railway.forecast(both)
    expect late_trains(forecast, from: alone.trains.size) == []
    expect all_times(forecast, alone.trains.size) == all_times(alone, alone.trains.size)
  }
}

const long_line = "ABCDEFGHIJKL"

// Stops at each of these stations, at any platform.
fn random_calls(edit rng: Rng, stations: [Char], start: Int) -> Text {
  List
    .filled_by(stations.size, index => {
      "{stations[index]}{1 + rng.below(3)} {start + 330 * index} {start + 330 * index + 30}"
    })
    .join(", ")
}

// The tangle's line goes on from D, and so does P.
fn longer_tangle(edit rng: Rng) -> Timetable {
  var timetable = line(long_line, :double, tangle().trains)
  for index, edit section in timetable.sections {
    if index < 2 or (index > 2 and rng.below(3) == 0) { section.track = :single }
  }

  onward = train("P", "C1 2220 2250, {random_calls(edit rng, long_line.char_list()[3..], 2550)}")
  timetable.trains[0].calls.extend(onward.calls[1..1 + rng.below(10)])
  timetable
}

// Whether the other trains could keep their timetable while the first three run as in `alone`.
fn keeps_clear(timetable: Timetable, alone: Forecast) -> Bool {
  stays = all_stays(Timetable { ..timetable, trains: timetable.trains[..3] }, alone)
  others = Timetable { ..timetable, trains: timetable.trains[3..] }
  all_stays(others, predict(others)).all(own => stays.all(other => {
    is_safely_ahead(timetable, own, other) or is_safely_ahead(timetable, other, own)
  }))
}

// Fills the tangle's own line with trains that keep clear of it, and returns those that are late.
fn late_on_own_line(seed: u64) -> List<Text> {
  var rng = random.new(seed), timetable = longer_tangle(edit rng)
  alone = Railway.new(timetable).forecast(tangled())
  for number in 0..40 {
    first = 2 + rng.below(8)
    var stations = copy long_line.char_list()[first..first + 2 + rng.below(11 - first)]
    if rng.below(2) == 0 { stations.reverse() }
    added = train("t{number}", random_calls(edit rng, stations, rng.below(2500)))
    fuller = Timetable { ..timetable, trains: timetable.trains + [added] }
    _ = Railway.new(fuller) catch :conflict(_, _) { continue }
    if keeps_clear(fuller, alone) { timetable = fuller }
  }

  var situation = tangled()
  situation.reports += punctual_reports(
    Timetable { ..timetable, trains: timetable.trains[3..] },
    1400,
  )
  forecast = Railway.new(timetable).forecast(situation)
  expect all_times(forecast, 3) == all_times(alone, 3)
  late_trains(forecast, from: 3)
}

test "on its own line too, the trains that keep clear of a tangle keep their timetable" {
  set_time_limit(120s)
  expect late_on_own_line(u64(each(0..150))) == []
}

// It's the one such day in 3,000. README.md gives this as a limit.
test "a punctual train that's queued behind the tangle may not get its turn back" {
  expect late_on_own_line(seed: 1528) == ["t4: C 0 0, D 0 0, E 235 235"]
}

test "any number of separate tangles are each cleared as they would be alone" {
  var timetable = tangle(), situation = tangled()
  alone = Railway.new(timetable).forecast(situation)
  for _ in 0..20 {
    timetable = joined(tangle(), elsewhere(timetable, 0))
    for edit report in situation.reports {
      report.event.visit.train += "'"
      report.event.visit.station += "'"
    }

    situation.reports += tangled().reports
  }

  forecast = Railway.new(timetable).forecast(situation)
  for number, found in forecast.trains {
    expect times(forecast, found.name).replace("'", "")
      == times(alone, alone.trains[number % 3].name)
  }
}

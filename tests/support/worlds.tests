// Random railways, which are small and crowded so that their trains often get in each other's way.
// Tests pin some seeds, so changing what a generator draws changes what those tests are about.

import random { Rng }
import ../../knockon { Railway }
import ../../situation { Event, Incident, Side }
import ../../timetable {
  Call, Connection, Section, Station, Timetable, Track, Train, Turnaround, Visit,
}
import ./builders { visit_at }

pub data World { timetable: Timetable, incidents: List<Incident> }

// `scale` multiplies the length of the line, of the trains' routes and of the day.
pub fn random_world(edit rng: Rng, scale: Int = 1) -> World {
  var timetable = random_tracks(edit rng, scale)
  for attempt in 0..80 * scale * scale {
    if timetable.trains.size == 9 * scale { break }
    timetable.trains.push(random_train(edit rng, timetable, "t{attempt}", scale))
    _ = Railway.new(timetable) catch :conflict(_, _) {
      _ = timetable.trains.pop()
      continue
    }
  }

  disrupted(edit rng, timetable, scale)
}

// Most of its trains are formed by others, and most of those at the same platform.
pub fn random_circulation(edit rng: Rng, scale: Int = 1) -> World {
  var timetable = random_tracks(edit rng, scale)
  for attempt in 0..120 * scale * scale {
    if timetable.trains.size == 10 * scale { break }
    first = if rng.below(4) == 0 { none } else { copy rng.choice(timetable.trains) }
    ending = first.map(train => copy train.calls[train.calls.size - 1])
    next = random_train(edit rng, timetable, "t{attempt}", scale, ending)

    var fuller = Timetable { ..timetable, trains: timetable.trains + [next] }
    if first is some(train) and ending is some(call) {
      if rng.below(2) == 0 {
        fuller.trains[timetable.trains.size].calls[0].platform = call.platform
      }

      min_turn = rng.below(next.calls[0].departure - call.arrival + 1)
      fuller.turnarounds.push(Turnaround { first: train.name, next: next.name, min_turn })
    }

    _ = Railway.new(fuller) catch problem {
      expect problem is :conflict(_, _)
        | :bad_turnaround(_, _, :already_forms(_) | :platform_needed(_))
      continue
    }

    timetable = fuller
  }

  rng.shuffle(edit timetable.trains)
  rng.shuffle(edit timetable.turnarounds)
  disrupted(edit rng, timetable, scale)
}

// Half of these have turnarounds.
pub fn any_world(edit rng: Rng, scale: Int = 1) -> World {
  if rng.below(2) == 0 {
    random_world(edit rng, scale)
  } else {
    random_circulation(edit rng, scale)
  }
}

// Adds connections and incidents.
fn disrupted(edit rng: Rng, take timetable: Timetable, scale: Int) -> World {
  timetable.connections = random_connections(edit rng, timetable.trains)
  var incidents = List<Incident>()
  for index in 0..=rng.below(4 * scale) {
    incidents.push(random_incident(edit rng, timetable, "i{index}", scale))
  }

  World { timetable, incidents }
}

// A few trains that run the same way along a double track, repeated at an interval that leaves
// little room between them.
pub fn random_corridor(edit rng: Rng) -> World {
  var timetable = Timetable { stations: [], sections: [], trains: [] }
  for index in 0..3 + rng.below(3) {
    timetable.stations.push(Station { name: "s{index}", platforms: ["0", "1"], platform_gap: 1 })
    if index == 0 { continue }
    timetable.sections.push(Section {
      from: "s{index - 1}",
      to: "s{index}",
      track: :double,
      headway: 2,
    })
  }

  (repeats, interval) = (8, 12 + rng.below(20))
  for attempt in 0..40 {
    if timetable.trains.size == 3 * repeats { break }
    pattern = through_train(edit rng, timetable.stations, rng.below(interval))
    var fuller = copy timetable
    for round in 0..repeats {
      shift = round * interval
      calls = pattern.calls.map(call => Call {
        ..call,
        arrival: call.arrival + shift,
        departure: call.departure + shift,
      })

      fuller.trains.push(Train { name: "t{attempt}-{round}", priority: pattern.priority, calls })
    }

    _ = Railway.new(fuller) catch :conflict(_, _) { continue }
    timetable = fuller
  }

  var incidents = List<Incident>()
  for index in 0..=rng.below(3) {
    incidents.push(random_incident(edit rng, timetable, "i{index}", 1))
  }

  World { timetable, incidents }
}

fn through_train(edit rng: Rng, stations: [Station], start: Int) -> Train {
  platform = "{rng.below(2)}"
  (run, dwell) = (5 + rng.below(16), rng.below(8))
  var calls = List<Call>()
  for index, station in stations {
    arrival = start + index * (run + dwell)
    calls.push(Call {
      station: station.name,
      platform,
      is_passenger_stop: dwell > 0,
      arrival,
      departure: arrival + dwell,
      min_run: run,
      min_dwell: min(dwell, 1),
    })
  }

  Train { name: "", priority: 1 + rng.below(4), calls }
}

// A line, which may have branches and a loop.
fn random_tracks(edit rng: Rng, scale: Int) -> Timetable {
  var timetable = Timetable { stations: [], sections: [], trains: [] }
  count = 3 + rng.below(5 * scale)
  for index in 0..count {
    platforms = List.filled_by(1 + rng.below(3), number => "{number}")
    timetable.stations.push(Station { name: "s{index}", platforms, platform_gap: 1 + rng.below(2) })
    if index == 0 { continue }
    parent = if rng.below(5) == 0 { rng.below(index) } else { index - 1 }
    timetable.sections.push(random_section(edit rng, "s{parent}", "s{index}"))
  }

  if rng.below(4) == 0 and not neighbors(timetable, "s0").has("s{count - 1}") {
    timetable.sections.push(random_section(edit rng, "s{count - 1}", "s0"))
  }

  timetable
}

fn random_section(edit rng: Rng, from: Str, to: Str) -> Section {
  track = if rng.below(3) == 0 { Track.double } else { :single }
  Section { from, to, track, headway: 1 + rng.below(3) }
}

fn neighbors(timetable: Timetable, station: Str) -> List<Text> {
  timetable.sections
    .filter(each => each.from == station or each.to == station)
    .map(each => if each.from == station { each.to } else { each.from })
}

// It mostly goes onward, and sometimes turns back. It may start where and when the call `after`
// ends.
fn random_train(
  edit rng: Rng,
  timetable: Timetable,
  name: Str,
  scale: Int,
  after: Call? = none,
) -> Train {
  var calls = List<Call>(), station = pick(edit rng, timetable.stations).name, previous = ""
  var time: Int = rng.below(120 * scale)
  if after is some(call) { (station, time) = (call.station, call.departure) }
  for _ in 0..2 + rng.below(6 * scale) {
    run = rng.below(8)
    dwell = if rng.below(4) == 0 { rng.below(20) } else { rng.below(3) }
    here = timetable.stations.first_where(each => each.name == station) else panic("no station")
    calls.push(Call {
      station,
      platform: pick(edit rng, here.platforms),
      is_passenger_stop: rng.below(5) > 0,
      arrival: time + run,
      departure: time + run + dwell,
      min_run: run - rng.below(min(run, 2) + 1),
      min_dwell: rng.below(min(dwell, 2) + 1),
    })

    time += run + dwell

    onward = neighbors(timetable, station).filter(each => each != previous)
    next = if onward.is_empty() or calls.size > 1 and rng.below(12) == 0 {
      previous
    } else {
      pick(edit rng, onward)
    }

    (previous, station) = (station, next)
  }

  Train { name, priority: 1 + rng.below(4), calls }
}

fn random_connections(edit rng: Rng, trains: [Train]) -> List<Connection> {
  var stops = List<(Visit, Call)>()
  for train in trains {
    for index, call in train.calls {
      if call.is_passenger_stop { stops.push((visit_at(train, index), call)) }
    }
  }

  var connections = List<Connection>()
  for (feeder, from) in stops {
    for (onward, to) in stops {
      spare = to.departure - from.arrival
      if feeder.train == onward.train or from.station != to.station or not 0 < spare < 30 {
        continue
      }

      if rng.below(2) == 0 {
        transfer = 1 + rng.below(spare)
        connections.push(Connection { feeder, onward, transfer, max_wait: rng.below(40) })
      }
    }
  }

  connections
}

fn random_incident(edit rng: Rng, timetable: Timetable, name: Str, scale: Int) -> Incident {
  length = 1 + rng.below(if rng.below(2) == 0 { 15 } else { 100 * scale })
  if rng.below(4) == 0 {
    section = pick(edit rng, timetable.sections)
    since = rng.below(120 * scale)
    return Incident { name, effect: :closes(section.from, section.to, since, since + length) }
  }

  train = pick(edit rng, timetable.trains)
  index = rng.below(train.calls.size)
  event = Event { visit: visit_at(train, index), side: pick(edit rng, Side.all) }
  Incident { name, effect: :holds(event, train.calls[index].departure + length) }
}

fn pick<T: Copy + Owned>(edit rng: Rng, choices: [T]) -> T { choices[rng.below(choices.size)] }

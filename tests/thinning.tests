// Random railways with some of their trains cancelled, against a timetable that never had those.

import random { Rng }
import ../forecast { Forecast }
import ../knockon { Railway }
import ../situation { BadSituation, Situation }
import ../timetable { Connection, Timetable }
import ./generated { reports_of }
import ./inspector { inspect }
import ./lines { predict }
import ./wandering { wander }
import ./worlds { World, random_circulation, random_world }

fn any_world(edit rng: Rng) -> World {
  if rng.below(2) == 0 { random_world(edit rng) } else { random_circulation(edit rng) }
}

fn some_trains(edit rng: Rng, timetable: Timetable, one_in: Int) -> List<Text> {
  var names = timetable.trains.map(train => train.name).filter(_ => rng.below(one_in) == 0)
  rng.shuffle(edit names)
  names
}

fn has_report(situation: Situation, name: Text) -> Bool {
  situation.reports.any(report => report.event.visit.train == name)
}

// Every reason that there is to refuse the cancellations.
fn objections(timetable: Timetable, situation: Situation) -> List<BadSituation> {
  var found = List<BadSituation>()
  for name in situation.cancelled {
    if has_report(situation, name) { found.push(:cannot_cancel(name, :has_report)) }
    next = timetable.turnarounds.first_where(each => each.first == name)?.next else continue
    if situation.cancelled.has(next) or situation.spare_carriages.has(next) { continue }
    if not has_report(situation, next) { found.push(:cannot_cancel(name, :forms(next))) }
  }

  found
}

// Cancels some trains that have no report. Any that they form is cancelled too, or gets spares.
fn cancel_some(edit rng: Rng, timetable: Timetable, edit situation: Situation) {
  situation.spare_carriages = some_trains(edit rng, timetable, 8)
  situation.cancelled =
    some_trains(edit rng, timetable, 3).filter(name => not has_report(situation, name))
  while objections(timetable, situation).first() is some(:cannot_cancel(_, :forms(next))) {
    if rng.below(2) == 0 {
      situation.cancelled.push(next)
    } else {
      situation.spare_carriages.push(next)
    }
  }
}

fn is_cut(connection: Connection, cancelled: [Text]) -> Bool {
  cancelled.has(connection.feeder.train) or cancelled.has(connection.onward.train)
}

// What the service had to do by hand.
fn rebuilt(take timetable: Timetable, take situation: Situation) -> (Timetable, Situation) {
  for name in replace(edit situation.cancelled, []) {
    timetable.trains.retain(train => train.name != name)
    timetable.connections.retain(connection => not is_cut(connection, [name]))
    timetable.turnarounds.retain(each => each.first != name and each.next != name)
    situation.spare_carriages.retain(spare => spare != name)
    situation.incidents.retain(
      each => not (each.effect is :holds(event, _) and event.visit.train == name)
    )
  }

  (timetable, situation)
}

// Checks how the cancelled trains and their connections are listed, and returns the rest.
fn running_part(timetable: Timetable, cancelled: [Text], take forecast: Forecast) -> Forecast {
  expect forecast.trains.map(train => train.name) == timetable.trains.map(train => train.name)
  expect forecast.connections.size == timetable.connections.size
  for number, train in reverse timetable.trains {
    expect forecast.trains[number].is_cancelled == cancelled.has(train.name)
    if not cancelled.has(train.name) { continue }
    calls = forecast.trains.remove(number).calls
    expect calls.map(call => call.station) == train.calls.map(call => call.station)
    expect calls.all(call => call.arrival is none and call.departure is none)
  }

  for index, connection in reverse timetable.connections {
    if is_cut(connection, cancelled) { expect forecast.connections.remove(index) is :missed }
  }

  forecast
}

// The trains have run as forecast with nothing cancelled, and some of their reports are lost.
fn partway(edit rng: Rng, world: World) -> Situation {
  now = if rng.below(4) == 0 { 0 } else { rng.below(150) }
  day = predict(world.timetable, world.incidents)
  reports = reports_of(edit rng, world, day, now, 1 + rng.below(2))
  Situation { now, reports, incidents: world.incidents }
}

test "the others get the forecast that they would without the cancelled trains" (seed: u64) {
  var rng = random.new(seed)
  world = any_world(edit rng)
  var situation = if rng.below(2) == 0 {
    partway(edit rng, world)
  } else {
    wander(edit rng, world).1
  }

  cancel_some(edit rng, world.timetable, edit situation)

  railway = Railway.new(world.timetable)
  (fewer, plain) = rebuilt(world.timetable, situation)
  smaller = Railway.new(fewer)
  expected = smaller.forecast(plain) catch :gridlock(train) {
    expect railway.forecast(situation) fails :gridlock(train)
    return
  }

  expect running_part(world.timetable, situation.cancelled, railway.forecast(situation)) == expected
}

test "they keep every rule of the railway, and never wait for a cancelled train" (seed: u64) {
  var rng = random.new(seed)
  world = any_world(edit rng)
  var situation = Situation { now: 0, reports: [], incidents: world.incidents }
  cancel_some(edit rng, world.timetable, edit situation)
  inspect_running(world.timetable, situation)
}

test "the rules hold with no train left" {
  var rng = random.new(0)
  World { timetable, incidents } = random_circulation(edit rng)
  cancelled = timetable.trains.map(train => train.name)
  inspect_running(timetable, Situation { now: 0, reports: [], incidents, cancelled })
}

fn inspect_running(timetable: Timetable, situation: Situation) {
  forecast = Railway.new(timetable).forecast(situation)
  (fewer, plain) = rebuilt(timetable, situation)
  inspect(fewer, plain, running_part(timetable, situation.cancelled, forecast))
}

test "cancellations alone make no train late" (seed: u64) {
  var rng = random.new(seed)
  world = World { ..any_world(edit rng), incidents: [] }
  var situation = partway(edit rng, world)
  cancel_some(edit rng, world.timetable, edit situation)
  expect Railway.new(world.timetable).forecast(situation).origins == []
}

test "cancellations are refused exactly if there's a reason, and the refusal gives one" (
  seed: u64,
) {
  var rng = random.new(seed)
  world = random_circulation(edit rng)
  var situation = partway(edit rng, world)
  situation.cancelled = some_trains(edit rng, world.timetable, 6)
  situation.spare_carriages = some_trains(edit rng, world.timetable, 4)

  railway = Railway.new(world.timetable)
  reasons = objections(world.timetable, situation)
  _ = railway.forecast(situation) catch problem {
    expect reasons.has(problem)
    return
  }

  expect reasons == []
}

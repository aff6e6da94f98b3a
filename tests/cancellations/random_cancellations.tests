// Random railways with some of their trains cancelled, against a timetable that never had those.

import random { Rng }
import ../../knockon { Railway }
import ../../situation { Situation }
import ../../timetable { Timetable }
import ../models/cancelled_trains { has_report, objections, rebuilt, running_part }
import ../models/inspector { inspect }
import ../models/wandering { wander }
import ../support/forecasts { predict }
import ../support/replaying { reports_of }
import ../support/worlds { World, any_world, random_circulation }

fn some_trains(edit rng: Rng, timetable: Timetable, one_in: Int) -> List<Text> {
  var names = timetable.trains.map(train => train.name).filter(_ => rng.below(one_in) == 0)
  rng.shuffle(edit names)
  names
}

// Cancels some trains that have no report. Any that they form is cancelled too, or gets spares.
fn cancel_some(edit rng: Rng, timetable: Timetable, edit situation: Situation) {
  situation.spare_carriages = some_trains(edit rng, timetable, 8)
  situation.cancelled =
    some_trains(edit rng, timetable, 3).filter(name => not has_report(situation, name))
  while objections(timetable, situation).first() is some(:cannot_cancel(_, :forms(next))) {
    if rng.below(2) == 0 {
      situation.cancelled.push(next)
    } else {
      situation.spare_carriages.push(next)
    }
  }
}

// The trains have run as forecast with nothing cancelled, and some of their reports are lost.
fn partway(edit rng: Rng, world: World) -> Situation {
  now = if rng.below(4) == 0 { 0 } else { rng.below(150) }
  day = predict(world.timetable, world.incidents)
  reports = reports_of(edit rng, world, day, now, 1 + rng.below(2))
  Situation { now, reports, incidents: world.incidents }
}

test "the others get the forecast that they would without the cancelled trains" (seed: u64) {
  var rng = random.new(seed)
  world = any_world(edit rng)
  var situation = if rng.below(2) == 0 {
    partway(edit rng, world)
  } else {
    wander(edit rng, world).1
  }

  cancel_some(edit rng, world.timetable, edit situation)

  railway = Railway.new(world.timetable)
  (fewer, plain) = rebuilt(world.timetable, situation)
  smaller = Railway.new(fewer)
  expected = smaller.forecast(plain) catch :gridlock(train) {
    expect railway.forecast(situation) fails :gridlock(train)
    return
  }

  expect running_part(world.timetable, situation.cancelled, railway.forecast(situation)) == expected
}

test "they keep every rule of the railway, and never wait for a cancelled train" (seed: u64) {
  var rng = random.new(seed)
  world = any_world(edit rng)
  var situation = Situation { now: 0, reports: [], incidents: world.incidents }
  cancel_some(edit rng, world.timetable, edit situation)
  inspect_running(world.timetable, situation)
}

test "the rules hold with no train left" {
  var rng = random.new(0)
  World { timetable, incidents } = random_circulation(edit rng)
  cancelled = timetable.trains.map(train => train.name)
  inspect_running(timetable, Situation { now: 0, reports: [], incidents, cancelled })
}

fn inspect_running(timetable: Timetable, situation: Situation) {
  forecast = Railway.new(timetable).forecast(situation)
  (fewer, plain) = rebuilt(timetable, situation)
  inspect(fewer, plain, running_part(timetable, situation.cancelled, forecast))
}

test "cancellations alone make no train late" (seed: u64) {
  var rng = random.new(seed)
  world = World { ..any_world(edit rng), incidents: [] }
  var situation = partway(edit rng, world)
  cancel_some(edit rng, world.timetable, edit situation)
  expect Railway.new(world.timetable).forecast(situation).origins == []
}

test "cancellations are refused exactly if there's a reason, and the refusal gives one" (
  seed: u64,
) {
  var rng = random.new(seed)
  world = random_circulation(edit rng)
  var situation = partway(edit rng, world)
  situation.cancelled = some_trains(edit rng, world.timetable, 6)
  situation.spare_carriages = some_trains(edit rng, world.timetable, 4)

  railway = Railway.new(world.timetable)
  reasons = objections(world.timetable, situation)
  _ = railway.forecast(situation) catch problem {
    expect reasons.has(problem)
    return
  }

  expect reasons == []
}

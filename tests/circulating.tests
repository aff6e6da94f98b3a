// The rules, on random railways whose trains form each other.

import random { Rng }
import ../knockon { Railway }
import ../situation { Situation }
import ./generated { reports_of }
import ./inspector { all_stays, inspect }
import ./lines { predict }
import ./turning { turnings }
import ./wandering { wander }
import ./worlds { World, random_circulation }

test "with turnarounds, trains that are reported on time are predicted on time" (seed: u64) {
  var rng = random.new(seed)
  world = random_circulation(edit rng)
  now = rng.below(200)
  reports = reports_of(edit rng, world, predict(world.timetable, []), now, 1 + rng.below(3))
  forecast = Railway.new(world.timetable).forecast(Situation { now, reports, incidents: [] })
  for call in forecast.trains.flat_map(train => train.calls) {
    expect (call.arrival?.delay else 0) + (call.departure?.delay else 0) == 0
  }
}

fn random_spares(edit rng: Rng, world: World) -> List<Text> {
  world.timetable.trains.map(train => train.name).filter(_ => rng.below(8) == 0)
}

pub fn inspect_day(seed: u64) {
  var rng = random.new(seed)
  world = random_circulation(edit rng)
  railway = Railway.new(world.timetable)
  spare_carriages = random_spares(edit rng, world)
  var situation = Situation { now: 0, reports: [], incidents: world.incidents, spare_carriages }
  first = railway.forecast(situation)
  inspect(world.timetable, situation, first)

  situation.now = 1 + rng.below(250)
  situation.reports = reports_of(edit rng, world, first, situation.now, 1 + rng.below(2))
  situation.incidents.retain(_ => rng.below(3) > 0)
  inspect(world.timetable, situation, railway.forecast(situation))
}

test "a forecast keeps every rule through turnarounds, before the day and during it" (seed: u64) {
  inspect_day(seed)
}

pub fn inspect_wandering(seed: u64) {
  var rng = random.new(seed)
  world = random_circulation(edit rng)
  (state, situation) = wander(edit rng, world)
  railway = Railway.new(world.timetable)
  if not state.can_finish(world.timetable) {
    expect railway.forecast(situation) fails :gridlock(_)
    return
  }

  inspect(world.timetable, situation, railway.forecast(situation))
}

test "wherever trains have got to, turnarounds don't cause a gridlock" (seed: u64) {
  inspect_wandering(seed)
}

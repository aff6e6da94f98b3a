// The rules, on random railways whose trains form each other.

import random { Rng }
import ../../forecast { Forecast, Timing }
import ../../knockon { Railway }
import ../../situation { Situation }
import ../../timetable { Timetable }
import ../models/carriages { Turning, shown_by_next_trains, turnings }
import ../models/clear_runs { needlessly_late }
import ../models/fairness { unfair_waits }
import ../models/inspector { Stay, all_stays, inspect }
import ../models/wandering { Wandering, wander }
import ../support/forecasts { predict }
import ../support/replaying { reports_of }
import ../support/seeds { sweep }
import ../support/worlds { World, random_circulation }

test "with turnarounds, trains that are reported on time are predicted on time" (seed: u64) {
  var rng = random.new(seed)
  world = random_circulation(edit rng)
  now = rng.below(200)
  reports = reports_of(edit rng, world, predict(world.timetable), now, 1 + rng.below(3))
  forecast = predict(world.timetable, now: now, reports: reports)
  for call in forecast.trains.flat_map(train => train.calls) {
    expect (call.arrival?.delay else 0) + (call.departure?.delay else 0) == 0
  }
}

fn random_spares(edit rng: Rng, world: World) -> List<Text> {
  world.timetable.trains.map(train => train.name).filter(_ => rng.below(8) == 0)
}

fn inspect_day(seed: u64) {
  var rng = random.new(seed)
  world = random_circulation(edit rng)
  railway = Railway.new(world.timetable)
  spare_carriages = random_spares(edit rng, world)
  var situation = Situation { now: 0, reports: [], incidents: world.incidents, spare_carriages }
  first = railway.forecast(situation)
  inspect(world.timetable, situation, first)

  situation.now = 1 + rng.below(250)
  situation.reports = reports_of(edit rng, world, first, situation.now, 1 + rng.below(2))
  situation.incidents.retain(_ => rng.below(3) > 0)
  second = railway.forecast(situation)
  inspect(world.timetable, situation, second)

  // The first forecast shows that there's a way without a siding.
  stays = all_stays(world.timetable, second)
  for turn in turnings(world.timetable, situation, stays) { expect turn.intruders(stays) == [] }
}

test "a forecast keeps every rule through turnarounds, before the day and during it" (seed: u64) {
  inspect_day(seed)
}

fn inspect_wandering(seed: u64) {
  var rng = random.new(seed)
  world = random_circulation(edit rng)
  (wandered, situation) = wander(edit rng, world)
  state = wandered.without(world.timetable, shown_by_next_trains(world.timetable, situation).keys())
  railway = Railway.new(world.timetable)
  if not state.can_finish(world.timetable) {
    expect railway.forecast(situation) fails :gridlock(_)
    return
  }

  forecast = railway.forecast(situation)
  inspect(world.timetable, situation, forecast)

  stays = all_stays(world.timetable, with_finishes(world.timetable, forecast))
  waiting = turnings(world.timetable, situation, stays).filter(turn => is_waiting(turn, stays))
  kept = waiting.filter(turn => turn.stands(stays))
  for turn in waiting {
    expect turn.stands(stays) or not can_finish_around(world.timetable, state, kept + [turn])
  }
}

// Gives a time to each finish that went unreported, so that every train has its last stay.
fn with_finishes(timetable: Timetable, take forecast: Forecast) -> Forecast {
  for number, train in timetable.trains {
    last = train.calls.size - 1
    edit call = forecast.trains[number].calls[last]
    if call.departure is none and call.arrival is some(timing) {
      call.departure = Timing { ..timing, scheduled: train.calls[last].departure }
    }
  }

  forecast
}

// Whether the reports leave the carriages at their platform, or on their way to it.
fn is_waiting(turn: Turning, stays: [Stay]) -> Bool {
  turn.first.place == turn.next.place and not stays.any(stay => {
    stay.place == turn.first.place
      and stay.start.timing.is_reported
      and stay.start.timing.expected > turn.first.start.timing.expected
  })
}

fn can_finish_around(timetable: Timetable, state: Wandering, turns: [Turning]) -> Bool {
  names = timetable.trains.map(train => train.name)
  standing = Map.of(turns, turn => {
    (number_in(names, turn.first.train), number_in(names, turn.next.train))
  })

  Wandering { ..state, standing }.with_carriages(timetable).can_finish(timetable)
}

fn number_in(names: [Text], name: Text) -> Int { names.find(name) else panic("no train") }

test "wherever trains have got to, turnarounds cause no gridlock and no needless siding" (
  seed: u64,
) {
  inspect_wandering(seed)
}

// README.md gives the exceptions as a limit.
test "with turnarounds, waits still pay, and few trains are late that had a clear run" {
  set_time_limit(120s)
  found = sweep([:circulation], seeds: 300, world => {
    unfair_waits(world, now: 0) + unfair_waits(world, now: 90) + needlessly_late(world)
  })

  expect found == ["circulation 14: t0", "circulation 20: t18", "circulation 297: t0"]
}

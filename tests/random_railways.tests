// The rules, on random railways without turnarounds. Every seed here is for `random_world`.

import random
import ../knockon { Railway }
import ../situation { BadSituation, Event, Report, Side, Situation }
import ./models/inspector { all_stays, earliest_behind, inspect }
import ./models/wandering { wander }
import ./support/builders { visit_at }
import ./support/forecasts { predict, timing }
import ./support/replaying { forecast_again, reports_of }
import ./support/worlds { random_world }

test "with no incidents, the forecast is the timetable" (seed: u64) {
  var rng = random.new(seed)
  forecast = predict(random_world(edit rng).timetable)
  for train in forecast.trains {
    expect train.calls.all(call => call.arrival?.delay == 0 and call.departure?.delay == 0)
  }
}

fn inspect_random_world(seed: u64) {
  var rng = random.new(seed)
  world = random_world(edit rng)
  situation = Situation { now: 0, reports: [], incidents: world.incidents }
  inspect(world.timetable, situation, Railway.new(world.timetable).forecast(situation))
}

test "a forecast keeps every rule of the railway" (seed: u64) { inspect_random_world(seed) }

test "a punctual train that hands back a turn doesn't lose its own to a third train" {
  inspect_random_world(seed: 13529047397888678257)
}

test "trains that are reported on time are predicted on time" (seed: u64) {
  var rng = random.new(seed)
  world = random_world(edit rng)
  now = rng.below(200)
  reports = reports_of(edit rng, world, predict(world.timetable), now, 1 + rng.below(3))
  forecast = predict(world.timetable, now: now, reports: reports)
  for train in forecast.trains {
    for call in train.calls {
      expect (call.arrival?.delay else 0) + (call.departure?.delay else 0) == 0
    }
  }
}

test "the rules still hold part of the way through a disrupted day" (seed: u64) {
  var rng = random.new(seed)
  world = random_world(edit rng)
  now = 1 + rng.below(250)
  reports =
    reports_of(edit rng, world, predict(world.timetable, world.incidents), now, 1 + rng.below(2))
  situation = Situation { now, reports, incidents: world.incidents.filter(_ => rng.below(3) > 0) }
  inspect(world.timetable, situation, Railway.new(world.timetable).forecast(situation))
}

// The library remembers nothing, so it can't always tell why it had a train stand aside.
test "if a day goes as forecast, only an overdue train or one that was passed has unexplained time" (
  seed: u64,
) {
  check_unexplained_origins(seed)
}

test "a train that was forecast to stand aside may have unexplained time afterward" {
  check_unexplained_origins(seed: 515)
}

fn check_unexplained_origins(seed: u64) {
  var rng = random.new(seed)
  world = random_world(edit rng)
  now = 1 + rng.below(250)
  forecast = forecast_again(world, now)
  stays = all_stays(world.timetable, forecast)
  for origin in forecast.origins {
    :unexplained(event) = origin else continue
    found = timing(forecast, event)
    was_passed = stays.any(
      own => [own.start.event, own.end.event].has(event) and stays.any(other => {
        earliest_behind(world.timetable, other, own) is not none
          and other.start.timing.expected < own.start.timing.expected
          and other.start.timing.scheduled > own.start.timing.scheduled
      })
    )
    expect was_passed or (found.scheduled < now and not found.is_reported)
  }
}

test "wherever trains have got to, there's a forecast exactly if they can all finish" (seed: u64) {
  inspect_wandering(seed)
}

fn inspect_wandering(seed: u64) {
  var rng = random.new(seed)
  world = random_world(edit rng)
  (state, situation) = wander(edit rng, world)
  railway = Railway.new(world.timetable)
  if state.can_finish(world.timetable) {
    inspect(world.timetable, situation, railway.forecast(situation))
  } else {
    expect railway.forecast(situation) fails :gridlock(_)
  }
}

test "of two trains that get out of the way in the same second, the first to go is blamed" {
  inspect_wandering(seed: 14099858931602801356)
}

// Reports a forecast coming true, at many times of the day. Those positions can all be cleared.
fn replay_random_world(seed: u64, scale: Int) {
  var rng = random.new(seed)
  world = random_world(edit rng, scale)
  railway = Railway.new(world.timetable)
  first = predict(world.timetable, world.incidents)
  for now in 20..250 * scale by 17 {
    reports = reports_of(edit rng, world, first, now, 1)
    expect railway.forecast(Situation { now, reports, incidents: world.incidents }) succeeds
  }
}

test "a forecast that comes true is never called a gridlock" (seed: u64) {
  replay_random_world(seed, scale: 2)
}

// These two seeds draw large railways whose tangles were once refused as gridlocks, because trains
// that had nothing to do with them used up the search's limit.
test "a tangle is cleared even with many other trains running" {
  set_time_limit(120s)
  replay_random_world(seed: each(4, 369), scale: 4)
}

test "reports that ignore every other train get a forecast or a refusal" (seed: u64) {
  var rng = random.new(seed)
  world = random_world(edit rng)
  var situation = Situation { now: rng.below(200), reports: [], incidents: world.incidents }
  for train in world.timetable.trains {
    var time = rng.below(200)
    for made in 0..rng.below(2 * train.calls.size + 1) {
      time += rng.below(6)
      if time > situation.now or rng.below(3) == 0 { continue }
      event = Event { visit: visit_at(train, made / 2), side: Side.all[made % 2] }
      situation.reports.push(Report { event, time })
    }
  }

  forecast = Railway.new(world.timetable).forecast(situation) catch problem {
    expect problem is BadSituation(:head_on(_, _) | :gridlock(_))
    return
  }

  for call in forecast.trains.flat_map(train => train.calls) {
    if call.departure is some(timing) {
      expect timing.is_reported or timing.expected >= timing.scheduled
    }
  }

  for index, connection in world.timetable.connections {
    if forecast.connections[index] is :held(wait) { expect wait <= connection.max_wait }
  }

  runs = all_stays(world.timetable, forecast).filter(stay => not stay.end.timing.is_reported)
  for a in runs {
    for b in runs {
      if a.place == b.place or earliest_behind(world.timetable, a, b) is none { continue }
      expect a.end.timing.expected <= b.start.timing.expected
        or b.end.timing.expected <= a.start.timing.expected
    }
  }
}

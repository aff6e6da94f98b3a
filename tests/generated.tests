// The rules, on random railways.

import random
import ../knockon { Railway }
import ../situation { Situation }
import ./inspector { inspect }
import ./lines { predict }
import ./worlds { random_world }

test "with no incidents, the forecast is the timetable" (seed: u64) {
  var rng = random.new(seed)
  forecast = predict(random_world(edit rng).timetable, [])
  for train in forecast.trains {
    expect train.calls.all(call => call.arrival?.delay == 0 and call.departure?.delay == 0)
  }
}

fn inspect_random_world(seed: u64) {
  var rng = random.new(seed)
  world = random_world(edit rng)
  situation = Situation { now: 0, reports: [], incidents: world.incidents }
  inspect(world.timetable, situation, Railway.new(world.timetable).forecast(situation))
}

test "a forecast keeps every rule of the railway" (seed: u64) { inspect_random_world(seed) }

test "a punctual train that hands back a turn doesn't lose its own to a third train" {
  inspect_random_world(13529047397888678257)
}

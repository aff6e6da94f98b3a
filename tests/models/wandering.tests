// Trains that go in any order that's physically possible, as a real dispatcher's might. It's also a
// slow and sure way to tell whether they can all still finish.

import random { Rng }
import ../../situation { Event, Report, Side, Situation }
import ../../timetable { Timetable }
import ../support/builders { line, visit_at }
import ../support/worlds { World }

// How many arrivals and departures each train has made, and the trains that are on the railway, in
// the order that they last moved. `standing` has the train that takes each one's place as it
// finishes.
pub data Wandering { made: List<Int>, running: List<Int>, standing: Map<Int, Int> = Map() }

// Where a train is after some events: at a station's platform, or on the way from one to another.
type Place = nowhere | platform(Text, Text) | line(Text, Text)

fn place(timetable: Timetable, train: Int, made: Int) -> Place {
  calls = timetable.trains[train].calls
  if made == 0 or made == 2 * calls.size { return :nowhere }
  call = calls[made / 2]
  if made % 2 == 1 {
    :platform(call.station, call.platform)
  } else {
    :line(calls[made / 2 - 1].station, call.station)
  }
}

fn Wandering.after_step(self, timetable: Timetable, train: Int) -> Wandering? {
  if @made[train] == 2 * timetable.trains[train].calls.size { return none }

  here = place(timetable, train, @made[train])
  next = place(timetable, train, @made[train] + 1)
  var is_ahead = true
  for other in @running {
    if other == train {
      is_ahead = false
      continue
    }

    there = place(timetable, other, @made[other])
    if (is_ahead and there == here) or (next is :platform(_, _) and there == next) { return none }
    if next is :line(from, to) and there == :line(to, from) and is_single(timetable, from, to) {
      return none
    }
  }

  var after = Wandering { ..self, running: @running.filter(other => other != train) }
  after.made[train] += 1
  if next is not :nowhere { after.running.push(train) }
  after.with_carriages(timetable)
}

pub fn Wandering.with_carriages(take self, timetable: Timetable) -> Wandering {
  for first, next in @standing {
    if @made[first] == 2 * timetable.trains[first].calls.size and @made[next] == 0 {
      @made[next] = 1
      @running.push(next)
    }
  }

  self
}

// Takes the named trains off the railway.
pub fn Wandering.without(take self, timetable: Timetable, names: [Text]) -> Wandering {
  for number, train in timetable.trains {
    if not names.has(train.name) { continue }
    @made[number] = 2 * train.calls.size
    @running.retain(other => other != number)
  }

  self
}

fn is_single(timetable: Timetable, a: Str, b: Str) -> Bool {
  timetable.sections.any(
    each => each.track is :single and [each.from, each.to].has(a) and [each.from, each.to].has(b)
  )
}

// Tries every order. Trains that haven't set out can wait until all the others have finished.
pub fn Wandering.can_finish(self, timetable: Timetable) -> Bool {
  var seen = Set<List<Int>>(), states: List<Wandering> = [self]
  while states.pop() is some(state) {
    if state.running.is_empty() { return true }
    for train in state.running {
      after = state.after_step(timetable, train) else continue
      if seen.add(after.made + queue_places(timetable, after)) { states.push(after) }
    }
  }

  false
}

// How many trains are ahead of each on its line.
fn queue_places(timetable: Timetable, state: Wandering) -> List<Int> {
  var places = List.filled(state.made.size, 0)
  for index, train in state.running {
    here = place(timetable, train, state.made[train])
    places[train] =
      state.running[..index].count(other => place(timetable, other, state.made[other]) == here)
  }

  places
}

// Moves trains at random, ten seconds apart, and reports each move.
pub fn wander(edit rng: Rng, world: World) -> (Wandering, Situation) {
  trains = world.timetable.trains
  var state = Wandering { made: List.filled(trains.size, 0), running: [] }
  var situation = Situation { now: 0, reports: [], incidents: world.incidents }
  for _ in 0..rng.below(60) {
    train = rng.below(trains.size)
    made = state.made[train]
    state = state.after_step(world.timetable, train) else continue
    situation.now += 10
    event = Event { visit: visit_at(trains[train], made / 2), side: Side.all[made % 2] }
    situation.reports.push(Report { event, time: situation.now })
  }

  (state, situation)
}

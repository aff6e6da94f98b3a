// A train with a clear run should be on time. This judges that from a finished forecast, slowly,
// and without any of the library's code.

import ../../forecast { Forecast }
import ../../situation { Situation }
import ../support/builders { due_to_leave }
import ../support/forecasts { predict }
import ../support/worlds { World }
import ./carriages { turnings }
import ./inspector { Stay, all_stays, forbids, is_safely_ahead, may_hold, passengers_ready }

// The trains that arrive late, though they could keep their whole timetable without changing any
// other train's times.
pub fn needlessly_late(world: World) -> List<Text> {
  forecast = predict(world.timetable, world.incidents)
  stays = all_stays(world.timetable, forecast)
  occupations = with_standing_time(world, stays)
  forecast.trains
    .filter(found => found.calls[found.calls.size - 1].arrival?.delay != 0)
    .map(found => found.name)
    .filter(name => {
      not is_held(world, forecast, name)
        and not lacks_carriages(world, stays, name)
        and occupations.all(
          stay => stay.train != name or could_be_on_time(world, occupations, stay)
        )
    })
}

fn is_held(world: World, forecast: Forecast, name: Str) -> Bool {
  world.timetable.connections.any(connection => {
    aboard = passengers_ready(forecast, connection)
    connection.onward.train == name
      and aboard > due_to_leave(world.timetable, connection.onward)
      and may_hold(world.timetable, world.incidents, connection, aboard)
  })
}

const start_of_day = Situation { now: 0, reports: [], incidents: [] }

fn lacks_carriages(world: World, stays: [Stay], name: Str) -> Bool {
  turnings(world.timetable, start_of_day, stays).any(turn => {
    turn.next.train == name and [turn.next.start, turn.next.end].any(step => {
      turn.wait(world.timetable, step) is some((_, until)) and until > step.timing.scheduled
    })
  })
}

// Makes each train's last stay go on for as long as its carriages stand there.
fn with_standing_time(world: World, stays: [Stay]) -> List<Stay> {
  turns = turnings(world.timetable, start_of_day, stays)
  stays.map(stay => {
    turn = turns.first_where(each => each.first == stay and each.stands(stays)) else return stay
    Stay { ..stay, end: turn.next.end }
  })
}

fn could_be_on_time(world: World, stays: [Stay], take stay: Stay) -> Bool {
  stay.start.timing.expected = stay.start.timing.scheduled
  stay.end.timing.expected = stay.end.timing.scheduled
  not world.incidents.any(each => forbids(each, stay, stay.start) or forbids(each, stay, stay.end))
    and stays.all(other => {
      other.train == stay.train
        or other.end.event == stay.end.event
        or is_safely_ahead(world.timetable, other, stay)
        or is_safely_ahead(world.timetable, stay, other)
    })
}

// Sets of carriages that go round the same platforms all day, so that their order lasts.

import ../../situation { Incident, Situation }
import ../../timetable { Turnaround }
import ../models/inspector { inspect }
import ../support/builders { arrival, fault, forms, line, repeated, train }
import ../support/forecasts { predict, times }
import ../support/replaying { forecast_again }
import ../support/worlds { World }

// Three sets leave A 600 s apart, and each makes six round trips. The first is late from the depot.
fn late_from_depot() -> World {
  out = repeated(train("out", "A1 0 30, B1 830 860"), 18, 600)
  back = repeated(train("back", "B1 900 930, A1 1730 1760"), 18, 600)
  turnarounds: List<Turnaround> = List.filled_by(18, trip => forms("out{trip}", "back{trip}", 60))
    + List.filled_by(15, trip => forms("back{trip}", "out{trip + 3}", 60))
  var timetable = line("AB", :double, out + back)
  timetable.turnarounds = turnarounds
  incidents: List<Incident> = [fault("depot", arrival("out0", "A"), 900)]
  World { timetable, incidents }
}

test "a set that's late from the depot lets one go first, and then runs behind it all day" {
  world = late_from_depot()
  forecast = forecast_again(world, each(0, 700, 1000, 1450, 4000))
  expect times(forecast, "out0") == "A 900 930, B 1730 1760"
  expect times(forecast, "back15") == "B 10690 10720, A 11520 11550"
  for number, found in forecast.trains {
    expect (found.calls[1].arrival?.delay == 0) == (number % 3 != 0)
  }
}

test "that keeps every rule" {
  World { timetable, incidents } = late_from_depot()
  inspect(timetable, Situation { now: 0, reports: [], incidents }, predict(timetable, incidents))
}

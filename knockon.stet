// Predicts how a delay spreads through a railway.

import ./engine/dispatch { Dispatcher }
import ./engine/explain { Explanation }
import ./engine/incidents { Incidents }
import ./engine/network { Network }
import ./engine/order { Order }
import ./engine/overtakes
import ./engine/past { Past }
import ./engine/positions { Positions }
import ./engine/publish { Results }
import ./engine/untangle
import ./forecast { Forecast }
import ./situation { BadSituation, Situation }
import ./timetable { BadTimetable, Timetable }

// A railway and its timetable for one day.
pub type Railway { network: Network }

// Checks a timetable, which has to be one that the trains could keep.
export fn Railway.new(timetable: Timetable) -> Railway fails BadTimetable {
  Railway { network: Network.new(timetable) }
}

// Predicts the rest of the day. It remembers nothing from one call to the next.
export fn Railway.forecast(self, situation: Situation) -> Forecast fails BadSituation {
  incidents = Incidents.new(@network, situation.incidents)
  past = Past.new(@network, incidents, situation)
  positions = Positions.new(@network, past)
  order = Order.new(@network, past, positions, untangle.moves_back_to_order(@network, positions))
  var dispatcher = Dispatcher.new(@network, incidents, past, order)
  dispatcher.run()
  explanation = Explanation.new(@network, incidents, dispatcher.order, dispatcher.times, past.now)
  passings = overtakes.find(@network, past, dispatcher.order, dispatcher.times)
  Results { network: @network, situation, incidents, past, explanation, passings }.forecast()
}

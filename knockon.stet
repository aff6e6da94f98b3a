// Predicts how a delay spreads through a railway.

import ./engine/cancellations { Cancellations }
import ./engine/carriages { Carriages }
import ./engine/dispatch { Dispatcher }
import ./engine/draft { Draft }
import ./engine/explain { Explanation }
import ./engine/first_order
import ./engine/incidents { Incidents }
import ./engine/network { Network }
import ./engine/overtakes
import ./engine/past { Past }
import ./engine/publish { Results }
import ./engine/translation
import ./forecast { Forecast }
import ./rules
import ./running
import ./situation { BadSituation, Situation }
import ./timetable { BadTimetable, Timetable }

// A railway and its timetable for one day.
pub type Railway { network: Network }
  claim @network.has_all_connections() and @network.has_all_turnarounds()

// Checks a timetable, which has to be one that the trains could keep.
export fn Railway.new(timetable: Timetable) -> Railway fails BadTimetable {
  claim if succeeds { result.network.timetable == timetable }

  Railway { network: Network.new(timetable) }
}

// Predicts the rest of the day. It remembers nothing from one call to the next.
export fn Railway.forecast(self, situation: Situation) -> Forecast fails BadSituation {
  spec whole = @network.timetable

  // Every train is listed. A cancelled one has no times or connections, takes no blame, and leaves
  // no other without carriages.
  claim if succeeds { rules.lists_every_call(whole, result) }
  claim if succeeds {
    rules.gives_cancelled_trains_no_times(situation.cancelled, result)
  }

  claim if succeeds {
    rules.misses_cancelled_connections(whole, situation.cancelled, result)
  }

  claim if succeeds { rules.blames_no_cancelled_train(situation, result) }
  claim if succeeds { rules.strands_no_train(whole, situation) }

  // The causes of a delay add up to exactly its length.
  claim if succeeds { rules.causes_add_up(result) }

  // The other rules hold with the cancelled trains taken out, so those are no reason to wait.
  spec timetable = running.timetable(whole, situation.cancelled)
  spec day = running.situation(situation)
  spec forecast = running.forecast(whole, situation.cancelled, result)

  // Nothing that's still to come is left out, or passed off as a report.
  claim if succeeds { rules.times_every_step(timetable, day, forecast) }
  claim if succeeds { rules.repeats_the_reports(timetable, day, forecast) }

  // No train is early, or faster than it can be.
  claim if succeeds { rules.is_nowhere_early(timetable, forecast) }
  claim if succeeds { rules.keeps_minimum_times(timetable, day.now, forecast) }

  // Trains keep out of each other's way.
  claim if succeeds { rules.keeps_opposing_trains_apart(timetable, forecast) }
  claim if succeeds { rules.keeps_margins(timetable, forecast) }

  // No train leaves before its carriages are ready.
  claim if succeeds { rules.waits_for_carriages(timetable, day, forecast) }

  // A connection is held only within its allowed wait: as it's listed, by when the train leaves,
  // and in the chains of causes.
  claim if succeeds { rules.holds_within_allowed_waits(timetable, day, forecast) }
  claim if succeeds { rules.waits_only_for_a_reason(timetable, day, forecast) }
  claim if succeeds { rules.blames_only_allowed_holds(timetable, forecast) }

  if situation.cancelled.is_empty() {
    predicted = predict(@network, situation)
    proof running.all_is_left(whole, situation, predicted)
    return predicted
  }

  cancellations = Cancellations.new(@network, situation)
  cancellations.restore(predict(cancellations.running_network(), cancellations.running_situation()))
}

// Runs every train in the network.
fn predict(network: Network, situation: Situation) -> Forecast fails BadSituation {
  proved require network.has_all_connections() and network.has_all_turnarounds()
  claim if succeeds { rules.are_all_kept(network.timetable, situation, result) }
  claim if succeeds {
    publish.keeps_to(result, network.timetable, situation.incidents)
  }

  incidents = Incidents.new(network, situation.incidents)
  past = Past.new(network, incidents, situation)
  carriages = Carriages.new(past)
  order = first_order.find(incidents, past, carriages)
  var dispatcher =
    Dispatcher.new(network, carriages, Draft.new(network, incidents, past, carriages, order))
  dispatcher.run()
  draft = dispatcher.draft
  explanation = Explanation.new(network, incidents, draft.order, draft.times, past, dispatcher.jams)
  passings = overtakes.find(network, past, draft.order, draft.times)
  forecast = Results { network, situation, incidents, past, explanation, passings }.forecast()
  proof {
    translation.reports_are_repeated(situation, past, draft.times, forecast)
    translation.steps_are_timed(situation, past, incidents, draft.times, forecast)
    translation.nothing_is_early(past, draft.times, forecast)
    translation.minimum_times_are_kept(past, draft.times, forecast)
    translation.opposing_trains_are_apart(past, draft.order, draft.times, forecast)
    translation.margins_are_kept(past, draft.order, draft.times, forecast)
    translation.turnarounds_are_kept(situation, past, draft.order, draft.times, forecast)
    translation.outcomes_agree(situation, past, incidents, draft.times, forecast)
    translation.blamed_holds_are_allowed(past, draft.times, explanation.links, forecast)
    translation.reasons_are_shown(situation, past, incidents, draft.order, draft.times, forecast)
  }

  forecast
}

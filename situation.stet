// What the caller says about the day as it's really going.

import ./timetable { Time, Visit }

pub type Side = arrival | departure

// One arrival or departure. A train that passes a station has both there.
pub data Event { visit: Visit, side: Side }

Event is Shown {
  fn text(self) -> Text { "the {@side} of {@visit}" }
}

pub type Effect =
  // This can't happen before `until`. A door fault holds a departure, and a breakdown between
  // stations holds the next arrival.
  | holds(event: Event, until: Time)
  // No train enters the section between these stations, in either direction, from `since` up to
  // `until`. Trains that are already on it carry on.
  | closes(from: Text, to: Text, since: Time, until: Time)

// Something that went wrong. Its name is how the forecast refers to it, so to give one incident
// several effects, repeat the name.
pub data Incident { name: Text, effect: Effect }

// A train arrived or departed at this time.
pub data Report { event: Event, time: Time }

pub data Situation {
  // The reports are complete up to this time. So each train is still where its furthest report left
  // it, and one with no report hasn't set out. But a train is taken to have come off single track
  // if an opposing one is reported entering that, at a time by which it could have arrived. It's
  // likewise taken to have finished if the train that it forms is first reported at its platform.
  now: Time,
  // These may be in any order, and may leave out a train's earlier events. If two give the same
  // event, the later one in the list counts.
  reports: List<Report>,
  // Include those that are over, for as long as delays should be traced to them.
  incidents: List<Incident>,
  // The trains that get spare carriages, and so don't wait for the train that would have formed
  // them. One that's reported before that train is taken to have arrived has them too.
  spare_carriages: List<Text> = [],
  // The trains that are cancelled for their whole journey. None may have a report, or leave a train
  // that it forms without carriages.
  cancelled: List<Text> = [],
}

// Why a train can't be cancelled.
pub type CancellationFault =
  | has_report
  // Its carriages form this train, which isn't cancelled and has no spare ones.
  | forms(Text)

CancellationFault is Shown {
  fn text(self) -> Text {
    match self {
      :has_report => "it has a report"
      :forms(next) => "its carriages form {next}, which isn't cancelled and has no spare ones"
    }
  }
}

pub type BadSituation =
  | unknown_visit(Visit)
  // This is named as cancelled, or as having spare carriages.
  | unknown_train(Text)
  | cannot_cancel(train: Text, fault: CancellationFault)
  | unknown_section(from: Text, to: Text)
  // This incident's closure ends before it begins.
  | backward_closure(Text)
  | report_after_now(Event)
  // This is reported as earlier than something that the train did before it.
  | report_out_of_order(Event)
  // These two trains are reported to be facing each other on one single-track section, and the
  // first couldn't have arrived by the time that the second entered.
  | head_on(Text, Text)
  // No way was found for this train to get past the others, on its timetabled platforms.
  | gridlock(Text)

BadSituation is Shown {
  fn text(self) -> Text {
    match self {
      :unknown_visit(visit) => "the timetable doesn't have {visit}"
      :unknown_train(name) => "there's no train named {name}"
      :cannot_cancel(train, fault) => "{train} can't be cancelled: {fault}"
      :unknown_section(from, to) => "there's no section between {from} and {to}"
      :backward_closure(name) => "{name} ends before it begins"
      :report_after_now(event) => "{event} is reported in the future"
      :report_out_of_order(event) => "{event} is reported before an earlier event of that train"
      :head_on(one, other) => "{one} and {other} are reported head-on on single track"
      :gridlock(train) => "no way was found for {train} to get past the other trains"
    }
  }
}

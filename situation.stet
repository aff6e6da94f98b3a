// What the caller says about the day as it's really going.

import ./timetable { Time, Visit }

pub type Side = arrival | departure

// One arrival or departure. A train that passes a station has both there.
pub data Event { visit: Visit, side: Side }

Event is Shown {
  fn text(self) -> Text { "the {@side} of {@visit}" }
}

pub type Effect =
  // This can't happen before `until`. A door fault holds a departure, and a breakdown between
  // stations holds the next arrival.
  | holds(event: Event, until: Time)
  // No train enters the section between these stations, in either direction, from `since` up to
  // `until`. Trains that are already on it carry on.
  | closes(from: Text, to: Text, since: Time, until: Time)

// Something that went wrong. Its name is how the forecast refers to it.
pub data Incident { name: Text, effect: Effect }

pub data Situation { incidents: List<Incident> }

pub type BadSituation =
  | unknown_visit(Visit)
  | unknown_section(from: Text, to: Text)
  // This incident's closure ends before it begins.
  | backward_closure(Text)

BadSituation is Shown {
  fn text(self) -> Text {
    match self {
      :unknown_visit(visit) => "the timetable doesn't have {visit}"
      :unknown_section(from, to) => "there's no section between {from} and {to}"
      :backward_closure(name) => "{name} ends before it begins"
    }
  }
}

// Which turnarounds stand, by the rules in NOTES.md and without any of the library's code.

import ../../situation { Event, Report, Side, Situation }
import ../../timetable { Timetable, Train }
import ../support/builders { train_named, visit_at }
import ./inspector { Stay, Step, earliest_behind }

// The first train's last stay, and the next train's first.
pub data Turning { first: Stay, next: Stay, min_turn: Int }

// The turnarounds that stand, of those whose times are all in the forecast.
pub fn turnings(timetable: Timetable, situation: Situation, stays: [Stay]) -> List<Turning> {
  timetable.turnarounds.filter_map(turnaround => {
    (one, other) =
      (train_named(timetable, turnaround.first), train_named(timetable, turnaround.next))
    first = try stays.first_where(stay => stay.start.event == arrival_at(one, one.calls.size - 1))
    next = try stays.first_where(stay => stay.start.event == arrival_at(other, 0))
    arrival = first.start.timing
    has_spare = situation.spare_carriages.has(other.name) or situation.reports.any(report => {
      report.event.visit.train == other.name
        and (not arrival.is_reported or report.time < arrival.expected)
    })

    if has_spare { none } else { Turning { first, next, min_turn: turnaround.min_turn } }
  })
}

// The trains whose reports end as they enter their last section, and that are taken to have arrived
// because the train that they form is first reported at their platform. Each has that report's
// time.
pub fn shown_by_next_trains(timetable: Timetable, situation: Situation) -> Map<Text, Int> {
  Map.of_pairs(timetable.turnarounds.filter_map(turnaround => {
    (one, other) =
      (train_named(timetable, turnaround.first), train_named(timetable, turnaround.next))
    last = one.calls.size - 1
    entry = try journey_reports(situation, one).last()
    seen = try journey_reports(situation, other).first()
    is_held = situation.incidents.any(
      each => each.effect is :holds(event, until)
        and event == arrival_at(one, last)
        and until > seen.time
    )

    is_shown = entry.event == (Event { visit: visit_at(one, last - 1), side: :departure })
      and seen.event.visit == visit_at(other, 0)
      and other.calls[0].platform == one.calls[last].platform
      and seen.time >= entry.time + one.calls[last].min_run
      and not is_held
      and not situation.spare_carriages.has(other.name)
    if is_shown { (one.name, Int(seen.time)) } else { none }
  }))
}

// A train's reports, in the order of its journey.
fn journey_reports(situation: Situation, train: Train) -> List<Report> {
  List
    .filled_by(2 * train.calls.size, step => {
      Event { visit: visit_at(train, step / 2), side: Side.all[step % 2] }
    })
    .filter_map(event => situation.reports.last_where(report => report.event == event))
}

fn arrival_at(train: Train, index: Int) -> Event {
  Event { visit: visit_at(train, index), side: :arrival }
}

// The first train's step that one of the next train's waits for, and until when.
pub fn Turning.wait(self, timetable: Timetable, step: Step) -> (Step, Int)? {
  if step.event == @next.end.event {
    return (@first.start, @first.start.timing.expected + @min_turn)
  }

  if step.event != @next.start.event { return none }
  platform_free = earliest_behind(timetable, @first, @next).map(times => times.0)
  (@first.end, platform_free else @first.end.timing.expected)
}

// The other trains' stays that begin at the carriages' platform between the two trains.
pub fn Turning.intruders(self, stays: [Stay]) -> List<Stay> {
  stays.filter(stay => {
    stay.place == @first.place
      and stay.place == @next.place
      and @first.start.timing.expected < stay.start.timing.expected < @next.start.timing.expected
  })
}

// Whether the carriages stay at one platform throughout.
pub fn Turning.stands(self, stays: [Stay]) -> Bool {
  @first.place == @next.place and @intruders(stays).is_empty()
}

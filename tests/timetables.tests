// Which timetables are accepted.

import ../knockon { Railway }
import ../timetable { Section, Timetable, Track, Visit }
import ./support/builders { line, train, visit }
import ./support/forecasts { predict }

fn one_train(calls: Str) -> Timetable { line("ABC", :single, [train("x", calls)]) }

// Train x is on the section from A to B from 30 to 330, and at platform B1 until 360.
fn with_second_train(track: Track, calls: Str) -> Timetable {
  line("ABC", track, [train("x", "A1 0 30, B1 330 360"), train("y", calls)])
}

test "names have to be unique" {
  expect Railway.new(line("ABA", :single, [])) fails :duplicate_station("A")

  twice = train("x", "A1 0 30, B1 330 360")
  expect Railway.new(line("AB", :single, [twice, twice])) fails :duplicate_train("x")

  var doubled = line("AB", :single, [])
  doubled.sections.push(Section { from: "B", to: "A", track: :double, headway: 60 })
  expect Railway.new(doubled) fails :duplicate_section("B", "A")
}

test "a train has to run on what the railway has" {
  expect Railway.new(one_train("A1 0 30, Z1 330")) fails :unknown_station("Z")
  expect Railway.new(one_train("A1 0 30, B9 330")) fails :unknown_platform(Visit {
    station: "B",
    ..,
  })

  expect Railway.new(one_train("A1 0 30, C1 330")) fails :no_section(Visit { station: "C", .. })
  expect Railway.new(one_train("A1 0 30")) fails :too_few_calls("x")

  var dangling = line("AB", :single, [])
  dangling.sections[0].to = "Z"
  expect Railway.new(dangling) fails :unknown_station("Z")
}

test "a train has to be able to keep its times" {
  expect Railway.new(one_train("A1 0 29, B1 330")) fails :too_fast(Visit { station: "A", .. })
  expect Railway.new(one_train("A1 0 30, B1 29")) fails :too_fast(Visit { station: "B", .. })
}

test "opposing trains need a headway between them on single track only" {
  expect Railway.new(with_second_train(:single, "B2 390, A2 690")) succeeds
  expect Railway.new(with_second_train(:single, "B2 389, A2 690")) fails :conflict(_, _)
  expect Railway.new(with_second_train(:double, "B2 30, A2 330")) succeeds
}

test "a following train needs a headway at both ends of a section" {
  track = each(Track.all)
  expect Railway.new(with_second_train(track, "A2 90, B2 390")) succeeds
  expect Railway.new(with_second_train(track, "A2 89, B2 390")) fails :conflict(_, _)
  expect Railway.new(with_second_train(track, "A2 90, B2 389")) fails :conflict(_, _)
}

test "a platform holds one train, and the refusal names both" {
  expect Railway.new(with_second_train(:double, "C1 0, B1 390")) succeeds
  _ = Railway.new(with_second_train(:double, "C1 0, B1 389")) catch problem {
    expect problem == :conflict(visit("x", "B"), visit("y", "B"))
    expect "{problem}" == "y at B is timetabled too close to x at B"
    return
  }

  expect false
}

test "a train can turn back on single track without waiting a headway for itself" {
  expect Railway.new(one_train("A1 0 30, B1 330 360, A1 660 690")) succeeds
}

test "a railway with no trains has an empty forecast" {
  expect predict(line("", :single, [])).trains.is_empty()
}

// Which turnarounds a timetable may have.

import ../../knockon { Railway }
import ../../timetable { Timetable, Train, Turnaround }
import ../support/builders { forms, line, train }
import ../support/shuttle_line { shuttle }

fn verdict(timetable: Timetable) -> Text {
  _ = Railway.new(timetable) catch problem { return "{problem}" }
  "accepted"
}

fn verdict_with(turnarounds: List<Turnaround>) -> Text {
  verdict(Timetable { ..shuttle(), turnarounds })
}

test verdict_with {
  [forms("U", "Q")]                        => "U can't form Q: there's no train named Q"
  [forms("Q", "V")]                        => "Q can't form V: there's no train named Q"
  [forms("U", "V"), forms("U", "V")]       => "U can't form V: the first already forms V"
  [forms("V", "W"), forms("U", "W")]       => "U can't form W: the next is already formed by V"
  [forms("U", "W")]                        => "U can't form W: the next doesn't start where the first ends"
  [forms("U", "V", 271)]                   => "U can't form V: the next is due to leave before the minimum turn is over"
  [forms("U", "V", 270)]                   => "accepted"
  [forms("V", "W", 0), forms("U", "V", 0)] => "accepted"
}

test "a train can't be due at its platform before the one that forms it has finished" {
  expect verdict(shuttle("B2 360 600")) == "accepted"
  expect verdict(shuttle("B2 359 600"))
    == "U can't form V: the next is due at its platform before the first finishes"
  expect verdict(shuttle("B1 389 600")) == "V at B is timetabled too close to U at B"
}

test "no train can be due at a platform where carriages stand" {
  others: List<Train> = [train("Z", "C1 90 120, B1 420 450")]
  timetable = shuttle("B1 570 600", others)
  expect verdict(timetable) == "U can't form V: Z at B needs the platform where the carriages stand"
  expect verdict(Timetable { ..timetable, turnarounds: [] }) == "accepted"
  expect verdict(shuttle("B2 570 600", others)) == "accepted"
}

test "trains that take no time at all still can't form each other" {
  trains: List<Train> = [train("U", "A1 0, B1 0"), train("V", "B2 0, A2 0")]
  turnarounds: List<Turnaround> = [forms("U", "V", 0), forms("V", "U", 0)]
  expect verdict(Timetable { ..line("AB", :double, trains), turnarounds })
    == "V can't form U: the first gets its carriages from the next"
}

import ./body { Pair, hoofed, horned, plain }
import ./clerk
import ./motions { Turnout }
import ./rules { Role, Rule }

fn numbers(minutes: Minutes) -> List<Int> { minutes.listed().map(line => line.number()) }

fn span(from: Int, to: Int) -> List<Int> { List.filled_by(to + 1 - from, at => from + at) }

fn hold_all(edit minutes: Minutes, couples: [(Size, Size)]) {
  for (first, second) in couples { minutes.hold(Couple { first, second }) }
}

fn tie() -> Minutes {
  Minutes(Sitting(:majority, Turnout { horned: 2, others: 2 }, clerk.solution(:division)))
}

// Every meeting changes someone.
fn wagging(meetings: Size) -> Minutes {
  wag = [Rule(Role(has: [:tail], sheds: [:tail]), Role()), Rule(Role(grows: [:tail]), Role())]
  var minutes = Minutes(Sitting(:odd, Turnout { horned: 1, others: 1 }, wag))
  hold_all(edit minutes, List.filled(meetings, (0, 1)))
  minutes
}

test "only a meeting that changes someone gets a line, with the square's number for it" {
  var minutes = tie()
  hold_all(edit minutes, [(2, 3), (2, 0), (0, 2)])
  expect numbers(minutes) == [0, 2] and minutes.sitting.meetings == 3
  meeting = minutes.current().meeting else panic("it isn't the start")
  expect meeting.rule == 0 and meeting.arrived == Pair { first: hoofed, second: horned }
  expect meeting.parted == Pair { first: plain, second: plain }
}

test "later lines stay until any meeting is held, and the numbers go on from there" {
  var minutes = tie()
  hold_all(edit minutes, [(2, 3), (0, 2), (1, 0), (1, 3)])
  minutes.go_back_to(2)
  expect numbers(minutes) == [0, 2, 3, 4] and minutes.current().number() == 2
  expect minutes.sitting.crowd.bodies == [plain, horned, plain, hoofed]
  hold_all(edit minutes, [(0, 2)])
  expect numbers(minutes) == [0, 2]
  hold_all(edit minutes, [(1, 3)])
  expect numbers(minutes) == [0, 2, 4]
}

test "the start and the last 240 lines are kept" {
  expect numbers(wagging(240)) == span(0, 240)
  expect numbers(wagging(241)) == [0] + span(2, 241)
}

test "the oldest line that's kept has its whole chart, and lines that were left out stay out" {
  var minutes = wagging(600)
  minutes.go_back_to(361)
  expect minutes.sitting.record.map(entry => entry.meeting) == span(122, 361)
  hold_all(edit minutes, [(0, 1)])
  expect numbers(minutes) == [0, 361, 362]
  minutes.go_back_to(0)
  hold_all(edit minutes, [(0, 1)])
  expect numbers(minutes) == [0, 1]
}

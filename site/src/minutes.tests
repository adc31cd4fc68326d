import random
import ./body { Body, Pair, hoofed, horned, plain }
import ./clerk
import ./helpers { drawn_couple, foresee }
import ./motions { Motion, Turnout }
import ./sample_rules { lose_heart, tail_race, wag }
import ./slow_model { Model, drawn_rules }

fn numbers(minutes: Minutes) -> List<Int> { minutes.listed(:tangled).map(line => line.number()) }

fn span(from: Int, to: Int) -> List<Int> { List.filled_by(to + 1 - from, at => from + at) }

fn hold_all(edit minutes: Minutes, couples: [(Size, Size)]) {
  for (first, second) in couples { minutes.hold(Couple { first, second }, :tangled) }
}

fn tie() -> Minutes {
  Minutes(Sitting(:majority, Turnout { horned: 2, others: 2 }, clerk.solution(:division)))
}

fn wagging(meetings: Size) -> Minutes {
  var minutes = Minutes(Sitting(:odd, Turnout { horned: 1, others: 1 }, wag))
  hold_all(edit minutes, List.filled(meetings, (0, 1)))
  minutes
}

test "only a meeting that changes someone gets a line, with the square's number for it" {
  var minutes = tie()
  hold_all(edit minutes, [(2, 3), (2, 0), (0, 2)])
  expect numbers(minutes) == [0, 2] and minutes.sitting.meetings == 3
  meeting = minutes.current().meeting else panic("it isn't the start")
  expect meeting.rule == 0 and meeting.arrived == Pair { first: hoofed, second: horned }
  expect meeting.parted == Pair { first: plain, second: plain }
}

test "later lines stay until any meeting is held, and the numbers go on from there" {
  var minutes = tie()
  hold_all(edit minutes, [(2, 3), (0, 2), (1, 0), (1, 3)])
  minutes.go_back_to(2)
  expect numbers(minutes) == [0, 2, 3, 4] and minutes.current().number() == 2
  expect minutes.sitting.crowd.bodies == [plain, horned, plain, hoofed]
  hold_all(edit minutes, [(0, 2)])
  expect numbers(minutes) == [0, 2]
  hold_all(edit minutes, [(1, 3)])
  expect numbers(minutes) == [0, 2, 4]
}

test "the start and the last 240 lines are kept" {
  expect numbers(wagging(240)) == span(0, 240)
  expect numbers(wagging(241)) == [0] + span(2, 241)
}

test "the oldest line that's kept has its whole chart, and a meeting there brings back those before it" {
  var minutes = wagging(600)
  minutes.go_back_to(361)
  expect minutes.sitting.record.map(entry => entry.meeting) == span(122, 361)
  hold_all(edit minutes, [(0, 1)])
  expect numbers(minutes) == [0] + span(123, 362)
  minutes.go_back_to(0)
  hold_all(edit minutes, [(0, 1)])
  expect numbers(minutes) == [0, 1]
}

test "one more is in every line and in the whole chart, and the later lines are dropped" {
  var minutes = tie()
  hold_all(edit minutes, [(2, 3), (0, 2), (1, 0), (1, 3)])
  minutes.go_back_to(3)
  expect minutes.shift_turnout(:horned, :more) == :comes(2)
  expect numbers(minutes) == [0, 2, 3] and minutes.sitting.rule_uses == [1, 1, 1]
  expect minutes.sitting.record.map(entry => entry.census.count(horned)) == [3, 2, 1]
  minutes.go_back_to(2)
  expect minutes.sitting.crowd.bodies == [plain, horned, horned, plain, hoofed]
  expect minutes.sitting.rule_uses == [1, 0, 1]
}

test "one fewer takes the meetings that needed it off the counts, and later ones move up" {
  var minutes = tie()
  hold_all(edit minutes, [(2, 3), (0, 2), (0, 2)])
  _ = minutes.shift_turnout(:others, :fewer)
  expect minutes.sitting.crowd.bodies == [plain, horned, plain] and numbers(minutes) == [0, 1]
  expect minutes.sitting.meetings == 2 and minutes.sitting.rule_uses == [1, 0, 0]
  _ = minutes.shift_turnout(:others, :fewer)
  expect minutes.sitting.crowd.bodies == [horned, horned] and numbers(minutes) == [0]
  expect minutes.sitting.meetings == 0 and minutes.sitting.rule_uses == [0, 0, 0]
}

test "a long story keeps its last 240 lines through one more, each with its whole chart" {
  var minutes = wagging(600)
  _ = minutes.shift_turnout(:others, :more)
  expect numbers(minutes) == [0] + span(361, 600)
  minutes.go_back_to(361)
  expect minutes.sitting.record.map(entry => (entry.meeting, Int(entry.census.size)))
    == span(122, 361).map(meeting => (meeting, 3))
  _ = minutes.shift_turnout(:others, :fewer)
  expect numbers(minutes) == [0] + span(122, 361)
}

test "the marked line comes back if it was left out before the futures were known" {
  var minutes = Minutes(Sitting(:rumor, Turnout { horned: 1, others: 1 }, tail_race))
  foresight = foresee(minutes.sitting)
  for _ in 0..300 { minutes.hold(Couple { first: 1, second: 0 }, :pending) }
  expect minutes.listed(:pending).map(line => line.number()) == [0] + span(61, 300)
  expect minutes.listed(foresight).map(line => line.number()) == [0, 1] + span(61, 300)

  // The others that were held back are then let go.
  minutes.hold(Couple { first: 1, second: 0 }, foresight)
  expect minutes.lines.map(line => line.number()) == [0, 1] + span(62, 301)
}

test "the line that new counts mark is recalled, however long ago it was left out" {
  var minutes = Minutes(Sitting(:seconder, Turnout { horned: 1, others: 2 }, lose_heart))
  hold_all(edit minutes, [(1, 2), (2, 1), (1, 2), (0, 1)] + List.filled(296, (1, 2)))
  _ = minutes.shift_turnout(:horned, :more)
  foresight = foresee(minutes.sitting)
  for _ in 0..2 { minutes.recall_marked_line(foresight) }
  expect minutes.listed(foresight).map(line => line.number()) == [0, 4] + span(61, 300)
  expect minutes.standing(foresight) is :lost(line) and line.number() == 4
  minutes.go_back_to(4)
  expect minutes.sitting.crowd.bodies == [plain, horned, Body { tail: true }, plain]
  expect minutes.sitting.rule_uses == [0, 0, 1, 1, 2] and minutes.sitting.record.size == 5
}

// A slow model of the minutes. It keeps every couple that has met, and works out all else afresh.
type Diary { start: Sitting, couples: List<Couple> = [], held: Size = 0 }

// The sitting at the start, and after each meeting.
fn Diary.sittings(self) -> List<Sitting> {
  var sitting = @start, all: List<Sitting> = [@start]
  for couple in @couples {
    sitting.meet(couple)
    all.push(sitting)
  }

  all
}

fn changes(sittings: [Sitting]) -> List<Int> {
  span(1, sittings.size - 1)
    .filter(at => sittings[at].crowd.bodies != sittings[at - 1].crowd.bodies)
}

// Returns whether the answer was ever lost, and whether any line was ever left out.
fn compare_with_diary(start: Sitting, seed: Int) -> (Bool, Bool) {
  in_reach = Model(start.rules, start.crowd.bodies).in_reach(start.answer())
  var rng = random.new(seed), minutes = Minutes(start), diary = Diary { start }
  var was_lost = false, was_long = false
  (known, known_from) = (foresee(start), rng.below(6))
  for turn in 0..10 {
    foresight = if turn >= known_from { known } else { Foresight.pending }
    if rng.below(3) == 0 {
      listed = minutes.listed(foresight)
      diary.held = listed[rng.below(listed.size)].number()
      minutes.go_back_to(diary.held)
    } else {
      diary.couples.truncate(diary.held)
      for _ in 0..[1, 1, 2, 150][rng.below(4)] {
        couple = drawn_couple(edit rng, start.turnout)
        diary.couples.push(couple)
        minutes.hold(couple, foresight)
      }

      diary.held = diary.couples.size
    }

    sittings = diary.sittings()
    is_open = sittings.map(it => in_reach.get(it.crowd.bodies) == true)
    changed = changes(sittings)
    marked = changed.filter(at => turn >= known_from and is_open[at - 1] and not is_open[at])
    recent = changed[max(0, changed.size - 240)..]
    listed = minutes.listed(foresight)
    expect minutes.sitting == sittings[diary.held]
    expect listed.map(line => line.number())
      == [0] + marked.filter(at => not recent.has(at)) + recent
    expect listed.all(line => line.sitting == sittings[line.number()])
    expect listed.all(line => line.ordinal() == changed.count(at => at <= line.number()))
    expect listed.filter(line => line.is_marked(foresight)).map(line => line.number()) == marked
    expect match minutes.standing(foresight) {
      :pending => turn < known_from
      :in_reach => is_open[diary.held]
      :lost(line) => marked == [line.number()] and line.number() <= diary.held
      :hopeless => not is_open.has(true)
      :tangled => false
    }

    was_lost = was_lost or not marked.is_empty()
    was_long = was_long or changed.size > 240
  }

  (was_lost, was_long)
}

test "the minutes agree with a diary of every meeting, through goings back and a late survey" {
  set_time_limit(3m)
  var stories = Set<(Bool, Bool)>()
  for seed in 0..150 {
    start = if seed % 10 == 0 {
      Sitting(:rumor, Turnout { horned: 1, others: 1 }, tail_race)
    } else {
      motion = [Motion.majority, :seconder][seed % 2]
      Sitting(motion, Turnout { horned: 2, others: 2 }, drawn_rules(seed))
    }

    stories.add(compare_with_diary(start, seed))
  }

  expect stories.size == 4
}

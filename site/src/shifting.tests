// More and Fewer, compared with a slow model that's written from the rules in README.md.
import random
import ./body { Body, Pair, horned }
import ./census { Census }
import ./clerk
import ./crowd { Couple }
import ./helpers { lose_heart }
import ./judge { survey }
import ./minutes { Line, Minutes }
import ./motions { Kind, Motion, Shift, Turnout }
import ./reach { Foresight }
import ./rules { Rule, first_match, outcome }
import ./sitting { Sitting }
import ./slow_model { Model, drawn_rules }

// The crowd just after a meeting, with nothing about who stands where.
data Moment { number: Int, bodies: List<Body>, uses: List<Int>, is_line: Bool }

// The bodies that were brought to each meeting, and all that follows from them.
data Tale { pairs: List<Pair>, moments: List<Moment> }

fn without(bodies: [Body], body: Body) -> List<Body>? {
  at = try bodies.find(body)
  bodies[..at] + bodies[at + 1..]
}

fn tell(rules: [Rule], came: [Body], pairs: [Pair]) -> Tale {
  var now = Moment { number: 0, bodies: came, uses: List.filled(rules.size, 0), is_line: true }
  var tale = Tale { pairs: [], moments: [now] }, has_struck_a_line = false
  for pair in pairs {
    parted = outcome(rules, pair)
    now.is_line = parted != pair
    if without(now.bodies, pair.first) is some(others)
        and without(others, pair.second) is some(rest) {
      now.bodies = rest + [parted.first, parted.second]
    } else if now.is_line or has_struck_a_line {
      has_struck_a_line = true
      continue
    }

    now.number += 1
    if first_match(rules, pair) is some(at) { now.uses[at] += 1 }
    tale.pairs.push(pair)
    tale.moments.push(now)
  }

  tale
}

fn Moment.is_shown_by(self, sitting: Sitting) -> Bool {
  sitting.meetings == @number
    and sitting.rule_uses == @uses
    and sitting.crowd.census() == Census.of(@bodies)
}

fn foresee(sitting: Sitting) -> Foresight {
  found = survey(sitting.rules, Census.of(sitting.crowd.at_start), sitting.answer(), 10_000)
  :found(found?.reach else panic("it's small"))
}

// Returns whether a line that isn't among the last 240 is marked.
fn expect_to_match(minutes: Minutes, foresight: Foresight, tale: Tale) -> Bool {
  (sitting, listed) = (minutes.sitting, minutes.listed(foresight))
  expect tale.moments[tale.pairs.size].is_shown_by(sitting) and not minutes.has_later_lines()

  // The model has only the crowds that the starting one can come to.
  model = Model(sitting.rules, sitting.crowd.at_start).in_reach(sitting.answer())
  in_reach = Map.of(model.keys(), lineup => (Census.of(lineup), model.get(lineup) == true))
  expect listed.all(line => model.has(line.sitting.crowd.bodies))
  is_open = tale.moments.map(moment => in_reach.get(Census.of(moment.bodies)) == true)

  lines = tale.moments[1..].filter(moment => moment.is_line).map(moment => moment.number)
  marked = lines.filter(number => is_open[number - 1] and not is_open[number])
  recent = lines[max(0, lines.size - 240)..]
  recalled = marked.filter(number => not recent.has(number))
  expect listed.map(line => line.number()) == [0] + recalled + recent
  expect listed.filter(line => line.is_marked(foresight)).map(line => line.number()) == marked
  expect listed.all(line => tale.moments[line.number()].is_shown_by(line.sitting))
  expect sitting.record.all(entry => entry.census == Census.of(tale.moments[entry.meeting].bodies))
  expect (minutes.standing(foresight) is :lost(_)) == not marked.is_empty()
  not recalled.is_empty()
}

// Whether the two have the same lines, with the same creatures but for one that has just this body.
fn differ_by_one(smaller: [Line], larger: [Line], came: Body) -> Bool {
  for at in 0..larger[0].sitting.crowd.bodies.size {
    is_the_one = larger.all(line => {
      bodies = line.sitting.crowd.bodies
      other = smaller.first_where(it => it.number() == line.number())
      bodies[at] == came
        and (other is none or other?.sitting.crowd.bodies == bodies[..at] + bodies[at + 1..])
    })

    if is_the_one { return true }
  }

  false
}

// Whether one that came with this body never changes, and no line needs all who have it.
fn has_bystander(lines: [Line], came: Body) -> Bool {
  differ_by_one([], lines, came) and lines.all(line => {
    meeting = line.meeting else return true
    meeting.before.count(came)
      > Int(meeting.arrived.first == came) + Int(meeting.arrived.second == came)
  })
}

type Event = more | spared_one | stood_in | struck_out | recalled

fn wander(start: Sitting, seed: Int, edit seen: Set<Event>) {
  (motion, rules) = (start.motion, start.rules)
  var rng = random.new(seed), minutes = Minutes(start), foresight = foresee(start)
  var pairs = List<Pair>()
  for _ in 0..6 {
    for _ in 0..[0, 1, 2, 5, 5, 300][rng.below(6)] {
      two = rng.sample(List.filled_by(minutes.sitting.crowd.bodies.size, at => Size(at)), 2)
      pairs.push(minutes.sitting.crowd.pair(two[0], two[1]))
      minutes.hold(Couple { first: two[0], second: two[1] }, foresight)
    }

    before = minutes.listed(foresight)
    if rng.below(4) == 0 { minutes.go_back_to(before[rng.below(before.size)].number()) }
    pairs.truncate(minutes.sitting.meetings)

    was = copy minutes.sitting
    kind = Kind.all[rng.below(2)]
    shift = if was.turnout.size() == 4 { Shift.fewer } else { Shift.all[rng.below(2)] }
    turnout = was.turnout.shifted(kind, shift) else {
      minutes = Minutes(Sitting(motion, was.turnout, rules))
      pairs.clear()
      continue
    }

    _ = minutes.shift_turnout(kind, shift)
    foresight = foresee(minutes.sitting)
    minutes.recall_marked_line(foresight)
    expect minutes.sitting.turnout == turnout
    tale = tell(rules, motion.bodies(turnout), pairs)
    if expect_to_match(minutes, foresight, tale) { seen.add(:recalled) }

    // The ticket's own words, which need no model.
    (came, after) =
      (if kind == :horned { horned } else { motion.others }, minutes.listed(foresight))
    is_kept =
      minutes.sitting.meetings == was.meetings and minutes.sitting.rule_uses == was.rule_uses
    so_far = before.filter(line => line.number() <= was.meetings)
    if shift == :more {
      expect is_kept and differ_by_one(so_far, after, came)
      seen.add(:more)
    } else if was.meetings <= 240 and has_bystander(so_far, came) {
      expect is_kept and after.size == so_far.size and differ_by_one(after, so_far, came)
      seen.add(:spared_one)
    } else {
      seen.add(if is_kept { :stood_in } else { :struck_out })
    }

    pairs = tale.pairs
  }
}

test "More and Fewer agree with a slow model, through meetings and goings back" {
  set_time_limit(3m)
  var seen = Set<Event>()
  for seed in 0..120 {
    motion = [Motion.majority, :seconder][seed % 2]
    rules = match seed % 6 {
      0 => clerk.solution(:division)
      1 => lose_heart
      else => drawn_rules(seed)
    }

    wander(Sitting(motion, Turnout { horned: 1, others: 2 }, rules), seed, edit seen)
  }

  expect seen.size == Event.all.size
}

// More and Fewer, compared with a slow model that's written from the rules in README.md.
import random
import ./body { Body, Pair, horned }
import ./census { Census }
import ./clerk
import ./crowd { Couple }
import ./futures { eventful_pairs }
import ./helpers { drawn_couple, foresee }
import ./line { Line }
import ./minutes { Minutes }
import ./motions { Kind, Motion, Shift, Turnout }
import ./reach { Foresight }
import ./rules { Rule, first_match, outcome }
import ./sample_rules { lose_heart }
import ./sitting { Sitting }
import ./slow_model { Model, drawn_rules }

// The crowd just after a meeting, with nothing about who stands where.
data Moment { number: Int, bodies: List<Body>, uses: List<Int>, is_line: Bool }

// The bodies that were brought to each meeting, and all that follows from them.
data Tale { pairs: List<Pair>, moments: List<Moment> }

fn without(bodies: [Body], body: Body) -> List<Body>? {
  at = try bodies.find(body)
  bodies[..at] + bodies[at + 1..]
}

fn after_meeting(rules: [Rule], bodies: [Body], pair: Pair) -> List<Body>? {
  parted = outcome(rules, pair)
  rest = try without(try without(bodies, pair.first), pair.second)
  (rest + [parted.first, parted.second]).sorted_by(body => body.number())
}

// A choice of lines. Its digits have a 1 for each that's kept and a 0 for each that's struck out.
// The better of two keeps more, or else has the earlier 1.
data Choice { kept: Int, digits: Text }

Choice is Ordered

// Carries the best choice so far for each crowd that some choice leads to.
fn best_choice(rules: [Rule], came: [Body], lines: [Pair]) -> Choice {
  var best = Map<List<Body>, Choice>()
  best[came] = Choice { kept: 0, digits: "" }
  for pair in lines {
    var next = Map<List<Body>, Choice>()
    for bodies, choice in best {
      struck = Choice { ..choice, digits: choice.digits + "0" }
      if next.get_or_insert(bodies, struck) < struck { next[bodies] = struck }
      after = after_meeting(rules, bodies, pair) else continue
      kept = Choice { kept: choice.kept + 1, digits: choice.digits + "1" }
      if next.get_or_insert(after, kept) < kept { next[after] = kept }
    }

    best = next
  }

  best.values().max() else panic("striking out every line is a choice")
}

fn tale_of(rules: [Rule], came: [Body], pairs: [Pair]) -> Tale {
  digits = best_choice(rules, came, pairs.filter(pair => outcome(rules, pair) != pair)).digits
  var now = Moment { number: 0, bodies: came, uses: List.filled(rules.size, 0), is_line: true }
  var tale = Tale { pairs: [], moments: [now] }, lines = 0
  for pair in pairs {
    now.is_line = outcome(rules, pair) != pair
    if now.is_line { lines += 1 }
    if now.is_line and digits[lines - 1] == '0' { continue }
    now.bodies = after_meeting(rules, now.bodies, pair) else continue
    now.number += 1
    if first_match(rules, pair) is some(at) { now.uses[at] += 1 }
    tale.pairs.push(pair)
    tale.moments.push(now)
  }

  tale
}

fn Moment.is_shown_by(self, sitting: Sitting) -> Bool {
  sitting.meetings == @number
    and sitting.rule_uses == @uses
    and sitting.crowd.census() == Census.of(@bodies)
}

// Returns whether a line that isn't among the last 240 is marked.
fn expect_to_match(minutes: Minutes, foresight: Foresight, tale: Tale) -> Bool {
  (sitting, listed) = (minutes.sitting, minutes.listed(foresight))
  expect tale.moments[tale.pairs.size].is_shown_by(sitting) and not minutes.has_later_lines()

  // The model has only the crowds that the starting one can come to.
  model = Model(sitting.rules, sitting.crowd.at_start).in_reach(sitting.answer())
  in_reach = Map.of(model.keys(), lineup => (Census.of(lineup), model.get(lineup) == true))
  expect listed.all(line => model.has(line.sitting.crowd.bodies))
  is_open = tale.moments.map(moment => in_reach.get(Census.of(moment.bodies)) == true)

  lines = tale.moments[1..].filter(moment => moment.is_line).map(moment => moment.number)
  marked = lines.filter(number => is_open[number - 1] and not is_open[number])
  recent = lines[max(0, lines.size - 240)..]
  recalled = marked.filter(number => not recent.has(number))
  expect listed.map(line => line.number()) == [0] + recalled + recent
  expect listed.filter(line => line.is_marked(foresight)).map(line => line.number()) == marked
  expect listed.all(line => tale.moments[line.number()].is_shown_by(line.sitting))
  expect sitting.record.all(entry => entry.census == Census.of(tale.moments[entry.meeting].bodies))
  expect (minutes.standing(foresight) is :lost(_)) == not marked.is_empty()
  not recalled.is_empty()
}

// The creatures that have this body in every one of the lines.
fn unchanged(lines: [Line], came: Body) -> List<Size> {
  everyone = List.filled_by(lines[0].sitting.crowd.bodies.size, creature => Size(creature))
  everyone.filter(creature => lines.all(line => line.sitting.crowd.bodies[creature] == came))
}

// Whether the two have the same lines, with the same creatures but for one that has just this body.
fn differ_by_one(smaller: [Line], larger: [Line], came: Body) -> Bool {
  unchanged(larger, came).any(extra => larger.all(line => {
    bodies = line.sitting.crowd.bodies
    other = smaller.first_where(it => it.ordinal() == line.ordinal()) else return true
    other.sitting.crowd.bodies == bodies[..extra] + bodies[extra + 1..]
  }))
}

// Whether one that came with this body never changes, and no line needs all who have it.
fn has_bystander(lines: [Line], came: Body) -> Bool {
  not unchanged(lines, came).is_empty() and lines.all(line => {
    meeting = line.meeting else return true
    meeting.before.count(came)
      > Int(meeting.arrived.first == came) + Int(meeting.arrived.second == came)
  })
}

// Whether no meeting at all needs everyone who has this body, even one that changed nobody.
fn can_spare_one(tale: Tale, body: Body) -> Bool {
  for at, pair in tale.pairs {
    needed = Int(pair.first == body) + Int(pair.second == body)
    if tale.moments[at].bodies.count(it => it == body) <= needed { return false }
  }

  true
}

data Press { kind: Kind, shift: Shift }

// The minutes as the square would keep them, and the bodies of each meeting for the model.
data Visit { minutes: Minutes, foresight: Foresight, pairs: List<Pair> = [] }

fn Visit.new(start: Sitting) -> Visit {
  Visit { minutes: Minutes(start), foresight: foresee(start) }
}

fn Visit.listed(self) -> List<Line> { @minutes.listed(@foresight) }

fn Visit.hold(edit self, couple: Couple) {
  @pairs.push(@minutes.sitting.crowd.pair(couple.first, couple.second))
  @minutes.hold(couple, @foresight)
}

fn Visit.go_back_to(edit self, number: Int) {
  @minutes.go_back_to(number)
  @pairs.truncate(number)
}

fn Visit.press(edit self, press: Press) {
  _ = @minutes.shift_turnout(press.kind, press.shift)
  @foresight = foresee(@minutes.sitting)
  @minutes.recall_marked_line(@foresight)
}

// Holds some meetings, which are now and then too many to list, and sometimes goes back to a line.
fn Visit.wander(edit self, edit rng: random.Rng) {
  for _ in 0..[0, 1, 2, 5, 5, 300][rng.below(6)] {
    @hold(drawn_couple(edit rng, @minutes.sitting.turnout))
  }

  if rng.below(4) != 0 { return }
  listed = @listed()
  @go_back_to(listed[rng.below(listed.size)].number())
}

// The model is too slow for more than four creatures.
fn drawn_press(edit rng: random.Rng, turnout: Turnout) -> Press {
  kind = Kind.all[rng.below(2)]
  Press { kind, shift: if turnout.size() == 4 { :fewer } else { Shift.all[rng.below(2)] } }
}

// What a press can come to. The drawn visits have to show each of these.
type Event = more | spared_one | stood_in | struck_out | recalled

// A newcomer changes nobody else and no count. Nor does the going of a bystander, but for meetings
// that changed nobody and needed it.
fn expect_others_unchanged(before: Visit, after: Visit, press: Press) -> Event {
  (was, now) = (before.minutes.sitting, after.minutes.sitting)
  came = if press.kind == :horned { horned } else { was.motion.others }
  keeps_counts = now.meetings == was.meetings and now.rule_uses == was.rule_uses
  so_far = before.listed().filter(line => line.number() <= was.meetings)
  listed = after.listed()
  if press.shift == :more {
    expect keeps_counts and differ_by_one(so_far, listed, came)
    return :more
  }

  // Only a story that's listed in full shows who has never changed.
  if was.meetings <= 240 and has_bystander(so_far, came) {
    expect listed.size == so_far.size and differ_by_one(listed, so_far, came)
    expect keeps_counts == can_spare_one(tale_of(was.rules, was.crowd.at_start, before.pairs), came)
    return :spared_one
  }

  if keeps_counts { :stood_in } else { :struck_out }
}

fn check_visit(start: Sitting, seed: Int, edit seen: Set<Event>) {
  (motion, rules) = (start.motion, start.rules)
  var rng = random.new(seed), visit = Visit(start)
  for _ in 0..6 {
    visit.wander(edit rng)
    before = copy visit
    was = before.minutes.sitting.turnout
    press = drawn_press(edit rng, was)

    // Where the button would be disabled, the crowd starts over instead.
    turnout = was.shifted(press.kind, press.shift) else {
      visit = Visit(Sitting(motion, was, rules))
      continue
    }

    visit.press(press)
    tale = tale_of(rules, motion.bodies(turnout), before.pairs)
    expect visit.minutes.sitting.turnout == turnout
    if expect_to_match(visit.minutes, visit.foresight, tale) { seen.add(:recalled) }
    seen.add(expect_others_unchanged(before, visit, press))
    visit.pairs = tale.pairs
  }
}

test "More and Fewer agree with a slow model, through meetings and goings back" {
  set_time_limit(3m)
  var seen = Set<Event>()
  for seed in 0..120 {
    motion = [Motion.majority, :seconder][seed % 2]
    rules = match seed % 6 {
      0 => clerk.solution(:division)
      1 => lose_heart
      else => drawn_rules(seed)
    }

    check_visit(Sitting(motion, Turnout { horned: 1, others: 2 }, rules), seed, edit seen)
  }

  expect seen.size == Event.all.size
}

// The lines that are kept by the best choice that the crowd can hold, of all 2^n of them.
fn best_of_all(rules: [Rule], came: [Body], lines: [Pair]) -> List<Pair> {
  var best = List<Pair>()

  // The first line has the highest bit, so of two that keep as many, the better comes first.
  for choice in reverse 0..1 << lines.size {
    var bodies: List<Body>? = came, kept = List<Pair>()
    for at, pair in lines {
      if (choice >> (lines.size - 1 - at)) % 2 == 0 { continue }
      bodies = after_meeting(rules, bodies else break, pair)
      kept.push(pair)
    }

    if bodies is not none and kept.size > best.size { best = kept }
  }

  best
}

fn lines_of(minutes: Minutes) -> List<Pair> {
  minutes.listed(:tangled).filter_map(line => line.meeting?.arrived)
}

test "no other choice of lines keeps more than Fewer does, or as many and an earlier one" {
  set_time_limit(3m)
  var shortened = 0
  for seed in 0..360 {
    var rng = random.new(seed)
    motion = Motion.all[seed % 12]
    rules = if seed % 5 == 0 { drawn_rules(seed) } else { clerk.solution(motion) }
    turnout = Turnout { horned: 1 + rng.below(4), others: 2 + rng.below(7) }
    var minutes = Minutes(Sitting(motion, turnout, rules))
    for _ in 0..40 {
      couple = drawn_couple(edit rng, turnout)
      if minutes.current().ordinal() == 9 { break }
      minutes.hold(couple, :tangled)
    }

    before = lines_of(minutes)
    _ = minutes.shift_turnout(Kind.all[rng.below(2)], :fewer)
    expect lines_of(minutes) == best_of_all(rules, minutes.sitting.crowd.at_start, before)
    if lines_of(minutes).size < before.size { shortened += 1 }
  }

  expect shortened > 100
}

// Holds only meetings that change someone, until there are 240 or there can be no more.
fn busy_sitting(start: Sitting, seed: Int) -> Minutes {
  var rng = random.new(seed), minutes = Minutes(start)
  while minutes.sitting.meetings < 240 {
    crowd = copy minutes.sitting.crowd
    pairs = eventful_pairs(crowd.census(), start.rules)
    if pairs.is_empty() { break }
    minutes.hold(crowd.cast(start.rules, [pairs[rng.below(pairs.size)]])[0], :tangled)
  }

  minutes
}

test "Fewer makes the best choice of as many as 240 lines, in crowds of 12" {
  set_time_limit(3m)
  var longest = 0
  for seed in 0..48 {
    motion = Motion.all[seed % 12]
    rules = if seed < 36 { clerk.solution(motion) } else { drawn_rules(seed) }
    turnout = Turnout { horned: 5 + seed % 5, others: 7 - seed % 5 }
    var minutes = busy_sitting(Sitting(motion, turnout, rules), seed)
    before = lines_of(minutes)
    _ = minutes.shift_turnout(Kind.all[seed / 12 % 2], :fewer)
    expect lines_of(minutes) == tale_of(rules, minutes.sitting.crowd.at_start, before).pairs
    longest = max(longest, before.size)
  }

  expect longest == 240
}

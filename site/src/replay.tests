// Follows a verdict from the judge, through the casting and the plaza, into a sitting.
import random
import ./body { Pair }
import ./census { Census }
import ./crowd { Couple }
import ./judge { Ending, endings_ahead, judge }
import ./motions { Motion, Turnout }
import ./plaza { Plaza }
import ./rules { Role, Rule }
import ./sample_rules { spread }
import ./sitting { Sitting }
import ./slow_model { Model, drawn_rules }

// Crowds with more censuses than this have no verdict here, and so no route to follow.
const limit = 300

// The model follows every lineup, which is too many for a larger crowd.
const largest_modeled = 5

// What a player can do to the square's time, short of introducing someone.
type Control = watch | pause_or_play | step | skip

fn parts_of(creature: Size, couples: [Couple]) -> List<Couple> {
  couples.filter(it => it.first == creature or it.second == creature)
}

// The meetings that a plaza holds until it has had time for an agenda, under a fidgeting player.
fn staged(take plaza: Plaza, agenda: [Couple], seed: Int) -> List<Couple> {
  var rng = random.new(seed), held = List<Couple>(), is_mingling = true
  for _ in 0..2000 {
    if plaza.everyone().all(it => parts_of(it, held).size >= parts_of(it, agenda).size) {
      return held
    }

    match Control.all[rng.below(Control.all.size)] {
      :watch => for _ in 0..rng.below(60) {
        held.append(plaza.advance(0.04, is_mingling).map(it => it.couple()))
      }
      :pause_or_play => {
        is_mingling = not is_mingling
        if not is_mingling { plaza.postpone() }
      }
      :step => {
        if is_mingling { plaza.postpone() }
        is_mingling = false
        plaza.request_next()
      }
      :skip => held.append(plaza.skip(1 + rng.below(2)).map(it => it.couple()))
    }
  }

  panic("the plaza never got through its agenda")
}

// Returns the ending that was replayed and the length of its route, or none if there's no failure.
fn replay(motion: Motion, turnout: Turnout, rules: [Rule], seed: Int) -> (Ending, Size)? {
  var sitting = Sitting(motion, turnout, rules)
  :flawed(ending, route) =
    judge(rules, sitting.crowd.census(), sitting.answer(), limit) else return none
  agenda = sitting.crowd.cast(rules, route)

  var rehearsal = copy sitting.crowd
  expect agenda.size == route.size
  for at, couple in agenda {
    expect rehearsal.pair(couple.first, couple.second) == route[at]
    rehearsal.meet(rules, couple.first, couple.second)
  }

  // Couples walk at the same time, so only each creature's own meetings have to keep their order.
  held = staged(Plaza(turnout.size(), agenda, seed), agenda, seed)
  for creature in 0..turnout.size() {
    planned = parts_of(creature, agenda)
    expect parts_of(creature, held)[..planned.size] == planned
  }

  for couple in held { sitting.meet(couple) }
  census = sitting.crowd.census()
  expect endings_ahead(rules, census, limit)?.get(census) == ending
  if turnout.size() <= largest_modeled {
    expect Model(rules, sitting.crowd.bodies).ending() == ending
  }

  (ending, route.size)
}

test "a failure's replay ends as its verdict says" (motion: Motion, crowd: u8, seed: u32) {
  set_time_limit(2m)
  turnouts = motion.turnouts()
  _ = replay(motion, turnouts[Int(crowd) % turnouts.size], drawn_rules(seed), seed)
}

test "every kind of ending is replayed over several meetings, in small crowds and in large" {
  set_time_limit(2m)
  turnout = each(Turnout { horned: 2, others: 3 }, Turnout { horned: 5, others: 7 })
  var longest = Map<Ending, Size>()
  for seed in 0..1000 {
    // The right answer is nay to the first of these, and aye to the second.
    for motion in [Motion.majority, :seconder] {
      (ending, meetings) = replay(motion, turnout, drawn_rules(seed), seed) else continue
      longest[ending] = max(meetings, longest.get(ending) else 0)
    }
  }

  expect longest.size == 4 and longest.all((_, meetings) => meetings >= 3)
}

test "a crowd that's judged to end right does so, even if one creature must have several turns" {
  set_time_limit(2m)

  // The horned one hands out tails, and takes wing once it has collected three in a row. Any two of
  // the others who meet lose theirs.
  gives_tail = Role(has: [:tail], sheds: [:tail])
  rules = [
    spread,
    Rule(Role(has: [:horn, :hoof], grows: [:wing]), gives_tail),
    Rule(Role(has: [:horn, :tail], grows: [:hoof]), gives_tail),
    Rule(Role(has: [:horn], grows: [:tail]), gives_tail),
    Rule(Role(has: [:horn], sheds: [:hoof, :tail]), Role(grows: [:tail])),
    Rule(Role(sheds: [:tail]), Role(sheds: [:tail])),
  ]
  var sitting = Sitting(:rumor, Turnout { horned: 1, others: 4 }, rules), plaza = Plaza(5, [], 1)
  expect judge(rules, sitting.crowd.census(), :aye, limit) == :sound
  while sitting.meetings < 30_000 and sitting.crowd.bodies.any(body => not body.wing) {
    for met in plaza.advance(0.04, true) { sitting.meet(met.couple()) }
  }

  expect sitting.crowd.census().winged() == 5
}

type CrowdSize = Int where 2 <= it <= 24

// plaza.tests checks that a skip's meetings are fair.
test "who meets whom is the same as in a skip, however the crowd walks and waits" (
  size: CrowdSize,
  seed: u32,
) {
  set_time_limit(2m)
  var skipping = Plaza(size, [], seed)
  drawn = skipping.skip(30).map(it => it.couple())
  held = staged(Plaza(size, [], seed), drawn, seed)
  for creature in 0..size {
    planned = parts_of(creature, drawn)
    expect parts_of(creature, held)[..planned.size] == planned
  }
}

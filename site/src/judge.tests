import ./body { Body, Limb, hoofed, horned, plain }
import ./rules { Clause, Role }
import ./sample_rules { both, spread, tell, wag }
import ./slow_model { Model, drawn_rules }

const limit = 10_000
const hush = Rule(Role(has: [:hoof]), Role(sheds: [:wing]))

fn verdict(rules: [Rule], bodies: [Body], answer: Vote) -> Verdict {
  judge(rules, Census.of(bodies), answer, limit)
}

fn ending_of(rules: [Rule], bodies: [Body]) -> Ending? {
  endings_ahead(rules, Census.of(bodies), limit)?.get(Census.of(bodies))
}

test "a crowd that always ends on the right answer is sound" {
  expect verdict([both], [horned, plain, plain], :aye) == :sound
  expect verdict([both], [plain, plain], :nay) == :sound
}

test "agreeing isn't enough if the answer is wrong" {
  expect verdict([both], [horned, plain], :nay) is :flawed(:agreed(:aye), [_])
  expect verdict([], [horned, plain], :aye) is :flawed(:agreed(:nay), [])
}

test "a crowd stalls if one of them is never told" {
  expect verdict([tell], [horned, plain, plain], :aye) is :flawed(:stalled, [_, _])
}

test "a crowd that is only unanimous for a while is restless" {
  expect verdict([both, hush], [horned, hoofed, plain], :aye) is :flawed(:restless, _)
}

test "a wing that's handed round for ever isn't a stall" {
  pass = Rule(Role(has: [:wing], sheds: [:wing]), Role(lacks: [:wing], grows: [:wing]))
  expect ending_of([pass], [Body { wing: true }, plain]) == :restless
}

test "other limbs may go on changing once the vote has settled" {
  expect verdict(wag, [plain, plain, plain], :nay) == :sound
}

test "one unlucky meeting is enough to fail, though most runs end well" {
  // The news is lost only if the one horned creature meets the hoofed one before anyone else.
  silence = Rule(Role(has: [:horn], sheds: [:horn]), Role(has: [:hoof]))
  crowd = List.filled(10, plain) + [horned, hoofed]
  expect verdict([silence, both, spread], crowd, :aye)
    == :flawed(:agreed(:nay), [Pair { first: horned, second: hoofed }])
}

test "a crowd with too many futures gets no verdict" {
  crowd = Census.of([horned, plain, plain])
  expect judge([both], crowd, :aye, 2) == :tangled
  expect endings_ahead([both], crowd, 2) is none
}

// Rules drawn whole ask for so much that they hardly ever match, so these have few clauses.
type Sketch { rule: Int where 0 <= it < 3, is_first: Bool, limb: Limb, clause: Clause }

fn rules_from(sketches: [Sketch]) -> List<Rule> {
  var rules = List.filled(3, Rule {})
  for sketch in sketches {
    edit rule = rules[sketch.rule]
    edit role = if sketch.is_first { rule.first } else { rule.second }
    role.set(sketch.limb, sketch.clause)
  }

  rules.filter(rule => rule != Rule {})
}

// The bodies after these meetings, each between the first two creatures that have those bodies.
fn acted_out(rules: [Rule], start: [Body], route: [Pair]) -> List<Body> {
  var bodies: List<Body> = start
  for pair in route {
    for body in [pair.first, pair.second] {
      _ = bodies.remove(bodies.find(body) else panic("nobody is left to play this part"))
    }

    parted = outcome(rules, pair)
    bodies.extend([parted.first, parted.second])
  }

  bodies
}

fn checked_verdict(rules: [Rule], bodies: [Body], answer: Vote) -> Verdict {
  model = Model(rules, bodies)
  found = judge(rules, Census.of(bodies), answer, model.census_count())
  expect (found == :sound) == model.always_settles(answer)
  expect ending_of(rules, bodies) == model.ending()

  // The judge gives up exactly when there are more censuses than its limit.
  expect found != :tangled
  expect judge(rules, Census.of(bodies), answer, model.census_count() - 1) == :tangled

  if found is :flawed(ending, route) {
    expect ending != :agreed(answer)
    from_start = endings_ahead(rules, Census.of(bodies), limit)

    // The crowd comes to that ending at the route's last meeting, and to none before it.
    for done in 0..=route.size {
      so_far = acted_out(rules, bodies, route[..done])
      expected: Ending? = if done == route.size { ending } else { none }
      expect Model(rules, so_far).ending() == expected
      expect ending_of(rules, so_far) == expected
      expect from_start?.get(Census.of(so_far)) == expected
    }
  }

  found
}

test "the judge agrees with the slow model" (
  sketches: [Sketch; 7],
  bodies: [Body; 3],
  answer: Vote,
) {
  set_time_limit(2m)
  _ = checked_verdict(rules_from(sketches), bodies, answer)
}

test "the judge and the slow model agree on drawn rules that come to every kind of ending" {
  set_time_limit(2m)
  crowds: List<List<Body>> = [
    [horned, hoofed],
    [horned, plain, plain],
    [horned, horned, hoofed, hoofed],
  ]
  bodies = each(crowds)
  var tally = Map<Ending, Int>()
  for seed in 0..200 {
    for answer in Vote.all {
      if checked_verdict(drawn_rules(seed), bodies, answer) is :flawed(ending, _) {
        tally.get_or_insert(ending, 0) += 1
      }
    }
  }

  expect tally.size == 4 and tally.all((_, count) => count >= 10)
}

import ./body { Body, Limb, hoofed, horned, plain }
import ./crowd { Crowd }
import ./rules { Clause, Role }

const limit = 10_000
const tell_other = Rule(Role(has: [:horn]), Role(grows: [:wing]))
const tell_both = Rule(Role(has: [:horn], grows: [:wing]), Role(grows: [:wing]))
const hush = Rule(Role(has: [:hoof]), Role(sheds: [:wing]))

fn verdict(rules: [Rule], bodies: [Body], answer: Vote) -> Verdict {
  judge(rules, Census.of(bodies), answer, limit)
}

test "a crowd that always ends on the right answer is sound" {
  expect verdict([tell_both], [horned, plain, plain], :aye) == :sound
  expect verdict([tell_both], [plain, plain], :nay) == :sound
}

test "agreeing isn't enough if the answer is wrong" {
  expect verdict([tell_both], [horned, plain], :nay) is :flawed(:agreed(:aye), [_])
  expect verdict([], [horned, plain], :aye) is :flawed(:agreed(:nay), [])
}

test "a crowd stalls if one of them is never told" {
  expect verdict([tell_other], [horned, plain, plain], :aye) is :flawed(:stalled, [_, _])
}

test "a crowd that is only unanimous for a while is restless" {
  expect verdict([tell_both, hush], [horned, hoofed, plain], :aye) is :flawed(:restless, _)
}

test "a wing that's handed round for ever isn't a stall" {
  pass = Rule(Role(has: [:wing], sheds: [:wing]), Role(lacks: [:wing], grows: [:wing]))
  expect ending_of([pass], Census.of([Body { wing: true }, plain]), limit) == :restless
}

test "other limbs may go on changing once the vote has settled" {
  wag = [Rule(Role(has: [:tail], sheds: [:tail]), Role()), Rule(Role(grows: [:tail]), Role())]
  expect verdict(wag, [plain, plain, plain], :nay) == :sound
}

test "one unlucky meeting is enough to fail, though most runs end well" {
  // The news is lost only if the one horned creature meets the hoofed one before anyone else.
  silence = Rule(Role(has: [:horn], sheds: [:horn]), Role(has: [:hoof]))
  spread = Rule(Role(has: [:wing]), Role(grows: [:wing]))
  crowd = List.filled(10, plain) + [horned, hoofed]
  expect verdict([silence, tell_both, spread], crowd, :aye)
    == :flawed(:agreed(:nay), [Pair { first: horned, second: hoofed }])
}

test "a crowd with too many futures gets no verdict" {
  crowd = Census.of([horned, plain, plain])
  expect judge([tell_both], crowd, :aye, 2) == :tangled
  expect ending_of([tell_both], crowd, 2) is none
}

// A slow model, which follows each creature by itself and never takes a census.
fn reachable(rules: [Rule], start: [Body]) -> List<List<Body>> {
  var found: List<List<Body>> = [start], at = 0
  while at < found.size {
    for first in 0..start.size {
      for second in 0..start.size {
        if first == second { continue }
        var crowd = Crowd(found[at])
        crowd.meet(rules, first, second)
        if not found.has(crowd.bodies) { found.push(crowd.bodies) }
      }
    }

    at += 1
  }

  found
}

fn is_settled(rules: [Rule], bodies: [Body], answer: Vote) -> Bool {
  reachable(rules, bodies).all(later => later.all(body => body.wing == (answer == :aye)))
}

// Rules drawn whole ask for so much that they hardly ever match, so these have few clauses.
type Sketch { rule: Int where 0 <= it < 3, is_first: Bool, limb: Limb, clause: Clause }

fn rules_from(sketches: [Sketch]) -> List<Rule> {
  var rules = List.filled(3, Rule {})
  for sketch in sketches {
    edit rule = rules[sketch.rule]
    edit role = if sketch.is_first { rule.first } else { rule.second }
    role.set(sketch.limb, sketch.clause)
  }

  rules.filter(rule => rule != Rule {})
}

test "the judge agrees with the slow model" (
  sketches: [Sketch; 7],
  bodies: [Body; 3],
  answer: Vote,
) {
  set_time_limit(2m)
  rules = rules_from(sketches)
  is_sound = reachable(rules, bodies).all(middle => {
    reachable(rules, middle).any(end => is_settled(rules, end, answer))
  })

  found = verdict(rules, bodies, answer)
  expect (found == :sound) == is_sound
  if found is :flawed(ending, route) {
    var census = Census.of(bodies)
    for pair in route {
      expect census.can_meet(pair)
      census = census.after(rules, pair)
    }

    expect ending_of(rules, census, limit) == ending and ending != :agreed(answer)
  }
}

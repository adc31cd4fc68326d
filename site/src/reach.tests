import ./body { Body, hoofed, horned, plain }
import ./clerk
import ./futures { explore }
import ./rules { Role }
import ./sample_rules { both }
import ./slow_model { Model, drawn_rules }

fn reach_from(rules: [Rule], bodies: [Body], answer: Vote) -> Reach {
  Reach(explore(rules, Census.of(bodies), 10_000) else panic("it's small"), rules, answer)
}

test "a tie can be lost under The Division's rules, while meetings can still change votes" {
  (wing, winged_horn) = (Body { wing: true }, Body { horn: true, wing: true })
  reach = reach_from(clerk.solution(:division), [horned, horned, hoofed, hoofed], :nay)
  expect reach.is_open_to(Census.of([horned, hoofed, plain, plain]))
  expect not reach.is_open_to(Census.of([winged_horn, hoofed, wing, plain]))
}

test "an answer that everyone gives only for a while isn't in reach" {
  flap = [Rule(Role(has: [:wing], sheds: [:wing]), Role(sheds: [:wing])), both]
  reach = reach_from(flap, [horned, plain], each(Vote.all))
  expect not reach.is_open_to(Census.of([horned, plain]))
}

test "what's in reach agrees with the slow model, at every lineup that drawn rules can come to" {
  set_time_limit(2m)
  crowds: List<List<Body>> = [
    [horned, hoofed],
    [horned, plain, plain],
    [horned, horned, hoofed, hoofed],
  ]
  var losable = 0
  for seed in 0..200 {
    rules = drawn_rules(seed)
    for bodies in crowds {
      model = Model(rules, bodies)
      for answer in Vote.all {
        (reach, expected) = (reach_from(rules, bodies, answer), model.in_reach(answer))
        expect expected.all((lineup, is_open) => reach.is_open_to(Census.of(lineup)) == is_open)
        losable += Int(Set.of(expected.values()).size == 2)
      }
    }
  }

  expect losable >= 10
}

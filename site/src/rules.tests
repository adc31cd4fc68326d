import ./body { hoofed, horned, plain }
import ./sample_rules { tell }

const winged = Body { wing: true }
const give_tail = Rule(Role(), Role(grows: [:tail]))

fn meet(rules: [Rule], first: Body, second: Body) -> (Body, Body) {
  after = outcome(rules, Pair { first, second })
  (after.first, after.second)
}

test "a pair that no rule matches parts unchanged" {
  expect meet([], horned, hoofed) == (horned, hoofed)
  expect meet([tell], plain, hoofed) == (plain, hoofed)
}

test "a rule applies whichever of the two comes first" {
  expect meet([tell], horned, plain) == (horned, winged)
  expect meet([tell], plain, horned) == (winged, horned)
}

test "an earlier rule that fits the other way round beats a later one that fits in order" {
  expect meet([tell, give_tail], plain, horned) == (winged, horned)
}

test "a rule that changes nothing still stops the rules below it" {
  expect meet([Rule {}, tell], horned, plain) == (horned, plain)
}

test "when both fit both roles, the order of the pair decides" {
  expect meet([give_tail], horned, plain) == (horned, Body { tail: true })
  expect meet([give_tail], plain, horned) == (plain, Body { horn: true, tail: true })
}

test "a limb can be handed over, but only to one that lacks it" {
  trade = Rule(Role(has: [:horn], sheds: [:horn]), Role(lacks: [:horn], grows: [:horn]))
  expect meet([trade], horned, hoofed) == (plain, Body { horn: true, hoof: true })
  expect meet([trade], horned, horned) == (horned, horned)
}

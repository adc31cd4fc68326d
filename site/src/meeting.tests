import ./body { Body, horned, plain }
import ./rules { Role }
import ./slow_model { drawn_rules }

fn arrivals(rules: [Rule], bodies: [Body]) -> List<(Body, Body)> {
  next_meetings(rules, Census.of(bodies)).map(it => (it.arrived.first, it.arrived.second))
}

test "a pair is listed both ways only if that changes the result, and two alike never are" {
  crowd = [horned, plain, plain]
  expect arrivals([Rule(Role(grows: [:tail]), Role())], crowd)
    == [(plain, plain), (plain, horned), (horned, plain)]
  expect arrivals([Rule(Role(grows: [:tail]), Role(grows: [:tail]))], crowd)
    == [(plain, plain), (plain, horned)]
  expect arrivals([Rule(Role(has: [:horn]), Role(grows: [:tail]))], crowd)
    == [(plain, plain), (plain, horned)]
}

// What a meeting comes to, with no regard for who was first.
fn gist(arrived: Pair, parted: Pair) -> List<(Int, Int)> {
  changes = [(arrived.first, parted.first), (arrived.second, parted.second)]
  changes.map(((from, to)) => (Int(from.number()), Int(to.number()))).sorted()
}

test "all that any two creatures could do to each other is listed just once" (
  bodies: [Body; 6],
  seed: u32,
) {
  rules = drawn_rules(seed)
  var possible = Set<List<(Int, Int)>>()
  for one, first in bodies {
    for other, second in bodies {
      pair = Pair { first, second }
      if one != other { possible.add(gist(pair, outcome(rules, pair))) }
    }
  }

  listed = next_meetings(rules, Census.of(bodies)).map(it => gist(it.arrived, it.parted))
  expect listed.size == possible.size and Set.of(listed) == possible
}

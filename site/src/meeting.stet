// What one meeting does, whether it has been held or only could be.
import ./body { Pair }
import ./census { Census }
import ./rules { Rule, first_match, outcome }

pub data Meeting {
  arrived: Pair,
  // The position of the rule that governs it, if any fits.
  rule: Size?,
  parted: Pair,
  // The whole crowd, on either side of it.
  before: Census,
  after: Census,
}

pub fn Meeting.new(rules: [Rule], census: Census, pair: Pair) -> Meeting {
  claim result.arrived == pair and result.parted == outcome(rules, pair)
  claim result.rule == first_match(rules, pair)
  claim result.before == census and result.after == census.after(rules, pair)

  Meeting {
    arrived: pair,
    rule: first_match(rules, pair),
    parted: outcome(rules, pair),
    before: census,
    after: census.after(rules, pair),
  }
}

pub fn Meeting.changes_someone(self) -> Bool { @parted != @arrived }

// Whether it matters which of two different bodies takes which row.
pub fn is_left_to_chance(rules: [Rule], pair: Pair) -> Bool {
  pair.first != pair.second and outcome(rules, pair.swapped()) != outcome(rules, pair).swapped()
}

// Each pair of body types that could meet, once, or both ways round if that changes the result.
pub fn next_meetings(rules: [Rule], census: Census) -> List<Meeting> {
  bodies = census.bodies()
  var pairs = List<Pair>()
  for at, first in bodies {
    for second in bodies[at..] {
      pair = Pair { first, second }
      if not census.can_meet(pair) { continue }
      pairs.push(pair)
      if is_left_to_chance(rules, pair) { pairs.push(pair.swapped()) }
    }
  }

  pairs.map(pair => Meeting(rules, census, pair))
}

// What one meeting does, whether it has been held or only could be.
import ./body { Pair }
import ./census { Census }
import ./rules { Rule, first_match, outcome }

pub data Meeting {
  arrived: Pair,
  // The position of the rule that governs it, if any fits.
  rule: Size?,
  parted: Pair,
  // The whole crowd, on either side of it.
  before: Census,
  after: Census,
}

pub fn Meeting.new(rules: [Rule], census: Census, pair: Pair) -> Meeting {
  claim result.arrived == pair and result.parted == outcome(rules, pair)
  claim result.rule == first_match(rules, pair)
  claim result.before == census and result.after == census.after(rules, pair)

  Meeting {
    arrived: pair,
    rule: first_match(rules, pair),
    parted: outcome(rules, pair),
    before: census,
    after: census.after(rules, pair),
  }
}

pub fn Meeting.changes_someone(self) -> Bool { @parted != @arrived }

// Whether it matters which of two different bodies takes which row.
pub fn is_left_to_chance(rules: [Rule], pair: Pair) -> Bool {
  pair.first != pair.second and outcome(rules, pair.swapped()) != outcome(rules, pair).swapped()
}

// Each pair of body types that could meet, once, or both ways round if that changes the result.
pub fn next_meetings(rules: [Rule], census: Census) -> List<Meeting> {
  claim every meeting in result {
    census.can_meet(meeting.arrived) and meeting == Meeting(rules, census, meeting.arrived)
  }

  // Whatever two creatures could do to each other is there, one way round or the other.
  claim every pair: Pair {
    if census.can_meet(pair) {
      any meeting in result { meeting.stands_for(rules, pair) }
    }
  }

  bodies = census.bodies()
  ordered = bodies.flat_map(first => bodies.map(second => Pair { first, second }))
  pairs = ordered.flat_map(pair => ways(rules, pair))
  meetings = pairs.filter(pair => census.can_meet(pair)).map(pair => Meeting(rules, census, pair))
  prove every pair: Pair {
    if census.can_meet(pair) {
      any meeting in meetings { meeting.stands_for(rules, pair) }
    }
  } by {
    lower = if pair.first.number() <= pair.second.number() { pair } else { pair.swapped() }
    listed = if is_left_to_chance(rules, lower) { pair } else { lower }
    prove bodies.has(lower.first) and bodies.has(lower.second)
    prove bodies.map(second => Pair { first: lower.first, second }).has(lower)
    prove ordered.has(lower)
    prove ways(rules, lower).has(listed)
    prove pairs.has(listed)
  }

  meetings
}

// The two orders of a pair are dealt with together, where the lower body is first.
fn ways(rules: [Rule], pair: Pair) -> List<Pair> {
  if pair.first.number() > pair.second.number() { return [] }
  if is_left_to_chance(rules, pair) { [pair, pair.swapped()] } else { [pair] }
}

spec fn Meeting.stands_for(self, rules: [Rule], pair: Pair) -> Bool {
  @arrived == pair or (@arrived == pair.swapped() and @parted == outcome(rules, pair).swapped())
}

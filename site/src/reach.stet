// Which of a crowd's futures still have the right answer in reach.
import ./body { Pair }
import ./census { Census, Vote }
import ./futures { Futures }
import ./meeting { Meeting }
import ./rules { Rule }
import ./settling { Run, all_vote, always_settles, can_settle, has_settled, played }

pub type Reach {
  pub readonly rules: List<Rule>,
  pub readonly answer: Vote,
  verdicts: Map<Census, Bool>,
}
  claim every census, verdict in @verdicts { verdict == can_settle(@rules, census, @answer) }

// A crowd has settled if it can't come to any dissent, and it can settle if it can come to that.
pub fn Reach.new(futures: Futures, rules: [Rule], answer: Vote) -> Reach {
  proved require futures.is_complete(rules)
  claim result.rules == rules and result.answer == answer

  dissents = futures.censuses.map(census => not census.is_unanimous(answer))
  to_dissent = checked_distances(futures, dissents)
  settled = to_dissent.map(distance => distance is none)
  to_settle = checked_distances(futures, settled)

  spec first = Search { rules, futures, goals: dissents, distances: to_dissent }
  spec second = Search { rules, futures, goals: settled, distances: to_settle }
  prove every at in 0..settled.size {
    settled[at] == has_settled(rules, futures.censuses[at], answer)
  } by {
    finds_the_settled(first, answer, at)
  }

  var verdicts = Map<Census, Bool>()
  for at, census in futures.censuses {
    proof finds_the_reach(second, answer, at)
    verdicts[census] = to_settle[at] is not none
  }

  Reach { rules, answer, verdicts }
}

// Whether some further meetings could bring everyone to the right answer for good.
pub fn Reach.is_open_to(self, census: Census) -> Bool {
  claim result == can_settle(@rules, census, @answer)

  @verdicts.get(census) else panic("the crowd can't come to this census")
}

// What's known so far of a crowd's futures.
pub type Foresight = pending | found(Reach) | tangled

pub fn Foresight.is_for(self, rules: [Rule], answer: Vote) -> Bool {
  :found(reach) = self else return true
  reach.rules == rules and reach.answer == answer
}

// The right answer is known to be in reach before this meeting, and not after it.
pub spec fn Foresight.is_lost_by(self, meeting: Meeting) -> Bool {
  self is :found(reach)
    and can_settle(reach.rules, meeting.before, reach.answer)
    and not can_settle(reach.rules, meeting.after, reach.answer)
}

pub fn Foresight.marks(self, meeting: Meeting) -> Bool {
  claim result == @is_lost_by(meeting)

  // Rules that get a crowd right are never blamed for any meeting that it could hold.
  claim if self is :found(reach)
      and meeting == Meeting(reach.rules, meeting.before, meeting.arrived)
      and always_settles(reach.rules, meeting.before, reach.answer) {
    not result
  }

  :found(reach) = self else return false
  proof settling.still_settles(reach.rules, meeting.before, reach.answer, meeting.arrived)
  proof settling.can_settle_now(reach.rules, meeting.after, reach.answer)
  reach.is_open_to(meeting.before) and not reach.is_open_to(meeting.after)
}

// The search needn't be trusted, since the lemmas below prove that this check is enough.
fn checked_distances(futures: Futures, goals: [Bool]) -> List<Size?> {
  claim result.size == goals.size
  claim every at in 0..goals.size { is_borne_out(futures, goals, result, at) }

  distances = futures.distances(at => goals[at])
  if distances.size != goals.size { panic("each census has a distance") }
  for at in 0..goals.size {
    if not is_borne_out(futures, goals, distances, at) { panic("the search went astray") }
  }

  distances
}

// A census with a distance is a goal or has a step to a nearer one. One with none is no goal, and
// leads only to others that have none.
fn is_borne_out(futures: Futures, goals: [Bool], distances: [Size?], at: Int) -> Bool {
  steps = futures.steps[at]
  match distances[at] {
    some(distance) => goals[at] or steps.any(step => is_below(distances[step.to], distance))
    none => not goals[at] and steps.all(step => distances[step.to] is none)
  }
}

fn is_below(found: Size?, limit: Size) -> Bool { found is some(distance) and distance < limit }

// What the lemmas reason from.
spec data Search { rules: [Rule], futures: Futures, goals: [Bool], distances: [Size?] }

spec fn Search.covers(self, at: Int) -> Bool {
  @rules.size <= Size.max_items()
    and @futures.is_complete(@rules)
    and 0 <= at < @distances.size
    and @distances.size == @futures.censuses.size
    and @goals.size == @distances.size
    and every other in 0..@distances.size { is_borne_out(@futures, @goals, @distances, other) }
}

// Where on the map these meetings lead, from a census that has no way to a goal.
spec fn Search.follow(self, at: Int, meetings: [Pair]) -> Int {
  require @covers(at) and @distances[at] is none
  claim @covers(result) and not @goals[result]
  claim @futures.censuses[result] == played(@rules, @futures.censuses[at], meetings)

  pair = meetings.first() else return at
  step =
    @futures.steps[at].first_where(way => way.pair == pair) else return @follow(at, meetings[1..])
  @follow(step.to, meetings[1..])
}

spec data Way { meetings: [Pair], goal: Int }

spec fn Search.way_to_a_goal(self, at: Int) -> Way {
  require @covers(at) and @distances[at] is not none
  decreases @distances[at] else 0
  claim @covers(result.goal) and @goals[result.goal]
  claim @futures.censuses[result.goal] == played(@rules, @futures.censuses[at], result.meetings)

  step = @futures.steps[at].first_where(way => is_below(@distances[way.to], @distances[at] else 0))
    else return Way { meetings: [], goal: at }
  rest = @way_to_a_goal(step.to)
  Way { meetings: [step.pair] + rest.meetings, goal: rest.goal }
}

proof fn finds_the_settled(search: Search, answer: Vote, at: Int) {
  require search.covers(at)
  require every other in 0..search.goals.size {
    search.goals[other] == not all_vote(search.futures.censuses[other], answer)
  }

  claim (search.distances[at] is none)
    == has_settled(search.rules, search.futures.censuses[at], answer)

  (rules, census) = (search.rules, search.futures.censuses[at])
  if search.distances[at] is none {
    prove every run: Run { all_vote(played(rules, census, run.meetings), answer) } by {
      prove not search.goals[search.follow(at, run.meetings)]
    }
  } else {
    run = Run { meetings: search.way_to_a_goal(at).meetings }
    prove not all_vote(played(rules, census, run.meetings), answer)
  }
}

proof fn finds_the_reach(search: Search, answer: Vote, at: Int) {
  require search.covers(at)
  require every other in 0..search.goals.size {
    search.goals[other] == has_settled(search.rules, search.futures.censuses[other], answer)
  }

  claim (search.distances[at] is not none)
    == can_settle(search.rules, search.futures.censuses[at], answer)

  (rules, census) = (search.rules, search.futures.censuses[at])
  if search.distances[at] is none {
    prove every run: Run {
      not has_settled(rules, played(rules, census, run.meetings), answer)
    } by {
      prove not search.goals[search.follow(at, run.meetings)]
    }
  } else {
    run = Run { meetings: search.way_to_a_goal(at).meetings }
    prove has_settled(rules, played(rules, census, run.meetings), answer)
  }
}

// What it means for a crowd to settle a question, and a small check that guarantees it.
import ./body { Body, Pair }
import ./census { Census, Vote }
import ./futures { Futures }
import ./rules { Rule }

// Any number of meetings, one after another.
pub spec data Run { meetings: [Pair] }

// The census after these meetings, in order.
pub spec fn played(rules: [Rule], census: Census, meetings: [Pair]) -> Census {
  pair = meetings.first() else return census
  played(rules, census.after(rules, pair), meetings[1..])
}

pub spec fn all_vote(census: Census, answer: Vote) -> Bool {
  every body: Body {
    if census.count(body) > 0 { body.wing == (answer == :aye) }
  }
}

// Everyone gives this answer, and will whoever meets from now on.
pub spec fn has_settled(rules: [Rule], census: Census, answer: Vote) -> Bool {
  every run: Run { all_vote(played(rules, census, run.meetings), answer) }
}

pub spec fn can_settle(rules: [Rule], census: Census, answer: Vote) -> Bool {
  any run: Run {
    has_settled(rules, played(rules, census, run.meetings), answer)
  }
}

// No run of bad luck can put the answer out of reach. A crowd has only so many censuses, so chance
// meetings then get there in the end.
pub spec fn always_settles(rules: [Rule], start: Census, answer: Vote) -> Bool {
  every run: Run {
    can_settle(rules, played(rules, start, run.meetings), answer)
  }
}

// Whatever can happen after one meeting could have happened from the start.
pub proof fn still_settles(rules: [Rule], census: Census, answer: Vote, pair: Pair) {
  require rules.size <= Size.max_items()
  claim if always_settles(rules, census, answer) {
    always_settles(rules, census.after(rules, pair), answer)
  }

  if not always_settles(rules, census, answer) { return }
  prove every run: Run {
    can_settle(rules, played(rules, census.after(rules, pair), run.meetings), answer)
  } by {
    longer = Run { meetings: [pair] + run.meetings }
    prove can_settle(rules, played(rules, census, longer.meetings), answer)
  }
}

pub proof fn can_settle_now(rules: [Rule], census: Census, answer: Vote) {
  claim if always_settles(rules, census, answer) { can_settle(rules, census, answer) }
}

// Checks a claimed distance from each census to a settled one. Whatever found the distances needn't
// be trusted, since `downhill_settles` proves that this check is enough.
pub fn leads_downhill(futures: Futures, distances: [Size], answer: Vote) -> Bool {
  proved require futures.steps.size == futures.censuses.size
  proved require every steps in futures.steps {
    every step in steps { step.to < futures.steps.size }
  }

  claim result
    == (distances.size == futures.censuses.size
      and every at in 0..distances.size { is_downhill_at(futures, distances, answer, at) })

  if distances.size != futures.censuses.size { return false }
  for at in 0..distances.size {
    steps = futures.steps[at]
    is_right = if distances[at] == 0 {
      futures.censuses[at].is_unanimous(answer) and steps.all(step => distances[step.to] == 0)
    } else {
      steps.any(step => distances[step.to] < distances[at])
    }

    if not is_right { return false }
  }

  true
}

pub spec fn is_downhill_at(futures: Futures, distances: [Size], answer: Vote, at: Int) -> Bool {
  if distances[at] == 0 {
    all_vote(futures.censuses[at], answer)
      and every step in futures.steps[at] { distances[step.to] == 0 }
  } else {
    any step in futures.steps[at] { distances[step.to] < distances[at] }
  }
}

// What the lemmas below all reason from.
pub spec data Evidence { rules: [Rule], futures: Futures, distances: [Size], answer: Vote }

pub spec fn Evidence.covers(self, at: Int) -> Bool {
  @rules.size <= Size.max_items()
    and @futures.is_complete(@rules)
    and 0 <= at < @distances.size
    and @distances.size == @futures.censuses.size
    and every other in 0..@distances.size { is_downhill_at(@futures, @distances, @answer, other) }
}

// Where on the map these meetings lead.
spec fn Evidence.follow(self, at: Int, meetings: [Pair]) -> Int {
  require @covers(at)
  claim @covers(result)
  claim @futures.censuses[result] == played(@rules, @futures.censuses[at], meetings)
  claim if @distances[at] == 0 { @distances[result] == 0 }

  pair = meetings.first() else return at
  step =
    @futures.steps[at].first_where(way => way.pair == pair) else return @follow(at, meetings[1..])
  @follow(step.to, meetings[1..])
}

proof fn stays_at_the_bottom(evidence: Evidence, at: Int) {
  require evidence.covers(at) and evidence.distances[at] == 0
  claim has_settled(evidence.rules, evidence.futures.censuses[at], evidence.answer)

  prove every run: Run {
    all_vote(played(evidence.rules, evidence.futures.censuses[at], run.meetings), evidence.answer)
  } by {
    prove evidence.distances[evidence.follow(at, run.meetings)] == 0
  }
}

spec fn Evidence.way_down(self, at: Int) -> [Pair] {
  require @covers(at)
  decreases @distances[at]
  claim has_settled(@rules, played(@rules, @futures.censuses[at], result), @answer)

  step = @futures.steps[at].first_where(way => @distances[way.to] < @distances[at]) else {
    proof stays_at_the_bottom(self, at)
    return []
  }

  [step.pair] + @way_down(step.to)
}

pub proof fn downhill_settles(evidence: Evidence) {
  require evidence.covers(0)
  claim always_settles(evidence.rules, evidence.futures.censuses[0], evidence.answer)

  (rules, start) = (evidence.rules, evidence.futures.censuses[0])
  prove every run: Run {
    can_settle(rules, played(rules, start, run.meetings), evidence.answer)
  } by {
    rest = Run { meetings: evidence.way_down(evidence.follow(0, run.meetings)) }
    prove has_settled(
      rules,
      played(rules, played(rules, start, run.meetings), rest.meetings),
      evidence.answer,
    )
  }
}

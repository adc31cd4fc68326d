// Decides what becomes of a crowd. It leaves nothing to luck, since it reads all of the futures.
import ./body { Pair }
import ./census { Census, Vote }
import ./futures { Futures, explore }
import ./reach { Reach }
import ./rules { Rule, outcome }
import ./settling

// A state that a crowd can never leave.
pub type Ending =
  // Everyone votes the same way, and no wing will come or go again.
  | agreed(Vote)
  // The vote is split, and no wing will come or go again.
  | stalled
  // Whatever happens, some wing can still come or go.
  | restless

pub type Verdict =
  | sound
  // The meetings in `route` lead to an ending that isn't the right one.
  | flawed(ending: Ending, route: List<Pair>)
  // There were too many futures to follow.
  | tangled

pub fn judge(rules: [Rule], start: Census, answer: Vote, limit: Size) -> Verdict {
  claim if result is :sound { settling.always_settles(rules, start, answer) }

  futures = explore(rules, start, limit) else return :tangled
  endings = endings_in(futures, rules)
  distances = futures.distances(at => endings[at] == :agreed(answer)).filter_map(found => found)
  if settling.leads_downhill(futures, distances, answer) {
    proof settling.downhill_settles(settling.Evidence { rules, futures, distances, answer })
    return :sound
  }

  for at, found in endings {
    if found is some(ending) and ending != :agreed(answer) {
      return :flawed(ending, futures.route_to(at))
    }
  }

  panic("a crowd that can miss the right ending can reach another")
}

// The censuses, from this one on, in which the crowd has come to an ending. It's none if there are
// too many futures to tell.
pub fn endings_ahead(rules: [Rule], start: Census, limit: Size) -> Map<Census, Ending>? {
  endings_by_census(try explore(rules, start, limit), rules)
}

// All that the square needs to know of a crowd's futures.
pub data Survey { endings: Map<Census, Ending>, reach: Reach }

pub fn survey(rules: [Rule], start: Census, answer: Vote, limit: Size) -> Survey? {
  claim if result is some(found) { found.reach.rules == rules and found.reach.answer == answer }

  futures = try explore(rules, start, limit)
  Survey { endings: endings_by_census(futures, rules), reach: Reach(futures, rules, answer) }
}

fn endings_by_census(futures: Futures, rules: [Rule]) -> Map<Census, Ending> {
  var endings = Map<Census, Ending>()
  for at, found in endings_in(futures, rules) {
    if found is some(ending) { endings[futures.censuses[at]] = ending }
  }

  endings
}

fn endings_in(futures: Futures, rules: [Rule]) -> List<Ending?> {
  to_sway = futures.distances(at => futures.steps[at].any(step => sways_a_vote(rules, step.pair)))
  to_rest = futures.distances(at => to_sway[at] is none)
  List.filled_by(futures.censuses.size, at => {
    if to_sway[at] is none { return some(final_vote(futures.censuses[at])) }
    if to_rest[at] is none { some(Ending.restless) } else { none }
  })
}

// Handing a wing over counts, even though it leaves the tally as it was.
fn sways_a_vote(rules: [Rule], pair: Pair) -> Bool {
  parted = outcome(rules, pair)
  parted.first.wing != pair.first.wing or parted.second.wing != pair.second.wing
}

fn final_vote(census: Census) -> Ending {
  vote = Vote.all.first_where(choice => census.is_unanimous(choice)) else return :stalled
  :agreed(vote)
}

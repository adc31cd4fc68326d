// A slow model of what becomes of a crowd, and rules to try it on. It follows each creature by
// itself, and shares only the proved `outcome` with the judge. Keep it that way.
import random
import ./body { Body, Limb, Pair }
import ./census { Vote }
import ./judge { Ending }
import ./rules { Change, Clause, Need, Role, Rule, outcome }

// Each lineup that a crowd can come to, its first one first, and those that one meeting leads to.
pub type Model { lineups: List<List<Body>>, next: List<List<Size>> }

pub fn Model.new(rules: [Rule], start: [Body]) -> Model {
  var lineups: List<List<Body>> = [start], next = List<List<Size>>()
  var places = Map.of(lineups, lineup => (lineup, Size(0)))
  while next.size < lineups.size {
    var ways = List<Size>()
    for first in 0..start.size {
      for second in 0..start.size {
        if first == second { continue }
        var bodies = lineups[next.size]
        parted = outcome(rules, Pair { first: bodies[first], second: bodies[second] })
        bodies[first] = parted.first
        bodies[second] = parted.second
        ways.push(places.get_or_insert(bodies, lineups.size))
        if places.size > lineups.size { lineups.push(bodies) }
      }
    }

    next.push(ways)
  }

  Model { lineups, next }
}

// For each lineup, whether some meetings lead from it to one of the goals.
fn Model.can_reach(self, goals: [Bool]) -> List<Bool> {
  var found: List<Bool> = goals
  loop {
    wider = List.filled_by(found.size, at => found[at] or @next[at].any(to => found[to]))
    if wider == found { return found }
    found = wider
  }
}

// For each lineup, whether every creature will keep the vote that it has.
fn Model.keep_their_votes(self) -> List<Bool> {
  var kept = List.filled(@lineups.size, true)
  for creature in 0..@lineups[0].size {
    can_say_aye = @can_reach(@lineups.map(lineup => lineup[creature].wing))
    can_say_nay = @can_reach(@lineups.map(lineup => not lineup[creature].wing))
    for at in 0..kept.size {
      if can_say_aye[at] and can_say_nay[at] { kept[at] = false }
    }
  }

  kept
}

// For each lineup, whether some further meetings could bring everyone to the answer for good.
pub fn Model.in_reach(self, answer: Vote) -> Map<List<Body>, Bool> {
  can_err = @can_reach(@lineups.map(lineup => lineup.any(body => body.wing != (answer == :aye))))
  var found = Map<List<Body>, Bool>()
  for at, can_settle in @can_reach(can_err.map(it => not it)) { found[@lineups[at]] = can_settle }

  found
}

pub fn Model.always_settles(self, answer: Vote) -> Bool {
  @in_reach(answer).all((_, can_settle) => can_settle)
}

// The ending that the first lineup has already come to.
pub fn Model.ending(self) -> Ending? {
  kept = @keep_their_votes()
  if not kept.has(true) { return :restless }
  if not kept[0] { return none }
  if @lineups[0].all(body => body.wing) { return :agreed(:aye) }
  if @lineups[0].any(body => body.wing) { :stalled } else { :agreed(:nay) }
}

// How many of the lineups differ by more than who stands where.
pub fn Model.census_count(self) -> Size {
  Set.of(@lineups.map(lineup => lineup.sorted_by(it => (it.horn, it.hoof, it.tail, it.wing)))).size
}

// Most limbs are left alone, or a rule would hardly ever match.
const needs: List<Need> = [:either, :either, :either, :either, :present, :absent]
const changes: List<Change> = [:keep, :keep, :grow, :shed]

fn drawn_role(edit rng: random.Rng) -> Role {
  var role = Role {}
  for limb in Limb.all {
    role.set(limb, Clause {
      need: needs[rng.below(needs.size)],
      change: changes[rng.below(changes.size)],
    })
  }

  role
}

pub fn drawn_rules(seed: Int) -> List<Rule> {
  var rng = random.new(seed), drawn = List<Rule>()
  for _ in 0..2 + rng.below(4) { drawn.push(Rule(drawn_role(edit rng), drawn_role(edit rng))) }

  drawn
}

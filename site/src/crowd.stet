// The creatures in the square, one by one. Other files can change them only by a meeting.
import ./body { Body, Pair }
import ./census { Census, copies }
import ./rules { Rule, outcome }

// Two creatures, by their places in the crowd.
pub data Couple { first: Size, second: Size } where first != second

pub type Crowd { pub readonly at_start: List<Body>, pub readonly bodies: List<Body> }
  // The number of creatures never changes.
  claim @bodies.size == @at_start.size

pub fn Crowd.new(bodies: [Body]) -> Crowd {
  claim result.bodies == bodies and result.at_start == bodies

  Crowd { at_start: bodies, bodies }
}

pub fn Crowd.census(self) -> Census { Census.of(@bodies) }

pub fn Crowd.pair(self, first: Size, second: Size) -> Pair {
  claim result.first == @bodies[first] and result.second == @bodies[second]

  Pair { first: @bodies[first], second: @bodies[second] }
}

pub fn Crowd.meet(edit self, rules: [Rule], first: Size, second: Size) {
  require first != second and first < @bodies.size and second < @bodies.size
  claim @pair(first, second) == outcome(rules, old @pair(first, second))

  // A meeting changes only its two participants.
  claim every other in 0..@bodies.size {
    other == first or other == second or @bodies[other] == (old @bodies)[other]
  }

  claim @at_start == old @at_start

  // The judge works from counts alone, and this ties its meetings to those in the square.
  claim every body: Body {
    @census().count(body) == (old @census()).after(rules, old @pair(first, second)).count(body)
  }

  spec before = @bodies
  met = @pair(first, second)
  parted = outcome(rules, met)
  @bodies[first] = parted.first
  @bodies[second] = parted.second
  prove every body: Body {
    @bodies.count(other => other == body)
      == before.count(other => other == body) - copies(met, body) + copies(parted, body)
  }
}

pub type End = front | back

// The creature with this body that's nearest to one end of the crowd.
pub fn Crowd.one_with(self, body: Body, but: Size? = none, from: End = :front) -> Size? {
  claim if result is some(creature) { @bodies[creature] == body and but != creature }
  claim if result is none {
    every creature in 0..@bodies.size { @bodies[creature] != body or but == creature }
  }

  var found: Size? = none
  for creature, its_body in @bodies {
    if its_body != body or but == creature { continue }
    if from == :front { return creature }
    found = creature
  }

  found
}

// Picks creatures to act out these meetings of bodies, one after another.
pub fn Crowd.cast(self, rules: [Rule], route: [Pair]) -> List<Couple> {
  var rehearsal = copy self, couples = List<Couple>()
  for pair in route {
    first = rehearsal.one_with(pair.first) else panic("the route is for another crowd")
    second =
      rehearsal.one_with(pair.second, from: :back) else panic("the route is for another crowd")
    rehearsal.meet(rules, first, second)
    couples.push(Couple { first, second })
  }

  couples
}

// Two who can bring these bodies to a meeting. Each of the usual two keeps its part if it's there
// with the right body. Otherwise another stands in.
pub fn Crowd.couple_for(self, pair: Pair, usual_first: Size?, usual_second: Size?) -> Couple? {
  proved require usual_first is none or usual_first != usual_second
  claim if result is some(couple) {
    @bodies[couple.first] == pair.first and @bodies[couple.second] == pair.second
  }

  claim if result is some(couple) and usual_first is some(usual) and @bodies[usual] == pair.first {
    couple.first == usual
  }

  claim if result is some(couple)
      and usual_second is some(usual)
      and @bodies[usual] == pair.second {
    couple.second == usual
  }

  // A meeting is given up only when no two creatures could hold it.
  claim if result is none {
    every first in 0..@bodies.size {
      every second in 0..@bodies.size {
        first == second or @bodies[first] != pair.first or @bodies[second] != pair.second
      }
    }
  }

  kept_second = @if_it_has(pair.second, usual_second)
  first = @if_it_has(pair.first, usual_first) else try @one_with(pair.first, but: kept_second)
  second = kept_second else try @one_with(pair.second, but: first)
  Couple { first, second }
}

fn Crowd.if_it_has(self, body: Body, creature: Size?) -> Size? {
  if @bodies[try creature] == body { creature } else { none }
}

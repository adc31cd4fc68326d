// Maps every census that chance could bring a crowd to, and the meetings that lead between them.
import ./body { Pair }
import ./census { Census }
import ./rules { Rule, outcome }

// A meeting that changes someone, and the number of the census that it leads to.
pub data Step { pair: Pair, to: Size }

// The crowd starts at census 0, and `steps` has the ways out of each census.
pub data Futures { censuses: List<Census>, steps: List<List<Step>> }

// Nothing that could happen to the crowd is missing from the map, and all that's on it could.
pub spec fn Futures.is_complete(self, rules: [Rule]) -> Bool {
  @steps.size == @censuses.size
    and every at in 0..@steps.size { are_ways_out(@steps[at], @censuses[at], rules, @censuses) }
}

pub spec fn are_ways_out(steps: [Step], from: Census, rules: [Rule], censuses: [Census]) -> Bool {
  (every pair: Pair {
    is_eventful(pair, from, rules) == any step in steps { step.pair == pair }
  })
    and every step in steps {
      step.to < censuses.size and censuses[step.to] == from.after(rules, step.pair)
    }
}

pub fn is_eventful(pair: Pair, census: Census, rules: [Rule]) -> Bool {
  census.can_meet(pair) and outcome(rules, pair) != pair
}

// The meetings in this crowd that would change someone.
pub fn eventful_pairs(census: Census, rules: [Rule]) -> List<Pair> {
  claim every pair: Pair { result.has(pair) == is_eventful(pair, census, rules) }

  bodies = census.bodies()
  var pairs = List<Pair>()
  for at, first in bodies {
    invariant every pair: Pair {
      pairs.has(pair) == (bodies[..at].has(pair.first) and bodies.has(pair.second))
    }

    pairs.append(bodies.map(second => Pair { first, second }))
  }

  pairs.filter(pair => is_eventful(pair, census, rules))
}

// Numbers each census in the order that it's found.
pub type Catalog { pub readonly censuses: List<Census>, numbers: Map<Census, Size> }
  claim every census, number in @numbers { number < @censuses.size and @censuses[number] == census }

pub fn Catalog.new() -> Catalog { Catalog { censuses: [], numbers: Map() } }

pub fn Catalog.number(edit self, census: Census) -> Size {
  claim result < @censuses.size and @censuses[result] == census
  claim extends(@censuses, old @censuses) and @censuses.size <= old @censuses.size + 1

  if @numbers.get(census) is some(number) { return number }
  @numbers[census] = @censuses.size
  @censuses.push(census)
  @censuses.size - 1
}

spec fn extends(longer: [Census], shorter: [Census]) -> Bool {
  longer.size >= shorter.size and every at in 0..shorter.size { longer[at] == shorter[at] }
}

fn Catalog.ways_out(edit self, from: Census, rules: [Rule]) -> List<Step> {
  claim are_ways_out(result, from, rules, @censuses)
  claim extends(@censuses, old @censuses)

  pairs = eventful_pairs(from, rules)
  var steps = List<Step>()
  for at, pair in pairs {
    invariant steps.size == at and every done in 0..at { steps[done].pair == pairs[done] }

    steps.push(Step { pair, to: @number(from.after(rules, pair)) })
  }

  steps
}

// Searches breadth first, so a census with a lower number is never more meetings away. Returns none
// if there are more than `limit` censuses.
pub fn explore(rules: [Rule], start: Census, limit: Size) -> Futures? {
  claim if result is some(futures) {
    futures.censuses.first() == start and futures.is_complete(rules)
  }

  var catalog = Catalog()
  _ = catalog.number(start)
  var steps = List<List<Step>>()
  while steps.size < catalog.censuses.size {
    // Each census that has been visited has all of its ways out on the map.
    invariant every at in 0..steps.size {
      are_ways_out(steps[at], catalog.censuses[at], rules, catalog.censuses)
    }

    if catalog.censuses.size > limit { return none }
    from = copy catalog.censuses[steps.size]
    steps.push(catalog.ways_out(from, rules))
  }

  Futures { censuses: catalog.censuses, steps }
}

// For each census, the fewest meetings that lead to a goal, or none if no goal can be reached.
pub fn Futures.distances(self, is_goal: fn(Size) -> Bool) -> List<Size?> {
  var sources = List.filled(@censuses.size, List<Size>())
  for from, steps in @steps {
    for step in steps { sources[step.to].push(from) }
  }

  var distances: List<Size?> = List.filled(@censuses.size, none)
  var queue = Deque<(Size, Size)>()
  for at in 0..@censuses.size {
    if is_goal(at) {
      distances[at] = 0
      queue.push_back((at, 0))
    }
  }

  while queue.pop_front() is some((at, distance)) {
    for source in sources[at] {
      if distances[source] is not none { continue }
      distances[source] = distance + 1
      queue.push_back((source, distance + 1))
    }
  }

  distances
}

// A shortest list of meetings that takes the crowd from its start to this census.
pub fn Futures.route_to(self, goal: Size) -> List<Pair> {
  distances = @distances(at => at == goal)
  var route = List<Pair>(), at: Size = 0
  while at != goal {
    left = distances[at] else panic("every census was reached from the start")
    step = @steps[at].first_where(way => distances[way.to] == left - 1)
      else panic("some step leads closer")
    route.push(step.pair)
    at = step.to
  }

  route
}

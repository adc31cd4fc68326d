// How many creatures have each body. Creatures with the same body can't be told apart, so this is
// all that a crowd's future depends on.
import ./body { Body, Pair, body_types }
import ./rules { Rule, outcome }

pub type Vote = aye | nay

pub type Census { counts: [Size; body_types], pub readonly size: Size }
  claim @counts.sum() == @size

pub fn Census.of(bodies: [Body]) -> Census {
  claim result.size == bodies.size
  claim every body: Body { result.count(body) == bodies.count(other => other == body) }

  var counts: [Size; body_types] = [0; body_types]
  for body in bodies { counts[body.number()] += 1 }

  Census { counts, size: bodies.size }
}

pub fn Census.count(self, body: Body) -> Size { @counts[body.number()] }

// Each body that at least one creature has.
pub fn Census.bodies(self) -> List<Body> {
  claim every body: Body { result.has(body) == (@count(body) > 0) }

  var bodies = List<Body>()
  for number in 0..body_types {
    if @counts[number] > 0 { bodies.push(Body.numbered(number)) }
  }

  bodies
}

pub fn Census.winged(self) -> Int {
  @bodies().filter(body => body.wing).sum(body => @count(body))
}

pub fn Census.is_unanimous(self, vote: Vote) -> Bool {
  claim result == every body: Body {
    if @count(body) > 0 { body.wing == (vote == :aye) }
  }

  @bodies().all(body => body.wing == (vote == :aye))
}

// Nobody can meet themselves, so two of the same body need two creatures.
pub fn Census.can_meet(self, pair: Pair) -> Bool {
  claim result == every body: Body { @count(body) >= copies(pair, body) }

  if pair.first == pair.second { return @count(pair.first) >= 2 }
  @count(pair.first) >= 1 and @count(pair.second) >= 1
}

// The census once two such bodies have met. If the crowd has no such pair, nothing happens.
pub fn Census.after(self, rules: [Rule], pair: Pair) -> Census {
  claim never panics
  claim result.size == @size
  claim if not @can_meet(pair) or outcome(rules, pair) == pair { result == self }
  claim if @can_meet(pair) {
    every body: Body {
      result.count(body) == @count(body) - copies(pair, body) + copies(outcome(rules, pair), body)
    }
  }

  if not @can_meet(pair) { return self }
  parted = outcome(rules, pair)
  var counts = @counts
  counts[pair.first.number()] -= 1
  counts[pair.second.number()] -= 1
  counts[parted.first.number()] += 1
  prove counts[parted.second.number()] <= counts.sum()
  counts[parted.second.number()] += 1
  Census { counts, size: @size }
}

pub spec fn copies(pair: Pair, body: Body) -> Int {
  Int(pair.first == body) + Int(pair.second == body)
}

// There's nothing to a census but its counts.
pub proof fn same_counts(one: Census, other: Census) {
  require every body: Body { one.count(body) == other.count(body) }
  claim one == other

  prove every number in 0..body_types { one.counts[number] == other.counts[number] } by {
    prove Body.numbered(number).number() == number
  }
}

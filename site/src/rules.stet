// The rules of an etiquette, and what they make of two bodies that meet.
import json { Json }
import ./body { Body, Limb, Pair, body_types }

pub type Need = either | present | absent
pub type Change = keep | grow | shed

// What a rule asks of one limb, and what it then does to that limb.
pub data Clause { need: Need = :either, change: Change = :keep }

// One creature's part in a rule.
pub data Role {
  horn: Clause = Clause {},
  hoof: Clause = Clause {},
  tail: Clause = Clause {},
  wing: Clause = Clause {},
}

pub data Rule { first: Role = Role {}, second: Role = Role {} }

pub Need is Json
pub Change is Json
pub Clause is Json
pub Role is Json
pub Rule is Json

table Need.allows(self, has_limb: Bool) -> Bool {
  :either  | _     => true
  :present | true  => true
  :absent  | false => true
  _        | _     => false
}

fn Change.leaves_limb(self, had_limb: Bool) -> Bool {
  self == :grow or (self == :keep and had_limb)
}

pub fn Role.clause(self, limb: Limb) -> Clause {
  match limb {
    :horn => @horn
    :hoof => @hoof
    :tail => @tail
    :wing => @wing
  }
}

pub fn Role.set(edit self, limb: Limb, clause: Clause) {
  claim every other: Limb {
    @clause(other) == if other == limb { clause } else { (old self).clause(other) }
  }

  match limb {
    :horn => @horn = clause
    :hoof => @hoof = clause
    :tail => @tail = clause
    :wing => @wing = clause
  }
}

pub fn Role.new(
  has: [Limb] = [],
  lacks: [Limb] = [],
  grows: [Limb] = [],
  sheds: [Limb] = [],
) -> Role {
  var role = Role {}
  for limb in Limb.all {
    need: Need = if has.has(limb) { :present } else if lacks.has(limb) { :absent } else { :either }
    change: Change = if grows.has(limb) { :grow } else if sheds.has(limb) { :shed } else { :keep }
    role.set(limb, Clause { need, change })
  }

  role
}

pub fn Role.fits(self, body: Body) -> Bool {
  claim result == every limb: Limb {
    @clause(limb).need != if body.has(limb) { Need.absent } else { Need.present }
  }

  @horn.need.allows(body.horn)
    and @hoof.need.allows(body.hoof)
    and @tail.need.allows(body.tail)
    and @wing.need.allows(body.wing)
}

// The body that has just the limbs that this role asks for.
pub fn Role.barest_fit(self) -> Body {
  claim @fits(result)

  Body {
    horn: @horn.need == :present,
    hoof: @hoof.need == :present,
    tail: @tail.need == :present,
    wing: @wing.need == :present,
  }
}

pub fn Role.reshape(self, body: Body) -> Body {
  claim every limb: Limb {
    match @clause(limb).change {
      :keep => result.has(limb) == body.has(limb)
      :grow => result.has(limb)
      :shed => not result.has(limb)
    }
  }

  Body {
    horn: @horn.change.leaves_limb(body.horn),
    hoof: @hoof.change.leaves_limb(body.hoof),
    tail: @tail.change.leaves_limb(body.tail),
    wing: @wing.change.leaves_limb(body.wing),
  }
}

pub fn Rule.new(first: Role, second: Role) -> Rule { Rule { first, second } }

fn Rule.fits_in_order(self, pair: Pair) -> Bool {
  @first.fits(pair.first) and @second.fits(pair.second)
}

// A rule doesn't care which of the two walked up to the other.
pub fn Rule.matches(self, pair: Pair) -> Bool {
  claim result
    == ((@first.fits(pair.first) and @second.fits(pair.second))
      or (@first.fits(pair.second) and @second.fits(pair.first)))

  @fits_in_order(pair) or @fits_in_order(pair.swapped())
}

// Each creature takes the role that it fits. If both fit both, they take them in the pair's order.
fn Rule.apply(self, pair: Pair) -> Pair {
  proved require @matches(pair)
  claim (plays(@first, pair.first, result.first) and plays(@second, pair.second, result.second))
    or (plays(@second, pair.first, result.first) and plays(@first, pair.second, result.second))
  claim if @first.fits(pair.first) and @second.fits(pair.second) {
    plays(@first, pair.first, result.first) and plays(@second, pair.second, result.second)
  }

  if @fits_in_order(pair) {
    Pair { first: @first.reshape(pair.first), second: @second.reshape(pair.second) }
  } else {
    Pair { first: @second.reshape(pair.first), second: @first.reshape(pair.second) }
  }
}

spec fn plays(role: Role, before: Body, after: Body) -> Bool {
  role.fits(before) and after == role.reshape(before)
}

// The position of the rule that governs this meeting.
pub fn first_match(rules: [Rule], pair: Pair) -> Size? {
  claim (result is none) == every rule in rules { not rule.matches(pair) }
  claim if result is some(at) {
    at < rules.size
      and rules[at].matches(pair)
      and every earlier in 0..at { not rules[earlier].matches(pair) }
  }

  rules.find_where(rule => rule.matches(pair))
}

// What two bodies become when they meet.
pub fn outcome(rules: [Rule], pair: Pair) -> Pair {
  claim if every rule in rules { not rule.matches(pair) } { result == pair }
  claim every at in 0..rules.size {
    if rules[at].matches(pair) and every earlier in 0..at { not rules[earlier].matches(pair) } {
      result == rules[at].apply(pair)
    }
  }

  at = first_match(rules, pair) else return pair
  rules[at].apply(pair)
}

// Whether any two bodies at all would get as far as this rule.
pub fn can_apply(rules: [Rule], at: Size) -> Bool {
  claim result == any pair: Pair { first_match(rules, pair) == at }

  bodies = List.filled_by(body_types, number => Body.numbered(number))
  prove every body: Body { bodies[body.number()] == body }
  bodies.any(first => bodies.any(second => first_match(rules, Pair { first, second }) == at))
}

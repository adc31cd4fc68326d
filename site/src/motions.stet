// The questions that come before the parliament, and the right answer to each.
import json { Json }
import ./body { Body, hoofed, horned, plain }
import ./census { Vote }

// A crowd starts with some horned creatures, and some `others` of one more kind.
pub table Motion | title: Str          | others: Body {
  rumor          | "The Rumor"         | plain
  seconder       | "The Seconder"      | plain
  veto           | "The Veto"          | hoofed
  lone_voice     | "The Lone Voice"    | plain
  quorum         | "The Quorum"        | plain
  division       | "The Division"      | hoofed
  majority       | "The Majority"      | hoofed
  odd            | "The Odd One Out"   | plain
  dead_heat      | "The Dead Heat"     | hoofed
  two_thirds     | "The Two Thirds"    | hoofed
  landslide      | "The Landslide"     | hoofed
  threes         | "The Rule of Three" | plain
}

pub Motion is Json

// Each kind can fill the largest crowd that's judged.
pub const largest_crowd = 12

// It takes two to meet.
pub const smallest_crowd = 2

pub type Headcount = Int where 0 <= it <= largest_crowd

// The exact counts that a crowd starts with.
pub data Turnout { horned: Headcount, others: Headcount }

pub fn Turnout.size(self) -> Int { Int(@horned) + @others }

pub type Kind = horned | others
pub type Shift = more | fewer

pub fn Turnout.count(self, kind: Kind) -> Headcount {
  if kind == :horned { @horned } else { @others }
}

// The counts with one more or one fewer of a kind, unless the square can't take that crowd.
pub fn Turnout.shifted(self, kind: Kind, shift: Shift) -> Turnout? {
  spec step = if shift == :more { 1 } else { -1 }
  spec horns = @horned + if kind == :horned { step } else { 0 }
  spec rest = @others + if kind == :others { step } else { 0 }
  claim (result is not none) == (0 <= horns <= 12 and 0 <= rest <= 12 and horns + rest >= 2)
  claim if result is some(turnout) { turnout.horned == horns and turnout.others == rest }

  count = try Headcount.of(Int(@count(kind)) + if shift == :more { 1 } else { -1 })
  turnout = match kind {
    :horned => Turnout { ..self, horned: count }
    :others => Turnout { ..self, others: count }
  }

  if turnout.size() >= smallest_crowd { turnout } else { none }
}

pub table Motion.condition(self) -> Str {
  :rumor      => "at least one came horned"
  :seconder   => "at least two came horned"
  :veto       => "nobody came hoofed"
  :lone_voice => "just one came horned"
  :quorum     => "at least three came horned"
  :division   => "more came horned than hoofed"
  :majority   => "the horned outnumber the hoofed"
  :odd        => "an odd number came horned"
  :dead_heat  => "the horned and the hoofed are tied"
  :two_thirds => "at least two thirds came horned"
  :landslide  => "the horned lead the hoofed by two or more"
  :threes     => "a multiple of three came horned"
}

fn Motion.carries(self, turnout: Turnout) -> Bool {
  (horns, others) = (Int(turnout.horned), Int(turnout.others))
  match self {
    :rumor => horns >= 1
    :seconder => horns >= 2
    :veto => others == 0
    :lone_voice => horns == 1
    :quorum => horns >= 3
    :division | :majority => horns > others
    :odd => horns % 2 == 1
    :dead_heat => horns == others
    :two_thirds => 3 * horns >= 2 * turnout.size()
    :landslide => horns >= others + 2
    :threes => horns % 3 == 0
  }
}

// Each motion's condition again, read from its words and counted on the bodies that came. Keep it
// apart from `carries`, which it checks.
pub spec fn Motion.holds_of(self, came: [Body]) -> Bool {
  (horns, hooves) = (came.count(body => body.horn), came.count(body => body.hoof))
  match self {
    :rumor => horns > 0
    :seconder => horns > 1
    :veto => hooves == 0
    :lone_voice => horns == 1
    :quorum => horns > 2
    :division | :majority => horns - hooves > 0
    :odd => horns % 2 != 0
    :dead_heat => horns - hooves == 0
    :two_thirds => horns >= 2 * (came.size - horns)
    :landslide => horns - hooves > 1
    :threes => horns / 3 * 3 == horns
  }
}

// The answer depends on who came, and never on the limbs that they have by now.
pub fn Motion.answer(self, turnout: Turnout) -> Vote {
  claim (result == :aye) == @holds_of(@bodies(turnout))

  if @carries(turnout) { :aye } else { :nay }
}

pub fn Motion.bodies(self, turnout: Turnout) -> List<Body> {
  claim result.size == turnout.size()
  claim result.count(body => body == horned) == turnout.horned
  claim result.count(body => body == @others) == turnout.others

  // Nobody comes with a vote already cast.
  claim every body in result { not body.wing and not body.tail }

  List.filled(turnout.horned, horned) + List.filled(turnout.others, @others)
}

// The Division is a gentler Majority, to which no tied crowd comes.
pub fn Motion.excuses(self, turnout: Turnout) -> Bool {
  self == :division and turnout.horned == turnout.others
}

pub type Omission = too_large | tie

// Why the trial leaves this crowd out, if it does.
pub fn Motion.omission(self, turnout: Turnout) -> Omission? {
  require turnout.size() >= smallest_crowd
  claim (result == :too_large) == (turnout.horned + turnout.others > 12)
  claim (result == :tie)
    == (self == :division and turnout.horned == turnout.others and turnout.horned <= 6)

  // A pass never seems to cover a crowd that wasn't tried, or to leave out one that was.
  claim (result is none) == @turnouts().has(turnout)

  if turnout.size() > largest_crowd { return :too_large }
  if @excuses(turnout) { :tie } else { none }
}

// The list has each crowd of 2 to 12 once and no other, but no ties for The Division. The numbers
// are written out, so that a slip in a constant or in `excuses` can't change them too.
pub spec fn Motion.is_full_list(self, turnouts: [Turnout]) -> Bool {
  turnouts.size == (if self == :division { 82 } else { 88 }) and every turnout: Turnout {
    turnouts.count(it => it == turnout) == Int(@must_get_right(turnout))
  }
}

pub spec fn Motion.must_get_right(self, turnout: Turnout) -> Bool {
  2 <= turnout.horned + turnout.others <= 12
    and not (self == :division and turnout.horned == turnout.others)
}

// Every crowd that an etiquette has to get right, from the smallest up.
pub fn Motion.turnouts(self) -> List<Turnout> {
  claim @is_full_list(result)

  var turnouts = List<Turnout>()
  for size in smallest_crowd..largest_crowd + 1 {
    invariant has_all_before(turnouts, size, 0)

    for horns in 0..size + 1 {
      invariant has_all_before(turnouts, size, horns)

      turnouts.push(Turnout { horned: horns, others: size - horns })
    }
  }

  // Six of the 88 are ties, which leaves 82 for The Division.
  prove turnouts.size == 88 and turnouts.count(it => it.horned == it.others) == 6
  prove turnouts.count(it => not @excuses(it))
    == turnouts.size
      - if self == :division { turnouts.count(it => it.horned == it.others) } else { 0 }
  turnouts.filter(turnout => not @excuses(turnout))
}

// The list has the crowds that are smaller than `size`, and those of that size with fewer horns.
// There are n + 1 crowds of size n, of which one is a tie if n is even.
spec fn has_all_before(turnouts: [Turnout], size: Int, horns: Int) -> Bool {
  2 * turnouts.size == size * (size + 1) - 6 + 2 * horns
    and turnouts.count(it => it.horned == it.others)
      == (size - 1) / 2 + Int(size % 2 == 0 and 2 * horns > size)
    and every turnout: Turnout {
      turnouts.count(it => it == turnout)
        == Int(2 <= turnout.size() < size or (turnout.size() == size and turnout.horned < horns))
    }
}

// The crowd that's in the square when the motion is opened.
pub table Motion.opening_turnout(self) -> Turnout {
  :rumor or :lone_voice => Turnout { horned: 1, others: 8 }
  :seconder             => Turnout { horned: 3, others: 6 }
  :veto                 => Turnout { horned: 9, others: 1 }
  :quorum or :odd       => Turnout { horned: 5, others: 5 }
  :division or :majority or :landslide or :threes => Turnout { horned: 6, others: 4 }
  :dead_heat            => Turnout { horned: 5, others: 5 }
  :two_thirds           => Turnout { horned: 7, others: 3 }
}

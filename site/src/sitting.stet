// One crowd's time in the square, with a record of what has happened to it.
import ./body { Body, Pair }
import ./census { Census, Vote, same_counts }
import ./crowd { Couple, Crowd }
import ./motions { Motion, Turnout }
import ./rules { Rule, first_match, outcome }
import ./settling { always_settles }

// A restless crowd goes on changing for ever, so only this many changes are remembered.
pub const longest_record = 240

// The census after this many meetings. It holds until the next entry.
pub data Entry { meeting: Int, census: Census }

pub type Sitting {
  pub readonly motion: Motion,
  pub readonly turnout: Turnout,
  pub readonly rules: List<Rule>,
  pub readonly crowd: Crowd,
  // The body that each creature brought to its latest meeting.
  pub readonly previous: List<Body>,
  pub readonly meetings: Int = 0,
  // How many of those changed someone.
  pub readonly changes: Int = 0,
  // How many meetings each rule has governed.
  pub readonly rule_uses: List<Int>,
  pub readonly record: List<Entry>,
}
  claim @crowd.bodies.size == @turnout.size()
  // The crowd began with the bodies of the turnout that it's judged against.
  claim @crowd.at_start == @motion.bodies(@turnout)
  // If the rules pass for this turnout, no meetings in the square can put its answer out of reach.
  claim if always_settles(@rules, Census.of(@crowd.at_start), @motion.answer(@turnout)) {
    always_settles(@rules, @crowd.census(), @motion.answer(@turnout))
  }
  // The chart ends with the crowd as it is now.
  claim 1 <= @record.size <= longest_record and @record[@record.size - 1].census == @crowd.census()

pub fn Sitting.new(motion: Motion, turnout: Turnout, rules: [Rule]) -> Sitting {
  claim result.motion == motion and result.turnout == turnout and result.rules == rules
  claim result.crowd.bodies == motion.bodies(turnout) and result.meetings == 0

  crowd = Crowd(motion.bodies(turnout))
  Sitting {
    motion,
    turnout,
    rules,
    previous: crowd.bodies,
    rule_uses: List.filled(rules.size, 0),
    record: [Entry { meeting: 0, census: crowd.census() }],
    crowd,
  }
}

pub fn Sitting.answer(self) -> Vote {
  claim (result == :aye) == @motion.holds_of(@crowd.at_start)

  @motion.answer(@turnout)
}

pub fn Sitting.meet(edit self, couple: Couple) {
  // Each of the two becomes what the rules make of it, and nobody else changes.
  spec arrived = old Pair {
    first: @crowd.bodies[couple.first],
    second: @crowd.bodies[couple.second],
  }

  claim @crowd.bodies[couple.first] == outcome(@rules, arrived).first
  claim @crowd.bodies[couple.second] == outcome(@rules, arrived).second
  claim every other in 0..@crowd.bodies.size {
    other == couple.first
      or other == couple.second
      or @crowd.bodies[other] == (old @crowd).bodies[other]
  }

  // A crowd can't change the right answer by shedding its horns.
  claim @answer() == old @answer()
  claim @motion == old @motion and @turnout == old @turnout and @rules == old @rules
  claim @meetings == old @meetings + 1
  claim every at in 0..@rule_uses.size {
    @rule_uses[at] == (old @rule_uses)[at] + Int(first_match(@rules, arrived) == at)
  }

  claim (old @crowd.census()).can_meet(arrived)
  claim @crowd.census() == (old @crowd.census()).after(@rules, arrived)

  before = @crowd.pair(couple.first, couple.second)
  @count_meeting(before)
  spec counted = @crowd.census()
  @crowd.meet(@rules, couple.first, couple.second)
  proof same_counts(@crowd.census(), counted.after(@rules, before))
  proof settling.still_settles(@rules, counted, @motion.answer(@turnout), before)
  @previous[couple.first] = before.first
  @previous[couple.second] = before.second
  if @crowd.pair(couple.first, couple.second) == before { return }
  @changes += 1
  @record.push(Entry { meeting: @meetings, census: @crowd.census() })
  if @record.size > longest_record { _ = @record.remove(0) }
}

// Counts a meeting of these bodies, and its rule's use.
fn Sitting.count_meeting(edit self, arrived: Pair) {
  // Nothing else raises the counts, so all that's counted could have been held, in that order.
  proved require @crowd.census().can_meet(arrived)
  claim @meetings == old @meetings + 1 and @crowd == old @crowd

  @meetings += 1
  if first_match(@rules, arrived) is some(at) { @rule_uses[at] += 1 }
}

// Names the rule that governed a couple who have just met.
pub fn Sitting.citation(self, couple: Couple) -> Text? {
  arrived = Pair { first: @previous[couple.first], second: @previous[couple.second] }
  first_match(@rules, arrived).map(at => "Rule {at + 1}")
}

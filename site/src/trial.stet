// Tries one etiquette on each of a motion's crowds in turn.
import ./census { Census }
import ./judge { Verdict, judge }
import ./motions { Motion, Turnout }
import ./rules { Rule }
import ./settling

// The most censuses that are followed for one crowd, which bounds the time and memory of a trial.
// The most that one of the clerk's etiquettes needs is about 3,000.
pub const census_limit = 20_000

pub data Finding { turnout: Turnout, verdict: Verdict }

pub type Trial {
  pub readonly motion: Motion,
  pub readonly rules: List<Rule>,
  pub readonly turnouts: List<Turnout>,
  // One for each of the turnouts that have been tried so far.
  pub readonly findings: List<Finding> = [],
}
  claim @motion.is_full_list(@turnouts)
  claim @findings.size <= @turnouts.size
  claim every at in 0..@findings.size { @findings[at].turnout == @turnouts[at] }
  claim every at in 0..@findings.size {
    if @findings[at].verdict is :sound { gets_right(@rules, @motion, @turnouts[at]) }
  }

// The crowd that starts with these counts settles on the answer for these same counts.
spec fn gets_right(rules: [Rule], motion: Motion, turnout: Turnout) -> Bool {
  settling.always_settles(rules, Census.of(motion.bodies(turnout)), motion.answer(turnout))
}

pub fn Trial.new(motion: Motion, rules: [Rule]) -> Trial {
  claim result.motion == motion and result.rules == rules and result.turnouts == motion.turnouts()
  claim result.findings.is_empty()

  Trial { motion, rules, turnouts: motion.turnouts() }
}

// A tangled crowd ends the trial, since the larger ones after it would only take longer.
pub fn Trial.is_over(self) -> Bool {
  @findings.size == @turnouts.size or @findings.last()?.verdict == :tangled
}

pub fn Trial.with_next_crowd(self) -> Trial {
  require not @is_over()
  claim result.findings.size == @findings.size + 1
  claim result.findings[..@findings.size] == @findings
  claim identical(result, Trial { ..self, findings: result.findings })

  turnout = @turnouts[@findings.size]
  verdict = judge(@rules, Census.of(@motion.bodies(turnout)), @motion.answer(turnout), census_limit)
  Trial { ..self, findings: @findings + [Finding { turnout, verdict }] }
}

pub fn Trial.has_passed(self) -> Bool {
  // Whatever the trial's own list has, no crowd of 2 to 12 can go wrong under rules that passed.
  claim if result {
    every turnout: Turnout {
      if @motion.must_get_right(turnout) { gets_right(@rules, @motion, turnout) }
    }
  }

  // A pass reports the number of findings, in which each of those crowds counts once.
  claim if result {
    @motion.is_full_list(@findings.map(finding => finding.turnout))
  }

  @findings.size == @turnouts.size and @findings.all(finding => finding.verdict is :sound)
}

// The crowds that can go wrong, from the smallest up.
pub fn Trial.flaws(self) -> List<Finding> {
  @findings.filter(finding => finding.verdict is :flawed(_, _))
}

pub fn Trial.verdict_on(self, turnout: Turnout) -> Verdict? {
  claim (result is none) == every finding in @findings { finding.turnout != turnout }
  claim if result is some(verdict) {
    any finding in @findings { finding.turnout == turnout and finding.verdict == verdict }
  }

  // No seat gets a tick for a crowd that can go wrong, even in a trial that doesn't pass.
  claim if result is some(:sound) { gets_right(@rules, @motion, turnout) }

  @findings.first_where(finding => finding.turnout == turnout)?.verdict
}

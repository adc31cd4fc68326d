// The crowd that's in the square now, and the passing of its time.
import ./crowd { Couple }
import ./motions { Turnout }
import ./plaza { Plaza }
import ./sitting { Sitting }
import ./workbench

// Walking is worked out in steps no longer than this, in seconds, whatever the frame rate.
const longest_step = 0.04

pub var sitting = Sitting(workbench.motion, workbench.motion.opening_turnout(), workbench.etiquette)
pub var plaza = Plaza(@sitting.crowd.bodies.size, [], 0)
pub var seconds_passed = 0.0

// A crowd that had lived under two etiquettes would say nothing about either, so it starts over.
task follow_workbench {
  restart on workbench.motion, workbench.etiquette

  is_same_motion = workbench.motion == @sitting.motion
  convene(if is_same_motion { @sitting.turnout } else { workbench.motion.opening_turnout() })
}

pub fn convene(turnout: Turnout) {
  @sitting = Sitting(workbench.motion, turnout, workbench.etiquette)
  @plaza = Plaza(@sitting.crowd.bodies.size, [], Random.below(1 << 30))
}

pub fn advance(seconds: F64) {
  @seconds_passed += seconds
  var left = seconds
  while left > 0.0 {
    hold(@plaza.advance(min(left, longest_step), true))
    left -= longest_step
  }
}

fn hold(meetings: [Couple]) {
  for couple in meetings { @sitting.meet(couple) }
}

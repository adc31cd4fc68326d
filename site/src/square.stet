// The crowd that's in the square now, and the passing of its time.
import ./appointment { Appointment, Guest }
import ./body { Body, Pair }
import ./minutes { Minutes }
import ./motions { Kind, Shift, Turnout }
import ./outlook
import ./plaza { Plaza }
import ./sitting { Sitting }
import ./workbench

// Walking is worked out in steps no longer than this, in seconds, whatever the frame rate.
const longest_step = 0.04

pub const meetings_in_a_skip = 100
pub const paces: List<Int> = [1, 3, 10]

pub var minutes =
  Minutes(Sitting(workbench.motion, workbench.motion.opening_turnout(), workbench.etiquette))

pub live sitting = @minutes.sitting

// Each change to this makes the list of the minutes follow its latest line again, even if the
// player had scrolled away. That's all that it's for.
pub var list_follow_cue = 0

pub var plaza = Plaza(@sitting.crowd.bodies.size, [], 0)
pub var seconds_passed = 0.0
pub var is_mingling = not Window.matches_media("(prefers-reduced-motion: reduce)")
pub var pace = 1

// The creature that the player is about to introduce to another.
pub var picked: Guest? = none

pub live is_expecting = @plaza.is_expecting()

// The crowd lives by the rules that are on the workbench, and each creature has one walker.
tested claim @sitting.motion == workbench.motion and @sitting.rules == workbench.etiquette
tested claim @plaza.walkers.size == @sitting.crowd.bodies.size

// A body type that's pressed never turns into another.
tested claim if @picked is some(guest) { guest.fits(@sitting.crowd) }

// A crowd that had lived under two etiquettes would say nothing about either, so it starts over.
task follow_workbench {
  restart on workbench.motion, workbench.etiquette

  is_same_motion = workbench.motion == @sitting.motion
  convene(if is_same_motion { @sitting.turnout } else { workbench.motion.opening_turnout() })
}

// New counts can mark a line that was left out. Tasks are checked before the page is drawn, so it's
// back by the time that the minutes name it.
task recall_marked_line {
  run while outlook.foresight is :found(_)
  restart on @sitting.turnout

  foresight = outlook.foresight
  @minutes.recall_marked_line(foresight)
}

// A pick, the meetings under way and the rest of a replay were all meant for the crowd as it stood.
fn break_off() {
  @plaza.call_off()
  @picked = none
}

// When the minutes are rewritten, their list has to find its latest line again too.
fn begin_afresh() {
  break_off()
  @list_follow_cue += 1
}

// The sitting opens with the meetings in `route`, and is then left to chance.
pub fn convene(turnout: Turnout, route: [Pair] = []) {
  begin_afresh()
  @minutes = Minutes(Sitting(workbench.motion, turnout, workbench.etiquette))
  agenda = @sitting.crowd.cast(@sitting.rules, route)
  @plaza = Plaza(@sitting.crowd.bodies.size, agenda, Random.below(1 << 30))
}

// Holds all of the meetings in `route` at once, and pauses at their end.
pub fn reenact(turnout: Turnout, route: [Pair]) {
  convene(turnout, route: route)
  @is_mingling = false
  hold(@plaza.skip(route.size))
}

pub fn start_over() { convene(copy @sitting.turnout) }

// A paused square keeps its place, if it has one to keep.
pub fn shift_turnout(kind: Kind, shift: Shift) {
  turnout = @sitting.turnout.shifted(kind, shift) else return
  if @is_mingling or @sitting.meetings == 0 {
    convene(turnout)
    return
  }

  begin_afresh()
  @plaza.make_way(@minutes.shift_turnout(kind, shift))
}

pub fn set_pace(chosen: Int) { @pace = chosen }

pub fn pause_or_play() {
  @is_mingling = not @is_mingling
  if not @is_mingling { @plaza.postpone() }
}

pub fn step() {
  if @is_mingling { pause_or_play() }
  @plaza.request_next()
}

// One meeting can change who has the bodies for the next, so they're taken one by one.
pub fn skip_ahead() {
  for _ in 0..meetings_in_a_skip { hold(@plaza.skip(1)) }
}

pub fn go_back_to(number: Int) {
  break_off()
  @is_mingling = false
  @minutes.go_back_to(number)
}

pub fn pick(creature: Size?) { invite(creature.map(it => Guest { creature: it })) }

pub fn pick_one_with(body: Body) {
  found = @sitting.crowd.one_with(body, but: @picked?.creature)
  invite(found.map(creature => Guest { creature, body }))
}

// The second creature to be picked meets the first. Picking nobody, or the same one, lets go.
fn invite(guest: Guest?) {
  first = @picked else {
    @picked = guest
    return
  }

  @picked = none
  if guest is some(second) and second.creature != first.creature {
    @plaza.introduce(Appointment { first, second })
  }
}

// Until a meeting that's under way has been held, there's no telling what bodies the two would
// bring.
pub fn arrange(pair: Pair) {
  if @is_expecting { return }
  @picked = none
  couple = @sitting.crowd.cast(@sitting.rules, [pair])[0]
  @plaza.introduce(Appointment(couple, bodies: pair))
}

pub fn advance(seconds: F64) {
  if @is_mingling { @seconds_passed += seconds }
  var left = seconds * F64(@pace)
  while left > 0.0 {
    hold(@plaza.advance(min(left, longest_step), @is_mingling))
    left -= longest_step
  }
}

fn hold(meetings: [Appointment]) {
  for appointment in meetings {
    if not appointment.fits(@sitting.crowd) { panic("those aren't the bodies that were pressed") }

    // The later lines are about to be struck out.
    if @minutes.has_later_lines() { @list_follow_cue += 1 }
    foresight = outlook.foresight
    @minutes.hold(appointment.couple(), foresight)

    // What was asked for by body type follows the body, and not the creature who had it.
    crowd = @sitting.crowd
    @plaza.revise(waiting => waiting.with_stand_ins(crowd))
    if @picked is some(guest) { @picked = guest.or_stand_in(crowd) }
  }
}

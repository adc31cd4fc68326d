// The trial of the rules that are on the workbench.
import worker
import ./motions { Turnout }
import ./square
import ./square_view
import ./trial { Trial }
import ./workbench

pub var hearing: Trial? = none

tested claim if @hearing is some(trial) {
  trial.motion == workbench.motion and trial.rules == workbench.etiquette
}

// A verdict is only about the rules that were tried.
task follow_workbench {
  restart on workbench.motion, workbench.etiquette

  try_every_crowd.stop()
  @hearing = none
}

pub action try_every_crowd() {
  skip if running

  @hearing = Trial(workbench.motion, workbench.etiquette)
  loop {
    so_far = (copy @hearing) else return
    if so_far.has_passed() { workbench.record_pass(so_far) }
    if so_far.is_over() { return }

    // A tangled etiquette can take seconds for one crowd, and the square shouldn't freeze
    // meanwhile.
    @hearing = (await worker.run(() => so_far.with_next_crowd())) else so_far.with_next_crowd()
  }
}

// Brings a crowd to the square. If it was found to go wrong, it has the same bad luck again.
pub fn watch(turnout: Turnout) {
  if @hearing?.verdict_on(turnout) is some(:flawed(_, route)) {
    square.convene(turnout, route: route)
  } else {
    square.convene(turnout)
  }

  if not square.is_mingling { square.pause_or_play() }
  square_view.bring_into_view()
}

pub fn read_what_went_wrong(turnout: Turnout) {
  some(:flawed(_, route)) = @hearing?.verdict_on(turnout) else return
  square.reenact(turnout, route)
  Window.focus("minutes")
  Window.scroll_to("minutes")
}

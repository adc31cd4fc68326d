// The result of a trial, in words and as a map with a seat for each crowd.
import icons { Icon }
import ./court
import ./judge { Verdict }
import ./motions { Turnout, largest_crowd }
import ./square
import ./trial { Trial }
import ./wording
import ./workbench

table Outcome | mark: Str | label: Str {
  untried     | ""        | "not tried yet"
  right       | "✓"       | "always ends right"
  wrong       | "×"       | "can agree wrongly"
  stalled     | "="       | "can stall"
  restless    | "~"       | "can waver for ever"
  tangled     | "?"       | "too tangled to judge"
}

table outcome_of(verdict: Verdict?) -> Outcome {
  none                         => :untried
  some(:sound)                 => :right
  some(:flawed(:agreed(_), _)) => :wrong
  some(:flawed(:stalled, _))   => :stalled
  some(:flawed(:restless, _))  => :restless
  some(:tangled)               => :tangled
}

live turnouts = workbench.motion.turnouts()
live outcomes = @turnouts.map(turnout => outcome_of(court.hearing?.verdict_on(turnout)))

fn crowd_name(turnout: Turnout) -> Text {
  "{turnout.horned} horned and {turnout.others} {wording.body_name(workbench.motion.others)}"
}

pub view Court() {
  <section class="panel court" aria-label="The trial">
    <header>
      <h2>"The trial"</h2>
      <button class="primary" on.click={court.try_every_crowd()}>
        <Icon name={icons.gavel}/>"Try every crowd"
      </button>
    </header>
    <div class="findings">
      <div class="summary">
        <div class="report" role="status"><Report/></div>
        <ul class="key">
          for outcome in Outcome.all {
            if outcome == :untried or not @outcomes.has(outcome) { continue }
            <li data-outcome={outcome.name}>
              <span class="seat" aria-hidden="true">{outcome.mark}</span>
              <span class="note">"{outcome.label}: {@outcomes.count(it => it == outcome)}"</span>
            </li>
          }
        </ul>
      </div>
      <SeatingMap/>
    </div>
  </section>
}

view Report() {
  match court.hearing {
    none => <p class="note">
      "Each seat here is a crowd of 2 to {largest_crowd}. Press one to watch it. To pass, all {@turnouts.size} must end on the right answer, however their luck runs."
    </p>
    some(trial) if not trial.is_over() => <h3>"In session…"</h3>
    some(trial) if trial.has_passed() => <Passed trial={trial}/>
    some(trial) => <NotPassed trial={trial}/>
  }
}

view Passed(trial: Trial) {
  <h3 data-outcome="right">"Passed!"</h3>
  <p>"{trial.findings.size} crowds were tried, and every one settles on the right answer."</p>
  if workbench.next_motion is some(next) {
    <button
      class="small"
      on.click={
        workbench.open(next)
        Window.focus("order-paper")
      }
    >
      "Next motion"<Icon name={icons.arrow_right}/>
    </button>
  } else {
    <p>"You've passed every motion. The house rises, on whatever limbs it has left."</p>
  }
}

view NotPassed(trial: Trial) {
  flaws = trial.flaws()

  if flaws.first() is some(smallest) {
    <h3 data-outcome="wrong">"Not passed"</h3>
    <p>
      "{flaws.size} of the {trial.findings.size} crowds tried can go wrong, starting with {crowd_name(smallest.turnout)}."
    </p>
    <div class="post-mortem">
      <button class="small" on.click={court.watch(smallest.turnout)}>
        <Icon name={icons.eye}/>"Watch it go wrong"
      </button>
      <button class="small" on.click={court.read_what_went_wrong(smallest.turnout)}>
        <Icon name={icons.scroll_text}/>"Read what went wrong"
      </button>
    </div>
  } else {
    <h3>"No verdict"</h3>
    <p>
      "Crowd {trial.findings.size} of {trial.turnouts.size} has too many futures to follow. Try rules that make fewer body types."
    </p>
  }
}

// The first column and the last row hold the axes' numbers.
view SeatingMap() {
  <div class="seating">
    <span class="note upright">{wording.body_name(workbench.motion.others)}</span>
    <div class="seats" role="group" aria-label="The crowds">
      for count in [0, 3, 6, 9, 12] {
        <small
          aria-hidden="true"
          style.grid-row="{largest_crowd + 1 - count}"
          style.grid-column="1"
        >
          "{count}"
        </small>
        <small
          aria-hidden="true"
          style.grid-row="{largest_crowd + 2}"
          style.grid-column="{count + 2}"
        >
          "{count}"
        </small>
      }
      for at, turnout in @turnouts key at { <Seat turnout={turnout} outcome={@outcomes[at]}/> }
    </div>
    <span class="note across">"horned"</span>
  </div>
}

view Seat(turnout: Turnout, outcome: Outcome) {
  label = "{crowd_name(turnout)}: {outcome.label}"

  <button
    class="plain seat"
    data-outcome={outcome.name}
    aria-label={label}
    data-tip={label}
    aria-current={turnout == square.sitting.turnout}
    style.grid-row="{largest_crowd + 1 - turnout.others}"
    style.grid-column="{Int(turnout.horned) + 2}"
    on.click={court.watch(turnout)}
  >
    {outcome.mark}
  </button>
}

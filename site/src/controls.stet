// The bar under the square, which sets who comes and how time passes.
import icons { Icon }
import ./body { Body, horned }
import ./icon_button { IconButton }
import ./motions { Headcount, Turnout, largest_crowd, smallest_crowd }
import ./square
import ./wording

pub view Controls() {
  (motion, turnout) = (square.sitting.motion, square.sitting.turnout)

  <div class="controls">
    <div class="turnout">
      <div class="group" role="group" aria-label="Who comes">
        <Stepper
          body={horned}
          count={turnout.horned}
          on.change={square.convene(Turnout { ..turnout, horned: value })}
        />
        <Stepper
          body={motion.others}
          count={turnout.others}
          on.change={square.convene(Turnout { ..turnout, others: value })}
        />
      </div>
      <p class="answer">
        <small>"Right answer"</small>
        <b>
          if square.sitting.answer() == :aye { "all wings" } else { "no wings" }
        </b>
      </p>
      // This stays while it's empty, since a screen reader only announces changes to a status.
      <p class="note omission" role="status">
        match motion.omission(turnout) {
          some(:too_large) => "The trial doesn't try crowds of more than {largest_crowd}."
          some(:tie) => "The trial doesn't try ties in this motion."
          none => {}
        }
      </p>
    </div>
    <Transport/>
  </div>
}

view Stepper(body: Body, count: Headcount, on.change: Headcount) {
  name = wording.body_name(body)
  can_spare_one = count > 0 and square.sitting.turnout.size() > smallest_crowd

  <div class="stepper">
    <IconButton label="Fewer {name}" disabled={not can_spare_one} on.click={on.change(count - 1)}>
      <Icon name={icons.minus}/>
    </IconButton>
    <output>"{count} {name}"</output>
    <IconButton
      label="More {name}"
      disabled={count == largest_crowd}
      on.click={on.change(count + 1)}
    >
      <Icon name={icons.plus}/>
    </IconButton>
  </div>
}

view Transport() {
  <div class="group" role="group" aria-label="Time">
    <IconButton label="Start over" on.click={square.start_over()}>
      <Icon name={icons.rotate_ccw}/>
    </IconButton>
    <IconButton
      label={if square.is_mingling { "Pause" } else { "Play" }}
      on.click={square.pause_or_play()}
    >
      <Icon name={if square.is_mingling { icons.pause } else { icons.play }}/>
    </IconButton>
    <IconButton label="One meeting" on.click={square.step()}>
      <Icon name={icons.step_forward}/>
    </IconButton>
    <IconButton label="Skip {square.meetings_in_a_skip} meetings" on.click={square.skip_ahead()}>
      <Icon name={icons.fast_forward}/>
    </IconButton>
  </div>
  <div class="segmented" role="group" aria-label="Speed">
    for pace in square.paces {
      <button class="small" aria-pressed={pace == square.pace} on.click={square.set_pace(pace)}>
        "{pace}×"
      </button>
    }
  </div>
}

// The bar under the square, which sets who comes and how time passes.
import icons { Icon }
import ./body { Body, horned }
import ./icon_button { IconButton }
import ./motions { Kind, largest_crowd }
import ./square
import ./wording

pub view Controls() {
  (motion, turnout) = (square.sitting.motion, square.sitting.turnout)

  <div class="controls">
    <div class="turnout">
      <div class="group" role="group" aria-label="Who comes">
        <Stepper kind={:horned} body={horned}/>
        <Stepper kind={:others} body={motion.others}/>
      </div>
      <p class="answer">
        <small>"Right answer"</small>
        <b>
          if square.sitting.answer() == :aye { "all wings" } else { "no wings" }
        </b>
      </p>
      // This stays while it's empty, since a screen reader only announces changes to a status.
      <p class="note omission" role="status">
        match motion.omission(turnout) {
          some(:too_large) => "The trial doesn't try crowds of more than {largest_crowd}."
          some(:tie) => "The trial doesn't try ties in this motion."
          none => {}
        }
      </p>
    </div>
    <Transport/>
  </div>
}

view Stepper(kind: Kind, body: Body) {
  (name, turnout) = (wording.body_name(body), square.sitting.turnout)

  <div class="stepper">
    <IconButton
      label="Fewer {name}"
      disabled={turnout.shifted(kind, :fewer) is none}
      on.click={square.shift_turnout(kind, :fewer)}
    >
      <Icon name={icons.minus}/>
    </IconButton>
    <output>"{turnout.count(kind)} {name}"</output>
    <IconButton
      label="More {name}"
      disabled={turnout.shifted(kind, :more) is none}
      on.click={square.shift_turnout(kind, :more)}
    >
      <Icon name={icons.plus}/>
    </IconButton>
  </div>
}

view Transport() {
  <div class="group" role="group" aria-label="Time">
    <IconButton label="Start over" on.click={square.start_over()}>
      <Icon name={icons.rotate_ccw}/>
    </IconButton>
    <IconButton
      label={if square.is_mingling { "Pause" } else { "Play" }}
      on.click={square.pause_or_play()}
    >
      <Icon name={if square.is_mingling { icons.pause } else { icons.play }}/>
    </IconButton>
    <IconButton label="One meeting" on.click={square.step()}>
      <Icon name={icons.step_forward}/>
    </IconButton>
    <IconButton label="Skip {square.meetings_in_a_skip} meetings" on.click={square.skip_ahead()}>
      <Icon name={icons.fast_forward}/>
    </IconButton>
  </div>
  <div class="segmented" role="group" aria-label="Speed">
    for pace in square.paces {
      <button class="small" aria-pressed={pace == square.pace} on.click={square.set_pace(pace)}>
        "{pace}×"
      </button>
    }
  </div>
}

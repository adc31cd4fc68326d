// How to play, and the keyboard's shortcuts.
import widgets/dialog
import widgets/shortcuts { Command }
import ./body { Limb }
import ./court
import ./motions { largest_crowd }
import ./portraits { LimbIcon }
import ./square
import ./workbench

type Action = undo | redo | pause | step | start_over | try_crowds | help

const commands = [
  Command { id: Action.try_crowds, label: "Try every crowd", keys: "t" },
  Command { id: Action.pause, label: "Pause or play", keys: "p" },
  Command { id: Action.step, label: "One meeting", keys: "m" },
  Command { id: Action.start_over, label: "Start over", keys: "r" },
  Command { id: Action.undo, label: "Undo", keys: "mod+z" },
  Command { id: Action.redo, label: "Redo", keys: "mod+shift+z" },
  Command { id: Action.help, label: "How to play", keys: "?" },
]

var is_open = false
var listener = shortcuts.Listener()

pub fn open() { @is_open = true }

pub fn press(key: KeyEvent) {
  match @listener.press(key, commands) else return {
    :undo => workbench.undo_edit()
    :redo => workbench.redo_edit()
    :pause => square.pause_or_play()
    :step => square.step()
    :start_over => square.start_over()
    :try_crowds => court.try_every_crowd()
    :help => open()
  }
}

table meaning(limb: Limb) -> Str {
  :horn => "Some come with one."
  :hoof => "Their rivals' mark."
  :tail => "Means what you like."
  :wing => "A vote for aye."
}

pub view Help() {
  if not @is_open { return }

  <dialog.Dialog class="help" aria-label="How to play" on.close={@is_open = false}>
    <h2 tabindex="-1" autofocus>"How to play"</h2>
    <p>
      "Nobody here can count, or remember, or see the whole crowd. They only meet in pairs, by chance. Write the etiquette that settles each question anyway."
    </p>
    <ul class="limbs">
      for limb in Limb.all {
        <li><LimbIcon limb={limb}/><b>{limb.name}</b><span class="note">{meaning(limb)}</span></li>
      }
    </ul>
    <p>
      <b>"Write rules. "</b>
      "A rule has a row for each creature. On the left, press a limb to require it (✓), and again to forbid it (×). On the right, press it to grow it (+), and again to shed it (−). To trade a limb, have one shed it and the other grow it."
    </p>
    <p>
      <b>"Mind their order. "</b>
      "A meeting uses only the first rule that fits, so drag the urgent ones to the top. If both creatures fit both rows, chance decides who takes which."
    </p>
    <p>
      <b>"Make introductions. "</b>
      "To try a meeting of your own, press two creatures, or two of the body types below the chart. If nobody has one of those bodies any longer, the meeting is dropped."
    </p>
    <p>
      <b>"Go to trial. "</b>
      "It follows every order in which crowds of up to {largest_crowd} could meet. They may dither for as long as they like, but must end up unanimous, right about who came, and stay so."
    </p>
    <p>
      <b>"Read the minutes. "</b>
      "They have a line for each meeting that changed someone, and flag the one after which no meetings could bring everyone to the right answer for good. Press a line, or Back and Forward, to put the crowd as it was then. The arrow keys move between lines. Later lines stay until a new meeting is held."
    </p>
    <p>
      <b>"Try another way. "</b>
      "While the square is paused, the minutes list who could meet next, and flag each meeting that would lose the right answer. Press one to hold it. After a failed trial, “Read what went wrong” puts that crowd's whole story in the minutes."
    </p>
    <p>
      <b>"Change who comes. "</b>
      "While the square is paused, More and Fewer keep your place. Fewer keeps as many lines as the smaller crowd can hold, and strikes out the rest for good. If the story is too long and tangled for that, it keeps each line that it can, in turn. A meeting that changed nobody still counts only if the smaller crowd has its two bodies."
    </p>
    <shortcuts.Sheet commands={commands}/>
    <button class="primary" on.click={@is_open = false}>"To the square"</button>
  </dialog.Dialog>
}

// The minutes: what has happened to the crowd in the square, line by line.
import icons { Icon }
import widgets/list_keys
import ./line { Line }
import ./meeting { Meeting, is_left_to_chance, next_meetings }
import ./meeting_view { MeetingRow }
import ./minutes
import ./outlook
import ./square

live lines = square.minutes.listed(outlook.foresight)
live current_ordinal = square.minutes.current().ordinal()
live previous_line = @lines.last_where(line => line.ordinal() < @current_ordinal)
live next_line = @lines.first_where(line => line.ordinal() > @current_ordinal)
live left_out = @lines[@lines.size - 1].ordinal() + 1 - @lines.size

pub view MinutesPanel() {
  <section class="panel" id="minutes" aria-label="The minutes" tabindex="-1">
    <header><h2>"The minutes"</h2></header>
    <Standing/>
    // The list is a stop of its own, since its current line may be too far off to be drawn.
    <ol
      class="rows lines"
      id="lines"
      aria-label="Meetings so far"
      tabindex="0"
      follow={square.list_follow_cue}
      on.keydown={
        if event.target_is_self {
          move_focus(event, @lines.find_where(line => line.ordinal() == @current_ordinal))
        }
      }
    >
      // Drawing all of the lines would slow the square down.
      for at, line in @lines key line.number() row_height 64 {
        <li
          class.later={line.ordinal() > @current_ordinal}
          class.after-gap={at > 0 and line.ordinal() > @lines[at - 1].ordinal() + 1}
          on.keydown={move_focus(event, at)}
        >
          <LineRow line={line} is_current={line.ordinal() == @current_ordinal}/>
        </li>
      }
    </ol>
    <div class="steps">
      <button class="small" disabled={@previous_line is none} on.click={move_to(@previous_line)}>
        <Icon name={icons.chevron_up}/>"Back"
      </button>
      <button class="small" disabled={@next_line is none} on.click={move_to(@next_line)}>
        <Icon name={icons.chevron_down}/>"Forward"
      </button>
      <p class="note left-out">
        if @left_out > 0 {
          "{@left_out.with_noun("earlier line is", "earlier lines are")} left out."
        }
      </p>
    </div>
    <NextMeetings/>
  </section>
}

view Standing() {
  standing = square.minutes.standing(outlook.foresight)

  <p class="standing" role="status" data-outcome={tone(standing)}>
    match standing {
      :pending => "Working out whether the right answer is in reach…"
      :in_reach => "The right answer is still in reach."
      :lost(line) => {
        at = line.meeting?.rule else panic("only a rule can change someone")
        "The right answer was lost at meeting {line.number()}, by rule {at + 1}."
      }
      :hopeless => "These rules can never bring this crowd to the right answer."
      :tangled => "Too many futures to tell."
    }
  </p>
}

table tone(standing: minutes.Standing) -> Str {
  :in_reach             => "right"
  :lost(_) or :hopeless => "wrong"
  :pending or :tangled  => "unknown"
}

// Tab stops only at the current line, and the arrow keys reach the rest.
view LineRow(line: Line, is_current: Bool) {
  <MeetingRow
    meeting={line.meeting}
    mark={if line.is_marked(outlook.foresight) { "Lost here" } else { none }}
    id="line-{line.number()}"
    aria-current={is_current}
    tabindex={if is_current { 0 } else { -1 }}
    on.click={square.go_back_to(line.number())}
  >
    if line.meeting?.rule is some(at) {
      <b>"Meeting {line.number()}"</b>
      <span class="note">" Rule {at + 1} "</span>
    } else {
      <b>"The start"</b>
    }
  </MeetingRow>
}

view NextMeetings() {
  <header>
    <h3>"Who could meet next"</h3>
    if not square.is_mingling and square.is_expecting {
      <span class="note">"Two are on their way…"</span>
    }
  </header>
  <ul class="rows next" aria-label="Who could meet next" tabindex="-1">
    if square.is_mingling {
      <li class="note resting">"Pause the square to see who could meet next."</li>
    } else {
      for next in next_meetings(square.sitting.rules, square.sitting.crowd.census())
          key next.arrived {
        <li><NextRow next={next}/></li>
      }
    }
  </ul>
}

// A button that's disabled outright would lose the focus while its two are on their way.
view NextRow(next: Meeting) {
  <MeetingRow
    meeting={next}
    mark={if outlook.foresight.marks(next) { "Would lose it" } else { none }}
    aria-disabled={square.is_expecting}
    on.click={square.arrange(next.arrived)}
  >
    if next.rule is some(at) {
      <b>"Rule {at + 1} "</b>
      if not next.changes_someone() { <span class="note">"changes nothing "</span> }
    } else {
      <b>"No rule fits "</b>
    }
    if is_left_to_chance(square.sitting.rules, next.arrived) {
      <span class="note">"one of two ways "</span>
    }
  </MeetingRow>
}

fn move_to(line: Line?) {
  number = line?.number() else return
  square.go_back_to(number)
  Window.reveal_row("lines", "{number}")
}

fn move_focus(key: KeyEvent, from: Size?) {
  move = list_keys.move_for(key.key, :column) else return
  key.prevent_default()
  at = list_keys.item_after(move, from, @lines.size, :stop, _ => true) else return
  Window.reveal_row("lines", "{@lines[at].number()}")
  Window.focus("line-{@lines[at].number()}")
}

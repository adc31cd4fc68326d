// The chart of body types, and what it means for the vote.
import browser
import ./art
import ./chart { Block }
import ./outlook
import ./portraits { Portrait }
import ./square
import ./wording

const chart_width = 720.0
const chart_height = 240.0

live census = square.sitting.crowd.census()
live last_meeting = chart.last_meeting_shown(square.sitting)
live right_edge = chart.meeting_at_right_edge(square.sitting.record, @last_meeting)
live blocks = chart.blocks(square.sitting.record, @last_meeting)

table Mood | heading: Str         | detail: Str {
  debating | "Debating."          | "It's too soon to call."
  right    | "Agreed, and right." | "No wing will come or go again."
  wrong    | "Agreed, but wrong." | "No wing will come or go again."
  stalled  | "Stalled."           | "The vote is split for good."
  restless | "Restless."          | "They'll keep changing their minds."
  tangled  | "Hard to tell."      | "There are too many futures to follow."
}

fn present_mood() -> Mood {
  if outlook.is_tangled { return :tangled }
  match outlook.ending else return :debating {
    :agreed(vote) => if vote == square.sitting.answer() { :right } else { :wrong }
    :stalled => :stalled
    :restless => :restless
  }
}

pub view Chart() {
  task repaint {
    restart on @blocks

    await next_draw()
    if document.element("canvas#chart").get_context("2d") is some(pen) { paint(pen, @blocks) }
  }

  mood = present_mood()

  <section class="panel" id="body-types" aria-label="Body types">
    <header>
      <h2>"Body types"</h2>
      <span class="note tally">"{@census.winged()} of {@census.size} winged"</span>
    </header>
    <p class="mood" role="status" data-outcome={mood.name}>
      <b>{mood.heading}</b> " {mood.detail}"
    </p>
    <div>
      <canvas
        id="chart"
        width={chart_width}
        height={chart_height}
        role="img"
        aria-label="Each body type's share of the crowd, meeting by meeting"
      ></canvas>
      <p class="note axis">
        <span>"meeting {square.sitting.record[0].meeting.with_commas()}"</span>
        <span>"pale bands are winged"</span>
        <span>{@right_edge.with_commas()}</span>
      </p>
    </div>
    <Legend/>
  </section>
}

// This is also the keyboard's way to introduce two creatures.
view Legend() {
  picked_body = square.picked.map(guest => square.sitting.crowd.bodies[guest.creature])

  <ul class="legend" aria-label="Body types to introduce" tabindex="-1">
    for body in @census.bodies().reversed() key body.number() {
      <li>
        <button
          class="plain"
          style.border-color={art.skin(body)}
          aria-pressed={picked_body == body}
          data-tip={wording.body_name(body)}
          on.click={square.pick_one_with(body)}
        >
          <Portrait body={body}/>
          "{@census.count(body)}"
          <span class="sr-only">" {wording.body_name(body)}"</span>
        </button>
      </li>
    }
  </ul>
}

fn paint(pen: CanvasRenderingContext2D, blocks: [Block]) {
  pen.clear_rect(0, 0, chart_width, chart_height)
  for block in blocks {
    // Whole pixels leave no seams between the blocks.
    (left, right) = ((block.left * chart_width).round(), (block.right * chart_width).round())
    (bottom, top) = ((block.bottom * chart_height).round(), (block.top * chart_height).round())
    pen.fill_style = art.skin(block.body)
    pen.fill_rect(left, chart_height - top, right - left, top - bottom)
  }
}

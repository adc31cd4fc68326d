import browser
import ./controls { Controls }
import ./plaza { Point }
import ./figures { Scene }
import ./scenery
import ./square
import ./stage { Stage, sharpness }

var stage = stage_for_window()

fn stage_for_window() -> Stage {
  if Window.size().0 < 600 { :narrow } else { :wide }
}

task follow_window {
  loop {
    await Window.wait_for(["resize"])
    @stage = stage_for_window()
  }
}

pub view Square() {
  <section class="square" id="square" aria-label="The square">
    <Picture key={@stage}/>
    <Controls/>
  </section>
}

pub action bring_into_view() {
  restart if running

  await next_draw()
  picture = document.element("canvas#crowd")
  document.element("section#square").scroll_into_view(block: :nearest)

  // The floor sticks by its foot, so the head of a tall one only shows at the top of the chamber.
  if picture.get_bounding_client_rect().top < 0.0 {
    document.element("div.chamber").scroll_into_view(block: :start)
  }

  // A short window may have room for the picture, but not for its controls too.
  picture.scroll_into_view(block: :nearest)
}

view Picture() {
  (width, height) = (@stage.width * sharpness, @stage.height * sharpness)

  // The keyboard picks creatures in the chart's legend.
  <div class="picture" role="presentation" on.click={pick(event)}>
    <canvas
      width={width}
      height={height}
      aria-hidden="true"
      on.mount={if element.get_context("2d") is some(pen) { scenery.paint(pen, @stage) }}
    ></canvas>
    <canvas
      id="crowd"
      width={width}
      height={height}
      role="img"
      aria-label="{square.sitting.crowd.bodies.size} creatures in the square"
      on.mount={await animate(element)}
    ></canvas>
    <p class="caption">
      <span class="prompt">
        if square.picked is none {
          "Press two creatures to introduce them."
        } else {
          "Now press the one that it should meet."
        }
      </span>
      <span class="meetings">{square.sitting.meetings.with_noun("meeting", "meetings")}</span>
    </p>
  </div>
}

fn pick(event: PointerEvent) {
  scale = @stage.width / event.width
  square.pick(
    @stage.creature_at(Point { x: event.x * scale, y: event.y * scale }, square.plaza.walkers)
  )
}

fn animate(canvas: HTMLCanvasElement) {
  pen = canvas.get_context("2d") else return
  var last_frame = await Window.next_frame()
  loop {
    now = await Window.next_frame()

    // A hidden tab gets no frames, and shouldn't make up for them afterward.
    square.advance(min(now - last_frame, 250.0) / 1000.0)
    last_frame = now
    figures.paint(pen, Scene {
      stage: @stage,
      sitting: square.sitting,
      plaza: square.plaza,
      picked: square.picked?.creature,
      time: square.seconds_passed,
    })
  }
}

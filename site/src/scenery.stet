// The square at dusk. It's painted once, on a canvas behind the creatures'.
import browser
import math { tau }
import random
import ./brush { Pen, disc, oval }
import ./plaza { Point }
import ./stage { Stage, horizon, sharpness }

const stone = "#1b1338"
const lamplight = "#ffc27a"

pub fn paint(pen: Pen, stage: Stage) {
  var rng = random.new(11)
  pen.set_transform(sharpness, 0, 0, sharpness, 0, 0)
  paint_sky(pen, stage, edit rng)
  paint_towers(pen, stage, edit rng)
  paint_parliament(pen, stage.width / 2.0)
  paint_paving(pen, stage)
}

fn paint_sky(pen: Pen, stage: Stage, edit rng: random.Rng) {
  sky = pen.create_linear_gradient(0, 0, 0, horizon)
  sky.add_color_stop(0, "#231a55")
  sky.add_color_stop(0.6, "#75407f")
  sky.add_color_stop(1, "#ee8a72")
  pen.fill_style = sky
  pen.fill_rect(0, 0, stage.width, horizon)
  for _ in 0..70 {
    disc(pen, stage.width * rng.float(), 50.0 * rng.float(), 0.3 + 0.6 * rng.float(), "#ffffffaa")
  }

  moon_x = stage.width * 0.8
  disc(pen, stage.width * 0.17, 22.0, 7.0, "#bfe9ff")
  disc(pen, moon_x, 34.0, 21.0, "#ffdcb8")
  pen.stroke_style = "#ffdcb888"
  pen.line_width = 2.5
  pen.begin_path()
  pen.ellipse(moon_x, 34, 40, 7, -0.3, 0, tau)
  pen.stroke()
}

fn paint_towers(pen: Pen, stage: Stage, edit rng: random.Rng) {
  var x = 8.0
  while x < stage.width {
    (width, top) = (5.0 + 7.0 * rng.float(), horizon - 16.0 - 28.0 * rng.float())
    oval(pen, x, top, width * 1.4, width * 0.8, "#34215a")
    pen.fill_rect(x - width / 2.0, top, width, horizon - top)
    oval(pen, x + 14.0, horizon, 24.0, 8.0 + 8.0 * rng.float(), "#34215a")
    disc(pen, x, top, 1.4, lamplight)
    x += 26.0 + 26.0 * rng.float()
  }
}

fn paint_parliament(pen: Pen, middle: F64) {
  oval(pen, middle, horizon - 28.0, 44.0, 36.0, stone)
  pen.fill_rect(middle - 1.0, horizon - 80.0, 2, 20)
  pen.fill_rect(middle - 126.0, horizon - 30.0, 252, 30)
  for side in [-1.0, 1.0] {
    disc(pen, middle + side * 104.0, horizon - 30.0, 16.0, stone)
  }

  oval(pen, middle, horizon - 43.0, 12.0, 7.0, lamplight)
  disc(pen, middle, horizon - 43.0, 4.0, stone)
  pen.fill_style = lamplight
  for arch in -5..=5 {
    pen.begin_path()
    pen.round_rect(middle + F64(arch) * 22.0 - 5.0, horizon - 19.0, 10, 19, [5, 5, 0, 0])
    pen.fill()
  }
}

fn paint_paving(pen: Pen, stage: Stage) {
  glow = pen.create_radial_gradient(stage.width / 2.0, horizon, 0, stage.width / 2.0, horizon, 460)
  glow.add_color_stop(0, "#553768")
  glow.add_color_stop(0.45, "#2e2354")
  glow.add_color_stop(1, "#1d173f")
  pen.fill_style = glow
  pen.fill_rect(0, horizon, stage.width, stage.height - horizon)

  for ring in 1..=9 {
    for tile in 0..ring * 8 {
      (radius, angle) = (F64(ring) * 0.135, tau * F64(tile) / F64(ring * 8))
      at = stage.ground(Point { x: radius * angle.cos(), y: radius * angle.sin() })
      oval(
        pen,
        at.x,
        at.y,
        stage.width / 56.0,
        4.2,
        if ring % 3 == 0 { "#ffc27a12" } else { "#ffffff08" },
      )
    }
  }
}

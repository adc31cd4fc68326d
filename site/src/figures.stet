// Paints the creatures, and the limbs that come and go when they meet.
import browser
import math { pi }
import ./art
import ./body { Limb }
import ./brush { Pen, disc, oval }
import ./crowd { Couple }
import ./plaza { Plaza }
import ./sitting { Sitting }
import ./stage { Stage, scale_at, sharpness }

// All that one frame shows. `time` is in seconds.
pub data Scene { stage: Stage, sitting: read Sitting, plaza: read Plaza, picked: Size?, time: F64 }

pub fn paint(pen: Pen, scene: Scene) {
  pen.set_transform(sharpness, 0, 0, sharpness, 0, 0)
  pen.clear_rect(0, 0, scene.stage.width, scene.stage.height)
  pen.line_join = :round
  for encounter in scene.plaza.encounters {
    if encounter.progress is none { paint_approach(pen, scene, encounter.couple()) }
  }

  for creature in scene.plaza.everyone().sorted_by(it => scene.plaza.walkers[it].at.y) {
    paint_creature(pen, scene, creature)
  }

  for encounter in scene.plaza.encounters {
    if encounter.progress is some(progress) {
      paint_citation(pen, scene, encounter.couple(), progress)
    }
  }
}

fn paint_approach(pen: Pen, scene: Scene, couple: Couple) {
  pen.stroke_style = "#ffffff38"
  pen.line_width = 1.5
  pen.set_line_dash([2, 6])
  pen.begin_path()
  for creature in [couple.first, couple.second] {
    at = scene.stage.ground(scene.plaza.walkers[creature].at)
    pen.line_to(at.x, at.y)
  }

  pen.stroke()
  pen.set_line_dash(List<Int>())
}

// Names the rule that a couple is following, above their heads.
fn paint_citation(pen: Pen, scene: Scene, couple: Couple, progress: F64) {
  citation = scene.sitting.citation(couple) else return
  first = scene.stage.trunk(scene.plaza.walkers[couple.first].at)
  second = scene.stage.trunk(scene.plaza.walkers[couple.second].at)
  (x, y) = ((first.x + second.x) / 2.0, first.y - 48.0 - 10.0 * progress)
  pen.global_alpha = min(1.0, 5.0 * (1.0 - progress))
  pen.fill_style = art.eye_white
  pen.begin_path()
  pen.round_rect(x - 26.0, y - 10.0, 52, 20, [10])
  pen.fill()
  pen.fill_style = art.ink
  pen.font = "600 12px system-ui, sans-serif"
  pen.text_align = :center
  pen.fill_text(citation, x, y + 4.0, 44)
  pen.global_alpha = 1
}

fn paint_creature(pen: Pen, scene: Scene, creature: Size) {
  walker = scene.plaza.walkers[creature]
  body = scene.sitting.crowd.bodies[creature]
  (ground, trunk, scale) =
    (scene.stage.ground(walker.at), scene.stage.trunk(walker.at), scale_at(walker.at))

  // Each has its own rhythm. The hoofed hop, and the rest drift above the ground.
  beat = scene.time + 1.7 * F64(creature + 1)
  lift = if body.hoof { 5.0 * (5.0 * beat).sin().abs() } else { 2.5 * (2.4 * beat).sin() }
  progress = scene.plaza.encounter_of(creature)?.progress else 1.0

  if scene.picked == creature { oval(pen, ground.x, ground.y, 28.0, 10.0, art.spotlight) }
  oval(pen, ground.x, ground.y, 17.0 * scale - lift / 2.0, 5.0 * scale, "#0a061c70")
  pen.save()
  pen.translate(trunk.x, trunk.y - lift)
  pen.scale(if walker.faces_left { -scale } else { scale }, scale)
  pen.rotate(0.3 * (pi * progress).sin())
  for limb in Limb.all {
    had_limb = scene.sitting.previous[creature].has(limb)
    if body.has(limb) {
      paint_limb(pen, limb, beat, grown: if had_limb { 1.0 } else { min(1.0, 2.0 * progress) })
    } else if had_limb and progress < 1.0 {
      paint_limb(pen, limb, beat, fallen: progress)
    }
  }

  paint_shape(pen, art.trunk, art.skin(body))
  paint_eye(pen, is_blinking(beat))
  pen.restore()
}

fn is_blinking(beat: F64) -> Bool { (1.3 * beat).sin() > 0.996 }

fn paint_eye(pen: Pen, is_shut: Bool) {
  if is_shut {
    oval(pen, 3.0, -3.0, 7.0, 1.2, art.ink)
    return
  }

  disc(pen, 3.0, -3.0, 8.0, art.eye_white)
  disc(pen, 5.0, -3.0, 4.0, art.ink)
  disc(pen, 6.3, -4.6, 1.2, art.eye_white)
}

// How far a limb swings, in radians.
table swing(limb: Limb) -> F64 {
  :horn or :hoof => 0.0
  :tail          => 0.1
  :wing          => 0.22
}

fn paint_limb(pen: Pen, limb: Limb, beat: F64, grown: F64 = 1.0, fallen: F64 = 0.0) {
  size = grown + 0.6 * (pi * grown).sin()
  pen.save()
  pen.global_alpha = 1.0 - fallen * fallen
  pen.translate(-22.0 * fallen, 90.0 * fallen * (fallen - 0.7))
  pen.rotate(swing(limb) * (7.0 * beat).sin() - 1.2 * fallen)
  pen.scale(size, size)
  paint_shape(pen, art.outline(limb), art.color(limb))
  pen.restore()
}

fn paint_shape(pen: Pen, outline: Str, color: Str) {
  path = Path2D(outline)
  pen.stroke_style = art.ink
  pen.line_width = 3
  pen.stroke(path)
  pen.fill_style = color
  pen.fill(path)
}

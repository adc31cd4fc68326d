// The shapes and colors of a creature, which the canvas and the small portraits share. It faces
// right, and the middle of its trunk is at the origin.
import ./body { Body, Limb }

pub const ink: Literal = "#150f2b"
pub const eye_white: Literal = "#fffaf0"
pub const spotlight: Literal = "#ffe9a8"

pub const trunk = "M0-19C11-19 16-8 16 4C16 15 9 19 0 19C-9 19-16 15-16 4C-16-8-11-19 0-19Z"

pub table outline(limb: Limb) -> Str {
  :horn => "M-6-16C-7-27-1-36 10-41C5-32 5-25 8-15Z"
  :hoof => "M-4 15H4V22H7L11 33H2L0 28L-2 33H-11L-7 22H-4Z"
  :tail => "M-12 8C-19 13-24 12-25 6L-20 6L-29-6L-36 7L-31 6C-30 19-18 22-9 15Z"
  :wing => "M-10-3C-21-3-28-9-26-13C-33-15-35-22-31-23C-37-28-37-35-35-38C-22-35-10-25-6-13Z"
}

// A square around one limb, as an SVG's viewBox.
pub table frame(limb: Limb) -> Str {
  :horn => "-14 -44 32 32"
  :hoof => "-14 10 28 28"
  :tail => "-39 -10 33 33"
  :wing => "-41 -41 40 40"
}

pub table color(limb: Limb) -> Literal {
  :horn => "#ffcf66"
  :hoof => "#ff8a9b"
  :tail => "#55e3b5"
  :wing => "#d3f2ff"
}

// A wing brightens a body and keeps its hue, so the vote can be read at a glance.
pub fn skin(body: Body) -> Literal {
  (dim, bright) = shades(body.horn, body.hoof, body.tail)
  if body.wing { bright } else { dim }
}

table shades(horn: Bool, hoof: Bool, tail: Bool) -> (Literal, Literal) {
  false | false | false => ("#6c5fb5", "#c5bbff")
  true  | false | false => ("#b57d1f", "#ffdc8f")
  false | true  | false => ("#b8435e", "#ffadbd")
  true  | true  | false => ("#b5552b", "#ffb68f")
  false | false | true  => ("#1f8f78", "#93f0d6")
  true  | false | true  => ("#708f26", "#d5f08f")
  false | true  | true  => ("#9c45a8", "#f0adf7")
  true  | true  | true  => ("#2f7ab8", "#9fd2ff")
}

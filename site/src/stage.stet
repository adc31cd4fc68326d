// Where the plaza falls in the picture. A phone gets a taller picture, so its creatures stay
// legible.
import ./plaza { Point, Walker }

pub table Stage | width: F64 | height: F64 {
  wide          | 800.0      | 340.0
  narrow        | 500.0      | 440.0
}

pub const horizon = 92.0

// How far from the middle of a creature a press may land.
const reach = 36.0

// A canvas has this many pixels to a unit, which keeps it sharp on a dense screen.
pub const sharpness = 2.0

// The spot on the ground beneath a creature.
pub fn Stage.ground(self, at: Point) -> Point {
  depth = (@height - horizon) / 2.0
  Point { x: @width * (0.5 + 0.43 * at.x), y: horizon + depth + 16.0 + at.y * (depth - 26.0) }
}

// Nearer creatures are larger.
pub fn scale_at(at: Point) -> F64 { 0.98 + 0.14 * at.y }

// The middle of a creature's trunk.
pub fn Stage.trunk(self, at: Point) -> Point {
  ground = @ground(at)
  Point { ..ground, y: ground.y - 33.0 * scale_at(at) }
}

pub fn Stage.creature_at(self, spot: Point, walkers: [Walker]) -> Size? {
  distances = walkers.map(walker => @trunk(walker.at).distance_to(spot))
  nearest = try distances.min()
  if nearest <= reach { distances.find(nearest) } else { none }
}

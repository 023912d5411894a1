// The shape of a star's light, and how far it reaches.
import ./frame { Pixel }
import ./vector { Vector }

// A star's core is what's above this share of its peak, which a faint neighbor isn't.
const core_share = 0.2

// This is added to a core's variances, so that one of just a few pixels counts as nearly round.
const core_softening = 0.25

// Whole pixels make an outline this ragged, and may leave gaps in one with less than this radius.
const raggedness = 0.5
const least_radius = 2.5

// How much one pixel counts toward a star's shape.
pub data Sample { place: Vector, weight: F64 }

// The light's center, its variances, and their covariance.
pub type Shape { pub readonly center: Vector, xx: F64, yy: F64, xy: F64 }

// The standard deviations of a star's light, along its longest and its shortest direction.
pub data Spread { long: F64, short: F64 }

// The outermost columns and rows that a star lights by itself. It's small, since a frame can have a
// great many stars.
pub data Outline { left: u16, right: u16, top: u16, bottom: u16 }

pub fn Shape.new(samples: [Sample]) -> Shape {
  center =
    Vector(weighted_mean(samples, place => place.x), weighted_mean(samples, place => place.y))
  xx = weighted_mean(samples, place => (place.x - center.x).powi(2))
  yy = weighted_mean(samples, place => (place.y - center.y).powi(2))
  xy = weighted_mean(samples, place => (place.x - center.x) * (place.y - center.y))
  Shape { center, xx, yy, xy }
}

fn weighted_mean(samples: [Sample], value_at: fn(Vector) -> F64) -> F64 {
  samples.sum(sample => sample.weight * value_at(sample.place))
    / samples.sum(sample => sample.weight)
}

pub fn Shape.spread(self) -> Spread {
  mean = (@xx + @yy) / 2.0 + 1.0 / 12.0  // Each pixel is a square, with a variance of its own.
  stretch = ((@xx - @yy) / 2.0).hypot(@xy)
  Spread { long: (mean + stretch).sqrt(), short: (mean - stretch).sqrt() }
}

// A hill's `pixels` include those of faint neighbors, which bulge it on some sides. So the star
// itself has its core's shape, and reaches only as far as the hill does on its narrowest side.
pub fn Outline.new(pixels: [Pixel], samples: [Sample]) -> Outline {
  core = core_of(samples)
  places = pixels.map(pixel => Vector(F64(pixel.x), F64(pixel.y)))
  var reaches = [0.0; 8]
  for place in places {
    edit reach = reaches[octant(place.minus(core.center))]
    reach = max(reach, core.distance_to(place))
  }

  var narrowest = F64.infinity()
  for reach in reaches { narrowest = min(narrowest, reach) }
  radius = max(narrowest + raggedness, least_radius)

  var left = core.center.x, right = left, top = core.center.y, bottom = top
  for place in places {
    if core.distance_to(place) > radius { continue }
    left = min(left, place.x)
    right = max(right, place.x)
    top = min(top, place.y)
    bottom = max(bottom, place.y)
  }

  Outline { left: line_at(left), right: line_at(right), top: line_at(top), bottom: line_at(bottom) }
}

fn line_at(position: F64) -> u16 { u16(position.round().to_int_clamped(0, frame.max_side)) }

fn core_of(samples: [Sample]) -> Shape {
  var floor = 0.0
  for sample in samples { floor = max(floor, core_share * sample.weight) }
  core = Shape(samples
    .filter(sample => sample.weight > floor)
    .map(sample => Sample { ..sample, weight: sample.weight - floor }))
  Shape { ..core, xx: core.xx + core_softening, yy: core.yy + core_softening }
}

// How far the place would be from the center, if the shape were squeezed round.
fn Shape.distance_to(self, place: Vector) -> F64 {
  Vector { x, y } = place.minus(@center)
  ((@yy * x * x - 2.0 * @xy * x * y + @xx * y * y) / (@xx * @yy - @xy * @xy).sqrt()).sqrt()
}

// Which eighth of the compass it's in.
fn octant(direction: Vector) -> Int {
  Vector { x, y } = direction
  4 * Int(x > 0.0) + 2 * Int(y > 0.0) + Int(x.abs() > y.abs())
}

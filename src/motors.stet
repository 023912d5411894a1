// How the mount's two motors move the image.
import ./vector { Vector }

// The range of what one step may move the image, in pixels.
const shortest_step = 0.0001
const longest_step = 100.0

// The sine of 20 degrees. If the axes are closer than that, a small sideways error takes a large
// movement of both motors, and it's likelier that the calibration is wrong.
const min_axis_sine = 0.342

// A good motor's steps may be this many times as long as described.
pub const max_good_strength = 1.3

pub type Limit = Int where 1 <= it <= 1_000_000

// No answer can move the stars by more pixels than this.
pub const max_movement = 2.1e8

pub type Motor = ra | dec

// A movement of each motor. A negative one is backward.
pub data Steps { ra: Int, dec: Int }

pub spec fn Steps.is_within(self, limit: Int) -> Bool {
  -limit <= @ra <= limit and -limit <= @dec <= limit
}

pub const still: Steps = Steps { ra: 0, dec: 0 }

// `ra` and `dec` are how far the stars move in the image for one forward step of each motor.
pub type Motors { ra: Vector, dec: Vector, pub readonly limit: Limit }
  claim @ra.is_within(longest_step + 1.0) and @dec.is_within(longest_step + 1.0)

// Returns none if the motors couldn't steer the image in every direction.
pub fn Motors.new(ra: Vector, dec: Vector, limit: Limit) -> Motors? {
  claim if result is some(motors) { motors.limit == limit }

  is_usable = shortest_step <= ra.length() <= longest_step
    and shortest_step <= dec.length() <= longest_step
    and ra.cross(dec).abs() >= min_axis_sine * ra.length() * dec.length()
  if is_usable { Motors { ra, dec, limit } } else { none }
}

pub fn Motors.step(self, motor: Motor) -> Vector {
  if motor is :ra { @ra } else { @dec }
}

// How many pixels of a movement are along this motor's axis, when the rest is along the other's.
pub fn Motors.part_along(self, motor: Motor, movement: Vector) -> F64 {
  (own, other) = if motor is :ra { (@ra, @dec) } else { (@dec, @ra) }
  own.length() * movement.cross(other) / own.cross(other)
}

// The steps for one answer. `is_limited` says that the limit cut them short.
pub data Correction { steps: Steps, is_limited: Bool }

// The whole steps that come nearest to moving the stars by `wanted`. If that's over the limit, both
// motors are cut back alike, so that the stars still head the right way.
pub fn Motors.correction(self, wanted: Vector) -> Correction {
  require wanted.length().is_finite()
  claim result.steps.is_within(@limit)

  ra = wanted.cross(@dec) / @ra.cross(@dec)
  dec = @ra.cross(wanted) / @ra.cross(@dec)
  longer = max(ra.abs(), dec.abs())
  is_limited = longer.round() > F64(@limit)
  if not is_limited {
    return Correction { steps: @nearest_steps(ra, dec), is_limited }
  }

  share = F64(@limit) / longer
  steps = Steps { ra: @whole_steps(ra * share), dec: @whole_steps(dec * share) }
  Correction { steps, is_limited }
}

// Unless the axes are at a right angle, each motor can make up some of the other's rounding. At 20
// degrees, the coarser one's best count is at most two from its rounded one.
fn Motors.nearest_steps(self, ra: F64, dec: F64) -> Steps {
  claim result.is_within(@limit)

  var choices = List<Steps>()
  for extra in [0.0, -1.0, 1.0, -2.0, 2.0] {
    (whole_ra, whole_dec) = (@whole_steps(ra + extra), @whole_steps(dec + extra))
    more_dec = @ra.times(ra - F64(whole_ra)).along(@dec)
    more_ra = @dec.times(dec - F64(whole_dec)).along(@ra)
    choices.push(Steps { ra: whole_ra, dec: @whole_steps(dec + more_dec) })
    choices.push(Steps { ra: @whole_steps(ra + more_ra), dec: whole_dec })
  }

  wanted = @ra.times(ra).plus(@dec.times(dec))
  choices.min_by(steps => @movement(steps).distance_to(wanted)) else panic("there are ten choices")
}

fn Motors.whole_steps(self, steps: F64) -> Int { steps.round().to_int_clamped(-@limit, @limit) }

// How far the steps move the stars.
pub fn Motors.movement(self, steps: Steps) -> Vector {
  claim if steps.is_within(@limit) { result.is_within(max_movement) }

  @ra.times(F64(steps.ra)).plus(@dec.times(F64(steps.dec)))
}

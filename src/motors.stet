// How the mount's two motors move the image.
import ./vector { Vector }

// The range of what one step may move the image, in pixels.
const shortest_step = 0.0001
const longest_step = 100.0

// The sine of 20 degrees. If the axes are closer than that, a small sideways error takes a large
// movement of both motors, and it's likelier that the calibration is wrong.
const min_axis_sine = 0.342

pub type Limit = Int where 1 <= it <= 1_000_000

// A movement of each motor. A negative one is backward.
pub data Steps { ra: Int, dec: Int }

pub const still: Steps = Steps { ra: 0, dec: 0 }

// `ra` and `dec` are how far the stars move in the image for one forward step of each motor.
pub type Motors { ra: Vector, dec: Vector, pub readonly limit: Limit }

// Returns none if the motors couldn't steer the image in every direction.
pub fn Motors.new(ra: Vector, dec: Vector, limit: Limit) -> Motors? {
  claim if result is some(motors) { motors.limit == limit }

  is_usable = shortest_step <= ra.length() <= longest_step
    and shortest_step <= dec.length() <= longest_step
    and ra.cross(dec).abs() >= min_axis_sine * ra.length() * dec.length()
  if is_usable { Motors { ra, dec, limit } } else { none }
}

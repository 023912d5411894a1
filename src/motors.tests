import random
import ./rig { motors_of }

// The camera is mirrored, and a quarter of a turn from the motors.
fn correction_for(x: F64, y: F64) -> (Int, Int, Bool) {
  mount = motors_of(Vector(0.0, 0.1), Vector(0.5, 0.0), 20)
  Correction { steps, is_limited } = mount.correction(Vector(x, y))
  (steps.ra, steps.dec, is_limited)
}

expect correction_for(0.2, -0.04) == (0, 0, false)
expect correction_for(-1.3, 0.26) == (3, -3, false)
expect correction_for(0.0, 2.04) == (20, 0, false)
expect correction_for(0.0, 2.06) == (20, 0, true)
expect correction_for(10.0, -8.0) == (-20, 5, true)

test "a correction finds the steps of a movement, at any angle" (ra: i8, dec: i8, angle: u8) {
  ra_angle = F64(angle)
  dec_angle = ra_angle + each(0.4, 1.57, -2.0)
  ra_step = Vector(ra_angle.cos(), ra_angle.sin()).times(0.001)
  dec_step = Vector(dec_angle.cos(), dec_angle.sin()).times(30.0)
  mount = motors_of(ra_step, dec_step, 128)
  steps = Steps { ra, dec }
  expect mount.correction(mount.movement(steps)) == Correction { steps, is_limited: false }
}

test "motors at a slant don't overshoot a small movement" {
  mount = motors_of(Vector(1.0, 0.0), Vector(0.9, 0.4), 20)
  expect mount.correction(Vector(0.1, -0.19)).steps == Steps { ra: 1, dec: -1 }
  expect mount.correction(Vector(0.1, -0.18)).steps == still
}

test "no other whole steps come nearer than a correction's" {
  var rng = random.new(each(0..300))
  (turn, angle) = (6.3 * rng.float(), each(1.0, -1.0) * (0.35 + 2.44 * rng.float()))
  ra_step = Vector(turn.cos(), turn.sin()).times(10.0.pow(rng.float()))
  dec_step = Vector((turn + angle).cos(), (turn + angle).sin()).times(10.0.pow(rng.float()))
  mount = motors_of(ra_step, dec_step, 1000)
  wanted = Vector(rng.normal(), rng.normal()).times(3.0)
  error = mount.movement(mount.correction(wanted).steps).distance_to(wanted)
  for ra in -30..=30 {
    for dec in -30..=30 {
      expect error <= mount.movement(Steps { ra, dec }).distance_to(wanted)
    }
  }
}

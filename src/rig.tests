// A simulated telescope on an ordinary night, as README.md defines that. It gives the stars' shift
// without painting a frame, so that a test can run thousands of nights.
import math { tau }
import random
import ./motors { Limit, Motors, Steps }
import ./vector { Vector }

// Motors that a test knows to be usable.
pub fn motors_of(ra: Vector, dec: Vector, limit: Limit) -> Motors {
  Motors.new(ra, dec, limit) else panic("they were refused")
}

// One moves the stars along a row, and the other along a column.
pub fn square_motors(limit: Limit, step: F64 = 0.1) -> Motors {
  motors_of(Vector(step, 0.0), Vector(0.0, step), limit)
}

// One real motor. `turned` and `moved` are pixels along its axis, which differ by up to the slack.
pub data Axis { step: Vector, slack: F64, turned: F64, moved: F64 = 0.0, strength: F64 = 1.0 }

fn Axis.turn(edit self, steps: Int) {
  @turned += F64(steps) * @step.length() * @strength
  @moved = @moved.clamp(@turned - @slack, @turned)
}

pub data Rig {
  rng: random.Rng,
  axes: [Axis; 2],
  limit: Limit,
  shimmer: F64,
  rate: Vector,
  lateness: F64,  // the chance that a movement is made a frame late
  drifted: Vector = vector.zero,
  owed: Steps = motors.still,
}

// The ends of a range are the hardest, so they come up in half of the draws.
pub fn draw(edit rng: random.Rng, low: F64, high: F64) -> F64 {
  low + (high - low) * (2.0 * rng.float() - 0.5).clamp(0.0, 1.0)
}

pub fn heading(angle: F64) -> Vector { Vector(angle.cos(), angle.sin()) }

// Steps are from 0.003 to 1 pixel long, and the limit lets the finer one move 1 to 1,000 pixels.
pub fn Rig.new(seed: Int) -> Rig {
  var rng = random.new(seed)
  turn = tau * rng.float()
  angle = (25.0 + 130.0 * rng.float()).to_radians() * rng.normal().sign()
  scale = 0.003 * 100.0.pow(rng.float())
  ra = draw_axis(edit rng, heading(turn).times(scale))
  dec = draw_axis(edit rng, heading(turn + angle).times(scale))
  reach = 1000.0.pow(draw(edit rng, 0.0, 1.0).powi(3))
  limit = (reach / min(ra.step.length(), dec.step.length())).ceil().to_int_clamped(1, 1_000_000)
  shimmer = draw(edit rng, 0.0, 0.3)
  rate = heading(tau * rng.float()).times(draw(edit rng, 0.0, 0.05))
  lateness = draw(edit rng, 0.0, 1.0)
  Rig { rng, axes: [ra, dec], limit, shimmer, rate, lateness }
}

fn draw_axis(edit rng: random.Rng, shortest: Vector) -> Axis {
  slack = draw(edit rng, 0.0, 1.0)
  Axis { step: shortest.times(draw(edit rng, 1.0, 3.3)), slack, turned: draw(edit rng, 0.0, slack) }
}

// The motors as they are at full strength.
pub fn Rig.description(self) -> Motors { motors_of(@axes[0].step, @axes[1].step, @limit) }

// How far the motors themselves have moved the stars.
pub fn Rig.driven(self) -> Vector {
  [ra, dec] = @axes
  ra.step.times(ra.moved / ra.step.length()).plus(dec.step.times(dec.moved / dec.step.length()))
}

// How far from home the stars would be in still air.
pub fn Rig.error(self) -> Vector { @drifted.plus(@driven()) }

pub fn Rig.knock(edit self, distance: F64) {
  @drifted = @drifted.plus(heading(tau * @rng.float()).times(distance))
}

// The stars' shift in the next frame.
pub fn Rig.look(edit self) -> Vector {
  @drifted = @drifted.plus(@rate)
  @error().plus(Vector(@rng.normal(), @rng.normal()).times(@shimmer))
}

pub fn Rig.obey(edit self, steps: Steps) {
  @turn(replace(edit @owed, motors.still))
  if @rng.chance(@lateness) { @owed = steps } else { @turn(steps) }
}

fn Rig.turn(edit self, steps: Steps) {
  @axes[0].turn(steps.ra)
  @axes[1].turn(steps.dec)
}

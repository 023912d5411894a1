// Tells the telescope's drift from the shimmer that moves all the stars together. Drift carries on
// from one frame to the next, and shimmer doesn't. Distances are in pixels, and time is in frames.
import ./vector { Vector }

// A movement of up to this many times the usual shimmer may be only the air.
const shimmer_reach = 2.0

// How much of an unexpected movement is believed, within that reach and beyond it. Even a large one
// is only half believed, so that late or overlong corrections don't set the telescope swinging.
const doubtful_gain = 0.2
const sure_gain = 0.5

// How much each frame counts toward the rate and the shimmer.
const learning_gain = 0.07

const first_shimmer = 0.3
const least_shimmer = 0.05

pub type Drift {
  offset: Vector = vector.zero,  // how far from home the stars would be, in still air
  rate: Vector = vector.zero,    // how far they drift in one frame
  shimmer: F64 = first_shimmer,  // how far they usually jump about between frames

  // Their shift when they were last seen, plus the movement that has been ordered since.
  pub readonly last_shift: Vector = vector.zero,
  pub readonly is_in_sight: Bool = true,
}

// The stars have just been chosen, so they're at home.
pub fn Drift.new() -> Drift { Drift {} }

// Takes in the stars' shift in a new frame.
pub fn Drift.observe(edit self, shift: Vector) {
  reach = shimmer_reach * @shimmer
  expected = @offset.plus(@rate)
  error = shift.minus(expected)
  doubtful = error.shortened_to(reach)
  @offset =
    expected.plus(doubtful.times(doubtful_gain)).plus(error.minus(doubtful).times(sure_gain))

  if @is_in_sight {
    // It's shortened so that one knock to the telescope isn't learned as a fast drift.
    jump = shift.minus(@last_shift).minus(@rate).shortened_to(reach)
    @rate = @rate.plus(jump.times(learning_gain))
    @shimmer = max(@shimmer + learning_gain * (jump.length() - @shimmer), least_shimmer)
  }

  @last_shift = shift
  @is_in_sight = true
}

// Takes in a frame that didn't show the stars.
pub fn Drift.lose_sight(edit self) { @is_in_sight = false }

// The movement that would have the stars at home in the next frame.
pub fn Drift.wanted_movement(self) -> Vector { @offset.plus(@rate).times(-1.0) }

// Takes in what the motors were really told, after rounding and the limit.
pub fn Drift.record_movement(edit self, movement: Vector) {
  @offset = @offset.plus(movement)
  @last_shift = @last_shift.plus(movement)
}

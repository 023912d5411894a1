// Estimates how the telescope is moving. Drift carries on from one frame to the next, and the
// shimmer that moves all the stars together doesn't.
part proofs/motion

import ./clouds { Cloudiness, Gap }
import ./vector { Vector }

// A movement of up to this many times the usual shimmer may be only the air.
const shimmer_reach = 2.0

// How much of an unexpected movement is believed, within that reach and beyond it. Even a large one
// is only half believed, so that late or overlong corrections don't set the telescope swinging.
const doubtful_gain = 0.2
const sure_gain = 0.5

// How much each frame counts toward the rate and the shimmer.
const learning_gain = 0.07

// The most that cloudiness adds to what one frame can teach about the rate.
const max_cloud_reach = 0.5

const first_shimmer = 0.3
const least_shimmer = 0.05

pub type Motion {
  pub readonly offset: Vector = vector.zero,  // how far from home the stars would be, in still air
  pub readonly rate: Vector = vector.zero,    // how far they drift in one frame
  shimmer: F64 = first_shimmer,               // how far they usually jump about between frames
}

pub fn Motion.new() -> Motion { Motion {} }

// How far from home the stars should be, after this many frames of drift.
pub fn Motion.offset_after(self, frames: F64) -> Vector { @offset.plus(@rate.times(frames)) }

// Takes in a movement that was ordered, or home's own in reverse.
pub fn Motion.move_by(edit self, movement: Vector) { @offset = @offset.plus(movement) }

// Takes in how far from home the stars are `seen`, `gap` frames after they last were.
pub fn Motion.observe(edit self, seen: Vector, gap: Gap) {
  proved require @is_within(steered_bound) and seen.is_within(seen_bound)
  claim @is_within(observed_bound)

  reach = shimmer_reach * @shimmer
  var expected = @offset_after(gap)

  // What's left of an unfinished correction is forgotten if the stars are clearly nearer to home.
  if seen.distance_to(expected) > seen.length() + reach { expected = vector.zero }
  error = seen.minus(expected)
  doubtful = error.shortened_to(reach)
  proof offset_is_bounded(expected.x, seen.x, doubtful.x)
  proof offset_is_bounded(expected.y, seen.y, doubtful.y)
  @offset =
    expected.plus(doubtful.times(doubtful_gain)).plus(error.minus(doubtful).times(sure_gain))
}

// Takes in how far the stars `moved` by themselves in `gap` frames.
pub fn Motion.learn(edit self, moved: Vector, gap: Gap, cloudiness: Cloudiness) {
  proved require @is_within(observed_bound) and moved.is_within(moved_bound)
  claim @is_within(observed_bound) and identical(@offset, old @offset)

  // It's shared among the usual number of frames, and not the latest, or late movements would bias
  // it.
  surprise = moved.minus(@rate.times(gap)).divided_by(1.0 + cloudiness)

  // It's shortened so that one knock to the telescope isn't learned as a fast drift. Under clouds
  // there are fewer frames to learn from, so each may teach more.
  jump = surprise.shortened_to(shimmer_reach * @shimmer + min(cloudiness, max_cloud_reach))
  proof rate_is_bounded(@rate.x, gap, moved.x, jump.x)
  proof rate_is_bounded(@rate.y, gap, moved.y, jump.y)
  proof shimmer_is_bounded(@shimmer, jump)
  @rate = @rate.plus(jump.times(learning_gain))
  @shimmer = max(@shimmer + learning_gain * (jump.length() - @shimmer), least_shimmer)
}

// Turns where the stars are seen into corrections that follow the drift. It joins three parts: the
// estimate of the motion, a dither's progress and the count of clouds. Distances are in pixels, and
// time is in frames.
import ./clouds { Clouds }
import ./dither { Home }
import ./dithering { Dithering }
import ./motion { Motion, dithered_bound, observed_bound, steered_bound }
import ./motors { Correction, Motors, max_movement }
import ./pattern { max_shift }
import ./vector { Vector }

pub type Drift {
  pub readonly home: Home = vector.zero,  // as of the last answer that could move the stars
  estimate: Motion = Motion.new(),
  dither: Dithering = Dithering.new(),
  cover: Clouds = Clouds.new(),

  // The stars' shift when they were last seen, plus the movement that has been ordered since.
  last_shift: Vector = vector.zero,
}

// Nothing in it has overflowed or become NaN. proofs/motion.stet explains the bounds.
pub spec fn Drift.is_bounded(self) -> Bool {
  @estimate.is_within(steered_bound) and @dither.is_bounded() and @last_shift.is_within(3e8)
}

// It will still be bounded after any one answer.
pub spec fn Drift.has_room_to_move(self) -> Bool {
  @is_bounded() and @estimate.is_within(observed_bound) and @last_shift.is_within(max_shift)
}

// The stars have just been seen at `shift`, and nothing is known of how they move.
pub fn Drift.new(shift: Vector = vector.zero, home: Home = vector.zero) -> Drift {
  Drift { home, last_shift: shift }
}

pub fn Drift.is_in_sight(self) -> Bool { @cover.is_clear() }

// How far the stars drift in one frame.
pub fn Drift.rate(self) -> Vector { @estimate.rate }

// Where to look for the stars first.
pub fn Drift.expected_shift(self) -> Vector { @last_shift.plus(@dither.unmade) }

// Takes in a frame that didn't show the stars.
pub fn Drift.lose_sight(edit self) { @cover.hide() }

// Takes in how far a new frame's stars are from where they were chosen.
pub fn Drift.observe(edit self, shift: Vector) {
  proved require @is_bounded() and shift.is_within(max_shift)
  claim @has_room_to_move()

  was_in_sight = @is_in_sight()
  tracked_gap = @cover.clear()
  gap = tracked_gap else 1.0  // No drift is assumed under a cloud that it isn't tracked across.

  seen = shift.minus(@home)
  @dither.observe(@estimate.offset_after(gap).minus(seen), was_in_sight)
  @estimate.observe(seen.plus(@dither.unmade), gap)
  if tracked_gap is not none and @dither.is_done() {
    @estimate.learn(shift.minus(@last_shift), gap, @cover.cloudiness)
  }

  @last_shift = shift
}

// The steps for the frame that was just observed. If home has moved, they take the stars all that
// way. Whatever the limit or rounding leaves out stays in the offset, for the next answer.
pub fn Drift.steer(edit self, mount: Motors, home: Home) -> Correction {
  proved require @has_room_to_move()
  claim @is_bounded() and identical(@home, home) and result.steps.is_within(mount.limit)

  var correction = mount.correction(@wanted_movement())
  if home != @home {
    move = home.minus(@home)
    correction = @with_dither(correction, move, mount)
    @estimate.move_by(move.times(-1.0))
    @dither.begin()
  }

  @home = home
  movement = mount.movement(correction.steps)
  @record_movement(movement)
  @dither.advance(movement.plus(@rate()), correction.is_limited)
  correction
}

// The movement that would have the stars at home in the next clear frame.
fn Drift.wanted_movement(self) -> Vector {
  claim if @is_bounded() { result.length().is_finite() }

  @estimate.offset_after(1.0 + @cover.cloudiness).times(-1.0)
}

// A dither comes on top of the usual correction's whole steps, or of all that it wanted if the
// limit cut it short.
fn Drift.with_dither(self, usual: Correction, move: Vector, mount: Motors) -> Correction {
  proved require @is_bounded() and usual.steps.is_within(mount.limit) and move.is_within(41.0)

  wanted = if usual.is_limited { @wanted_movement() } else { mount.movement(usual.steps) }
  mount.correction(wanted.plus(move))
}

// Takes in what the motors were really told, after rounding and the limit.
fn Drift.record_movement(edit self, movement: Vector) {
  proved require @is_bounded() and @estimate.is_within(dithered_bound)
  proved require @last_shift.is_within(max_shift) and movement.is_within(max_movement)
  claim @is_bounded()

  @estimate.move_by(movement)
  @last_shift = @last_shift.plus(movement)
}

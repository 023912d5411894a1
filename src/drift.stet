// Tells the telescope's drift from the shimmer that moves all the stars together. Drift carries on
// from one frame to the next, and shimmer doesn't. Distances are in pixels, and time is in frames.
import ./dither { Home }
import ./motors { Correction, Motors, max_movement }
import ./pattern { max_shift }
import ./vector { Vector }

// A movement of up to this many times the usual shimmer may be only the air.
const shimmer_reach = 2.0

// How much of an unexpected movement is believed, within that reach and beyond it. Even a large one
// is only half believed, so that late or overlong corrections don't set the telescope swinging.
const doubtful_gain = 0.2
const sure_gain = 0.5

// How much each frame counts toward the rate and the shimmer.
const learning_gain = 0.07

const first_shimmer = 0.3
const least_shimmer = 0.05

// How far the latest dither has got.
type Dither =
  | ordering  // the limit has left some of it for the next answer
  | ordered   // the last answer finished it, but the next frame may not show that
  | landing   // the next frame will
  | done

pub type Drift {
  pub readonly home: Home = vector.zero,  // as of the last answer that could move the stars
  dither: Dither = :done,
  stride: Vector = vector.zero,  // the last answer's movement, less the drift that it undoes
  unmade: Vector = vector.zero,  // how much of a dither the last clear frame didn't show yet

  offset: Vector = vector.zero,  // how far from home the stars would be, in still air
  rate: Vector = vector.zero,    // how far they drift in one frame
  shimmer: F64 = first_shimmer,  // how far they usually jump about between frames

  // Their shift when they were last seen, plus the movement that has been ordered since.
  last_shift: Vector = vector.zero,
  pub readonly is_in_sight: Bool = true,
}

// However long the motors are stuck, the estimates never overflow or become NaN. That's all that
// these loose limits are for.
pub spec fn Drift.is_bounded(self) -> Bool {
  @offset.is_within(1.03e10)
    and @rate.is_within(1e9)
    and @last_shift.is_within(3e8)
    and @stride.is_within(1.3e9)
    and least_shimmer <= @shimmer <= 1e10
}

// It will still be bounded after any one answer.
pub spec fn Drift.has_room_to_move(self) -> Bool {
  @is_bounded() and @offset.is_within(1e10) and @last_shift.is_within(max_shift)
}

// The stars have just been seen at `shift`, and nothing is known of how they move.
pub fn Drift.new(shift: Vector = vector.zero, home: Home = vector.zero) -> Drift {
  Drift { home, last_shift: shift }
}

// Takes in how far a new frame's stars are from where they were chosen.
pub fn Drift.observe(edit self, shift: Vector) {
  proved require @is_bounded() and shift.is_within(max_shift)
  claim @has_room_to_move()

  reach = shimmer_reach * @shimmer
  var expected = @offset.plus(@rate)
  @unmade = @unmade_dither(expected.minus(shift.minus(@home)))
  seen = shift.minus(@home).plus(@unmade)

  // What's left of an unfinished correction is forgotten if the stars are clearly nearer to home.
  if seen.distance_to(expected) > seen.length() + reach { expected = vector.zero }
  error = seen.minus(expected)
  doubtful = error.shortened_to(reach)
  proof offset_is_bounded(expected.x, seen.x, doubtful.x)
  proof offset_is_bounded(expected.y, seen.y, doubtful.y)
  @offset =
    expected.plus(doubtful.times(doubtful_gain)).plus(error.minus(doubtful).times(sure_gain))

  if @is_in_sight and @dither is :done {
    // It's shortened so that one knock to the telescope isn't learned as a fast drift.
    jump = shift.minus(@last_shift).minus(@rate).shortened_to(reach)
    proof rate_is_bounded(@rate.x, shift.x - @last_shift.x, jump.x)
    proof rate_is_bounded(@rate.y, shift.y - @last_shift.y, jump.y)
    proof shimmer_is_bounded(@shimmer, jump)
    @rate = @rate.plus(jump.times(learning_gain))
    @shimmer = max(@shimmer + learning_gain * (jump.length() - @shimmer), least_shimmer)
  }

  @last_shift = shift
  @is_in_sight = true
}

// Stars that are short of where a dither sends them may yet get there, since it may be a frame
// late. Correcting that would order it twice.
fn Drift.unmade_dither(self, shortfall: Vector) -> Vector {
  if not (@is_in_sight and @dither is :ordering | :ordered) { return vector.zero }
  share = shortfall.along(@stride)
  if share > 0.0 { @stride.times(min(share, 1.0)) } else { vector.zero }
}

// Where to look for the stars first.
pub fn Drift.expected_shift(self) -> Vector { @last_shift.plus(@unmade) }

// Takes in a frame that didn't show the stars.
pub fn Drift.lose_sight(edit self) { @is_in_sight = false }

// The steps for the frame that was just observed. If home has moved, they take the stars all that
// way. Whatever the limit or rounding leaves out stays in the offset, for the next answer.
pub fn Drift.steer(edit self, mount: Motors, home: Home) -> Correction {
  proved require @has_room_to_move()
  claim @is_bounded() and identical(@home, home) and result.steps.is_within(mount.limit)

  var correction = mount.correction(@wanted_movement())
  if home != @home {
    move = home.minus(@home)
    usual = if correction.is_limited {
      @wanted_movement()
    } else {
      mount.movement(correction.steps)
    }

    correction = mount.correction(usual.plus(move))
    @offset = @offset.minus(move)
    @dither = :ordering
  }

  @home = home
  @record_movement(mount.movement(correction.steps))
  @dither = match @dither {
    :ordering => if correction.is_limited { :ordering } else { :ordered }
    :ordered => :landing
    :landing | :done => :done
  }

  correction
}

// The movement that would have the stars at home in the next frame.
fn Drift.wanted_movement(self) -> Vector {
  claim if @is_bounded() { result.length().is_finite() }

  @offset.plus(@rate).times(-1.0)
}

// Takes in what the motors were really told, after rounding and the limit.
fn Drift.record_movement(edit self, movement: Vector) {
  proved require @is_bounded() and @offset.is_within(1.001e10) and @last_shift.is_within(max_shift)
  proved require movement.is_within(max_movement)
  claim @is_bounded()

  @offset = @offset.plus(movement)
  @last_shift = @last_shift.plus(movement)
  @stride = movement.plus(@rate)
}

// The offset goes at least a fifth of the way to the shift, which undoes what a frame can add.
proof fn offset_is_bounded(expected: F64, shift: F64, doubtful: F64) {
  require expected.abs() <= 1.14e10, shift.abs() <= 2e9
  require vector.is_part_of(doubtful, shift - expected)
  claim (expected + doubtful * doubtful_gain + (shift - expected - doubtful) * sure_gain).abs()
    <= 1e10
}

// The rate only goes toward the movement that was seen.
proof fn rate_is_bounded(rate: F64, seen: F64, jump: F64) {
  require rate.abs() <= 1e9, seen.abs() <= 4e8, vector.is_part_of(jump, seen - rate)
  claim (rate + jump * learning_gain).abs() <= 1e9 and jump.abs() <= 2e9
}

proof fn shimmer_is_bounded(shimmer: F64, jump: Vector) {
  require 0.0 <= shimmer <= 1e10, jump.is_within(2e9)
  claim shimmer + learning_gain * (jump.length() - shimmer) <= 1e10
}

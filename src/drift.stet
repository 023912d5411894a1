// Tells the telescope's drift from the shimmer that moves all the stars together. Drift carries on
// from one frame to the next, and shimmer doesn't. Distances are in pixels, and time is in frames.
import ./dither { Home }
import ./motors { Correction, Motors, max_movement }
import ./pattern { max_shift }
import ./vector { Vector }

// A movement of up to this many times the usual shimmer may be only the air.
const shimmer_reach = 2.0

// How much of an unexpected movement is believed, within that reach and beyond it. Even a large one
// is only half believed, so that late or overlong corrections don't set the telescope swinging.
const doubtful_gain = 0.2
const sure_gain = 0.5

// How much each frame counts toward the rate and the shimmer.
const learning_gain = 0.07

// A cloud of more frames than this is an interruption, and not part of a broken sky.
const longest_brief_cloud = 5.0

// One cloud may hide a slip. But with this much cloudiness they keep coming, and there may never be
// two clear frames in a row to learn from.
const broken_cloudiness = 0.02

// The most that cloudiness adds to what one frame can teach about the rate.
const max_cloud_reach = 0.5

const first_shimmer = 0.3
const least_shimmer = 0.05

// How far the latest dither has got.
type Dither =
  | ordering  // the limit has left some of it for the next answer
  | ordered   // the last answer finished it, but the next frame may not show that
  | landing   // the next frame will
  | done

pub type Drift {
  pub readonly home: Home = vector.zero,  // as of the last answer that could move the stars
  dither: Dither = :done,
  stride: Vector = vector.zero,  // the last answer's movement, less the drift that it undoes
  unmade: Vector = vector.zero,  // how much of a dither the last clear frame didn't show yet

  offset: Vector = vector.zero,             // how far from home the stars would be, in still air
  pub readonly rate: Vector = vector.zero,  // how far they drift in one frame
  shimmer: F64 = first_shimmer,             // how far they usually jump about between frames

  // Their shift when they were last seen, plus the movement that has been ordered since.
  last_shift: Vector = vector.zero,

  hidden: F64 = 0.0,      // how many frames in a row haven't shown them
  cloudiness: F64 = 0.0,  // how many frames brief clouds have lately hidden, for each clear one
}

pub fn Drift.is_in_sight(self) -> Bool { @hidden == 0.0 }

// However long the motors are stuck, the estimates never overflow or become NaN. That's all that
// these loose limits are for.
pub spec fn Drift.is_bounded(self) -> Bool {
  @offset.is_within(4.03e10)
    and @rate.is_within(1e9)
    and @last_shift.is_within(3e8)
    and @stride.is_within(1.3e9)
    and least_shimmer <= @shimmer <= 1e10
    and @hidden >= 0.0
    and 0.0 <= @cloudiness <= 6.0
}

// It will still be bounded after any one answer.
pub spec fn Drift.has_room_to_move(self) -> Bool {
  @is_bounded() and @offset.is_within(4e10) and @last_shift.is_within(max_shift)
}

// The stars have just been seen at `shift`, and nothing is known of how they move.
pub fn Drift.new(shift: Vector = vector.zero, home: Home = vector.zero) -> Drift {
  Drift { home, last_shift: shift }
}

// Takes in how far a new frame's stars are from where they were chosen.
pub fn Drift.observe(edit self, shift: Vector) {
  proved require @is_bounded() and shift.is_within(max_shift)
  claim @has_room_to_move()

  is_brief = @hidden <= longest_brief_cloud
  is_tracked = @is_in_sight() or (is_brief and @cloudiness >= broken_cloudiness)
  drifted = if is_tracked { @rate.times(1.0 + @hidden) } else { @rate }
  if is_brief { @cloudiness = next_cloudiness(@cloudiness, @hidden) }

  reach = shimmer_reach * @shimmer
  var expected = @offset.plus(drifted)
  @unmade = @unmade_dither(expected.minus(shift.minus(@home)))
  seen = shift.minus(@home).plus(@unmade)

  // What's left of an unfinished correction is forgotten if the stars are clearly nearer to home.
  if seen.distance_to(expected) > seen.length() + reach { expected = vector.zero }
  error = seen.minus(expected)
  doubtful = error.shortened_to(reach)
  proof offset_is_bounded(expected.x, seen.x, doubtful.x)
  proof offset_is_bounded(expected.y, seen.y, doubtful.y)
  @offset =
    expected.plus(doubtful.times(doubtful_gain)).plus(error.minus(doubtful).times(sure_gain))

  if is_tracked and @dither is :done { @learn(shift.minus(@last_shift), drifted) }
  @last_shift = shift
  @hidden = 0.0
}

fn next_cloudiness(cloudiness: F64, hidden: F64) -> F64 {
  proved require 0.0 <= cloudiness <= 6.0, 0.0 <= hidden <= longest_brief_cloud
  claim 0.0 <= result <= 6.0

  (1.0 - learning_gain) * cloudiness + learning_gain * hidden
}

// The stars `moved` by themselves since they were last seen, where the rate says that they
// `drifted`.
fn Drift.learn(edit self, moved: Vector, drifted: Vector) {
  proved require @is_bounded() and moved.is_within(4e8)
  proved require is_brief_drift(drifted.x, @rate.x) and is_brief_drift(drifted.y, @rate.y)
  claim @is_bounded() and identical(@offset, old @offset)

  // It's shared among the usual number of frames, and not the latest, or late movements would bias
  // it.
  surprise = moved.minus(drifted).divided_by(1.0 + @cloudiness)

  // It's shortened so that one knock to the telescope isn't learned as a fast drift. Under clouds
  // there are fewer frames to learn from, so each may teach more.
  jump = surprise.shortened_to(shimmer_reach * @shimmer + min(@cloudiness, max_cloud_reach))
  proof rate_is_bounded(@rate.x, drifted.x, moved.x, jump.x)
  proof rate_is_bounded(@rate.y, drifted.y, moved.y, jump.y)
  proof shimmer_is_bounded(@shimmer, jump)
  @rate = @rate.plus(jump.times(learning_gain))
  @shimmer = max(@shimmer + learning_gain * (jump.length() - @shimmer), least_shimmer)
}

// Stars that are short of where a dither sends them may yet get there, since it may be a frame
// late. Correcting that would order it twice.
fn Drift.unmade_dither(self, shortfall: Vector) -> Vector {
  if not (@is_in_sight() and @dither is :ordering | :ordered) { return vector.zero }
  share = shortfall.along(@stride)
  if share > 0.0 { @stride.times(min(share, 1.0)) } else { vector.zero }
}

// Where to look for the stars first.
pub fn Drift.expected_shift(self) -> Vector { @last_shift.plus(@unmade) }

// Takes in a frame that didn't show the stars.
pub fn Drift.lose_sight(edit self) { @hidden += 1.0 }

// The steps for the frame that was just observed. If home has moved, they take the stars all that
// way. Whatever the limit or rounding leaves out stays in the offset, for the next answer.
pub fn Drift.steer(edit self, mount: Motors, home: Home) -> Correction {
  proved require @has_room_to_move()
  claim @is_bounded() and identical(@home, home) and result.steps.is_within(mount.limit)

  var correction = mount.correction(@wanted_movement())
  if home != @home {
    move = home.minus(@home)
    usual = if correction.is_limited {
      @wanted_movement()
    } else {
      mount.movement(correction.steps)
    }

    correction = mount.correction(usual.plus(move))
    @offset = @offset.minus(move)
    @dither = :ordering
  }

  @home = home
  @record_movement(mount.movement(correction.steps))
  @dither = match @dither {
    :ordering => if correction.is_limited { :ordering } else { :ordered }
    :ordered => :landing
    :landing | :done => :done
  }

  correction
}

// The movement that would have the stars at home in the next clear frame.
fn Drift.wanted_movement(self) -> Vector {
  claim if @is_bounded() { result.length().is_finite() }

  @offset.plus(@rate.times(1.0 + @cloudiness)).times(-1.0)
}

// Takes in what the motors were really told, after rounding and the limit.
fn Drift.record_movement(edit self, movement: Vector) {
  proved require @is_bounded() and @offset.is_within(4.001e10) and @last_shift.is_within(max_shift)
  proved require movement.is_within(max_movement)
  claim @is_bounded()

  @offset = @offset.plus(movement)
  @last_shift = @last_shift.plus(movement)
  @stride = movement.plus(@rate)
}

// The offset goes at least a fifth of the way to the shift, which undoes what a frame can add.
proof fn offset_is_bounded(expected: F64, shift: F64, doubtful: F64) {
  require expected.abs() <= 4.7e10, shift.abs() <= 2e9
  require vector.is_part_of(doubtful, shift - expected)
  claim (expected + doubtful * doubtful_gain + (shift - expected - doubtful) * sure_gain).abs()
    <= 4e10
}

// The rate only goes toward the movement that was seen.
proof fn rate_is_bounded(rate: F64, drifted: F64, seen: F64, jump: F64) {
  require rate.abs() <= 1e9, is_brief_drift(drifted, rate)
  require seen.abs() <= 4e8, vector.is_part_of(jump, seen - drifted)
  claim (rate + jump * learning_gain).abs() <= 1e9 and jump.abs() <= 7e9
}

// It's the drift of one to six frames, give or take rounding.
spec fn is_brief_drift(drifted: F64, rate: F64) -> Bool {
  (drifted - 3.5 * rate).abs() <= 2.6 * rate.abs() + 1.0
}

proof fn shimmer_is_bounded(shimmer: F64, jump: Vector) {
  require 0.0 <= shimmer <= 1e10, jump.is_within(7e9)
  claim shimmer + learning_gain * (jump.length() - shimmer) <= 1e10
}

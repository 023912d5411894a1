// Why the estimates never overflow or become NaN, however long the motors are stuck. That's all
// that these loose bounds are for. Each is on the X and the Y of a vector, in pixels.
part of motion

// The rate only goes toward a movement that was seen. That's at most one answer's, plus the width
// of a frame or two.
const moved_bound = 4e8
const rate_bound = 1e9

// The stars are seen within a frame's width of home, plus an unmade stride of up to 1.3e9.
const seen_bound = 2e9

// The offset's bounds go round in a circle, once for each clear frame. Each is the one before, plus
// what one step can add, rounded up:
pub const observed_bound = 4e10      // after a frame is observed
pub const dithered_bound = 4.001e10  // plus a dither, of up to 40
pub const steered_bound = 4.03e10    // plus one answer's movement, of up to 2.1e8
const expected_bound = 4.7e10        // plus the drift across the longest gap, of about 6e9

// The next frame takes it at least a fifth of the way to where the stars are seen. That closes the
// circle, since 0.8 * 4.7e10 + 0.2 * 2e9 is less than 4e10.
proof fn offset_is_bounded(expected: F64, seen: F64, doubtful: F64) {
  require expected.abs() <= expected_bound, seen.abs() <= seen_bound
  require vector.is_part_of(doubtful, seen - expected)
  claim (expected + doubtful * doubtful_gain + (seen - expected - doubtful) * sure_gain).abs()
    <= observed_bound
}

pub spec fn Motion.is_within(self, offset_bound: F64) -> Bool {
  @offset.is_within(offset_bound)
    and @rate.is_within(rate_bound)
    and least_shimmer <= @shimmer <= 1e10
}

proof fn rate_is_bounded(rate: F64, gap: Gap, moved: F64, jump: F64) {
  require rate.abs() <= rate_bound, moved.abs() <= moved_bound
  require vector.is_part_of(jump, moved - rate * gap)
  claim (rate + jump * learning_gain).abs() <= rate_bound and jump.abs() <= 7e9
}

proof fn shimmer_is_bounded(shimmer: F64, jump: Vector) {
  require 0.0 <= shimmer <= 1e10, jump.is_within(7e9)
  claim shimmer + learning_gain * (jump.length() - shimmer) <= 1e10
}

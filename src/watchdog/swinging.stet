// The verdict that a motor is far too strong: through a whole history, it has swung the stars to
// both sides of home again and again. A good one's swings die down quickly.
import ../vector { Vector }
import ./history { Reading, effort, is_cloudy, quarter_size }
import ./knocks

// Stars swing if they go this far to both sides, beyond the two steps that a coarse motor may hunt.
const min_swing = 4.0

// It takes steps that are more than this many times as long as described to keep that up.
const swinging_strength = 1.7

pub fn is_seen(readings: [Reading], step: Vector) -> Bool {
  readings.size >= history.memory
    and keeps_swinging(readings, step)
    and not may_be_dithers_or_clouds(readings)
}

fn keeps_swinging(readings: [Reading], step: Vector) -> Bool {
  swings = readings.chunks(quarter_size).map(quarter => swing_of(quarter))
  swings.all(swing => swing >= min_swing + 2.0 * step.length())
    and every i in 1..swings.size { swings[i] >= swings[i - 1] / 2.0 }
}

// How far the stars went to both sides of home.
fn swing_of(readings: [Reading]) -> F64 {
  var ahead = 0.0, behind = 0.0
  for reading in readings {
    ahead = max(ahead, reading.offset - reading.home)
    behind = max(behind, reading.home - reading.offset)
  }

  min(ahead, behind)
}

// The exception: dithers to and fro, or a fast drift under clouds, can swing the stars with a good
// motor too. But then they travel about as far as they're sent.
fn may_be_dithers_or_clouds(readings: [Reading]) -> Bool {
  is_disturbed = is_cloudy(readings) or readings.any(reading => reading.home != 0.0)
  is_disturbed and not has_traveled_too_far(readings)
}

// Whether the stars have traveled much further than they were sent, leaving out one knock.
fn has_traveled_too_far(readings: [Reading]) -> Bool {
  var moves = List<F64>()
  for i in 2..readings.size {
    moves.push((readings[i].offset - readings[i - 1].offset).abs())
  }

  knocks.total_without(moves, :split) > swinging_strength * effort(readings)
}

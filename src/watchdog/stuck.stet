// The verdict that a motor is stuck: through a whole history, the stars have stayed off home along
// its axis, and haven't followed where it was sent.
import ./history { History, Reading, effort, is_cloudy, quarter_size }

// Stars have stalled if they stay this far off, and gain no more than drift and shimmer could give.
const stalled_offset = 1.5
const stalled_progress = 1.6

// A stuck motor seems to make less than this share of its movements. To judge that, the places that
// it was sent to need this standard deviation, which is well beyond its slack.
const stuck_share = 0.25
const min_spread = 2.0

// If a motor's direction is a little off, up to this share of its movement is along the other's
// axis.
const max_crosstalk = 0.25

// Under a fast drift the stars stall too, for up to this many frames, until its rate is learned.
const learning_time = 80.0

// That shows in the first few frames, as a rush outward that doesn't all come at once.
const rush_frames = 6
const min_rush = 1.8
const max_rush_share = 0.65

// `other` are the other motor's readings.
pub fn is_seen(readings: [Reading], other: [Reading], pause: LearningPause) -> Bool {
  readings.size >= history.memory
    and not pause.is_on
    and has_stalled(readings)
    and not may_be_crosstalk(readings, other)
    and has_ignored_orders(readings)
}

// A motor that holds the stars at home against a fast drift doesn't seem to move them either.
fn has_stalled(readings: [Reading]) -> Bool {
  offsets = readings.map(reading => reading.offset)
  (usual, last) = (mean(offsets), mean(offsets.last_items(quarter_size)))
  readings.chunks(quarter_size).all(quarter => {
    away = quarter.map(reading => (usual - reading.home).sign() * (reading.offset - reading.home))
    progress = quarter.map(reading => (usual - reading.home).sign() * (reading.offset - last))

    // Each cloud lets the stars drift off again, so a good motor may only bring them back briefly.
    came_back = is_cloudy(quarter) and away.any(offset => offset < stalled_offset)
    not came_back and mean(away) >= stalled_offset and mean(progress) <= stalled_progress
  })
}

// The other motor was sent so much further that its crosstalk could have undone this one's work.
fn may_be_crosstalk(readings: [Reading], other: [Reading]) -> Bool {
  effort(readings) < max_crosstalk * effort(other)
}

// Whether the stars didn't follow the motor, whichever frame a knock may have come in or before.
fn has_ignored_orders(readings: [Reading]) -> Bool {
  // Where it had been sent by each frame. The last answer may be late, so half of that counts.
  var places = List<(F64, F64)>(), sent = 0.0, latest = 0.0
  for reading in readings {
    places.push((sent - latest / 2.0, reading.offset))
    latest = reading.ordered
    sent += latest
  }

  for knock in 0..places.size {
    (before, after) = (response(places[..knock]), response(places[knock + 1..]))
    asked = before.asked + after.asked
    is_plain = asked >= F64(places.size) * min_spread * min_spread
      and before.made + after.made < stuck_share * asked
    if not is_plain { return false }
  }

  true
}

// `made / asked` is the slope of the line that best fits the offsets to the places.
type Response { asked: F64, made: F64 }

fn response(places: [(F64, F64)]) -> Response {
  middle = mean(places.map(((sent, _)) => sent))
  Response {
    asked: places.sum(((sent, _)) => (sent - middle).powi(2)),
    made: places.sum(((sent, offset)) => (sent - middle) * offset),
  }
}

// Holds this verdict back while a fast drift is learned, if a history begins with a rush.
pub type LearningPause { until: F64 = 0.0, is_on: Bool = false }

pub fn LearningPause.new() -> LearningPause { LearningPause {} }

// Takes in the history after each clear frame.
pub fn LearningPause.record(edit self, recent: History) {
  if recent.looks.size == rush_frames and has_rushed(recent) {
    @until = recent.last_seen + learning_time
  }

  @is_on = recent.last_seen <= @until
}

// Whether the stars left home faster than an ordinary drift, and slower than a knock.
fn has_rushed(recent: History) -> Bool {
  distances = [0.0] + recent.looks.map(look => look.shift.distance_to(look.home))
  rush = mean(distances.last_items(3))
  rush >= min_rush
    and every i in 1..distances.size { distances[i] - distances[i - 1] <= max_rush_share * rush }
}

fn mean(values: [F64]) -> F64 { values.sum() / F64(values.size) }

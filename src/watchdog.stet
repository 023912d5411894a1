// Notices a motor that plainly isn't doing as it's asked. Distances are in pixels, and time is in
// frames. A knock can look like any fault, so no verdict rests on the change that one could make.
import ./motors { Motor, Motors, max_good_strength }
import ./steady { SteadyDrift }
import ./vector { Vector }

// How many frames are remembered. A stuck motor has to be noticed within 30.
const memory = 28

// After a longer gap than this, there's no telling what the motors did from what the drift did.
const longest_gap = 6.0

// Stars have run away once they're this far from home, if they climbed enough of the way.
const runaway_distance = 10.0

// How far they have to climb, apart from a knock. One in mid-exposure is split over two frames.
table Knock | runaway_climb: F64 {
  sudden    | 3.5
  split     | 2.5
}

// Stars have stalled if they stay this far off, and gain no more than drift and shimmer could give.
const stalled_offset = 1.5
const stalled_progress = 1.6

// Under a fast drift they stall too, for up to this many frames, until its rate is learned.
const learning_time = 80.0

// That shows in the first few frames, as a rush outward that doesn't all come at once.
const rush_frames = 6
const min_rush = 1.8
const max_rush_share = 0.65

// A drift that's there from the lock can be just like a knock and a stuck motor. It has the benefit
// of the doubt until this many clear frames have passed without the stars coming this near to home.
const patience = 100.0
const at_home = 0.75

// A stuck motor seems to make less than this share of its movements. To judge that, the places that
// it was sent to need this standard deviation, which is well beyond its slack.
const stuck_share = 0.25
const min_spread = 2.0

// If a motor's direction is a little off, up to this share of its movement is along the other's
// axis.
const max_crosstalk = 0.25

// Stars swing if they go this far to both sides, beyond the two steps that a coarse motor may hunt.
const min_swing = 4.0

// It takes steps that are more than this many times as long as described to keep that up.
const swinging_strength = 1.7

// Where the stars and their home were in one frame, and the movement that its answer ordered.
type Look {
  time: F64,
  shift: Vector,
  home: Vector,
  ordered: Vector,
  rate: Vector,  // the drift's, as it had been learned by then
  hidden: F64,   // how many frames had no stars, since the look before
}

// The same, along one motor's axis or away from home. It's all measured from the latest home, so
// that `offset` only changes when the stars really move, and not when there's a dither.
type Reading {
  offset: F64,
  home: F64 = 0.0,
  ordered: F64,
  drifted: F64,  // how far they should have drifted while they were hidden
  was_hidden: Bool,
}

pub type Watchdog {
  looks: List<Look> = [],
  home: Vector = vector.zero,
  last_seen: F64 = 0.0,
  learning_until: F64 = 0.0,
  frames_away: F64 = 0.0,
  since_lock: SteadyDrift? = none,  // none if guiding began with measuring the motors
}

pub fn Watchdog.new() -> Watchdog { Watchdog {} }

pub fn Watchdog.from_lock(time: F64) -> Watchdog { Watchdog { since_lock: SteadyDrift(time) } }

// `shift` and `home` are measured from where the stars were chosen.
pub fn Watchdog.record(
  edit self,
  time: F64,
  shift: Vector,
  home: Vector,
  ordered: Vector,
  rate: Vector,
) {
  if edit @since_lock is some(drift) { drift.record(time, shift, ordered) }
  @frames_away = if shift.distance_to(home) < at_home { 0.0 } else { @frames_away + 1.0 }
  if time - @last_seen > longest_gap { @looks.clear() }
  hidden = if @looks.is_empty() { 0.0 } else { time - @last_seen - 1.0 }
  @looks = @looks.last_items(memory - 1) + [Look { time, shift, home, ordered, rate, hidden }]
  @home = home
  @last_seen = time
  if @looks.size == rush_frames and @has_rushed() { @learning_until = time + learning_time }
}

// Whether the stars left home faster than an ordinary drift, and slower than a knock.
fn Watchdog.has_rushed(self) -> Bool {
  distances = [0.0] + @looks.map(look => look.shift.distance_to(look.home))
  rush = mean(distances.last_items(3))
  rush >= min_rush
    and every i in 1..distances.size { distances[i] - distances[i - 1] <= max_rush_share * rush }
}

pub fn Watchdog.sees_fault(self, mount: Motors) -> Bool {
  if @may_be_drifting(mount) { return false }
  (ra, dec) = (@readings(mount, :ra), @readings(mount, :dec))
  if @has_run_away(ra, dec, :sudden) {
    // One swing of a motor that's far too strong takes two frames too, but it isn't the first.
    if @has_run_away(ra, dec, :split) or was_overshooting(ra) or was_overshooting(dec) {
      return true
    }
  }

  if @looks.size < memory { return false }
  if @last_seen > @learning_until and (is_stuck(ra, dec) or is_stuck(dec, ra)) { return true }
  is_swinging(ra, mount.step(:ra).length()) or is_swinging(dec, mount.step(:dec).length())
}

fn Watchdog.may_be_drifting(self, mount: Motors) -> Bool {
  drift = @since_lock else return false
  latest = @looks.last() else return false
  var gap = 1.0, dithered = 0.0
  for look in @looks { dithered = max(dithered, look.home.distance_to(@home)) }
  for look in @looks[1..] { gap = max(gap, look.hidden + 1.0) }

  // An answer corrects half of the error, and may be a frame late. So the stars can lag by three
  // times what they drift between clear frames.
  longest_lag = max(3.0 * gap * drift.fastest, runaway_distance)
  is_near = latest.shift.distance_to(@home) < longest_lag + dithered
  @frames_away < patience and is_near and drift.fits(mount)
}

fn Watchdog.readings(self, mount: Motors, motor: Motor) -> List<Reading> {
  @looks.map(look => Reading {
    offset: mount.part_along(motor, look.shift.minus(@home)),
    home: mount.part_along(motor, look.home.minus(@home)),
    ordered: mount.part_along(motor, look.ordered),
    drifted: mount.part_along(motor, @hidden_drift(look)),
    was_hidden: look.hidden > 0.0,
  })
}

// This goes by the oldest rate that's remembered, since a motor that's running away spoils it.
fn Watchdog.hidden_drift(self, look: Look) -> Vector {
  (@looks.first() else look).rate.times(look.hidden)
}

// Slanted axes magnify the shimmer in a motor's readings, so the plain distance has to climb too.
fn Watchdog.has_run_away(self, ra: [Reading], dec: [Reading], knock: Knock) -> Bool {
  readings = @looks.map(look => {
    offset = look.shift.distance_to(@home)
    Reading {
      offset,
      ordered: look.shift.plus(look.ordered).distance_to(@home) - offset,
      drifted: offset - look.shift.minus(@hidden_drift(look)).distance_to(@home),
      was_hidden: look.hidden > 0.0,
    }
  })

  readings.last() is some(latest)
    and latest.offset >= runaway_distance
    and has_climbed(readings, knock)
    and (has_climbed(ra, knock) or has_climbed(dec, knock))
}

// Whether the stars have gone outward by well more than they were sent, or drifted under cloud.
fn has_climbed(readings: [Reading], knock: Knock) -> Bool {
  latest = readings.last() else return false
  outward = latest.offset.sign()
  var rises = List<F64>()
  for i in 2..readings.size {
    // Either of the last two answers may have been carried out just now.
    asked = readings[i - 2..i].sum(reading => max(outward * reading.ordered, 0.0))
    expected = max_good_strength * asked + max(outward * readings[i].drifted, 0.0)
    rises.push(outward * (readings[i].offset - readings[i - 1].offset) - expected)
  }

  climb(rises, knock) >= knock.runaway_climb
}

// The most that the latest few rises add up to, apart from the most of them that may be a knock.
fn climb(rises: [F64], knock: Knock) -> F64 {
  var total = 0.0, largest = 0.0, most = 0.0, second_part = 0.0
  for rise in reverse rises {
    total += rise
    largest = max(largest, rise + second_part)
    most = max(most, total - largest)
    if knock is :split { second_part = max(rise, 0.0) }
  }

  most
}

expect climb([0.0, 50.0, 0.0], :sudden) == 0.0
expect climb([-9.0, 1.0, 2.0, 4.0], :sudden) == 3.0
expect climb([-9.0, 1.0, 2.0, 4.0], :split) == 1.0

// Whether the stars had already leapt further than they were sent, before their longest two moves.
fn was_overshooting(readings: [Reading]) -> Bool {
  var leapt = 0.0, longest = 0.0, had_overshot = false
  for i in 2..readings.size - 1 {
    swing = (readings[i + 1].offset - readings[i - 1].offset).abs()
    if swing > longest {
      longest = swing
      had_overshot = leapt > max_good_strength * effort(readings[..i - 1])
    }

    move = (readings[i].offset - readings[i - 1].offset).abs()
    if move >= min_swing { leapt += move }
  }

  had_overshot
}

fn is_stuck(readings: [Reading], other: [Reading]) -> Bool {
  if not has_stalled(readings) or effort(readings) < max_crosstalk * effort(other) { return false }

  // Where it had been sent by each frame. The last answer may be late, so half of that counts.
  var places = List<(F64, F64)>(), sent = 0.0, latest = 0.0
  for reading in readings {
    places.push((sent - latest / 2.0, reading.offset))
    latest = reading.ordered
    sent += latest
  }

  // The stars didn't follow it, whichever frame a knock may have come in or before.
  for knock in 0..places.size {
    (before, after) = (response(places[..knock]), response(places[knock + 1..]))
    asked = before.asked + after.asked
    is_plain = asked >= F64(places.size) * min_spread * min_spread
      and before.made + after.made < stuck_share * asked
    if not is_plain { return false }
  }

  true
}

fn is_cloudy(readings: [Reading]) -> Bool { readings.any(reading => reading.was_hidden) }

fn effort(readings: [Reading]) -> F64 { readings.sum(reading => reading.ordered.abs()) }

// A motor that holds the stars at home against a fast drift doesn't seem to move them either.
fn has_stalled(readings: [Reading]) -> Bool {
  offsets = readings.map(reading => reading.offset)
  (usual, last) = (mean(offsets), mean(offsets.last_items(memory / 4)))
  readings.chunks(memory / 4).all(quarter => {
    away = quarter.map(reading => (usual - reading.home).sign() * (reading.offset - reading.home))
    progress = quarter.map(reading => (usual - reading.home).sign() * (reading.offset - last))

    // Each cloud lets the stars drift off again, so a good motor may only bring them back briefly.
    came_back = is_cloudy(quarter) and away.any(offset => offset < stalled_offset)
    not came_back and mean(away) >= stalled_offset and mean(progress) <= stalled_progress
  })
}

// `made / asked` is the slope of the line that best fits the offsets to the places.
type Response { asked: F64, made: F64 }

fn response(places: [(F64, F64)]) -> Response {
  middle = mean(places.map(((sent, _)) => sent))
  Response {
    asked: places.sum(((sent, _)) => (sent - middle).powi(2)),
    made: places.sum(((sent, offset)) => (sent - middle) * offset),
  }
}

// A motor that's far too strong overshoots again and again. A good one's swings die down quickly.
fn is_swinging(readings: [Reading], step_length: F64) -> Bool {
  // Dithers to and fro, or a fast drift under clouds, can swing the stars with a good motor too.
  is_disturbed = is_cloudy(readings) or readings.any(reading => reading.home != 0.0)
  if is_disturbed and not has_overshot(readings) { return false }
  swings = readings.chunks(memory / 4).map(quarter => swing_of(quarter))
  swings.all(swing => swing >= min_swing + 2.0 * step_length)
    and every i in 1..swings.size { swings[i] >= swings[i - 1] / 2.0 }
}

// Whether the stars have traveled much further than they were sent, leaving out one knock.
fn has_overshot(readings: [Reading]) -> Bool {
  var moves = List<F64>()
  for i in 2..readings.size {
    moves.push((readings[i].offset - readings[i - 1].offset).abs())
  }

  climb(moves, :split) > swinging_strength * effort(readings)
}

// How far the stars went to both sides of home.
fn swing_of(readings: [Reading]) -> F64 {
  var ahead = 0.0, behind = 0.0
  for reading in readings {
    ahead = max(ahead, reading.offset - reading.home)
    behind = max(behind, reading.home - reading.offset)
  }

  min(ahead, behind)
}

fn mean(values: [F64]) -> F64 { values.sum() / F64(values.size) }

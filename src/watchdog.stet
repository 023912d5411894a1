// Notices a motor that plainly isn't doing as it's asked. Distances are in pixels, and time is in
// frames. A knock can look like any fault, so no verdict rests on the change between two frames.
import ./motors { Motor, Motors }
import ./vector { Vector }

// How many frames are remembered. A stuck motor has to be noticed within 30.
const memory = 28

// After a longer gap than this, there's no telling what the motors did from what the drift did.
const longest_gap = 6.0

// A good motor's steps may be this many times as long as described.
const max_strength = 1.3

// Stars have run away once they're this far from home, if they climbed this much of the way.
const runaway_distance = 10.0
const runaway_climb = 4.5

// Where the stars were in one frame, and the movement that its answer ordered.
type Look { shift: Vector, ordered: Vector }

// The same, along one motor's axis.
type Reading { offset: F64, ordered: F64 }

pub type Watchdog { looks: List<Look> = [], last_seen: F64 = 0.0 }

pub fn Watchdog.new() -> Watchdog { Watchdog {} }

pub fn Watchdog.record(edit self, time: F64, shift: Vector, ordered: Vector) {
  if time - @last_seen > longest_gap { @looks.clear() }
  @looks = @looks.last_items(memory - 1) + [Look { shift, ordered }]
  @last_seen = time
}

pub fn Watchdog.sees_fault(self, mount: Motors) -> Bool {
  (ra, dec) = (@readings(mount, :ra), @readings(mount, :dec))
  @has_run_away() and (is_reversed(ra) or is_reversed(dec))
}

fn Watchdog.readings(self, mount: Motors, motor: Motor) -> List<Reading> {
  @looks.map(look => Reading {
    offset: mount.part_along(motor, look.shift),
    ordered: mount.part_along(motor, look.ordered),
  })
}

// Slanted axes magnify the shimmer in a reading, so this goes by the plain distance.
fn Watchdog.has_run_away(self) -> Bool {
  distances = @looks.map(look => look.shift.length())
  latest = distances.last() else return false
  rises = List.filled_by(distances.size - 1, i => distances[i + 1] - distances[i])
  latest >= runaway_distance and climb(rises) >= runaway_climb
}

// Whether the stars have gone outward by more than the motor was asked to take them.
fn is_reversed(readings: [Reading]) -> Bool {
  latest = readings.last() else return false
  outward = latest.offset.sign()
  var rises = List<F64>()
  for i in 2..readings.size {
    // Either of the last two answers may have been carried out just now.
    asked = readings[i - 2..i].sum(reading => max(outward * reading.ordered, 0.0))
    rises.push(outward * (readings[i].offset - readings[i - 1].offset) - max_strength * asked)
  }

  climb(rises) >= runaway_climb
}

// The most that the latest few rises add up to, apart from their largest, which may be a knock.
fn climb(rises: [F64]) -> F64 {
  var total = 0.0, largest = 0.0, most = 0.0
  for rise in reverse rises {
    total += rise
    largest = max(largest, rise)
    most = max(most, total - largest)
  }

  most
}

expect climb([0.0, 50.0, 0.0]) == 0.0
expect climb([-9.0, 1.0, 2.0, 4.0]) == 3.0

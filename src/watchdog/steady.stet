// Tells whether good motors and a steady drift, there since the lock, would account for what the
// stars are doing. A fast one can keep them off just as a faulty motor would. Distances are in
// pixels, as the motors are described, and time is in frames.
import ../motors { Motor, Motors }
import ../vector { Vector }
import ./history { History }
import ./runaway

// A good motor's steps may be 30% longer or shorter than described. So moving the stars a pixel
// takes steps that are described as this long, give or take that much.
const described_pixel = 1.1
const described_doubt = 0.33

// Shimmer and slack hardly ever make two frames differ by this much.
const slop = 2.2

// How many of the latest frames have to fit.
const fitted_frames = 15

// Such a drift can be just like a knock and a stuck motor. It has the benefit of the doubt until
// this many clear frames have passed without the stars coming this near to home.
const patience = 100.0
const at_home = 0.75

// By this frame the motors had made `sent`, or only `surely_made` if the last movement was late.
type Mark {
  time: F64,
  shift: Vector = vector.zero,
  sent: Vector = vector.zero,
  surely_made: Vector = vector.zero,
}

pub type SteadyDrift {
  lock: Mark,
  marks: List<Mark> = [],
  sent: Vector = vector.zero,
  frames_away: F64 = 0.0,

  // The most that good motors would have to be sent in each frame, to keep up with it.
  fastest: F64 = F64.infinity(),
}

pub fn SteadyDrift.new(locked_at: F64) -> SteadyDrift {
  SteadyDrift { lock: Mark { time: locked_at } }
}

// Takes in how far the stars and their home are from where they were chosen, and the movement
// that's now ordered.
pub fn SteadyDrift.record(edit self, time: F64, shift: Vector, home: Vector, ordered: Vector) {
  @frames_away = if shift.distance_to(home) < at_home { 0.0 } else { @frames_away + 1.0 }
  before = @marks.last() else @lock
  surely_made = if time - before.time > 1.0 { @sent } else { before.sent }
  now = Mark { time, shift, sent: @sent, surely_made }
  for earlier in [@lock] + @marks { @fastest = min(@fastest, rate_between(earlier, now).most) }
  @marks = @marks.last_items(fitted_frames - 1) + [now]
  @sent = @sent.plus(ordered)
}

pub fn SteadyDrift.excuses(self, recent: History, mount: Motors) -> Bool {
  @frames_away < patience and @may_lag_so_far(recent) and @fits(mount)
}

// Whether the stars are near enough to home for this drift, and any dither, to have left them
// there.
fn SteadyDrift.may_lag_so_far(self, recent: History) -> Bool {
  latest = recent.looks.last() else return false
  var gap = 1.0, dithered = 0.0
  for look in recent.looks { dithered = max(dithered, look.home.distance_to(recent.home)) }
  for look in recent.looks[1..] { gap = max(gap, look.hidden + 1.0) }

  // An answer corrects half of the error, and may be a frame late. So the stars can lag by three
  // times what they drift between clear frames.
  longest_lag = max(3.0 * gap * @fastest, runaway.min_distance)
  latest.shift.distance_to(recent.home) < longest_lag + dithered
}

// A faulty motor is sent more and more, which would take an ever faster drift to explain.
fn SteadyDrift.fits(self, mount: Motors) -> Bool {
  now = @marks.last() else return true
  @marks[..@marks.size - 1].all(earlier => {
    least = rate_between(earlier, now).least
    least.length() <= @fastest
      and Motor.all.all(
        motor => mount.part_along(motor, least).abs()
          <= F64(mount.limit) * mount.step(motor).length()
      )
  })
}

// Bounds on the drift in each frame, if the motors are good.
type Rate { least: Vector, most: F64 }

fn rate_between(from: Mark, to: Mark) -> Rate {
  moved = to.shift.minus(from.shift)
  as_described = moved.times(described_pixel)
  var shortest = as_described.minus(to.sent.minus(from.sent)), longest = 0.0
  for made_before in [from.sent, from.surely_made] {
    for made in [to.sent, to.surely_made] {
      drifted = as_described.minus(made.minus(made_before))
      if drifted.length() < shortest.length() { shortest = drifted }
      longest = max(longest, drifted.length())
    }
  }

  doubt = slop + described_doubt * moved.length()
  frames = to.time - from.time
  Rate {
    least: shortest.minus(shortest.shortened_to(doubt)).times(1.0 / frames),
    most: (longest + doubt) / frames,
  }
}

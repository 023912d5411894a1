// Tells whether good motors and a steady drift, there since the lock, would account for what the
// stars are doing. A fast one can keep them off just as a faulty motor would. Distances are in
// pixels, as the motors are described, and time is in frames.
import ./motors { Motor, Motors }
import ./vector { Vector }

// A good motor's steps may be 30% longer or shorter than described. So moving the stars a pixel
// takes steps that are described as this long, give or take that much.
const described_pixel = 1.1
const described_doubt = 0.33

// Shimmer and slack hardly ever make two frames differ by this much.
const slop = 2.2

// How many of the latest frames have to fit.
const memory = 15

// By this frame the motors had made `sent`, or only `surely_made` if the last movement was late.
type Mark {
  time: F64,
  shift: Vector = vector.zero,
  sent: Vector = vector.zero,
  surely_made: Vector = vector.zero,
}

pub type SteadyDrift {
  lock: Mark,
  recent: List<Mark> = [],
  sent: Vector = vector.zero,

  // The most that good motors would have to be sent in each frame, to keep up with it.
  pub readonly fastest: F64 = F64.infinity(),
}

pub fn SteadyDrift.new(locked_at: F64) -> SteadyDrift {
  SteadyDrift { lock: Mark { time: locked_at } }
}

// Takes in how far the stars are from where they were chosen, and the movement that's now ordered.
pub fn SteadyDrift.record(edit self, time: F64, shift: Vector, ordered: Vector) {
  before = @recent.last() else @lock
  surely_made = if time - before.time > 1.0 { @sent } else { before.sent }
  now = Mark { time, shift, sent: @sent, surely_made }
  for earlier in [@lock] + @recent { @fastest = min(@fastest, rate_between(earlier, now).most) }
  @recent = @recent.last_items(memory - 1) + [now]
  @sent = @sent.plus(ordered)
}

// A faulty motor is sent more and more, which would take an ever faster drift to explain.
pub fn SteadyDrift.fits(self, mount: Motors) -> Bool {
  now = @recent.last() else return true
  @recent[..@recent.size - 1].all(earlier => {
    least = rate_between(earlier, now).least
    least.length() <= @fastest
      and Motor.all.all(
        motor => mount.part_along(motor, least).abs()
          <= F64(mount.limit) * mount.step(motor).length()
      )
  })
}

// Bounds on the drift in each frame, if the motors are good.
type Rate { least: Vector, most: F64 }

fn rate_between(from: Mark, to: Mark) -> Rate {
  moved = to.shift.minus(from.shift)
  as_described = moved.times(described_pixel)
  var shortest = as_described.minus(to.sent.minus(from.sent)), longest = 0.0
  for made_before in [from.sent, from.surely_made] {
    for made in [to.sent, to.surely_made] {
      drifted = as_described.minus(made.minus(made_before))
      if drifted.length() < shortest.length() { shortest = drifted }
      longest = max(longest, drifted.length())
    }
  }

  doubt = slop + described_doubt * moved.length()
  frames = to.time - from.time
  Rate {
    least: shortest.minus(shortest.shortened_to(doubt)).times(1.0 / frames),
    most: (longest + doubt) / frames,
  }
}

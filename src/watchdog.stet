// Notices a motor that plainly isn't doing as it's asked. There are three verdicts, and each has a
// module in watchdog/ with its own thresholds and exceptions. Distances are in pixels, and time is
// in frames.
//
// A fast drift keeps the stars off home until its rate is learned, as a faulty motor would. That's
// excused in two ways, since neither covers the other's cases:
// - `SteadyDrift` holds back every verdict, even on stars that are 10 pixels off. But it needs a
//   drift that has been there since the lock, so it's no help once the motors have been measured.
// - `LearningPause` needs no lock, and applies whenever guiding begins or resumes with a rush. That
//   is weaker evidence, which a reversed motor gives too. So it only holds back the stuck verdict.
import ./motors { Motors }
import ./vector { Vector }
import ./watchdog/history { History }
import ./watchdog/runaway
import ./watchdog/steady { SteadyDrift }
import ./watchdog/stuck { LearningPause }
import ./watchdog/swinging

pub type Watchdog {
  recent: History = History.new(),
  pause: LearningPause = LearningPause.new(),
  since_lock: SteadyDrift? = none,  // none if guiding began with measuring the motors
}

pub fn Watchdog.new() -> Watchdog { Watchdog {} }

pub fn Watchdog.from_lock(time: F64) -> Watchdog { Watchdog { since_lock: SteadyDrift(time) } }

// `shift` and `home` are measured from where the stars were chosen.
pub fn Watchdog.record(
  edit self,
  time: F64,
  shift: Vector,
  home: Vector,
  ordered: Vector,
  rate: Vector,
) {
  @recent.record(time, shift, home, ordered, rate)
  @pause.record(@recent)
  if edit @since_lock is some(drift) { drift.record(time, shift, home, ordered) }
}

pub fn Watchdog.sees_fault(self, mount: Motors) -> Bool {
  if @since_lock is some(drift) and drift.excuses(@recent, mount) { return false }
  (ra, dec) = (@recent.along(mount, :ra), @recent.along(mount, :dec))
  runaway.is_seen(@recent, ra, dec)
    or stuck.is_seen(ra, dec, @pause)
    or stuck.is_seen(dec, ra, @pause)
    or swinging.is_seen(ra, mount.step(:ra))
    or swinging.is_seen(dec, mount.step(:dec))
}

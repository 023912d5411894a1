// Guides one telescope: it chooses the stars, and then answers each frame with a correction.
import ./answer { Answer, Note }
import ./calibration { Calibration }
import ./choosing
import ./dither { Home, Placing, Refusal }
import ./drift { Drift }
import ./frame { Camera, Frame }
import ./motors { Motors }
import ./pattern { Pattern, Sighting }
import ./room { Room }
import ./vector { Vector }
import ./voting { centers_in, voters_in }
import ./watchdog { Watchdog }

type Mode = guiding(Watchdog) | calibrating(Calibration) | halted

// What's known of the guide stars, from the frame that they were chosen in.
type GuideStars { pattern: Pattern, placings: List<Placing> }
  // There are three to twelve, and no two are close.
  claim 3 <= @pattern.homes.size <= 12 and choosing.are_apart(@pattern.homes)

pub type Guider {
  pub readonly camera: Camera,
  pub readonly motors: Motors,  // as last measured, or else as described
  described: Motors,
  known: GuideStars? = none,              // none until they have been chosen
  pub readonly home: Home = vector.zero,  // the latest accepted dither
  drift: Drift = Drift.new(),
  mode: Mode = :guiding(Watchdog.new()),
  time: F64 = 0.0,  // how many frames have come, whether or not they could be used
}
  claim @drift.is_bounded() and @motors.limit == @described.limit
  claim if @known is none { @mode is :guiding(_) }

pub fn Guider.new(camera: Camera, mount: Motors) -> Guider {
  Guider { camera, motors: mount, described: mount }
}

pub spec fn Guider.is_halted(self) -> Bool { @mode is :halted }

// It's 0 unless the motors are being measured.
pub spec fn Guider.trial_frames_left(self) -> Int {
  if @mode is :calibrating(trials) { trials.frames_left } else { 0 }
}

// An answer that moves the telescope, or says that it's guiding, has enough stars behind it.
pub spec fn Guider.has_grounds_for(self, given: Answer, image: Frame) -> Bool {
  if given.steps.ra != 0 or given.steps.dec != 0 or given.note.allows_steps() {
    given.sighting is some(sighting)
      and @known is some(known)
      and sighting.is_supported(known.pattern.homes, centers_in(image, @camera.saturation))
  } else {
    true
  }
}

pub fn Guider.answer(edit self, image: Frame) -> Answer {
  claim never panics
  claim terminates
  claim result.is_safe(@motors.limit) and (old self).has_grounds_for(result, image)
  claim @motors.limit == old @motors.limit and @camera == old @camera

  // The motors only change to the values that an answer reports.
  claim (result.measured is not none) == (result.note is :calibrated)
  claim identical(@motors, result.measured else old @motors)
  claim if (old @known) is none and @known is some(known) {
    identical(
      known.pattern.homes,
      choosing.choose(image, @camera.saturation).map(star => star.center),
    )
  }

  // Once the stars are chosen, no frame changes where they're brought back to.
  claim identical(@home, old @home) and identical(result.home, @home)
  claim if (old @known) is not none { identical(@known, old @known) }

  // Every correction aims there, and an answer that can't carry one doesn't use up a dither.
  spec corrects = result.note is :guiding | :recovered | :limited
  claim if corrects { identical(@drift.home, @home) }
  claim if not corrects { identical(@drift.home, old @drift.home) }

  // No frame ends a halt, or moves a motor during one.
  claim if (old self).is_halted() or result.note is :halted {
    @is_halted() and result.steps == motors.still
  }

  // A trial moves one motor at most, and leaves a frame for the measuring to end in.
  claim if result.note is :calibrating {
    (result.steps.ra == 0 or result.steps.dec == 0)
      and 1 <= @trial_frames_left() < (old self).trial_frames_left()
  } else {
    @trial_frames_left() <= (old self).trial_frames_left()
  }

  @count_frame()
  given = @follow_or_lock_on(image)
  Answer { ..given, home: @home }
}

// Moves home, for the next correction to take the stars there. Returns none if that's accepted.
pub fn Guider.dither(edit self, home: Home) -> Refusal? {
  claim identical(self, if result is none { Guider { ..old self, home } } else { old self })
  claim (result == :no_stars) == (@known is none)
  claim if @known is not none { (result == :busy) == (@trial_frames_left() > 0) }
  claim if home == vector.zero { result != :near_edge and result != :cut_off }

  known = @known else return :no_stars
  if @mode is :calibrating(_) { return :busy }
  if dither.lack_of_room(@camera, known.placings, @home, home) is some(reason) { return reason }
  @home = home
  none
}

// Starts measuring the motors afresh. Returns false if there are no guide stars to measure them by.
pub fn Guider.calibrate(edit self) -> Bool {
  claim result == (@known is not none)
  claim identical(@known, old @known) and identical(@motors, old @motors)
  claim identical(@home, old @home)
  claim if result { @trial_frames_left() == 150 } else { identical(self, old self) }

  if @known is none { return false }
  @mode = :calibrating(Calibration(@described))
  true
}

// The stars drift on during any frame, even one of the wrong size.
pub fn Guider.count_frame(edit self) { @time += 1.0 }

fn Guider.lock_on(edit self, image: Frame) -> Answer {
  chosen = choosing.choose(image, @camera.saturation)
  if chosen.size < pattern.min_stars { return Answer { note: :too_few_stars } }
  @known = GuideStars {
    pattern: Pattern(chosen.map(star => star.center), centers_in(image, @camera.saturation)),
    placings: chosen.map(star => Placing(star, image)),
  }

  @mode = :guiding(Watchdog.from_lock(@time))
  Answer { note: :locked, sighting: Sighting { shift: vector.zero, agreeing: chosen.size } }
}

fn Guider.follow_or_lock_on(edit self, image: Frame) -> Answer {
  known = @known else return @lock_on(image)
  homes = known.pattern.homes
  voters = voters_in(image, @camera.saturation)
  seen = voters.map(star => star.center)
  sighting = known.pattern.recognize(seen, image.pixels.size, @drift.expected_shift()) else {
    @drift.lose_sight()
    return Answer { note: if pattern.is_quorum(seen.size, homes.size) { :lost } else { :clouded } }
  }

  :calibrating(trials) = edit @mode else return @guide(sighting)
  @drift = Drift(sighting.shift, @drift.home)  // Whatever it had learned rested on the old motors.
  space = Room(image, voters, homes, sighting.shift)
  match trials.advance(@described, @time, sighting.shift, space) {
    :trying(steps) => Answer { note: :calibrating, steps, sighting }
    :measured(mount) => {
      @motors = mount
      @mode = :guiding(Watchdog.new())
      Answer { note: :calibrated, sighting, measured: mount }
    }
    :failed => @halt(sighting)
  }
}

fn Guider.guide(edit self, sighting: Sighting) -> Answer {
  proved require sighting.shift.is_within(pattern.max_shift) and @known is not none

  :guiding(watch) = edit @mode else return @halt(sighting)
  usual_note: Note = if @drift.is_in_sight() { :guiding } else { :recovered }
  var tracked = @drift  // It's dropped on a halt, since the steps are then never sent.
  tracked.observe(sighting.shift)
  correction = tracked.steer(@motors, @home)
  watch.record(@time, sighting.shift, @home, @motors.movement(correction.steps), tracked.rate())
  if watch.sees_fault(@motors) { return @halt(sighting) }
  @drift = tracked
  note: Note = if correction.is_limited { :limited } else { usual_note }
  Answer { note, steps: correction.steps, sighting }
}

fn Guider.halt(edit self, sighting: Sighting) -> Answer {
  proved require sighting.shift.is_within(pattern.max_shift) and @known is not none

  @mode = :halted
  @drift = Drift(sighting.shift, @drift.home)
  Answer { note: :halted, sighting }
}

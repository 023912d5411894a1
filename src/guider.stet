// Guides one telescope: it chooses the stars, and then answers each frame with a correction.
import ./answer { Answer, Note }
import ./calibration { Calibration }
import ./choosing
import ./dither { Home, Refusal }
import ./drift { Drift }
import ./frame { Camera, Frame }
import ./motors { Motors }
import ./pattern { Pattern, Sighting }
import ./room { Room }
import ./vector { Vector }
import ./voting { centers_in, voters_in }
import ./watchdog { Watchdog }

type Mode = guiding(Watchdog) | calibrating(Calibration) | halted

pub type Guider {
  pub readonly camera: Camera,
  pub readonly motors: Motors,  // as last measured, or else as described
  described: Motors,
  known: Pattern = Pattern {},  // empty until the guide stars have been chosen
  room_as_chosen: Room = Room { margins: [], guide_stars: 0 },
  pub readonly home: Home = vector.zero,  // the latest accepted dither
  drift: Drift = Drift.new(),
  mode: Mode = :guiding(Watchdog.new()),
  time: F64 = 0.0,  // how many frames have come, whether or not they could be used
}
  claim @drift.is_bounded() and @motors.limit == @described.limit
  claim if @known.homes.is_empty() { @mode is :guiding(_) }
  // There are three to twelve guide stars, and no two are close.
  claim @known.homes.is_empty()
    or (3 <= @known.homes.size <= 12 and choosing.are_apart(@known.homes))

pub fn Guider.new(camera: Camera, mount: Motors) -> Guider {
  Guider { camera, motors: mount, described: mount }
}

pub spec fn Guider.is_halted(self) -> Bool { @mode is :halted }

// It's 0 unless the motors are being measured.
pub spec fn Guider.trial_frames_left(self) -> Int {
  if @mode is :calibrating(trials) { trials.frames_left } else { 0 }
}

// An answer that moves the telescope, or says that it's guiding, has enough stars behind it.
pub spec fn Guider.has_grounds_for(self, given: Answer, image: Frame) -> Bool {
  if given.steps.ra != 0 or given.steps.dec != 0 or given.note.allows_steps() {
    given.sighting is some(sighting)
      and sighting.is_supported(@known.homes, centers_in(image, @camera.saturation))
  } else {
    true
  }
}

pub fn Guider.answer(edit self, image: Frame) -> Answer {
  claim never panics
  claim terminates
  claim result.is_safe(@motors.limit) and (old self).has_grounds_for(result, image)
  claim @motors.limit == old @motors.limit and @camera == old @camera

  // The motors only change to the values that an answer reports.
  claim (result.measured is not none) == (result.note is :calibrated)
  claim identical(@motors, result.measured else old @motors)
  claim if (old @known.homes).is_empty() and not @known.homes.is_empty() {
    identical(@known.homes, choosing.choose(image, @camera.saturation).map(star => star.center))
  }

  // Once the stars are chosen, no frame changes where they're brought back to.
  claim identical(@home, old @home) and identical(result.home, @home)
  claim if not (old @known.homes).is_empty() { identical(@known, old @known) }

  // Every correction aims there, and an answer that can't carry one doesn't use up a dither.
  spec corrects = result.note is :guiding | :recovered | :limited
  claim if corrects { identical(@drift.home, @home) }
  claim if not corrects { identical(@drift.home, old @drift.home) }

  // No frame ends a halt, or moves a motor during one.
  claim if (old self).is_halted() or result.note is :halted {
    @is_halted() and result.steps == motors.still
  }

  // A trial moves one motor at most, and leaves a frame for the measuring to end in.
  claim if result.note is :calibrating {
    (result.steps.ra == 0 or result.steps.dec == 0)
      and 1 <= @trial_frames_left() < (old self).trial_frames_left()
  } else {
    @trial_frames_left() <= (old self).trial_frames_left()
  }

  @count_frame()
  given = if @known.homes.is_empty() { @lock_on(image) } else { @follow(image) }
  Answer { ..given, home: @home }
}

// Moves home, for the next correction to take the stars there. Returns none if that's accepted.
pub fn Guider.dither(edit self, home: Home) -> Refusal? {
  claim identical(self, if result is none { Guider { ..old self, home } } else { old self })
  claim (result == :no_stars) == @known.homes.is_empty()
  claim if not @known.homes.is_empty() { (result == :busy) == (@trial_frames_left() > 0) }
  claim if home == vector.zero { result != :no_room and result != :cut_off }

  if @known.homes.is_empty() { return :no_stars }
  if @mode is :calibrating(_) { return :busy }
  if not dither.has_room(@camera, @known.homes, home) { return :no_room }
  if not dither.keeps_whole(@room_as_chosen, @home, home) { return :cut_off }
  @home = home
  none
}

// Starts measuring the motors afresh. Returns false if there are no guide stars to measure them by.
pub fn Guider.calibrate(edit self) -> Bool {
  claim result == not @known.homes.is_empty()
  claim identical(@known, old @known) and identical(@motors, old @motors)
  claim identical(@home, old @home)
  claim if result { @trial_frames_left() == 150 } else { identical(self, old self) }

  if @known.homes.is_empty() { return false }
  @mode = :calibrating(Calibration(@described))
  true
}

// The stars drift on during any frame, even one of the wrong size.
pub fn Guider.count_frame(edit self) { @time += 1.0 }

fn Guider.lock_on(edit self, image: Frame) -> Answer {
  chosen = choosing.choose(image, @camera.saturation)
  if chosen.size < pattern.min_stars { return Answer { note: :too_few_stars } }
  @known = Pattern(chosen.map(star => star.center), centers_in(image, @camera.saturation))
  @room_as_chosen = Room.as_chosen(image, chosen)
  @mode = :guiding(Watchdog.from_lock(@time))
  Answer { note: :locked, sighting: Sighting { shift: vector.zero, agreeing: chosen.size } }
}

fn Guider.follow(edit self, image: Frame) -> Answer {
  proved require not @known.homes.is_empty()

  voters = voters_in(image, @camera.saturation)
  seen = voters.map(star => star.center)
  sighting = @known.recognize(seen, image.pixels.size, @drift.expected_shift()) else {
    @drift.lose_sight()
    return Answer {
      note: if pattern.is_quorum(seen.size, @known.homes.size) { :lost } else { :clouded },
    }
  }

  :calibrating(trials) = edit @mode else return @guide(sighting)
  @drift = Drift(sighting.shift, @drift.home)  // Whatever it had learned rested on the old motors.
  space = Room(image, voters, @known.homes, sighting.shift)
  match trials.advance(@described, @time, sighting.shift, space) {
    :trying(steps) => Answer { note: :calibrating, steps, sighting }
    :measured(mount) => {
      @motors = mount
      @mode = :guiding(Watchdog.new())
      Answer { note: :calibrated, sighting, measured: mount }
    }
    :failed => @halt(sighting)
  }
}

fn Guider.guide(edit self, sighting: Sighting) -> Answer {
  proved require sighting.shift.is_within(pattern.max_shift) and not @known.homes.is_empty()

  :guiding(watch) = edit @mode else return @halt(sighting)
  usual_note: Note = if @drift.is_in_sight() { :guiding } else { :recovered }
  var tracked = @drift  // It's dropped on a halt, since the steps are then never sent.
  tracked.observe(sighting.shift)
  correction = tracked.steer(@motors, @home)
  watch.record(@time, sighting.shift, @home, @motors.movement(correction.steps), tracked.rate())
  if watch.sees_fault(@motors) { return @halt(sighting) }
  @drift = tracked
  note: Note = if correction.is_limited { :limited } else { usual_note }
  Answer { note, steps: correction.steps, sighting }
}

fn Guider.halt(edit self, sighting: Sighting) -> Answer {
  proved require sighting.shift.is_within(pattern.max_shift) and not @known.homes.is_empty()

  @mode = :halted
  @drift = Drift(sighting.shift, @drift.home)
  Answer { note: :halted, sighting }
}

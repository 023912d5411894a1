// Guides one telescope: it chooses the stars, and then answers each frame with a correction.
import ./answer { Answer, Note }
import ./choosing
import ./contrast
import ./drift { Drift }
import ./frame { Camera, Frame }
import ./motors { Motors }
import ./pattern { Pattern, Sighting }
import ./stars
import ./vector { Vector }
import ./watchdog { Watchdog }

type Mode = guiding(Watchdog) | halted

pub type Guider {
  pub readonly camera: Camera,
  pub readonly motors: Motors,
  known: Pattern = Pattern {},  // empty until the guide stars have been chosen
  drift: Drift = Drift.new(),
  mode: Mode = :guiding(Watchdog.new()),
  time: F64 = 0.0,  // how many frames have come, whether or not they could be used
}
  claim @drift.is_bounded()
  // There are three to twelve guide stars, and no two are close.
  claim @known.homes.is_empty()
    or (3 <= @known.homes.size <= 12 and choosing.are_apart(@known.homes))

pub fn Guider.new(camera: Camera, mount: Motors) -> Guider { Guider { camera, motors: mount } }

pub spec fn Guider.is_halted(self) -> Bool { @mode is :halted }

// An answer that moves the telescope, or says that it's guiding, has enough stars behind it.
pub spec fn Guider.has_grounds_for(self, given: Answer, image: Frame) -> Bool {
  if given.steps.ra != 0 or given.steps.dec != 0 or given.note.allows_steps() {
    given.sighting is some(sighting)
      and sighting.is_supported(@known.homes, centers_in(image, @camera.saturation))
  } else {
    true
  }
}

pub fn Guider.answer(edit self, image: Frame) -> Answer {
  claim never panics
  claim terminates
  claim result.is_safe(@motors.limit) and (old self).has_grounds_for(result, image)
  claim identical(@motors, old @motors) and @camera == old @camera
  claim if (old @known.homes).is_empty() and not @known.homes.is_empty() {
    identical(@known.homes, choosing.choose(image, @camera.saturation).map(star => star.center))
  }

  // Once the stars are chosen, nothing changes where they're brought back to.
  claim if not (old @known.homes).is_empty() { identical(@known, old @known) }

  // No frame ends a halt, or moves a motor during one.
  claim if (old self).is_halted() or result.note is :halted {
    @is_halted() and result.steps == motors.still
  }

  @count_frame()
  if @known.homes.is_empty() { @lock_on(image) } else { @follow(image) }
}

// The stars drift on during any frame, even one of the wrong size.
pub fn Guider.count_frame(edit self) { @time += 1.0 }

fn Guider.lock_on(edit self, image: Frame) -> Answer {
  chosen = choosing.choose(image, @camera.saturation)
  if chosen.size < pattern.min_stars { return Answer { note: :too_few_stars } }
  @known = Pattern(chosen.map(star => star.center), centers_in(image, @camera.saturation))
  Answer { note: :locked, sighting: Sighting { shift: vector.zero, agreeing: chosen.size } }
}

// Where the stars that may vote are.
fn centers_in(image: Frame, saturation: u16) -> List<Vector> {
  claim every center in result { contrast.is_several_pixels(image, center) }

  centers = stars.find(image).filter(star => not star.is_cut_off).map(star => star.center)
  centers.filter(center => contrast.is_visible(image, center, saturation))
}

fn Guider.follow(edit self, image: Frame) -> Answer {
  seen = centers_in(image, @camera.saturation)
  sighting = @known.recognize(seen, image.pixels.size, @drift.last_shift) else {
    @drift.lose_sight()
    return Answer {
      note: if pattern.is_quorum(seen.size, @known.homes.size) { :lost } else { :clouded },
    }
  }

  :guiding(watch) = edit @mode else return @halt(sighting)
  usual_note: Note = if @drift.is_in_sight { :guiding } else { :recovered }
  @drift.observe(sighting.shift)
  correction = @motors.correction(@drift.wanted_movement())
  movement = @motors.movement(correction.steps)
  @drift.record_movement(movement)
  watch.record(@time, sighting.shift, movement)
  if watch.sees_fault(@motors) { return @halt(sighting) }
  note: Note = if correction.is_limited { :limited } else { usual_note }
  Answer { note, steps: correction.steps, sighting }
}

fn Guider.halt(edit self, sighting: Sighting) -> Answer {
  proved require sighting.shift.is_within(pattern.max_shift)

  @mode = :halted
  @drift = Drift(sighting.shift)
  Answer { note: :halted, sighting }
}

// Guides one telescope: it chooses the stars, and then answers each frame with a correction.
import ./answer { Answer, Note }
import ./choosing
import ./drift { Drift }
import ./frame { Camera, Frame }
import ./motors { Motors }
import ./pattern { Sighting }
import ./stars
import ./vector { Vector }

pub type Guider {
  pub readonly camera: Camera,
  pub readonly motors: Motors,
  homes: List<Vector> = [],  // where the guide stars were chosen, or empty until they have been
  drift: Drift = Drift.new(),
}
  claim @drift.is_bounded()

pub fn Guider.new(camera: Camera, mount: Motors) -> Guider { Guider { camera, motors: mount } }

pub fn Guider.answer(edit self, image: Frame) -> Answer {
  claim never panics
  claim terminates
  claim result.steps.is_within(@motors.limit) and @motors.limit == old @motors.limit
  claim if result.steps != motors.still {
    result.sighting is some(sighting) and sighting.is_supported(@homes, centers_in(image))
  }

  claim if (old @homes).is_empty() and not @homes.is_empty() {
    identical(@homes, choosing.choose(image, @camera.saturation).map(star => star.center))
  }

  // Once the stars are chosen, nothing changes where they're brought back to.
  claim if not (old @homes).is_empty() { identical(@homes, old @homes) }

  if @homes.is_empty() { @lock_on(image) } else { @follow(image) }
}

fn Guider.lock_on(edit self, image: Frame) -> Answer {
  chosen = choosing.choose(image, @camera.saturation)
  if chosen.size < pattern.min_stars { return Answer { note: :too_few_stars } }
  @homes = chosen.map(star => star.center)
  Answer { note: :locked, sighting: Sighting { shift: vector.zero, agreeing: chosen.size } }
}

fn centers_in(image: Frame) -> List<Vector> {
  stars.find(image).filter(star => not star.is_cut_off).map(star => star.center)
}

fn Guider.follow(edit self, image: Frame) -> Answer {
  seen = centers_in(image)
  sighting = pattern.recognize(@homes, seen, image.pixels.size, @drift.last_shift) else {
    @drift.lose_sight()
    return Answer { note: if pattern.is_quorum(seen.size, @homes.size) { :lost } else { :clouded } }
  }

  usual_note: Note = if @drift.is_in_sight { :guiding } else { :recovered }
  @drift.observe(sighting.shift)
  correction = @motors.correction(@drift.wanted_movement())
  @drift.record_movement(@motors.movement(correction.steps))
  note: Note = if correction.is_limited { :limited } else { usual_note }
  Answer { note, steps: correction.steps, sighting }
}

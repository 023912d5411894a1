import random
import ./canvas { Backdrop, Sensor, field, starry }
import ./rig { heading, motors_of, square_motors }
import ./telescope { Telescope, locked_telescope }

test "it waits for three good stars, and hot pixels don't make up the number" {
  var scope = Telescope()
  for count in 0..3 {
    expect scope.look(field[..count]) == Answer { note: :too_few_stars }
  }

  expect scope.look(peak: 90000.0) == Answer { note: :too_few_stars }
  expect scope.look(field[..3])
    == Answer { note: :locked, sighting: Sighting { shift: vector.zero, agreeing: 3 } }
  expect scope.look(field[..3]).note == :guiding
}

test "drifting stars are held within a tenth of a pixel" {
  var scope = locked_telescope()
  for i in 0..80 {
    scope.knock(0.2, -0.1)
    if i >= 50 { expect scope.error.length() < 0.1 }
    expect scope.look().note == :guiding
  }
}

test "it holds still under a cloud, and then brings the stars home" {
  var scope = locked_telescope()
  for _ in 0..10 {
    scope.knock(0.1, 0.1)
    expect scope.look().note == :guiding
  }

  for i in 0..12 {
    scope.knock(0.1, 0.1)
    expect scope.look(field[..i % 4]) == Answer { note: :clouded }
  }

  expect scope.look().note == :recovered
  for _ in 0..50 { expect scope.look().note == :guiding }
  expect scope.error.length() < 0.1
}

test "other stars aren't followed, and its own are known again far away" {
  var scope = locked_telescope()
  mirrored = field.map(place => Vector(95.0 - place.x, place.y))
  expect scope.look(mirrored) == Answer { note: :lost }
  scope.knock(-24.0, 9.0)  // One star is now outside the frame.
  expect scope.look().note == :limited
  for _ in 0..50 { _ = scope.look() }
  expect scope.error.length() < 0.1
}

type Visible = Int where 0 <= it <= 6

test "any night keeps to the limit, and to the quorum" (night: [(i8, i8, Visible); 6]) {
  var scope = locked_telescope()
  for (x, y, visible) in night {
    scope.knock(F64(x) / 8.0, F64(y) / 8.0)
    steps = scope.look(field[..visible]).steps
    expect steps.ra.abs() <= 20 and steps.dec.abs() <= 20
    if visible <= 3 { expect steps == motors.still }
  }
}

test "any jumble of pixels, of any shape, is answered without moving" (seed: u16) {
  var rng = random.new(seed)
  camera = Camera { width: rng.between(16, 70), height: rng.between(16, 70), saturation: 65535 }
  density = rng.float()
  pixels = List.filled_by(camera.width * camera.height, _ => if rng.chance(density) {
    u16(rng.below(65536))
  } else {
    u16(0)
  })

  image = Frame { width: camera.width, height: camera.height, pixels }
  var fresh = Guider(camera, Telescope().guider.motors)
  for _ in 0..2 { expect fresh.answer(image).steps == motors.still }
}

test "a stuck motor is answered all night, within the widest limit" {
  step = each(0.0001, 100.0)
  mount = square_motors(1_000_000, step)
  var stuck = Guider(canvas.camera, mount)
  expect stuck.answer(starry(field).expose()).note == :locked
  adrift = starry(field, Vector(9.0, -6.0)).expose()
  for _ in 0..1000 {
    given = stuck.answer(adrift)
    expect given.sighting?.agreeing == 6
    expect -1_000_000 <= given.steps.ra <= 0 and 0 <= given.steps.dec <= 1_000_000
  }
}

test "stars that no correction moves get a halt, and then no more steps" {
  // It takes longer if they're off from the first frame, since that may be a fast drift.
  (frames_at_home, deadline) = each((5, 30), (0, 100))
  var stuck = locked_telescope().guider
  for _ in 0..frames_at_home { _ = stuck.answer(starry(field).expose()) }
  adrift = starry(field, Vector(2.4, 1.8)).expose()
  answers = List.filled_by(110, _ => stuck.answer(adrift))
  expect answers[..20].all(given => given.steps.ra < 0)
  expect answers[deadline - 1..].all(given => given.note == :halted and given.steps == motors.still)
}

test "on every sensor and sky, it follows the stars, and not the hot pixels that a cloud leaves" {
  (sensor, backdrop) = (each(Sensor.all), each(Backdrop.all))
  var fresh = Telescope().guider
  expect fresh.answer(starry(field).expose_on(sensor, 1)).sighting?.agreeing == 6

  // There's a hot pixel beside each guide star's place, and at most half of the stars show.
  shift = Vector(1.0, 0.5)
  for visible in 0..=3 {
    var cloudy = starry(field[..visible], shift)
    cloudy.add_backdrop(backdrop, 150.0)
    for place in field {
      cloudy.add_hot_pixel_at(place.plus(shift), 160.0 * 6.0.powi(visible))
    }

    given = fresh.answer(cloudy.expose_on(sensor, 2 + visible))
    expect given.steps == motors.still and given.sighting is none
  }

  given = fresh.answer(starry(field, shift).expose_on(sensor, 9))
  expect given.sighting is some(sighting) and sighting.shift.distance_to(shift) < 0.1
  expect given.steps.ra < 0
}

test "three guide stars among seven others are known again after a cloud" {
  by_the_edge = [
    Vector(6.0, 30.0),
    Vector(6.0, 50.0),
    Vector(35.0, 6.0),
    Vector(6.0, 9.0),
    Vector(80.0, 6.0),
  ]
  places = field[..3] + by_the_edge + [Vector(50.0, 45.0), Vector(60.0, 48.0)]
  var scope = Telescope()
  expect scope.look(places).sighting?.agreeing == 3
  expect scope.look([]).note == :clouded
  scope.knock(6.0, 0.0)
  expect scope.look(places).sighting?.agreeing == 3
}

// Most stars are faint, as in the real sky. Haze hides them, so they appear after the choice.
test "whatever field it locks onto, it knows it again after a knock" {
  var rng = random.new(each(0..60))
  (count, clearness) = each((12, 1.0), (30, 1.0), (20, 0.05))
  places = List.filled_by(count, _ => Vector(8.0 + 73.0 * rng.float(), 8.0 + 47.0 * rng.float()))
  shift = Vector(6.0, 0.0)
  var first = starry([]), later = starry([])
  for i, place in places {
    peak = if i < 4 { 5000.0 } else { 400.0 }
    first.add_star(place, peak * clearness)
    later.add_star(place.plus(shift), peak)
  }

  var fresh = Telescope().guider
  if fresh.answer(first.expose(1)).note == :locked {
    sighting = fresh.answer(later.expose(2)).sighting
    expect sighting is some(found) and found.shift.distance_to(shift) < 0.3
  }
}

test "a gust that ends under a cloud isn't corrected afterward" {
  var scope = locked_telescope()
  scope.knock(15.0, 0.0)
  for _ in 0..3 { expect scope.look().note == :limited }
  expect scope.look([]).note == :clouded
  scope.error = Vector(-1.0, 0.0)
  _ = scope.look()
  expect scope.error.length() < 1.0
}

test "misdescribed motors are halted, measured, and then bring the same stars home" {
  mount = motors_of(Vector(-0.1, 0.0), Vector(0.0, 0.1), 20)
  var scope = Telescope { guider: Guider(canvas.camera, mount) }
  expect scope.look().note == :locked
  scope.knock(1.0, 0.5)
  expect List.filled_by(30, _ => scope.look().note).last() == :halted

  expect scope.guider.calibrate()
  var notes = List.filled_by(190, _ => scope.look().note).filter(note => note != :limited)
  expect notes.count(note => note == :calibrated) == 1
  notes.dedup()
  expect notes == [:calibrating, :calibrated, :guiding]
  expect scope.guider.motors.step(:ra).distance_to(Vector(0.08, 0.06)) < 0.002
  expect scope.guider.motors.step(:dec).distance_to(Vector(0.03, -0.04)) < 0.001
  expect scope.error.length() < 0.1
}

test "a dither outlasts measuring, however much of it had been ordered" {
  var scope = locked_telescope()
  expect scope.guider.dither(Vector(3.0, -2.0)) is none
  for _ in 0..each(0, 1, 10) { _ = scope.look() }
  expect scope.guider.calibrate()
  expect List.filled_by(150, _ => scope.look().note).last() == :guiding
  expect scope.error.distance_to(Vector(3.0, -2.0)) < 0.1
}

// Once the last star has left the frame, the rest fit just as well one star along.
test "a row of stars is known again after a dither of its own spacing, even a late one" {
  row = List.filled_by(5, i => Vector(12.0 + 18.0 * F64(i), 30.0))
  mount = square_motors(500)
  var fresh = Guider(canvas.camera, mount)
  home = Vector(18.0, each(0.0, 9.0))
  expect fresh.answer(starry(row).expose()).sighting?.agreeing == 5
  expect fresh.dither(home) is none
  expect fresh.answer(starry(row).expose()).steps.ra == 180
  for shift in [each(home, vector.zero), home, home] {
    given = fresh.answer(starry(row, shift).expose())
    expect given.note == :guiding and given.steps == motors.still
  }
}

test "dithers may go nearly as far as keeps enough stars whole, and none of them stops the guiding" {
  var rng = random.new(each(0..100))
  (peak, blur) = (1000.0 * 40.0.pow(rng.float()), 1.0 + 1.5 * rng.float())
  (places, needed) = each((field[..3], 3), (field[..], 4))
  mount = square_motors(500)
  var fresh = Guider(canvas.camera, mount), error = vector.zero
  expect fresh.answer(starry(places, error, peak, blur).expose()).sighting?.agreeing == places.size

  // A star's light has fallen to the noise by this far from its center, with two pixels to spare.
  ample = blur * (2.0 * (peak / 10.0).ln()).sqrt() + 2.0
  for _ in 0..3 {
    (from, direction) = (fresh.home, heading(6.3 * rng.float()))
    for length in reverse 0..=80 {
      home = direction.times(F64(length) / 4.0)
      if fresh.dither(home) is none { break }
      overshot = from.plus(home.minus(from).times(1.3))
      expect count_inside(places, home, max(ample, 8.1)) < needed
        or count_inside(places, overshot, ample) < needed
    }

    // The steps are 30% too long.
    for _ in 0..12 {
      given = fresh.answer(starry(places, error, peak, blur).expose(rng.below(1000)))
      expect given.note == :guiding
      error = error.plus(mount.movement(given.steps).times(1.3))
    }

    expect error.distance_to(fresh.home) < 0.5
  }
}

fn count_inside(places: [Vector], shift: Vector, gap: F64) -> Size {
  places
    .map(place => place.plus(shift))
    .count(place => gap <= place.x <= 95.0 - gap and gap <= place.y <= 63.0 - gap)
}

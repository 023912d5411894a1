import random
import ./canvas { Backdrop, Sensor, WarmLine, field, starry }
import ./rig { heading, motors_of, square_motors }

// A telescope that obeys its guider. Its camera is at an angle to its motors, and has hot pixels.
type Telescope { guider: Guider, error: Vector = vector.zero, frames: Int = 0 }

fn Telescope.new() -> Telescope {
  mount = motors_of(Vector(0.08, 0.06), Vector(0.03, -0.04), 20)
  Telescope { guider: Guider(canvas.camera, mount) }
}

fn Telescope.look(edit self, places: [Vector] = field, peak: F64 = 3000.0) -> Answer {
  var scene = starry(places, @error, peak)
  for i in 0..8 { scene.add_pixel(9 + 11 * i, 9 + i % 2 * 46, 45000.0) }
  @frames += 1
  given = @guider.answer(scene.expose(@frames))
  (ra, dec) = (F64(given.steps.ra), F64(given.steps.dec))
  @knock(0.08 * ra + 0.03 * dec, 0.06 * ra - 0.04 * dec)
  given
}

fn Telescope.knock(edit self, x: F64, y: F64) { @error = @error.plus(Vector(x, y)) }

fn locked_telescope() -> Telescope {
  var telescope = Telescope()
  expect telescope.look().note == :locked
  telescope
}

test "it waits for three good stars, and hot pixels don't make up the number" {
  var telescope = Telescope()
  for count in 0..3 {
    expect telescope.look(field[..count]) == Answer { note: :too_few_stars }
  }

  expect telescope.look(peak: 90000.0) == Answer { note: :too_few_stars }
  expect telescope.look(field[..3])
    == Answer { note: :locked, sighting: Sighting { shift: vector.zero, agreeing: 3 } }
  expect telescope.look(field[..3]).note == :guiding
}

test "drifting stars are held within a tenth of a pixel" {
  var telescope = locked_telescope()
  for i in 0..80 {
    telescope.knock(0.2, -0.1)
    if i >= 50 { expect telescope.error.length() < 0.1 }
    expect telescope.look().note == :guiding
  }
}

test "it holds still under a cloud, and then brings the stars home" {
  var telescope = locked_telescope()
  for _ in 0..10 {
    telescope.knock(0.1, 0.1)
    expect telescope.look().note == :guiding
  }

  for i in 0..12 {
    telescope.knock(0.1, 0.1)
    expect telescope.look(field[..i % 4]) == Answer { note: :clouded }
  }

  expect telescope.look().note == :recovered
  for _ in 0..50 { expect telescope.look().note == :guiding }
  expect telescope.error.length() < 0.1
}

test "other stars aren't followed, and its own are known again far away" {
  var telescope = locked_telescope()
  mirrored = field.map(place => Vector(95.0 - place.x, place.y))
  expect telescope.look(mirrored) == Answer { note: :lost }
  telescope.knock(-24.0, 9.0)  // One star is now outside the frame.
  expect telescope.look().note == :limited
  for _ in 0..50 { _ = telescope.look() }
  expect telescope.error.length() < 0.1
}

test "guide stars that dim or saturate are still followed" {
  var telescope = locked_telescope()
  telescope.knock(1.0, 0.5)
  sighting = telescope.look(peak: each(150.0, 90000.0)).sighting else panic("they were lost")
  expect sighting.agreeing == 6
  expect sighting.shift.distance_to(Vector(1.0, 0.5)) < 0.1
}

test "a guide star that's cut off by the edge has no vote" {
  var telescope = locked_telescope()
  telescope.knock(-21.0, 0.0)
  expect telescope.look().sighting?.agreeing == 5
}

// A place that's `gap` pixels inside any one of the four edges.
fn near_any_edge(gap: F64) -> Vector {
  each(Vector(gap, 30.3), Vector(95.0 - gap, 33.0), Vector(45.6, gap), Vector(50.0, 63.0 - gap))
}

fn has_voter_at(place: Vector, image: Frame) -> Bool {
  centers_in(image, 60000).any(center => center.distance_to(place) < 1.5)
}

test "a star that's whole keeps its vote, whatever faint light joins it to the edge" {
  var rng = random.new(each(0..150)), scene = starry([])
  (peak, blur) = (1000.0 * 50.0.pow(rng.float()), 0.8 + 2.0 * rng.float())

  // Its own light has fallen to two and a half times the noise by then.
  radius = blur * (2.0 * (peak / 25.0).ln()).sqrt()
  place = near_any_edge(1.1 * radius + 0.5 + 3.0 * rng.float())
  scene.add_star(place, peak, blur)
  for _ in 0..rng.between(1, 3) {
    offset = heading(6.3 * rng.float()).times(blur * (3.5 + 3.0 * rng.float()))
    scene.add_star(place.plus(offset), 0.05 * peak * rng.float(), blur)
  }

  expect has_voter_at(place, scene.expose(rng.below(1000)))
}

test "a star that the edge cuts off has no vote, even if it's drawn out toward it" {
  var rng = random.new(each(0..100)), scene = starry([])
  (peak, blur) = (300.0 * 100.0.pow(rng.float()), 0.8 + 2.0 * rng.float())
  tip = near_any_edge(2.0 * blur * rng.float())
  inward = Vector(48.0, 32.0).minus(tip).shortened_to(blur)
  for i in 0..rng.between(1, 5) { scene.add_star(tip.plus(inward.times(F64(i))), peak, blur) }
  expect centers_in(scene.expose(rng.below(1000)), 60000).is_empty()
}

type Visible = Int where 0 <= it <= 6

test "any night keeps to the limit, and to the quorum" (night: [(i8, i8, Visible); 6]) {
  var telescope = locked_telescope()
  for (x, y, visible) in night {
    telescope.knock(F64(x) / 8.0, F64(y) / 8.0)
    steps = telescope.look(field[..visible]).steps
    expect steps.ra.abs() <= 20 and steps.dec.abs() <= 20
    if visible <= 3 { expect steps == motors.still }
  }
}

test "any jumble of pixels, of any shape, is answered without moving" (seed: u16) {
  var rng = random.new(seed)
  camera = Camera { width: rng.between(16, 70), height: rng.between(16, 70), saturation: 65535 }
  density = rng.float()
  pixels = List.filled_by(camera.width * camera.height, _ => if rng.chance(density) {
    u16(rng.below(65536))
  } else {
    u16(0)
  })

  image = Frame { width: camera.width, height: camera.height, pixels }
  var fresh = Guider(camera, Telescope().guider.motors)
  for _ in 0..2 { expect fresh.answer(image).steps == motors.still }
}

test "a stuck motor is answered all night, within the widest limit" {
  step = each(0.0001, 100.0)
  mount = square_motors(1_000_000, step)
  var stuck = Guider(canvas.camera, mount)
  expect stuck.answer(starry(field).expose()).note == :locked
  adrift = starry(field, Vector(9.0, -6.0)).expose()
  for _ in 0..1000 {
    given = stuck.answer(adrift)
    expect given.sighting?.agreeing == 6
    expect -1_000_000 <= given.steps.ra <= 0 and 0 <= given.steps.dec <= 1_000_000
  }
}

test "stars that no correction moves get a halt, and then no more steps" {
  // It takes longer if they're off from the first frame, since that may be a fast drift.
  (frames_at_home, deadline) = each((5, 30), (0, 100))
  var stuck = locked_telescope().guider
  for _ in 0..frames_at_home { _ = stuck.answer(starry(field).expose()) }
  adrift = starry(field, Vector(2.4, 1.8)).expose()
  answers = List.filled_by(110, _ => stuck.answer(adrift))
  expect answers[..20].all(given => given.steps.ra < 0)
  expect answers[deadline - 1..].all(given => given.note == :halted and given.steps == motors.still)
}

test "on every sensor and sky, it follows the stars, and not the hot pixels that a cloud leaves" {
  (sensor, backdrop) = (each(Sensor.all), each(Backdrop.all))
  var fresh = Telescope().guider
  expect fresh.answer(starry(field).expose_on(sensor, 1)).sighting?.agreeing == 6

  // There's a hot pixel beside each guide star's place, and at most half of the stars show.
  shift = Vector(1.0, 0.5)
  for visible in 0..=3 {
    var cloudy = starry(field[..visible], shift)
    cloudy.add_backdrop(backdrop, 150.0)
    for place in field {
      cloudy.add_hot_pixel_at(place.plus(shift), 160.0 * 6.0.powi(visible))
    }

    given = fresh.answer(cloudy.expose_on(sensor, 2 + visible))
    expect given.steps == motors.still and given.sighting is none
  }

  given = fresh.answer(starry(field, shift).expose_on(sensor, 9))
  expect given.sighting is some(sighting) and sighting.shift.distance_to(shift) < 0.1
  expect given.steps.ra < 0
}

test "a guide star keeps its vote when it drifts onto a hot pixel" {
  var locked = locked_telescope().guider, scene = starry(field)
  for place in field { scene.add_hot_pixel_at(place, 50000.0) }
  expect locked.answer(scene.expose()).sighting?.agreeing == 6
}

test "a hot pixel that leaks into its neighbors doesn't complete a quorum" {
  shift = Vector(1.0, 0.5)
  var locked = locked_telescope().guider, cloudy = starry(field[..3], shift)
  cloudy.add_hot_pixel_at(field[3].plus(shift), 40000.0, leak: 0.01)
  expect locked.answer(cloudy.expose()) == Answer { note: :clouded }
}

test "no hot pixel may vote, whatever its heat, its leak, its sensor and its sky" {
  (sensor, backdrop) = (each(Sensor.all), each(Backdrop.all))
  for seed, leak in [0.002, 0.01, 0.03, 0.1] {
    var starless = starry([])
    starless.add_backdrop(backdrop, 150.0)
    for i, place in field {
      starless.add_hot_pixel_at(place, 60000.0 / 2.5.powi(i), leak)
    }

    // The nebula's own top can pass for a soft star, as NOTES.md says.
    for center in centers_in(starless.expose_on(sensor, seed), 60000) {
      expect backdrop == :nebula and field.all(place => place.distance_to(center) > 1.5)
    }
  }
}

// They're anywhere, up to three wide, and anything from barely warm to full.
fn draw_lines(edit rng: random.Rng) -> List<WarmLine> {
  var lines = List<WarmLine>()
  usual = 15.0 * 5000.0.pow(rng.float().powi(2))
  unevenness = if rng.chance(0.5) { 0.0 } else { 0.3 }
  for i in 0..rng.between(2, 10) {
    is_row = i % 2 == 0
    first = rng.below(if is_row { canvas.camera.height } else { canvas.camera.width })
    for at in first..first + max(rng.below(4), 1) {
      lines.push(WarmLine { is_row, at, warmth: usual * 3.0.pow(rng.float()), unevenness })
    }
  }

  lines
}

test "no warm rows and columns are chosen or may vote, whatever their sensor and their sky" {
  (sensor, backdrop) = (each(Sensor.all), each(Backdrop.all))
  var rng = random.new(Int(sensor) * Backdrop.all.size + Int(backdrop))
  for seed in 0..30 {
    var starless = starry([])
    starless.add_backdrop(backdrop, 40.0)
    for line in draw_lines(edit rng) { starless.add_line(line) }
    image = starless.expose_on(sensor, seed)
    expect choosing.choose(image, 60000).map(star => star.center) == []

    // With no noise, a glow's own top can pass for a soft star, as NOTES.md says.
    has_top = sensor == :silent and backdrop is :nebula | :vignetted
    for center in centers_in(image, 60000) {
      expect has_top and center.distance_to(Vector(48.0, 32.0)) < 8.0
    }
  }
}

test "a star that's on a warm line, or on a crossing, is still chosen and still votes" {
  (warmth, is_crossing) = (each(50.0, 150.0, 600.0), each(false, true))
  var scene = starry(field)
  for place in field {
    (x, y) = (place.x.round().to_int_clamped(), place.y.round().to_int_clamped())
    scene.add_line(WarmLine { is_row: false, at: x, warmth })
    if is_crossing { scene.add_line(WarmLine { is_row: true, at: y, warmth }) }
  }

  expect_every_star(scene.expose(), vector.zero)
}

test "a row of stars isn't taken for a warm line, even by its faintest" {
  (spacing, faint) = (each(12.0, 14.0, 16.0), each(0, 2))
  var scene = starry([])
  for i in 0..5 {
    scene.add_star(Vector(7.0 + spacing * F64(i), 30.0), if i == faint { 1000.0 } else { 5000.0 })
  }

  expect centers_in(scene.expose(), 60000).size == 5
}

test "guide stars keep their votes when the air steadies and they sharpen" {
  var locked = locked_telescope().guider, scene = starry([])
  (peak, blur) = (each(1000.0, 30000.0), each(0.6, 0.7))
  for place in field { scene.add_star(place, peak, blur) }
  expect locked.answer(scene.expose()).sighting?.agreeing == 6
}

test "bright guide stars are followed when bad air swells them until their edges touch" {
  var locked = locked_telescope().guider, scene = starry([])
  for place in field { scene.add_star(place, 5000.0, 3.5) }
  expect locked.answer(scene.expose()).note == :guiding
}

// They all vote for the right shift, and a new guider would choose them all.
fn expect_every_star(image: Frame, shift: Vector) {
  var locked = locked_telescope().guider, fresh = Telescope().guider
  sighting = locked.answer(image).sighting
  expect sighting?.agreeing == 6
  expect sighting is some(found) and found.shift.distance_to(shift) < 0.1
  expect fresh.answer(image).sighting?.agreeing == 6
}

test "stars are told apart, however far their halos reach" {
  var rng = random.new(each(0..100)), scene = starry([])
  shift = Vector(4.0 * rng.float(), -4.0 * rng.float())
  (peak, width) = (1000.0 * 50.0.pow(rng.float()), 2.0 + 5.0 * rng.float())
  for place in field {
    scene.add_haloed_star(place.plus(shift), peak / 3.0.pow(rng.float()), width)
  }

  expect_every_star(scene.expose_on(each(:even, :photons), 1), shift)
}

test "bright stars are told from any glow that joins them" {
  shift = Vector(1.0, 0.5)
  var scene = starry(field, shift, 6000.0)
  scene.add_backdrop(each(Backdrop.all), each(100.0, 300.0, 1000.0))
  expect_every_star(scene.expose_on(each(:even, :silent, :photons), 1), shift)
}

test "three guide stars among seven others are known again after a cloud" {
  by_the_edge = [
    Vector(6.0, 30.0),
    Vector(6.0, 50.0),
    Vector(35.0, 6.0),
    Vector(6.0, 9.0),
    Vector(80.0, 6.0),
  ]
  places = field[..3] + by_the_edge + [Vector(50.0, 45.0), Vector(60.0, 48.0)]
  var telescope = Telescope()
  expect telescope.look(places).sighting?.agreeing == 3
  expect telescope.look([]).note == :clouded
  telescope.knock(6.0, 0.0)
  expect telescope.look(places).sighting?.agreeing == 3
}

// Most stars are faint, as in the real sky. Haze hides them, so they appear after the choice.
test "whatever field it locks onto, it knows it again after a knock" {
  var rng = random.new(each(0..60))
  (count, clearness) = each((12, 1.0), (30, 1.0), (20, 0.05))
  places = List.filled_by(count, _ => Vector(8.0 + 73.0 * rng.float(), 8.0 + 47.0 * rng.float()))
  shift = Vector(6.0, 0.0)
  var first = starry([]), later = starry([])
  for i, place in places {
    peak = if i < 4 { 5000.0 } else { 400.0 }
    first.add_star(place, peak * clearness)
    later.add_star(place.plus(shift), peak)
  }

  var fresh = Telescope().guider
  if fresh.answer(first.expose(1)).note == :locked {
    sighting = fresh.answer(later.expose(2)).sighting
    expect sighting is some(found) and found.shift.distance_to(shift) < 0.3
  }
}

test "a gust that ends under a cloud isn't corrected afterward" {
  var telescope = locked_telescope()
  telescope.knock(15.0, 0.0)
  for _ in 0..3 { expect telescope.look().note == :limited }
  expect telescope.look([]).note == :clouded
  telescope.error = Vector(-1.0, 0.0)
  _ = telescope.look()
  expect telescope.error.length() < 1.0
}

test "misdescribed motors are halted, measured, and then bring the same stars home" {
  mount = motors_of(Vector(-0.1, 0.0), Vector(0.0, 0.1), 20)
  var telescope = Telescope { guider: Guider(canvas.camera, mount) }
  expect telescope.look().note == :locked
  telescope.knock(1.0, 0.5)
  expect List.filled_by(30, _ => telescope.look().note).last() == :halted

  expect telescope.guider.calibrate()
  var notes = List.filled_by(190, _ => telescope.look().note).filter(note => note != :limited)
  expect notes.count(note => note == :calibrated) == 1
  notes.dedup()
  expect notes == [:calibrating, :calibrated, :guiding]
  expect telescope.guider.motors.step(:ra).distance_to(Vector(0.08, 0.06)) < 0.002
  expect telescope.guider.motors.step(:dec).distance_to(Vector(0.03, -0.04)) < 0.001
  expect telescope.error.length() < 0.1
}

test "a dither outlasts measuring, however much of it had been ordered" {
  var telescope = locked_telescope()
  expect telescope.guider.dither(Vector(3.0, -2.0)) is none
  for _ in 0..each(0, 1, 10) { _ = telescope.look() }
  expect telescope.guider.calibrate()
  expect List.filled_by(150, _ => telescope.look().note).last() == :guiding
  expect telescope.error.distance_to(Vector(3.0, -2.0)) < 0.1
}

// Once the last star has left the frame, the rest fit just as well one star along.
test "a row of stars is known again after a dither of its own spacing, even a late one" {
  row = List.filled_by(5, i => Vector(12.0 + 18.0 * F64(i), 30.0))
  mount = square_motors(500)
  var fresh = Guider(canvas.camera, mount)
  home = Vector(18.0, each(0.0, 9.0))
  expect fresh.answer(starry(row).expose()).sighting?.agreeing == 5
  expect fresh.dither(home) is none
  expect fresh.answer(starry(row).expose()).steps.ra == 180
  for shift in [each(home, vector.zero), home, home] {
    given = fresh.answer(starry(row, shift).expose())
    expect given.note == :guiding and given.steps == motors.still
  }
}

test "dithers may go nearly as far as keeps enough stars whole, and none of them stops the guiding" {
  var rng = random.new(each(0..100))
  (peak, blur) = (1000.0 * 40.0.pow(rng.float()), 1.0 + 1.5 * rng.float())
  (places, needed) = each((field[..3], 3), (field[..], 4))
  mount = square_motors(500)
  var fresh = Guider(canvas.camera, mount), error = vector.zero
  expect fresh.answer(starry(places, error, peak, blur).expose()).sighting?.agreeing == places.size

  // A star's light has fallen to the noise by this far from its center, with two pixels to spare.
  ample = blur * (2.0 * (peak / 10.0).ln()).sqrt() + 2.0
  for _ in 0..3 {
    (from, direction) = (fresh.home, heading(6.3 * rng.float()))
    for length in reverse 0..=80 {
      home = direction.times(F64(length) / 4.0)
      if fresh.dither(home) is none { break }
      overshot = from.plus(home.minus(from).times(1.3))
      expect count_inside(places, home, max(ample, 8.1)) < needed
        or count_inside(places, overshot, ample) < needed
    }

    // The steps are 30% too long.
    for _ in 0..12 {
      given = fresh.answer(starry(places, error, peak, blur).expose(rng.below(1000)))
      expect given.note == :guiding
      error = error.plus(mount.movement(given.steps).times(1.3))
    }

    expect error.distance_to(fresh.home) < 0.5
  }
}

fn count_inside(places: [Vector], shift: Vector, gap: F64) -> Size {
  places
    .map(place => place.plus(shift))
    .count(place => gap <= place.x <= 95.0 - gap and gap <= place.y <= 63.0 - gap)
}

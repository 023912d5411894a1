import random
import ./answer { Answer }
import ./canvas { Backdrop, Sensor, WarmLine, field, starry }
import ./choosing
import ./rig { heading }
import ./telescope { Telescope, locked_telescope }

test "guide stars that dim or saturate are still followed" {
  var scope = locked_telescope()
  scope.knock(1.0, 0.5)
  sighting = scope.look(peak: each(150.0, 90000.0)).sighting else panic("they were lost")
  expect sighting.agreeing == 6
  expect sighting.shift.distance_to(Vector(1.0, 0.5)) < 0.1
}

test "a guide star that's cut off by the edge has no vote" {
  var scope = locked_telescope()
  scope.knock(-21.0, 0.0)
  expect scope.look().sighting?.agreeing == 5
}

// A place that's `gap` pixels inside any one of the four edges.
fn near_any_edge(gap: F64) -> Vector {
  each(Vector(gap, 30.3), Vector(95.0 - gap, 33.0), Vector(45.6, gap), Vector(50.0, 63.0 - gap))
}

fn has_voter_at(place: Vector, image: Frame) -> Bool {
  centers_in(image, 60000).any(center => center.distance_to(place) < 1.5)
}

test "a star that's whole keeps its vote, whatever faint light joins it to the edge" {
  var rng = random.new(each(0..150)), scene = starry([])
  (peak, blur) = (1000.0 * 50.0.pow(rng.float()), 0.8 + 2.0 * rng.float())

  // Its own light has fallen to two and a half times the noise by then.
  radius = blur * (2.0 * (peak / 25.0).ln()).sqrt()
  place = near_any_edge(1.1 * radius + 0.5 + 3.0 * rng.float())
  scene.add_star(place, peak, blur)
  for _ in 0..rng.between(1, 3) {
    offset = heading(6.3 * rng.float()).times(blur * (3.5 + 3.0 * rng.float()))
    scene.add_star(place.plus(offset), 0.05 * peak * rng.float(), blur)
  }

  expect has_voter_at(place, scene.expose(rng.below(1000)))
}

test "a star that the edge cuts off has no vote, even if it's drawn out toward it" {
  var rng = random.new(each(0..100)), scene = starry([])
  (peak, blur) = (300.0 * 100.0.pow(rng.float()), 0.8 + 2.0 * rng.float())
  tip = near_any_edge(2.0 * blur * rng.float())
  inward = Vector(48.0, 32.0).minus(tip).shortened_to(blur)
  for i in 0..rng.between(1, 5) { scene.add_star(tip.plus(inward.times(F64(i))), peak, blur) }
  expect centers_in(scene.expose(rng.below(1000)), 60000).is_empty()
}

test "a guide star keeps its vote when it drifts onto a hot pixel" {
  var locked = locked_telescope().guider, scene = starry(field)
  for place in field { scene.add_hot_pixel_at(place, 50000.0) }
  expect locked.answer(scene.expose()).sighting?.agreeing == 6
}

test "a hot pixel that leaks into its neighbors doesn't complete a quorum" {
  shift = Vector(1.0, 0.5)
  var locked = locked_telescope().guider, cloudy = starry(field[..3], shift)
  cloudy.add_hot_pixel_at(field[3].plus(shift), 40000.0, leak: 0.01)
  expect locked.answer(cloudy.expose()) == Answer { note: :clouded }
}

test "no hot pixel may vote, whatever its heat, its leak, its sensor and its sky" {
  (sensor, backdrop) = (each(Sensor.all), each(Backdrop.all))
  for seed, leak in [0.002, 0.01, 0.03, 0.1] {
    var starless = starry([])
    starless.add_backdrop(backdrop, 150.0)
    for i, place in field {
      starless.add_hot_pixel_at(place, 60000.0 / 2.5.powi(i), leak)
    }

    // The nebula's own top can pass for a soft star, as NOTES.md says.
    for center in centers_in(starless.expose_on(sensor, seed), 60000) {
      expect backdrop == :nebula and field.all(place => place.distance_to(center) > 1.5)
    }
  }
}

// They're anywhere, up to three wide, and anything from barely warm to full.
fn draw_lines(edit rng: random.Rng) -> List<WarmLine> {
  var lines = List<WarmLine>()
  usual = 15.0 * 5000.0.pow(rng.float().powi(2))
  unevenness = if rng.chance(0.5) { 0.0 } else { 0.3 }
  for i in 0..rng.between(2, 10) {
    is_row = i % 2 == 0
    first = rng.below(if is_row { canvas.camera.height } else { canvas.camera.width })
    for at in first..first + max(rng.below(4), 1) {
      lines.push(WarmLine { is_row, at, warmth: usual * 3.0.pow(rng.float()), unevenness })
    }
  }

  lines
}

test "no warm rows and columns are chosen or may vote, whatever their sensor and their sky" {
  (sensor, backdrop) = (each(Sensor.all), each(Backdrop.all))
  var rng = random.new(Int(sensor) * Backdrop.all.size + Int(backdrop))
  for seed in 0..30 {
    var starless = starry([])
    starless.add_backdrop(backdrop, 40.0)
    for line in draw_lines(edit rng) { starless.add_line(line) }
    image = starless.expose_on(sensor, seed)
    expect choosing.choose(image, 60000).map(star => star.center) == []

    // With no noise, a glow's own top can pass for a soft star, as NOTES.md says.
    has_top = sensor == :silent and backdrop is :nebula | :vignetted
    for center in centers_in(image, 60000) {
      expect has_top and center.distance_to(Vector(48.0, 32.0)) < 8.0
    }
  }
}

test "a star that's on a warm line, or on a crossing, is still chosen and still votes" {
  (warmth, is_crossing) = (each(50.0, 150.0, 600.0), each(false, true))
  var scene = starry(field)
  for place in field {
    (x, y) = (place.x.round().to_int_clamped(), place.y.round().to_int_clamped())
    scene.add_line(WarmLine { is_row: false, at: x, warmth })
    if is_crossing { scene.add_line(WarmLine { is_row: true, at: y, warmth }) }
  }

  expect_every_star(scene.expose(), vector.zero)
}

test "a row of stars isn't taken for a warm line, even by its faintest" {
  (spacing, faint) = (each(12.0, 14.0, 16.0), each(0, 2))
  var scene = starry([])
  for i in 0..5 {
    scene.add_star(Vector(7.0 + spacing * F64(i), 30.0), if i == faint { 1000.0 } else { 5000.0 })
  }

  expect centers_in(scene.expose(), 60000).size == 5
}

test "guide stars keep their votes when the air steadies and they sharpen" {
  var locked = locked_telescope().guider, scene = starry([])
  (peak, blur) = (each(1000.0, 30000.0), each(0.6, 0.7))
  for place in field { scene.add_star(place, peak, blur) }
  expect locked.answer(scene.expose()).sighting?.agreeing == 6
}

test "bright guide stars are followed when bad air swells them until their edges touch" {
  var locked = locked_telescope().guider, scene = starry([])
  for place in field { scene.add_star(place, 5000.0, 3.5) }
  expect locked.answer(scene.expose()).note == :guiding
}

// They all vote for the right shift, and a new guider would choose them all.
fn expect_every_star(image: Frame, shift: Vector) {
  var locked = locked_telescope().guider, fresh = Telescope().guider
  sighting = locked.answer(image).sighting
  expect sighting?.agreeing == 6
  expect sighting is some(found) and found.shift.distance_to(shift) < 0.1
  expect fresh.answer(image).sighting?.agreeing == 6
}

test "stars are told apart, however far their halos reach" {
  var rng = random.new(each(0..100)), scene = starry([])
  shift = Vector(4.0 * rng.float(), -4.0 * rng.float())
  (peak, width) = (1000.0 * 50.0.pow(rng.float()), 2.0 + 5.0 * rng.float())
  for place in field {
    scene.add_haloed_star(place.plus(shift), peak / 3.0.pow(rng.float()), width)
  }

  expect_every_star(scene.expose_on(each(:even, :photons), 1), shift)
}

test "bright stars are told from any glow that joins them" {
  shift = Vector(1.0, 0.5)
  var scene = starry(field, shift, 6000.0)
  scene.add_backdrop(each(Backdrop.all), each(100.0, 300.0, 1000.0))
  expect_every_star(scene.expose_on(each(:even, :silent, :photons), 1), shift)
}

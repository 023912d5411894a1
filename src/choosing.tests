import ./canvas { Backdrop, Canvas, Sensor, field, starry }
import ./vector { Vector }

const middle = Vector(48.2, 30.4)

fn chosen_from(scene: Canvas) -> List<Star> { choose(scene.expose(), 60000) }

test "a lone star is chosen, whether it's sharp or soft" {
  var scene = Canvas()
  center = middle.plus(Vector(each(-0.2, 0.0, 0.3), each(-0.4, 0.1)))
  scene.add_star(center, each(500.0, 50000.0), each(0.7, 1.3, 3.0))
  expect chosen_from(scene).size == 1
}

test "a star that's 15 pixels wide is chosen" {
  var scene = Canvas()
  center = middle.plus(Vector(each(-0.2, 0.0, 0.3), each(-0.4, 0.1)))
  scene.add_star(center, each(1000.0, 30000.0), 15.0 / 2.355)
  expect chosen_from(scene).size == 1
}

test "a star is saturated as soon as one pixel reaches the level" {
  var scene = Canvas()
  scene.add_star(Vector(48.0, 30.0), 3095.0)
  image = scene.expose(noise: 0.0)
  expect choose(image, 4095).is_empty()
  expect choose(image, 4096).size == 1
}

test "neither star of a close pair is chosen" {
  var scene = Canvas()
  direction = each(Vector(1.0, 0.0), Vector(0.6, -0.8))
  scene.add_star(middle)
  scene.add_star(middle.plus(direction.times(F64(each(5..12)))), each(600.0, 3000.0))
  expect chosen_from(scene).is_empty()
}

test "a neighbor that's cut off by the edge still crowds a star" {
  var scene = Canvas()
  scene.add_star(Vector(12.0, 30.0))
  scene.add_star(Vector(1.5, 30.0))
  expect chosen_from(scene).is_empty()
}

test "a distant or a much fainter neighbor doesn't crowd a star" {
  (distance, peak, count) = each((12.5, 3000.0, 2), (10.0, 200.0, 1))
  var scene = Canvas()
  scene.add_star(middle)
  scene.add_star(middle.plus(Vector(distance, 0.0)), peak)
  expect chosen_from(scene).size == count
}

test "a hot pixel isn't chosen, even if it leaks into its neighbors" {
  leak = each(0.0, 500.0, 2000.0, 8000.0)
  var scene = Canvas()
  scene.add_pixel(48, 30, 40000.0)
  for i in 0..9 { scene.add_pixel(47 + i % 3, 29 + i / 3, leak) }
  expect chosen_from(scene).is_empty()
}

test "a star that's faint or near the edge is seen, but isn't chosen" {
  (center, peak) = each((middle, 75.0), (Vector(7.0, 30.0), 3000.0), (Vector(48.0, 56.0), 3000.0))
  var scene = Canvas()
  scene.add_star(center, peak)
  expect stars.find(scene.expose()).size == 1
  expect chosen_from(scene).is_empty()
}

test "a satellite's trail isn't chosen" {
  var scene = Canvas()
  for i in 0..15 { scene.add_star(Vector(F64(30 + i), F64(20 + i))) }
  expect chosen_from(scene).is_empty()
}

test "the brightest twelve are chosen" {
  centers = List.filled_by(15, i => Vector(F64(12 + i % 5 * 17), F64(12 + i / 5 * 19)))
  var scene = Canvas()
  for i, center in centers { scene.add_star(center, F64(9000 - 500 * i)) }
  chosen = chosen_from(scene)
  expect chosen.size == 12
  for i, star in chosen { expect star.center.distance_to(centers[i]) < 0.05 }
}

test "nothing is chosen from a starless sky, whatever its glow, its sensor and its hot pixels" {
  (sensor, backdrop) = (each(Sensor.all), each(Backdrop.all))
  for seed in 1..=10 {
    var scene = Canvas()
    scene.add_backdrop(backdrop, 10.0 * F64(seed * seed))
    scene.add_hot_pixels(seed)
    expect choose(scene.expose_on(sensor, seed), 60000).size == 0
  }
}

test "stars are chosen through every glow and sensor, from among hot pixels" {
  (sensor, backdrop, seed) = (each(Sensor.all), each(Backdrop.all), each(1..=3))
  var scene = starry(field)
  scene.add_backdrop(backdrop, if sensor == :silent { 4.0 } else { 40.0 })
  scene.add_hot_pixels(seed)
  chosen = choose(scene.expose_on(sensor, seed), 60000)

  // A hot pixel may spoil one star. The nebula may join the two that are in it, or pull on one.
  (fewest, error) = if backdrop == :nebula { (4, 0.5) } else { (5, 0.25) }
  expect chosen.size >= fewest
  for star in chosen {
    expect field.any(place => place.distance_to(star.center) < error)
  }
}

// The wisp makes the pixel's neighbors bright, and a pixel that's only warm isn't mended.
test "a warm pixel on a wisp of cloud isn't chosen" {
  (level, side, wisp) = (each(200.0, 30000.0), each(3, 4, 6), each(25.0, 35.0))
  for seed in 1..=20 {
    var scene = Canvas(level)
    for i in 0..side * side { scene.add_pixel(47 + i % side, 29 + i / side, wisp) }
    scene.add_pixel(48, 30, 15.0 * F64(seed))

    // The widest wisp can pass for a faint star by itself, though not at the pixel.
    chosen = choose(scene.expose(seed), 60000)
    expect chosen.all(star => side == 6 and star.center.distance_to(Vector(48.0, 30.0)) > 1.5)
  }
}

test "a warm pixel on a wisp isn't chosen on a sensor so quiet that the wisp stands out" {
  var scene = Canvas()
  for i in 0..16 { scene.add_pixel(47 + i % 4, 29 + i / 4, 4.0) }
  scene.add_pixel(48, 30, F64(each(14..30)))
  expect choose(scene.expose(noise: 0.2), 60000).size == 0
}

import random
import ./canvas { Canvas }

test "a star's center is measured to a twentieth of a pixel, wherever in the pixel it is" {
  center = Vector(40.0 + each(0.0, 0.2, 0.5, 0.9), 31.0 + each(0.0, 0.35, 0.5))
  var scene = Canvas()
  scene.add_star(center, blur: each(0.7, 1.3, 3.0))
  [star] = find(scene.expose()) else panic("there should be one star")
  expect star.center.distance_to(center) < 0.05
}

test "stars are listed from the brightest, even in moonlight" {
  var scene = Canvas()
  scene.add_glow(Vector(5.0, 2.0))
  centers = [Vector(70.3, 50.1), Vector(10.0, 9.5), Vector(45.7, 30.2)]
  for i, peak in [9000.0, 2000.0, 200.0] { scene.add_star(centers[i], peak) }
  found = find(scene.expose(each(1..5)))
  expect found.size == 3
  for i, star in found { expect star.center.distance_to(centers[i]) < 0.2 }
}

test "hot pixels aren't stars" (seed: u8, heat: u16) {
  var scene = Canvas(), rng = random.new(seed)
  for _ in 0..60 { scene.add_pixel(rng.below(96), rng.below(64), F64(heat)) }
  expect find(scene.expose(seed)).is_empty()
}

test "a clump of hot pixels, a bad column and a cosmic ray's track aren't stars" {
  var scene = Canvas()
  for i in 0..4 { scene.add_pixel(10 + i % 2, 10 + i / 2, 30000.0) }
  for i in 5..55 {
    scene.add_pixel(20, i, 5000.0)
    scene.add_pixel(30 + i, i, 9000.0)
  }

  expect find(scene.expose(each(1..9))).is_empty()
}

test "a hot pixel on a star doesn't pull its center" {
  center = Vector(40.3, 30.6)
  var scene = Canvas()
  scene.add_star(center)
  scene.add_pixel(each(37..46), 31, 50000.0)
  [star] = find(scene.expose()) else panic("there should be one star")
  expect star.center.distance_to(center) < 0.1
}

test "a star that's cut off by an edge is marked" {
  var scene = Canvas()
  scene.add_star(each(Vector(1.0, 30.0), Vector(94.0, 30.0), Vector(40.0, 1.0), Vector(95.0, 63.0)))
  image = scene.expose()
  expect find(image).map(star => star.is_cut_off(image)) == [true]
}

test "a black or a dazzled frame has no stars" {
  expect find(Canvas(each(0.0, 65535.0)).expose(noise: each(0.0, 10.0))).is_empty()
}

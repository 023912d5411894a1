import ./canvas { Canvas }
import ./vector { Vector }

test "stars and hot pixels aren't counted as sky" {
  var scene = Canvas()
  scene.add_star(Vector(16.0, 16.0), 40000.0)
  scene.add_pixel(3, 3, 60000.0)
  background = Sky(scene.expose())
  expect background.level(16, 16).is_near(1000.0, 3.0)
  expect background.noise(16, 16).is_near(10.0, 2.0)
}

test "a moonlit slope is followed into the corners" {
  var scene = Canvas()
  scene.add_glow(Vector(4.0, -3.0))
  background = Sky(scene.expose())
  (x, y) = (each(0, 31, 32, 95), each(0, 40, 63))
  expect background.level(x, y).is_near(F64(1000 + 4 * x - 3 * y), 5.0)
  expect background.noise(x, y).is_near(10.0, 2.0)
}

test "the noise is never less than one count of the sensor" {
  (value, count) = each((1001, 1), (63 * 16, 16), (0, 256), (4 * 257, 257))
  var pixels = List.filled(16 * 17, u16(value))
  pixels[20] = u16(value + count)
  if each(false, true) { pixels[40] = 65535 }
  expect Sky(Frame { width: 16, height: 17, pixels }).noise(15, 16) == F64(count)
}

test "a sky that's clipped to black still has noise" {
  background = Sky(Canvas(each(-3.0, -7.0)).expose())
  expect 5.0 <= background.noise(each(0, 48, 95), each(0, 63)) <= 15.0
}

test "stars and hot pixels on a black sky aren't noise" {
  var scene = Canvas(0.0)
  for place in canvas.field { scene.add_star(place) }
  scene.add_hot_pixels(1)
  expect Sky(scene.expose(noise: 0.0)).noise(each(0, 48, 95), each(0, 63)) == 1.0
}

// Paints the frames that the tests use.
import random
import ./frame { Camera, Frame }
import ./vector { Vector }

pub const camera: Camera = Camera { width: 96, height: 64, saturation: 60000 }

// The light that falls on each pixel, before the camera adds its noise.
pub type Canvas { light: List<F64> }

pub fn Canvas.new(sky_level: F64 = 1000.0) -> Canvas {
  Canvas { light: List.filled(camera.width * camera.height, sky_level) }
}

pub fn Canvas.add_pixel(edit self, x: Int, y: Int, light: F64) {
  if 0 <= x < camera.width and 0 <= y < camera.height { @light[y * camera.width + x] += light }
}

// A Gaussian spot, whose standard deviation is `blur`.
pub fn Canvas.add_star(edit self, center: Vector, peak: F64 = 3000.0, blur: F64 = 1.3) {
  column = center.x.to_int() else panic("the star is nowhere")
  row = center.y.to_int() else panic("the star is nowhere")
  reach = (5.0 * blur + 2.0).to_int() else panic("the star has no size")
  for y in row - reach..=row + reach {
    for x in column - reach..=column + reach {
      away = center.distance_to(Vector(F64(x), F64(y))) / blur
      @add_pixel(x, y, peak * (-away * away / 2.0).exp())
    }
  }
}

// A Moffat spot, which is about `width` wide at half its height. Like a real star, it has a halo.
pub fn Canvas.add_haloed_star(edit self, center: Vector, peak: F64, width: F64) {
  for y in 0..camera.height {
    for x in 0..camera.width {
      away = center.distance_to(Vector(F64(x), F64(y))) / width
      @add_pixel(x, y, peak / (1.0 + away * away).powi(3))
    }
  }
}

// Each of its eight neighbors gets the share `leak` of its heat.
pub fn Canvas.add_hot_pixel_at(edit self, place: Vector, heat: F64, leak: F64 = 0.0) {
  (x, y) = (place.x.round().to_int_clamped(), place.y.round().to_int_clamped())
  for i in 0..9 {
    @add_pixel(x - 1 + i % 3, y - 1 + i / 3, if i == 4 { heat } else { leak * heat })
  }
}

// Pixels that are anything from barely warm to full. One in the corner is always full.
pub fn Canvas.add_hot_pixels(edit self, seed: Int) {
  var rng = random.new(-seed)
  @add_pixel(2, 2, 100_000.0)
  for _ in 0..40 {
    heat = 30.0 * 3000.0.pow(rng.float() * rng.float())
    @add_pixel(rng.below(camera.width), rng.below(camera.height), heat)
  }
}

// Each of its pixels reads too high by `warmth`, give or take the share `unevenness` of that.
pub data WarmLine { is_row: Bool, at: Int, warmth: F64, unevenness: F64 = 0.0 }

pub fn Canvas.add_line(edit self, line: WarmLine) {
  var rng = random.new(line.at)
  for i in 0..max(camera.width, camera.height) {
    (x, y) = if line.is_row { (i, line.at) } else { (line.at, i) }
    @add_pixel(x, y, line.warmth * (1.0 + line.unevenness * (2.0 * rng.float() - 1.0)))
  }
}

// Light that grows by `slope` with each pixel, as it does toward the moon.
pub fn Canvas.add_glow(edit self, slope: Vector) {
  for y in 0..camera.height {
    for x in 0..camera.width { @add_pixel(x, y, slope.x * F64(x) + slope.y * F64(y)) }
  }
}

// Light that isn't from stars. The sky's tiles can only follow the first two exactly.
pub type Backdrop = flat | moonlit | vignetted | amplifier_glow | cloud_edge | nebula

pub fn Canvas.add_backdrop(edit self, backdrop: Backdrop, peak: F64) {
  for row in 0..camera.height {
    for column in 0..camera.width {
      (x, y) = (F64(column), F64(row))
      off_center = (x - 48.0).hypot(y - 32.0)
      share = match backdrop {
        :flat => 0.0
        :moonlit => (x + y) / 160.0
        :vignetted => 1.0 - (off_center / 58.0).powi(2)
        :amplifier_glow => (-x.hypot(y - 20.0) / 20.0).exp()
        :cloud_edge => 1.0 / (1.0 + ((x - y - 10.0) / 3.0).exp())
        :nebula => (-(off_center / 16.0).powi(2)).exp()
      }

      @add_pixel(column, row, peak * share)
    }
  }
}

pub fn Canvas.expose(self, seed: Int = 1, noise: F64 = 10.0) -> Frame {
  var rng = random.new(seed)
  pixels = @light.map(light => u16((light + noise * rng.normal()).round().to_int_clamped(0, 65535)))
  Frame { width: camera.width, height: camera.height, pixels }
}

// The ways in which real cameras differ from `expose`.
pub type Sensor =
  | even     // the same noise everywhere
  | silent   // no noise at all
  | photons  // more noise where there's more light
  | clipped  // black is set above the sky, so most pixels read 0
  | crushed  // and here nine in ten do
  | shifted  // 8 quiet bits in the high byte, except that a full pixel reads 65535
  | scaled   // 8 quiet bits, stretched to fill 16
  | rows     // each row has an offset of its own
  | columns  // and here each column does
  | mosaic   // color filters, which pass different shares of the light
  | smeared  // each pixel shares its noise with the next

pub fn Canvas.expose_on(self, sensor: Sensor, seed: Int) -> Frame {
  var rng = random.new(seed)
  bands = List.filled_by(max(camera.width, camera.height), _ => 15.0 * rng.normal())
  noise = List.filled_by(@light.size + 1, _ => 10.0 * rng.normal())
  pixels = List.filled_by(@light.size, i => {
    (x, y, light) = (i % camera.width, i / camera.width, @light[i])
    value = match sensor {
      :even => light + noise[i]
      :silent => light
      :photons => light + noise[i] * (light / 1000.0).sqrt()
      :clipped => light + noise[i] - 1007.0
      :crushed => (light + noise[i] - 1012.0) * 9.0
      :shifted => ((light + noise[i]) / 30.0).round() * 256.0
      :scaled => ((light + noise[i]) / 30.0).round() * 257.0
      :rows => light + noise[i] + bands[y]
      :columns => light + noise[i] + bands[x]
      :mosaic => light * [1.0, 0.9, 0.7][x % 2 + y % 2] + noise[i]
      :smeared => light + 0.7 * (noise[i] + noise[i + 1])
    }

    u16(value.round().to_int_clamped(0, 65535))
  })

  Frame { width: camera.width, height: camera.height, pixels }
}

// Six stars that are all fit to guide by.
pub const field: List<Vector> = [
  Vector(22.3, 18.6),
  Vector(47.9, 16.1),
  Vector(70.5, 22.5),
  Vector(28.0, 44.2),
  Vector(44.6, 33.4),
  Vector(66.2, 46.8),
]

// A dark sky with stars at `places`, all moved by `shift`.
pub fn starry(
  places: [Vector],
  shift: Vector = vector.zero,
  peak: F64 = 3000.0,
  blur: F64 = 1.3,
) -> Canvas {
  var scene = Canvas()
  for place in places { scene.add_star(place.plus(shift), peak, blur) }
  scene
}

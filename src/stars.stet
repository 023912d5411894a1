// Finds the stars in a frame, and measures them.
import ./averages { median }
import ./frame { Frame, Pixel, block }
import ./hills { Hill }
import ./shape { Outline, Sample, Shape, Spread }
import ./sky { Sky }
import ./vector { Vector }

// A pixel is bright if it's this many times the noise above the sky.
const bright_sigmas = 2.5

// How many lit pixels make a star.
const min_area = 4

// How many times brighter than its neighbors a pixel of a star can be. This allows for a star
// that's 1.4 pixels wide at half its height.
const max_sharpness = 4.0

pub data Star {
  center: Vector,
  pixels: List<Pixel>,
  flux: F64,   // its light above the sky, apart from any hot pixels'
  peak: F64,   // the light above the sky in its brightest pixel, even if that's hot
  noise: F64,  // what the sky's noise adds to `flux`, as a standard deviation
  spread: Spread,
  outline: Outline,
}

// A star that runs over the frame's edge seems further in than it is.
pub fn Star.is_cut_off(self, image: Frame) -> Bool {
  Outline { left, right, top, bottom } = @outline
  is_at_edge(image, Pixel { x: left, y: top }) or is_at_edge(image, Pixel { x: right, y: bottom })
}

// The star has several pixels, and each of them has at least four bright neighbors.
pub spec fn Star.is_spread_out(self, image: Frame, background: Sky) -> Bool {
  @pixels.size >= 4
    and every pixel in @pixels { has_bright_neighbors(image, background, pixel.x, pixel.y) }
}

spec fn has_bright_neighbors(image: Frame, background: Sky, x: Int, y: Int) -> Bool {
  around = [(-1, -1), (0, -1), (1, -1), (-1, 0), (1, 0), (-1, 1), (0, 1), (1, 1)]
  background.is_size_of(image)
    and image.has(x, y)
    and around.count(((dx, dy)) => is_bright(image, background, x + dx, y + dy)) >= 4
}

// Returns the frame's stars, with the brightest first.
pub fn find(image: Frame) -> List<Star> {
  claim never panics
  claim terminates
  claim every star in result { star.is_spread_out(image, Sky(image)) }
  claim every star in result { not (star.noise < 0.0) }

  background = Sky(image)
  traced = hills.find(heights_of(image, background))
  var found = List<Star>()
  for whole in take traced {
    invariant every star in found { star.is_spread_out(image, background) }
    invariant every star in found { not (star.noise < 0.0) }

    var hill = whole
    at_edge = hill.pixels.filter(pixel => is_at_edge(image, pixel))
    hill.pixels.retain(pixel => not is_at_edge(image, pixel))
    if hill.pixels.size < min_area { continue }
    if measure(image, background, hill, at_edge) is some(star) { found.push(star) }
  }

  found.sort_by(star => -star.flux)
  found
}

fn is_bright(image: Frame, background: Sky, x: Int, y: Int) -> Bool {
  require background.is_size_of(image)

  image.has(x, y)
    and F64(image.at(x, y)) > background.level(x, y) + bright_sigmas * background.noise(x, y)
}

// Starlight is spread out, so it brightens most of a block. A hot pixel, a bad column or a cosmic
// ray's track doesn't.
fn is_lit(image: Frame, background: Sky, x: Int, y: Int) -> Bool {
  require background.is_size_of(image), image.has(x, y)
  claim if result { has_bright_neighbors(image, background, x, y) }

  is_bright(image, background, x, y)
    and block.count(((dx, dy)) => is_bright(image, background, x + dx, y + dy)) >= 5
}

// A pixel at the edge can't be measured, since it lacks the neighbors that show whether it's hot.
fn is_at_edge(image: Frame, pixel: Pixel) -> Bool {
  not (0 < pixel.x < image.width - 1 and 0 < pixel.y < image.height - 1)
}

// How far the middle value of each pixel's block is above the sky, or 0 if the pixel isn't lit.
// That value hardly changes with a hot pixel, with noise or with a color filter.
fn heights_of(image: Frame, background: Sky) -> Frame {
  require background.is_size_of(image)

  pixels = List.filled_by(
    image.pixels.size,
    i => height_at(image, background, i % image.width, i / image.width),
  )
  Frame { width: image.width, height: image.height, pixels }
}

fn height_at(image: Frame, background: Sky, x: Int, y: Int) -> u16 {
  require background.is_size_of(image), image.has(x, y)

  if not is_lit(image, background, x, y) { return 0 }
  values = block.filter_map(((dx, dy)) => if image.has(x + dx, y + dy) {
    some(image.at(x + dx, y + dy))
  } else {
    none
  })

  u16((F64(median(values)) - background.level(x, y)).to_int_clamped(1, 65535))
}

// Returns none if nothing bright is left of the hill once its hot pixels are mended.
fn measure(image: Frame, background: Sky, take hill: Hill, at_edge: [Pixel]) -> Star? {
  require background.is_size_of(image)
  proved require every pixel in hill.pixels { not is_at_edge(image, pixel) }
  claim if result is some(star) { star.pixels == (old hill).pixels and not (star.noise < 0.0) }

  var flux = 0.0, peak = 0.0, variance = 0.0, samples = List<Sample>()
  for pixel in hill.pixels {
    Pixel { x, y } = pixel
    light = starlight(image, background, pixel)
    noise = background.noise(x, y)
    flux += light
    peak = max(peak, F64(image.at(x, y)) - background.level(x, y))
    variance += noise * noise

    // A pixel near the hill's foot weighs nothing, so the center doesn't jump as it comes and goes.
    weight = light - F64(hill.foot) - bright_sigmas * noise
    if weight > 0.0 {
      samples.push(Sample { place: Vector(F64(x), F64(y)), weight })
    }
  }

  if samples.is_empty() { return none }
  form = Shape(samples)
  (center, spread) = (form.center, form.spread())
  outline = Outline(hill.pixels + at_edge, samples)

  // A bell-shaped star has the same share of its light beyond the foot as of its height below it.
  flux /= 1.0 - F64(hill.foot) / F64(hill.top)
  Star { center, pixels: hill.pixels, flux, peak, noise: variance.sqrt(), spread, outline }
}

// A pixel's light above the sky. If the pixel is hot, its neighbors stand in for it. They're those
// beside it or those above and below, whichever are dimmer, in case the whole column is bad.
fn starlight(image: Frame, background: Sky, pixel: Pixel) -> F64 {
  require background.is_size_of(image), not is_at_edge(image, pixel)

  Pixel { x, y } = pixel
  level = background.level(x, y)
  own = F64(image.at(x, y)) - level
  pair = min(image.at(x - 1, y) + image.at(x + 1, y), image.at(x, y - 1) + image.at(x, y + 1))
  around = F64(pair) / 2.0 - level
  is_hot = own > max_sharpness * (around + bright_sigmas * background.noise(x, y))
  if is_hot { around } else { own }
}

// Finds the stars in a frame, and measures them.
import ./frame { Frame }
import ./sky { Sky }
import ./vector { Vector }

// A pixel is bright if it's this many times the noise above the sky.
const bright_sigmas = 2.5

// How many lit pixels make a star. A larger patch is glare.
const min_area = 4
const max_area = 10_000

// How many times brighter than its neighbors a pixel of a star can be. This allows for a star
// that's 1.4 pixels wide at half its height.
const max_sharpness = 4.0

// The 3 by 3 block around a pixel, including the pixel itself.
const block = [(-1, -1), (0, -1), (1, -1), (-1, 0), (0, 0), (1, 0), (-1, 1), (0, 1), (1, 1)]

pub data Pixel { x: Int, y: Int }

pub data Star {
  center: Vector,
  pixels: List<Pixel>,
  flux: F64,   // its light above the sky, apart from any hot pixels'
  peak: F64,   // the light above the sky in its brightest pixel, even if that's hot
  noise: F64,  // what the sky's noise adds to `flux`, as a standard deviation
  spread: Spread,
  // whether it runs over the frame's edge, so that it seems further in than it is
  is_cut_off: Bool,
}

// The standard deviations of a star's light, along its longest and its shortest direction.
pub data Spread { long: F64, short: F64 }

// How much one pixel counts toward a star's center and spread.
type Sample { place: Vector, weight: F64 }

// The star has several pixels, and each of them has at least four bright neighbors.
pub spec fn Star.is_spread_out(self, image: Frame, background: Sky) -> Bool {
  @pixels.size >= 4
    and every pixel in @pixels { has_bright_neighbors(image, background, pixel.x, pixel.y) }
}

spec fn has_bright_neighbors(image: Frame, background: Sky, x: Int, y: Int) -> Bool {
  around = [(-1, -1), (0, -1), (1, -1), (-1, 0), (1, 0), (-1, 1), (0, 1), (1, 1)]
  background.is_size_of(image)
    and image.has(x, y)
    and around.count(((dx, dy)) => is_bright(image, background, x + dx, y + dy)) >= 4
}

// Returns the frame's stars, with the brightest first.
pub fn find(image: Frame) -> List<Star> {
  claim never panics
  claim terminates
  claim every star in result { star.is_spread_out(image, Sky(image)) }
  claim every star in result { not (star.noise < 0.0) }

  background = Sky(image)
  var found = List<Star>(), taken = List.filled(image.pixels.size, false)
  for y in 0..image.height {
    invariant every star in found { star.is_spread_out(image, background) }
    invariant every star in found { not (star.noise < 0.0) }

    for x in 0..image.width {
      if taken[y * image.width + x] or not is_lit(image, background, x, y) { continue }
      var patch = flood(image, background, Pixel { x, y }, edit taken)
      is_cut_off = patch.any(pixel => is_at_edge(image, pixel))
      patch.retain(pixel => not is_at_edge(image, pixel))
      if not (min_area <= patch.size <= max_area) { continue }
      if measure(image, background, patch, is_cut_off) is some(star) { found.push(star) }
    }
  }

  found.sort_by(star => -star.flux)
  found
}

fn is_bright(image: Frame, background: Sky, x: Int, y: Int) -> Bool {
  require background.is_size_of(image)

  image.has(x, y)
    and F64(image.at(x, y)) > background.level(x, y) + bright_sigmas * background.noise(x, y)
}

// Starlight is spread out, so it brightens most of a block. A hot pixel, a bad column or a cosmic
// ray's track doesn't.
fn is_lit(image: Frame, background: Sky, x: Int, y: Int) -> Bool {
  require background.is_size_of(image), image.has(x, y)
  claim if result { has_bright_neighbors(image, background, x, y) }

  is_bright(image, background, x, y)
    and block.count(((dx, dy)) => is_bright(image, background, x + dx, y + dy)) >= 5
}

// A pixel at the edge can't be measured, since it lacks the neighbors that show whether it's hot.
fn is_at_edge(image: Frame, pixel: Pixel) -> Bool {
  not (0 < pixel.x < image.width - 1 and 0 < pixel.y < image.height - 1)
}

// Returns the lit pixels that are joined to `seed`, and marks them as taken.
fn flood(image: Frame, background: Sky, seed: Pixel, edit taken: [Bool]) -> List<Pixel> {
  require background.is_size_of(image), taken.size == image.pixels.size, image.has(seed.x, seed.y)
  claim terminates
  claim if has_bright_neighbors(image, background, seed.x, seed.y) {
    every pixel in result { has_bright_neighbors(image, background, pixel.x, pixel.y) }
  }

  var patch: List<Pixel> = [seed], done = 0
  taken[seed.y * image.width + seed.x] = true
  while done < patch.size {
    // Each pixel that joins the patch is one less that's free.
    decreases patch.size + taken.count(is_taken => not is_taken) - done
    invariant every pixel in patch { image.has(pixel.x, pixel.y) }

    spec total = patch.size + taken.count(is_taken => not is_taken)
    for (dx, dy) in block {
      invariant patch.size + taken.count(is_taken => not is_taken) == total

      (x, y) = (patch[done].x + dx, patch[done].y + dy)
      if image.has(x, y) and not taken[y * image.width + x] and is_lit(image, background, x, y) {
        taken[y * image.width + x] = true
        patch.push(Pixel { x, y })
      }
    }

    done += 1
  }

  patch
}

// Returns none if nothing bright is left of the patch once its hot pixels are mended.
fn measure(image: Frame, background: Sky, take patch: List<Pixel>, is_cut_off: Bool) -> Star? {
  require background.is_size_of(image)
  proved require every pixel in patch { not is_at_edge(image, pixel) }
  claim if result is some(star) { star.pixels == old patch and not (star.noise < 0.0) }

  var flux = 0.0, peak = 0.0, variance = 0.0, samples = List<Sample>()
  for pixel in patch {
    Pixel { x, y } = pixel
    light = starlight(image, background, pixel)
    noise = background.noise(x, y)
    flux += light
    peak = max(peak, F64(image.at(x, y)) - background.level(x, y))
    variance += noise * noise

    // A pixel that's barely bright weighs nothing, so the center doesn't jump as it comes and goes.
    weight = light - bright_sigmas * noise
    if weight > 0.0 {
      samples.push(Sample { place: Vector(F64(x), F64(y)), weight })
    }
  }

  if samples.is_empty() { return none }
  center =
    Vector(weighted_mean(samples, place => place.x), weighted_mean(samples, place => place.y))
  spread = spread_of(samples, center)
  Star { center, pixels: patch, flux, peak, noise: variance.sqrt(), spread, is_cut_off }
}

fn spread_of(samples: [Sample], center: Vector) -> Spread {
  xx = weighted_mean(samples, place => (place.x - center.x).powi(2))
  yy = weighted_mean(samples, place => (place.y - center.y).powi(2))
  xy = weighted_mean(samples, place => (place.x - center.x) * (place.y - center.y))
  mean = (xx + yy) / 2.0 + 1.0 / 12.0  // Each pixel is a square, with a variance of its own.
  stretch = ((xx - yy) / 2.0).hypot(xy)
  Spread { long: (mean + stretch).sqrt(), short: (mean - stretch).sqrt() }
}

fn weighted_mean(samples: [Sample], value_at: fn(Vector) -> F64) -> F64 {
  samples.sum(sample => sample.weight * value_at(sample.place))
    / samples.sum(sample => sample.weight)
}

// A pixel's light above the sky. If the pixel is hot, its neighbors stand in for it. They're those
// beside it or those above and below, whichever are dimmer, in case the whole column is bad.
fn starlight(image: Frame, background: Sky, pixel: Pixel) -> F64 {
  require background.is_size_of(image), not is_at_edge(image, pixel)

  Pixel { x, y } = pixel
  level = background.level(x, y)
  own = F64(image.at(x, y)) - level
  pair = min(image.at(x - 1, y) + image.at(x + 1, y), image.at(x, y - 1) + image.at(x, y + 1))
  around = F64(pair) / 2.0 - level
  is_hot = own > max_sharpness * (around + bright_sigmas * background.noise(x, y))
  if is_hot { around } else { own }
}

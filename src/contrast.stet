// Judges a star by the raw pixels around it. Under cloud, vignetting or banding, the measured sky
// can be a little low, and then a hot pixel's ordinary neighbors count as bright. So nothing here
// uses that measurement.
import ./frame { Frame, Pixel }
import ./vector { Vector }
import ./warm_lines

// A star's core is the 3 by 3 block at its center. Its ring is the square that's this far out.
pub const reach = 8

// How many of the core's pixels have to stand out.
const min_pixels = 4

// They have to be above the ring by this many times the ring's own unevenness.
const min_contrast = 2

// It takes less to see a star than to choose it, so that one is followed through thin cloud.
const visible_contrast = 1

// The core's brightest pixel may be at most this many times as far above the ring as they are.
const max_peak_ratio = 4

// A pixel that's this many times as far above the ring as its neighbors may be leaking into them.
const leak_peak_ratio = 6

// A star under a hot pixel has to light this much of the 5 by 5 block: the core, and half the rest.
const min_wide_pixels = 17

// At least four of the core's pixels are each brighter than seven eighths of the ring.
pub spec fn is_several_pixels(image: Frame, center: Vector) -> Bool {
  ring = ring_at(image, center)
  ring.size > 0 and core_at(image, center).count(value => outshines(value, ring)) >= 4
}

spec fn outshines(value: u16, ring: [u16]) -> Bool {
  8 * ring.count(other => other < value) >= 7 * ring.size
}

// One bright pixel on an even sky.
pub data HotPixel { x: Int, y: Int, sky_level: u16 }

pub spec fn HotPixel.is_all_of(self, image: Frame) -> Bool {
  opaque

  every y in 0..image.height {
    every x in 0..image.width { @allows(x, y, image.at(x, y)) }
  }
}

spec fn HotPixel.allows(self, x: Int, y: Int, value: Int) -> Bool {
  if x == @x and y == @y { value >= @sky_level } else { value == @sky_level }
}

// Whether the star is clear enough to choose.
pub fn stands_out(image: Frame, center: Vector) -> Bool {
  claim if result { is_several_pixels(image, center) }
  claim every hot: HotPixel {
    if hot.is_all_of(image) { not result }
  }

  ring = Ring.around(image, center) else return false
  core = core_at(image, center)
  peak = core.max() else return false
  bar = max(ring.bar(min_contrast), ring.bar_under(peak, max_peak_ratio))
  is_above(core, bar) and is_above_without_lines(image, center, ring, bar)
}

// Whether it's clear enough to vote. A hot pixel on it doesn't hide it, so its peak sets no bar.
pub fn is_visible(image: Frame, center: Vector, saturation: u16) -> Bool {
  claim if result { is_several_pixels(image, center) }
  claim every hot: HotPixel {
    if hot.is_all_of(image) { not result }
  }

  ring = Ring.around(image, center) else return false
  bar = ring.bar(visible_contrast)
  is_above(core_at(image, center), bar)
    and is_above_without_lines(image, center, ring, bar)
    and not is_only_a_leak(image, center, ring, saturation)
}

fn is_above(core: [u16], bar: Int) -> Bool { core.count(value => value > bar) >= min_pixels }

fn is_above_without_lines(image: Frame, center: Vector, ring: Ring, bar: Int) -> Bool {
  warm_lines.count_above(image, nearest_pixel(image, center), ring.middle, bar) >= min_pixels
}

// A hot pixel's leak lights no more than the core. A star under that pixel shows beyond it.
fn is_only_a_leak(image: Frame, center: Vector, ring: Ring, saturation: u16) -> Bool {
  core = core_at(image, center)
  peak = core.max() else return false

  // A full pixel may be any amount hotter than it reads.
  may_be_hot = peak >= saturation or not is_above(core, ring.bar_under(peak, leak_peak_ratio))
  bar = ring.bar(visible_contrast)
  may_be_hot and values_between(image, center, 0, 2).count(value => value > bar) < min_wide_pixels
}

// What a ring reads, without its highest and lowest eighth. Those may be bad pixels, or another
// star.
type Ring { low: u16, middle: u16, high: u16 }

// Returns none if it's all outside the frame.
fn Ring.around(image: Frame, center: Vector) -> Ring? {
  spec values = ring_at(image, center)
  claim if result is some(ring) {
    ring.low <= ring.high and values.size > 0 and every value: u16 {
      if value > ring.high { outshines(value, values) }
    }
  }

  claim every hot: HotPixel {
    if hot.is_all_of(image) and result is some(ring) { ring.high >= hot.sky_level }
  }

  in_order = ring_at(image, center).sorted()
  if in_order.is_empty() { return none }
  eighth = in_order.size / 8
  high = in_order[in_order.size - 1 - eighth]
  spec below = in_order.size - eighth
  prove in_order[..below].count(other => other <= high) == below
  Ring { low: in_order[eighth], middle: in_order[in_order.size / 2], high }
}

// The level that's above the ring by `contrast` times its unevenness.
fn Ring.bar(self, contrast: u8) -> Int { Int(@high) + contrast * (Int(@high) - @low) }

// The level that's one part in `ratio` of the way from the ring up to the peak.
fn Ring.bar_under(self, peak: u16, ratio: Int) -> Int {
  require ratio >= 1

  Int(@high) + (Int(peak) - @high) / ratio
}

fn nearest_pixel(image: Frame, place: Vector) -> Pixel {
  Pixel {
    x: place.x.round().to_int_clamped(0, image.width - 1),
    y: place.y.round().to_int_clamped(0, image.height - 1),
  }
}

fn core_at(image: Frame, center: Vector) -> List<u16> { values_between(image, center, 0, 1) }

fn ring_at(image: Frame, center: Vector) -> List<u16> {
  values_between(image, center, reach, reach)
}

// What the frame reads from `inner` to `outer` pixels away, along a row or a column.
fn values_between(image: Frame, center: Vector, inner: u8, outer: u8) -> List<u16> {
  claim every hot: HotPixel {
    if hot.is_all_of(image) { has_spikes(result, hot.sky_level, 1) }
  }

  Pixel { x, y } = nearest_pixel(image, center)
  var values = List<u16>()
  for dy in -Int(outer)..Int(outer) + 1 {
    for dx in -Int(outer)..Int(outer) + 1 {
      invariant every hot: HotPixel {
        is_passed = hot.y < y + dy or (hot.y == y + dy and hot.x < x + dx)
        if hot.is_all_of(image) { has_spikes(values, hot.sky_level, Int(is_passed)) }
      }

      if max(dx.abs(), dy.abs()) >= inner and image.has(x + dx, y + dy) {
        value = u16(image.at(x + dx, y + dy))
        prove every hot: HotPixel {
          if hot.is_all_of(image) { hot.allows(x + dx, y + dy, value) }
        }

        values.push(value)
      }
    }
  }

  values
}

// They're all at `level`, apart from at most `most` that are above it.
spec fn has_spikes(values: [u16], level: u16, most: Int) -> Bool {
  values.all(value => value >= level) and values.count(value => value > level) <= most
}

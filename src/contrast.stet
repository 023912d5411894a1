// Judges a star by the raw pixels around it. Under cloud, vignetting or banding, the measured sky
// can be a little low, and then a hot pixel's ordinary neighbors count as bright. So nothing here
// uses that measurement.
import ./frame { Frame, Pixel, block }
import ./vector { Vector }

// A star's core is the 3 by 3 block at its center. Its ring is the square that's this far out.
const reach = 8

// How many of the core's pixels have to stand out.
const min_pixels = 4

// They have to be above the ring by this many times the ring's own unevenness.
const min_contrast = 2

// It takes less to see a star than to choose it, so that one is followed through thin cloud.
const visible_contrast = 1

// The core's brightest pixel may be at most this many times as far above the ring as they are.
const max_peak_ratio = 4

// A pixel that's this many times as far above the ring as its neighbors may be leaking into them.
const leak_peak_ratio = 6

// A star under a hot pixel has to light this much of the 5 by 5 block: the core, and half the rest.
const min_wide_pixels = 17

// A row's or a column's warmth is read from this many of its pixels. They're every other one from
// the ring outward, so that few of them are on any other star.
const line_samples = 28

// Noise and glow make any line seem a little warm. That's ignored in a pixel this many times as
// bright.
const slight_warmth = 3

// At least four of the core's pixels are each brighter than seven eighths of the ring.
pub spec fn is_several_pixels(image: Frame, center: Vector) -> Bool {
  ring = ring_at(image, center)
  ring.size > 0 and core_at(image, center).count(value => outshines(value, ring)) >= 4
}

spec fn outshines(value: u16, ring: [u16]) -> Bool {
  8 * ring.count(other => other < value) >= 7 * ring.size
}

// One bright pixel on an even sky.
pub data HotPixel { x: Int, y: Int, sky_level: u16 }

pub spec fn HotPixel.is_all_of(self, image: Frame) -> Bool {
  opaque

  every y in 0..image.height {
    every x in 0..image.width { @allows(x, y, image.at(x, y)) }
  }
}

spec fn HotPixel.allows(self, x: Int, y: Int, value: Int) -> Bool {
  if x == @x and y == @y { value >= @sky_level } else { value == @sky_level }
}

// Whether the star is clear enough to choose.
pub fn stands_out(image: Frame, center: Vector) -> Bool {
  peak = core_at(image, center).max() else return false
  is_above_ring(image, center, min_contrast, peak)
}

// Whether it's clear enough to vote. A hot pixel on it doesn't hide it, so its peak is left out.
pub fn is_visible(image: Frame, center: Vector, saturation: u16) -> Bool {
  is_above_ring(image, center, visible_contrast, 0)
    and not is_only_a_leak(image, center, saturation)
}

// A hot pixel's leak lights no more than the core. A star under that pixel shows beyond it.
fn is_only_a_leak(image: Frame, center: Vector, saturation: u16) -> Bool {
  (low, high) = usual_range(ring_at(image, center).sorted()) else return false
  core = core_at(image, center)
  peak = core.max() else return false

  // A full pixel may be any amount hotter than it reads.
  may_be_hot = peak >= saturation
    or core.count(value => value > high + (peak - high) / leak_peak_ratio) < min_pixels
  bar = high + visible_contrast * (high - low)
  may_be_hot and values_between(image, center, 0, 2).count(value => value > bar) < min_wide_pixels
}

// The highest and the lowest eighth of a ring may be bad pixels, or another star.
fn usual_range(in_order: [u16]) -> (Int, Int)? {
  if in_order.is_empty() { return none }
  (Int(in_order[in_order.size / 8]), Int(in_order[in_order.size - 1 - in_order.size / 8]))
}

fn is_above_ring(image: Frame, center: Vector, contrast: u8, peak: u16) -> Bool {
  claim if result { is_several_pixels(image, center) }
  claim every hot: HotPixel {
    if hot.is_all_of(image) { not result }
  }

  ring = ring_at(image, center).sorted()
  (low, high) = usual_range(ring) else return false
  bar = high + max(contrast * (high - low), (peak - high) / max_peak_ratio)
  core = core_at(image, center)
  spec below = ring.size - ring.size / 8
  prove ring[..below].count(other => other <= high) == below
  prove ring_at(image, center).count(other => other <= high) >= below
  prove every value in core {
    if value > bar { outshines(value, ring_at(image, center)) }
  }

  core.count(value => value > bar) >= min_pixels
    and is_above_lines(image, nearest_pixel(image, center), ring[ring.size / 2], bar)
}

// Warm rows and columns add up where they cross, which looks like a star from the ring. So a pixel
// also has to clear the bar without what its row and its column may have added.
fn is_above_lines(image: Frame, center: Pixel, sky_level: u16, bar: Int) -> Bool {
  require image.has(center.x, center.y)

  rows = List.filled_by(3, i => warmth(image, center, :row, i - 1))
  columns = List.filled_by(3, i => warmth(image, center, :column, i - 1))
  var clear = 0
  for (dx, dy) in block {
    value = Line.row.value_at(image, center, dx, dy) else continue
    (row, column) = (rows[dy + 1], columns[dx + 1])
    is_slight = slight_warmth * (Int(row.usual) + column.usual) < value - sky_level
    own = if is_slight { value } else { value - row.most - column.most }
    if own > bar { clear += 1 }
  }

  clear >= min_pixels
}

type Line = row | column

// How much higher one pixel reads than another.
type Gap = Int where -65535 <= it <= 65535

// What a line adds to its pixels.
type Warmth { usual: u16 = 0, most: u32 = 0 }

// Compares a line with the two that the ring is on. It's `across` lines from the center's own.
fn warmth(image: Frame, center: Pixel, line: Line, across: Int) -> Warmth {
  var gaps = List<Gap>()
  for distance in reach..reach + 2 * line_samples by 2 {
    if gaps.size >= line_samples { break }
    for along in [-distance, distance] {
      own = line.value_at(image, center, along, across) else continue
      before = line.value_at(image, center, along, -reach)
      after = line.value_at(image, center, along, reach)
      beside = (before else after) else continue
      gaps.push(own - (beside + (after else beside)) / 2)
    }
  }

  if gaps.is_empty() { return Warmth {} }
  gaps.sort()
  (low, usual) = (gaps[(gaps.size - 1) / 3], gaps[(gaps.size - 1) / 2])

  // A line may be much less even than the sky, so it gets a margin. But it has to be warm for two
  // thirds of the way, as a row of stars isn't.
  margin = usual / 2 + 6 * (usual - low)
  Warmth { usual: u16(max(usual, 0)), most: u32(max(min(usual + margin, 6 * low), 0)) }
}

// Returns none beyond the frame's edge.
fn Line.value_at(self, image: Frame, center: Pixel, along: Int, across: Int) -> Int? {
  (dx, dy) = if self is :row { (along, across) } else { (across, along) }
  (x, y) = (center.x + dx, center.y + dy)
  if image.has(x, y) { image.at(x, y) } else { none }
}

fn nearest_pixel(image: Frame, place: Vector) -> Pixel {
  Pixel {
    x: place.x.round().to_int_clamped(0, image.width - 1),
    y: place.y.round().to_int_clamped(0, image.height - 1),
  }
}

fn core_at(image: Frame, center: Vector) -> List<u16> { values_between(image, center, 0, 1) }

fn ring_at(image: Frame, center: Vector) -> List<u16> {
  values_between(image, center, reach, reach)
}

// What the frame reads from `inner` to `outer` pixels away, along a row or a column.
fn values_between(image: Frame, center: Vector, inner: u8, outer: u8) -> List<u16> {
  claim every hot: HotPixel {
    if hot.is_all_of(image) { has_spikes(result, hot.sky_level, 1) }
  }

  Pixel { x, y } = nearest_pixel(image, center)
  var values = List<u16>()
  for dy in -Int(outer)..Int(outer) + 1 {
    for dx in -Int(outer)..Int(outer) + 1 {
      invariant every hot: HotPixel {
        is_passed = hot.y < y + dy or (hot.y == y + dy and hot.x < x + dx)
        if hot.is_all_of(image) { has_spikes(values, hot.sky_level, Int(is_passed)) }
      }

      if max(dx.abs(), dy.abs()) >= inner and image.has(x + dx, y + dy) {
        value = u16(image.at(x + dx, y + dy))
        prove every hot: HotPixel {
          if hot.is_all_of(image) { hot.allows(x + dx, y + dy, value) }
        }

        values.push(value)
      }
    }
  }

  values
}

// They're all at `level`, apart from at most `most` that are above it.
spec fn has_spikes(values: [u16], level: u16, most: Int) -> Bool {
  values.all(value => value >= level) and values.count(value => value > level) <= most
}

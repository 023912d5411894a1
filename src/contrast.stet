// Judges a star by the raw pixels around it. Under cloud, vignetting or banding, the measured sky
// can be a little low, and then a hot pixel's ordinary neighbors count as bright. So nothing here
// uses that measurement.
import ./frame { Frame }
import ./vector { Vector }

// A star's core is the 3 by 3 block at its center. Its ring is the square that's this far out.
const reach = 8

// How many of the core's pixels have to stand out.
const min_pixels = 4

// They have to be above the ring by this many times the ring's own unevenness.
const min_contrast = 2

// The core's brightest pixel may be at most this many times as far above the ring as they are.
const max_sharpness = 4

pub fn stands_out(image: Frame, center: Vector) -> Bool {
  core = core_at(image, center)
  ring = ring_at(image, center).sorted()
  peak = Int(core.max() else return false)
  if ring.is_empty() { return false }

  // The highest and the lowest eighth may be bad pixels, or another star.
  (low, high) = (Int(ring[ring.size / 8]), Int(ring[ring.size - 1 - ring.size / 8]))
  bar = high + max(min_contrast * (high - low), (peak - high) / max_sharpness)
  core.count(value => value > bar) >= min_pixels
}

fn core_at(image: Frame, center: Vector) -> List<u16> { values_between(image, center, 0, 1) }

fn ring_at(image: Frame, center: Vector) -> List<u16> {
  values_between(image, center, reach, reach)
}

// What the frame reads from `inner` to `outer` pixels away, along a row or a column.
fn values_between(image: Frame, center: Vector, inner: u8, outer: u8) -> List<u16> {
  x = center.x.round().to_int_clamped(0, image.width - 1)
  y = center.y.round().to_int_clamped(0, image.height - 1)
  var values = List<u16>()
  for dy in -Int(outer)..Int(outer) + 1 {
    for dx in -Int(outer)..Int(outer) + 1 {
      if max(dx.abs(), dy.abs()) >= inner and image.has(x + dx, y + dy) {
        values.push(u16(image.at(x + dx, y + dy)))
      }
    }
  }

  values
}

// Measures what warm rows and columns add to a spot. They add up where they cross, and that looks
// like a star from the ring of pixels around it.
import ./contrast { reach }
import ./frame { Frame, Pixel, block }

// A line's warmth is read from this many of its pixels. They're every other one from the ring
// outward, so that few of them are on any other star.
const line_samples = 28

// Noise and glow make any line seem a little warm. That's ignored in a pixel this many times as
// bright.
const slight_warmth = 3

// A line may be much less even than the sky. A sixth of its samples lie between its low and its
// usual warmth, so this many times that step is about the whole range of them.
const steps_in_range = 6

// A row of stars is only warm here and there, so its low warmth is near 0. No line is taken to add
// more than this many times its low warmth. That leaves a real line its whole margin, so long as
// its low warmth is five eighths of its usual one.
const max_times_low = 6

type Line = row | column

// How much higher one pixel reads than another.
type Excess = Int where -65535 <= it <= 65535

// What a line adds to its pixels.
type Warmth { usual: u16 = 0, most: u32 = 0 }

// How many of the 3 by 3 pixels at `center` are above the bar, without what their rows and their
// columns may have added.
pub fn count_above(image: Frame, center: Pixel, sky_level: u16, bar: Int) -> Int {
  require image.has(center.x, center.y)

  rows = List.filled_by(3, i => warmth(image, center, :row, i - 1))
  columns = List.filled_by(3, i => warmth(image, center, :column, i - 1))
  var clear = 0
  for (dx, dy) in block {
    value = image.get(center.x + dx, center.y + dy) else continue
    (row, column) = (rows[dy + 1], columns[dx + 1])
    is_slight = slight_warmth * (Int(row.usual) + column.usual) < value - sky_level
    own = if is_slight { value } else { value - row.most - column.most }
    if own > bar { clear += 1 }
  }

  clear
}

// Compares a line with the two that the ring is on. It's `across` lines from the center's own.
fn warmth(image: Frame, center: Pixel, line: Line, across: Int) -> Warmth {
  var samples = List<Excess>()
  for distance in reach..reach + 2 * line_samples by 2 {
    if samples.size >= line_samples { break }
    for along in [-distance, distance] {
      own = line.value_at(image, center, along, across) else continue
      before = line.value_at(image, center, along, -reach)
      after = line.value_at(image, center, along, reach)
      beside = (before else after) else continue
      samples.push(own - (beside + (after else beside)) / 2)
    }
  }

  if samples.is_empty() { return Warmth {} }
  samples.sort()

  // It's as warm as `low` for two thirds of the way, and as `usual` for half of it.
  (low, usual) = (samples[(samples.size - 1) / 3], samples[(samples.size - 1) / 2])
  margin = usual / 2 + steps_in_range * (usual - low)
  Warmth { usual: u16(max(usual, 0)), most: u32(max(min(usual + margin, max_times_low * low), 0)) }
}

// Returns none beyond the frame's edge.
fn Line.value_at(self, image: Frame, center: Pixel, along: Int, across: Int) -> Int? {
  (dx, dy) = if self is :row { (along, across) } else { (across, along) }
  image.get(center.x + dx, center.y + dy)
}

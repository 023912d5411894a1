// The background of a frame. It's measured in tiles, since moonlight and cloud make it uneven.
import ./averages { median }
import ./frame { Frame, Side }

// A tile is much larger than a star, so most of its pixels are sky.
const tile_side = 32

// The median gap between two samples of Gaussian noise, in standard deviations.
const median_gap = 0.954

// Up to one pixel in this many may be hot, or on a star's ridge. More spikes than that are noise.
const pixels_per_spike = 25

// One count of an 8-bit sensor.
const max_count_size = 65535 / 255

type Tile { level: F64, noise: F64 }

// How one side of the frame is cut into tiles. It takes two to show a slope.
type Axis { pixels: Side, tiles: Int } where 2 <= tiles <= pixels / 8

fn Axis.new(pixels: Side) -> Axis { Axis { pixels, tiles: max(2, pixels / tile_side) } }

// The columns or the rows of one tile.
type Span { start: Int, end: Int }

fn Axis.span(self, tile: Int) -> Span {
  require 0 <= tile < @tiles
  claim 0 <= result.start and result.start + 8 <= result.end <= @pixels

  Span { start: tile * @pixels / @tiles, end: (tile + 1) * @pixels / @tiles }
}

// The first of the two tiles that are nearest to a pixel, and how far the pixel is from its center
// toward the other's. At the frame's edges that's below 0 or above 1, so that a slope carries on.
fn Axis.locate(self, pixel: Int) -> (Int, F64) {
  place = (F64(pixel) + 0.5) * F64(@tiles) / F64(@pixels) - 0.5
  tile = place.to_int_clamped(0, @tiles - 2)
  (tile, place - F64(tile))
}

pub type Sky { across: Axis, down: Axis, tiles: List<Tile> }
  where tiles.size == across.tiles * down.tiles

pub fn Sky.is_size_of(self, image: Frame) -> Bool {
  @across.pixels == image.width and @down.pixels == image.height
}

pub fn Sky.new(image: Frame) -> Sky {
  claim result.is_size_of(image)

  across = Axis(image.width)
  down = Axis(image.height)
  least_noise = F64(count_size(image))
  var tiles = List<Tile>()
  for row in 0..down.tiles {
    for column in 0..across.tiles {
      tiles.push(measure_tile(image, across.span(column), down.span(row), least_noise))
    }
  }

  Sky { across, down, tiles }
}

fn measure_tile(image: Frame, columns: Span, rows: Span, least_noise: F64) -> Tile {
  // The noise comes from the gaps between neighbors, which a slope hardly changes.
  var levels = List<Int>(), gaps = List<Int>()
  for y in rows.start..rows.end {
    for x in columns.start..columns.end {
      levels.push(image.at(x, y))
      if x > columns.start { gaps.push((image.at(x, y) - image.at(x - 1, y)).abs()) }
    }
  }

  darkest = levels.min()
  level = median(levels)
  var noise = max(F64(median(gaps)) / median_gap, least_noise)

  // If the camera's black is above the sky, most gaps are 0, and only the noise's tips show.
  if darkest == level {
    noise = max(noise, F64(speckle_height(image, columns, rows)))
  }

  Tile { level: F64(level), noise }
}

// How far the noise's tips stand above the pixels on both sides of them.
fn speckle_height(image: Frame, columns: Span, rows: Span) -> Int {
  var heights = List<Int>()
  for y in rows.start..rows.end {
    for x in columns.start + 1..columns.end - 1 {
      height = image.at(x, y) - max(image.at(x - 1, y), image.at(x + 1, y))
      if height > 0 { heights.push(height) }
    }
  }

  ignored = (rows.end - rows.start) * (columns.end - columns.start) / pixels_per_spike
  if heights.size <= ignored { return 0 }
  heights.sort()
  heights[heights.size - 1 - ignored]
}

// What one count of the sensor adds to a pixel, since cameras of 8 to 14 bits stretch theirs to 16.
// It's the smallest step between two pixels. Unused low bits would be a poor sign, as one full
// pixel sets them all.
fn count_size(image: Frame) -> Int {
  var smallest = max_count_size
  for i in 1..image.pixels.size {
    step = (Int(image.pixels[i]) - image.pixels[i - 1]).abs()
    if 0 < step < smallest { smallest = step }
    if smallest == 1 { break }
  }

  smallest
}

// What the pixel would read with no star on it.
pub fn Sky.level(self, x: Int, y: Int) -> F64 {
  (column, rightward) = @across.locate(x)
  (row, downward) = @down.locate(y)
  upper = blend(@tile(column, row).level, @tile(column + 1, row).level, rightward)
  lower = blend(@tile(column, row + 1).level, @tile(column + 1, row + 1).level, rightward)
  blend(upper, lower, downward)
}

// The standard deviation of the sky around the pixel.
pub fn Sky.noise(self, x: Int, y: Int) -> F64 {
  require 0 <= x < @across.pixels and 0 <= y < @down.pixels

  @tile(x * @across.tiles / @across.pixels, y * @down.tiles / @down.pixels).noise
}

fn Sky.tile(self, column: Int, row: Int) -> Tile { @tiles[row * @across.tiles + column] }

fn blend(from: F64, to: F64, share: F64) -> F64 { from + (to - from) * share }

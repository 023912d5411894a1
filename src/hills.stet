// Divides a frame's light into hills. A halo or a glow can join several stars, but each is still a
// hill of its own, down to the pass that leads to the next.
import ./frame { Frame, Pixel, block }

// A hill's top is at least this many times as high as its foot. Anything lower is a bump.
const prominence = 2

// A hill may cover this many times the area of its upper half, or `modest_area` if that's more.
// Light that goes on further is glow.
const max_sprawl = 12
const modest_area = 50

// A larger hill is glare.
const max_area = 10_000

// `foot` is the height at which it meets other light, or 0 if it stands alone.
pub data Hill { pixels: List<Pixel>, top: u16, foot: u16 }

type Point { pixel: Pixel, height: u16 }

// Whose a pixel is. One that's `reached` is in or beside the hill that's being traced.
type Mark = free | reached | taken

// A pixel whose height is 0 is in no hill.
pub fn find(heights: Frame) -> List<Hill> {
  claim every hill in result {
    every pixel in hill.pixels { is_raised(heights, pixel) }
  }

  var hills = List<Hill>(), marks = List.filled(heights.pixels.size, Mark.free)
  for summit in summits(heights) {
    if marks[heights.index_of(summit.pixel)] != :free { continue }
    if trace_down(heights, summit, edit marks) is some(hill) { hills.push(hill) }
  }

  hills
}

pub fn is_raised(heights: Frame, pixel: Pixel) -> Bool {
  heights.has(pixel.x, pixel.y) and heights.at(pixel.x, pixel.y) > 0
}

spec fn are_raised(heights: Frame, points: [Point]) -> Bool {
  every point in points { is_raised(heights, point.pixel) }
}

// The points that are above their neighbors, from the highest. A tie goes to the earlier pixel.
fn summits(heights: Frame) -> List<Point> {
  claim are_raised(heights, result)

  var found = List<Point>()
  for y in 0..heights.height {
    for x in 0..heights.width {
      height = heights.at(x, y)
      is_summit = height > 0
        and block.all(
          ((dx, dy)) => not heights.has(x + dx, y + dy)
            or (heights.at(x + dx, y + dy), -dy, -dx) <= (height, 0, 0)
        )
      if is_summit {
        found.push(Point { pixel: Pixel { x, y }, height: u16(height) })
      }
    }
  }

  found.sort_by(summit => -Int(summit.height))
  found
}

// Spreads from the summit, always to the highest pixel at hand, until that leads to another hill.
// Returns none for a bump or for glare, whose pixels are still taken.
fn trace_down(heights: Frame, summit: Point, edit marks: [Mark]) -> Hill? {
  require marks.size == heights.pixels.size, is_raised(heights, summit.pixel)
  claim if result is some(hill) {
    every pixel in hill.pixels { is_raised(heights, pixel) }
  }

  var rim = Heap.of([summit], is_higher), pixels = List<Pixel>()
  var foot = summit.height, above_foot = 0, upper_half = 0
  marks[heights.index_of(summit.pixel)] = :reached
  for area in 0..max_area + 1 {
    invariant are_raised(heights, rim.unordered())
    invariant every pixel in pixels { is_raised(heights, pixel) }

    Point { pixel, height } = rim.pop(is_higher) else {
      foot = 0
      above_foot = area
      break
    }

    if height < foot {
      foot = height
      above_foot = area
    }

    if not is_prominent(summit.height, foot) { upper_half = area }
    is_over = marks[heights.index_of(pixel)] == :taken
      or is_prominent(height, foot)
      or area >= max(max_sprawl * upper_half, modest_area)
    if is_over {
      rim.push(Point { pixel, height }, is_higher)
      break
    }

    pixels.push(pixel)
    widen(heights, pixel, edit rim, edit marks)
  }

  // What lies beyond a hill's foot is left for the next one.
  is_hill = is_prominent(summit.height, foot) and pixels.size <= max_area
  beyond = pixels.split_off(if is_hill { above_foot } else { pixels.size })
  for pixel in beyond + rim.unordered().map(point => point.pixel) {
    if marks[heights.index_of(pixel)] == :reached { marks[heights.index_of(pixel)] = :free }
  }

  for pixel in pixels { marks[heights.index_of(pixel)] = :taken }

  pixels.shrink_to_fit()  // A frame can have a great many hills.
  if is_hill { Hill { pixels, top: summit.height, foot } } else { none }
}

// Adds the pixel's neighbors to the rim. Those of another hill are added too, to show where it is.
fn widen(heights: Frame, pixel: Pixel, edit rim: Heap<Point>, edit marks: [Mark]) {
  require marks.size == heights.pixels.size, is_raised(heights, pixel)
  proved require are_raised(heights, rim.unordered())
  claim are_raised(heights, rim.unordered())

  for (dx, dy) in block {
    next = Pixel { x: pixel.x + dx, y: pixel.y + dy }
    if not is_raised(heights, next) { continue }
    edit mark = marks[heights.index_of(next)]
    if mark == :reached { continue }
    if mark == :free { mark = :reached }
    rim.push(Point { pixel: next, height: u16(heights.at(next.x, next.y)) }, is_higher)
  }
}

fn is_prominent(top: u16, foot: u16) -> Bool { top >= prominence * Int(foot) }

fn is_higher(a: Point, b: Point) -> Bool { a.height > b.height }

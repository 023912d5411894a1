// How far the stars can move before the frame's edge leaves too few of them.
import ./frame { Frame }
import ./pattern
import ./stars { Star }
import ./vector { Vector }

// A star is cut off once it lights the outermost pixel, and its outline may grow by one as it
// moves.
const border = 2.0

// The pixels that one star can move each way, and not be cut off.
pub data Leeway { left: F64, right: F64, up: F64, down: F64 }

pub fn Leeway.new(star: Star, image: Frame) -> Leeway {
  Leeway {
    left: F64(star.outline.left) - border,
    right: F64(image.width - 1) - border - F64(star.outline.right),
    up: F64(star.outline.top) - border,
    down: F64(image.height - 1) - border - F64(star.outline.bottom),
  }
}

// A guide star is whole where it was chosen, so even one that's within the border may move along
// it.
pub fn Leeway.as_chosen(star: Star, image: Frame) -> Leeway {
  Leeway { left, right, up, down } = Leeway(star, image)
  Leeway { left: max(left, 0.0), right: max(right, 0.0), up: max(up, 0.0), down: max(down, 0.0) }
}

// How far the star would be from being cut off, after a movement. It's negative if it would be.
pub fn Leeway.clearance(self, movement: Vector) -> F64 {
  Vector { x, y } = movement
  min(min(@left + x, @right - x), min(@up + y, @down - y))
}

// The room that one frame shows. `leeways` are those of the guide stars that are in sight.
pub data Room { leeways: List<Leeway>, guide_stars: Size }

// `seen` are the frame's stars, among which the guide stars are `shift` from their homes.
pub fn Room.new(image: Frame, seen: [Star], homes: [Vector], shift: Vector) -> Room {
  leeways = homes.filter_map(home => {
    star = try seen.first_where(found => pattern.agrees(home, found.center, shift))
    some(Leeway(star, image))
  })

  Room { leeways, guide_stars: homes.size }
}

// How far from the edge enough stars would still be after a movement. It's negative if they'd be
// lost.
pub fn Room.clearance(self, movement: Vector) -> F64 {
  gaps = @leeways.map(star => star.clearance(movement))
  kept = gaps.filter(gap => pattern.is_quorum(gaps.count(other => other >= gap), @guide_stars))
  kept.max() else -F64.infinity()
}

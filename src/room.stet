// How far the stars can move before the frame's edge leaves too few of them.
import ./frame { Frame }
import ./pattern
import ./stars { Star }
import ./vector { Vector }

// A star is cut off once it lights the outermost pixel, and its outline may grow by one as it
// moves.
const border = 2.0

// The pixels that one star can move each way, and not be cut off.
pub data Margins { left: F64, right: F64, up: F64, down: F64 }

// `margins` are those of the guide stars that are in sight.
pub data Room { margins: List<Margins>, guide_stars: Size }

// `seen` are the frame's stars, among which the guide stars are `shift` from their homes.
pub fn Room.new(image: Frame, seen: [Star], homes: [Vector], shift: Vector) -> Room {
  margins = homes.filter_map(home => {
    star = try seen.first_where(found => pattern.agrees(home, found.center, shift))
    some(margins_of(star, image))
  })

  Room { margins, guide_stars: homes.size }
}

// The room that guide stars have where they were chosen. They're whole there, so even one that's
// within the border may move along it.
pub fn Room.as_chosen(image: Frame, chosen: [Star]) -> Room {
  margins = chosen.map(star => {
    Margins { left, right, up, down } = margins_of(star, image)
    Margins { left: max(left, 0.0), right: max(right, 0.0), up: max(up, 0.0), down: max(down, 0.0) }
  })

  Room { margins, guide_stars: chosen.size }
}

fn margins_of(star: Star, image: Frame) -> Margins {
  Margins {
    left: F64(star.outline.left) - border,
    right: F64(image.width - 1) - border - F64(star.outline.right),
    up: F64(star.outline.top) - border,
    down: F64(image.height - 1) - border - F64(star.outline.bottom),
  }
}

// How far from the edge enough stars would still be after a movement. It's negative if they'd be
// lost.
pub fn Room.clearance(self, movement: Vector) -> F64 {
  Vector { x, y } = movement
  gaps =
    @margins.map(star => min(min(star.left + x, star.right - x), min(star.up + y, star.down - y)))
  kept = gaps.filter(gap => pattern.is_quorum(gaps.count(other => other >= gap), @guide_stars))
  kept.max() else -F64.infinity()
}

// Where the controller may ask for the stars to be held, between two exposures of its main camera.
import ./choosing
import ./frame { Camera, Frame }
import ./motors { max_good_strength }
import ./pattern
import ./room { Leeway }
import ./stars { Star }
import ./vector { Vector }

pub const max_offset = 20.0

// How many pixels home is from where the stars were chosen.
pub type Home = Vector where it.is_within(max_offset)

// Why a dither is refused, in the order that the reasons are tried.
pub type Refusal = no_stars | busy | near_edge | cut_off

// Where a guide star was chosen, and how far it could move from there.
pub data Placing { center: Vector, leeway: Leeway }

pub fn Placing.new(star: Star, image: Frame) -> Placing {
  Placing { center: star.center, leeway: Leeway.as_chosen(star, image) }
}

// Why there's no room to move home from `present` to `home`. Returns none if there is room.
pub fn lack_of_room(camera: Camera, chosen: [Placing], present: Home, home: Home) -> Refusal? {
  // The stars may always go back to where they were chosen.
  if home == vector.zero { return none }

  // Enough of them have to be as far from the edge as a new guide star does.
  is_clear = are_enough(
    chosen,
    star => choosing.is_clear_of_edge(star.center.plus(home), camera.width, camera.height),
  )
  if not is_clear { return :near_edge }

  // Enough have to be whole there, and also where overlong steps would take them first.
  overshot = present.plus(home.minus(present).times(max_good_strength))
  for shift in [home, overshot] {
    if not are_enough(chosen, star => star.leeway.clearance(shift) >= 0.0) { return :cut_off }
  }

  none
}

// Whether enough guide stars to agree pass the test.
fn are_enough(chosen: [Placing], passes: fn(Placing) -> Bool) -> Bool {
  pattern.is_quorum(chosen.count(star => passes(star)), chosen.size)
}

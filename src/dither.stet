// Where the controller may ask for the stars to be held, between two exposures of its main camera.
import ./choosing
import ./frame { Camera }
import ./motors { max_good_strength }
import ./pattern
import ./room { Room }
import ./vector { Vector }

pub const max_offset = 20.0

// How many pixels home is from where the stars were chosen.
pub type Home = Vector where it.is_within(max_offset)

pub table Refusal | reply: Str {
  bad_dither      | "ERROR bad-dither expected X,Y with each from -20 to 20"
  no_stars        | "ERROR no-stars no guide stars have been chosen"
  busy            | "ERROR busy the motors are being measured"
  no_room         | "ERROR no-room too few guide stars would be 8 pixels from the edge"
  cut_off         | "ERROR no-room too few guide stars would be sure to stay whole"
}

// Whether enough guide stars to agree would be as far from the edge as a new one has to be.
pub fn has_room(camera: Camera, chosen: [Vector], home: Home) -> Bool {
  inside = chosen.count(place => choosing.has_margin(place.plus(home), camera.width, camera.height))
  home == vector.zero or pattern.is_quorum(inside, chosen.size)
}

// Whether enough guide stars to agree would be whole at the new home, and where overlong steps
// would take them first.
pub fn keeps_whole(as_chosen: Room, present: Home, home: Home) -> Bool {
  overshot = present.plus(home.minus(present).times(max_good_strength))
  home == vector.zero or (as_chosen.clearance(home) >= 0.0 and as_chosen.clearance(overshot) >= 0.0)
}

// The latest clear frames, which the verdicts are based on.
import ../clouds
import ../motors { Motor, Motors }
import ../vector { Vector }

// How many frames are remembered. A stuck motor has to be noticed within 30.
pub const memory = 28
pub const quarter_size = memory / 4

// Where the stars and their home were in one frame, and the movement that its answer ordered.
pub data Look {
  shift: Vector,
  home: Vector,
  ordered: Vector,
  rate: Vector,  // the drift's, as it had been learned by then
  hidden: F64,   // how many frames had no stars, or were the wrong size, since the look before
}

pub type History {
  pub readonly looks: List<Look> = [],
  pub readonly home: Vector = vector.zero,  // the latest
  pub readonly last_seen: F64 = 0.0,
}

pub fn History.new() -> History { History {} }

pub fn History.record(
  edit self,
  time: F64,
  shift: Vector,
  home: Vector,
  ordered: Vector,
  rate: Vector,
) {
  // After a long cloud, there's no telling what the motors did from what the drift did.
  missed = time - @last_seen - 1.0
  if not clouds.is_brief(missed) { @looks.clear() }
  hidden = if @looks.is_empty() { 0.0 } else { missed }
  @looks = @looks.last_items(memory - 1) + [Look { shift, home, ordered, rate, hidden }]
  @home = home
  @last_seen = time
}

// How far the stars should have drifted while they were hidden. This goes by the oldest rate that's
// remembered, since a motor that's running away spoils it.
pub fn History.hidden_drift(self, look: Look) -> Vector {
  (@looks.first() else look).rate.times(look.hidden)
}

// A look, along one motor's axis. It's all measured from the latest home, so that `offset` only
// changes when the stars really move, and not when there's a dither.
pub data Reading {
  offset: F64,
  home: F64,
  ordered: F64,
  drifted: F64,  // while they were hidden
  was_hidden: Bool,
}

pub fn History.along(self, mount: Motors, motor: Motor) -> List<Reading> {
  @looks.map(look => Reading {
    offset: mount.part_along(motor, look.shift.minus(@home)),
    home: mount.part_along(motor, look.home.minus(@home)),
    ordered: mount.part_along(motor, look.ordered),
    drifted: mount.part_along(motor, @hidden_drift(look)),
    was_hidden: look.hidden > 0.0,
  })
}

pub fn is_cloudy(readings: [Reading]) -> Bool { readings.any(reading => reading.was_hidden) }

// How far the motor was sent in all, in either direction.
pub fn effort(readings: [Reading]) -> F64 { readings.sum(reading => reading.ordered.abs()) }

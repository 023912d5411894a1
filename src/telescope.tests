// A simulated telescope whose frames are painted, for tests of the whole guider.
import ./answer { Answer }
import ./canvas { field, starry }
import ./guider { Guider }
import ./rig { motors_of }
import ./vector { Vector }

// It obeys its guider. Its camera is at an angle to its motors, and has hot pixels.
pub data Telescope { guider: Guider, error: Vector = vector.zero, frames: Int = 0 }

pub fn Telescope.new() -> Telescope {
  mount = motors_of(Vector(0.08, 0.06), Vector(0.03, -0.04), 20)
  Telescope { guider: Guider(canvas.camera, mount) }
}

pub fn Telescope.look(edit self, places: [Vector] = field, peak: F64 = 3000.0) -> Answer {
  var scene = starry(places, @error, peak)
  for i in 0..8 { scene.add_pixel(9 + 11 * i, 9 + i % 2 * 46, 45000.0) }
  @frames += 1
  given = @guider.answer(scene.expose(@frames))
  (ra, dec) = (F64(given.steps.ra), F64(given.steps.dec))
  @knock(0.08 * ra + 0.03 * dec, 0.06 * ra - 0.04 * dec)
  given
}

pub fn Telescope.knock(edit self, x: F64, y: F64) { @error = @error.plus(Vector(x, y)) }

pub fn locked_telescope() -> Telescope {
  var telescope = Telescope()
  expect telescope.look().note == :locked
  telescope
}

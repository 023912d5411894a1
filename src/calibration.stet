// Measures the two motors, one after the other.
import ./motors { Motors, Steps }
import ./room { Room }
import ./trial { Trial }
import ./vector { Vector }

// It ends within this many frames that show the stars.
const max_frames = 150

// The trials may move the stars 20 pixels, of which the first motor's slack may have used one.
const max_excursion = 19.0

// The results have this many decimal places, which keeps the shortest step to within 1%.
pub const places = 6

type FramesLeft = Int where 1 <= it <= max_frames

pub type Calibration {
  pub readonly frames_left: FramesLeft = max_frames,
  ra: Vector? = none,  // none while the trial is ra's
  current: Trial,
}

pub type Progress = trying(Steps) | measured(Motors) | failed

pub fn Calibration.new(described: Motors) -> Calibration {
  claim result.frames_left == 150

  Calibration { current: Trial(described.step(:ra), max_excursion) }
}

// Takes in a frame that shows the stars.
pub fn Calibration.advance(
  edit self,
  described: Motors,
  time: F64,
  shift: Vector,
  space: Room,
) -> Progress {
  claim if result is :trying(steps) {
    steps.is_within(described.limit)
      and (steps.ra == 0 or steps.dec == 0)
      and @frames_left == old @frames_left - 1
  }

  claim if result is :measured(mount) { mount.limit == described.limit }

  if @frames_left == 1 { return @finish(described) }
  @frames_left -= 1

  // A movement that was ordered before the measuring began may not show until the second frame.
  if @frames_left == max_frames - 1 { return :trying(motors.still) }
  if @frames_left == trial.frames_at_rest + 1 { @current.end_sweep() }
  steps = @current.advance(time, shift, space, described.limit)
  if @ra is not none {
    return if @current.is_over() {
      @finish(described)
    } else {
      :trying(Steps { ra: 0, dec: steps })
    }
  }

  if @current.is_over() {
    @ra = @current.measured_step() else return :failed
    @current = Trial(described.step(:dec), @current.reach_left())
  }

  :trying(Steps { ra: steps, dec: 0 })
}

fn Calibration.finish(self, described: Motors) -> Progress {
  ra = @ra else return :failed
  dec = @current.measured_step() else return :failed
  :measured(Motors.new(rounded(ra), rounded(dec), described.limit) else return :failed)
}

// The motors are judged as they'll be printed, so that SETUP is sure to accept them. Adding 0 turns
// -0 into 0.
fn rounded(step: Vector) -> Vector {
  Vector(step.x.round_to(places) + 0.0, step.y.round_to(places) + 0.0)
}

// Follows how far the latest dither has got, so that it's ordered once and isn't learned as drift.
import ./vector { Vector }

type Stage =
  | ordering  // the limit has left some of it for the next answer
  | ordered   // the last answer finished it, but the next frame may not show that
  | landing   // the next frame will
  | done

pub type Dithering {
  stage: Stage = :done,
  stride: Vector = vector.zero,               // the last answer's movement, less the drift's share
  pub readonly unmade: Vector = vector.zero,  // how much of it the last clear frame didn't show yet
}

pub fn Dithering.new() -> Dithering { Dithering {} }

// It never overflows or becomes NaN. A stride is one answer's movement and one frame's drift.
pub spec fn Dithering.is_bounded(self) -> Bool { @stride.is_within(1.3e9) }

pub fn Dithering.is_done(self) -> Bool { @stage is :done }

pub fn Dithering.begin(edit self) { @stage = :ordering }

// Takes in an answer's movement, less the drift that it undoes.
pub fn Dithering.advance(edit self, stride: Vector, is_limited: Bool) {
  @stride = stride
  @stage = match @stage {
    :ordering => if is_limited { :ordering } else { :ordered }
    :ordered => :landing
    :landing | :done => :done
  }
}

// Takes in how far a frame's stars are short of where they were expected. They may yet get there,
// since the last stride may be a frame late. Correcting that would order it twice.
pub fn Dithering.observe(edit self, shortfall: Vector, was_in_sight: Bool) {
  may_be_late = was_in_sight and @stage is :ordering | :ordered
  share = shortfall.along(@stride)
  @unmade = if may_be_late and share > 0.0 { @stride.times(min(share, 1.0)) } else { vector.zero }
}

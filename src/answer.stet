// What the controller is told about one frame.
import ./motors { Motors, Steps }
import ./pattern { Sighting }
import ./vector { Vector }

pub table Note  | word: Str {
  no_setup      | "no-setup"       // the connection has no accepted SETUP
  wrong_size    | "wrong-size"     // the frame isn't the size that was set up
  too_few_stars | "too-few-stars"  // there aren't enough good stars to choose
  locked        | "locked"         // the guide stars were chosen from this frame
  guiding       | "guiding"        // enough of them agree
  recovered     | "recovered"      // they agree again, after being clouded or lost
  limited       | "limited"        // they agree, and the correction was cut to the limit
  calibrating   | "calibrating"    // they agree, and the steps are a trial
  calibrated    | "calibrated"     // they agree, and the motors have just been measured
  halted        | "halted"         // they agree, but the motors can't be trusted
  clouded       | "clouded"        // too few stars can be seen
  lost          | "lost"           // there are enough stars, but too few fit the pattern
}

pub spec fn Note.allows_steps(self) -> Bool {
  self is :guiding | :recovered | :limited | :calibrating
}

pub data Answer {
  note: Note,
  steps: Steps = motors.still,
  sighting: Sighting? = none,
  home: Vector = vector.zero,  // which the reported shift is measured from
  measured: Motors? = none,
}

// Its steps are within the limit, and there are none unless its note says that stars agree.
pub spec fn Answer.is_safe(self, limit: Int) -> Bool {
  @steps.is_within(limit) and (@steps == motors.still or @note.allows_steps())
}

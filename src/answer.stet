// What the controller is told about one frame.
import ./motors { Steps }

pub table Note  | word: Str {
  no_setup      | "no-setup"       // the connection has no accepted SETUP
  wrong_size    | "wrong-size"     // the frame isn't the size that was set up
  too_few_stars | "too-few-stars"  // there aren't enough good stars to choose
}

pub data Answer { note: Note, steps: Steps = motors.still }

// The lines that a controller sends and receives. README.md describes them.
part proofs/protocol

import ./answer { Answer }
import ./calibration
import ./dither { Home, Refusal }
import ./frame { Camera, Side }
import ./motors { Limit, Motors, Steps }
import ./vector { Vector }

pub data Setup { camera: Camera, motors: Motors }

pub type SetupError = form | size | saturation | motors | limit

// A frame's line is followed by `size` bytes. Its `id` is the controller's own, and is only echoed.
pub type Request =
  | set_up(Setup)
  | bad_setup(SetupError)
  | calibrate
  | dither(Home)
  | bad_dither
  | frame(id: u64, size: u64)

// Returns none if the line isn't a command.
pub fn parse_request(line: [u8]) -> Request? {
  words = (try line.utf8()).words().list()
  match words {
    ["SETUP", ..] => {
      setup = parse_setup(words[1..]) catch error { return :bad_setup(error) }
      :set_up(setup)
    }
    ["CALIBRATE"] => :calibrate
    ["DITHER", ..] => if parse_home(words[1..]) is some(home) { :dither(home) } else { :bad_dither }
    ["FRAME", id, size] => :frame(try id.to_u64(), try size.to_u64())
    else => none
  }
}

fn parse_setup(words: [Str]) -> Setup fails SetupError {
  [size, saturation, ra, dec, limit] = words else fail SetupError.form
  (width, height) = parse_size(value_of(size, "size=")) else fail SetupError.size
  full = parse_saturation(value_of(saturation, "saturation=")) else fail SetupError.saturation
  ra_step = parse_vector(value_of(ra, "ra=")) else fail SetupError.motors
  dec_step = parse_vector(value_of(dec, "dec=")) else fail SetupError.motors
  max_steps = parse_limit(value_of(limit, "limit=")) else fail SetupError.limit
  Setup {
    camera: Camera { width, height, saturation: full },
    motors: Motors.new(ra_step, dec_step, max_steps) else fail SetupError.motors,
  }
}

fn value_of(word: Str, key: Str) -> Text fails SetupError {
  word.strip_prefix(key) else fail SetupError.form
}

fn parse_size(text: Str) -> (Side, Side)? {
  (width, height) = text.cut('x')
  (try Side.of(try width.to_int()), try Side.of(try (try height).to_int()))
}

fn parse_saturation(text: Str) -> u16? {
  level = try u16.of(try text.to_int())
  if level == 0 { none } else { level }
}

fn parse_vector(text: Str) -> Vector? {
  (x, y) = text.cut(',')
  Vector { x: try x.to_float(), y: try (try y).to_float() }
}

fn parse_home(words: [Str]) -> Home? {
  [offset] = words else return none
  Home.of(try parse_vector(offset))
}

fn parse_limit(text: Str) -> Limit? { Limit.of(try text.to_int()) }

// Everything that a controller is ever told.
pub type Reply =
  | ready(Setup)
  | bad_setup(SetupError)
  | calibrating
  | nothing_to_measure
  | dithering
  | bad_dither
  | dither_refused(Refusal)
  | nudge(id: u64, given: Answer)
  | bad_command
  | full

const no_stars_line = "ERROR no-stars no guide stars have been chosen"

pub fn Reply.line(self) -> Text {
  match self {
    :ready(setup) => "READY bytes={setup.camera.frame_bytes()} limit={setup.motors.limit}"
    :bad_setup(error) => setup_error_line(error)
    :calibrating => "CALIBRATING"
    :nothing_to_measure => no_stars_line
    :dithering => "DITHERING"
    :bad_dither => "ERROR bad-dither expected X,Y with each from -20 to 20"
    :dither_refused(reason) => refusal_line(reason)
    :nudge(id, given) => answer_line(id, given)
    :bad_command => "ERROR bad-command"
    :full => "ERROR full"
  }
}

table setup_error_line(error: SetupError) -> Str {
  :form       => "ERROR bad-setup expected size=WxH saturation=N ra=X,Y dec=X,Y limit=N"
  :size       => "ERROR bad-size each side must be from 16 to 2048"
  :saturation => "ERROR bad-saturation it must be from 1 to 65535"
  :motors     => "ERROR bad-motors a step must be 0.0001 to 100 pixels, and the axes 20 degrees apart"
  :limit      => "ERROR bad-limit it must be from 1 to 1000000"
}

table refusal_line(reason: Refusal) -> Str {
  :no_stars  => no_stars_line
  :busy      => "ERROR busy the motors are being measured"
  :near_edge => "ERROR no-room too few guide stars would be 8 pixels from the edge"
  :cut_off   => "ERROR no-room too few guide stars would be sure to stay whole"
}

// A controller that splits this one line into words reads the frame's id and these steps. If they
// move anything, the note is one of the four that come with a correction or a trial.
pub spec fn is_nudge(line: [u8], id: u64, steps: Steps) -> Bool {
  words = line.parts(' ')
  not line.has('\n')
    and words.size >= 5
    and words[0] == "NUDGE"
    and parsed_int(words[1]) == Int(id)
    and parsed_int(words[2]) == steps.ra
    and parsed_int(words[3]) == steps.dec
    and (steps.is_within(0)
      or words[4] == "guiding"
      or words[4] == "recovered"
      or words[4] == "limited"
      or words[4] == "calibrating")
}

fn answer_line(id: u64, given: Answer) -> Text {
  claim if given.steps == motors.still or given.note.allows_steps() {
    is_nudge(result, id, given.steps)
  }

  proof nudge_reads_back(id, given, quality(given))
  "NUDGE {id} {given.steps.ra} {given.steps.dec} {given.note.word}{quality(given)}"
}

fn quality(given: Answer) -> Text {
  claim result == "" or result.starts_with(" ")
  claim not result.has('\n')

  sighting = given.sighting else return ""
  shift = sighting.shift.minus(given.home)
  " stars={sighting.agreeing} shift={hundredths(shift.x)},{hundredths(shift.y)}{results(given)}"
}

fn results(given: Answer) -> Text {
  claim not result.has('\n')

  mount = given.measured else return ""
  " ra={step_text(mount.step(:ra))} dec={step_text(mount.step(:dec))}"
}

fn step_text(step: Vector) -> Text {
  claim not result.has('\n')

  "{step.x.to_fixed(calibration.places)},{step.y.to_fixed(calibration.places)}"
}

// Adding 0 turns -0 into 0, which has no sign to print.
fn hundredths(pixels: F64) -> Text {
  claim not result.has('\n')

  (pixels.round_to(2) + 0.0).to_fixed(2)
}

// Measures one motor, by moving it to and fro. Each leg takes up the slack, rests, sweeps on and
// rests again. Distances are in pixels, and time is in frames.
import ./fitting { Estimate, Sample, ordinary_drift }
import ./motors { Limit }
import ./room { Room }
import ./vector { Vector }

// A step can be measured if it's up to this many times as long as its description.
const max_measurable_strength = 4.0

const ordinary_slack = 1.0

// Shimmer hardly ever makes two frames differ by this much.
const shimmer_gap = 1.8

// The stars are kept this far from where too few would be left, since they shimmer.
const edge_margin = 1.0

// The most that one answer moves them, at first or near an edge, and otherwise.
const short_stride = 1.0
const long_stride = 2.5

const sweep_length = 9.0
const shortest_sweep = 3.0
pub const frames_at_rest = 5

// A motor is stuck if the stars don't move for steps that are described as this many pixels.
const longest_take_up = 32.0

// The doubt that's aimed for, as a share of the step's length, and the most that's accepted. That's
// settled for once a trial has taken `patience` frames.
const wanted_doubt = 0.021
const accepted_doubt = 0.033
const patience = 50.0

type Stage =
  | taking_up(F64)  // moving from this position until the stars plainly follow
  | sweeping(F64)   // moving on from this position
  | turning         // deciding whether it needs another leg
  | returning       // going back to where it began
  | measured
  | stuck

pub type Trial {
  longest_step: F64,
  reach: F64,       // how far it may move the stars from where they began
  rough: Estimate,  // for steering by. Its doubt is the most that it can be off.
  stage: Stage = :taking_up(0.0),
  frames: F64 = 0.0,
  rests_left: u8 = 0,
  leg: F64 = 0.0,
  direction: F64 = 1.0,
  position: F64 = 0.0,         // the sum of the steps that have been ordered
  pending: F64 = 0.0,          // the last answer's steps, which may not have been made yet
  trail: List<Sample> = [],    // every frame of this leg
  samples: List<Sample> = [],  // the frames at rest, of every leg
}

pub fn Trial.new(described: Vector, reach: F64) -> Trial {
  longest_step = max_measurable_strength * described.length()
  Trial { longest_step, reach, rough: Estimate { step: vector.zero, doubt: F64.infinity() } }
}

pub fn Trial.is_over(self) -> Bool { @stage is :measured | :stuck }

// How much of its reach is left for the other motor. An edge may have kept it from going back.
pub fn Trial.reach_left(self) -> F64 { @reach - @position.abs() * @step_bound() }

// The longest that a step can be, by all that's known so far.
fn Trial.step_bound(self) -> F64 { min(@rough.step.length() + @rough.doubt, @longest_step) }

// How far one step moves the stars. Returns none if that isn't known well enough.
pub fn Trial.measured_step(self) -> Vector? {
  if @stage is :stuck { none } else { @step_within(accepted_doubt) }
}

fn Trial.step_within(self, share: F64) -> Vector? {
  Estimate { step, doubt } = try fitting.fit(@samples)
  if doubt <= share * step.length() { step } else { none }
}

// Takes in a frame that shows the stars, and returns the motor's next steps.
pub fn Trial.advance(edit self, time: F64, shift: Vector, space: Room, limit: Limit) -> Int {
  claim -limit <= result <= limit

  @observe(Sample { leg: @leg, time, steps: @position, shift })
  steps = @next_move(space, F64(limit)).to_int_clamped(-limit, limit)
  @pending = F64(steps)
  @position += @pending
  steps
}

fn Trial.observe(edit self, sample: Sample) {
  @frames += 1.0
  for earlier in @trail {
    steps = @position - @pending - earlier.steps
    slop = ordinary_slack + shimmer_gap + ordinary_drift * (sample.time - earlier.time)
    if slop < @rough.doubt * steps.abs() {
      step = sample.shift.minus(earlier.shift).times(1.0 / steps)
      @rough = Estimate { step, doubt: slop / steps.abs() }
    }
  }

  @trail.push(sample)
  if @rests_left > 0 and @pending == 0.0 {
    @samples.push(sample)
    @rests_left -= 1
  }
}

fn Trial.next_move(edit self, space: Room, limit: F64) -> F64 {
  if @rests_left > 0 { return 0.0 }
  if @stage is :turning { @turn() }
  match @stage {
    :taking_up(from) => @take_up(from, space, limit)
    :sweeping(from) => @sweep(from, space, limit)
    :returning => {
      steps = @stride(long_stride, space, min(limit, @position.abs()))
      if steps == 0.0 and @pending == 0.0 { @stage = :measured }
      steps
    }
    :turning | :measured | :stuck => 0.0
  }
}

fn Trial.take_up(edit self, from: F64, space: Room, limit: F64) -> F64 {
  // The strides grow, so that they outpace the drift even if few frames are clear.
  taken = (@position - from).abs()
  steps = @stride(max(short_stride, taken * @step_bound() / 4.0), space, limit)
  if steps == 0.0 {
    if @pending == 0.0 { @stage = :turning }
  } else if @have_stars_followed() {
    @begin_sweep(space)
  } else if taken * @longest_step > max_measurable_strength * longest_take_up {
    @stage = :stuck
  } else {
    return steps
  }

  0.0
}

// Whether they've moved further in this leg than shimmer and drift could have taken them.
fn Trial.have_stars_followed(self) -> Bool {
  now = @trail.last() else return false
  @trail.any(
    earlier => now.shift.distance_to(earlier.shift)
      > shimmer_gap + ordinary_drift * (now.time - earlier.time)
  )
}

fn Trial.begin_sweep(edit self, space: Room) {
  if @has_room_for(@direction * shortest_sweep, space) {
    @stage = :sweeping(@position)
    @rests_left = frames_at_rest
  } else {
    @stage = :turning
  }
}

fn Trial.sweep(edit self, from: F64, space: Room, limit: F64) -> F64 {
  is_far_enough = (@position - from).abs() * @rough.step.length() >= sweep_length
  steps = if is_far_enough { 0.0 } else { @stride(long_stride, space, limit) }
  if is_far_enough or (steps == 0.0 and @pending == 0.0) { @end_sweep() }
  steps
}

// Brings any sweep to rest, so that it counts toward the result.
pub fn Trial.end_sweep(edit self) {
  if @stage is not :sweeping(_) { return }
  @stage = :turning
  @rests_left = frames_at_rest
}

fn Trial.turn(edit self) {
  if @step_within(if @frames < patience { wanted_doubt } else { accepted_doubt }) is none {
    @stage = :taking_up(@position)
    @direction = -@direction
  } else {
    @stage = :returning
    @direction = -@position.sign()
  }

  @leg += 1.0
  @trail = copy @trail.last_items(1)
}

// The steps that go on by up to `pixels`, or by one step if that's longer. It's 0 if there's no
// room.
fn Trial.stride(self, pixels: F64, space: Room, most: F64) -> F64 {
  longest = @step_bound()
  for length in [pixels, short_stride] {
    steps = @direction * min(max((length / longest).floor(), 1.0), most)
    is_near = (@position + steps).abs() * longest <= @reach or @position * steps < 0.0
    if is_near and @has_room_for((@pending + steps) * longest, space) { return steps }
  }

  0.0
}

// Whether the stars can go this many pixels forward. They may always go away from the edge.
fn Trial.has_room_for(self, pixels: F64, space: Room) -> Bool {
  // Only a movement can show which way the motor goes.
  if @rough.step == vector.zero { return true }
  movement = @rough.step.times(pixels / @rough.step.length())
  space.clearance(movement) >= min(edge_margin, space.clearance(vector.zero))
}

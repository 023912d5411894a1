import random
import ./dither { Home }
import ./drift { Drift }
import ./motors { Motor }
import ./rig { Rig, draw }

// A telescope that's guided as the guider does it, from shifts in place of frames.
type Night {
  rig: Rig,
  described: Motors,
  drift: Drift = Drift.new(),
  watchdog: Watchdog = Watchdog.from_lock(0.0),
  home: Home = vector.zero,
  time: F64 = 0.0,
}

fn Night.new(seed: Int) -> Night { Night { rig: Rig(seed), described: Rig(seed).description() } }

fn Night.set_motors(edit self, ra: Vector, dec: Vector, limit: motors.Limit) {
  @rig.axes[0].step = ra
  @rig.axes[1].step = dec
  @rig.limit = limit
  @described = @rig.description()
}

fn Night.set_square_motors(edit self, limit: motors.Limit) {
  @set_motors(Vector(0.1, 0.0), Vector(0.0, 0.1), limit)
}

// Guides for some clear frames. Returns false as soon as it halts.
fn Night.guide(edit self, frames: Int = 1) -> Bool {
  for _ in 0..frames {
    @time += 1.0
    shift = @rig.look()
    @drift.observe(shift)
    steps = @drift.steer(@described, @home).steps
    @watchdog.record(@time, shift, @home, @described.movement(steps), @drift.rate())
    if @watchdog.sees_fault(@described) { return false }
    @rig.obey(steps)
  }

  true
}

fn Night.cloud_over(edit self, frames: Int) {
  for _ in 0..frames {
    @time += 1.0
    _ = @rig.look()
    @drift.lose_sight()
    @rig.obey(motors.still)
  }
}

// The motors are square, and are never late. An ordinary night has shimmer and a slow drift, and
// any other has neither.
fn plain_night(seed: Int, is_ordinary: Bool, slack: F64 = 0.0) -> Night {
  var night = Night(seed)
  night.set_square_motors(50)
  (shimmer, rate) = if is_ordinary { (0.3, Vector(0.04, 0.03)) } else { (0.0, vector.zero) }
  night.rig = Rig { ..night.rig, shimmer, rate, lateness: 0.0 }
  for edit axis in night.rig.axes {
    axis.slack = slack
    axis.turned = draw(edit night.rig.rng, 0.0, slack)
  }

  night
}

test "a reversed motor is halted before the stars are 25 pixels from home" {
  var night = Night(each(0..200))
  expect night.guide(night.rig.rng.below(50))
  for i, sign in each([-1.0, 1.0], [1.0, -1.0], [-1.0, -1.0]) {
    night.rig.axes[i].strength = sign * draw(edit night.rig.rng, 0.7, 1.3)
  }

  // On a night with no drift, they may never leave home.
  while night.time < 500.0 and night.guide() { expect night.rig.error().length() < 25.0 }
  night.cloud_over(1)  // A late movement is still made after the halt.
  expect night.rig.error().length() < 25.0
}

test "a reversed motor is halted within 25 pixels when the stars are only seen in glimpses" {
  var night = Night(each(0..100))
  night.rig.axes[1].strength = -1.0
  gap = each(1, 4)
  while night.time < 1000.0 and night.guide() { night.cloud_over(gap) }
  expect night.rig.error().length() < 25.0
}

test "good motors aren't halted for a cloud and a knock, however close together" {
  var night = Night(each(0..600)), rng = random.new(night.rig.rng.next())
  for edit axis in night.rig.axes { axis.strength = draw(edit rng, 0.7, 1.3) }
  expect night.guide(rng.below(100))
  night.cloud_over(3000.0.pow(rng.float()).to_int_clamped() - 1)
  expect night.guide(rng.below(40))
  night.rig.knock(1000.0.pow(rng.float()))
  expect night.guide(120)
}

test "a stuck motor is halted within 30 frames of being 3 pixels off" {
  var night = Night(each(0..200))
  motor = each(Motor.all)
  expect night.guide(night.rig.rng.below(100))
  night.rig.axes[Int(motor)].strength = 0.0
  while night.time < 1000.0 and night.guide() {
    if night.described.part_along(motor, night.rig.error()).abs() >= 3.0 {
      expect not night.guide(29)
      break
    }
  }
}

test "a stuck motor is halted within 30 frames of a knock, even if the drift brings the stars back" {
  var night = Night(each(0..200))
  along = night.rig.axes[1].step.times(1.0 / night.rig.axes[1].step.length())
  night.rig.rate = along.times(each(-0.05, 0.0))
  expect night.guide(100)
  night.rig.axes[1].strength = 0.0
  night.rig.drifted = along.times(each(3.1, 20.0)).minus(night.rig.driven())
  expect not night.guide(30)
}

test "a motor that's far too strong is halted once it swings the stars about" {
  var night = Night(each(0..50))
  night.rig.axes[each(0..2)].strength = each(3.0, 4.0)
  night.rig.lateness = 1.0
  night.set_square_motors(50)
  night.rig.drifted = Vector(3.0, 3.0)
  expect not night.guide(60)
}

test "a good motor isn't halted for hours of a fast drift, or of gear error" {
  var night = Night(each(0..10))
  (steady, wobble) = each((0.5, 0.0), (0.0, 0.2))
  for frame in 0..3000 {
    night.rig.rate = night.rig.axes[0].step.times(
      (steady + wobble * (F64(frame) / 25.0).sin()) / night.rig.axes[0].step.length()
    )
    expect night.guide()
  }
}

test "a good motor isn't halted for a knock, if its direction is described a few degrees off" {
  var night = Night(each(0..200))
  night.set_square_motors(each(10, 50))
  night.rig.axes[0].step = rig.heading(draw(edit night.rig.rng, -0.15, 0.15)).times(0.1)
  night.rig.axes[1].step = rig.heading(draw(edit night.rig.rng, 1.42, 1.72)).times(0.1)
  night.rig.knock(300.0 * night.rig.rng.float())
  expect night.guide(100)
}

// The coarse motor's share of a limited answer rounds to nothing, so the other leads them outward.
test "good motors aren't halted when rounding sends far stars further off for a while" {
  var night = Night(each(0..100))
  night.set_motors(Vector(4.0, 0.0), rig.heading(0.36), 1)
  night.rig.knock(500.0)
  expect night.guide(60)
}

test "good motors aren't halted while a drift that's within the limit is being learned" {
  var night = Night(each(0..20))
  night.set_square_motors(50)
  night.rig.shimmer = each(0.1, 0.3)
  night.rig.rate = Vector(each(1.0, 1.5, 2.0, 3.0, 4.8), 0.0)
  expect night.guide(150)
}

// The motors are good, and the drift takes up to four fifths of what they can do.
fn fast_night(seed: Int) -> Night {
  var night = Night(seed)
  night.set_square_motors(50)
  strength = draw(edit night.rig.rng, 0.7, 1.3)
  for edit axis in night.rig.axes { axis.strength = strength }
  speed = min(strength, 1.0) * 4.0 * night.rig.rng.float()
  night.rig.rate = rig.heading(F64(seed)).times(speed)
  night
}

test "good motors aren't halted when clouds interrupt the learning of a fast drift" {
  var night = fast_night(each(0..300))
  expect night.guide(night.rig.rng.below(60))
  for _ in 0..each(0, 1, 3) {
    night.cloud_over(1 + night.rig.rng.below(8))
    expect night.guide(1 + night.rig.rng.below(6))
  }

  expect night.guide(120)
}

test "good motors aren't halted for a drift that takes the stars 10 pixels off before it's learned" {
  var night = Night(each(0..40))
  night.set_square_motors(500)
  night.rig.axes[0].strength = each(0.7, 1.0)
  night.rig.rate = Vector(each(5.0, 20.0), 0.0)

  // If only some movements were late, these would really swing the stars by half a frame's drift.
  night.rig.lateness = each(0.0, 1.0)
  expect night.guide(150)
}

// Measuring leaves no lock to judge a steady drift from, so only the pause for learning excuses
// this.
test "good motors aren't taken for stuck ones while a fast drift is learned again after measuring" {
  var night = plain_night(each(0..20), true)
  night.watchdog = Watchdog.new()
  night.rig.shimmer = 0.1
  night.rig.rate = Vector(each(1.0, 1.5, 2.0), 0.0)
  expect night.guide(150)
}

test "a drift that outruns the limit is halted" {
  var night = Night(each(0..40))
  night.set_square_motors(20)
  night.rig.rate = Vector(each(2.5, 4.0), 0.0)
  expect not night.guide(30)
}

test "a knock as guiding begins hides a stuck motor for 100 frames at most" {
  var night = Night(each(0..200))
  (frames_at_home, deadline) = each((0, 100), (2, 100), (6, 30))
  night.rig.rate = vector.zero
  night.rig.axes[1].strength = 0.0
  expect night.guide(frames_at_home)
  step = night.rig.axes[1].step
  night.rig.drifted = step.times(each(3.1, 20.0) / step.length())
  expect not night.guide(deadline)
}

test "a knock as guiding begins doesn't hide a reversed motor" {
  var night = Night(each(0..100))
  night.set_square_motors(each(10, 50))
  night.rig.axes[0].strength = -1.0
  knock = each(2.0, 5.0)
  night.rig.drifted = Vector(knock, 0.0)
  expect not night.guide(30)
  expect night.rig.error().length() < knock + 25.0
}

// Moves home to anywhere within `reach` of where the stars were chosen.
fn Night.dither(edit self, reach: F64) {
  @home = Vector(draw(edit @rig.rng, -reach, reach), draw(edit @rig.rng, -reach, reach))
}

test "good motors aren't halted for dithers, however large or frequent, and hold the last one" {
  var night = Night(each(0..100))
  for edit axis in night.rig.axes { axis.strength = draw(edit night.rig.rng, 0.7, 1.3) }
  (reach, interval) = (each(3.0, 20.0), each(1, 3, 15))
  for _ in 0..60 / interval {
    night.dither(reach)
    expect night.guide(interval)
  }

  night.cloud_over(night.rig.rng.below(20))
  while night.rig.error().distance_to(night.home) > 3.0 {
    expect night.time < 500.0 and night.guide()
  }

  expect night.guide(40)
  expect night.rig.error().distance_to(night.home) < 1.0
}

test "good motors aren't halted for dithers in a fast drift" {
  var night = fast_night(each(0..200))
  night.rig.rate = night.rig.rate.times(0.6)
  expect night.guide(night.rig.rng.below(8))
  for _ in 0..4 {
    night.dither(20.0)
    expect night.guide(40)
  }
}

test "dithers don't hide a motor that's stuck, reversed or far too strong" {
  var night = Night(each(0..20))
  night.set_square_motors(50)
  night.rig.lateness = 1.0
  expect night.guide(each(0, 10, 100))
  (strength, deadline) = each((0.0, 30.0), (-1.0, 10.0), (4.0, 60.0))
  night.rig.axes[1].strength = strength
  (start, interval) = (night.time, each(4, 10, 100))
  night.home = Vector(5.0, 5.0)
  while night.time - start <= deadline and night.guide(interval) {
    night.home = night.home.times(-1.0)
  }

  expect night.time - start <= deadline
}

test "a drift of 2 pixels a frame is followed on each of 200 nights" {
  (lateness, slack) = (each(0, 1), each(0, 1))
  var night = plain_night(4 * each(0..50) + 2 * lateness + slack, true, F64(slack))
  night.rig.rate = Vector(2.0, 0.0)
  night.rig.lateness = F64(lateness)
  expect night.guide(60)
}

test "a steady drift isn't halted when every second or fourth frame is clouded" {
  (speed, period) = each((0.5, 2), (0.3, 2), (2.0, 4))
  var night = plain_night(0, false)
  night.rig.rate = Vector(speed, 0.0)
  while night.time < 1000.0 {
    expect night.guide(period - 1)
    night.cloud_over(1)
  }
}

test "a stuck motor is still halted when every second frame is clouded" {
  var night = plain_night(each(0..200), true)
  night.rig.axes[1].strength = 0.0
  while night.time <= 160.0 and night.guide() { night.cloud_over(1) }
  expect night.time <= 160.0
}

test "a knock that shows over two frames isn't halted" {
  seed = each(0..20)
  var night = plain_night(seed, true, slack: 1.0)
  night.rig.lateness = F64(seed % 2)
  half = Vector(each(6.0, 10.0), 0.0)
  expect night.guide(40)
  for _ in 0..2 {
    night.rig.drifted = night.rig.drifted.plus(half)
    expect night.guide()
  }

  expect night.guide(40)
  expect night.rig.error().length() <= 1.5
}

// Of each `clear + hidden` frames, `hidden` are clouded. They come in turn, or else at random.
data BrokenCloud { clear: Int, hidden: Int, is_regular: Bool }

fn any_broken_cloud() -> BrokenCloud {
  (clear, hidden) = each((1, 1), (1, 2), (1, 5), (3, 1), (2, 3), (4, 4), (10, 5))
  BrokenCloud { clear, hidden, is_regular: each(true, false) }
}

// Guides for some clear frames. Returns false as soon as it halts.
fn Night.guide_under(edit self, sky: BrokenCloud, frames: Int) -> Bool {
  for frame in 1..=frames {
    if not @guide() { return false }
    if not sky.is_regular {
      while @rig.rng.below(sky.clear + sky.hidden) < sky.hidden { @cloud_over(1) }
    } else if frame % sky.clear == 0 {
      @cloud_over(sky.hidden)
    }
  }

  true
}

// It takes up to three fifths of what the motors can do in the clear frames.
fn night_drifting_under(sky: BrokenCloud, seed: Int) -> Night {
  var night = fast_night(seed)
  night.rig.rate = night.rig.rate.times(0.75 * F64(sky.clear) / F64(sky.clear + sky.hidden))
  night
}

// Any share of the knock shows in the next frame, and the rest in the one after.
fn Night.knock_in_mid_exposure(edit self, distance: F64) -> Bool {
  knock = rig.heading(6.3 * @rig.rng.float()).times(distance)
  share = @rig.rng.float()
  @rig.drifted = @rig.drifted.plus(knock.times(share))
  if not @guide() { return false }
  @rig.drifted = @rig.drifted.plus(knock.times(1.0 - share))
  @guide()
}

type Event = nothing | knock | dither | measuring

test "good motors aren't halted for a drift under any broken cloud, whatever else happens" {
  sky = any_broken_cloud()
  var night = night_drifting_under(sky, each(0..12))
  expect night.guide(each(0, 100))
  expect night.guide_under(sky, 120)
  match each(Event.all) {
    :nothing => {}
    :knock => expect night.knock_in_mid_exposure(20.0)
    :dither => night.dither(10.0)
    :measuring => night.watchdog = Watchdog.new()
  }

  expect night.guide_under(sky, 120)
  expect night.guide(40)
}

test "good motors aren't halted for a drift that sets in under broken cloud, with gear error" {
  sky = any_broken_cloud()
  var night = night_drifting_under(sky, each(0..40))
  rate = replace(edit night.rig.rate, vector.zero).shortened_to(0.5)
  wobble = each(0.0, 0.2)
  expect night.guide_under(sky, 60)
  for _ in 0..150 / sky.clear {
    night.rig.rate = rate.plus(Vector(wobble * (night.time / 25.0).sin(), 0.0))
    expect night.guide_under(sky, sky.clear)
  }
}

test "broken cloud doesn't hide a motor that's stuck or reversed" {
  (clear, hidden) = each((1, 1), (1, 4), (3, 1), (2, 3), (10, 5))
  sky = BrokenCloud { clear, hidden, is_regular: true }
  var night = plain_night(each(0..40), true, slack: 1.0)
  expect night.guide_under(sky, each(0, 150))
  (strength, farthest) = each((0.0, 10.0), (-1.0, 25.0))
  night.rig.axes[1].strength = strength
  expect not night.guide_under(sky, 200)
  expect night.rig.error().length() < farthest
}

test "good motors aren't halted for a knock of any size, however two frames share it" {
  var night = Night(each(0..1000)), rng = random.new(night.rig.rng.next())
  for edit axis in night.rig.axes { axis.strength = draw(edit rng, 0.7, 1.3) }
  expect night.guide(rng.below(60))
  if rng.chance(0.3) { night.cloud_over(1000.0.pow(rng.float()).to_int_clamped()) }
  if rng.chance(0.3) { night.dither(20.0) }
  expect night.guide(rng.below(20))
  expect night.knock_in_mid_exposure(1000.0.pow(rng.float()))
  expect night.guide(80)
}

test "the swings of a motor that's far too strong don't pass for knocks" {
  var night = plain_night(each(0..100), true)
  night.set_square_motors(500)
  night.rig.lateness = 1.0
  night.rig.axes[1].strength = each(3.0, 4.0)
  night.rig.drifted = Vector(3.0, 3.0)
  while night.guide() {
    expect night.time < 200.0 and night.rig.error().length() < 100.0
  }
}

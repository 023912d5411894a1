import random
import ./drift { Drift }
import ./rig { Rig, draw }

// A telescope that's guided as the guider does it, from shifts in place of frames.
type Night {
  rig: Rig,
  drift: Drift = Drift.new(),
  watchdog: Watchdog = Watchdog.new(),
  time: F64 = 0.0,
}

fn Night.new(seed: Int) -> Night { Night { rig: Rig(seed) } }

// Guides for some clear frames. Returns false as soon as it halts.
fn Night.guide(edit self, frames: Int = 1) -> Bool {
  mount = @rig.description()
  for _ in 0..frames {
    @time += 1.0
    shift = @rig.look()
    @drift.observe(shift)
    steps = mount.correction(@drift.wanted_movement()).steps
    @drift.record_movement(mount.movement(steps))
    @watchdog.record(@time, shift, mount.movement(steps))
    if @watchdog.sees_fault(mount) { return false }
    @rig.obey(steps)
  }

  true
}

fn Night.cloud_over(edit self, frames: Int) {
  for _ in 0..frames {
    @time += 1.0
    _ = @rig.look()
    @drift.lose_sight()
    @rig.obey(motors.still)
  }
}

test "a reversed motor is halted before the stars are 25 pixels from home" {
  var night = Night(each(0..200))
  expect night.guide(night.rig.rng.below(50))
  for i, sign in each([-1.0, 1.0], [1.0, -1.0], [-1.0, -1.0]) {
    night.rig.axes[i].strength = sign * draw(edit night.rig.rng, 0.7, 1.3)
  }

  // On a night with no drift, they may never leave home.
  while night.time < 500.0 and night.guide() { expect night.rig.error().length() < 25.0 }
  night.cloud_over(1)  // A late movement is still made after the halt.
  expect night.rig.error().length() < 25.0
}

test "so it is when the stars are only seen in glimpses" {
  var night = Night(each(0..100))
  night.rig.axes[1].strength = -1.0
  gap = each(1, 4)
  while night.time < 1000.0 and night.guide() { night.cloud_over(gap) }
  expect night.rig.error().length() < 25.0
}

test "good motors aren't halted for a cloud and a knock, however close together" {
  var night = Night(each(0..600)), rng = random.new(night.rig.rng.next())
  for edit axis in night.rig.axes { axis.strength = draw(edit rng, 0.7, 1.3) }
  expect night.guide(rng.below(100))
  night.cloud_over(3000.0.pow(rng.float()).to_int_clamped() - 1)
  expect night.guide(rng.below(40))
  night.rig.knock(1000.0.pow(rng.float()))
  expect night.guide(120)
}

import random
import ./rig { square_motors }

// The track of a telescope that moves only along x.
data Track {
  knock: F64 = 0.0,  // how far off it starts
  rate: F64 = 0.0,
  shimmer: F64 = 0.0,
  step: F64 = 0.01,
  strength: F64 = 1.0,    // how far a step really goes, as a share of `step`
  is_late: Bool = false,  // whether each correction is made a frame late
}

// How far off the telescope really is, in each of 500 frames.
fn Track.errors(self) -> List<F64> {
  var tracked = Drift {}, rng = random.new(1), errors = List<F64>()
  var error = @knock, previous = 0.0
  for _ in 0..500 {
    error += @rate
    errors.push(error)
    tracked.observe(Vector(error + @shimmer * rng.normal(), 0.0))
    movement = (tracked.wanted_movement().x / @step).round() * @step
    tracked.record_movement(Vector(movement, 0.0))
    error += @strength * if @is_late { previous } else { movement }
    previous = movement
  }

  errors
}

fn root_mean_square(errors: [F64]) -> F64 {
  (errors.sum(error => error * error) / F64(errors.size)).sqrt()
}

test "a steady drift is followed with no lag" {
  errors = Track { rate: each(0.002, -0.1, 1.5) }.errors()
  expect errors[100..].all(error => error.abs() < 0.02)
}

// Chasing every frame would shake it by the whole shimmer.
test "shimmer shakes the telescope by less than half of itself" {
  shimmer = each(0.1, 0.4, 1.5)
  errors = Track { shimmer, rate: 0.05 }.errors()
  expect root_mean_square(errors[100..]) < 0.5 * shimmer
}

test "a knock is mostly undone in six frames, with little overshoot" {
  errors = Track { knock: 10.0 }.errors()
  expect errors[6..].all(error => -0.2 < error < 0.5)
}

test "a late or badly calibrated mount still settles" {
  track = Track {
    knock: 10.0,
    rate: 0.1,
    strength: each(0.5, 1.0, 1.5),
    is_late: each(false, true),
  }

  expect track.errors()[100..].all(error => error.abs() < 0.05)
}

test "a coarse motor doesn't hunt around a place that it can't reach" {
  expect Track { knock: 0.3, step: 1.0 }.errors().all(error => error == 0.3)
}

test "what happened out of sight isn't learned as a rate" {
  var tracked = Drift {}
  tracked.lose_sight()
  tracked.observe(Vector(9.0, -4.0))
  expect tracked.rate() == vector.zero
}

test "whatever gusts and clouds came before, stars that are well off are moved toward home" {
  var tracked = Drift {}, rng = random.new(each(0..200))
  longest = each(0.5, 2.0, 10.0)
  for _ in 0..8 {
    (distance, angle) = (3.0 * 20.0.pow(rng.float()), 6.3 * rng.float())
    shift = Vector(angle.cos(), angle.sin()).times(distance)
    if rng.chance(0.3) { tracked.lose_sight() }
    tracked.observe(shift)
    movement = tracked.wanted_movement().shortened_to(longest)
    tracked.record_movement(movement)
    expect shift.plus(movement).length() < distance
  }
}

// A telescope in still air, which has just been asked to dither. Returns how far it has been sent,
// after each of 60 answers.
fn dithered(edit tracked: Drift, home: Home, limit: motors.Limit, is_late: Bool) -> List<Vector> {
  mount = square_motors(limit)
  var sent = vector.zero, made = vector.zero
  List.filled_by(60, _ => {
    tracked.observe(made)
    before = sent
    sent = sent.plus(mount.movement(tracked.steer(mount, home).steps))
    made = if is_late { before } else { sent }
    sent
  })
}

test "a dither is ordered once, as fast as the limit allows, and isn't learned as drift" {
  (home, limit) = (each(Vector(0.3, 0.0), Vector(-20.0, 7.0)), each(7, 50, 500))
  var tracked = Drift {}
  sent = dithered(edit tracked, home, limit, each(false, true))
  for i, so_far in sent {
    expect (so_far.x.abs() - min(0.1 * F64(limit * (i + 1)), home.x.abs())).abs() < 0.001
  }

  expect sent[30..].all(so_far => so_far.distance_to(home) < 0.001)
  expect tracked.rate().length() < 1e-9
}

test "a dither's nearest steps come on top of the usual correction" (x: i8, y: i8) {
  mount = square_motors(500)
  var tracked = Drift {}
  tracked.observe(Vector(F64(x), F64(y)).times(0.07))
  var undithered = copy tracked
  usual = undithered.steer(mount, vector.zero).steps
  expect tracked.steer(mount, Vector(3.04, -1.96)).steps
    == motors.Steps { ra: usual.ra + 30, dec: usual.dec - 20 }
}

test "a dither takes the place of what the limit left of the one before" {
  mount = square_motors(50)
  var tracked = Drift {}
  tracked.observe(vector.zero)
  expect tracked.steer(mount, Vector(20.0, 0.0)).steps.ra == 50
  tracked.observe(Vector(each(0.0, 5.0), 0.0))
  expect tracked.steer(mount, Vector(4.0, 0.0)).steps.ra == -10
}

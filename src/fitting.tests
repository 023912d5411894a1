import random

const step = Vector(0.08, -0.06)

// Six samples at each end of three legs, with a pixel of slack and an ordinary drift.
fn there_and_back() -> List<Sample> {
  List.filled_by(36, i => {
    (rest, leg) = (i / 6, i / 12)
    (time, steps) = (F64(i + 5 * rest), [20.0, 120.0, 90.0, 0.0, 30.0, 120.0][rest])
    shift = step.times(steps + F64(leg % 2 * 10)).plus(Vector(0.04, 0.03).times(time))
    Sample { leg: F64(leg), time, steps, shift }
  })
}

test "a step is told from the drift and the slack, wherever a knock comes" {
  var samples = there_and_back()
  (knock, unseen_at_first) = (each(0..36), each(0.0, 7.0))
  for edit sample in samples[knock..] { sample.shift.x += 15.0 }
  samples[knock].shift.x -= unseen_at_first
  expect fit(samples) is some(found) and found.step.distance_to(step) < 0.002
}

test "the doubt is about as large as the errors are" {
  var rng = random.new(1), squares = 0.0
  shimmer = each(0.3, 1.0)
  for _ in 0..200 {
    var samples = there_and_back()
    for edit sample in samples {
      sample.shift = sample.shift.plus(Vector(rng.normal(), rng.normal()).times(shimmer))
    }

    found = fit(samples) else panic("there was no fit")
    squares += ((found.step.x - step.x) / found.doubt).powi(2)
  }

  expect 0.8 < (squares / 200.0).sqrt() < 1.25
}

// A motor that hasn't moved can't be measured.
expect fit([]) is none
expect fit(there_and_back()[..6]) is none

// Works out how far a motor's step moves the stars, from where they were seen at rest. Distances
// are in pixels, and time is in frames.
import ./vector { Vector }

// The most shimmer and drift that an ordinary night has.
const ordinary_shimmer = 0.3
pub const ordinary_drift = 0.05

// The stars' shift once the motor had made `steps` in all. A leg is a stretch in which it didn't
// reverse, so samples of one leg have no slack between them.
pub data Sample { leg: F64, time: F64, steps: F64, shift: Vector }

// One step's movement, and how many pixels that may be off by.
pub data Estimate { step: Vector, doubt: F64 }

// The samples are in order of time. The doubt is one standard deviation.
pub fn fit(samples: [Sample]) -> Estimate? {
  // A knock is like the start of a new leg, so each place where one could have come is tried.
  fits = List.filled_by(
    samples.size,
    knock => solve(legs_of(samples[..knock]) + legs_of(samples[knock..])),
  )
  fits.filter(estimate => estimate.doubt.is_finite()).min_by(estimate => estimate.doubt)
}

// Each leg's samples, measured from that leg's mean.
fn legs_of(samples: [Sample]) -> List<List<Sample>> {
  samples.chunks_by(sample => sample.leg).map(leg => {
    share = 1.0 / F64(leg.size)
    time = share * leg.sum(sample => sample.time)
    steps = share * leg.sum(sample => sample.steps)
    shift = total(leg, _ => share)
    leg.map(sample => Sample {
      ..sample,
      time: sample.time - time,
      steps: sample.steps - steps,
      shift: sample.shift.minus(shift),
    })
  })
}

// Fits `shift = step * steps + rate * time` by least squares.
fn solve(legs: [List<Sample>]) -> Estimate {
  samples = legs.flatten()
  by_steps = total(samples, sample => sample.steps)
  by_time = total(samples, sample => sample.time)
  steps_steps = samples.sum(sample => sample.steps * sample.steps)
  steps_time = samples.sum(sample => sample.steps * sample.time)

  // The second term says that the drift is likely to be an ordinary one.
  time_time =
    samples.sum(sample => sample.time * sample.time) + (ordinary_shimmer / ordinary_drift).powi(2)
  scale = 1.0 / (steps_steps * time_time - steps_time * steps_time)
  step = by_steps.times(time_time).minus(by_time.times(steps_time)).times(scale)
  rate = by_time.times(steps_steps).minus(by_steps.times(steps_time)).times(scale)

  misfit = samples.sum(
    sample => step.times(sample.steps)
      .plus(rate.times(sample.time))
      .distance_to(sample.shift)
      .powi(2)
  )
  shimmer = (misfit / F64(2 * max(samples.size - legs.size - 2, 1))).sqrt()
  Estimate { step, doubt: max(shimmer, ordinary_shimmer) * (time_time * scale).sqrt() }
}

fn total(samples: [Sample], weight: fn(Sample) -> F64) -> Vector {
  Vector(
    samples.sum(sample => weight(sample) * sample.shift.x),
    samples.sum(sample => weight(sample) * sample.shift.y),
  )
}

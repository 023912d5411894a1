// Works out how far a motor's step moves the stars, from where they were seen at rest. Distances
// are in pixels, and time is in frames.
import ./vector { Vector }

// The most shimmer and drift that an ordinary night has.
const ordinary_shimmer = 0.3
pub const ordinary_drift = 0.05

// This weighs against a drift that's faster than an ordinary one.
const drift_penalty: F64 = (ordinary_shimmer / ordinary_drift).powi(2)

// A knock is believed if it's this many times what shimmer could account for.
const knock_sigmas = 4.5

// The stars' shift once the motor had made `steps` in all. A leg is a stretch in which it didn't
// reverse, so samples of one leg have no slack between them.
pub data Sample { leg: F64, time: F64, steps: F64, shift: Vector }

// One step's movement, and how many pixels that may be off by.
pub data Estimate { step: Vector, doubt: F64 }

// `misfit` is the sum of the squares that it leaves unexplained. `movements` counts the legs that
// are at least a fifth as long as the longest.
type Fit { estimate: Estimate, misfit: F64, shimmer: F64, movements: Size }

// The samples are in order of time. The doubt is one standard deviation.
pub fn fit(samples: [Sample]) -> Estimate? {
  sudden = try fit_with_knock(samples, 0)

  // A knock in mid-exposure leaves one sample halfway.
  knocked = if fit_with_knock(samples, 1) is some(split) { likelier(sudden, split) } else { sudden }
  best = likelier(solve(legs_of(samples)), knocked)

  // It takes a second movement to show that the first wasn't partly a knock.
  if best.movements >= 2 { best.estimate } else { none }
}

// A knock is like the start of a new leg, so each place where one could have come is tried.
fn fit_with_knock(samples: [Sample], spoiled: u8) -> Fit? {
  fits = List.filled_by(
    max(samples.size - spoiled, 0),
    knock => solve(legs_of(samples[..knock]) + legs_of(samples[knock + spoiled..])),
  )
  fits.filter(tried => tried.movements > 0).min_by(tried => tried.misfit)
}

fn likelier(simpler: Fit, other: Fit) -> Fit {
  if simpler.misfit - other.misfit > (knock_sigmas * other.shimmer).powi(2) {
    other
  } else {
    simpler
  }
}

// Each leg's samples, measured from that leg's mean.
fn legs_of(samples: [Sample]) -> List<List<Sample>> {
  samples.chunks_by(sample => sample.leg).map(leg => {
    share = 1.0 / F64(leg.size)
    time = share * leg.sum(sample => sample.time)
    steps = share * leg.sum(sample => sample.steps)
    shift = total(leg, _ => share)
    leg.map(sample => Sample {
      ..sample,
      time: sample.time - time,
      steps: sample.steps - steps,
      shift: sample.shift.minus(shift),
    })
  })
}

// Fits `shift = step * steps + rate * time` by least squares.
fn solve(legs: [List<Sample>]) -> Fit {
  samples = legs.flatten()
  by_steps = total(samples, sample => sample.steps)
  by_time = total(samples, sample => sample.time)
  steps_steps = samples.sum(sample => sample.steps * sample.steps)
  steps_time = samples.sum(sample => sample.steps * sample.time)
  time_time = samples.sum(sample => sample.time * sample.time) + drift_penalty
  scale = 1.0 / (steps_steps * time_time - steps_time * steps_time)
  step = by_steps.times(time_time).minus(by_time.times(steps_time)).times(scale)
  rate = by_time.times(steps_steps).minus(by_steps.times(steps_time)).times(scale)

  var misfit = drift_penalty * rate.length().powi(2)
  for sample in samples {
    expected = step.times(sample.steps).plus(rate.times(sample.time))
    misfit += expected.distance_to(sample.shift).powi(2)
  }

  freedom = F64(2 * max(samples.size - legs.size - 2, 1))
  shimmer = max((misfit / freedom).sqrt(), ordinary_shimmer)
  spans = legs.map(leg => leg.sum(sample => sample.steps.abs()) / F64(leg.size))
  Fit {
    estimate: Estimate { step, doubt: shimmer * (time_time * scale).sqrt() },
    misfit,
    shimmer,
    movements: spans.count(span => span > 0.1 and spans.all(other => other <= 5.0 * span)),
  }
}

fn total(samples: [Sample], weight: fn(Sample) -> F64) -> Vector {
  Vector(
    samples.sum(sample => weight(sample) * sample.shift.x),
    samples.sum(sample => weight(sample) * sample.shift.y),
  )
}

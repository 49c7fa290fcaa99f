// Estimates the two innocent differences between recordings: a delay, and a starting condition.
import ./number { Number }
import ./signal { Input }
import ./span { Span }
import ./trace { Sample, Trace }

// More samples than this would slow the search without improving it.
const most_samples = 1000

pub fn input_of(control: Trace, window: Span? = none) -> Input? {
  if window is some(part) { return signal.input(signal.points_in(control, part)) }
  signal.input(signal.points(control, control.start(), control.end()))
}

// What to add to the simulator's clock to line its control input up with the flight's, to the
// nearest millisecond. No response has a say, or a slow model could pass for a late recorder.
pub fn shift_between(flight: Trace, simulator: Trace) -> Number? {
  (flown, simulated) = (try input_of(flight), try input_of(simulator))
  samples = samples_around(flown, flight)
  rough = number.rounded(flown.onset - simulated.onset, 3)
  closer = best_shift_near(rough, 0.01, samples, simulator)
  best_shift_near(closer, 0.001, samples, simulator)
}

fn samples_around(input: Input, control: Trace) -> List<Sample> {
  near = control.samples.filter(it => input.onset - 2.0 <= F64(it.time) <= input.rest + 2.0)
  near.chunks(near.size / most_samples + 1).map(chunk => chunk[0])
}

fn best_shift_near(guess: Number, step: Number, samples: [Sample], simulator: Trace) -> Number {
  var best = guess, least = misfit(samples, simulator, guess) else return guess
  for distance in 1..=25 {
    for shift in [guess - step * distance, guess + step * distance] {
      if misfit(samples, simulator, shift) is some(found) and found < least {
        (best, least) = (shift, found)
      }
    }
  }

  best
}

// The variance of the error, which a difference in trim doesn't change.
fn misfit(samples: [Sample], simulator: Trace, shift: Number) -> F64? {
  errors = samples.filter_map(it => F64((try simulator.value_at(it.time - shift)) - (try it.value)))
  if errors.size < 2 { return none }
  mean = errors.sum() / F64(errors.size)
  errors.sum(error => (error - mean) * (error - mean)) / F64(errors.size)
}

// What to add to a simulator channel so that it starts where the flight's does. Only the time
// before the input counts, since a difference that comes after it may be the model's.
pub fn starting_offset(flight: Trace, shifted_simulator: Trace, input: Input) -> F64? {
  signal.median(flight.samples.filter_map(sample => {
    if F64(sample.time) >= input.onset { return none }
    F64((try sample.value) - (try shifted_simulator.value_at(sample.time)))
  }))
}

// Estimates the two innocent differences between recordings: a delay, and a starting condition.
import ./inputs { Input }
import ./judged_time { JudgedTime }
import ./number { Number }
import ./onsets
import ./review { least_zero }
import ./sensor
import ./signal
import ./trace { Sample, Trace }

// More samples than this would slow the search without improving it.
const most_samples = 1000

// A control may wander by one part in this many of its travel, and not have moved.
const wander_parts = 100.0

pub fn input_of(control: Trace, judged: JudgedTime) -> Input? {
  inputs.find(signal.curve_in(control, judged))
}

// When a control is last where it began, or none if it never moves.
pub fn steady_until(control: Trace, judged: JudgedTime) -> F64? {
  curve = signal.curve_in(control, judged)
  input = try inputs.find(curve)
  wander = signal.reach(curve, curve[0].value) / wander_parts
  min(input.onset, (try onsets.steady_start(curve, least: wander).last()).time)
}

// What to add to the simulator's clock to line its control input up with the flight's, to the
// nearest millisecond. No response has a say, or a slow model could pass for a late recorder.
pub fn shift_between(flight: Trace, simulator: Trace, judged: JudgedTime) -> Number? {
  flown = try input_of(flight, judged)
  samples = samples_around(flown, judged.samples(flight))

  // With no window, the run's first move is taken for the flight's, however early it comes.
  whole_run = JudgedTime(simulator)
  if not judged.is_window {
    return shift_onto(flown, try input_of(simulator, whole_run), samples, simulator)
  }

  // The run may have a lead-in of its own, or a delay may take its move out of the window. So its
  // move is looked for in the window, then within a delay of it, and then anywhere.
  nearby = JudgedTime { ..judged, from: judged.from - least_zero, to: judged.to + least_zero }
  fits = [judged, nearby, whole_run].filter_map(searched => {
    shift = shift_onto(flown, try input_of(simulator, searched), samples, simulator)
    (shift, try misfit(samples, simulator, shift))
  })

  // A further one has to fit better than noise or a wander could explain.
  least = (try fits.min_by(fit => fit.1.ordered_bits())).1
  slack = F64(judged.travel(flight)) / wander_parts
  (nearest, _) = try fits.first_where(fit => fit.1 <= 2.0 * least + slack * slack)

  // A move that the window cut short may have left the first search just out of reach of the best.
  refined(nearest, samples, simulator)
}

fn shift_onto(flown: Input, simulated: Input, samples: [Sample], simulator: Trace) -> Number {
  refined(number.rounded(flown.onset - simulated.onset, 3), samples, simulator)
}

fn refined(rough: Number, samples: [Sample], simulator: Trace) -> Number {
  closer = best_shift_near(rough, 0.01, samples, simulator)
  best_shift_near(closer, 0.001, samples, simulator)
}

fn samples_around(input: Input, control: [Sample]) -> List<Sample> {
  near = control.filter(it => input.onset - 2.0 <= F64(it.time) <= input.rest + 2.0)
  near.chunks(near.size / most_samples + 1).map(chunk => chunk[0])
}

fn best_shift_near(guess: Number, step: Number, samples: [Sample], simulator: Trace) -> Number {
  var best = guess, least = misfit(samples, simulator, guess) else return guess
  for distance in 1..=25 {
    for shift in [guess - step * distance, guess + step * distance] {
      if misfit(samples, simulator, shift) is some(found) and found < least {
        (best, least) = (shift, found)
      }
    }
  }

  best
}

// The variance of the error, which a difference in trim doesn't change.
fn misfit(samples: [Sample], simulator: Trace, shift: Number) -> F64? {
  errors = samples.filter_map(it => F64((try simulator.value_at(it.time - shift)) - (try it.value)))
  if errors.size < 2 { return none }
  mean = errors.sum() / F64(errors.size)
  errors.sum(error => (error - mean) * (error - mean)) / F64(errors.size)
}

// What to add to a simulator channel so that it starts where the flight's does. Only the time
// until a control moves counts, since a difference that comes after it may be the model's.
pub fn starting_offset(
  flight: Trace,
  shifted_simulator: Trace,
  until: F64,
  judged: JudgedTime,
) -> F64? {
  differences = judged.samples(flight).filter_map(sample => {
    if F64(sample.time) > until { return none }
    F64((try sample.value) - (try shifted_simulator.value_at(sample.time)))
  })

  // What noise alone could leave in their median is no difference. A few readings may happen to be
  // alike, so their scatter is taken to be no less than the flight's noise.
  (offset, count) = (try signal.median(differences), F64(differences.size))
  scatter = (differences.sum(it => (it - offset) * (it - offset)) / count).sqrt()
  noise = max(scatter, sensor.noise(signal.curve_in(flight, judged)))
  if offset.abs() > sensor.blur(noise, 0.0) / count.sqrt() { offset } else { 0.0 }
}

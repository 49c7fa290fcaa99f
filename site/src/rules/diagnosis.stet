// Says why a channel departs, by trying the innocent explanations before blaming the model. This
// only advises. Nothing here changes a verdict until the engineer accepts it as an allowance.
import ./alignment
import ./assessment { Assessment, Outcome }
import ./comparison
import ./number { Number }
import ./recording { Recording }
import ./review { Review }
import ./signal { Input }

// With `input`, the controls themselves don't match, so nothing can be said about the model.
pub type Cause = delay | start | delay_and_start | input | model | undecided

// `offset` is the one that would bring the channel into tolerance, if it needs a new one.
pub data Finding { key index: Size, cause: Cause, offset: Number? = none }

// `shift` lines the controls up. There's a finding for each channel that departs.
pub data Diagnosis { shift: Number?, findings: List<Finding> }

pub fn Diagnosis.finding_for(self, index: Size) -> read Finding? {
  @findings.first_where(finding => finding.index == index)
}

// When the pilot moved the control, and the shift that makes the simulator do so at the same time.
data Timing { input: Input, shift: Number }

pub fn diagnose(
  assessed: Assessment,
  review: Review,
  flight: Recording,
  simulator: Recording,
) -> Diagnosis {
  timing = timing_of(review, flight, simulator)
  var findings = List<Finding>()
  var is_input_different = false
  for outcome in assessed.outcomes {
    if outcome.status() != :departs { continue }
    finding = match timing {
      some(known) => explain(outcome, known, review.shift.amount(), simulator)
      none => Finding { index: outcome.index, cause: :undecided }
    }

    if finding.cause == :model and outcome.channel.role == :control { is_input_different = true }
    findings.push(finding)
  }

  // A simulator that was flown differently would respond differently, even with a perfect model.
  for edit finding in findings {
    if finding.cause == :model and is_input_different { finding.cause = :input }
  }

  Diagnosis { shift: timing?.shift, findings }
}

fn timing_of(review: Review, flight: Recording, simulator: Recording) -> Timing? {
  control = try assessment.lead_control(review, flight)
  flown = flight.trace(control.name)
  Timing {
    input: try alignment.input_of(flown),
    shift: try alignment.shift_between(flown, simulator.trace(control.source)),
  }
}

// The explanations are tried in order of how little they ask for.
fn explain(outcome: Outcome, timing: Timing, shift_now: Number, simulator: Recording) -> Finding {
  index = outcome.index
  if outcome.has_measurement_that(:departs) { return Finding { index, cause: :model } }
  if clears(outcome, simulator, timing.shift, outcome.channel.offset.amount()) {
    return Finding { index, cause: :delay }
  }

  offset = starting_offset(outcome, timing, simulator)
    else return Finding { index, cause: :undecided }
  if not clears(outcome, simulator, timing.shift, offset) {
    return Finding { index, cause: :model }
  }

  cause = if clears(outcome, simulator, shift_now, offset) {
    Cause.start
  } else {
    Cause.delay_and_start
  }

  Finding { index, cause, offset }
}

// It's rounded to about a thirtieth of the tolerance, since more digits would only be noise.
fn starting_offset(outcome: Outcome, timing: Timing, simulator: Recording) -> Number? {
  shifted = simulator.trace(outcome.channel.source).moved(timing.shift, 0)
  offset = try alignment.starting_offset(outcome.comparison.flight, shifted, timing.input)
  tolerance = F64(outcome.channel.tolerance)
  number.rounded(offset, if tolerance == 0.0 { 6 } else { number.places_for(tolerance, 2) })
}

// Whether this shift and offset would leave no departure, other than by leaving nothing to compare.
fn clears(outcome: Outcome, simulator: Recording, shift: Number, offset: Number) -> Bool {
  moved = simulator.trace(outcome.channel.source).moved(shift, offset)
  trial = comparison.compare(outcome.comparison.flight, moved, outcome.channel.tolerance)
  trial.has(:agrees) and not trial.has(:departs)
}

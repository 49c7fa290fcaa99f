// Says why a channel departs, by trying the innocent explanations before blaming the model. This
// only advises. Nothing here changes a verdict until the engineer accepts it as an allowance.
import ./alignment
import ./angles
import ./assessment { Assessment, Outcome }
import ./comparison { Comparison }
import ./judged_time { JudgedTime }
import ./measurement { Measurement }
import ./number { Number }
import ./recording { Recording }
import ./review { Channel, Review }
import ./span { Span }
import ./trace { Trace }

// With `input`, the controls themselves don't match, so nothing can be said about the model. With
// `unknown_input`, too much of one is missing to tell whether they do.
pub type Cause = delay | start | delay_and_start | input | unknown_input | model | undecided

// `offset` is the one that would bring the channel into tolerance, if it needs a new one.
// `differences` are the figures that depart once the controls line up.
pub data Explanation {
  key index: Size,
  cause: Cause,
  offset: Number? = none,
  differences: List<Measurement> = [],
}

// `shift` lines the controls up. There's an explanation for each channel that departs. `shared` is
// the time that both files span.
pub data Diagnosis {
  shift: Number?,
  explanations: List<Explanation>,
  shared: Span?,
  do_clocks_differ: Bool = false,
}

pub fn Diagnosis.explanation_for(self, index: Size) -> read Explanation? {
  @explanations.first_where(it => it.index == index)
}

// Until when the pilot left the controls alone, and the shift that makes the simulator move the
// leading one at the same time. `control` is how that one compares with the shift applied.
data Timing { steady_until: F64, shift: Number, control: Comparison }

pub fn diagnose(
  assessed: Assessment,
  review: Review,
  flight: Recording,
  simulator: Recording,
) -> Diagnosis {
  // Only the engineer can say how two clocks are related, so no shift is suggested across them.
  shared = assessment.shared_time(review, flight, simulator)
  if shared is none and flight.rows > 0 and simulator.rows > 0 {
    return Diagnosis { shift: none, explanations: [], shared, do_clocks_differ: true }
  }

  departing = assessed.outcomes.filter(outcome => outcome.status() == :departs)
  timing = timing_of(review, flight, simulator) else {
    undecided = departing.map(outcome => Explanation { index: outcome.index, cause: :undecided })
    return Diagnosis { shift: none, explanations: undecided, shared }
  }

  var explanations = departing.map(outcome => explain(outcome, timing, review, simulator))

  // A simulator that was flown differently would respond differently, even with a perfect model.
  if explanations.any(it => it.cause == :model)
      and doubt_about_controls(assessed, timing, review, simulator) is some(doubt) {
    for edit explanation in explanations {
      if explanation.cause == :model { explanation.cause = doubt }
    }
  }

  Diagnosis { shift: timing.shift, explanations, shared }
}

// It's none if every control is shown to match with the one shift, even those that agree without
// it.
fn doubt_about_controls(
  assessed: Assessment,
  timing: Timing,
  review: Review,
  simulator: Recording,
) -> Cause? {
  var doubt: Cause? = none
  for control in assessed.outcomes {
    if control.channel.role != :control { continue }
    cause = explain(control, timing, review, simulator).cause
    if cause == :model { return :input }

    // A run that's merely short leaves no doubt, since nothing is compared beyond its ends.
    compared = trial(control, review, simulator, timing.shift, 0)
    (from, to) = compared.overlap()
    if cause == :undecided or compared.has_gap_between(from, to) { doubt = :unknown_input }
  }

  doubt
}

fn timing_of(review: Review, flight: Recording, simulator: Recording) -> Timing? {
  control = try assessment.lead_control(review, flight)
  flown = assessment.flight_trace(control, flight)
  simulated = angles.unwrapped(simulator.trace(control.source), control.unit)
  window = review.window_span()
  shift = try alignment.shift_between(
    flown,
    simulated.moved(review.zero_time(), 0),
    JudgedTime(flown, window: window),
  )
  Timing {
    steady_until: try steady_until(control, review, flight),
    shift,
    control: comparison.compare(
      flown,
      moved_run(flown, control, review, simulator, shift, 0),
      control.tolerance,
      window: window,
    ),
  }
}

// A slow control may set off before the leading one, though it takes longer to get anywhere.
fn steady_until(lead: Channel, review: Review, flight: Recording) -> F64? {
  window = review.window_span()
  times = review.channels.filter_map(channel => {
    if channel.role != :control { return none }
    flown = assessment.flight_trace(channel, flight)
    judged = JudgedTime(flown, window: window)
    if channel != lead and judged.travel(flown) <= channel.tolerance { return none }
    alignment.steady_until(flown, judged)
  })

  times.min_by(time => time.ordered_bits()).map(time => time)
}

// The explanations are tried in order of how little they ask for.
fn explain(outcome: Outcome, timing: Timing, review: Review, simulator: Recording) -> Explanation {
  index = outcome.index
  differences = differences_once_aligned(outcome, timing, review, simulator)
  if not differences.is_empty() { return Explanation { index, cause: :model, differences } }
  if clears(outcome, review, simulator, timing.shift, outcome.channel.offset.amount()) {
    return Explanation { index, cause: :delay }
  }

  offset = starting_offset(outcome, timing, review, simulator)
    else return Explanation { index, cause: :undecided }
  if not clears(outcome, review, simulator, timing.shift, offset) {
    return Explanation { index, cause: :model }
  }

  cause = if clears(outcome, review, simulator, review.shift.amount(), offset) {
    Cause.start
  } else {
    Cause.delay_and_start
  }

  Explanation { index, cause, offset }
}

// Until the controls line up, the flight's last moment comes at a different point of each maneuver,
// which can make a right model's figures depart.
fn differences_once_aligned(
  outcome: Outcome,
  timing: Timing,
  review: Review,
  simulator: Recording,
) -> List<Measurement> {
  if outcome.channel.role != :measured { return [] }
  response = trial(outcome, review, simulator, timing.shift, 0)
  measurement.measure(timing.control, response, review.dynamics).filter(it => it.status == :departs)
}

// It's rounded to about a thirtieth of the tolerance, since more digits would only be noise.
fn starting_offset(
  outcome: Outcome,
  timing: Timing,
  review: Review,
  simulator: Recording,
) -> Number? {
  (flown, judged) = (outcome.comparison.flight, outcome.comparison.judged)
  shifted = moved_run(flown, outcome.channel, review, simulator, timing.shift, 0)
  offset = try alignment.starting_offset(flown, shifted, timing.steady_until, judged)
  tolerance = F64(outcome.channel.tolerance)
  number.rounded(offset, if tolerance == 0.0 { 6 } else { number.places_for(tolerance, 2) })
}

// Whether this shift and offset would leave no departure, other than by leaving nothing to compare.
fn clears(
  outcome: Outcome,
  review: Review,
  simulator: Recording,
  shift: Number,
  offset: Number,
) -> Bool {
  compared = trial(outcome, review, simulator, shift, offset)
  compared.has(:agrees) and not compared.has(:departs)
}

fn trial(
  outcome: Outcome,
  review: Review,
  simulator: Recording,
  shift: Number,
  offset: Number,
) -> Comparison {
  (flown, window) = (outcome.comparison.flight, review.window_span())
  moved = moved_run(flown, outcome.channel, review, simulator, shift, offset)
  comparison.compare(flown, moved, outcome.channel.tolerance, window: window)
}

fn moved_run(
  flown: Trace,
  channel: Channel,
  review: Review,
  simulator: Recording,
  shift: Number,
  offset: Number,
) -> Trace {
  assessment.run_beside(flown, channel, review, simulator, shift)
    .moved(review.zero_time() + shift, offset)
}

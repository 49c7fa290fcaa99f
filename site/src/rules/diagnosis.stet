// Says why a channel departs, by trying the innocent explanations before blaming the model. This
// only advises. Nothing here changes a verdict until the engineer accepts it as an allowance.
import ./alignment
import ./angles
import ./assessment { Assessment }
import ./comparison { Comparison }
import ./measurement { Measurement }
import ./number { Number }
import ./pairing { Flown, Pairing }
import ./recording { Recording }
import ./review { Channel, Review }
import ./span { Span }

// With `input`, the controls themselves don't match, so nothing can be said about the model. With
// `unknown_input`, too much of one is missing to tell whether they do.
pub type Cause = delay | start | delay_and_start | input | unknown_input | model | undecided

// `offset` is the one that would bring the channel into tolerance, if it needs a new one.
// `differences` are the figures that depart once the controls line up.
pub data Explanation {
  key index: Size,
  cause: Cause,
  offset: Number? = none,
  differences: List<Measurement> = [],
}

// `shift` lines the controls up. There's an explanation for each channel that departs. `shared` is
// the time that both files span.
pub data Diagnosis {
  shift: Number?,
  explanations: List<Explanation>,
  shared: Span?,
  do_clocks_differ: Bool = false,
}

pub fn Diagnosis.explanation_for(self, index: Size) -> read Explanation? {
  @explanations.first_where(it => it.index == index)
}

// Until when the pilot left the controls alone, and the shift that makes the simulator move the
// leading one at the same time. `control` is how that one compares with the shift applied.
data Timing { steady_until: F64, shift: Number, control: Comparison }

pub fn diagnose(
  assessed: Assessment,
  review: Review,
  flight: Recording,
  simulator: Recording,
) -> Diagnosis {
  // Only the engineer can say how two clocks are related, so no shift is suggested across them.
  shared = assessment.shared_time(review, flight, simulator)
  if shared is none and flight.rows > 0 and simulator.rows > 0 {
    return Diagnosis { shift: none, explanations: [], shared, do_clocks_differ: true }
  }

  departing = assessed.outcomes.filter(outcome => outcome.status() == :departs)
  timing = timing_of(review, flight, simulator) else {
    undecided = departing.map(outcome => Explanation { index: outcome.index, cause: :undecided })
    return Diagnosis { shift: none, explanations: undecided, shared }
  }

  var explanations = departing.map(outcome => {
    explain(outcome.index, Pairing(outcome.channel, review, flight, simulator), timing, review)
  })

  // A simulator that was flown differently would respond differently, even with a perfect model.
  if explanations.any(it => it.cause == :model)
      and doubt_about_controls(timing, review, flight, simulator) is some(doubt) {
    for edit explanation in explanations {
      if explanation.cause == :model { explanation.cause = doubt }
    }
  }

  Diagnosis { shift: timing.shift, explanations, shared }
}

// It's none if every control is shown to match with the one shift, even those that agree without
// it.
fn doubt_about_controls(
  timing: Timing,
  review: Review,
  flight: Recording,
  simulator: Recording,
) -> Cause? {
  var doubt: Cause? = none
  for index, channel in review.channels {
    if channel.role != :control { continue }
    control = Pairing(channel, review, flight, simulator)
    cause = explain(index, control, timing, review).cause
    if cause == :model { return :input }

    // A run that's merely short leaves no doubt, since nothing is compared beyond its ends.
    aligned = control.trial(timing.shift, 0).comparison
    (from, to) = aligned.overlap()
    if cause == :undecided or aligned.has_gap_between(from, to) { doubt = :unknown_input }
  }

  doubt
}

fn timing_of(review: Review, flight: Recording, simulator: Recording) -> Timing? {
  lead = try assessment.lead_control(review, flight)
  control = Pairing(lead, review, flight, simulator)

  // The run can't be put on the flight's turn until the shift is known.
  run = angles.unwrapped(control.column, lead.unit).trace
  shift = try alignment.shift_between(control.flown.trace, run, control.flown.judged)
  Timing {
    steady_until: try steady_until(lead, review, flight),
    shift,
    control: control.trial(shift, 0).comparison,
  }
}

// A slow control may set off before the leading one, though it takes longer to get anywhere.
fn steady_until(lead: Channel, review: Review, flight: Recording) -> F64? {
  times = review.channels.filter_map(channel => {
    if channel.role != :control { return none }
    flown = Flown(channel, review, flight)
    if channel != lead and not flown.moves_beyond_tolerance() { return none }
    alignment.steady_until(flown.trace, flown.judged)
  })

  times.min_by(time => time.ordered_bits()).map(time => time)
}

// The explanations are tried in order of how little they ask for.
fn explain(index: Size, pair: Pairing, timing: Timing, review: Review) -> Explanation {
  channel = pair.flown.channel
  aligned = pair.trial(timing.shift, 0).comparison

  // Until the controls line up, the flight's last moment comes at a different point of each
  // maneuver, which can make a right model's figures depart.
  if channel.role == :measured {
    differences = measurement.measure(timing.control, aligned, review.dynamics)
      .filter(it => it.status == :departs)
    if not differences.is_empty() { return Explanation { index, cause: :model, differences } }
  }

  allowed = channel.offset.amount()
  is_delay = if allowed == 0 { is_clear(aligned) } else { clears(pair, timing.shift, allowed) }
  if is_delay { return Explanation { index, cause: :delay } }

  offset = starting_offset(aligned, timing) else return Explanation { index, cause: :undecided }
  if not clears(pair, timing.shift, offset) { return Explanation { index, cause: :model } }
  is_start = clears(pair, review.shift.amount(), offset)
  Explanation { index, cause: if is_start { :start } else { :delay_and_start }, offset }
}

// It's rounded to about a thirtieth of the tolerance, since more digits would only be noise.
fn starting_offset(aligned: Comparison, timing: Timing) -> Number? {
  offset = try alignment.starting_offset(
    aligned.flight, aligned.simulator, timing.steady_until, aligned.judged,
  )
  tolerance = F64(aligned.tolerance)
  number.rounded(offset, if tolerance == 0.0 { 6 } else { number.places_for(tolerance, 2) })
}

fn clears(pair: Pairing, shift: Number, offset: Number) -> Bool {
  is_clear(pair.trial(shift, offset).comparison)
}

// Whether there's no departure, other than by there being nothing to compare.
fn is_clear(compared: Comparison) -> Bool { compared.has(:agrees) and not compared.has(:departs) }

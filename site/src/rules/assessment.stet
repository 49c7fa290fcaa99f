// Applies a review to a pair of recordings, and reaches the verdict.
import ./alignment
import ./angles
import ./comparison { Comparison, Status, Stretch }
import ./measurement { Measurement }
import ./number { Number }
import ./outside
import ./pairing { Flown, Pairing, Trial }
import ./recording { Recording }
import ./review { Channel, Review, Role }
import ./span { Span }
import ./trace { Trace }

pub table Verdict | label: Str                               | is_pass: Bool {
  agrees          | "Agrees"                                 | true
  allowed         | "Agrees, with allowances"                | true
  traces_agree    | "Agrees on traces only"                  | true
  traces_allowed  | "Agrees on traces only, with allowances" | true
  incomplete      | "Incomplete"                             | false
  departs         | "Departs"                                | false
  faulty          | "Fault marked"                           | false
}

claim every verdict: Verdict {
  verdict.is_pass == (verdict is :agrees | :allowed | :traces_agree | :traces_allowed)
}

claim every verdict: Verdict {
  verdict.label.contains("on traces only") == (verdict is :traces_agree | :traces_allowed)
}

// What was found for the channel at `index` in the review. What's `outside` the window has no say
// in the verdict. `run` is the simulator's column on the flight's clock, before any allowance. If
// the channel is an angle that wraps, `wraps_from` is the flight's time at which a turn was first
// added.
pub data Outcome {
  key index: Size,
  channel: Channel,
  comparison: Comparison,
  run: Trace,
  wraps_from: Number? = none,
  measurements: List<Measurement> = [],
  outside: List<Stretch> = [],
}

pub fn Outcome.has_measurement_that(self, status: Status) -> Bool {
  @measurements.any(measurement => measurement.status == status)
}

// The time to half follows from the other figures, and is never judged itself.
fn Outcome.has_figure_that_agrees(self) -> Bool {
  @measurements.any(it => it.metric != :time_to_half and it.status == :agrees)
}

// Some figure departs, or at some moment both traces have a reading and they're out of tolerance.
spec fn Outcome.shows_departure(self) -> Bool {
  (any it in @measurements { it.status == :departs })
    or any moment: Number { @comparison.is_apart_at(moment, @comparison.tolerance) }
}

spec fn Outcome.plainly_departs(self) -> Bool {
  (any it in @measurements { it.status == :departs }) or @comparison.plainly_departs()
}

pub fn Outcome.status(self) -> Status {
  claim if result == :agrees {
    @comparison.is_faithful() and @comparison.is_close_throughout()
  }

  claim (result == :agrees)
    == (@comparison.is_faithful()
      and every it in @measurements { it.status is none or it.status == :agrees })
  claim if result == :departs { @shows_departure() }
  claim if @plainly_departs() { result == :departs }

  of_trace = @comparison.status()
  if of_trace == :departs or @has_measurement_that(:departs) { return :departs }
  if of_trace == :gap or @has_measurement_that(:gap) { :gap } else { :agrees }
}

// There's an outcome for each channel that isn't left out.
pub data Assessment { outcomes: List<Outcome>, verdict: Verdict }

// Whether an outcome compares a channel's own traces over the review's window, with nothing done to
// the simulator's but the review's zero, its one shift and that channel's offset. Either may have
// had whole turns added, if it's in degrees and the outcome says that it wraps.
spec fn Outcome.follows(self, review: Review, flight: Recording, simulator: Recording) -> Bool {
  review.channels.get(@index) == @channel
    and @channel.role != :left_out
    and @comparison.tolerance == @channel.tolerance
    and @comparison.judged.is_window == (review.window is not none)
    and @comparison.judged.from == (review.window?.from else @comparison.flight.start())
    and @comparison.judged.to == (review.window?.to else @comparison.flight.end())
    and angles.stands_for(@comparison.flight, flight.trace(@channel.name), @channel.unit)
    and (@wraps_from is not none
      or @comparison.flight.samples == flight.trace(@channel.name).samples)
    and @has_run_from(simulator.trace(@channel.source), review.zero_time())
    and @comparison.simulator.is_moved_from(@run, review.shift.amount(), @channel.offset.amount())
}

// Whether `run` is the column moved by the zero, and has whole turns added only if it wraps.
spec fn Outcome.has_run_from(self, column: Trace, zero: Number) -> Bool {
  any zeroed: Trace {
    zeroed.is_moved_from(column, zero, 0)
      and angles.stands_for(@run, zeroed, @channel.unit)
      and (@wraps_from is not none or @run.samples == zeroed.samples)
  }
}

// Whether all the dynamics are measured against one of the maneuver's controls, if it has any.
spec fn are_measured(outcomes: [Outcome], review: Review) -> Bool {
  if has_role(review, :control) {
    any lead in outcomes {
      lead.channel.role == :control
        and every outcome in outcomes { outcome.is_measured_against(lead.comparison, review) }
    }
  } else {
    every outcome in outcomes { outcome.is_measured_against(none, review) }
  }
}

// A channel has measurements just if its role asks for them, and they use the review's tolerances.
spec fn Outcome.is_measured_against(self, control: Comparison?, review: Review) -> Bool {
  if @channel.role != :measured { return @measurements.is_empty() }
  input = control else return measurement.are_unmeasured(@measurements)
  is_whole = input.is_faithful() and @comparison.is_faithful()
  measurement.are_true_to(@measurements, input, @comparison, review.dynamics)
    and (not is_whole or every it in @measurements { it.status != :gap })
}

spec fn has_role(review: Review, role: Role) -> Bool {
  any channel in review.channels { channel.role == role }
}

spec fn could_pass(review: Review) -> Bool {
  review.faults.is_empty()
    and has_role(review, :control)
    and (has_role(review, :response) or has_role(review, :measured))
}

pub fn assess(review: Review, flight: Recording, simulator: Recording) -> Assessment {
  claim every outcome in result.outcomes { outcome.follows(review, flight, simulator) }
  claim are_measured(result.outcomes, review)
  claim every i, channel in review.channels {
    channel.role == :left_out or any outcome in result.outcomes { outcome.index == i }
  }

  // A window hides nothing.
  claim every outcome in result.outcomes {
    outside.is_listed(outcome.outside, outcome.comparison, shared_time(review, flight, simulator))
  }

  // No maneuver passes over a gap, a departure or a fault, or because nothing was compared.
  claim if result.verdict.is_pass {
    review.faults.is_empty()
      and not result.outcomes.is_empty()
      and every outcome in result.outcomes { outcome.comparison.is_faithful() }
  }

  // Nor does one pass without a control and a response, or with a figure that departs or couldn't
  // be measured, or with traces that part between their samples.
  claim if result.verdict.is_pass {
    could_pass(review) and every outcome in result.outcomes {
      outcome.comparison.is_close_throughout()
        and every it in outcome.measurements { it.status != :departs and it.status != :gap }
    }
  }

  // With a window, that's so of every moment that the engineer put in it, the ends included.
  claim if result.verdict.is_pass and review.window is some(window) {
    every outcome in result.outcomes {
      (flown, simulated) = (outcome.comparison.flight, outcome.comparison.simulator)
      margin = outcome.channel.tolerance + comparison.rounding
      every moment: Number {
        if window.from <= moment <= window.to {
          comparison.error_at(flown, simulated, moment) is some(error)
            and -margin <= error <= margin
            and (moment == window.to
              or flown.has_record_of(moment) and simulated.has_record_of(moment))
        }
      }
    }
  }

  // A good maneuver does pass.
  claim if could_pass(review) and every outcome in result.outcomes {
    outcome.comparison.is_faithful() and every it in outcome.measurements { it.status != :departs }
  } {
    result.verdict.is_pass
  }

  // A pass says that it had help exactly when it did.
  claim if result.verdict.is_pass {
    (result.verdict is :agrees | :traces_agree)
      == (review.zero is none
        and review.window is none
        and review.shift.grant is none
        and every channel in review.channels {
          channel.offset.grant is none and channel.role != :left_out
        })
  }

  // It says "on traces only" exactly when no lag, overshoot, period or damping was judged.
  claim if result.verdict.is_pass {
    (result.verdict is :traces_agree | :traces_allowed) == every outcome in result.outcomes {
      every it in outcome.measurements {
        if it.metric is :lag | :overshoot | :period | :damping { it.status is none }
      }
    }
  }

  // The simulator isn't blamed for missing data, and missing data doesn't excuse it.
  claim (result.verdict == :faulty) == not review.faults.is_empty()
  claim if result.verdict == :departs {
    any outcome in result.outcomes { outcome.shows_departure() }
  }

  claim if any outcome in result.outcomes { outcome.plainly_departs() } {
    result.verdict is :departs | :faulty
  }

  // Nor is it blamed, or given credit, for a small motion that a still sensor may have missed.
  claim every outcome in result.outcomes {
    if measurement.is_too_still(outcome.comparison) {
      every it in outcome.measurements { it.status != :departs and it.status != :agrees }
    }
  }

  var outcomes = List<Outcome>()
  control =
    lead_control(review, flight).map(it => as_allowed(it, review, flight, simulator).comparison)
  spec lead = lead_control(review, flight)
  shared = shared_time(review, flight, simulator)
  for index, channel in review.channels {
    invariant every outcome in outcomes { outcome.is_measured_against(control, review) }
    invariant if lead is some(leader) and review.channels[..index].has(leader) {
      any outcome in outcomes {
        outcome.channel.role == :control and outcome.comparison == control
      }
    }

    if channel.role == :left_out { continue }
    Trial { comparison: compared, run, wraps_from } = as_allowed(channel, review, flight, simulator)
    measurements = measurements_of(channel, compared, control, review)
    unjudged = outside.stretches(compared, shared)
    outcomes.push(Outcome {
      index,
      channel,
      comparison: compared,
      run,
      wraps_from,
      measurements,
      outside: unjudged,
    })
  }

  Assessment { verdict: verdict_on(outcomes, review), outcomes }
}

// The time that both files span, with the zero and the shift applied.
pub fn shared_time(review: Review, flight: Recording, simulator: Recording) -> Span? {
  claim every moment: Number {
    (result is some(both) and both.from <= moment < both.to)
      == (flight.start <= moment < flight.end
        and simulator.start <= moment - review.zero_time() - review.shift.amount() < simulator.end)
  }

  shift = review.zero_time() + review.shift.amount()
  span.between(max(flight.start, simulator.start + shift), min(flight.end, simulator.end + shift))
}

fn as_allowed(channel: Channel, review: Review, flight: Recording, simulator: Recording) -> Trial {
  Pairing(channel, review, flight, simulator).trial(review.shift.amount(), channel.offset.amount())
}

fn measurements_of(
  channel: Channel,
  response: Comparison,
  control: Comparison?,
  review: Review,
) -> List<Measurement> {
  if channel.role != :measured { return [] }
  measurement.measure(control else return measurement.unmeasured(), response, review.dynamics)
}

// The control that the maneuver is timed by. It's the first that the pilot moved, and a change
// that's within a control's tolerance counts as a move only if there's no other.
pub fn lead_control(review: Review, flight: Recording) -> Channel? {
  claim (result is not none) == has_role(review, :control)
  claim if result is some(channel) { channel.role == :control and review.channels.has(channel) }

  controls = review.channels.filter(channel => channel.role == :control)
  controls.min_by(control => {
    flown = Flown(control, review, flight)
    input = alignment.input_of(flown.trace, flown.judged)
    (input is none or not flown.moves_beyond_tolerance(), input?.onset else F64.infinity())
  })
}

// Like responses mean nothing unless the inputs are shown to be alike, so a pass needs both.
pub fn has_control_and_response(review: Review) -> Bool {
  review.channels.any(channel => channel.role == :control)
    and review.channels.any(channel => channel.role is :response | :measured)
}

fn verdict_on(outcomes: [Outcome], review: Review) -> Verdict {
  if not review.faults.is_empty() { return :faulty }
  if outcomes.any(outcome => outcome.status() == :departs) { return :departs }
  if outcomes.any(outcome => outcome.status() == :gap) { return :incomplete }
  if not has_control_and_response(review) { return :incomplete }
  leaves_out = review.channels.any(channel => channel.role == :left_out)
  pass_for(
    has_dynamics: outcomes.any(outcome => outcome.has_figure_that_agrees()),
    has_allowances: leaves_out or review.has_setting() or not review.ledger().is_empty(),
  )
}

table pass_for(has_dynamics: Bool, has_allowances: Bool) -> Verdict {
  true  | false => :agrees
  true  | true  => :allowed
  false | false => :traces_agree
  false | true  => :traces_allowed
}

// Applies a review to a pair of recordings, and reaches the verdict.
import ./alignment
import ./comparison { Comparison, Status }
import ./measurement { Measurement }
import ./recording { Recording }
import ./review { Channel, Review }

pub table Verdict | label: Str                | is_pass: Bool {
  agrees          | "Agrees"                  | true
  allowed         | "Agrees, with allowances" | true
  incomplete      | "Incomplete"              | false
  departs         | "Departs"                 | false
  faulty          | "Fault marked"            | false
}

// What was found for the channel at `index` in the review.
pub data Outcome {
  key index: Size,
  channel: Channel,
  comparison: Comparison,
  measurements: List<Measurement> = [],
}

pub fn Outcome.has_measurement_that(self, status: Status) -> Bool {
  @measurements.any(measurement => measurement.status == status)
}

pub fn Outcome.status(self) -> Status {
  claim if result == :agrees { @comparison.is_faithful() }
  claim if result == :agrees {
    every it in @measurements { it.status is none or it.status == :agrees }
  }

  of_trace = @comparison.status()
  if of_trace == :departs or @has_measurement_that(:departs) { return :departs }
  if of_trace == :gap or @has_measurement_that(:gap) { :gap } else { :agrees }
}

// There's an outcome for each channel that isn't left out.
pub data Assessment { outcomes: List<Outcome>, verdict: Verdict }

// Whether an outcome compares a channel's own traces, with nothing done to the simulator's but the
// review's one shift and that channel's offset.
spec fn Outcome.follows(self, review: Review, flight: Recording, simulator: Recording) -> Bool {
  review.channels.get(@index) == @channel
    and @comparison.tolerance == @channel.tolerance
    and @comparison.flight == flight.trace(@channel.name)
    and @comparison.simulator.is_moved_from(
      simulator.trace(@channel.source),
      review.shift.amount(),
      @channel.offset.amount(),
    )
}

pub fn assess(review: Review, flight: Recording, simulator: Recording) -> Assessment {
  claim every outcome in result.outcomes { outcome.follows(review, flight, simulator) }
  claim every i, channel in review.channels {
    channel.role == :left_out or any outcome in result.outcomes { outcome.index == i }
  }

  // No maneuver passes over a gap, a departure or a fault, or because nothing was compared.
  claim if result.verdict.is_pass {
    review.faults.is_empty()
      and not result.outcomes.is_empty()
      and every outcome in result.outcomes { outcome.comparison.is_faithful() }
  }

  // A pass that had any help says so.
  claim if result.verdict == :agrees {
    review.shift.grant is none and every channel in review.channels {
      channel.offset.grant is none and channel.role != :left_out
    }
  }

  var outcomes = List<Outcome>()
  control =
    lead_control(review, flight).map(it => compare_as_allowed(it, review, flight, simulator))
  for index, channel in review.channels {
    if channel.role == :left_out { continue }
    compared = compare_as_allowed(channel, review, flight, simulator)
    measurements = measurements_of(channel, compared, control, review)
    outcomes.push(Outcome { index, channel, comparison: compared, measurements })
  }

  Assessment { verdict: verdict_on(outcomes, review), outcomes }
}

fn compare_as_allowed(
  channel: Channel,
  review: Review,
  flight: Recording,
  simulator: Recording,
) -> Comparison {
  moved = simulator.trace(channel.source).moved(review.shift.amount(), channel.offset.amount())
  comparison.compare(flight.trace(channel.name), moved, channel.tolerance)
}

fn measurements_of(
  channel: Channel,
  response: Comparison,
  control: Comparison?,
  review: Review,
) -> List<Measurement> {
  if channel.role != :measured { return [] }
  measurement.measure(control else return measurement.unmeasured(), response, review.dynamics)
}

// The control that the maneuver is timed by. It's the first that the pilot moved.
pub fn lead_control(review: Review, flight: Recording) -> Channel? {
  controls = review.channels.filter(channel => channel.role == :control)
  controls.min_by(it => alignment.input_of(flight.trace(it.name))?.onset else F64.infinity())
}

// Like responses mean nothing unless the inputs are shown to be alike, so a pass needs both.
pub fn has_control_and_response(review: Review) -> Bool {
  review.channels.any(channel => channel.role == :control)
    and review.channels.any(channel => channel.role is :response | :measured)
}

fn verdict_on(outcomes: [Outcome], review: Review) -> Verdict {
  if not review.faults.is_empty() { return :faulty }
  if outcomes.any(outcome => outcome.status() == :departs) { return :departs }
  if outcomes.any(outcome => outcome.status() == :gap) { return :incomplete }
  if not has_control_and_response(review) { return :incomplete }
  leaves_out = review.channels.any(channel => channel.role == :left_out)
  if leaves_out or not review.ledger().is_empty() { :allowed } else { :agrees }
}

// Puts an assessment and its diagnosis into words, each finding with what could be done about it.
import ./rules/assessment { Assessment, Outcome }
import ./rules/diagnosis { Cause, Diagnosis, Explanation }
import ./rules/number { Number }
import ./rules/review { Review, Subject, least_zero }
import ./rules/span { Span }
import ./wording

pub table Topic | label: Str {
  clock         | "Clocks"
  delay         | "Delay"
  start         | "Starting condition"
  model         | "Aircraft model"
  input         | "Control input"
  unknown       | "Cause unknown"
  gap           | "Missing data"
  agreement     | "Agreement"
}

pub type Remedy =
  | allow(subject: Subject, amount: Number)
  | set_zero
  | set_window(Span)
  | mark_fault(channel: Size)
  | set_up

pub data Finding { topic: Topic, title: Text, detail: Text, remedy: Remedy? = none }

pub fn advise(assessed: Assessment, diagnosed: Diagnosis, review: Review) -> List<Finding> {
  if assessed.verdict.is_pass { return [on_agreement(assessed, review)] }
  var findings = [
    on_clocks(diagnosed, review),
    on_setup(review),
    on_delay(assessed, diagnosed, review),
  ].filter_map(it => it)
  for outcome in assessed.outcomes {
    explanation = diagnosed.explanation_for(outcome.index) else continue
    if explanation.offset is some(offset) { findings.push(on_start(outcome, offset)) }
    if explanation.cause == :model { findings.push(on_model(outcome, explanation, review)) }
  }

  rest = [
    on_input(diagnosed, review),
    on_unknown_input(diagnosed, review),
    on_unknown(diagnosed, review),
    on_lost_flight(assessed),
    on_short_run(assessed, diagnosed, review),
  ]
  findings + rest.filter_map(it => it) + assessed.outcomes.filter_map(it => on_gaps(it))
}

fn on_agreement(assessed: Assessment, review: Review) -> Finding {
  within = "the simulator stays within {wording.tolerances_met(assessed.outcomes)}"
  Finding {
    topic: :agreement,
    title: "{assessed.outcomes.size} of {review.channels.size} channels compared, and all agree",
    detail: if review.window is none {
      "Both recordings cover the whole flight, and {within}."
    } else {
      "Both recordings cover the window, and {within}. {wording.outside(assessed.outcomes)}"
    },
  }
}

fn on_clocks(diagnosed: Diagnosis, review: Review) -> Finding? {
  if not diagnosed.do_clocks_differ { return none }
  (files, verb) = if review.zero is none {
    ("They", "Set")
  } else {
    ("Even with the zero, they", "Check")
  }

  Finding {
    topic: :clock,
    title: "The two files' clocks differ",
    detail: "{files} share no time, so nothing can be compared. {verb} the run's zero, which is the flight's time at which the simulator's clock reads 0.",
    remedy: :set_zero,
  }
}

fn on_setup(review: Review) -> Finding? {
  if assessment.has_control_and_response(review) { return none }
  Finding {
    topic: :input,
    title: "Choose a control input and a response",
    detail: "A maneuver can't pass until it compares at least one of each.",
    remedy: :set_up,
  }
}

fn what_is_judged(review: Review) -> Str {
  if review.window is none { "the flight" } else { "the window" }
}

fn channels_with(causes: [Cause], diagnosed: Diagnosis, review: Review) -> Text? {
  found = diagnosed.explanations.filter(it => causes.has(it.cause))
  if found.is_empty() { return none }
  wording.listed(found.map(it => review.channels[it.index].name))
}

fn on_delay(assessed: Assessment, diagnosed: Diagnosis, review: Review) -> Finding? {
  names = channels_with([:delay, :delay_and_start], diagnosed, review)
  if names is none and not is_run_misplaced(assessed, diagnosed, review) { return none }
  need = names else "the run to cover {what_is_judged(review)}"
  shift = try diagnosed.shift
  behind = review.shift.amount() - shift
  subject = if review.shift.grant is none { "The simulator" } else { "As shifted, the simulator" }
  effect = "A shift of {number.signed(shift, "s")} lines the controls up, and is needed for {need}."

  // The files can't tell a long delay from clocks that differ.
  could_be_zero = not review.shift.permits(shift) and shift.abs() >= least_zero
  hint = if could_be_zero { " If the clocks differ, the run's zero is what to set." } else { "" }
  Finding {
    topic: :delay,
    title: "{subject} is {number.plain(behind.abs())} s {if behind > 0 { "late" } else { "early" }}",
    detail: effect + warning(review.shift.limit, shift, "s") + hint,
    remedy: if review.shift.permits(shift) { Remedy.allow(:shift, shift) } else { Remedy.set_up },
  }
}

fn on_start(outcome: Outcome, offset: Number) -> Finding {
  channel = outcome.channel
  above = channel.offset.amount() - offset
  distance = number.with_unit(number.plain(above.abs()), channel.unit)
  effect = "It's already off before the control moves. An offset of {number.signed(offset, channel.unit)} brings it into tolerance, once the controls line up."
  subject = if channel.offset.grant is none { channel.name } else { "As offset, {channel.name}" }
  is_permitted = channel.offset.permits(offset)
  Finding {
    topic: :start,
    title: "{subject} starts {distance} {if above > 0 { "high" } else { "low" }}",
    detail: effect + warning(channel.offset.limit, offset, channel.unit),
    remedy: if is_permitted { Remedy.allow(:offset(outcome.index), offset) } else { Remedy.set_up },
  }
}

fn warning(limit: Number, amount: Number, unit: Str) -> Text {
  if amount.abs() <= limit { return "" }
  " That's beyond the limit of {number.either_way(limit, unit)}, so it can't be accepted."
}

fn on_model(outcome: Outcome, explanation: Explanation, review: Review) -> Finding {
  differences = explanation.differences.map(it => {
    (simulator, flight) =
      (wording.figure(it.simulator, it.metric), wording.figure(it.flight, it.metric))
    "{it.metric.label} is {simulator}, against {flight} in flight."
  })

  is_marked = review.faults.any(fault => fault.channel == outcome.channel.name)
  Finding {
    topic: :model,
    title: "{outcome.channel.name} responds differently",
    detail: if differences.is_empty() {
      "It still departs with the controls lined up and the starting difference taken out."
    } else if explanation.differences.all(it => outcome.measurements.has(it)) {
      differences.join(" ")
    } else {
      "{differences.join(" ")} That's with the controls lined up."
    },
    remedy: if is_marked { none } else { Remedy.mark_fault(outcome.index) },
  }
}

fn on_input(diagnosed: Diagnosis, review: Review) -> Finding? {
  names = try channels_with([:input], diagnosed, review)
  Finding {
    topic: :input,
    title: "No shift was found that matches the controls",
    detail: "So the departure in {names} isn't put down to the model. The run may have had other inputs, its zero may be wrong or missing, or a file's rows may be too far apart for a quick move.",
  }
}

fn on_unknown_input(diagnosed: Diagnosis, review: Review) -> Finding? {
  names = try channels_with([:unknown_input], diagnosed, review)
  Finding {
    topic: :unknown,
    title: "There's a departure in {names}",
    detail: "Part of a control's record is missing, so the simulator may not have been flown the same way, and the model can't be blamed.",
  }
}

fn on_unknown(diagnosed: Diagnosis, review: Review) -> Finding? {
  names = try channels_with([:undecided], diagnosed, review)
  Finding {
    topic: :unknown,
    title: "There's a departure in {names}",
    detail: "To tell why, both recordings have to show a steady start and then a control moving.",
    remedy: :set_up,
  }
}

fn on_lost_flight(assessed: Assessment) -> Finding? {
  if not assessed.outcomes.any(outcome => outcome.comparison.flight.samples.is_empty()) {
    return none
  }

  Finding {
    topic: :gap,
    title: "The saved flight recording can't be read",
    detail: "Nothing can be compared with it. Load the maneuver again from its files.",
  }
}

// How much of what's judged the simulator's run would miss, if it were moved by so much more. All
// its columns share their rows, so any one of them shows how long it ran.
fn time_missed(assessed: Assessment, moved_by: Number) -> Number {
  paired = assessed.outcomes.first_where(it => it.channel.source is not none) else return 0
  (judged, run) = (paired.comparison.judged, paired.comparison.simulator)
  covered = min(judged.to, run.end() + moved_by) - max(judged.from, run.start() + moved_by)
  judged.to - judged.from - max(0, covered)
}

// Whether lining the controls up would make up most of what the run misses.
fn is_run_misplaced(assessed: Assessment, diagnosed: Diagnosis, review: Review) -> Bool {
  shift = diagnosed.shift else return false
  time_missed(assessed, shift - review.shift.amount()) * 2 < time_missed(assessed, 0)
}

fn on_short_run(assessed: Assessment, diagnosed: Diagnosis, review: Review) -> Finding? {
  uncovered = time_missed(assessed, 0)
  if uncovered == 0 or diagnosed.do_clocks_differ { return none }
  offer = window_on_offer(diagnosed)
  is_misplaced = is_run_misplaced(assessed, diagnosed, review)
  if is_misplaced and offer is none { return none }
  advice = if is_misplaced {
    "Lining the controls up would make up most of it."
  } else {
    "Record a little extra at each end, to leave room for a shift."
  }

  alternative = offer.map(it => {
    " Or judge just the part of the flight that it covers, with a window of {number.clock_span(it.from, it.to)}."
  })

  Finding {
    topic: :gap,
    title: "The simulator's run misses {wording.duration(uncovered)} of {what_is_judged(review)}",
    detail: "It starts late or stops early, and that time can't count as agreement. {advice}{alternative else ""}",
    remedy: offer.map(it => Remedy.set_window(it)),
  }
}

fn window_on_offer(diagnosed: Diagnosis) -> Span? {
  shared = try diagnosed.shared
  if shared.to - shared.from >= review.shortest_window { shared } else { none }
}

fn on_gaps(outcome: Outcome) -> Finding? {
  (name, compared) = (outcome.channel.name, outcome.comparison)
  if outcome.channel.source is none {
    detail = "No simulator column has that name and unit. Pair it with one, or leave it out."
    return Finding {
      topic: :gap,
      title: "{name} has nothing to compare with",
      detail,
      remedy: :set_up,
    }
  }

  (from, to) = compared.overlap()
  gap = try compared.pieces.first_where(it => it.errors is none and from < it.to and it.from < to)
  whose = if compared.flight.value_at(gap.from) is none { "flight" } else { "simulator" }
  Finding {
    topic: :gap,
    title: "{name} has a gap",
    detail: "The {whose} recording drops out at {number.plain(gap.from)} s. A gap never counts as agreement, and no allowance covers one.",
  }
}

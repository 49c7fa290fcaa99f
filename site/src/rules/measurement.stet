// Sets the airplane's dynamics beside the simulator's, and holds them to their tolerances.
import ./allowance { Margin }
import ./comparison { Comparison, Status }
import ./dynamics { Curves, Dynamics }
import ./judged_time { JudgedTime }
import ./number { Number }
import ./review { DynamicTolerances }
import ./signal
import ./trace { Trace }

pub table Metric | label: Str      | unit: Str | places: Int {
  lag            | "Lag"           | "s"       | 2
  overshoot      | "Overshoot"     | "%"       | 1
  period         | "Period"        | "s"       | 2
  damping        | "Damping ratio" | ""        | 3
  time_to_half   | "Time to half"  | "s"       | 1
}

// There may be too little motion to measure, or noise may leave what was measured in doubt, or the
// flight's sensor may not have shown it at all.
pub type WhyNotJudged = too_small | in_doubt | still_flight

// The figures are rounded before they're judged, so anyone can check a result from what's shown.
// The tolerance is in the metric's own unit. There's no status where there's nothing to judge.
pub data Measurement {
  metric: Metric,
  flight: Number? = none,
  simulator: Number? = none,
  tolerance: Number? = none,
  status: Status?,
  why_not_judged: WhyNotJudged? = none,
}

pub fn Measurement.difference(self) -> Number? { (try @simulator) - (try @flight) }

// Whether these are the measurements of `response`, each held to its own tolerance. Only the
// figures, which `dynamics.measure` and `figure` estimate, are taken on trust.
pub spec fn are_true_to(
  measurements: [Measurement],
  control: Comparison,
  response: Comparison,
  tolerances: DynamicTolerances,
) -> Bool {
  opaque

  (from, to) = response.overlap()
  if not (from < to and control.is_on_record(from, to) and response.is_on_record(from, to)) {
    return are_unmeasured(measurements)
  }

  if is_too_still(response) {
    return has_each_metric(measurements)
      and every it in measurements { it.status is none and it.why_not_judged == :still_flight }
  }

  shared = JudgedTime { ..response.judged, from, to }
  found = dynamics.measure(
    curves(control.flight, response.flight, shared),
    curves(control.simulator, response.simulator, shared),
    F64(response.tolerance),
  )

  has_each_metric(measurements) and every it in measurements {
    it.is_fair_to(figure(found.flight, it.metric), figure(found.simulator, it.metric), tolerances)
  }
}

// Whether the flight has the same reading throughout what's judged, and no two of the simulator's
// readings in that time differ by more than the tolerance.
pub spec fn is_too_still(response: Comparison) -> Bool {
  opaque

  response.judged.stays_within(response.flight, 0)
    and response.judged.stays_within(response.simulator, response.tolerance)
}

pub spec fn are_unmeasured(measurements: [Measurement]) -> Bool {
  has_each_metric(measurements) and every it in measurements {
    it.status == :gap and it.flight is none and it.simulator is none
  }
}

spec fn has_each_metric(measurements: [Measurement]) -> Bool {
  measurements.size == Metric.all.size
    and every i, it in measurements { it.metric == Metric.all[i] }
}

spec fn Measurement.is_fair_to(
  self,
  flight: Figure?,
  simulator: Figure?,
  tolerances: DynamicTolerances,
) -> Bool {
  opaque

  if @metric == :time_to_half { return @status is none }
  if flight is none and simulator is none {
    return @status is none and @why_not_judged == :too_small
  }

  if @status is not none and (@flight != flight?.value or @simulator != simulator?.value) {
    return false
  }

  // A figure that only one recording has is a departure, whatever the tolerance.
  (some(actual), some(model)) = (flight, simulator) else return @status == :departs
  margin = margin_for(@metric, tolerances, actual.value)
  is_within = -margin <= model.value - actual.value <= margin
  @tolerance == margin
    and if not could_agree(actual, model, margin) {
      @status == :departs
    } else if is_within and actual.is_sharp(margin) and model.is_sharp(margin) {
      @status == :agrees
    } else {
      @status is none and @why_not_judged == :in_doubt
    }
}

spec fn margin_for(metric: Metric, tolerances: DynamicTolerances, flight: Number) -> Number {
  match metric {
    :lag => tolerances.lag
    :overshoot => tolerances.overshoot
    :damping => tolerances.damping
    else => min(Number.units(flight.units.abs() * tolerances.period.units / 100_000_000), widest)
  }
}

spec fn Figure.is_sharp(self, margin: Number) -> Bool {
  @value - margin <= @least and @most <= @value + margin
}

// A peak could be hiding in a gap, so nothing is measured across one.
pub fn measure(
  control: Comparison,
  response: Comparison,
  tolerances: DynamicTolerances,
) -> List<Measurement> {
  claim are_true_to(result, control, response, tolerances)
  claim if control.is_faithful() and response.is_faithful() {
    every it in result { it.status != :gap }
  }

  // A flight that moves is never said to be still.
  claim every it in result { it.why_not_judged != :still_flight or is_too_still(response) }

  (from, to) = response.overlap()

  // A simulator that's on record at the start of what's judged overlaps it.
  prove if response.is_faithful() {
    response.flight.has_record_of(response.judged.from)
      and response.simulator.has_record_of(response.judged.from)
  }

  if from >= to or control.has_gap_between(from, to) or response.has_gap_between(from, to) {
    return unmeasured()
  }

  if may_have_missed_motion(response) {
    return Metric.all.map(metric => Measurement {
      metric,
      tolerance: tolerance_for(metric, tolerances, none),
      status: none,
      why_not_judged: :still_flight,
    })
  }

  shared = JudgedTime { ..response.judged, from, to }
  found = dynamics.measure(
    curves(control.flight, response.flight, shared),
    curves(control.simulator, response.simulator, shared),
    F64(response.tolerance),
  )

  var measurements =
    Metric.all.map(metric => measure_one(metric, found.flight, found.simulator, tolerances))

  // A time to half that came from a doubtful figure would be as much of a guess.
  if measurements.any(it => it.metric is :period | :damping and it.why_not_judged == :in_doubt) {
    measurements[Int(Metric.time_to_half)] = Measurement {
      metric: :time_to_half,
      status: none,
      why_not_judged: :in_doubt,
    }
  }

  measurements
}

// A sensor that never changes gives no sign of how coarse it is, so the tolerance stands for that.
fn may_have_missed_motion(response: Comparison) -> Bool {
  claim result == is_too_still(response)

  response.judged.travel(response.flight) == 0
    and response.judged.travel(response.simulator) <= response.tolerance
}

fn measure_one(
  metric: Metric,
  flown: Dynamics,
  simulated: Dynamics,
  tolerances: DynamicTolerances,
) -> Measurement {
  claim result.metric == metric and result.status != :gap
  claim result.is_fair_to(figure(flown, metric), figure(simulated, metric), tolerances)

  (flight, simulator) = (figure(flown, metric), figure(simulated, metric))
  compare(metric, flight, simulator, tolerance_for(metric, tolerances, flight?.value))
}

fn curves(control: Trace, response: Trace, judged: JudgedTime) -> Curves {
  Curves { control: signal.curve_in(control, judged), response: signal.curve_in(response, judged) }
}

pub fn unmeasured() -> List<Measurement> {
  claim are_unmeasured(result)

  Metric.all.map(metric => Measurement { metric, status: :gap })
}

// What was measured, and the least and the most that it could be without its noise.
data Figure { value: Number, least: Number, most: Number } where least <= value <= most

fn figure(found: Dynamics, metric: Metric) -> Figure? {
  value = try match metric {
    :lag => found.lag?.value
    :overshoot => found.overshoot?.value
    :period => found.oscillation?.period
    :damping => found.oscillation?.damping_ratio()
    :time_to_half => found.oscillation?.time_to_half()
  }

  (least, most) = match metric {
    :lag => try found.lag?.range()
    :overshoot => try found.overshoot?.range()
    :period => try found.oscillation?.period_range()
    :damping => try found.oscillation?.damping_range()
    :time_to_half => (value, value)
  }

  Figure {
    value: try shown(value, metric),
    least: try shown(least, metric),
    most: try shown(most, metric),
  }
}

fn shown(value: F64, metric: Metric) -> Number? {
  Number.from_float(value.round_to(metric.places), :half_even)
}

// It's none if noise could have moved the figure by more than the tolerance.
fn Figure.settled(self, tolerance: Number) -> Number? {
  if max(@most - @value, @value - @least) <= tolerance { @value } else { none }
}

// Whether the two would be within the tolerance for some values that they could really have.
spec fn could_agree(flight: Figure, simulator: Figure, tolerance: Number) -> Bool {
  any actual: Number {
    flight.least <= actual <= flight.most
      and simulator.least - tolerance <= actual <= simulator.most + tolerance
  }
}

fn compare(metric: Metric, flight: Figure?, simulator: Figure?, tolerance: Number?) -> Measurement {
  // Noise is never a reason to depart, and it excuses no difference that it couldn't have made.
  claim if metric != :time_to_half
      and (flight, simulator, tolerance) is (some(a), some(b), some(margin))
      and margin >= 0 {
    (result.status == :departs) == not could_agree(a, b, margin)
  }

  claim if metric != :time_to_half and (flight is none) != (simulator is none) {
    result.status == :departs
  }

  claim if result.why_not_judged is not none { result.status is none }
  claim if result.status == :agrees {
    (flight, simulator, tolerance) is (some(a), some(b), some(margin))
      and -margin <= b.value - a.value <= margin
  }

  var found = Measurement {
    metric,
    flight: flight?.value,
    simulator: simulator?.value,
    tolerance,
    status: none,
  }

  if metric == :time_to_half { return found }
  if (flight, simulator, tolerance) is (some(actual), some(model), some(margin)) {
    is_plainly_out = max(model.least - actual.most, actual.least - model.most) > margin
    (flown, simulated) = (actual.settled(margin), model.settled(margin))
    if not is_plainly_out and judge(flown, simulated, margin) != :agrees {
      return Measurement { ..found, flight: flown, simulator: simulated, why_not_judged: :in_doubt }
    }
  }

  found.status = judge(found.flight, found.simulator, tolerance)
  if found.status is none { found.why_not_judged = :too_small }
  found
}

const widest = Number.units(Int.max_value())

// The time to half follows from the period and the damping, so it has no tolerance of its own.
fn tolerance_for(metric: Metric, tolerances: DynamicTolerances, flight: Number?) -> Margin? {
  claim if metric != :time_to_half and flight is some(value) {
    result == margin_for(metric, tolerances, value)
  }

  match metric {
    :lag => tolerances.lag
    :overshoot => tolerances.overshoot
    :period =>
      (try flight).abs().mul_div(tolerances.period.units, Number(100).units, :down) else widest
    :damping => tolerances.damping
    :time_to_half => none
  }
}

// If only one of the two plainly oscillates, or answers the control at all, that's a departure.
fn judge(flight: Number?, simulator: Number?, tolerance: Number?) -> Status? {
  if flight is none and simulator is none { return none }
  (some(actual), some(model), some(margin)) = (flight, simulator, tolerance) else return :departs
  if (model - actual).abs() <= margin { :agrees } else { :departs }
}

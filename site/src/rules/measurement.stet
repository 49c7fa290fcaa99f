// Sets the airplane's dynamics beside the simulator's, and holds them to their tolerances.
import ./comparison { Comparison, Status }
import ./dynamics { Curves, Dynamics }
import ./number { Number }
import ./review { DynamicTolerances }
import ./signal

pub table Metric | label: Str      | unit: Str | places: Int {
  lag            | "Lag"           | "s"       | 2
  overshoot      | "Overshoot"     | "%"       | 1
  period         | "Period"        | "s"       | 2
  damping        | "Damping ratio" | ""        | 3
  time_to_half   | "Time to half"  | "s"       | 1
}

// How swings are too faint to judge by. There may not be two that are large enough to measure, or
// noise may leave what was measured in doubt.
pub type Faintness = too_small | in_doubt

// The figures are rounded before they're judged, so anyone can check a result from what's shown.
// The tolerance is in the metric's own unit. There's no status where there's nothing to judge.
pub data Measurement {
  metric: Metric,
  flight: Number? = none,
  simulator: Number? = none,
  tolerance: Number? = none,
  status: Status?,
  faintness: Faintness? = none,
}

pub fn Measurement.difference(self) -> Number? { (try @simulator) - (try @flight) }

// A peak could be hiding in a gap, so nothing is measured across one.
pub fn measure(
  control: Comparison,
  response: Comparison,
  tolerances: DynamicTolerances,
) -> List<Measurement> {
  (from, to) = response.overlap()
  if from >= to or control.has_gap_between(from, to) or response.has_gap_between(from, to) {
    return unmeasured()
  }

  (flown, simulated) = dynamics.measure(
    Curves {
      control: signal.points(control.flight, from, to),
      response: signal.points(response.flight, from, to),
    },
    Curves {
      control: signal.points(control.simulator, from, to),
      response: signal.points(response.simulator, from, to),
    },
  )

  var measurements = Metric.all.map(metric => {
    (flight, simulator) = (figure(flown, metric), figure(simulated, metric))
    compare(metric, flight, simulator, tolerance_for(metric, tolerances, flight?.value))
  })

  // A time to half that came from a doubtful figure would be as much of a guess.
  if measurements.any(it => it.faintness == :in_doubt) {
    measurements[Int(Metric.time_to_half)] = Measurement {
      metric: :time_to_half,
      status: none,
      faintness: :in_doubt,
    }
  }

  measurements
}

pub fn unmeasured() -> List<Measurement> {
  Metric.all.map(metric => Measurement { metric, status: :gap })
}

// What was measured, and the least and the most that it could be without its noise.
data Figure { value: Number, least: Number, most: Number } where least <= value <= most

fn figure(found: Dynamics, metric: Metric) -> Figure? {
  value = try match metric {
    :lag => found.lag
    :overshoot => found.overshoot
    :period => found.oscillation?.period
    :damping => found.oscillation?.damping_ratio()
    :time_to_half => found.oscillation?.time_to_half()
  }

  (least, most) = match metric {
    :period => try found.oscillation?.period_range()
    :damping => try found.oscillation?.damping_range()
    :lag | :overshoot | :time_to_half => (value, value)
  }

  Figure {
    value: try shown(value, metric),
    least: try shown(least, metric),
    most: try shown(most, metric),
  }
}

fn shown(value: F64, metric: Metric) -> Number? {
  Number.from_float(value.round_to(metric.places), :half_even)
}

// It's none if noise could have moved the figure by more than the tolerance.
fn Figure.settled(self, tolerance: Number) -> Number? {
  if max(@most - @value, @value - @least) <= tolerance { @value } else { none }
}

// Whether the two would be within the tolerance for some values that they could really have.
spec fn could_agree(flight: Figure, simulator: Figure, tolerance: Number) -> Bool {
  any actual: Number {
    flight.least <= actual <= flight.most
      and simulator.least - tolerance <= actual <= simulator.most + tolerance
  }
}

fn compare(metric: Metric, flight: Figure?, simulator: Figure?, tolerance: Number?) -> Measurement {
  // Noise is never a reason to depart, and it excuses no difference that it couldn't have made.
  claim if metric != :time_to_half
      and (flight, simulator, tolerance) is (some(a), some(b), some(margin))
      and margin >= 0 {
    (result.status == :departs) == not could_agree(a, b, margin)
  }

  claim if result.faintness is not none { result.status is none }
  claim if result.status == :agrees {
    (flight, simulator, tolerance) is (some(a), some(b), some(margin))
      and -margin <= b.value - a.value <= margin
  }

  var found = Measurement {
    metric,
    flight: flight?.value,
    simulator: simulator?.value,
    tolerance,
    status: none,
  }

  if metric == :time_to_half { return found }
  if (flight, simulator, tolerance) is (some(actual), some(model), some(margin)) {
    is_plainly_out = max(model.least - actual.most, actual.least - model.most) > margin
    (flown, simulated) = (actual.settled(margin), model.settled(margin))
    if not is_plainly_out and judge(flown, simulated, margin) != :agrees {
      return Measurement { ..found, flight: flown, simulator: simulated, faintness: :in_doubt }
    }
  }

  found.status = judge(found.flight, found.simulator, tolerance)
  if found.status is none and metric is :period | :damping { found.faintness = :too_small }
  found
}

// The time to half follows from the period and the damping, so it has no tolerance of its own.
fn tolerance_for(metric: Metric, tolerances: DynamicTolerances, flight: Number?) -> Number? {
  match metric {
    :lag => tolerances.lag
    :overshoot => tolerances.overshoot
    :period => (try flight).mul_div(tolerances.period.units, Number(100).units, :down)
    :damping => tolerances.damping
    :time_to_half => none
  }
}

// If only one of the two plainly oscillates, or answers the control at all, that's a departure.
fn judge(flight: Number?, simulator: Number?, tolerance: Number?) -> Status? {
  if flight is none and simulator is none { return none }
  (some(actual), some(model), some(margin)) = (flight, simulator, tolerance) else return :departs
  if (model - actual).abs() <= margin { :agrees } else { :departs }
}

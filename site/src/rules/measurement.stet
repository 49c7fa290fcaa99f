// Sets the airplane's dynamics beside the simulator's, and holds them to their tolerances.
import ./comparison { Comparison, Status }
import ./dynamics { Curves, Dynamics }
import ./number { Number }
import ./review { DynamicTolerances }
import ./signal

pub table Metric | label: Str      | unit: Str | places: Int {
  lag            | "Lag"           | "s"       | 2
  overshoot      | "Overshoot"     | "%"       | 1
  period         | "Period"        | "s"       | 2
  damping        | "Damping ratio" | ""        | 3
  time_to_half   | "Time to half"  | "s"       | 1
}

// The figures are rounded before they're judged, so anyone can check a result from what's shown.
// The tolerance is in the metric's own unit. There's no status where there's nothing to judge.
pub data Measurement {
  metric: Metric,
  flight: Number? = none,
  simulator: Number? = none,
  tolerance: Number? = none,
  status: Status?,
}

pub fn Measurement.difference(self) -> Number? { (try @simulator) - (try @flight) }

// A peak could be hiding in a gap, so nothing is measured across one.
pub fn measure(
  control: Comparison,
  response: Comparison,
  tolerances: DynamicTolerances,
) -> List<Measurement> {
  (from, to) = response.overlap()
  if from >= to or control.has_gap_between(from, to) or response.has_gap_between(from, to) {
    return unmeasured()
  }

  (flown, simulated) = dynamics.measure(
    Curves {
      control: signal.points(control.flight, from, to),
      response: signal.points(response.flight, from, to),
    },
    Curves {
      control: signal.points(control.simulator, from, to),
      response: signal.points(response.simulator, from, to),
    },
  )

  Metric.all.map(metric => {
    (flight, simulator) = (figure(flown, metric), figure(simulated, metric))
    tolerance = tolerance_for(metric, tolerances, flight)
    status = if metric == :time_to_half { none } else { judge(flight, simulator, tolerance) }
    Measurement { metric, flight, simulator, tolerance, status }
  })
}

pub fn unmeasured() -> List<Measurement> {
  Metric.all.map(metric => Measurement { metric, status: :gap })
}

fn figure(found: Dynamics, metric: Metric) -> Number? {
  value = try match metric {
    :lag => found.lag
    :overshoot => found.overshoot
    :period => found.oscillation?.period
    :damping => found.oscillation?.damping_ratio()
    :time_to_half => found.oscillation?.time_to_half()
  }

  Number.from_float(value.round_to(metric.places), :half_even)
}

// The time to half follows from the period and the damping, so it has no tolerance of its own.
fn tolerance_for(metric: Metric, tolerances: DynamicTolerances, flight: Number?) -> Number? {
  match metric {
    :lag => tolerances.lag
    :overshoot => tolerances.overshoot
    :period => (try flight).mul_div(tolerances.period.units, Number(100).units, :down)
    :damping => tolerances.damping
    :time_to_half => none
  }
}

// If only one of the two oscillates, or answers the control at all, that's a departure.
fn judge(flight: Number?, simulator: Number?, tolerance: Number?) -> Status? {
  if flight is none and simulator is none { return none }
  (some(actual), some(model), some(margin)) = (flight, simulator, tolerance) else return :departs
  if (model - actual).abs() <= margin { :agrees } else { :departs }
}

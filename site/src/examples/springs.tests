// A damped spring whose motion is known exactly, written as the files of a flight and of its run.
import random
import ../rules/measurement { Measurement, Metric }
import ./cases { Case, case_from }

pub type Stroke = step | doublet

// `period` is the natural one. `noise` is the standard deviation of the noise on the flight's
// Pitch. `pull` and `gain` are how far the Elevator and the Pitch move, `rounding` is the least
// change that the flight's sensor shows, and `delay` is how late the recorder's clock is.
pub data Spring {
  damping: F64,
  period: F64 = 3.0,
  sluggishness: F64 = 0.0,  // It starts to follow the control after so many seconds.
  stroke: Stroke = :step,
  pull: F64 = 3.0,
  gain: F64 = 10.0,
  noise: F64 = 0.0,
  rounding: F64 = 0.0,
  seed: Int = 0,
  delay: F64 = 0.0,
  seconds: Int = 15,
  rows_a_second: Int = 20,
}

pub fn Spring.flight_csv(self) -> Text { @csv(0) }

// The simulator has no noise, and runs for a second longer at each end.
pub fn Spring.simulator_csv(self) -> Text {
  Spring { ..self, noise: 0.0, rounding: 0.0, rows_a_second: 25 }.csv(1)
}

pub fn case_between(flight: Spring, simulator: Spring) -> Case {
  case_from(flight.flight_csv(), simulator.simulator_csv())
}

pub fn pitch_figure(case: Case, metric: Metric) -> Measurement {
  case.assess().outcomes[1].measurements[Int(metric)]
}

fn Spring.csv(self, extra_seconds: Int) -> Text {
  var text = "Time (s),Elevator (deg),Pitch (deg)\n", dice = random.new(@seed)
  for row in 0..=(@seconds + 2 * extra_seconds) * @rows_a_second {
    time = F64(row) / F64(@rows_a_second) - F64(extra_seconds)
    var control = 0.0, position = 0.0
    for (start, amount) in @moves() {
      control += amount * ((time - start) / 0.2).clamp(0.0, 1.0)
      since = time - start - @sluggishness
      position += amount * (@after_ramp(since) - @after_ramp(since - 0.2)) / 0.2
    }

    elevator = @pull * control - 1.0
    var pitch = 2.0 + @gain * position + @noise * dice.normal()
    if @rounding > 0.0 { pitch = (pitch / @rounding).round() * @rounding }
    text.add("{(time + @delay).to_fixed(3)},{elevator.to_fixed(3)},{pitch.to_fixed(3)}\n")
  }

  text
}

// When the control moves, and by how much.
fn Spring.moves(self) -> List<(F64, F64)> {
  if @stroke == :step { [(2.0, 1.0)] } else { [(2.0, 1.0), (3.0, -2.0), (4.0, 1.0)] }
}

// The textbook's answer to a control that rises by 1 each second, from time 0.
fn Spring.after_ramp(self, time: F64) -> F64 {
  if time <= 0.0 { return 0.0 }
  natural = (360.0).to_radians() / @period
  damped = natural * (1.0 - @damping * @damping).sqrt()
  (lag, lead) = (2.0 * @damping / natural, (2.0 * @damping * @damping - 1.0) / damped)
  swing = lag * (damped * time).cos() + lead * (damped * time).sin()
  time - lag + (-@damping * natural * time).exp() * swing
}

// With these tolerances, only the period or the damping can depart.
pub fn wide_case(flight: Spring, simulator: Spring) -> Case {
  var case = case_between(flight, simulator)
  case.review.channels[1].tolerance = 20
  (case.review.dynamics.lag, case.review.dynamics.overshoot) = (1, 100)
  case
}

// A damped spring whose motion is known exactly, written as the files of a flight and of its run.
import random
import ./cases { Case, case_from }

pub type Stroke = step | doublet

pub data Spring {
  damping: F64,
  period: F64 = 3.0,        // It's the natural one.
  sluggishness: F64 = 0.0,  // It starts to follow the control after so many seconds.
  stroke: Stroke = :step,
  recovery: F64? = none,  // When the pilot pushes the other way, to end the maneuver.
  pull: F64 = 3.0,        // How far the Elevator moves.
  gain: F64 = 10.0,       // How far the Pitch moves.

  // Only the flight has these. A noise is given by its standard deviation.
  noise: F64 = 0.0,
  rounding: F64 = 0.0,  // The least change that the Pitch shows.
  control_noise: F64 = 0.0,
  blip: F64? = none,  // When one reading of the Elevator is 0.35 deg high.
  seed: Int = 0,

  delay: F64 = 0.0,  // How late the recorder's clock is.
  seconds: Int = 15,
  rows_a_second: Int = 20,
}

pub fn Spring.flight_csv(self) -> Text { @csv(0) }

// The simulator has no noise, and runs for a second longer at each end.
pub fn Spring.simulator_csv(self) -> Text {
  Spring {
    ..self,
    noise: 0.0,
    rounding: 0.0,
    control_noise: 0.0,
    blip: none,
    rows_a_second: 25,
  }.csv(1)
}

pub fn case_between(flight: Spring, simulator: Spring) -> Case {
  case_from(flight.flight_csv(), simulator.simulator_csv())
}

fn Spring.csv(self, extra_seconds: Int) -> Text {
  var text = "Time (s),Elevator (deg),Pitch (deg)\n", dice = random.new(@seed)
  var control_dice = random.new(@seed + 1)
  for row in 0..=(@seconds + 2 * extra_seconds) * @rows_a_second {
    time = F64(row) / F64(@rows_a_second) - F64(extra_seconds)
    var control = 0.0, position = 0.0
    for (start, amount) in @moves() {
      control += amount * ((time - start) / 0.2).clamp(0.0, 1.0)
      since = time - start - @sluggishness
      position += amount * (@after_ramp(since) - @after_ramp(since - 0.2)) / 0.2
    }

    var elevator = @pull * control - 1.0 + @control_noise * control_dice.normal()
    if @blip is some(at) and 0.0 <= time - at < 1.0 / F64(@rows_a_second) { elevator += 0.35 }
    var pitch = 2.0 + @gain * position + @noise * dice.normal()
    if @rounding > 0.0 { pitch = (pitch / @rounding).round() * @rounding }
    text.add("{(time + @delay).to_fixed(3)},{elevator.to_fixed(3)},{pitch.to_fixed(3)}\n")
  }

  text
}

// When the control moves, and by how much.
fn Spring.moves(self) -> List<(F64, F64)> {
  var moves: List<(F64, F64)> = [(2.0, 1.0)]
  if @stroke == :doublet { moves += [(3.0, -2.0), (4.0, 1.0)] }
  if @recovery is some(time) { moves.push((time, -1.0)) }
  moves
}

// The textbook's answer to a control that rises by 1 each second, from time 0.
fn Spring.after_ramp(self, time: F64) -> F64 {
  if time <= 0.0 { return 0.0 }
  natural = (360.0).to_radians() / @period
  damped = natural * (1.0 - @damping * @damping).sqrt()
  (lag, lead) = (2.0 * @damping / natural, (2.0 * @damping * @damping - 1.0) / damped)
  swing = lag * (damped * time).cos() + lead * (damped * time).sin()
  time - lag + (-@damping * natural * time).exp() * swing
}

// With these tolerances, only the period or the damping can depart.
pub fn wide_case(flight: Spring, simulator: Spring) -> Case {
  var case = case_between(flight, simulator)
  case.review.channels[1].tolerance = 20
  (case.review.dynamics.lag, case.review.dynamics.overshoot) = (1, 100)
  case
}

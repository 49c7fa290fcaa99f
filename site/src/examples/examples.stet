// Invented maneuvers. Four each show a different reason for traces to disagree, and the last is
// part of a longer flight.
import ../maneuver { Maneuver, Source }
import ./toy_airplane { Mode, Move, Output, Run }

pub table Example | title: Str                | file_stem: Str {
  elevator_step   | "Elevator step"           | "elevator-step"
  phugoid         | "Phugoid"                 | "phugoid"
  roll_response   | "Roll response"           | "roll-response"
  dutch_roll      | "Dutch roll"              | "dutch-roll"
  longer_flight   | "Part of a longer flight" | "longer-flight"
}

// When the longer flight's test began, in seconds since midnight.
const event_marker = 52_310.0

pub fn Example.maneuver(self) -> Maneuver {
  flight = Source { file_name: "{@file_stem}-flight.csv", text: @flight_csv() }
  simulator = Source { file_name: "{@file_stem}-sim.csv", text: @simulator_csv() }
  var made = Maneuver(@title, Int(self), flight, simulator)
  if self == :longer_flight {
    {
      made.review.set_zero(52_310, "The pilot pressed the event marker at 14:31:50")
      made.review.set_window(
        52_310,
        52_322,
        "The step alone, without the lead-in and the recovery",
        flight.recording(),
      )
    } catch _ {
      panic("the example's settings suit its files")
    }
  }

  made
}

pub fn Example.flight_csv(self) -> Text { @flight().csv() }

// The simulator has no noise and no dropouts, and is recorded for a second longer at each end.
pub fn Example.simulator_csv(self) -> Text {
  var run = @flight()
  (run.start, run.seconds) = (-1.0, run.seconds + 2)
  for edit output in run.outputs { (output.noise, output.dropout) = (0.0, none) }

  match self {
    // The model is right, but its recorder is late and it was trimmed too fast.
    :elevator_step => {
      run.clock_delay = 0.24
      run.outputs[3].trim += 4.2
    }
    :phugoid => run.mode.damping = 0.11
    :roll_response => run.mode.sluggishness = 0.3

    // Nothing is wrong with the simulator, but the flight's recorder dropped out.
    :dutch_roll => run.mode.damping += 0.005

    // The run has its own clock, and only the step.
    :longer_flight => {
      (run.seconds, run.clock_delay) = (22, 0.0)
      run.moves = [run.moves[2]]
    }
  }

  run.csv()
}

fn Example.flight(self) -> Run {
  match self {
    :elevator_step => elevator_step()
    :phugoid => phugoid()
    :roll_response => roll_response()
    :dutch_roll => dutch_roll()
    :longer_flight => longer_flight()
  }
}

fn elevator_step() -> Run {
  Run {
    mode: Mode { period: 2.0, damping: 0.2 },
    moves: [Move { time: 1.5, amount: 1.0 }],
    outputs: [
      Output { heading: "Elevator (deg)", trim: -1.2, control: -3.0, noise: 0.03 },
      Output { heading: "Pitch rate (deg/s)", position: 4.4, noise: 0.05 },
      Output { heading: "Pitch (deg)", trim: 2.5, total: 4.4, noise: 0.08 },
      Output { heading: "Airspeed (kt)", trim: 182.0, position: 1.0, total: -3.2, noise: 0.3 },
    ],
    seconds: 7,
    rows_a_second: 25,
  }
}

fn phugoid() -> Run {
  Run {
    mode: Mode { period: 42.0, damping: 0.05 },
    moves: [
      Move { time: 8.0, amount: 1.0, ramp: 1.0 },
      Move { time: 16.0, amount: -1.0, ramp: 1.0 },
    ],
    outputs: [
      Output { heading: "Elevator (deg)", trim: -0.8, control: -2.0, noise: 0.02 },
      Output { heading: "Airspeed (kt)", trim: 160.0, position: -15.0, noise: 0.25 },
      Output { heading: "Pitch (deg)", trim: 3.0, speed: 45.0, noise: 0.08 },
      Output { heading: "Altitude (ft)", trim: 8000.0, position: 210.0, noise: 2.0 },
    ],
    seconds: 150,
    rows_a_second: 5,
  }
}

fn roll_response() -> Run {
  Run {
    mode: Mode { period: 1.2, damping: 0.7 },
    moves: [Move { time: 1.0, amount: 1.0 }, Move { time: 4.0, amount: -1.0 }],
    outputs: [
      Output { heading: "Aileron (deg)", control: 8.0, noise: 0.06 },
      Output { heading: "Roll rate (deg/s)", position: 12.0, noise: 0.15 },
      Output { heading: "Bank (deg)", trim: -18.0, total: 12.0, noise: 0.1 },
    ],
    seconds: 7,
    rows_a_second: 25,
  }
}

fn dutch_roll() -> Run {
  Run {
    mode: Mode { period: 3.4, damping: 0.1 },
    moves: [
      Move { time: 2.0, amount: 1.0 },
      Move { time: 3.5, amount: -2.0 },
      Move { time: 5.0, amount: 1.0 },
    ],
    outputs: [
      Output { heading: "Rudder (deg)", control: 5.0, noise: 0.05 },
      Output { heading: "Yaw rate (deg/s)", speed: -2.6, noise: 0.1 },
      Output { heading: "Sideslip (deg)", position: 2.4, noise: 0.08, dropout: (9.0, 11.2) },
      Output { heading: "Bank (deg)", position: -2.0, speed: 1.2, noise: 0.1 },
    ],
    seconds: 20,
    rows_a_second: 20,
  }
}

// The pilot nudges the elevator beforehand, makes the step, and then recovers.
fn longer_flight() -> Run {
  Run {
    mode: Mode { period: 2.4, damping: 0.22 },
    moves: [
      Move { time: -9.0, amount: 0.3 },
      Move { time: -8.0, amount: -0.3 },
      Move { time: 2.0, amount: 1.0 },
      Move { time: 15.0, amount: -1.0, ramp: 2.0 },
    ],
    outputs: [
      Output { heading: "Elevator (deg)", trim: -1.0, control: -3.0, noise: 0.03 },
      Output { heading: "Angle of attack (deg)", trim: 3.5, position: 5.0, noise: 0.05 },
      Output { heading: "Load factor (g)", trim: 1.0, position: 0.8, noise: 0.01 },
    ],
    start: event_marker - 10.0,
    seconds: 40,
    rows_a_second: 20,
    clock_delay: event_marker,
  }
}

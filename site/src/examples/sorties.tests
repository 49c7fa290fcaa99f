// A flight that's stamped with the time of day, and a run of the maneuver that's in the middle of
// it. Both have 20 rows a second.
import ../rules/number { Number }
import ./cases { Case, case_from }
import ./ramps { csv_from, ramp, step_control, step_csv, step_headings, step_speed }

// The pilot makes the step at 52312 s and recovers at 52325 s, and may also have pulled briefly at
// 52302 s.
pub fn sortie_csv(has_early_pull: Bool = false) -> Text {
  csv_from(step_headings, 52300, 52340, 20, time => {
    early = ramp(time, 52302.0, 52302.2) - ramp(time, 52303.0, 52303.2)
    push = ramp(time, 52325.0, 52325.2) - if has_early_pull { early } else { 0.0 }
    [
      step_control(time - 52310.0) - 3.0 * push,
      step_speed(time - 52310.0) + 10.0 * ramp(time, 52325.0, 52329.0),
    ]
  })
}

// It makes the step at 2 s, and never recovers.
pub fn run_csv() -> Text { step_csv(-1, 21) }

pub fn zeroed(flight: Str, run: Str) -> Case {
  var case = case_from(flight, run)
  case.review.set_zero(52310, "Event marker")
  case
}

pub fn windowed(
  from: Number,
  to: Number,
  flight: Text = sortie_csv(),
  run: Text = run_csv(),
) -> Case {
  var case = zeroed(flight, run)
  case.set_window(from, to)
  case
}

// The Speed is blank at 52320 s.
pub fn with_blank(csv: Str) -> Text {
  csv.replace("52320.000000,2.000000,140.000000", "52320.000000,2.000000,")
}

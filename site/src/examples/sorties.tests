// A flight that's stamped with the time of day, and a run of the maneuver that's in the middle of
// it. Both have 20 rows a second.
import ../rules/number { Number }
import ./cases { Case, case_from }
import ./ramps { ramp }

// At 1, the Elevator is 2 deg and the Speed is 140 kt. At 0, they're −1 deg and 150 kt.
fn csv(from: Int, to: Int, speed_trim: F64, progress: fn(F64) -> (F64, F64)) -> Text {
  var text = "Time (s),Elevator (deg),Speed (kt)\n"
  for row in from * 20..=to * 20 {
    time = F64(row) / 20.0
    (pull, slowing) = progress(time)
    (elevator, speed) = (3.0 * pull - 1.0, 150.0 + speed_trim - 10.0 * slowing)
    text.add("{time.to_fixed(2)},{elevator.to_fixed(4)},{speed.to_fixed(4)}\n")
  }

  text
}

// The pilot pulls at 52312 s and recovers at 52325 s, and may also have pulled briefly at 52302 s.
pub fn sortie_csv(has_early_pull: Bool = false) -> Text {
  csv(52300, 52340, 0.0, time => {
    early = ramp(time, 52302.0, 52302.2) - ramp(time, 52303.0, 52303.2)
    pull = ramp(time, 52312.0, 52312.2) - ramp(time, 52325.0, 52325.2)
    slowing = ramp(time, 52312.0, 52316.0) - ramp(time, 52325.0, 52329.0)
    (if has_early_pull { pull + early } else { pull }, slowing)
  })
}

// It pulls at 2 s, and never recovers.
pub fn run_csv(from: Int = -1, to: Int = 21, delay: F64 = 0.0, speed_trim: F64 = 0.0) -> Text {
  csv(from, to, speed_trim, time => (ramp(time - delay, 2.0, 2.2), ramp(time - delay, 2.0, 6.0)))
}

pub fn zeroed(flight: Str, run: Str) -> Case {
  var case = case_from(flight, run)
  case.review.set_zero(52310, "Event marker")
  case
}

pub fn windowed(
  from: Number,
  to: Number,
  flight: Text = sortie_csv(),
  run: Text = run_csv(),
) -> Case {
  var case = zeroed(flight, run)
  case.set_window(from, to)
  case
}

// The Speed is blank at 52320 s.
pub fn with_blank(csv: Str) -> Text { csv.replace("52320.00,2.0000,140.0000", "52320.00,2.0000,") }

// What's judged when a maneuver has a window.
import ../examples/cases { Case, case_from }
import ../examples/ramps { ramp, speed_csv, speed_falling_to, still_speed }
import ../examples/sorties { sortie_csv, windowed, with_blank }
import ../examples/springs { Spring, Stroke, case_between, pitch_figure }
import ./assessment
import ./comparison { Status, Stretch }
import ./number { Number }
import ./review { Fault }

fn judged(case: Case) -> List<List<Stretch>> {
  case.assess().outcomes.map(it => it.comparison.stretches())
}

fn departure(from: Number, to: Number, worst_error: Number) -> Stretch {
  Stretch { from, to, status: :departs, worst_error }
}

fn gap(from: Number, to: Number) -> Stretch {
  Stretch { from, to, status: :gap, worst_error: none }
}

test "the pull agrees, once the recovery is left out" {
  case = windowed(52310, 52320)
  expect case.assess().verdict == :allowed
  expect (pitch_figure(case, :lag).flight, pitch_figure(case, :lag).simulator) == (0.95, 0.95)
}

test "an end between two rows is judged on the line that joins them" {
  expect windowed(52310, 52325.01).assess().verdict == :allowed
  case = windowed(52310, 52325.03)
  expect case.assess().verdict == :departs
  expect judged(case) == [[departure(52325, 52325.03, 0.45)], []]
}

test "a blank just beyond the window stops a pass if its gap reaches in" {
  flight = with_blank(sortie_csv())
  expect windowed(52310, 52319.96, flight: flight).assess().verdict == :incomplete
  expect windowed(52310, 52319.95, flight: flight).assess().verdict == :allowed
}

test "a file's rate is that of the whole file" {
  lines = sortie_csv().lines().filter(line => {
    not line.starts_with("5231") or line.contains(".00,") or line.contains(".50,")
  })

  case = windowed(52310, 52320, flight: lines.join("\n"))
  expect case.assess().verdict == :incomplete
  expect judged(case) == [[gap(52310, 52320)], [gap(52310, 52320)]]
}

test "a window in which nothing moves agrees on traces only" {
  expect windowed(52309.5, 52311.5).assess().verdict == :traces_allowed
}

test "a fault counts outside the window" {
  var case = windowed(52310, 52320)
  case.review.faults.push(Fault { channel: "Speed", from: 52326, to: 52328, note: "It sags" })
  expect case.assess().verdict == :faulty
}

fn lag_until(end: Number, flight: Str, run: Str) -> (Status?, Bool) {
  var case = case_from(flight, run)
  case.set_window(0, end)
  lag = pitch_figure(case, :lag)
  (lag.status, lag.faintness == :still_flight)
}

test "stillness goes by the window, as far as the readings at its ends" {
  // The simulator has moved by 0.4 kt at 8 s, and by 3 kt at 8.026 s.
  plunging = speed_csv(time => 150.0 - 0.4 * ramp(time, 2.0, 6.0) - 5.0 * ramp(time, 8.0, 8.05))
  expect lag_until(8.026, still_speed(), plunging) == (none, true)
  expect lag_until(8.027, still_speed(), plunging) == (:departs, false)

  // A sensor that's part of the way through its first step isn't still, and is no finer for that.
  coarse = speed_csv(time => if time > 8.0 { 149.0 } else { 150.0 })
  expect lag_until(8, coarse, speed_falling_to(149.6)) == (none, true)
  expect lag_until(each(8.001, 8.025, 8.05), coarse, speed_falling_to(149.6)) == (none, false)
}

test "the maneuver is timed by the control that moves first in the window" {
  rows = List.filled_by(20, t => "{t},{Int(t > 2) + Int(t > 14)},{Int(t > 9)},{Int(t > 4)}")
  text = "t,Rudder,Throttle,Stick\n{rows.join("\n")}"
  var case = case_from(text, text)
  case.set_window(6, 19)
  expect assessment.lead_control(case.review, case.flight)?.name == "Throttle"
}

test "a wrong damping departs in a window, whatever the pilot does after it" {
  flight = Spring { damping: 0.2, recovery: 15.0, seconds: 25 }
  var case = case_between(flight, Spring { damping: 0.25, seconds: 25 })
  case.set_window(0.51, 14.97)
  damping = pitch_figure(case, :damping)
  expect (damping.flight, damping.simulator, damping.status) == (0.2, 0.25, :departs)
}

type Start = Number where 0 <= it <= 4
type Length = Number where 2 <= it <= 11
type Hundredths = Int where 5 <= it <= 95

test "an exact model agrees, wherever a window's ends fall in a noisy or coarse flight" (
  start: Start,
  length: Length,
  damping: Hundredths,
  stroke: Stroke,
  is_noisy: Bool,
  is_coarse: Bool,
  seed: u16,
) {
  set_time_limit(120s)
  spring = Spring {
    damping: F64(damping) / 100.0,
    stroke,
    noise: if is_noisy { 0.05 } else { 0.0 },
    rounding: if is_coarse { 0.25 } else { 0.0 },
    seed,
  }

  var case = case_between(spring, spring)
  case.set_window(start, start + length)
  assessed = case.assess()

  // Lag and overshoot are measured from the trim, which a window that opens after the pull lacks.
  if start <= 2 { expect assessed.verdict.is_pass }
  expect assessed.outcomes.all(it => it.comparison.status() == :agrees)
  expect assessed.outcomes[1].measurements[2..].all(it => it.status is none or it.status == :agrees)
}

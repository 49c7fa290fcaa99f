// What's judged when a maneuver has a window.
import ../examples/cases { Case, case_from }
import ../examples/ramps {
  csv_from, ramp, speed_csv, speed_falling_to, step_control, step_csv, step_headings, step_speed,
  still_speed,
}
import ../examples/sorties { run_csv, sortie_csv, windowed, with_blank, zeroed }
import ../examples/springs { Spring, Stroke, case_between }
import ./assessment
import ./comparison { Status, Stretch }
import ./number { Number }
import ./review { Fault }

fn judged(case: Case) -> List<List<Stretch>> {
  case.assess().outcomes.map(it => it.comparison.stretches())
}

fn unjudged(case: Case) -> List<List<Stretch>> { case.assess().outcomes.map(it => it.outside) }

fn departure(from: Number, to: Number, worst_error: Number) -> Stretch {
  Stretch { from, to, status: :departs, worst_error }
}

fn gap(from: Number, to: Number) -> Stretch {
  Stretch { from, to, status: :gap, worst_error: none }
}

test "a late, fast run is judged the same with no window as with one of the whole flight" {
  var case = case_from(step_csv(0, 10), step_csv(-1, 11, late_by: 0.2, speed_trim: 4.0))
  if each(false, true) { case.set_window(0, 10) }
  expect case.assess().verdict == :departs and case.figures(:lag) == (0.95, 0.95)
  expect case.findings().map(it => (it.topic, it.remedy))
    == [(:delay, :allow(:shift, -0.2)), (:start, :allow(:offset(1), -4))]
  expect judged(case) == [[departure(2, 2.4, -3)], [departure(0, 10, 4.5)]]
}

test "a move that the run makes before the flight begins is passed over only with a window" {
  run = csv_from(step_headings, -3, 13, 20, time => {
    [if -2.0 <= time <= -1.5 { 0.0 } else { step_control(time - 0.2) }, step_speed(time - 0.2)]
  })

  var case = case_from(step_csv(0, 10), run)
  expect case.findings().map(it => it.title) == ["No shift was found that matches the controls"]
  case.set_window(0, 10)
  expect case.findings().map(it => it.title) == ["The simulator is 0.2 s late"]
}

test "the run is read between its rows at a window's ends, and not at the whole flight's" {
  // Its last row in the flight has moved by 0.4 kt, and it has moved by 5.4 kt at the flight's end.
  run = csv_from(step_headings, -1, 11, 20, time => {
    [step_control(time), 150.0 - 0.4 * ramp(time, 2.0, 6.0) - 10.0 * ramp(time, 10.0, 10.05)]
  })

  var case = case_from(still_speed(), run)
  case.review.shift.accept(-0.025, "Late")
  expect case.measured(:lag).why_not_judged == :still_flight
  case.set_window(0, 10)
  expect case.measured(:lag).status == :departs
}

test "the pull agrees, once the recovery is left out" {
  case = windowed(52310, 52320)
  expect case.assess().verdict == :allowed
  expect case.figures(:lag) == (0.95, 0.95)
  expect unjudged(case) == [[departure(52325, 52331, 3)], [departure(52326.2, 52331, -10)]]
}

test "an end between two rows is judged on the line that joins them" {
  expect windowed(52310, 52325.01).assess().verdict == :allowed
  case = windowed(52310, 52325.03)
  expect case.assess().verdict == :departs
  expect judged(case) == [[departure(52325, 52325.03, 0.45)], []]
  expect unjudged(case)[0] == [departure(52325.03, 52331, 3)]
}

test "a blank just beyond the window stops a pass if its gap reaches in" {
  flight = with_blank(sortie_csv())
  expect windowed(52310, 52319.96, flight: flight).assess().verdict == :incomplete
  touching = windowed(52310, 52319.95, flight: flight)
  expect touching.assess().verdict == :allowed
  expect unjudged(touching)[1] == [gap(52319.95, 52320.05), departure(52326.2, 52331, -10)]
}

test "a file's rate is that of the whole file" {
  lines = sortie_csv().lines().filter(line => {
    time = line.cut(',').0
    not time.starts_with("5231") or time.ends_with(".000000") or time.ends_with(".500000")
  })

  case = windowed(52310, 52320, flight: lines.join("\n"))
  expect case.assess().verdict == :incomplete
  expect judged(case) == [[gap(52310, 52320)], [gap(52310, 52320)]]
}

test "a window in which nothing moves agrees on traces only" {
  case = windowed(52309.5, 52311.5)
  expect case.assess().verdict == :traces_allowed
  expect unjudged(case) == unjudged(windowed(52310, 52320))
}

test "a window that the run covers passes a shifted run, with nothing outside it" {
  var case = case_from(step_csv(0, 10), step_csv(0, 10, late_by: 0.2))
  case.review.shift.accept(-0.2, "Late")
  expect case.assess().verdict == :incomplete
  case.set_window(0, 9.8)
  expect case.assess().verdict == :allowed and unjudged(case) == [[], []]
}

test "a channel with no partner is a gap outside the window too, for as long as both files last" {
  var case = windowed(52310, 52320)
  case.review.channels[1].pair_with(none)
  expect unjudged(case)[1] == [gap(52309, 52310), gap(52320, 52331)]
}

test "nothing is outside a window that isn't there" {
  expect unjudged(zeroed(sortie_csv(), run_csv())) == [[], []]
}

type Reading = Int where -4 <= it <= 4
type Twentieths = Int where 0 <= it <= 400

fn lift_csv(readings: [Reading?]) -> Text {
  rows = List.filled_by(readings.size, t => "{t},{readings[t].map(it => "{it}") else ""}")
  "t,Lift (deg/s)\n-3,0\n-2,0\n-1,0\n{rows.join("\n")}"
}

// This looks at every twentieth of a second, and knows nothing of pieces.
test "a moment that's in a gap or out of tolerance is listed once, on its own side of the window" (
  flown: List<Reading?>,
  simulated: List<Reading?>,
  start: Twentieths,
  length: Twentieths,
) {
  var case = case_from(lift_csv(flown), lift_csv(simulated))
  case.review.shift.accept(0.3, "Early")
  room = 20 * flown.size
  (first, extra) = (start % (room + 1), length % (room + 1 - start % (room + 1)))
  (from, to) = (Number.units(first * 50_000) - 3, Number.units((first + extra) * 50_000) - 1)
  case.set_window(from, to)
  (inside, outside) = (judged(case)[0], unjudged(case)[0])
  for tick in 6..min(room + 40, 20 * simulated.size + 46) {
    moment = Number.units(tick * 50_000) - 3
    (own, other) = if from <= moment < to { (inside, outside) } else { (outside, inside) }
    expect not other.any(it => it.from <= moment < it.to)
    statuses = own.filter(it => it.from <= moment < it.to).map(it => it.status)
    if case.flight.trace("Lift").value_at(moment) is some(actual)
        and case.simulator.trace("Lift").value_at(moment - 0.3) is some(model) {
      expect statuses == [:departs] or statuses == [] and (model - actual).abs() <= 2
    } else {
      expect statuses == [:gap]
    }
  }
}

test "a fault counts outside the window" {
  var case = windowed(52310, 52320)
  case.review.faults.push(Fault { channel: "Speed", from: 52326, to: 52328, note: "It sags" })
  expect case.assess().verdict == :faulty
}

fn lag_until(end: Number, flight: Str, run: Str) -> (Status?, Bool) {
  var case = case_from(flight, run)
  case.set_window(0, end)
  lag = case.measured(:lag)
  (lag.status, lag.why_not_judged == :still_flight)
}

test "stillness goes by the window, as far as the readings at its ends" {
  // The simulator has moved by 0.4 kt at 8 s, and by 3 kt at 8.026 s.
  plunging = speed_csv(time => 150.0 - 0.4 * ramp(time, 2.0, 6.0) - 5.0 * ramp(time, 8.0, 8.05))
  expect lag_until(8.026, still_speed(), plunging) == (none, true)
  expect lag_until(8.027, still_speed(), plunging) == (:departs, false)

  // A sensor that's part of the way through its first step isn't still, and is no finer for that.
  coarse = speed_csv(time => if time > 8.0 { 149.0 } else { 150.0 })
  expect lag_until(8, coarse, speed_falling_to(149.6)) == (none, true)
  expect lag_until(each(8.001, 8.025, 8.05), coarse, speed_falling_to(149.6)) == (none, false)
}

test "the maneuver is timed by the control that moves first in the window" {
  rows = List.filled_by(20, t => "{t},{Int(t > 2) + Int(t > 14)},{Int(t > 9)},{Int(t > 4)}")
  text = "t,Rudder,Throttle,Stick\n{rows.join("\n")}"
  var case = case_from(text, text)
  case.set_window(6, 19)
  expect assessment.lead_control(case.review, case.flight)?.name == "Throttle"
}

test "a wrong damping departs in a window, whatever the pilot does after it" {
  flight = Spring { damping: 0.2, recovery: 15.0, seconds: 25 }
  var case = case_between(flight, Spring { damping: 0.25, seconds: 25 })
  case.set_window(0.51, 14.97)
  damping = case.measured(:damping)
  expect (damping.flight, damping.simulator, damping.status) == (0.2, 0.25, :departs)
}

type Start = Number where 0 <= it <= 4
type Length = Number where 2 <= it <= 11
type Hundredths = Int where 5 <= it <= 95

test "an exact model agrees, wherever a window's ends fall in a noisy or coarse flight" (
  start: Start,
  length: Length,
  damping: Hundredths,
  stroke: Stroke,
  is_noisy: Bool,
  is_coarse: Bool,
  seed: u16,
) {
  set_time_limit(120s)
  spring = Spring {
    damping: F64(damping) / 100.0,
    stroke,
    noise: if is_noisy { 0.05 } else { 0.0 },
    rounding: if is_coarse { 0.25 } else { 0.0 },
    seed,
  }

  var case = case_between(spring, spring)
  case.set_window(start, start + length)
  assessed = case.assess()

  // Lag and overshoot are measured from the trim, which a window that opens after the pull lacks.
  if start <= 2 { expect assessed.verdict.is_pass }
  expect assessed.outcomes.all(it => it.comparison.status() == :agrees)
  expect assessed.outcomes[1].measurements[2..].all(it => it.status is none or it.status == :agrees)
}

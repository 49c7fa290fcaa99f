import ../examples/cases { Case, case_from, case_of }
import ../examples/examples { Example }
import ../examples/oddities { Oddity }
import ../examples/ramps { ramp, speed_csv, speed_falling_to, step_csv, still_speed }
import ../examples/sorties { run_csv, sortie_csv, zeroed }
import ../examples/springs { Spring, Stroke, case_between }

fn statuses(case: Case) -> List<Status> { case.assess().outcomes.map(outcome => outcome.status()) }

// The results for the first response's lag, overshoot, period and damping.
fn results(case: Case) -> List<Status?> {
  case.assess().outcomes[1].measurements[..4].map(it => it.status)
}

fn is_judged(case: Case) -> Bool { results(case) != [none, none, none, none] }

fn twins() -> Case {
  case_from(Example.phugoid.flight_csv(), Example.phugoid.flight_csv())
}

test "the elevator step passes once both of its differences are allowed for" {
  var case = case_of(:elevator_step)
  expect case.assess().verdict == :departs
  case.review.shift.accept(-0.24, "Recorder delay")
  expect statuses(case) == [:agrees, :agrees, :agrees, :departs]
  case.review.channels[3].offset.accept(-4.2, "Trimmed fast")
  expect case.assess().verdict == :allowed
}

test "a shift that suits a slow response pulls the control out of line" {
  var case = case_of(:roll_response)
  expect statuses(case) == [:agrees, :departs, :departs]
  case.review.shift.accept(-0.3, "Wishful thinking")
  outcomes = case.assess().outcomes
  expect outcomes.map(it => it.comparison.status()) == [:departs, :agrees, :agrees]
  expect outcomes[1].measurements[0].status == :departs
}

test "damping that's wrong is a departure, even if the traces stay within tolerance" {
  var case = case_of(:phugoid)
  for edit channel in case.review.channels { channel.tolerance = 1000 }
  expect case.assess().verdict == :departs
  measurements = case.assess().outcomes[1].measurements

  // More damping lowers the first peak, which also brings the lag in by 0.16 s. That's only 0.01 s
  // over its tolerance, which is far less than the noise could move it. The textbook gives these
  // overshoots for damping ratios of 0.05 and 0.11.
  expect measurements[0].why_not_judged == :in_doubt
  expect measurements.map(it => it.status) == [none, :departs, :agrees, :departs, none]
  expect (measurements[1].flight, measurements[1].simulator) == (85.4, 70.6)
  expect (measurements[3].flight, measurements[3].simulator) == (0.05, 0.11)
}

test "a dropout keeps a maneuver from passing, and nothing is measured across it" {
  var case = case_of(:dutch_roll)
  expect statuses(case) == [:agrees, :agrees, :gap, :agrees]
  expect case.assess().verdict == :incomplete
  case.review.channels[2].role = :measured
  expect case.assess().outcomes[2].measurements.all(it => it.status == :gap and it.flight is none)
}

test "a recording agrees with itself, until a shift leaves one end uncovered" {
  var case = twins()
  expect case.assess().verdict == :agrees
  case.review.shift.accept(each(-0.001, 0.001), "Nudge")
  expect case.assess().verdict == :incomplete
}

test "a channel that the simulator lacks is a gap, and leaving it out is owned up to" {
  var case = twins()
  case.review.channels[3].pair_with(none)
  expect case.assess().verdict == :incomplete
  case.review.channels[3].role = :left_out
  expect case.assess().verdict == :allowed
}

test "a pass needs a control and a response" {
  var case = twins()
  role = each(review.Role.control, review.Role.response, review.Role.left_out)
  for edit channel in case.review.channels { channel.role = role }
  expect case.assess().verdict == :incomplete
}

test "a fault stands even where the traces agree" {
  var case = twins()
  case.review.faults.push(review.Fault { channel: "Pitch", from: 1, to: 2, note: "Feels wrong" })
  expect case.assess().verdict == :faulty
}

test "nothing is measured against a control that has a gap" {
  var case = case_of(:dutch_roll)
  (case.review.channels[0].role, case.review.channels[2].role) = (:response, :control)
  expect case.assess().outcomes[1].measurements.all(it => it.status == :gap)
}

test "the maneuver is timed by the control that moves first" {
  rows = List.filled_by(20, t => "{t},0,{if t > 9 { 1 } else { 0 }},{if t > 4 { 1 } else { 0 }}")
  text = "t,Rudder,Throttle,Stick\n{rows.join("\n")}"
  case = case_from(text, text)
  expect lead_control(case.review, case.flight)?.name == "Stick"
}

type Row = Int where 1 <= it <= 300
type Stray = Number where -0.25 <= it <= 0.25

// The rudder is first in the files, and the flight's strays from zero in the rows that are given.
fn with_idle_rudder(flight: Spring, simulator: Spring, strays: [(Row, Stray)]) -> Case {
  var case =
    case_from(add_rudder(flight.flight_csv(), strays), add_rudder(simulator.simulator_csv(), []))
  case.review.channels[0].tolerance = 0.5
  case
}

fn add_rudder(csv: Str, strays: [(Row, Stray)]) -> Text {
  var text = ""
  for row, line in csv.lines() {
    reading = strays.first_where(it => it.0 == row)?.1 else 0
    (time, rest) = line.cut(',')
    text.add("{time},{if row == 0 { "Rudder" } else { reading.text() }},{rest else ""}\n")
  }

  text
}

test "a flicker in a control that's left alone doesn't time the maneuver" {
  flight = Spring { damping: 0.2, gain: 2.0 }
  case = with_idle_rudder(flight, Spring { ..flight, sluggishness: 0.3 }, [(10, 0.01)])
  expect lead_control(case.review, case.flight)?.name == "Elevator"
  expect case.assess().verdict == :departs
}

test "a control that stays within its tolerance changes no measurement" (
  strays: List<(Row, Stray)>,
) {
  (flight, simulator) = (Spring { damping: 0.2 }, Spring { damping: 0.25, sluggishness: 0.3 })
  expect with_idle_rudder(flight, simulator, strays).assess().outcomes[2].measurements
    == case_between(flight, simulator).assess().outcomes[1].measurements
}

test "a well-damped model that's within its tolerance agrees" {
  (flown, simulated) = each((0.38, 0.385), (0.385, 0.38))
  case = case_between(Spring { damping: flown }, Spring { damping: simulated })
  expect case.assess().verdict == :agrees
}

test "an exact model agrees with a noisy flight" {
  set_time_limit(120s)
  spring = Spring {
    damping: each(0.1, 0.2, 0.3, 0.35, 0.4, 0.45, 0.5, 0.6),
    stroke: each(Stroke.step, Stroke.doublet),
    noise: each(0.05, 0.15),
    seed: each(0..6),
  }

  expect case_between(spring, spring).assess().verdict == :agrees
}

test "an exact model isn't blamed for the lag or overshoot of a small, noisy response" {
  spring = Spring { damping: 0.7, gain: each(0.5, 1.0, 2.0), noise: 0.1, seed: each(0..4) }
  case = case_between(spring, spring)
  expect case.assess().verdict == if is_judged(case) { :agrees } else { :traces_agree }
}

test "an exact model isn't blamed for a sensor that flickers in a channel that hardly moves" {
  spring = Spring { damping: 0.7, gain: 0.0, noise: 0.02, rounding: 0.1, seed: each(0..4) }
  expect case_between(spring, spring).assess().verdict == :traces_agree
}

test "an exact model isn't blamed for its rate of rows, where the flight ends in mid-swing" {
  spring = Spring { damping: 0.051, stroke: :doublet, seconds: 8 }
  expect case_between(spring, spring).assess().verdict == :agrees
}

type Slip = Number where -0.5 <= it <= 0.5

// The proof that a good maneuver passes takes the figures on trust, and this doesn't.
test "a copy of any flight passes, once its delay and its trim are allowed for" (
  flight: Oddity,
  delay: Slip,
  trim: Slip,
) {
  same = case_from(flight.csv(), flight.csv())
  expect same.assess().verdict == if is_judged(same) { :agrees } else { :traces_agree }
  var case = case_from(flight.csv(), flight.csv(delay: delay, trim: trim))
  case.review.shift.accept(-delay, "Recorder delay")
  case.review.channels[1].offset.set_limit(0.5)
  case.review.channels[1].offset.accept(-trim, "Trim")
  expect case.assess().verdict == if is_judged(same) { :allowed } else { :traces_allowed }
}

test "a flight channel that never changes doesn't blame a simulator that moves within tolerance" {
  case = case_from(still_speed(), speed_falling_to(each(149.6, 147.0)))
  expect results(case) == [none, none, none, none]
  expect case.assess().verdict == :traces_agree
}

// It swings so far either side of 150 kt, every 2 s.
fn speed_swinging_by(amount: F64) -> Text {
  speed_csv(time => 150.0 + amount * (max(0.0, time - 2.2) * (180.0).to_radians()).sin())
}

test "a flight channel that never changes doesn't blame a simulator that swings within tolerance" {
  swinging = case_from(still_speed(), speed_swinging_by(0.3)).assess()
  expect swinging.verdict == :traces_agree
  expect swinging.outcomes[1].measurements
    == case_from(still_speed(), speed_falling_to(149.6)).assess().outcomes[1].measurements
}

test "a simulator that moves by more than the tolerance departs from a still flight" {
  case = case_from(still_speed(), each(speed_falling_to(146.9), speed_swinging_by(1.6)))
  expect results(case)[0] == :departs and case.assess().verdict == :departs
}

test "a simulator that stays still departs from a flight that moves, however little" {
  case = case_from(speed_falling_to(149.6), still_speed())
  expect results(case)[0] == :departs and case.assess().verdict == :departs
}

test "a still flight excuses no gap" {
  flight = speed_csv(time => if time == 5.0 { none } else { some(150.0) })
  case = case_from(flight, speed_falling_to(149.6))
  expect results(case) == [:gap, :gap, :gap, :gap] and case.assess().verdict == :incomplete

  short_run = speed_falling_to(149.6).lines()[..180].join("\n")
  expect case_from(still_speed(), short_run).assess().verdict == :incomplete
}

test "a still flight excuses no reading that's out of tolerance" {
  case = case_from(still_speed(), speed_csv(time => 147.2 - 0.4 * ramp(time, 2.0, 6.0)))
  expect results(case) == [none, none, none, none] and case.assess().verdict == :departs
}

test "stillness is judged over the whole flight, and no longer" {
  longer_run = speed_falling_to(149.6) + "10.05,2,140\n"
  expect case_from(still_speed(), longer_run).assess().verdict == :traces_agree

  longer_flight = still_speed() + "10.05,2,149\n"
  expect results(case_from(longer_flight, speed_falling_to(149.6)))[0] == :departs
}

test "a pass is on traces only if noise leaves every figure unjudged" {
  flight = Spring { damping: 0.2, gain: 1.0, noise: 0.15, seed: each(0..4) }
  expect case_between(flight, Spring { damping: 0.7, gain: 1.0 }).assess().verdict == :traces_agree
}

test "a pass is on traces only if no channel's role asks for its dynamics" {
  var case = case_from(speed_falling_to(140.0), speed_falling_to(140.0))
  expect case.assess().verdict.label == "Agrees"
  case.review.channels[1].role = :response
  expect case.assess().verdict.label == "Agrees on traces only"
  case.review.channels[1].offset.accept(1, "Trimmed slow")
  expect case.assess().verdict.label == "Agrees on traces only, with allowances"
  case.review.channels[1].role = :measured
  expect case.assess().verdict.label == "Agrees, with allowances"
}

// It rises from 2 to 12 deg, between 2 and 6 s.
fn add_pitch(csv: Str) -> Text {
  var text = ""
  for row, line in csv.lines() {
    pitch = 2.0 + 10.0 * ramp(F64(row - 1) / 20.0, 2.0, 6.0)
    text.add("{line},{if row == 0 { "Pitch (deg)" } else { pitch.to_fixed(3) }}\n")
  }

  text
}

test "a figure that's judged in any one channel makes it a plain pass" {
  var case = case_from(add_pitch(still_speed()), add_pitch(speed_falling_to(149.6)))
  case.review.channels[2].role = :measured
  expect results(case) == [none, none, none, none]
  expect case.assess().outcomes[2].measurements[0].status == :agrees
  expect case.assess().verdict == :agrees

  case.review.channels[2].role = :left_out
  expect case.assess().verdict == :traces_allowed
}

test "the zero puts the run on the flight's clock, and only the shift counts against its limit" {
  expect case_from(sortie_csv(), run_csv()).assess().verdict == :incomplete
  var case = zeroed(sortie_csv(), run_csv())
  expect case.assess().verdict == :departs
  case.review.shift.accept(-0.5, "Late")
  expect case.assess().outcomes.map(it => it.comparison.simulator.start()) == [52308.5, 52308.5]
}

test "a pass with a zero is one with allowances" {
  var case = case_from(step_csv(5, 15, late_by: 5.0), run_csv())
  case.review.set_zero(5, "Event marker")
  expect case.assess().verdict == :allowed
}

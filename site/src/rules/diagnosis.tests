import ../examples/cases { Case, case_from, case_of }
import ../examples/ramps { step_csv }
import ../examples/sorties { sortie_csv, windowed }
import ../examples/springs { Spring, Stroke, case_between, wide_case }

fn causes(case: Case) -> List<Cause> { case.diagnose().explanations.map(it => it.cause) }

// The stick moves by `pull` and the speed by `gain`, both just after `at` seconds.
fn run(at: Int = 5, pull: Int = 10, trim: Int = 100, gain: Int = 20) -> Text {
  rows = List.filled_by(20, t => if t > at { "{t},{pull},{trim + gain}" } else { "{t},0,{trim}" })
  "t,Stick,Speed (kt)\n{rows.join("\n")}"
}

test "a late recorder and a fast trim are told apart, and measured" {
  found = case_of(:elevator_step).diagnose()
  expect found.shift == -0.24
  expect found.explanations.map(it => (it.index, it.cause, it.offset))
    == [(0, :delay, none), (1, :delay, none), (2, :delay, none), (3, :start, -4.2)]
}

test "a response that's late when the control isn't is the model's fault" {
  expect case_of(:roll_response).diagnose().shift == 0
  expect causes(case_of(:roll_response)) == [:model, :model]
}

test "wrong damping is the model's fault, and a gap is nobody's" {
  expect causes(case_of(:phugoid)) == [:model, :model, :model]
  expect causes(case_of(:dutch_roll)) == []
}

test "a channel can need both a shift and an offset" {
  case = case_from(run(), run(at: 7, trim: 95))
  expect causes(case) == [:delay, :delay_and_start]
  expect (case.diagnose().shift, case.diagnose().explanations[1].offset) == (-2, 5)
}

test "an error that only appears after the input isn't a starting condition" {
  // An offset of −2.5 kt would split the difference and hide it.
  expect causes(case_from(run(), run(gain: 25))) == [:model]
}

test "the model isn't blamed if the simulator was flown differently" {
  expect causes(case_from(run(), run(pull: 15, gain: 30))) == [:input, :input]
}

type Second = Int where 0 <= it <= 24
type Push = Int where 0 <= it <= 2

// The stick moves after `stick_at`, and the throttle by ten times `push` from one time to another.
// The throttle's readings are lost from one time to another too.
data Flying { stick_at: Second, throttle: (Second, Second), push: Push, lost: (Second, Second) }

// The model is always the same.
fn Flying.csv(self) -> Text {
  rows = List.filled_by(25, t => {
    stick = if t > @stick_at { 10 } else { 0 }
    throttle = if @throttle.0 < t <= @throttle.1 { 10 * @push } else { 0 }
    reading = if @lost.0 < t <= @lost.1 { "" } else { "{throttle}" }
    "{t},{stick},{reading},{100 + 2 * stick + throttle}"
  })

  "t,Stick,Throttle,Speed (kt)\n{rows.join("\n")}"
}

const steady = Flying { stick_at: 5, throttle: (12, 15), push: 0, lost: (0, 0) }

test "the model isn't blamed for what a control may have done in a gap, or with no partner" {
  pushed = Flying { ..steady, push: 1 }
  expect not causes(case_from(Flying { ..pushed, lost: (11, 16) }.csv(), steady.csv())).has(:model)
  expect not causes(case_from(pushed.csv(), steady.csv().replace("Throttle", "Fuel"))).has(:model)
}

test "the model isn't blamed if lining one control up would pull another out of line" {
  flight = Flying { ..steady, push: 1 }
  expect causes(case_from(flight.csv(), Flying { ..flight, stick_at: 7 }.csv())) == [:delay, :input]
}

test "a right model is never blamed, however it was flown and whatever was lost" (
  flight: Flying,
  simulator: Flying,
  is_paired: Bool,
) {
  for run in [simulator, Flying { ..simulator, stick_at: flight.stick_at }] {
    var case = case_from(flight.csv(), run.csv())
    if not is_paired { case.review.channels[1].pair_with(none) }
    expect not causes(case).has(:model)
  }
}

test "nothing is blamed if no control moves" {
  expect causes(case_from(run(pull: 0), run(at: 7, pull: 0))) == [:undecided]
}

test "a delay doesn't explain a departure by shifting it into a gap" {
  // The simulator has the speed for only its first second, which the shift moves out of the flight.
  rows = List.filled_by(20, t => "{t},{if t > 7 { 10 } else { 0 }},{if t < 2 { "90" } else { "" }}")
  expect causes(case_from(run(), "t,Stick,Speed (kt)\n{rows.join("\n")}")) == [:delay, :undecided]
}

test "with no tolerance at all, the suggested offset is exact" {
  var case = case_from(run(gain: 0), run(gain: 0).replace(",100", ",100.000123"))
  case.review.channels[1].tolerance = 0
  expect case.diagnose().explanations
    == [Explanation { index: 1, cause: :start, offset: -0.000123 }]
}

test "a wrong allowance is found out" {
  var case = case_from(run(), run())
  case.review.channels[1].offset.accept(5, "A guess")
  expect case.diagnose().explanations == [Explanation { index: 1, cause: :start, offset: 0 }]
}

test "damping that's 0.05 out is the model's fault, though the traces are within tolerance" {
  (flown, noise, simulated) = each((0.2, 0.05, 0.25), (0.3, 0.0, 0.35))
  case =
    wide_case(Spring { damping: flown, noise, seed: each(0..4) }, Spring { damping: simulated })
  expect case.assess().verdict == :departs and causes(case) == [:model]
  departing = case.assess().outcomes[1].measurements.filter(it => it.status == :departs)
  expect departing.map(it => it.metric) == [:damping]
}

test "it's the model's fault if only one of the two oscillates" {
  (flown, simulated) = each((0.2, 0.7), (0.7, 0.2))
  flight = Spring { damping: flown, noise: 0.05, seed: each(0..4) }
  case = wide_case(flight, Spring { damping: simulated })
  expect case.assess().verdict == :departs and causes(case) == [:model]
}

test "a short, clean doublet whose last swing is at the limit isn't blamed" {
  flight = Spring { damping: 0.515, stroke: :doublet, seconds: 9, rows_a_second: 10 }
  expect causes(wide_case(flight, Spring { ..flight, damping: 0.518 })) == []
}

test "a plain error isn't excused because noise lifts a faint swing just over the limit" {
  flight = Spring { damping: 0.511, stroke: :doublet, noise: 0.12, seed: 25 }
  expect causes(wide_case(flight, Spring { damping: 0.281, stroke: :doublet })) == [:model]
}

test "a late recorder isn't taken for a wrong overshoot, in a flight that ends in mid-swing" {
  flight = Spring { damping: 0.2, seconds: 5 }
  expect causes(case_between(flight, Spring { ..flight, delay: 0.3 })) == [:delay, :delay]
}

// These are in thousandths, of a damping ratio or of a degree.
type AnyDamping = Int where 30 <= it <= 950
type LightDamping = Int where 30 <= it <= 300
type SlightError = Int where -15 <= it <= 15
type PlainError = Int where 50 <= it <= 500
type Noise = Int where 0 <= it <= 150

type Seconds = Int where 6 <= it <= 40
type RowsARamp = Int where 2 <= it <= 10  // The control's ramp lasts a fifth of a second.
data Flight { stroke: Stroke, noise: Noise, seed: u16 }

fn Flight.with_damping(self, thousandths: Int) -> Spring {
  Spring {
    damping: F64(thousandths) / 1000.0,
    stroke: @stroke,
    noise: F64(@noise) / 1000.0,
    seed: @seed,
  }
}

test "a model that's within its tolerances is never blamed for its period or damping" (
  flight: Flight,
  damping: AnyDamping,
  error: SlightError,
  seconds: Seconds,
  rows_a_ramp: RowsARamp,
) {
  set_time_limit(120s)
  flown = Spring { ..flight.with_damping(damping), seconds, rows_a_second: 5 * rows_a_ramp }
  var case = wide_case(flown, Spring { ..flight.with_damping(damping + error), seconds })
  expect causes(case) == []

  // Nor does a tolerance that's finer than the noise turn the noise into a fault.
  case = wide_case(flown, flown)
  case.review.dynamics.damping = 0.005
  expect causes(case) == []
}

test "a model whose damping or period is plainly wrong is always blamed" (
  flight: Flight,
  damping: LightDamping,
  error: PlainError,
) {
  set_time_limit(120s)

  // The more noise there is, the larger an error has to be before it's plain.
  light = flight.with_damping(damping)
  heavy = flight.with_damping(damping + error + flight.noise)
  expect causes(wide_case(light, heavy)) == [:model]
  expect causes(wide_case(heavy, light)) == [:model]
  for period in [2.0, 4.2] {
    expect causes(wide_case(light, Spring { ..light, period })) == [:model]
  }
}

type Delay = Int where -4000 <= it <= 4000  // In milliseconds.
type FewSeconds = Int where 5 <= it <= 15

test "a delay never changes whether the model is blamed, wherever the flight ends" (
  stroke: Stroke,
  damping: AnyDamping,
  delay: Delay,
  seconds: FewSeconds,
) {
  set_time_limit(120s)
  flight = Spring { damping: F64(damping) / 1000.0, stroke, seconds }
  late = Spring { ..flight, delay: F64(delay) / 1000.0 }
  expect causes(case_between(flight, late)).all(cause => cause == :delay)

  // A run that's far enough out may have nothing but a gap until it's shifted.
  wrong = case_between(flight, Spring { ..late, period: 6.0 })
  expect causes(wrong).has(:model) or wrong.assess().outcomes[1].status() == :gap
}

test "the suggested shift is what's needed beyond the zero" {
  flight = Spring { damping: 0.2, delay: 43_200.0 }
  var case = case_between(flight, Spring { damping: 0.2, delay: 0.3 })
  case.review.set_zero(43_200, "Event marker")
  expect case.diagnose().shift == -0.3 and causes(case) == [:delay, :delay]
}

test "a lead-in and a recovery that are outside the window blame neither the model nor the input" {
  (flight, late_run) =
    (sortie_csv(has_early_pull: true), step_csv(-1, 21, late_by: 0.2, speed_trim: 4.0))
  case = windowed(52310, 52320, flight: flight, run: late_run)
  expect case.diagnose().shift == -0.2
  expect case.causes_and_offsets() == [(:delay, none), (:start, -4)]
}

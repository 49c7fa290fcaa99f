import ../examples/cases { Case, case_from }
import ../examples/springs { Spring, Stroke, case_between }
import ./oscillations { Oscillation }

test "a figure may be as far off as its tolerance, and no further" {
  expect judge(1, each(0.85, 1.15), 0.15) == :agrees
  expect judge(1, each(0.84, 1.16), 0.15) == :departs
}

test "a figure that only one side has departs, and one that neither has isn't judged" {
  expect [judge(1, none, 9), judge(none, 1, 9), judge(none, none, 9)] == [:departs, :departs, none]
}

test "the period's tolerance is a share of the airplane's period" {
  expect tolerance_for(:period, DynamicTolerances { period: 12.5 }, 40) == 5
}

test "a tolerance that's too wide to hold doesn't make equal periods depart" {
  period = Figure { value: 300_000, least: 300_000, most: 300_000 }
  tolerance = tolerance_for(:period, DynamicTolerances { period: 4_000_000_000 }, period.value)
  expect compare(:period, period, period, tolerance).status == :agrees
}

test "five minutes at 100 rows a second are measured correctly" {
  spring = Spring { damping: 0.2, noise: 0.05, seconds: 300, rows_a_second: 100, seed: each(0..3) }
  case = case_between(spring, spring)
  expect case.measured(:period).flight is some(period) and (period - 3.06).abs() <= 0.1
  expect case.measured(:damping).flight is some(damping) and (damping - 0.2).abs() <= 0.02
  expect case.assess().verdict == :agrees
}

type LightDamping = u8 where 10 <= it <= 25  // In hundredths.
type Seconds = Int where 15 <= it <= 300

test "a spring's figures are the textbook's, however long the recorder runs on" (
  hundredths: LightDamping,
  stroke: Stroke,
  seconds: Seconds,
  seed: u16,
) {
  set_time_limit(120s)
  damping = F64(hundredths) / 100.0
  spring = Spring { damping, stroke, seconds, noise: 0.05, seed }
  case = case_between(spring, spring)
  expect case.measured(:period).flight is some(period)
    and F64(period).is_near(3.0 / (1.0 - damping * damping).sqrt(), 0.15)
  expect case.measured(:damping).flight is some(ratio) and F64(ratio).is_near(damping, 0.015)
}

fn damping_result(flight: Figure, simulator: Number) -> (Number?, Status?, WhyNotJudged?) {
  exact = Figure { value: simulator, least: simulator, most: simulator }
  found = compare(:damping, flight, exact, 0.02)
  (found.flight, found.status, found.why_not_judged)
}

test "a figure isn't judged if noise could have put it outside its tolerance" {
  sharp = Figure { value: 0.2, least: 0.19, most: 0.22 }
  expect damping_result(sharp, each(0.18, 0.22)) == (0.2, :agrees, none)
  expect damping_result(sharp, each(0.17, 0.24)) == (0.2, none, :in_doubt)
  expect damping_result(sharp, each(0.169, 0.241)) == (0.2, :departs, none)
}

test "a figure's range is the one that was measured, and no wider" {
  found = Dynamics {
    lag: dynamics.Estimate { value: 1.0, doubt: 0.25 },
    overshoot: dynamics.Estimate { value: 30.0, doubt: 4.0 },
    oscillation: Oscillation {
      period: 3.0,
      period_doubt: 0.1,
      decay: 0.5,
      decay_doubt: 0.1,
      turns: [],
    },
  }

  expect figure(found, :lag) == Figure { value: 1, least: 0.75, most: 1.25 }
  expect figure(found, :overshoot) == Figure { value: 30, least: 26, most: 34 }
  expect figure(found, :period) == Figure { value: 3, least: 2.9, most: 3.1 }

  // The textbook's ratios for swings that are 0.5, 0.6 and 0.4 of the one before.
  expect figure(found, :damping) == Figure { value: 0.215, least: 0.16, most: 0.28 }
}

test "a figure that's vaguer than its tolerance isn't given, unless it plainly departs" {
  vague = Figure { value: 0.4, least: 0.38, most: 0.421 }
  expect damping_result(vague, 0.4) == (none, none, :in_doubt)
  expect damping_result(vague, 0.2) == (0.4, :departs, none)
}

// The second swing is 1.4% of the travel at a damping of 0.55, and 0.9% at 0.6.
test "without noise, a swing counts if it's over 1% of the travel" {
  (damping, status) = each((0.55, some(Status.agrees)), (0.6, none))
  case = case_between(Spring { damping }, Spring { damping })
  expect case.measured(each(Metric.period, Metric.damping)).status == status
}

test "rows that are far apart don't hide a plain error, or make one up" {
  flight = Spring { damping: 0.1, period: 2.7, rows_a_second: each(2, 3) }
  expect case_between(flight, flight).measured(:damping).status != :departs
  wrong = Spring { ..flight, damping: 0.25 }
  expect case_between(flight, wrong).measured(:damping).status == :departs
}

// These are in thousandths, of a damping ratio or of a degree.
type AnyDamping = Int where 30 <= it <= 950
type Gain = Int where -10_000 <= it <= 10_000
type Noise = Int where 0 <= it <= 150

table Sensor | rounding: F64 {
  fine       | 0.0
  rounded    | 0.1
  coarse     | 0.25
}

data Flight { damping: AnyDamping, stroke: Stroke, noise: Noise, sensor: Sensor, seed: u16 }

fn Flight.spring(self) -> Spring {
  Spring {
    damping: F64(@damping) / 1000.0,
    stroke: @stroke,
    noise: F64(@noise) / 1000.0,
    rounding: @sensor.rounding,
    seed: @seed,
  }
}

fn departing_in(case: Case) -> List<Metric> {
  case.assess().outcomes[1].measurements.filter(it => it.status == :departs).map(it => it.metric)
}

fn departing(flight: Spring, simulator: Spring) -> List<Metric> {
  departing_in(case_between(flight, simulator))
}

type FewSeconds = Int where 5 <= it <= 30
type RowsARamp = Int where 2 <= it <= 10  // The control's ramp lasts a fifth of a second.

test "no figure of an exact model departs, however small the response is beside its noise" (
  flight: Flight,
  gain: Gain,
  seconds: FewSeconds,
  rows_a_ramp: RowsARamp,
) {
  set_time_limit(120s)
  for scale in [1000.0, 10_000.0] {
    spring = Spring {
      ..flight.spring(),
      gain: F64(gain) / scale,
      seconds,
      rows_a_second: 5 * rows_a_ramp,
    }

    expect departing(spring, spring) == []
  }
}

test "a lag or overshoot that's plainly wrong, or that one recording lacks, always departs" (
  flight: Flight,
) {
  set_time_limit(120s)
  spring = Spring { ..flight.spring(), stroke: :step }

  // The worse the readings are, the larger an error has to be before it's plain.
  sluggishness = 0.2 + 2.0 * spring.noise + spring.rounding / 2.0
  for changed in [Spring { ..spring, sluggishness }, Spring { ..spring, gain: 0.0 }] {
    expect departing(spring, changed).has(:lag) and departing(changed, spring).has(:lag)
  }

  (light, heavy) = (Spring { ..spring, damping: 0.3 }, Spring { ..spring, damping: 0.7 })
  expect departing(light, heavy).has(:overshoot) and departing(heavy, light).has(:overshoot)
}

test "a flicker while the control moves shows how coarse the sensor is for the swings that follow" {
  spring = Spring {
    damping: 0.03,
    stroke: :doublet,
    gain: 0.002,
    noise: 0.031,
    rounding: 0.25,
    seconds: 10,
    rows_a_second: 45,
  }

  expect departing(spring, spring) == []
}

test "a coarse sensor blurs the level that a flight ends at" {
  spring = each(
    Spring { damping: 0.138, gain: 6.027, rounding: 0.25, seconds: 5, rows_a_second: 30 },
    Spring { damping: 0.424, gain: -0.9951, noise: 0.066, rounding: 0.25, seed: 13, seconds: 9 },
  )
  expect departing(spring, spring) == []
}

test "swings that noise puts on either side of the limit aren't joined into one long one" {
  spring = Spring {
    damping: 0.03,
    stroke: :doublet,
    gain: 0.008,
    noise: 0.012,
    seconds: 13,
    rows_a_second: 40,
  }

  expect departing(spring, spring) == []
}

test "a blip in the flight's control doesn't make the simulator seem to oscillate alone" {
  spring = Spring { damping: 0.2, blip: 11.0 }
  expect departing(spring, spring) == []
}

test "wrong damping still departs if the pilot recovers before the recording ends" {
  spring = each(
    Spring { damping: 0.2, recovery: 14.0 },
    Spring { damping: 0.2, recovery: 14.9, control_noise: 0.25 },
  )
  expect departing(spring, Spring { ..spring, damping: 0.25 }) == [:damping]
}

type Tenths = Int where 0 <= it <= 300  // Of a second.
type LateTenths = Int where 150 <= it <= 300

test "whatever else the control does, damping departs just if it's wrong" (
  hundredths: LightDamping,
  stroke: Stroke,
  control_noise: Noise,
  blip: Tenths?,
  recovery: LateTenths?,
  seed: u16,
) {
  set_time_limit(120s)
  spring = Spring {
    damping: F64(hundredths) / 200.0,
    stroke,
    control_noise: F64(control_noise) / 400.0,
    blip: blip.map(it => F64(it) / 10.0),
    recovery: recovery.map(it => F64(it) / 10.0),
    seed,
    seconds: 30,
  }

  expect departing(spring, spring) == []
  expect departing(spring, Spring { ..spring, damping: spring.damping + 0.05 }).has(:damping)
}

test "a flicker at the end doesn't turn a pulse into a step" {
  spring = Spring {
    damping: 0.112,
    stroke: :doublet,
    gain: -0.0984,
    noise: 0.023,
    rounding: 0.1,
    seed: 14,
    seconds: 16,
    rows_a_second: 10,
  }

  expect departing(spring, spring) == []
}

// Both files have the same rows, and only the flight has noise.
fn on_same_rows(flight: Spring, simulator: Spring) -> Case {
  case_from(flight.flight_csv(), Spring { ..simulator, noise: 0.0 }.flight_csv())
}

test "noise of 0.15 deg on a step of 10 deg doesn't excuse a damping of 0.25 for 0.2" {
  flight = Spring { damping: 0.2, noise: 0.15, seed: each(0..12) }
  expect departing_in(on_same_rows(flight, Spring { ..flight, damping: 0.25 })) == [:damping]
}

test "noise of 0.1 deg on a step of 2 deg doesn't excuse a response that's 0.6 s late" {
  flight = Spring { damping: 0.8, gain: 2.0, noise: 0.1, seed: each(0..12) }
  expect departing_in(on_same_rows(flight, Spring { ..flight, sluggishness: 0.6 })) == [:lag]
}

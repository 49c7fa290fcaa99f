// A drift under the swings, as when a wing slowly drops in a Dutch roll.
import random
import ../examples/cases { Case, case_from }
import ../examples/ramps { csv_from, ramp }
import ./number { Number }

// The drift is in degrees a second, and the period is the one that's seen.
data Roll {
  damping: F64,
  drift: F64,
  size: F64 = 3.0,
  period: F64 = 3.0,
  seconds: Int = 20,
  noise: F64 = 0.0,
  rounding: F64 = 0.000001,
  seed: Int = 0,
}

fn Roll.csv(self, extra_seconds: Int) -> Text {
  frequency = (360.0).to_radians() / @period
  fading = @damping * frequency / (1.0 - @damping * @damping).sqrt()
  var dice = random.new(@seed)
  csv_from("Rudder (deg),Bank (deg)", -extra_seconds, @seconds + extra_seconds, 20, time => {
    since = max(0.0, time - 2.0)
    swing = @size * (-fading * since).exp() * (frequency * since).sin()
    bank = swing + @drift * since + @noise * dice.normal()
    [5.0 * (ramp(time, 2.0, 2.1) - ramp(time, 2.5, 2.6)), (bank / @rounding).round() * @rounding]
  })
}

fn case_between(flight: Roll, simulator: Roll) -> Case {
  case_from(flight.csv(0), simulator.csv(1))
}

fn is_about(found: (Number?, Number?), right: (F64, F64), slack: F64) -> Bool {
  found is (some(flown), some(simulated))
    and F64(flown).is_near(right.0, slack)
    and F64(simulated).is_near(right.1, slack)
}

fn expect_figures(case: Case, damping: (F64, F64), period: F64) {
  expect is_about(case.figures(:damping), damping, 0.005)
  expect is_about(case.figures(:period), (period, period), 0.05)
}

test "a drift doesn't pass wrong damping" {
  flight = Roll { damping: 0.1, drift: -1.0 }
  case = case_between(flight, Roll { ..flight, damping: 0.07 })
  expect_figures(case, (0.1, 0.07), 3.0)
  expect case.assess().verdict == :departs
}

test "a drift doesn't blame damping that's within its tolerance" {
  flight = Roll { damping: 0.1, drift: 1.0 }
  case = case_between(flight, Roll { ..flight, damping: 0.11 })
  expect_figures(case, (0.1, 0.11), 3.0)
  expect case.assess().verdict == :agrees
}

test "a drift doesn't make swings that grow seem to fade" {
  flight = Roll { damping: -0.02, drift: 1.0, size: 2.0, seconds: 11 }
  case = case_between(flight, flight)
  expect_figures(case, (-0.02, -0.02), 3.0)
  expect case.figures(:time_to_half) == (none, none)
}

test "period and damping leave a drift out, and lag and overshoot keep it" {
  (drift, lag, slack, overshoot): (F64, F64, F64, Number) =
    each((0.0, 0.08, 0.0001, 72.9), (-1.0, 4.475, 0.01, 33.5))
  roll = Roll { damping: 0.1, drift }
  case = case_between(roll, roll)
  expect case.figures(:period) == (3, 3) and case.figures(:damping) == (0.1, 0.1)
  expect is_about(case.figures(:lag), (lag, lag), slack)
  expect case.figures(:overshoot) == (overshoot, overshoot)
}

type Damping = Int where -30 <= it <= 300  // In thousandths.
type Drift = Int where -200 <= it <= 200   // In tenths of a degree a second.
type Period = Int where 30 <= it <= 80     // In tenths of a second.
type Cycles = Int where 3 <= it <= 10
type Noise = Int where 0 <= it <= 100  // In thousandths of a degree.

data Flight { damping: Damping, drift: Drift, period: Period, cycles: Cycles }

fn Flight.roll(self) -> Roll {
  Roll {
    damping: F64(@damping) / 1000.0,
    drift: F64(@drift) / 10.0,
    period: F64(@period) / 10.0,
    seconds: 2 + @cycles * @period / 10,
  }
}

test "a drift at any steady rate changes neither period nor damping, in either file" (
  flight: Flight,
  other_drift: Drift,
) {
  set_time_limit(120s)
  roll = flight.roll()
  for drift in [roll.drift, F64(other_drift) / 10.0] {
    case = case_between(roll, Roll { ..roll, drift })
    expect_figures(case, (roll.damping, roll.damping), roll.period)
  }
}

test "a drift doesn't blame an exact model's period or damping, with noise, rounding or no swings" (
  flight: Flight,
  noise: Noise,
  seed: u16,
) {
  set_time_limit(120s)
  for (size, rounding) in [(3.0, 0.001), (3.0, 0.1), (0.3, 0.001), (0.0, 0.001), (0.0, 0.1)] {
    exact = Roll { ..flight.roll(), size, drift: F64(flight.drift) / 9.9 }
    case = case_between(Roll { ..exact, noise: F64(noise) / 1000.0, rounding, seed }, exact)
    expect case.assess().outcomes[1].measurements[2..4].all(it => it.status != :departs)
  }
}

test "a drift doesn't excuse damping that's plainly wrong, in a noisy flight" (
  flight: Flight,
  seed: u16,
) {
  set_time_limit(120s)
  flown = Roll { ..flight.roll(), damping: F64(flight.damping) / 2000.0, noise: 0.03, seed }
  case = case_between(flown, Roll { ..flown, damping: flown.damping + 0.08, noise: 0.0 })
  expect case.measured(:damping).status == :departs
}

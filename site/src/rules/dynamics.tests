import random

const pi = 3.141592653589793

fn curve(formula: fn(F64) -> F64) -> List<Reading> {
  List.filled_by(1501, i => Reading { time: F64(i) / 50.0, value: formula(F64(i) / 50.0) })
}

fn step_at(start: F64) -> List<Reading> {
  curve(time => if time > start { 1.0 } else { 0.0 })
}

// The textbook's answer of a damped spring to a step at time 0, for a natural period of 4 s.
fn spring(time: F64, damping: F64) -> F64 {
  if time <= 0.0 { return 0.0 }
  (natural, root) = (pi / 2.0, (1.0 - damping * damping).sqrt())
  1.0 - (-damping * natural * time).exp() * (natural * root * time + damping.acos()).sin() / root
}

fn alone(control: List<Reading>, response: List<Reading>) -> Dynamics {
  measure(Curves { control, response }, Curves { control, response }, 0.0).flight
}

fn is_about(figure: F64?, expected: F64, slack: F64) -> Bool {
  figure is some(value) and (value - expected).abs() <= slack
}

test "a spring's overshoot, period and damping are the textbook's" {
  (damping, gain) = (each(0.03, 0.1, 0.2, 0.3), each(5.0, -0.02))
  root = (1.0 - damping * damping).sqrt()
  found = alone(step_at(2.0), curve(time => 70.0 + gain * spring(time - 2.0, damping)))
  expect is_about(found.overshoot?.value, 100.0 * (-pi * damping / root).exp(), 1.0)
  expect is_about(found.oscillation?.period, 4.0 / root, 0.02)
  expect is_about(found.oscillation?.damping_ratio(), damping, 0.002)
}

test "noise barely changes the period and the damping" (seed: u8) {
  var dice = random.new(seed)
  response = curve(time => spring(time - 2.0, 0.1) + 0.02 * (dice.float() - dice.float()))
  found = alone(step_at(2.0), response)
  expect is_about(found.oscillation?.period, 4.02, 0.05)
  expect is_about(found.oscillation?.damping_ratio(), 0.1, 0.005)
}

test "swings that halve every five seconds are said to" {
  swings = alone([], curve(time => (0.5).pow(time / 5.0) * (pi * time).sin())).oscillation
  expect is_about(swings?.time_to_half(), 5.0, 0.05)
}

test "swings that grow have negative damping, and never halve" {
  swings = alone(step_at(2.0), curve(time => spring(time - 2.0, -0.03))).oscillation
  expect is_about(swings?.damping_ratio(), -0.03, 0.002)
  expect swings?.time_to_half() is none
}

test "a late recorder doesn't change the lag, and a slow response does" {
  rise = curve(time => (time - 2.5).clamp(0.0, 2.0))
  late_rise = curve(time => (time - 3.5).clamp(0.0, 2.0))
  expect is_about(alone(step_at(2.0), rise).lag?.value, 0.995, 0.0001)
  expect is_about(alone(step_at(3.0), late_rise).lag?.value, 0.995, 0.0001)
  expect is_about(alone(step_at(2.0), late_rise).lag?.value, 1.995, 0.0001)
}

test "a response that comes back to trim overshoots by its swing to the other side" {
  response = curve(time => {
    4.0 * max(0.0, 1.0 - (time - 4.0).abs()) - max(0.0, 1.0 - (time - 6.0).abs())
  })

  expect is_about(alone(step_at(2.0), response).overshoot?.value, 25.0, 0.0001)
}

test "a response that creeps up has no overshoot and no oscillation" {
  found = alone(step_at(2.0), curve(time => 1.0 - (-max(0.0, time - 2.0)).exp()))
  expect is_about(found.overshoot?.value, 0.0, 0.001) and found.oscillation is none
}

test "a channel that never moves has nothing to measure" {
  nothing = Dynamics { lag: none, overshoot: none, oscillation: none }
  expect alone(step_at(2.0), each(curve(_ => 3.0), [])) == nothing
}

// It rises to 1 at time 4, and comes straight back down to `level`.
fn falls_back_to(level: F64) -> Curves {
  response = curve(time => if time < 4.0 { max(0.0, time - 3.0) } else { max(level, 5.0 - time) })
  Curves { control: step_at(2.0), response }
}

test "like responses have like overshoots, though one is nearer a pulse and one a step" {
  found = measure(falls_back_to(0.24), falls_back_to(0.26), 0.0)
  expect is_about(found.flight.overshoot?.value, 100.0 * 0.24 / 0.76, 0.001)
  expect is_about(found.simulator.overshoot?.value, 100.0 * 0.26 / 0.74, 0.001)
}

test "a simulator that all but misses the airplane's step has no overshoot" {
  expect is_about(
    measure(falls_back_to(0.5), falls_back_to(0.02), 0.0).simulator.overshoot?.value,
    4900.0,
    0.001,
  )
  expect measure(falls_back_to(0.5), falls_back_to(0.005), 0.0).simulator.overshoot is none
}

fn oscillations_in(
  flight: List<Reading>,
  simulator: List<Reading>,
) -> (Oscillation?, Oscillation?) {
  control = step_at(2.0)
  found =
    measure(Curves { control, response: flight }, Curves { control, response: simulator }, 0.0)
  (found.flight.oscillation, found.simulator.oscillation)
}

// Whether neither oscillates, or the flight's doubt covers its difference from the simulator's.
fn is_alike(flight: List<Reading>, simulator: List<Reading>) -> Bool {
  match oscillations_in(flight, simulator) {
    (some(flown), some(simulated)) => {
      (least, most) = flown.damping_range()
      least - 0.005 <= simulated.damping_ratio() <= most + 0.005
    }
    (flown, simulated) => flown is none and simulated is none
  }
}

test "a sensor's filter, its rounding or a drift doesn't make like responses differ" {
  (damping, seed) = (each(0.2, 0.3, 0.4, 0.45, 0.5, 0.6), each(0..5))
  exact = curve(time => 10.0 * spring(time - 2.0, damping))
  drifting = exact.map(it => Reading { ..it, value: it.value - 0.05 * it.time })
  var dice = random.new(seed), noise = 0.0, filtered = copy exact, noisy = copy drifting
  for i in 0..exact.size {
    noise = 0.8 * noise + 0.06 * dice.normal()
    filtered[i].value += noise
    noisy[i].value += 0.05 * dice.normal()
  }

  expect is_alike(filtered, exact)
  expect is_alike(noisy, drifting)
  expect is_alike(exact.map(it => Reading { ..it, value: (it.value * 3.0).round() / 3.0 }), exact)
}

test "a recording that ends before its third turn isn't said not to oscillate" {
  whole = curve(time => spring(time - 2.0, 0.2))
  expect oscillations_in(whole, whole).1 is not none
  expect oscillations_in(whole, whole.filter(it => it.time < 8.0)) == (none, none)
}

test "a simulator that goes on hunting after the airplane has settled is less damped" {
  flight = curve(time => spring(time - 2.0, 0.2))
  hunting = curve(time => spring(time - 2.0, 0.2) + 0.03 * spring(time - 2.0, 0.0))
  (some(flown), some(simulated)) = oscillations_in(flight, hunting) else panic("both oscillate")
  expect simulated.damping_range().1 < flown.damping_range().0 - 0.02
}

test "swings that grow from nothing are an oscillation that the airplane lacks" {
  flight = curve(time => spring(time - 2.0, 0.9))
  unstable = curve(time => spring(time - 2.0, 0.9) + 0.002 * spring(time - 2.0, -0.1))
  expect oscillations_in(flight, unstable) is (none, some(_))
}

// The tests from here on hold noise to just what README.md says that it excuses.

// The readings zigzag until 20 s. That sets the curve's noise exactly, and leaves the maneuver that
// follows clean, so its figures can be worked out by hand.
fn with_noise(take readings: List<Reading>, noise: F64) -> List<Reading> {
  for i in 25..1000 {
    readings[i].value += noise * if i % 2 == 0 { 0.375 } else { -0.375 }
  }

  readings
}

expect sensor.noise(with_noise(rise(1.0), 0.2)).is_near(0.2, 0.000001)

// It takes 2 s to reach its peak, from 22 s, and then 1 s to fall back by `overshoot` of the step.
fn rise(step: F64, overshoot: F64 = 0.0) -> List<Reading> {
  curve(time => {
    step * (
      (1.0 + overshoot) * ((time - 22.0) / 2.0).clamp(0.0, 1.0)
        - overshoot * (time - 24.0).clamp(0.0, 1.0)
    )
  })
}

fn rounded(readings: [Reading], step: F64) -> List<Reading> {
  readings.map(it => Reading { ..it, value: (it.value / step).round() * step })
}

// The control steps at 21 s.
fn answers(
  flight: List<Reading>,
  simulator: List<Reading>,
  tolerance: F64 = 0.0,
) -> Both<Dynamics> {
  control = step_at(21.0)
  measure(Curves { control, response: flight }, Curves { control, response: simulator }, tolerance)
}

// Whether a range reaches just so far to each side of its figure.
fn is_give_or_take(estimate: Estimate?, doubt: F64) -> Bool {
  found = estimate else return false
  (least, most) = found.range()
  (found.value - least).is_near(doubt, doubt / 100.0)
    and (most - found.value).is_near(doubt, doubt / 100.0)
}

type Thousandths = Int where 1 <= it <= 500
type Percent = Int where 0 <= it <= 200

test "lag and overshoot are measured once either response moves by over 15 times the worse noise" (
  thousandths: Thousandths,
) {
  noise = F64(thousandths) / 1000.0
  for times in [-15.1, -14.9, 14.9, 15.1] {
    (moving, still) = (rise(times * noise), rise(0.0))
    for (one, other) in [
      (with_noise(moving, noise), with_noise(moving, noise)),
      (with_noise(moving, noise), still),
      (moving, with_noise(still, noise)),
    ] {
      for found in [answers(one, other).flight, answers(other, one).simulator] {
        expect (found.lag is not none) == (times.abs() > 15.0)
        expect (found.overshoot is not none) == (times.abs() > 15.0)
      }
    }
  }
}

test "lag takes a move of over three times the rounding, which is never more than the tolerance" {
  var flickering = rise(0.0)
  flickering[100].value = 0.5
  (step, tolerance, is_measured) = each((1.49, 0.5, false), (1.51, 0.5, true), (1.49, 0.49, true))
  expect (answers(flickering, rise(step), tolerance: tolerance).simulator.lag is not none)
    == is_measured
}

test "a control moves if it goes over ten times its noise" {
  times = each(9.9, 10.1)
  expect (alone(with_noise(rise(times), 1.0), rise(1.0)).lag is not none) == (times > 10.0)
}

test "a blip is passed over only if it's under 7.5 times the noise" {
  times = each(7.4, 7.6)
  var response = with_noise(rise(20.0), 1.0)
  response[1075].value = times
  expect is_about(
    alone(step_at(21.0), response).lag?.value,
    if times > 7.5 { 0.5 } else { 1.5 },
    0.02,
  )
}

test "noise moves a crossing by three times itself, in the response and in the control" (
  of_response: Thousandths,
  of_control: Thousandths,
) {
  (noise, control_noise) = (F64(of_response) / 1000.0, F64(of_control) / 1000.0)
  response = with_noise(rise(10.0), noise)

  // The response changes by 5 a second, and the control by 4.
  (slip, control_slip) = (3.0 * noise / 5.0, 3.0 * control_noise / 4.0)
  expect is_give_or_take(alone(rise(-8.0), response).lag, slip)
  expect is_give_or_take(
    alone(with_noise(rise(-8.0), control_noise), response).lag,
    slip.hypot(control_slip),
  )
}

test "noise moves a peak by five times itself" (thousandths: Thousandths, percent: Percent) {
  (noise, overshoot) = (F64(thousandths) / 1000.0, F64(percent) / 100.0)
  response = with_noise(rise(10.0, overshoot: overshoot), noise)

  // Past 100%, it changes the share more by moving the step.
  expect is_give_or_take(
    alone(step_at(21.0), response).overshoot,
    100.0 * 5.0 * noise / 10.0 * max(1.0, overshoot),
  )
}

test "rounding moves a crossing by one step, and an overshoot by two" {
  // It rises by 5 a second, so that every stair is five rows long.
  response = rounded(rise(8.0, overshoot: 0.25), 0.5)
  found = answers(response, response, tolerance: 1.0).flight
  expect is_give_or_take(found.lag, 0.5 / 5.0)
  expect is_give_or_take(found.overshoot, 100.0 * 1.0 / 8.0)
}

test "a response that's still moving may settle one row's change and one rounding away" {
  var response = rounded(rise(10.0, overshoot: 0.25), 0.5)
  response[1500].value += 1.0
  found = answers(response, response, tolerance: 1.0).flight

  // That would change both the swing past the level and the step to it.
  expect is_give_or_take(found.overshoot, 100.0 * 1.5 * 1.25 / 10.0)
}

test "a response that oscillates settles at the middle of its swings, however it ends" {
  found = alone(step_at(2.0), curve(time => spring(time - 2.0, 0.03)))
  expect is_about(found.overshoot?.doubt, 0.0, 0.01)
}

test "swings of three roundings are measured, whether or not a control moves" {
  response = rounded(curve(time => 0.75 + 0.75 * (pi * time / 2.0).cos()), 0.5)
  curves = Curves { control: each(step_at(2.0), []), response }
  expect is_about(measure(curves, curves, 1.0).flight.oscillation?.period, 4.0, 0.05)
}

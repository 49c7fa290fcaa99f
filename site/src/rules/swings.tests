import random
import ./testing { curve_of }

fn turn_times(values: [F64]) -> List<F64> { turns_of(curve_of(values), 1.0).map(it => it.time) }

test "the swings end at one that's faint, one that's late, or the end of the curve" {
  expect turn_times([0.0, 8.0, -4.0, 2.0, 1.5, 1.6, 9.0, 0.0]) == [1.0, 2.0, 3.0]
  expect turn_times([0.0, 8.0, -4.0, 2.0, 1.0, 0.0, -1.0, 9.0]) == [1.0, 2.0, 3.0]
  expect turn_times([0.0, 8.0, -4.0, 2.0, -1.0]) == [1.0, 2.0, 3.0]
  expect turn_times([]).is_empty()
}

test "a curve that levels off hasn't turned" {
  expect turn_times([0.0, 8.0, -4.0, 0.0, -0.01, -0.01]) == [1.0, 2.0]
}

// It has one swing of size 10, which takes `seconds`.
fn one_swing(seconds: F64, noise: F64) -> Motion {
  values = [0.0, 10.0, 0.0, 10.0]
  curve = List.filled_by(4, i => Reading { time: F64(i) * seconds, value: values[i] })
  Motion { curve, noise, travel: 10.0 }
}

test "the quicker swing sets the smoothing, unless it only just stands out from its noise" {
  expect swing_time(one_swing(0.25, 0.5), one_swing(2.0, 0.0)) == 0.25
  expect swing_time(one_swing(0.25, 1.0), one_swing(2.0, 0.0)) == 2.0
  expect swing_time(one_swing(0.25, 1.0), one_swing(2.0, 1.0)) == 0.25
}

// The tests from here on hold noise to just what README.md says that it excuses.

test "the largest swing has to be over seven times the noise before smoothing" {
  noise = each(1.42, 1.43)
  expect (swing_time(one_swing(2.0, noise), one_swing(2.0, noise)) is not none)
    == (noise < 10.0 / 7.0)
}

fn size_of(values: [F64]) -> F64 { (values.sum(it => it * it) / F64(values.size)).sqrt() }

// The noise is estimated from a sample, which scatters, so this goes by the mean of eight draws.
test "a swing is blurred by five times the noise that's left after smoothing" {
  set_time_limit(120s)
  noise = each(0.01, 3.0)

  // Within half a second, there's no other row to smooth with.
  radius = each(0.5, 9.0)
  var dice = random.new(1), total = 0.0
  for _ in 0..8 {
    noisy = curve_of(List.filled_by(20_000, _ => noise * dice.normal()))
    found = Motion(noisy, 0.0, F64.infinity(), 0.0).smoothed(radius)
    total += found.blur / size_of(found.curve.map(it => it.value))
  }

  expect (total / 8.0).is_near(5.0, 0.4)
}

test "without noise, it's blurred by the least change in its readings" {
  motion = Motion(curve_of(List.filled(100, 7.0) + [7.5, 9.0]), 0.0, F64.infinity(), 0.0)
  expect motion.smoothed(2.0).blur == 0.5 and motion.travel == 2.0
}

// Swings of 1 s at 100 rows a second. Smoothing takes the mean of 41 rows, and leaves them this
// size.
// It also drops the first 20 rows, so the first peak is put there.
fn sine(size: F64) -> Motion {
  curve = List.filled_by(1001, i => {
    Reading {
      time: F64(i) / 100.0,
      value: size / 0.932 / 2.0 * (F64(i - 20) * 1.8).to_radians().cos(),
    }
  })

  Motion { curve, noise: 0.0, travel: size }
}

test "a swing counts once it's over ten times that noise, two roundings and 1% of the travel" {
  size = each(0.96, 1.04)
  clean = sine(size)
  worse = each(
    Motion { ..clean, noise: 0.1 * (41.0).sqrt() },
    Motion { ..clean, rounding: 0.5 },
    Motion { ..clean, travel: 100.0 },
  )

  for found in [find(worse, clean), find(clean, worse)] {
    expect (found.flight is not none, found.simulator is not none) == (size > 1.0, size > 1.0)
  }
}

test "the worse recording sets that limit, and the other adds nothing to it" {
  motion = Motion { ..sine(1.04), rounding: 0.5, travel: 100.0 }
  expect find(motion, motion) is Both { flight: some(_), simulator: some(_) }
}

test "one swings alone if it's 1.5 times the limit, and the other follows by less than a third" {
  (size, followed_by, is_alone) = each((1.56, 0.32, true), (1.44, 0.0, false), (1.56, 0.35, false))
  (one, other) = (Motion { ..sine(size), rounding: 0.5 }, sine(size * followed_by))
  expect (find(one, other).flight is not none, find(other, one).simulator is not none)
    == (is_alone, is_alone)
}

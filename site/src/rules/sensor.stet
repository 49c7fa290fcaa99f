// What a sensor adds to a curve. Noise is a standard deviation, and rounding is the least step that
// its readings can take. Together they make the blur.
import ./signal { Reading }

// Noise is taken to change a reading by up to this many times itself.
const noises_in_a_blur = 5.0

// The most that noise and rounding are taken to change a reading by.
pub fn blur(noise: F64, rounding: F64) -> F64 { max(noises_in_a_blur * noise, rounding) }

// A smooth curve has almost no third difference, where noise has one whose median size is about
// three deviations.
pub fn noise(curve: [Reading]) -> F64 {
  first = curve.find_where(it => it.row_change is none) else return 0.0
  rows = curve[first..curve.size - Int(curve.last()?.row_change is not none)]
  roughness = List.filled_by(max(0, rows.size - 3), i => {
    (rows[i + 3].value - rows[i].value - 3.0 * (rows[i + 2].value - rows[i + 1].value)).abs()
  })

  (signal.median(roughness) else 0.0) / 3.0
}

// The same for the noise that's left in means over so many seconds. A filtered sensor's noise is
// smooth from row to row, and only shows here. The curve itself isn't so smooth at this spacing, so
// it takes a sixth difference, whose median size is about twenty deviations.
pub fn slow_noise(curve: [Reading], seconds: F64) -> F64 {
  start = curve.first() else return 0.0
  stride = max(1, curve.count(it => start.time < it.time <= start.time + seconds))
  var values = signal.smoothed(curve, seconds / 2.0).map(it => it.value)
  for _ in 0..6 {
    values = List.filled_by(max(0, values.size - stride), i => values[i + stride] - values[i])
  }

  (signal.median(values.map(value => value.abs())) else 0.0) / 20.0
}

// The most that the rounding can be, which is the smallest change from one reading to the next.
pub fn possible_rounding(curve: [Reading]) -> F64 {
  steps = signal.changes(curve).map(step => step.abs())
  steps.filter(step => step > 0.0).min_by(step => step.ordered_bits()) else 0.0
}

// A steep drift makes every change large, but rounding still shows in how one differs from the
// next.
pub fn possible_rounding_despite_drift(curve: [Reading]) -> F64 {
  steps = signal.changes(curve)
  var least = possible_rounding(curve)
  for i in 1..steps.size {
    // Readings are whole millionths, so anything finer is the floats' own error.
    difference = (steps[i] - steps[i - 1]).abs()
    if difference > 0.0000005 { least = min(least, difference) }
  }

  least
}

// The possible rounding, if the curve ever jolts, as a rounded one does. A straight ramp has a
// smallest change too, but that says nothing of its sensor. A change of over `most` is taken to be
// real.
pub fn evident_rounding(curve: [Reading], most: F64) -> F64 {
  smallest = possible_rounding(curve)
  steps = signal.changes(curve)
  for i, step in steps {
    (before, after) = (steps.get(i - 1) else 0.0, steps.get(i + 1) else 0.0)
    jolt = (step - step.clamp(min(before, after), max(before, after))).abs()
    if smallest <= most and jolt > smallest / 2.0 { return smallest }
  }

  0.0
}

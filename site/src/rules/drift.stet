// Works out the steady drift of a curve, as a change a second.
import ./signal { Reading }

// The slope of the straight line that's nearest to a curve. It's only a first guess at the drift,
// since swings tilt it.
pub fn trend(curve: [Reading]) -> F64 {
  times = centered(curve.map(it => it.time))
  spread = dot(times, times)
  if spread > 0.0 { dot(times, centered(curve.map(it => it.value))) / spread } else { 0.0 }
}

// The drift under the swings that have these turns. However they fade or grow, each of their
// readings is the same mix of the two that are one and two strides before it. So the mix that fits
// best cancels them, and the slope that's left is the drift's.
pub fn under_swings(curve: [Reading], turns: [Reading]) -> F64? {
  (first, last) = (turns[0].time, turns[turns.size - 1].time)
  swing_time = (last - first) / F64(turns.size - 1)
  rows = curve.filter(it => first - swing_time / 5.0 <= it.time <= last + swing_time)
  stride = max(1, rows.count(it => first <= it.time < first + swing_time) / 3)
  part = means(rows, stride)
  size = part.size - 2 * stride
  if size < 5 { return none }
  (early, middle, late) = (part[..size], part[stride..stride + size], part[2 * stride..])

  // This solves late = a * early + b * middle by least squares, with each one's trend taken out.
  (x, y, z) = (without_trend(early), without_trend(middle), without_trend(late))
  determinant = dot(x, x) * dot(y, y) - dot(x, y) * dot(x, y)
  a = (dot(x, z) * dot(y, y) - dot(y, z) * dot(x, y)) / determinant
  b = (dot(y, z) * dot(x, x) - dot(x, z) * dot(x, y)) / determinant

  // A mix that all but cancels a straight line too says nothing of one.
  kept = 1.0 - a - b
  if not (determinant > 0.0 and kept > 0.1) { return none }
  (trend(late) - a * trend(early) - b * trend(middle)) / kept
}

pub fn taken_out(curve: [Reading], rate: F64) -> List<Reading> {
  curve.map(it => Reading { ..it, value: it.value - rate * it.time })
}

// The mean of each run of so many rows. Those within so many seconds would vary in number, which
// the fit would take for noise.
fn means(curve: [Reading], rows: Int) -> List<Reading> {
  var found = List<Reading>(), time = 0.0, value = 0.0
  for i, reading in curve {
    (time, value) = (time + reading.time, value + reading.value)
    if i + 1 < rows { continue }
    found.push(Reading { time: time / F64(rows), value: value / F64(rows) })
    (time, value) = (time - curve[i + 1 - rows].time, value - curve[i + 1 - rows].value)
  }

  found
}

fn without_trend(curve: [Reading]) -> List<F64> {
  centered(taken_out(curve, trend(curve)).map(it => it.value))
}

fn centered(values: [F64]) -> List<F64> {
  mean = values.sum() / F64(values.size)
  values.map(value => value - mean)
}

fn dot(a: [F64], b: [F64]) -> F64 {
  var total = 0.0
  for i, value in a { total += value * b[i] }
  total
}

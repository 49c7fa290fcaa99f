// The plain features of a curve. Measurements are estimates, so they're worked out in floats.
import ./judged_time { JudgedTime }
import ./trace { Trace }

// A window's end that falls between two rows has the change from one to the other as `row_change`.
// It's no reading of the sensor's, so it says nothing of how noisy or how coarse that is.
pub data Reading { time: F64, value: F64, row_change: F64? = none }

// A trace's readings in the judged time, without the blanks.
pub fn curve_in(trace: Trace, judged: JudgedTime) -> List<Reading> {
  judged.samples(trace).filter_map(sample => {
    is_end = sample.time == judged.from or sample.time == judged.to
    change = if is_end { trace.change_across(sample.time) } else { none }
    Reading {
      time: F64(sample.time),
      value: F64(try sample.value),
      row_change: change.map(it => F64(it)),
    }
  })
}

// The change from each row to the next.
pub fn changes(curve: [Reading]) -> List<F64> {
  List.filled_by(max(0, curve.size - 1), i => {
    curve[i].row_change else curve[i + 1].row_change else (curve[i + 1].value - curve[i].value)
  })
}

pub fn median(values: [F64]) -> F64? {
  var sorted: List<F64> = copy values
  sorted.sort_with((a, b) => a < b)
  sorted.get(values.size / 2).map(value => value)
}

// The value that a curve ends at.
pub fn closing_level(curve: [Reading]) -> F64? { level(curve.last_items(curve.size / 50 + 1)) }

pub fn level(curve: [Reading]) -> F64? { median(curve.map(it => it.value)) }

// How far a curve gets from a level, in either direction.
pub fn reach(curve: [Reading], level: F64) -> F64 {
  var furthest = 0.0
  for reading in curve { furthest = max(furthest, (reading.value - level).abs()) }
  furthest
}

// When a curve first gets so far from a level, in either direction.
pub fn time_to_leave(curve: [Reading], level: F64, distance: F64) -> F64? {
  i = try curve.find_where(it => (it.value - level).abs() >= distance)
  if i == 0 { return curve[0].time }
  (before, after) = (curve[i - 1], curve[i])
  edge = level + distance.copysign(after.value - level)
  before.time + (after.time - before.time) * (edge - before.value) / (after.value - before.value)
}

// The peaks and troughs in turn. One counts only if the curve comes to it and leaves it by more
// than `ripple`, so neither end of the curve does.
pub fn turning_points(curve: [Reading], ripple: F64) -> List<Reading> {
  start = curve.first() else return []
  first_move = curve.find_where(it => (it.value - start.value).abs() > ripple) else return []
  var turns = List<Reading>(), extreme = curve[first_move]
  var direction = (extreme.value - start.value).sign()
  for reading in curve[first_move..] {
    progress = (reading.value - extreme.value) * direction
    if progress < -ripple {
      turns.push(extreme)
      direction = -direction
    }

    if progress > 0.0 or progress < -ripple { extreme = reading }
  }

  turns
}

// Each reading becomes the mean of those within `radius` seconds of it.
pub fn smoothed(curve: [Reading], radius: F64) -> List<Reading> {
  var means = List<Reading>(), from = 0, to = 0, total = 0.0
  for reading in curve {
    while to < curve.size and curve[to].time <= reading.time + radius {
      total += curve[to].value
      to += 1
    }

    while curve[from].time < reading.time - radius {
      total -= curve[from].value
      from += 1
    }

    means.push(Reading { time: reading.time, value: total / F64(to - from) })
  }

  means
}

// The first reading from a time on, or the last of all if the curve has ended by then.
pub fn reading_from(curve: [Reading], time: F64) -> Reading? {
  curve.first_where(it => it.time >= time) else curve.last()
}

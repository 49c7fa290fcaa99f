// The features of a noisy curve. Measurements are estimates, so they're worked out in floats.
import ./judged_time { JudgedTime }
import ./trace { Trace }

// A window's end that falls between two rows has the change from one to the other as `row_change`.
// It's no reading of the sensor's, so it says nothing of how noisy or how coarse that is.
pub data Reading { time: F64, value: F64, row_change: F64? = none }

// A trace's readings in the judged time, without the blanks.
pub fn curve_in(trace: Trace, judged: JudgedTime) -> List<Reading> {
  judged.samples(trace).filter_map(sample => {
    is_end = sample.time == judged.from or sample.time == judged.to
    change = if is_end { trace.change_across(sample.time) } else { none }
    Reading {
      time: F64(sample.time),
      value: F64(try sample.value),
      row_change: change.map(it => F64(it)),
    }
  })
}

// The change from each row to the next.
pub fn changes(curve: [Reading]) -> List<F64> {
  List.filled_by(max(0, curve.size - 1), i => {
    curve[i].row_change else curve[i + 1].row_change else (curve[i + 1].value - curve[i].value)
  })
}

pub fn median(values: [F64]) -> F64? {
  var sorted: List<F64> = copy values
  sorted.sort_with((a, b) => a < b)
  sorted.get(values.size / 2).map(value => value)
}

// The readings before a curve first moves, however slowly it does. It has moved once two in a row
// are over three times its noise, and over `least`, from where it began. It set off when it was
// last at that level.
pub fn steady_start(curve: [Reading], least: F64 = 0.0) -> [Reading] {
  first = level(curve.first_items(3)) else return curve
  clear = max(least, 3.0 * noise(curve))
  for away in 1..curve.size - 1 {
    if curve[away..=away + 1].any(it => (it.value - first).abs() <= clear) { continue }
    opening = level(curve[..min(away, 9)]) else panic("there's a reading before it")
    direction = (curve[away].value - opening).sign()
    last = curve[..away].find_last_where(it => (it.value - opening) * direction <= 0.0)
      else panic("the median is one of them")
    return curve[..=last]
  }

  curve
}

// The value that a curve starts from, and the one that it ends at.
pub fn opening_level(curve: [Reading]) -> F64? { level(steady_start(curve)) }

pub fn closing_level(curve: [Reading]) -> F64? { level(curve.last_items(curve.size / 50 + 1)) }

pub fn level(curve: [Reading]) -> F64? { median(curve.map(it => it.value)) }

// An estimate of the noise's standard deviation. A smooth curve has almost no third difference,
// where noise has one whose median size is about three deviations.
pub fn noise(curve: [Reading]) -> F64 {
  first = curve.find_where(it => it.row_change is none) else return 0.0
  rows = curve[first..curve.size - Int(curve.last()?.row_change is not none)]
  roughness = List.filled_by(max(0, rows.size - 3), i => {
    (rows[i + 3].value - rows[i].value - 3.0 * (rows[i + 2].value - rows[i + 1].value)).abs()
  })

  (median(roughness) else 0.0) / 3.0
}

// The same for the noise that's left in means over so many seconds. A filtered sensor's noise is
// smooth from row to row, and only shows here. The curve itself isn't so smooth at this spacing, so
// it takes a sixth difference, whose median size is about twenty deviations.
pub fn slow_noise(curve: [Reading], seconds: F64) -> F64 {
  start = curve.first() else return 0.0
  stride = max(1, curve.count(it => start.time < it.time <= start.time + seconds))
  var values = smoothed(curve, seconds / 2.0).map(it => it.value)
  for _ in 0..6 {
    values = List.filled_by(max(0, values.size - stride), i => values[i + stride] - values[i])
  }

  (median(values.map(value => value.abs())) else 0.0) / 20.0
}

// The smallest change from one reading to the next, which shows how coarsely they were rounded.
pub fn resolution(curve: [Reading]) -> F64 {
  steps = changes(curve).map(step => step.abs())
  steps.filter(step => step > 0.0).min_by(step => step.ordered_bits()) else 0.0
}

// A steep drift makes every change large, but rounding still shows in how one differs from the
// next.
pub fn resolution_despite_drift(curve: [Reading]) -> F64 {
  steps = changes(curve)
  var least = resolution(curve)
  for i in 1..steps.size {
    // Readings are whole millionths, so anything finer is the floats' own error.
    difference = (steps[i] - steps[i - 1]).abs()
    if difference > 0.0000005 { least = min(least, difference) }
  }

  least
}

// The resolution, if the curve ever jolts, as a rounded one does. A straight ramp has a smallest
// change too, but that says nothing of its sensor. A change of over `most` is taken to be real.
pub fn rounding(curve: [Reading], most: F64) -> F64 {
  smallest = resolution(curve)
  steps = changes(curve)
  for i, step in steps {
    (before, after) = (steps.get(i - 1) else 0.0, steps.get(i + 1) else 0.0)
    jolt = (step - step.clamp(min(before, after), max(before, after))).abs()
    if smallest <= most and jolt > smallest / 2.0 { return smallest }
  }

  0.0
}

// How far a curve gets from a level, in either direction.
pub fn reach(curve: [Reading], level: F64) -> F64 {
  var furthest = 0.0
  for reading in curve { furthest = max(furthest, (reading.value - level).abs()) }
  furthest
}

// When a curve first gets so far from a level, in either direction.
pub fn time_to_leave(curve: [Reading], level: F64, distance: F64) -> F64? {
  i = try curve.find_where(it => (it.value - level).abs() >= distance)
  if i == 0 { return curve[0].time }
  (before, after) = (curve[i - 1], curve[i])
  edge = level + distance.copysign(after.value - level)
  before.time + (after.time - before.time) * (edge - before.value) / (after.value - before.value)
}

// The peaks and troughs in turn. One counts only if the curve comes to it and leaves it by more
// than `ripple`, so neither end of the curve does.
pub fn turning_points(curve: [Reading], ripple: F64) -> List<Reading> {
  start = curve.first() else return []
  first_move = curve.find_where(it => (it.value - start.value).abs() > ripple) else return []
  var turns = List<Reading>(), extreme = curve[first_move]
  var direction = (extreme.value - start.value).sign()
  for reading in curve[first_move..] {
    progress = (reading.value - extreme.value) * direction
    if progress < -ripple {
      turns.push(extreme)
      direction = -direction
    }

    if progress > 0.0 or progress < -ripple { extreme = reading }
  }

  turns
}

// Each reading becomes the mean of those within `radius` seconds of it.
pub fn smoothed(curve: [Reading], radius: F64) -> List<Reading> {
  var means = List<Reading>(), from = 0, to = 0, total = 0.0
  for reading in curve {
    while to < curve.size and curve[to].time <= reading.time + radius {
      total += curve[to].value
      to += 1
    }

    while curve[from].time < reading.time - radius {
      total -= curve[from].value
      from += 1
    }

    means.push(Reading { time: reading.time, value: total / F64(to - from) })
  }

  means
}

// A curve is said to begin moving when it has gone this much of the furthest that it goes.
const onset_share = 0.25

// Noise may have moved the time, either way, by as much as `doubt`.
pub data Onset { time: F64, doubt: F64 }

// When a curve begins to move from a level, or none if it moves no more than its noise and the
// rounding of its readings could make it.
pub fn onset(curve: [Reading], level: F64, rounded_by: F64) -> Onset? {
  (travel, hiss) = (reach(curve, level), noise(curve))
  clear = 1.5 * blur(hiss, rounded_by)
  if travel <= 2.0 * blur(hiss, rounded_by) { return none }
  (distance, slack) = (travel * onset_share, max(3.0 * hiss, rounded_by))
  time = time_to_set_off(curve, level, distance, clear)
  earliest = time_to_set_off(curve, level, distance - slack, clear)
  latest = time_to_set_off(curve, level, distance + slack, clear)
  Onset { time, doubt: max(time - earliest, latest - time) }
}

// The most that noise and rounding are taken to change a reading by.
pub fn blur(hiss: F64, rounded_by: F64) -> F64 { max(5.0 * hiss, rounded_by) }

// When a curve gets so far from a level, on its way to being `clear` of it, which no blip is.
fn time_to_set_off(curve: [Reading], level: F64, distance: F64, clear: F64) -> F64 {
  away = curve.find_where(it => (it.value - level).abs() >= max(distance, clear))
    else panic("its travel is further")
  from = curve[..away].find_last_where(it => (it.value - level).abs() < distance) else 0
  time_to_leave(curve[from..], level, distance) else panic("it's that far by `away`")
}

// When a control begins to move, and when it has come to rest.
pub data Input { onset: F64, onset_doubt: F64 = 0.0, rest: F64 }

pub fn input(control: [Reading]) -> Input? {
  (opening, closing) = (try opening_level(control), try closing_level(control))
  began = try onset(control, opening, 0.0)
  slack = slack_in(control)
  last_away = control.last_where(it => (it.value - closing).abs() > slack)
  Input {
    onset: began.time,
    onset_doubt: began.doubt,
    rest: max(began.time, last_away?.time else began.time),
  }
}

// How far a control may stray and still count as held.
fn slack_in(control: [Reading]) -> F64 {
  max(reach(control, opening_level(control) else 0.0) / 10.0, blur(noise(control), 0.0))
}

// A time for which a control is held still, in seconds from its onset.
pub data Hold { from: F64, to: F64 }

pub fn Hold.seconds(self) -> F64 { @to - @from }

// The longest of them between a control's onset and its coming to rest.
pub fn longest_hold(control: [Reading], input: Input) -> Hold {
  slack = slack_in(control)
  during = control.filter(it => input.onset <= it.time <= input.rest)
  var longest = Hold { from: 0.0, to: 0.0 }, start = during.first() else return longest
  for reading in during {
    if (reading.value - start.value).abs() > slack { start = reading }
    hold = Hold { from: start.time - input.onset, to: reading.time - input.onset }
    if hold.seconds() > longest.seconds() { longest = hold }
  }

  longest
}

// The first reading from a time on, or the last of all if the curve has ended by then.
pub fn reading_from(curve: [Reading], time: F64) -> Reading? {
  curve.first_where(it => it.time >= time) else curve.last()
}

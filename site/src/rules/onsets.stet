// Finds how long a curve is steady, and when it begins to move.
import ./sensor
import ./signal { Reading }

// A curve is said to begin moving when it has gone this much of the furthest that it goes.
const onset_share = 0.25

// Noise alone is taken to put a curve up to this many times itself to either side of a level.
const noises_in_a_wobble = 3.0

// A curve doesn't move unless it goes over this many blurs, and a blip is under this many.
const blurs_in_a_move = 2.0
const blurs_in_a_blip = 1.5

// The readings before a curve first moves, however slowly it does. It has moved once two in a row
// are over a wobble, and over `least`, from where it began. It set off when it was last at that
// level.
pub fn steady_start(curve: [Reading], least: F64 = 0.0) -> [Reading] {
  first = signal.level(curve.first_items(3)) else return curve
  clear = max(least, noises_in_a_wobble * sensor.noise(curve))
  for away in 1..curve.size - 1 {
    if curve[away..=away + 1].any(it => (it.value - first).abs() <= clear) { continue }
    opening = signal.level(curve[..min(away, 9)]) else panic("there's a reading before it")
    direction = (curve[away].value - opening).sign()
    last = curve[..away].find_last_where(it => (it.value - opening) * direction <= 0.0)
      else panic("the median is one of them")
    return curve[..=last]
  }

  curve
}

// The value that a curve starts from.
pub fn opening_level(curve: [Reading]) -> F64? { signal.level(steady_start(curve)) }

// Noise may have moved the time, either way, by as much as `doubt`.
pub data Onset { time: F64, doubt: F64 }

// When a curve begins to move from a level, or none if it moves no more than its noise and the
// rounding of its readings could make it.
pub fn find(curve: [Reading], level: F64, rounding: F64) -> Onset? {
  (travel, noise) = (signal.reach(curve, level), sensor.noise(curve))
  blur = sensor.blur(noise, rounding)
  if travel <= blurs_in_a_move * blur { return none }
  (distance, slack) = (travel * onset_share, max(noises_in_a_wobble * noise, rounding))
  clear = blurs_in_a_blip * blur
  time = time_to_set_off(curve, level, distance, clear)
  earliest = time_to_set_off(curve, level, distance - slack, clear)
  latest = time_to_set_off(curve, level, distance + slack, clear)
  Onset { time, doubt: max(time - earliest, latest - time) }
}

// When a curve gets so far from a level, on its way to being `clear` of it, which no blip is.
fn time_to_set_off(curve: [Reading], level: F64, distance: F64, clear: F64) -> F64 {
  away = curve.find_where(it => (it.value - level).abs() >= max(distance, clear))
    else panic("its travel is further")
  from = curve[..away].find_last_where(it => (it.value - level).abs() < distance) else 0
  signal.time_to_leave(curve[from..], level, distance) else panic("it's that far by `away`")
}

// Finds the swings that follow the control's input.
import ./signal { Point }

// The swings end at the first that's no larger than `limit`, or is late. Whatever comes after that
// is something else, such as the noise in a long, quiet recording.
pub fn turns_of(curve: [Point], limit: F64) -> List<Point> {
  var turns = signal.turning_points(curve, limit)
  turns.truncate(2)
  while turns.size >= 2 {
    (before, last) = (turns[turns.size - 2], turns[turns.size - 1])
    turns.push(next_turn(curve, before, last, limit) else break)
  }

  turns
}

// The furthest that the curve swings back, given twice as long as the swing before took. The swing
// after it may be far too faint to count, but the curve does have to turn, and not just level off.
fn next_turn(curve: [Point], before: Point, last: Point, limit: F64) -> Point? {
  deadline = last.time + 2.0 * (last.time - before.time)
  from = curve.partition_point(point => point.time < last.time)
  stretch = curve[from..curve.partition_point(point => point.time <= deadline)]
  direction = (before.value - last.value).sign()
  var furthest = last
  for point in stretch {
    if (point.value - furthest.value) * direction >= 0.0 { furthest = point }
  }

  has_turned = stretch.any(
    it => it.time > furthest.time and (furthest.value - it.value) * direction > limit / 10.0
  )
  if has_turned and (furthest.value - last.value).abs() > limit { furthest } else { none }
}

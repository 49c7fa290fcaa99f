fn each_second(values: [F64]) -> List<Point> {
  List.filled_by(values.size, i => Point { time: F64(i), value: values[i] })
}

fn turn_times(values: [F64]) -> List<F64> { turns_of(each_second(values), 1.0).map(it => it.time) }

test "the swings end at one that's faint, one that's late, or the end of the curve" {
  expect turn_times([0.0, 8.0, -4.0, 2.0, 1.5, 1.6, 9.0, 0.0]) == [1.0, 2.0, 3.0]
  expect turn_times([0.0, 8.0, -4.0, 2.0, 1.0, 0.0, -1.0, 9.0]) == [1.0, 2.0, 3.0]
  expect turn_times([0.0, 8.0, -4.0, 2.0, -1.0]) == [1.0, 2.0, 3.0]
  expect turn_times([]).is_empty()
}

test "a curve that levels off hasn't turned" {
  expect turn_times([0.0, 8.0, -4.0, 0.0, -0.01, -0.01]) == [1.0, 2.0]
}

// It has one swing of size 10, which takes `seconds`.
fn one_swing(seconds: F64, noise: F64) -> Motion {
  values = [0.0, 10.0, 0.0, 10.0]
  curve = List.filled_by(4, i => Point { time: F64(i) * seconds, value: values[i] })
  Motion { curve, noise, travel: 10.0 }
}

test "the quicker swing sets the smoothing, unless it only just stands out from its noise" {
  expect swing_time(one_swing(0.25, 0.5), one_swing(2.0, 0.0)) == 0.25
  expect swing_time(one_swing(0.25, 1.0), one_swing(2.0, 0.0)) == 2.0
  expect swing_time(one_swing(0.25, 1.0), one_swing(2.0, 1.0)) == 0.25
}

import ./testing { curve_of }

test "ripples and the ends of a curve aren't turning points" {
  curve = curve_of([0.0, 3.0, 2.5, 5.0, 1.0, -2.0, -1.5, -1.8, 1.0, 2.0])
  expect turning_points(curve, 1.0).map(it => (it.time, it.value)) == [(3.0, 5.0), (5.0, -2.0)]
  expect turning_points([], 1.0).is_empty() and turning_points(curve, 9.0).is_empty()
}

test "the time to leave a level is found between samples, in either direction" {
  expect time_to_leave(curve_of([1.0, 1.0, 5.0]), 1.0, 1.0) == 1.25
  expect time_to_leave(curve_of([1.0, 0.0, -4.0]), 1.0, 3.0) == 1.5
  expect time_to_leave(curve_of([1.0, 2.0]), 1.0, 3.0) is none
}

test "smoothing takes the mean of a point's neighbors" {
  expect smoothed(curve_of([0.0, 6.0, 0.0, 3.0]), 1.0) == curve_of([3.0, 2.0, 3.0, 1.5])
}

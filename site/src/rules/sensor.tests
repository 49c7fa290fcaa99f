import random
import ./judged_time { JudgedTime }
import ./signal { curve_in }
import ./testing { curve_of, each_second, window }

test "the noise that's left in means is found, even under a large swing" {
  var dice = random.new(1)
  curve = curve_of(List.filled_by(5000, i => 20.0 * (F64(i) / 20.0).sin() + dice.normal()))
  expect slow_noise(curve, 9.0).is_near(1.0 / 3.0, 0.04)
}

test "readings that were rounded show the most that their rounding can be" {
  expect possible_rounding(curve_of([1.0, 1.0, 2.5, 2.0, 2.0])) == 0.5
    and possible_rounding([]) == 0.0
}

test "a flicker or a stair shows a sensor's rounding, and a straight ramp or a large step doesn't" {
  flicker = curve_of([1.0, 1.0, 1.5, 1.0, 1.0])
  expect evident_rounding(each(flicker, curve_of([1.0, 1.0, 1.5, 1.5, 2.5])), 1.0) == 0.5
  expect evident_rounding(curve_of([1.0, 1.0, 1.5, 2.0, 2.5, 2.5]), 1.0) == 0.0
  expect evident_rounding(curve_of(each([1.5, 1.0, 1.0], [1.0, 1.0, 1.5])), 1.0) == 0.5
  expect evident_rounding(curve_of([1.0, 1.5, 2.0, 3.0, 3.5, 4.0]), 1.0) == 0.5
  expect evident_rounding(flicker, 0.4) == 0.0
}

test "a window's ends are read between rows, and change neither the noise nor the rounding" {
  stairs = each_second([0, 1, 1, 2, 2, 3, 3, 4])
  curve = curve_in(stairs, window(0.75, 6.5))
  expect curve.map(it => it.value) == [0.75, 1.0, 1.0, 2.0, 2.0, 3.0, 3.0, 3.5]
  expect possible_rounding(curve) == 1.0 and evident_rounding(curve, 1.0) == 1.0
  expect noise(curve_in(stairs, window(0.75, 3.5))) == 0.0
  expect noise(curve_in(stairs, window(1.25, 1.75))) == 0.0
  expect curve_in(stairs, window(1, 6))
    == curve_in(stairs, JudgedTime { from: 1, to: 6, is_window: false })
}

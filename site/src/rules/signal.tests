import random
import ./testing { curve_of, each_second, window }

test "ripples and the ends of a curve aren't turning points" {
  curve = curve_of([0.0, 3.0, 2.5, 5.0, 1.0, -2.0, -1.5, -1.8, 1.0, 2.0])
  expect turning_points(curve, 1.0).map(it => (it.time, it.value)) == [(3.0, 5.0), (5.0, -2.0)]
  expect turning_points([], 1.0).is_empty() and turning_points(curve, 9.0).is_empty()
}

test "the time to leave a level is found between samples, in either direction" {
  expect time_to_leave(curve_of([1.0, 1.0, 5.0]), 1.0, 1.0) == 1.25
  expect time_to_leave(curve_of([1.0, 0.0, -4.0]), 1.0, 3.0) == 1.5
  expect time_to_leave(curve_of([1.0, 2.0]), 1.0, 3.0) is none
}

test "smoothing takes the mean of a point's neighbors" {
  expect smoothed(curve_of([0.0, 6.0, 0.0, 3.0]), 1.0) == curve_of([3.0, 2.0, 3.0, 1.5])
}

test "a pulse begins a quarter of the way up, and rests once it's back" {
  pulse = curve_of([2.0, 2.0, 2.0, 2.0, 2.0, 6.0, 6.0, 2.0, 2.0, 2.0, 2.0, 2.0, 2.0, 2.0, 2.0])
  expect input(pulse) == Input { onset: 4.25, rest: 6.0 }
}

test "a control that's still, or only noisy, has no input" {
  var dice = random.new(1)
  hiss = curve_of(List.filled_by(2000, _ => dice.float() - dice.float()))
  expect noise(hiss).is_near(0.408, 0.04)
  expect input(each(hiss, curve_of([1.0, 1.0, 1.0]), [])) is none
}

test "the noise that's left in means is found, even under a large swing" {
  var dice = random.new(1)
  curve = curve_of(List.filled_by(5000, i => 20.0 * (F64(i) / 20.0).sin() + dice.normal()))
  expect slow_noise(curve, 9.0).is_near(1.0 / 3.0, 0.04)
}

test "readings that were rounded show their resolution" {
  expect resolution(curve_of([1.0, 1.0, 2.5, 2.0, 2.0])) == 0.5 and resolution([]) == 0.0
}

test "a flicker or a stair shows a sensor's rounding, and a straight ramp or a large step doesn't" {
  flicker = curve_of([1.0, 1.0, 1.5, 1.0, 1.0])
  expect rounding(each(flicker, curve_of([1.0, 1.0, 1.5, 1.5, 2.5])), 1.0) == 0.5
  expect rounding(curve_of([1.0, 1.0, 1.5, 2.0, 2.5, 2.5]), 1.0) == 0.0
  expect rounding(curve_of(each([1.5, 1.0, 1.0], [1.0, 1.0, 1.5])), 1.0) == 0.5
  expect rounding(curve_of([1.0, 1.5, 2.0, 3.0, 3.5, 4.0]), 1.0) == 0.5
  expect rounding(flicker, 0.4) == 0.0
}

test "a blip of noise isn't the onset of a move that comes later" {
  var dice = random.new(1)
  var curve = curve_of(List.filled_by(400, i => F64(i / 300) * 12.0 + dice.normal()))
  curve[100].value = 4.2
  expect onset(curve, 0.0, 0.0) is some(found) and 298.0 < found.time < 300.0
  flickering = curve_of([0.0, 0.0, 1.0] + List.filled(20, 0.0) + [1.0, 2.0, 3.0, 4.0])
  expect onset(flickering, 0.0, 1.0)?.time == 23.0
}

test "the longest hold is found between a control's moves" {
  control = curve_of([0.0, 0.0, 0.0, 4.0, 4.0] + List.filled(9, -4.0) + List.filled(20, 0.0))
  expect longest_hold(control, Input { onset: 2.25, rest: 13.0 }) == Hold { from: 2.75, to: 10.75 }
}

test "a window's ends are read between rows, and change neither the noise nor the rounding" {
  stairs = each_second([0, 1, 1, 2, 2, 3, 3, 4])
  curve = curve_in(stairs, window(0.75, 6.5))
  expect curve.map(it => it.value) == [0.75, 1.0, 1.0, 2.0, 2.0, 3.0, 3.0, 3.5]
  expect resolution(curve) == 1.0 and rounding(curve, 1.0) == 1.0
  expect noise(curve_in(stairs, window(0.75, 3.5))) == 0.0
  expect noise(curve_in(stairs, window(1.25, 1.75))) == 0.0
  expect curve_in(stairs, window(1, 6))
    == curve_in(stairs, JudgedTime { from: 1, to: 6, is_window: false })
}

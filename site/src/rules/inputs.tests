import random
import ./testing { curve_of }

test "a pulse begins a quarter of the way up, and rests once it's back" {
  pulse = curve_of([2.0, 2.0, 2.0, 2.0, 2.0, 6.0, 6.0, 2.0, 2.0, 2.0, 2.0, 2.0, 2.0, 2.0, 2.0])
  expect find(pulse) == Input { onset: 4.25, rest: 6.0 }
}

test "a control that's still, or only noisy, has no input" {
  var dice = random.new(1)
  noisy = curve_of(List.filled_by(2000, _ => dice.float() - dice.float()))
  expect sensor.noise(noisy).is_near(0.408, 0.04)
  expect find(each(noisy, curve_of([1.0, 1.0, 1.0]), [])) is none
}

test "the longest hold is found between a control's moves" {
  control = curve_of([0.0, 0.0, 0.0, 4.0, 4.0] + List.filled(9, -4.0) + List.filled(20, 0.0))
  expect longest_hold(control, Input { onset: 2.25, rest: 13.0 }) == Hold { from: 2.75, to: 10.75 }
}

import random
import ./testing { curve_of }

test "a blip of noise isn't the onset of a move that comes later" {
  var dice = random.new(1)
  var curve = curve_of(List.filled_by(400, i => F64(i / 300) * 12.0 + dice.normal()))
  curve[100].value = 4.2
  expect find(curve, 0.0, 0.0) is some(found) and 298.0 < found.time < 300.0
  flickering = curve_of([0.0, 0.0, 1.0] + List.filled(20, 0.0) + [1.0, 2.0, 3.0, 4.0])
  expect find(flickering, 0.0, 1.0)?.time == 23.0
}

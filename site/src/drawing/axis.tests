test "ticks fall on round values" {
  expect Axis { low: 0.0, high: 8.0 }.ticks(5).map(it => (it.label, it.percent))
    == [("0", 0.0), ("2", 25.0), ("4", 50.0), ("6", 75.0), ("8", 100.0)]
  expect Axis { low: -0.12, high: 0.07 }.ticks(4).map(it => it.label)
    == ["−0.10", "−0.05", "0.00", "0.05"]
}

test "a flat trace, or none, still gets an axis" {
  expect around([5.0, 5.0]) == Axis { low: 4.0, high: 6.0 }
  expect around([]) == Axis { low: -1.0, high: 1.0 }
}

test "a part stays within the whole" {
  whole = Axis { low: 0.0, high: 10.0 }
  expect whole.part(5.0, 2.0) == Axis { low: 4.0, high: 6.0 }
  expect whole.part(9.5, 4.0) == Axis { low: 6.0, high: 10.0 }
  expect whole.part(-3.0, 4.0) == Axis { low: 0.0, high: 4.0 }
  expect whole.part(2.0, 40.0) == whole
}

test "long labels are thinned evenly until they're apart, and kept within the ends" {
  ticks = Axis { low: 52312.0, high: 52316.0 }.ticks(8)
  expect ticks.size == 9 and labeled(ticks, 118.0) == ticks
  expect labeled(ticks, 48.0).map(it => it.label) == ["52312.0", "52313.5", "52315.0"]
  expect labeled(ticks, 12.0).map(it => it.label) == ["52312.0"] and labeled([], 12.0) == []
  expect (ticks[0].label_middle(48.0), ticks[8].label_middle(48.0)) == (4.25, 43.75)
}

import ./testing { each_second, trace_of }

test "a reading between two samples is on the line that joins them" {
  trace = each_second([10, 14, 4])
  expect trace.value_at(0) == 10
  expect trace.value_at(0.25) == 11
  expect trace.value_at(1.5) == 9
}

test "the steepest line that can be read doesn't overflow" {
  expect trace_of([(0, -4_000_000_000), (1.5, 4_000_000_000)]).value_at(1.125) == 2_000_000_000
}

test "nothing is known before the first row, after the last, or beside a blank" {
  trace = each_second([1, 1, none, 1, 1])
  expect trace.value_at(each(-0.001, 1.001, 2, 2.999, 4.001)) is none
  expect trace.value_at(each(0.999, 3)) == 1
}

test "one missing row is a gap, but a clock's jitter isn't" {
  trace = trace_of([(0, 1), (0.1, 1), (0.24, 1), (0.3, 1), (0.5, 1), (0.6, 1)])
  expect trace.value_at(0.2) == 1
  expect trace.value_at(0.4) is none
}

test "a row may be late by half a step, and not a millionth more" {
  expect trace_of([(0, 1), (0.1, 1), (0.2, 1), (0.35, 1)]).value_at(0.3) == 1
  expect trace_of([(0, 1), (0.1, 1), (0.2, 1), (0.350001, 1)]).value_at(0.3) is none
}

test "missing rows are noticed even if they make half of the steps" {
  trace = trace_of([(0, 1), (0.1, 1), (0.3, 1), (0.4, 1), (0.6, 1)])
  expect trace.value_at(each(0.2, 0.5)) is none
}

test "two readings that are a minute apart say nothing about the time between them" {
  expect trace_of([(0, 1), (60, 1)]).value_at(30) is none
}

test "samples have to be in order, with no time repeated" {
  expect Trace.of([Sample { time: 1, value: 0 }, Sample { time: each(0, 1), value: 0 }]) is none
}

test "moving a trace takes its gaps along" {
  moved = each_second([1, 2, none]).moved(-0.5, 10)
  expect moved == trace_of([(-0.5, 11), (0.5, 12), (1.5, none)])
}

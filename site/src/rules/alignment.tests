import ../examples/ramps { ramp }
import ./testing { sampled, window }

fn doublet(time: F64) -> F64 {
  ramp(time, 3.0, 3.4) - 2.0 * ramp(time, 4.0, 4.4) + ramp(time, 5.0, 5.4)
}

type Milliseconds = Int where -2000 <= it <= 2000

test "a delay is found whatever the trim and the recorders' rates" (delay: Milliseconds, trim: i8) {
  flight = sampled(10, 20, time => doublet(time))
  simulator = sampled(10, 60, time => doublet(time - F64(delay) / 1000.0) + F64(trim))
  shift = shift_between(flight, simulator, JudgedTime(flight)) else panic("both controls move")
  expect (shift + Number.units(delay * 1000)).abs() <= 0.001
}

test "clocks that are hours apart are lined up" {
  control = sampled(10, 20, time => doublet(time))
  flight = control.moved(43_200, 0)
  expect shift_between(flight, control, JudgedTime(flight)) == 43_200
}

test "there's nothing to line up unless both controls move" {
  (moving, still) = (sampled(10, 20, time => doublet(time)), sampled(10, 20, _ => 1.0))
  expect shift_between(moving, each(still, Trace.empty()), JudgedTime(moving)) is none
  expect shift_between(still, moving, JudgedTime(still)) is none
}

test "the starting offset takes no notice of what happens after the input" {
  flight = sampled(10, 10, _ => 140.0)
  simulator = sampled(10, 10, time => 143.0 + 20.0 * ramp(time, 2.0, 2.4))
  expect starting_offset(flight, simulator, 2.0, JudgedTime(flight)) == -3.0
  expect starting_offset(flight, simulator.moved(3, 0), 2.0, JudgedTime(flight)) is none
}

test "a step in the first second of a long recording is lined up" {
  (flight, simulator) =
    (sampled(300, 20, t => ramp(t, 0.5, 0.9)), sampled(300, 20, t => ramp(t, 0.9, 1.3)))
  expect shift_between(flight, simulator, JudgedTime(flight)) == -0.4
}

test "a window's move is lined up with its own, though both recordings have a lead-in" (
  delay: Milliseconds,
) {
  flight = sampled(30, 20, time => doublet(time) + doublet(time - 12.0))
  late = F64(delay) / 1000.0
  simulator = sampled(30, 60, time => doublet(time - late - 0.5) + doublet(time - late - 12.0))
  shift = shift_between(flight, simulator, window(14.5, 20)) else panic("both controls move")
  expect (shift + Number.units(delay * 1000)).abs() <= 0.001
}

test "a move that's far outside the window is found, if the run has none in it" {
  (flight, simulator) = (sampled(30, 20, t => doublet(t)), sampled(30, 20, t => doublet(t - 12.0)))
  expect shift_between(flight, simulator, window(1, 8)) == -12
  expect shift_between(flight, simulator, window(8, 30)) is none
}

test "the starting offset takes no notice of what happens before the window" {
  flight = sampled(20, 10, time => 120.0 + 20.0 * ramp(time, 9.0, 9.4))
  simulator = sampled(20, 10, _ => 143.0)
  expect starting_offset(flight, simulator, 12.0, window(10, 20)) == -3.0
}

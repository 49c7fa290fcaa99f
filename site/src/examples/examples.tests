import ../rules/recording

test "each example's simulator run has the flight's channels, and outlasts it" {
  example = Example.all[each(0..4)]
  flight = recording.read(example.flight_csv())
  simulator = recording.read(example.simulator_csv())
  expect simulator.columns.map(it => it.name) == flight.columns.map(it => it.name)
  expect (simulator.start, simulator.end) == (flight.start - 1, flight.end + 1)
}

test "the elevator step's simulator moves its control 0.24 s late" {
  elevator = recording.read(Example.elevator_step.simulator_csv()).trace("Elevator")
  expect [elevator.value_at(1.72), elevator.value_at(2)] == [-1.2, -4.2]
}

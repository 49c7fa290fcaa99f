import ../rules/assessment
import ../rules/recording

test "each whole flight's simulator run has its channels, and outlasts it" {
  example = Example.all[each(0..4)]
  flight = recording.read(example.flight_csv())
  simulator = recording.read(example.simulator_csv())
  expect simulator.columns.map(it => it.name) == flight.columns.map(it => it.name)
  expect (simulator.start, simulator.end) == (flight.start - 1, flight.end + 1)
}

test "the elevator step's simulator moves its control 0.24 s late" {
  elevator = recording.read(Example.elevator_step.simulator_csv()).trace("Elevator")
  expect [elevator.value_at(1.72), elevator.value_at(2)] == [-1.2, -4.2]
}

test "the longer flight passes by its zero and its window, and its recovery is outside that" {
  made = Example.longer_flight.maneuver()
  assessed = assessment.assess(made.review, made.flight.recording(), made.simulator.recording())
  expect made.review.zero_time() == 52310 and assessed.verdict == :allowed
  expect assessed.outcomes[1].measurements[..4].all(it => it.status == :agrees)
  expect assessed.outcomes.map(it => it.outside.map(stretch => stretch.to))
    == [[52331], [52331], [52331]]
}

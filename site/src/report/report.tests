import ../advice
import ../examples/cases { case_from }
import ../examples/examples { Example }
import ../examples/oddities { Oddity }
import ../examples/springs { Spring }
import ../maneuver { Source }
import ../rules/assessment
import ../rules/diagnosis
import ../rules/review { Fault }
import ./document

// The speed is off in every fourth row.
fn run(error: Int) -> Text {
  lines = List.filled_by(481, t => "{t},{if t % 4 == 1 { error } else { 0 }}")
  "t,Speed (kt)\n{lines.join("\n")}"
}

test "a long list of departures is cut short, and says so" {
  table = stretches(case_from(run(0), run(9)).assess().outcomes)
  expect table.rows.size == 100 and table.note == "These are the first 100 of 120."
}

fn evidence_for(maneuver: Maneuver) -> Evidence {
  (flight, simulator) = (maneuver.flight.recording(), maneuver.simulator.recording())
  assessed = assessment.assess(maneuver.review, flight, simulator)
  diagnosed = diagnosis.diagnose(assessed, maneuver.review, flight, simulator)
  points = advice.advise(assessed, diagnosed, maneuver.review)
  Evidence { assessed, points, flight, simulator }
}

fn report_on(maneuver: Maneuver) -> Report { compile(maneuver, evidence_for(maneuver)) }

fn downloaded(maneuver: Maneuver) -> Text {
  evidence = evidence_for(maneuver)
  document.write(compile(maneuver, evidence), evidence, "Today").text()
}

fn maneuver_of(flight: Text, simulator: Text) -> Maneuver {
  Maneuver(
    "Climb",
    0,
    Source { file_name: "a", text: flight },
    Source { file_name: "b", text: simulator },
  )
}

// No claim says anything of a call that panics.
test "any two files get a report, whose figures and charts are all numbers" (
  flight: Oddity,
  simulator: Oddity,
) {
  for run in [simulator, Oddity { ..flight, legs: simulator.legs }] {
    html = downloaded(maneuver_of(flight.csv(), run.csv()))
    expect not html.contains("NaN") and not html.contains("inf")
  }
}

fn maneuver_for(example: Example) -> Maneuver {
  maneuver_of(example.flight_csv(), example.simulator_csv())
}

test "a gap isn't concluded to be agreement" {
  expect report_on(maneuver_for(:dutch_roll)).conclusion
    == "Nothing departs, but there isn't enough data to show agreement. 0 allowances were made."
}

test "every fault and every finding is reported" {
  var maneuver = maneuver_for(:elevator_step)
  maneuver.review.faults = [
    Fault { channel: "Pitch", from: 1, to: 2, note: "It sags" },
    Fault { channel: "Pitch", from: 3, to: 4.5, note: "It hunts" },
  ]
  found = report_on(maneuver)
  expect found.conclusion
    == "An engineer has marked a fault in the simulator. 0 allowances were made."
  expect found.tables[1].rows
    == [["Pitch", "1 to 2 s", "It sags"], ["Pitch", "3 to 4.5 s", "It hunts"]]
  expect found.tables[2].rows.map(row => row[0]) == ["Delay", "Starting condition"]
}

test "a pass says that lag and overshoot weren't judged, and why, if no control moves" {
  spring = Spring { damping: 0.2, pull: 0.0 }
  found = report_on(maneuver_of(spring.flight_csv(), spring.simulator_csv()))
  expect found.tables[4].rows[..4].map(row => row[6])
    == ["Not judged", "Not judged", "Agrees", "Agrees"]
  expect found.conclusion.starts_with(
    "The simulator is within every tolerance that could be judged,"
  )
  expect found.tables[4].note
    == "Pitch is not judged on lag and overshoot. They take a control and a response that both move, well clear of their noise."
}

test "a pass says so if no channel's dynamics were measured" {
  var maneuver =
    maneuver_of(Spring { damping: 0.2 }.flight_csv(), Spring { damping: 0.25 }.simulator_csv())
  maneuver.review.channels[1].role = :response
  expect report_on(maneuver).conclusion
    .starts_with("The simulator is within its traces' tolerances, with no dynamics measured,")
}

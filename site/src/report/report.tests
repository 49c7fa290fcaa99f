import ../examples/cases { case_from }
import ../examples/oddities { Oddity }
import ../maneuver { Source }
import ../advice
import ../rules/diagnosis
import ../rules/assessment
import ./document

// The speed is off in every fourth row.
fn run(error: Int) -> Text {
  lines = List.filled_by(481, t => "{t},{if t % 4 == 1 { error } else { 0 }}")
  "t,Speed (kt)\n{lines.join("\n")}"
}

test "a long list of departures is cut short, and says so" {
  table = stretches(case_from(run(0), run(9)).assess().outcomes)
  expect table.rows.size == 100 and table.note == "These are the first 100 of 120."
}

fn downloaded(maneuver: Maneuver) -> Text {
  (flight, simulator) = (maneuver.flight.recording(), maneuver.simulator.recording())
  assessed = assessment.assess(maneuver.review, flight, simulator)
  diagnosed = diagnosis.diagnose(assessed, maneuver.review, flight, simulator)
  points = advice.advise(assessed, diagnosed, maneuver.review)
  evidence = Evidence { assessed, points, flight, simulator }
  document.write(compile(maneuver, evidence), evidence, "Today").text()
}

fn maneuver_of(flight: Text, simulator: Text) -> Maneuver {
  Maneuver(
    "Climb",
    0,
    Source { file_name: "a", text: flight },
    Source { file_name: "b", text: simulator },
  )
}

// No claim says anything of a call that panics.
test "any two files get a report, whose figures and charts are all numbers" (
  flight: Oddity,
  simulator: Oddity,
) {
  for run in [simulator, Oddity { ..flight, legs: simulator.legs }] {
    html = downloaded(maneuver_of(flight.csv(), run.csv()))
    expect not html.contains("NaN") and not html.contains("inf")
  }
}

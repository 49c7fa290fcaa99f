import ../advice
import ../examples/cases { case_from }
import ../examples/examples { Example }
import ../examples/oddities { Oddity }
import ../examples/sorties { run_csv, sortie_csv, windowed }
import ../examples/springs { Spring }
import ../maneuver { Source }
import ../rules/assessment
import ../rules/diagnosis
import ../rules/review { Fault }
import ./document

// The speed is off in every fourth row.
fn run(error: Int) -> Text {
  lines = List.filled_by(481, t => "{t},{if t % 4 == 1 { error } else { 0 }}")
  "t,Speed (kt)\n{lines.join("\n")}"
}

test "a long list of departures is cut short, and says so" {
  table = stretches(case_from(run(0), run(9)).assess().outcomes)
  expect table.rows.size == 100 and table.note == "These are the first 100 of 120."
}

fn evidence_for(maneuver: Maneuver) -> Evidence {
  (flight, simulator) = (maneuver.flight.recording(), maneuver.simulator.recording())
  assessed = assessment.assess(maneuver.review, flight, simulator)
  diagnosed = diagnosis.diagnose(assessed, maneuver.review, flight, simulator)
  findings = advice.advise(assessed, diagnosed, maneuver.review)
  Evidence { assessed, findings, flight, simulator }
}

fn report_on(maneuver: Maneuver) -> Report { compile(maneuver, evidence_for(maneuver)) }

fn downloaded(maneuver: Maneuver) -> Text {
  evidence = evidence_for(maneuver)
  document.write(compile(maneuver, evidence), evidence, "Today").text()
}

fn maneuver_of(flight: Text, simulator: Text) -> Maneuver {
  Maneuver(
    "Climb",
    0,
    Source { file_name: "a", text: flight },
    Source { file_name: "b", text: simulator },
  )
}

// No claim says anything of a call that panics.
test "any two files get a report, whose figures and charts are all numbers" (
  flight: Oddity,
  simulator: Oddity,
) {
  for run in [simulator, Oddity { ..flight, legs: simulator.legs }] {
    html = downloaded(maneuver_of(flight.csv(), run.csv()))
    expect not html.contains("NaN") and not html.contains("inf")
  }
}

fn maneuver_for(example: Example) -> Maneuver {
  maneuver_of(example.flight_csv(), example.simulator_csv())
}

test "a gap isn't concluded to be agreement" {
  expect report_on(maneuver_for(:dutch_roll)).conclusion
    == "Nothing departs, but there isn't enough data to show agreement. 0 allowances were made."
}

test "every fault and every finding is reported" {
  var maneuver = maneuver_for(:elevator_step)
  maneuver.review.faults = [
    Fault { channel: "Pitch", from: 1, to: 2, note: "It sags" },
    Fault { channel: "Pitch", from: 3, to: 4.5, note: "It hunts" },
  ]
  found = report_on(maneuver)
  expect found.conclusion
    == "An engineer has marked a fault in the simulator. 0 allowances were made."
  expect found.tables[1].rows
    == [["Pitch", "1 to 2 s", "It sags"], ["Pitch", "3 to 4.5 s", "It hunts"]]
  expect found.tables[2].rows.map(row => row[0]) == ["Delay", "Starting condition"]
}

test "a pass says that lag and overshoot weren't judged, and why, if no control moves" {
  spring = Spring { damping: 0.2, pull: 0.0 }
  found = report_on(maneuver_of(spring.flight_csv(), spring.simulator_csv()))
  expect found.tables[4].rows[..4].map(row => row[6])
    == ["Not judged", "Not judged", "Agrees", "Agrees"]
  expect found.conclusion.starts_with(
    "The simulator is within every tolerance that could be judged,"
  )
  expect found.tables[4].note
    == "Pitch is not judged on lag and overshoot. They take a control and a response that both move, well clear of their noise."
}

test "a pass says so if no channel's dynamics were measured" {
  var maneuver =
    maneuver_of(Spring { damping: 0.2 }.flight_csv(), Spring { damping: 0.25 }.simulator_csv())
  maneuver.review.channels[1].role = :response
  expect report_on(maneuver).conclusion
    .starts_with("The simulator is within its traces' tolerances, with no dynamics measured,")
}

fn sortie() -> Maneuver {
  Maneuver { ..maneuver_of(sortie_csv(), run_csv()), review: windowed(52310, 52320).review }
}

fn rows_of(found: Report, title: Str) -> List<List<Text>>? {
  found.tables.first_where(it => it.title == title)?.rows
}

test "the zero and the window are given in full, beside the allowances and not among them" {
  var maneuver = sortie()
  maneuver.review.set_zero(52310.000001, "Event marker")
  maneuver.review.set_window(52309.999999, 52320.25, "The pull", maneuver.flight.recording())
  found = report_on(maneuver)
  expect found.tables[0].rows == []
  expect found.tables[1].rows == [
    ["Run's zero", "52310.000001 s", "Event marker"],
    ["Window", "52309.999999 to 52320.25 s", "The pull"],
  ]
}

test "the report says how much was judged, and what's outside the window" {
  found = report_on(sortie())
  expect found.conclusion
    == "The simulator is within every tolerance that could be judged, throughout the window. 10 s of the flight's 40 were judged, in the window from 52310 to 52320 s. Outside it, and not judged, are 2 departures and 0 gaps. 0 allowances were made, besides the run's zero and the window."
  expect rows_of(found, "Departures and gaps") == some([])
  expect rows_of(found, "Outside the window") == some([
    ["Elevator", "Departure", "52325.000 s", "52331.000 s", "+3 deg"],
    ["Speed", "Departure", "52326.200 s", "52331.000 s", "−10 kt"],
  ])
  expect not downloaded(sortie()).contains("whole")
}

test "a zero alone has no window in its report" {
  var maneuver = sortie()
  maneuver.review.window = none
  found = report_on(maneuver)
  expect rows_of(found, "Zero and window")?.size == 1
    and rows_of(found, "Outside the window") is none
  expect found.conclusion
    == "The simulator is outside its tolerances. 0 allowances were made, besides the run's zero."
}

test "a long list of what's outside the window isn't cut short" {
  var maneuver = maneuver_of(run(0), run(9))
  maneuver.review.set_window(2, 4, "Calm", maneuver.flight.recording())
  expect rows_of(report_on(maneuver), "Outside the window")?.size == 120
}

test "any two files get a report with a zero and a window, too" (
  flight: Oddity,
  simulator: Oddity,
) {
  var maneuver = maneuver_of(flight.csv(), simulator.csv())
  flown = maneuver.flight.recording()
  if (flown.start - simulator.clock.start).abs() >= 2 {
    maneuver.review.set_zero(flown.start - simulator.clock.start, "Marker")
  }

  // It's beyond some of these flights, as one that was saved by hand could be.
  maneuver.review.window = review.TimeWindow {
    from: flown.start + 0.000013,
    to: flown.start + 2.5,
    reason: "The start",
  }

  html = downloaded(maneuver)
  expect not html.contains("NaN") and not html.contains("inf")
}

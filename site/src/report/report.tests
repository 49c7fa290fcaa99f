import ../examples/cases { case_from }

// The speed is off in every fourth row.
fn run(error: Int) -> Text {
  lines = List.filled_by(481, t => "{t},{if t % 4 == 1 { error } else { 0 }}")
  "t,Speed (kt)\n{lines.join("\n")}"
}

test "a long list of departures is cut short, and says so" {
  table = stretches(case_from(run(0), run(9)).assess().outcomes)
  expect table.rows.size == 100 and table.note == "These are the first 100 of 120."
}

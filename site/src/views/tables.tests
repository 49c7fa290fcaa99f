import test_tabs { BrowserTab, css, open_tab }
import ../examples/ramps { speed_falling_to, still_speed }
import ../examples/springs { Spring }
import ../steps { accept_both, download_report, load, load_sortie, verdict }

with test_tabs

fn row(tab: BrowserTab, table: Str, number: Int) -> Text {
  tab.texts(css(".{table} tbody td"))
    .chunks(if table == "dynamics" { 7 } else { 6 })
    .list()[number]
    .join("|")
}

// The toy airplanes have a natural period of 42 s, and damping ratios of 0.05 and 0.11. The
// textbook then gives overshoots of 85.4% and 70.6%, and periods of 42.05 s and 42.26 s.
test "the phugoid's dynamics are those that its airplanes were built with" {
  tab = open_tab("/")
  tab.click("Open Phugoid")
  expect row(tab, "dynamics", 1)
    == "Airspeed|Overshoot|85.4 %|70.6 %|−14.8 points|±10 points|Departs"
  expect row(tab, "dynamics", 2) == "Airspeed|Period|42.05 s|42.25 s|+0.2 s|±4.205 s|Agrees"
  expect row(tab, "dynamics", 3) == "Airspeed|Damping ratio|0.050|0.110|+0.06|±0.02|Departs"
  expect row(tab, "dynamics", 4) == "Airspeed|Time to half|92.4 s|42.1 s|−50.3 s|–|Not judged"
}

test "a response that doesn't oscillate has a lag, and no period" {
  tab = open_tab("/")
  tab.click("Open Roll response")
  expect row(tab, "dynamics", 0) == "Roll rate|Lag|0.21 s|0.51 s|+0.3 s|±0.15 s|Departs"
  expect row(tab, "dynamics", 2) == "Roll rate|Period|none|none|–|–|Not judged"
}

test "swings that are too faint aren't judged, and the page and the reports say why" {
  spring = Spring { damping: 0.7, noise: 0.15 }
  tab = open_tab("/")
  expect tab.count(css(".not-judged")) == 0
  load(tab, spring.flight_csv(), spring.simulator_csv())
  expect verdict(tab) == "Agrees"
  expect row(tab, "dynamics", 2) == "Pitch|Period|none|none|–|–|Not judged"
  expect row(tab, "dynamics", 3) == "Pitch|Damping ratio|none|none|–|±0.02|Not judged"
  [why] = tab.texts(css(".not-judged"))[..] else panic("there should be one reason")
  expect why.starts_with(
    "Pitch is not judged on period and damping ratio. Its swings are too faint or too few to measure."
  )
  expect tab.texts(css(".findings .detail"))[0].ends_with("every tolerance that could be judged.")

  tab.click("Report")
  expect tab.texts(css(".report [aria-label='Dynamics'] p")) == [why]
  expect tab.texts(css(".conclusion"))[0].contains("every tolerance that could be judged")
  expect download_report(tab).contains(why)
}

test "a figure that noise leaves in doubt isn't guessed at" {
  spring = Spring { damping: 0.3, noise: 0.15 }
  tab = open_tab("/")
  load(tab, spring.flight_csv(), spring.simulator_csv())
  expect verdict(tab) == "Agrees" and row(tab, "dynamics", 2).ends_with("|Agrees")
  expect row(tab, "dynamics", 3) == "Pitch|Damping ratio|–|0.300|–|±0.02|Not judged"
  expect row(tab, "dynamics", 4) == "Pitch|Time to half|–|–|–|–|Not judged"
  expect tab.texts(css(".not-judged")) == [
    "Pitch is not judged on damping ratio. Its swings are too faint, beside the noise, to tell whether the simulator is within tolerance.",
  ]
}

test "a flight whose reading never changes isn't judged, and the page and the reports say why" {
  tab = open_tab("/")
  load(tab, still_speed(), speed_falling_to(149.6))
  expect List.filled_by(5, number => row(tab, "dynamics", number)) == [
    "Speed|Lag|–|–|–|±0.15 s|Not judged",
    "Speed|Overshoot|–|–|–|±10 points|Not judged",
    "Speed|Period|–|–|–|–|Not judged",
    "Speed|Damping ratio|–|–|–|±0.02|Not judged",
    "Speed|Time to half|–|–|–|–|Not judged",
  ]
  expect tab.texts(css(".findings .topic")) == ["Agreement"]
  [why] = tab.texts(css(".not-judged"))[..] else panic("there should be one reason")
  expect why.starts_with(
    "Speed is not judged on lag, overshoot, period and damping ratio. The flight's reading never changes,"
  )

  tab.click("Report")
  expect tab.texts(css(".report [aria-label='Dynamics'] p")) == [why]
  expect download_report(tab).replace("&#39;", "'").contains(why)
}

test "a blank leaves the dynamics unmeasured, which isn't the same as too faint" {
  lines = Spring { damping: 0.38 }.flight_csv().lines()
  flight = lines.map(line => if line.starts_with("6.000,") { "6.000,2.000," } else { line })
  tab = open_tab("/")
  load(tab, flight.join("\n"), Spring { damping: 0.385 }.simulator_csv())
  expect verdict(tab) == "Incomplete" and tab.count(css(".not-judged")) == 0
  expect tab.texts(css(".dynamics .toned")) == List.filled(5, "Not measured")
}

test "a gap is listed from the last reading before it to the first after, and can be zoomed to" {
  tab = open_tab("/")
  tab.click("Open Dutch roll")
  expect row(tab, "stretches", 0) == "Sideslip|Gap|8.950 s|11.250 s|–|"
  tab.click("Zoom to Sideslip at 8.950 s")
  expect tab.texts(css(".chart:nth-of-type(1) .time-tick"))
    == ["7 s", "8 s", "9 s", "10 s", "11 s", "12 s", "13 s"]
}

test "departures are listed in order of time, until they're allowed for" {
  tab = open_tab("/")
  expect row(tab, "stretches", 0) == "Airspeed|Departure|0.000 s|7.000 s|+5.64 kt|"

  // At 1.76 s the flight's elevator has moved all of its 3 degrees, and the simulator's only 0.05.
  expect row(tab, "stretches", 1) == "Elevator|Departure|1.520 s|1.960 s|+2.95 deg|"
  accept_both(tab)
  expect tab.is_visible("There are none.")
}

test "the first screen shows the results whole, in a window 1280 pixels wide" {
  tab = open_tab("/")
  tab.resize(1280, 800)
  expect tab.texts(css(".dynamics th:last-child")) == ["Result"]
  expect tab.texts(css(".dynamics .toned"))
    == ["Agrees", "Agrees", "Agrees", "Agrees", "Not judged"]
  expect not tab.overflows_horizontally(css(".dynamics .data-table"))
}

test "what's outside the window is listed on the page and in both reports, and can be zoomed to" {
  set_time_limit(120s)
  tab = open_tab("/")
  expect not tab.is_visible("Outside the window")
  load_sortie(tab)
  expect tab.texts(css(".outside h2, .stretches p")) == ["There are none.", "Outside the window"]
  listed = [
    "Elevator|Departure|52325.000 s|52331.000 s|+3 deg|",
    "Speed|Departure|52326.200 s|52331.000 s|−10 kt|",
  ]
  expect [row(tab, "outside", 0), row(tab, "outside", 1)] == listed
  tab.click("Zoom to Elevator at 52325.000 s")
  expect tab.count(css(".shade[data-status=departs]")) == 2

  tab.click("Report")
  cells = tab.texts(css(".report [aria-label='Outside the window'] td"))
  expect "{cells.join("|")}|" == listed.join("")
  settings = tab.texts(css(".report [aria-label='Zero and window'] td"))
  expect settings
    == ["Run's zero", "52310 s", "Event marker", "Window", "52310 to 52320 s", "The pull alone"]
  html = download_report(tab).replace("&#39;", "'")
  for cell in cells + settings { expect html.contains("<td>{cell}</td>") }
}

test "an empty table takes one line, with nothing to sort by" {
  set_time_limit(120s)
  tab = open_tab("/")
  tab.resize(360, 740)
  expect tab.has_text(css(".stretches"), "Sort by")
  load(tab, still_speed(), still_speed())
  tab.click("Setup")
  tab.type("Role of Speed", "Response")
  tab.click("Compare")
  expect not tab.screen().contains("Sort by") and tab.count(css("table")) == 0
  for table in [".dynamics", ".stretches"] {
    (title, why) = (tab.bounding_box(css("{table} h2")), tab.bounding_box(css("{table} p")))
    expect why.y < title.y + title.height and tab.bounding_box(css(table)).height < 55.0
  }
}

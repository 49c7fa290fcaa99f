import test_tabs { BrowserTab, css, open_tab }
import ../steps { accept_both }

with test_tabs

fn row(tab: BrowserTab, table: Str, number: Int) -> Text {
  tab.texts(css(".{table} tbody td"))
    .chunks(if table == "dynamics" { 7 } else { 6 })
    .list()[number]
    .join("|")
}

// The toy airplanes have a natural period of 42 s, and damping ratios of 0.05 and 0.11. The
// textbook then gives overshoots of 85.4% and 70.6%, and periods of 42.05 s and 42.26 s.
test "the phugoid's dynamics are those that its airplanes were built with" {
  tab = open_tab("/")
  tab.click("Open Phugoid")
  expect row(tab, "dynamics", 1)
    == "Airspeed|Overshoot|85.4 %|70.6 %|−14.8 points|±10 points|Departs"
  expect row(tab, "dynamics", 2) == "Airspeed|Period|42.05 s|42.25 s|+0.2 s|±4.205 s|Agrees"
  expect row(tab, "dynamics", 3) == "Airspeed|Damping ratio|0.050|0.110|+0.06|±0.02|Departs"
  expect row(tab, "dynamics", 4) == "Airspeed|Time to half|92.4 s|42.1 s|−50.3 s|–|Not judged"
}

test "a response that doesn't oscillate has a lag, and no period" {
  tab = open_tab("/")
  tab.click("Open Roll response")
  expect row(tab, "dynamics", 0) == "Roll rate|Lag|0.21 s|0.51 s|+0.3 s|±0.15 s|Departs"
  expect row(tab, "dynamics", 2) == "Roll rate|Period|none|none|–|–|Not judged"
}

test "a gap is listed from the last reading before it to the first after, and can be zoomed to" {
  tab = open_tab("/")
  tab.click("Open Dutch roll")
  expect row(tab, "stretches", 0) == "Sideslip|Gap|8.950 s|11.250 s|–|"
  tab.click("Zoom to Sideslip at 8.950 s")
  expect tab.texts(css(".chart:nth-of-type(1) .time-tick"))
    == ["7 s", "8 s", "9 s", "10 s", "11 s", "12 s", "13 s"]
}

test "departures are listed in order of time, until they're allowed for" {
  tab = open_tab("/")
  expect row(tab, "stretches", 0) == "Airspeed|Departure|0.000 s|7.000 s|+5.64 kt|"

  // At 1.76 s the flight's elevator has moved all of its 3 degrees, and the simulator's only 0.05.
  expect row(tab, "stretches", 1) == "Elevator|Departure|1.520 s|1.960 s|+2.95 deg|"
  accept_both(tab)
  expect tab.is_visible("There are none.")
}

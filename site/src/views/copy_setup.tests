import test_tabs { BrowserTab, css, open_blank_tab, open_tab }
import ../examples/ramps { ramp }
import ../steps { accept, enter, load, set_window, verdict }

with test_tabs

data Headings {
  control: Text = "Elevator (deg)",
  speed: Text = "Speed (kt)",
  is_speed_first: Bool = false,
}

fn csv(headings: Headings, from: Int, to: Int, speed_trim: F64) -> Text {
  var rows: List<(Text, Text, Text)> = [("Time (s)", headings.control, headings.speed)]
  for row in from * 20..=to * 20 {
    time = F64(row) / 20.0
    elevator = 3.0 * ramp(time, 2.0, 2.2) - 1.0
    speed = 150.0 + speed_trim - 10.0 * ramp(time, 2.0, 6.0)
    rows.push((time.to_fixed(2), elevator.to_fixed(4), speed.to_fixed(4)))
  }

  rows
    .map(((time, elevator, speed)) => {
      if headings.is_speed_first {
        "{time},{speed},{elevator}"
      } else {
        "{time},{elevator},{speed}"
      }
    })
    .join("\n")
}

// The run is the same as the flight, but for a Speed that's 2 kt higher.
fn load_fast_run(tab: BrowserTab, name: Str, headings: Headings = Headings {}) {
  load(tab, csv(headings, 0, 10, 0.0), csv(headings, -1, 11, 2.0), name: name)
}

fn number_fields(control: Str, speed: Str) -> List<Text> {
  [
    "Tolerance for {control}", "Offset limit for {control}",
    "Tolerance for {speed}", "Offset limit for {speed}",
    "Limit on the time shift", "Lag", "Overshoot", "Period", "Damping ratio",
  ]
}

const first_guesses = "0.3 0.6 3 6 0.5 0.15 10 10 0.02"
const numbers_of_a = "0.2 0.4 1 5 0.3 0.1 5 8 0.01"

fn numbers(tab: BrowserTab, control: Str = "Elevator", speed: Str = "Speed") -> Text {
  tab.click("Setup")
  number_fields(control, speed).map(field => tab.value(field)).join(" ")
}

// A browser that has no examples, and just the maneuver A, whose setup is open.
fn with_a(speed: Str = "Speed", unit: Str = "kt") -> BrowserTab {
  tab = open_blank_tab()
  tab.store(:local, "has-visited", "true")
  tab.visit("/")
  load_fast_run(tab, "A", headings: Headings { speed: "{speed} ({unit})" })
  tab.click("Setup")
  values = numbers_of_a.words().list()
  for i, field in number_fields("Elevator", speed) { enter(tab, field, values[i]) }
  tab
}

fn choose(tab: BrowserTab, name: Str) {
  tab.click("Setup")
  tab.click("Copy another maneuver's setup")
  tab.type("Copy from", name)
}

fn copy_from(tab: BrowserTab, name: Str) {
  choose(tab, name)
  tab.click("Copy the setup")
}

fn delete(tab: BrowserTab, name: Str) {
  tab.click("Open {name}")
  tab.click("More for this maneuver")
  tab.click("Delete this maneuver")
  tab.click("Delete")
}

fn said(tab: BrowserTab) -> List<Text> { tab.texts(css(".copy-setup .summary :is(h3, li, p)")) }

fn cells(tab: BrowserTab, title: Str) -> List<Text> {
  tab.click("Report")
  tab.texts(css(".report [aria-label='{title}'] td"))
}

const shift_line = "The limit on the time shift"
const dynamics_line = "The tolerances for lag, overshoot, period and damping"

fn expect_held_to_a(tab: BrowserTab) {
  expect tab.texts(css("h1")) == ["B"]
  expect numbers(tab) == numbers_of_a and verdict(tab) == "Departs"
  expect cells(tab, "Departures and gaps") == ["Speed", "Departure", "0.000 s", "10.000 s", "+2 kt"]
  expect cells(tab, "Channels")[7..12]
    == ["Speed", "Speed", "Response, with dynamics", "±1 kt", "±5 kt"]
}

test "a copy takes effect at once, says what it did, outlasts a reload and can be edited" {
  tab = with_a()
  load_fast_run(tab, "B")
  expect numbers(tab) == first_guesses and verdict(tab) == "Agrees"
  copy_from(tab, "A")
  expect said(tab) == [
    "Copied from “A”",
    "The role, tolerance and offset limit of Elevator and Speed",
    shift_line,
    dynamics_line,
  ]
  expect_held_to_a(tab)
  tab.reload()
  expect_held_to_a(tab)

  tab.click("Setup")
  enter(tab, "Tolerance for Speed", "2.5")
  expect verdict(tab) == "Agrees"
  tab.click("Open A")
  expect numbers(tab) == numbers_of_a and verdict(tab) == "Departs" and said(tab).is_empty()
}

test "choosing and then cancelling changes nothing" {
  tab = with_a()
  load_fast_run(tab, "B")
  choose(tab, "A")
  expect tab.texts(css("dialog .summary :is(h3, li, p)"))[..2]
    == ["This will copy", "The role, tolerance and offset limit of Elevator and Speed"]
  expect verdict(tab) == "Agrees"
  if each(true, false) { tab.click("Cancel") } else { tab.press("escape") }
  expect numbers(tab) == first_guesses and said(tab).is_empty()
}

test "a maneuver isn't offered to itself, and the page says when there's no other" {
  tab = with_a()
  load_fast_run(tab, "B")
  tab.click("Setup")
  tab.click("Copy another maneuver's setup")
  expect tab.texts(css("dialog option")) == ["Choose a maneuver", "A"]
  expect tab.is_disabled("Copy the setup")
  tab.click("Cancel")

  delete(tab, "A")
  tab.click("Setup")
  expect tab.texts(css(".copy-setup"))
    == ["There's no other maneuver in this browser to copy a setup from."]
}

test "maneuvers that share a name are told apart" {
  tab = with_a()
  load_fast_run(tab, "A")
  load_fast_run(tab, "B")
  copy_from(tab, "A (no. 1)")
  expect numbers(tab) == numbers_of_a and said(tab)[0] == "Copied from “A (no. 1)”"
  copy_from(tab, "A (no. 2)")
  expect numbers(tab) == first_guesses
}

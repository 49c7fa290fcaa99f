import test_tabs { BrowserTab, css, open_tab }
import ../examples/ramps { csv_from, step_control, step_speed }
import ../steps { accept, cells, empty_tab, enter, load, mark_fault, pick, set_window, verdict }

with test_tabs

data Headings {
  control: Text = "Elevator (deg)",
  speed: Text = "Speed (kt)",
  is_speed_first: Bool = false,
}

fn csv(headings: Headings, from: Int, to: Int, speed_trim: F64) -> Text {
  names = [headings.control, headings.speed]
  order = if headings.is_speed_first { [1, 0] } else { [0, 1] }
  csv_from(order.map(i => names[i]).join(","), from, to, 20, time => {
    readings = [step_control(time), step_speed(time) + speed_trim]
    order.map(i => some(readings[i]))
  })
}

// The run is the same as the flight, but for a Speed that's 2 kt higher.
fn load_fast_run(tab: BrowserTab, name: Str, headings: Headings = Headings {}) {
  load(tab, csv(headings, 0, 10, 0.0), csv(headings, -1, 11, 2.0), name: name)
}

fn number_fields(control: Str, speed: Str) -> List<Text> {
  [
    "Tolerance for {control}", "Offset limit for {control}",
    "Tolerance for {speed}", "Offset limit for {speed}",
    "Limit on the time shift", "Lag", "Overshoot", "Period", "Damping ratio",
  ]
}

const first_guesses = "0.3 0.6 3 6 0.5 0.15 10 10 0.02"
const numbers_of_a = "0.2 0.4 1 5 0.3 0.1 5 8 0.01"

fn numbers(tab: BrowserTab, control: Str = "Elevator", speed: Str = "Speed") -> Text {
  tab.click("Setup")
  number_fields(control, speed).map(field => tab.value(field)).join(" ")
}

// A browser that has no examples, and just the maneuver A, whose setup is open.
fn with_a(speed: Str = "Speed", unit: Str = "kt") -> BrowserTab {
  tab = empty_tab()
  load_fast_run(tab, "A", headings: Headings { speed: "{speed} ({unit})" })
  tab.click("Setup")
  values = numbers_of_a.words().list()
  for i, field in number_fields("Elevator", speed) { enter(tab, field, values[i]) }
  tab
}

fn choose(tab: BrowserTab, name: Str) {
  tab.click("Setup")
  tab.click("Copy another maneuver's setup")
  tab.type("Copy from", name)
}

fn copy_from(tab: BrowserTab, name: Str) {
  choose(tab, name)
  tab.click("Copy the setup")
}

fn delete(tab: BrowserTab, name: Str) {
  tab.click("Open {name}")
  pick(tab, "Delete this maneuver")
  tab.click("Delete")
}

fn said(tab: BrowserTab) -> List<Text> { tab.texts(css(".copy-setup .summary :is(h3, li, p)")) }

const shift_line = "The limit on the time shift"
const dynamics_line = "The tolerances for lag, overshoot, period and damping"

fn expect_held_to_a(tab: BrowserTab) {
  expect tab.texts(css("h1")) == ["B"]
  expect numbers(tab) == numbers_of_a and verdict(tab) == "Departs"
  expect cells(tab, "Departures and gaps") == ["Speed", "Departure", "0.000 s", "10.000 s", "+2 kt"]
  expect cells(tab, "Channels")[7..12]
    == ["Speed", "Speed", "Response, with dynamics", "±1 kt", "±5 kt"]
}

test "a copy takes effect at once, says what it did, outlasts a reload and can be edited" {
  set_time_limit(120s)
  tab = with_a()
  load_fast_run(tab, "B")
  expect numbers(tab) == first_guesses and verdict(tab) == "Agrees"
  copy_from(tab, "A")
  expect said(tab) == [
    "Copied from “A”",
    "The role, tolerance and offset limit of Elevator and Speed",
    shift_line,
    dynamics_line,
  ]
  expect_held_to_a(tab)
  tab.reload()
  expect_held_to_a(tab)

  tab.click("Setup")
  enter(tab, "Tolerance for Speed", "2.5")
  expect verdict(tab) == "Agrees"
  tab.click("Open A")
  expect numbers(tab) == numbers_of_a and verdict(tab) == "Departs" and said(tab).is_empty()
}

test "choosing and then cancelling changes nothing" {
  tab = with_a()
  load_fast_run(tab, "B")
  choose(tab, "A")
  expect tab.texts(css("dialog .summary :is(h3, li, p)"))[..2]
    == ["This will copy", "The role, tolerance and offset limit of Elevator and Speed"]
  expect verdict(tab) == "Agrees"
  if each(true, false) { tab.click("Cancel") } else { tab.press("escape") }
  expect numbers(tab) == first_guesses and said(tab).is_empty()
}

test "a maneuver isn't offered to itself, and the page says when there's no other" {
  tab = with_a()
  load_fast_run(tab, "B")
  tab.click("Setup")
  tab.click("Copy another maneuver's setup")
  expect tab.texts(css("dialog option")) == ["Choose a maneuver", "A"]
  expect tab.is_disabled("Copy the setup")
  tab.click("Cancel")

  delete(tab, "A")
  tab.click("Setup")
  expect tab.texts(css(".copy-setup"))
    == ["There's no other maneuver in this browser to copy a setup from."]
}

test "maneuvers that share a name are told apart" {
  tab = with_a()
  load_fast_run(tab, "A")
  load_fast_run(tab, "B")
  copy_from(tab, "A (no. 1)")
  expect numbers(tab) == numbers_of_a and said(tab)[0] == "Copied from “A (no. 1)”"
  copy_from(tab, "A (no. 2)")
  expect numbers(tab) == first_guesses
}

test "the other's judgments stay with it, and later changes to either don't reach the other" {
  set_time_limit(120s)
  tab = with_a()
  tab.click("Compare")
  accept(tab, "Offset Speed", "-2", "Trimmed fast")
  set_window(tab, "1", "9")
  mark_fault(tab, "Speed", "It sags")
  tab.click("Report")
  report_of_a = tab.texts(css(".report :is(td, .verdict, .conclusion)"))

  load_fast_run(tab, "B")
  copy_from(tab, "A")
  expect_held_to_a(tab)
  for title in ["Allowances", "Zero and window", "Faults"] { expect cells(tab, title).is_empty() }

  tab.click("Setup")
  enter(tab, "Offset limit for Speed", "7")
  enter(tab, "Lag", "0.7")
  tab.click("Open A")
  tab.click("Report")
  expect tab.texts(css(".report :is(td, .verdict, .conclusion)")) == report_of_a
  expect numbers(tab) == numbers_of_a

  tab.click("Open B")
  copy_from(tab, "A")
  tab.click("Open A")
  tab.click("Setup")
  enter(tab, "Tolerance for Speed", "4")
  tab.click("Open B")
  expect_held_to_a(tab)
  delete(tab, "A")
  expect_held_to_a(tab)
}

fn load_judged_b(tab: BrowserTab) {
  load_fast_run(tab, "B")
  set_window(tab, "1", "9")
  accept(tab, "Offset Speed", "-2", "Trimmed fast")
}

test "a maneuver keeps its own window and offset" {
  set_time_limit(120s)
  tab = with_a()
  load_judged_b(tab)
  copy_from(tab, "A")
  expect numbers(tab) == numbers_of_a and verdict(tab) == "Agrees, with allowances"
  expect cells(tab, "Allowances") == ["Speed offset", "−2 kt", "±5 kt", "Trimmed fast"]
  expect cells(tab, "Zero and window") == ["Window", "1 to 9 s", "The pull alone"]
}

test "roles are copied, even one that leaves a channel out" {
  set_time_limit(120s)
  (role, expected) =
    each(("Response", "Agrees on traces only, with allowances"), ("Left out", "Incomplete"))
  tab = with_a()
  tab.type("Role of Speed", role)
  load_judged_b(tab)
  copy_from(tab, "A")
  expect verdict(tab) == expected and cells(tab, "Channels")[9] == role
}

test "a channel matches in any order and case, but only in its own unit" {
  set_time_limit(120s)
  (heading, name, margins, warnings): (Text, Text, Text, List<Text>) = each(
    ("SPEED (KT)", "SPEED", "1 5", []),
    ("Speed (m/s)", "Speed", "1 2", ["No match, so unchanged: Speed (m/s)."]),
    ("Speed", "Speed", "1 2", ["No match, so unchanged: Speed (no unit)."]),
  )
  tab = with_a()
  load_fast_run(tab, "B", headings: Headings { speed: heading, is_speed_first: true })
  copy_from(tab, "A")
  expect said(tab)[4..] == warnings
  expect numbers(tab, speed: name) == "0.2 0.4 {margins} 0.3 0.1 5 8 0.01"
}

const roll = Headings { control: "Aileron (deg)", speed: "Roll rate (deg/s)" }

test "the limit on the shift and the dynamics are copied even if no channel matches" {
  tab = with_a()
  load_fast_run(tab, "B", headings: roll)
  copy_from(tab, "A")
  expect said(tab)[1..]
    == [shift_line, dynamics_line, "No match, so unchanged: Aileron (deg) and Roll rate (deg/s)."]
  expect numbers(tab, control: "Aileron", speed: "Roll rate") == "0.3 0.6 2 4 0.3 0.1 5 8 0.01"
}

test "an underscore in a name matches a space" {
  tab = with_a(speed: "roll_rate", unit: "deg/s")
  load_fast_run(tab, "B", headings: roll)
  copy_from(tab, "A")
  expect said(tab)[4..] == ["No match, so unchanged: Aileron (deg)."]
  expect numbers(tab, control: "Aileron", speed: "Roll rate") == "0.3 0.6 1 5 0.3 0.1 5 8 0.01"
}

test "a limit that an allowance would be beyond stays, and the page says so before and after" {
  set_time_limit(120s)
  tab = with_a()
  load_fast_run(tab, "B")
  accept(tab, "Shift time", "-0.4", "Late")
  accept(tab, "Offset Speed", "-5.5", "Trimmed fast")
  advice = "To take that limit too, change or withdraw the allowance in Compare, and copy again."
  lines: List<Text> = [
    "The role, tolerance and offset limit of Elevator",
    "The role and tolerance of Speed",
    dynamics_line,
    "Time shift keeps its limit of ±0.5 s, since the −0.4 s that's been accepted is beyond ±0.3 s. {advice}",
    "Speed offset keeps its limit of ±6 kt, since the −5.5 kt that's been accepted is beyond ±5 kt. {advice}",
  ]
  choose(tab, "A")
  expect tab.texts(css("dialog .summary :is(li, p)")) == lines
  tab.click("Copy the setup")
  expect said(tab)[1..] == lines and numbers(tab) == "0.2 0.4 1 6 0.5 0.1 5 8 0.01"
  expect cells(tab, "Allowances") == [
    "Time shift", "−0.4 s", "±0.5 s", "Late", "Speed offset", "−5.5 kt", "±6 kt", "Trimmed fast",
  ]

  tab.click("Compare")
  for title in ["Time shift", "Speed offset"] { tab.press_in("Withdraw {title}", "enter") }
  copy_from(tab, "A")
  expect_held_to_a(tab)
}

test "a copy goes by what another tab has done since the choice was made" {
  set_time_limit(120s)
  tab = with_a()
  load_fast_run(tab, "B")
  choose(tab, "A")
  second = open_tab("/")
  second.click("Open A")
  second.click("Setup")
  enter(second, "Tolerance for Speed", "4")
  second.click("Open B")
  accept(second, "Offset Speed", "-5.5", "Trimmed fast")
  tab.click("Copy the setup")
  expect numbers(tab) == "0.2 0.4 4 6 0.3 0.1 5 8 0.01"

  choose(tab, "A")
  delete(second, "A")
  expect tab.is_disabled("Copy the setup") and tab.count(css("dialog .summary")) == 0
  expect tab.texts(css("dialog option:checked")) == ["Choose a maneuver"]
}

test "a setup is copied from the keyboard, and the focus comes back" {
  tab = with_a()
  load_fast_run(tab, "B")
  tab.click("Setup")
  tab.press_in("Copy another maneuver's setup", "enter")
  expect tab.is_focused("Copy from")
  for key in ["down", "tab", "tab", "enter"] { tab.press(key) }
  expect tab.is_focused("Copy another maneuver's setup") and numbers(tab) == numbers_of_a
}

test "the choice and what was copied fit a phone, however long the names are" {
  set_time_limit(120s)
  name = "elevator_step_at_150_knots_with_the_flaps_up_and_the_gear_down"
  tab = with_a()
  load_fast_run(tab, name)
  load_fast_run(tab, "B", headings: Headings {
    speed: "Left_inertial_unit_calibrated_airspeed (kt)",
  })

  tab.resize(320, 640)
  choose(tab, name)
  expect not tab.overflows_horizontally(css("html, dialog"))
  tab.click("Copy the setup")
  expect said(tab).size == 5 and not tab.overflows_horizontally(css("html, .copy-setup"))
}

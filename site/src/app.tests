import json
import test_tabs { css, open_tab, role, wait }
import ./examples/examples { Example }
import ./examples/ramps { speed_falling_to, still_speed }
import ./examples/springs { Spring }
import ./examples/toy_airplane { Mode, Move, Output, Run }
import ./maneuver { Maneuver, Source }
import ./steps { accept, accept_both, enter, load, mark_fault, set_window, set_zero, verdict }

with test_tabs

test "the first visit shows the examples, each with its verdict" {
  tab = open_tab("/")
  expect tab.texts(css("nav strong"))
    == ["Elevator step", "Phugoid", "Roll response", "Dutch roll", "Part of a longer flight"]
  wait(1s)
  expect tab.texts(css("nav .verdict"))
    == ["Departs", "Departs", "Departs", "Incomplete", "Agrees, with allowances"]
  expect tab.texts(css(".chart h2"))
    == ["Elevator deg", "Pitch rate deg/s", "Pitch deg", "Airspeed kt"]
}

test "a maneuver stays open after a reload, and its dropout is shown as a gap" {
  tab = open_tab("/")
  tab.click("Open Dutch roll")
  tab.reload()
  expect tab.texts(css("h1")) == ["Dutch roll"]
  expect tab.texts(css(".chart .finding"))
    == ["Within ±1 deg", "Within ±2 deg/s", "No data for 2.3 s", "Within ±1.5 deg"]
  expect tab.count(css(".shade[data-status=gap]")) == 1
}

test "a saved maneuver that was edited to break a limit isn't shown, and the page says so" {
  source = Source { file_name: "a.csv", text: "t,Stick,Speed\n0,0,1\n1,0,1" }
  var forged = Maneuver("Forged", 9, source, source)
  forged.review.shift.accept(0.25, "Late")
  (key, saved) = each(
    ("cards/forged", json.encode(forged.card("lost"))),
    ("maneuvers/forged", json.encode(forged)),
  )
  tab = open_tab("/")
  tab.store_file(key, saved.bytes)
  tab.reload()
  expect tab.is_visible("Open Forged") and tab.count(role(:alert)) == 0
  tab.store_file("cards/forged", none)
  tab.store_file(key, saved.replace("0.25", "0.75").bytes)
  tab.reload()
  expect not tab.is_visible("Open Forged") and tab.count(role(:alert)) == 1
}

test "a maneuver that was saved before there were zeros and windows opens with neither" {
  source = Source { file_name: "a.csv", text: speed_falling_to(140.0) }
  saved = json.encode(Maneuver("Old", 9, source, source))
    .replace(`,"zero":null`, "")
    .replace(`,"window":null`, "")
  expect not saved.contains("zero") and not saved.contains("window")
  tab = open_tab("/")
  tab.store_file("maneuvers/old", saved.bytes)
  tab.reload()
  tab.click("Open Old")
  expect verdict(tab) == "Agrees" and tab.count(css(".entry")) == 0
}

test "a saved file that can no longer be read is one long gap" {
  source = Source { file_name: "a.csv", text: "t,Stick,Speed\n0,0,1\n1,0,1" }
  (intact, spoiled) = (Maneuver("Old", 9, source, source), Source { ..source, text: "t" })
  saved = each(Maneuver { ..intact, flight: spoiled }, Maneuver { ..intact, simulator: spoiled })
  tab = open_tab("/")
  tab.store_file("maneuvers/old", json.encode(saved).bytes)
  tab.reload()
  tab.click("Open Old")
  expect verdict(tab) == "Incomplete"
  expect not tab.is_visible("The traces agree. Only the faults below stand.")
  expect tab.texts(css(".findings .topic")) == ["Missing data"]
  tab.click("Report")
  expect tab.texts(css(".report .verdict")) == ["Incomplete"]
}

test "an unreadable file is one long gap under a zero and a window, and its clock isn't blamed" {
  intact = Example.longer_flight.maneuver()
  spoiled = Source { file_name: "a.csv", text: "t" }
  saved = each(Maneuver { ..intact, flight: spoiled }, Maneuver { ..intact, simulator: spoiled })
  tab = open_tab("/")
  tab.store_file("maneuvers/old", json.encode(Maneuver { ..saved, name: "Old" }).bytes)
  tab.reload()
  tab.click("Open Old")
  expect tab.texts(css(".findings .topic")) == ["Missing data"]
  tab.click("Report")
  expect tab.texts(css(".report .verdict")) == ["Incomplete"]
}

test "each view fits a phone" {
  set_time_limit(120s)
  tab = open_tab("/")
  tab.resize(360, 740)
  accept_both(tab)
  for button in ["Shift time", "Setup", "Report", "Load a maneuver"] {
    tab.click(button)
    expect not tab.overflows_horizontally(css("html"))
  }
}

test "each view of a longer flight fits a phone" {
  set_time_limit(120s)
  tab = open_tab("/")
  tab.resize(320, 740)
  tab.click("Open Part of a longer flight")
  for button in ["Change the zero", "Change the window", "Show all", "Report"] {
    tab.click(button)
    expect not tab.overflows_horizontally(css("html"))
  }
}

test "the longest verdict shows whole, on a phone and in print too" {
  set_time_limit(120s)
  tab = open_tab("/")
  load(tab, still_speed(), speed_falling_to(149.6))
  accept(tab, "Offset Speed", "1", "Trimmed slow")
  tab.click("Report")
  for (width, is_printing) in [(320, false), (390, false), (1024, false), (700, true)] {
    tab.resize(width, 800)
    tab.set_printing(is_printing)
    expect tab.texts(css(".report .verdict")) == ["Agrees on traces only, with allowances"]
    expect not tab.overflows_horizontally(css(".report > header, .verdict, :has(> .verdict)"))
    expect is_printing or not tab.overflows_horizontally(css("html"))
  }
}

test "no table is cut off or scrolls sideways, in a window of 1024 pixels or more" {
  set_time_limit(120s)
  spring = Spring { damping: 0.2 }
  heading = "Pitch attitude from the left inertial unit"
  tab = open_tab("/")
  load(
    tab,
    spring.flight_csv().replace("Pitch", heading),
    Spring { damping: 0.3 }.simulator_csv().replace("Pitch", heading),
  )
  for name in tab.texts(css("nav strong")) {
    tab.click("Open {name}")
    for view_name in ["Compare", "Setup", "Report"] {
      tab.click(view_name)
      cut_off = [1024, 1100, 1240, 1280, 1366, 1920].filter(width => {
        tab.resize(width, 800)
        tab.overflows_horizontally(css("html, :has(> table)"))
      })

      expect (name, view_name, cut_off) == (name, view_name, [])
    }
  }
}

test "pressing and typing at random breaks nothing" {
  set_time_limit(120s)
  open_tab("/").run_random_steps(80)
}

// Five minutes of eight channels, at 100 rows a second.
fn long_run(delay: F64, noise: F64, zero: F64 = 0.0) -> Text {
  responses =
    List.filled_by(7, i => Output { heading: "Speed {i} (kt)", trim: 150.0, position: 20.0, noise })
  Run {
    mode: Mode { period: 40.0, damping: 0.05 },
    moves: [Move { time: 5.0, amount: 1.0 }],
    outputs: [Output { heading: "Elevator (deg)", control: 2.0 }] + responses,
    start: zero - delay,
    seconds: 300 + (2.0 * delay).ceil().to_int_clamped(),
    rows_a_second: 100,
    clock_delay: zero + delay,
  }.csv()
}

test "a long recording is loaded, lined up and passed" {
  set_time_limit(120s)
  tab = open_tab("/")
  load(tab, long_run(0.0, 0.3), long_run(0.3, 0.0))
  expect tab.texts(css(".findings h3")) == ["The simulator is 0.3 s late"]
  accept(tab, "Shift time", "-0.3", "Recorder started late")
  expect verdict(tab) == "Agrees, with allowances"
}

test "a long recording's setup is copied into another" {
  set_time_limit(240s)
  tab = open_tab("/")
  load(tab, long_run(0.0, 0.3), long_run(0.0, 0.0), name: "Strict")
  tab.click("Setup")
  enter(tab, "Tolerance for Speed 6", "0.1")
  load(tab, long_run(0.0, 0.3), long_run(0.0, 0.0))
  expect verdict(tab) == "Agrees"
  tab.click("Setup")
  tab.click("Copy another maneuver's setup")
  tab.type("Copy from", "Strict")
  tab.click("Copy the setup")
  expect verdict(tab) == "Departs" and tab.value("Tolerance for Speed 6") == "0.1"
}

test "part of a long recording is judged on its own clock" {
  set_time_limit(240s)
  tab = open_tab("/")
  load(tab, long_run(0.0, 0.3, zero: 52_300.0), long_run(0.3, 0.0))
  set_zero(tab, "52300")
  set_window(tab, "52301.005", "52500.005")
  expect tab.texts(css(".findings h3")) == ["The simulator is 0.3 s late"]
  accept(tab, "Shift time", "-0.3", "Recorder started late")
  expect verdict(tab) == "Agrees, with allowances"
}

test "no double click takes away more than the one entry that it was aimed at" {
  set_time_limit(120s)
  tab = open_tab("/")
  tab.click("Open Dutch roll")
  for channel in ["Yaw rate", "Sideslip", "Bank"] {
    accept(tab, "Offset {channel}", "0.01", "Trim")
    mark_fault(tab, channel, "It sags")
  }

  tab.resize(1280, 900)
  for button in ["Withdraw Yaw rate offset", "Remove fault 1"] {
    before = tab.count(css(".entry"))
    tab.double_click(button)
    expect (button, tab.count(css(".entry"))) == (button, before - 1)
  }

  // The keyboard's presses aren't clicks in a row.
  for _ in 0..2 { tab.press_in("Remove fault 1", "enter") }
  expect tab.is_visible("None marked.")
}

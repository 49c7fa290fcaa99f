import test_tabs { css, open_tab }
import ../examples/examples { Example }
import ../steps { accept_both, choose_file, enter, pick, verdict }

with test_tabs

test "a new run keeps the tolerances, and none of the old run's allowances" {
  set_time_limit(120s)
  tab = open_tab("/")
  accept_both(tab)
  tab.click("Setup")
  enter(tab, "Tolerance for Pitch", "0.5")
  tab.click("Compare")
  tab.click("Shift time")

  pick(tab, "Load a new simulator run")
  expect tab.is_visible(
    "This clears 2 allowances and 0 faults, which were judgments of the old run."
  )
  choose_file(tab, "Simulator run", "mended.csv", Example.elevator_step.flight_csv())
  tab.click("Replace the run")
  expect verdict(tab) == "Agrees" and tab.is_visible("mended.csv against elevator-step-flight.csv")
  expect tab.texts(css(".chart .finding"))[2] == "Within ±0.5 deg"
  expect not tab.is_visible("Accept allowance")
}

test "a maneuver can be renamed, but not to nothing" {
  tab = open_tab("/")
  pick(tab, "Rename")
  tab.type("Name", " ")
  expect tab.is_disabled("Save")
  enter(tab, "Name", "Pull-up")
  expect tab.texts(css("h1")) == ["Pull-up"] and tab.is_visible("Open Pull-up")
}

test "the recordings download as they were loaded" {
  tab = open_tab("/")
  pick(tab, "Download the flight recording")
  pick(tab, "Download the simulator run")
  expect tab.downloads().map(file => (file.name, file.text())) == [
    ("elevator-step-flight.csv", Example.elevator_step.flight_csv()),
    ("elevator-step-sim.csv", Example.elevator_step.simulator_csv()),
  ]
}

test "deleting asks first, and the examples stay gone until they're asked for" {
  tab = open_tab("/")
  pick(tab, "Delete this maneuver")
  tab.click("Cancel")
  for name in [
    "Elevator step",
    "Phugoid",
    "Roll response",
    "Dutch roll",
    "Part of a longer flight",
  ] {
    expect tab.texts(css("h1")) == [name]
    pick(tab, "Delete this maneuver")
    tab.click("Delete")
  }

  tab.reload()
  expect tab.texts(css("h1")) == ["Does the simulator fly like the airplane?"]
  tab.click("Bring back the examples")
  expect tab.count(css("nav button")) == 5
}

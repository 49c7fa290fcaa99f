import test_tabs { css, open_tab, role }
import ../steps { accept_both, mark_fault, verdict }

with test_tabs

test "a fault starts out covering the departure, and is listed and drawn" {
  tab = open_tab("/")
  tab.click("Fault Pitch rate")
  expect (tab.value("From (s)"), tab.value("To (s)")) == ("2", "2.4")
  tab.type("From (s)", "1.75")
  tab.type("To (s)", "3.5")
  tab.type("What's wrong", "Slow to build")
  tab.click("Mark the fault")
  expect tab.texts(css(".faults h3")) == ["Pitch rate, 1.75 to 3.5 s"]
  expect tab.texts(css(".chart:nth-of-type(2) .fault")) == ["Slow to build"]
  expect tab.attribute(css(".fault"), "style") == "left: 25%; width: 25%;"
}

test "no allowance passes a maneuver until its fault is removed" {
  tab = open_tab("/")
  mark_fault(tab, "Pitch", "The pilot says that it feels heavy")
  accept_both(tab)
  expect verdict(tab) == "Fault marked"
  tab.click("Remove fault 1")
  expect verdict(tab) == "Agrees, with allowances"
}

test "a fault needs a note and a span within the flight, and Cancel marks nothing" {
  tab = open_tab("/")
  tab.click("Open Phugoid")
  tab.click("Mark a fault: Airspeed responds differently")
  tab.click("Mark the fault")
  expect tab.texts(role(:alert)) == ["Say what's wrong. It goes in the report."]
  tab.type("What's wrong", "Too much damping")
  for to in ["151", "0", "end"] {
    tab.type("To (s)", to)
    tab.click("Mark the fault")
    expect tab.texts(role(:alert)) == ["Give two times in order, within the flight's 0 to 150 s."]
  }

  tab.click("Cancel")
  expect verdict(tab) == "Departs" and tab.is_visible("None marked.")
}

test "a double click removes one fault, and not the next as well" {
  tab = open_tab("/")
  for note in ["It sags", "It hunts"] { mark_fault(tab, "Pitch", note) }

  tab.resize(1280, 900)
  tab.double_click("Remove fault 1")
  expect tab.texts(css(".faults .entry p")) == ["It hunts"]
}

import test_tabs { css, open_tab }

with test_tabs

test "the first visit shows the examples, each with its verdict" {
  tab = open_tab("/")
  expect tab.texts(css("nav strong")) == ["Elevator step", "Phugoid", "Roll response", "Dutch roll"]
  expect tab.texts(css("nav .verdict")) == ["Departs", "Departs", "Departs", "Incomplete"]
  expect tab.texts(css(".chart h2"))
    == ["Elevator deg", "Pitch rate deg/s", "Pitch deg", "Airspeed kt"]
}

test "a maneuver stays open after a reload, and its dropout is shown as a gap" {
  tab = open_tab("/")
  tab.click("Open Dutch roll")
  tab.reload()
  expect tab.texts(css("h1")) == ["Dutch roll"]
  expect tab.texts(css(".chart .finding"))
    == ["Within ±1 deg", "Within ±2 deg/s", "No data for 2.3 s", "Within ±1.5 deg"]
  expect tab.count(css(".shade[data-status=gap]")) == 1
}

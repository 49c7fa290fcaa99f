import test_tabs { BrowserTab, css, open_tab }
import ../steps { load }

with test_tabs

const first_chart = ".chart:nth-of-type(1)"

fn point_at(tab: BrowserTab, share: F64) {
  area = css("{first_chart} .area")
  box = tab.bounding_box(area)
  tab.point_at(area, share * box.width, 20.0)
}

fn time_labels(tab: BrowserTab) -> Text { tab.texts(css("{first_chart} .time-tick")).join(", ") }

test "pointing at one chart reads out all of them, and a gap has no reading" {
  tab = open_tab("/")
  tab.click("Open Dutch roll")
  point_at(tab, 0.5)
  expect tab.count(css(".readout")) == 4
  sideslip = tab.texts(css(".chart:nth-of-type(3) .readout dd"))
  expect sideslip.size == 3 and sideslip[..2] == ["10.0 s", "no data"]

  // The simulator's rudder is held at 5 degrees from 2.25 s to 3.5 s.
  point_at(tab, 0.15)
  expect tab.texts(css("{first_chart} .readout dd"))[2] == "5.00"
}

test "a drag zooms in, whichever way it goes, and Show all goes back" {
  tab = open_tab("/")
  point_at(tab, 2.05 / 7.0)
  tab.pointer_down()
  point_at(tab, 0.95 / 7.0)
  tab.pointer_up()
  expect time_labels(tab) == "1.0 s, 1.2 s, 1.4 s, 1.6 s, 1.8 s, 2.0 s"
  tab.click("Show all")
  expect time_labels(tab) == "0 s, 1 s, 2 s, 3 s, 4 s, 5 s, 6 s, 7 s"
}

test "a click doesn't zoom, and leaves no drag behind" {
  tab = open_tab("/")
  point_at(tab, 0.5)
  tab.pointer_down()
  expect tab.count(css(".selection")) == 4
  tab.pointer_up()
  point_at(tab, 0.8)
  expect tab.count(css(".selection")) == 0 and not tab.is_visible("Show all")
}

test "the difference is drawn about zero" {
  tab = open_tab("/")
  expect tab.texts(css(".chart:nth-of-type(4) .value-tick")) == ["165", "170", "175", "180", "185"]
  tab.click("Difference")
  expect tab.texts(css(".chart:nth-of-type(4) .value-tick")) == ["−2", "0", "2", "4", "6"]
}

// With its band and its room the axis runs from −1.32 to 3.32, so 3 is 93.1% of the way up.
test "a chart's readout, shading and scale are where its figures say" {
  tab = open_tab("/")
  load(tab, "t,Lift (deg/s)\n0,1\n1,1\n2,1\n3,1\n4,1", "t,Lift (deg/s)\n0,1\n1,0\n2,0\n3,\n4,1")
  point_at(tab, 0.375)
  expect tab.texts(css(".readout dd")) == ["1.50 s", "1.00", "0.00", "−1.00"]

  (area, gap) = (tab.bounding_box(css(".area")), tab.bounding_box(css(".shade")))
  expect (gap.x - area.x).is_near(area.width / 2.0, 1.0)
    and gap.width.is_near(area.width / 2.0, 1.0)
  three = tab.bounding_box(css(".value-tick", text: "3"))
  expect (three.y - area.y).is_near(area.height * 0.069, 1.5)
}

test "the flight's last row is read out, and isn't called a gap" {
  tab = open_tab("/")
  tab.click("Open Dutch roll")
  point_at(tab, 0.999)
  expect tab.texts(css("{first_chart} .readout dd")) == ["20.0 s", "0.01", "0.00", "−0.01"]

  // The time under the pointer is rounded, which mustn't take it past the end.
  csv = "t,Lift (deg/s)\n{List.filled_by(12, t => "{t}.06,1").join("\n")}"
  load(tab, csv, csv)
  point_at(tab, 0.9995)
  expect tab.texts(css(".readout dd"))[1..] == ["1.00", "1.00", "0.00"]
}

test "a chart can be read and zoomed from the keyboard" {
  tab = open_tab("/")
  tab.click("Open Dutch roll")
  tab.press_in(css("{first_chart} .area"), "home")
  for key in ["shift+right", "shift+right", "left", "left", "left", "left", "left"] {
    tab.press(key)
  }

  expect tab.texts(css("{first_chart} .readout dd"))[0] == "3.0 s"
  expect tab.texts(css("{first_chart} .readout dd"))[2] == "5.00"
  for _ in 0..3 { tab.press("=") }
  expect time_labels(tab) == "2.0 s, 2.5 s, 3.0 s, 3.5 s, 4.0 s"

  // The view follows the cursor.
  tab.press("end")
  expect tab.texts(css("{first_chart} .readout dd"))[..2] == ["20.00 s", "0.01"]
  expect time_labels(tab) == "17.5 s, 18.0 s, 18.5 s, 19.0 s, 19.5 s, 20.0 s"
  for _ in 0..3 { tab.press("-") }
  expect not tab.is_visible("Show all")
  tab.focus("Shift time")
  expect tab.count(css(".readout")) == 0
}

test "a drag zooms in, though another chart had the focus" {
  tab = open_tab("/")
  tab.press_in(css(".chart:nth-of-type(2) .area"), "home")
  point_at(tab, 0.2)
  tab.pointer_down()
  point_at(tab, 0.4)
  tab.pointer_up()
  expect tab.is_visible("Show all")
}

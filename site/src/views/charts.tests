import test_tabs { BrowserTab, css, open_tab }
import ../examples/sorties { run_csv, sortie_csv }
import ../steps { accept, download_report, load, load_sortie, set_window, set_zero }

with test_tabs

const first_chart = ".chart:nth-of-type(1)"

fn point_at(tab: BrowserTab, share: F64) {
  area = css("{first_chart} .area")
  box = tab.bounding_box(area)
  tab.point_at(area, share * box.width, 20.0)
}

fn time_labels(tab: BrowserTab) -> Text { tab.texts(css("{first_chart} .time-tick")).join(", ") }

test "pointing at one chart reads out all of them, and a gap has no reading" {
  tab = open_tab("/")
  tab.click("Open Dutch roll")
  point_at(tab, 0.5)
  expect tab.count(css(".readout")) == 4
  sideslip = tab.texts(css(".chart:nth-of-type(3) .readout dd"))
  expect sideslip.size == 3 and sideslip[..2] == ["10.0 s", "no data"]

  // The simulator's rudder is held at 5 degrees from 2.25 s to 3.5 s.
  point_at(tab, 0.15)
  expect tab.texts(css("{first_chart} .readout dd"))[2] == "5.00"
}

test "a drag zooms in, whichever way it goes, and Show all goes back" {
  tab = open_tab("/")
  point_at(tab, 2.05 / 7.0)
  tab.pointer_down()
  point_at(tab, 0.95 / 7.0)
  tab.pointer_up()
  expect time_labels(tab) == "1.0 s, 1.2 s, 1.4 s, 1.6 s, 1.8 s, 2.0 s"
  tab.click("Show all")
  expect time_labels(tab) == "0 s, 1 s, 2 s, 3 s, 4 s, 5 s, 6 s, 7 s"
}

test "a click doesn't zoom, and leaves no drag behind" {
  tab = open_tab("/")
  point_at(tab, 0.5)
  tab.pointer_down()
  expect tab.count(css(".selection")) == 4
  tab.pointer_up()
  point_at(tab, 0.8)
  expect tab.count(css(".selection")) == 0 and not tab.is_visible("Show all")
}

test "the difference is drawn about zero" {
  tab = open_tab("/")
  expect tab.texts(css(".chart:nth-of-type(4) .value-tick")) == ["165", "170", "175", "180", "185"]
  tab.click("Difference")
  expect tab.texts(css(".chart:nth-of-type(4) .value-tick")) == ["−2", "0", "2", "4", "6"]
}

// With its band and its room the axis runs from −1.32 to 3.32, so 3 is 93.1% of the way up.
test "a chart's readout, shading and scale are where its figures say" {
  tab = open_tab("/")
  load(tab, "t,Lift (deg/s)\n0,1\n1,1\n2,1\n3,1\n4,1", "t,Lift (deg/s)\n0,1\n1,0\n2,0\n3,\n4,1")
  point_at(tab, 0.375)
  expect tab.texts(css(".readout dd")) == ["1.50 s", "1.00", "0.00", "−1.00"]

  (area, gap) = (tab.bounding_box(css(".area")), tab.bounding_box(css(".shade")))
  expect (gap.x - area.x).is_near(area.width / 2.0, 1.0)
    and gap.width.is_near(area.width / 2.0, 1.0)
  three = tab.bounding_box(css(".value-tick", text: "3"))
  expect (three.y - area.y).is_near(area.height * 0.069, 1.5)
}

test "the flight's last row is read out, and isn't called a gap" {
  tab = open_tab("/")
  tab.click("Open Dutch roll")
  point_at(tab, 0.999)
  expect tab.texts(css("{first_chart} .readout dd")) == ["20.0 s", "0.01", "0.00", "−0.01"]

  // The time under the pointer is rounded, which mustn't take it past the end.
  csv = "t,Lift (deg/s)\n{List.filled_by(12, t => "{t}.06,1").join("\n")}"
  load(tab, csv, csv)
  point_at(tab, 0.9995)
  expect tab.texts(css(".readout dd"))[1..] == ["1.00", "1.00", "0.00"]
}

test "a chart can be read and zoomed from the keyboard" {
  tab = open_tab("/")
  tab.click("Open Dutch roll")
  tab.press_in(css("{first_chart} .area"), "home")
  for key in ["shift+right", "shift+right", "left", "left", "left", "left", "left"] {
    tab.press(key)
  }

  expect tab.texts(css("{first_chart} .readout dd"))[0] == "3.0 s"
  expect tab.texts(css("{first_chart} .readout dd"))[2] == "5.00"
  for _ in 0..3 { tab.press("=") }
  expect time_labels(tab) == "2.0 s, 2.5 s, 3.0 s, 3.5 s, 4.0 s"

  // The view follows the cursor.
  tab.press("end")
  expect tab.texts(css("{first_chart} .readout dd"))[..2] == ["20.00 s", "0.01"]
  expect time_labels(tab) == "17.5 s, 18.0 s, 18.5 s, 19.0 s, 19.5 s, 20.0 s"
  for _ in 0..3 { tab.press("-") }
  expect not tab.is_visible("Show all")
  tab.focus("Shift time")
  expect tab.count(css(".readout")) == 0
}

test "a drag zooms in, though another chart had the focus" {
  tab = open_tab("/")
  tab.press_in(css(".chart:nth-of-type(2) .area"), "home")
  point_at(tab, 0.2)
  tab.pointer_down()
  point_at(tab, 0.4)
  tab.pointer_up()
  expect tab.is_visible("Show all")
}

fn outer_labels(tab: BrowserTab) -> List<Text> {
  labels = tab.texts(css("{first_chart} .time-tick"))
  [labels[0], labels[labels.size - 1]]
}

test "the charts open on the window, and the rest of the flight can be seen, dimmed" {
  set_time_limit(120s)
  tab = open_tab("/")
  load_sortie(tab)
  expect outer_labels(tab) == ["52310 s", "52320 s"]
  expect tab.count(css(".dimmed, .shade, .recorded[d^='M']")) == 0

  tab.click("Show all")
  expect outer_labels(tab) == ["52300 s", "52340 s"]
  expect [
    tab.attribute(css("{first_chart} .dimmed[style*=left]"), "style"),
    tab.attribute(css("{first_chart} .dimmed[style*=right]"), "style"),
    tab.attribute(css("{first_chart} .shade"), "style"),
  ] == ["left: 0px; width: 25%;", "right: 0px; width: 50%;", "left: 62.5%; width: 15%;"]
  tab.click("Fault Speed")
  expect (tab.value("From (s)"), tab.value("To (s)")) == ("52326.2", "52331")
  tab.click("Cancel")
  tab.click("Difference")
  expect tab.texts(css(".chart:nth-of-type(2) .value-tick"))[0] == "−10"

  tab.click("Show the window")
  expect outer_labels(tab) == ["52310 s", "52320 s"] and not tab.is_visible("Show the window")
}

test "the run before its allowances is drawn with the zero, here and in the report" {
  set_time_limit(120s)
  tab = open_tab("/")
  load_sortie(tab)
  unshifted = tab.attribute(css("{first_chart} .simulator"), "d") else panic("it's drawn")
  accept(tab, "Shift time", "0.1", "A guess")
  expect tab.attribute(css("{first_chart} .recorded"), "d") == unshifted
  tab.click("Show all")
  tab.click("Report")
  expect outer_labels(tab) == ["52310 s", "52320 s"]
  expect tab.attribute(css("{first_chart} .recorded"), "d") == unshifted
  html = download_report(tab)
  expect html.contains("<path class=\"recorded\" d=\"{unshifted}\"/>")
  expect html.contains(">52320 s</text>") and not html.contains(">52330 s</text>")
}

fn drag(tab: BrowserTab, from: F64, to: F64) {
  point_at(tab, from)
  tab.pointer_down()
  point_at(tab, to)
  tab.pointer_up()
}

test "a window can be taken from the zoomed charts" {
  set_time_limit(120s)
  tab = open_tab("/")
  load(tab, sortie_csv(), run_csv())
  set_zero(tab, "52310")
  drag(tab, 0.25, 0.75)
  tab.click("Set a window")
  expect (tab.value("Start (s)"), tab.value("End (s)")) == ("52310", "52330")
  drag(tab, 0.05, 0.6)
  tab.click("Use the zoomed charts, 52311 to 52322 s")
  tab.type("Why it's justified", "The pull alone")
  tab.click("Show all")
  tab.click("Accept window")
  expect tab.texts(css(".settings h3"))[1] == "Window 52311 to 52322 s"
  expect outer_labels(tab) == ["52312 s", "52322 s"]
}

fn expect_tidy_labels(tab: BrowserTab) {
  area = tab.bounding_box(css("{first_chart} .area"))
  labels = tab.texts(css("{first_chart} .time-tick span")).filter(it => not it.is_empty())
  expect labels.size >= 2
  var free_from = area.x - 0.5
  for label in labels {
    box = tab.bounding_box(css("{first_chart} .time-tick span", text: label))
    expect box.x >= free_from and box.x + box.width <= area.x + area.width + 0.5
    free_from = box.x + box.width + 4.0
  }
}

test "time labels stay apart and inside the chart, on a phone and in print" {
  set_time_limit(120s)
  tab = open_tab("/")
  load_sortie(tab)
  set_window(tab, "52311", "52313")
  tab.press_in(css("{first_chart} .area"), "=")
  for _ in 0..2 { tab.press("=") }
  expect time_labels(tab).contains("52312.05 s")
  for width in [320, 390, 600, 900, 1280, 1920] {
    tab.resize(width, 800)
    expect_tidy_labels(tab)
  }

  tab.click("Report")
  for (width, is_printing) in [(320, false), (390, false), (520, true), (700, true)] {
    tab.resize(width, 800)
    tab.set_printing(is_printing)
    expect_tidy_labels(tab)
  }
}

import test_tabs { css, open_tab, role }
import ../steps { accept, accept_both, verdict }

with test_tabs

test "following the findings leads to a pass, which lasts" {
  tab = open_tab("/")
  tab.click("Try this shift: The simulator is 0.24 s late")
  expect tab.value("Amount") == "-0.24"
  tab.type("Why it's justified", "Recorder started late")
  tab.press("enter")
  expect tab.texts(css(".findings h3")) == ["Airspeed starts 4.2 kt high"]
  tab.click("Try this offset: Airspeed starts 4.2 kt high")
  tab.type("Why it's justified", "Trimmed fast")
  tab.click("Accept allowance")

  tab.reload()
  expect verdict(tab) == "Agrees, with allowances"
  expect tab.texts(css("nav .verdict"))[0] == "Agrees, with allowances"
  expect tab.texts(css(".ledger h3")) == ["Time shift −0.24 s", "Airspeed offset −4.2 kt"]
  expect tab.texts(css(".ledger .entry p"))
    == ["Limit ±0.5 s · Recorder started late", "Limit ±6 kt · Trimmed fast"]
}

test "a preview moves the charts but not the verdict, and Escape puts them back" {
  tab = open_tab("/")
  accept(tab, "Shift time", "-0.24", "Recorder started late")
  tab.click("Offset Airspeed")
  tab.type("Slide the amount", "-4.2")
  expect tab.value("Amount") == "-4.2" and tab.is_visible("Preview, not yet accepted")
  expect tab.texts(css(".chart .finding"))[3] == "Within ±3 kt"
  expect verdict(tab) == "Departs"

  tab.press("escape")
  expect tab.texts(css(".chart .finding"))[3] == "Outside ±3 kt for 7 s"
  expect not tab.is_visible("Preview, not yet accepted")
  expect tab.texts(css(".ledger h3")) == ["Time shift −0.24 s"]
}

test "a shift moves every simulator trace, and leaves the recorded one dotted" {
  tab = open_tab("/")
  expect tab.count(css(".chart .recorded[d='']")) == 4
  accept(tab, "Shift time", "0.1", "A guess")
  expect tab.count(css(".chart .recorded[d^='M']")) == 4
}

test "an allowance isn't accepted beyond its limit, or without a number or a reason" {
  tab = open_tab("/")
  accept(tab, "Shift time", "-0.501", "Very late")
  expect tab.texts(role(:alert)) == ["That's beyond the limit of ±0.5 s."]
  expect not tab.is_visible("Preview, not yet accepted")
  accept(tab, "Shift time", "soon", "Very late")
  expect tab.texts(role(:alert)) == ["Enter a number, such as -0.25."]
  accept(tab, "Shift time", "-0.24", "  ")
  expect tab.texts(role(:alert)) == ["Give a reason. It goes in the report."]
  expect tab.count(css(".ledger .entry")) == 0
}

test "accepting again replaces an allowance, and withdrawing it undoes the pass" {
  tab = open_tab("/")
  accept_both(tab)
  tab.click("Change Airspeed offset")
  expect (tab.value("Amount"), tab.value("Why it's justified")) == ("-4.2", "Trimmed fast")
  tab.type("Amount", "-4")
  tab.click("Accept allowance")
  expect tab.texts(css(".ledger h3")) == ["Time shift −0.24 s", "Airspeed offset −4 kt"]
  tab.click("Withdraw Time shift")
  expect tab.texts(css(".ledger h3")) == ["Airspeed offset −4 kt"] and verdict(tab) == "Departs"
}

test "a half-written allowance doesn't follow to another channel or maneuver" {
  tab = open_tab("/")
  tab.click("Offset Pitch")
  tab.type("Why it's justified", "Half a thought")
  tab.click("Offset Pitch")
  expect tab.value("Why it's justified") == "Half a thought"
  tab.click("Offset Airspeed")
  expect tab.value("Why it's justified") == ""
  tab.click("Open Phugoid")
  expect not tab.is_visible("Accept allowance")
}

test "two tabs that each have an allowance open both get theirs" {
  (first, second) = (open_tab("/"), open_tab("/"))
  first.click("Try this shift: The simulator is 0.24 s late")
  first.type("Why it's justified", "Recorder started late")
  accept(second, "Offset Airspeed", "-4.2", "Trimmed fast")
  first.click("Accept allowance")
  expect verdict(first) == "Agrees, with allowances" and verdict(second) == verdict(first)
}

test "the shift that lines the controls up is on offer, and leaves the lag as it was" {
  tab = open_tab("/")
  figures = tab.texts(css(".chart .figures li"))
  expect figures[1..] == [
    "Lag 0.35 s / 0.35 s",
    "Overshoot 52.0 % / 51.9 %",
    "Period 2.04 s / 2.04 s",
    "Damping ratio 0.200 / 0.200",
  ]
  tab.click("Shift time")
  expect tab.value("Amount") == "0"
  tab.click("Line up the controls, at −0.24 s")
  expect tab.value("Amount") == "-0.24"
    and tab.texts(css(".chart .finding"))[0] == "Within ±0.3 deg"
  expect tab.texts(css(".chart .figures li"))[1] == figures[1]
}

import test_tabs { css, open_tab }
import ../steps { accept, accept_both, enter, verdict }

with test_tabs

test "a tolerance takes effect, even if it's left without pressing Enter" {
  tab = open_tab("/")
  accept(tab, "Shift time", "-0.24", "Recorder started late")
  tab.click("Setup")
  tab.type("Tolerance for Airspeed", "4.75")
  tab.click("Compare")
  expect tab.texts(css(".chart .finding"))[3] == "Within ±4.75 kt"
  expect verdict(tab) == "Agrees, with allowances"
}

test "each of the dynamics has its own tolerance" {
  tab = open_tab("/")
  tab.click("Open Phugoid")
  tab.click("Setup")
  for (field, text) in [
    ("Lag", "0.3"), ("Overshoot", "15"), ("Period", "0.1"), ("Damping ratio", "0.06"),
  ] {
    enter(tab, field, text)
  }

  tab.click("Compare")
  expect tab.texts(css(".dynamics .toned"))
    == ["Agrees", "Agrees", "Departs", "Agrees", "Not judged"]
}

test "a tolerance that makes no sense is refused, and the old one comes back" {
  tab = open_tab("/")
  tab.click("Setup")
  for text in ["-1", "", "wide"] {
    enter(tab, "Tolerance for Pitch", text)
    expect tab.value("Tolerance for Pitch") == "1.5"
  }

  expect tab.has_text(css(".toasts"), "Tolerance for Pitch has to be a number")
}

test "a limit can't be lowered under an allowance" {
  tab = open_tab("/")
  accept_both(tab)
  tab.click("Setup")
  enter(tab, "Offset limit for Airspeed", "4")
  expect tab.has_text(css(".toasts"), "An allowance of −4.2 kt has been accepted.")
  expect tab.value("Offset limit for Airspeed") == "6"
  enter(tab, "Offset limit for Airspeed", "4.2")
  expect tab.value("Offset limit for Airspeed") == "4.2"
}

test "an allowance that's half written is held to a limit that's lowered meanwhile" {
  tab = open_tab("/")
  tab.click("Try this shift: The simulator is 0.24 s late")
  tab.type("Why it's justified", "Recorder started late")
  tab.click("Setup")
  enter(tab, "Limit on the time shift", "0.2")
  tab.click("Compare")
  tab.click("Accept allowance")
  expect tab.is_visible("That's beyond the limit of ±0.2 s.")
    and tab.count(css(".ledger .entry")) == 0
  tab.click("Open the setup: The simulator is 0.24 s late")
  expect tab.value("Limit on the time shift") == "0.2"
}

test "a channel with no partner is a gap, and one that's left out has no chart" {
  tab = open_tab("/")
  accept_both(tab)
  tab.click("Setup")
  expect tab.texts(css("[aria-label='Simulator column for Pitch'] option"))
    == ["None", "Elevator", "Pitch"]
  tab.type("Simulator column for Pitch", "None")
  expect verdict(tab) == "Incomplete"
  tab.type("Role of Pitch", "Left out")
  tab.click("Compare")
  expect tab.texts(css(".findings h3")) == ["3 of 4 channels compared, and all agree"]
  expect tab.texts(css(".chart h2")) == ["Elevator deg", "Pitch rate deg/s", "Airspeed kt"]

  // The chart after the one that's left out still gets its own offset.
  tab.click("Offset Airspeed")
  expect tab.value("Amount") == "-4.2"
}

test "an offset doesn't follow its channel to another column" {
  tab = open_tab("/")
  accept(tab, "Offset Pitch", "0.5", "Mounted nose down")
  tab.click("Setup")
  tab.type("Simulator column for Pitch", "Elevator")
  tab.click("Compare")
  expect tab.count(css(".ledger .entry")) == 0
}

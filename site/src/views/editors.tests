import test_tabs { css, open_tab, role }
import ../examples/ramps { step_csv }
import ../examples/sorties { run_csv, sortie_csv }
import ../steps { accept, choose_file, load, load_sortie, pick, set_window, set_zero, verdict }

with test_tabs

test "a zero and a window are each previewed, and change the verdict once they're accepted" {
  tab = open_tab("/")
  load(tab, sortie_csv(), run_csv())
  tab.click("Set the run's zero")
  expect tab.is_focused("Zero (s)") and tab.count(role(:alert)) == 0
  tab.type("Zero (s)", "52310")
  expect tab.is_visible("Preview, not yet accepted") and verdict(tab) == "Incomplete"
  expect tab.texts(css(".chart .finding"))[0] == "Outside ±0.3 deg for 6 s · No data for 18 s"
  set_zero(tab, "52310")
  expect verdict(tab) == "Departs"

  tab.click("Set a window")
  tab.type("Start (s)", "52310")
  tab.type("End (s)", "52320")
  expect tab.texts(css(".chart .finding")) == ["Within ±0.3 deg", "Within ±3 kt"]
  expect verdict(tab) == "Departs"
  set_window(tab, "52310", "52320")
  expect verdict(tab) == "Agrees, with allowances"
  expect tab.texts(css(".settings h3")) == ["Run's zero at 52310 s", "Window 52310 to 52320 s"]
  expect tab.texts(css(".settings p")) == ["Event marker", "The pull alone"]
  expect tab.texts(css(".ledger p")) == ["None."] and not tab.screen().contains("whole flight")
}

test "a zero that's only a delay, or isn't a number, or has no reason, is refused" {
  tab = open_tab("/")
  delay = "Under 2 s either way is a delay, and takes a time shift."
  for (time, reason, why) in [
    ("-0.2", "Late", delay),
    ("1.9", "Late", delay),
    ("noon", "Late", "Enter a time in seconds, such as 52310."),
    ("2", " ", "Give a reason. It goes in the report."),
  ] {
    set_zero(tab, time, reason: reason)
    expect tab.texts(role(:alert)) == [why] and tab.count(css(".settings .entry")) == 0
  }
}

test "a window that's refused changes nothing" {
  set_time_limit(120s)
  tab = open_tab("/")
  load_sortie(tab)
  beyond = "That reaches beyond the flight's 52300 to 52340 s."
  short = "A window has to end at least 2 s after it starts."
  for (from, to, reason, why) in [
    ("52299.9", "52320", "Longer", beyond),
    ("52310", "52340.1", "Longer", beyond),
    ("52310", "52311.9", "Shorter", short),
    ("52320", "52310", "Backward", short),
    ("52310", "", "Open", "Enter two times in seconds, on the flight's clock."),
    ("52310", "52330", " ", "Give a reason. It goes in the report."),
  ] {
    set_window(tab, from, to, reason: reason)
    expect tab.texts(role(:alert)) == [why] and verdict(tab) == "Agrees, with allowances"
    expect tab.texts(css(".settings h3"))[1] == "Window 52310 to 52320 s"
  }

  set_window(tab, "52309.5", "52311.5")
  expect verdict(tab) == "Agrees on traces only, with allowances"
}

test "a delay and a trim are allowed for within a window, until the zero is changed" {
  set_time_limit(120s)
  tab = open_tab("/")
  load_sortie(
    tab,
    flight: sortie_csv(has_early_pull: true),
    run: step_csv(-1, 21, late_by: 0.2, speed_trim: 4.0),
  )
  expect tab.texts(css(".findings h3")) == ["The simulator is 0.2 s late", "Speed starts 4 kt high"]
  accept(tab, "Shift time", "-0.6", "Very late")
  expect tab.texts(role(:alert)) == ["That's beyond the limit of ±0.5 s."]
  for finding in tab.texts(css(".findings h3")) {
    tab.click("Try this {if finding.ends_with("late") { "shift" } else { "offset" }}: {finding}")
    tab.type("Why it's justified", "Known")
    tab.click("Accept allowance")
  }

  expect verdict(tab) == "Agrees, with allowances"
  tab.click("Report")
  expect tab.texts(css(".report [aria-label=Allowances] td"))
    == ["Time shift", "−0.2 s", "±0.5 s", "Known", "Speed offset", "−4 kt", "±6 kt", "Known"]

  tab.click("Compare")
  tab.click("Change the zero")
  tab.type("Zero (s)", "52310.1")
  expect tab.is_visible("This withdraws the time shift of −0.2 s.")
  tab.click("Accept zero")
  expect tab.texts(css(".ledger h3")) == ["Speed offset −4 kt"]
}

test "both outlast a new run and a reload, and removing them puts everything back" {
  set_time_limit(120s)
  tab = open_tab("/")
  load(tab, sortie_csv(), run_csv())
  as_loaded = tab.texts(css("main"))
  set_zero(tab, "52310")
  set_window(tab, "52310", "52320")
  passed = tab.texts(css("main"))
  tab.click("Fault Speed")
  tab.type("From (s)", "52326")
  tab.type("To (s)", "52328")
  tab.type("What's wrong", "It never recovers")
  tab.click("Mark the fault")
  expect verdict(tab) == "Fault marked"

  pick(tab, "Load a new simulator run")
  choose_file(tab, "Simulator run", "run-1.csv", run_csv())
  tab.click("Replace the run")
  expect verdict(tab) == "Agrees, with allowances" and tab.texts(css("main")) == passed
  tab.reload()
  expect tab.texts(css("main")) == passed
  tab.click("Remove the window")
  tab.click("Remove the zero")
  expect tab.texts(css("main")) == as_loaded
}

test "two tabs that set the zero and the window at once both get theirs" {
  first = open_tab("/")
  second = open_tab("/")
  first.click("Set a window")
  first.type("End (s)", "5")
  first.type("Why it's justified", "The step alone")
  set_zero(second, "2")
  first.click("Accept window")
  for tab in [first, second] {
    expect tab.texts(css(".settings h3")) == ["Run's zero at 2 s", "Window 0 to 5 s"]
  }
}

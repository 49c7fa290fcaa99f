import test_tabs { css, open_tab }
import ../examples/ramps { step_csv }
import ../examples/sorties { run_csv, sortie_csv }
import ../steps { accept, load, verdict }

with test_tabs

test "a delay and a starting condition are told apart from a wrong model" {
  tab = open_tab("/")
  expect tab.texts(css(".findings .topic")) == ["Delay", "Starting condition"]
  expect tab.texts(css(".findings h3"))
    == ["The simulator is 0.24 s late", "Airspeed starts 4.2 kt high"]

  tab.click("Open Roll response")
  expect tab.texts(css(".findings .topic")) == ["Aircraft model", "Aircraft model"]
  expect tab.texts(css(".findings .detail"))[0] == "Lag is 0.51 s, against 0.21 s in flight."

  tab.click("Open Dutch roll")
  expect tab.texts(css(".findings h3")) == ["Sideslip has a gap"]
  expect tab.texts(css(".findings .detail"))[0]
    .starts_with("The flight recording drops out at 8.95 s.")
}

test "clocks that differ lead to the zero, and then a short run leads to a window" {
  tab = open_tab("/")
  load(tab, sortie_csv(), run_csv())
  expect verdict(tab) == "Incomplete"
  expect tab.texts(css(".findings h3")) == ["The two files' clocks differ"]
  tab.click("Shift time")
  expect not tab.screen().contains("Line up the controls")

  tab.click("Set the zero: The two files' clocks differ")
  expect tab.value("Zero (s)") == ""
  tab.type("Zero (s)", "52310")
  tab.type("Why it's justified", "Event marker")
  tab.click("Accept zero")
  tab.click("Try this window: The simulator's run misses 18 s of the flight")
  expect (tab.value("Start (s)"), tab.value("End (s)")) == ("52309", "52331")
}

test "the end that a shift uncovers can be left out by the window on offer" {
  tab = open_tab("/")
  load(tab, step_csv(0, 10), step_csv(0, 10, late_by: 0.2))
  accept(tab, "Shift time", "-0.2", "Recorder started late")
  expect verdict(tab) == "Incomplete"
  tab.click("Try this window: The simulator's run misses 0.2 s of the flight")
  tab.type("Why it's justified", "The run stopped early")
  tab.click("Accept window")
  expect verdict(tab) == "Agrees, with allowances"
  expect tab.texts(css(".settings h3")) == ["Window 0 to 9.8 s"]
  expect tab.texts(css(".findings .detail"))[0].ends_with("No departure or gap is outside it.")
}

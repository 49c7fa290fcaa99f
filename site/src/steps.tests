// What an engineer does on the page, for the page tests to share.
import test_tabs { BrowserTab, css, open_blank_tab }
import ./examples/sorties { run_csv, sortie_csv }

// A browser that has no examples.
pub fn empty_tab() -> BrowserTab {
  tab = open_blank_tab()
  tab.store(:local, "has-visited", "true")
  tab.visit("/")
  tab
}

pub fn verdict(tab: BrowserTab) -> Text { tab.texts(css(".masthead .verdict")).join("") }

pub fn accept(tab: BrowserTab, button: Str, amount: Str, reason: Str) {
  tab.click(button)
  tab.type("Amount", amount)
  tab.type("Why it's justified", reason)
  tab.click("Accept allowance")
}

// These are what the first example needs to pass.
pub fn accept_both(tab: BrowserTab) {
  accept(tab, "Shift time", "-0.24", "Recorder started late")
  accept(tab, "Offset Airspeed", "-4.2", "Trimmed fast")
}

pub fn mark_fault(tab: BrowserTab, channel: Str, note: Str) {
  tab.click("Fault {channel}")
  tab.type("What's wrong", note)
  tab.click("Mark the fault")
}

// Chooses from the open maneuver's menu.
pub fn pick(tab: BrowserTab, item: Str) {
  tab.click("More for this maneuver")
  tab.click(item)
}

// Opens the report, and reads one of its tables.
pub fn cells(tab: BrowserTab, title: Str) -> List<Text> {
  tab.click("Report")
  tab.texts(css(".report [aria-label='{title}'] td"))
}

pub fn download_report(tab: BrowserTab) -> Text {
  tab.click("Download as HTML")
  tab.downloads().last()?.text() else panic("there should be a download")
}

pub fn enter(tab: BrowserTab, field: Str, text: Str) {
  tab.type(field, text)
  tab.press("enter")
}

pub fn choose_file(tab: BrowserTab, slot: Str, name: Str, text: Str) {
  tab.add_file(name, "text/csv", text.bytes)
  tab.drop_files(css("[aria-label='{slot}']"), [name])
}

pub fn load(tab: BrowserTab, flight: Str, simulator: Str, name: Str = "") {
  tab.click("Load a maneuver")
  choose_file(tab, "Flight recording", "climb.csv", flight)
  choose_file(tab, "Simulator run", "run-1.csv", simulator)
  if not name.is_empty() { tab.type("Name", name) }
  tab.click("Compare them")
}

pub fn set_zero(tab: BrowserTab, time: Str, reason: Str = "Event marker") {
  tab.click(
    if tab.is_visible("Change the zero") { "Change the zero" } else { "Set the run's zero" }
  )
  tab.type("Zero (s)", time)
  tab.type("Why it's justified", reason)
  tab.click("Accept zero")
}

pub fn set_window(tab: BrowserTab, from: Str, to: Str, reason: Str = "The pull alone") {
  tab.click(if tab.is_visible("Change the window") { "Change the window" } else { "Set a window" })
  tab.type("Start (s)", from)
  tab.type("End (s)", to)
  tab.type("Why it's justified", reason)
  tab.click("Accept window")
}

// Loads a longer flight and its run, with the zero and the window that they need.
pub fn load_sortie(tab: BrowserTab, flight: Text = sortie_csv(), run: Text = run_csv()) {
  load(tab, flight, run)
  set_zero(tab, "52310")
  set_window(tab, "52310", "52320")
}

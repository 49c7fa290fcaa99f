import test_tabs { BrowserTab, css }
import ./steps { choose_file, empty_tab, pick, verdict }

with test_tabs

// A maneuver just as an earlier version of the page saved it, with an offset of 4 kt accepted.
const earlier_maneuver = `{"name":"Old","place":5,"flight":{"file_name":"a.csv","text":"t,Stick,Speed (kt)\n0,0,100\n1,0,100"},"simulator":{"file_name":"b.csv","text":"t,Stick,Speed (kt)\n0,0,96\n1,0,96"},"review":{"channels":[{"name":"Stick","unit":"","source":"Stick","role":"control","tolerance":0.000000,"offset":{"limit":0.000000}},{"name":"Speed","unit":"kt","source":"Speed","role":"measured","tolerance":3.000000,"offset":{"limit":6.000000,"grant":{"amount":4.000000,"reason":"Trimmed slow"}}}],"shift":{"limit":0.500000},"dynamics":{"lag":0.150000,"overshoot":10.000000,"period":10.000000,"damping":0.020000},"faults":[]}}`

fn with_earlier_maneuver() -> BrowserTab {
  tab = empty_tab()
  tab.store_file("maneuvers/old", earlier_maneuver.bytes)
  tab
}

test "a maneuver in the earlier format opens with its allowance, even if the browser is full" {
  tab = with_earlier_maneuver()
  tab.set_storage_full(each(false, true))
  tab.reload()
  expect verdict(tab) == "Agrees on traces only, with allowances"
  tab.click("Report")
  expect tab.texts(css(".report [aria-label=Allowances] td"))
    == ["Speed offset", "+4 kt", "±6 kt", "Trimmed slow"]
  tab.set_storage_full(false)
  tab.reload()
  expect verdict(tab) == "Agrees on traces only, with allowances"
}

test "a maneuver in the earlier format keeps its later changes, and stays gone once it's deleted" {
  tab = with_earlier_maneuver()
  tab.reload()
  expect tab.stored_file("maneuvers/old") is none and tab.stored_file("sources/old") is not none
  tab.click("Withdraw Speed offset")
  tab.reload()
  expect verdict(tab) == "Departs"
  if each(false, true) {
    pick(tab, "Load a new simulator run")
    choose_file(tab, "Simulator run", "c.csv", "t,Stick,Speed (kt)\n0,0,100\n1,0,100")
    tab.click("Replace the run")
    tab.reload()
    expect verdict(tab) == "Agrees on traces only" and tab.is_visible("c.csv against a.csv")
    expect tab.stored_file("sources/old") is none
  }

  pick(tab, "Delete this maneuver")
  tab.click("Delete")
  tab.reload()
  expect tab.count(css("nav button")) == 0 and tab.stored_file("sources/old") is none
}

test "a maneuver whose files are lost can still be opened and deleted" {
  tab = with_earlier_maneuver()
  tab.reload()
  tab.store_file("sources/old", none)
  tab.reload()
  expect verdict(tab) == "Incomplete"
  expect tab.texts(css(".findings h3"))[0] == "The saved flight recording can't be read"
  pick(tab, "Delete this maneuver")
  tab.click("Delete")
  expect tab.count(css("nav button")) == 0
}

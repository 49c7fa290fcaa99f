// README.md's example, with its files and its results taken from README.md itself.
import test_tabs { BrowserTab, css, open_tab }
import ./steps { cells, choose_file, verdict }

with test_tabs

const readme: Str = embed "../../README.md"

fn accept_suggestion(tab: BrowserTab, button: Str, reason: Str) {
  expect readme.contains("**{button}**") and readme.contains("`{reason}`")
  tab.click(css("button", text: button))
  tab.type("Why it's justified", reason)
  tab.click("Accept allowance")
}

test "README.md's first comparison gives the findings, the verdicts and the report that it shows" {
  files = readme.split_text("```csv\n").list()[1..].map(rest => rest.cut_text("```").0)
  tab = open_tab("/")
  tab.click("Load a maneuver")
  choose_file(tab, "Flight recording", "flight.csv", files[0])
  choose_file(tab, "Simulator run", "run.csv", files[1])
  tab.click("Compare them")
  expect readme.contains("The verdict is \"{verdict(tab)}\", with two findings")
  (topics, titles) = (tab.texts(css(".findings .topic")), tab.texts(css(".findings h3")))
  expect topics == ["Delay", "Starting condition"]
  for i, title in titles { expect readme.contains("- {topics[i]}: \"{title}\"") }

  accept_suggestion(tab, "Try this shift", "Recorder started late")
  expect readme.contains("The verdict is still \"{verdict(tab)}\"")
  accept_suggestion(tab, "Try this offset", "Trimmed fast")
  expect readme.contains("The verdict is now \"{verdict(tab)}\"")

  listed = cells(tab, "Allowances")
  expect listed.size == 8
  for row in listed.chunks(4) { expect readme.contains("| {row.join(" | ")} |") }
}

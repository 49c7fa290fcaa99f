import test_tabs { css, open_tab, role }
import ../steps { choose_file, load, verdict }

with test_tabs

const flight = "Time,Stick (in),Speed (kt)\n0,0,100\n1,0,100\n2,0,100\n3,0,100\n4,0,100"

test "two files become a maneuver, which is named for the flight and is kept" {
  tab = open_tab("/")
  load(tab, flight, "t;speed [kt];stick [in]\n0;100;0\n1;100;0\n2;103,5;0\n3;100;0\n4;;0")
  tab.reload()
  expect tab.texts(css("h1")) == ["climb"] and verdict(tab) == "Departs"
  expect tab.texts(css("nav strong")).last() == "climb"
  expect tab.texts(css(".chart .finding"))
    == ["Within ±0 in", "Outside ±3 kt for 2 s · No data for 1 s · Dynamics not measured"]
}

test "a file that can't be read says why, and takes the place of a good one" {
  tab = open_tab("/")
  tab.click("Load a maneuver")
  choose_file(tab, "Flight recording", "climb.csv", flight)
  expect tab.is_visible("2 channels, 5 rows, 0 to 4 s") and tab.is_disabled("Compare them")
  choose_file(tab, "Simulator run", "run-1.csv", flight)
  expect tab.is_visible("These two files are the same, so they're bound to agree.")
  expect not tab.is_disabled("Compare them")

  choose_file(tab, "Simulator run", "run-2.csv", "t,a\n1,0\n0,0")
  expect tab.texts(role(:alert))
    == ["run-2.csv: The time on line 3 isn't later than the one before it."]
  expect tab.is_disabled("Compare them")
}

test "a file that isn't text is refused, and so are two at once" {
  tab = open_tab("/")
  tab.click("Load a maneuver")
  tab.add_file("photo.jpg", "image/jpeg", [0xff, 0xd8, 0xff])
  tab.add_file("climb.csv", "text/csv", flight.bytes)
  tab.drop_files(css("[aria-label='Flight recording']"), ["photo.jpg"])
  expect tab.texts(role(:alert)) == ["photo.jpg: This isn't text. Save it as CSV, in UTF-8."]
  tab.drop_files(css("[aria-label='Flight recording']"), ["climb.csv", "photo.jpg"])
  expect tab.texts(role(:alert)) == ["Choose one file at a time."]
}

test "a canceled load adds nothing, and leaves nothing behind" {
  tab = open_tab("/")
  tab.click("Load a maneuver")
  choose_file(tab, "Flight recording", "climb.csv", flight)
  tab.click("Cancel")
  tab.click("Load a maneuver")
  expect tab.texts(css(".slot p")) == ["Drop a CSV file here.", "Drop a CSV file here."]
  expect tab.count(css("nav button")) == 5
}

fn rows_of(channels: Int, rows: Int) -> Text {
  headings = List.filled_by(channels, i => ",c{i}").join("")
  cells = ",0".repeat(channels)
  "t{headings}\n{List.filled_by(rows, row => "{row}{cells}").join("\n")}"
}

test "a file that's too large to open again is refused, and says why" {
  set_time_limit(240s)
  tab = open_tab("/")
  tab.click("Load a maneuver")
  for (text, reason) in [
    (rows_of(1001, 2), "It has over 1,000 channels"),
    (rows_of(1000, 1501), "It has over 1,500,000 readings, counting every channel's"),
    (rows_of(1, 400_001), "It has over 400,000 rows"),
    ("t".repeat(50_000_001), "It's over 50 MB"),
  ] {
    choose_file(tab, "Flight recording", "a.csv", text)
    expect tab.texts(role(:alert)) == ["a.csv: {reason}, which is more than this page can hold."]
  }

  choose_file(tab, "Flight recording", "a.csv", rows_of(1000, 2))
  expect tab.is_visible("1,000 channels, 2 rows, 0 to 1 s")
}

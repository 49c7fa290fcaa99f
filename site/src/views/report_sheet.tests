import test_tabs { css, open_tab }
import ../examples/ramps { speed_falling_to, still_speed, through_north }
import ../steps { accept, accept_both, cells, download_report, load, mark_fault }

with test_tabs

test "the report lists every allowance, even for a channel that was then left out" {
  tab = open_tab("/")
  accept_both(tab)
  accept(tab, "Offset Pitch", "0.125", "Mounted nose down")
  tab.click("Setup")
  tab.type("Role of Pitch", "Left out")
  tab.click("Report")
  expect cells(tab, "Allowances") == [
    "Time shift", "−0.24 s", "±0.5 s", "Recorder started late",
    "Pitch offset", "+0.125 deg", "±3 deg", "Mounted nose down",
    "Airspeed offset", "−4.2 kt", "±6 kt", "Trimmed fast",
  ]
  expect tab.texts(css(".report .verdict")) == ["Agrees, with allowances"]
  expect tab.texts(css(".conclusion"))[0]
    .ends_with("3 allowances were made. The comparison leaves out Pitch.")
  expect cells(tab, "Channels")[14..21]
    == ["Pitch", "Pitch", "Left out", "±1.5 deg", "±3 deg", "–", "Not compared"]
  expect tab.count(css(".report .chart")) == 3
}

test "an allowance that's only being previewed isn't in the report" {
  tab = open_tab("/")
  tab.click("Try this shift: The simulator is 0.24 s late")
  tab.click("Report")
  expect cells(tab, "Allowances").is_empty()
  expect tab.texts(css(".report .finding"))[0] == "Outside ±0.3 deg for 0.44 s"
  expect tab.texts(css(".conclusion"))
    == ["The simulator is outside its tolerances. 0 allowances were made."]
}

test "the report gives the faults, the departures, the gaps and the files" {
  tab = open_tab("/")
  load(
    tab,
    "t,Stick (in),Speed (kt)\n0,0,100\n1,0,100\n2,0,100\n3,0,100\n4,0,100",
    "t,Stick (in),IAS (kt),Speed (kt)\n0,0,0,100\n1,0,0,96\n2,0,0,100\n3,0,0,100",
  )
  mark_fault(tab, "Speed", "It sags")
  tab.click("Report")
  expect cells(tab, "Faults") == ["Speed", "0 to 2 s", "It sags"]
  expect cells(tab, "Channels")[7..] == [
    "Speed",
    "Speed",
    "Response, with dynamics",
    "±3 kt",
    "±6 kt",
    "−4 kt",
    "Outside ±3 kt for 2 s · No data for 1 s",
  ]
  expect cells(tab, "Departures and gaps") == [
    "Speed", "Departure", "0.000 s", "2.000 s", "−4 kt",
    "Stick", "Gap", "3.000 s", "4.000 s", "–",
    "Speed", "Gap", "3.000 s", "4.000 s", "–",
  ]
  expect cells(tab, "Recordings") == [
    "Flight", "climb.csv", "2 channels, 5 rows, 0 to 4 s",
    "Simulator", "run-1.csv", "3 channels, 4 rows, 0 to 3 s",
  ]
}

test "the report gives the dynamics" {
  tab = open_tab("/")
  tab.click("Open Roll response")
  tab.click("Report")
  expect cells(tab, "Dynamics")[..7]
    == ["Roll rate", "Lag", "0.21 s", "0.51 s", "+0.3 s", "±0.15 s", "Departs"]
}

test "the downloaded report has every cell of the page's, and shows markup as text" {
  tab = open_tab("/")
  accept_both(tab)
  accept(tab, "Offset Pitch", "3", "<script>alert(1)</script>")
  tab.click("Report")
  tab.click("Download as HTML")
  [file] = tab.downloads()[..] else panic("there should be one download")
  expect file.name == "Elevator step report.html"
  html = file.text()
  expect html.contains(
    "<td>Time shift</td><td>−0.24 s</td><td>±0.5 s</td><td>Recorder started late</td>"
  )
  expect html.contains("<td>&lt;script&gt;alert(1)&lt;/script&gt;</td>")
    and not html.contains("<script")
  expect html.split_text("<td>").list().size - 1 == tab.count(css(".report td"))
  expect html.contains(`<p class="failed">Departs</p>`)

  // The offset puts Pitch out of tolerance from end to end.
  expect html.contains("<rect class='departs' x='0.0' width='1000.0'")
  for line in ["flight", "simulator"] {
    path = tab.attribute(css(".chart:nth-of-type(3) .{line}"), "d") else panic("it's drawn")
    expect html.contains("<path class=\"{line}\" d=\"{path}\"/>")
  }
}

// The words of each element that has this tag, in order.
fn texts_in(html: Str, tag: Str) -> List<Text> {
  html.split_text("<{tag}>").list()[1..].map(it => it.cut_text("</{tag}>").0.replace("&#39;", "'"))
}

test "the downloaded report says what the page's does, word for word" {
  tab = open_tab("/")
  accept_both(tab)
  for (name, tone) in [
    ("Elevator step", "passed"), ("Phugoid", "failed"), ("Dutch roll", "failed"),
  ] {
    tab.click("Open {name}")
    tab.click("Report")
    html = download_report(tab)
    expect texts_in(html, "th") == tab.texts(css(".report th"))
    expect texts_in(html, "td") == tab.texts(css(".report td"))
    expect texts_in(html, "p")[0] == tab.texts(css(".conclusion"))[0]
    expect html.contains("<p class=\"{tone}\">{tab.texts(css(".report .verdict"))[0]}</p>")
    expect html.contains("<rect class='gap'") == (name == "Dutch roll")
    expect html.contains("<rect class='departs'") == (name == "Phugoid")
  }
}

test "an allowance's amount and limit are under their own headings, with the shift's limit below" {
  tab = open_tab("/")
  accept_both(tab)
  tab.click("Report")
  expect tab.texts(css(".report [aria-label=Allowances] th"))
    == ["Allowance", "Amount", "Limit", "Justification"]
  note = "One time shift of at most ±0.5 s may apply to all the channels"
  expect tab.has_text(css(".report [aria-label=Allowances] .muted"), note)
  expect download_report(tab).contains(note)
}

test "a pass on traces only says so in the list, the heading and both reports" {
  tab = open_tab("/")
  load(tab, still_speed(), speed_falling_to(149.6))
  label = each("Agrees on traces only", "Agrees on traces only, with allowances")
  if label.ends_with("allowances") { accept(tab, "Offset Speed", "1", "Trimmed slow") }
  tab.click("Report")
  expect tab.texts(css("[aria-current=true] .verdict, main .verdict")) == [label, label, label]
  expect tab.texts(css(".conclusion"))[0].starts_with("The simulator is within")
  expect download_report(tab).contains("<p class=\"passed\">{label}</p>")
}

test "both reports say where an angle wrapped, and only if one did" {
  tab = open_tab("/")
  tab.click("Report")
  expect not download_report(tab).lower_ascii().contains("wraps")
  load(tab, through_north(0, 10, 0.0), through_north(-1, 11, 0.3))
  expect tab.texts(css(".chart .finding"))
    == ["Within ±0.3 deg", "Within ±1.5 deg · Wraps at a full turn"]
  expect tab.attribute(css(".chart:nth-of-type(2) .recorded"), "d") == ""
  tab.click("Report")
  note = "An angle that wraps is compared and drawn with whole turns of 360 deg added or taken away. That was done in Heading from 3.95 s."
  expect cells(tab, "Channels")[12] == "+0.3 deg"
  expect tab.texts(css(".report [aria-label=Channels] .muted")) == [note]
  expect download_report(tab).contains(note)
}

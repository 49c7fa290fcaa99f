import random
import test_tabs { BrowserTab, becomes_true, css, open_tab }
import ./examples/ramps { speed_falling_to, step_csv }
import ./steps { choose_file, empty_tab, enter, load, mark_fault, pick, verdict }

with test_tabs

fn lists(tab: BrowserTab, verdicts: [Text]) -> Bool {
  becomes_true(5s, () => tab.texts(css("nav .verdict")) == verdicts)
}

test "a maneuver that isn't open takes none of the memory that its recordings would" {
  set_time_limit(240s)
  (tab, long) = (empty_tab(), step_csv(0, 300))
  var memory = List<Int>()

  // The second reading is higher than the first however many are added, so the first round is only
  // to warm up.
  for count in [2, 1, 4] {
    for _ in 0..count { load(tab, long, long) }
    tab.reload()
    expect lists(tab, List.filled(tab.count(css("nav button")), "Agrees"))
    memory.push(tab.memory())
  }

  // Four more maneuvers add less than one of their eight files.
  expect memory[2] - memory[1] < long.size
}

type Change = open(place: Int) | tighten | loosen | new_run(is_exact: Bool) | delete | reload
data Turn { change: Change, is_second_tab: Bool }

// Each tab makes every kind of change once, in an order that the seed decides.
fn shuffled_turns(seed: Int) -> List<Turn> {
  changes: List<Change> = [
    :open(1), :open(2), :tighten, :loosen, :new_run(true), :new_run(false), :delete, :reload,
  ]
  var turns = changes.flat_map(change => [
    Turn { change, is_second_tab: false },
    Turn { change, is_second_tab: true },
  ])
  var dice = random.new(seed)
  dice.shuffle(edit turns)
  turns
}

// A run is exact or ends 2 kt out, and the tolerance is 3 kt or 1 kt.
data Expected { name: Text, is_exact: Bool = false, is_strict: Bool = false }

fn Expected.verdict(self) -> Text {
  if @is_strict and not @is_exact { "Departs" } else { "Agrees" }
}

test "no verdict is out of date, whatever two tabs do" {
  set_time_limit(240s)
  first = empty_tab()
  var expected: List<Expected> = ["A", "B", "C"].map(name => Expected { name })
  for it in expected {
    load(first, speed_falling_to(140.0), speed_falling_to(138.0), name: it.name)
  }

  second = open_tab("/")
  for turn in shuffled_turns(each(0..4)) {
    tab = if turn.is_second_tab { second } else { first }
    open = expected.find_where(it => tab.texts(css("h1")) == [it.name]) else panic("one is open")
    match turn.change {
      :open(place) => tab.click("Open {expected[place % expected.size].name}")
      :tighten | :loosen => {
        expected[open].is_strict = turn.change == :tighten
        tab.click("Setup")
        enter(tab, "Tolerance for Speed", if turn.change == :tighten { "1" } else { "3" })
      }
      :new_run(is_exact) => {
        expected[open].is_exact = is_exact
        pick(tab, "Load a new simulator run")
        choose_file(
          tab,
          "Simulator run",
          "run-1.csv",
          speed_falling_to(if is_exact { 140.0 } else { 138.0 }),
        )
        tab.click("Replace the run")
      }
      :delete => {
        expected.remove(open)
        pick(tab, "Delete this maneuver")
        tab.click("Delete")
      }
      :reload => tab.reload()
    }

    for watcher in [first, second] {
      // A verdict may take a moment, but the old one doesn't stand in for it.
      for i, it in expected {
        expect watcher.texts(css("nav button:nth-child({i + 1}) .verdict"))
          .all(shown => shown == it.verdict())
        if watcher.texts(css("h1")) == [it.name] { expect verdict(watcher) == it.verdict() }
      }
    }

    // After the first tab's change, the next one comes before the list has caught up.
    if turn.is_second_tab { expect lists(first, expected.map(it => it.verdict())) }
  }

  for tab in [first, second] { expect lists(tab, expected.map(it => it.verdict())) }
}

test "the list follows a closed maneuver's fault across a reload, and its removal" {
  tab = empty_tab()
  for name in ["Step", "Other"] { load(tab, step_csv(0, 10), step_csv(-1, 11), name: name) }
  tab.click("Open Step")
  mark_fault(tab, "Speed", "It sags")
  tab.click("Open Other")
  tab.reload()
  expect lists(tab, ["Fault marked", "Agrees"]) and tab.texts(css("h1")) == ["Other"]

  tab.click("Open Step")
  tab.click("Remove fault 1")
  tab.click("Open Other")
  tab.reload()
  expect lists(tab, ["Agrees", "Agrees"]) and tab.texts(css("h1")) == ["Other"]
}

// A maneuver's two parts, just as they're in people's browsers.
const saved_card = `{"name":"Pull-up","place":1,"sources":"sources/1","review":{"channels":[{"name":"Elevator","unit":"deg","source":"Elevator","role":"control","tolerance":0.300000,"offset":{"limit":0.600000}},{"name":"Speed","unit":"kt","source":"Speed","role":"measured","tolerance":3.000000,"offset":{"limit":6.000000,"grant":{"amount":-4.000000,"reason":"Fast"}}}],"shift":{"limit":0.500000,"grant":{"amount":-0.200000,"reason":"Late"}},"dynamics":{"lag":0.150000,"overshoot":10.000000,"period":10.000000,"damping":0.020000},"faults":[]}}`
const saved_files = `{"flight":{"file_name":"flight.csv","text":"Time (s),Elevator (deg),Speed (kt)\n0,-1,150\n1,-1,150\n2,-1,150\n3,2,145\n4,2,140\n5,2,140\n6,2,140\n7,2,140\n8,2,140\n9,2,140\n10,2,140\n11,2,140"},"simulator":{"file_name":"run.csv","text":"Time (s),Elevator (deg),Speed (kt)\n-0.8,-1,154\n0.2,-1,154\n1.2,-1,154\n2.2,-1,154\n3.2,2,149\n4.2,2,144\n5.2,2,144\n6.2,2,144\n7.2,2,144\n8.2,2,144\n9.2,2,144\n10.2,2,144\n11.2,2,144"}}`

test "a saved maneuver with a shift and an offset opens with its verdict and its report" {
  tab = empty_tab()
  tab.store_file("cards/1", saved_card.bytes)
  tab.store_file("sources/1", saved_files.bytes)
  tab.reload()
  tab.click("Report")
  expect tab.texts(css(".report :is(.verdict, .conclusion)")) == [
    "Agrees, with allowances",
    "The simulator is within every tolerance that could be judged, for the whole of the flight. 2 allowances were made.",
  ]
  expect tab.texts(css(".report td")).join("|")
    == [
      "Time shift|−0.2 s|±0.5 s|Late",
      "Speed offset|−4 kt|±6 kt|Fast",
      "Agreement|2 of 2 channels compared, and all agree. Both recordings cover the whole flight, and the simulator stays within every tolerance that could be judged.",
      "Elevator|Elevator|Control input|±0.3 deg|±0.6 deg|0 deg|Within ±0.3 deg",
      "Speed|Speed|Response, with dynamics|±3 kt|±6 kt|0 kt|Within ±3 kt",
      "Speed|Lag|0.25 s|0.25 s|0 s|±0.15 s|Agrees",
      "Speed|Overshoot|0.0 %|0.0 %|0 points|±10 points|Agrees",
      "Speed|Period|none|none|–|–|Not judged",
      "Speed|Damping ratio|none|none|–|±0.02|Not judged",
      "Speed|Time to half|none|none|–|–|Not judged",
      "Flight|flight.csv|2 channels, 12 rows, 0 to 11 s",
      "Simulator|run.csv|2 channels, 13 rows, -0.8 to 11.2 s",
    ].join("|")
}

test "a maneuver that the browser has no room for is refused, and the rest stay within reach" {
  tab = empty_tab()
  load(tab, speed_falling_to(140.0), speed_falling_to(140.0), name: "Kept")
  tab.set_storage_full(true)
  load(tab, speed_falling_to(140.0), speed_falling_to(130.0), name: "Refused")
  expect tab.texts(css("dialog [role=alert]")) == [no_room.reason]
  tab.click("Cancel")
  expect tab.texts(css("nav strong")) == ["Kept"]

  pick(tab, "Load a new simulator run")
  choose_file(tab, "Simulator run", "run-2.csv", speed_falling_to(130.0))
  tab.click("Replace the run")
  expect tab.texts(css("dialog [role=alert]")) == [no_room.reason]
  tab.reload()
  expect tab.texts(css("nav strong")) == ["Kept"] and verdict(tab) == "Agrees"
  pick(tab, "Delete this maneuver")
  tab.click("Delete")
  tab.reload()
  expect tab.count(css("nav button")) == 0
}

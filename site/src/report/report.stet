// What the comparison report says. The page and the downloaded file both just lay these tables out.
import ../advice { Finding }
import ../maneuver { Maneuver }
import ../rows { StretchRow }
import ../rules/allowance { Allowance }
import ../rules/assessment { Assessment, Outcome, Verdict }
import ../rules/number
import ../rules/recording { Recording }
import ../rules/review { Channel, Entry, Review }
import ../wording

// A noisy channel can cross its tolerance thousands of times. The totals still count them all.
const most_stretches = 100

// `note` goes under the table.
pub data Table { key title: Text, headings: List<Text>, rows: List<List<Text>>, note: Text = "" }

pub data Report { name: Text, verdict: Verdict, conclusion: Text, tables: List<Table> }

pub data Evidence {
  assessed: Assessment,
  findings: List<Finding>,
  flight: Recording,
  simulator: Recording,
}

// Whether a row gives an allowance's name, and the amount, limit and reason that it was granted
// with.
spec fn states(row: [Text], name: [u8], unit: [u8], allowance: Allowance) -> Bool {
  allowance.grant is some(grant)
    and row.size == 4
    and row[0] == name
    and number.states_signed(row[1], grant.amount, unit)
    and number.states(row[2], "±", allowance.limit, unit)
    and row[3] == grant.reason
}

spec fn states_shift(row: [Text], review: Review) -> Bool {
  states(row, "Time shift", "s", review.shift)
}

spec fn states_offset(row: [Text], channel: Channel) -> Bool {
  states(row, channel.name.bytes + " offset", channel.unit, channel.offset)
}

// Whether a table has a row for each allowance that has been granted, and no others. It's worded
// from the review alone, so a slip in the ledger or in `allowance_row` doesn't change it.
spec fn Table.lists_allowances_of(self, review: Review) -> Bool {
  @title == "Allowances"
    and @headings == ["Allowance", "Amount", "Limit", "Justification"]
    and (review.shift.grant is none or any row in @rows { states_shift(row, review) })
    and (every channel in review.channels {
      channel.offset.grant is none or any row in @rows { states_offset(row, channel) }
    })
    and (every row in @rows {
      states_shift(row, review) or any channel in review.channels { states_offset(row, channel) }
    })
    and @rows.size
      == review.channels.count(it => it.offset.grant is not none)
        + Int(review.shift.grant is not none)
}

// Whether a table gives the zero and the window that are in force, each to its last digit and with
// its reason, and nothing else.
spec fn Table.lists_settings_of(self, review: Review) -> Bool {
  @title == "Zero and window"
    and @rows.size == Int(review.zero is not none) + Int(review.window is not none)
    and (if review.zero is some(zero) {
      any row in @rows {
        row.size == 3
          and row[0] == "Run's zero"
          and number.states(row[1], "", zero.time, "s")
          and row[2] == zero.reason
      }
    } else {
      true
    })
    and if review.window is some(window) {
      any row in @rows {
        row.size == 3
          and row[0] == "Window"
          and number.states_span(row[1], window.from, window.to)
          and row[2] == window.reason
      }
    } else {
      true
    }
}

pub fn compile(maneuver: Maneuver, evidence: Evidence) -> Report {
  claim result.tables.first() is some(first) and first.lists_allowances_of(maneuver.review)
  claim if maneuver.review.zero is not none or maneuver.review.window is not none {
    result.tables.get(1) is some(second) and second.lists_settings_of(maneuver.review)
  }

  // However many departures and gaps a window leaves out, none is cut from the list.
  claim if maneuver.review.window is not none {
    any table in result.tables {
      table.title == "Outside the window"
        and table.rows.size == evidence.assessed.outcomes.sum(it => it.outside.size)
    }
  }

  claim result.verdict == evidence.assessed.verdict

  (review, outcomes, verdict) =
    (maneuver.review, evidence.assessed.outcomes, evidence.assessed.verdict)
  var tables: List<Table> = [allowances(review)]
  if review.has_setting() { tables.push(settings(review)) }
  tables += [
    faults(review),
    findings(evidence.findings),
    channels(review, outcomes),
    dynamics(outcomes),
    stretches(outcomes),
  ]
  if review.window is not none { tables.push(outside(outcomes)) }
  tables.push(recordings(maneuver, evidence))

  Report { name: maneuver.name, verdict, conclusion: conclusion(evidence, review), tables }
}

fn conclusion(evidence: Evidence, review: Review) -> Text {
  assessed = evidence.assessed
  extent = if review.window is none {
    "for the whole of the flight"
  } else {
    "throughout the window"
  }

  result = match assessed.verdict {
    :agrees | :allowed | :traces_agree | :traces_allowed =>
      "The simulator is within {wording.tolerances_met(assessed.outcomes)}, {extent}."
    :incomplete => "Nothing departs, but there isn't enough data to show agreement."
    :departs => "The simulator is outside its tolerances."
    :faulty => "An engineer has marked a fault in the simulator."
  }

  made = review.ledger().size.with_noun("allowance was", "allowances were")
  left_out = review.channels.filter(it => it.role == :left_out).map(it => it.name)
  omission = if left_out.is_empty() {
    ""
  } else {
    " The comparison leaves out {wording.listed(left_out)}."
  }

  besides = besides_settings(review.zero is not none, review.window is not none)
  "{result}{on_window(evidence, review)} {made} made{besides}.{omission}"
}

table besides_settings(has_zero: Bool, has_window: Bool) -> Str {
  false | false => ""
  true  | false => ", besides the run's zero"
  false | true  => ", besides the window"
  true  | true  => ", besides the run's zero and the window"
}

fn on_window(evidence: Evidence, review: Review) -> Text {
  window = review.window else return ""
  judged = number.plain(window.to - window.from)
  flown = number.plain(evidence.flight.end - evidence.flight.start)
  " {judged} s of the flight's {flown} were judged, in the window from {number.clock_span(window.from, window.to)}. {wording.outside(evidence.assessed.outcomes)}"
}

fn allowances(review: Review) -> Table {
  claim result.lists_allowances_of(review)

  Table {
    title: "Allowances",
    headings: ["Allowance", "Amount", "Limit", "Justification"],
    rows: review.ledger().map(entry => allowance_row(entry, review)),
    note: "An amount is added to the simulator's clock or readings. One time shift of at most {number.either_way(review.shift.limit, "s")} may apply to all the channels, and time is never stretched.",
  }
}

fn allowance_row(entry: Entry, review: Review) -> List<Text> {
  unit = review.unit(entry.subject)
  [
    review.title(entry.subject),
    number.signed(entry.amount, unit),
    number.either_way(entry.limit, unit),
    entry.reason,
  ]
}

fn settings(review: Review) -> Table {
  claim result.lists_settings_of(review)

  var given = List<List<Text>>(), notes = List<Text>()
  if review.zero is some(zero) {
    given.push(["Run's zero", number.clock_time(zero.time), zero.reason])
    notes.push(
      "The zero is the flight's time at which the simulator's clock reads 0. The engineer typed it, and it hasn't been checked. Any time shift is added to it."
    )
  }

  if review.window is some(window) {
    given.push(["Window", number.clock_span(window.from, window.to), window.reason])
    notes.push("The window is the part of the flight that's judged, ends included.")
  }

  Table {
    title: "Zero and window",
    headings: ["Setting", "Flight's time", "Justification"],
    rows: given,
    note: notes.join(" "),
  }
}

fn faults(review: Review) -> Table {
  Table {
    title: "Faults",
    headings: ["Channel", "Time", "What's wrong"],
    rows: review.faults.map(it => [it.channel, number.clock_span(it.from, it.to), it.note]),
  }
}

fn findings(found: [Finding]) -> Table {
  Table {
    title: "Findings",
    headings: ["Topic", "Finding"],
    rows: found.map(it => [it.topic.label, "{it.title}. {it.detail}"]),
  }
}

fn channels(review: Review, outcomes: [Outcome]) -> Table {
  Table {
    title: "Channels",
    headings: [
      "Channel", "Simulator column", "Role", "Tolerance", "Offset limit", "Worst error", "Result",
    ],
    rows: List.filled_by(review.channels.size, index => {
      channel = review.channels[index]
      outcome: read Outcome? = outcomes.first_where(it => it.index == index)
      [
        channel.name,
        channel.source else "None",
        channel.role.label,
        number.either_way(channel.tolerance, channel.unit),
        number.either_way(channel.offset.limit, channel.unit),
        outcome?.comparison.worst_error().map(it => wording.error(it, channel.unit)) else "–",
        outcome.map(it => wording.summary(it)) else "Not compared",
      ]
    }),
    note: wording.wraps(outcomes),
  }
}

fn dynamics(outcomes: [Outcome]) -> Table {
  Table {
    title: "Dynamics",
    headings: ["Channel", "Measure", "Flight", "Simulator", "Difference", "Tolerance", "Result"],
    rows: rows.dynamics(outcomes).map(it => {
      [it.channel, it.measure, it.flight, it.simulator, it.difference, it.tolerance, it.result]
    }),
    note: wording.why_not_judged(outcomes).join(" "),
  }
}

const stretch_headings: List<Text> = ["Channel", "Kind", "From", "To", "Worst error"]

fn stretch_cells(row: StretchRow) -> List<Text> {
  [row.channel, row.kind, wording.time(row.from), wording.time(row.to), row.worst_error]
}

fn stretches(outcomes: [Outcome]) -> Table {
  found = rows.stretches(outcomes)
  Table {
    title: "Departures and gaps",
    headings: stretch_headings,
    rows: found.first_items(most_stretches).map(it => stretch_cells(it)),
    note: if found.size > most_stretches {
      "These are the first {most_stretches} of {found.size.with_commas()}."
    } else {
      ""
    },
  }
}

// No total counts these, so the list is never cut short.
fn outside(outcomes: [Outcome]) -> Table {
  Table {
    title: "Outside the window",
    headings: stretch_headings,
    rows: rows.outside(outcomes).map(it => stretch_cells(it)),
    note: wording.outside_note,
  }
}

fn recordings(maneuver: Maneuver, evidence: Evidence) -> Table {
  Table {
    title: "Recordings",
    headings: ["Recording", "File", "Contents"],
    rows: [
      ["Flight", maneuver.flight.file_name, wording.contents(evidence.flight)],
      ["Simulator", maneuver.simulator.file_name, wording.contents(evidence.simulator)],
    ],
  }
}

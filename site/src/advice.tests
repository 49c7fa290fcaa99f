import ./examples/cases { Case, case_from, case_of }
import ./examples/ramps { step_csv }
import ./examples/sorties { run_csv, sortie_csv, windowed, zeroed }
import ./examples/springs { Spring, Stroke, case_between }

fn titles(case: Case) -> List<Text> { case.findings().map(it => it.title) }

test "what's left to explain takes account of what has been allowed" {
  var case = case_of(:elevator_step)
  case.review.shift.accept(-0.4, "Too much")
  case.review.channels[3].offset.accept(-1, "Too little")
  expect titles(case)
    == ["As shifted, the simulator is 0.16 s early", "As offset, Airspeed starts 3.2 kt high"]
  expect case.findings().map(it => it.remedy) == [:allow(:shift, -0.24), :allow(:offset(3), -4.2)]
}

test "an offset that goes too far is said to start the channel low" {
  var case = case_of(:elevator_step)
  case.review.shift.accept(-0.24, "Recorder delay")
  case.review.channels[3].offset.set_limit(9)
  case.review.channels[3].offset.accept(-9, "Too much")
  expect titles(case) == ["As offset, Airspeed starts 4.8 kt low"]
}

test "a fault that has been marked isn't offered again" {
  var case = case_of(:roll_response)
  case.review.faults.push(review.Fault { channel: "Roll rate", from: 1, to: 2, note: "Slow" })
  expect case.findings().map(it => it.remedy) == [none, :mark_fault(2)]
}

test "an amount that's beyond its limit isn't offered" {
  var case = case_of(:elevator_step)
  case.review.shift.set_limit(0.2)
  case.review.channels[3].offset.set_limit(4)
  findings = case.findings()
  expect findings.map(it => it.remedy) == [:set_up, :set_up]
  expect findings[0].detail.ends_with("That's beyond the limit of ±0.2 s, so it can't be accepted.")
  expect findings[1].detail.ends_with("That's beyond the limit of ±4 kt, so it can't be accepted.")
}

test "each kind of missing data is named" {
  flight = "t,Stick,Speed,Height\n0,0,1,1\n1,0,1,1\n2,0,1,1\n3,0,1,1\n4,0,1,1"
  findings = case_from(flight, "t,Stick,Speed\n0.5,0,1\n1.5,0,1\n2.5,0,\n3,0,1").findings()
  expect findings.map(it => it.title) == [
    "The simulator's run misses 1.5 s of the flight",
    "Speed has a gap",
    "Height has nothing to compare with",
  ]
  expect findings[1].detail.starts_with("The simulator recording drops out at 1.5 s.")
}

test "a maneuver with no control asks for one" {
  expect titles(case_from("t,a\n0,0\n1,0", "t,a\n0,5\n1,5"))
    == ["Choose a control input and a response", "There's a departure in a"]
}

type Reading = i8 where -3 <= it <= 3

fn csv_of(rows: [(Reading?, Reading?)]) -> Text {
  lines = List.filled_by(rows.size, i => {
    "{i},{rows[i].0.map(n => "{n}") else ""},{rows[i].1.map(n => "{n}") else ""}"
  })

  "t,Stick,Speed\n-2,0,0\n-1,0,0\n{lines.join("\n")}"
}

test "whatever the recordings, there's something to say" (
  flight: List<(Reading?, Reading?)>,
  simulator: List<(Reading?, Reading?)>,
) {
  expect not case_from(csv_of(flight), csv_of(simulator)).findings().is_empty()
}

test "a wrong model's figures are given as they are with the controls lined up" {
  flight = Spring { damping: 0.2, seconds: 5 }
  [on_time] = case_between(flight, Spring { ..flight, damping: 0.5 }).findings()[..]
    else panic("only the model is wrong")
  late = case_between(flight, Spring { ..flight, damping: 0.5, delay: 0.3 }).findings()
  expect late.map(it => it.topic) == [:delay, :model]
  expect late[1].detail == "{on_time.detail} That's with the controls lined up."
}

test "a departure isn't offered as a fault while a control has a gap" {
  flight = Spring { damping: 0.2 }.flight_csv().replace("\n6.000,2.000,", "\n6.000,,")
  findings = case_from(flight, Spring { damping: 0.7 }.simulator_csv()).findings()
  expect findings.map(it => (it.title, it.remedy))
    == [("There's a departure in Pitch", none), ("Elevator has a gap", none)]
  expect findings[0].detail.starts_with("Part of a control's record is missing")
}

test "files that share no time have clocks that differ, and no delay or short run is named" {
  flight = Spring { damping: 0.2, delay: 43_200.0 }
  var case = case_between(flight, Spring { damping: 0.2 })
  expect case.findings().map(it => (it.title, it.remedy))
    == [("The two files' clocks differ", :set_zero)]
  expect not case.findings()[0].detail.contains("43")

  // With this zero, the run ends just as the flight begins.
  case.review.set_zero(43_184, "A slip")
  expect titles(case) == ["The two files' clocks differ"]
  expect case.findings()[0].detail.starts_with("Even with the zero, they share no time")
}

test "a run that barely overlaps the flight is a delay, and not a run that's too short" {
  findings = case_between(Spring { damping: 0.2, delay: 15.0 }, Spring { damping: 0.2 }).findings()
  expect findings[0].title == "The simulator is 15 s early"
  expect findings.all(it => it.topic != :gap)
  expect findings[0].detail.ends_with(
    "That's beyond the limit of ±0.5 s, so it can't be accepted. {zero_hint}"
  )
}

fn offers(case: Case) -> List<(Text, Number, Number)> {
  case.findings().filter_map(it => {
    if it.remedy is some(:set_window(part)) { some((it.title, part.from, part.to)) } else { none }
  })
}

test "the part of the flight that the run covers is offered as the window" {
  expect offers(zeroed(sortie_csv(), run_csv()))
    == [("The simulator's run misses 18 s of the flight", 52309, 52331)]
  expect offers(windowed(52305, 52320))
    == [("The simulator's run misses 4 s of the window", 52309, 52331)]
  expect offers(windowed(52309, 52331)) == []
}

test "a window is offered only if it's at least 2 s long" {
  var case = case_from(sortie_csv(), run_csv())
  case.review.set_zero(52281, "A slip")
  expect offers(case).map(it => (it.1, it.2)) == [(52300, 52302)]
  case.review.shift.accept(-0.001, "Late")
  expect offers(case) == []
}

type Seconds = Int where -30 <= it <= 30

test "following the findings passes a right model, however far out its clock is" (
  delay: Seconds,
  stroke: Stroke,
) {
  set_time_limit(120s)
  flight = Spring { damping: 0.2, stroke }
  var case = case_between(flight, Spring { ..flight, delay: F64(delay) })
  case.review.shift.set_limit(31)
  for finding in case.findings() {
    if finding.remedy is some(:allow(:shift, amount)) { case.review.shift.accept(amount, "Clock") }
    if finding.remedy == :set_zero { case.review.set_zero(Number(-delay), "Clock") }
  }

  expect case.assess().verdict.is_pass
}

const zero_hint = "If the clocks differ, the run's zero is what to set."

test "a run that only needs its zero is told of it" {
  var case = case_from(step_csv(0, 200, late_by: 100.0), step_csv(-1, 11))
  if each(false, true) { case.set_window(100, 110) }
  delay = case.findings()[0]
  expect delay.title == "The simulator is 100 s early" and delay.remedy == :set_up
  expect delay.detail.ends_with("so it can't be accepted. {zero_hint}")

  case.set_window(100, 110)
  case.review.set_zero(100, "Event marker")
  expect case.assess().verdict == :allowed
}

const no_shift_found = Finding {
  topic: :input,
  title: "No shift was found that matches the controls",
  detail: "So the departure in Elevator isn't put down to the model. The run may have had other inputs, its zero may be wrong or missing, or a file's rows may be too far apart for a quick move.",
}

test "an exact run isn't said to have been flown differently from a flight of few rows" {
  case = case_from(step_csv(0, 10, rows_a_second: 8), step_csv(-1, 11))
  expect case.assess().verdict == :departs
  expect case.assess().outcomes[0].comparison.worst_error() == 0.45
  expect case.findings() == [no_shift_found]
}

type Hundredths = Int where 10 <= it <= 500  // Of a second.

test "a delay mentions the zero just if a zero would be accepted for it, and a shift wouldn't" (
  drawn: Hundredths,
  limit: Hundredths,
  is_late: Bool,
) {
  set_time_limit(120s)
  for hundredths in [drawn, 199, 200] {
    delay = F64(if is_late { hundredths } else { -hundredths }) / 100.0
    var case = case_from(
      step_csv(0, 12, late_by: 4.0, rows_a_second: 100),
      step_csv(-6, 18, late_by: 4.0 + delay, rows_a_second: 100),
    )
    case.review.shift.set_limit(Number.units(limit * 10_000))
    finding = case.findings()[0]
    expect finding.topic == :delay and finding.remedy != :set_zero
    expect finding.detail.ends_with(zero_hint) == (hundredths >= 200 and hundredths > limit)
  }
}

type Rate = Int where 1 <= it <= 30

test "whatever the flight's rate, a control that an exact run can't match claims no cause" (
  rows_a_second: Rate,
) {
  findings = case_from(step_csv(0, 10, rows_a_second: rows_a_second), step_csv(-1, 11)).findings()
  expect findings.all(it => it.topic != :input or it == no_shift_found)
}

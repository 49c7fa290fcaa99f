// Angles that wrap, as a heading does at north.
import ../examples/cases { Case, case_from }
import ../examples/ramps { csv_from, ramp }
import ./diagnosis { Cause }
import ./number { Number }

// It reads at least `lowest`, and under 360 more.
fn wrapped(angle: F64, lowest: F64 = 0.0) -> F64 {
  angle - 360.0 * ((angle - lowest + 0.0000001) / 360.0).floor()
}

fn aileron(time: F64) -> F64 { 3.0 * ramp(time, 2.0, 2.2) - 1.0 }

// The Heading turns right from 350 to 10 deg.
fn through_north(from: Int, to: Int, ahead_by: F64) -> Text {
  csv_from("Aileron (deg),Heading (deg)", from, to, 20, time => {
    [aileron(time), wrapped(350.0 + ahead_by + 20.0 * ramp(time, 2.0, 6.0))]
  })
}

fn findings(case: Case) -> List<(Cause, Number?)> {
  diagnosed = diagnosis.diagnose(case.assess(), case.review, case.flight, case.simulator)
  diagnosed.findings.map(it => (it.cause, it.offset))
}

test "a heading that's a little ahead agrees through north" {
  assessed = case_from(through_north(0, 10, 0.0), through_north(-1, 11, 0.3)).assess()
  heading = assessed.outcomes[1]
  expect assessed.verdict == :agrees and heading.comparison.worst_error() == 0.3
  expect (heading.measurements[0].flight, heading.measurements[0].simulator) == (0.95, 0.95)
}

test "one that's further ahead is a starting condition" {
  var case = case_from(through_north(0, 10, 0.0), through_north(-1, 11, 2.0))
  expect findings(case) == [(:start, -2)]
  case.review.channels[1].offset.accept(-2, "Lined up wrong")
  expect case.assess().verdict == :allowed
}

test "an altitude that jumps by 360 still departs" {
  headings = "Aileron (deg),Altitude (ft)"
  flight = csv_from(headings, 0, 10, 20, time => [aileron(time), 5000.0])
  run = csv_from(headings, -1, 11, 20, time => [
    aileron(time),
    5000.0 + 360.0 * ramp(time, 4.0, 4.05),
  ])
  assessed = case_from(flight, run).assess()
  expect assessed.verdict == :departs and assessed.outcomes[1].comparison.worst_error() == 360
}

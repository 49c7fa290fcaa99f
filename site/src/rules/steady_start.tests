// Lag and a starting condition both go by the steady flight before the maneuver, however little of
// it there is.
import ../examples/cases { Case, case_from }
import ../examples/ramps { csv_from, ramp, slow_pull_csv }
import ./diagnosis { Cause }
import ./number { Number }

fn lags(case: Case) -> (Number?, Number?) {
  lag = case.assess().outcomes[1].measurements[0]
  (lag.flight, lag.simulator)
}

fn findings(case: Case) -> List<(Cause, Number?)> {
  diagnosed = diagnosis.diagnose(case.assess(), case.review, case.flight, case.simulator)
  diagnosed.findings.map(it => (it.cause, it.offset))
}

test "a slow model departs in a slow pull" {
  from = each(0, -15)
  case = case_from(slow_pull_csv(from, 50), slow_pull_csv(from - 1, 51, late_by: 0.5))
  expect lags(case) == (0, 0.5)
  expect case.assess().verdict == :departs and findings(case) == [(:model, none)]
}

test "an exact model agrees with a slow pull of one row a second" {
  case = case_from(slow_pull_csv(0, 50, rows_a_second: 1), slow_pull_csv(-1, 51))
  expect lags(case) == (0, 0) and case.assess().verdict == :agrees
}

fn two_moves_csv(from: Int, to: Int, late_by: F64) -> Text {
  csv_from("Elevator (deg),Speed (kt)", from, to, 20, time => {
    since = time - late_by
    [
      ramp(time, 2.0, 2.2) + 4.0 * ramp(time, 12.0, 12.2) - 1.0,
      150.0 - 6.0 * ramp(since, 2.0, 4.0) - 20.0 * ramp(since, 12.0, 16.0),
    ]
  })
}

test "a small move before a large one doesn't hide a slow model" {
  case = case_from(two_moves_csv(0, 20, 0.0), two_moves_csv(-1, 21, 0.5))
  expect lags(case) == (0.09, 0.59) and case.assess().verdict == :departs
}

test "a wrong model isn't a starting condition in a slow pull" {
  case = case_from(slow_pull_csv(0, 50), slow_pull_csv(-1, 51, last: 106.8))
  expect case.assess().verdict == :departs and findings(case) == [(:model, none)]
}

test "a run that's high throughout a slow pull still is" {
  case = case_from(slow_pull_csv(0, 50), slow_pull_csv(-1, 51, first: 154.0, last: 114.0))
  expect findings(case) == [(:start, -4)]
}

import ../examples/cases { Case, case_from, case_of }

fn diagnosis_of(case: Case) -> Diagnosis {
  diagnose(case.assess(), case.review, case.flight, case.simulator)
}

fn causes(case: Case) -> List<Cause> { diagnosis_of(case).findings.map(finding => finding.cause) }

// The stick moves by `pull` and the speed by `gain`, both just after `at` seconds.
fn run(at: Int = 5, pull: Int = 10, trim: Int = 100, gain: Int = 20) -> Text {
  rows = List.filled_by(20, t => if t > at { "{t},{pull},{trim + gain}" } else { "{t},0,{trim}" })
  "t,Stick,Speed (kt)\n{rows.join("\n")}"
}

test "a late recorder and a fast trim are told apart, and measured" {
  found = diagnosis_of(case_of(:elevator_step))
  expect found.shift == -0.24
  expect found.findings.map(it => (it.index, it.cause, it.offset))
    == [(0, :delay, none), (1, :delay, none), (2, :delay, none), (3, :start, -4.2)]
}

test "a response that's late when the control isn't is the model's fault" {
  expect diagnosis_of(case_of(:roll_response)).shift == 0
  expect causes(case_of(:roll_response)) == [:model, :model]
}

test "wrong damping is the model's fault, and a gap is nobody's" {
  expect causes(case_of(:phugoid)) == [:model, :model, :model]
  expect causes(case_of(:dutch_roll)) == []
}

test "a channel can need both a shift and an offset" {
  case = case_from(run(), run(at: 7, trim: 95))
  expect causes(case) == [:delay, :delay_and_start]
  expect (diagnosis_of(case).shift, diagnosis_of(case).findings[1].offset) == (-2, 5)
}

test "an error that only appears after the input isn't a starting condition" {
  // An offset of −2.5 kt would split the difference and hide it.
  expect causes(case_from(run(), run(gain: 25))) == [:model]
}

test "the model isn't blamed if the simulator was flown differently" {
  expect causes(case_from(run(), run(pull: 15, gain: 30))) == [:input, :input]
}

test "nothing is blamed if no control moves" {
  expect causes(case_from(run(pull: 0), run(at: 7, pull: 0))) == [:undecided]
}

test "a wrong allowance is found out" {
  var case = case_from(run(), run())
  case.review.channels[1].offset.accept(5, "A guess")
  expect diagnosis_of(case).findings == [Finding { index: 1, cause: :start, offset: 0 }]
}

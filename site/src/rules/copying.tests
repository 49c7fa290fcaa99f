import ../examples/cases { case_from }
import ./review { DynamicTolerances, Fault }

// A review with its first guesses, of a flight and a run that have these channels.
fn guessed(headings: [Text]) -> Review {
  csv = "t,{headings.join(",")}\n0{",0".repeat(headings.size)}\n1{",10".repeat(headings.size)}"
  case_from(csv, csv).review
}

fn strict(speed: Text = "Speed (kt)") -> Review {
  var review = guessed(["Elevator (deg)", speed])
  review.channels[0].tolerance = 0.2
  review.channels[0].offset.set_limit(0.4)
  review.channels[1].role = :response
  review.channels[1].tolerance = 1.25
  review.channels[1].offset.set_limit(5)
  review.shift.set_limit(0.3)
  review.dynamics = DynamicTolerances { lag: 0.1, overshoot: 5, period: 8, damping: 0.01 }
  review
}

test "each channel takes its namesake's setup, in any order, and keeps its column" {
  var review = guessed(["SPEED (KT)", "Pitch (deg)", "Elevator (deg)"])
  review.channels[2].pair_with("Pitch")
  expect copy_setup(edit review, strict()) == Receipt { matched: [0, 2], unmatched: [1] }
  expect review.channels.map(it => (it.name, it.source, it.role, it.tolerance, it.offset.limit))
    == [
      ("SPEED", "SPEED", :response, 1.25, 5),
      ("Pitch", "Pitch", :response, 1.5, 3),
      ("Elevator", "Pitch", :control, 0.2, 0.4),
    ]
}

test "case is ignored, and `_` in a name is a space" {
  (theirs, ours) = each(
    ("roll_rate (deg/s)", "Roll rate [DEG/S]"),
    ("Höhe (µm)", "HÖHE (µM)"),
    ("Load (Ω)", "load (ω)"),
    ("Mach", "MACH ()"),
  )
  var review = guessed([ours])
  expect copy_setup(edit review, strict(speed: theirs)) == Receipt { matched: [0] }
  expect review.channels[0].tolerance == 1.25
}

test "another name or unit is no match, but the shift's limit and the dynamics are still copied" {
  (theirs, ours) = each(
    ("Speed (kt)", "Speed (m/s)"),
    ("Speed (kt)", "Speed (kts)"),
    ("Speed (kt)", "Speed"),
    ("Speed", "Speed (kt)"),
    ("Speed (kt)", "Airspeed (kt)"),
    ("Roll rate (deg/s)", "Rollrate (deg/s)"),
    ("Moment (ft_lb)", "Moment (ft lb)"),
  )
  var review = guessed([ours])
  expect copy_setup(edit review, strict(speed: theirs)) == Receipt { unmatched: [0] }
  expect review.channels == guessed([ours]).channels
  expect review.shift.limit == 0.3 and review.dynamics == strict().dynamics
}

fn judged(take review: Review, shift: Number, offset: Number) -> Review {
  review.set_zero(52310, "Marker")
  review.shift.accept(shift, "Late")
  review.channels[1].offset.accept(offset, "Trimmed fast")
  review.faults.push(Fault { channel: "Speed", from: 0, to: 1, note: "It sags" })
  Review { ..review, window: review.TimeWindow { from: 1, to: 9, reason: "The pull alone" } }
}

fn fresh() -> Review { guessed(["Elevator (deg)", "Speed (kt)"]) }

test "the other's allowances, faults, zero and window aren't copied" {
  var review = fresh()
  _ = copy_setup(edit review, judged(strict(), 0.1, -2))
  expect review == strict()
}

test "a review keeps its own, even an allowance that's right on its new limit" {
  (shift, offset): (Number, Number) = each((0.1, -2), (-0.3, 5), (0.3, -5))
  var review = judged(fresh(), shift, offset)
  expect copy_setup(edit review, strict()).clashes.is_empty()
  expect review == judged(strict(), shift, offset)
}

test "a limit that an allowance would be beyond stays, and all the rest is copied" {
  var review = judged(fresh(), -0.300001, 5.5)
  expect copy_setup(edit review, strict()).clashes == [
    Clash { subject: :shift, amount: -0.300001, kept: 0.5, offered: 0.3 },
    Clash { subject: :offset(1), amount: 5.5, kept: 6, offered: 5 },
  ]

  var expected = strict()
  expected.shift.set_limit(0.5)
  expected.channels[1].offset.set_limit(6)
  expect review == judged(expected, -0.300001, 5.5)
}

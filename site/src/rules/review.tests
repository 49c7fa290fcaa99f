import json
import ../examples/cases { case_from }
import ../examples/sorties { run_csv, sortie_csv, windowed }

fn first() -> Review { case_from(sortie_csv(), run_csv()).review }

test "a zero takes a reason, and at least 2 s either way" {
  var review = first()
  expect review.set_zero(each(-0.2, 1.9, 0, -1.999999), "Late") fails Refusal.only_a_delay
  expect review.set_zero(52310, " ") fails Refusal.no_reason
  expect review == first()
  review.set_zero(each(-2, 2), "Marker")
  expect review.zero_time().abs() == 2
}

test "setting, changing or removing the zero withdraws the shift, and keeps the offsets" {
  var review = first()
  review.channels[1].offset.accept(-4, "Trimmed fast")
  for zero in [some(Number(52310)), some(52310.1), none] {
    review.shift.accept(-0.2, "Late")
    if zero is some(time) { review.set_zero(time, "Marker") } else { review.remove_zero() }
    expect review.ledger().map(it => it.subject) == [:offset(1)] and review.zero?.time == zero
  }
}

test "rewording the zero's reason keeps the shift" {
  var review = first()
  review.set_zero(52310, "Marker")
  review.shift.accept(-0.2, "Late")
  review.set_zero(52310, "The event marker")
  expect review.shift.amount() == -0.2 and review.zero?.reason == "The event marker"
}

test "a zero that was edited to be a delay, or to have no reason, isn't loaded" {
  var review = first()
  review.set_zero(52310, "Marker")
  saved = json.encode(review)
  expect json.try_decode<Review>(saved) == review
  expect json.try_decode<Review>(each(saved.replace("52310", "1"), saved.replace("Marker", "")))
    is none
}

test "a window that's too short, beyond the flight or without a reason changes nothing" {
  var case = windowed(52310, 52320)
  before = case.review
  expect case.set_window(52299.9, 52320) fails Refusal.beyond_flight
  expect case.set_window(52310, 52340.1) fails Refusal.beyond_flight
  expect case.set_window(52310, 52311.9) fails Refusal.too_short
  expect case.set_window(52320, 52310) fails Refusal.too_short
  expect case.review.set_window(52310, 52315, " ", case.flight) fails Refusal.no_reason
  expect case.review == before

  case.set_window(52300, 52302)
  case.set_window(52338, 52340)
  expect case.review.window_span() == Span { from: 52338, to: 52340 }
}

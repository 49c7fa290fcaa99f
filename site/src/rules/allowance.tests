test "an amount may reach its limit in either direction, and go no further" {
  var allowance = Allowance(0.5)
  allowance.accept(each(-0.5, 0.5), "Recorder delay")
  expect allowance.accept(each(-0.500001, 0.500001), "More delay") fails :beyond_limit
  expect allowance.amount().abs() == 0.5
}

test "an amount needs a reason" {
  var allowance = Allowance(1)
  expect allowance.accept(1, each("", " \n")) fails :no_reason
  expect allowance.grant is none
}

test "a limit can be lowered past an amount only once that's withdrawn" {
  var allowance = Allowance(4)
  allowance.accept(-3, "Trimmed fast")
  allowance.set_limit(3)
  expect allowance.set_limit(2) fails :limit_in_use
  allowance.withdraw()
  allowance.set_limit(2)
  expect (allowance.limit, allowance.amount()) == (2, 0)
}

test "a saved allowance that has been edited to break its limit isn't loaded" {
  expect json.try_decode<Allowance>(`{"limit":1,"grant":{"amount":1,"reason":"Trim"}}`) is not none
  expect json.try_decode<Allowance>(`{"limit":1,"grant":{"amount":-2,"reason":"Trim"}}`) is none
  expect json.try_decode<Allowance>(`{"limit":1,"grant":{"amount":1,"reason":" "}}`) is none
}

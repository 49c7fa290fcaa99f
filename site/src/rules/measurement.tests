test "a figure may be as far off as its tolerance, and no further" {
  expect judge(1, each(0.85, 1.15), 0.15) == :agrees
  expect judge(1, each(0.84, 1.16), 0.15) == :departs
}

test "a figure that only one side has departs, and one that neither has isn't judged" {
  expect [judge(1, none, 9), judge(none, 1, 9), judge(none, none, 9)] == [:departs, :departs, none]
}

test "the period's tolerance is a share of the airplane's period" {
  expect tolerance_for(:period, DynamicTolerances { period: 12.5 }, 40) == 5
}

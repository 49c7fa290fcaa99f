test "a brief time and a slight error aren't rounded away" {
  expect [duration(0.001), duration(2.4), duration(7)] == ["0.01 s", "2.4 s", "7 s"]
  expect [error(3.0001, "kt"), error(-0.012341, "g")] == ["+3.01 kt", "−0.0124 g"]
}

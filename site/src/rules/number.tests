test "numbers are read as recorders and people write them" {
  expect read(" 1.5e2 ") == 150
  expect read("−0.25") == -0.25
  expect read("0.016666666") == 0.016667
  expect read("1799445675.125") == 1799445675.125
}

test "what isn't a number of a sensible size isn't read" {
  expect read(each("", "NaN", "inf", "1,5", "3 kt", "1e10", "-1e300")) is none
}

test "numbers are written without needless zeros" {
  expect [plain(100), plain(0), plain(-1.50), plain(0.000001)] == ["100", "0", "-1.5", "0.000001"]
  expect [signed(2, "kt"), signed(-0.18, "s"), signed(0, "")] == ["+2 kt", "−0.18 s", "0"]
  expect [fixed(-0.004, 2), fixed(-0.006, 2)] == ["0.00", "−0.01"]
  expect [places_for(0.05, 2), places_for(3.0, 2), places_for(250.0, 2)] == [3, 1, 0]
}

type Readable = Number where -4_000_000_000 <= it <= 4_000_000_000

// An amount is written into its field, and read from there when it's accepted.
test "a number that has been written is read back to the millionth" (number: Readable) {
  expect read(plain(number)) == number
  expect read(signed(number, "")) == number
}

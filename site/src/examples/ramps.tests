// Files in which each change is steady. The first few have 20 rows a second for 10 s, and in them
// the Elevator steps at 2 s and the Speed may follow.

// It's 0 until `from`, and rises steadily to 1 at `to`.
pub fn ramp(time: F64, from: F64, to: F64) -> F64 { ((time - from) / (to - from)).clamp(0.0, 1.0) }

// The cell is blank wherever `speed` is none.
pub fn speed_csv(speed: fn(F64) -> F64?) -> Text {
  var text = "Time (s),Elevator (deg),Speed (kt)\n"
  for row in 0..=200 {
    time = F64(row) / 20.0
    elevator = 3.0 * ramp(time, 2.0, 2.2) - 1.0
    reading = speed(time).map(it => it.to_fixed(6)) else ""
    text.add("{time.to_fixed(2)},{elevator.to_fixed(3)},{reading}\n")
  }

  text
}

pub fn still_speed() -> Text { speed_csv(_ => 150.0) }

// It falls from 150 kt, between 2 and 6 s.
pub fn speed_falling_to(last: F64) -> Text {
  speed_csv(time => 150.0 + (last - 150.0) * ramp(time, 2.0, 6.0))
}

// The files from here on have any length and rate. `readings` gives a row's cells after the time.
pub fn csv_from(
  headings: Str,
  from: Int,
  to: Int,
  rows_a_second: Int,
  readings: fn(F64) -> List<F64>,
) -> Text {
  var text = "Time (s),{headings}\n"
  for row in from * rows_a_second..=to * rows_a_second {
    time = F64(row) / F64(rows_a_second)
    text.add("{time.to_fixed(6)},{readings(time).map(it => it.to_fixed(6)).join(",")}\n")
  }

  text
}

// The Elevator steps by 3 deg at `at`, and the Speed falls by 10 kt in the next 4 s.
pub fn step_csv(from: Int, to: Int, at: F64 = 2.0, rows_a_second: Int = 20) -> Text {
  csv_from("Elevator (deg),Speed (kt)", from, to, rows_a_second, time => {
    [3.0 * ramp(time, at, at + 0.2) - 1.0, 150.0 - 10.0 * ramp(time, at, at + 4.0)]
  })
}

// From 2 to 42 s, the Elevator rises by 8 deg and the Speed falls from `first` to `last`.
pub fn slow_pull_csv(
  from: Int,
  to: Int,
  late_by: F64 = 0.0,
  first: F64 = 150.0,
  last: F64 = 110.0,
  rows_a_second: Int = 20,
) -> Text {
  csv_from("Elevator (deg),Speed (kt)", from, to, rows_a_second, time => {
    [8.0 * ramp(time, 2.0, 42.0) - 1.0, first + (last - first) * ramp(time - late_by, 2.0, 42.0)]
  })
}

// It reads at least `lowest`, and under 360 more.
pub fn wrapped(angle: F64, lowest: F64 = 0.0) -> F64 {
  angle - 360.0 * ((angle - lowest + 0.0000001) / 360.0).floor()
}

pub fn aileron(time: F64) -> F64 { 3.0 * ramp(time, 2.0, 2.2) - 1.0 }

// The Heading turns right from 350 to 10 deg.
pub fn through_north(from: Int, to: Int, ahead_by: F64) -> Text {
  csv_from("Aileron (deg),Heading (deg)", from, to, 20, time => {
    [aileron(time), wrapped(350.0 + ahead_by + 20.0 * ramp(time, 2.0, 6.0))]
  })
}

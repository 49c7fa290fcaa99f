// Files in which each change is steady.

// It's 0 until `from`, and rises steadily to 1 at `to`.
pub fn ramp(time: F64, from: F64, to: F64) -> F64 { ((time - from) / (to - from)).clamp(0.0, 1.0) }

// `readings` gives a row's cells after the time. One that's none is left blank.
pub fn csv_from(
  headings: Str,
  from: Int,
  to: Int,
  rows_a_second: Int,
  readings: fn(F64) -> List<F64?>,
) -> Text {
  var text = "Time (s),{headings}\n"
  for row in from * rows_a_second..=to * rows_a_second {
    time = F64(row) / F64(rows_a_second)
    cells = readings(time).map(reading => reading.map(it => it.to_fixed(6)) else "")
    text.add("{time.to_fixed(6)},{cells.join(",")}\n")
  }

  text
}

// In the step, the control rises from −1 to 2 deg, and the Speed falls from 150 to 140 kt.
pub const step_headings = "Elevator (deg),Speed (kt)"

pub fn step_control(time: F64) -> F64 { 3.0 * ramp(time, 2.0, 2.2) - 1.0 }
pub fn step_speed(time: F64) -> F64 { 150.0 - 10.0 * ramp(time, 2.0, 6.0) }

pub fn step_csv(
  from: Int,
  to: Int,
  late_by: F64 = 0.0,
  speed_trim: F64 = 0.0,
  rows_a_second: Int = 20,
) -> Text {
  csv_from(step_headings, from, to, rows_a_second, time => {
    [step_control(time - late_by), step_speed(time - late_by) + speed_trim]
  })
}

// The step from 0 to 10 s, with some other Speed.
pub fn speed_csv(speed: fn(F64) -> F64?) -> Text {
  csv_from(step_headings, 0, 10, 20, time => [step_control(time), speed(time)])
}

pub fn still_speed() -> Text { speed_csv(_ => 150.0) }

// It falls from 150 kt, between 2 and 6 s.
pub fn speed_falling_to(last: F64) -> Text {
  speed_csv(time => 150.0 + (last - 150.0) * ramp(time, 2.0, 6.0))
}

// From 2 to 42 s, the Elevator rises by 8 deg and the Speed falls from `first` to `last`.
pub fn slow_pull_csv(
  from: Int,
  to: Int,
  late_by: F64 = 0.0,
  first: F64 = 150.0,
  last: F64 = 110.0,
  rows_a_second: Int = 20,
) -> Text {
  csv_from(step_headings, from, to, rows_a_second, time => {
    [8.0 * ramp(time, 2.0, 42.0) - 1.0, first + (last - first) * ramp(time - late_by, 2.0, 42.0)]
  })
}

// It reads at least `lowest`, and under 360 more.
pub fn wrapped(angle: F64, lowest: F64 = 0.0) -> F64 {
  angle - 360.0 * ((angle - lowest + 0.0000001) / 360.0).floor()
}

// The Heading turns right from 350 to 10 deg, in the time that the step's Speed takes to fall.
pub fn through_north(from: Int, to: Int, ahead_by: F64, late_by: F64 = 0.0) -> Text {
  csv_from("Aileron (deg),Heading (deg)", from, to, 20, time => {
    since = time - late_by
    [step_control(since), wrapped(350.0 + ahead_by + 20.0 * ramp(since, 2.0, 6.0))]
  })
}

import ./testing { each_second, trace_of }

fn reason_for(text: Str) -> Text {
  _ = read(text) catch problem { return problem.reason }
  "It was read."
}

test "each column after the time is a channel, with the unit from its heading" {
  recording = read("Time (s),Pitch (deg), Speed [kt],Mach\n0,1,140,0.2\n1,2.5,141,0.21\n")
  expect recording.columns.map(it => "{it.name}/{it.unit}") == ["Pitch/deg", "Speed/kt", "Mach/"]
  expect recording.trace("Speed") == each_second([140, 141])
  expect recording.trace(each("Yaw", none)) == Trace.empty()
  expect (recording.start, recording.end, recording.rows) == (0, 1, 2)
}

test "a blank or a NaN is a gap, and not a zero" {
  recording = read("t,a\n0,1\n1,\n2, NaN\n3,n/a\n4,0\n")
  expect recording.trace("a") == each_second([1, none, none, none, 0])
}

test "a spreadsheet's marks, separators and empty rows are understood" {
  text =
    each("\u{feff}t;a\r\n0;1,5\r\n0,5;2\r\n;\r\n", "t\ta\n0\t1.5\n\n0.5\t2", "t,a\r0,1.5\r0.5,2\r")
  expect read(text).trace("a") == trace_of([(0, 1.5), (0.5, 2)])
}

test "a file that can't be trusted is refused, with the place and the reason" {
  expect reason_for("") == "The file is empty."
  expect reason_for("t\n0\n1") == "There has to be a column for the time, and at least one more."
  expect reason_for("0,1\n1,2\n2,3") == "The first line has to name the columns."
  expect reason_for("t (ms),a\n0,1\n1,2")
    == "The first column has to be the time in seconds, but it's “t (ms)”."
  expect reason_for("t,(kt)\n0,1\n1,2") == "Column 2 has no name."
  expect reason_for("t,a b,A_b\n0,1,1\n1,2,2") == "Two columns are called “A_b”."
  expect reason_for("t,a\n0,1") == "There have to be at least two rows of readings."
  expect reason_for("t,a,b\n0,1,1\n1,2") == "Line 3 has 2 cells, but there are 3 columns."
  expect reason_for("t,a\n0,1\n,2") == "Line 3 needs a time, but has “”."
  expect reason_for("t,a\n0,1\n1,2\n1,3")
    == "The time on line 4 isn't later than the one before it."
  expect reason_for("t,a\n0,1\n1,high")
    == "Line 3 has “high”, which isn't a number between ±4 billion."
  expect reason_for("t,a\n0,1\n2,1")
    == "Rows are 2 s apart, and there has to be at least one a second."
  expect reason_for("t,a\n0,\"1\n").starts_with("This isn't a CSV file: ")
}

test "no text makes the reader panic" (start: Text, rest: Text) {
  _ = reason_for(start)
  _ = reason_for("t,a\n0,1\n{rest}")
}

type Cell = Number where -4_000_000_000 <= it <= 4_000_000_000
type Pause = Number where 0 < it <= 1
type Start = Number where -3_000_000_000 <= it <= 3_000_000_000

table Dialect | separator: Str | decimal_mark: Str {
  commas      | ","            | "."
  semicolons  | ";"            | ","
  tabs        | "\t"           | "."
}

// The proofs start from a Recording, so a reading that's moved or mislaid here would get past them.
test "every time and reading of a file is kept, in its own column" (
  start: Start,
  rows: List<(Pause, Cell?, Cell?)>,
  dialect: Dialect,
) {
  var lines: List<Text> = [["t", "a", "b"].join(dialect.separator)], time: Number = start
  var a = List<Sample>(), b = List<Sample>()
  for (pause, first, second) in [(1, none, 0), (1, 0, none)] + rows {
    time += pause
    a.push(Sample { time, value: first })
    b.push(Sample { time, value: second })
    cells = [some(time), first, second].map(cell => cell?.text() else "")
    lines.push(cells.join(dialect.separator).replace(".", dialect.decimal_mark))
  }

  recording = read(lines.join("\n"))
  expect recording.columns.map(it => (it.name, it.trace.samples)) == [("a", a), ("b", b)]
}

test "a file is read just if it's within each limit on its size" {
  (channels, rows) = (each(1..=5), each(2..=8))
  cells = ",0".repeat(channels)
  text = "t{List.filled_by(channels, i => ",c{i}").join("")}\n{List.filled_by(rows, row => "{row}{cells}\n\n").join("")}"
  limits = Limits { channels: 4, rows: 7, readings: 12 }
  expect read(text).rows == rows
  if channels <= 4 and rows <= 7 and channels * rows <= 12 {
    expect read(text, limits: limits) == read(text)
  } else {
    expect read(text, limits: limits) fails Unreadable { .. }
  }
}

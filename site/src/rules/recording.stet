// Reads a CSV file of traces. The first column is the time, and each other column is a channel.
import csv
import unicode
import ./number { Number }
import ./trace { Sample, Trace }

pub data Column { name: Text, unit: Text, trace: Trace }
pub data Recording { columns: List<Column>, start: Number, end: Number, rows: Int }

pub fn Recording.column(self, name: Str) -> read Column? {
  @columns.first_where(column => column.name == name)
}

// A column that isn't there is one long gap.
pub fn Recording.trace(self, name: Str?) -> Trace {
  claim if any column in @columns { column.name == name } {
    any column in @columns { column.name == name and column.trace == result }
  } else {
    result.samples.is_empty()
  }

  @column(name else return Trace.empty())?.trace else Trace.empty()
}

// Why a file can't be used, in a sentence for the person who chose it.
pub data Unreadable { reason: Text }

// The most that a file may have. Its readings are its rows times its channels.
pub data Limits { channels: Int, rows: Int, readings: Int }

pub fn read(text: Str, limits: Limits? = none) -> Recording fails Unreadable {
  separator = csv.guess_separator(text)
  repaired = csv.repair(text, separator)
  read_rows(repaired, separator, limits) catch csv.ParseError(problem) {
    fail Unreadable { reason: "This isn't a CSV file: {problem}." }
  }
}

fn read_rows(text: Str, separator: csv.Separator, limits: Limits?) -> Recording {
  var reader = csv.reader(text, separator)
  if not reader.next() { refuse("The file is empty.") }
  check_size(reader.row.size - 1, 0, limits)
  headings = read_headings(reader.row)
  var samples = List.filled(headings.size - 1, List<Sample>())
  while reader.next() {
    if reader.row.all(cell => cell.is_blank()) { continue }
    if reader.row.size != headings.size {
      cells = reader.row.size.with_noun("cell", "cells")
      refuse("Line {reader.line} has {cells}, but there are {headings.size} columns.")
    }

    // Where cells are separated by semicolons, a comma is a decimal mark.
    cells = reader.row.map(cell => if separator == ';' { cell.replace(",", ".") } else { cell })
    add_row(edit samples, cells, reader.line)
    check_size(samples.size, samples[0].size, limits)
  }

  assemble(headings[1..], samples)
}

fn check_size(channels: Int, rows: Int, limits: Limits?) {
  most = limits else return
  excess = if channels > most.channels {
    "{most.channels.with_commas()} channels"
  } else if rows > most.rows {
    "{most.rows.with_commas()} rows"
  } else if rows * channels > most.readings {
    "{most.readings.with_commas()} readings, counting every channel's"
  } else {
    return
  }

  refuse("It has over {excess}, which is more than this page can hold.")
}

data Heading { name: Text, unit: Text }

// Reads "Pitch (deg)" or "Pitch [deg]". The unit may be left out.
fn read_heading(cell: Str) -> Heading {
  text = unicode.trim(cell)
  for (opening, closing) in [("(", ")"), ("[", "]")] {
    if text.strip_suffix(closing) is some(rest)
        and rest.cut_last(opening[0]) is (name, some(unit)) {
      return Heading { name: name.trim(), unit: unit.trim() }
    }
  }

  Heading { name: text, unit: "" }
}

fn read_headings(cells: [Text]) -> List<Heading> {
  headings = cells.map(cell => read_heading(cell))
  if headings.size < 2 {
    refuse("There has to be a column for the time, and at least one more.")
  }

  if number.read(cells[0]) is not none { refuse("The first line has to name the columns.") }
  if headings[0].unit.lower_ascii() is not ("" | "s" | "sec" | "seconds") {
    refuse("The first column has to be the time in seconds, but it's “{cells[0]}”.")
  }

  for i, heading in headings {
    if heading.name.is_empty() { refuse("Column {i + 1} has no name.") }
    if headings[..i].any(earlier => is_same_name(earlier.name, heading.name)) {
      refuse("Two columns are called “{heading.name}”.")
    }
  }

  headings
}

// "Pitch_Rate" and "pitch rate" are the same name.
pub fn is_same_name(a: Str, b: Str) -> Bool {
  unicode.lower(a.replace("_", " ")) == unicode.lower(b.replace("_", " "))
}

fn add_row(edit samples: [List<Sample>], cells: [Text], line: Int) {
  time = number.read(cells[0]) else refuse("Line {line} needs a time, but has “{cells[0]}”.")
  if samples[0].last() is some(previous) and time <= previous.time {
    refuse("The time on line {line} isn't later than the one before it.")
  }

  for i, cell in cells[1..] {
    value = number.read(cell)
    if value is none and cell.trim().lower_ascii() is not ("" | "nan" | "na" | "n/a" | "null") {
      refuse("Line {line} has “{cell}”, which isn't a number between ±4 billion.")
    }

    samples[i].push(Sample { time, value })
  }
}

fn assemble(headings: [Heading], samples: [List<Sample>]) -> Recording {
  rows = samples[0]
  if rows.size < 2 { refuse("There have to be at least two rows of readings.") }
  step = trace.usual_step(rows)
  if step > 1 {
    refuse("Rows are {number.plain(step)} s apart, and there has to be at least one a second.")
  }

  columns = List.filled_by(headings.size, i => Column {
    name: headings[i].name,
    unit: headings[i].unit,
    trace: Trace.of(samples[i]) else panic("the times were checked as they were read"),
  })

  Recording { columns, start: rows[0].time, end: rows[rows.size - 1].time, rows: rows.size }
}

fn refuse(reason: Str) -> never { fail Unreadable { reason } }

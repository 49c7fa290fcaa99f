// Works out the shapes of one channel's chart, for both the page and the report.
import ../rules/comparison { Comparison, Piece, Status, Stretch }
import ../rules/judged_time { JudgedTime }
import ../rules/signal { Reading }
import ../rules/trace { Trace }
import ./axis { Axis, Tick }

// The shapes are in a box of this size, which is stretched to fit wherever it's drawn.
pub const width = 1000
pub const height = 200

pub table Mode | label: Str {
  traces       | "Traces"
  difference   | "Difference"
}

// A stretch of time that departs or is in a gap.
pub data Shade { x: F64, width: F64, status: Status }

// The texts are SVG paths. `recorded` is the simulator's trace before any allowance, on the
// flight's clock.
pub data Plot {
  band: Text,
  flight: Text,
  simulator: Text,
  recorded: Text,
  shades: List<Shade>,
  ticks: List<Tick>,
}

// Readings with no gap among them. A line is never drawn from one run to the next.
type Run = List<Reading>

pub fn judged_time(compared: Comparison) -> Axis {
  Axis { low: F64(compared.judged.from), high: F64(compared.judged.to) }
}

// `outside` has the departures and gaps that are outside the window.
pub fn draw(
  compared: Comparison,
  recorded: Trace,
  times: Axis,
  mode: Mode,
  outside: [Stretch] = [],
) -> Plot {
  var flight = runs_of(compared.flight, times)
  if mode == :difference {
    for edit run in flight {
      for edit reading in run { reading.value = 0.0 }
    }
  }

  (simulator, before) = match mode {
    :traces => (runs_of(compared.simulator, times), runs_of(recorded, times))
    :difference => (error_runs(compared, times), List<Run>())
  }

  tolerance = F64(compared.tolerance)
  edges = flight.flatten().flat_map(it => [it.value - tolerance, it.value + tolerance])
  others = (simulator + before).flatten().map(it => it.value)
  frame = Frame { times, values: axis.around(edges + others) }
  Plot {
    band: flight.map(run => frame.band(run, tolerance)).join(""),
    flight: frame.lines(flight),
    simulator: frame.lines(simulator),
    recorded: if before == simulator { "" } else { frame.lines(before) },
    shades: shades((compared.stretches() + outside).sorted_by(it => it.from), times),
    ticks: frame.values.ticks(6),
  }
}

// This takes in one sample beyond each edge, so that lines run off the chart and don't stop short.
fn runs_of(trace: Trace, times: Axis) -> List<Run> {
  from = max(0, trace.samples.partition_point(it => F64(it.time) <= times.low) - 1)
  to = min(trace.samples.size, trace.samples.partition_point(it => F64(it.time) < times.high) + 1)
  var runs = List<Run>()
  for i in from..to {
    sample = trace.samples[i]
    value = sample.value else continue
    if runs.is_empty() or trace.line_to(i) is none { runs.push([]) }
    runs[runs.size - 1].push(Reading { time: F64(sample.time), value: F64(value) })
  }

  runs.map(run => thinned(run, times))
}

// The difference is drawn beyond the window too.
fn error_runs(compared: Comparison, times: Axis) -> List<Run> {
  if not compared.judged.is_window { return runs_along(compared.pieces, times) }
  whole = comparison.compare(
    compared.flight,
    compared.simulator,
    compared.tolerance,
    JudgedTime(compared.flight),
  )
  runs_along(whole.pieces, times)
}

fn runs_along(pieces: [Piece], times: Axis) -> List<Run> {
  var runs = List<Run>(), is_joined = false
  for piece in pieces {
    if piece.errors is some(errors) and F64(piece.to) > times.low and F64(piece.from) < times.high {
      if not is_joined {
        runs.push([Reading { time: F64(piece.from), value: F64(errors.first) }])
      }

      runs[runs.size - 1].push(Reading { time: F64(piece.to), value: F64(errors.last) })
      is_joined = true
    } else {
      is_joined = false
    }
  }

  runs.map(run => thinned(run, times))
}

// Of the readings that share a column of the chart, this keeps the lowest and the highest, so that
// a long recording is quick to draw and still shows every spike.
fn thinned(run: [Reading], times: Axis) -> Run {
  var kept = Run()
  for column in run.chunks_by(it => (times.share(it.time) * F64(width)).to_int_clamped()) {
    lowest = column.find_min_by(it => it.value.ordered_bits()) else continue
    highest = column.find_max_by(it => it.value.ordered_bits()) else continue
    kept.push(column[min(lowest, highest)])
    if lowest != highest { kept.push(column[max(lowest, highest)]) }
  }

  kept
}

// However brief a stretch is, it's drawn wide enough to see.
fn shades(stretches: [Stretch], times: Axis) -> List<Shade> {
  var found = List<Shade>()
  for stretch in stretches {
    left = max(0.0, times.share(F64(stretch.from))) * F64(width)
    right = min(1.0, times.share(F64(stretch.to))) * F64(width)
    if right <= left { continue }
    if edit found.last() is some(last)
        and last.status == stretch.status
        and left < last.x + last.width {
      last.width = max(last.width, right - last.x)
    } else {
      wide = max(right - left, 2.0)
      found.push(Shade { x: min(left, F64(width) - wide), width: wide, status: stretch.status })
    }
  }

  found
}

data Frame { times: Axis, values: Axis }

fn Frame.place(self, reading: Reading, raised_by: F64) -> Text {
  x = @times.share(reading.time) * F64(width)
  y = (1.0 - @values.share(reading.value + raised_by)) * F64(height)
  "{x.to_fixed(1)} {y.to_fixed(1)}"
}

// A lone reading is a line of no length, which round ends turn into a dot.
fn Frame.lines(self, runs: [Run]) -> Text {
  runs.map(run => "M{run.map(it => @place(it, 0.0)).join("L")}h0").join("")
}

fn Frame.band(self, run: [Reading], tolerance: F64) -> Text {
  top = run.map(it => @place(it, tolerance))
  bottom = run.reversed().map(it => @place(it, -tolerance))
  "M{(top + bottom).join("L")}Z"
}

// Ways to write traces and curves briefly in tests.
import ./comparison { Comparison }
import ./judged_time { JudgedTime }
import ./number { Number }
import ./signal { Reading }
import ./trace { Sample, Trace }

pub fn trace_of(samples: [(Number, Number?)]) -> Trace {
  Trace.of(samples.map(((time, value)) => Sample { time, value }))
    else panic("they're out of order")
}

// A trace with a row each second, from time 0.
pub fn each_second(values: [Number?]) -> Trace {
  trace_of(List.filled_by(values.size, i => (Number(i), values[i])))
}

// A trace that follows a formula, from time 0.
pub fn sampled(seconds: Int, rows_a_second: Int, formula: fn(F64) -> F64?) -> Trace {
  trace_of(List.filled_by(seconds * rows_a_second + 1, row => {
    time = F64(row) / F64(rows_a_second)
    (number.rounded(time, 6), formula(time).map(value => number.rounded(value, 6)))
  }))
}

// A curve with a reading each second, from time 0.
pub fn curve_of(values: [F64]) -> List<Reading> {
  List.filled_by(values.size, i => Reading { time: F64(i), value: values[i] })
}

pub fn window(from: Number, to: Number) -> JudgedTime { JudgedTime { from, to, is_window: true } }

pub fn compare_whole(flight: Trace, simulator: Trace, tolerance: Number) -> Comparison {
  comparison.compare(flight, simulator, tolerance, JudgedTime(flight))
}

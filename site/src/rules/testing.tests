// Ways to write traces briefly in tests.
import ./number { Number }
import ./trace { Sample, Trace }

pub fn trace_of(samples: [(Number, Number?)]) -> Trace {
  Trace.of(samples.map(((time, value)) => Sample { time, value }))
    else panic("they're out of order")
}

// A trace with a row each second, from time 0.
pub fn each_second(values: [Number?]) -> Trace {
  trace_of(List.filled_by(values.size, i => (Number(i), values[i])))
}

// The part of the flight's clock that's judged, and what a trace has to say in it.
import ./number { Number }
import ./span { Span }
import ./trace { Sample, Trace }

// It's the window, or else the whole flight, with both of its ends. The whole flight is judged just
// as a window over all of it would be, but for two things: `samples` reads the ends differently,
// and `alignment.shift_between` looks for the run's move differently.
pub data JudgedTime { from: Number, to: Number, is_window: Bool } where from < to or not is_window

pub fn JudgedTime.new(flight: Trace, window: Span? = none) -> JudgedTime {
  claim result.is_window == (window is not none)
  claim result.from == (window?.from else flight.start())
  claim result.to == (window?.to else flight.end())

  part = window else return JudgedTime { from: flight.start(), to: flight.end(), is_window: false }
  JudgedTime { from: part.from, to: part.to, is_window: true }
}

// Only a window can leave any of the flight out.
pub spec fn JudgedTime.suits(self, flight: Trace) -> Bool {
  @is_window or @from == flight.start() and @to == flight.end()
}

// A trace's rows in this time. A window's ends are read as well, on the line between two rows if
// they fall there, and the whole flight's aren't.
pub fn JudgedTime.samples(self, trace: Trace) -> List<Sample> {
  if @is_window { return trace.samples_in(Span { from: @from, to: @to }) }
  trace.samples.filter(it => @from <= it.time <= @to)
}

// From a trace's lowest reading in this time to its highest.
pub fn JudgedTime.travel(self, trace: Trace) -> Number {
  claim every margin: Number { (result <= margin) == @stays_within(trace, margin) }

  readings = @samples(trace).filter_map(it => it.value)
  (readings.max() else 0) - (readings.min() else 0)
}

// Whether no two of a trace's readings in this time differ by more than `margin`.
pub spec fn JudgedTime.stays_within(self, trace: Trace, margin: Number) -> Bool {
  if @is_window {
    return are_within(trace.samples_in(Span { from: @from, to: @to }), margin)
  }

  margin >= 0 and every one in trace.samples {
    every other in trace.samples {
      if @from <= one.time <= @to
          and @from <= other.time <= @to
          and (one.value, other.value) is (some(high), some(low)) {
        high - low <= margin
      }
    }
  }
}

spec fn are_within(samples: [Sample], margin: Number) -> Bool {
  margin >= 0 and every one in samples {
    every other in samples {
      if (one.value, other.value) is (some(high), some(low)) { high - low <= margin }
    }
  }
}

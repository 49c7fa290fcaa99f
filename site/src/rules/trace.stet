// One channel of one recording, and what it does and doesn't say about each moment.
import ./number { Number }
import ./span { Span }

// However slowly a recorder runs, no longer silence than this is bridged.
pub const longest_bridge: Number = 1.5

// The value is none where the recorder wrote a row and had no reading to put in it.
pub data Sample { time: Number, value: Number? }

// Two neighboring readings. Between them, the channel is taken to move in a straight line.
pub data Line { from: Number, to: Number, first: Number, last: Number }
  where from < to and to - from <= longest_bridge

// The point at `time` on the straight line from (from, first) to (to, last). A fraction of a
// millionth is rounded toward `first`.
spec fn between(from: Number, to: Number, first: Number, last: Number, time: Number) -> Number {
  require from < to

  first + Number.units((last - first).units * (time - from).units / (to - from).units)
}

pub spec fn Line.reading_at(self, time: Number) -> Number {
  between(@from, @to, @first, @last, time)
}

pub fn Line.value_at(self, time: Number) -> Number {
  require @from <= time <= @to
  claim result == @reading_at(time)
  claim min(@first, @last) <= result <= max(@first, @last)
  claim if time == @from { result == @first }
  claim if time == @to { result == @last }

  if time == @to { return @last }
  (rise, run, elapsed) = ((@last - @first).units, (@to - @from).units, (time - @from).units)

  // This is rise * elapsed / run, worked out in two parts that can't overflow.
  @first + Number.units(rise / run * elapsed + rise % run * elapsed / run)
}

pub spec fn is_in_order(samples: [Sample]) -> Bool {
  every later in 0..samples.size {
    every earlier in 0..later { samples[earlier].time < samples[later].time }
  }
}

// The time from each sample to the next.
pub spec fn steps_of(samples: [Sample]) -> [Number] {
  range_list(1, samples.size).map(i => samples[i].time - samples[i - 1].time)
}

// Of two middle steps it's the shorter, so missing rows show even if they make half of the steps.
spec fn is_median(step: Number, steps: [Number]) -> Bool {
  2 * steps.count(it => it <= step) >= steps.size and 2 * steps.count(it => it < step) < steps.size
}

// Samples that are further apart than `longest_step` have rows missing between them.
pub type Trace { pub readonly samples: List<Sample>, pub readonly longest_step: Number }
  claim is_in_order(@samples)
  claim @longest_step <= longest_bridge
  // It's a step and a half of the trace's own, whatever made or moved the trace.
  claim @samples.size < 2 or any usual in steps_of(@samples) {
    is_median(usual, steps_of(@samples))
      and @longest_step == min(Number.units(usual.units * 3 / 2), longest_bridge)
  }

pub fn Trace.empty() -> Trace { Trace { samples: [], longest_step: 0 } }

// Returns none unless each sample is later than the one before.
pub fn Trace.of(take samples: List<Sample>) -> Trace? {
  claim (result is not none) == is_in_order(samples)
  claim if result is some(trace) { trace.samples == samples }

  for i in 1..samples.size {
    if samples[i - 1].time >= samples[i].time { return none }
  }

  // A step and a half allows for a clock's jitter, and still notices one missing row.
  usual = usual_step(samples)
  Trace { samples, longest_step: min(usual + usual.div(2, :down), longest_bridge) }
}

// The median time from one sample to the next.
pub fn usual_step(samples: [Sample]) -> Number {
  claim samples.size < 2 or steps_of(samples).has(result) and is_median(result, steps_of(samples))

  if samples.size < 2 { return 0 }
  steps = List.filled_by(samples.size - 1, i => samples[i + 1].time - samples[i].time)
  sorted = steps.sorted()
  prove steps == steps_of(samples)
  proof middle_is_median(steps, sorted, (steps.size - 1) / 2)
  sorted[(steps.size - 1) / 2]
}

proof fn middle_is_median(steps: [Number], sorted: [Number], middle: Int) {
  require is_permutation(sorted, steps), steps.size > 0, middle == (steps.size - 1) / 2
  require every i in 0..sorted.size {
    every j in 0..i { sorted[j] <= sorted[i] }
  }

  claim is_median(sorted[middle], steps)
}

pub fn Trace.start(self) -> Number {
  claim every sample in @samples { result <= sample.time }
  claim if @samples.is_empty() { result == 0 } else { @has_row_at(result) }

  @samples.first()?.time else 0
}

pub fn Trace.end(self) -> Number {
  claim every sample in @samples { sample.time <= result }
  claim if @samples.is_empty() { result == 0 } else { @has_row_at(result) }

  @samples.last()?.time else 0
}

// The reading at each end of a window, and the rows between them.
pub fn Trace.samples_in(self, window: Span) -> List<Sample> {
  claim result.has(Sample { time: window.from, value: @reading_at(window.from) })
  claim result.has(Sample { time: window.to, value: @reading_at(window.to) })
  claim every row in @samples {
    if window.from < row.time < window.to { result.has(row) }
  }

  claim every it in result {
    window.from <= it.time <= window.to and it.value == @reading_at(it.time)
  }

  var samples = @samples.filter(it => window.from < it.time < window.to)
  samples.insert(0, Sample { time: window.from, value: @reading(window.from) })
  samples.push(Sample { time: window.to, value: @reading(window.to) })
  samples
}

// How much the reading changes between the rows on either side of a moment. It's none at a row.
pub fn Trace.change_across(self, time: Number) -> Number? {
  line = try @step_at(time).line
  if line.from == time { none } else { line.last - line.first }
}

pub spec fn Trace.has_row_at(self, time: Number) -> Bool {
  any sample in @samples { sample.time == time }
}

// A moment is on record if it's between two neighboring rows that both have a reading, with no row
// missing between them. Every other moment is in a gap, including all those before the first row
// and from the last one on.
pub spec fn Trace.has_record_of(self, time: Number) -> Bool {
  any i in 1..@samples.size {
    @samples[i - 1].time <= time < @samples[i].time
      and @samples[i - 1].value is not none
      and @samples[i].value is not none
      and @samples[i].time - @samples[i - 1].time <= @longest_step
  }
}

// If at least half of a recorder's steps are `step` or shorter, nothing is on record in one that's
// over one and a half times that, as it is where even one row is missing.
pub proof fn one_missing_row_is_a_gap(trace: Trace, step: Number, row: Size, moment: Number) {
  require 2 * steps_of(trace.samples).count(it => it <= step) >= trace.samples.size - 1
  require 0 < row < trace.samples.size
  require trace.samples[row - 1].time <= moment < trace.samples[row].time
  require (trace.samples[row].time - trace.samples[row - 1].time) * 2 > step * 3
  claim not trace.has_record_of(moment)
}

// If most of its steps are `step` or longer, a row that's late by up to half of that leaves no gap.
pub proof fn jitter_is_no_gap(trace: Trace, step: Number, row: Size, moment: Number) {
  require step <= 1 and 2 * steps_of(trace.samples).count(it => it < step) < trace.samples.size - 1
  require 0 < row < trace.samples.size
  require trace.samples[row - 1].time <= moment < trace.samples[row].time
  require (trace.samples[row].time - trace.samples[row - 1].time) * 2 <= step * 3
  require trace.samples[row - 1].value is not none and trace.samples[row].value is not none
  claim trace.has_record_of(moment)
}

// What a trace says of a moment. That's a row's own reading, even beside a gap or in the last row,
// or else a point on the line between two rows that have no gap between them.
pub spec fn Trace.reading_at(self, time: Number) -> Number? {
  next = try @samples.find_where(sample => sample.time >= time)
  if @samples[next].time == time { return @samples[next].value }
  if next == 0 { return none }
  (before, after) = (@samples[next - 1], @samples[next])
  if after.time - before.time > @longest_step { return none }
  between(before.time, after.time, try before.value, try after.value, time)
}

// Whether the trace reads what the line does, all along it.
pub spec fn Trace.runs_along(self, line: Line) -> Bool {
  every moment: Number {
    if line.from <= moment <= line.to { @reading_at(moment) == line.reading_at(moment) }
  }
}

// What a trace does from some moment until its next sample, if it has one. It has no line in a gap.
pub data Step { until: Number?, line: Line? }

pub fn Trace.step_at(self, time: Number) -> Step {
  claim if result.until is some(until) { time < until and @has_row_at(until) }
  claim every sample in @samples {
    sample.time <= time or result.until is some(until) and until <= sample.time
  }

  claim if result.line is some(line) { line.from <= time and result.until == line.to }
  claim if result.line is some(line) { @runs_along(line) }
  claim every moment: Number {
    if time <= moment and (result.until is none or result.until is some(until) and moment < until) {
      @has_record_of(moment) == (result.line is not none)
    }
  }

  next = @samples.partition_point(sample => sample.time <= time)
  after = @samples.get(next) else return Step { until: none, line: none }
  Step { until: after.time, line: @line_to(next) }
}

// The line to a sample from the one before it, or none if there's a gap between them.
pub fn Trace.line_to(self, index: Size) -> Line? {
  if index == 0 { return none }
  (before, after) = (@samples[index - 1], @samples[index])
  if after.time - before.time > @longest_step { return none }
  Line { from: before.time, to: after.time, first: try before.value, last: try after.value }
}

// The reading at a moment, or none in a gap.
pub fn Trace.value_at(self, time: Number) -> Number? {
  claim (result is not none) == @has_record_of(time)
  claim if result is not none { result == @reading_at(time) }
  claim every sample in @samples {
    if sample.time == time and result is not none { result == sample.value }
  }

  (try @step_at(time).line).value_at(time)
}

// The same, and also a row's own reading where that's the last before a gap or the end.
pub fn Trace.reading(self, time: Number) -> Number? {
  claim result == @reading_at(time)

  next = @samples.partition_point(sample => sample.time < time)
  if @samples.get(next) is some(row) and row.time == time { row.value } else { @value_at(time) }
}

// Whether this is `original` slid along both axes as one rigid piece. Every sample has moved by the
// same time, so none is stretched, and no gap has been filled.
pub spec fn Trace.is_moved_from(self, original: Trace, shift: Number, offset: Number) -> Bool {
  @longest_step == original.longest_step
    and @samples.size == original.samples.size
    and every i, sample in original.samples {
      @samples[i].time == sample.time + shift and match sample.value {
        some(value) => @samples[i].value is some(moved) and moved == value + offset
        none => @samples[i].value is none
      }
    }
}

pub fn Trace.moved(self, shift: Number, offset: Number) -> Trace {
  claim result.is_moved_from(self, shift, offset)

  if shift == 0 and offset == 0 { return self }
  samples =
    @samples.map(it => Sample { time: it.time + shift, value: it.value.map(v => v + offset) })
  Trace { samples, longest_step: @longest_step }
}

// Each reading is raised by its own amount, and keeps its time.
pub fn Trace.raised(self, amounts: [Number]) -> Trace {
  require amounts.size == @samples.size
  claim result.longest_step == @longest_step and result.samples.size == @samples.size
  claim every i, sample in @samples {
    result.samples[i].time == sample.time and match sample.value {
      some(value) => result.samples[i].value is some(raised) and raised == value + amounts[i]
      none => result.samples[i].value is none
    }
  }

  samples = List.filled_by(@samples.size, i => Sample {
    time: @samples[i].time,
    value: @samples[i].value.map(value => value + amounts[i]),
  })

  Trace { samples, longest_step: @longest_step }
}

// A channel in degrees is taken for an angle, which may wrap. Whole turns are added to its readings
// so that it runs on smoothly, and everything else can treat it as a plain number.
import ./number { Number }
import ./trace { Sample, Trace }

const turn: Number = 360
const half_turn: Number = 180

pub fn is_in_degrees(unit: Str) -> Bool {
  unit.lower_ascii() is "deg" | "degs" | "degree" | "degrees" | "°"
}

// Whether a trace says just what `recorded` does. It's the same, but for whole turns in an angle.
pub spec fn stands_for(trace: Trace, recorded: Trace, unit: Str) -> Bool {
  opaque

  trace == recorded
    or is_in_degrees(unit)
      and trace.longest_step == recorded.longest_step
      and trace.samples.size == recorded.samples.size
      and every i, sample in recorded.samples {
        trace.samples[i].time == sample.time and match sample.value {
          some(value) =>
            trace.samples[i].value is some(turned) and (turned - value).units % 360_000_000 == 0
          none => trace.samples[i].value is none
        }
      }
}

// `wraps_from` is the time of the first reading that a turn was added to.
pub data Unwrapped { trace: Trace, wraps_from: Number? = none }

spec fn Unwrapped.is_true_to(self, recorded: Trace, unit: Str) -> Bool {
  stands_for(@trace, recorded, unit)
    and (@wraps_from is none) == (@trace.samples == recorded.samples)
}

// Each reading goes the short way round from the one before it.
pub fn unwrapped(take recorded: Trace, unit: Str) -> Unwrapped {
  claim result.is_true_to(old recorded, unit)

  if not is_in_degrees(unit) or is_within_half_a_turn([recorded]) {
    return Unwrapped { trace: recorded }
  }

  var turns = List<Int>(), last: Number? = none
  for sample in recorded.samples {
    added = turns_toward(last, sample.value)
    turns.push(added)
    if sample.value is some(value) { last = value + turn * added }
  }

  with_turns(recorded, turns, unit)
}

// The same for a run, which `shift` would line up with the unwrapped `flight`. Up to the `start` of
// what's judged, it's put on the turn that's nearest the flight's. So it is after a gap in either,
// since nothing shows which way round they went.
pub fn unwrapped_beside(
  take recorded: Trace,
  unit: Str,
  flight: Trace,
  shift: Number,
  start: Number,
) -> Unwrapped {
  claim result.is_true_to(old recorded, unit)

  if not is_in_degrees(unit) or is_within_half_a_turn([recorded, flight]) {
    return Unwrapped { trace: recorded }
  }

  readings = flight.samples.filter(it => it.value is not none)
  var turns = List<Int>(), last: Number? = none
  for i, sample in recorded.samples {
    time = sample.time + shift
    runs_on = recorded.line_to(i) is some(line)
      and time > start
      and (time >= flight.end() or is_on_record(flight, line.from + shift, time))
    added = turns_toward(if runs_on { last } else { nearest(readings, time) }, sample.value)
    turns.push(added)
    last = sample.value.map(value => value + turn * added)
  }

  with_turns(recorded, turns, unit)
}

fn is_within_half_a_turn(traces: [Trace]) -> Bool {
  var range: (Number, Number)? = none
  for trace in traces {
    for sample in trace.samples {
      value = sample.value else continue
      (low, high) = range else (value, value)
      range = (min(low, value), max(high, value))
    }
  }

  (low, high) = range else return true
  high - low <= half_turn
}

fn is_on_record(flight: Trace, from: Number, to: Number) -> Bool {
  flight.value_at(from) is not none and flight.value_at(to) is not none
}

fn nearest(readings: [Sample], time: Number) -> Number? {
  next = readings.partition_point(it => it.time < time)
  readings[max(0, next - 1)..min(next + 1, readings.size)].min_by(
    it => (it.time - time).abs()
  )?.value
}

// The fewest turns that bring a reading within half of one from the target.
fn turns_toward(target: Number?, reading: Number?) -> Int {
  (some(to), some(from)) = (target, reading) else return 0
  turns = ((to - from).abs() - half_turn).units.ceil_div(turn.units)
  if to > from { turns } else { -turns }
}

fn with_turns(recorded: Trace, turns: [Int], unit: Str) -> Unwrapped {
  require turns.size == recorded.samples.size
  claim if is_in_degrees(unit) { result.is_true_to(recorded, unit) }

  trace = recorded.raised(turns.map(count => turn * count))
  for i, sample in trace.samples {
    if sample != recorded.samples[i] { return Unwrapped { trace, wraps_from: sample.time } }
  }

  Unwrapped { trace }
}

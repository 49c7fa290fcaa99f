// Measures how a response swings: how quickly, how much it fades, and about what level.
import ./both { Both }
import ./signal { Reading }
import ./swings { Motion, Swings }

// Period and damping leave the drift out, so the `oscillation` has none. An overshoot keeps it, so
// the `center` is the level that the swings are about as they were recorded. Either can be found
// without the other.
pub data Swinging { oscillation: Oscillation?, center: F64? }

pub fn Swinging.is_found(self) -> Bool { @oscillation is not none or @center is not none }

pub fn find(flight: Motion, simulator: Motion) -> Both<Swinging> {
  as_recorded = swings.find(flight, simulator)
  without_drift = swings.find_without_drift(flight, simulator, as_recorded)
  Both {
    flight: swinging(as_recorded.flight, without_drift.flight),
    simulator: swinging(as_recorded.simulator, without_drift.simulator),
  }
}

fn swinging(as_recorded: Swings?, without_drift: Swings?) -> Swinging {
  Swinging {
    oscillation: without_drift.map(it => oscillation_of(it)),
    center: as_recorded.map(it => oscillation_of(it).center()),
  }
}

// `decay` is the size of each swing as a share of the one before, and is over 1 if they grow.
// Noise may have moved it and the period, either way, by as much as their doubts.
pub data Oscillation {
  period: F64,
  period_doubt: F64,
  decay: F64,
  decay_doubt: F64,
  turns: List<Reading>,
}

const pi = 3.141592653589793

pub fn Oscillation.damping_ratio(self) -> F64 { damping_for(@decay) }

// The least and the most that each could really be.
pub fn Oscillation.period_range(self) -> (F64, F64) {
  (@period - @period_doubt, @period + @period_doubt)
}

pub fn Oscillation.damping_range(self) -> (F64, F64) {
  (damping_for(@decay + @decay_doubt), damping_for(@decay - @decay_doubt))
}

fn damping_for(decay: F64) -> F64 {
  if decay <= 0.0 { return 1.0 }
  decrement = -decay.ln()
  decrement / decrement.hypot(pi)
}

// It's none if the swings don't fade.
pub fn Oscillation.time_to_half(self) -> F64? {
  if @decay < 1.0 { @period / 2.0 * (0.5).ln() / @decay.ln() } else { none }
}

// The level that the swings are about.
fn Oscillation.center(self) -> F64 {
  (@turns[0].value * @decay + @turns[1].value) / (1.0 + @decay)
}

fn oscillation_of(found: Swings) -> Oscillation {
  (curve, turns, sizes) = (found.curve, found.turns, swings.sizes(found.turns))
  last = sizes.size - 1

  // A peak is flat, so its time is vague. The middle of a swing is steep, and is timed instead.
  first_middle = middle_of_swing(curve, turns[0], turns[1])
  last_middle = middle_of_swing(curve, turns[last], turns[last + 1])
  period = 2.0 * (last_middle - first_middle) / F64(last)

  // The smaller a swing, the less steep it is, and the further noise can move its middle.
  slip = period / 4.0 * (found.blur / sizes[0]).hypot(found.blur / sizes[last])
  decay = sizes[1..].sum() / sizes[..last].sum()

  // A peak that falls between two rows is cut short, by up to this share.
  cut = 1.0 - (pi * (curve[1].time - curve[0].time) / period).cos()
  Oscillation {
    period,
    period_doubt: 2.0 * slip / F64(last),
    decay,
    decay_doubt: found.blur / max(sizes[0], sizes[last - 1]) + decay * cut,
    turns,
  }
}

fn middle_of_swing(curve: [Reading], from: Reading, to: Reading) -> F64 {
  rest = curve[curve.partition_point(it => it.time < from.time)..]
  signal.time_to_leave(rest, from.value, (to.value - from.value).abs() / 2.0)
    else panic("a swing passes its middle")
}

// Measures how a channel answers the control. Each recording is measured against its own control
// input and its own trim, so a delay or a different start isn't counted as part of a figure.
import ./inputs { Hold, Input }
import ./onsets
import ./sensor
import ./signal { Reading }
import ./swings { Motion, Swings }

// Lag and overshoot are measured once either response moves by over this many of the worse blur.
const blurs_in_a_response = 3.0

// `decay` is the size of each swing as a share of the one before, and is over 1 if they grow.
// Noise may have moved it and the period, either way, by as much as their doubts.
pub data Oscillation {
  period: F64,
  period_doubt: F64,
  decay: F64,
  decay_doubt: F64,
  turns: List<Reading>,
}

const pi = 3.141592653589793

pub fn Oscillation.damping_ratio(self) -> F64 { damping_for(@decay) }

// The least and the most that each could really be.
pub fn Oscillation.period_range(self) -> (F64, F64) {
  (@period - @period_doubt, @period + @period_doubt)
}

pub fn Oscillation.damping_range(self) -> (F64, F64) {
  (damping_for(@decay + @decay_doubt), damping_for(@decay - @decay_doubt))
}

fn damping_for(decay: F64) -> F64 {
  if decay <= 0.0 { return 1.0 }
  decrement = -decay.ln()
  decrement / decrement.hypot(pi)
}

// It's none if the swings don't fade.
pub fn Oscillation.time_to_half(self) -> F64? {
  if @decay < 1.0 { @period / 2.0 * (0.5).ln() / @decay.ln() } else { none }
}

// The level that the swings are about.
fn Oscillation.center(self) -> F64 {
  (@turns[0].value * @decay + @turns[1].value) / (1.0 + @decay)
}

// Noise may have moved the value, either way, by as much as `doubt`.
pub data Estimate { value: F64, doubt: F64 }

pub fn Estimate.range(self) -> (F64, F64) { (@value - @doubt, @value + @doubt) }

// A figure is none where there's no such thing to measure. The overshoot is in percent.
pub data Dynamics { lag: Estimate?, overshoot: Estimate?, oscillation: Oscillation? }

pub data Curves { control: List<Reading>, response: List<Reading> }

// Whether a response settles at a new level, or comes back to its trim.
type Shape = step | pulse

// The two are measured together, so that what counts as a swing or as a step is the same for both.
// If only one has a figure, it plainly has one and the other plainly doesn't. A change of more than
// `tolerance` is never put down to a sensor's rounding.
pub fn measure(flight: Curves, simulator: Curves, tolerance: F64) -> (Dynamics, Dynamics) {
  var flown = Response(flight, tolerance), simulated = Response(simulator, tolerance)
  found = find_swings(flown, simulated)
  flown.oscillation = found.without_drift.0.map(it => oscillation_of(it))
  simulated.oscillation = found.without_drift.1.map(it => oscillation_of(it))
  flown.center = found.as_recorded.0.map(it => oscillation_of(it).center())
  simulated.center = found.as_recorded.1.map(it => oscillation_of(it).center())

  // As with swings, a response that's near the limit could count in just one of them by chance.
  is_plain =
    max(flown.travel(), simulated.travel()) > blurs_in_a_response * max(flown.blur, simulated.blur)
  has_inputs = flown.input is not none and simulated.input is not none
  shape = if is_plain and has_inputs { some(flown.shape()) } else { none }
  (flown.dynamics(shape), simulated.dynamics(shape))
}

// Each pair is the flight's and the simulator's. Period and damping leave the drift out, but it's
// part of an overshoot.
data Found { as_recorded: (Swings?, Swings?), without_drift: (Swings?, Swings?) }

fn swings_in(flight: Motion, simulator: Motion) -> Found {
  as_recorded = swings.find(flight, simulator)
  Found { without_drift: swings.find_without_drift(flight, simulator, as_recorded), as_recorded }
}

// Both are searched over the same part of the maneuver, or one could have more time to swing.
// That's once both controls are at rest or while they're held before that, and the longer is tried
// first.
fn find_swings(flown: Response, simulated: Response) -> Found {
  lead = if flown.control_noise() <= simulated.control_noise() { flown } else { simulated }
  input = lead.input else return swings_in(flown.whole_motion(), simulated.whole_motion())
  rest = max(flown.time_to_rest(), simulated.time_to_rest())
  at_rest = Hold { from: rest, to: F64.infinity() }
  held = inputs.longest_hold(lead.control, Input { ..input, rest: input.onset + rest })
  is_held_longer = lead.curve.all(it => it.time < input.onset + rest + held.seconds())
  (first, second) = if is_held_longer { (held, at_rest) } else { (at_rest, held) }
  found = swings_in(flown.motion(first, input), simulated.motion(first, input))
  if found.as_recorded is not (none, none) or found.without_drift is not (none, none) {
    return found
  }

  swings_in(flown.motion(second, input), simulated.motion(second, input))
}

type Response {
  control: List<Reading>,
  curve: List<Reading>,
  input: Input?,
  rounding: F64,
  blur: F64,
  trim: F64,
  oscillation: Oscillation? = none,
  center: F64? = none,  // The level that it swings about, if it does.
}

fn Response.new(curves: Curves, tolerance: F64) -> Response {
  (curve, input) = (curves.response, inputs.find(curves.control))
  rounding = sensor.evident_rounding(curve, tolerance)
  blur = sensor.blur(sensor.noise(curve), rounding)
  steady = onsets.steady_start(curve, least: rounding)
  before = steady.filter(it => input is some(moved) and it.time < moved.onset)
  trim = signal.level(before) else signal.level(steady) else 0.0
  Response { control: curves.control, curve, input, rounding, blur, trim }
}

// A control that shows no input is the worst to go by.
fn Response.control_noise(self) -> F64 {
  if @input is none { F64.infinity() } else { sensor.noise(@control) }
}

fn Response.time_to_rest(self) -> F64 { @input.map(it => it.rest - it.onset) else 0.0 }

// It's timed by `other` if its own control shows no input.
fn Response.motion(self, hold: Hold, other: Input) -> Motion {
  onset = (@input else other).onset
  Motion(@curve, onset + hold.from, onset + hold.to, @rounding)
}

fn Response.whole_motion(self) -> Motion {
  Motion(@curve, @curve.first()?.time else 0.0, F64.infinity(), @rounding)
}

fn Response.settled(self) -> F64 { @center else signal.closing_level(@curve) else 0.0 }

fn Response.travel(self) -> F64 { signal.reach(@curve, @trim) }

fn Response.shape(self) -> Shape {
  if (@settled() - @trim).abs() >= max(@travel() / 4.0, 2.0 * @blur) { :step } else { :pulse }
}

// There's no shape unless both controls move, and at least one response plainly does.
fn Response.dynamics(self, shape: Shape?) -> Dynamics {
  if shape is some(known) and @lag() is some(lag) {
    Dynamics { lag, overshoot: @overshoot(known), oscillation: @oscillation }
  } else {
    Dynamics { lag: none, overshoot: none, oscillation: @oscillation }
  }
}

fn Response.lag(self) -> Estimate? {
  (input, onset) = (try @input, try onsets.find(@curve, @trim, @rounding))
  Estimate { value: onset.time - input.onset, doubt: onset.doubt.hypot(input.onset_doubt) }
}

// For a step, it's how far the response passes its new level, as a share of the step. For a pulse,
// it's the furthest swing to one side as a share of the furthest to the other.
fn Response.overshoot(self, shape: Shape) -> Estimate? {
  settled = @settled()
  var above = 0.0, below = 0.0
  for reading in @curve {
    (above, below) = (max(above, reading.value - settled), max(below, settled - reading.value))
  }

  (past, distance) = match shape {
    :step => (if settled > @trim { above } else { below }, (settled - @trim).abs())
    :pulse => (min(above, below), max(above, below))
  }

  // A response that was meant to step, and hardly did, has no step to take a share of.
  if distance <= max(above, below) / 100.0 { return none }

  // The level that it settles at is rounded too, and an error there changes both the swing and what
  // that's a share of.
  share = past / distance
  error = max((@blur + @rounding) * max(1.0, share), @creep() * (1.0 + share))
  Estimate { value: 100.0 * share, doubt: 100.0 * error / distance }
}

// If it's still moving at the end, its closing level is only known to within a row's worth of that.
fn Response.creep(self) -> F64 {
  last = signal.changes(@curve.last_items(2)).first() else return 0.0
  if @center is none { last.abs() + @rounding } else { 0.0 }
}

fn oscillation_of(found: Swings) -> Oscillation {
  (curve, turns, sizes) = (found.curve, found.turns, swings.sizes(found.turns))
  last = sizes.size - 1

  // A peak is flat, so its time is vague. The middle of a swing is steep, and is timed instead.
  first_middle = middle_of_swing(curve, turns[0], turns[1])
  last_middle = middle_of_swing(curve, turns[last], turns[last + 1])
  period = 2.0 * (last_middle - first_middle) / F64(last)

  // The smaller a swing, the less steep it is, and the further noise can move its middle.
  slip = period / 4.0 * (found.blur / sizes[0]).hypot(found.blur / sizes[last])
  decay = sizes[1..].sum() / sizes[..last].sum()

  // A peak that falls between two rows is cut short, by up to this share.
  cut = 1.0 - (pi * (curve[1].time - curve[0].time) / period).cos()
  Oscillation {
    period,
    period_doubt: 2.0 * slip / F64(last),
    decay,
    decay_doubt: found.blur / max(sizes[0], sizes[last - 1]) + decay * cut,
    turns,
  }
}

fn middle_of_swing(curve: [Reading], from: Reading, to: Reading) -> F64 {
  rest = curve[curve.partition_point(it => it.time < from.time)..]
  signal.time_to_leave(rest, from.value, (to.value - from.value).abs() / 2.0)
    else panic("a swing passes its middle")
}

// Measures how a channel answers the control. Each recording is measured against its own control
// input and its own trim, so a delay or a different start isn't counted as part of a figure.
import ./both { Both }
import ./inputs { Hold, Input }
import ./onsets
import ./oscillations { Oscillation, Swinging }
import ./sensor
import ./signal { Reading }
import ./swings { Motion }

// Lag and overshoot are measured once either response moves by over this many of the worse blur.
const blurs_in_a_response = 3.0

// Noise may have moved the value, either way, by as much as `doubt`.
pub data Estimate { value: F64, doubt: F64 }

pub fn Estimate.range(self) -> (F64, F64) { (@value - @doubt, @value + @doubt) }

// A figure is none where there's no such thing to measure. The overshoot is in percent.
pub data Dynamics { lag: Estimate?, overshoot: Estimate?, oscillation: Oscillation? }

pub data Curves { control: List<Reading>, response: List<Reading> }

// Whether a response settles at a new level, or comes back to its trim.
type Shape = step | pulse

// The two are measured together, so that what counts as a swing or as a step is the same for both.
// If only one has a figure, it plainly has one and the other plainly doesn't. A change of more than
// `tolerance` is never put down to a sensor's rounding.
pub fn measure(flight: Curves, simulator: Curves, tolerance: F64) -> Both<Dynamics> {
  (flown, simulated) = (Response(flight, tolerance), Response(simulator, tolerance))
  swinging = find_swinging(flown, simulated)

  // As with swings, a response that's near the limit could count in just one of them by chance.
  is_plain =
    max(flown.travel(), simulated.travel()) > blurs_in_a_response * max(flown.blur, simulated.blur)
  has_inputs = flown.input is not none and simulated.input is not none
  shape = if is_plain and has_inputs { some(flown.shape(swinging.flight.center)) } else { none }
  Both {
    flight: flown.dynamics(shape, swinging.flight),
    simulator: simulated.dynamics(shape, swinging.simulator),
  }
}

// Both are searched over the same part of the maneuver, or one could have more time to swing.
// That's once both controls are at rest or while they're held before that, and the longer is tried
// first.
fn find_swinging(flown: Response, simulated: Response) -> Both<Swinging> {
  lead = if flown.control_noise() <= simulated.control_noise() { flown } else { simulated }
  input = lead.input else return oscillations.find(flown.whole_motion(), simulated.whole_motion())
  rest = max(flown.time_to_rest(), simulated.time_to_rest())
  at_rest = Hold { from: rest, to: F64.infinity() }
  held = inputs.longest_hold(lead.control, Input { ..input, rest: input.onset + rest })
  is_held_longer = lead.curve.all(it => it.time < input.onset + rest + held.seconds())
  (first, second) = if is_held_longer { (held, at_rest) } else { (at_rest, held) }
  found = oscillations.find(flown.motion(first, input), simulated.motion(first, input))
  if found.flight.is_found() or found.simulator.is_found() { return found }
  oscillations.find(flown.motion(second, input), simulated.motion(second, input))
}

type Response {
  control: List<Reading>,
  curve: List<Reading>,
  input: Input?,
  rounding: F64,
  blur: F64,
  trim: F64,
}

fn Response.new(curves: Curves, tolerance: F64) -> Response {
  (curve, input) = (curves.response, inputs.find(curves.control))
  rounding = sensor.evident_rounding(curve, tolerance)
  blur = sensor.blur(sensor.noise(curve), rounding)
  steady = onsets.steady_start(curve, least: rounding)
  before = steady.filter(it => input is some(moved) and it.time < moved.onset)
  trim = signal.level(before) else signal.level(steady) else 0.0
  Response { control: curves.control, curve, input, rounding, blur, trim }
}

// A control that shows no input is the worst to go by.
fn Response.control_noise(self) -> F64 {
  if @input is none { F64.infinity() } else { sensor.noise(@control) }
}

fn Response.time_to_rest(self) -> F64 { @input.map(it => it.rest - it.onset) else 0.0 }

// It's timed by `other` if its own control shows no input.
fn Response.motion(self, hold: Hold, other: Input) -> Motion {
  onset = (@input else other).onset
  Motion(@curve, onset + hold.from, onset + hold.to, @rounding)
}

fn Response.whole_motion(self) -> Motion {
  Motion(@curve, @curve.first()?.time else 0.0, F64.infinity(), @rounding)
}

// `center` is the level that it swings about, if it does.
fn Response.settled(self, center: F64?) -> F64 { center else signal.closing_level(@curve) else 0.0 }

fn Response.travel(self) -> F64 { signal.reach(@curve, @trim) }

fn Response.shape(self, center: F64?) -> Shape {
  if (@settled(center) - @trim).abs() >= max(@travel() / 4.0, 2.0 * @blur) { :step } else { :pulse }
}

// There's no shape unless both controls move, and at least one response plainly does.
fn Response.dynamics(self, shape: Shape?, swinging: Swinging) -> Dynamics {
  if shape is some(known) and @lag() is some(lag) {
    Dynamics {
      lag,
      overshoot: @overshoot(known, swinging.center),
      oscillation: swinging.oscillation,
    }
  } else {
    Dynamics { lag: none, overshoot: none, oscillation: swinging.oscillation }
  }
}

fn Response.lag(self) -> Estimate? {
  (input, onset) = (try @input, try onsets.find(@curve, @trim, @rounding))
  Estimate { value: onset.time - input.onset, doubt: onset.doubt.hypot(input.onset_doubt) }
}

// For a step, it's how far the response passes its new level, as a share of the step. For a pulse,
// it's the furthest swing to one side as a share of the furthest to the other.
fn Response.overshoot(self, shape: Shape, center: F64?) -> Estimate? {
  settled = @settled(center)
  var above = 0.0, below = 0.0
  for reading in @curve {
    (above, below) = (max(above, reading.value - settled), max(below, settled - reading.value))
  }

  (past, distance) = match shape {
    :step => (if settled > @trim { above } else { below }, (settled - @trim).abs())
    :pulse => (min(above, below), max(above, below))
  }

  // A response that was meant to step, and hardly did, has no step to take a share of.
  if distance <= max(above, below) / 100.0 { return none }

  // The level that it settles at is rounded too, and an error there changes both the swing and what
  // that's a share of.
  share = past / distance
  error = max((@blur + @rounding) * max(1.0, share), @creep(center) * (1.0 + share))
  Estimate { value: 100.0 * share, doubt: 100.0 * error / distance }
}

// If it's still moving at the end, its closing level is only known to within a row's worth of that.
fn Response.creep(self, center: F64?) -> F64 {
  last = signal.changes(@curve.last_items(2)).first() else return 0.0
  if center is none { last.abs() + @rounding } else { 0.0 }
}

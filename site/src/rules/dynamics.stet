// Measures how a channel answers the control. Each recording is measured against its own control
// input and its own trim, so a late recorder or a different start doesn't change the figures.
import ./signal { Input, Point }
import ./swings

// `decay` is the size of each swing as a share of the one before, and is over 1 if they grow.
pub data Oscillation { period: F64, decay: F64, turns: List<Point> }

const pi = 3.141592653589793

pub fn Oscillation.damping_ratio(self) -> F64 {
  decrement = -@decay.ln()
  decrement / decrement.hypot(pi)
}

// It's none if the swings don't fade.
pub fn Oscillation.time_to_half(self) -> F64? {
  if @decay < 1.0 { @period / 2.0 * (0.5).ln() / @decay.ln() } else { none }
}

// The level that the swings are about.
fn Oscillation.center(self) -> F64 {
  (@turns[0].value * @decay + @turns[1].value) / (1.0 + @decay)
}

// A figure is none where there's no such thing to measure. The overshoot is in percent.
pub data Dynamics { lag: F64?, overshoot: F64?, oscillation: Oscillation? }

pub data Curves { control: List<Point>, response: List<Point> }

// Whether a response settles at a new level, or comes back to its trim.
type Shape = step | pulse

// The two are measured together, so that what counts as a swing or as a step is the same for both.
pub fn measure(flight: Curves, simulator: Curves) -> (Dynamics, Dynamics) {
  ripple = max(smallest_swing(flight.response), smallest_swing(simulator.response))
  (flown, simulated) = (Response(flight, ripple), Response(simulator, ripple))
  (flown.dynamics(flown.shape()), simulated.dynamics(flown.shape()))
}

fn smallest_swing(curve: [Point]) -> F64 {
  travel = signal.reach(curve, signal.opening_level(curve) else 0.0)
  max(7.0 * signal.noise(curve), travel / 50.0)
}

type Response {
  curve: List<Point>,
  input: Input?,
  trim: F64,
  settled: F64,
  oscillation: Oscillation?,
}

fn Response.new(curves: Curves, ripple: F64) -> Response {
  (curve, input) = (curves.response, signal.input(curves.control))
  before = curve.filter(point => input is some(moved) and point.time < moved.onset)
  free = curve.filter(point => input is none or input is some(moved) and point.time >= moved.rest)
  oscillation = find_oscillation(free, ripple)
  trim = signal.level(before) else signal.opening_level(curve) else 0.0
  settled = oscillation?.center() else signal.closing_level(curve) else 0.0
  Response { curve, input, trim, settled, oscillation }
}

fn Response.shape(self) -> Shape {
  if (@settled - @trim).abs() >= signal.reach(@curve, @trim) / 4.0 { :step } else { :pulse }
}

fn Response.dynamics(self, shape: Shape) -> Dynamics {
  lag = @lag()
  overshoot = if lag is none { none } else { @overshoot(shape) }
  Dynamics { lag, overshoot, oscillation: @oscillation }
}

fn Response.lag(self) -> F64? { (try signal.onset(@curve, @trim)) - (try @input).onset }

// For a step, it's how far the response passes its new level, as a share of the step. For a pulse,
// it's the furthest swing to one side as a share of the furthest to the other.
fn Response.overshoot(self, shape: Shape) -> F64? {
  var above = 0.0, below = 0.0
  for point in @curve {
    (above, below) = (max(above, point.value - @settled), max(below, @settled - point.value))
  }

  (past, distance) = match shape {
    :step => (if @settled > @trim { above } else { below }, (@settled - @trim).abs())
    :pulse => (min(above, below), max(above, below))
  }

  // A response that was meant to step, and hardly did, has no step to take a share of.
  if distance > max(above, below) / 100.0 { 100.0 * past / distance } else { none }
}

// Noise makes every peak look taller, which would understate the damping. So the turns are found
// once to learn the period, and again on a curve that's smoothed over a tenth of it.
fn find_oscillation(curve: [Point], ripple: F64) -> Oscillation? {
  rough = try oscillation_of(curve, ripple)
  oscillation_of(signal.smoothed(curve, rough.period / 20.0), ripple * 0.8) else rough
}

// It takes three turns, which make two swings, to tell a period and a decay.
fn oscillation_of(curve: [Point], ripple: F64) -> Oscillation? {
  turns = swings.turns_of(curve, ripple)
  if turns.size < 3 { return none }
  sizes = List.filled_by(turns.size - 1, i => (turns[i + 1].value - turns[i].value).abs())
  last = sizes.size - 1

  // A peak is flat, so its time is vague. The middle of a swing is steep, and is timed instead.
  first_middle = try middle_of_swing(curve, turns[0], turns[1])
  last_middle = try middle_of_swing(curve, turns[last], turns[last + 1])
  Oscillation {
    period: 2.0 * (last_middle - first_middle) / F64(last),
    decay: sizes[1..].sum() / sizes[..last].sum(),
    turns,
  }
}

fn middle_of_swing(curve: [Point], from: Point, to: Point) -> F64? {
  rest = curve[curve.partition_point(point => point.time < from.time)..]
  signal.time_to_leave(rest, from.value, (to.value - from.value).abs() / 2.0)
}

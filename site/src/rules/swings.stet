// Finds the swings that follow the control's input, and leaves out those that are too faint to use.
import ./both { Both }
import ./drift
import ./onsets
import ./sensor
import ./signal { Reading }

// A swing is too faint unless it's over this many times the blur that's left after smoothing, and
// over this share of the response's travel.
const least_blurs = 2.0
const least_share = 0.01

// Before smoothing, the largest swing has to be over this many times the noise.
const least_noises = 7.0

// Each reading is smoothed with those that are within one part in this many of a swing's time.
const smoothing_parts = 5.0

// A swing is late if it takes over this many times as long as the one before.
const most_slowing = 2.0

// One recording swings alone if it does so by this many times the limit, and the other follows it
// by less than this share.
const plain_limits = 1.5
const least_following = 1.0 / 3.0

// A response while the control is held still, which it is from time 0. Its noise, its rounding and
// its travel are those of the whole response.
pub type Motion { curve: List<Reading>, noise: F64, rounding: F64 = 0.0, travel: F64 }

pub fn Motion.new(response: [Reading], from: F64, to: F64, rounding: F64) -> Motion {
  Motion {
    curve: response
      .filter(it => from <= it.time <= to)
      .map(it => Reading { ..it, time: it.time - from }),
    noise: sensor.noise(response),
    rounding,
    travel: signal.reach(response, onsets.opening_level(response) else 0.0),
  }
}

// The turns are on the curve, which is smoothed. Noise may have changed a swing by up to `blur`,
// which is half of the least that a swing has to be.
pub data Swings { curve: List<Reading>, blur: F64, turns: List<Reading> = [] }

// The size of the swing from each turn to the next.
pub fn sizes(turns: [Reading]) -> List<F64> {
  List.filled_by(max(0, turns.size - 1), i => (turns[i + 1].value - turns[i].value).abs())
}

const neither: Both<Swings?> = Both { flight: none, simulator: none }

// Whatever is found has at least two swings, which it takes to tell a period and a decay. One has
// them without the other only if the difference is plain, since a swing that's near the limit could
// be just over it in one recording and just under it in the other.
pub fn find(flight: Motion, simulator: Motion) -> Both<Swings?> {
  radius = (swing_time(flight, simulator) else return neither) / smoothing_parts
  var flown = flight.smoothed(radius), simulated = simulator.smoothed(radius)
  limit = max(
    least_blurs * max(flown.blur, simulated.blur),
    least_share * max(flight.travel, simulator.travel),
  )
  flown.turns = turns_of(flown.curve, limit)
  simulated.turns = turns_of(simulated.curve, limit)
  if swings_alone(flown, simulated, limit) { return Both { ..neither, flight: flown } }
  if swings_alone(simulated, flown, limit) { return Both { ..neither, simulator: simulated } }
  shared = min(flown.turns.size, simulated.turns.size)
  if shared < 3 { return neither }

  // A last swing or two may count in only one of them by chance, which would skew a drifting curve.
  if max(flown.turns.size, simulated.turns.size) <= shared + 2 {
    flown.turns.truncate(shared)
    simulated.turns.truncate(shared)
  }

  Both { flight: flown, simulator: simulated }
}

// The same once each recording's drift is taken out, given what `find` found with it left in. It
// takes the swings to fit the drift, and the drift to place the swings, so each is done in turn.
pub fn find_without_drift(
  flight: Motion,
  simulator: Motion,
  as_recorded: Both<Swings?>,
) -> Both<Swings?> {
  var search = first_search(flight, simulator, as_recorded)
  for _ in 0..drift_fits {
    if search.count() == 0 { break }
    search = Search(flight, simulator, search.fitted_rates(flight, simulator))
  }

  // Swings that only one has must stand out from all of its travel, or any wander in a long climb
  // would count against the model.
  if search.count() != 1 { return search.found }
  find(
    Motion { ..flight.without_drift(search.rates.flight), travel: flight.travel },
    Motion { ..simulator.without_drift(search.rates.simulator), travel: simulator.travel },
  )
}

// The first fit goes by swings that the drift had moved, and the second puts that right.
const drift_fits = 2

// The swings that are found with these rates of drift taken out.
data Search { rates: Both<F64>, found: Both<Swings?> }

fn Search.new(flight: Motion, simulator: Motion, rates: Both<F64>) -> Search {
  Search {
    rates,
    found: find(flight.without_drift(rates.flight), simulator.without_drift(rates.simulator)),
  }
}

// How many of the two recordings have swings.
fn Search.count(self) -> Int {
  Int(@found.flight is not none) + Int(@found.simulator is not none)
}

// A drift that's steeper than the swings leaves no turn to start from, until its trend is taken
// out.
fn first_search(flight: Motion, simulator: Motion, as_recorded: Both<Swings?>) -> Search {
  plain = Search { rates: Both { flight: 0.0, simulator: 0.0 }, found: as_recorded }
  if plain.count() == 2 { return plain }
  trends = Both { flight: drift.trend(flight.curve), simulator: drift.trend(simulator.curve) }
  leveled = Search(flight, simulator, trends)
  if leveled.count() > plain.count() { leveled } else { plain }
}

// A recording keeps its rate if it has no swings to fit one to.
fn Search.fitted_rates(self, flight: Motion, simulator: Motion) -> Both<F64> {
  Both {
    flight: flight.drift_under(@found.flight) else @rates.flight,
    simulator: simulator.drift_under(@found.simulator) else @rates.simulator,
  }
}

fn Motion.drift_under(self, found: Swings?) -> F64? {
  drift.under_swings(@curve, (try found).turns)
}

fn Motion.without_drift(self, rate: F64) -> Motion {
  curve = drift.taken_out(@curve, rate)
  start = curve.first()?.value else 0.0

  // A swing has to be a share of the travel, so a long drift would make every swing too faint. The
  // drift is only known during the hold, so whatever the response travels beyond that stays in.
  beyond_hold = max(0.0, @travel - signal.reach(@curve, start))
  Motion {
    curve,
    noise: @noise,
    rounding: max(@rounding, sensor.possible_rounding_despite_drift(@curve)),
    travel: min(@travel, signal.reach(curve, start) + beyond_hold),
  }
}

// Roughly how long a swing takes. It's the quicker of the two, so that neither is smoothed away,
// unless that one only just stands out from its noise.
fn swing_time(flight: Motion, simulator: Motion) -> F64? {
  for margin in [2.0, 1.0] {
    times = [flight.swing_time(margin), simulator.swing_time(margin)].filter_map(it => it)
    if times.min_by(time => time.ordered_bits()) is some(quickest) { return quickest }
  }

  none
}

// How long the largest swing takes, if it's over `margin` times what noise alone could make.
fn Motion.swing_time(self, margin: F64) -> F64? {
  ripple = max(least_noises * @noise, least_share * @travel)
  turns = signal.turning_points(@curve, ripple)
  found = sizes(turns)
  largest = try found.max_by(size => size.ordered_bits())
  if largest <= margin * ripple { return none }
  i = try found.find(largest)
  turns[i + 1].time - turns[i].time
}

// Noise makes every peak look taller, which would understate the damping. Smoothing shrinks all the
// swings alike, except near the ends of the curve, so those are left off.
fn Motion.smoothed(self, radius: F64) -> Swings {
  end = @curve.last()?.time else 0.0
  rows = max(1, 2 * @curve.count(it => it.time <= radius) - 1)
  slow = sensor.slow_noise(@curve, radius)

  // Where rows are too far apart to smooth, the swings themselves would pass for noise.
  noise = if rows == 1 { slow } else { max(@noise / F64(rows).sqrt(), slow / (2.0).sqrt()) }
  Swings {
    curve: signal.smoothed(@curve, radius).filter(it => radius <= it.time <= end - radius),
    blur: sensor.blur(noise, max(sensor.possible_rounding(@curve), @rounding)),
  }
}

// The swings end at the first that's no larger than `limit`, or is late. Whatever comes after that
// is something else, such as the noise in a long, quiet recording.
fn turns_of(curve: [Reading], limit: F64) -> List<Reading> {
  var turns = signal.turning_points(curve, limit)
  turns.truncate(2)
  if turns[..] is [first, second] and not is_one_swing(curve, first, second) { return [] }
  while turns.size >= 2 {
    (before, last) = (turns[turns.size - 2], turns[turns.size - 1])
    turns.push(next_turn(curve, before, last, limit) else break)
  }

  turns
}

// It's several if the curve turns back by half as much on the way, though that's too faint to
// count.
fn is_one_swing(curve: [Reading], from: Reading, to: Reading) -> Bool {
  way = curve.filter(it => from.time <= it.time <= to.time)
  signal.turning_points(way, (to.value - from.value).abs() / 2.0).is_empty()
}

// The furthest that the curve swings back before it's late. The swing after it may be far too faint
// to count, but the curve does have to turn, and not just level off.
fn next_turn(curve: [Reading], before: Reading, last: Reading, limit: F64) -> Reading? {
  deadline = last.time + most_slowing * (last.time - before.time)
  from = curve.partition_point(it => it.time < last.time)
  stretch = curve[from..curve.partition_point(it => it.time <= deadline)]
  direction = (before.value - last.value).sign()
  var furthest = last
  for reading in stretch {
    if (reading.value - furthest.value) * direction >= 0.0 { furthest = reading }
  }

  has_turned = stretch.any(
    it => it.time > furthest.time and (furthest.value - it.value) * direction > limit / 10.0
  )
  if has_turned and (furthest.value - last.value).abs() > limit { furthest } else { none }
}

// Whether `one` plainly oscillates and `other` plainly doesn't. A recording can also lack swings by
// ending too soon, but then it follows the other's as far as it goes.
fn swings_alone(one: Swings, other: Swings, limit: F64) -> Bool {
  turns = one.plain_turns(limit) else return false
  beside = turns.filter_map(turn => signal.reading_from(other.curve, turn.time))
  other.plain_turns(limit) is none
    and beside.size == 3
    and dip(beside) / dip(turns) < least_following
}

// The first three turns in a row whose swings are well over the limit.
fn Swings.plain_turns(self, limit: F64) -> List<Reading>? {
  for i in 3..=@turns.size {
    if dip(@turns[i - 3..i]).abs() >= plain_limits * limit { return @turns[i - 3..i] }
  }

  none
}

// How far the middle of three readings is below both of the others. It's negative if it's above
// both.
fn dip(readings: [Reading]) -> F64 {
  (first, middle, last) = (readings[0].value, readings[1].value, readings[2].value)
  middle.clamp(min(first, last), max(first, last)) - middle
}

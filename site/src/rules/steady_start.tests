// Lag and a starting condition both go by the steady flight before the maneuver, however little of
// it there is.
import random
import ../examples/cases { case_from }
import ../examples/ramps { csv_from, ramp, slow_pull_csv, step_headings }
import ./dynamics
import ./judged_time { JudgedTime }
import ./number { Number }
import ./recording
import ./signal

test "a slow model departs in a slow pull" {
  from = each(0, -15)
  case = case_from(slow_pull_csv(from, 50), slow_pull_csv(from - 1, 51, late_by: 0.5))
  expect case.figures(:lag) == (0, 0.5)
  expect case.assess().verdict == :departs and case.causes_and_offsets() == [(:model, none)]
}

test "an exact model agrees with a slow pull of one row a second" {
  case = case_from(slow_pull_csv(0, 50, rows_a_second: 1), slow_pull_csv(-1, 51))
  expect case.figures(:lag) == (0, 0) and case.assess().verdict == :agrees
}

fn two_moves_csv(from: Int, to: Int, late_by: F64) -> Text {
  csv_from(step_headings, from, to, 20, time => {
    since = time - late_by
    [
      ramp(time, 2.0, 2.2) + 4.0 * ramp(time, 12.0, 12.2) - 1.0,
      150.0 - 6.0 * ramp(since, 2.0, 4.0) - 20.0 * ramp(since, 12.0, 16.0),
    ]
  })
}

test "a small move before a large one doesn't hide a slow model" {
  case = case_from(two_moves_csv(0, 20, 0.0), two_moves_csv(-1, 21, 0.5))
  expect case.figures(:lag) == (0.09, 0.59) and case.assess().verdict == :departs
}

test "a wrong model isn't a starting condition in a slow pull" {
  case = case_from(slow_pull_csv(0, 50), slow_pull_csv(-1, 51, last: 106.8))
  expect case.assess().verdict == :departs and case.causes_and_offsets() == [(:model, none)]
}

test "a run that's high throughout a slow pull is a starting condition" {
  case = case_from(slow_pull_csv(0, 50), slow_pull_csv(-1, 51, first: 154.0, last: 114.0))
  expect case.causes_and_offsets() == [(:start, -4)]
}

type Amount = Int where -40 <= it <= 40
type Tenths = Int where 2 <= it <= 400  // Of a second.
type Seconds = Int where 1 <= it <= 40
type Noise = Int where 1 <= it <= 30  // In hundredths of a knot, or five-hundredths of a degree.

table Rate | rows_a_second: Int {
  slow     | 1
  medium   | 5
  usual    | 20
}

// The Elevator moves by a fifth of `pull`, and the Speed by `gain`, in the same time.
data Move { pull: Amount, gain: Amount, lasts: Tenths }

// It's steady until 2 s, and the second move begins `pause` after the first has ended.
data Pull { first: Move, pause: Seconds, second: Move, rate: Rate, runs_on: Bool }

fn Pull.readings(self, time: F64) -> (F64, F64) {
  end = 2.0 + F64(@first.lasts) / 10.0
  restart = end + F64(@pause)
  (early, late) = (ramp(time, 2.0, end), ramp(time, restart, restart + F64(@second.lasts) / 10.0))
  (
    (F64(@first.pull) * early + F64(@second.pull) * late) / 5.0 - 1.0,
    150.0 + F64(@first.gain) * early + F64(@second.gain) * late,
  )
}

fn Pull.end(self) -> Int {
  (@first.lasts + @second.lasts) / 10 + @pause + if @runs_on { 300 } else { 20 }
}

// The noise is the same in each row from 0 s on, wherever the file starts.
fn Pull.csv(self, from: Int, noise: F64 = 0.0, trim: F64 = 0.0) -> Text {
  var lead_in = random.new(1), dice = random.new(2)
  csv_from(step_headings, from, @end(), @rate.rows_a_second, time => {
    edit source = if time < 0.0 { lead_in } else { dice }
    (elevator, speed) = @readings(time)
    [elevator + noise / 5.0 * source.normal(), speed + trim + noise * source.normal()]
  })
}

fn Pull.lag(self, from: Int, noise: F64) -> dynamics.Estimate? {
  flight = recording.read(@csv(from, noise: noise))
  whole = JudgedTime(flight.trace("Speed"))
  curves = dynamics.Curves {
    control: signal.curve_in(flight.trace("Elevator"), whole),
    response: signal.curve_in(flight.trace("Speed"), whole),
  }

  dynamics.measure(curves, curves, 0.0).flight.lag
}

test "more steady flight at the start changes no lag beyond its noise" (
  pull: Pull,
  more: Seconds,
  noise: Noise,
) {
  set_time_limit(120s)
  for added in [0.0, F64(noise) / 100.0] {
    if (pull.lag(0, added), pull.lag(-more, added)) is (some(short), some(long)) {
      expect (short.value - long.value).abs() <= max(short.doubt, long.doubt) + 0.000001
    } else {
      expect added > 0.0 or pull.lag(0, added) == pull.lag(-more, added)
    }
  }
}

test "an offset that's suggested is the difference before the control moves, whatever follows" (
  flown: Pull,
  gains: (Amount, Amount),
  trim: Amount,
) {
  set_time_limit(120s)
  if flown.first.pull == 0 { return }

  // The second model is out by just more than the tolerance, which a small offset would hide.
  nearly = (flown.first.gain + if flown.first.gain > 0 { -4 } else { 4 }, flown.second.gain)
  for (first, second) in [gains, nearly] {
    var simulated = copy flown
    (simulated.first.gain, simulated.second.gain) = (first, second)
    for difference in [0, trim] {
      found = case_from(flown.csv(0), simulated.csv(-1, trim: F64(difference))).causes_and_offsets()
      expect found.all(it => it.1 is none or it.1 == Number(-difference))
    }
  }
}

test "a suggested offset isn't what a slower control has done before the leading one moves" {
  headings = "Elevator (deg),Speed (kt),Throttle (%)"
  [flight, run] = [40.0, 43.2].map(gain => csv_from(headings, 0, 50, 20, time => {
    opening = ramp(time, 2.0, 42.0)
    [3.0 * ramp(time, 11.0, 11.2), 150.0 + gain * opening, 60.0 + 20.0 * opening]
  }))[..] else panic("there are two")

  expect case_from(flight, run).causes_and_offsets() == [(:model, none)]
}

test "a suggested offset isn't the noise in a few readings" (seed: u8) {
  set_time_limit(120s)
  var dice = random.new(seed)

  // The noise stops short of the end, where the model is out by just more than the tolerance.
  flight = csv_from(step_headings, 0, 50, 20, time => {
    noise = if time < 35.0 { 0.15 * dice.normal() } else { 0.0 }
    [8.0 * ramp(time, 2.0, 42.0) - 1.0, 150.0 - 40.0 * ramp(time, 2.0, 42.0) + noise]
  })

  expect case_from(flight, slow_pull_csv(-1, 51, last: 106.95)).causes_and_offsets()
    == [(:model, none)]
}

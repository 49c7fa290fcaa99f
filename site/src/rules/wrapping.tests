// Angles that wrap, as a heading does at north.
import ../examples/cases { Case, case_from }
import ../examples/ramps { csv_from, ramp, step_control, through_north, wrapped }
import ../wording

test "a heading that's a little ahead agrees through north" {
  assessed = case_from(through_north(0, 10, 0.0), through_north(-1, 11, 0.3)).assess()
  heading = assessed.outcomes[1]
  expect assessed.verdict == :agrees and heading.comparison.worst_error() == 0.3
  expect (heading.measurements[0].flight, heading.measurements[0].simulator) == (0.95, 0.95)
}

test "a heading that's 2 deg ahead through north is a starting condition" {
  var case = case_from(through_north(0, 10, 0.0), through_north(-1, 11, 2.0))
  expect case.causes_and_offsets() == [(:start, -2)]
  case.review.channels[1].offset.accept(-2, "Lined up wrong")
  expect case.assess().verdict == :allowed
}

test "a wrap is timed on the flight's clock, with the zero and the shift" {
  var case = case_from(
    through_north(100, 110, 0.0, late_by: 100.0),
    through_north(-1, 11, 0.3, late_by: 0.2),
  )
  case.review.set_zero(100, "Event marker")
  case.review.shift.accept(-0.2, "Late")
  assessed = case.assess()
  expect assessed.verdict == :allowed and assessed.outcomes[1].comparison.worst_error() == 0.3
  expect wording.wraps(assessed.outcomes).ends_with("That was done in Heading from 103.95 s.")
}

fn turn_headed(heading: Str) -> Case {
  case_from(
    through_north(0, 10, 0.0).replace("Heading (deg)", heading),
    through_north(-1, 11, 0.3).replace("Heading (deg)", heading),
  )
}

test "a heading in “degrees” wraps, and its first tolerance is a tenth of its travel" {
  case = turn_headed("Heading (degrees)")
  expect case.review.channels[1].tolerance == 2 and case.assess().verdict == :agrees
  expect case.assess().outcomes[1].wraps_from == 3.95
}

test "a heading with no unit doesn't wrap, and departs where it jumps" {
  case = turn_headed("Heading")
  heading = case.assess().outcomes[1]
  expect case.review.channels[1].tolerance == 36 and case.assess().verdict == :departs
  expect heading.wraps_from is none
  expect heading.comparison.stretches().map(it => (it.from, it.to)) == [(3.9, 4)]
}

test "an altitude that jumps by 360 still departs" {
  headings = "Aileron (deg),Altitude (ft)"
  flight = csv_from(headings, 0, 10, 20, time => [step_control(time), 5000.0])
  run = csv_from(headings, -1, 11, 20, time => [
    step_control(time),
    5000.0 + 360.0 * ramp(time, 4.0, 4.05),
  ])
  assessed = case_from(flight, run).assess()
  expect assessed.verdict == :departs and assessed.outcomes[1].comparison.worst_error() == 360
}

type Bearing = Int where 0 <= it < 360
type Degrees = Int where -700 <= it <= 700
type Tenths = Int where -30 <= it <= 30
type Second = Int where 1 <= it <= 17

table Compass | lowest: F64 {
  from_north  | 0.0
  signed      | -180.0
}

// The Heading turns by `by` in 10 s. It's lost from one time to another.
data Turn {
  by: Degrees,
  ahead_by: Tenths,
  late_by: Tenths,
  lost: (Second, Second)?,
  compass: Compass,
}

// The bearing is added to both channels, so that a control wraps too. With none, they're in a unit
// that doesn't wrap.
fn Turn.csv(self, extra_seconds: Int, rows_a_second: Int, bearing: Bearing?) -> Text {
  unit = if bearing is none { "units" } else { "deg" }
  csv_from(
    "Aileron ({unit}),Heading ({unit})",
    -extra_seconds,
    18 + extra_seconds,
    rows_a_second,
    time => {
      since = time - F64(@late_by) / 50.0
      heading = F64(@ahead_by) / 10.0 + F64(@by) * ramp(since, 2.0, 12.0)
      is_lost = @lost is some((from, to)) and F64(from) < time < F64(to)
      [control, shown] = [step_control(since), heading].map(angle => {
        bearing.map(it => wrapped(angle + F64(it), lowest: @compass.lowest)) else angle
      })[..] else panic("there are two")

      [control, if is_lost { none } else { some(shown) }]
    },
  )
}

fn case_on(bearing: Bearing?, flown: Turn, simulated: Turn) -> Case {
  var case = case_from(flown.csv(0, 20, bearing), simulated.csv(1, 25, bearing))
  case.review.channels[1].tolerance = 1.5
  case
}

test "a turn is judged the same on any bearing, and as it would be if it didn't wrap" (
  bearing: Bearing,
  flown: Turn,
  simulated: Turn,
  error: Tenths,
) {
  set_time_limit(120s)
  run = Turn { ..simulated, by: (flown.by + error).clamp(-700, 700) }
  (plain, wrapping) = (case_on(none, flown, run), case_on(bearing, flown, run))
  (right, found) = (plain.assess(), wrapping.assess())
  expect wrapping.review.channels[0].tolerance == plain.review.channels[0].tolerance
  expect found.verdict == right.verdict
    and wrapping.causes_and_offsets() == plain.causes_and_offsets()
  for i, outcome in found.outcomes {
    expect outcome.comparison.stretches() == right.outcomes[i].comparison.stretches()
    expect outcome.measurements == right.outcomes[i].measurements
  }
}

test "a run that doesn't turn at all is out by the whole of the flight's turn" (bearing: Bearing) {
  flown = Turn { by: 360, ahead_by: 0, late_by: 0, lost: none, compass: :from_north }
  heading = case_on(bearing, flown, Turn { ..flown, by: 0 }).assess().outcomes[1]
  expect heading.comparison.worst_error() == -360
}

test "a turn before the window counts for nothing in it" (bearing: Bearing, by: Degrees) {
  flown = Turn { by, ahead_by: 0, late_by: 0, lost: none, compass: :from_north }
  last = Bearing.of((bearing + by).floor_mod(360))
  var case = case_from(flown.csv(0, 20, bearing), Turn { ..flown, by: 0 }.csv(1, 25, last))
  case.set_window(13, 18)
  expect case.assess().outcomes[1].comparison.worst_error() == 0
}

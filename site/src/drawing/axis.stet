// A range of times or readings, and where each of them falls along one side of a chart.
import ../rules/number

pub data Axis { low: F64, high: F64 }

// `percent` is measured from the low end.
pub data Tick { key label: Text, percent: F64 }

pub fn Axis.size(self) -> F64 { @high - @low }

// This is 0 at the low end and 1 at the high end.
pub fn Axis.share(self, value: F64) -> F64 { (value - @low) / @size() }
pub fn Axis.value_at(self, share: F64) -> F64 { @low + share * @size() }

// The least range that holds these values with a little room round them.
pub fn around(values: [F64]) -> Axis {
  var low = (values.first() else 0.0), high = low
  for value in values { (low, high) = (min(low, value), max(high, value)) }
  room = if high > low { (high - low) * 0.08 } else { 1.0 }
  Axis { low: low - room, high: high + room }
}

// Round values, at most `most` steps of 1, 2 or 5 times a power of ten.
pub fn Axis.ticks(self, most: Int) -> List<Tick> {
  least_step = max(@size() / F64(most), 0.000001)
  power = (10.0).pow(least_step.log10().floor())
  step = power * ([1.0, 2.0, 5.0].first_where(it => it * power >= least_step) else 10.0)
  first = (@low / step).ceil()
  count = ((@high / step).floor() - first + 1.0).to_int_clamped(0, most + 1)
  List.filled_by(count, i => {
    value = (first + F64(i)) * step
    Tick { label: number.fixed(value, number.places_for(step, 1)), percent: 100.0 * @share(value) }
  })
}

// A time's label is its figure and " s". Its width, like the `room` that the whole axis has, is
// counted in digits.
fn Tick.label_width(self) -> F64 { F64(@label.char_count()) + 1.5 }

// The middle of a time's label is at its tick, unless the label would then stick out past an end.
pub fn Tick.label_middle(self, room: F64) -> F64 {
  half = @label_width() / 2.0
  max(half, min(room * @percent / 100.0, room - half))
}

// The times that get a label. They're evenly spaced, and as many as can be a digit apart.
pub fn labeled(times: [Tick], room: F64) -> List<Tick> {
  for stride in 1..times.size {
    chosen = times.chunks(stride).map(chunk => chunk[0])
    if are_apart(chosen, room) { return chosen }
  }

  times.first_items(1)
}

fn are_apart(times: [Tick], room: F64) -> Bool {
  for i in 1..times.size {
    (left, right) = (times[i - 1], times[i])
    needed = (left.label_width() + right.label_width()) / 2.0 + 1.0
    if right.label_middle(room) - left.label_middle(room) < needed { return false }
  }

  true
}

// A range of this size about a middle, slid or shrunk to lie within this one.
pub fn Axis.part(self, middle: F64, size: F64) -> Axis {
  if size >= @size() { return self }
  low = max(@low, min(middle - size / 2.0, @high - size))
  Axis { low, high: low + size }
}

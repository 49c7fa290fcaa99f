// A range of times or readings, and where each of them falls along one side of a chart.
import ../rules/number

pub data Axis { low: F64, high: F64 }

// `percent` is measured from the low end.
pub data Tick { key label: Text, percent: F64 }

pub fn Axis.size(self) -> F64 { @high - @low }

// This is 0 at the low end and 1 at the high end.
pub fn Axis.share(self, value: F64) -> F64 { (value - @low) / @size() }
pub fn Axis.value_at(self, share: F64) -> F64 { @low + share * @size() }

// The least range that holds these values with a little room round them.
pub fn around(values: [F64]) -> Axis {
  var low = (values.first() else 0.0), high = low
  for value in values { (low, high) = (min(low, value), max(high, value)) }
  room = if high > low { (high - low) * 0.08 } else { 1.0 }
  Axis { low: low - room, high: high + room }
}

// Round values, at most `most` steps of 1, 2 or 5 times a power of ten.
pub fn Axis.ticks(self, most: Int) -> List<Tick> {
  least_step = max(@size() / F64(most), 0.000001)
  power = (10.0).pow(least_step.log10().floor())
  step = power * ([1.0, 2.0, 5.0].first_where(it => it * power >= least_step) else 10.0)
  first = (@low / step).ceil()
  count = ((@high / step).floor() - first + 1.0).to_int_clamped(0, most + 1)
  List.filled_by(count, i => {
    value = (first + F64(i)) * step
    Tick { label: number.fixed(value, number.places_for(step, 1)), percent: 100.0 * @share(value) }
  })
}

// A range of this size about a middle, slid or shrunk to lie within this one.
pub fn Axis.part(self, middle: F64, size: F64) -> Axis {
  if size >= @size() { return self }
  low = max(@low, min(middle - size / 2.0, @high - size))
  Axis { low, high: low + size }
}

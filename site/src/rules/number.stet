// Times, in seconds, and readings are kept as exact decimals. A reading that's right on its
// tolerance is then inside it, which binary fractions can't promise.
pub type Number = Decimal(6)

// Nothing larger is read, so that sums and differences are far from overflowing. It leaves room for
// a clock that counts seconds since 1970.
const largest = 4_000_000_000.0

// Reads a number from a file or a field, to the nearest millionth.
pub fn read(text: Str) -> Number? {
  float = try text.trim().replace("−", "-").to_float()
  if not (float.abs() <= largest) { return none }
  Number.from_float(float, :half_even)
}

// Whether `digits` is the number to all six places, but for zeros at the end of its fraction.
spec fn spells(digits: [u8], number: Number) -> Bool {
  full = fixed_point_text(number.units, 6)
  digits + ".000000" == full
    or digits.size > full.size - 6
      and digits.is_prefix_of(full)
      and every i in digits.size..full.size { full[i] == '0' }
}

// Whether `text` is the mark, the number's own digits and then its unit, if it has one.
pub spec fn states(text: [u8], mark: [u8], number: Number, unit: [u8]) -> Bool {
  opaque

  ending = if unit.is_empty() { unit } else { " ".bytes + unit }
  mark.size + ending.size <= text.size
    and text == mark + text[mark.size..text.size - ending.size] + ending
    and spells(text[mark.size..text.size - ending.size], number)
}

pub spec fn states_signed(text: [u8], number: Number, unit: [u8]) -> Bool {
  if number < 0 {
    states(text, "−", -number, unit)
  } else {
    states(text, if number == 0 { "" } else { "+" }, number, unit)
  }
}

// Whether `text` gives one time and then another, as in "2 to 4.5 s".
pub spec fn states_span(text: [u8], from: Number, to: Number) -> Bool {
  opaque

  any cut in 0..=text.size {
    spells(text[..cut], from) and states(text[cut..], " to ", to, "s")
  }
}

// Writes a number in full, with no zeros at the end, as in "-1.5".
pub fn plain(number: Number) -> Text {
  claim spells(result, number)

  var text = number.text()
  spec full = fixed_point_text(number.units, 6)
  while text.ends_with("0") {
    invariant text.size >= full.size - 6 and text.bytes.is_prefix_of(full)
    invariant every i in text.size..full.size { full[i] == '0' }

    text.truncate(text.size - 1)
  }

  if text.ends_with(".") { text.truncate(text.size - 1) }
  text
}

// Writes a number in full, with its sign and its unit, as in "+1.5 kt".
pub fn signed(number: Number, unit: Str) -> Text {
  claim states_signed(result, number, unit)

  sign = if number > 0 { "+" } else if number < 0 { "−" } else { "" }
  with_unit("{sign}{plain(number.abs())}", unit)
}

// Writes a time on a recorder's clock in full, as in "52310.25 s".
pub fn clock_time(time: Number) -> Text {
  claim states(result, "", time, "s")

  with_unit(plain(time), "s")
}

pub fn clock_span(from: Number, to: Number) -> Text {
  claim states_span(result, from, to)

  (first, rest) = (plain(from), with_unit(" to {plain(to)}", "s"))
  prove states(rest, " to ", to, "s")
  text = "{first}{rest}"
  prove text.bytes[..first.size] == first.bytes and text.bytes[first.size..] == rest.bytes
  text
}

// Writes a tolerance or a limit, as in "±1.5 kt".
pub fn either_way(number: Number, unit: Str) -> Text {
  claim states(result, "±", number, unit)

  with_unit("±{plain(number)}", unit)
}

pub fn with_unit(figure: Str, unit: Str) -> Text {
  if unit.is_empty() { figure } else { "{figure} {unit}" }
}

// Writes a measured value to so many places, and never as "−0.0".
pub fn fixed(value: F64, places: Int) -> Text {
  digits = value.abs().to_fixed(places)
  if value < 0.0 and digits.to_float() != 0.0 { "−{digits}" } else { digits }
}

// The number of places that shows `size` to so many significant digits.
pub fn places_for(size: F64, digits: Int) -> Int {
  if size == 0.0 { return 0 }
  (digits - 1 - size.abs().log10().floor().to_int_clamped(-20, 20)).clamp(0, 6)
}

pub fn rounded(value: F64, places: Int) -> Number {
  Number.from_float(value.round_to(places), :half_even) else panic("no measurement is this large")
}

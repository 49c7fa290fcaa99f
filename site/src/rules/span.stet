// A part of the flight's clock, with both of its ends.
import ./number { Number }

pub data Span { from: Number, to: Number } where from < to

// It's none if no time passes from one to the other.
pub fn between(from: Number, to: Number) -> Span? {
  if from < to { Span { from, to } } else { none }
}

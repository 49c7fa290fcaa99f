// What the pilot did with a control: when it moved, when it was held, and when it came to rest.
import ./onsets
import ./sensor
import ./signal { Reading }

// When a control begins to move, and when it has come to rest.
pub data Input { onset: F64, onset_doubt: F64 = 0.0, rest: F64 }

pub fn find(control: [Reading]) -> Input? {
  (opening, closing) = (try onsets.opening_level(control), try signal.closing_level(control))
  began = try onsets.find(control, opening, 0.0)
  slack = slack_in(control)
  last_away = control.last_where(it => (it.value - closing).abs() > slack)
  Input {
    onset: began.time,
    onset_doubt: began.doubt,
    rest: max(began.time, last_away?.time else began.time),
  }
}

// How far a control may stray and still count as held.
fn slack_in(control: [Reading]) -> F64 {
  travel = signal.reach(control, onsets.opening_level(control) else 0.0)
  max(travel / 10.0, sensor.blur(sensor.noise(control), 0.0))
}

// A time for which a control is held still, in seconds from its onset.
pub data Hold { from: F64, to: F64 }

pub fn Hold.seconds(self) -> F64 { @to - @from }

// The longest of them between a control's onset and its coming to rest.
pub fn longest_hold(control: [Reading], input: Input) -> Hold {
  slack = slack_in(control)
  during = control.filter(it => input.onset <= it.time <= input.rest)
  var longest = Hold { from: 0.0, to: 0.0 }, start = during.first() else return longest
  for reading in during {
    if (reading.value - start.value).abs() > slack { start = reading }
    hold = Hold { from: start.time - input.onset, to: reading.time - input.onset }
    if hold.seconds() > longest.seconds() { longest = hold }
  }

  longest
}

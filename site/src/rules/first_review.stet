// Makes a first guess at a review, for the engineer to correct.
import ./allowance { Allowance, Margin }
import ./angles
import ./judged_time { JudgedTime }
import ./number { Number }
import ./recording { Column, Recording }
import ./review { Channel, Review, Role }

const usual_shift_limit: Margin = 0.5

const control_words: List<Text> = [
  "aileron", "collective", "column", "control", "cyclic", "elevator", "input", "pedal", "rudder",
  "stick", "throttle", "wheel", "yoke",
]

table usual_tolerance(unit: Str) -> Margin? {
  "kt" or "kts"    => 3
  "deg" or "°"     => 1.5
  "deg/s" or "°/s" => 2
  "ft"             => 20
  "g"              => 0.1
  else             => none
}

pub fn for_recordings(flight: Recording, simulator: Recording) -> Review {
  // No channel of the flight is dropped or left out, and nothing is allowed, unless the engineer
  // says.
  claim result.shift.grant is none and result.faults.is_empty()
  claim result.zero is none and result.window is none
  claim result.channels.size == flight.columns.size and every i, channel in result.channels {
    channel.name == flight.columns[i].name
      and channel.unit == flight.columns[i].unit
      and channel.role != :left_out
      and channel.offset.grant is none
  }

  var channels = flight.columns.map(column => first_channel(column, simulator))
  if edit channels.first_where(it => it.role == :response and it.source is not none)
      is some(first) {
    first.role = :measured
  }

  Review { channels, shift: Allowance(usual_shift_limit) }
}

pub spec fn has_same_setup(review: Review, previous: Review) -> Bool {
  review.shift.limit == previous.shift.limit
    and review.zero == previous.zero
    and review.window == previous.window
    and review.dynamics == previous.dynamics
    and review.channels.size == previous.channels.size
    and every i, before in previous.channels {
      after = review.channels[i]
      after == Channel { ..before, source: after.source, offset: after.offset }
        and after.offset.limit == before.offset.limit
    }
}

// A new simulator run keeps the tolerances, the limits and the settings. The allowances and the
// faults go, since they were judgments about the old run.
pub fn for_new_run(take previous: Review, simulator: Recording) -> Review {
  claim result.shift.grant is none and result.faults.is_empty()
  claim every channel in result.channels { channel.offset.grant is none }
  claim has_same_setup(result, old previous)

  for edit channel in previous.channels {
    channel.offset.withdraw()
    channel.source = namesake(channel.source else channel.name, channel.unit, simulator)
      else namesake(channel.name, channel.unit, simulator)
  }

  previous.shift.withdraw()
  Review { ..previous, faults: [] }
}

// The simulator's columns that could be compared with a channel in this unit. No unit is converted.
pub fn candidates(unit: Str, simulator: Recording) -> List<Text> {
  simulator.columns.filter_map(column => {
    is_unstated = unit.is_empty() or column.unit.is_empty()
    if is_unstated or unit.equals_no_case_ascii(column.unit) { some(column.name) } else { none }
  })
}

fn namesake(name: Str, unit: Str, simulator: Recording) -> Text? {
  candidates(unit, simulator).first_where(other => recording.is_same_name(name, other))
}

fn first_channel(column: Column, simulator: Recording) -> Channel {
  is_control = control_words.any(word => column.name.lower_ascii().contains(word))
  by_unit = if is_control { none } else { usual_tolerance(column.unit.lower_ascii()) }
  tolerance = by_unit else tenth_of_travel(column)
  Channel {
    name: column.name,
    unit: column.unit,
    source: namesake(column.name, column.unit, simulator),
    role: if is_control { Role.control } else { Role.response },
    tolerance,
    offset: Allowance(tolerance * 2),
  }
}

// This is rounded to one digit, so that it looks like the guess that it is.
fn tenth_of_travel(column: Column) -> Margin {
  flown = angles.unwrapped(column.trace, column.unit).trace
  tenth = F64(JudgedTime(flown).travel(flown)) / 10.0
  number.rounded(tenth, number.places_for(tenth, 1))
}

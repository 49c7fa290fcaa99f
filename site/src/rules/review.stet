// All that the engineer decides about one maneuver: its tolerances, its settings, its
// allowances and its faults.
import json { Json }
import ./allowance { Allowance, Margin, Reason }
import ./number { Number }
import ./recording { Recording }
import ./span { Span }

pub table Role | label: Str {
  control      | "Control input"
  response     | "Response"
  measured     | "Response, with dynamics"
  left_out     | "Left out"
}

// A channel of the flight recording. `source` names the simulator's column that it's compared with.
pub data Channel {
  name: Text,
  unit: Text,
  source: Text?,
  role: Role,
  tolerance: Margin,
  offset: Allowance,
}

// How far the simulator's dynamics may be from the airplane's. The lag is in seconds, the overshoot
// in percentage points, and the period in percent of the airplane's.
pub data DynamicTolerances {
  lag: Margin = 0.15,
  overshoot: Margin = 10,
  period: Margin = 10,
  damping: Margin = 0.02,
}

// The times are on the flight's clock.
pub data Fault { channel: Text, from: Number, to: Number, note: Reason } where from < to

// In seconds. Clocks that are closer than this differ by a delay, which takes a time shift.
pub const least_zero: Number = 2

// The flight's time at which the simulator's clock reads 0.
pub data Zero { time: Number, reason: Reason } where time <= -least_zero or least_zero <= time

pub const shortest_window: Number = 2  // In seconds.

// The part of the flight that's judged, on its clock.
pub data TimeWindow { from: Number, to: Number, reason: Reason } where to - from >= shortest_window

// There's one shift for the maneuver, and nowhere to keep one for a channel, or a change of rate.
pub data Review {
  channels: List<Channel>,
  shift: Allowance,
  dynamics: DynamicTolerances = DynamicTolerances {},
  faults: List<Fault> = [],
  zero: Zero? = none,
  window: TimeWindow? = none,
}

pub Review is Json

pub type Refusal = only_a_delay | too_short | beyond_flight | no_reason

// What puts the simulator's times on the flight's clock, before any shift.
pub fn Review.zero_time(self) -> Number {
  claim if @zero is some(zero) { result == zero.time } else { result == 0 }

  @zero?.time else 0
}

// A shift was justified from one zero, so it doesn't carry over to another.
pub fn Review.set_zero(edit self, time: Number, reason: Str) {
  claim succeeds == (not (-2 < time < 2) and not reason.is_blank())
  claim if fails { self == old self }
  claim if succeeds {
    @zero is some(zero) and zero.time == time and zero.reason == reason
  }

  claim self == Review { ..old self, zero: @zero, shift: @shift }
    and @shift.limit == old @shift.limit
  claim @shift.grant == if @zero?.time == old @zero?.time { old @shift.grant } else { none }

  if time.abs() < least_zero { fail Refusal.only_a_delay }
  if reason.is_blank() { fail Refusal.no_reason }
  if @zero?.time != time { @shift.withdraw() }
  @zero = Zero { time, reason }
}

pub fn Review.remove_zero(edit self) {
  claim self == Review { ..old self, zero: none, shift: @shift }
    and @shift.limit == old @shift.limit
  claim @shift.grant == if old @zero is none { old @shift.grant } else { none }

  if @zero is not none { @shift.withdraw() }
  @zero = none
}

// It's none if the whole flight is judged.
pub fn Review.window_span(self) -> Span? {
  claim result?.from == @window?.from and result?.to == @window?.to

  @window.map(it => Span { from: it.from, to: it.to })
}

pub fn Review.set_window(edit self, from: Number, to: Number, reason: Str, flight: Recording) {
  claim succeeds
    == (to - from >= 2 and flight.start <= from and to <= flight.end and not reason.is_blank())
  claim if fails { self == old self }
  claim if succeeds {
    @window is some(window) and window.from == from and window.to == to and window.reason == reason
  }

  claim self == Review { ..old self, window: @window }

  if to - from < shortest_window { fail Refusal.too_short }
  if from < flight.start or to > flight.end { fail Refusal.beyond_flight }
  if reason.is_blank() { fail Refusal.no_reason }
  @window = TimeWindow { from, to, reason }
}

pub fn Review.has_setting(self) -> Bool { @zero is not none or @window is not none }

// What an allowance is for. A channel is known by its place in the review, which never changes.
pub type Subject = shift | offset(channel: Size)

pub fn Review.allowance(self, subject: Subject) -> edit Allowance {
  match subject {
    :shift => @shift
    :offset(channel) => @channels[channel].offset
  }
}

pub fn Review.title(self, subject: Subject) -> Text {
  match subject {
    :shift => "Time shift"
    :offset(channel) => "{@channels[channel].name} offset"
  }
}

pub fn Review.unit(self, subject: Subject) -> Text {
  match subject {
    :shift => "s"
    :offset(channel) => @channels[channel].unit
  }
}

pub fn Review.remove_fault(edit self, fault: Fault) {
  if @faults.find(fault) is some(index) { @faults.remove(index) }
}

// An offset was justified for one column, so it doesn't carry over to another.
pub fn Channel.pair_with(edit self, source: Text?) {
  claim self == Channel { ..old self, source, offset: @offset }
    and @offset.limit == old @offset.limit
  claim @offset.grant == if source == old @source { old @offset.grant } else { none }

  if @source != source { @offset.withdraw() }
  @source = source
}

// An allowance that has been granted, as the page and the report list it.
pub data Entry { subject: Subject, amount: Number, limit: Number, reason: Text }

spec fn Entry.states(self, subject: Subject, allowance: Allowance) -> Bool {
  @subject == subject
    and allowance.grant is some(grant)
    and @amount == grant.amount
    and @reason == grant.reason
    and @limit == allowance.limit
}

spec fn Entry.is_from(self, review: Review) -> Bool {
  match @subject {
    :shift => @states(:shift, review.shift)
    :offset(i) => i < review.channels.size and @states(@subject, review.channels[i].offset)
  }
}

pub spec fn lists(entries: [Entry], subject: Subject, allowance: Allowance) -> Bool {
  allowance.grant is none or any entry in entries { entry.states(subject, allowance) }
}

// Every allowance that has been granted, and nothing else.
pub fn Review.ledger(self) -> List<Entry> {
  claim lists(result, :shift, @shift)
  claim every i, channel in @channels { lists(result, :offset(i), channel.offset) }
  claim result.size
    == @channels.count(it => it.offset.grant is not none)
      + (if @shift.grant is none { 0 } else { 1 })
  claim every entry in result { entry.is_from(self) }
  claim every entry in result { -entry.limit <= entry.amount <= entry.limit }

  var entries = List<Entry>()
  add_entry(edit entries, :shift, @shift)
  for i, channel in @channels { add_entry(edit entries, :offset(i), channel.offset) }
  entries
}

fn add_entry(edit entries: List<Entry>, subject: Subject, allowance: Allowance) {
  grant = allowance.grant else return
  entries.push(Entry {
    subject,
    amount: grant.amount,
    limit: allowance.limit,
    reason: grant.reason,
  })
}

// Figures and findings as the page and the report both put them.
import ./rules/assessment { Outcome }
import ./rules/measurement { WhyNotJudged, Metric }
import ./rules/number { Number }
import ./rules/recording { Recording }

pub fn time(seconds: Number) -> Text { "{number.fixed(F64(seconds), 3)} s" }

// A short time is rounded up, so that nothing is said to last for "0 s".
pub fn duration(seconds: Number) -> Text { "{number.plain(seconds.round(2, :up) else seconds)} s" }

// An error is rounded away from zero, so that one that's out of tolerance never looks within it.
pub fn error(amount: Number, unit: Str) -> Text {
  number.signed(amount.round(number.places_for(F64(amount), 3), :up) else amount, unit)
}

// One channel's result, as in "Outside ±3 kt for 7 s".
pub fn summary(outcome: Outcome) -> Text {
  compared = outcome.comparison
  tolerance = number.either_way(compared.tolerance, outcome.channel.unit)
  var parts = List<Text>()
  if compared.has(:departs) {
    parts.push("Outside {tolerance} for {duration(compared.time_that(:departs))}")
  }

  if compared.has(:gap) {
    parts.push("No data for {duration(compared.time_that(:gap))}")
  }

  if compared.status() == :agrees { parts.push("Within {tolerance}") }
  if outcome.has_measurement_that(:departs) { parts.push("Dynamics differ") }
  if outcome.has_measurement_that(:gap) { parts.push("Dynamics not measured") }
  if outcome.wraps_from is not none { parts.push("Wraps at a full turn") }
  parts.join(" · ")
}

// A measured figure, as in "2.04 s".
pub fn figure(value: Number?, metric: Metric) -> Text {
  number.with_unit(number.fixed(F64(value else return "none"), metric.places), metric.unit)
}

table explanation(metric: Metric, why: WhyNotJudged) -> Str {
  _                  | :still_flight => "The flight's reading never changes, and its sensor may be too coarse to show a motion that's within the tolerance."
  :lag or :overshoot | :too_small    => "They take a control and a response that both move, well clear of their noise."
  :lag or :overshoot | :in_doubt     => "Its readings are too noisy or too coarse to tell whether the simulator is within tolerance."
  _                  | :too_small    => "Its swings are too faint or too few to measure. That takes two in a row, each over 1% of its travel and well clear of the noise."
  _                  | :in_doubt     => "Its swings are too faint, beside the noise, to tell whether the simulator is within tolerance."
}

// Says which of each channel's figures aren't judged, and why.
pub fn why_not_judged(outcomes: [Outcome]) -> List<Text> {
  outcomes.flat_map(outcome => {
    is_still = outcome.measurements.any(it => it.why_not_judged == :still_flight)
    groups: List<List<Metric>> = if is_still {
      [[:lag, :overshoot, :period, :damping]]
    } else {
      [[:lag, :overshoot], [:period, :damping]]
    }

    groups.filter_map(metrics => reason_for(outcome, metrics))
  })
}

fn reason_for(outcome: Outcome, metrics: [Metric]) -> Text? {
  unjudged =
    outcome.measurements.filter(it => it.why_not_judged is not none and metrics.has(it.metric))
  first = try unjudged.first()
  names = listed(unjudged.map(it => it.metric.label.lower_ascii()))
  place = if outcome.comparison.judged.is_window { " in the window" } else { "" }
  "{outcome.channel.name} is not judged on {names}{place}. {explanation(first.metric, try first.why_not_judged)}"
}

// Says where readings had whole turns added, if any did.
pub fn wraps(outcomes: [Outcome]) -> Text {
  places =
    outcomes.filter_map(it => "{it.channel.name} from {number.clock_time(try it.wraps_from)}")
  if places.is_empty() { return "" }
  "An angle that wraps is compared and drawn with whole turns of 360 deg added or taken away. That was done in {listed(places)}."
}

// What a pass has shown the simulator to be within.
pub fn tolerances_met(outcomes: [Outcome]) -> Text {
  spec has_figures = any outcome in outcomes { not outcome.measurements.is_empty() }
  spec are_judged = every outcome in outcomes {
    every it in outcome.measurements { it.metric == :time_to_half or it.status is not none }
  }

  claim (result == "every tolerance") == (has_figures and are_judged)

  if outcomes.all(outcome => outcome.measurements.is_empty()) {
    return "its traces' tolerances, with no dynamics measured"
  }

  is_any_unjudged = outcomes.any(outcome => {
    outcome.measurements.any(it => it.metric != :time_to_half and it.status is none)
  })

  if is_any_unjudged { "every tolerance that could be judged" } else { "every tolerance" }
}

// What a window leaves unjudged, as in "Outside it, and not judged, are 2 departures and 1 gap."
pub fn outside(outcomes: [Outcome]) -> Text {
  found = outcomes.flat_map(outcome => outcome.outside)
  if found.is_empty() { return "No departure or gap is outside it." }
  departures = found.count(it => it.status == :departs).with_noun("departure", "departures")
  gaps = found.count(it => it.status == :gap).with_noun("gap", "gaps")
  "Outside it, and not judged, are {departures} and {gaps}."
}

pub const outside_note = "This goes by the time that both files span, with the zero and the allowances applied. Nothing here stops a pass."

// Joins names as in "Elevator, Pitch and Airspeed".
pub fn listed(names: [Text]) -> Text {
  if names.size < 2 { return names.join("") }
  "{names[..names.size - 1].join(", ")} and {names[names.size - 1]}"
}

// A reading, to as many places as it takes to judge it against its tolerance.
pub fn reading(value: Number?, tolerance: Number) -> Text {
  places = if tolerance == 0 { 6 } else { number.places_for(F64(tolerance), 3) }
  number.fixed(F64(value else return "no data"), places)
}

// What's in a file, as in "4 channels, 176 rows, 0 to 7 s".
pub fn contents(recording: Recording) -> Text {
  channels = recording.columns.size.with_noun("channel", "channels")
  "{channels}, {recording.rows.with_commas()} rows, {number.clock_span(recording.start, recording.end)}"
}

// The rows of the tables that the page and the report both show.
import fields
import ./rules/assessment { Outcome }
import ./rules/comparison { Status }
import ./rules/measurement { Measurement }
import ./rules/number { Number }
import ./wording

pub data DynamicsRow {
  channel: Text,
  measure: Text,
  flight: Text,
  simulator: Text,
  difference: Text,
  tolerance: Text,
  result: Text,
  status: Status?,
}

pub DynamicsRow is fields.Fields

pub fn dynamics(outcomes: [Outcome]) -> List<DynamicsRow> {
  outcomes.flat_map(
    outcome => outcome.measurements.map(it => dynamics_row(outcome.channel.name, it))
  )
}

fn dynamics_row(channel: Str, measured: Measurement) -> DynamicsRow {
  metric = measured.metric
  unit = if metric == :overshoot { "points" } else { metric.unit }
  DynamicsRow {
    channel,
    measure: metric.label,
    flight: figure_cell(measured.flight, measured),
    simulator: figure_cell(measured.simulator, measured),
    difference: measured.difference().map(it => number.signed(it, unit)) else "–",
    tolerance: measured.tolerance.map(it => number.either_way(it, unit)) else "–",
    result: match measured.status {
      some(:agrees) => "Agrees"
      some(:departs) => "Departs"
      some(:gap) => "Not measured"
      none => "Not judged"
    },
    status: measured.status,
  }
}

// "None" would be untrue of a figure that's there, but isn't known.
fn figure_cell(value: Number?, measured: Measurement) -> Text {
  is_unknown = measured.status == :gap or measured.faintness is some(:in_doubt | :still_flight)
  if is_unknown and value is none { "–" } else { wording.figure(value, measured.metric) }
}

pub data StretchRow {
  channel: Text,
  kind: Text,
  from: Number,
  to: Number,
  worst_error: Text,
  status: Status,
}

pub StretchRow is fields.Fields

// Every departure and gap, in order of time.
pub fn stretches(outcomes: [Outcome]) -> List<StretchRow> {
  found = outcomes.flat_map(outcome => outcome.comparison.stretches().map(stretch => StretchRow {
    channel: outcome.channel.name,
    kind: if stretch.status == :gap { "Gap" } else { "Departure" },
    from: stretch.from,
    to: stretch.to,
    worst_error: stretch.worst_error.map(it => wording.error(it, outcome.channel.unit)) else "–",
    status: stretch.status,
  }))

  found.sorted_by(row => row.from)
}

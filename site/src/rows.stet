// The rows of the tables that the page and the report both show.
import fields
import ./rules/assessment { Outcome }
import ./rules/comparison { Status, Stretch }
import ./rules/measurement { Measurement }
import ./rules/number { Number }
import ./rules/review { Channel }
import ./wording

pub data DynamicsRow {
  channel: Text,
  measure: Text,
  flight: Text,
  simulator: Text,
  difference: Text,
  tolerance: Text,
  result: Text,
  status: Status?,
}

pub DynamicsRow is fields.Fields

pub fn dynamics(outcomes: [Outcome]) -> List<DynamicsRow> {
  outcomes.flat_map(
    outcome => outcome.measurements.map(it => dynamics_row(outcome.channel.name, it))
  )
}

fn dynamics_row(channel: Str, measured: Measurement) -> DynamicsRow {
  metric = measured.metric
  unit = if metric == :overshoot { "points" } else { metric.unit }
  DynamicsRow {
    channel,
    measure: metric.label,
    flight: figure_cell(measured.flight, measured),
    simulator: figure_cell(measured.simulator, measured),
    difference: measured.difference().map(it => number.signed(it, unit)) else "–",
    tolerance: measured.tolerance.map(it => number.either_way(it, unit)) else "–",
    result: match measured.status {
      some(:agrees) => "Agrees"
      some(:departs) => "Departs"
      some(:gap) => "Not measured"
      none => "Not judged"
    },
    status: measured.status,
  }
}

// "None" would be untrue of a figure that's there, but isn't known.
fn figure_cell(value: Number?, measured: Measurement) -> Text {
  is_unknown = measured.status == :gap or measured.why_not_judged is some(:in_doubt | :still_flight)
  if is_unknown and value is none { "–" } else { wording.figure(value, measured.metric) }
}

pub data StretchRow {
  channel: Text,
  kind: Text,
  from: Number,
  to: Number,
  worst_error: Text,
  status: Status,
}

pub StretchRow is fields.Fields

// Every departure and gap that's judged, in order of time.
pub fn stretches(outcomes: [Outcome]) -> List<StretchRow> {
  outcomes
    .flat_map(outcome => outcome.comparison.stretches().map(it => stretch_row(outcome.channel, it)))
    .sorted_by(row => row.from)
}

// The same for those that are outside the window.
pub fn outside(outcomes: [Outcome]) -> List<StretchRow> {
  claim result.size == outcomes.sum(outcome => outcome.outside.size)
  claim every outcome in outcomes {
    every stretch in outcome.outside {
      any row in result {
        row.channel == outcome.channel.name
          and row.from == stretch.from
          and row.to == stretch.to
          and row.status == stretch.status
      }
    }
  }

  outcomes
    .flat_map(outcome => outcome.outside.map(it => stretch_row(outcome.channel, it)))
    .sorted_by(row => row.from)
}

fn stretch_row(channel: Channel, stretch: Stretch) -> StretchRow {
  StretchRow {
    channel: channel.name,
    kind: if stretch.status == :gap { "Gap" } else { "Departure" },
    from: stretch.from,
    to: stretch.to,
    worst_error: stretch.worst_error.map(it => wording.error(it, channel.unit)) else "–",
    status: stretch.status,
  }
}

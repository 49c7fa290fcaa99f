// The report as one HTML file, which needs nothing else to be read, filed or sent.
import markup
import ../drawing/axis { Tick }
import ../drawing/plot { Shade }
import ../rules/assessment { Outcome }
import ../wording
import ./report { Evidence, Report, Table }

const style: Html = embed "style.html"

// How many digits fit along a chart, in the widest of the usual fonts.
const label_room = 118.0

pub fn write(contents: Report, evidence: Evidence, dateline: Str) -> Html {
  tables = contents.tables.map(table => table_html(table))
  charts = evidence.assessed.outcomes.map(outcome => chart_html(outcome))
  tone: Literal = if contents.verdict.is_pass { "passed" } else { "failed" }
  """
    <!doctype html>
    <html lang="en">
    <meta charset="utf-8">
    <meta name="viewport" content="width=device-width, initial-scale=1">
    <title>{contents.name}: comparison report</title>
    {style}
    <header>
    <p class="note">{dateline}</p>
    <h1>{contents.name}</h1>
    <p class="{tone}">{contents.verdict.label}</p>
    <p>{contents.conclusion}</p>
    </header>
    {tables}
    <h2>Traces</h2>
    <p class="note">The flight is black, within its gray tolerance. The simulator is blue, and is dotted where it was before any allowance. Departures are shaded red, and gaps amber.</p>
    {charts}
    </html>
    """
}

fn table_html(table: Table) -> Html {
  headings = table.headings.map(heading => heading_html(heading))
  rows = table.rows.map(row => row_html(row))
  body: Html = if rows.is_empty() {
    "<p>None.</p>"
  } else {
    "<table><tr>{headings}</tr>{rows}</table>"
  }

  "<h2>{table.title}</h2>{body}<p class='note'>{table.note}</p>\n"
}

fn heading_html(heading: Str) -> Html { "<th>{heading}</th>" }
fn cell_html(cell: Str) -> Html { "<td>{cell}</td>" }
fn row_html(row: [Text]) -> Html { "<tr>{row.map(cell => cell_html(cell))}</tr>\n" }

fn chart_html(outcome: Outcome) -> Html {
  times = plot.judged_time(outcome.comparison)
  shapes = plot.draw(outcome.comparison, outcome.run, times, :traces)
  ticks = times.ticks(8)
  grid = shapes.ticks.map(tick => value_tick_html(tick))
    + ticks.map(tick => time_tick_html(tick))
    + axis.labeled(ticks, label_room).map(tick => time_label_html(tick))
  """
    <figure>
    <figcaption><b>{outcome.channel.name}</b> {outcome.channel.unit} <span>· {wording.summary(outcome)}</span></figcaption>
    <svg viewBox="-60 -8 1090 232" role="img" aria-label="Chart of {outcome.channel.name}">
    {grid}
    <svg width="{plot.width}" height="{plot.height}">
    {shapes.shades.map(shade => shade_html(shade))}
    <path class="band" d="{shapes.band}"/>
    <path class="recorded" d="{shapes.recorded}"/>
    <path class="simulator" d="{shapes.simulator}"/>
    <path class="flight" d="{shapes.flight}"/>
    <rect class="frame" width="100%" height="100%"/>
    </svg>
    </svg>
    </figure>
    """
}

fn shade_html(shade: Shade) -> Html {
  kind: Literal = if shade.status == :gap { "gap" } else { "departs" }
  "<rect class='{kind}' x='{shade.x.to_fixed(1)}' width='{shade.width.to_fixed(1)}' height='100%'/>"
}

fn value_tick_html(tick: Tick) -> Html {
  y = (F64(plot.height) * (1.0 - tick.percent / 100.0)).to_fixed(1)
  "<line x2='{plot.width}' y1='{y}' y2='{y}'/><text x='-6' y='{y}' dy='4' text-anchor='end'>{tick.label}</text>"
}

fn time_tick_html(tick: Tick) -> Html {
  x = (F64(plot.width) * tick.percent / 100.0).to_fixed(1)
  "<line x1='{x}' x2='{x}' y2='{plot.height}'/>"
}

fn time_label_html(tick: Tick) -> Html {
  x = (F64(plot.width) * tick.label_middle(label_room) / label_room).to_fixed(1)
  "<text x='{x}' y='{plot.height + 17}' text-anchor='middle'>{tick.label} s</text>"
}

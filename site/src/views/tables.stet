// The figures behind the charts.
import icons { Icon }
import extra/data_table { column }
import ../drawing/axis { Axis }
import ../rows
import ../rules/assessment { Outcome }
import ../wording

pub view DynamicsTable(outcomes: [Outcome]) {
  live columns = [
    column("channel", "Channel", sortable: false, cell_class: "wrap"),
    column("measure", "Measure", sortable: false, cell_class: "card-top"),
    column("flight", "Flight", sortable: false, numeric: true),
    column("simulator", "Simulator", sortable: false, numeric: true),
    column("difference", "Difference", sortable: false, numeric: true),
    column("tolerance", "Tolerance", sortable: false, numeric: true),
    column("result", "Result", sortable: false),
  ]
  live table =
    data_table.table(rows.dynamics(outcomes), row => "{row.channel}/{row.measure}", @columns)

  <section class="panel dynamics">
    <h2>"Dynamics"</h2>
    <data_table.Table
      table={@table}
      label="Dynamics"
      empty="To measure a response's dynamics, give it that role in the setup."
    >
      view cell(row, field) {
        if field == "result" {
          <span class="toned" data-status={row.status}>{row.result}</span>
        } else {
          {@table.cell_text(row, field)}
        }
      }
    </data_table.Table>
    if @table.page_count > 1 { <data_table.Footer table={@table}/> }
    for i, reason in wording.too_faint(outcomes) key i { <p class="muted too-faint">{reason}</p> }
    <p class="muted">
      "Each recording is measured against its own control input and its own trim. A late recorder can still change a figure if the flight ends in mid-motion, so line the controls up first."
    </p>
  </section>
}

pub view StretchTable(outcomes: [Outcome], on.show: Axis) {
  live columns = [
    column("channel", "Channel", cell_class: "wrap"),
    column("kind", "Kind"),
    column("from", "From"),
    column("to", "To"),
    column("worst_error", "Worst error", sortable: false, numeric: true),
    data_table.actions_column("Zoom"),
  ]
  live table =
    data_table.table(rows.stretches(outcomes), row => "{row.channel}/{row.from}", @columns)

  <section class="panel stretches">
    <h2>"Departures and gaps"</h2>
    <data_table.Table table={@table} label="Departures and gaps" empty="There are none.">
      view cell(row, field) {
        match field {
          "channel" | "worst_error" => "{@table.cell_text(row, field)}"
          "kind" => <span class="toned" data-status={row.status}>{row.kind}</span>
          "from" => "{wording.time(row.from)}"
          "to" => "{wording.time(row.to)}"
          else => <button
            class="ghost icon small"
            aria-label="Zoom to {row.channel} at {wording.time(row.from)}"
            data-tip="Zoom in"
            on.click={on.show(Axis { low: F64(row.from), high: F64(row.to) })}
          >
            <Icon name={icons.zoom_in}/>
          </button>
        }
      }
    </data_table.Table>
    if @table.page_count > 1 { <data_table.Footer table={@table}/> }
  </section>
}

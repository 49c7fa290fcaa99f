// The figures behind the charts.
import icons { Icon }
import extra/data_table { column }
import ../drawing/axis { Axis }
import ../rows { StretchRow }
import ../rules/assessment { Outcome }
import ../wording

pub view DynamicsTable(outcomes: [Outcome]) {
  live columns = [
    column("channel", "Channel", sortable: false, cell_class: "wrap"),
    column("measure", "Measure", sortable: false, cell_class: "card-top"),
    column("flight", "Flight", sortable: false, numeric: true),
    column("simulator", "Simulator", sortable: false, numeric: true),
    column("difference", "Difference", sortable: false, numeric: true),
    column("tolerance", "Tolerance", sortable: false, numeric: true),
    column("result", "Result", sortable: false),
  ]
  live table =
    data_table.table(rows.dynamics(outcomes), row => "{row.channel}/{row.measure}", @columns)

  if @table.records.is_empty() {
    <EmptyTable title="Dynamics" kind="dynamics" why="No channel has that role."/>
    return
  }

  <section class="panel dynamics">
    <h2>"Dynamics"</h2>
    <data_table.Table table={@table} label="Dynamics">
      view cell(row, field) {
        if field == "result" {
          <span class="toned" data-status={row.status}>{row.result}</span>
        } else {
          {@table.cell_text(row, field)}
        }
      }
    </data_table.Table>
    if @table.page_count > 1 { <data_table.Footer table={@table}/> }
    for i, reason in wording.why_not_judged(outcomes) key i {
      <p class="muted not-judged">{reason}</p>
    }
    <p class="muted">
      "Each recording is measured against its own control input and its own trim. A late recorder can still change a figure if what's judged ends in mid-motion, so line the controls up first."
    </p>
  </section>
}

pub view StretchTables(outcomes: [Outcome], has_window: Bool, on.show: Axis) {
  <StretchTable
    title="Departures and gaps"
    kind="stretches"
    found={rows.stretches(outcomes)}
    on.show={on.show(value)}
  />
  if has_window {
    <StretchTable
      title="Outside the window"
      kind="outside"
      found={rows.outside(outcomes)}
      note={wording.outside_note}
      on.show={on.show(value)}
    />
  }
}

view StretchTable(
  title: Str,
  kind: Literal,
  found: List<StretchRow>,
  note: Str = "",
  on.show: Axis,
) {
  live columns = [
    column("channel", "Channel", cell_class: "wrap"),
    column("kind", "Kind"),
    column("from", "From"),
    column("to", "To"),
    column("worst_error", "Worst error", sortable: false, numeric: true),
    data_table.actions_column("Zoom"),
  ]
  live table = data_table.table(found, row => "{row.channel}/{row.from}", @columns)

  if found.is_empty() {
    <EmptyTable title={title} kind={kind} why="There are none."/>
    return
  }

  <section class="panel {kind}">
    <h2>{title}</h2>
    <data_table.Table table={@table} label={title}>
      view cell(row, field) {
        match field {
          "channel" | "worst_error" => "{@table.cell_text(row, field)}"
          "kind" => <span class="toned" data-status={row.status}>{row.kind}</span>
          "from" => "{wording.time(row.from)}"
          "to" => "{wording.time(row.to)}"
          else => <button
            class="ghost icon small"
            aria-label="Zoom to {row.channel} at {wording.time(row.from)}"
            data-tip="Zoom in"
            on.click={on.show(Axis { low: F64(row.from), high: F64(row.to) })}
          >
            <Icon name={icons.zoom_in}/>
          </button>
        }
      }
    </data_table.Table>
    if @table.page_count > 1 { <data_table.Footer table={@table}/> }
    if not note.is_empty() { <p class="muted">{note}</p> }
  </section>
}

view EmptyTable(title: Str, kind: Literal, why: Str) {
  <section class="panel no-rows {kind}"><h2>{title}</h2><p class="muted">{why}</p></section>
}

// The report, as it's read on the page and as it's printed.
import browser
import icons { Icon }
import locale
import ../advice { Finding }
import ../derived
import ../maneuver { Maneuver }
import ../report/document
import ../report/report { Evidence, Table }
import ./chart { StillChart }
import ./charts { Legend }
import ./verdict { VerdictBadge }

pub view ReportSheet(maneuver: Maneuver, analysis: derived.analysis, findings: List<Finding>) {
  var today = locale.local_date(Clock.now())

  live evidence = Evidence {
    assessed: analysis.assessed,
    findings,
    flight: analysis.flight,
    simulator: analysis.simulator,
  }

  live contents = report.compile(maneuver, @evidence)
  live dateline = @today.map(day => "Comparison report, {day}") else "Comparison report"

  fn download() {
    html = document.write(@contents, @evidence, @dateline)
    Files.download(File([html.text()], "{maneuver.name} report.html"))
  }

  <div class="actions">
    <button on.click={download()}><Icon name={icons.download}/>"Download as HTML"</button>
    <button class="primary" on.click={Window.print()}>
      <Icon name={icons.printer}/>"Print or save as PDF"
    </button>
  </div>
  <article class="panel report">
    <header>
      <p class="muted">{@dateline}</p>
      <h2>{@contents.name}</h2>
      <VerdictBadge verdict={@contents.verdict}/>
      <p class="conclusion">{@contents.conclusion}</p>
    </header>
    for table in @contents.tables { <ReportTable table={table}/> }
    <section class="traces">
      <h3>"Traces"</h3>
      <Legend/>
      for outcome in analysis.assessed.outcomes {
        <StillChart outcome={outcome} faults={maneuver.review.faults}/>
      }
    </section>
  </article>
}

view ReportTable(table: Table) {
  <section aria-label={table.title}>
    <h3>{table.title}</h3>
    if table.rows.is_empty() {
      <p>"None."</p>
    } else {
      <div class="scroller">
        <table>
          <thead>
            <tr>
              for heading in table.headings { <th>{heading}</th> }
            </tr>
          </thead>
          <tbody>
            for i, row in table.rows key i {
              <tr>
                for j, cell in row key j { <td>{cell}</td> }
              </tr>
            }
          </tbody>
        </table>
      </div>
    }
    if not table.note.is_empty() { <p class="muted">{table.note}</p> }
  </section>
}

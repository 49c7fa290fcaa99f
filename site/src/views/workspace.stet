// One maneuver, with its verdict and the ways to look at it.
import ../library
import ../maneuver { Maneuver }
import ./charts { Charts }
import ./verdict { VerdictBadge }

pub view Workspace(id: Str, maneuver: Maneuver) {
  live analysis = library.analysis(maneuver)

  <header class="masthead">
    <hgroup>
      <h1>{maneuver.name}</h1>
      <p>"{maneuver.simulator.file_name} against {maneuver.flight.file_name}"</p>
    </hgroup>
    <div role="status"><VerdictBadge verdict={@analysis.assessed.verdict}/></div>
  </header>
  <Charts
    outcomes={@analysis.assessed.outcomes}
    flight={@analysis.flight}
    simulator={@analysis.simulator}
  />
}

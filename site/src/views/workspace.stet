// One maneuver, with its verdict and the ways to look at it.
import ../advice
import ../library
import ../maneuver { Maneuver }
import ../rules/diagnosis
import ./compare { Compare }
import ./verdict { VerdictBadge }

pub view Workspace(id: Str, maneuver: Maneuver) {
  live analysis = library.analysis(maneuver)
  live diagnosed =
    diagnosis.diagnose(@analysis.assessed, @analysis.review, @analysis.flight, @analysis.simulator)
  live points = advice.advise(@analysis.assessed, @diagnosed, @analysis.review)

  <header class="masthead">
    <hgroup>
      <h1>{maneuver.name}</h1>
      <p>"{maneuver.simulator.file_name} against {maneuver.flight.file_name}"</p>
    </hgroup>
    <div role="status"><VerdictBadge verdict={@analysis.assessed.verdict}/></div>
  </header>
  <Compare id={id} analysis={@analysis} points={@points}/>
}

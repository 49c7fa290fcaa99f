// One maneuver, with its verdict and the ways to look at it.
import widgets/tabs
import ../advice
import ../derived
import ../draft { Draft }
import ../examples/in_library { is_example }
import ../maneuver { Maneuver }
import ../rules/diagnosis
import ../verdicts { Judgment }
import ./compare { Compare }
import ./maneuver_menu { ManeuverMenu }
import ./report_sheet { ReportSheet }
import ./setup { Setup }
import ./verdict { VerdictBadge }

table Tab | label: Str {
  compare | "Compare"
  setup   | "Setup"
  report  | "Report"
}

pub view Workspace(id: Str, sources_key: Str, maneuver: Maneuver) {
  var tab = Tab.compare

  // It's kept here so that it outlasts a look at the setup.
  var draft: Draft? = none

  live analysis = derived.analysis(maneuver)
  live diagnosed =
    diagnosis.diagnose(@analysis.assessed, @analysis.review, @analysis.flight, @analysis.simulator)
  live findings = advice.advise(@analysis.assessed, @diagnosed, @analysis.review)
  live judgment = Judgment {
    sources_key,
    review: @analysis.review,
    verdict: @analysis.assessed.verdict,
  }

  task tell_the_list {
    restart on @judgment

    verdicts.note(id, @judgment)
  }

  <header class="masthead">
    <hgroup>
      <h1>{maneuver.name}</h1>
      <p>"{maneuver.simulator.file_name} against {maneuver.flight.file_name}"</p>
    </hgroup>
    if is_example(id) { <span class="badge">"Example, with invented data"</span> }
    <div role="status"><VerdictBadge verdict={@analysis.assessed.verdict}/></div>
    <ManeuverMenu id={id} maneuver={maneuver} on.new_run={@draft = none}/>
  </header>
  <tabs.Tabs
    id="views"
    class="views"
    aria-label="Views"
    items={Tab.all}
    selected={@tab}
    on.select={@tab = value}
  >
    view label(choice) { "{choice.label}" }
  </tabs.Tabs>
  <tabs.Panel id="views" class="view">
    match @tab {
      :compare => <Compare
        id={id}
        analysis={@analysis}
        findings={@findings}
        aligned={@diagnosed.shift}
        draft={edit @draft}
        on.set_up={@tab = :setup}
      />
      :setup => <Setup id={id} review={@analysis.review} simulator={@analysis.simulator}/>
      :report => <ReportSheet maneuver={maneuver} analysis={@analysis} findings={@findings}/>
    }
  </tabs.Panel>
}

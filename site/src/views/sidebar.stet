import icons { Icon }
import ../library
import ../maneuver { Maneuver }
import ./verdict { VerdictBadge }

pub view Sidebar(on.load) {
  <aside class="sidebar dark">
    <p class="name">
      <Icon name={icons.plane}/><span>"Simulator " <small>"against flight test"</small></span>
    </p>
    <nav aria-label="Maneuvers">
      for id in library.ids {
        if library.find(id) is some(maneuver) { <ManeuverButton id={id} maneuver={maneuver}/> }
      }
    </nav>
    <button class="load" on.click={on.load()}><Icon name={icons.plus}/>"Load a maneuver"</button>
    <footer>"Your recordings stay in this browser."</footer>
  </aside>
}

view ManeuverButton(id: Str, maneuver: Maneuver) {
  live analysis = library.analysis(maneuver)

  <button
    class="plain"
    aria-label="Open {maneuver.name}"
    aria-current={library.open_id == id}
    on.click={library.open(id)}
  >
    <strong>{maneuver.name}</strong>
    <VerdictBadge verdict={@analysis.assessed.verdict}/>
  </button>
}

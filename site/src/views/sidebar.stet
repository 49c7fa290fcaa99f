import icons { Icon }
import ../library
import ../maneuver { Card }
import ../verdicts
import ./verdict { VerdictBadge }

pub view Sidebar(on.load) {
  <aside class="sidebar dark">
    <p class="name">
      <Icon name={icons.plane}/><span>"Simulator " <small>"against flight test"</small></span>
    </p>
    <nav aria-label="Maneuvers">
      for id in library.ids {
        if library.find(id) is some(card) { <ManeuverButton id={id} card={card}/> }
      }
    </nav>
    <button class="load" on.click={on.load()}><Icon name={icons.plus}/>"Load a maneuver"</button>
    <footer>"Your recordings stay in this browser."</footer>
  </aside>
}

view ManeuverButton(id: Str, card: Card) {
  live verdict = verdicts.find(id, card)

  // The open maneuver's comes from the workspace.
  task ask_for_verdict {
    run while @verdict is none and library.open_id is some(open) and open != id
    restart on card

    verdicts.work_out(id)
  }

  <button
    class="plain"
    aria-label="Open {card.name}"
    aria-current={library.open_id == id}
    on.click={library.open(id)}
  >
    <strong>{card.name}</strong>
    if @verdict is some(known) {
      <VerdictBadge verdict={known}/>
    } else {
      <span class="pending">"Checking…"</span>
    }
  </button>
}

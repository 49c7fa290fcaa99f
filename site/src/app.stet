// Compares recorded flight maneuvers with a simulator's responses to the same inputs.
import icons { Icon }
import widgets/dialog
import widgets/toasts
import widgets/tooltips
import ./earlier_format
import ./examples/in_library { add_examples, add_examples_on_first_visit }
import ./library
import ./views/load_dialog { LoadDialog }
import ./views/sidebar { Sidebar }
import ./views/workspace { Workspace }

task start {
  run while library.are_cards_read

  await earlier_format.move_over()
  await add_examples_on_first_visit()
  library.finish_starting()
}

view Page() {
  var is_loading_files = false

  <div class="app">
    <Sidebar on.load={@is_loading_files = true}/>
    <main>
      if library.is_damaged or earlier_format.has_unreadable {
        <p class="alert warning" role="alert">
          "Some of what's saved in this browser couldn't be read, so a maneuver may be missing from the list."
        </p>
      }
      if library.open_id is some(id)
          and library.find(id) is some(card)
          and library.with_sources(card) is some(maneuver) {
        <Workspace key={id} id={id} sources_key={card.sources_key} maneuver={maneuver}/>
      } else if library.is_loading or library.open_id is not none {
        <p class="muted" role="status">"Opening…"</p>
      } else {
        <Welcome on.load={@is_loading_files = true}/>
      }
    </main>
    if @is_loading_files { <LoadDialog on.close={@is_loading_files = false}/> }
    <dialog.ConfirmDialog/>
    <toasts.ToastList/>
    <tooltips.Tooltips/>
  </div>
}

view Welcome(on.load) {
  <div class="empty">
    <Icon name={icons.plane_takeoff}/>
    <h1>"Does the simulator fly like the airplane?"</h1>
    <p>
      "Load a flight recording and the simulator's run of the same maneuver, to see where they differ and why."
    </p>
    <div class="row">
      <button class="primary" on.click={on.load()}>"Load two recordings"</button>
      <button on.click={await add_examples()}>"Bring back the examples"</button>
    </div>
  </div>
}

// Compares recorded flight maneuvers with a simulator's responses to the same inputs.
import widgets/toasts
import widgets/tooltips
import ./library
import ./views/load_dialog { LoadDialog }
import ./views/sidebar { Sidebar }
import ./views/workspace { Workspace }

view Page() {
  var is_loading_files = false

  <div class="app">
    <Sidebar on.load={@is_loading_files = true}/>
    <main>
      if library.open_id is some(id) and library.find(id) is some(maneuver) {
        <Workspace key={id} id={id} maneuver={maneuver}/>
      }
    </main>
    if @is_loading_files { <LoadDialog on.close={@is_loading_files = false}/> }
    <toasts.ToastList/>
    <tooltips.Tooltips/>
  </div>
}

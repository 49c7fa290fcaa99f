// Compares recorded flight maneuvers with a simulator's responses to the same inputs.
import widgets/toasts
import widgets/tooltips
import ./library
import ./views/sidebar { Sidebar }
import ./views/workspace { Workspace }

view Page() {
  <div class="app">
    <Sidebar/>
    <main>
      if library.open_id is some(id) and library.find(id) is some(maneuver) {
        <Workspace key={id} id={id} maneuver={maneuver}/>
      }
    </main>
    <toasts.ToastList/>
    <tooltips.Tooltips/>
  </div>
}

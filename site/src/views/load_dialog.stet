// Adds a maneuver from two files.
import widgets/dialog
import ../library
import ../maneuver { Source }
import ./file_slot { FileSlot }

const sample = """
  Time (s),Elevator (deg),Pitch (deg),Airspeed (kt)
  0.00,-1.20,2.51,182.0
  0.04,-1.21,2.49,181.9
  """

pub view LoadDialog(on.close) {
  var name = ""
  var flight: Source? = none
  var simulator: Source? = none
  var problem: Text? = none

  live usual_name = @flight?.file_name.cut_last('.').0 else ""

  fn load() {
    (some(flown), some(simulated)) = (@flight, @simulator) else return
    typed = @name.trim()
    @problem = none
    await library.add(
      if typed.is_empty() { @usual_name } else { typed },
      flown,
      simulated,
    ) catch refusal {
      @problem = refusal.reason
      return
    }

    on.close()
  }

  <dialog.AlertDialog class="roomy" aria-label="Load a maneuver" on.close={on.close()}>
    <form on.submit={await load()}>
      <h2>"Load a maneuver"</h2>
      <div class="columns" style.--column-width="13rem">
        <FileSlot label="Flight recording" chosen={edit @flight}/>
        <FileSlot label="Simulator run" chosen={edit @simulator}/>
      </div>
      if @flight is some(flown) and @simulator?.text == flown.text {
        <p class="alert warning">"These two files are the same, so they're bound to agree."</p>
      }
      <label>"Name" <input placeholder={@usual_name} value={edit @name}/></label>
      <pre>{sample}</pre>
      <p class="muted">
        "The time comes first, in seconds. Channels are paired by name and unit, and the two files can have different rates. A blank cell, a NaN or a missing row is a gap."
      </p>
      if @problem is some(message) { <p class="danger" role="alert">{message}</p> }
      <footer>
        <button type="button" on.click={on.close()}>"Cancel"</button>
        <button class="primary" disabled={@flight is none or @simulator is none}>
          "Compare them"
        </button>
      </footer>
    </form>
  </dialog.AlertDialog>
}

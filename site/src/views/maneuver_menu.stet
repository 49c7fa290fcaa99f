// What can be done with a maneuver as a whole.
import browser
import icons { Icon }
import widgets/dialog
import widgets/menus
import ../library
import ../maneuver { Maneuver, Source }
import ../rules/review { Review }
import ./file_slot { FileSlot }

type Chore = rename | new_run

pub view ManeuverMenu(id: Str, maneuver: Maneuver, on.new_run) {
  var chore: Chore? = none

  action delete() {
    skip if running

    detail = "Its recordings, tolerances, allowances and faults will be gone from this browser."
    if await dialog.confirm(
      "Delete “{maneuver.name}”?",
      detail,
      accept: "Delete",
      is_destructive: true,
    ) {
      await library.remove(id)
    }
  }

  fn finish_new_run() {
    @chore = none
    on.new_run()
  }

  <menus.Menu class="ghost icon" aria-label="More for this maneuver">
    view label() { <Icon name={icons.ellipsis}/> }
    <menus.MenuItem on.click={@chore = :new_run}>"Load a new simulator run"</menus.MenuItem>
    <menus.MenuItem on.click={download(maneuver.flight)}>
      "Download the flight recording"
    </menus.MenuItem>
    <menus.MenuItem on.click={download(maneuver.simulator)}>
      "Download the simulator run"
    </menus.MenuItem>
    <menus.MenuItem on.click={@chore = :rename}>"Rename"</menus.MenuItem>
    <menus.MenuItem class="danger" on.click={delete()}>"Delete this maneuver"</menus.MenuItem>
  </menus.Menu>
  if @chore == :rename {
    <RenameDialog id={id} old_name={maneuver.name} on.close={@chore = none}/>
  }
  if @chore == :new_run {
    <NewRunDialog
      id={id}
      review={maneuver.review}
      on.replaced={finish_new_run()}
      on.close={@chore = none}
    />
  }
}

fn download(source: Source) { Files.download(File([source.text], source.file_name)) }

view RenameDialog(id: Str, old_name: Str, on.close) {
  var name: Text = old_name

  fn rename() {
    library.rename(id, @name.trim())
    on.close()
  }

  <dialog.Dialog aria-label="Rename the maneuver" on.close={on.close()}>
    <form on.submit={rename()}>
      <label>"Name" <input autofocus value={edit @name}/></label>
      <footer>
        <button type="button" on.click={on.close()}>"Cancel"</button>
        <button class="primary" disabled={@name.is_blank()}>"Save"</button>
      </footer>
    </form>
  </dialog.Dialog>
}

view NewRunDialog(id: Str, review: Review, on.replaced, on.close) {
  var simulator: Source? = none
  var problem: Text? = none

  live allowances = review.ledger().size.with_noun("allowance", "allowances")
  live faults = review.faults.size.with_noun("fault", "faults")

  fn replace_run() {
    source = @simulator else return
    @problem = none
    await library.replace_run(id, source) catch refusal {
      @problem = refusal.reason
      return
    }

    on.replaced()
  }

  <dialog.AlertDialog aria-label="New simulator run" on.close={on.close()}>
    <form on.submit={await replace_run()}>
      <h2>"Load a new simulator run"</h2>
      <p class="muted">
        "It takes the old run's place, and is held to the same tolerances and limits."
      </p>
      if review.has_setting() {
        <p class="muted">
          "Any zero or window stays in force, so check that it suits the new run."
        </p>
      }
      <FileSlot label="Simulator run" chosen={edit @simulator}/>
      if not (review.ledger().is_empty() and review.faults.is_empty()) {
        <p class="alert warning">
          "This clears {@allowances} and {@faults}, which were judgments of the old run."
        </p>
      }
      if @problem is some(message) { <p class="danger" role="alert">{message}</p> }
      <footer>
        <button type="button" on.click={on.close()}>"Cancel"</button>
        <button class="primary" disabled={@simulator is none}>"Replace the run"</button>
      </footer>
    </form>
  </dialog.AlertDialog>
}

// The faults that the engineer has marked, and the dialog that marks one.
import widgets/dialog
import ../drawing/axis { Axis }
import ../library
import ../rules/allowance { Reason }
import ../rules/assessment { Outcome }
import ../rules/number { Number }
import ../rules/review { Fault }
import ../wording
import ./remove_button { RemoveButton }

pub view Faults(id: Str, faults: [Fault]) {
  <section class="panel faults" aria-label="Faults">
    <h2>"Faults"</h2>
    for i, fault in faults key i {
      <div class="entry">
        <div>
          <h3>"{fault.channel}, {number.clock_span(fault.from, fault.to)}"</h3>
          <p class="muted">{fault.note}</p>
        </div>
        <RemoveButton
          label="Remove fault {i + 1}"
          tip="Remove"
          on.remove={library.change_review(id, it => it.remove_fault(fault))}
        />
      </div>
    }
    if faults.is_empty() { <p class="muted">"None marked."</p> }
  </section>
}

// A fault starts out covering the departures that are in view, or else all that's in view.
fn likely_span(outcome: Outcome, shown: Axis) -> (Number, Number) {
  (low, high) = (number.rounded(shown.low, 3), number.rounded(shown.high, 3))
  seen = (outcome.comparison.stretches() + outcome.outside)
    .sorted_by(it => it.from)
    .filter(it => it.status == :departs and it.to > low and it.from < high)
  (
    max(seen.first()?.from else low, outcome.comparison.flight.start()),
    min(seen.last()?.to else high, outcome.comparison.flight.end()),
  )
}

pub view FaultDialog(id: Str, outcome: Outcome, shown: Axis, on.close) {
  var from = number.plain(likely_span(outcome, shown).0)
  var to = number.plain(likely_span(outcome, shown).1)
  var note = ""
  var problem: Text? = none

  fn mark() {
    (start, end) = (outcome.comparison.flight.start(), outcome.comparison.flight.end())
    if number.read(@from) is some(first)
        and number.read(@to) is some(last)
        and start <= first < last <= end {
      reason = Reason.of(@note.trim()) else {
        @problem = "Say what's wrong. It goes in the report."
        return
      }

      fault = Fault { channel: outcome.channel.name, from: first, to: last, note: reason }
      library.change_review(id, it => it.faults.push(fault))
      on.close()
    } else {
      @problem = "Give two times in order, within the flight's {number.clock_span(start, end)}."
    }
  }

  <dialog.AlertDialog aria-label="Mark a fault" on.close={on.close()}>
    <form on.submit={mark()}>
      <h2>"Mark a fault in {outcome.channel.name}"</h2>
      <p class="muted">
        "The maneuver can't pass while a fault is marked, whatever its traces show."
      </p>
      <div class="columns" style.--column-width="8rem">
        <label>"From (s)" <input value={edit @from}/></label>
        <label>"To (s)" <input value={edit @to}/></label>
      </div>
      <label>"What's wrong" <textarea autofocus value={edit @note}></textarea></label>
      if @problem is some(message) { <p class="danger" role="alert">{message}</p> }
      <footer>
        <button type="button" on.click={on.close()}>"Cancel"</button>
        <button class="primary">"Mark the fault"</button>
      </footer>
    </form>
  </dialog.AlertDialog>
}

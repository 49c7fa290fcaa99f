// Tries out a time shift or an offset, and accepts it once it has a reason.
import ../draft { Draft }
import ../library
import ../rules/number { Number }
import ../rules/review { Review }

// `aligned` is the shift that lines the control inputs up, if they can be.
pub view AllowanceEditor(id: Str, review: Review, aligned: Number?, edit draft: Draft, on.close) {
  var has_tried = false

  live subject = @draft.subject
  live limit = review.allowance(@subject).limit
  live unit = review.unit(@subject)
  live problem = @draft.problem(review)
  live lacks_reason = @has_tried and @draft.reason.is_blank()

  fn slide_to(position: F64) {
    amount = number.rounded(position, number.places_for(F64(@limit), 3))
    @draft.amount = number.plain(amount.clamp(-@limit, @limit))
  }

  fn accept() {
    @has_tried = true
    amount = number.read(@draft.amount) else return
    (chosen, reason) = (@subject, @draft.reason.trim())

    // The form already says why an amount or a reason would be refused.
    library.change_review(id, it => it.allowance(chosen).accept(amount, reason)) catch _ { return }
    on.close()
  }

  <form
    class="panel editor"
    aria-label="Allowance"
    on.submit={accept()}
    on.keydown.escape={on.close()}
  >
    <h2>{review.title(@subject)}</h2>
    <p class="muted">
      if @subject == :shift {
        "It's added to the simulator's clock, and moves every channel together."
      } else {
        "It's added to each of the simulator's readings of this channel."
      }
    </p>
    if @subject == :shift and aligned is some(shift) {
      <button type="button" class="link" on.click={@draft.amount = number.plain(shift)}>
        "Line up the controls, at {number.signed(shift, "s")}"
      </button>
    }
    <div class="slider">
      <small>{number.signed(-@limit, "")}</small>
      <input
        type="range"
        aria-label="Slide the amount"
        min={F64(-@limit)}
        max={F64(@limit)}
        step="any"
        value={F64(number.read(@draft.amount) else 0)}
        on.input={slide_to(value)}
      />
      <small>{number.signed(@limit, "")}</small>
    </div>
    <label>
      "Amount"
      <span class="input">
        <input aria-label="Amount" aria-invalid={@problem is not none} value={edit @draft.amount}/>
        <span>{@unit}</span>
      </span>
    </label>
    if @problem is some(message) { <p class="danger" role="alert">{message}</p> }
    <label>
      "Why it's justified"
      <input autofocus aria-invalid={@lacks_reason} value={edit @draft.reason}/>
    </label>
    if @lacks_reason {
      <p class="danger" role="alert">"Give a reason. It goes in the report."</p>
    }
    <footer>
      <button type="button" on.click={on.close()}>"Cancel"</button>
      <button class="primary">"Accept allowance"</button>
    </footer>
  </form>
}

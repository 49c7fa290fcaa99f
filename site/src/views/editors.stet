// Tries out a time shift, an offset, a zero or a window, and accepts it once it has a reason.
import ../derived
import ../draft { AllowanceDraft, WindowDraft, ZeroDraft }
import ../library
import ../rules/number { Number }
import ../rules/recording { Recording }
import ../rules/review { Review }
import ../rules/span { Span }
import ../wording

// `aligned` is the shift that lines the control inputs up, if they can be.
pub view AllowanceEditor(
  id: Str,
  review: Review,
  aligned: Number?,
  edit draft: AllowanceDraft,
  on.close,
) {
  live subject = @draft.subject
  live limit = review.allowance(@subject).limit
  live unit = review.unit(@subject)
  live problem = @draft.problem(review)

  fn slide_to(position: F64) {
    amount = number.rounded(position, number.places_for(F64(@limit), 3))
    @draft.amount = number.plain(amount.clamp(-@limit, @limit))
  }

  fn accept() {
    amount = number.read(@draft.amount) else return
    (chosen, reason) = (@subject, @draft.reason.trim())

    // The form already says why an amount or a reason would be refused.
    library.change_review(id, it => it.allowance(chosen).accept(amount, reason)) catch _ { return }
    on.close()
  }

  <Editor
    label="Allowance"
    problem={@problem}
    reason={edit @draft.reason}
    on.accept={accept()}
    on.close={on.close()}
  >
    <h2>{review.title(@subject)}</h2>
    <p class="muted">
      if @subject == :shift {
        "It's added to the simulator's clock, and moves every channel together."
      } else {
        "It's added to each of the simulator's readings of this channel."
      }
    </p>
    if @subject == :shift and aligned is some(shift) {
      <button type="button" class="link" on.click={@draft.amount = number.plain(shift)}>
        "Line up the controls, at {number.signed(shift, "s")}"
      </button>
    }
    <div class="slider">
      <small>{number.signed(-@limit, "")}</small>
      <input
        type="range"
        aria-label="Slide the amount"
        min={F64(-@limit)}
        max={F64(@limit)}
        step="any"
        value={F64(number.read(@draft.amount) else 0)}
        on.input={slide_to(value)}
      />
      <small>{number.signed(@limit, "")}</small>
    </div>
    <label>
      "Amount"
      <span class="input">
        <input aria-label="Amount" aria-invalid={@problem is not none} value={edit @draft.amount}/>
        <span>{@unit}</span>
      </span>
    </label>
  </Editor>
}

pub view ZeroEditor(id: Str, analysis: derived.analysis, edit draft: ZeroDraft, on.close) {
  var has_tried = false

  live review = analysis.review
  live problem = if @has_tried or not @draft.time.is_empty() { @draft.problem() } else { none }

  fn accept() {
    @has_tried = true
    (time, reason) = (number.read(@draft.time) else return, @draft.reason.trim())
    library.change_review(id, it => it.set_zero(time, reason)) catch _ { return }
    on.close()
  }

  <Editor
    label="Zero"
    starts_on_reason={false}
    problem={@problem}
    reason={edit @draft.reason}
    on.accept={accept()}
    on.close={on.close()}
  >
    <h2>"Run's zero"</h2>
    <p class="muted">
      "It's the flight's time at which the simulator's clock reads 0, and the page can't check it. "
      "The flight is from {number.clock_span(analysis.flight.start, analysis.flight.end)}, "
      "and the run from {number.clock_span(analysis.simulator.start, analysis.simulator.end)}."
    </p>
    <label>
      "Zero (s)"
      <input autofocus aria-invalid={@problem is not none} value={edit @draft.time}/>
    </label>
    if @review.shift.grant is some(shift) and number.read(@draft.time) != @review.zero?.time {
      <p class="alert warning">
        "This withdraws the time shift of {number.signed(shift.amount, "s")}."
      </p>
    }
  </Editor>
}

// `zoomed` is what the charts have been zoomed to.
pub view WindowEditor(
  id: Str,
  flight: Recording,
  zoomed: Span?,
  edit draft: WindowDraft,
  on.close,
) {
  live problem = @draft.problem(flight)

  fn accept() {
    (some(from), some(to)) = (number.read(@draft.from), number.read(@draft.to)) else return
    (reason, flown) = (@draft.reason.trim(), flight)
    library.change_review(id, it => it.set_window(from, to, reason, flown)) catch _ { return }
    on.close()
  }

  <Editor
    label="Window"
    problem={@problem}
    reason={edit @draft.reason}
    on.accept={accept()}
    on.close={on.close()}
  >
    <h2>"Window"</h2>
    <p class="muted">
      "It's the part of the flight that's judged, on the flight's clock. Start it while the airplane is steady, before the control moves."
    </p>
    if zoomed is some(part) {
      <button type="button" class="link" on.click={@draft.cover(part)}>
        "Use the zoomed charts, {number.clock_span(part.from, part.to)}"
      </button>
    } else {
      <p class="muted">"Type it, or drag across a chart to zoom to it."</p>
    }
    <div class="ends">
      <label>
        "Start (s)" <input aria-invalid={@problem is not none} value={edit @draft.from}/>
      </label>
      <label>"End (s)" <input aria-invalid={@problem is not none} value={edit @draft.to}/></label>
    </div>
  </Editor>
}

// `problem` says why the numbers among its children can't be used.
view Editor(
  label: Str,
  problem: Text?,
  edit reason: Text,
  children: view(),
  starts_on_reason: Bool = true,
  on.accept,
  on.close,
) {
  var has_tried = false

  live lacks_reason = @has_tried and @reason.is_blank()

  fn accept() {
    @has_tried = true
    on.accept()
  }

  <form class="panel editor" aria-label={label} on.submit={accept()} on.keydown.escape={on.close()}>
    children()
    if problem is some(message) { <p class="danger" role="alert">{message}</p> }
    <label>
      "Why it's justified"
      <input autofocus={starts_on_reason} aria-invalid={@lacks_reason} value={edit @reason}/>
    </label>
    if @lacks_reason {
      <p class="danger" role="alert">"Give a reason. It goes in the report."</p>
    }
    <footer>
      <button type="button" on.click={on.close()}>"Cancel"</button>
      <button class="primary">"Accept {label.lower_ascii()}"</button>
    </footer>
  </form>
}

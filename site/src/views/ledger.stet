// The allowances and the settings that have been accepted.
import icons { Icon }
import ../library
import ../rules/number
import ../rules/review { Entry, Review, Subject }
import ../wording
import ./remove_button { RemoveButton }

pub view Ledger(id: Str, review: Review, on.change_one: Subject) {
  live entries = review.ledger()

  <section class="panel ledger" aria-label="Allowances" tabindex="-1">
    <h2>"Allowances"</h2>
    for entry in @entries key entry.subject {
      <LedgerEntry
        id={id}
        review={review}
        entry={entry}
        on.change_one={on.change_one(entry.subject)}
      />
    }
    if @entries.is_empty() {
      <p class="muted">
        if review.has_setting() {
          "None."
        } else {
          "None. The simulator is judged as it was recorded."
        }
      </p>
    }
  </section>
}

view LedgerEntry(id: Str, review: Review, entry: Entry, on.change_one) {
  live title = review.title(entry.subject)
  live unit = review.unit(entry.subject)

  <div class="entry">
    <div>
      <h3>"{@title} {number.signed(entry.amount, @unit)}"</h3>
      <p class="muted">"Limit {number.either_way(entry.limit, @unit)} · {entry.reason}"</p>
    </div>
    <ChangeButton label="Change {@title}" on.press={on.change_one()}/>
    <RemoveButton
      label="Withdraw {@title}"
      tip="Withdraw"
      on.remove={library.change_review(id, it => it.allowance(entry.subject).withdraw())}
    />
  </div>
}

pub view Settings(id: Str, review: Review, on.zero, on.window) {
  <section class="panel settings" aria-label="Zero and window" tabindex="-1">
    <h2>"Zero and window"</h2>
    if review.zero is some(zero) {
      <div class="entry">
        <div>
          <h3>"Run's zero at {number.clock_time(zero.time)}"</h3>
          <p class="muted">{zero.reason}</p>
        </div>
        <ChangeButton label="Change the zero" on.press={on.zero()}/>
        <RemoveButton
          label="Remove the zero"
          tip={if review.shift.grant is none { "Remove" } else { "Remove, with the time shift" }}
          on.remove={library.change_review(id, it => it.remove_zero())}
        />
      </div>
    }
    if review.window is some(window) {
      <div class="entry">
        <div>
          <h3>"Window {number.clock_span(window.from, window.to)}"</h3>
          <p class="muted">{window.reason}</p>
        </div>
        <ChangeButton label="Change the window" on.press={on.window()}/>
        <RemoveButton
          label="Remove the window"
          tip="Remove"
          on.remove={library.change_review(id, it => it.window = none)}
        />
      </div>
    }
    if review.zero is none or review.window is none {
      <div class="row">
        if review.zero is none {
          <button class="small" on.click={on.zero()}>"Set the run's zero"</button>
        }
        if review.window is none {
          <button class="small" on.click={on.window()}>"Set a window"</button>
        }
      </div>
    }
  </section>
}

view ChangeButton(label: Str, on.press) {
  <button class="ghost icon small" aria-label={label} data-tip="Change" on.click={on.press()}>
    <Icon name={icons.pencil}/>
  </button>
}

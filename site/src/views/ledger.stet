// The allowances that have been accepted.
import icons { Icon }
import ../library
import ../rules/number
import ../rules/review { Entry, Review, Subject }
import ./remove_button { RemoveButton }

pub view Ledger(id: Str, review: Review, on.change_one: Subject) {
  live entries = review.ledger()

  <section class="panel ledger" aria-label="Allowances" tabindex="-1">
    <h2>"Allowances"</h2>
    for entry in @entries key entry.subject {
      <LedgerEntry
        id={id}
        review={review}
        entry={entry}
        on.change_one={on.change_one(entry.subject)}
      />
    }
    if @entries.is_empty() {
      <p class="muted">"None. The simulator is judged as it was recorded."</p>
    }
  </section>
}

view LedgerEntry(id: Str, review: Review, entry: Entry, on.change_one) {
  live title = review.title(entry.subject)
  live unit = review.unit(entry.subject)

  <div class="entry">
    <div>
      <h3>"{@title} {number.signed(entry.amount, @unit)}"</h3>
      <p class="muted">"Limit {number.either_way(entry.limit, @unit)} · {entry.reason}"</p>
    </div>
    <button
      class="ghost icon small"
      aria-label="Change {@title}"
      data-tip="Change"
      on.click={on.change_one()}
    >
      <Icon name={icons.pencil}/>
    </button>
    <RemoveButton
      label="Withdraw {@title}"
      tip="Withdraw"
      on.remove={library.change_review(id, it => it.allowance(entry.subject).withdraw())}
    />
  </div>
}

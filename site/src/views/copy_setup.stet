// Copies another maneuver's setup into the open one, and says what that did.
import icons { Icon }
import widgets/dialog
import ../library
import ../rules/copying { Clash, Receipt }
import ../rules/number
import ../rules/review { Channel, Review }
import ../wording

data Choice { key id: Text, label: Text }
data Copied { from: Text, receipt: Receipt }

pub view CopySetup(id: Str, review: Review) {
  var is_choosing = false
  var copied: Copied? = none

  live choices = choices_for(id)

  <section class="panel copy-setup" aria-label="Copy a setup">
    if @choices.is_empty() {
      <p class="muted">"There's no other maneuver in this browser to copy a setup from."</p>
    } else {
      <button on.click={@is_choosing = true}>
        <Icon name={icons.clipboard_copy}/>"Copy another maneuver's setup"
      </button>
    }
    <div role="status">
      if @copied is some(done) {
        <Summary title="Copied from “{done.from}”" receipt={done.receipt} review={review}/>
      }
    </div>
  </section>
  if @is_choosing {
    <CopyDialog
      id={id}
      review={review}
      choices={@choices}
      on.copied={@copied = value}
      on.close={@is_choosing = false}
    />
  }
}

// Maneuvers are named after their files unless the engineer says, so several may share a name.
fn choices_for(open_id: Str) -> List<Choice> {
  names = library.ids.map(id => library.find(id)?.name else "")
  var choices = List<Choice>()
  for i, id in library.ids {
    if id == open_id { continue }
    is_shared = names.count(name => name == names[i]) > 1
    choices.push(Choice {
      id,
      label: if is_shared { "{names[i]} (no. {i + 1})" } else { names[i] },
    })
  }

  choices
}

view CopyDialog(id: Str, review: Review, choices: [Choice], on.copied: Copied, on.close) {
  var chosen_id = ""

  // Another tab may change or delete the maneuver after it's been chosen.
  live chosen = choices.first_where(it => it.id == @chosen_id)
  live other = library.find(@chosen_id)?.review

  fn confirm() {
    (some(choice), some(source)) = (@chosen, @other) else return
    var receipt: Receipt? = none
    library.change_review(id, it => receipt = copying.copy_setup(edit it, source))
    if receipt is some(made) { on.copied(Copied { from: choice.label, receipt: made }) }
    on.close()
  }

  <dialog.AlertDialog aria-label="Copy another maneuver's setup" on.close={on.close()}>
    <form on.submit={confirm()}>
      <h2>"Copy another maneuver's setup"</h2>
      <p class="muted">
        "Channels are matched by name and unit. Allowances, faults, the zero and the window aren't copied. There's no undo."
      </p>
      <label>
        "Copy from"
        <select
          aria-label="Copy from"
          autofocus
          value={@chosen?.id else ""}
          on.change={@chosen_id = value}
        >
          <option value="">"Choose a maneuver"</option>
          for choice in choices { <option value={choice.id}>{choice.label}</option> }
        </select>
      </label>
      <div role="status">
        if @other is some(source) {
          <Summary title="This will copy" receipt={preview(review, source)} review={review}/>
        }
      </div>
      <footer>
        <button type="button" on.click={on.close()}>"Cancel"</button>
        <button class="primary" disabled={@other is none}>"Copy the setup"</button>
      </footer>
    </form>
  </dialog.AlertDialog>
}

fn preview(review: Review, other: Review) -> Receipt {
  var trial = copy review
  copying.copy_setup(edit trial, other)
}

// Its words suit a copy that's been made, and one that's about to be.
view Summary(title: Str, receipt: Receipt, review: Review) {
  unmatched = receipt.unmatched.map(i => heading(review.channels[i]))

  <div class="summary">
    <h3>{title}</h3>
    <ul>
      for line in what_is_copied(receipt, review) { <li>{line}</li> }
    </ul>
    if not unmatched.is_empty() {
      <p class="alert warning">"No match, so unchanged: {wording.listed(unmatched)}."</p>
    }
    for clash in receipt.clashes key clash.subject {
      <p class="alert warning">{why_limit_stays(clash, review)}</p>
    }
  </div>
}

fn what_is_copied(receipt: Receipt, review: Review) -> List<Text> {
  var whole = List<Text>(), partial = List<Text>()
  for i in receipt.matched {
    edit names = if receipt.clashes.any(it => it.subject == :offset(i)) { partial } else { whole }
    names.push(review.channels[i].name)
  }

  var lines = List<Text>()
  if not whole.is_empty() {
    lines.push("The role, tolerance and offset limit of {wording.listed(whole)}")
  }

  if not partial.is_empty() {
    lines.push("The role and tolerance of {wording.listed(partial)}")
  }

  if not receipt.clashes.any(it => it.subject == :shift) {
    lines.push("The limit on the time shift")
  }

  lines + ["The tolerances for lag, overshoot, period and damping"]
}

// The unit is given, since it may be why there's no match.
fn heading(channel: Channel) -> Text {
  "{channel.name} ({if channel.unit.is_empty() { "no unit" } else { channel.unit }})"
}

fn why_limit_stays(clash: Clash, review: Review) -> Text {
  unit = review.unit(clash.subject)
  (kept, offered) = (number.either_way(clash.kept, unit), number.either_way(clash.offered, unit))
  "{review.title(clash.subject)} keeps its limit of {kept}, since the {number.signed(clash.amount, unit)} that's been accepted is beyond {offered}. To take that limit too, change or withdraw the allowance in Compare, and copy again."
}

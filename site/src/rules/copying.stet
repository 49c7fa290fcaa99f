// Copies one maneuver's setup into another: its roles, its tolerances and its limits.
import unicode
import ./allowance { Allowance, Margin }
import ./number { Number }
import ./recording
import ./review { Channel, Review, Subject }

// A limit that isn't copied, since the `amount` that has been granted would be beyond it.
pub data Clash { subject: Subject, amount: Number, kept: Margin, offered: Margin }

// What a copy does, for the page to say. A channel is known by its place in the review.
pub data Receipt { matched: List<Size> = [], unmatched: List<Size> = [], clashes: List<Clash> = [] }

pub fn copy_setup(edit review: Review, other: Review) -> Receipt {
  var receipt = Receipt {}
  review.dynamics = other.dynamics
  copy_limit(edit review.shift, other.shift.limit, :shift, edit receipt.clashes)
  for i, edit channel in review.channels {
    if counterpart(channel, other) is some(twin) {
      channel.role = twin.role
      channel.tolerance = twin.tolerance
      copy_limit(edit channel.offset, twin.offset.limit, :offset(i), edit receipt.clashes)
      receipt.matched.push(i)
    } else {
      receipt.unmatched.push(i)
    }
  }

  receipt
}

// Unlike a simulator's column, a channel that has no unit doesn't stand for one that has.
fn counterpart(channel: Channel, other: Review) -> read Channel? {
  from other

  other.channels.first_where(it => {
    recording.is_same_name(it.name, channel.name)
      and unicode.lower(it.unit) == unicode.lower(channel.unit)
  })
}

fn copy_limit(
  edit allowance: Allowance,
  offered: Margin,
  subject: Subject,
  edit clashes: List<Clash>,
) {
  allowance.set_limit(offered) catch _ {
    clashes.push(Clash { subject, amount: allowance.amount(), kept: allowance.limit, offered })
  }
}

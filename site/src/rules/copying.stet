// Copies one maneuver's setup into another: its roles, its tolerances and its limits.
import unicode
import ./allowance { Allowance, Margin }
import ./number { Number }
import ./recording
import ./review { Channel, Review, Subject }

// A limit that isn't copied, since the `amount` that has been granted would be beyond it.
pub data Clash { subject: Subject, amount: Number, kept: Margin, offered: Margin }

// What a copy does, for the page to say. A channel is known by its place in the review.
pub data Receipt { matched: List<Size> = [], unmatched: List<Size> = [], clashes: List<Clash> = [] }

// This is worded apart from `counterpart` and `is_same_name`, so a slip in those doesn't change it.
spec fn are_namesakes(a: Channel, b: Channel) -> Bool {
  unicode.lower(a.name.replace("_", " ")) == unicode.lower(b.name.replace("_", " "))
    and unicode.lower(a.unit) == unicode.lower(b.unit)
}

spec fn has_match(channel: Channel, other: Review) -> Bool {
  any twin in other.channels { are_namesakes(twin, channel) }
}

// The grant stays, and the limit is the one that's offered unless the grant would be beyond it.
spec fn takes_limit(after: Allowance, before: Allowance, offered: Margin) -> Bool {
  is_beyond = before.grant is some(grant) and not (-offered <= grant.amount <= offered)
  after.grant == before.grant and after.limit == if is_beyond { before.limit } else { offered }
}

spec fn takes_setup(after: Channel, before: Channel, twin: Channel) -> Bool {
  after == Channel { ..before, role: twin.role, tolerance: twin.tolerance, offset: after.offset }
    and takes_limit(after.offset, before.offset, twin.offset.limit)
}

spec fn Receipt.owns_up_to(self, subject: Subject) -> Bool {
  any clash in @clashes { clash.subject == subject }
}

pub fn copy_setup(edit review: Review, other: Review) -> Receipt {
  claim review.dynamics == other.dynamics
  claim takes_limit(review.shift, old review.shift, other.shift.limit)
  claim review.channels.size == old review.channels.size
  claim every i, before in old review.channels {
    if has_match(before, other) {
      any twin in other.channels {
        are_namesakes(twin, before) and takes_setup(review.channels[i], before, twin)
      }
    } else {
      review.channels[i] == before
    }
  }

  // No judgment of these recordings is lost, and none of the other's is gained.
  claim review.faults == old review.faults
  claim review.zero == old review.zero and review.window == old review.window
  claim review.shift.grant == old review.shift.grant
  claim every i, before in old review.channels {
    review.channels[i].offset.grant == before.offset.grant
  }

  // Nothing is left at its old value without the engineer being told.
  claim every i, before in old review.channels {
    result.matched.has(i) == has_match(before, other)
      and result.unmatched.has(i) == not has_match(before, other)
  }

  claim review.shift.limit == other.shift.limit or result.owns_up_to(:shift)
  claim every i, after in review.channels {
    result.unmatched.has(i) or result.owns_up_to(:offset(i)) or any twin in other.channels {
      are_namesakes(twin, after) and after.offset.limit == twin.offset.limit
    }
  }

  var receipt = Receipt {}
  review.dynamics = other.dynamics
  copy_limit(edit review.shift, other.shift.limit, :shift, edit receipt.clashes)
  for i, edit channel in review.channels {
    if counterpart(channel, other) is some(twin) {
      channel.role = twin.role
      channel.tolerance = twin.tolerance
      copy_limit(edit channel.offset, twin.offset.limit, :offset(i), edit receipt.clashes)
      receipt.matched.push(i)
    } else {
      receipt.unmatched.push(i)
    }
  }

  receipt
}

// Unlike a simulator's column, a channel that has no unit doesn't stand for one that has.
fn counterpart(channel: Channel, other: Review) -> read Channel? {
  from other

  other.channels.first_where(it => {
    recording.is_same_name(it.name, channel.name)
      and unicode.lower(it.unit) == unicode.lower(channel.unit)
  })
}

fn copy_limit(
  edit allowance: Allowance,
  offered: Margin,
  subject: Subject,
  edit clashes: List<Clash>,
) {
  allowance.set_limit(offered) catch _ {
    clashes.push(Clash { subject, amount: allowance.amount(), kept: allowance.limit, offered })
  }
}

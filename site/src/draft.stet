// An allowance or a setting that the engineer is trying out. It moves the charts, and has no say in
// the verdict. Its numbers are kept as they were typed.
import ./rules/number { Number }
import ./rules/recording { Recording }
import ./rules/review { Review, Subject }
import ./rules/span { Span }
import ./wording

pub type Draft = allowance(AllowanceDraft) | zero(ZeroDraft) | window(WindowDraft)

// The review as it would be with this, or none if its numbers can't be used.
pub fn Draft.preview(self, take review: Review, flight: Recording) -> Review? {
  match self {
    :allowance(it) => review.allowance(it.subject)
        .accept(try number.read(it.amount), "Preview") catch _ {
      return none
    }
    :zero(it) => review.set_zero(try number.read(it.time), "Preview") catch _ { return none }
    :window(it) => review.set_window(
      try number.read(it.from),
      try number.read(it.to),
      "Preview",
      flight,
    ) catch _ {
      return none
    }
  }

  review
}

pub data AllowanceDraft { subject: Subject, amount: Text, reason: Text }

// It starts from what's already granted, apart from any amount that's suggested.
pub fn AllowanceDraft.new(review: Review, subject: Subject, suggested: Number?) -> AllowanceDraft {
  granted = review.allowance(subject)
  AllowanceDraft {
    subject,
    amount: number.plain(suggested else granted.amount()),
    reason: granted.grant?.reason else "",
  }
}

// Why the amount can't be used, if it can't.
pub fn AllowanceDraft.problem(self, review: Review) -> Text? {
  amount = number.read(@amount) else return "Enter a number, such as -0.25."
  allowance = review.allowance(@subject)
  if allowance.permits(amount) { return none }
  "That's beyond the limit of {number.either_way(allowance.limit, review.unit(@subject))}."
}

pub data ZeroDraft { time: Text, reason: Text }

pub fn ZeroDraft.new(review: Review) -> ZeroDraft {
  zero = review.zero else return ZeroDraft { time: "", reason: "" }
  ZeroDraft { time: number.plain(zero.time), reason: zero.reason }
}

pub fn ZeroDraft.problem(self) -> Text? {
  time = number.read(@time) else return "Enter a time in seconds, such as 52310."
  if time.abs() >= review.least_zero { return none }
  "Under {number.plain(review.least_zero)} s either way is a delay, and takes a time shift."
}

pub data WindowDraft { from: Text, to: Text, reason: Text }

// It starts from what's judged now.
pub fn WindowDraft.new(review: Review, flight: Recording) -> WindowDraft {
  WindowDraft {
    from: number.plain(review.window?.from else flight.start),
    to: number.plain(review.window?.to else flight.end),
    reason: review.window?.reason else "",
  }
}

pub fn WindowDraft.cover(edit self, part: Span) {
  (@from, @to) = (number.plain(part.from), number.plain(part.to))
}

pub fn WindowDraft.problem(self, flight: Recording) -> Text? {
  (some(from), some(to)) = (number.read(@from), number.read(@to))
    else return "Enter two times in seconds, on the flight's clock."
  if to - from < review.shortest_window {
    return "A window has to end at least {number.plain(review.shortest_window)} s after it starts."
  }

  if flight.start <= from and to <= flight.end { return none }
  "That reaches beyond the flight's {number.clock_span(flight.start, flight.end)}."
}

// An allowance that the engineer is trying out. It moves the charts, and has no say in the verdict.
import ./rules/number { Number }
import ./rules/review { Review, Subject }

// The amount is kept as it was typed.
pub data Draft { subject: Subject, amount: Text, reason: Text }

// It starts from what's already granted, apart from any amount that's suggested.
pub fn Draft.new(review: Review, subject: Subject, suggested: Number?) -> Draft {
  granted = review.allowance(subject)
  Draft {
    subject,
    amount: number.plain(suggested else granted.amount()),
    reason: granted.grant?.reason else "",
  }
}

// Why the amount can't be used, if it can't.
pub fn Draft.problem(self, review: Review) -> Text? {
  amount = number.read(@amount) else return "Enter a number, such as -0.25."
  allowance = review.allowance(@subject)
  if allowance.permits(amount) { return none }
  "That's beyond the limit of {number.either_way(allowance.limit, review.unit(@subject))}."
}

// The review as it would be with this amount, or none if the amount can't be used.
pub fn Draft.preview(self, take review: Review) -> Review? {
  review.allowance(@subject).accept(try number.read(@amount), "Preview") catch _ { return none }
  review
}

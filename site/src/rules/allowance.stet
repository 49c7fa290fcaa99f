// An amount that an engineer may add to the simulator's clock, or to one of its channels.
import json { Json }
import ./number { Number }

// A tolerance or a limit, which applies in both directions.
pub type Margin = Number where it >= 0

pub type Reason = Text where not it.is_blank()
pub data Grant { amount: Number, reason: Reason }

// Only the functions here can change an allowance, and the claim is also checked when one is
// loaded.
pub type Allowance { pub readonly limit: Margin, pub readonly grant: Grant? }
  claim if @grant is some(grant) { -@limit <= grant.amount <= @limit }

pub Allowance is Json

pub type Refusal = beyond_limit | no_reason | limit_in_use

pub fn Allowance.new(limit: Margin) -> Allowance {
  claim result.limit == limit and result.grant is none

  Allowance { limit, grant: none }
}

// What's added to the simulator. It's nothing until the engineer has granted something.
pub fn Allowance.amount(self) -> Number {
  claim -@limit <= result <= @limit
  claim if @grant is some(grant) { result == grant.amount } else { result == 0 }

  @grant?.amount else 0
}

pub fn Allowance.permits(self, amount: Number) -> Bool { -@limit <= amount <= @limit }

// A new grant takes the place of the old one, so that several small ones can't add up past the
// limit.
pub fn Allowance.accept(edit self, amount: Number, reason: Str) {
  claim succeeds == (-@limit <= amount <= @limit and not reason.is_blank())
  claim @limit == old @limit
  claim if fails { @grant == old @grant }
  claim if succeeds {
    @grant is some(grant) and grant.amount == amount and grant.reason == reason
  }

  if not @permits(amount) { fail Refusal.beyond_limit }
  if reason.is_blank() { fail Refusal.no_reason }
  @grant = Grant { amount, reason }
}

pub fn Allowance.withdraw(edit self) {
  claim @grant is none and @limit == old @limit

  @grant = none
}

// A limit can't be brought in under an amount that has been granted.
pub fn Allowance.set_limit(edit self, limit: Margin) {
  claim succeeds == (-limit <= (old self).amount() <= limit)
  claim @grant == old @grant
  claim @limit == if succeeds { limit } else { old @limit }

  if @amount().abs() > limit { fail Refusal.limit_in_use }
  @limit = limit
}

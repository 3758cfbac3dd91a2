// Settles the money, given which receipt goes with which charge. The rules about money are claims
// here, and ask little of the matching: only what `Ledger.new` requires.
import time
import ./expenses { Amount, Charge, Money, Paid, Receipt }
import ./policy { Policy, Worth }

// How one charge is divided. `receipt` is a position in the list of receipts.
pub data Split {
  receipt: Size?,
  by_receipt: Amount,
  tip: Amount,
  refunded: Amount = 0,
  unsupported: Amount,
}

pub fn Split.supported(self) -> Money { @by_receipt + @tip + @refunded }

// What becomes of a receipt. One that's `waiting` is said to be on the card, but has no charge yet.
// One that's `held` seems to be paid for already, and needs a person's decision.
pub type Outcome = on_card | held | waiting | reimbursed

// A refund on the statement, and the position of the charge that it's set against.
pub data Refund { line: Charge, cancels: Size? }

// There's a split for each charge, and an outcome for each receipt, at the same position.
pub type Ledger {
  pub readonly policy: Policy,
  pub readonly charges: List<Charge>,
  pub readonly receipts: List<Receipt>,
  pub readonly splits: List<Split>,
  pub readonly outcomes: List<Outcome>,
  pub readonly refunds: List<Refund>,
}
  claim @splits.size == @charges.size and @outcomes.size == @receipts.size

  // Every charge's cents are divided exactly into supported and unsupported amounts.
  claim every at, split in @splits { split.supported() + split.unsupported == @charges[at].amount }

  // A receipt that's matched to the card is never also reimbursed as cash.
  claim every split in @splits {
    if split.receipt is some(at) { at < @outcomes.size and @outcomes[at] is :on_card }
  }

  // A receipt only supports its owner's charges, and only those within the limits on days.
  claim every at, split in @splits {
    if split.receipt is some(receipt) {
      @receipts.get(receipt) is some(paid) and may_support(paid, @charges[at], @policy)
    }
  }

  // Only a hotel bill has several charges.
  claim every second, split in @splits {
    every first in 0..second {
      if split.receipt is some(at) and @splits[first].receipt == at { is_hotel(@receipts, at) }
    }
  }

  claim every split in @splits { is_backed(split, @receipts, @policy) }

  // A receipt never supports more than it's worth, however many pieces it was paid in.
  claim every at, receipt in @receipts { drawn_from(at, @splits) <= most_cents(receipt, @policy) }

  // Nothing is called a tip, or left to a refund or unsupported, while the receipt has money left.
  claim every split in @splits {
    if split.receipt is some(at) and split.tip + split.refunded + split.unsupported > 0 {
      is_used_up(at, @receipts, @splits, @policy)
    }
  }

  // A tip within the limit is never left unsupported.
  claim every split in @splits { has_full_tip(split, @receipts, @policy) }

  // A refunded amount comes from exactly one refund, and each refund names at most one charge.
  claim every at, split in @splits {
    @refunds.count(refund => refund.cancels == at) == if split.refunded > 0 { 1 } else { 0 }
  }

  // A refund only cancels a charge that's already on the same card, and then all that it lacked. It
  // never supports more than its own amount.
  claim every refund in @refunds {
    if refund.cancels is some(at) {
      at < @charges.size
        and follows(refund.line, @charges[at])
        and 0 < @splits[at].refunded <= refund.line.amount
        and @splits[at].unsupported == 0
    }
  }

pub spec fn may_support(receipt: Receipt, charge: Charge, policy: Policy) -> Bool {
  days = time.days_between(receipt.date, charge.posted)
  receipt.employee.key == charge.employee.key
    and (days >= -1 or (receipt.category is :hotel and days >= -policy.deposit_days))
    and (days <= policy.posting_days or days <= policy.late_days)
}

pub spec fn is_hotel(receipts: [Receipt], at: Int) -> Bool {
  receipts.get(at) is some(receipt) and receipt.category is :hotel
}

pub spec fn follows(refund: Charge, charge: Charge) -> Bool {
  refund.employee.key == charge.employee.key and charge.posted <= refund.posted
}

// What isn't refunded needs a receipt. A tip needs a category that allows tips, and has a limit.
spec fn is_backed(split: Split, receipts: [Receipt], policy: Policy) -> Bool {
  at = split.receipt else return split.by_receipt == 0 and split.tip == 0
  at < receipts.size
    and (split.tip == 0 or receipts[at].category is :restaurant | :taxi)
    and split.tip.units * 100 <= split.by_receipt.units * policy.tip
}

// Either nothing is left to explain, or one more cent of tip would pass the limit.
spec fn has_full_tip(split: Split, receipts: [Receipt], policy: Policy) -> Bool {
  at = split.receipt else return true
  receipt = receipts.get(at) else return false
  (split.unsupported == 0 and split.refunded == 0)
    or receipt.category is not :restaurant | :taxi
    or (split.tip.units + 1) * 100 > split.by_receipt.units * policy.tip
}

spec fn most_cents(receipt: Receipt, policy: Policy) -> Int {
  cents = receipt.amount.units
  if receipt.foreign is none { cents } else { cents * (100 + policy.rate_margin) / 100 }
}

spec fn drawn_from(receipt: Int, splits: [Split]) -> Int {
  splits.sum(split => if split.receipt is some(at) and at == receipt {
    split.by_receipt.units
  } else {
    0
  })
}

spec fn is_used_up(at: Int, receipts: [Receipt], splits: [Split], policy: Policy) -> Bool {
  receipts.get(at) is some(receipt) and drawn_from(at, splits) == most_cents(receipt, policy)
}

// `matches` has each charge's receipt, if it has one, and `is_held` has an entry for each receipt.
pub fn Ledger.new(
  policy: Policy,
  take charges: List<Charge>,
  take receipts: List<Receipt>,
  matches: [Size?],
  is_held: [Bool],
) -> Ledger {
  require matches.size == charges.size and is_held.size == receipts.size
  require every found in matches {
    if found is some(at) { at < receipts.size }
  }

  proved require every at, found in matches {
    if found is some(receipt) { may_support(receipts[receipt], charges[at], policy) }
  }

  proved require every second, found in matches {
    every first in 0..second {
      if found is some(at) and matches[first] == at { is_hotel(receipts, at) }
    }
  }

  claim result.charges == old charges
    and result.receipts == old receipts
    and result.policy == policy
    and result.refunds.is_empty()
  claim every at, split in result.splits { split.receipt == matches[at] }

  claim every at, outcome in result.outcomes {
    (outcome is :on_card) == matches.has(at)
      and (outcome is :held) == (is_held[at] and not matches.has(at))
  }

  // A cash receipt is reimbursed unless it's matched or held, and no other receipt is.
  claim every at, outcome in result.outcomes {
    (outcome is :reimbursed)
      == (result.receipts[at].paid is :cash and not matches.has(at) and not is_held[at])
  }

  splits = divide(policy, charges, receipts, matches)
  outcomes = decide(receipts, matches, is_held)
  Ledger { policy, charges, receipts, splits, outcomes, refunds: [] }
}

// A receipt's pieces draw on it in the order that they posted, so any excess falls on the last.
fn divide(policy: Policy, charges: [Charge], receipts: [Receipt], matches: [Size?]) -> List<Split> {
  require matches.size == charges.size
  require every found in matches {
    if found is some(at) { at < receipts.size }
  }

  claim result.size == charges.size
  claim every at, split in result {
    split.receipt == matches[at] and split.supported() + split.unsupported == charges[at].amount
  }

  claim every split in result { is_backed(split, receipts, policy) }
  claim every at, receipt in receipts { drawn_from(at, result) <= most_cents(receipt, policy) }
  claim every split in result {
    if split.receipt is some(at) and split.tip + split.unsupported > 0 {
      is_used_up(at, receipts, result, policy)
    }
  }

  claim every split in result {
    split.refunded == 0 and has_full_tip(split, receipts, policy)
  }

  var splits = List<Split>()
  var left: List<Worth> = receipts.map(receipt => policy.highest_worth(receipt))
  for position, charge in charges {
    invariant every split in splits {
      if split.receipt is some(at) and split.tip + split.unsupported > 0 { left.get(at) == 0 }
    }

    invariant every at, receipt in receipts {
      drawn_from(at, splits) + left[at].units == most_cents(receipt, policy)
    }

    if matches[position] is some(at) {
      by_receipt = min(charge.amount, left[at])
      tip = min(charge.amount - by_receipt, policy.largest_tip(receipts[at], by_receipt))
      left[at] -= by_receipt
      splits.push(Split {
        receipt: at,
        by_receipt,
        tip,
        unsupported: charge.amount - by_receipt - tip,
      })
    } else {
      splits.push(Split { receipt: none, by_receipt: 0, tip: 0, unsupported: charge.amount })
    }
  }

  splits
}

fn decide(receipts: [Receipt], matches: [Size?], is_held: [Bool]) -> List<Outcome> {
  require is_held.size == receipts.size
  require every found in matches {
    if found is some(at) { at < receipts.size }
  }

  claim result.size == receipts.size
  claim every at, outcome in result {
    (outcome is :on_card) == matches.has(at)
      and (outcome is :held) == (is_held[at] and not matches.has(at))
      and (outcome is :reimbursed)
        == (receipts[at].paid is :cash and not matches.has(at) and not is_held[at])
  }

  var outcomes =
    List<Outcome>.filled_by(receipts.size, at => if_unmatched(receipts[at].paid, is_held[at]))
  for found in matches {
    if found is some(at) { outcomes[at] = :on_card }
  }

  outcomes
}

table if_unmatched(paid: Paid, is_held: Bool) -> Outcome {
  _     | true  => :held
  :card | false => :waiting
  :cash | false => :reimbursed
}

// Records a refund, which is unused so far.
pub fn Ledger.add_refund(edit self, line: Charge) {
  claim @refunds == old @refunds + [Refund { line, cancels: none }]
  claim @has_same_matches(old self) and @splits == old @splits

  @refunds.push(Refund { line, cancels: none })
}

// What the charge lacked counts as supported, because the merchant gave it back.
pub fn Ledger.set_against(edit self, refund: Size, charge: Size) {
  require refund < @refunds.size and charge < @charges.size
  proved require @refunds[refund].cancels is none
  proved require follows(@refunds[refund].line, @charges[charge])
  proved require 0 < @splits[charge].unsupported <= @refunds[refund].line.amount

  claim @has_same_matches(old self) and @refunds.size == (old @refunds).size
  claim every at, before in old @refunds {
    @refunds[at] == if at == refund { Refund { ..before, cancels: charge } } else { before }
  }

  claim every at, before in old @splits {
    @splits[at]
      == if at == charge {
        Split { ..before, refunded: before.unsupported, unsupported: 0 }
      } else {
        before
      }
  }

  edit split = @splits[charge]
  split.refunded = split.unsupported
  split.unsupported = 0
  @refunds[refund].cancels = charge
}

// Says that the two differ only in their refunds.
pub spec fn Ledger.has_same_matches(self, other: Ledger) -> Bool {
  @policy == other.policy
    and @charges == other.charges
    and @receipts == other.receipts
    and @outcomes == other.outcomes
    and @splits.size == other.splits.size
    and every at, split in @splits { split.receipt == other.splits[at].receipt }
}

// Returns what the company owes for a receipt.
pub fn Ledger.cash_due(self, receipt: Size) -> Amount {
  require receipt < @receipts.size
  claim if @splits.any(split => split.receipt == receipt) { result == 0 }
  claim if @outcomes[receipt] is :reimbursed {
    result == @receipts[receipt].amount
  } else {
    result == 0
  }

  if @outcomes[receipt] is :reimbursed { @receipts[receipt].amount } else { 0 }
}

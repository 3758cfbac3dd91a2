// Settles the money, given which receipt goes with which charge. The rules about money are claims
// here, and ask little of the matching: only what the ledger's methods require.
import time
import ./expenses { Amount, Charge, Money, Receipt }
import ./names { Name }
import ./policy { Policy, Worth }

// How one charge is divided. `receipt` is a position in the list of receipts.
pub data Split {
  receipt: Size?,
  by_receipt: Amount,
  tip: Amount,
  refunded: Amount = 0,
  unsupported: Amount,
}

pub fn Split.supported(self) -> Money { @by_receipt + @tip + @refunded }

// What becomes of a receipt. One that's `waiting` is said to be on the card, but has no charge yet.
// One that's `held` seems to be paid for already, and needs a person's decision.
pub type Outcome = on_card | held | waiting | reimbursed | rejected

// A refund on the statement, its merchant's name as it's compared, and the position of the charge
// that it's set against.
pub data Refund { line: Charge, merchant: Name, cancels: Size? }

// There's a split for each charge, and an outcome for each receipt, at the same position. Each
// receipt also has its `pieces`, which are its charges' positions, what's `left` of its worth, and
// what's left of the one tip that they share.
pub type Ledger {
  pub readonly policy: Policy,
  pub readonly charges: List<Charge>,
  pub readonly receipts: List<Receipt>,
  pub readonly splits: List<Split>,
  pub readonly outcomes: List<Outcome>,
  pub readonly refunds: List<Refund>,
  pub readonly pieces: List<List<Size>>,
  left: List<Worth>,
  tip_left: List<Worth>,
}
  claim @splits.size == @charges.size and @outcomes.size == @receipts.size
  claim @pieces.size == @receipts.size and @left.size == @receipts.size
  claim @tip_left.size == @receipts.size
  claim every at, split in @splits {
    if split.receipt is some(receipt) { @pieces.get(receipt) is some(own) and own.has(at) }
  }

  claim every receipt, own in @pieces {
    own.all_distinct(at => at)
      and every at in own { at < @splits.size and @splits[at].receipt == receipt }
  }

  claim every at, receipt in @receipts {
    drawn_from(at, @splits) + @left[at].units == most_cents(receipt, @policy)
  }

  claim every at, receipt in @receipts {
    tips_on(at, @splits) + @tip_left[at].units == most_tip(receipt, @policy)
  }

  // A receipt is on the card just if it has a charge. Only a cash one is reimbursed, and it never
  // waits.
  claim every at, outcome in @outcomes {
    (outcome is :on_card) == (@pieces[at].size > 0)
      and if @receipts[at].paid is :cash {
        outcome is not :waiting
      } else {
        outcome is not :reimbursed
      }
  }

  claim every at, outcome in @outcomes {
    outcome is :held or (outcome is :rejected) == @receipts[at].is_rejected()
  }

  // Every charge's cents are divided exactly into supported and unsupported amounts.
  claim every at, split in @splits { split.supported() + split.unsupported == @charges[at].amount }

  // A receipt that's matched to the card is never also reimbursed as cash.
  claim every split in @splits {
    if split.receipt is some(at) { at < @outcomes.size and @outcomes[at] is :on_card }
  }

  // A receipt only supports its owner's charges, and only those within the limits on days, or else
  // those that the clerk gave it.
  claim every at, split in @splits {
    if split.receipt is some(receipt) { may_have(@receipts, receipt, @charges[at], @policy) }
  }

  // Only a hotel bill has several charges, unless the clerk matched them.
  claim every second, split in @splits {
    every first in 0..second {
      if split.receipt is some(at) and @splits[first].receipt == at {
        may_have_several(@receipts, at)
      }
    }
  }

  claim every split in @splits { is_backed(split, @receipts, @policy) }

  // A receipt never supports more than it's worth, however many pieces it was paid in.
  claim every at, receipt in @receipts { drawn_from(at, @splits) <= most_cents(receipt, @policy) }

  // Nor do its charges have more than one allowed tip between them.
  claim every at, receipt in @receipts { tips_on(at, @splits) <= most_tip(receipt, @policy) }

  // Nothing is called a tip, or left to a refund or unsupported, while the receipt has money left.
  claim every split in @splits {
    if split.receipt is some(at) and split.tip + split.refunded + split.unsupported > 0 {
      is_used_up(at, @receipts, @splits, @policy)
    }
  }

  // A tip within the limit is never left unsupported.
  claim every split in @splits {
    if split.receipt is some(at) and split.refunded + split.unsupported > 0 {
      has_full_tip(at, @receipts, @splits, @policy)
    }
  }

  // A refunded amount comes from exactly one refund, and each refund names at most one charge.
  claim every at, split in @splits {
    @refunds.count(refund => refund.cancels == at) == if split.refunded > 0 { 1 } else { 0 }
  }

  // A refund only cancels a charge that's already on the same card, and then all that it lacked. It
  // never supports more than its own amount.
  claim every refund in @refunds {
    if refund.cancels is some(at) {
      at < @charges.size
        and follows(refund.line, @charges[at])
        and 0 < @splits[at].refunded <= refund.line.amount
        and @splits[at].unsupported == 0
    }
  }

// Says that the program may pair the two by itself.
pub spec fn may_support(receipt: Receipt, charge: Charge, policy: Policy) -> Bool {
  days = time.days_between(receipt.date, charge.posted)
  receipt.decision is none
    and not receipt.is_apart_from(charge)
    and receipt.employee.key == charge.employee.key
    and (days >= -1 or (receipt.category is :hotel and days >= -policy.deposit_days))
    and (days <= policy.posting_days or days <= policy.late_days)
}

// Says that the clerk matched this charge with the receipt at `at`, which is its owner's.
pub spec fn is_given(receipts: [Receipt], at: Int, charge: Charge) -> Bool {
  receipts.get(at) is some(receipt)
    and charge.given_to is some(given)
    and given == at
    and receipt.decision is some(:match)
    and receipt.employee.key == charge.employee.key
    and not receipt.is_apart_from(charge)
}

pub spec fn may_have(receipts: [Receipt], at: Int, charge: Charge, policy: Policy) -> Bool {
  is_given(receipts, at, charge)
    or (receipts.get(at) is some(receipt) and may_support(receipt, charge, policy))
}

pub spec fn may_have_several(receipts: [Receipt], at: Int) -> Bool {
  receipts.get(at) is some(receipt)
    and (receipt.category is :hotel or receipt.decision is some(:match))
}

pub spec fn is_hotel(receipts: [Receipt], at: Int) -> Bool {
  receipts.get(at) is some(receipt) and receipt.category is :hotel
}

pub spec fn follows(refund: Charge, charge: Charge) -> Bool {
  refund.employee.key == charge.employee.key and charge.posted <= refund.posted
}

// What isn't refunded needs a receipt. A tip needs a category that allows tips, and has a limit.
// For a decided match, that's the limit on the tip that its charges share.
spec fn is_backed(split: Split, receipts: [Receipt], policy: Policy) -> Bool {
  at = split.receipt else return split.by_receipt == 0 and split.tip == 0
  at < receipts.size
    and (split.tip == 0 or receipts[at].category is :restaurant | :taxi)
    and if receipts[at].decision is some(:match) {
      split.tip.units <= most_tip(receipts[at], policy)
    } else {
      split.tip.units * 100 <= split.by_receipt.units * policy.tip
    }
}

spec fn has_full_tip(at: Int, receipts: [Receipt], splits: [Split], policy: Policy) -> Bool {
  receipts.get(at) is some(receipt) and tips_on(at, splits) == most_tip(receipt, policy)
}

spec fn most_cents(receipt: Receipt, policy: Policy) -> Int {
  cents = receipt.amount.units
  if receipt.foreign is none { cents } else { cents * (100 + policy.rate_margin) / 100 }
}

pub spec fn most_tip(receipt: Receipt, policy: Policy) -> Int {
  if receipt.category is :restaurant | :taxi {
    most_cents(receipt, policy) * policy.tip / 100
  } else {
    0
  }
}

pub spec fn most_with_tip(receipt: Receipt, policy: Policy) -> Int {
  worth = policy.highest_worth(receipt)
  worth.units + policy.largest_tip(receipt, worth).units
}

spec fn drawn_from(receipt: Int, splits: [Split]) -> Int {
  splits.sum(split => if split.receipt is some(at) and at == receipt {
    split.by_receipt.units
  } else {
    0
  })
}

spec fn tips_on(receipt: Int, splits: [Split]) -> Int {
  splits.sum(split => if split.receipt is some(at) and at == receipt { split.tip.units } else { 0 })
}

spec fn is_used_up(at: Int, receipts: [Receipt], splits: [Split], policy: Policy) -> Bool {
  receipts.get(at) is some(receipt) and drawn_from(at, splits) == most_cents(receipt, policy)
}

// `matches` has each charge's receipt, if it has one.
pub fn Ledger.new(
  policy: Policy,
  charges: [Charge],
  receipts: [Receipt],
  matches: [Size?],
) -> Ledger {
  require matches.size == charges.size
  require every found in matches {
    if found is some(at) { at < receipts.size }
  }

  proved require every at, found in matches {
    if found is some(receipt) { may_have(receipts, receipt, charges[at], policy) }
  }

  proved require every second, found in matches {
    every first in 0..second {
      if found is some(at) and matches[first] == at { may_have_several(receipts, at) }
    }
  }

  claim result.charges == charges
    and result.receipts == receipts
    and result.policy == policy
    and result.refunds.is_empty()
  claim every at, split in result.splits { split.receipt == matches[at] }
  claim every outcome in result.outcomes { outcome is not :held }

  var books = Ledger {
    policy,
    charges,
    receipts,
    splits: charges.map(unsupported),
    outcomes: receipts.map(receipt => if_unmatched(receipt)),
    refunds: [],
    pieces: List.filled(receipts.size, List<Size>()),
    left: receipts.map(receipt => policy.highest_worth(receipt)),
    tip_left: receipts.map(receipt => whole_tip(receipt, policy)),
  }

  for charge, found in matches {
    invariant every at, split in books.splits {
      split.refunded == 0
        and if at < charge { split.receipt == matches[at] } else { split.receipt is none }
    }

    if found is some(receipt) { books.add_piece(receipt, charge) }
  }

  books
}

fn unsupported(charge: Charge) -> Split {
  Split { receipt: none, by_receipt: 0, tip: 0, unsupported: charge.amount }
}

fn whole_tip(receipt: Receipt, policy: Policy) -> Worth {
  claim result.units == most_tip(receipt, policy)

  policy.largest_tip(receipt, policy.highest_worth(receipt))
}

fn if_unmatched(receipt: Receipt) -> Outcome {
  if receipt.is_rejected() { return :rejected }
  match receipt.paid {
    :card => :waiting
    :cash => :reimbursed
  }
}

// Says whether all of this charge is still to be accounted for, by a receipt or a refund.
pub fn Ledger.is_open(self, charge: Size) -> Bool {
  split = @splits[charge]
  split.receipt is none and split.unsupported > 0
}

pub fn Ledger.is_on_card(self, receipt: Size) -> Bool { @outcomes[receipt] is :on_card }

// A receipt's pieces draw on it in the order that they're added, so any excess falls on the last.
fn Ledger.add_piece(edit self, receipt: Size, charge: Size) {
  require receipt < @receipts.size and charge < @charges.size
  proved require @splits[charge].receipt is none and @splits[charge].refunded == 0
  proved require may_have(@receipts, receipt, @charges[charge], @policy)
  proved require @outcomes[receipt] is not :on_card or may_have_several(@receipts, receipt)

  claim @has_same_lines(old self) and @refunds == old @refunds
  claim @outcomes[receipt] is :on_card and @splits[charge].receipt == receipt
  claim every at, outcome in @outcomes { at == receipt or outcome == (old @outcomes)[at] }
  claim every at, split in @splits { at == charge or split == (old @splits)[at] }
  claim @left[receipt] == max((old @left)[receipt] - @charges[charge].amount, 0)
  claim @splits[charge].refunded == 0
  claim @splits[charge].unsupported == 0
    or @charges[charge].amount > (old @left)[receipt] + (old @tip_left)[receipt]

  prove if @outcomes[receipt] is not :on_card {
    every split in @splits { split.receipt != receipt }
  }

  prove if @outcomes[receipt] is not :on_card { drawn_from(receipt, @splits) == 0 }
  amount = @charges[charge].amount
  by_receipt = min(amount, @left[receipt])
  tip = min(amount - by_receipt, @tip_left[receipt])
  @left[receipt] -= by_receipt
  @tip_left[receipt] -= tip
  @splits[charge] = Split { receipt, by_receipt, tip, unsupported: amount - by_receipt - tip }
  @pieces[receipt].push(charge)
  @outcomes[receipt] = :on_card
}

// Gives a receipt these charges in place of any that it had. It has to cover them in full.
pub fn Ledger.rematch(edit self, receipt: Size, pieces: [Size]) {
  require receipt < @receipts.size
  proved require @can_rematch(receipt, pieces)

  claim @has_same_lines(old self) and @refunds == old @refunds and @outcomes[receipt] is :on_card
  claim every at, outcome in @outcomes { at == receipt or outcome == (old @outcomes)[at] }
  claim every at, split in @splits {
    if pieces.has(at) {
      split.receipt == receipt and split.unsupported == 0 and split.refunded == 0
    } else if (old @splits)[at].receipt == receipt {
      split == unsupported(@charges[at])
    } else {
      split == (old @splits)[at]
    }
  }

  @unmatch(receipt)
  spec bare = @splits
  for done, charge in pieces {
    invariant (@outcomes[receipt] is :on_card) == (done > 0)
    invariant done > 0 or @left[receipt] == @policy.highest_worth(@receipts[receipt])
    invariant done > 0 or @tip_left[receipt].units == most_tip(@receipts[receipt], @policy)
    invariant if is_hotel(@receipts, receipt) {
      cents_in(pieces[done..], old @charges) <= @left[receipt].units
    }

    invariant every at, split in @splits {
      if pieces[..done].has(at) {
        split.receipt == receipt and split.unsupported == 0 and split.refunded == 0
      } else {
        split == bare[at]
      }
    }

    @add_piece(receipt, charge)
  }
}

pub spec fn Ledger.can_rematch(self, receipt: Size, pieces: [Size]) -> Bool {
  paper = @receipts.get(receipt) else return false
  (pieces.size == 1 or (pieces.size > 1 and paper.category is :hotel))
    and pieces.all_distinct(at => at)
    and cents_in(pieces, @charges) <= most_with_tip(paper, @policy)
    and (every split in @splits { split.receipt != receipt or split.refunded == 0 })
    and every at in pieces {
      at < @charges.size
        and may_support(paper, @charges[at], @policy)
        and (@is_open(at) or @splits[at].receipt == receipt)
    }
}

pub spec fn cents_in(pieces: [Size], charges: [Charge]) -> Int {
  pieces.sum(at => charges.get(at)?.amount.units else 0)
}

fn Ledger.unmatch(edit self, receipt: Size) {
  require receipt < @receipts.size
  proved require every split in @splits { split.receipt != receipt or split.refunded == 0 }

  claim @has_same_lines(old self) and @refunds == old @refunds
  claim @outcomes[receipt] is not :on_card
  claim @left[receipt] == @policy.highest_worth(@receipts[receipt])
  claim @tip_left[receipt].units == most_tip(@receipts[receipt], @policy)
  claim every at, outcome in @outcomes { at == receipt or outcome == (old @outcomes)[at] }
  claim every at, before in old @splits {
    @splits[at] == if before.receipt == receipt { unsupported(@charges[at]) } else { before }
  }

  for done, charge in @pieces[receipt] {
    invariant @splits.size == @charges.size
    invariant every at, before in old @splits {
      @splits[at]
        == if @pieces[receipt][..done].has(at) { unsupported(@charges[at]) } else { before }
    }

    invariant every at in 0..@receipts.size {
      at == receipt or drawn_from(at, @splits) == drawn_from(at, old @splits)
    }

    invariant every at in 0..@receipts.size {
      at == receipt or tips_on(at, @splits) == tips_on(at, old @splits)
    }

    @splits[charge] = unsupported(@charges[charge])
  }

  prove every split in @splits { split.receipt != receipt }
  prove drawn_from(receipt, @splits) == 0
  prove tips_on(receipt, @splits) == 0
  @pieces[receipt] = []
  @left[receipt] = @policy.highest_worth(@receipts[receipt])
  @tip_left[receipt] = whole_tip(@receipts[receipt], @policy)
  @outcomes[receipt] = if_unmatched(@receipts[receipt])
}

// Returns each charge's receipt, if it has one.
pub fn Ledger.paid_by(self) -> List<Size?> {
  claim every at, outcome in @outcomes { result.has(at) == (outcome is :on_card) }

  @splits.map(split => split.receipt)
}

pub fn Ledger.total(self, pieces: [Size]) -> Money {
  claim result.units == cents_in(pieces, @charges)

  pieces.sum(at => @charges[at].amount)
}

// `is_held` has an entry for each receipt.
pub fn Ledger.hold(edit self, is_held: [Bool]) {
  require is_held.size == @receipts.size
  proved require every at, outcome in @outcomes { outcome is not :on_card or not is_held[at] }

  claim @has_same_lines(old self) and @refunds == old @refunds and @splits == old @splits
  claim every at, outcome in @outcomes {
    outcome == if is_held[at] { Outcome.held } else { (old @outcomes)[at] }
  }

  @outcomes =
    List<Outcome>.filled_by(is_held.size, at => if is_held[at] { :held } else { @outcomes[at] })
}

// Records a refund, which is unused so far.
pub fn Ledger.add_refund(edit self, line: Charge, merchant: Name) {
  claim @refunds == old @refunds + [Refund { line, merchant, cancels: none }]
  claim @has_same_matches(old self) and @splits == old @splits

  @refunds.push(Refund { line, merchant, cancels: none })
}

// What the charge lacked counts as supported, because the merchant gave it back.
pub fn Ledger.set_against(edit self, refund: Size, charge: Size) {
  require refund < @refunds.size and charge < @charges.size
  proved require @refunds[refund].cancels is none
  proved require follows(@refunds[refund].line, @charges[charge])
  proved require 0 < @splits[charge].unsupported <= @refunds[refund].line.amount

  claim @has_same_matches(old self) and @refunds.size == (old @refunds).size
  claim every at, before in old @refunds {
    @refunds[at] == if at == refund { Refund { ..before, cancels: charge } } else { before }
  }

  claim every at, before in old @splits {
    @splits[at]
      == if at == charge {
        Split { ..before, refunded: before.unsupported, unsupported: 0 }
      } else {
        before
      }
  }

  edit split = @splits[charge]
  split.refunded = split.unsupported
  split.unsupported = 0
  @refunds[refund].cancels = charge
}

// Says that the two are made from the same files and limits.
pub spec fn Ledger.has_same_lines(self, other: Ledger) -> Bool {
  @policy == other.policy
    and @charges == other.charges
    and @receipts == other.receipts
    and @refunds.size == other.refunds.size
    and every at, refund in @refunds {
      refund.line == other.refunds[at].line and refund.merchant == other.refunds[at].merchant
    }
}

// Says that no step since `earlier` has undone anything. A charge lacks what it did or nothing, and
// only loses its receipt to a refund, and then not one that the clerk gave it.
pub spec fn Ledger.builds_on(self, earlier: Ledger) -> Bool {
  @has_same_lines(earlier) and every at, split in @splits {
    before = earlier.splits[at]
    (split == before or (split.unsupported == 0 and before.refunded == 0))
      and if before.receipt is some(receipt) and split.receipt != receipt {
        split.refunded > 0 and @receipts[receipt].decision is none
      }
  }
}

// Says that the two differ only in their refunds.
pub spec fn Ledger.has_same_matches(self, other: Ledger) -> Bool {
  @policy == other.policy
    and @charges == other.charges
    and @receipts == other.receipts
    and @outcomes == other.outcomes
    and @pieces == other.pieces
    and @splits.size == other.splits.size
    and every at, split in @splits { split.receipt == other.splits[at].receipt }
}

// Returns what the company owes for a receipt.
pub fn Ledger.cash_due(self, receipt: Size) -> Amount {
  require receipt < @receipts.size
  claim if @splits.any(split => split.receipt == receipt) { result == 0 }
  claim if @outcomes[receipt] is :reimbursed {
    result == @receipts[receipt].amount
  } else {
    result == 0
  }

  if @outcomes[receipt] is :reimbursed { @receipts[receipt].amount } else { 0 }
}

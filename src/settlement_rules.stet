// The rules that a settlement keeps. Only claims use these.
part of settlement

// It has the lines and the limits that it was given, and no others.
pub spec fn Settlement.is_made_from(self, rules: Policy, lists: Lists, refunded: [Charge]) -> Bool {
  @books.policy == rules
    and @books.charges == lists.charges
    and @books.receipts == lists.receipts
    and @holds.reasons.size == lists.receipts.size
    and @books.refunds.size == refunded.size
    and every at, refund in @books.refunds {
      refund.line == refunded[at] and refund.merchant == Name(refunded[at].merchant)
    }
}

pub spec fn Settlement.places_refunds_well(self, lists: Lists) -> Bool {
  every refund in @books.refunds {
    refunds.is_well_placed(refund, @books, lists) and refunds.is_explained(refund, @books)
  }
}

// A charge only loses its first receipt to a refund, and then not one that the clerk gave it.
pub spec fn Settlement.only_unmatches_refunded(self, lists: Lists) -> Bool {
  @first_paid_by.size == @books.splits.size and every at, split in @books.splits {
    if @first_paid_by[at] is some(receipt) and split.receipt != receipt {
      split.refunded > 0 and lists.receipts.get(receipt)?.decision is none
    }
  }
}

// A charge has the receipt that the clerk gave it, or else only one that's undecided and not apart
// from it. `justifies_holds` adds that no hold rests on a charge that's apart.
pub spec fn Settlement.obeys_matches_and_aparts(self, lists: Lists) -> Bool {
  lists.charges.size == @books.splits.size and every at, charge in lists.charges {
    found = @books.splits[at].receipt
    (charge.given_to is none or found == charge.given_to)
      and if found is some(paid_by) {
        lists.receipts.get(paid_by) is some(receipt)
          and not receipt.is_apart_from(charge)
          and (receipt.decision is none or found == charge.given_to)
      }
  }
}

pub spec fn Settlement.obeys_verdicts(self, lists: Lists) -> Bool {
  every at, outcome in @books.outcomes {
    match lists.receipts.get(at)?.decision {
      some(:match) => outcome is :on_card
      some(:pay) => outcome is :reimbursed
      some(:reject) => outcome is :rejected
      none => outcome is not :rejected
    }
  }
}

// A hotel bill is never reimbursed beside a charge that it, or a copy that it holds, could take.
pub spec fn Settlement.pays_no_bill_beside_leftover(
  self,
  lists: Lists,
  directory: Directory,
) -> Bool {
  every at in 0..lists.receipts.size {
    leftovers.has_no_leftover(at, @books, lists, directory, @holds.reasons)
  }
}

// A receipt is only reimbursed if no copy of it is, and none is on the card, unless the clerk said
// to pay it or that copy, which then has to be the later one.
pub spec fn Settlement.pays_no_copy_twice(self, lists: Lists, rules: Policy) -> Bool {
  every at, outcome in @books.outcomes {
    every other, others in @books.outcomes {
      if outcome is :reimbursed
          and other != at
          and copies.are_one_purchase(lists, rules, at, other) {
        lists.receipts[at].decision is some(:pay)
          or (lists.receipts[other].decision is some(:pay) and at < other)
          or others is not :reimbursed | :on_card
      }
    }
  }
}

// Nor is it if a copy of it is a matched receipt's second paper.
pub spec fn Settlement.pays_no_copy_of_second_paper(self, lists: Lists, rules: Policy) -> Bool {
  every at, outcome in @books.outcomes {
    every other, hold in @holds.reasons {
      if outcome is :reimbursed
          and copies.are_one_purchase(lists, rules, at, other)
          and lists.receipts[at].decision is none
          and lists.receipts[other].decision is none {
        hold is not some(:second_paper_of(_))
          and not second_papers.fits_by_name(lists, rules, other, @books.paid_by())
      }
    }
  }
}

// Whatever counts as a copy, and whatever is decided, receipts with the same date, price and number
// are never both paid.
pub spec fn Settlement.pays_no_identical_receipts(self, lists: Lists) -> Bool {
  lists.receipts.size == @books.outcomes.size and every at, outcome in @books.outcomes {
    every other, others in @books.outcomes {
      if other != at and show_the_same(lists.receipts[at], lists.receipts[other]) {
        outcome is :held | :waiting | :rejected or others is :held | :waiting | :rejected
      }
    }
  }
}

spec fn show_the_same(a: Receipt, b: Receipt) -> Bool {
  a.number is not none
    and (a.date, a.amount, a.foreign, a.number) == (b.date, b.amount, b.foreign, b.number)
}

// A cash receipt that isn't reimbursed has a reason.
pub spec fn Settlement.explains_unpaid_cash(self, lists: Lists) -> Bool {
  every at, outcome in @books.outcomes {
    if lists.receipts.get(at)?.paid == :cash {
      outcome is :reimbursed | :on_card | :rejected or @holds.reasons.get(at) is some(some(_))
    }
  }
}

// A receipt is only held for a reason that the lists bear out.
pub spec fn Settlement.justifies_holds(self, lists: Lists, rules: Policy) -> Bool {
  every at, hold in @holds.reasons {
    if hold is some(reason) {
      @books.outcomes.get(at) == :held
        and holds.is_justified(reason, at, lists, rules, @books.paid_by(), @holds.second_paper_of)
    }
  }
}

// The charge that makes a receipt a second paper may have been refunded since.
pub spec fn Settlement.justifies_second_papers(self, lists: Lists, rules: Policy) -> Bool {
  every at, found in @holds.second_paper_of {
    if found is some(other) {
      second_papers.is_second_paper(at, other, lists, rules, @books.paid_by())
        or second_papers.is_second_paper(at, other, lists, rules, @first_paid_by)
    }
  }
}

// A petty receipt is only held as a copy of a colleague's petty one if it has the same number.
pub spec fn Settlement.frees_petty_receipts(self, lists: Lists, rules: Policy) -> Bool {
  every at, hold in @holds.reasons {
    if hold is some(:copy_of(other)) and rules.petty is some(limit) {
      lists.receipts.get(at) is some(a)
        and lists.receipts.get(other) is some(b)
        and (a.employee.key == b.employee.key
          or max(a.amount, b.amount) > limit
          or (a.number is not none and a.number == b.number))
    }
  }
}

// The two below are what one pass adds, from which the rules above follow.

spec fn Settlement.began_with(self, matches: [Match?]) -> Bool {
  leftovers.began_with(@books, matches)
    and every at, found in matches { @first_paid_by.get(at) == some(found?.receipt) }
}

// The ledger holds just the receipts that have a reason, and no hold is wrong or missing.
spec fn Settlement.has_right_holds(self, lists: Lists, rules: Policy) -> Bool {
  @holds.are_right(lists, rules, @books.paid_by())
    and @holds.miss_no_slip(lists, rules, @books.paid_by())
    and every at, outcome in @books.outcomes {
      (outcome is :held) == (@holds.reasons.get(at) is some(some(_)))
    }
}

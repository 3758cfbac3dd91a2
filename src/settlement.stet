// Takes the two lists through learning, matching, refunds, holding and leftovers, to a ledger.
import ./copies { Copies }
import ./decisions
import ./leftovers
import ./expenses { Charge, Receipt }
import ./holds { Holds }
import ./learning { Directory }
import ./ledger { Ledger }
import ./lists { Lists }
import ./matching { Match }
import ./names { Name }
import ./policy { Policy }
import ./recharges
import ./refunds
import ./second_papers

// `matches` has an entry for each charge. So has `first_paid_by`, which is the charge's receipt
// from before any receipt moved or took leftovers within its worth.
pub data Settlement {
  books: Ledger,
  matches: List<Match?>,
  holds: Holds,
  first_paid_by: List<Size?>,
}

pub fn settle(rules: Policy, lists: Lists, refunded: [Charge]) -> Settlement {
  proved require decisions.can_be_obeyed(lists)
  claim result.books.charges == lists.charges and result.books.receipts == lists.receipts
  claim result.books.policy == rules and result.holds.reasons.size == lists.receipts.size
  claim result.books.refunds.size == refunded.size and every at, refund in result.books.refunds {
    refund.line == refunded[at] and refund.merchant == Name(refunded[at].merchant)
  }

  claim every refund in result.books.refunds {
    refunds.is_well_placed(refund, result.books, lists)
      and refunds.is_explained(refund, result.books)
  }

  // Every decision is obeyed. A charge has the receipt that it was given, or else only one that's
  // undecided. The claim about holds, below, adds that none rests on a charge that's apart.
  claim every at, charge in lists.charges {
    found = result.books.splits[at].receipt
    (charge.given_to is none or found == charge.given_to)
      and if found is some(receipt) {
        not lists.receipts[receipt].is_apart_from(charge)
          and (lists.receipts[receipt].decision is none or found == charge.given_to)
      }
  }

  claim every at, outcome in result.books.outcomes {
    match lists.receipts[at].decision {
      some(:match) => outcome is :on_card
      some(:pay) => outcome is :reimbursed
      some(:reject) => outcome is :rejected
      none => outcome is not :rejected
    }
  }

  // A hotel bill is never reimbursed beside a charge that it, or a copy that it holds, could take.
  claim every at in 0..lists.receipts.size {
    leftovers.has_no_leftover(
      at,
      result.books,
      lists,
      learning.learn(rules, lists),
      result.holds.reasons,
    )
  }

  // Nobody is paid twice: a receipt is only reimbursed if no copy of it is, and none is on the
  // card, unless the clerk said to pay it or that copy, which then has to be the later one.
  claim every at, outcome in result.books.outcomes {
    every other, others in result.books.outcomes {
      if outcome is :reimbursed
          and other != at
          and copies.are_one_purchase(lists, rules, at, other) {
        lists.receipts[at].decision is some(:pay)
          or (lists.receipts[other].decision is some(:pay) and at < other)
          or others is not :reimbursed | :on_card
      }
    }
  }

  // Nor is it if a copy of it is the bill, slip or piece of a matched receipt.
  claim every at, outcome in result.books.outcomes {
    every other, hold in result.holds.reasons {
      if outcome is :reimbursed
          and lists.receipts[at].decision is none
          and lists.receipts[other].decision is none
          and copies.are_one_purchase(lists, rules, at, other) {
        hold is not some(:second_paper_of(_))
          and not second_papers.fits_by_name(lists, rules, other, result.books.paid_by())
      }
    }
  }

  // Whatever counts as a copy, and whatever is decided, receipts that show the same things are
  // never both paid.
  claim every at, outcome in result.books.outcomes {
    every other, others in result.books.outcomes {
      if other != at and show_the_same(lists.receipts[at], lists.receipts[other]) {
        outcome is :held | :waiting | :rejected or others is :held | :waiting | :rejected
      }
    }
  }

  // Nor does a receipt support more by being submitted again, if it has a number.
  claim copies.has_no_paper_twice(lists, result.books.paid_by())

  // A cash receipt that isn't reimbursed has a reason.
  claim every at, outcome in result.books.outcomes {
    if lists.receipts[at].paid is :cash {
      outcome is :reimbursed | :on_card | :rejected or result.holds.reasons[at] is not none
    }
  }

  // A receipt is only held for a reason that the lists bear out.
  claim every at, hold in result.holds.reasons {
    if hold is some(reason) {
      result.books.outcomes[at] is :held
        and holds.is_justified(
          reason,
          at,
          lists,
          rules,
          result.books.paid_by(),
          result.holds.second_paper_of,
        )
    }
  }

  // If that's another paper's charge, the charge may have been refunded since.
  claim every at, found in result.holds.second_paper_of {
    if found is some(other) {
      second_papers.is_second_paper(at, other, lists, rules, result.books.paid_by())
        or second_papers.is_second_paper(at, other, lists, rules, result.first_paid_by)
    }
  }

  // A petty receipt is only held as a copy of a colleague's petty one if it has the same number.
  claim every at, hold in result.holds.reasons {
    if hold is some(:copy_of(other)) and rules.petty is some(limit) {
      a = lists.receipts[at]
      b = lists.receipts[other]
      a.employee.key == b.employee.key
        or max(a.amount, b.amount) > limit
        or (a.number is not none and a.number == b.number)
    }
  }

  claim result.first_paid_by.size == lists.charges.size and every at, split in result.books.splits {
    result.first_paid_by[at] is none
      or result.first_paid_by[at] == split.receipt
      or split.refunded > 0
  }

  alike = Copies(rules, lists)
  directory = learning.learn(rules, lists)
  var matches = matching.match_all(rules, lists, alike, directory)

  // Being copies goes both ways, petty or not.
  proof copies.is_mutual(lists, rules)

  // A prepaid stay is found last, and leaves part of a charge that may have the best claim to a
  // refund. So the rest is settled again, as if the stay had been matched from the start. Each pass
  // but the last matches another bill for good.
  loop {
    invariant matching.can_be_settled(matches, lists, rules)

    settled = settle_matches(rules, lists, refunded, matches, alike, directory)
    if not leftovers.match_prepaid(
      edit matches,
      settled.books,
      alike,
      directory,
      settled.holds.reasons,
    ) {
      return settled
    }
  }
}

// Takes the matches through refunds, holds and a hotel's smaller leftovers.
fn settle_matches(
  rules: Policy,
  lists: Lists,
  refunded: [Charge],
  take matches: List<Match?>,
  alike: Copies,
  directory: Directory,
) -> Settlement {
  proved require identical(alike.lists, lists) and alike.policy == rules
  proved require matching.can_be_settled(matches, lists, rules)
  claim result.books.charges == lists.charges and result.books.receipts == lists.receipts
  claim result.books.policy == rules and result.holds.reasons.size == lists.receipts.size
  claim result.books.refunds.size == refunded.size and every at, refund in result.books.refunds {
    refund.line == refunded[at] and refund.merchant == Name(refunded[at].merchant)
  }

  claim every refund in result.books.refunds {
    refunds.is_well_placed(refund, result.books, lists)
      and refunds.is_explained(refund, result.books)
  }

  // A charge only loses its first receipt to a refund, and then not one that the clerk gave it.
  claim result.first_paid_by.size == lists.charges.size and every at, split in result.books.splits {
    if result.first_paid_by[at] is some(receipt) and split.receipt != receipt {
      split.refunded > 0 and lists.receipts.get(receipt)?.decision is none
    }
  }

  claim every at, found in old matches { result.first_paid_by.get(at) == some(found?.receipt) }
  claim leftovers.began_with(result.books, old matches)
  claim copies.has_no_paper_twice(lists, result.books.paid_by())
  claim every at, outcome in result.books.outcomes {
    (outcome is :held) == (result.holds.reasons[at] is not none)
  }

  claim result.holds.are_right(lists, rules, result.books.paid_by())
  claim result.holds.miss_no_slip(lists, rules, result.books.paid_by())
  claim every at, found in result.holds.second_paper_of {
    if found is some(other) {
      second_papers.is_second_paper(at, other, lists, rules, result.books.paid_by())
        or second_papers.is_second_paper(at, other, lists, rules, result.first_paid_by)
    }
  }

  first_paid_by = matching.paid_by(matches)
  var books = Ledger(rules, lists.charges, lists.receipts, first_paid_by)
  prove books.paid_by() == first_paid_by

  // Papers are found before any receipt moves, so that one for a refunded charge stays unpaid.
  var held = Holds(alike, directory, books)

  refunds.apply(edit books, lists, refunded)
  recharges.move_receipts(edit books, edit matches, alike, directory)
  held.add_other_cards(alike, directory, books)
  leftovers.match_within_worth(edit books, edit matches, alike, directory, held.reasons)

  // A bill that has just been found on the card may have second papers.
  spec paid_by = books.paid_by()

  // The holds for colleagues' charges still stand, since no leftover was one of those.
  prove every at, hold in held.reasons {
    if hold is some(:on_other_card(charge)) {
      held.reasons.has(:on_other_card(charge))
        and charge < paid_by.size
        and paid_by[charge] is none
        and not paid_by.has(at)
    }
  }

  held.update(alike, directory, books)
  books.hold(held.reasons.map(hold => hold is not none))
  refunds.cancel_overcharges(edit books, lists)

  prove books.paid_by() == paid_by
  prove every at, outcome in books.outcomes { (outcome is :held) == (held.reasons[at] is not none) }
  prove every at in 0..lists.receipts.size { not first_paid_by.has(at) or paid_by.has(at) }

  Settlement { books, matches, holds: held, first_paid_by }
}

// Says that two receipts have the same date, price and number.
spec fn show_the_same(a: Receipt, b: Receipt) -> Bool {
  a.number is not none
    and (a.date, a.amount, a.foreign, a.number) == (b.date, b.amount, b.foreign, b.number)
}

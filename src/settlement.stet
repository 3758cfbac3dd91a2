// Takes the two lists through learning, matching, refunds, holding and deposits, to a ledger.
import ./copies { Copies }
import ./deposits
import ./expenses { Charge, Receipt }
import ./holds { Hold }
import ./learning
import ./ledger { Ledger }
import ./lists { Lists }
import ./matching { Match }
import ./policy { Policy }
import ./recharges
import ./refunds

// `matches` has an entry for each charge, and `holds` for each receipt.
pub data Settlement { books: Ledger, matches: List<Match?>, holds: List<Hold?> }

pub fn settle(rules: Policy, lists: Lists, refunded: [Charge]) -> Settlement {
  claim result.books.charges == lists.charges and result.books.receipts == lists.receipts
  claim result.books.policy == rules and result.holds.size == lists.receipts.size
  claim result.books.refunds.size == refunded.size
    and every at, refund in result.books.refunds { refund.line == refunded[at] }

  claim every refund in result.books.refunds { refunds.is_well_placed(refund, result.books) }

  // Nobody is paid twice: a receipt is only reimbursed if no copy of it is, and none is on the
  // card.
  claim every at, outcome in result.books.outcomes {
    every other, others in result.books.outcomes {
      if outcome is :reimbursed and other != at and copies.are_one_purchase(lists, at, other) {
        others is not :reimbursed and others is not :on_card
      }
    }
  }

  // Whatever counts as a copy, receipts that show the same things are never both paid.
  claim every at, outcome in result.books.outcomes {
    every other, others in result.books.outcomes {
      if other != at and show_the_same(lists.receipts[at], lists.receipts[other]) {
        outcome is :held | :waiting or others is :held | :waiting
      }
    }
  }

  // Nor does a receipt support more by being submitted again, if it has a number.
  claim every first in result.books.splits {
    every second in result.books.splits {
      if first.receipt is some(at) and second.receipt is some(other) {
        not copies.are_one_paper(lists, at, other)
      }
    }
  }

  // A cash receipt that isn't reimbursed has a reason.
  claim every at, outcome in result.books.outcomes {
    if lists.receipts[at].paid is :cash {
      outcome is :reimbursed or outcome is :on_card or result.holds[at] is not none
    }
  }

  // A receipt is only held for a reason that the lists bear out.
  claim every at, hold in result.holds {
    if hold is some(reason) {
      result.books.outcomes[at] is :held
        and holds.is_justified(
          reason,
          at,
          lists,
          rules,
          result.books.splits.map(split => split.receipt),
        )
    }
  }

  alike = Copies(lists)
  directory = learning.learn(rules, lists)
  var matches = matching.match_all(rules, lists, alike, directory)
  var books = Ledger(rules, lists.charges, lists.receipts, matches.map(found => found?.receipt))
  refunds.apply(edit books, lists, refunded)

  // Papers are held before any receipt moves, so that one for a refunded charge stays unpaid.
  var held = List<Hold?>.filled(lists.receipts.size, none)
  holds.add_second_papers(edit held, rules, alike, directory, books.paid_by())
  recharges.move_receipts(edit books, edit matches, alike, directory)
  holds.add_other_cards(edit held, rules, lists, directory, books.paid_by())
  books.hold(held.map(hold => hold is not none))
  deposits.match_leftovers(edit books, edit matches, lists, directory, held)

  // A bill that has just been found on the card may have other papers.
  holds.add_second_papers(edit held, rules, alike, directory, books.paid_by())
  books.hold(held.map(hold => hold is not none))
  refunds.cancel_overcharges(edit books, lists)

  Settlement { books, matches, holds: held }
}

// Says that two receipts have the same date, price and number.
spec fn show_the_same(a: Receipt, b: Receipt) -> Bool {
  a.number is not none
    and (a.date, a.amount, a.foreign, a.number) == (b.date, b.amount, b.foreign, b.number)
}

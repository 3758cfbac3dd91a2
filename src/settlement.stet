// Takes the two lists through learning, matching, refunds, holding and leftovers, to a ledger.
part settlement_rules

import ./copies { Copies }
import ./decisions
import ./expenses { Charge, Receipt }
import ./holds { Holds }
import ./learning { Directory }
import ./ledger { Ledger }
import ./leftovers
import ./lists { Lists }
import ./matching { Match }
import ./names { Name }
import ./policy { Policy }
import ./recharges
import ./refunds
import ./second_papers

// `matches` has an entry for each charge. So has `first_paid_by`, which is the charge's receipt
// from before any receipt moved or took leftovers within its worth.
pub data Settlement {
  books: Ledger,
  matches: List<Match?>,
  holds: Holds,
  first_paid_by: List<Size?>,
}

// settlement_rules.stet spells out each of these claims.
pub fn settle(rules: Policy, lists: Lists, refunded: [Charge]) -> Settlement {
  proved require decisions.can_be_obeyed(lists)
  claim result.is_made_from(rules, lists, refunded)
  claim result.places_refunds_well(lists)
  claim result.only_unmatches_refunded(lists)
  claim result.obeys_matches_and_aparts(lists)
  claim result.obeys_verdicts(lists)
  claim result.pays_no_bill_beside_leftover(lists, learning.learn(rules, lists))
  claim result.pays_no_copy_twice(lists, rules)
  claim result.pays_no_copy_of_second_paper(lists, rules)
  claim result.pays_no_identical_receipts(lists)
  claim copies.has_no_paper_twice(lists, result.books.paid_by())
  claim result.explains_unpaid_cash(lists)
  claim result.justifies_holds(lists, rules)
  claim result.justifies_second_papers(lists, rules)
  claim result.frees_petty_receipts(lists, rules)

  alike = Copies(rules, lists)
  directory = learning.learn(rules, lists)
  var matches = matching.match_all(alike, directory)

  // Being copies goes both ways, petty or not.
  proof copies.is_mutual(lists, rules)

  // A prepaid stay is found last, and leaves part of a charge that may have the best claim to a
  // refund. So the rest is settled again, as if the stay had been matched from the start. Each pass
  // but the last matches another bill for good.
  loop {
    invariant matching.can_be_settled(matches, lists, rules)

    settled = settle_matches(matches, refunded, alike, directory)
    held = settled.holds.reasons
    if not leftovers.match_prepaid(edit matches, settled.books, alike, directory, held) {
      return settled
    }
  }
}

// Takes the matches through refunds, holds and a hotel's smaller leftovers.
fn settle_matches(
  take matches: List<Match?>,
  refunded: [Charge],
  alike: Copies,
  directory: Directory,
) -> Settlement {
  proved require matching.can_be_settled(matches, alike.lists, alike.policy)
  claim result.is_made_from(alike.policy, alike.lists, refunded)
  claim result.places_refunds_well(alike.lists)
  claim result.only_unmatches_refunded(alike.lists)
  claim result.began_with(old matches)
  claim copies.has_no_paper_twice(alike.lists, result.books.paid_by())
  claim result.has_right_holds(alike.lists, alike.policy)
  claim result.justifies_second_papers(alike.lists, alike.policy)

  lists = alike.lists
  first_paid_by = matching.paid_by(matches)
  var books = Ledger(alike.policy, lists.charges, lists.receipts, first_paid_by)
  prove books.paid_by() == first_paid_by

  // Second papers are found before any receipt moves, so that one for a refunded charge stays
  // unpaid.
  var held = Holds(alike, directory, books)

  refunds.apply(edit books, lists, refunded)
  recharges.move_receipts(edit books, edit matches, alike, directory)
  held.add_other_cards(alike, directory, books)
  leftovers.match_within_worth(edit books, edit matches, alike, directory, held.reasons)

  // A bill that has just been found on the card may have copies and second papers.
  spec paid_by = books.paid_by()
  held.update(alike, directory, books)
  books.hold(held.reasons.map(hold => hold is not none))
  refunds.cancel_overcharges(edit books, lists)

  prove books.paid_by() == paid_by
  prove every at, outcome in books.outcomes { (outcome is :held) == (held.reasons[at] is not none) }
  prove every at in 0..lists.receipts.size { not first_paid_by.has(at) or paid_by.has(at) }

  Settlement { books, matches, holds: held, first_paid_by }
}

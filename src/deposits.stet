// A hotel bill that no round matched may still be partly on the card, as when only its deposit was
// charged. This gives it the hotel's charges that are left, so that it isn't paid in full as cash.
import ./expenses { Money }
import ./holds { Hold }
import ./learning { Directory }
import ./ledger { Ledger }
import ./lists { Lists }
import ./matching { Match }
import ./policy

// Earlier bills choose first. `matches` has an entry for each charge, and `held` for each receipt.
pub fn match_leftovers(
  edit books: Ledger,
  edit matches: List<Match?>,
  lists: Lists,
  directory: Directory,
  held: [Hold?],
) {
  var holding = Set<Size>()
  for hold in held {
    if hold is some(:on_other_card(charge)) { _ = holding.add(charge) }
  }

  for at, bill in lists.receipts {
    if bill.category is not :hotel or books.outcomes[at] is :on_card | :held { continue }
    leftovers = lists.charges_in_reach(bill, books.policy).filter(charge => {
      books.is_open(charge)
        and not holding.has(charge)
        and directory.agrees(lists.charge_names[charge], lists.receipt_names[at])
    })

    pieces = nearest_that_fit(books, at, leftovers)
    if pieces.is_empty() { continue }
    books.rematch(at, pieces)
    for piece in pieces {
      matches[piece] = Match { receipt: at, basis: :partial_pieces, twin: none }
    }
  }
}

// Goes outward from check-out, and skips any charge that would take the total past the bill's
// worth.
fn nearest_that_fit(books: Ledger, bill_at: Size, charges: [Size]) -> List<Size> {
  bill = books.receipts[bill_at]
  var pieces = List<Size>(), left: Money = books.policy.highest_worth(bill)
  for charge in charges.sorted_by(at => (policy.delay(bill, books.charges[at]).abs(), at)) {
    amount = books.charges[charge].amount
    if amount > left { continue }
    left -= amount
    pieces.push(charge)
  }

  pieces
}

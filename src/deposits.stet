// A hotel bill that no round matched may still be partly on the card, as when only its deposit was
// charged. This gives it the hotel's charges that are left, so that it isn't paid in full as cash.
import ./copies { Copies }
import ./expenses { Money }
import ./holds { Hold }
import ./learning { Directory }
import ./ledger { Ledger }
import ./lists { Lists }
import ./matching { Match }
import ./policy

// Earlier bills choose first. `matches` has an entry for each charge, and `held` for each receipt.
pub fn match_leftovers(
  edit books: Ledger,
  edit matches: List<Match?>,
  alike: Copies,
  directory: Directory,
  held: [Hold?],
) {
  proved require alike.lists.charges == books.charges and alike.lists.receipts == books.receipts
  claim books.builds_on(old books) and books.refunds == (old books).refunds
  claim respects_holds(books, old books, held)

  lists = alike.lists
  holding = charges_holding(held)
  for at, bill in lists.receipts {
    invariant books.builds_on(old books) and books.refunds == (old books).refunds
    invariant respects_holds(books, old books, held)

    if bill.category is not :hotel or books.outcomes[at] is :on_card { continue }
    leftovers = lists.charges_in_reach(bill, books.policy).filter(charge => {
      books.is_open(charge)
        and not holding.has(charge)
        and directory.agrees(lists.charge_names[charge], lists.receipt_names[at])
    })

    pieces = nearest_that_fit(books, at, leftovers)
    if pieces.is_empty() or not may_take(books, at, alike, held) { continue }
    books.rematch(at, pieces)
    for piece in pieces {
      matches[piece] = Match { receipt: at, basis: :partial_pieces, twin: none }
    }
  }
}

// A bill may take leftovers if it would be reimbursed or left waiting. So may one that's only held
// because such a copy comes first, since the charge may be on either's card. Only one of them does.
fn may_take(books: Ledger, at: Size, alike: Copies, held: [Hold?]) -> Bool {
  same = alike.copies_of(at)
  if same.any(other => books.outcomes[other] is :on_card) { return false }
  match held[at] {
    none => true
    some(:copy_of(original)) => books.outcomes[original] is not :on_card
      and same.any(
        other => held[other] is none and books.receipts[other].paid == books.receipts[at].paid
      )
    some(_) => false
  }
}

// Says that if this is a hotel bill that's reimbursed or waiting, or is held as the copy of one
// that's reimbursed, something accounts for every charge from that hotel of up to twice its worth.
pub spec fn has_no_leftover(
  bill_at: Int,
  books: Ledger,
  lists: Lists,
  directory: Directory,
  held: [Hold?],
) -> Bool {
  bill = books.receipts.get(bill_at) else return false
  hotel = lists.receipt_names.get(bill_at) else return false
  is_off_card = books.outcomes[bill_at] is not :on_card | :held
    or (held.get(bill_at) is some(some(:copy_of(first)))
      and books.outcomes.get(first) == :reimbursed)
  if bill.category is not :hotel or not is_off_card { return true }

  every at, charge in books.charges {
    if ledger.may_support(bill, charge, books.policy)
        and 0 < charge.amount.units <= 2 * books.policy.highest_worth(bill).units
        and lists.charge_names.get(at) is some(name)
        and directory.agrees(name, hotel) {
      books.splits[at].receipt is not none
        or books.splits[at].refunded > 0
        or held.has(:on_other_card(at))
    }
  }
}

// Says that receipts have only gone onto the card, and that no hold for a charge has lost its
// receipt or that charge.
spec fn respects_holds(books: Ledger, earlier: Ledger, held: [Hold?]) -> Bool {
  (every at, before in earlier.outcomes {
    books.outcomes.get(at) == before
      or (held.get(at) is some(none | some(:copy_of(_))) and books.outcomes.get(at) == :on_card)
  })
    and every at, before in earlier.splits {
      books.splits.get(at) == before or not held.has(:on_other_card(at))
    }
}

// Returns the charges that hold a colleague's receipt.
fn charges_holding(held: [Hold?]) -> Set<Size> {
  claim every at: Size { result.has(at) == held.has(:on_other_card(at)) }

  var charges = Set<Size>()
  for hold in held {
    if hold is some(:on_other_card(charge)) { _ = charges.add(charge) }
  }

  charges
}

// Goes outward from check-out, and skips any charge that would take the total past the bill's
// worth.
fn nearest_that_fit(books: Ledger, bill_at: Size, charges: [Size]) -> List<Size> {
  require bill_at < books.receipts.size
  proved require charges.all_distinct(at => at) and every at in charges { at < books.charges.size }
  spec worth = books.policy.highest_worth(books.receipts[bill_at])
  claim result.all_distinct(at => at) and every at in result { charges.has(at) }
  claim ledger.cents_in(result, books.charges) <= worth.units
  claim if result.is_empty() {
    every at in charges { books.charges[at].amount > worth }
  }

  bill = books.receipts[bill_at]
  var pieces = List<Size>(), left: Money = books.policy.highest_worth(bill)
  nearest = charges.sorted_by(at => (policy.delay(bill, books.charges[at]).abs(), at))
  for done, charge in nearest {
    invariant left >= 0 and ledger.cents_in(pieces, books.charges) + left.units == worth.units
    invariant pieces.all_distinct(at => at) and every at in pieces { nearest[..done].has(at) }
    invariant if pieces.is_empty() {
      every at in nearest[..done] { books.charges[at].amount > worth }
    }

    amount = books.charges[charge].amount
    if amount > left { continue }
    left -= amount
    pieces.push(charge)
  }

  pieces
}

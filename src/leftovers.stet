// A hotel bill that no round matched may still be on the card, as when only its deposit was
// charged, or it was prepaid for more. This gives it the hotel's charges that are left, so that it
// isn't paid in full as cash.
part leftover_rules

import ./copies { Copies }
import ./expenses { Money }
import ./holds { Hold }
import ./learning { Directory }
import ./ledger { Ledger }
import ./lists { Lists }
import ./matching { Match }
import ./policy

// Every bill has the charges that fit within its worth, before any has a larger one.
type Pass = within_worth | prepaid

// A bill, and the leftover charges that it takes.
data Pick { bill: Size, charges: List<Size> }

// Gives each bill the leftovers that fit within its worth. `matches` has an entry for each charge,
// and `held` for each receipt.
pub fn match_within_worth(
  edit books: Ledger,
  edit matches: List<Match?>,
  alike: Copies,
  directory: Directory,
  held: [Hold?],
) {
  proved require alike.lists.charges == books.charges and alike.lists.receipts == books.receipts
  proved require copies.has_no_paper_twice(alike.lists, books.paid_by())
  claim books.builds_on(old books) and books.refunds == (old books).refunds
  claim respects_holds(books, old books, held)
    and copies.has_no_paper_twice(alike.lists, books.paid_by())

  picks = choose(:within_worth, books, alike, directory, held)
  for done, pick in picks {
    invariant books.builds_on(old books) and books.refunds == (old books).refunds
    invariant respects_holds(books, old books, held)
    invariant copies.has_no_paper_twice(alike.lists, books.paid_by())
    invariant every at in done..picks.size {
      is_allowed(picks[at], :within_worth, books, alike.lists, held)
    }

    books.rematch(pick.bill, pick.charges)
    for charge in pick.charges { matches[charge] = leftover_match(pick.bill) }
  }
}

// Gives each bill that's still free one larger leftover, and says whether any took one. That may
// change which charge a refund is for, so they're only added to the `matches` that the books began
// with, to be settled again.
pub fn match_prepaid(
  edit matches: List<Match?>,
  books: Ledger,
  alike: Copies,
  directory: Directory,
  held: [Hold?],
) -> Bool {
  proved require alike.lists.charges == books.charges and alike.lists.receipts == books.receipts
  proved require matching.can_be_settled(matches, alike.lists, books.policy)
  proved require began_with(books, matches)
  claim matching.can_be_settled(matches, alike.lists, books.policy)
  claim result or leaves_none_over(books.receipts.size, books, alike, directory, held)

  picks = choose(:prepaid, books, alike, directory, held)
  for done, pick in picks {
    invariant matching.can_be_settled(matches, alike.lists, books.policy)
    invariant every at, found in matches {
      if found is some(made) {
        (books.is_on_card(made.receipt) and not books.is_open(at)) or any earlier in 0..done {
          picks[earlier].bill == made.receipt and picks[earlier].charges.has(at)
        }
      }
    }

    [charge] = pick.charges else panic("a stay is prepaid with one charge")
    matches[charge] = leftover_match(pick.bill)
  }

  not picks.is_empty()
}

// Lets each hotel bill that's off the card choose its leftovers, from the earliest bill.
fn choose(
  pass: Pass,
  books: Ledger,
  alike: Copies,
  directory: Directory,
  held: [Hold?],
) -> List<Pick> {
  proved require alike.lists.charges == books.charges and alike.lists.receipts == books.receipts
  claim every pick in result { is_allowed(pick, pass, books, alike.lists, held) }
  claim are_apart(result, alike.lists)
  claim if pass is :prepaid and result.is_empty() {
    leaves_none_over(books.receipts.size, books, alike, directory, held)
  }

  var picks = List<Pick>(), taken = charges_holding(held)
  var is_matched = books.outcomes.map(outcome => outcome is :on_card)
  for at, bill in books.receipts {
    invariant every pick in picks {
      pick.bill < at and is_allowed(pick, pass, books, alike.lists, held)
    }

    invariant are_apart(picks, alike.lists)
    invariant is_matched.size == books.receipts.size and every receipt, is_marked in is_matched {
      is_marked == (books.is_on_card(receipt) or any pick in picks { pick.bill == receipt })
    }

    invariant every charge: Size {
      taken.has(charge)
        == (held.has(:on_other_card(charge)) or any pick in picks { pick.charges.has(charge) })
    }

    invariant if pass is :prepaid and picks.is_empty() {
      leaves_none_over(at, books, alike, directory, held)
    }

    if bill.category is not :hotel or is_matched[at] { continue }
    open = within_reach(books, at, alike.lists, directory, taken)
    charges = match pass {
      :within_worth => that_fit(books, at, open)
      :prepaid => first_prepayment(books, at, open)
    }

    if charges.is_empty() or not may_take(at, is_matched, alike, held) { continue }
    is_matched[at] = true
    taken.extend(charges)
    picks.push(Pick { bill: at, charges })
  }

  picks
}

fn leftover_match(bill: Size) -> Match {
  Match { receipt: bill, basis: :partial_pieces, twin: none }
}

// Returns the open charges from this bill's hotel that aren't `taken`, going outward from
// check-out.
fn within_reach(
  books: Ledger,
  bill_at: Size,
  lists: Lists,
  directory: Directory,
  taken: Set<Size>,
) -> List<Size> {
  require bill_at < books.receipts.size
  proved require lists.charges == books.charges and lists.receipts == books.receipts
  claim result.all_distinct(at => at) and every at in result { at < books.charges.size }
  claim every at, charge in books.charges {
    result.has(at)
      == (ledger.may_support(books.receipts[bill_at], charge, books.policy)
        and books.is_open(at)
        and not taken.has(at)
        and directory.agrees(lists.charge_names[at], lists.receipt_names[bill_at]))
  }

  bill = books.receipts[bill_at]
  open = lists.charges_in_reach(bill, books.policy).filter(at => {
    books.is_open(at)
      and not taken.has(at)
      and directory.agrees(lists.charge_names[at], lists.receipt_names[bill_at])
  })

  open.sorted_by(at => (policy.delay(bill, books.charges[at]).abs(), at))
}

// A bill may take leftovers if it would be reimbursed or left waiting. So may one that's only held
// because such a copy comes first, since the charge may be on either's card. Only one of them does.
fn may_take(at: Size, is_matched: [Bool], alike: Copies, held: [Hold?]) -> Bool {
  receipts = alike.lists.receipts
  same = alike.copies_of(at)
  if same.any(other => is_matched[other]) { return false }
  match held[at] {
    none => true
    some(:copy_of(original)) => not is_matched[original]
      and same.any(other => held[other] is none and receipts[other].paid == receipts[at].paid)
    some(_) => false
  }
}

// Returns the charges that hold a colleague's receipt.
fn charges_holding(held: [Hold?]) -> Set<Size> {
  claim every at: Size { result.has(at) == held.has(:on_other_card(at)) }

  var charges = Set<Size>()
  for hold in held {
    if hold is some(:on_other_card(charge)) { _ = charges.add(charge) }
  }

  charges
}

// Skips any charge that would take the total past the bill's worth.
fn that_fit(books: Ledger, bill_at: Size, charges: [Size]) -> List<Size> {
  require bill_at < books.receipts.size
  proved require charges.all_distinct(at => at) and every at in charges { at < books.charges.size }
  spec worth = books.policy.highest_worth(books.receipts[bill_at])
  claim result.all_distinct(at => at) and every at in result { charges.has(at) }
  claim ledger.cents_in(result, books.charges) <= worth.units
  claim if result.is_empty() {
    every at in charges { books.charges[at].amount > worth }
  }

  var pieces = List<Size>(), left: Money = books.policy.highest_worth(books.receipts[bill_at])
  for done, charge in charges {
    invariant left >= 0 and ledger.cents_in(pieces, books.charges) + left.units == worth.units
    invariant pieces.all_distinct(at => at) and every at in pieces { charges[..done].has(at) }

    amount = books.charges[charge].amount
    if amount > left { continue }
    left -= amount
    pieces.push(charge)
  }

  pieces
}

// Returns just the first of these charges that the stay could have been prepaid with, if any.
fn first_prepayment(books: Ledger, bill_at: Size, charges: [Size]) -> List<Size> {
  most = books.policy.largest_prepayment(books.receipts[bill_at])
  charge = charges.first_where(at => books.charges[at].amount <= most) else return []
  [charge]
}

// A hotel bill that no round matched may still be on the card, as when only its deposit was
// charged, or it was prepaid for more. This gives it the hotel's charges that are left, so that it
// isn't paid in full as cash.
import ./copies { Copies }
import ./expenses { Money }
import ./holds { Hold }
import ./learning { Directory }
import ./ledger { Ledger }
import ./lists { Lists }
import ./matching { Match }
import ./policy

// Earlier bills choose first. `matches` has an entry for each charge, and `held` for each receipt.
pub fn match_leftovers(
  edit books: Ledger,
  edit matches: List<Match?>,
  alike: Copies,
  directory: Directory,
  held: [Hold?],
) {
  proved require alike.lists.charges == books.charges and alike.lists.receipts == books.receipts
  proved require has_no_paper_twice(books, alike.lists)
  claim books.builds_on(old books) and books.refunds == (old books).refunds
  claim respects_holds(books, old books, held) and has_no_paper_twice(books, alike.lists)

  holding = charges_holding(held)
  var is_matched = books.outcomes.map(outcome => outcome is :on_card)
  for at, bill in alike.lists.receipts {
    invariant books.builds_on(old books) and books.refunds == (old books).refunds
    invariant respects_holds(books, old books, held) and has_no_paper_twice(books, alike.lists)
    invariant is_matched.size == books.outcomes.size
      and every receipt, outcome in books.outcomes { is_matched[receipt] == (outcome is :on_card) }

    if bill.category is not :hotel or is_matched[at] { continue }
    pieces = that_fit(books, at, leftovers(books, at, alike.lists, directory, holding))
    if pieces.is_empty() or not may_take(at, is_matched, alike, held) { continue }
    books.rematch(at, pieces)
    is_matched[at] = true
    for piece in pieces { matches[piece] = leftover_match(at) }
  }
}

// Gives each bill that's still free one leftover charge of up to twice its worth, and says whether
// any took one. They're added to the `matches` that the books began with, to be settled again.
pub fn match_prepaid(
  edit matches: List<Match?>,
  books: Ledger,
  alike: Copies,
  directory: Directory,
  held: [Hold?],
) -> Bool {
  proved require alike.lists.charges == books.charges and alike.lists.receipts == books.receipts
  proved require matching.can_be_settled(matches, alike.lists, books.policy)
  proved require began_with(books, matches)
  claim matching.can_be_settled(matches, alike.lists, books.policy)
  claim result or every at, _ in books.receipts {
    if is_free(at, books, alike, held) { is_accounted_for(at, books, alike.lists, directory, held) }
  }

  var taken = charges_holding(held), has_added = false
  var is_matched = books.outcomes.map(outcome => outcome is :on_card)
  for at, bill in alike.lists.receipts {
    invariant matching.can_be_settled(matches, alike.lists, books.policy)
    invariant is_matched.size == books.receipts.size
    invariant every charge, found in matches {
      if found is some(made) {
        is_matched[made.receipt] and (taken.has(charge) or not books.is_open(charge))
      }
    }

    invariant has_added
      or (every receipt, outcome in books.outcomes { is_matched[receipt] == (outcome is :on_card) })
    invariant has_added
      or every charge: Size { taken.has(charge) == held.has(:on_other_card(charge)) }
    invariant has_added or every done in 0..at {
      if is_free(done, books, alike, held) {
        is_accounted_for(done, books, alike.lists, directory, held)
      }
    }

    if bill.category is not :hotel or is_matched[at] { continue }
    most = books.policy.highest_worth(bill) * 2
    open = leftovers(books, at, alike.lists, directory, taken)
    charge = open.first_where(found => books.charges[found].amount <= most) else continue
    if not may_take(at, is_matched, alike, held) { continue }
    matches[charge] = leftover_match(at)
    is_matched[at] = true
    _ = taken.add(charge)
    has_added = true
  }

  has_added
}

fn leftover_match(bill: Size) -> Match {
  Match { receipt: bill, basis: :partial_pieces, twin: none }
}

// Returns the open charges from this bill's hotel that aren't `taken`, going outward from
// check-out.
fn leftovers(
  books: Ledger,
  bill_at: Size,
  lists: Lists,
  directory: Directory,
  taken: Set<Size>,
) -> List<Size> {
  require bill_at < books.receipts.size
  proved require lists.charges == books.charges and lists.receipts == books.receipts
  claim result.all_distinct(at => at) and every at in result { at < books.charges.size }
  claim every at, charge in books.charges {
    result.has(at)
      == (ledger.may_support(books.receipts[bill_at], charge, books.policy)
        and books.is_open(at)
        and not taken.has(at)
        and directory.agrees(lists.charge_names[at], lists.receipt_names[bill_at]))
  }

  bill = books.receipts[bill_at]
  open = lists.charges_in_reach(bill, books.policy).filter(at => {
    books.is_open(at)
      and not taken.has(at)
      and directory.agrees(lists.charge_names[at], lists.receipt_names[bill_at])
  })

  open.sorted_by(at => (policy.delay(bill, books.charges[at]).abs(), at))
}

// A bill may take leftovers if it would be reimbursed or left waiting. So may one that's only held
// because such a copy comes first, since the charge may be on either's card. Only one of them does.
fn may_take(at: Size, is_matched: [Bool], alike: Copies, held: [Hold?]) -> Bool {
  receipts = alike.lists.receipts
  same = alike.copies_of(at)
  if same.any(other => is_matched[other]) { return false }
  match held[at] {
    none => true
    some(:copy_of(original)) => not is_matched[original]
      and same.any(other => held[other] is none and receipts[other].paid == receipts[at].paid)
    some(_) => false
  }
}

// Says that if this is a hotel bill that's reimbursed or waiting, or is held as the copy of one
// that's reimbursed, it has no leftover charge.
pub spec fn has_no_leftover(
  bill_at: Int,
  books: Ledger,
  lists: Lists,
  directory: Directory,
  held: [Hold?],
) -> Bool {
  outcome = books.outcomes.get(bill_at) else return false
  is_off_card = outcome is not :on_card | :held
    or (held.get(bill_at) is some(some(:copy_of(first)))
      and books.outcomes.get(first) == :reimbursed)
  not is_off_card or is_accounted_for(bill_at, books, lists, directory, held)
}

// Says that if this is a hotel bill, something accounts for every charge from that hotel of up to
// twice its worth.
spec fn is_accounted_for(
  bill_at: Int,
  books: Ledger,
  lists: Lists,
  directory: Directory,
  held: [Hold?],
) -> Bool {
  bill = books.receipts.get(bill_at) else return false
  hotel = lists.receipt_names.get(bill_at) else return false
  bill.category is not :hotel or every at, charge in books.charges {
    if ledger.may_support(bill, charge, books.policy)
        and 0 < charge.amount.units <= 2 * books.policy.highest_worth(bill).units
        and lists.charge_names.get(at) is some(name)
        and directory.agrees(name, hotel) {
      books.splits[at].receipt is not none
        or books.splits[at].refunded > 0
        or held.has(:on_other_card(at))
    }
  }
}

// Says that neither this receipt nor a copy is on the card, and that it's unheld, or is held as the
// copy of an unheld one that's marked the same way.
spec fn is_free(at: Int, books: Ledger, alike: Copies, held: [Hold?]) -> Bool {
  receipt = books.receipts.get(at) else return false
  (every other, outcome in books.outcomes {
    if other == at or copies.are_one_purchase(alike.lists, alike.policy, at, other) {
      outcome is not :on_card
    }
  })
    and match held.get(at) {
      some(none) => true
      some(some(:copy_of(first))) => copies.are_one_purchase(alike.lists, alike.policy, at, first)
        and held.get(first) == some(none)
        and books.receipts.get(first)?.paid == receipt.paid
      else => false
    }
}

// Says that no two copies with the same number are on the card.
pub spec fn has_no_paper_twice(books: Ledger, lists: Lists) -> Bool {
  every at, outcome in books.outcomes {
    every other, others in books.outcomes {
      if outcome is :on_card and others is :on_card { not copies.are_one_paper(lists, at, other) }
    }
  }
}

// Says that each of these matches' receipts is still on the card, and that its charge isn't open.
pub spec fn began_with(books: Ledger, matches: [Match?]) -> Bool {
  matches.size == books.charges.size and every at, found in matches {
    if found is some(made) {
      books.outcomes.get(made.receipt) == :on_card and not books.is_open(at)
    }
  }
}

// Says that receipts have only gone onto the card, and that no hold for a charge has lost its
// receipt or that charge.
spec fn respects_holds(books: Ledger, earlier: Ledger, held: [Hold?]) -> Bool {
  (every at, before in earlier.outcomes {
    books.outcomes.get(at) == before
      or (held.get(at) is some(none | some(:copy_of(_))) and books.outcomes.get(at) == :on_card)
  })
    and every at, before in earlier.splits {
      books.splits.get(at) == before or not held.has(:on_other_card(at))
    }
}

// Returns the charges that hold a colleague's receipt.
fn charges_holding(held: [Hold?]) -> Set<Size> {
  claim every at: Size { result.has(at) == held.has(:on_other_card(at)) }

  var charges = Set<Size>()
  for hold in held {
    if hold is some(:on_other_card(charge)) { _ = charges.add(charge) }
  }

  charges
}

// Skips any charge that would take the total past the bill's worth.
fn that_fit(books: Ledger, bill_at: Size, charges: [Size]) -> List<Size> {
  require bill_at < books.receipts.size
  proved require charges.all_distinct(at => at) and every at in charges { at < books.charges.size }
  spec worth = books.policy.highest_worth(books.receipts[bill_at])
  claim result.all_distinct(at => at) and every at in result { charges.has(at) }
  claim ledger.cents_in(result, books.charges) <= worth.units
  claim if result.is_empty() {
    every at in charges { books.charges[at].amount > worth }
  }

  var pieces = List<Size>(), left: Money = books.policy.highest_worth(books.receipts[bill_at])
  for done, charge in charges {
    invariant left >= 0 and ledger.cents_in(pieces, books.charges) + left.units == worth.units
    invariant pieces.all_distinct(at => at) and every at in pieces { charges[..done].has(at) }

    amount = books.charges[charge].amount
    if amount > left { continue }
    left -= amount
    pieces.push(charge)
  }

  pieces
}

// What it means for hotel bills to have had their leftovers. Only claims use these.
part of leftovers

// Says that if this is a hotel bill that's reimbursed or waiting, or is held as the copy of one
// that's reimbursed, it has no leftover charge.
pub spec fn has_no_leftover(
  bill_at: Int,
  books: Ledger,
  lists: Lists,
  directory: Directory,
  held: [Hold?],
) -> Bool {
  outcome = books.outcomes.get(bill_at) else return false
  is_off_card = outcome is not :on_card | :held
    or (held.get(bill_at) is some(some(:copy_of(first)))
      and books.outcomes.get(first) == :reimbursed)
  not is_off_card or is_accounted_for(bill_at, books, lists, directory, held)
}

// Says that none of the first `count` receipts is a free bill with a leftover charge.
pub spec fn leaves_none_over(
  count: Int,
  books: Ledger,
  alike: Copies,
  directory: Directory,
  held: [Hold?],
) -> Bool {
  every at in 0..count {
    if is_free(at, books, alike, held) { is_accounted_for(at, books, alike.lists, directory, held) }
  }
}

// Says that if this is a hotel bill, something accounts for every charge from that hotel of up to
// twice its worth.
spec fn is_accounted_for(
  bill_at: Int,
  books: Ledger,
  lists: Lists,
  directory: Directory,
  held: [Hold?],
) -> Bool {
  bill = books.receipts.get(bill_at) else return false
  hotel = lists.receipt_names.get(bill_at) else return false
  bill.category is not :hotel or every at, charge in books.charges {
    if ledger.may_support(bill, charge, books.policy)
        and 0 < charge.amount.units <= 2 * books.policy.highest_worth(bill).units
        and lists.charge_names.get(at) is some(name)
        and directory.agrees(name, hotel) {
      books.splits[at].receipt is not none
        or books.splits[at].refunded > 0
        or held.has(:on_other_card(at))
    }
  }
}

// Says that neither this receipt nor a copy is on the card, and that it's unheld, or is held as the
// copy of an unheld one that's marked the same way.
spec fn is_free(at: Int, books: Ledger, alike: Copies, held: [Hold?]) -> Bool {
  receipt = books.receipts.get(at) else return false
  (every other, outcome in books.outcomes {
    if other == at or copies.are_one_purchase(alike.lists, alike.policy, at, other) {
      outcome is not :on_card
    }
  })
    and match held.get(at) {
      some(none) => true
      some(some(:copy_of(first))) => copies.are_one_purchase(alike.lists, alike.policy, at, first)
        and held.get(first) == some(none)
        and books.receipts.get(first)?.paid == receipt.paid
      else => false
    }
}

// Says that each of these matches' receipts is still on the card, and that its charge isn't open.
pub spec fn began_with(books: Ledger, matches: [Match?]) -> Bool {
  matches.size == books.charges.size and every at, found in matches {
    if found is some(made) {
      books.outcomes.get(made.receipt) == :on_card and not books.is_open(at)
    }
  }
}

// Says that receipts have only gone onto the card, and that no hold for a charge has lost its
// receipt or that charge.
spec fn respects_holds(books: Ledger, earlier: Ledger, held: [Hold?]) -> Bool {
  (every at, before in earlier.outcomes {
    books.outcomes.get(at) == before
      or (held.get(at) is some(none | some(:copy_of(_))) and books.outcomes.get(at) == :on_card)
  })
    and every at, before in earlier.splits {
      books.splits.get(at) == before or not held.has(:on_other_card(at))
    }
}

// Says that the bill is a hotel's, that neither it nor the same paper is on the card, and that the
// charges are open to it.
spec fn is_allowed(pick: Pick, pass: Pass, books: Ledger, lists: Lists, held: [Hold?]) -> Bool {
  bill = books.receipts.get(pick.bill) else return false
  bill.category is :hotel
    and held.get(pick.bill) is some(none | some(:copy_of(_)))
    and (every other, outcome in books.outcomes {
      if outcome is :on_card {
        other != pick.bill and not copies.are_one_paper(lists, pick.bill, other)
      }
    })
    and not pick.charges.is_empty()
    and pick.charges.all_distinct(at => at)
    and (every at in pick.charges {
      at < books.charges.size
        and ledger.may_support(bill, books.charges[at], books.policy)
        and books.is_open(at)
        and not held.has(:on_other_card(at))
    })
    and (pass is :prepaid
      or ledger.cents_in(pick.charges, books.charges) <= books.policy.highest_worth(bill).units)
}

// Says that no two picks share a bill, a piece of paper or a charge.
spec fn are_apart(picks: [Pick], lists: Lists) -> Bool {
  every later, pick in picks {
    every earlier in 0..later {
      picks[earlier].bill < pick.bill
        and not copies.are_one_paper(lists, pick.bill, picks[earlier].bill)
        and every charge in pick.charges { not picks[earlier].charges.has(charge) }
    }
  }
}

// Sets refunds against charges that lack support, such as a hotel's returned deposit.
import ./expenses { Amount, Charge }
import ./ledger { Ledger, Refund }
import ./lists { Lists }
import ./names { Name }

// The charges that lack some support, by their card and what they lack, in the ledger's order.
type Open = Map<(Text, Amount), List<Size>>

// Adds the refunds to the ledger, each with the charge that it cancels, if any. Here a refund has
// to equal all that's unsupported, since one for a different amount is probably for a different
// purchase.
pub fn apply(edit books: Ledger, lists: Lists, refunds: [Charge]) {
  proved require books.refunds.is_empty() and lists.charges == books.charges
  claim books.has_same_matches(old books)

  // Each refund is used once, and the ledger gets no others.
  claim books.refunds.size == refunds.size and every at, refund in books.refunds {
    refund.line == refunds[at] and refund.merchant == Name(refunds[at].merchant)
  }

  claim are_exact(books)
  claim every refund in books.refunds { is_well_placed(refund, books, lists) }

  var open = find_open(books)
  for done, line in refunds {
    invariant books.has_same_matches(old books) and books.refunds.size == done
    invariant lists_only_open(open, books) and lists_all_open(open, books, books.splits.size)

    spec before = books
    books.add_refund(line, Name(line.merchant))
    edit candidates = open.get_or_insert((line.employee.key, line.amount), [])
    latest = candidates.find_last_where(at => could_cancel(books.refunds[done], lists, at))
    if latest is some(position) { books.set_against(done, candidates.remove(position)) }
    prove every at, split in books.splits {
      if books.refunds[done].cancels == at {
        split.unsupported == 0
          and split.refunded == line.amount
          and before.splits[at].unsupported > 0
      } else {
        split == before.splits[at]
      }
    }

    proof stay_well_placed(before, books, lists)
    prove is_well_placed(books.refunds[done], books, lists)
  }
}

// A margin or a tip can cover part of an overcharge, so that its refund is for more than the charge
// lacks. This sets each unused refund against the latest charge whose receipt explains the rest.
pub fn cancel_overcharges(edit books: Ledger, lists: Lists) {
  proved require lists.charges == books.charges and are_exact(books)
  proved require every refund in books.refunds { is_well_placed(refund, books, lists) }
  claim books.has_same_matches(old books) and books.builds_on(old books)
  claim every refund in books.refunds {
    is_well_placed(refund, books, lists) and is_explained(refund, books)
  }

  var short = Map<Text, List<(Size, Size)>>()
  for at, split in books.splits {
    invariant every _, filed in short {
      every pair in filed { books.splits.get(pair.0)?.receipt == pair.1 }
    }

    if split.unsupported > 0 and split.receipt is some(receipt) {
      short.get_or_insert(books.charges[at].employee.key, []).push((at, receipt))
    }
  }

  // The clerk may have given a receipt any number of charges, so each is only added up once.
  totals = books.pieces.map(own => books.total(own))
  for at in 0..books.refunds.size {
    invariant books.has_same_matches(old books) and books.builds_on(old books)
    invariant every refund in books.refunds { is_well_placed(refund, books, lists) }
    invariant every refund in books.refunds { is_explained(refund, books) }

    if books.refunds[at].cancels is not none { continue }
    line = books.refunds[at].line
    candidates = short.get(line.employee.key) else continue
    for (charge, receipt) in reverse candidates {
      fits = 0 < books.splits[charge].unsupported <= line.amount
        and books.policy.explains(books.receipts[receipt], totals[receipt] - line.amount)
        and could_cancel(books.refunds[at], lists, charge)
      if fits {
        books.set_against(at, charge)
        break
      }
    }
  }
}

// A refund goes to a charge from its merchant, and passes over no later one that it would settle.
// If it goes to none, there's none that it would settle.
pub spec fn is_well_placed(refund: Refund, books: Ledger, lists: Lists) -> Bool {
  every at, charge in books.charges {
    if refund.cancels == at {
      has_same_merchant(refund, lists, at)
    } else if ledger.follows(refund.line, charge)
        and 0 < books.splits[at].unsupported == refund.line.amount
        and has_same_merchant(refund, lists, at) {
      refund.cancels is some(chosen) and at < chosen
    }
  }
}

// Settling other charges never makes a refund's place wrong.
pub proof fn stay_well_placed(before: Ledger, after: Ledger, lists: Lists) {
  require after.charges == before.charges
  require every at, split in after.splits {
    split.unsupported == 0 or split.unsupported == before.splits[at].unsupported
  }

  require every refund in before.refunds { is_well_placed(refund, before, lists) }
  claim every refund in before.refunds { is_well_placed(refund, after, lists) }
}

// Says that each canceled charge lacked exactly its refund's amount.
pub spec fn are_exact(books: Ledger) -> Bool {
  every refund in books.refunds {
    if refund.cancels is some(at) { books.splits[at].refunded == refund.line.amount }
  }
}

// A refund is only for more than its charge lacked if the receipt explains its charges less the
// refund.
pub spec fn is_explained(refund: Refund, books: Ledger) -> Bool {
  at = refund.cancels else return true
  split = books.splits.get(at) else return false
  if split.refunded == refund.line.amount { return true }

  paid_by = split.receipt else return false
  receipt = books.receipts[paid_by]
  rest = ledger.cents_in(books.pieces[paid_by], books.charges) - refund.line.amount.units
  books.policy.lowest_worth(receipt).units <= rest <= ledger.most_with_tip(receipt, books.policy)
}

spec fn lists_only_open(open: Open, books: Ledger) -> Bool {
  every key, filed in open {
    (every at in filed {
      at < books.charges.size
        and books.charges[at].employee.key == key.0
        and 0 < books.splits[at].unsupported == key.1
    })
      and every j in 0..filed.size {
        every i in 0..j { filed[i] < filed[j] }
      }
  }
}

spec fn lists_all_open(open: Open, books: Ledger, count: Int) -> Bool {
  every at, split in books.splits {
    if at < count and split.unsupported > 0 {
      open.get((books.charges[at].employee.key, split.unsupported)) is some(filed) and filed.has(at)
    }
  }
}

fn find_open(books: Ledger) -> Open {
  claim lists_only_open(result, books) and lists_all_open(result, books, books.splits.size)

  var open: Open = Map()
  for at, split in books.splits {
    invariant lists_only_open(open, books) and lists_all_open(open, books, at)
    invariant every _, filed in open {
      every earlier in filed { earlier < at }
    }

    if split.unsupported > 0 {
      open.get_or_insert((books.charges[at].employee.key, split.unsupported), []).push(at)
    }
  }

  open
}

// Says whether a refund's card, date and merchant fit a charge.
pub fn could_cancel(refund: Refund, lists: Lists, at: Size) -> Bool {
  charge = lists.charges[at]
  charge.employee.key == refund.line.employee.key
    and charge.posted <= refund.line.posted
    and refund.merchant.resembles(lists.charge_names[at])
}

spec fn has_same_merchant(refund: Refund, lists: Lists, at: Int) -> Bool {
  lists.charge_names.get(at) is some(name) and refund.merchant.resembles(name)
}

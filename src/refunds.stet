// Sets refunds against charges that lack support, such as a hotel's returned deposit.
import ./expenses { Amount, Charge }
import ./ledger { Ledger, Refund }
import ./lists { Lists }
import ./names { Name }

// The charges that lack some support, by their card and what they lack, in the ledger's order.
type Open = Map<(Text, Amount), List<Size>>

// Adds the refunds to the ledger, each with the charge that it cancels, if any. A refund has to
// equal all that's unsupported, since one for a different amount is probably for a different
// purchase.
pub fn apply(edit books: Ledger, lists: Lists, refunds: [Charge]) {
  proved require books.refunds.is_empty() and lists.charges == books.charges
  claim books.has_same_matches(old books)

  // Each refund is used once, and the ledger gets no others.
  claim books.refunds.size == refunds.size
    and every at, refund in books.refunds { refund.line == refunds[at] }

  claim every refund in books.refunds { is_well_placed(refund, books) }

  var open = find_open(books)
  for done, line in refunds {
    invariant books.has_same_matches(old books) and books.refunds.size == done
    invariant every at, refund in books.refunds { refund.line == refunds[at] }
    invariant every refund in books.refunds { is_well_placed(refund, books) }
    invariant lists_only_open(open, books) and lists_all_open(open, books, books.splits.size)

    merchant = Name(line.merchant)
    edit candidates = open.get_or_insert((line.employee.key, line.amount), [])
    latest = candidates.find_last_where(at => could_cancel(line, merchant, lists, at))
    books.add_refund(line)
    if latest is some(position) { books.set_against(done, candidates.remove(position)) }
  }
}

// A margin or a tip can cover part of an overcharge, so that its refund is for more than the charge
// lacks. This sets each unused refund against the latest charge whose receipt explains the rest.
pub fn cancel_overcharges(edit books: Ledger, lists: Lists) {
  proved require lists.charges == books.charges

  var short = Map<Text, List<(Size, Size)>>()
  for at, split in books.splits {
    if split.unsupported > 0 and split.receipt is some(receipt) {
      short.get_or_insert(books.charges[at].employee.key, []).push((at, receipt))
    }
  }

  for at in 0..books.refunds.size {
    if books.refunds[at].cancels is not none { continue }
    line = books.refunds[at].line
    merchant = Name(line.merchant)
    candidates = short.get(line.employee.key) else continue
    latest = candidates.last_where(((charge, receipt)) => {
      0 < books.splits[charge].unsupported <= line.amount
        and books.policy.explains(
          books.receipts[receipt],
          books.total(books.pieces[receipt]) - line.amount,
        )
        and could_cancel(line, merchant, lists, charge)
    })

    if latest is some((charge, _)) { books.set_against(at, charge) }
  }
}

// A refund goes to a charge from its merchant, and passes over no later one that it would settle.
// If it goes to none, there's none that it would settle.
pub spec fn is_well_placed(refund: Refund, books: Ledger) -> Bool {
  every at, charge in books.charges {
    if refund.cancels == at {
      has_same_merchant(refund.line, charge)
    } else if ledger.follows(refund.line, charge)
        and 0 < books.splits[at].unsupported == refund.line.amount
        and has_same_merchant(refund.line, charge) {
      refund.cancels is some(chosen) and at < chosen
    }
  }
}

spec fn lists_only_open(open: Open, books: Ledger) -> Bool {
  every key, filed in open {
    (every at in filed {
      at < books.charges.size
        and books.charges[at].employee.key == key.0
        and 0 < books.splits[at].unsupported == key.1
    })
      and every j in 0..filed.size {
        every i in 0..j { filed[i] < filed[j] }
      }
  }
}

spec fn lists_all_open(open: Open, books: Ledger, count: Int) -> Bool {
  every at, split in books.splits {
    if at < count and split.unsupported > 0 {
      open.get((books.charges[at].employee.key, split.unsupported)) is some(filed) and filed.has(at)
    }
  }
}

fn find_open(books: Ledger) -> Open {
  claim lists_only_open(result, books) and lists_all_open(result, books, books.splits.size)

  var open: Open = Map()
  for at, split in books.splits {
    invariant lists_only_open(open, books) and lists_all_open(open, books, at)
    invariant every _, filed in open {
      every earlier in filed { earlier < at }
    }

    if split.unsupported > 0 {
      open.get_or_insert((books.charges[at].employee.key, split.unsupported), []).push(at)
    }
  }

  open
}

// Says whether a refund's card, date and merchant fit a charge. `merchant` is the refund's own
// name, which is slow to read again for each charge.
pub fn could_cancel(refund: Charge, merchant: Name, lists: Lists, at: Size) -> Bool {
  charge = lists.charges[at]
  charge.employee.key == refund.employee.key
    and charge.posted <= refund.posted
    and merchant.resembles(lists.charge_names[at])
}

fn has_same_merchant(refund: Charge, charge: Charge) -> Bool {
  Name(refund.merchant).resembles(Name(charge.merchant))
}

// Sets refunds against charges that have no receipt, such as a hotel's returned deposit.
import ./expenses { Amount, Charge }
import ./ledger { Ledger }
import ./names { Name }

// Returns the charge that each refund cancels, if any. A refund has to equal all that's
// unsupported, since one for a different amount is probably for a different purchase.
pub fn apply(edit books: Ledger, refunds: [Charge]) -> List<Size?> {
  var open = Map<(Text, Amount), List<Size>>(), canceled = List<Size?>()
  for at, split in books.splits {
    if split.unsupported > 0 {
      open.get_or_insert((books.charges[at].employee.key, split.unsupported), []).push(at)
    }
  }

  for refund in refunds {
    edit candidates = open.get_or_insert((refund.employee.key, refund.amount), [])
    latest = candidates.find_last_where(at => could_cancel(refund, books.charges[at]))
    found = latest.map(position => candidates.remove(position))
    if found is some(at) { books.refund(at, refund.amount) }
    canceled.push(found)
  }

  canceled
}

fn could_cancel(refund: Charge, charge: Charge) -> Bool {
  charge.posted <= refund.posted and Name(refund.merchant).resembles(Name(charge.merchant))
}

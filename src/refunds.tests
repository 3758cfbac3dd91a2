import ./policy { Policy }
import ./samples { charge, receipt }

// The second charge is 200.00 more than its bill.
fn stays() -> Ledger {
  charges = [charge(1, "HILTON", 200), charge(5, "HILTON", 1000)]
  Ledger(Policy {}, charges, [receipt(4, "Hilton", :hotel, 800)], [none, 0], [false])
}

fn canceled(edit books: Ledger, refunds: [Charge]) -> List<Size?> {
  apply(edit books, refunds)
  books.refunds.map(refund => refund.cancels)
}

test "a refund cancels the latest charge that lacks just that much, and only once" {
  var books = stays()
  expect canceled(edit books, List.filled(3, charge(9, "REFUND HILTON", 200))) == [1, 0, none]
  expect books.splits.map(split => split.refunded) == [200, 200]
  expect books.splits.all(split => split.unsupported == 0)
}

test "a refund from elsewhere, for another amount or from before the charge cancels nothing" {
  var books = stays()
  refund = each(
    charge(9, "HYATT", 200),
    charge(9, "HILTON", 199),
    charge(0, "HILTON", 200),
    charge(9, "HILTON", 200, by: "Bob"),
  )
  expect canceled(edit books, [refund]) == [none]
  expect books.splits == stays().splits
}

test "a refund may post on the day of its charge, and passes over later charges" {
  var books = stays()
  expect canceled(edit books, [charge(each(1, 4), "HILTON", 200)]) == [0]
}

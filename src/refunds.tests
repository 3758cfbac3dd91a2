import ./expenses { Money }
import ./policy { Policy }
import ./samples { charge, in_euros, receipt }

// The second charge is 200.00 more than its bill.
fn stays() -> Ledger {
  charges = [charge(1, "HILTON", 200), charge(5, "HILTON", 1000)]
  Ledger(Policy {}, charges, [receipt(4, "Hilton", :hotel, 800)], [none, 0])
}

fn canceled(edit books: Ledger, refunds: [Charge]) -> List<Size?> {
  charges = copy books.charges
  lists = Lists(charges, [])
  apply(edit books, lists, refunds)
  cancel_overcharges(edit books, lists)
  books.refunds.map(refund => refund.cancels)
}

test "a refund cancels the latest charge that lacks just that much, and only once" {
  var books = stays()
  expect canceled(edit books, List.filled(3, charge(9, "REFUND HILTON", 200))) == [1, 0, none]
  expect books.splits.map(split => split.refunded) == [200, 200]
  expect books.splits.all(split => split.unsupported == 0)
}

test "a refund from elsewhere, for another amount or from before the charge cancels nothing" {
  var books = stays()
  refund = each(
    charge(9, "HYATT", 200),
    charge(9, "HILTON", 199),
    charge(0, "HILTON", 200),
    charge(9, "HILTON", 200, by: "Bob"),
  )
  expect canceled(edit books, [refund]) == [none]
  expect books.splits == stays().splits
}

test "a refund may post on the day of its charge, and passes over later charges" {
  var books = stays()
  expect canceled(edit books, [charge(each(1, 4), "HILTON", 200)]) == [0]
}

// Two tickets that are worth 100.00 were each charged as 150.00, and a third has no receipt.
fn tickets() -> Ledger {
  charges = [charge(1, "SNCF", 48), charge(2, "SNCF", 150), charge(4, "SNCF", 150)]
  papers = [1, 3].map(day => in_euros(receipt(day, "SNCF", :train, 100)))
  Ledger(Policy {}, charges, papers, [none, 0, 1])
}

test "an overcharge's refund has to leave an amount that the receipt explains" {
  (cents, is_used) = each((4499, false), (4500, true), (5500, true), (5501, false))
  var books = tickets()
  expect (canceled(edit books, [charge(9, "SNCF", Money.units(cents))]) == [2]) == is_used
  expect books.splits[2].refunded == if is_used { 45 } else { 0 }
}

test "refunds for just what's lacking go first, and the others take the latest that's left" {
  var books = tickets()
  amounts: List<Amount> = [50, 50, 48, 45]
  expect canceled(edit books, amounts.map(amount => charge(9, "SNCF", amount))) == [1, none, 0, 2]
}

test "a refund may bring a tip back within the limit" {
  dinner = receipt(1, "Luigi's", :restaurant, 50)
  var books = Ledger(Policy {}, [charge(2, "LUIGIS", 80)], [dinner], [0])
  expect canceled(edit books, [charge(3, "LUIGIS", 20)]) == [0]
  expect (books.splits[0].refunded, books.splits[0].unsupported) == (17.50, 0)
}

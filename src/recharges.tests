import ./expenses { Charge, Receipt }
import ./policy { Policy }
import ./samples { charge, in_euros, receipt }
import ./settlement

// Returns what accounts for each charge: the basis of its match, "refund", or "-" for nothing.
fn accounts(charges: [Charge], refunded: [Charge], receipts: [Receipt]) -> List<Text> {
  settled = settlement.settle(Policy {}, Lists(charges, receipts), refunded)
  List<Text>.filled_by(charges.size, at => match settled.matches[at] {
    some(made) => made.basis.name
    none if settled.books.splits[at].refunded > 0 => "refund"
    none => "-"
  })
}

fn dinner() -> Receipt { receipt(1, "Luigi's", :restaurant, 50) }

test "a receipt moves to a charge from its merchant that it explains, within the limits on days" {
  (again, expected) = each(
    (charge(8, "LUIGIS", 50), "refund exact"),
    (charge(8, "LUIGIS", 62.50), "refund allowance"),
    (charge(9, "LUIGIS", 50), "refund late_exact"),
    (charge(31, "LUIGIS", 60), "refund late"),
    (charge(32, "LUIGIS", 50), "exact -"),
    (charge(8, "LUIGIS", 62.51), "exact -"),
    (charge(8, "LUIGIS", 49.99), "exact -"),
    (charge(8, "MARIOS", 50), "exact -"),
    (charge(8, "LUIGIS", 50, by: "Bob"), "exact -"),
  )
  first = charge(2, "LUIGIS", 50)
  expect accounts([first, again], [first], [dinner()]).join(" ") == expected
}

test "the refund has to be of the whole charge, on its card, from its merchant and no earlier" {
  refund = each(
    charge(3, "LUIGIS", 49.99),
    charge(3, "LUIGIS", 50.01),
    charge(3, "LUIGIS", 50, by: "Bob"),
    charge(3, "MARIOS", 50),
    charge(1, "LUIGIS", 50),
  )
  charges = [2, 4].map(day => charge(day, "LUIGIS", 50))
  expect accounts(charges, [refund], [dinner()]) == ["exact", "-"]
}

test "it moves to the earliest later charge that isn't refunded itself" {
  charges = [2, 4, 6, 7].map(day => charge(day, "LUIGIS", 50))
  expect accounts(charges, charges[..2], [dinner()]) == ["refund", "refund", "exact", "-"]
  expect accounts([charge(1, "LUIGIS", 60), charges[0]], charges[..1], [dinner()]) == ["-", "exact"]
}

test "under a name that isn't learned, it moves only in time, and is still to be checked" {
  first = charge(2, "XQ", 50)
  expect accounts([first, charge(8, "XQ", 50)], [first], [dinner()]) == ["refund", "amount_only"]
  expect accounts([first, charge(9, "XQ", 50)], [first], [dinner()]) == ["amount_only", "-"]
}

test "a hotel's bill keeps its other pieces" {
  (day, basis) = each((44, "pieces"), (60, "untimely_pieces"))
  charges = [charge(1, "HILTON", 200), charge(41, "HILTON", 600), charge(day, "HILTON", 600)]
  expect accounts(charges, [charges[1]], [receipt(40, "Hilton", :hotel, 800)]).join(" ")
    == "{basis} refund {basis}"
}

test "a repeated receipt only moves to an equal charge" {
  equal = List.filled(2, charge(2, "LUIGIS", 50))
  expect accounts(equal + [charge(4, "LUIGIS", 50)], equal[..1], [dinner(), dinner()])
    == ["exact", "refund", "exact"]
  expect accounts(equal + [charge(4, "LUIGIS", 60)], equal[..1], [dinner(), dinner()])
    == ["exact", "exact", "-"]
}

test "a deposit's cash receipt stays held when its bill moves to a much later charge" {
  charges = [charge(2, "HILTON", 200), charge(61, "HILTON", 600), charge(70, "HILTON", 200)]
  papers = [receipt(1, "Hilton", :hotel, 200, :cash), receipt(60, "Hilton", :hotel, 800)]
  books = settlement.settle(Policy {}, Lists(charges, papers.map(in_euros)), charges[..1]).books
  expect books.paid_by() == [none, 1, 1] and books.outcomes == [:held, :on_card]
}

test "a receipt that the clerk matched never moves, and none moves to a charge that's apart" {
  first = charge(2, "LUIGIS", 50)
  again = Charge { ..charge(8, "LUIGIS", 50), id: "again" }
  refunded = [charge(3, "LUIGIS", 50)]
  decided = samples.decided(dinner())
  expect accounts([samples.given(first, 0), again], refunded, [decided]) == ["decided", "-"]
  expect accounts([first, again], refunded, [samples.apart(dinner(), again)]) == ["exact", "-"]
}

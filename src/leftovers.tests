import ./expenses { Amount, Charge, Receipt }
import ./policy { Policy }
import ./samples { bobs, charge, hilton, in_euros, receipt }
import ./settlement

fn settled(charges: [Charge], receipts: [Receipt], refunded: [Charge] = []) -> Ledger {
  settlement.settle(Policy {}, Lists(charges, receipts), refunded).books
}

test "a bill only takes its owner's charge from that hotel, up to twice its worth and in time" {
  (deposit, is_taken) = each(
    (charge(-120, "HILTON", 200), true),
    (charge(30, "HILTON", 200), true),
    (charge(-121, "HILTON", 200), false),
    (charge(31, "HILTON", 200), false),
    (charge(-30, "HILTON", 800.01), true),
    (charge(-120, "HILTON", 1600), true),
    (charge(30, "HILTON", 1600), true),
    (charge(-30, "HILTON", 1600.01), false),
    (charge(-121, "HILTON", 900), false),
    (charge(31, "HILTON", 900), false),
    (charge(-30, "HILTON", 0), false),
    (charge(-30, "HYATT", 200), false),
    (charge(-30, "HILTON", 200, by: "Bob"), false),
  )
  expect settled([deposit], [hilton(0, 800, :cash)]).cash_due(0) == if is_taken { 0 } else { 800 }
}

test "its hotel may be known by a learned name" {
  charges = [charge(1, "HH", 200), charge(2, "HH", 99.95, by: "Bob")]
  bills = [receipt(1, "Hilton", :hotel, 99.95, by: "Bob"), hilton(30, 800, :cash)]
  expect settled(charges, bills).paid_by() == [1, 0]
}

test "the earlier bill chooses first, and of two charges that are as near, takes the earlier" {
  charges = [charge(10, "HILTON", 500), charge(50, "HILTON", 500)]
  expect settled(charges, [hilton(30, 800, :cash), hilton(40, 700, :cash)]).paid_by() == [0, 1]
  expect settled(charges[1..], [hilton(30, 800, :cash), hilton(40, 700, :cash)]).paid_by() == [0]
}

test "a bill leaves the charge that holds a colleague's receipt" {
  bills = [receipt(1, "Hilton", :hotel, 200, :cash, by: "Bob"), hilton(30, 800, :cash)]
  expect settled([charge(2, "HILTON", 200)], bills).outcomes == [:held, :reimbursed]
}

test "a bill leaves the charge that another receipt moves to" {
  charges = [2, 4].map(day => charge(day, "HILTON", 200))
  expect settled(charges, [hilton(1, 200, :cash), hilton(30, 800, :cash)], charges[..1]).paid_by()
    == [none, 0]
}

test "a bill's copy takes nothing, and stays held" {
  charges = [1, 2].map(day => charge(day, "HILTON", 500))
  books = settled(charges, [hilton(30, 800, :cash), hilton(30, 800, :cash)])
  expect books.paid_by() == [none, 0] and books.outcomes == [:on_card, :held]
}

test "once a foreign bill has its deposit, its conversion isn't reimbursed" {
  papers = [in_euros(hilton(30, 800, :cash)), hilton(30, 810, :cash)]
  expect settled([charge(1, "HILTON", 200)], papers).outcomes == [:on_card, :held]
}

fn settled_holds(charges: [Charge], receipts: [Receipt]) -> List<Hold?> {
  settlement.settle(Policy {}, Lists(charges, receipts), []).holds.reasons
}

test "a bill takes its deposit behind any copies, which then all look like it" {
  bill = Receipt { ..hilton(30, 800, each(:cash, :card)), number: "7" }
  first = each(bobs(bill), Receipt { ..bill, date: samples.march(-40) })
  expect settled_holds([charge(1, "HILTON", each(200, 900))], [first, bobs(bill), bill])
    == [:copy_of(2), :copy_of(2), none]
}

test "of two copies with a deposit on each card, only the first takes one" {
  amount: Amount = each(200, 900)
  charges = [charge(1, "HILTON", amount), charge(1, "HILTON", amount, by: "Bob")]
  expect settled(charges, [bobs(hilton(30, 800, :cash)), hilton(30, 800, :cash)]).paid_by()
    == [none, 0]
}

test "a copy takes nothing if it would be held wherever it came" {
  bill = hilton(30, 800, :cash)
  deposit = charge(1, "HILTON", 200)
  expect settled_holds([deposit], [Receipt { ..bobs(bill), paid: :card }, bill])
    == [none, :copy_of(0)]
  expect settled_holds([deposit, charge(31, "HILTON", 800, by: "Cy")], [bobs(bill), bill])
    == [:on_other_card(1), :copy_of(0)]
}

test "once a foreign bill has its deposit, an earlier copy of its conversion isn't reimbursed" {
  papers = [in_euros(hilton(30, 800, :cash)), bobs(hilton(30, 810, :cash)), hilton(30, 810, :cash)]
  expect settled_holds([charge(1, "HILTON", 200)], papers) == [none, :copy_of(2), :copy_of(0)]
}

test "twice a foreign bill's worth includes the margin" {
  bills = [in_euros(hilton(30, 800, :cash))]
  expect settled([charge(1, "HILTON", 1680)], bills).cash_due(0) == 0
  expect settled([charge(1, "HILTON", 1680.01)], bills).cash_due(0) == 800
}

test "a bill takes just one larger charge: the nearest, and of two the earlier" {
  charges = [1, 10, 50].map(day => charge(day, "HILTON", 900))
  expect settled(charges, [hilton(30, 800, :cash)]).paid_by() == [none, 0, none]
  expect settled(charges[..1], [hilton(30, 800, :cash), hilton(40, 700, :cash)]).paid_by() == [0]
}

test "a larger charge is only taken once every bill has had those within its worth" {
  charges = [charge(1, "HILTON", 200), charge(10, "HILTON", 900)]
  expect settled(charges, [hilton(30, 800, :cash)]).paid_by() == [0, none]
  expect settled(charges[1..], [hilton(30, 800, :cash), hilton(40, 2000, :cash)]).paid_by() == [1]
}

test "only a hotel's receipt takes a larger charge that's early or late" {
  ticket = receipt(30, "Hilton", :other, 800, :cash)
  expect settled([charge(each(28, 38), "HILTON", 900)], [ticket]).cash_due(0) == 800
}

test "a prepaid charge has a refund of what it lacks before an earlier charge does" {
  refund = charge(31, "HILTON", 100)
  charges = [charge(1, "HILTON", 100), charge(10, "HILTON", 900)]
  expect settled(charges, [hilton(30, 800, :cash)], [refund]).refunds[0].cancels == 1

  // That leaves the earlier charge over, for a bill that would be paid.
  expect settled(charges, [hilton(-25, 300, :cash), hilton(30, 800, :cash)], [refund]).paid_by()
    == [0, 1]

  later = [charge(1, "HILTON", 900), charge(10, "HILTON", 100)]
  books = settled(later, [hilton(30, 800, :cash)], [refund])
  expect books.refunds[0].cancels == 1 and books.splits[0].unsupported == 100
}

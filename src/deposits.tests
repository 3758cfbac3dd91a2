import ./expenses { Amount, Charge, Receipt }
import ./policy { Policy }
import ./samples { charge, in_euros, receipt }
import ./settlement

fn settled(charges: [Charge], receipts: [Receipt], refunded: [Charge] = []) -> Ledger {
  settlement.settle(Policy {}, Lists(charges, receipts), refunded).books
}

fn hilton(day: Int, amount: Amount) -> Receipt { receipt(day, "Hilton", :hotel, amount, :cash) }

test "a bill only takes its owner's charge from that hotel, within its worth and the limits on days" {
  (deposit, is_taken) = each(
    (charge(-120, "HILTON", 200), true),
    (charge(30, "HILTON", 200), true),
    (charge(-121, "HILTON", 200), false),
    (charge(31, "HILTON", 200), false),
    (charge(-30, "HILTON", 800.01), false),
    (charge(-30, "HILTON", 0), false),
    (charge(-30, "HYATT", 200), false),
    (charge(-30, "HILTON", 200, by: "Bob"), false),
  )
  expect settled([deposit], [hilton(0, 800)]).cash_due(0) == if is_taken { 0 } else { 800 }
}

test "its hotel may be known by a learned name" {
  charges = [charge(1, "HH", 200), charge(2, "HH", 99.95, by: "Bob")]
  bills = [receipt(1, "Hilton", :hotel, 99.95, by: "Bob"), hilton(30, 800)]
  expect settled(charges, bills).paid_by() == [1, 0]
}

test "the earlier bill chooses first, and of two charges that are as near, takes the earlier" {
  charges = [charge(10, "HILTON", 500), charge(50, "HILTON", 500)]
  expect settled(charges, [hilton(30, 800), hilton(40, 700)]).paid_by() == [0, 1]
  expect settled(charges[1..], [hilton(30, 800), hilton(40, 700)]).paid_by() == [0]
}

test "a bill leaves the charge that holds a colleague's receipt" {
  bills = [receipt(1, "Hilton", :hotel, 200, :cash, by: "Bob"), hilton(30, 800)]
  expect settled([charge(2, "HILTON", 200)], bills).outcomes == [:held, :reimbursed]
}

test "a bill leaves the charge that another receipt moves to" {
  charges = [2, 4].map(day => charge(day, "HILTON", 200))
  expect settled(charges, [hilton(1, 200), hilton(30, 800)], charges[..1]).paid_by() == [none, 0]
}

test "a bill's copy takes nothing, and stays held" {
  charges = [1, 2].map(day => charge(day, "HILTON", 500))
  books = settled(charges, [hilton(30, 800), hilton(30, 800)])
  expect books.paid_by() == [none, 0] and books.outcomes == [:on_card, :held]
}

test "once a foreign bill has its deposit, its conversion isn't reimbursed" {
  papers = [in_euros(hilton(30, 800)), hilton(30, 810)]
  expect settled([charge(1, "HILTON", 200)], papers).outcomes == [:on_card, :held]
}

fn bobs(bill: Receipt) -> Receipt { Receipt { ..bill, employee: expenses.Employee("Bob") } }

fn held(charges: [Charge], receipts: [Receipt]) -> List<Hold?> {
  settlement.settle(Policy {}, Lists(charges, receipts), []).holds
}

test "a bill takes its deposit behind any copies, which then all look like it" {
  bill = Receipt { ..hilton(30, 800), paid: each(:cash, :card), number: "7" }
  first = each(bobs(bill), Receipt { ..bill, date: samples.march(-40) })
  expect held([charge(1, "HILTON", 200)], [first, bobs(bill), bill])
    == [:copy_of(2), :copy_of(2), none]
}

test "of two copies with a deposit on each card, only the first takes one" {
  charges = [charge(1, "HILTON", 200), charge(1, "HILTON", 200, by: "Bob")]
  expect settled(charges, [bobs(hilton(30, 800)), hilton(30, 800)]).paid_by() == [none, 0]
}

test "a copy takes nothing if it would be held wherever it came" {
  bill = hilton(30, 800)
  deposit = charge(1, "HILTON", 200)
  expect held([deposit], [Receipt { ..bobs(bill), paid: :card }, bill]) == [none, :copy_of(0)]
  expect held([deposit, charge(31, "HILTON", 800, by: "Cy")], [bobs(bill), bill])
    == [:on_other_card(1), :copy_of(0)]
}

test "once a foreign bill has its deposit, an earlier copy of its conversion isn't reimbursed" {
  papers = [in_euros(hilton(30, 800)), bobs(hilton(30, 810)), hilton(30, 810)]
  expect held([charge(1, "HILTON", 200)], papers) == [none, :copy_of(2), :copy_of(0)]
}

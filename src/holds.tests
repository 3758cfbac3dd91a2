import ./expenses { Charge, Receipt }
import ./samples { bobs, charge, hilton, in_euros, receipt }

// Returns each receipt's hold, given each charge's receipt.
fn holds_given(
  charges: [Charge],
  receipts: [Receipt],
  paid_by: [Size?],
  rules: Policy = Policy {},
) -> List<Hold?> {
  lists = Lists(charges, receipts)
  directory = learning.learn(rules, lists)
  alike = Copies(rules, lists)
  books = Ledger(rules, charges, receipts, paid_by)
  var holds = Holds(alike, directory, books)
  holds.add_other_cards(alike, directory, books)
  holds.reasons
}

fn bobs_ticket(day: Int) -> Receipt { receipt(day, "Amtrak", :train, 88, :cash, by: "Bob") }

test "a colleague's charge with no receipt holds one cash receipt" {
  tickets = [bobs_ticket(1), bobs_ticket(3)]
  expect holds_given([charge(4, "AMTRAK", 88)], tickets, [none]) == [none, :on_other_card(0)]
}

test "it has to have the same merchant and amount, and post in time" {
  other = each(charge(2, "SNCF", 88), charge(2, "AMTRAK", 88.01), charge(9, "AMTRAK", 88))
  expect holds_given([other], [bobs_ticket(1)], [none]) == [none]
}

test "a colleague's charge that has its own receipt holds nothing" {
  receipts = [bobs_ticket(1), receipt(2, "Amtrak", :train, 88)]
  expect holds_given([charge(3, "AMTRAK", 88)], receipts, [1]) == [none, none]
}

test "it may post from a day early to the policy's last day that's in time" {
  rules = Policy { posting_days: each(0, 7, 20) }
  (days, is_held) =
    each((-2, false), (-1, true), (rules.posting_days, true), (rules.posting_days + 1, false))
  charges = [charge(5 + days, "AMTRAK", 88)]
  expect (holds_given(charges, [bobs_ticket(5)], [none], rules)[0] is not none) == is_held
}

test "its merchant may be known by a learned name" {
  charges = [charge(2, "NRPC", 88), charge(21, "NRPC", 12.34)]
  receipts = [bobs_ticket(1), receipt(20, "Amtrak", :train, 12.34)]
  expect holds_given(charges, receipts, [none, 1]) == [:on_other_card(0), none]
}

test "a foreign receipt that happens to convert to the charge isn't held" {
  expect holds_given([charge(2, "AMTRAK", 88)], [in_euros(bobs_ticket(1))], [none]) == [none]
}

test "a deposit's receipt isn't held by a piece that it's apart from" {
  deposit = Charge { ..charge(2, "HILTON", 200), id: "deposit" }
  charges = [deposit, charge(31, "HILTON", 600)]
  night = hilton(1, 200, :cash)
  bill = hilton(30, 800, :card)
  expect holds_given(charges, [night, bill], [1, 1]) == [:second_paper_of(1), none]
  expect holds_given(charges, [samples.apart(night, deposit), bill], [1, 1]) == [none, none]
}

test "a receipt that's apart from its original's charge is still held as a copy" {
  fare = charge(2, "AMTRAK", 88, by: "Bob")
  tickets = [bobs_ticket(1), samples.apart(bobs_ticket(1), fare)]
  expect holds_given([fare], tickets, [0]) == [none, :copy_of(0)]
}

test "every copy of a held piece looks like it, unless the clerk says that it's apart" {
  deposit = Charge { ..charge(2, "HILTON", 200), id: "deposit" }
  charges = [deposit, charge(31, "HILTON", 600)]
  night = hilton(1, 200, :cash)
  bill = hilton(30, 800, :card)
  expect holds_given(charges, [bobs(night), bobs(night), night, night, bill], [4, 4])
    == [:copy_of(2), :copy_of(2), :second_paper_of(4), :copy_of(2), none]
  expect holds_given(charges, [bobs(night), samples.apart(night, deposit), bill], [2, 2])
    == [none, :copy_of(0), none]
}

test "a colleague's petty receipt isn't held beside a slip, unless it has the same number" {
  (number, hold) = each((none, none), (some("7"), some(Hold.copy_of(1))))
  bill = Receipt { ..receipt(1, "Luigi's", :restaurant, 50, :cash), number: "7" }
  papers = [Receipt { ..bobs(bill), number }, bill, receipt(1, "Luigi's", :restaurant, 60)]
  expect holds_given([charge(2, "LUIGIS", 60)], papers, [2], Policy { petty: 50 })
    == [hold, :copy_of(2), none]
}

import ./expenses { Charge, Receipt }
import ./samples { charge, receipt }

fn held(charges: [Charge], receipts: [Receipt], paid_by: [Size?]) -> List<Hold?> {
  lists = Lists(charges, receipts)
  find(Policy {}, Copies(lists), learning.learn(Policy {}, lists), paid_by)
}

fn bobs_ticket(day: Int) -> Receipt { receipt(day, "Amtrak", :train, 88, :cash, by: "Bob") }

test "a colleague's charge with no receipt holds one cash receipt" {
  tickets = [bobs_ticket(1), bobs_ticket(3)]
  expect held([charge(4, "AMTRAK", 88)], tickets, [none]) == [none, :on_other_card(0)]
}

test "it has to have the same merchant and amount, and post in time" {
  other = each(charge(2, "SNCF", 88), charge(2, "AMTRAK", 88.01), charge(9, "AMTRAK", 88))
  expect held([other], [bobs_ticket(1)], [none]) == [none]
}

test "a colleague's charge that has its own receipt holds nothing" {
  receipts = [bobs_ticket(1), receipt(2, "Amtrak", :train, 88)]
  expect held([charge(3, "AMTRAK", 88)], receipts, [1]) == [none, none]
}

import ./expenses { Category }
import ./samples { charge, in_euros, receipt }

// Returns how the charges are divided if they all pay one bill.
fn splits_of(
  category: Category,
  bill: Amount,
  amounts: [Amount],
  decision: expenses.Verdict? = none,
) -> List<Text> {
  given_to: Size? = if decision is none { none } else { 0 }
  charges = amounts.map(amount => Charge { ..charge(1, "A", amount), given_to })
  ledger = Ledger(
    Policy {},
    charges,
    [Receipt { ..receipt(1, "A", category, bill), decision }],
    List<Size?>.filled(amounts.size, 0),
  )
  ledger.splits.map(split => "{split.by_receipt} + {split.tip} tip + {split.unsupported}")
}

expect splits_of(:restaurant, 50, [60]) == ["50.00 + 10.00 tip + 0.00"]
expect splits_of(:taxi, 50.03, [70]) == ["50.03 + 12.50 tip + 7.47"]
expect splits_of(:supplies, 50, [60]) == ["50.00 + 0.00 tip + 10.00"]
expect splits_of(:restaurant, 50, [30]) == ["30.00 + 0.00 tip + 0.00"]

expect splits_of(:hotel, 800, [200, 650])
  == ["200.00 + 0.00 tip + 0.00", "600.00 + 0.00 tip + 50.00"]

test "the charges that the clerk gave a receipt use up its worth, and then one tip" {
  expect splits_of(:taxi, 24, [20, 6, 3, 3], :match) == [
    "20.00 + 0.00 tip + 0.00",
    "4.00 + 2.00 tip + 0.00",
    "0.00 + 3.00 tip + 0.00",
    "0.00 + 1.00 tip + 2.00",
  ]
  expect splits_of(:flight, 24, [20, 6], :match)
    == ["20.00 + 0.00 tip + 0.00", "4.00 + 0.00 tip + 2.00"]
}

test "only a cash receipt that is neither on the card nor held is reimbursed" {
  receipts = [
    receipt(1, "A", :taxi, 10, :cash),
    receipt(1, "B", :taxi, 20, :cash),
    receipt(1, "C", :taxi, 30, :card),
    receipt(1, "B", :taxi, 20, :cash),
  ]
  var ledger = Ledger(Policy {}, [charge(1, "A", 10), charge(1, "D", 5)], receipts, [0, none])
  ledger.hold([false, false, false, true])
  expect ledger.outcomes == [:on_card, :reimbursed, :waiting, :held]
  expect [0, 1, 2, 3].map(at => ledger.cash_due(at)) == [0, 20, 0, 0]
  expect ledger.splits[1].unsupported == 5
}

test "a foreign receipt supports up to the highest plausible rate, and then a tip" {
  bill = in_euros(receipt(1, "A", :restaurant, 100))
  ledger = Ledger(Policy {}, [charge(1, "A", 140)], [bill], [0])
  expect ledger.splits == [Split { receipt: 0, by_receipt: 105, tip: 26.25, unsupported: 8.75 }]
}

test "a tip is supported up to the policy's limit, and not a cent more" (
  tip: policy.Percent,
  bill: u16,
  extra: u16,
) {
  dinner = receipt(1, "A", :restaurant, Money.units(bill))
  charged = charge(1, "A", Money.units(Int(bill) + extra))
  [split] = Ledger(Policy { tip }, [charged], [dinner], [0]).splits else panic("there's one charge")
  expect split.by_receipt == dinner.amount
  expect split.tip.units == min(Int(extra), Int(bill) * tip / 100)
}

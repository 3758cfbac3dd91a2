import ./expenses { Amount, Category }
import ./samples { charge, in_euros, receipt }

// Returns each charge's receipt and the reason, as in "0 exact", or "-" if it has none.
fn matched(charges: [Charge], receipts: [Receipt]) -> List<Text> {
  lists = Lists(charges, receipts)
  match_all(Copies(Policy {}, lists), learning.learn(Policy {}, lists))
    .map(found => if found is some(it) { "{it.receipt} {it.basis.name}" } else { "-" })
}

// Matches one charge with a receipt for 50.00 from Luigi's on day 10.
fn matched_one(category: Category, day: Int, merchant: Str, amount: Amount) -> Text {
  matched([charge(day, merchant, amount)], [receipt(10, "Luigi's", category, 50)])[0]
}

test "a higher charge is a tip only where tips are allowed, and up to the limit" {
  expect matched_one(:restaurant, 11, "LUIGIS", 50) == "0 exact"
  expect matched_one(each(Category.restaurant, Category.taxi), 11, "LUIGIS", 62.50) == "0 allowance"
  expect matched_one(:restaurant, 11, "LUIGIS", 62.51) == "0 partial"
  expect matched_one(:supplies, 11, "LUIGIS", 50.01) == "0 partial"
}

test "amounts that are far apart aren't one purchase" {
  expect matched_one(:supplies, 11, "LUIGIS", each(Amount(25), Amount(100))) == "0 partial"
  expect matched_one(:supplies, 11, "LUIGIS", each(Amount.units(2499), Amount.units(10001))) == "-"
}

test "a charge may post a day early, or up to 30 days late" {
  (day, expected) = each(
    (8, "-"),
    (9, "0 exact"),
    (17, "0 exact"),
    (18, "0 late_exact"),
    (40, "0 late_exact"),
    (41, "-"),
  )
  expect matched_one(:restaurant, day, "LUIGIS", 50) == expected
}

expect matched_one(:restaurant, 20, "LUIGIS", 60) == "0 late"
expect matched_one(:restaurant, 20, "LUIGIS", 70) == "-"
expect matched_one(:restaurant, 17, "XQ 7731", 50) == "0 amount_only"
expect matched_one(:restaurant, 18, "XQ 7731", 50) == "-"

test "a receipt only goes with its owner's card, however the name is capitalized" {
  charges = [charge(1, "A", 5, by: "Bob"), charge(3, "A", 5, by: "ANN")]
  expect matched(charges, [receipt(1, "A", :other, 5)]) == ["-", "0 exact"]
}

test "a tip at the right merchant beats the same amount somewhere else" {
  charges = [charge(2, "PARKING", 40), charge(2, "LUIGIS", 48)]
  expect matched(charges, [receipt(1, "Luigi's", :restaurant, 40)]) == ["-", "0 allowance"]
}

test "the nearest amount is passed over if that lets both tips fit" {
  charges = [charge(2, "LUIGIS", 60), charge(2, "LUIGIS", 69.60)]
  receipts = [receipt(1, "Luigi's", :restaurant, 58), receipt(1, "Luigi's", :restaurant, 50)]
  expect matched(charges, receipts) == ["1 allowance", "0 allowance"]
}

test "the same coffee every day is matched in order" {
  charges = [2, 3, 4].map(day => charge(day, "BEAN", 4.50))
  receipts = [1, 3].map(day => receipt(day, "Bean", :restaurant, 4.50))
  expect matched(charges, receipts) == ["0 exact", "-", "1 exact"]
}

test "a receipt that's claimed as cash is matched too, but a card receipt comes first" {
  cash = receipt(2, "Bean", :restaurant, 4.50, :cash)
  charges = [charge(3, "BEAN", 4.50)]
  expect matched(charges, [cash]) == ["0 exact"]
  expect matched(charges, [cash, receipt(1, "Bean", :restaurant, 4.50)]) == ["1 exact"]
}

expect matched([charge(1, "A", 0)], [receipt(1, "A", :other, 0)]) == ["-"]

test "a foreign receipt fits within 5% of the reference rate, plus any tip" {
  cases: List<(Category, Amount, Str)> = [
    (:train, 94.99, "0 partial"),
    (:train, 95, "0 allowance"),
    (:train, 100, "0 allowance"),
    (:train, 105, "0 allowance"),
    (:train, 105.01, "0 partial"),
    (:taxi, 131.25, "0 allowance"),
    (:taxi, 131.26, "0 partial"),
  ]
  for (category, amount, expected) in cases {
    bill = in_euros(receipt(1, "SNCF", category, 100))
    expect matched([charge(2, "SNCF", amount)], [bill]) == [expected]
  }
}

test "a name that's learned from a colleague settles a harder match" {
  charges = [
    charge(2, "JKL HOLD", 60),
    charge(2, "ZZ TOP", 55),
    charge(20, "JKL HOLD", 7.35, by: "Bob"),
  ]
  dinner = receipt(1, "Blue Door", :restaurant, 50)
  coffee = receipt(19, "Blue Door", :restaurant, 7.35, by: "Bob")
  expect matched(charges, [dinner]) == ["-", "-", "-"]
  expect matched(charges, [dinner, coffee]) == ["0 allowance", "-", "1 exact"]
}

test "an unknown name is only guessed within the receipt's allowance" {
  expect matched_one(:restaurant, 11, "XQ 7731", 60) == "0 guess"
  expect matched_one(:supplies, 11, "XQ 7731", 60) == "-"
  expect matched([charge(2, "XQ", 60)], [receipt(1, "Luigi's", :restaurant, 50, :cash)])
    == ["0 guess"]
}

test "a known merchant's charge only goes to another's receipt for the same odd cents" {
  cases: List<(Amount, Amount, Str)> = [
    (20, 20, "-"),
    (20, 22, "-"),
    (20, 22.37, "-"),
    (20.37, 20.37, "1 amount_only"),
  ]
  for (bill, charged, expected) in cases {
    charges = [charge(2, "UBER TRIP", 9), charge(2, "UBER TRIP", charged)]
    receipts = [receipt(1, "Uber", :taxi, 9), receipt(1, "Airport ride", :taxi, bill)]
    expect matched(charges, receipts) == ["0 exact", expected]
  }
}

// Matches a hotel bill on day 200 with charges, each of which is a day and an amount.
fn matched_stay(bill: Receipt, merchant: Str, pieces: [(Int, Amount)]) -> List<Text> {
  matched(pieces.map(((day, amount)) => charge(day, merchant, amount)), [bill])
}

test "a hotel bill may be paid in pieces, from a deposit up to 120 days before" {
  bill = receipt(200, "Hilton", :hotel, 800)
  expect matched_stay(bill, "HILTON", [(80, 200), (198, 35), (201, 600)])
    == ["0 pieces", "-", "0 pieces"]
  expect matched_stay(bill, "HILTON", [(79, 200), (201, 600)]) == ["-", "0 partial_pieces"]
  expect matched_stay(bill, "HILTON", [(150, 200), (201, 650)])
    == ["0 partial_pieces", "0 partial_pieces"]
  expect matched_stay(bill, "HILTON", [(201, 600), (220, 200)])
    == ["0 untimely_pieces", "0 untimely_pieces"]
  expect matched_stay(bill, "HILTON", [(150, 800)]) == ["0 untimely_pieces"]
  expect matched_stay(bill, "HH 0231", [(150, 200), (201, 600)])
    == ["0 unnamed_pieces", "0 unnamed_pieces"]
  expect matched_stay(in_euros(bill), "HILTON", [(200, 30), (201, 775)]) == ["0 pieces", "0 pieces"]
}

test "only a hotel is paid in pieces, and they're all from one merchant" {
  expect matched_stay(receipt(200, "Hertz", :car_rental, 900), "HERTZ", [
    (200, 300),
    (201, 300),
    (202, 300),
  ]) == ["-", "-", "-"]
  expect matched([charge(1, "AA", 200), charge(1, "BB", 600)], [receipt(1, "Hilton", :hotel, 800)])
    == ["-", "-"]
}

test "pieces under an unknown name stop a hotel's cash receipt, if they add up" {
  bill = receipt(200, "Hilton", :hotel, 800, :cash)
  expect matched_stay(bill, "HH", [(150, 200), (201, 600)])
    == ["0 unnamed_pieces", "0 unnamed_pieces"]
  expect matched_stay(in_euros(bill), "HH", [(150, 200), (201, 610)])
    == ["0 unnamed_pieces", "0 unnamed_pieces"]
  expect matched_stay(bill, "HH", [(150, 200), (201, 610)]) == ["-", "-"]
}

test "weekly stays at one hotel each get their own pieces" {
  pieces: List<(Int, Amount)> = [(1, 100), (5, 300), (8, 100), (12, 300)]
  charges = pieces.map(((day, amount)) => charge(day, "HILTON", amount))
  bills = [4, 11].map(day => receipt(day, "Hilton", :hotel, 400))
  expect matched(charges, bills) == ["0 pieces", "0 pieces", "1 pieces", "1 pieces"]
}

test "a receipt that's submitted again doesn't support a second charge" {
  dinner = receipt(1, "Luigi's", :restaurant, 50)
  charges = [charge(2, "LUIGIS", 60), charge(4, "LUIGIS", 58)]
  expect matched(charges, [dinner, dinner, dinner]) == ["0 allowance", "-"]
  expect matched(charges, [Receipt { ..dinner, paid: :cash }, dinner]) == ["1 allowance", "-"]
}

test "two tickets that look alike support two equal charges, unless they have the same number" {
  ticket = receipt(1, "Metro", :train, 2.90)
  charges = [charge(2, "METRO", 2.90), charge(3, "METRO", 2.90)]
  expect matched(charges, [ticket, ticket]) == ["0 exact", "1 exact"]
  expect matched(charges, List.filled(3, Receipt { ..ticket, number: "7" })) == ["0 exact", "-"]
}

test "colleagues with the same bill each have their own charge" {
  charges = [charge(2, "LUIGIS", 60), charge(2, "LUIGIS", 58, by: "Bob")]
  receipts = ["Ann", "Bob"].map(name => receipt(1, "Luigi's", :restaurant, 50, by: name))
  expect matched(charges, receipts) == ["0 allowance", "1 allowance"]
}

test "stays that are booked weeks ahead don't take each other's deposits" {
  var charges = List<Charge>(), bills = List<Receipt>(), expected = List<Text>()
  for week in 0..26 {
    balance = Money.units(30_000 + week)
    charges.append([charge(7 * week - 30, "HILTON", 100), charge(7 * week + 1, "HILTON", balance)])
    bills.push(receipt(7 * week, "Hilton", :hotel, balance + 100))
    expected.append(["{week} pieces", "{week} pieces"])
  }

  expect matched(charges, bills) == expected
}

test "of two bills that a tip could explain, the nearer one is matched" {
  bills = [Amount(49), Amount(55)].map(amount => receipt(1, "Luigi's", :restaurant, amount))
  expect matched([charge(2, "LUIGIS", 60)], bills) == ["1 allowance"]
  expect matched([charge(2, "LUIGIS", 60)], bills.reversed()) == ["0 allowance"]
}

test "a match on the amount alone doesn't make its merchant a known one" {
  charges = [charge(2, "XQ", 20), charge(2, "XQ", 60)]
  receipts = [receipt(1, "Kiosk", :other, 20), receipt(1, "Luigi's", :restaurant, 50)]
  expect matched(charges, receipts) == ["0 amount_only", "1 guess"]
}

test "a repeated receipt only gets a charge that the other receipts left" {
  paid = each(Paid.all)
  ticket = receipt(3, "Metro", :train, 2.90, paid)
  charges = List.filled(2, charge(4, "METRO", 2.90))
  found = matched(charges, [receipt(1, "Metro", :train, 2.90, paid), ticket, ticket])
  expect found.sorted() == ["0 exact", "1 exact"]
}

test "a repeated receipt finds the equal charge behind a nearer one" {
  dinner = receipt(1, "Luigi's", :restaurant, 50)
  charges = [charge(2, "LUIGIS", 58), charge(3, "LUIGIS", 60), charge(6, "LUIGIS", 58)]
  expect matched(charges, [dinner, dinner]) == ["0 allowance", "-", "1 allowance"]
}

test "a receipt that's passed to a colleague doesn't support their charge too" {
  charges = [charge(2, "LUIGIS", 50), charge(2, "LUIGIS", 50, by: "Bob")]
  receipts = ["Ann", "Bob"].map(name => Receipt {
    ..receipt(1, "Luigi's", :restaurant, 50, by: name),
    number: "7",
  })

  expect matched(charges, receipts).count(found => found == "-") == 1
}

test "a hotel bill that's submitted again doesn't support other pieces" {
  bill = receipt(9, "Hilton", :hotel, 800)
  charges =
    [Amount(200), Amount(250), Amount(500), Amount(600)].map(amount => charge(10, "HILTON", amount))
  expect matched(charges, [bill, bill]) == ["0 pieces", "-", "-", "0 pieces"]
}

test "a hotel's deposit may be under another of its names" {
  charges = [charge(1, "HILTON ADVANCE", 200), charge(31, "HILTON CHICAGO", 600)]
  expect matched(charges, [receipt(30, "Hilton", :hotel, 800)]) == ["0 pieces", "0 pieces"]
}

test "a later stay doesn't take an earlier one's charge because it comes closer" {
  charges = [charge(5, "HILTON", 390), charge(12, "HILTON", 380)]
  bills = [4, 11].map(day => receipt(day, "Hilton", :hotel, 400))
  expect matched(charges, bills) == ["0 partial_pieces", "1 partial_pieces"]
}

test "pieces under another name have to be in time, unrivaled and from no known merchant" {
  bill = receipt(200, "Hilton", :hotel, 800)
  expect matched_stay(bill, "HH", [(201, 600), (208, 200)]) == ["-", "-"]

  pieces = [charge(199, "UBER", 200), charge(201, "UBER", 600)]
  expect matched(pieces + [charge(201, "HH", 300), charge(201, "HH", 500)], [bill])
    == ["-", "-", "-", "-"]
  expect matched(pieces + [charge(201, "UBER", 9)], [bill, receipt(200, "Uber", :taxi, 9)])
    == ["-", "-", "1 exact"]
}

test "a guess that two card receipts compete for doesn't go to a cash one, or to a repeat" {
  dinners = [receipt(1, "Luigi's", :restaurant, 50), receipt(1, "Mario's", :restaurant, 52)]
  later = each(receipt(1, "City Cab", :taxi, 55, :cash), dinners[1])
  expect matched([charge(2, "XQ", 60)], dinners + [later]) == ["-"]
}

type Bill = Int where 30 <= it <= 70

test "a guess never gives a cash receipt the last charge that a waiting card receipt fits" (
  charged: List<Bill>,
  bills: List<(Bill, Paid)>,
) {
  // No two names are alike, and no amount is exact.
  charges = charged.first_items(3).map(dollars => charge(2, "XQ", Money.units(100 * dollars + 1)))
  var receipts = List<Receipt>()
  for at, (dollars, paid) in bills.first_items(5) {
    receipts.push(receipt(1, "{at}", :restaurant, Money.units(100 * dollars), paid))
  }

  lists = Lists(charges, receipts)
  found = match_all(Copies(Policy {}, lists), learning.learn(Policy {}, lists))
  for at, waiting in receipts {
    if waiting.paid is :cash or found.any(made => made?.receipt == at) { continue }
    var has_spare = false, has_lost = false
    for position, line in charges {
      if not (waiting.amount <= line.amount and line.amount * 4 <= waiting.amount * 5) { continue }
      match found[position] {
        none => has_spare = true
        some(made) => has_lost = has_lost or receipts[made.receipt].paid is :cash
      }
    }

    expect has_spare or not has_lost
  }
}

test "a receipt and a charge that are apart may each match something else" {
  first = Charge { ..charge(11, "LUIGIS", 50), id: "first" }
  dinner = samples.apart(receipt(10, "Luigi's", :restaurant, 50), first)
  expect matched(
    [first, charge(12, "LUIGIS", 60)],
    [dinner, receipt(9, "Luigi's", :restaurant, 45)],
  ) == ["1 allowance", "0 allowance"]
}

test "a decided receipt's copy is matched like any matched receipt's" {
  fare = receipt(1, "Metra", :train, 6.75)
  first = samples.given(charge(2, "METRA", 6.75), 0)
  fares = [samples.decided(fare), fare]
  numbered = fares.map(paper => Receipt { ..paper, number: "7" })
  expect matched([first, charge(2, "METRA", 6.75)], fares) == ["0 decided", "1 exact"]
  expect matched([first, charge(2, "METRA", 7)], fares) == ["0 decided", "-"]
  expect matched([first, charge(2, "METRA", 6.75)], numbered) == ["0 decided", "-"]
}

import ./expenses { Charge, Receipt }
import ./samples { charge, receipt }

const cryptic = "SQ *JKL HOLDINGS 0041"

fn knows(charges: [Charge], receipts: [Receipt], merchant: Str = "Blue Door") -> Bool {
  learn(Policy {}, Lists(charges, receipts)).agrees(Name("JKL HOLDINGS 0977"), Name(merchant))
}

test "a sure match teaches the name, whatever the branch and the spelling" {
  receipts = [receipt(1, "The Blue Door Cafe", :restaurant, 12.34)]
  expect knows([charge(2, cryptic, 12.34)], receipts)
  expect not knows([charge(2, cryptic, 12.34)], receipts, "Red Door")
}

test "a match that isn't sure teaches nothing" {
  lunch = receipt(1, "Blue Door", :restaurant, 12.34)
  paid = charge(2, cryptic, 12.34)
  expect not knows([charge(2, cryptic, 12)], [Receipt { ..lunch, amount: 12 }])
  expect not knows([charge(2, cryptic, 13.34)], [lunch])
  expect not knows([charge(9, cryptic, 12.34)], [lunch])
  expect not knows([paid], [Receipt { ..lunch, paid: :cash }])
  expect not knows([paid, charge(3, "ZZ TOP", 12.34)], [lunch])
  expect not knows([paid, charge(3, "BLUE DOOR", 14)], [lunch])
  expect not knows([paid], [lunch, receipt(1, "Kiosk", :other, 12.34)])
}

test "rivals from the same merchant don't spoil a match" {
  charges = [2, 3].map(day => charge(day, cryptic, 4.50))
  expect knows(charges, [1, 2].map(day => receipt(day, "Blue Door", :restaurant, 4.50)))
}

test "a name is learned only if most of its sure matches agree" {
  charges = [charge(1, cryptic, 1.11), charge(2, cryptic, 2.22), charge(3, cryptic, 3.33)]
  receipts = [
    receipt(1, "Kiosk", :other, 1.11),
    receipt(2, "Blue Door", :restaurant, 2.22),
    receipt(3, "Blue Door", :restaurant, 3.33),
  ]
  expect knows(charges, receipts) and not knows(charges, receipts, "Kiosk")
  expect not knows(charges, receipts[..2], each("Kiosk", "Blue Door"))
}

test "a sure match may post from a day early to the last day that's in time" {
  lunch = receipt(10, "Blue Door", :restaurant, 12.34)
  expect [8, 9, 17, 18].map(day => knows([charge(day, cryptic, 12.34)], [lunch]))
    == [false, true, true, false]
}

test "a merchant's spellings vote together, and a match with a tip has no vote" {
  charges = [charge(1, cryptic, 1.11), charge(2, cryptic, 2.22)]
  coffee = receipt(1, "Blue Door", :restaurant, 1.11)
  expect knows(charges, [coffee, receipt(2, "Blue Door Chicago", :restaurant, 2.22)])
  expect knows(charges, [coffee, receipt(2, "JKL Holdings", :restaurant, 2.01)])
}

test "two spellings outvote a coincidence that comes first" {
  charges = [charge(1, cryptic, 1.11), charge(2, cryptic, 2.22), charge(3, cryptic, 3.33)]
  receipts = [
    receipt(1, "Kiosk", :other, 1.11),
    receipt(2, "Blue Door", :restaurant, 2.22),
    receipt(3, "Blue Door Chicago", :restaurant, 3.33),
  ]
  expect knows(charges, receipts)
}

test "two equal purchases have two votes, and not four" {
  charges = [111, 111, 222, 333, 444].map(cents => charge(2, cryptic, Money.units(cents)))
  receipts = List.filled(2, receipt(1, "Kiosk", :other, 1.11))
    + charges[2..].map(paid => receipt(1, "Blue Door", :restaurant, paid.amount))
  expect knows(charges, receipts) and not knows(charges, receipts, "Kiosk")
}

table Seller | written: Str        | merchant: Str {
  short      | "Blue Door"         | "Blue Door"
  long       | "Blue Door Chicago" | "Blue Door"
  kiosk      | "Kiosk"             | "Kiosk"
  florist    | "Florist"           | "Florist"
}

test "a name is learned just if most purchases under it are from one merchant" (
  purchases: List<(Seller, Bool)>,
) {
  var charges = List<Charge>(), receipts = List<Receipt>()
  for at, (seller, is_usual_order) in purchases {
    // Each seller has prices of its own, so every match is sure.
    amount = Money.units(100 * (if is_usual_order { 0 } else { at + 1 }) + Int(seller) + 1)
    charges.push(charge(2, cryptic, amount))
    receipts.push(receipt(1, seller.written, :other, amount))
  }

  merchant = each(Seller.all).merchant
  share = purchases.count(((seller, _)) => seller.merchant == merchant)
  expect knows(charges, receipts, merchant) == (share * 2 > purchases.size)
}

test "a pair that's apart teaches no name, and is no rival" {
  unrelated = Charge { ..charge(2, "ZZ TOP", 12.34), id: "unrelated" }
  lunch = receipt(1, "Blue Door", :restaurant, 12.34)
  paid = charge(2, cryptic, 12.34)
  expect not knows([paid], [samples.apart(lunch, paid)])
  expect knows([paid, unrelated], [samples.apart(lunch, unrelated)])
}

test "a decided match teaches the name if it has just one charge, whatever the amount and day" {
  lunch = samples.decided(receipt(1, "Blue Door", :restaurant, 12, :cash))
  paid = samples.given(charge(90, cryptic, 70), 0)
  expect knows([paid], [lunch])
  expect not knows([paid, paid], [lunch])
}

test "a decided match has one vote, like any sure one" {
  charges = [samples.given(charge(2, cryptic, 12.34), 0), charge(21, cryptic, 56.78)]
  lunch = samples.decided(receipt(1, "Blue Door", :restaurant, 12.34))
  expect not knows(
    charges,
    [lunch, receipt(20, "Kiosk", :other, 56.78)],
    each("Blue Door", "Kiosk"),
  )
}

test "a charge that the clerk gave to one receipt teaches nothing about another" {
  pieces = [charge(2, cryptic, 12.34), charge(2, "ZZ TOP", 5)].map(piece => samples.given(piece, 1))
  lunch = receipt(1, "Blue Door", :restaurant, 12.34)
  expect not knows(pieces, [lunch, samples.decided(receipt(1, "Kiosk", :other, 17.34))])
}

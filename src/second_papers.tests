import ./expenses { Amount, Category, Charge }
import ./samples { charge, hilton, in_euros, receipt }

// Returns the receipt that the last one, which has no charge, is a second paper of.
fn found_for_last(charges: [Charge], receipts: [Receipt], paid_by: [Size?]) -> Size? {
  lists = Lists(charges, receipts)
  directory = learning.learn(Policy {}, lists)
  books = Ledger(Policy {}, charges, receipts, paid_by)
  Finder(Copies(Policy {}, lists), directory, books).find(receipts.size - 1)
}

fn two_pieces() -> List<Charge> { [charge(41, "HILTON", 200), charge(51, "HILTON", 600)] }

test "a piece's receipt has its hotel and its amount, and is within the limits on days" {
  (slip, is_found) = each(
    (hilton(40, 200, :card), true),
    (hilton(11, 200, :card), true),
    (hilton(42, 200, :card), true),
    (hilton(10, 200, :card), false),
    (hilton(43, 200, :card), false),
    (hilton(40, 199.99, :card), false),
    (receipt(40, "Hyatt", :hotel, 200), false),
    (receipt(40, "Hilton", :restaurant, 200), false),
    (receipt(40, "Hilton", :hotel, 200, by: "Bob"), false),
  )
  expect (found_for_last(two_pieces(), [hilton(50, 800, :card), slip], [0, 0]) == 0) == is_found
}

test "a regular guest's other stays don't pay for this one" {
  stays = [hilton(40, 200, :card), hilton(50, 600, :card)]
  expect found_for_last(two_pieces(), stays + [hilton(50, 800, :card)], [0, 1]) is not none
  expect found_for_last(two_pieces(), stays + [hilton(each(49, 52), 800, :card)], [0, 1]) is none
  expect found_for_last(two_pieces(), stays + [hilton(50, 800.01, :card)], [0, 1]) is none
  expect found_for_last(two_pieces(), stays + [hilton(45, 600, :card)], [0, 1]) is none
}

test "a second room at the same price isn't paid by the first one's charges" {
  rooms = ["1", "2"].map(number => Receipt { ..hilton(50, 800, :card), number })
  expect found_for_last(two_pieces(), rooms, [0, 0]) is none
  expect found_for_last([charge(51, "HILTON", 800)], rooms, [0]) is none
}

test "a paper from check-out is found if its charges include one of another amount's from that day" {
  bill = Receipt { ..receipt(50, "Hilton", each(:hotel, :other), 800), number: "1" }
  paper = Receipt { ..hilton(50, 200, :card), number: each(none, "2") }
  deposit = Charge { ..charge(41, "HILTON", 200), id: "deposit" }
  charges = [deposit, charge(51, "HILTON", 600)]
  (slip, is_found) = each(
    (paper, true),
    (in_euros(hilton(50, 210, :card)), true),
    (in_euros(hilton(50, 211, :card)), false),
    (hilton(50, 200.01, :card), false),
    (hilton(each(49, 51), 200, :card), false),
    (samples.apart(paper, deposit), false),
    (receipt(50, "Hyatt", :hotel, 200), false),
    (receipt(50, "Hilton", :restaurant, 200), false),
  )
  expect (found_for_last(charges, [bill, slip], [0, 0]) == 0) == is_found
}

test "its charges are within the limits on days, and one for nothing isn't a piece" {
  (day, is_found) = each((-71, false), (-70, true), (80, true), (81, false))
  free = samples.given(charge(51, "HILTON", 0), 0)
  charges = [charge(day, "HILTON", 200), free, free]
  papers = [samples.decided(hilton(50, 900, :card)), hilton(50, 200, :card)]
  expect (found_for_last(charges, papers, [0, 0, 0]) == 0) == is_found
  expect found_for_last(charges, papers, [none, 0, 0]) is none
}

test "it's the first such receipt, though nearer charges add up too" {
  charges = [1, 10, 20, 30].map(day => charge(day, "HILTON", if day == 1 { 300 } else { 200 }))
  papers = [
    hilton(30, 200, :card),
    hilton(50, 300, :card),
    hilton(50, 900, :card),
    hilton(50, 700, :card),
    hilton(50, 200, :card),
  ]
  expect found_for_last(charges, papers, [1, 2, 3, 0]) == 2
}

test "a slip under the statement's name has the bill's day and amount, and no other number" {
  bill = Receipt { ..in_euros(receipt(1, "French Rail", :train, 100)), number: "1" }
  slip = Receipt { ..bill, merchant: "SNCF", number: none }
  unrelated = each(
    Receipt { ..slip, date: samples.march(2) },
    Receipt { ..slip, merchant: "Trenitalia" },
    Receipt { ..slip, number: "2" },
    in_euros(receipt(1, "SNCF", :train, 103)),
  )
  expect found_for_last([charge(2, "SNCF", 102)], [bill, slip], [0]) == 0
  expect found_for_last([charge(2, "SNCF", 102)], [bill, unrelated], [0]) is none
}

test "a slip under the name of a decided match's charge is found, however early or late that is" {
  paid = samples.given(charge(each(-50, 2, 90), "JKL HOLDINGS", 60), 0)
  dinner = samples.decided(receipt(1, "Blue Door", :restaurant, 50))
  tipped = receipt(1, "JKL Holdings", :restaurant, 60, :cash)
  (slip, is_found) = each(
    (tipped, true),
    (samples.apart(tipped, paid), false),
    (Receipt { ..tipped, amount: 70 }, false),
    (Receipt { ..tipped, merchant: "Kiosk" }, false),
    (Receipt { ..tipped, date: samples.march(2) }, false),
  )
  expect (found_for_last([paid], [dinner, slip], [0]) == 0) == is_found
}

test "a deposit's receipt is found if the clerk gave the bill just that piece" {
  deposit = samples.given(charge(41, "HILTON", 200), 0)
  (bill, is_found) = each((hilton(50, 800, :card), true), (hilton(50, 200, :card), false))
  papers = [samples.decided(bill), hilton(40, 200, :card)]
  expect (found_for_last([deposit], papers, [0]) == 0) == is_found
}

// A ride and its tip, which the clerk gave to the first receipt.
fn ride_and_tip() -> List<Charge> {
  [charge(41, "UBER *TRIP", 24), charge(41, "UBER *TRIP", 4)].map(line => samples.given(line, 0))
}

fn uber(day: Int, amount: Amount) -> Receipt { receipt(day, "Uber", :taxi, amount, :cash) }

test "a decided piece's receipt has its merchant and its amount with no tip, and is in time" {
  ride = samples.decided(Receipt { ..receipt(40, "Uber", each(Category.all), 24), number: "1" })
  (slip, is_found) = each(
    (uber(40, 4), true),
    (Receipt { ..uber(40, 4), category: :other, number: "2" }, true),
    (uber(11, 4), true),
    (uber(42, 4), true),
    (uber(10, 4), false),
    (uber(43, 4), false),
    (uber(40, 3.99), false),
    (uber(40, 4.01), false),
    (in_euros(uber(40, 3.81)), true),
    (in_euros(uber(40, 4.21)), true),
    (in_euros(uber(40, 3.80)), false),
    (in_euros(uber(40, 4.22)), false),
    (receipt(40, "Lyft", :taxi, 4, :cash), false),
    (receipt(40, "Uber", :taxi, 4, :cash, by: "Bob"), false),
  )
  expect (found_for_last(ride_and_tip(), [ride, slip], [0, 0]) == 0) == is_found
}

test "a decided match with one charge has no pieces, unless both receipts are a hotel's" {
  bill = samples.decided(receipt(40, "Uber", each(:taxi, :hotel), 24))
  expect found_for_last(ride_and_tip()[1..], [bill, uber(40, 4)], [0]) is none
}

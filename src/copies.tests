import ./expenses { Amount }
import ./samples { bobs, in_euros, march, receipt }

// Returns each receipt's original, or -1. `matched` has the positions of those that are on the
// card.
fn originals(receipts: [Receipt], matched: [Int] = [], petty: Amount? = none) -> List<Int> {
  lists = Lists([], receipts)
  copies = Copies(Policy { petty }, lists)
  standings =
    List.filled_by(receipts.size, at => standing(matched.has(at), receipts[at].paid, false))
  List.filled_by(
    receipts.size,
    at => copies.original_of(at, standings).map(found => Int(found)) else -1,
  )
}

fn lunch() -> Receipt { receipt(1, "Luigi's", :restaurant, 50, :cash) }
fn numbered(number: Str) -> Receipt { Receipt { ..lunch(), number } }

test "a repeat is a copy, even from a colleague or under another spelling" {
  expect originals([lunch(), lunch(), lunch()]) == [-1, 0, 0]
  expect originals([lunch(), receipt(1, "LUIGIS TRATTORIA", :other, 50, :cash, by: "Bob")])
    == [-1, 0]
  expect originals([numbered("7"), lunch()]) == [-1, 0]
}

test "another day, amount, merchant, currency or number makes another receipt" {
  other = each(
    Receipt { ..lunch(), date: march(2) },
    Receipt { ..lunch(), amount: 55 },
    Receipt { ..lunch(), merchant: "Mario's" },
    in_euros(lunch()),
    numbered("8"),
  )
  expect originals([numbered("7"), other]) == [-1, -1]
}

test "the same number gives away a copy whose date or amount was changed" {
  expect originals([numbered("7"), Receipt { ..numbered("7"), date: march(9) }]) == [-1, 0]
  expect originals([numbered("7"), Receipt { ..numbered("7"), amount: 90 }]) == [-1, 0]
  expect originals([numbered("7"), Receipt { ..numbered("7"), date: march(9), amount: 90 }])
    == [-1, -1]
}

test "the copy that's on the card is the original" {
  expect originals([lunch(), lunch()], matched: [1]) == [1, -1]
  expect originals([lunch(), Receipt { ..lunch(), paid: :card }]) == [1, -1]
  expect originals([lunch(), lunch()], matched: [0, 1]) == [-1, -1]
}

test "a bill isn't reimbursed if its slip is on the card, nor the other way round" {
  slip = Receipt { ..lunch(), amount: 60 }
  expect originals([lunch(), slip], matched: [1]) == [1, -1]
  expect originals([lunch(), slip], matched: [0]) == [-1, 0]
  expect originals([in_euros(lunch()), Receipt { ..lunch(), amount: 49, paid: :card }]) == [1, -1]
  expect originals([lunch(), receipt(1, "Luigi's", :restaurant, 60, by: "Bob")]) == [-1, -1]
}

test "two tickets in one foreign currency differ by more than an exchange rate" {
  tickets = [receipt(1, "SNCF", :train, 100), receipt(1, "SNCF", :train, 103, :cash)]
  expect originals(tickets.map(in_euros), matched: [0]) == [-1, -1]
}

test "a slip may be above its bill by the largest tip, and no more" {
  expect originals([lunch(), Receipt { ..lunch(), amount: 62.50 }], matched: [1]) == [1, -1]
  expect originals([lunch(), Receipt { ..lunch(), amount: 62.51 }], matched: [1]) == [-1, -1]
}

test "under another name, a copy has to have the same date, price and number" {
  renamed = Receipt { ..receipt(1, "JKL", :other, 50, :cash, by: each("Ann", "Bob")), number: "7" }
  expect originals([numbered("7"), renamed]) == [-1, 0]

  other = each(
    Receipt { ..renamed, date: march(2) },
    Receipt { ..renamed, amount: 55 },
    Receipt { ..renamed, number: none },
    in_euros(renamed),
  )
  expect originals([numbered("7"), other]) == [-1, -1]
}

test "colleagues' receipts aren't copies up to the petty amount, with no margin" {
  home = Receipt { ..lunch(), paid: each(:card, :cash) }
  paper = each(home, in_euros(home))
  expect originals([paper, bobs(paper)], petty: 50) == [-1, -1]
  expect originals([paper, bobs(paper)], matched: [1], petty: 50) == [-1, -1]
  expect originals([paper, bobs(paper)], petty: 49.99) == [-1, 0]
}

test "with no petty amount, not even a free receipt is petty" {
  free = Receipt { ..lunch(), amount: 0 }
  expect originals([free, bobs(free)]) == [-1, 0]
  expect originals([free, bobs(free)], petty: 0) == [-1, -1]
}

test "a person's own petty receipts are still copies" {
  expect originals([lunch(), bobs(lunch()), bobs(lunch())], petty: 50) == [-1, -1, 1]
  expect originals([lunch(), Receipt { ..lunch(), amount: 60 }], matched: [1], petty: 60) == [1, -1]
}

test "colleagues' petty receipts with the same number are copies as usual, whichever is first" {
  other = each(
    numbered("7"),
    Receipt { ..numbered("7"), merchant: "JKL" },
    Receipt { ..numbered("7"), date: march(2) },
    Receipt { ..numbered("7"), amount: 90 },
  )
  petty: Amount = each(50, 89.99, 90)
  expect originals([numbered("7"), bobs(other)], petty: petty) == [-1, 0]
  expect originals([bobs(other), numbered("7")], petty: petty) == [-1, 0]
}

test "colleagues' petty receipts aren't copies if only one has a number" {
  expect originals([numbered("7"), bobs(lunch())], petty: 50) == [-1, -1]
}

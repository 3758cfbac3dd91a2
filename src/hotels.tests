import ./samples { in_euros, receipt }

const strict = Demands { must_add_up: true, must_be_timely: true }

fn bill_for(amount: Amount) -> Receipt { receipt(1, "Hilton", :hotel, amount) }

// Each candidate is its days from check-out and its amount. Returns the chosen positions.
fn chosen(bill: Receipt, candidates: [(Int, Amount)], demands: Demands = strict) -> List<Size> {
  var pieces = List<Piece>()
  for charge, (days, amount) in candidates { pieces.push(Piece { charge, amount, days }) }
  choose(Policy {}, bill, pieces, demands).map(piece => piece.charge).sorted()
}

expect chosen(bill_for(800), [(-40, 200), (-2, 35), (1, 600)]) == [0, 2]
expect chosen(bill_for(800), [(-90, 200), (-40, 200), (1, 600)]) == [1, 2]
expect chosen(bill_for(800), [(-40, 200), (1, 650)]) == []

expect chosen(bill_for(800), [(-40, 200), (1, 650)], Demands { ..strict, must_add_up: false })
  == [0, 1]

expect chosen(bill_for(800), [(1, 399)], Demands { ..strict, must_add_up: false }) == []
expect chosen(bill_for(800), [(-8, 800)]) == []
expect chosen(bill_for(800), [(-8, 800)], Demands { ..strict, must_be_timely: false }) == [0]
expect chosen(in_euros(bill_for(800)), [(-90, 190), (-40, 205), (1, 610)]) == [1, 2]

test "a long stay that's charged every night adds up" {
  nights = List<(Int, Amount)>.filled_by(40, night => (night - 39, Money.units(15_000 + night)))
  earlier: List<(Int, Amount)> = [(-100, 77)]
  expect chosen(bill_for(nights.sum(night => night.1)), earlier + nights)
    == List<Size>.filled_by(40, at => at + 1)
}

test "a deposit is found behind many other rooms' charges" {
  var candidates: List<(Int, Amount)> = [(-60, 200)]
  for day in -20..0 { candidates.push((day, 333)) }
  candidates.push((1, 600))
  expect chosen(bill_for(800), candidates) == [0, 21]
}

expect chosen(bill_for(800), [(-40, 200), (1, 599.99)]) == []
expect chosen(bill_for(800), [(-40, 200), (1, 600.01)]) == []
expect chosen(bill_for(800), [(0, 300), (0, 500), (0, 800)]) == [2]

test "any of the 12 charges nearest to check-out may be combined" {
  var candidates = List<(Int, Amount)>.filled_by(20, at => (at - 19, 333))
  candidates[8].1 = 100
  candidates[14].1 = 250
  candidates[19].1 = 450
  expect chosen(bill_for(800), candidates) == [8, 14, 19]
}

test "on a busy card, the balance may post on the last day that's in time" {
  others = List<(Int, Amount)>.filled(12, (0, 333))
  deposit: List<(Int, Amount)> = [(-60, 200)]
  expect chosen(bill_for(800), deposit + others + [(7, 600)]) == [0, 13]
}

type Cents = Int where 1 <= it <= 50_000

test "if some of a few charges add up to the bill, a set that does is found" (
  drawn: List<(Cents, Bool)>,
) {
  few = drawn.first_items(freely_combined)
  total = few.filter(((_, is_piece)) => is_piece).sum(((cents, _)) => cents)
  candidates: List<(Int, Amount)> = few.map(((cents, _)) => (0, Money.units(cents)))
  found = chosen(bill_for(Money.units(total)), candidates)
  expect found.sum(at => few[at].0) == total and Set.of(found).size == found.size
}

test "a search by rank finds the lowest that's in any set, anywhere in a long run" {
  wanted: Size = each(0, 20, 39, 41, 42)
  nights = List.filled_by(42, charge => Piece { charge, amount: 10, days: charge - 41 })
  candidates = nights + [Piece { charge: 42, amount: 999, days: 0 }]
  pieces = choose_by_rank(Policy {}, in_euros(bill_for(400)), candidates, strict, piece => {
    if piece.charge == wanted { some(0) } else { some(1) }
  })

  expect 38 <= pieces.size <= 42 and pieces.any(piece => piece.charge == wanted) == (wanted < 42)
}

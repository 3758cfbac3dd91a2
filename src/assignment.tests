type Few = Int where 0 <= it <= 3

fn pair(receipt: Size, charge: Size, cost: u32 = 0) -> Pair { Pair { receipt, charge, cost } }

fn are_rivals(a: Pair, b: Pair) -> Bool { a.receipt == b.receipt or a.charge == b.charge }

// Tries every choice, and returns the best one's size, negated, and its cost.
fn best_score(pairs: [Pair]) -> (Int, Int) {
  first = pairs.first() else return (0, 0)
  (size, cost) = best_score(pairs[1..].filter(other => not are_rivals(first, other)))
  with_first = (size - 1, cost + first.cost)
  without_first = best_score(pairs[1..])
  if with_first < without_first { with_first } else { without_first }
}

expect best([pair(0, 0, 1), pair(0, 1, 9), pair(1, 0, 9)]) == [pair(0, 1, 9), pair(1, 0, 9)]
expect unrivaled([pair(0, 0), pair(0, 1), pair(1, 2), pair(2, 3), pair(3, 3)]) == [pair(1, 2)]

test "the choice is as good as any that a full search finds" (drawn: List<(Few, Few, u8)>) {
  pairs = drawn.map(((receipt, charge, cost)) => pair(receipt, charge, cost))
  chosen = best(pairs)
  expect chosen.all(one => pairs.has(one) and chosen.count(other => are_rivals(one, other)) == 1)
  expect (-chosen.size, chosen.sum(one => Int(one.cost))) == best_score(pairs)
}

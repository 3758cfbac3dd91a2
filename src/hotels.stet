// Finds the charges that together paid a hotel bill.
import ./expenses { Amount, Money, Receipt }
import ./policy { Policy }

// `days` counts from check-out, and is negative for a deposit. A search may be for the `rival`
// receipts that have some of the charges, and then a set with the first of them beats any other.
pub data Piece { charge: Size, amount: Amount, days: Int, rival: Size? = none }

// With `must_add_up`, the pieces have to explain the bill. Otherwise they only have to come close.
// With `must_be_timely`, one of them has to post around check-out.
pub data Demands { must_add_up: Bool, must_be_timely: Bool }

// Among many more charges than this, some combination would add up to any bill by chance.
const freely_combined = 12

// What matters about a set of pieces. `nearest` and `farthest` are days from check-out.
data Tally {
  total: Money = 0,
  count: Int = 0,
  nearest: Int = Int.max_value(),
  farthest: Int = 0,
  first_rival: Int = Int.max_value(),
}

fn Tally.plus(self, piece: Piece) -> Tally {
  Tally {
    total: @total + piece.amount,
    count: @count + 1,
    nearest: min(@nearest, piece.days.abs()),
    farthest: max(@farthest, piece.days.abs()),
    first_rival: if piece.rival is some(rival) { min(@first_rival, rival) } else { @first_rival },
  }
}

type Score = (Int, Money, Int, Money, Int)

type Search {
  policy: Policy,
  bill: read Receipt,
  demands: Demands,
  best: List<Piece> = [],
  best_score: Score? = none,
}
  claim if @demands.must_add_up and not @best.is_empty() { add_up(@best, @bill, @policy) }

pub spec fn add_up(pieces: [Piece], bill: Receipt, rules: Policy) -> Bool {
  rules.lowest_worth(bill).units <= cents_in(pieces) <= rules.highest_worth(bill).units
}

spec fn cents_in(pieces: [Piece]) -> Int { pieces.sum(piece => piece.amount.units) }

pub spec fn are_distinct(pieces: [Piece]) -> Bool { pieces.all_distinct(piece => piece.charge) }

// Returns the best of the sets that meet the demands, or an empty list. It tries every combination
// of the charges nearest to check-out. If there are more, it also tries every unbroken run, for a
// long stay, and every deposit with one balance, for a busy card. `candidates` are in the order
// that they posted.
pub fn choose(rules: Policy, bill: Receipt, candidates: [Piece], demands: Demands) -> List<Piece> {
  claim every piece in result { candidates.has(piece) }
  claim if are_distinct(candidates) { are_distinct(result) }
  claim if demands.must_add_up and not result.is_empty() { add_up(result, bill, rules) }

  var search = Search { policy: rules, bill, demands }, chosen = List<Piece>()
  nearest = candidates.sorted_by(piece => piece.days.abs())
  search.combine(edit chosen, Tally {}, nearest.first_items(freely_combined))
  if candidates.size > freely_combined {
    for start in 0..candidates.size { search.try_runs(candidates[start..]) }
    search.try_deposits(candidates)
  }

  search.best
}

// Tries every way to add some of `rest` to `chosen`.
fn Search.combine(edit self, edit chosen: List<Piece>, so_far: Tally, rest: [Piece]) {
  proved require so_far.total.units == cents_in(chosen)
  claim chosen == old chosen
  claim @policy == old @policy and @bill == old @bill and @demands == old @demands
  claim if are_distinct(old @best) and are_distinct(chosen + rest) { are_distinct(@best) }
  claim every piece in @best {
    (old @best).has(piece) or chosen.has(piece) or rest.has(piece)
  }

  for at, piece in rest {
    tally = so_far.plus(piece)
    if policy.is_far_above(@bill, tally.total) { continue }
    chosen.push(piece)

    @consider(chosen, tally)
    @combine(edit chosen, tally, rest[at + 1..])
    _ = chosen.pop()
  }
}

// Tries each run that begins with the first piece.
fn Search.try_runs(edit self, pieces: [Piece]) {
  claim every piece in @best { (old @best).has(piece) or pieces.has(piece) }
  claim if are_distinct(old @best) and are_distinct(pieces) { are_distinct(@best) }

  var tally = Tally {}
  for at, piece in pieces {
    tally = tally.plus(piece)
    if policy.is_far_above(@bill, tally.total) { return }
    @consider(pieces[..at + 1], tally)
  }
}

fn Search.try_deposits(edit self, pieces: [Piece]) {
  claim every piece in @best { (old @best).has(piece) or pieces.has(piece) }
  claim if are_distinct(old @best) and are_distinct(pieces) { are_distinct(@best) }

  // A busy card has very many pairs, and few of them add up.
  lowest = @policy.lowest_worth(@bill)
  highest = @policy.highest_worth(@bill)
  for at, balance in pieces {
    if balance.days.abs() > @policy.days_around_check_out() { continue }
    for deposit in pieces[..at] {
      if @demands.must_add_up and not (lowest <= deposit.amount + balance.amount <= highest) {
        continue
      }

      @consider([deposit, balance], Tally {}.plus(deposit).plus(balance))
    }
  }
}

fn Search.consider(edit self, pieces: [Piece], tally: Tally) {
  proved require tally.total.units == cents_in(pieces)
  claim @best == old @best or @best == pieces

  score = @score(tally) else return
  if @best_score is some(best) and best <= score { return }
  @best = copy pieces
  @best_score = score
}

// Lower is better. After the first rival comes the least money left unexplained, then the shortest
// reach from check-out, the nearest to the reference rate, and the fewest pieces.
fn Search.score(self, tally: Tally) -> Score? {
  short = @policy.lowest_worth(@bill) - tally.total
  over = tally.total - @policy.highest_worth(@bill)
  unexplained = max(max(short, over), 0)
  if @demands.must_add_up and unexplained > 0 { return none }
  if @demands.must_be_timely and tally.nearest > @policy.days_around_check_out() { return none }
  if not policy.is_comparable(@bill, tally.total) { return none }
  (tally.first_rival, unexplained, tally.farthest, (tally.total - @bill.amount).abs(), tally.count)
}

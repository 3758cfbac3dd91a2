// Finds the charges that together paid a hotel bill.
import ./expenses { Amount, Money, Receipt }
import ./policy { Policy }

// `days` counts from check-out, and is negative for a deposit.
pub data Piece { charge: Size, amount: Amount, days: Int }

// With `must_add_up`, the pieces have to explain the bill. Otherwise they only have to come close.
// With `must_be_timely`, one of them has to post around check-out.
pub data Demands { must_add_up: Bool, must_be_timely: Bool }

// Among many more charges than this, some combination would add up to any bill by chance.
const freely_combined = 12

// What matters about a set of pieces. `nearest` and `farthest` are days from check-out.
data Tally { total: Money = 0, count: Int = 0, nearest: Int = Int.max_value(), farthest: Int = 0 }

fn Tally.plus(self, piece: Piece) -> Tally {
  Tally {
    total: @total + piece.amount,
    count: @count + 1,
    nearest: min(@nearest, piece.days.abs()),
    farthest: max(@farthest, piece.days.abs()),
  }
}

// The lower score wins, and its fields count in this order.
data Score {
  unexplained: Money,
  days_from_check_out: Int,  // of the farthest piece
  off_reference_rate: Money,
  piece_count: Int,
}

Score is Ordered

type Search<K: Ordered + Plain> {
  policy: Policy,
  bill: read Receipt,
  demands: Demands,
  best: List<Piece> = [],
  best_key: K? = none,
}
  claim if @demands.must_add_up and not @best.is_empty() { add_up(@best, @bill, @policy) }

pub spec fn add_up(pieces: [Piece], bill: Receipt, rules: Policy) -> Bool {
  rules.lowest_worth(bill).units <= cents_in(pieces) <= rules.highest_worth(bill).units
}

spec fn cents_in(pieces: [Piece]) -> Int { pieces.sum(piece => piece.amount.units) }

pub spec fn are_distinct(pieces: [Piece]) -> Bool { pieces.all_distinct(piece => piece.charge) }

// Returns the likeliest of the sets that meet the demands, or an empty list. `candidates` are in
// the order that they posted.
pub fn choose(rules: Policy, bill: Receipt, candidates: [Piece], demands: Demands) -> List<Piece> {
  claim is_choice(result, rules, bill, candidates, demands)

  search(rules, bill, candidates, demands, (_, tally) => some(score(rules, bill, tally)))
}

// Returns a set that meets the demands, and has the lowest `rank` of any piece in such a set.
pub fn choose_by_rank(
  rules: Policy,
  bill: Receipt,
  candidates: [Piece],
  demands: Demands,
  rank: fn(Piece) -> Size?,
) -> List<Piece> {
  claim is_choice(result, rules, bill, candidates, demands)

  search(rules, bill, candidates, demands, (added, _) => {
    var lowest: Size? = none
    for piece in added {
      if rank(piece) is some(found) { lowest = min(lowest else found, found) }
    }

    lowest
  })
}

// Of the sets that meet the demands and have a key, returns the first with the lowest. It tries
// every combination of the charges nearest to check-out. If there are more, it also tries every
// unbroken run, for a long stay, and every deposit with one balance, for a busy card.
//
// `key` is given a set's pieces and its tally. A run can be very long, so there it's only given the
// pieces that were added since it last saw that run.
fn search<K: Ordered + Plain>(
  rules: Policy,
  bill: Receipt,
  candidates: [Piece],
  demands: Demands,
  key: fn([Piece], Tally) -> K?,
) -> List<Piece> {
  claim is_choice(result, rules, bill, candidates, demands)

  var found = Search<K> { policy: rules, bill, demands }, chosen = List<Piece>()
  nearest = candidates.sorted_by(piece => piece.days.abs())
  found.combine(edit chosen, Tally {}, nearest.first_items(freely_combined), key)
  if candidates.size > freely_combined {
    for start in 0..candidates.size { found.try_runs(candidates[start..], key) }
    found.try_deposits(candidates, key)
  }

  found.best
}

// Says that these are some of the candidates, each used once, and that they add up if they have to.
pub spec fn is_choice(
  chosen: [Piece],
  rules: Policy,
  bill: Receipt,
  candidates: [Piece],
  demands: Demands,
) -> Bool {
  (every piece in chosen { candidates.has(piece) })
    and (not are_distinct(candidates) or are_distinct(chosen))
    and (not demands.must_add_up or chosen.is_empty() or add_up(chosen, bill, rules))
}

// Tries every way to add some of `rest` to `chosen`.
fn Search.combine(
  edit self,
  edit chosen: List<Piece>,
  so_far: Tally,
  rest: [Piece],
  key: fn([Piece], Tally) -> K?,
) {
  proved require so_far.total.units == cents_in(chosen)
  claim chosen == old chosen
  claim @policy == old @policy and @bill == old @bill and @demands == old @demands
  claim if are_distinct(old @best) and are_distinct(chosen + rest) { are_distinct(@best) }
  claim every piece in @best {
    (old @best).has(piece) or chosen.has(piece) or rest.has(piece)
  }

  for at, piece in rest {
    tally = so_far.plus(piece)
    if policy.is_far_above(@bill, tally.total) { continue }
    chosen.push(piece)

    if @meets_demands(tally) { @consider(chosen, key(chosen, tally)) }
    @combine(edit chosen, tally, rest[at + 1..], key)
    _ = chosen.pop()
  }
}

// Tries each run that begins with the first piece.
fn Search.try_runs(edit self, pieces: [Piece], key: fn([Piece], Tally) -> K?) {
  claim every piece in @best { (old @best).has(piece) or pieces.has(piece) }
  claim if are_distinct(old @best) and are_distinct(pieces) { are_distinct(@best) }

  var tally = Tally {}, seen = 0
  for at, piece in pieces {
    tally = tally.plus(piece)
    if policy.is_far_above(@bill, tally.total) { return }
    if not @meets_demands(tally) { continue }
    @consider(pieces[..at + 1], key(pieces[seen..at + 1], tally))
    seen = at + 1
  }
}

fn Search.try_deposits(edit self, pieces: [Piece], key: fn([Piece], Tally) -> K?) {
  claim every piece in @best { (old @best).has(piece) or pieces.has(piece) }
  claim if are_distinct(old @best) and are_distinct(pieces) { are_distinct(@best) }

  // A busy card has very many pairs, and few of them add up.
  lowest = @policy.lowest_worth(@bill)
  highest = @policy.highest_worth(@bill)
  for at, balance in pieces {
    if balance.days.abs() > @policy.days_around_check_out() { continue }
    for deposit in pieces[..at] {
      if @demands.must_add_up and not (lowest <= deposit.amount + balance.amount <= highest) {
        continue
      }

      pair = [deposit, balance]
      tally = Tally {}.plus(deposit).plus(balance)
      if @meets_demands(tally) { @consider(pair, key(pair, tally)) }
    }
  }
}

fn Search.consider(edit self, pieces: [Piece], key: K?) {
  proved require not @demands.must_add_up or add_up(pieces, @bill, @policy)
  claim @best == old @best or @best == pieces

  found = key else return
  if @best_key is some(best) and best <= found { return }
  @best = copy pieces
  @best_key = found
}

fn Search.meets_demands(self, tally: Tally) -> Bool {
  (not @demands.must_add_up or @policy.explains_without_tip(@bill, tally.total))
    and (not @demands.must_be_timely or tally.nearest <= @policy.days_around_check_out())
    and policy.is_comparable(@bill, tally.total)
}

fn score(rules: Policy, bill: Receipt, tally: Tally) -> Score {
  short = rules.lowest_worth(bill) - tally.total
  over = tally.total - rules.highest_worth(bill)
  Score {
    unexplained: max(max(short, over), 0),
    days_from_check_out: tally.farthest,
    off_reference_rate: (tally.total - bill.amount).abs(),
    piece_count: tally.count,
  }
}

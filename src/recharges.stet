// A merchant may refund a charge and then charge again. The matching gives the receipt to the first
// charge, and this moves it to the one that stands.
import ./copies { Copies }
import ./expenses { Amount }
import ./learning { Directory }
import ./ledger { Ledger }
import ./lists { Lists }
import ./matching { Match }
import ./policy
import ./refunds
import ./rounds { Basis }

// All of a receipt's charges once it has moved, and why they're its own.
data Move { pieces: List<Size>, basis: Basis }

// Sets each unused refund against the latest matched charge for its amount whose receipt can move.
// `matches` has an entry for each charge.
pub fn move_receipts(
  edit books: Ledger,
  edit matches: List<Match?>,
  alike: Copies,
  directory: Directory,
) {
  proved require alike.lists.charges == books.charges and refunds.are_exact(books)
  proved require every refund in books.refunds {
    refunds.is_well_placed(refund, books, alike.lists)
  }

  claim books.builds_on(old books) and refunds.are_exact(books)
  claim every refund in books.refunds { refunds.is_well_placed(refund, books, alike.lists) }

  // A receipt that moves is still on the card.
  claim books.outcomes == (old books).outcomes

  if books.refunds.all(refund => refund.cancels is not none) { return }

  refundable = find_refundable(books)

  // Without this, many equal refunds would each search again for every equal charge.
  var stuck = Set<Size>()
  for at in 0..books.refunds.size {
    invariant books.builds_on(old books) and books.outcomes == (old books).outcomes
    invariant refunds.are_exact(books)
    invariant every refund in books.refunds { refunds.is_well_placed(refund, books, alike.lists) }

    if books.refunds[at].cancels is not none { continue }
    line = books.refunds[at].line
    for from in reverse refundable[(line.employee.key, line.amount)] {
      receipt = books.splits[from].receipt else continue
      if stuck.has(from) or not refunds.could_cancel(books.refunds[at], alike.lists, from) {
        continue
      }

      move = find_move(books, receipt, from, alike, directory) else {
        _ = stuck.add(from)
        continue
      }

      spec before = books
      books.rematch(receipt, move.pieces)
      books.set_against(at, from)
      prove books.builds_on(before)
      prove books.splits[from].refunded == books.refunds[at].line.amount
      proof refunds.stay_well_placed(before, books, alike.lists)
      prove refunds.are_exact(books)

      made = matches[from].take() else panic("a charge with a receipt has a match")
      for piece in move.pieces {
        matches[piece] = Match { ..made, basis: move.basis }
        _ = stuck.swap_remove(piece)
      }

      break
    }
  }
}

// Returns the charges for each refund's card and amount, in the ledger's order.
fn find_refundable(books: Ledger) -> Map<(Text, Amount), List<Size>> {
  claim every key, equal in result {
    every at in equal {
      at < books.charges.size and 0 < books.charges[at].amount == key.1
    }
  }

  var found = Map<(Text, Amount), List<Size>>()
  for refund in books.refunds { found[(refund.line.employee.key, refund.line.amount)] = [] }
  for at, charge in books.charges {
    if charge.amount > 0 and edit found.get((charge.employee.key, charge.amount)) is some(equal) {
      equal.push(at)
    }
  }

  found
}

// Looks for the earliest later charge that could take the place of `from`.
fn find_move(
  books: Ledger,
  receipt: Size,
  from: Size,
  alike: Copies,
  directory: Directory,
) -> Move? {
  proved require alike.lists.charges == books.charges and books.splits.get(from)?.receipt == receipt
  claim if result is some(move) {
    books.can_rematch(receipt, move.pieces) and every at, split in books.splits {
      if split.receipt == receipt { move.pieces.has(at) == (at != from) }
    }
  }

  if books.receipts[receipt].decision is not none { return none }

  // A refund that's been set against one of the charges was worked out from this match.
  if books.pieces[receipt].any(at => books.splits[at].refunded > 0) { return none }

  lists = alike.lists
  paper = books.receipts[receipt]
  kept = books.pieces[receipt].filter(at => at != from)
  prove kept.all_distinct(at => at)
  prove every at in kept {
    at != from and at < books.splits.size and books.splits[at].receipt == receipt
  }

  prove kept.size == 0 or paper.category is :hotel
  later = lists.charges_in_reach(paper, books.policy).filter(at => {
    at > from
      and books.is_open(at)
      and (lists.charge_names[at].resembles(lists.charge_names[from])
        or directory.agrees(lists.charge_names[at], lists.receipt_names[receipt]))
  })

  if later.is_empty() { return none }

  // As in the matching, a repeated receipt only supports the same amount again.
  repeats = alike.twins(receipt)
    .filter(twin => books.outcomes[twin] is :on_card)
    .map(twin => books.total(books.pieces[twin]))
  for to in later {
    pieces = kept + [to]
    prove books.is_open(to) and not kept.has(to)
    prove pieces.all_distinct(at => at)
    total = books.total(pieces)
    if not books.policy.explains(paper, total) or repeats.any(other => other != total) { continue }
    if basis_for(books, receipt, pieces, lists, directory) is some(basis) {
      return Move { pieces, basis }
    }
  }

  none
}

// Returns the first round that would match a receipt with these charges, whose total it explains.
fn basis_for(
  books: Ledger,
  receipt: Size,
  pieces: [Size],
  lists: Lists,
  directory: Directory,
) -> Basis? {
  paper = books.receipts[receipt]
  delays = pieces.map(at => policy.delay(paper, books.charges[at]))
  is_exact = delays is [delay]
    and delay >= policy.earliest_delay
    and policy.is_exact(paper, books.total(pieces))
  is_named =
    pieces.all(at => directory.agrees(lists.charge_names[at], lists.receipt_names[receipt]))
  is_timely = delays.all(days => days <= books.policy.posting_days)
    and delays.any(days => days.abs() <= books.policy.days_around_check_out())
  Basis.all.first_where(basis => {
    fits = match basis.fit {
      :exact => is_exact
      :explained => basis.in_pieces == (paper.category is :hotel)
      :comparable | :unlimited => false
    }

    fits and (is_named or not basis.needs_name) and (is_timely or not basis.is_timely)
  })
}

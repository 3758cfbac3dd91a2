// One payment can leave papers that aren't copies of each other: a hotel's bill and its deposit's
// receipt, a ride's receipt and its tip's, or a bill and a slip that shows the statement's name.
// The matching gives the charge to one of them, and this finds the others.
import time
import ./copies
import ./expenses { Receipt }
import ./hotels { Demands, Piece }
import ./learning { Directory }
import ./ledger
import ./lists { Lists }
import ./policy { Policy }

// `paid_by` has each charge's receipt, if it has one.
pub type Slips {
  pub readonly policy: Policy,
  pub readonly lists: read Lists,
  pub readonly paid_by: [Size?],
  directory: read Directory,
  piece_counts: List<Int>,  // for each receipt, how many charges it has
  // the clerk's charges, by their receipt's owner and day
  decided: Map<(Text, time.Date), List<Size>>,
}
  claim @piece_counts.size == @lists.receipts.size
  claim every at, count in @piece_counts { count == count_pieces(at, @paid_by) }
  claim every _, filed in @decided {
    every at in filed { @lists.charges.get(at)?.given_to is not none }
  }

spec fn count_pieces(receipt: Int, paid_by: [Size?]) -> Int {
  paid_by.count(found => found is some(at) and at == receipt)
}

pub fn Slips.new(rules: Policy, lists: Lists, directory: Directory, paid_by: [Size?]) -> Slips {
  claim result.policy == rules and identical(result.lists, lists) and result.paid_by == paid_by

  var piece_counts = List.filled(lists.receipts.size, 0)
  for found in paid_by {
    if found is some(at) { piece_counts[at] += 1 }
  }

  var decided = Map<(Text, time.Date), List<Size>>()
  for at, charge in lists.charges {
    paper = lists.receipts[charge.given_to else continue]
    decided.get_or_insert((paper.employee.key, paper.date), []).push(at)
  }

  Slips { policy: rules, lists, paid_by, directory, piece_counts, decided }
}

// Says that `other` supports a charge which this receipt could have supported too, and that the
// receipt's amount fits as a bill or slip, as one piece of a stay or of a decided match, or as a
// whole stay. A slip needn't be within the limits on days of a charge that the clerk matched. It
// leaves out how the names have to fit.
pub spec fn shares_charge(
  receipt: Receipt,
  other: Int,
  lists: Lists,
  rules: Policy,
  paid_by: [Size?],
) -> Bool {
  opaque
  paper = lists.receipts.get(other) else return false
  is_slip = paper.date == receipt.date
    and (rules.explains(receipt, paper.amount) or rules.explains(paper, receipt.amount))
  any at, charge in lists.charges {
    paid_by.get(at) is some(some(found))
      and found == other
      and (ledger.may_support(receipt, charge, rules)
        or (is_slip
          and charge.given_to is not none
          and paper.employee.key == receipt.employee.key
          and not receipt.is_apart_from(charge)))
      and (is_slip
        or (paper.decision is some(:match)
          and count_pieces(other, paid_by) > 1
          and Policy { ..rules, tip: 0 }.explains(receipt, charge.amount))
        or (receipt.category is :hotel
          and (rules.explains(receipt, charge.amount) or is_piece_of(receipt, at, lists, rules))))
  }
}

// Says that this charge is one of several that add up to the bill.
spec fn is_piece_of(bill: Receipt, charge: Int, lists: Lists, rules: Policy) -> Bool {
  any pieces: List<Piece> {
    (any piece in pieces { piece.charge == charge })
      and could_be_pieces(pieces, bill, lists, rules)
      and hotels.add_up(pieces, bill, rules)
  }
}

// Says that these are different charges, with their true amounts, which the bill could support.
spec fn could_be_pieces(pieces: [Piece], bill: Receipt, lists: Lists, rules: Policy) -> Bool {
  hotels.are_distinct(pieces) and every piece in pieces {
    lists.charges.get(piece.charge) is some(charge)
      and piece.amount == charge.amount
      and ledger.may_support(bill, charge, rules)
  }
}

// Returns a matched receipt whose charge this unmatched one seems to be for.
pub fn Slips.other_paper(self, at: Size) -> Size? {
  require at < @lists.receipts.size
  claim if result is some(other) {
    shares_charge(@lists.receipts[at], other, @lists, @policy, @paid_by)
  }

  receipt = @lists.receipts[at]
  for charge in @charges_from_merchant(at, policy.earliest_delay) {
    other = @paid_by[charge] else continue
    is_piece = @is_part_of(other, charge, receipt)
      and @policy.explains_without_tip(receipt, @lists.charges[charge].amount)
    if is_piece or copies.fit_as_bill_and_slip(@policy, receipt, @lists.receipts[other]) {
      return other
    }
  }

  if @decided_bill(at) is some(other) { return other }
  if receipt.category is not :hotel { return none }
  @receipt_of_piece(at) else @overlapping_paper(at)
}

// Says whether a matched bill was paid in pieces that could hold this receipt. Unless it's a
// hotel's, the clerk has to have matched them. For a hotel's, the clerk may have matched just one.
fn Slips.is_part_of(self, bill_at: Size, charge: Size, receipt: Receipt) -> Bool {
  bill = @lists.receipts[bill_at]
  if receipt.category is not :hotel {
    return bill.decision is some(:match) and @piece_counts[bill_at] > 1
  }

  @piece_counts[bill_at] > 1
    or (bill.decision is some(:match)
      and bill.category is :hotel
      and @lists.charges[charge].amount < @policy.lowest_worth(bill))
}

// Returns a receipt that this is the bill or slip of, and whose charge the clerk matched, however
// early or late it posted.
fn Slips.decided_bill(self, at: Size) -> Size? {
  require at < @lists.receipts.size
  claim if result is some(other) {
    shares_charge(@lists.receipts[at], other, @lists, @policy, @paid_by)
  }

  receipt = @lists.receipts[at]
  for charge in try @decided.get((receipt.employee.key, receipt.date)) {
    other = @paid_by[charge] else continue
    fits = copies.fit_as_bill_and_slip(@policy, receipt, @lists.receipts[other])
      and @directory.agrees(@lists.charge_names[charge], @lists.receipt_names[at])
      and not receipt.is_apart_from(@lists.charges[charge])
    if fits { return other }
  }

  none
}

// If this bill was paid in pieces, of which some have their own receipts, returns one of those.
fn Slips.receipt_of_piece(self, bill_at: Size) -> Size? {
  proved require ledger.is_hotel(@lists.receipts, bill_at)
  claim if result is some(other) {
    shares_charge(@lists.receipts[bill_at], other, @lists, @policy, @paid_by)
  }

  bill = @lists.receipts[bill_at]
  var candidates = List<Piece>()
  charges = @charges_from_merchant(bill_at, -@policy.days_for_deposit())
  for at in charges {
    days = @days_from_check_out(bill, at) else continue
    candidates.push(Piece { charge: at, amount: @lists.charges[at].amount, days })
  }

  // One piece has to be paid at check-out, or a regular guest's other stays could add up to it.
  demands = Demands { must_add_up: true, must_be_timely: true }
  pieces = hotels.choose(Policy { ..@policy, posting_days: 0 }, bill, candidates, demands)
  if pieces.size < 2 { return none }
  prove could_be_pieces(pieces, bill, @lists, @policy) and hotels.add_up(pieces, bill, @policy)
  for piece in pieces {
    if @paid_by[piece.charge] is some(other) { return other }
  }

  none
}

// A stay's papers may all be dated at check-out, and divide its charges in different ways. Returns
// the first receipt from that day that has one of this paper's pieces. One for the same amount is
// left out, as it's either a copy or for a second room.
fn Slips.overlapping_paper(self, at: Size) -> Size? {
  proved require ledger.is_hotel(@lists.receipts, at)
  claim if result is some(other) {
    shares_charge(@lists.receipts[at], other, @lists, @policy, @paid_by)
  }

  paper = @lists.receipts[at]
  var candidates = List<Piece>()
  charges = @charges_from_merchant(at, -@policy.days_for_deposit())
  for done, found in charges {
    invariant hotels.are_distinct(candidates) and every piece in candidates {
      charges[..done].has(piece.charge)
        and piece.amount == @lists.charges[piece.charge].amount
        and if piece.rival is some(other) {
          other < @lists.receipts.size and @paid_by.get(piece.charge) == some(some(other))
        }
    }

    charge = @lists.charges[found]
    if charge.amount == 0 { continue }
    is_rival = @paid_by[found] is some(other)
      and @lists.receipts[other].date == paper.date
      and @lists.receipts[other].amount != paper.amount
    candidates.push(Piece {
      charge: found,
      amount: charge.amount,
      days: policy.delay(paper, charge),
      rival: if is_rival { @paid_by[found] } else { none },
    })
  }

  if candidates.all(piece => piece.rival is none) { return none }

  demands = Demands { must_add_up: true, must_be_timely: false }
  pieces = hotels.choose(@policy, paper, candidates, demands)
  first = try pieces.filter_map(piece => piece.rival).min()
  prove could_be_pieces(pieces, paper, @lists, @policy) and hotels.add_up(pieces, paper, @policy)
  prove any piece in pieces { piece.rival == first }
  first
}

// Returns when a charge was paid, as near as is known, or none if it belongs to another bill.
fn Slips.days_from_check_out(self, bill: Receipt, charge: Size) -> Int? {
  other = @paid_by[charge] else return min(policy.delay(bill, @lists.charges[charge]), 0)
  days = time.days_between(bill.date, @lists.receipts[other].date)
  if days <= 0 and @piece_counts[other] == 1 { days } else { none }
}

// Returns the owner's charges from this receipt's merchant, from `first` days after it.
fn Slips.charges_from_merchant(self, at: Size, first: Int) -> List<Size> {
  require at < @lists.receipts.size
  claim result.all_distinct(found => found)
  claim every found in result {
    @lists.charges.get(found) is some(charge)
      and @lists.receipts[at].decision is none
      and not @lists.receipts[at].is_apart_from(charge)
      and charge.employee.key == @lists.receipts[at].employee.key
      and first <= policy.delay(@lists.receipts[at], charge) <= @policy.days_to_post()
  }

  @lists.charges_near(@lists.receipts[at], first, @policy.days_to_post())
    .filter(charge => @directory.agrees(@lists.charge_names[charge], @lists.receipt_names[at]))
}

// One payment can leave papers that aren't copies of each other: a hotel's bill and its deposit's
// receipt, a ride's receipt and its tip's, or a bill and a slip that shows the statement's name.
// The matching gives the charge to one of them. Each of the others is a *second paper* of that
// receipt, and this finds them.
import time
import ./copies { Copies }
import ./expenses { Receipt }
import ./hotels { Demands, Piece }
import ./learning { Directory }
import ./ledger { Ledger }
import ./lists { Lists }
import ./policy { Policy }

pub type Finder {
  pub readonly alike: read Copies,
  pub readonly books: read Ledger,
  directory: read Directory,
  // the clerk's charges, by their receipt's owner and day
  decided: Map<(Text, time.Date), List<Size>>,
}
  claim every _, filed in @decided {
    every at in filed { @alike.lists.charges.get(at)?.given_to is not none }
  }

pub fn Finder.new(alike: Copies, directory: Directory, books: Ledger) -> Finder {
  claim identical(result.alike, alike) and identical(result.books, books)

  lists = alike.lists
  var decided = Map<(Text, time.Date), List<Size>>()
  for at, charge in lists.charges {
    paper = lists.receipts[charge.given_to else continue]
    decided.get_or_insert((paper.employee.key, paper.date), []).push(at)
  }

  Finder { alike, books, directory, decided }
}

// Says that this cash receipt is a second paper of `other`, which is matched.
pub spec fn is_second_paper(
  at: Size,
  other: Size,
  lists: Lists,
  rules: Policy,
  paid_by: [Size?],
) -> Bool {
  receipt = lists.receipts.get(at) else return false
  receipt.decision is none
    and receipt.paid is :cash
    and ((paid_by.has(other) and copies.is_slip(lists, rules, at, other))
      or shares_charge(receipt, other, lists, rules, paid_by))
}

// Says that this receipt fits as the bill or slip of a matched one with a similar name.
pub spec fn fits_by_name(lists: Lists, rules: Policy, at: Int, paid_by: [Size?]) -> Bool {
  receipt = lists.receipts.get(at) else return false
  any other, bill in lists.receipts {
    paid_by.has(other)
      and not bill.is_rejected()
      and copies.fit_as_bill_and_slip(rules, receipt, bill)
      and lists.receipt_names[at].resembles(lists.receipt_names[other])
  }
}

// Says that `other` supports a charge which this receipt could have supported too, and that the
// receipt's amount fits as a bill or slip, as one piece of a stay or of a decided match, or as a
// whole stay. A slip needn't be within the limits on days of a charge that the clerk matched. It
// leaves out how the names have to fit.
spec fn shares_charge(
  receipt: Receipt,
  other: Size,
  lists: Lists,
  rules: Policy,
  paid_by: [Size?],
) -> Bool {
  opaque
  paper = lists.receipts.get(other) else return false
  is_slip = paper.date == receipt.date
    and (rules.explains(receipt, paper.amount) or rules.explains(paper, receipt.amount))
  any at, charge in lists.charges {
    paid_by.get(at) is some(some(found))
      and found == other
      and (ledger.may_support(receipt, charge, rules)
        or (is_slip
          and charge.given_to is not none
          and paper.employee.key == receipt.employee.key
          and not receipt.is_apart_from(charge)))
      and (is_slip
        or (paper.decision is some(:match)
          and has_several_charges(other, paid_by)
          and Policy { ..rules, tip: 0 }.explains(receipt, charge.amount))
        or (receipt.category is :hotel
          and (rules.explains(receipt, charge.amount) or is_piece_of(receipt, at, lists, rules))))
  }
}

spec fn has_several_charges(receipt: Size, paid_by: [Size?]) -> Bool {
  any second, found in paid_by {
    found == receipt and any first in 0..second { paid_by[first] == receipt }
  }
}

proof fn pieces_are_charges(receipt: Size, books: Ledger) {
  claim if books.pieces.get(receipt) is some(own) and own.size > 1 {
    has_several_charges(receipt, books.paid_by())
  }

  prove if books.pieces.get(receipt) is some(own) and own.size > 1 {
    own[0] != own[1] and books.paid_by()[own[0]] == receipt and books.paid_by()[own[1]] == receipt
  }
}

// Says that this charge is one of several that add up to the bill.
spec fn is_piece_of(bill: Receipt, charge: Int, lists: Lists, rules: Policy) -> Bool {
  any pieces: List<Piece> {
    (any piece in pieces { piece.charge == charge })
      and could_be_pieces(pieces, bill, lists, rules)
      and hotels.add_up(pieces, bill, rules)
  }
}

proof fn are_pieces_of(pieces: [Piece], bill: Receipt, lists: Lists, rules: Policy) {
  require could_be_pieces(pieces, bill, lists, rules) and hotels.add_up(pieces, bill, rules)
  claim every piece in pieces { is_piece_of(bill, piece.charge, lists, rules) }
}

// Says that these are different charges, with their true amounts, which the bill could support.
spec fn could_be_pieces(pieces: [Piece], bill: Receipt, lists: Lists, rules: Policy) -> Bool {
  hotels.are_distinct(pieces) and every piece in pieces {
    lists.charges.get(piece.charge) is some(charge)
      and piece.amount == charge.amount
      and ledger.may_support(bill, charge, rules)
  }
}

// Says that the receipt at `at` shares a charge with the one that was found, if any was.
spec fn Finder.found_by_charge(self, at: Size, found: Size?) -> Bool {
  other = found else return true
  @alike.lists.receipts.get(at) is some(receipt)
    and shares_charge(receipt, other, @alike.lists, @alike.policy, @books.paid_by())
}

// Returns the matched receipt that this unmatched cash one is a second paper of, if there is one.
pub fn Finder.find(self, at: Size) -> Size? {
  require at < @alike.lists.receipts.size
  spec receipt = @alike.lists.receipts[at]
  claim if result is some(other) and receipt.paid is :cash and receipt.decision is none {
    is_second_paper(at, other, @alike.lists, @alike.policy, @books.paid_by())
  }

  claim if result is none {
    not fits_by_name(@alike.lists, @alike.policy, at, @books.paid_by())
  }

  @by_similar_name(at)
    else @by_fitting_charge(at)
    else @by_decided_charge(at)
    else @by_shared_stay(at)
}

// Looks among the owner's matched receipts from that day, for one that this is the bill or slip of.
fn Finder.by_similar_name(self, at: Size) -> Size? {
  require at < @alike.lists.receipts.size
  claim if result is some(other) {
    @books.paid_by().has(other) and copies.is_slip(@alike.lists, @alike.policy, at, other)
  } else {
    not fits_by_name(@alike.lists, @alike.policy, at, @books.paid_by())
  }

  @alike.same_day(at).first_where(other => {
    @books.is_on_card(other) and @alike.are_bill_and_slip(at, other)
  })
}

// Looks among the charges that this receipt could have had by itself. It may be for one that's a
// piece of a larger bill, or be the bill or slip of a charge's receipt.
fn Finder.by_fitting_charge(self, at: Size) -> Size? {
  require at < @alike.lists.receipts.size
  claim @found_by_charge(at, result)

  receipt = @alike.lists.receipts[at]
  for charge in @charges_from_merchant(at, policy.earliest_delay) {
    other = @books.splits[charge].receipt else continue
    is_piece = @is_part_of(other, charge, receipt)
      and @alike.policy.explains_without_tip(receipt, @alike.lists.charges[charge].amount)
    if is_piece
        or copies.fit_as_bill_and_slip(@alike.policy, receipt, @alike.lists.receipts[other]) {
      return other
    }
  }

  none
}

// Says whether a matched bill was paid in pieces that could hold this receipt. Unless it's a
// hotel's, the clerk has to have matched them. For a hotel's, the clerk may have matched just one.
fn Finder.is_part_of(self, bill_at: Size, charge: Size, receipt: Receipt) -> Bool {
  claim if result and receipt.category is not :hotel {
    @alike.lists.receipts[bill_at].decision is some(:match)
      and has_several_charges(bill_at, @books.paid_by())
  }

  bill = @alike.lists.receipts[bill_at]
  proof pieces_are_charges(bill_at, @books)
  if receipt.category is not :hotel {
    return bill.decision is some(:match) and @books.pieces[bill_at].size > 1
  }

  @books.pieces[bill_at].size > 1
    or (bill.decision is some(:match)
      and bill.category is :hotel
      and @alike.lists.charges[charge].amount < @alike.policy.lowest_worth(bill))
}

// Looks among the charges that the clerk matched, however early or late they posted, for one whose
// receipt this is the bill or slip of.
fn Finder.by_decided_charge(self, at: Size) -> Size? {
  require at < @alike.lists.receipts.size
  claim @found_by_charge(at, result)

  receipt = @alike.lists.receipts[at]
  for charge in try @decided.get((receipt.employee.key, receipt.date)) {
    other = @books.splits[charge].receipt else continue
    fits = copies.fit_as_bill_and_slip(@alike.policy, receipt, @alike.lists.receipts[other])
      and @directory.agrees(@alike.lists.charge_names[charge], @alike.lists.receipt_names[at])
      and not receipt.is_apart_from(@alike.lists.charges[charge])
    if fits { return other }
  }

  none
}

// Looks for charges that add up to a hotel's paper, of which one went to another of the stay's.
fn Finder.by_shared_stay(self, at: Size) -> Size? {
  require at < @alike.lists.receipts.size
  claim @found_by_charge(at, result)

  paper = @alike.lists.receipts[at]
  if paper.category is not :hotel { return none }
  stay = @charges_from_merchant(at, -@alike.policy.days_for_deposit()).map(found => {
    charge = @alike.lists.charges[found]
    Piece { charge: found, amount: charge.amount, days: policy.delay(paper, charge) }
  })

  shared = try (@piece_with_own_receipt(paper, stay) else @piece_from_check_out(paper, stay))
  @books.splits[shared].receipt
}

// A stay's payments may each have their own receipt, beside the bill for them all. Returns the
// first of this bill's pieces that has one.
fn Finder.piece_with_own_receipt(self, bill: Receipt, stay: [Piece]) -> Size? {
  proved require could_be_pieces(stay, bill, @alike.lists, @alike.policy)
  claim if result is some(charge) { is_piece_of(bill, charge, @alike.lists, @alike.policy) }

  candidates = stay.filter_map(piece => some(Piece { ..piece, days: try @day_paid(bill, piece) }))

  // One piece has to be paid at check-out, or a regular guest's other stays could add up to it.
  demands = Demands { must_add_up: true, must_be_timely: true }
  pieces = hotels.choose(Policy { ..@alike.policy, posting_days: 0 }, bill, candidates, demands)
  if pieces.size < 2 { return none }
  proof are_pieces_of(pieces, bill, @alike.lists, @alike.policy)
  pieces.first_where(piece => @books.splits[piece.charge].receipt is not none)?.charge
}

// A stay's papers may all be dated at check-out, and divide its charges in different ways. Of the
// others from that day, this finds the first that has a piece of this paper, and returns the piece.
fn Finder.piece_from_check_out(self, paper: Receipt, stay: [Piece]) -> Size? {
  proved require could_be_pieces(stay, paper, @alike.lists, @alike.policy)
  claim if result is some(charge) { is_piece_of(paper, charge, @alike.lists, @alike.policy) }

  candidates = stay.filter(piece => piece.amount > 0)
  if candidates.all(piece => @paper_from_same_day(paper, piece) is none) { return none }

  demands = Demands { must_add_up: true, must_be_timely: false }
  pieces = hotels.choose_by_rank(@alike.policy, paper, candidates, demands, piece => {
    @paper_from_same_day(paper, piece)
  })

  first = try pieces.filter_map(piece => @paper_from_same_day(paper, piece)).min()
  proof are_pieces_of(pieces, paper, @alike.lists, @alike.policy)
  pieces.first_where(piece => @books.splits[piece.charge].receipt == first)?.charge
}

// Returns a piece's receipt if it has this paper's date. One for the same amount is left out, as
// it's either a copy or for a second room.
fn Finder.paper_from_same_day(self, paper: Receipt, piece: Piece) -> Size? {
  at = try @books.splits[piece.charge].receipt
  other = @alike.lists.receipts[at]
  if other.date == paper.date and other.amount != paper.amount { at } else { none }
}

// Returns when a piece was paid, as near as is known, or none if it belongs to another bill.
fn Finder.day_paid(self, bill: Receipt, piece: Piece) -> Int? {
  other = @books.splits[piece.charge].receipt else return min(piece.days, 0)
  days = time.days_between(bill.date, @alike.lists.receipts[other].date)
  if days <= 0 and @books.pieces[other].size == 1 { days } else { none }
}

// Returns the owner's charges from this receipt's merchant, from `first` days after it.
fn Finder.charges_from_merchant(self, at: Size, first: Int) -> List<Size> {
  require at < @alike.lists.receipts.size
  claim result.all_distinct(found => found)
  claim every found in result {
    @alike.lists.charges.get(found) is some(charge)
      and @alike.lists.receipts[at].decision is none
      and not @alike.lists.receipts[at].is_apart_from(charge)
      and charge.employee.key == @alike.lists.receipts[at].employee.key
      and first <= policy.delay(@alike.lists.receipts[at], charge) <= @alike.policy.days_to_post()
  }

  lists = @alike.lists
  lists.charges_near(lists.receipts[at], first, @alike.policy.days_to_post())
    .filter(charge => @directory.agrees(lists.charge_names[charge], lists.receipt_names[at]))
}

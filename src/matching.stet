// Pairs receipts with charges, in rounds that go from the strongest evidence to the weakest.
import ./assignment { Pair }
import ./copies { Copies }
import ./decisions
import ./expenses { Charge, Money, Paid, Receipt }
import ./hotels { Demands, Piece }
import ./learning { Directory }
import ./ledger
import ./lists { Lists }
import ./names { NameKey }
import ./policy { Policy }
import ./rounds { Basis }

// `twin` is a receipt that looks the same and has a charge of its own.
pub data Match { receipt: Size, basis: Basis, twin: Size? }

// Each round has these turns. A receipt that's claimed as cash only gets a charge that the others
// left, and so does one that repeats an earlier receipt.
type Turn = card | repeated_card | cash | repeated_cash

table turn_for(paid: Paid, is_repeat: Bool) -> Turn {
  :card | false => :card
  :card | true  => :repeated_card
  :cash | false => :cash
  :cash | true  => :repeated_cash
}

type Matcher {
  policy: Policy,
  lists: read Lists,
  copies: read Copies,
  directory: read Directory,
  identified: Set<NameKey> = Set(),  // the keys of the statement's names whose merchant is known
  spoken_for: Set<Size> = Set(),     // the charges that earlier turns' guesses have a claim to
  matches: List<Match?>,             // for each charge
  charged: List<Money?>,             // for each receipt, the total of its charges
}
  claim @matches.size == @lists.charges.size and @charged.size == @lists.receipts.size
  claim are_allowed(@matches, @lists, @policy)
  claim every found in @matches {
    if found is some(made) { @charged[made.receipt] is not none }
  }

  claim identical(@copies.lists, @lists) and @copies.policy == @policy
  claim copies.has_no_paper_twice(@lists, paid_by(@matches))

// Returns each charge's receipt, if it has one.
pub fn paid_by(matches: [Match?]) -> List<Size?> { matches.map(found => found?.receipt) }

pub spec fn are_allowed(matches: [Match?], lists: Lists, rules: Policy) -> Bool {
  matches.size == lists.charges.size and every at, found in matches {
    if found is some(made) {
      ledger.may_have(lists.receipts, made.receipt, lists.charges[at], rules)
        and every earlier in 0..at {
          if matches[earlier] is some(other) and other.receipt == made.receipt {
            ledger.may_have_several(lists.receipts, made.receipt)
          }
        }
    }
  }
}

pub spec fn has_decided(matches: [Match?], lists: Lists) -> Bool {
  every at, charge in lists.charges {
    if charge.given_to is some(receipt) {
      matches.get(at) is some(some(made)) and made.receipt == receipt
    }
  }
}

// Says that the matches are allowed, include the clerk's, and have no piece of paper twice.
pub spec fn can_be_settled(matches: [Match?], lists: Lists, rules: Policy) -> Bool {
  are_allowed(matches, lists, rules)
    and has_decided(matches, lists)
    and copies.has_no_paper_twice(lists, paid_by(matches))
}

spec fn may_pair(receipt_at: Int, charge_at: Int, lists: Lists, rules: Policy) -> Bool {
  lists.receipts.get(receipt_at) is some(receipt)
    and lists.charges.get(charge_at) is some(charge)
    and ledger.may_support(receipt, charge, rules)
}

// Says that the inputs are the same, and that no match has been undone.
spec fn Matcher.builds_on(self, earlier: Matcher) -> Bool {
  @policy == earlier.policy
    and identical(@lists, earlier.lists)
    and every at, found in earlier.matches { found is none or @matches.get(at) == some(found) }
}

// Returns each charge's match, if it has one.
pub fn match_all(alike: Copies, directory: Directory) -> List<Match?> {
  proved require decisions.can_be_obeyed(alike.lists)
  claim can_be_settled(result, alike.lists, alike.policy)

  lists = alike.lists
  var matcher = Matcher {
    policy: alike.policy,
    lists,
    copies: alike,
    directory,
    matches: List<Match?>.filled(lists.charges.size, none),
    charged: List<Money?>.filled(lists.receipts.size, none),
  }

  var turns = List.filled(Turn.all.size, List<Size>())
  for at, receipt in lists.receipts {
    is_repeat = alike.twins(at).any(twin => twin < at)
    turns[Int(turn_for(receipt.paid, is_repeat))].push(at)
  }

  matcher.match_as_decided()
  for basis in Basis.all {
    if basis is :decided { continue }
    for turn in turns {
      receipts = turn.filter(at => matcher.takes_part(at, basis))
      if basis.in_pieces {
        matcher.match_hotel_bills(basis, receipts)
      } else {
        matcher.match_pairs(basis, receipts)
      }
    }
  }

  matcher.matches
}

// The clerk's matches come before any other, and don't give way to a twin.
fn Matcher.match_as_decided(edit self) {
  proved require decisions.can_be_obeyed(@lists)
  proved require @matches.all(found => found is none) and @charged.all(total => total is none)
  claim @builds_on(old self) and has_decided(@matches, @lists)

  for at, charge in @lists.charges {
    invariant every done, found in @matches {
      found?.receipt == if done < at { @lists.charges[done].given_to } else { none }
    }

    invariant every receipt, total in @charged {
      total is none or @lists.receipts[receipt].decision is some(:match)
    }

    receipt = charge.given_to else continue
    @matches[at] = Match { receipt, basis: :decided, twin: none }
    @charged[receipt] = (@charged[receipt] else 0) + charge.amount
    if @names_agree(receipt, at) { _ = @identified.add(@lists.charge_names[at].key) }
  }
}

fn Matcher.match_pairs(edit self, basis: Basis, receipts: [Size]) {
  claim @builds_on(old self)

  var pairs = List<Pair>()
  for at in receipts {
    invariant every pair in pairs { may_pair(pair.receipt, pair.charge, @lists, @policy) }

    receipt = @lists.receipts[at]
    fitting = @open_charges(receipt, policy.earliest_delay, basis)
      .filter(charge => @amount_fits(basis, receipt, charge) and @name_fits(basis, at, charge))
    if fitting.is_empty() { continue }
    twins = @matched_twins(at)
    for charge in fitting {
      if not @is_spent(at, twins, @lists.charges[charge].amount) {
        pairs.push(Pair { receipt: at, charge, cost: cost(receipt, @lists.charges[charge]) })
      }
    }
  }

  chosen = if basis is :guess { guess(pairs, edit @spoken_for) } else { assignment.best(pairs) }
  for pair in chosen { @accept(pair.receipt, [pair.charge], basis) }
}

// Rivals stop a guess, but the charges that they'd have had aren't left to a later turn.
fn guess(pairs: [Pair], edit spoken_for: Set<Size>) -> List<Pair> {
  claim every pair in result { pairs.has(pair) }

  chosen = assignment.unrivaled(pairs).filter(pair => not spoken_for.has(pair.charge))
  spoken_for.extend(assignment.best(pairs).map(pair => pair.charge))
  chosen
}

fn Matcher.match_hotel_bills(edit self, basis: Basis, receipts: [Size]) {
  proved require every at in receipts { ledger.is_hotel(@lists.receipts, at) }
  claim @builds_on(old self)

  demands = Demands { must_add_up: basis.fit is :explained, must_be_timely: basis.is_timely }

  // The deposit nearest to a check-out may be for a later stay, so the later bills choose first. In
  // the looser rounds the earlier ones do, or a later bill could take their charges for its
  // deposit.
  is_strict = demands.must_add_up and demands.must_be_timely
  for at in if is_strict { receipts.reversed() } else { copy receipts } {
    bill = @lists.receipts[at]
    found = @candidate_pieces(at, basis)
      .values()
      .map(candidates => hotels.choose(@policy, bill, candidates, demands))
      .filter(pieces => not pieces.is_empty())
    if found is [pieces] { @accept(at, pieces.map(piece => piece.charge), basis) }
  }
}

// Returns the charges that could be pieces of this bill, by the merchant that they seem to be from.
fn Matcher.candidate_pieces(self, bill_at: Size, basis: Basis) -> Map<NameKey, List<Piece>> {
  proved require ledger.is_hotel(@lists.receipts, bill_at)
  claim every _, pieces in result {
    every piece in pieces { may_pair(bill_at, piece.charge, @lists, @policy) }
  }

  bill = @lists.receipts[bill_at]
  var by_merchant = Map<NameKey, List<Piece>>()
  for at in @open_charges(bill, -@policy.days_for_deposit(), basis) {
    invariant every _, pieces in by_merchant {
      every piece in pieces { may_pair(bill_at, piece.charge, @lists, @policy) }
    }

    if not @name_fits(basis, bill_at, at) { continue }
    name = if basis.needs_name { @lists.receipt_names[bill_at] } else { @lists.charge_names[at] }
    charge = @lists.charges[at]
    piece = Piece { charge: at, amount: charge.amount, days: policy.delay(bill, charge) }
    by_merchant.get_or_insert(name.key, []).push(piece)
  }

  by_merchant
}

fn Matcher.takes_part(self, receipt_at: Size, basis: Basis) -> Bool {
  receipt = @lists.receipts[receipt_at]
  if @charged[receipt_at] is not none { return false }

  // A hotel bill's largest piece may fit the exchange rate by itself, and mustn't leave out the
  // rest.
  basis.fit is :exact or basis.in_pieces == (receipt.category is :hotel)
}

// Returns the owner's charges that have no receipt yet, from `first` days after this one.
fn Matcher.open_charges(self, receipt: Receipt, first: Int, basis: Basis) -> List<Size> {
  claim every at in result { at < @lists.charges.size }

  // No charge within the limits is overlooked, unless the clerk has ruled it out.
  claim every at, charge in @lists.charges {
    days = policy.delay(receipt, charge)
    result.has(at)
      == (receipt.decision is none
        and not receipt.is_apart_from(charge)
        and charge.employee.key == receipt.employee.key
        and @matches[at] is none
        and charge.amount > 0
        and first <= days
        and (days <= @policy.posting_days or (not basis.is_timely and days <= @policy.late_days)))
  }

  last = if basis.is_timely { @policy.posting_days } else { @policy.days_to_post() }
  @lists.charges_near(receipt, first, last)
    .filter(at => @matches[at] is none and @lists.charges[at].amount > 0)
}

fn Matcher.amount_fits(self, basis: Basis, receipt: Receipt, charge: Size) -> Bool {
  amount = @lists.charges[charge].amount
  match basis.fit {
    :exact => policy.is_exact(receipt, amount)
    :explained => @policy.explains(receipt, amount)
    :comparable => policy.is_comparable(receipt, amount)
    :unlimited => true
  }
}

// Where the names needn't agree, a charge that's known to be from another merchant is still left
// alone, unless it has the receipt's odd cents.
fn Matcher.name_fits(self, basis: Basis, receipt: Size, charge: Size) -> Bool {
  if basis.needs_name { return @names_agree(receipt, charge) }
  not @identified.has(@lists.charge_names[charge].key)
    or (basis.fit is :exact and learning.is_distinctive(@lists.charges[charge].amount))
}

fn Matcher.names_agree(self, receipt: Size, charge: Size) -> Bool {
  @directory.agrees(@lists.charge_names[charge], @lists.receipt_names[receipt])
}

// A day counts as much as 5% of the amount. Squares make two small differences cheaper than one
// large one, which keeps a series of similar purchases in order.
fn cost(receipt: Receipt, charge: Charge) -> u32 {
  percent = (charge.amount - receipt.amount).units * 100 / max(charge.amount, receipt.amount).units
  u32((5 * policy.days_from_usual(receipt, charge)).pow(2) + percent.pow(2))
}

// This searches all the receipts that share a clue, so don't call it for each of a receipt's
// charges.
fn Matcher.matched_twins(self, receipt: Size) -> List<Size> {
  claim every other, total in @charged {
    if total is not none and copies.are_one_paper(@lists, receipt, other) { result.has(other) }
  }

  @copies.twins(receipt).filter(twin => @charged[twin] is not none)
}

// One receipt mustn't support two purchases by being submitted twice. But two bus tickets can look
// the same, so a twin without the same number may have a charge for the very same amount.
fn Matcher.is_spent(self, receipt: Size, twins: [Size], total: Money) -> Bool {
  claim every twin in twins {
    if copies.are_one_paper(@lists, receipt, twin) { result }
  }

  twins.any(
    twin => @charged[twin] != total
      or copies.have_same_number(@lists.receipts[receipt], @lists.receipts[twin])
  )
}

// Does nothing if a twin has been matched since the pieces were chosen, and has spent the receipt.
fn Matcher.accept(edit self, receipt: Size, pieces: [Size], basis: Basis) {
  // No round chooses a receipt or a charge twice. That rests on the graph library's flows, which
  // claim too little to prove it, so it's checked.
  require @charged[receipt] is none and pieces.all(at => @matches[at] is none)

  proved require every at in pieces { may_pair(receipt, at, @lists, @policy) }
  proved require pieces.size == 1 or ledger.is_hotel(@lists.receipts, receipt)
  claim @builds_on(old self)

  total = pieces.sum(at => @lists.charges[at].amount)
  twins = @matched_twins(receipt)
  if @is_spent(receipt, twins, total) { return }

  twin = twins.min()
  @charged[receipt] = total
  for done, at in pieces {
    invariant every charge, found in @matches {
      found
        == if pieces[..done].has(charge) {
          some(Match { receipt, basis, twin })
        } else {
          (old @matches)[charge]
        }
    }

    @matches[at] = Match { receipt, basis, twin }
  }

  for at in pieces {
    if @names_agree(receipt, at) { _ = @identified.add(@lists.charge_names[at].key) }
  }
}

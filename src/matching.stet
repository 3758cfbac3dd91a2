// Pairs receipts with charges, in rounds that go from the strongest evidence to the weakest.
import ./assignment { Pair }
import ./expenses { Charge, Money, Paid, Receipt }
import ./learning { Directory }
import ./lists { Lists }
import ./policy { Policy }

// Why a receipt and a charge were paired. There's a round for each, in this order.
pub table Basis | is_late: Bool | doubt: Str? {
  exact         | false         | none
  allowance     | false         | none
  late_exact    | true          | "posted late"
  amount_only   | false         | "same amount, but the names differ"
  partial       | false         | "same merchant, but the amounts differ"
  late          | true          | "posted late"
  guess         | false         | "the only charge that fits, but the names differ"
}

pub data Match { receipt: Size, basis: Basis }

type Matcher {
  policy: Policy,
  lists: read Lists,
  directory: Directory,
  identified: Set<Text> = Set(),  // the keys of the statement's names whose merchant is known
  matches: List<Match?>,          // for each charge
  charged: List<Money?>,          // for each receipt, the total of its charges
}

// Returns each charge's receipt, if it has one.
pub fn match_all(rules: Policy, lists: Lists) -> List<Match?> {
  var matcher = Matcher {
    policy: rules,
    lists,
    directory: learning.learn(rules, lists),
    matches: List<Match?>.filled(lists.charges.size, none),
    charged: List<Money?>.filled(lists.receipts.size, none),
  }

  // In each round, a receipt that's claimed as cash only gets a charge that the others left.
  for basis in Basis.all {
    for paid in [Paid.card, Paid.cash] { matcher.match_pairs(basis, paid) }
  }

  matcher.matches
}

fn Matcher.match_pairs(edit self, basis: Basis, paid: Paid) {
  var pairs = List<Pair>()
  for at, receipt in @lists.receipts {
    if receipt.paid != paid or @charged[at] is not none { continue }
    for charge in @open_charges(receipt, policy.earliest_delay, basis) {
      if @fits(basis, at, charge) {
        pairs.push(Pair { receipt: at, charge, cost: cost(receipt, @lists.charges[charge]) })
      }
    }
  }

  chosen = if basis is :guess { assignment.unrivaled(pairs) } else { assignment.best(pairs) }
  for pair in chosen { @accept(pair.receipt, [pair.charge], basis) }
}

// Returns the owner's charges that have no receipt yet, from `first` days after this one.
fn Matcher.open_charges(self, receipt: Receipt, first: Int, basis: Basis) -> List<Size> {
  last = if basis.is_late { @policy.late_days } else { @policy.posting_days }
  @lists.charges_near(receipt, first, last)
    .filter(at => @matches[at] is none and @lists.charges[at].amount > 0)
}

fn Matcher.fits(self, basis: Basis, receipt_at: Size, charge_at: Size) -> Bool {
  receipt = @lists.receipts[receipt_at]
  amount = @lists.charges[charge_at].amount
  match basis {
    :exact | :late_exact => policy.is_exact(receipt, amount) and @names_agree(receipt_at, charge_at)
    :allowance | :late => @policy.explains(receipt, amount) and @names_agree(receipt_at, charge_at)
    :amount_only => policy.is_exact(receipt, amount)
      and (learning.is_distinctive(amount) or not @is_identified(charge_at))
    :partial => policy.is_comparable(receipt, amount) and @names_agree(receipt_at, charge_at)
    :guess =>
      receipt.paid is :card and @policy.explains(receipt, amount) and not @is_identified(charge_at)
  }
}

fn Matcher.names_agree(self, receipt: Size, charge: Size) -> Bool {
  @directory.agrees(@lists.charge_names[charge], @lists.receipt_names[receipt])
}

fn Matcher.is_identified(self, charge: Size) -> Bool {
  @identified.has(@lists.charge_names[charge].key)
}

// A day counts as much as 5% of the amount. Squares make two small differences cheaper than one
// large one, which keeps a series of similar purchases in order.
fn cost(receipt: Receipt, charge: Charge) -> u32 {
  percent = (charge.amount - receipt.amount).units * 100 / max(charge.amount, receipt.amount).units
  u32((5 * policy.days_from_usual(receipt, charge)).pow(2) + percent.pow(2))
}

fn Matcher.accept(edit self, receipt: Size, pieces: [Size], basis: Basis) {
  @charged[receipt] = pieces.sum(at => @lists.charges[at].amount)
  for at in pieces {
    @matches[at] = Match { receipt, basis }
    if @names_agree(receipt, at) { _ = @identified.add(@lists.charge_names[at].key) }
  }
}

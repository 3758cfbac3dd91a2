// Pairs receipts with charges, in rounds that go from the strongest evidence to the weakest.
import ./assignment { Pair }
import ./expenses { Charge, Money, Paid, Receipt }
import ./lists { Lists }
import ./policy { Policy }

// Why a receipt and a charge were paired. There's a round for each, in this order.
pub table Basis | is_late: Bool | doubt: Str? {
  exact         | false         | none
  allowance     | false         | none
  late_exact    | true          | "posted late"
  amount_only   | false         | "same amount, but the names differ"
  partial       | false         | "same merchant, but the amounts differ"
  late          | true          | "posted late"
}

pub data Match { receipt: Size, basis: Basis }

type Matcher {
  policy: Policy,
  lists: read Lists,
  matches: List<Match?>,  // for each charge
  charged: List<Money?>,  // for each receipt, the total of its charges
}

// Returns each charge's receipt, if it has one.
pub fn match_all(rules: Policy, lists: Lists) -> List<Match?> {
  var matcher = Matcher {
    policy: rules,
    lists,
    matches: List<Match?>.filled(lists.charges.size, none),
    charged: List<Money?>.filled(lists.receipts.size, none),
  }

  // In each round, a receipt that's claimed as cash only gets a charge that the others left.
  for basis in Basis.all {
    for paid in [Paid.card, Paid.cash] { matcher.match_pairs(basis, paid) }
  }

  matcher.matches
}

fn Matcher.match_pairs(edit self, basis: Basis, paid: Paid) {
  var pairs = List<Pair>()
  for at, receipt in @lists.receipts {
    if receipt.paid != paid or @charged[at] is not none { continue }
    for charge in @open_charges(receipt, policy.earliest_delay, basis) {
      if @fits(basis, at, charge) {
        pairs.push(Pair { receipt: at, charge, cost: cost(receipt, @lists.charges[charge]) })
      }
    }
  }

  for pair in assignment.best(pairs) { @accept(pair.receipt, [pair.charge], basis) }
}

// Returns the owner's charges that have no receipt yet, from `first` days after this one.
fn Matcher.open_charges(self, receipt: Receipt, first: Int, basis: Basis) -> List<Size> {
  last = if basis.is_late { @policy.late_days } else { @policy.posting_days }
  @lists.charges_near(receipt, first, last)
    .filter(at => @matches[at] is none and @lists.charges[at].amount > 0)
}

fn Matcher.fits(self, basis: Basis, receipt_at: Size, charge_at: Size) -> Bool {
  receipt = @lists.receipts[receipt_at]
  amount = @lists.charges[charge_at].amount
  match basis {
    :exact | :late_exact => policy.is_exact(receipt, amount) and @names_agree(receipt_at, charge_at)
    :allowance | :late => @policy.explains(receipt, amount) and @names_agree(receipt_at, charge_at)
    :amount_only => policy.is_exact(receipt, amount)
    :partial => policy.is_comparable(receipt, amount) and @names_agree(receipt_at, charge_at)
  }
}

fn Matcher.names_agree(self, receipt: Size, charge: Size) -> Bool {
  @lists.charge_names[charge].resembles(@lists.receipt_names[receipt])
}

// A day counts as much as 5% of the amount. Squares make two small differences cheaper than one
// large one, which keeps a series of similar purchases in order.
fn cost(receipt: Receipt, charge: Charge) -> u32 {
  percent = (charge.amount - receipt.amount).units * 100 / max(charge.amount, receipt.amount).units
  u32((5 * policy.days_from_usual(receipt, charge)).pow(2) + percent.pow(2))
}

fn Matcher.accept(edit self, receipt: Size, pieces: [Size], basis: Basis) {
  @charged[receipt] = pieces.sum(at => @lists.charges[at].amount)
  for at in pieces { @matches[at] = Match { receipt, basis } }
}

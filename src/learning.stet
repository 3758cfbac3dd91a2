// Learns from the sure matches which merchant a statement's cryptic name stands for.
import ./assignment { Pair }
import ./expenses { Money }
import ./lists { Lists }
import ./names { Name, NameKey }
import ./policy { Policy }

// The merchants are found by the key of the statement's name. What's learned from one employee
// serves them all.
pub type Directory { merchants: Map<NameKey, Name> }

pub fn Directory.agrees(self, on_statement: Name, on_receipt: Name) -> Bool {
  on_statement.resembles(on_receipt)
    or (@merchants.get(on_statement.key) is some(merchant) and merchant.resembles(on_receipt))
}

pub fn learn(rules: Policy, lists: Lists) -> Directory {
  var seen = Map<NameKey, List<Name>>(), merchants = Map<NameKey, Name>()

  // A decided match votes in its receipt's turn, since the order settles ties between spellings.
  var sure = sure_pairs(rules, lists) + decided_pairs(lists)
  sure.sort_by(pair => pair.receipt)

  // Equal purchases make a sure pair in every combination, but each has only one vote.
  for pair in assignment.best(sure) {
    seen.get_or_insert(lists.charge_names[pair.charge].key, [])
      .push(lists.receipt_names[pair.receipt])
  }

  for key, candidates in seen {
    if majority(candidates) is some(merchant) { merchants[key] = merchant }
  }

  Directory { merchants }
}

// Two unrelated purchases often come to the same round amount, but seldom to the same odd cents.
pub fn is_distinctive(amount: Money) -> Bool { amount.units % 100 != 0 }

// A pair is sure if the receipt is said to be on the card, the amounts are the same, and neither
// has a rival from another merchant.
fn sure_pairs(rules: Policy, lists: Lists) -> List<Pair> {
  pairs = plausible_pairs(rules, lists)
  var statement_names = Map<Size, Set<NameKey>>(), receipt_names = Map<Size, Set<NameKey>>()
  for pair in pairs {
    _ = statement_names.get_or_insert(pair.receipt, Set()).add(lists.charge_names[pair.charge].key)
    _ = receipt_names.get_or_insert(pair.charge, Set()).add(lists.receipt_names[pair.receipt].key)
  }

  pairs.filter(pair => {
    receipt = lists.receipts[pair.receipt]
    receipt.paid is :card
      and policy.is_exact(receipt, lists.charges[pair.charge].amount)
      and (is_distinctive(receipt.amount) or lists.names_resemble(pair.receipt, pair.charge))
      and statement_names[pair.receipt].size == 1
      and receipt_names[pair.charge].size == 1
  })
}

// Returns each receipt that the clerk gave just one charge, with that charge.
fn decided_pairs(lists: Lists) -> List<Pair> {
  var given = Map<Size, List<Size>>()
  for at, charge in lists.charges {
    if charge.given_to is some(receipt) { given.get_or_insert(receipt, []).push(at) }
  }

  given.filter_map((receipt, charges) => if charges is [charge] {
    some(Pair { receipt, charge })
  } else {
    none
  })
}

fn plausible_pairs(rules: Policy, lists: Lists) -> List<Pair> {
  var pairs = List<Pair>()
  for at, receipt in lists.receipts {
    for charge in lists.charges_near(receipt, policy.earliest_delay, rules.posting_days) {
      if lists.charges[charge].given_to is not none { continue }
      amount = lists.charges[charge].amount
      is_plausible = policy.is_exact(receipt, amount)
        or (rules.explains(receipt, amount) and lists.names_resemble(at, charge))
      if is_plausible { pairs.push(Pair { receipt: at, charge }) }
    }
  }

  pairs
}

// Asking for more than half outvotes a coincidence, and learns nothing for a name that many
// merchants share, such as a payment service's. Spellings that resemble each other vote together,
// and the commonest one that wins is kept.
fn majority(candidates: [Name]) -> Name? {
  spellings = candidates.group_by(name => name.key).values().sorted_by(same => -same.size)
  winner = try spellings.first_where(same => {
    votes = spellings.sum(other => if other[0].resembles(same[0]) { other.size } else { 0 })
    votes * 2 > candidates.size
  })

  winner[0]
}

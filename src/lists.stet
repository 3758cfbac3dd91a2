// The two lists, arranged for searching. Charges and receipts are known by their positions.
import time
import ./expenses { Charge, Receipt }
import ./ledger
import ./names { Name }
import ./policy { Policy }

pub type Lists {
  pub readonly charges: [Charge],
  pub readonly receipts: [Receipt],
  pub readonly charge_names: List<Name>,
  pub readonly receipt_names: List<Name>,
  cards: Map<Text, List<Size>>,  // each employee's charges, in the order that they posted
}
  claim @charge_names.size == @charges.size and @receipt_names.size == @receipts.size
  claim has_only_own(@cards, @charges) and has_first(@cards, @charges, @charges.size)
  claim every _, card in @cards { is_in_order(card, @charges) and card.all_distinct(at => at) }

spec fn has_only_own(cards: Map<Text, List<Size>>, charges: [Charge]) -> Bool {
  every owner, card in cards {
    every at in card { at < charges.size and charges[at].employee.key == owner }
  }
}

spec fn has_first(cards: Map<Text, List<Size>>, charges: [Charge], count: Int) -> Bool {
  every at, charge in charges {
    if at < count {
      cards.get(charge.employee.key) is some(card) and card.has(at)
    }
  }
}

spec fn is_in_order(card: [Size], charges: [Charge]) -> Bool {
  every j in 0..card.size {
    every i in 0..j {
      charges.get(card[i]) is some(a) and charges.get(card[j]) is some(b) and a.posted <= b.posted
    }
  }
}

pub fn Lists.new(charges: [Charge], receipts: [Receipt]) -> Lists {
  claim result.charges == charges and result.receipts == receipts
  claim every at, charge in charges { result.charge_names[at] == Name(charge.merchant) }
  claim every at, receipt in receipts { result.receipt_names[at] == Name(receipt.merchant) }

  var cards = Map<Text, List<Size>>()
  for at, charge in charges {
    invariant has_only_own(cards, charges) and has_first(cards, charges, at)
    invariant every _, card in cards {
      card.all_distinct(filed => filed) and every filed in card { filed < at }
    }

    cards.get_or_insert(charge.employee.key, []).push(at)
  }

  for _, edit card in cards { card.sort_by(at => charges[at].posted) }

  Lists {
    charges,
    receipts,
    charge_names: charges.map(charge => Name(charge.merchant)),
    receipt_names: receipts.map(receipt => Name(receipt.merchant)),
    cards,
  }
}

// Returns the charges on the owner's card that posted from `first` to `last` days after the
// receipt. Every search of that card starts here, so it leaves out what the clerk has ruled out.
pub fn Lists.charges_near(self, receipt: Receipt, first: Int, last: Int) -> List<Size> {
  claim result.all_distinct(at => at) and every at in result { at < @charges.size }
  claim every at, charge in @charges {
    result.has(at)
      == (receipt.decision is none
        and not receipt.is_apart_from(charge)
        and charge.employee.key == receipt.employee.key
        and first <= time.days_between(receipt.date, charge.posted) <= last)
  }

  if receipt.decision is not none { return [] }

  card = @cards.get(receipt.employee.key) else return []
  start = card.partition_point(at => policy.delay(receipt, @charges[at]) < first)
  end = card.partition_point(at => policy.delay(receipt, @charges[at]) <= last)
  if receipt.apart.is_empty() { return copy card[start..end] }

  unrelated = Set.of(receipt.apart)
  card[start..end].filter(at => not unrelated.has(@charges[at].id))
}

// Returns the owner's charges that are within the widest limits on days for this receipt.
pub fn Lists.charges_in_reach(self, receipt: Receipt, rules: Policy) -> List<Size> {
  claim result.all_distinct(at => at) and every at in result { at < @charges.size }
  claim every at, charge in @charges {
    result.has(at) == ledger.may_support(receipt, charge, rules)
  }

  first = if receipt.category is :hotel { -rules.days_for_deposit() } else { policy.earliest_delay }
  @charges_near(receipt, first, rules.days_to_post())
}

pub fn Lists.names_resemble(self, receipt: Size, charge: Size) -> Bool {
  @charge_names[charge].resembles(@receipt_names[receipt])
}

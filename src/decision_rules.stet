// What it means for the lists to show the decisions. Only claims use these.
part of decisions

pub spec fn are_undecided(charges: [Charge], receipts: [Receipt]) -> Bool {
  (every charge in charges { charge.given_to is none })
    and every receipt in receipts { receipt.decision is none and receipt.apart.is_empty() }
}

// Says that a decision names lines that exist, only matches an owner's charge, and only pays cash.
pub spec fn is_valid(decision: Decision, charges: [Charge], receipts: [Receipt]) -> Bool {
  receipt = receipts.get(decision.receipt) else return false
  match decision.action {
    :match(at) => charges.get(at) is some(charge) and charge.employee.key == receipt.employee.key
    :apart(at) => at < charges.size
    :pay => receipt.paid is :cash
    :reject => true
  }
}

// Says that the lists only differ from the earlier ones in what's decided.
pub spec fn are_same_lines(
  charges: [Charge],
  receipts: [Receipt],
  earlier_charges: [Charge],
  earlier_receipts: [Receipt],
) -> Bool {
  charges.size == earlier_charges.size
    and receipts.size == earlier_receipts.size
    and (every at, charge in charges {
      charge == Charge { ..earlier_charges[at], given_to: charge.given_to }
    })
    and every at, receipt in receipts {
      receipt
        == Receipt { ..earlier_receipts[at], decision: receipt.decision, apart: receipt.apart }
    }
}

spec fn verdict_of(action: Action) -> Verdict? {
  match action {
    :match(_) => some(Verdict.match)
    :apart(_) => none
    :pay => some(Verdict.pay)
    :reject => some(Verdict.reject)
  }
}

// Says that the lists show every one of these decisions, and no others.
pub spec fn show_exactly(decided: [Decision], charges: [Charge], receipts: [Receipt]) -> Bool {
  (every decision in decided { is_shown(decision, charges, receipts) })
    and verdicts_come_from(decided, receipts)
    and matches_come_from(decided, charges)
    and aparts_come_from(decided, charges, receipts)
}

spec fn is_shown(decision: Decision, charges: [Charge], receipts: [Receipt]) -> Bool {
  receipt = receipts.get(decision.receipt) else return false
  match decision.action {
    :match(at) => receipt.decision is some(:match)
      and charges.get(at) is some(charge)
      and charge.given_to == decision.receipt
    :apart(at) => charges.get(at) is some(charge) and receipt.is_apart_from(charge)
    :pay => receipt.decision is some(:pay)
    :reject => receipt.is_rejected()
  }
}

spec fn verdicts_come_from(decided: [Decision], receipts: [Receipt]) -> Bool {
  every at, receipt in receipts {
    receipt.decision is none or any one in decided {
      one.receipt == at and verdict_of(one.action) == receipt.decision
    }
  }
}

spec fn matches_come_from(decided: [Decision], charges: [Charge]) -> Bool {
  every at, charge in charges {
    charge.given_to is none or any one in decided { one.action is :match(named) and named == at }
  }
}

spec fn aparts_come_from(decided: [Decision], charges: [Charge], receipts: [Receipt]) -> Bool {
  every at, receipt in receipts {
    every id in receipt.apart {
      any one in decided {
        one.receipt == at and one.action is :apart(named) and charges.get(named)?.id == id
      }
    }
  }
}

// This is what the later steps rely on.
pub spec fn can_be_obeyed(lists: Lists) -> Bool {
  are_consistent(lists.charges, lists.receipts) and pays_no_paper_twice(lists)
}

// Says that the two lists agree about each match, and that only cash is paid.
pub spec fn are_consistent(charges: [Charge], receipts: [Receipt]) -> Bool {
  (every charge in charges {
    if charge.given_to is some(at) { ledger.is_given(receipts, at, charge) }
  })
    and every at, receipt in receipts {
      (receipt.decision is not some(:pay) or receipt.paid is :cash)
        and (receipt.decision is not some(:match)
          or any charge in charges { charge.given_to == at })
    }
}

// Of two copies with the same number, neither is paid by decision, and at most one is matched.
pub spec fn pays_no_paper_twice(lists: Lists) -> Bool {
  every at, receipt in lists.receipts {
    every other, twin in lists.receipts {
      if copies.are_one_paper(lists, at, other) {
        receipt.decision is not some(:pay) and (receipt.decision is none or twin.decision is none)
      }
    }
  }
}

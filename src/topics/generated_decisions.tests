// Checks generated decisions, on generated lists.
import random
import ../decisions
import ../expenses { Charge, Receipt, Statement }
import ../policy { Policy }
import ../samples
import ../sheets { Sheet, reconcile }
import ./generated { Drawn, Line, Price, lists_of }

type Word = match | apart | pay | reject

// Its numbers choose among the receipts and the charges, counting round.
data DrawnRuling { word: Word, receipt: u8, charge: u8 }

data Ruling { word: Word, receipt: Receipt, charge: Charge? }

fn rulings_of(drawn: [DrawnRuling], statement: Statement, receipts: [Receipt]) -> List<Ruling> {
  if receipts.is_empty() { return [] }
  drawn.first_items(8).map(one => {
    has_charge = one.word is :match | :apart and not statement.charges.is_empty()
    Ruling {
      word: one.word,
      receipt: receipts[Int(one.receipt) % receipts.size],
      charge: if has_charge {
        statement.charges[Int(one.charge) % statement.charges.size]
      } else {
        none
      },
    }
  })
}

// Returns none if the decisions are refused.
fn decide(
  rules: Policy,
  rulings: [Ruling],
  statement: Statement,
  receipts: [Receipt],
) -> List<Sheet>? {
  text = "decision,receipt,charge\n"
    + rulings.map(one => "{one.word.name},{one.receipt.id},{one.charge?.id else ""}\n").join("")
  (card, papers) = decisions.apply(
    decisions.read_decisions(text, statement, receipts),
    statement,
    receipts,
  ) catch _ {
    return none
  }

  reconcile(rules, card, papers)
}

// The drawn merchants' names don't resemble each other.
fn are_numbered_copies(a: Receipt, b: Receipt) -> Bool {
  agreeing = [
    a.merchant == b.merchant,
    a.date == b.date,
    (a.amount, a.foreign) == (b.amount, b.foreign),
  ]
  a.id != b.id
    and a.number is not none
    and a.number == b.number
    and agreeing.count(is_same => is_same) >= 2
}

fn conflict(a: Ruling, b: Ruling) -> Bool {
  if a.receipt.id != b.receipt.id {
    return (a.word, b.word) is (:match, :match)
      and (a.charge == b.charge or are_numbered_copies(a.receipt, b.receipt))
  }

  a.word != b.word and (a.charge == b.charge or (a.word is not :apart and b.word is not :apart))
}

// A plain model of when the run is refused.
fn must_refuse(rulings: [Ruling], receipts: [Receipt]) -> Bool {
  standing = receipts.filter(
    receipt => not rulings.any(one => one.word is :reject and one.receipt == receipt)
  )
  rulings.any(
    one => rulings.any(other => conflict(one, other)) or match one.word {
      :match => one.charge?.employee != one.receipt.employee
      :apart => one.charge is none
      :pay =>
        one.receipt.paid is :card or standing.any(twin => are_numbered_copies(one.receipt, twin))
      :reject => false
    }
  )
}

// Leaves out each one that would have the run refused.
fn acceptable(rulings: [Ruling], receipts: [Receipt]) -> List<Ruling> {
  var kept = List<Ruling>()
  for one in rulings {
    if not must_refuse(kept + [one], receipts) { kept.push(one) }
  }

  kept
}

test "decisions are refused just if a plain model refuses them, in any order" (
  lines: List<Line>,
  drawn: List<DrawnRuling>,
  seed: u64,
  petty: Price?,
) {
  rules = Policy { petty: petty?.amount }
  (statement, receipts) = lists_of(lines)
  all = rulings_of(drawn, statement, receipts)
  var rng = random.new(seed)
  for one in all {
    rulings = acceptable(all, receipts) + [one]
    sheets = decide(rules, rulings, statement, receipts)
    expect (sheets is none) == must_refuse(rulings, receipts)

    var repeated = rulings + rulings
    rng.shuffle(edit repeated)
    expect decide(rules, repeated, statement, receipts) == sheets
  }
}

test "every decision is obeyed, and none has anything paid twice or beyond its worth" (
  lines: List<Line>,
  drawn: List<DrawnRuling>,
  rules: Policy,
) {
  (statement, receipts) = lists_of(lines)
  rulings = acceptable(rulings_of(drawn, statement, receipts), receipts)
  sheets = decide(rules, rulings, statement, receipts) else panic("these are acceptable")
  charges = Map.of(sheets.flat_map(sheet => sheet.charges), line => (line.id, line))
  shown = Map.of(sheets.flat_map(sheet => sheet.receipts), line => (line.id, line))
  for one in rulings {
    line = shown[one.receipt.id]
    charge = one.charge?.id else ""
    match one.word {
      :match => {
        own = rulings.filter(other => other.word is :match and other.receipt == one.receipt)
        expect Set.of(line.charges) == Set.of(own.filter_map(other => other.charge?.id))
        expect charges[charge].basis == :decided and charges[charge].doubts.is_empty()
      }
      :apart => expect not line.charges.has(charge) and line.on_other_card?.id != charge
      :pay => expect line.cash_due == one.receipt.amount and line.copy_of is none
      :reject => expect line.outcome is :rejected and line.cash_due == 0 and line.charges.is_empty()
    }
  }

  is_paid =
    Map.of(receipts, receipt => (receipt.id, shown[receipt.id].outcome is :on_card | :reimbursed))
  for receipt in receipts {
    own = charges.values().filter(line => line.receipt == receipt.id)
    margin = if receipt.foreign is none { 0 } else { rules.rate_margin }
    worth = receipt.amount.units * (100 + margin) / 100
    tip = if receipt.category is :restaurant { worth * rules.tip / 100 } else { 0 }
    expect own.sum(line => line.supported - line.refunded).units
      == min(own.sum(line => line.amount).units, worth + tip)
    expect own.is_empty() or shown[receipt.id].cash_due == 0
    for twin in receipts.filter(twin => are_numbered_copies(receipt, twin)) {
      expect not (is_paid[receipt.id] and is_paid[twin.id])
    }
  }
}

test "the rest is settled as if a rejected receipt weren't in the file" (
  lines: List<Line>,
  drawn: List<DrawnRuling>,
) {
  (statement, receipts) = lists_of(lines)
  rulings = acceptable(rulings_of(drawn, statement, receipts), receipts)
  rejected = rulings.filter(one => one.word is :reject).map(one => one.receipt)
  with_all = decide(Policy {}, rulings, statement, receipts) else panic("these are acceptable")
  without = decide(
    Policy {},
    rulings.filter(one => not rejected.has(one.receipt)),
    statement,
    receipts.filter(receipt => not rejected.has(receipt)),
  ) else panic("so are these")
  expect with_all
      .map(sheet => Sheet {
        ..sheet,
        receipts: sheet.receipts.filter(line => line.outcome is not :rejected),
      })
      .filter(sheet => sheet != Sheet { employee: sheet.employee })
    == without
}

test "no cash is paid for one of several charges that the clerk gave another receipt" (
  lines: List<Line>,
  bill: Drawn,
  pieces: (Drawn, Drawn),
  is_foreign: Bool,
  rules: Policy,
) {
  (others, papers) = lists_of(lines)
  whole = bill.receipt("whole", :card)
  first = Drawn { ..pieces.0, person: bill.person }
  given = [first.charge("first"), Drawn { ..pieces.1, person: bill.person }.charge("second")]

  // The cryptic merchant's name may not have been learned.
  home = Receipt { ..first.receipt("piece", :cash), merchant: first.merchant.on_statement }
  sheets = decide(
    rules,
    given.map(charge => Ruling { word: :match, receipt: whole, charge }),
    Statement { ..others, charges: others.charges + given },
    papers + [whole, if is_foreign { samples.in_euros(home) } else { home }],
  ) else panic("these are acceptable")
  for sheet in sheets {
    expect sheet.receipts.all(line => line.id != "piece" or line.outcome is :held | :on_card)
  }
}

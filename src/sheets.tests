// Checks the rules on what's finally reported, for generated lists.
import random
import time
import ./report
import ./samples
import ./topics/generated { Drawn, Line, Merchant, Price, lists_of }

test "every cent of every charge is accounted for" (lines: List<Line>, rules: Policy) {
  (statement, receipts) = lists_of(lines)
  sheets = reconcile(rules, statement, receipts)
  expect sheets.sum(sheet => sheet.charges.size) == statement.charges.size
  for charge in statement.charges {
    sheet = sheets.first_where(sheet => sheet.employee == charge.employee) else panic("no sheet")
    line = sheet.charges.first_where(line => line.id == charge.id) else panic("no line")
    expect line.supported + line.unsupported == charge.amount
    given = sheet.refunds.filter(refund => refund.cancels == charge.id).sum(refund => refund.amount)

    receipt = receipts.first_where(receipt => line.receipt == receipt.id) else {
      expect line.supported == line.refunded and line.refunded == given
      continue
    }

    charged = sheet.charges.filter(piece => piece.receipt == receipt.id).sum(piece => piece.amount)
    expect line.refunded == given
      or (0 < line.refunded < given and rules.explains(receipt, charged - given))
    expect receipt.employee == charge.employee
    expect line.tip == 0 or receipt.category is :restaurant
  }
}

// Returns the titles of the printed lists that have a row for this id.
fn lists_with(id: Str, printed: Str) -> List<Str> {
  var title: Str = "", found = List<Str>()
  for line in printed.lines() {
    if line.starts_with("    {id} ") { found.push(title) }
    if not line.starts_with("    ") { title = line.trim().cut(':').0 }
  }

  found
}

test "a cash receipt is in exactly one list, and isn't paid if it supports a charge" (
  lines: List<Line>,
) {
  (statement, receipts) = lists_of(lines)
  sheets = reconcile(Policy {}, statement, receipts)
  printed = sheets.map(sheet => report.write(sheet, true)).join("")
  for receipt in receipts {
    titles = lists_with(receipt.id, printed)
    is_matched = sheets.any(sheet => sheet.charges.any(line => line.receipt == receipt.id))
    expect titles.size == if is_matched and receipt.paid is :card { 0 } else { 1 }
    if is_matched or receipt.paid is :card { expect not titles.has("Cash to reimburse") }
  }
}

fn read_money(printed: Str) -> Money {
  if printed == "none" { return 0 }
  Money.read(printed.replace(",", "")) else panic("an amount is printed as a number")
}

// Returns the id and the amount of each row in a printed list, and checks its total.
fn printed_rows(title: Str, printed: Str) -> List<(Text, Money)> {
  var found = List<(Text, Money)>(), total: Money = 0, is_inside = false
  for line in printed.lines() {
    if line.starts_with("    ") {
      cells = line.split_text("  ").filter(cell => not cell.is_blank())
      if is_inside { found.push((Text(cells[0]), read_money(cells[3].trim()))) }
    } else {
      rest = line.strip_prefix("  {title}: ")
      is_inside = rest is not none
      if rest is some(amount) { total = read_money(amount) }
    }
  }

  expect total == found.sum(row => row.1)
  found
}

test "the printed lists have each sheet's lines and amounts" (lines: List<Line>, rules: Policy) {
  (statement, receipts) = lists_of(lines)
  for sheet in reconcile(rules, statement, receipts) {
    printed = report.write(sheet, true)
    [_, charged, _, _, supported, _, _, unsupported, _] =
      printed.lines()[1].words().list() else panic("the second line divides the card's total")
    own = statement.charges.filter(charge => charge.employee == sheet.employee)
    expect read_money(charged) == own.sum(charge => charge.amount)
    expect read_money(supported) + read_money(unsupported) == read_money(charged)
    expect read_money(unsupported) == sheet.charges.sum(line => line.unsupported)

    var expected = Map<Str, List<(Text, Money)>>()
    for line in sheet.charges {
      if line.unsupported > 0 {
        expected.get_or_insert("Charges lacking receipts", []).push((line.id, line.unsupported))
      }

      if line.receipt is none { continue }
      title: Str = if line.doubts.is_empty() { "Other matches" } else { "Matches to check" }
      expected.get_or_insert(title, []).push((line.id, line.amount))
    }

    for line in sheet.receipts {
      title: Str = match line.outcome {
        :reimbursed => "Cash to reimburse"
        :waiting => "Waiting for a charge"
        :rejected => "Rejected receipts"
        :held if line.copy_of is not none => "Apparently claimed twice"
        :on_card if line.paid is :card => continue
        :held | :on_card => "Claimed as cash, but on the card"
      }

      expected.get_or_insert(title, []).push((line.id, line.amount))
    }

    for line in sheet.refunds {
      expected.get_or_insert("Refunds", []).push((line.id, line.amount))
    }

    for title, rows in expected { expect printed_rows(title, printed) == rows }
    expect printed.lines().count(line => line.starts_with("    "))
      == expected.values().sum(rows => rows.size)
  }
}

// The tests below look for harm in what's reported, without following the rounds of matching.

// Says whether anyone would take this charge for this receipt's.
fn plainly_fit(receipt: Receipt, charge: Charge, rules: Policy) -> Bool {
  tip = (charge.amount - receipt.amount).units
  most = if receipt.category is :restaurant { receipt.amount.units * rules.tip / 100 } else { 0 }
  days = time.days_between(receipt.date, charge.posted)
  Merchant.all.any(
    known => known is not :cryptic
      and (known.on_statement, known.on_receipt) == (charge.merchant, receipt.merchant)
  )
    and receipt.employee == charge.employee
    and charge.amount > 0
    and 0 <= tip <= most
    and -1 <= days <= max(rules.posting_days, rules.late_days)
}

test "cash isn't paid, and no receipt waits, beside a plain charge that lacks one" (
  lines: List<Line>,
  rules: Policy,
) {
  (statement, receipts) = lists_of(lines)
  sheets = reconcile(rules, statement, receipts)
  bare = sheets.flat_map(sheet => sheet.charges).filter(line => line.receipt is none)
  free =
    sheets.flat_map(sheet => sheet.receipts).filter(line => line.outcome is :reimbursed | :waiting)
  for receipt in receipts.filter(receipt => free.any(line => line.id == receipt.id)) {
    for charge in statement.charges.filter(charge => bare.any(line => line.id == charge.id)) {
      expect not plainly_fit(receipt, charge, rules)
    }
  }
}

test "a match that nobody is asked to check is from the merchant, and leaves nothing over" (
  lines: List<Line>,
) {
  (statement, receipts) = lists_of(lines)
  for line in reconcile(Policy {}, statement, receipts).flat_map(sheet => sheet.charges) {
    receipt = receipts.first_where(receipt => line.receipt == receipt.id) else continue
    if not line.doubts.is_empty() { continue }
    expect line.unsupported == 0 and line.refunded == 0
    expect receipt.category is :hotel or time.days_between(receipt.date, line.posted) <= 7

    // A charge for odd cents is all that can teach a name.
    is_named = Merchant.all.any(
      known => (known.on_statement, known.on_receipt) == (line.merchant, receipt.merchant)
    )
    expect is_named
      or statement.charges.any(
        other => other.merchant == line.merchant and other.amount.units % 100 != 0
      )
  }
}

// The tests below draw the clerk's decisions too.

type Word = match | apart | pay | reject

// Its numbers choose among the receipts and the charges, counting round.
data DrawnRuling { word: Word, receipt: u8, charge: u8 }

data Ruling { word: Word, receipt: Receipt, charge: Charge? }

fn rulings_of(drawn: [DrawnRuling], statement: Statement, receipts: [Receipt]) -> List<Ruling> {
  if receipts.is_empty() { return [] }
  drawn.first_items(8).map(one => {
    has_charge = one.word is :match | :apart and not statement.charges.is_empty()
    Ruling {
      word: one.word,
      receipt: receipts[Int(one.receipt) % receipts.size],
      charge: if has_charge {
        statement.charges[Int(one.charge) % statement.charges.size]
      } else {
        none
      },
    }
  })
}

// Returns none if the decisions are refused.
fn decide(
  rules: Policy,
  rulings: [Ruling],
  statement: Statement,
  receipts: [Receipt],
) -> List<Sheet>? {
  text = "decision,receipt,charge\n"
    + rulings.map(one => "{one.word.name},{one.receipt.id},{one.charge?.id else ""}\n").join("")
  (card, papers) = decisions.apply(
    decisions.read_decisions(text, statement, receipts),
    statement,
    receipts,
  ) catch _ {
    return none
  }

  reconcile(rules, card, papers)
}

// The drawn merchants' names don't resemble each other.
fn are_numbered_copies(a: Receipt, b: Receipt) -> Bool {
  agreeing = [
    a.merchant == b.merchant,
    a.date == b.date,
    (a.amount, a.foreign) == (b.amount, b.foreign),
  ]
  a.id != b.id
    and a.number is not none
    and a.number == b.number
    and agreeing.count(is_same => is_same) >= 2
}

fn conflict(a: Ruling, b: Ruling) -> Bool {
  if a.receipt.id != b.receipt.id {
    return (a.word, b.word) is (:match, :match)
      and (a.charge == b.charge or are_numbered_copies(a.receipt, b.receipt))
  }

  a.word != b.word and (a.charge == b.charge or (a.word is not :apart and b.word is not :apart))
}

// A plain model of when the run is refused.
fn must_refuse(rulings: [Ruling], receipts: [Receipt]) -> Bool {
  standing = receipts.filter(
    receipt => not rulings.any(one => one.word is :reject and one.receipt == receipt)
  )
  rulings.any(
    one => rulings.any(other => conflict(one, other)) or match one.word {
      :match => one.charge?.employee != one.receipt.employee
      :apart => one.charge is none
      :pay =>
        one.receipt.paid is :card or standing.any(twin => are_numbered_copies(one.receipt, twin))
      :reject => false
    }
  )
}

// Leaves out each one that would have the run refused.
fn acceptable(rulings: [Ruling], receipts: [Receipt]) -> List<Ruling> {
  var kept = List<Ruling>()
  for one in rulings {
    if not must_refuse(kept + [one], receipts) { kept.push(one) }
  }

  kept
}

test "decisions are refused just if a plain model refuses them, in any order" (
  lines: List<Line>,
  drawn: List<DrawnRuling>,
  seed: u64,
  petty: Price?,
) {
  rules = Policy { petty: petty?.amount }
  (statement, receipts) = lists_of(lines)
  all = rulings_of(drawn, statement, receipts)
  var rng = random.new(seed)
  for one in all {
    rulings = acceptable(all, receipts) + [one]
    sheets = decide(rules, rulings, statement, receipts)
    expect (sheets is none) == must_refuse(rulings, receipts)

    var repeated = rulings + rulings
    rng.shuffle(edit repeated)
    expect decide(rules, repeated, statement, receipts) == sheets
  }
}

test "every decision is obeyed, and none has anything paid twice or beyond its worth" (
  lines: List<Line>,
  drawn: List<DrawnRuling>,
  rules: Policy,
) {
  (statement, receipts) = lists_of(lines)
  rulings = acceptable(rulings_of(drawn, statement, receipts), receipts)
  sheets = decide(rules, rulings, statement, receipts) else panic("these are acceptable")
  charges = Map.of(sheets.flat_map(sheet => sheet.charges), line => (line.id, line))
  shown = Map.of(sheets.flat_map(sheet => sheet.receipts), line => (line.id, line))
  for one in rulings {
    line = shown[one.receipt.id]
    charge = one.charge?.id else ""
    match one.word {
      :match => {
        own = rulings.filter(other => other.word is :match and other.receipt == one.receipt)
        expect Set.of(line.charges) == Set.of(own.filter_map(other => other.charge?.id))
        expect charges[charge].basis == :decided and charges[charge].doubts.is_empty()
      }
      :apart => expect not line.charges.has(charge) and line.on_other_card?.id != charge
      :pay => expect line.cash_due == one.receipt.amount and line.copy_of is none
      :reject => expect line.outcome is :rejected and line.cash_due == 0 and line.charges.is_empty()
    }
  }

  is_paid =
    Map.of(receipts, receipt => (receipt.id, shown[receipt.id].outcome is :on_card | :reimbursed))
  for receipt in receipts {
    own = charges.values().filter(line => line.receipt == receipt.id)
    margin = if receipt.foreign is none { 0 } else { rules.rate_margin }
    worth = receipt.amount.units * (100 + margin) / 100
    tip = if receipt.category is :restaurant { worth * rules.tip / 100 } else { 0 }
    expect own.sum(line => line.supported - line.refunded).units
      == min(own.sum(line => line.amount).units, worth + tip)
    expect own.is_empty() or shown[receipt.id].cash_due == 0
    for twin in receipts.filter(twin => are_numbered_copies(receipt, twin)) {
      expect not (is_paid[receipt.id] and is_paid[twin.id])
    }
  }
}

test "the rest is settled as if a rejected receipt weren't in the file" (
  lines: List<Line>,
  drawn: List<DrawnRuling>,
) {
  (statement, receipts) = lists_of(lines)
  rulings = acceptable(rulings_of(drawn, statement, receipts), receipts)
  rejected = rulings.filter(one => one.word is :reject).map(one => one.receipt)
  with_all = decide(Policy {}, rulings, statement, receipts) else panic("these are acceptable")
  without = decide(
    Policy {},
    rulings.filter(one => not rejected.has(one.receipt)),
    statement,
    receipts.filter(receipt => not rejected.has(receipt)),
  ) else panic("so are these")
  expect with_all
      .map(sheet => Sheet {
        ..sheet,
        receipts: sheet.receipts.filter(line => line.outcome is not :rejected),
      })
      .filter(sheet => sheet != Sheet { employee: sheet.employee })
    == without
}

test "no cash is paid for one of several charges that the clerk gave another receipt" (
  lines: List<Line>,
  bill: Drawn,
  pieces: (Drawn, Drawn),
  is_foreign: Bool,
  rules: Policy,
) {
  (others, papers) = lists_of(lines)
  whole = bill.receipt("whole", :card)
  first = Drawn { ..pieces.0, person: bill.person }
  given = [first.charge("first"), Drawn { ..pieces.1, person: bill.person }.charge("second")]

  // The cryptic merchant's name may not have been learned.
  home = Receipt { ..first.receipt("piece", :cash), merchant: first.merchant.on_statement }
  sheets = decide(
    rules,
    given.map(charge => Ruling { word: :match, receipt: whole, charge }),
    Statement { ..others, charges: others.charges + given },
    papers + [whole, if is_foreign { samples.in_euros(home) } else { home }],
  ) else panic("these are acceptable")
  for sheet in sheets {
    expect sheet.receipts.all(line => line.id != "piece" or line.outcome is :held | :on_card)
  }
}

// Checks the rules on what's finally reported, for generated lists.
import time
import ./report
import ./topics/generated { Line, Merchant, lists_of }

test "every cent of every charge is accounted for" (lines: List<Line>, rules: Policy) {
  (statement, receipts) = lists_of(lines)
  sheets = reconcile(rules, statement, receipts)
  expect sheets.sum(sheet => sheet.charges.size) == statement.charges.size
  for charge in statement.charges {
    sheet = sheets.first_where(sheet => sheet.employee == charge.employee) else panic("no sheet")
    line = sheet.charges.first_where(line => line.id == charge.id) else panic("no line")
    expect line.supported + line.unsupported == charge.amount
    given = sheet.refunds.filter(refund => refund.cancels == charge.id).sum(refund => refund.amount)

    receipt = receipts.first_where(receipt => line.receipt == receipt.id) else {
      expect line.supported == line.refunded and line.refunded == given
      continue
    }

    charged = sheet.charges.filter(piece => piece.receipt == receipt.id).sum(piece => piece.amount)
    expect line.refunded == given
      or (0 < line.refunded < given and rules.explains(receipt, charged - given))
    expect receipt.employee == charge.employee
    expect line.tip == 0 or receipt.category is :restaurant
  }
}

// Returns the titles of the printed lists that have a row for this id.
fn lists_with(id: Str, printed: Str) -> List<Str> {
  var title: Str = "", found = List<Str>()
  for line in printed.lines() {
    if line.starts_with("    {id} ") { found.push(title) }
    if not line.starts_with("    ") { title = line.trim().cut(':').0 }
  }

  found
}

test "a cash receipt is in exactly one list, and isn't paid if it supports a charge" (
  lines: List<Line>,
) {
  (statement, receipts) = lists_of(lines)
  sheets = reconcile(Policy {}, statement, receipts)
  printed = sheets.map(sheet => report.write(sheet, true)).join("")
  for receipt in receipts {
    titles = lists_with(receipt.id, printed)
    is_matched = sheets.any(sheet => sheet.charges.any(line => line.receipt == receipt.id))
    expect titles.size == if is_matched and receipt.paid is :card { 0 } else { 1 }
    if is_matched or receipt.paid is :card { expect not titles.has("Cash to reimburse") }
  }
}

fn read_money(printed: Str) -> Money {
  if printed == "none" { return 0 }
  Money.read(printed.replace(",", "")) else panic("an amount is printed as a number")
}

// Returns the id and the amount of each row in a printed list, and checks its total.
fn printed_rows(title: Str, printed: Str) -> List<(Text, Money)> {
  var found = List<(Text, Money)>(), total: Money = 0, is_inside = false
  for line in printed.lines() {
    if line.starts_with("    ") {
      cells = line.split_text("  ").filter(cell => not cell.is_blank())
      if is_inside { found.push((Text(cells[0]), read_money(cells[3].trim()))) }
    } else {
      rest = line.strip_prefix("  {title}: ")
      is_inside = rest is not none
      if rest is some(amount) { total = read_money(amount) }
    }
  }

  expect total == found.sum(row => row.1)
  found
}

test "the printed lists have each sheet's lines and amounts" (lines: List<Line>, rules: Policy) {
  (statement, receipts) = lists_of(lines)
  for sheet in reconcile(rules, statement, receipts) {
    printed = report.write(sheet, true)
    [_, charged, _, _, supported, _, _, unsupported, _] =
      printed.lines()[1].words().list() else panic("the second line divides the card's total")
    own = statement.charges.filter(charge => charge.employee == sheet.employee)
    expect read_money(charged) == own.sum(charge => charge.amount)
    expect read_money(supported) + read_money(unsupported) == read_money(charged)
    expect read_money(unsupported) == sheet.charges.sum(line => line.unsupported)

    var expected = Map<Str, List<(Text, Money)>>()
    for line in sheet.charges {
      if line.unsupported > 0 {
        expected.get_or_insert("Charges lacking receipts", []).push((line.id, line.unsupported))
      }

      if line.receipt is none { continue }
      title: Str = if line.doubts.is_empty() { "Other matches" } else { "Matches to check" }
      expected.get_or_insert(title, []).push((line.id, line.amount))
    }

    for line in sheet.receipts {
      title: Str = match line.outcome {
        :reimbursed => "Cash to reimburse"
        :waiting => "Waiting for a charge"
        :rejected => "Rejected receipts"
        :held if line.copy_of is not none => "Apparently claimed twice"
        :on_card if line.paid is :card => continue
        :held | :on_card => "Claimed as cash, but on the card"
      }

      expected.get_or_insert(title, []).push((line.id, line.amount))
    }

    for line in sheet.refunds {
      expected.get_or_insert("Refunds", []).push((line.id, line.amount))
    }

    for title, rows in expected { expect printed_rows(title, printed) == rows }
    expect printed.lines().count(line => line.starts_with("    "))
      == expected.values().sum(rows => rows.size)
  }
}

// The tests below look for harm in what's reported, without following the rounds of matching.

// Says whether anyone would take this charge for this receipt's.
fn plainly_fit(receipt: Receipt, charge: Charge, rules: Policy) -> Bool {
  tip = (charge.amount - receipt.amount).units
  most = if receipt.category is :restaurant { receipt.amount.units * rules.tip / 100 } else { 0 }
  days = time.days_between(receipt.date, charge.posted)
  Merchant.all.any(
    known => known is not :cryptic
      and (known.on_statement, known.on_receipt) == (charge.merchant, receipt.merchant)
  )
    and receipt.employee == charge.employee
    and charge.amount > 0
    and 0 <= tip <= most
    and -1 <= days <= max(rules.posting_days, rules.late_days)
}

test "cash isn't paid, and no receipt waits, beside a plain charge that lacks one" (
  lines: List<Line>,
  rules: Policy,
) {
  (statement, receipts) = lists_of(lines)
  sheets = reconcile(rules, statement, receipts)
  bare = sheets.flat_map(sheet => sheet.charges).filter(line => line.receipt is none)
  free =
    sheets.flat_map(sheet => sheet.receipts).filter(line => line.outcome is :reimbursed | :waiting)
  for receipt in receipts.filter(receipt => free.any(line => line.id == receipt.id)) {
    for charge in statement.charges.filter(charge => bare.any(line => line.id == charge.id)) {
      expect not plainly_fit(receipt, charge, rules)
    }
  }
}

test "a match that nobody is asked to check is from the merchant, and leaves nothing over" (
  lines: List<Line>,
) {
  (statement, receipts) = lists_of(lines)
  for line in reconcile(Policy {}, statement, receipts).flat_map(sheet => sheet.charges) {
    receipt = receipts.first_where(receipt => line.receipt == receipt.id) else continue
    if not line.doubts.is_empty() { continue }
    expect line.unsupported == 0 and line.refunded == 0
    expect receipt.category is :hotel or time.days_between(receipt.date, line.posted) <= 7

    // A charge for odd cents is all that can teach a name.
    is_named = Merchant.all.any(
      known => (known.on_statement, known.on_receipt) == (line.merchant, receipt.merchant)
    )
    expect is_named
      or statement.charges.any(
        other => other.merchant == line.merchant and other.amount.units % 100 != 0
      )
  }
}

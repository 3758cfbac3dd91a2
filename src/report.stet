// Writes the sheets for people to read.
import printf
import unicode
import ./expenses { Foreign, Money }
import ./sheets { ChargeLine, ReceiptLine, RefundLine, Sheet }

data Entry { id: Text, date: Text, merchant: Text, amount: Money, note: Text }

// The first three lists of a sheet are always there, so that an empty one can't be taken for an
// oversight. With `shows_all`, the matches that need no attention are listed too.
pub fn write(sheet: Sheet, shows_all: Bool) -> Text {
  receipts = Map.of(sheet.receipts, line => (line.id, line))
  doubtful = sheet.charges.filter(has_doubt).filter_map(line => matched(line, receipts))
  others =
    sheet.charges.filter(line => not has_doubt(line)).filter_map(line => matched(line, receipts))
  heading(sheet)
    + section("Charges lacking receipts", sheet.charges.filter_map(lacking))
    + section("Cash to reimburse", sheet.receipts.filter_map(reimbursed))
    + section("Apparently claimed twice", sheet.receipts.filter_map(claimed_twice))
    + section_if_any("Rejected receipts", sheet.receipts.filter_map(rejected))
    + section_if_any("Claimed as cash, but on the card", sheet.receipts.filter_map(not_cash))
    + section_if_any("Waiting for a charge", sheet.receipts.filter_map(waiting))
    + section_if_any("Refunds", sheet.refunds.map(refund_entry))
    + section_if_any("Matches to check", doubtful)
    + if shows_all { section("Other matches", others) } else { "" }
}

fn heading(sheet: Sheet) -> Text {
  charged = money(sheet.charges.sum(line => line.amount))
  supported = money(sheet.charges.sum(line => line.supported))
  unsupported = money(sheet.charges.sum(line => line.unsupported))
  name = printf.replace_control_chars(sheet.employee.name)
  "{name}\n  Card: {charged} charged = {supported} supported + {unsupported} unsupported\n"
}

fn lacking(line: ChargeLine) -> Entry? {
  if line.unsupported == 0 { return none }
  note = if line.receipt is some(id) {
    "{id} supports {money(line.supported)} of {money(line.amount)}"
  } else {
    ""
  }

  charge_entry(line, line.unsupported, note)
}

fn has_doubt(line: ChargeLine) -> Bool { not line.doubts.is_empty() }

fn matched(line: ChargeLine, receipts: Map<Text, ReceiptLine>) -> Entry? {
  receipt = receipts.get(try line.receipt) else panic("a match is with the card's owner")
  price = if receipt.foreign is some(printed) {
    foreign_money(printed)
  } else {
    money(receipt.amount)
  }

  var note = "{receipt.id} ({receipt.merchant}, {price})"
  if line.tip > 0 { note += " with a tip of {money(line.tip)}" }
  if line.basis is some(:decided) { note += "; by decision" }
  if has_doubt(line) { note += ": {line.doubts.join("; ")}" }
  charge_entry(line, line.amount, note)
}

fn reimbursed(line: ReceiptLine) -> Entry? {
  if line.outcome is :reimbursed {
    Entry { ..receipt_entry(line), amount: line.cash_due }
  } else {
    none
  }
}

fn claimed_twice(line: ReceiptLine) -> Entry? {
  if line.copy_of is not none { receipt_entry(line) } else { none }
}

fn rejected(line: ReceiptLine) -> Entry? {
  if line.outcome is :rejected { receipt_entry(line) } else { none }
}

fn not_cash(line: ReceiptLine) -> Entry? {
  is_on_card = line.outcome is :on_card or line.on_other_card is not none
  if is_on_card and line.paid is :cash { receipt_entry(line) } else { none }
}

fn waiting(line: ReceiptLine) -> Entry? {
  if line.outcome is :waiting { receipt_entry(line) } else { none }
}

fn charge_entry(line: ChargeLine, amount: Money, note: Str) -> Entry {
  Entry { id: line.id, date: "{line.posted}", merchant: line.merchant, amount, note }
}

fn receipt_entry(line: ReceiptLine) -> Entry {
  var notes = List<Text>()
  if line.foreign is some(price) { notes.push(foreign_money(price)) }
  if line.decision is some(:pay) { notes.push("by decision") }
  if not line.charges.is_empty() { notes.push("charged as {line.charges.join(", ")}") }
  if line.copy_of is some(original) { notes.push("looks like {original.employee}'s {original.id}") }
  if line.on_other_card is some(charge) {
    notes.push("looks like {charge.employee}'s charge {charge.id}")
  }

  Entry {
    id: line.id,
    date: "{line.date}",
    merchant: line.merchant,
    amount: line.amount,
    note: notes.join("; "),
  }
}

fn refund_entry(line: RefundLine) -> Entry {
  note = if line.cancels is some(id) { "set against {id}" } else { "" }
  Entry { id: line.id, date: "{line.posted}", merchant: line.merchant, amount: line.amount, note }
}

fn section_if_any(title: Str, entries: [Entry]) -> Text {
  if entries.is_empty() { "" } else { section(title, entries) }
}

fn section(title: Str, entries: [Entry]) -> Text {
  if entries.is_empty() { return "  {title}: none\n" }
  rows: List<List<Text>> =
    entries.map(entry => [entry.id, entry.date, entry.merchant, money(entry.amount), entry.note])

  var text = "  {title}: {money(entries.sum(entry => entry.amount))}\n"
  for line in unicode.format_table(rows, [:left, :left, :left, :right]).lines() {
    text += "    {line.trim_end()}\n"
  }

  text
}

fn money(amount: Money) -> Text { amount.text().with_commas() }

fn foreign_money(price: Foreign) -> Text {
  "{price.currency} {price.amount.text().trim_suffix("0").trim_suffix(".00").with_commas()}"
}

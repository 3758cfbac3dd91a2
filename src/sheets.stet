// Runs the whole job, and gathers the results for each employee.
part sheet_rules

import json { Json }
import time
import ./decisions
import ./expenses { Amount, Charge, Employee, Foreign, Money, Paid, Receipt, Statement, Verdict }
import ./ledger { Ledger, Outcome }
import ./lists { Lists }
import ./matching { Match }
import ./policy { Policy }
import ./rounds { Basis }
import ./settlement { Settlement }

// Names a line that may be on someone else's sheet.
pub data Reference { id: Text, employee: Text }

// `tip` and `refunded` are parts of `supported`.
pub data ChargeLine {
  id: Text,
  posted: time.Date,
  merchant: Text,
  amount: Amount,
  supported: Money,
  unsupported: Amount,
  tip: Amount,
  refunded: Amount,
  receipt: Text?,
  basis: Basis?,
  doubts: List<Text>,  // why a person should check the match
}

pub data ReceiptLine {
  id: Text,
  date: time.Date,
  merchant: Text,
  amount: Amount,
  foreign: Foreign?,
  paid: Paid,
  outcome: Outcome,
  cash_due: Amount,
  charges: List<Text>,
  copy_of: Reference? = none,
  on_other_card: Reference? = none,
  decision: Verdict? = none,
}

pub data RefundLine { id: Text, posted: time.Date, merchant: Text, amount: Amount, cancels: Text? }

pub data Sheet {
  employee: Employee,
  charges: List<ChargeLine> = [],
  receipts: List<ReceiptLine> = [],
  refunds: List<RefundLine> = [],
}

pub Sheet is Json

// Returns a sheet for everyone who's in either list, in order of their names.
pub fn reconcile(rules: Policy, statement: Statement, receipts: [Receipt]) -> List<Sheet> {
  proved require decisions.are_undecided(statement.charges, receipts)
    or decisions.can_be_obeyed(Lists(statement.charges, receipts))
  claim are_faithful(
    result,
    settlement.settle(rules, Lists(statement.charges, receipts), statement.refunds),
  )

  // The spec's three rules, as someone would check them who had only the sheets and the receipts.
  claim every sheet in result {
    every line in sheet.charges { is_sound(line, sheet.employee, receipts, rules) }
  }

  claim if receipts.all_distinct(receipt => receipt.id) { pay_nothing_on_card(result) }

  settled = settlement.settle(rules, Lists(statement.charges, receipts), statement.refunds)
  sheets = gather(settled)
  proof lines_are_sound(sheets, settled)
  proof card_is_not_paid(sheets, settled)
  sheets
}

fn gather(settled: Settlement) -> List<Sheet> {
  claim are_faithful(result, settled)

  books = settled.books
  var sheets = Map<Text, Sheet>()
  for at, charge in books.charges {
    invariant are_filled(sheets, settled, at, 0, 0)

    line = charge_line(books, at, settled.matches[at])
    sheet_of(edit sheets, charge.employee).charges.push(line)
  }

  for at, receipt in books.receipts {
    invariant are_filled(sheets, settled, books.charges.size, at, 0)

    line = receipt_line(settled, at)
    sheet_of(edit sheets, receipt.employee).receipts.push(line)
  }

  for at, refund in books.refunds {
    invariant are_filled(sheets, settled, books.charges.size, books.receipts.size, at)

    sheet_of(edit sheets, refund.line.employee).refunds.push(refund_line(books, at))
  }

  var all = into_values(sheets)
  all.sort_by(sheet => sheet.employee.key[..])
  all
}

// Moves the sheets out, where `values` would copy every line.
fn into_values(take sheets: Map<Text, Sheet>) -> List<Sheet> {
  claim result == (old sheets).values()

  var all = List<Sheet>()
  for _, sheet in take sheets { all.push(sheet) }
  all
}

fn sheet_of(edit sheets: Map<Text, Sheet>, employee: Employee) -> edit Sheet {
  sheets.get_or_insert(employee.key, Sheet { employee })
}

// Returns the ids of a receipt's charges, by date. The ledger has them in the order that they were
// taken, which for a bill's leftovers is from the nearest to check-out.
fn charge_ids(books: Ledger, receipt: Size) -> List<Text> {
  require receipt < books.receipts.size
  claim result == charges_paying(receipt, books)

  by_date = books.pieces[receipt].sorted()
  proof pieces_are_its_charges(by_date, receipt, books)
  by_date.map(at => books.charges[at].id)
}

fn charge_line(books: Ledger, at: Size, found: Match?) -> ChargeLine {
  require at < books.charges.size
  claim shows_charge(result, books, at)

  charge = books.charges[at]
  split = books.splits[at]
  ChargeLine {
    id: charge.id,
    posted: charge.posted,
    merchant: charge.merchant,
    amount: charge.amount,
    supported: split.supported(),
    unsupported: split.unsupported,
    tip: split.tip,
    refunded: split.refunded,
    receipt: split.receipt.map(receipt => books.receipts[receipt].id),
    basis: found?.basis,
    doubts: if found is some(made) { doubts_about(made, books.receipts) } else { [] },
  }
}

fn doubts_about(found: Match, receipts: [Receipt]) -> List<Text> {
  var doubts = List<Text>()
  if rounds.doubt(found.basis) is some(doubt) { doubts.push(doubt) }
  if found.twin is some(twin) {
    doubts.push("looks like {receipts[twin].id}, but both were charged")
  }

  doubts
}

fn receipt_line(settled: Settlement, at: Size) -> ReceiptLine {
  require at < settled.books.receipts.size
  claim shows_receipt(result, settled, at)
  claim if settled.books.splits.any(split => split.receipt == at) { result.cash_due == 0 }

  books = settled.books
  hold = settled.holds.reasons[at]
  receipt = books.receipts[at]
  ReceiptLine {
    id: receipt.id,
    date: receipt.date,
    merchant: receipt.merchant,
    amount: receipt.amount,
    foreign: receipt.foreign,
    paid: receipt.paid,
    outcome: books.outcomes[at],
    cash_due: books.cash_due(at),
    charges: charge_ids(books, at),
    copy_of: if hold is some(:copy_of(other) | :second_paper_of(other)) {
      reference(books.receipts[other].id, books.receipts[other].employee)
    } else {
      none
    },
    on_other_card: if hold is some(:on_other_card(charge)) {
      reference(books.charges[charge].id, books.charges[charge].employee)
    } else {
      none
    },
    decision: receipt.decision,
  }
}

fn reference(id: Str, employee: Employee) -> Reference { Reference { id, employee: employee.name } }

fn refund_line(books: Ledger, at: Size) -> RefundLine {
  claim shows_refund(result, books, at)

  refund = books.refunds[at]
  RefundLine {
    id: refund.line.id,
    posted: refund.line.posted,
    merchant: refund.line.merchant,
    amount: refund.line.amount,
    cancels: refund.cancels.map(charge => books.charges[charge].id),
  }
}

// Runs the whole job, and gathers the results for each employee.
import json { Json }
import time
import ./expenses { Amount, Charge, Employee, Foreign, Money, Paid, Receipt, Statement }
import ./holds { Hold }
import ./ledger { Ledger, Outcome }
import ./lists { Lists }
import ./matching { Match }
import ./policy { Policy }
import ./rounds { Basis }
import ./settlement

// Names a line that may be on someone else's sheet.
pub data Reference { id: Text, employee: Text }

// `tip` and `refunded` are parts of `supported`.
pub data ChargeLine {
  id: Text,
  posted: time.Date,
  merchant: Text,
  amount: Amount,
  supported: Money,
  unsupported: Amount,
  tip: Amount,
  refunded: Amount,
  receipt: Text?,
  basis: Basis?,
  doubts: List<Text>,  // why a person should check the match
}

pub data ReceiptLine {
  id: Text,
  date: time.Date,
  merchant: Text,
  amount: Amount,
  foreign: Foreign?,
  paid: Paid,
  outcome: Outcome,
  cash_due: Amount,
  charges: List<Text>,
  copy_of: Reference? = none,
  on_other_card: Reference? = none,
}

pub data RefundLine { id: Text, posted: time.Date, merchant: Text, amount: Amount, cancels: Text? }

pub data Sheet {
  employee: Text,
  charges: List<ChargeLine> = [],
  receipts: List<ReceiptLine> = [],
  refunds: List<RefundLine> = [],
}

pub Sheet is Json

// Returns a sheet for everyone who's in either list, in order of their names.
pub fn reconcile(rules: Policy, statement: Statement, receipts: [Receipt]) -> List<Sheet> {
  settled = settlement.settle(rules, Lists(statement.charges, receipts), statement.refunds)
  sheets = gather(settled.books, settled.matches, settled.holds)
  sheets.keys().sorted().map(key => sheets[key])
}

fn gather(books: Ledger, matches: [Match?], held: [Hold?]) -> Map<Text, Sheet> {
  var sheets = Map<Text, Sheet>(), pieces = List.filled(books.receipts.size, List<Text>())
  for at, charge in books.charges {
    sheet_of(edit sheets, charge.employee).charges.push(charge_line(books, at, matches[at]))
    if books.splits[at].receipt is some(receipt) { pieces[receipt].push(charge.id) }
  }

  for at, receipt in books.receipts {
    var line = receipt_line(books, at, pieces[at])
    match held[at] {
      some(:copy_of(other)) =>
        line.copy_of = reference(books.receipts[other].id, books.receipts[other].employee)
      some(:on_other_card(charge)) =>
        line.on_other_card = reference(books.charges[charge].id, books.charges[charge].employee)
      none => {}
    }

    sheet_of(edit sheets, receipt.employee).receipts.push(line)
  }

  for at, refund in books.refunds {
    sheet_of(edit sheets, refund.line.employee).refunds.push(refund_line(books, at))
  }

  sheets
}

fn reference(id: Str, employee: Employee) -> Reference { Reference { id, employee: employee.name } }

fn sheet_of(edit sheets: Map<Text, Sheet>, employee: Employee) -> edit Sheet {
  sheets.get_or_insert(employee.key, Sheet { employee: employee.name })
}

fn charge_line(books: Ledger, at: Size, found: Match?) -> ChargeLine {
  require at < books.charges.size
  claim result.supported + result.unsupported == books.charges[at].amount
  claim result.supported == books.splits[at].supported() and result.tip == books.splits[at].tip

  charge = books.charges[at]
  split = books.splits[at]
  ChargeLine {
    id: charge.id,
    posted: charge.posted,
    merchant: charge.merchant,
    amount: charge.amount,
    supported: split.supported(),
    unsupported: split.unsupported,
    tip: split.tip,
    refunded: split.refunded,
    receipt: split.receipt.map(receipt => books.receipts[receipt].id),
    basis: found?.basis,
    doubts: if found is some(made) { doubts_about(made, books.receipts) } else { [] },
  }
}

fn doubts_about(found: Match, receipts: [Receipt]) -> List<Text> {
  var doubts = List<Text>()
  if rounds.doubt(found.basis) is some(doubt) { doubts.push(doubt) }
  if found.twin is some(twin) {
    doubts.push("looks like {receipts[twin].id}, but both were charged")
  }

  doubts
}

fn receipt_line(books: Ledger, at: Size, charges: [Text]) -> ReceiptLine {
  require at < books.receipts.size
  claim if books.splits.any(split => split.receipt == at) { result.cash_due == 0 }

  receipt = books.receipts[at]
  ReceiptLine {
    id: receipt.id,
    date: receipt.date,
    merchant: receipt.merchant,
    amount: receipt.amount,
    foreign: receipt.foreign,
    paid: receipt.paid,
    outcome: books.outcomes[at],
    cash_due: books.cash_due(at),
    charges,
  }
}

fn refund_line(books: Ledger, at: Size) -> RefundLine {
  refund = books.refunds[at]
  RefundLine {
    id: refund.line.id,
    posted: refund.line.posted,
    merchant: refund.line.merchant,
    amount: refund.line.amount,
    cancels: refund.cancels.map(charge => books.charges[charge].id),
  }
}

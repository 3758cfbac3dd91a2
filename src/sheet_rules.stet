// What it means for the sheets to show a ledger. Only claims use these.
part of sheets

// Everyone with a line has exactly one sheet. It has each of their lines once, in the ledger's
// order and with its amounts, and has no others.
pub spec fn are_faithful(sheets: [Sheet], settled: Settlement) -> Bool {
  books = settled.books
  sheets.all_distinct(sheet => sheet.employee.key)
    and (every charge in books.charges { has_sheet(sheets, charge.employee) })
    and (every receipt in books.receipts { has_sheet(sheets, receipt.employee) })
    and (every refund in books.refunds { has_sheet(sheets, refund.line.employee) })
    and every sheet in sheets {
      shows_charges(sheet.charges, sheet.employee.key, books, books.charges.size)
        and shows_receipts(sheet.receipts, sheet.employee.key, settled, books.receipts.size)
        and shows_refunds(sheet.refunds, sheet.employee.key, books, books.refunds.size)
    }
}

spec fn has_sheet(sheets: [Sheet], employee: Employee) -> Bool {
  any sheet in sheets { sheet.employee.key == employee.key }
}

// A charge's cents divide exactly. Apart from a refund, they're only supported by a receipt of its
// owner's, and by a tip within the limit in a category that allows one. In a decided match, the
// tip may be a charge of its own, so its limit comes from the receipt.
pub spec fn is_sound(
  line: ChargeLine,
  owner: Employee,
  receipts: [Receipt],
  rules: Policy,
) -> Bool {
  bill = line.supported.units - line.tip.units - line.refunded.units
  line.supported + line.unsupported == line.amount
    and bill >= 0
    and if line.receipt is some(id) {
      any receipt in receipts {
        receipt.id == id
          and receipt.employee.key == owner.key
          and (line.tip == 0 or receipt.category is :restaurant | :taxi)
          and if receipt.decision is some(:match) {
            line.tip.units <= ledger.most_tip(receipt, rules)
          } else {
            line.tip.units * 100 <= bill * rules.tip
          }
      }
    } else {
      line.supported == line.refunded and line.tip == 0
    }
}

// No sheet pays for a receipt that any sheet names beside a charge.
pub spec fn pay_nothing_on_card(sheets: [Sheet]) -> Bool {
  every card in sheets {
    every charge in card.charges {
      every sheet in sheets {
        every receipt in sheet.receipts { charge.receipt != receipt.id or receipt.cash_due == 0 }
      }
    }
  }
}

// This is `are_faithful` while only the first so many lines of each kind have been added.
spec fn are_filled(
  sheets: Map<Text, Sheet>,
  settled: Settlement,
  charges: Int,
  receipts: Int,
  refunds: Int,
) -> Bool {
  books = settled.books
  (every at, charge in books.charges { at >= charges or sheets.has(charge.employee.key) })
    and (every at, receipt in books.receipts { at >= receipts or sheets.has(receipt.employee.key) })
    and (every at, refund in books.refunds {
      at >= refunds or sheets.has(refund.line.employee.key)
    })
    and every owner, sheet in sheets {
      sheet.employee.key == owner
        and shows_charges(sheet.charges, owner, books, charges)
        and shows_receipts(sheet.receipts, owner, settled, receipts)
        and shows_refunds(sheet.refunds, owner, books, refunds)
    }
}

spec fn shows_charges(lines: [ChargeLine], owner: Text, books: Ledger, count: Int) -> Bool {
  own = range_list(0, count).filter(at => books.charges.get(at)?.employee.key == owner)
  lines.size == own.size and every row, at in own { shows_charge(lines[row], books, at) }
}

spec fn shows_receipts(lines: [ReceiptLine], owner: Text, settled: Settlement, count: Int) -> Bool {
  own = range_list(0, count).filter(at => settled.books.receipts.get(at)?.employee.key == owner)
  lines.size == own.size and every row, at in own { shows_receipt(lines[row], settled, at) }
}

spec fn shows_refunds(lines: [RefundLine], owner: Text, books: Ledger, count: Int) -> Bool {
  own = range_list(0, count).filter(at => books.refunds.get(at)?.line.employee.key == owner)
  lines.size == own.size and every row, at in own { shows_refund(lines[row], books, at) }
}

spec fn shows_charge(line: ChargeLine, books: Ledger, at: Int) -> Bool {
  opaque
  charge = books.charges.get(at) else return false
  split = books.splits.get(at) else return false
  (line.id, line.posted, line.merchant, line.amount)
      == (charge.id, charge.posted, charge.merchant, charge.amount)
    and line.supported == split.by_receipt + split.tip + split.refunded
    and (line.tip, line.refunded, line.unsupported)
      == (split.tip, split.refunded, split.unsupported)
    and if split.receipt is some(receipt) {
      books.receipts.get(receipt) is some(paid) and line.receipt == paid.id
    } else {
      line.receipt is none
    }
}

spec fn shows_receipt(line: ReceiptLine, settled: Settlement, at: Int) -> Bool {
  opaque
  books = settled.books
  hold = settled.holds.reasons.get(at) else return false
  receipt = books.receipts.get(at) else return false
  outcome = books.outcomes.get(at) else return false
  (line.id, line.date, line.merchant, line.amount)
      == (receipt.id, receipt.date, receipt.merchant, receipt.amount)
    and (line.foreign, line.paid, line.outcome) == (receipt.foreign, receipt.paid, outcome)
    and (if outcome is :reimbursed { line.cash_due == receipt.amount } else { line.cash_due == 0 })
    and line.decision == receipt.decision
    and line.charges == charges_paying(at, books)
    and match hold {
      some(:copy_of(other) | :second_paper_of(other)) => line.on_other_card is none
        and books.receipts.get(other) is some(original)
        and refers_to(line.copy_of, original.id, original.employee)
      some(:on_other_card(other)) => line.copy_of is none
        and books.charges.get(other) is some(charge)
        and refers_to(line.on_other_card, charge.id, charge.employee)
      none => line.copy_of is none and line.on_other_card is none
    }
}

spec fn refers_to(named: Reference?, id: Text, employee: Employee) -> Bool {
  named is some(line) and line.id == id and line.employee == employee.name
}

// The ids of the charges that this receipt supports.
spec fn charges_paying(receipt: Int, books: Ledger) -> [Text] {
  opaque
  charges_of(receipt, books).map(at => books.charges.get(at)?.id else "")
}

spec fn charges_of(receipt: Int, books: Ledger) -> [Int] {
  range_list(0, books.charges.size)
    .filter(at => books.splits.get(at)?.receipt is some(paid) and paid == receipt)
}

spec fn shows_refund(line: RefundLine, books: Ledger, at: Int) -> Bool {
  opaque
  refund = books.refunds.get(at) else return false
  (line.id, line.posted, line.merchant, line.amount)
      == (refund.line.id, refund.line.posted, refund.line.merchant, refund.line.amount)
    and if refund.cancels is some(canceled) {
      books.charges.get(canceled) is some(charge) and line.cancels == charge.id
    } else {
      line.cancels is none
    }
}

proof fn pieces_are_its_charges(by_date: [Size], receipt: Size, books: Ledger) {
  require receipt < books.receipts.size and by_date == books.pieces[receipt].sorted()
  claim by_date == charges_of(receipt, books)

  spec own = charges_of(receipt, books)
  prove every at in by_date {
    books.pieces[receipt].has(at) and range_list(0, books.charges.size)[at] == at and own.has(at)
  }

  prove every at in own { books.pieces[receipt].has(at) and by_date.has(at) }
  same_members_sorted(by_date, own, (a, b) => a < b)
}

proof fn lines_have_places(sheet: Sheet, settled: Settlement) {
  require shows_charges(
    sheet.charges, sheet.employee.key, settled.books, settled.books.charges.size,
  )
  require shows_receipts(sheet.receipts, sheet.employee.key, settled, settled.books.receipts.size)
  claim every line in sheet.charges {
    any at, charge in settled.books.charges {
      charge.employee.key == sheet.employee.key and shows_charge(line, settled.books, at)
    }
  }

  claim every line in sheet.receipts {
    any at in 0..settled.books.receipts.size { shows_receipt(line, settled, at) }
  }
}

proof fn lines_are_sound(sheets: [Sheet], settled: Settlement) {
  require are_faithful(sheets, settled)
  claim every sheet in sheets {
    every line in sheet.charges {
      is_sound(line, sheet.employee, settled.books.receipts, settled.books.policy)
    }
  } by {
    prove every at in 0..settled.books.charges.size {
      if shows_charge(line, settled.books, at)
          and settled.books.charges[at].employee.key == sheet.employee.key {
        is_sound(line, sheet.employee, settled.books.receipts, settled.books.policy)
      }
    }
  }
}

proof fn card_is_not_paid(sheets: [Sheet], settled: Settlement) {
  require are_faithful(sheets, settled)
  claim if settled.books.receipts.all_distinct(receipt => receipt.id) {
    pay_nothing_on_card(sheets)
  }

  prove every sheet in sheets {
    (every line in sheet.charges {
      any at in 0..settled.books.charges.size { shows_charge(line, settled.books, at) }
    })
      and every line in sheet.receipts {
        any at in 0..settled.books.receipts.size { shows_receipt(line, settled, at) }
      }
  } by {
    lines_have_places(sheet, settled)
  }
}

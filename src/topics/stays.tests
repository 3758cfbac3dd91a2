// A hotel stay may be paid in pieces and leave several papers, and none of them is paid as cash.
import server/scenarios { CommandResult, write_file }
import ../expenses { Money, Paid, Receipt, Statement }
import ../policy { Policy }
import ../samples
import ../sheets { reconcile }
import ./command { printed, run_on, usual_charges, usual_receipts, with_tool }
import ./generated { cash_due }

test "a hotel's cash receipt names all of its pieces" with scenarios {
  with_tool(() => {
    write_file(
      "charges",
      "{usual_charges}\nC5,Ann,2026-02-01,HILTON,200\nC6,Ann,2026-03-05,HILTON,600",
    )
    write_file("receipts", "{usual_receipts}\nR7,Ann,2026-03-04,Hilton,hotel,cash,800")
    expect printed("").contains("800.00  charged as C5, C6\n")
  })
}

test "a deposit's receipt that's dated at check-out isn't paid beside the card bill"
    with scenarios {
  statement = """
    id,employee,date,merchant,amount
    C1,Ann,2026-02-10,HILTON CHICAGO,200.00
    C2,Ann,2026-03-06,HILTON CHICAGO,612.40
    C3,Bob,2026-03-06,WESTIN BOSTON,150.00
    """
  papers = """
    id,employee,date,merchant,category,paid,amount,currency,number
    R1,Ann,2026-03-05,Hilton,hotel,card,812.40,,
    R2,Ann,2026-03-05,Hilton,hotel,cash,200.00,,
    R3,Ann,2026-03-05,Hilton,hotel,cash,14.00,,
    R4,Bob,2026-03-05,Westin,hotel,card,150.00,,501
    R5,Bob,2026-03-05,Westin,hotel,cash,150.00,,502
    """
  stdout = """
    Ann
      Card: 812.40 charged = 812.40 supported + 0.00 unsupported
      Charges lacking receipts: none
      Cash to reimburse: 14.00
        R3  2026-03-05  Hilton  14.00
      Apparently claimed twice: 200.00
        R2  2026-03-05  Hilton  200.00  looks like Ann's R1

    Bob
      Card: 150.00 charged = 150.00 supported + 0.00 unsupported
      Charges lacking receipts: none
      Cash to reimburse: 150.00
        R5  2026-03-05  Westin  150.00
      Apparently claimed twice: none

    """
  expect run_on(statement, papers) == CommandResult { stdout }
}

test "a stay isn't paid again because its balance took two charges" with scenarios {
  statement = """
    id,employee,date,merchant,amount
    C1,Ann,2026-02-10,HILTON CHICAGO,200.00
    C2,Ann,2026-03-06,HILTON CHICAGO,612.40
    C3,Ann,2026-03-06,HILTON CHICAGO,50.00
    C4,Bob,2026-02-10,WESTIN BOSTON,300.00
    C5,Bob,2026-03-06,WESTIN BOSTON,410.10
    C6,Bob,2026-03-06,WESTIN BOSTON,35.00
    """
  papers = """
    id,employee,date,merchant,category,paid,amount,currency,number
    R1,Ann,2026-03-05,Hilton,hotel,cash,862.40,,
    R2,Ann,2026-02-10,Hilton,hotel,card,200.00,,
    R3,Ann,2026-03-05,Hilton,hotel,card,662.40,,
    R4,Bob,2026-03-05,Westin,hotel,card,745.10,,501
    R5,Bob,2026-03-05,Westin,hotel,cash,445.10,,502
    """
  stdout = """
    Ann
      Card: 862.40 charged = 862.40 supported + 0.00 unsupported
      Charges lacking receipts: none
      Cash to reimburse: none
      Apparently claimed twice: 862.40
        R1  2026-03-05  Hilton  862.40  looks like Ann's R3

    Bob
      Card: 745.10 charged = 745.10 supported + 0.00 unsupported
      Charges lacking receipts: none
      Cash to reimburse: none
      Apparently claimed twice: 445.10
        R5  2026-03-05  Westin  445.10  looks like Bob's R4

    """
  expect run_on(statement, papers) == CommandResult { stdout }
}

test "a paper that shares a stay with several receipts looks like just one of them" with scenarios {
  statement = """
    id,employee,date,merchant,amount
    C1,Ann,2026-01-10,HILTON CHICAGO,200.00
    C2,Ann,2026-02-20,HILTON CHICAGO,200.00
    C3,Ann,2026-03-06,HILTON CHICAGO,300.00
    C4,Ann,2026-03-06,HILTON CHICAGO,700.00
    C5,Bob,2026-02-10,WESTIN BOSTON,300.00
    C6,Bob,2026-03-06,WESTIN BOSTON,410.10
    """
  papers = """
    id,employee,date,merchant,category,paid,amount,currency,number
    R1,Ann,2026-03-05,Hilton,hotel,card,900.00,,
    R2,Ann,2026-03-05,Hilton,hotel,card,500.00,,
    R3,Ann,2026-03-05,Hilton,hotel,cash,200.00,,
    R4,Bob,2026-02-10,Westin,hotel,card,300.00,,
    R5,Bob,2026-03-05,Westin,hotel,card,410.10,,
    R6,Bob,2026-03-05,Westin,hotel,cash,710.10,,
    """
  decided = """
    decision,receipt,charge
    match,R1,C1
    match,R1,C4
    match,R2,C2
    match,R2,C3
    """
  stdout = """
    Ann
      Card: 1,400.00 charged = 1,400.00 supported + 0.00 unsupported
      Charges lacking receipts: none
      Cash to reimburse: none
      Apparently claimed twice: 200.00
        R3  2026-03-05  Hilton  200.00  looks like Ann's R1

    Bob
      Card: 710.10 charged = 710.10 supported + 0.00 unsupported
      Charges lacking receipts: none
      Cash to reimburse: none
      Apparently claimed twice: 710.10
        R6  2026-03-05  Westin  710.10  looks like Bob's R5

    """
  expect run_on(statement, papers, decided: decided) == CommandResult { stdout }
}

test "a foreign deposit's receipt isn't reimbursed if the hotel's bill has its charge" {
  charges = [samples.charge(2, "HILTON", 200), samples.charge(31, "HILTON", 600)]
  papers = [
    samples.receipt(1, "Hilton", :hotel, 200, :cash),
    samples.receipt(30, "Hilton", :hotel, 800),
  ]
  expect cash_due(reconcile(Policy {}, Statement { charges }, papers.map(samples.in_euros))) == 0
}

test "a hotel's bill isn't reimbursed if its pieces are on the card under their own receipts" {
  charges = [samples.charge(2, "HILTON", 600), samples.charge(31, "HILTON", 200)]
  papers = [
    samples.receipt(1, "Hilton", :hotel, 600),
    samples.receipt(30, "Hilton", :hotel, 800, :cash),
    samples.receipt(30, "Hilton", :hotel, 200),
  ]
  expect cash_due(reconcile(Policy {}, Statement { charges }, papers[..each(2, 3)])) == 0
}

// A payment to a hotel. `receipt` is how its own receipt is marked, if that's submitted.
data Payment { is_late: Bool, receipt: Paid? }

test "a stay that's all on the card gets no cash, whichever of its papers are submitted" (
  balance: Payment,
  deposits: List<Payment>,
  bill: Paid?,
  is_foreign: Bool,
) {
  var statement = Statement {}, papers = List<Receipt>()
  for at, payment in [balance] + deposits.first_items(3) {
    day = 100 - 20 * at
    amount = Money.units(10_000 << at)
    statement.charges.push(
      samples.charge(day + if payment.is_late { 12 } else { 1 }, "HILTON", amount)
    )
    if payment.receipt is some(paid) {
      papers.push(samples.receipt(day, "Hilton", :hotel, amount, paid))
    }
  }

  total = statement.charges.sum(charge => charge.amount)
  if bill is some(paid) {
    papers.push(samples.receipt(100, "Hilton", :hotel, total, paid))
  }

  if is_foreign { papers = papers.map(samples.in_euros) }
  expect cash_due(reconcile(Policy {}, statement, papers)) == 0
}

// A paper that's dated at check-out. Its bits choose the charges that it's for.
data Folio { bits: FiveBits, paid: Paid }
type FiveBits = Int where 1 <= it < 32

test "a stay that's all on the card gets no cash, however check-out's papers divide it" (
  folios: List<Folio>,
  deposit: Paid?,
  is_foreign: Bool,
) {
  var statement = Statement {}, papers = List<Receipt>()
  for at, day in [1, 60, 97, 101, 112] {
    statement.charges.push(samples.charge(day, "HILTON", Money.units(10_000 << at)))
  }

  // The first charge may have a receipt from its own day, in place of one from check-out.
  if deposit is some(paid) { papers.push(samples.receipt(0, "Hilton", :hotel, 100, paid)) }
  for folio in folios.first_items(4) {
    if folio.bits == 1 and deposit is not none { continue }
    paper = samples.receipt(100, "Hilton", :hotel, Money.units(10_000 * folio.bits), folio.paid)
    papers.push(Receipt { ..paper, number: "{folio.bits}" })
  }

  if is_foreign { papers = papers.map(samples.in_euros) }
  expect cash_due(reconcile(Policy {}, statement, papers)) == 0
}

import ./input
import ./rates { Rates }
import ./rows { Mistake }

const charge_rows = """
  id,employee,date,merchant,amount
  C1,Ann,2026-03-03,UBER,24.00
  C2,ANN,2026-03-03,UBER,4.00
  C3,Bob,2026-03-03,UBER,24.00
  F1,Ann,2026-03-04,UBER,-4.00
  """

// N1 and N2 are copies with the same number, and N3 is another merchant's with that number.
const receipt_rows = """
  id,employee,date,merchant,category,paid,amount,number
  R1,Ann,2026-03-02,Uber,taxi,cash,24.00,
  R2,Ann,2026-03-02,Uber,taxi,card,24.00,
  N1,Ann,2026-03-10,City Cab,taxi,cash,23.00,77
  N2,Bob,2026-03-11,City Cab,taxi,cash,23.00,077
  N3,Bob,2026-03-11,Metra,train,cash,6.75,77
  """

fn decide(lines: Str) -> (Statement, List<Receipt>) {
  statement = input.read_statement(charge_rows, "USD")
  receipts = input.read_receipts(receipt_rows, Rates("USD"))
  decided = read_decisions("decision,receipt,charge\n{lines}", statement, receipts)
  apply(decided, statement, receipts)
}

test "a bad row is refused, with its line" {
  (line, message) = each(
    ("allow,R1,", "decision must be match, apart, pay or reject"),
    (",R1,", "decision is blank"),
    ("reject,,", "receipt is blank"),
    ("reject,r1,", "there's no receipt with the id r1"),
    ("reject,R1,C1", "reject takes no charge"),
  )
  expect decide("reject,N3,\n{line}") fails Mistake(mistake)
    and mistake == Mistake { line: 3, message }
}

test "a repeated row counts once, in either letter case" {
  line = "reject,R1,"
  expect decide("{line}\n{line.upper_ascii()}") == decide(line)
}

import ./input
import ./rates { Rates }

const charge_rows = """
  id,employee,date,merchant,amount
  C1,Ann,2026-03-03,UBER,24.00
  C2,ANN,2026-03-03,UBER,4.00
  C3,Bob,2026-03-03,UBER,24.00
  F1,Ann,2026-03-04,UBER,-4.00
  """

// N1 and N2 are copies with the same number, and N3 is another merchant's with that number.
const receipt_rows = """
  id,employee,date,merchant,category,paid,amount,number
  R1,Ann,2026-03-02,Uber,taxi,cash,24.00,
  R2,Ann,2026-03-02,Uber,taxi,card,24.00,
  N1,Ann,2026-03-10,City Cab,taxi,cash,23.00,77
  N2,Bob,2026-03-11,City Cab,taxi,cash,23.00,077
  N3,Bob,2026-03-11,Metra,train,cash,6.75,77
  """

fn decide(lines: Str) -> (Statement, List<Receipt>) {
  statement = input.read_statement(charge_rows, "USD")
  receipts = input.read_receipts(receipt_rows, Rates("USD"))
  decided = read_decisions("decision,receipt,charge\n{lines}", statement, receipts)
  apply(decided, statement, receipts)
}

test "a bad row is refused, with its line" {
  (line, message) = each(
    ("allow,R1,", "decision must be match, apart, pay or reject"),
    (",R1,", "decision is blank"),
    ("reject,,", "receipt is blank"),
    ("reject,r1,", "there's no receipt with the id r1"),
    ("reject,R1,C1", "reject takes no charge"),
    ("match,R1,", "charge is blank"),
    ("match,R9,C1", "there's no receipt with the id R9"),
    ("match,R1,F1", "F1 is a refund, and not a charge"),
    ("match,R1,C3", "R1 is Ann's, but the charge is someone else's"),
    ("apart,R1,", "charge is blank"),
    ("apart,R1,C9", "there's no charge with the id C9"),
    ("apart,R1,F1", "F1 is a refund, and not a charge"),
    ("pay,R1,C1", "pay takes no charge"),
    ("pay,R2,", "R2 says card, so it can't be paid"),
  )
  expect decide("reject,N3,\n{line}") fails Mistake(mistake)
    and mistake == Mistake { line: 3, message }
}

test "a repeated row counts once, in either letter case" {
  line = each("reject,R1,", "pay,R1,", "match,R1,C2", "match,N1,C1")
  expect decide("{line}\n{line.upper_ascii()}") == decide(line)
}

test "of two rows that conflict, the later is refused" {
  (first, second, message) = each(
    ("match,R1,C1", "match,R2,C1", "C1 is already matched to another receipt"),
    ("match,R1,C1", "apart,R1,C1", "R1 and C1 can't be both matched and apart"),
    ("apart,R1,C1", "match,R1,C1", "R1 and C1 can't be both matched and apart"),
    ("match,R1,C1", "pay,R1,", "R1 can't have both match and pay"),
    ("reject,R1,", "match,R1,C1", "R1 can't have both reject and match"),
    (
      "match,N1,C1",
      "match,N2,C3",
      "N2 can't be matched as well as N1, a copy with the same number",
    ),
    (
      "match,N2,C3",
      "match,N1,C1",
      "N1 can't be matched as well as N2, a copy with the same number",
    ),
    ("pay,R1,", "reject,R1,", "R1 can't have both pay and reject"),
    ("reject,R1,", "pay,R1,", "R1 can't have both reject and pay"),
  )
  expect decide("{first}\nreject,N3,\n{second}\n{first}") fails Mistake(mistake)
    and mistake == Mistake { line: 4, message }
}

test "a receipt isn't paid beside a copy with its number, unless that's rejected" {
  message = "N2 can't be paid unless N1, a copy with the same number, is rejected"
  expect decide(each("pay,N2,", "pay,N2,\npay,N1,", "pay,N2,\nmatch,N1,C1")) fails Mistake(mistake)
    and mistake == Mistake { line: 2, message }

  (_, receipts) = decide(each("pay,N2,\nreject,N1,\npay,N3,", "pay,N3,\nreject,N1,\npay,N2,"))
  expect receipts.map(receipt => receipt.decision) == [none, none, :reject, :pay, :pay]
}

test "copies with no number may both be matched, and apart goes with any decision" {
  (statement, _) =
    decide("match,R1,C1\nmatch,R2,C2\napart,R1,C2\napart,R2,C3\napart,N3,C1\npay,N3,")
  expect statement.charges.map(charge => charge.given_to) == [0, 1, none]
}

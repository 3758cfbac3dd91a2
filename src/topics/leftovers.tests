// A hotel bill that no round matched takes its hotel's leftover charges.
import json
import server/scenarios { CommandResult }
import ../expenses { Money, Paid, Statement }
import ../policy { Policy }
import ../samples
import ../sheets { reconcile }
import ./command { run_on }

test "a hotel's bill isn't reimbursed, or left waiting, beside a part that's on the card"
    with scenarios {
  statement = """
    id,employee,date,merchant,amount
    C1,Ann,2026-02-01,MARRIOTT DOWNTOWN,200.00
    C2,Bob,2026-02-02,HILTON CHICAGO,600.00
    C3,Bob,2026-03-06,HILTON CHICAGO,190.10
    """
  papers = """
    id,employee,date,merchant,category,paid,amount,currency,number
    R1,Ann,2026-03-05,Marriott,hotel,cash,812.40,,
    R2,Bob,2026-02-01,Hilton,hotel,card,600.00,,
    R3,Bob,2026-03-05,Hilton,hotel,card,790.10,,
    """
  stdout = """
    Ann
      Card: 200.00 charged = 200.00 supported + 0.00 unsupported
      Charges lacking receipts: none
      Cash to reimburse: none
      Apparently claimed twice: none
      Claimed as cash, but on the card: 812.40
        R1  2026-03-05  Marriott  812.40  charged as C1
      Matches to check: 200.00
        C1  2026-02-01  MARRIOTT DOWNTOWN  200.00  R1 (Marriott, 812.40): same merchant, but the amounts differ
      Other matches: none

    Bob
      Card: 790.10 charged = 790.10 supported + 0.00 unsupported
      Charges lacking receipts: none
      Cash to reimburse: none
      Apparently claimed twice: none
      Matches to check: 190.10
        C3  2026-03-06  HILTON CHICAGO  190.10  R3 (Hilton, 790.10): same merchant, but the amounts differ
      Other matches: 600.00
        C2  2026-02-02  HILTON CHICAGO  600.00  R2 (Hilton, 600.00)

    """
  expect run_on(statement, papers, "--all") == CommandResult { stdout }
}

test "a hotel's bill takes the nearest charges that fit, and none that was refunded"
    with scenarios {
  statement = """
    id,employee,date,merchant,amount
    C1,Ann,2026-03-02,MARRIOTT DOWNTOWN,150.00
    C2,Ann,2026-03-06,MARRIOTT DOWNTOWN,-150.00
    C3,Bob,2026-02-09,HILTON,60.00
    C4,Bob,2026-02-10,HILTON,100.00
    C5,Bob,2026-04-01,HILTON,450.00
    C6,Bob,2026-05-01,HILTON,120.00
    """
  papers = """
    id,employee,date,merchant,category,paid,amount,currency,number
    R1,Ann,2026-03-05,Marriott,hotel,cash,812.40,,
    R2,Bob,2026-06-10,Hilton,hotel,card,500.00,,
    """
  stdout = """
    Ann
      Card: 150.00 charged = 150.00 supported + 0.00 unsupported
      Charges lacking receipts: none
      Cash to reimburse: 812.40
        R1  2026-03-05  Marriott  812.40
      Apparently claimed twice: none
      Refunds: 150.00
        C2  2026-03-06  MARRIOTT DOWNTOWN  150.00  set against C1
      Other matches: none

    Bob
      Card: 730.00 charged = 220.00 supported + 510.00 unsupported
      Charges lacking receipts: 510.00
        C3  2026-02-09  HILTON   60.00
        C5  2026-04-01  HILTON  450.00
      Cash to reimburse: none
      Apparently claimed twice: none
      Matches to check: 220.00
        C4  2026-02-10  HILTON  100.00  R2 (Hilton, 500.00): same merchant, but the amounts differ
        C6  2026-05-01  HILTON  120.00  R2 (Hilton, 500.00): same merchant, but the amounts differ
      Other matches: none

    """
  expect run_on(statement, papers, "--all") == CommandResult { stdout }
}

test "a bill's leftover charges are listed by date, though it took the nearest first"
    with scenarios {
  statement = """
    id,employee,date,merchant,amount
    C1,Ann,2026-01-10,HILTON CHICAGO,100.00
    C2,Ann,2026-02-01,HILTON CHICAGO,750.00
    C3,Ann,2026-02-20,HILTON CHICAGO,150.00
    """
  papers = """
    id,employee,date,merchant,category,paid,amount,currency,number
    R1,Ann,2026-03-05,Hilton,hotel,cash,812.40,,
    """
  stdout = """
    Ann
      Card: 1,000.00 charged = 250.00 supported + 750.00 unsupported
      Charges lacking receipts: 750.00
        C2  2026-02-01  HILTON CHICAGO  750.00
      Cash to reimburse: none
      Apparently claimed twice: none
      Claimed as cash, but on the card: 812.40
        R1  2026-03-05  Hilton  812.40  charged as C1, C3
      Matches to check: 250.00
        C1  2026-01-10  HILTON CHICAGO  100.00  R1 (Hilton, 812.40): same merchant, but the amounts differ
        C3  2026-02-20  HILTON CHICAGO  150.00  R1 (Hilton, 812.40): same merchant, but the amounts differ

    """
  expect run_on(statement, papers) == CommandResult { stdout }
}

test "a colleague's copy of a bill isn't paid beside its deposit, even if it comes first"
    with scenarios {
  statement = """
    id,employee,date,merchant,amount
    C1,Ann,2026-02-10,HILTON CHICAGO,200.00
    """
  papers = """
    id,employee,date,merchant,category,paid,amount,currency,number
    R1,Bob,2026-03-05,Hilton,hotel,cash,812.40,,777
    R2,Ann,2026-03-05,Hilton,hotel,cash,812.40,,777
    """
  stdout = """
    Ann
      Card: 200.00 charged = 200.00 supported + 0.00 unsupported
      Charges lacking receipts: none
      Cash to reimburse: none
      Apparently claimed twice: none
      Claimed as cash, but on the card: 812.40
        R2  2026-03-05  Hilton  812.40  charged as C1
      Matches to check: 200.00
        C1  2026-02-10  HILTON CHICAGO  200.00  R2 (Hilton, 812.40): same merchant, but the amounts differ

    Bob
      Card: 0.00 charged = 0.00 supported + 0.00 unsupported
      Charges lacking receipts: none
      Cash to reimburse: none
      Apparently claimed twice: 812.40
        R1  2026-03-05  Hilton  812.40  looks like Ann's R2

    """
  expect run_on(statement, papers) == CommandResult { stdout }
}

test "a prepaid stay isn't paid again, if its charge is up to twice its worth" with scenarios {
  statement = """
    id,employee,date,merchant,amount
    C1,Ann,2026-02-10,HILTON CHICAGO,900.00
    C2,Ann,2026-03-06,HILTON CHICAGO,-87.60
    C3,Bob,2026-02-10,WESTIN BOSTON,700.00
    C4,Bob,2026-02-20,WESTIN BOSTON,-700.00
    C5,Cy,2026-02-10,HYATT DENVER,800.00
    C6,Di,2026-02-10,OMNI DALLAS,600.01
    """
  papers = """
    id,employee,date,merchant,category,paid,amount,currency,number
    R1,Ann,2026-03-05,Hilton,hotel,cash,812.40,,
    R2,Bob,2026-03-05,Westin,hotel,cash,640.15,,
    R3,Cy,2026-03-05,Hyatt,hotel,card,400.00,,
    R4,Di,2026-03-05,Omni,hotel,cash,300.00,,
    """
  stdout = """
    Ann
      Card: 900.00 charged = 900.00 supported + 0.00 unsupported
      Charges lacking receipts: none
      Cash to reimburse: none
      Apparently claimed twice: none
      Claimed as cash, but on the card: 812.40
        R1  2026-03-05  Hilton  812.40  charged as C1
      Refunds: 87.60
        C2  2026-03-06  HILTON CHICAGO  87.60  set against C1
      Matches to check: 900.00
        C1  2026-02-10  HILTON CHICAGO  900.00  R1 (Hilton, 812.40): same merchant, but the amounts differ

    Bob
      Card: 700.00 charged = 700.00 supported + 0.00 unsupported
      Charges lacking receipts: none
      Cash to reimburse: 640.15
        R2  2026-03-05  Westin  640.15
      Apparently claimed twice: none
      Refunds: 700.00
        C4  2026-02-20  WESTIN BOSTON  700.00  set against C3

    Cy
      Card: 800.00 charged = 400.00 supported + 400.00 unsupported
      Charges lacking receipts: 400.00
        C5  2026-02-10  HYATT DENVER  400.00  R3 supports 400.00 of 800.00
      Cash to reimburse: none
      Apparently claimed twice: none
      Matches to check: 800.00
        C5  2026-02-10  HYATT DENVER  800.00  R3 (Hyatt, 400.00): same merchant, but the amounts differ

    Di
      Card: 600.01 charged = 0.00 supported + 600.01 unsupported
      Charges lacking receipts: 600.01
        C6  2026-02-10  OMNI DALLAS  600.01
      Cash to reimburse: 300.00
        R4  2026-03-05  Omni  300.00
      Apparently claimed twice: none

    """
  expect run_on(statement, papers) == CommandResult { stdout }
}

test "a prepaid charge takes an earlier charge's refund, which leaves that one for another bill"
    with scenarios {
  statement = """
    id,employee,date,merchant,amount
    C1,Ann,2026-03-01,HILTON CHICAGO,100.00
    C2,Ann,2026-03-10,HILTON CHICAGO,900.00
    C3,Ann,2026-03-31,HILTON CHICAGO,-100.00
    """
  papers = """
    id,employee,date,merchant,category,paid,amount,currency,number
    R1,Ann,2026-02-03,Hilton,hotel,cash,300.00,,
    R2,Ann,2026-03-30,Hilton,hotel,cash,800.00,,
    """
  stdout = """
    Ann
      Card: 1,000.00 charged = 1,000.00 supported + 0.00 unsupported
      Charges lacking receipts: none
      Cash to reimburse: none
      Apparently claimed twice: none
      Claimed as cash, but on the card: 1,100.00
        R1  2026-02-03  Hilton  300.00  charged as C1
        R2  2026-03-30  Hilton  800.00  charged as C2
      Refunds: 100.00
        C3  2026-03-31  HILTON CHICAGO  100.00  set against C2
      Matches to check: 1,000.00
        C1  2026-03-01  HILTON CHICAGO  100.00  R1 (Hilton, 300.00): same merchant, but the amounts differ
        C2  2026-03-10  HILTON CHICAGO  900.00  R2 (Hilton, 800.00): same merchant, but the amounts differ

    """
  expect run_on(statement, papers) == CommandResult { stdout }
}

test "a prepaid stay's copy is held, and JSON shows what was refunded" with scenarios {
  statement = """
    id,employee,date,merchant,amount
    C1,Ann,2026-02-10,HILTON CHICAGO,900.00
    C2,Ann,2026-03-06,HILTON CHICAGO,-87.60
    """
  papers = """
    id,employee,date,merchant,category,paid,amount,currency,number
    R1,Ann,2026-03-05,Hilton,hotel,cash,812.40,,
    R2,Ann,2026-03-05,Hilton,hotel,cash,812.40,,
    """
  expected = """
    [\{"employee":"Ann","charges":[
    \{"id":"C1","posted":"2026-02-10","merchant":"HILTON CHICAGO","amount":900.00,
    "supported":900.00,"unsupported":0.00,"tip":0.00,"refunded":87.60,"receipt":"R1",
    "basis":"partial_pieces","doubts":["same merchant, but the amounts differ"]}],
    "receipts":[
    \{"id":"R1","date":"2026-03-05","merchant":"Hilton","amount":812.40,"paid":"cash",
    "outcome":"on_card","cash_due":0.00,"charges":["C1"]},
    \{"id":"R2","date":"2026-03-05","merchant":"Hilton","amount":812.40,"paid":"cash",
    "outcome":"held","cash_due":0.00,"charges":[],"copy_of":\{"id":"R1","employee":"Ann"}}],
    "refunds":[
    \{"id":"C2","posted":"2026-03-06","merchant":"HILTON CHICAGO","amount":87.60,"cancels":"C1"}]}]
    """
  stdout = json.pretty(expected.replace("\n", "")) + "\n"
  expect run_on(statement, papers, "--json") == CommandResult { stdout }
}

type Cents = Int where 1 <= it <= 200_000
type DaysAhead = Int where -30 <= it <= 120

test "a prepaid stay gets no cash, and lacks nothing once the rest is refunded" (
  price: Cents,
  extra: Cents,
  days: DaysAhead,
  paid: Paid,
  is_foreign: Bool,
) {
  rest = Money.units(min(extra, price))
  home = samples.receipt(0, "Hilton", :hotel, Money.units(price), paid)
  statement = Statement {
    charges: [samples.charge(-days, "HILTON", home.amount + rest)],
    refunds: [samples.charge(max(-days, 1), "HILTON", rest)],
  }

  sheets = reconcile(Policy {}, statement, [if is_foreign { samples.in_euros(home) } else { home }])
  expect sheets[0].receipts[0].outcome is :on_card and sheets[0].charges[0].unsupported == 0
}

// How employees' and merchants' names are compared, and what's learned of them.
import server/scenarios { CommandResult, write_file }
import ../expenses { Statement }
import ../policy { Policy }
import ../samples
import ../sheets { reconcile }
import ./command { printed, run_on, usual_charges, usual_receipts, with_tool }
import ./generated { cash_due }

test "a stray space in a name doesn't make another employee, who'd be paid cash" with scenarios {
  with_tool(() => {
    write_file("charges", usual_charges.replace("Ann", "ANN  LEE"))
    write_file("receipts", usual_receipts.replace("Ann", "Ann Lee").replace("ann", "Ann\u{a0}Lee"))
    expect printed("--json").count("\"refunds\"") == 2
    expect printed("").contains("R3  2026-03-03  Luigi's  50.00  charged as C3\n")
  })
}

test "accents, or a surname that's put first, don't make another employee" with scenarios {
  statement = """
    id,employee,date,merchant,amount
    C1,JOSE GARCIA,2026-03-03,LUIGIS,60.00
    C2,"LEE, ANN",2026-03-04,STAPLES,20.15
    """
  papers = """
    id,employee,date,merchant,category,paid,amount,currency,number
    R1,José García,2026-03-02,Luigi's,restaurant,cash,50.00,,
    R2,Ann Lee,2026-03-03,Staples,supplies,card,20.15,,
    """
  stdout = """
    LEE, ANN
      Card: 20.15 charged = 20.15 supported + 0.00 unsupported
      Charges lacking receipts: none
      Cash to reimburse: none
      Apparently claimed twice: none
      Other matches: 20.15
        C2  2026-03-04  STAPLES  20.15  R2 (Staples, 20.15)

    JOSE GARCIA
      Card: 60.00 charged = 60.00 supported + 0.00 unsupported
      Charges lacking receipts: none
      Cash to reimburse: none
      Apparently claimed twice: none
      Claimed as cash, but on the card: 50.00
        R1  2026-03-02  Luigi's  50.00  charged as C1
      Other matches: 60.00
        C1  2026-03-03  LUIGIS  60.00  R1 (Luigi's, 50.00) with a tip of 10.00

    """
  expect run_on(statement, papers, "--all") == CommandResult { stdout }
}

test "--employee is read like the names in the files" with scenarios {
  with_tool(() => {
    write_file("charges", usual_charges.replace("Ann", "JOSE GARCIA"))
    expect printed("--employee García,José").starts_with("JOSE GARCIA\n")
  })
}

test "a brand of two letters isn't lost with its branch's number" with scenarios {
  statement = """
    id,employee,date,merchant,amount
    C1,Ann,2026-03-14,BP1234 SEATTLE,45.10
    C2,Bob,2026-03-03,BP1234 SEATTLE,38.00
    C3,Bob,2026-03-05,QT0412 SEATTLE,-38.00
    """
  papers = """
    id,employee,date,merchant,category,paid,amount,currency,number
    R1,Ann,2026-03-02,BP,fuel,cash,45.10,,
    """
  stdout = """
    Ann
      Card: 45.10 charged = 45.10 supported + 0.00 unsupported
      Charges lacking receipts: none
      Cash to reimburse: none
      Apparently claimed twice: none
      Claimed as cash, but on the card: 45.10
        R1  2026-03-02  BP  45.10  charged as C1
      Matches to check: 45.10
        C1  2026-03-14  BP1234 SEATTLE  45.10  R1 (BP, 45.10): posted late
      Other matches: none

    Bob
      Card: 38.00 charged = 0.00 supported + 38.00 unsupported
      Charges lacking receipts: 38.00
        C2  2026-03-03  BP1234 SEATTLE  38.00
      Cash to reimburse: none
      Apparently claimed twice: none
      Refunds: 38.00
        C3  2026-03-05  QT0412 SEATTLE  38.00
      Other matches: none

    """
  expect run_on(statement, papers, "--all") == CommandResult { stdout }
}

test "cash isn't paid beside its charge, wherever the statement's name has the merchant's"
    with scenarios {
  statement = """
    id,employee,date,merchant,amount
    C1,Ann,2026-02-10,HOTEL 1000 SEATTLE,812.40
    C2,Bob,2026-02-11,SEATTLE MARRIOTT,340.15
    C3,Cy,2026-03-20,Q8 MILANO,50.25
    C4,Di,2026-02-11,BERLIN FRITZ,140.15
    """
  papers = """
    id,employee,date,merchant,category,paid,amount,currency,number
    R1,Ann,2026-03-05,Hotel 1000,hotel,cash,812.40,,
    R2,Bob,2026-03-06,Marriott,hotel,cash,340.15,,
    R3,Cy,2026-03-02,Q8,fuel,cash,50.25,,
    R4,Di,2026-03-06,Ritz,hotel,cash,140.15,,
    """
  stdout = """
    Ann
      Card: 812.40 charged = 812.40 supported + 0.00 unsupported
      Charges lacking receipts: none
      Cash to reimburse: none
      Apparently claimed twice: none
      Claimed as cash, but on the card: 812.40
        R1  2026-03-05  Hotel 1000  812.40  charged as C1
      Matches to check: 812.40
        C1  2026-02-10  HOTEL 1000 SEATTLE  812.40  R1 (Hotel 1000, 812.40): posted early or late

    Bob
      Card: 340.15 charged = 340.15 supported + 0.00 unsupported
      Charges lacking receipts: none
      Cash to reimburse: none
      Apparently claimed twice: none
      Claimed as cash, but on the card: 340.15
        R2  2026-03-06  Marriott  340.15  charged as C2
      Matches to check: 340.15
        C2  2026-02-11  SEATTLE MARRIOTT  340.15  R2 (Marriott, 340.15): posted early or late

    Cy
      Card: 50.25 charged = 50.25 supported + 0.00 unsupported
      Charges lacking receipts: none
      Cash to reimburse: none
      Apparently claimed twice: none
      Claimed as cash, but on the card: 50.25
        R3  2026-03-02  Q8  50.25  charged as C3
      Matches to check: 50.25
        C3  2026-03-20  Q8 MILANO  50.25  R3 (Q8, 50.25): posted late

    Di
      Card: 140.15 charged = 0.00 supported + 140.15 unsupported
      Charges lacking receipts: 140.15
        C4  2026-02-11  BERLIN FRITZ  140.15
      Cash to reimburse: 140.15
        R4  2026-03-06  Ritz  140.15
      Apparently claimed twice: none

    """
  expect run_on(statement, papers) == CommandResult { stdout }
}

test "a number that's run into a merchant's name doesn't leave just the town" {
  statement = Statement {
    charges: [
      samples.charge(2, "STARBUCKS12345 SEATTLE", 7.35),
      samples.charge(2, "CHIPOTLE0412 SEATTLE", 24),
    ],
    refunds: [samples.charge(9, "WALGREENS4411 SEATTLE", 24)],
  }

  receipts = [
    samples.receipt(1, "Starbucks", :restaurant, 7.35),
    samples.receipt(1, "Chipotle", :restaurant, 20, :cash),
  ]
  sheets = reconcile(Policy {}, statement, receipts)
  expect cash_due(sheets) == 0 and sheets[0].refunds[0].cancels is none
}

test "what's learned of a taxi firm doesn't put a tip on a car park's charge" {
  charges = [samples.charge(2, "CITY CAB", 12.34), samples.charge(31, "CITY PARKING", 24)]
  rides = [samples.receipt(1, "City Cab", :taxi, 12.34), samples.receipt(30, "City Cab", :taxi, 20)]
  parking = reconcile(Policy {}, Statement { charges }, rides)[0].charges[1]
  expect parking.receipt is none or not parking.doubts.is_empty()
}

test "a card slip under the statement's name isn't reimbursed once that name is learned" {
  charges = [samples.charge(2, "JKL HOLDINGS", 7.35), samples.charge(31, "JKL HOLDINGS", 50)]
  papers = [
    samples.receipt(1, "Blue Door", :restaurant, 7.35),
    samples.receipt(30, "Blue Door", :restaurant, 50),
    samples.receipt(30, "JKL Holdings", :restaurant, 50, :cash),
  ]
  expect cash_due(reconcile(Policy {}, Statement { charges }, papers)) == 0
}

test "a decided match teaches its merchant's name" with scenarios {
  statement = """
    id,employee,date,merchant,amount
    C1,Ann,2026-03-11,SARL DUPONT FILS,44.10
    C2,Ann,2026-03-12,SAS BVM 75,46.30
    C3,Ann,2026-03-13,SARL DUPONT FILS,49.90
    """
  papers = """
    id,employee,date,merchant,category,paid,amount,currency,number
    R1,Ann,2026-03-10,Chez Paul,restaurant,card,40,EUR,
    R2,Ann,2026-03-11,Le Procope,restaurant,cash,42,EUR,
    R3,Ann,2026-03-12,Chez Paul,restaurant,card,45,EUR,
    """
  decided = """
    decision,receipt,charge
    match,R1,C1
    """
  stdout = """
    Ann
      Card: 140.30 charged = 140.30 supported + 0.00 unsupported
      Charges lacking receipts: none
      Cash to reimburse: none
      Apparently claimed twice: none
      Claimed as cash, but on the card: 46.20
        R2  2026-03-11  Le Procope  46.20  EUR 42; charged as C2
      Matches to check: 46.30
        C2  2026-03-12  SAS BVM 75  46.30  R2 (Le Procope, EUR 42): nothing else fits, but the names differ
      Other matches: 94.00
        C1  2026-03-11  SARL DUPONT FILS  44.10  R1 (Chez Paul, EUR 40); by decision
        C3  2026-03-13  SARL DUPONT FILS  49.90  R3 (Chez Paul, EUR 45)

    """
  expect run_on(statement, papers, "--all", decided) == CommandResult { stdout }
}

test "a slip under a decided charge's name is held, and a learned name finds a late charge"
    with scenarios {
  statement = """
    id,employee,date,merchant,amount
    C1,Ann,2026-06-01,JKL HOLDINGS,60.00
    C2,Bob,2026-03-03,SQ *MNO PARTNERS,47.35
    C3,Bob,2026-03-25,SQ *MNO PARTNERS,36.00
    """
  papers = """
    id,employee,date,merchant,category,paid,amount,currency,number
    R1,Ann,2026-03-02,Blue Door,restaurant,card,50.00,,
    R2,Ann,2026-03-02,JKL Holdings,restaurant,cash,60.00,,
    R3,Bob,2026-03-02,Green Fork,restaurant,card,47.35,,
    R4,Bob,2026-03-10,Green Fork,restaurant,cash,30.00,,
    """
  decided = """
    decision,receipt,charge
    match,R1,C1
    """
  stdout = """
    Ann
      Card: 60.00 charged = 60.00 supported + 0.00 unsupported
      Charges lacking receipts: none
      Cash to reimburse: none
      Apparently claimed twice: 60.00
        R2  2026-03-02  JKL Holdings  60.00  looks like Ann's R1
      Other matches: 60.00
        C1  2026-06-01  JKL HOLDINGS  60.00  R1 (Blue Door, 50.00) with a tip of 10.00; by decision

    Bob
      Card: 83.35 charged = 83.35 supported + 0.00 unsupported
      Charges lacking receipts: none
      Cash to reimburse: none
      Apparently claimed twice: none
      Claimed as cash, but on the card: 30.00
        R4  2026-03-10  Green Fork  30.00  charged as C3
      Matches to check: 36.00
        C3  2026-03-25  SQ *MNO PARTNERS  36.00  R4 (Green Fork, 30.00) with a tip of 6.00: posted late
      Other matches: 47.35
        C2  2026-03-03  SQ *MNO PARTNERS  47.35  R3 (Green Fork, 47.35)

    """
  expect run_on(statement, papers, "--all", decided) == CommandResult { stdout }
}

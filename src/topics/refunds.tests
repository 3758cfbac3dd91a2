// Which charge a refund is set against.
import server/scenarios { CommandResult, write_file }
import ./command { printed, run_on, usual_charges, with_tool }

test "a refunded charge needs no receipt" with scenarios {
  with_tool(() => {
    write_file("charges", "{usual_charges}\nC5,Ann,2026-03-09,STAPLES 0042,-18.20")
    expect printed("").contains("Charges lacking receipts: none\n")
    expect printed("").contains("C5  2026-03-09  STAPLES 0042  18.20  set against C2\n")
  })
}

test "the first of two refunds cancels the charge, whichever row comes first" with scenarios {
  first = "C6,Ann,2026-03-09,STAPLES,-18.20"
  second = each("C5,Ann,2026-03-10,STAPLES,-18.20", "C7,Ann,2026-03-09,STAPLES,-18.20")
  with_tool(() => {
    write_file("charges", "{usual_charges}\n{first}\n{second}")
    in_order = printed("")
    expect in_order.contains("C6  2026-03-09  STAPLES  18.20  set against C2\n")

    write_file("charges", "{usual_charges}\n{second}\n{first}")
    expect printed("") == in_order
  })
}

test "a refund of a foreign overcharge is set against it, if the rest is explained" with scenarios {
  statement = """
    id,employee,date,merchant,amount
    C1,Ann,2026-03-03,SNCF,160.00
    C2,Ann,2026-03-05,SNCF,-50.00
    C3,Bob,2026-03-10,SNCF,160.00
    C4,Bob,2026-03-12,SNCF,-55.51
    """
  papers = """
    id,employee,date,merchant,category,paid,amount,currency,number
    R1,Ann,2026-03-02,SNCF,train,card,100.00,EUR,
    R2,Bob,2026-03-09,SNCF,train,card,100.00,EUR,
    """
  stdout = """
    Ann
      Card: 160.00 charged = 160.00 supported + 0.00 unsupported
      Charges lacking receipts: none
      Cash to reimburse: none
      Apparently claimed twice: none
      Refunds: 50.00
        C2  2026-03-05  SNCF  50.00  set against C1
      Matches to check: 160.00
        C1  2026-03-03  SNCF  160.00  R1 (SNCF, EUR 100): same merchant, but the amounts differ
      Other matches: none

    Bob
      Card: 160.00 charged = 115.50 supported + 44.50 unsupported
      Charges lacking receipts: 44.50
        C3  2026-03-10  SNCF  44.50  R2 supports 115.50 of 160.00
      Cash to reimburse: none
      Apparently claimed twice: none
      Refunds: 55.51
        C4  2026-03-12  SNCF  55.51
      Matches to check: 160.00
        C3  2026-03-10  SNCF  160.00  R2 (SNCF, EUR 100): same merchant, but the amounts differ
      Other matches: none

    """
  expect run_on(statement, papers, "--all") == CommandResult { stdout }
}

test "a receipt moves from a refunded charge to the one that replaced it" with scenarios {
  statement = """
    id,employee,date,merchant,amount
    C1,Ann,2026-03-03,DELTA AIR,450.25
    C2,Ann,2026-03-04,DELTA AIR,-450.25
    C3,Ann,2026-03-05,DELTA AIR,450.25
    C4,Bob,2026-03-03,STAPLES,50.25
    C5,Bob,2026-03-03,STAPLES,-50.25
    """
  papers = """
    id,employee,date,merchant,category,paid,amount,currency,number
    R1,Ann,2026-03-02,Delta,flight,card,450.25,,
    R2,Bob,2026-03-02,Staples,supplies,cash,50.25,,
    """
  stdout = """
    Ann
      Card: 900.50 charged = 900.50 supported + 0.00 unsupported
      Charges lacking receipts: none
      Cash to reimburse: none
      Apparently claimed twice: none
      Refunds: 450.25
        C2  2026-03-04  DELTA AIR  450.25  set against C1
      Other matches: 450.25
        C3  2026-03-05  DELTA AIR  450.25  R1 (Delta, 450.25)

    Bob
      Card: 50.25 charged = 50.25 supported + 0.00 unsupported
      Charges lacking receipts: none
      Cash to reimburse: none
      Apparently claimed twice: none
      Claimed as cash, but on the card: 50.25
        R2  2026-03-02  Staples  50.25  charged as C4
      Refunds: 50.25
        C5  2026-03-03  STAPLES  50.25
      Other matches: 50.25
        C4  2026-03-03  STAPLES  50.25  R2 (Staples, 50.25)

    """
  expect run_on(statement, papers, "--all") == CommandResult { stdout }
}

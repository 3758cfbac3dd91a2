// The reports that follow from the clerk's decisions.
import json
import server/scenarios { CommandResult, run_command, write_file }
import ./command { no_charges, printed, refusal, run_on, with_tool }

test "a file with no decisions changes nothing, but needs its columns" with scenarios {
  with_tool(() => {
    write_file("decisions", "decision,receipt,charge\n")
    expect printed("--json --decisions decisions") == printed("--json")
    write_file("decisions", "decision,receipt\n")
    expect run_command("charges receipts --decisions decisions")
      == refusal("decisions: line 1: there's no column called charge")
  })
}

test "a rejected receipt supports nothing, and doesn't hold its copy" with scenarios {
  statement = """
    id,employee,date,merchant,amount
    C1,Ann,2026-03-03,STAPLES 0042,50.25
    """
  papers = """
    id,employee,date,merchant,category,paid,amount,currency,number
    R1,Ann,2026-03-02,Staples,supplies,card,50.25,,
    R2,Ann,2026-03-10,City Cab,taxi,cash,23.00,,77
    R3,Bob,2026-03-10,City Cab,taxi,cash,23.00,,77
    """
  decided = """
    decision,receipt,charge
    reject,R1,
    reject,R2,
    """
  stdout = """
    Ann
      Card: 50.25 charged = 0.00 supported + 50.25 unsupported
      Charges lacking receipts: 50.25
        C1  2026-03-03  STAPLES 0042  50.25
      Cash to reimburse: none
      Apparently claimed twice: none
      Rejected receipts: 73.25
        R1  2026-03-02  Staples   50.25
        R2  2026-03-10  City Cab  23.00
      Other matches: none

    Bob
      Card: 0.00 charged = 0.00 supported + 0.00 unsupported
      Charges lacking receipts: none
      Cash to reimburse: 23.00
        R3  2026-03-10  City Cab  23.00
      Apparently claimed twice: none
      Other matches: none

    """
  expect run_on(statement, papers, "--all", decided) == CommandResult { stdout }
}

test "a receipt that the clerk pays is neither matched nor held" with scenarios {
  statement = """
    id,employee,date,merchant,amount
    C1,Bob,2026-03-12,STARBUCKS 0231,9.80
    """
  papers = """
    id,employee,date,merchant,category,paid,amount,currency,number
    R1,Ann,2026-02-02,Metra,train,cash,6.75,,
    R2,Bob,2026-02-02,Metra,train,cash,6.75,,
    R3,Cy,2026-02-02,Metra,train,cash,6.75,,
    R4,Bob,2026-03-10,Starbucks,restaurant,cash,5,EUR,
    """
  decided = """
    Receipt,Decision,Charge,why
    R2,PAY,,a ticket of his own
    R4,pay,,
    R2,pay,,
    """
  stdout = """
    Ann
      Card: 0.00 charged = 0.00 supported + 0.00 unsupported
      Charges lacking receipts: none
      Cash to reimburse: 6.75
        R1  2026-02-02  Metra  6.75
      Apparently claimed twice: none
      Other matches: none

    Bob
      Card: 9.80 charged = 0.00 supported + 9.80 unsupported
      Charges lacking receipts: 9.80
        C1  2026-03-12  STARBUCKS 0231  9.80
      Cash to reimburse: 12.25
        R2  2026-02-02  Metra      6.75  by decision
        R4  2026-03-10  Starbucks  5.50  EUR 5; by decision
      Apparently claimed twice: none
      Other matches: none

    Cy
      Card: 0.00 charged = 0.00 supported + 0.00 unsupported
      Charges lacking receipts: none
      Cash to reimburse: none
      Apparently claimed twice: 6.75
        R3  2026-02-02  Metra  6.75  looks like Ann's R1
      Other matches: none

    """
  expect run_on(statement, papers, "--all", decided) == CommandResult { stdout }
}

test "the clerk can't pay a receipt whose copy has the same number" with scenarios {
  papers = """
    id,employee,date,merchant,category,paid,amount,currency,number
    R1,Ann,2026-03-10,City Cab,taxi,cash,23.00,,77
    R2,Bob,2026-03-10,City Cab,taxi,cash,23.00,,77
    R3,Ann,2026-03-12,Metra,train,cash,6.75,,412
    R4,Bob,2026-03-12,Metra,train,cash,6.75,,412
    """
  decided = """
    decision,receipt,charge
    pay,R2,
    reject,R1,
    pay,R4,
    """
  message =
    "decisions: line 4: R4 can't be paid unless R3, a copy with the same number, is rejected"
  expect run_on(no_charges, papers, "--all", decided) == refusal(message)
}

test "a receipt isn't matched or held by a charge that it's apart from" with scenarios {
  statement = """
    id,employee,date,merchant,amount
    C1,Ann,2026-03-08,AMZN MKTP US*2K4LM9,45.99
    C2,Ann,2026-03-21,STAPLES 0042,31.17
    C3,Bob,2026-02-01,MARRIOTT DOWNTOWN,200.00
    """
  papers = """
    id,employee,date,merchant,category,paid,amount,currency,number
    R1,Ann,2026-03-02,Yellow Cab,taxi,cash,40.00,,
    R2,Bob,2026-03-20,Staples,supplies,cash,31.17,,
    R3,Bob,2026-03-05,Marriott,hotel,cash,812.40,,
    """
  decided = """
    decision,receipt,charge
    apart,R1,C1
    apart,R2,C2
    apart,R3,C3
    """
  stdout = """
    Ann
      Card: 77.16 charged = 0.00 supported + 77.16 unsupported
      Charges lacking receipts: 77.16
        C1  2026-03-08  AMZN MKTP US*2K4LM9  45.99
        C2  2026-03-21  STAPLES 0042         31.17
      Cash to reimburse: 40.00
        R1  2026-03-02  Yellow Cab  40.00
      Apparently claimed twice: none
      Other matches: none

    Bob
      Card: 200.00 charged = 0.00 supported + 200.00 unsupported
      Charges lacking receipts: 200.00
        C3  2026-02-01  MARRIOTT DOWNTOWN  200.00
      Cash to reimburse: 843.57
        R3  2026-03-05  Marriott  812.40
        R2  2026-03-20  Staples    31.17
      Apparently claimed twice: none
      Other matches: none

    """
  expect run_on(statement, papers, "--all", decided) == CommandResult { stdout }
}

test "the clerk may give a receipt several charges, which share one tip" with scenarios {
  statement = """
    id,employee,date,merchant,amount
    C1,Ann,2026-03-03,UBER *TRIP,24.00
    C2,Ann,2026-03-03,UBER *TRIP,4.00
    C3,Ann,2026-03-04,UBER *TRIP,3.00
    C4,Ann,2026-03-05,UNITED 0162341,412.20
    C5,Ann,2026-03-06,UNITED 0162342,45.00
    """
  papers = """
    id,employee,date,merchant,category,paid,amount,currency,number
    R1,Ann,2026-03-02,Uber,taxi,card,24.00,,
    R2,Ann,2026-04-20,United Airlines,flight,cash,451.20,,
    """
  decided = """
    decision,receipt,charge
    match,R2,C5
    match,R1,C3
    match,R1,C2
    match,R1,C1
    match,R2,C4
    """
  stdout = """
    Ann
      Card: 488.20 charged = 481.20 supported + 7.00 unsupported
      Charges lacking receipts: 7.00
        C3  2026-03-04  UBER *TRIP      1.00  R1 supports 2.00 of 3.00
        C5  2026-03-06  UNITED 0162342  6.00  R2 supports 39.00 of 45.00
      Cash to reimburse: none
      Apparently claimed twice: none
      Claimed as cash, but on the card: 451.20
        R2  2026-04-20  United Airlines  451.20  charged as C4, C5
      Other matches: 488.20
        C1  2026-03-03  UBER *TRIP       24.00  R1 (Uber, 24.00); by decision
        C2  2026-03-03  UBER *TRIP        4.00  R1 (Uber, 24.00) with a tip of 4.00; by decision
        C3  2026-03-04  UBER *TRIP        3.00  R1 (Uber, 24.00) with a tip of 2.00; by decision
        C4  2026-03-05  UNITED 0162341  412.20  R2 (United Airlines, 451.20); by decision
        C5  2026-03-06  UNITED 0162342   45.00  R2 (United Airlines, 451.20); by decision

    """
  expect run_on(statement, papers, "--all", decided) == CommandResult { stdout }
}

test "a decided match takes no other charge, but holds its copy and has its refund" with scenarios {
  statement = """
    id,employee,date,merchant,amount
    C1,Ann,2026-02-01,MARRIOTT DOWNTOWN,200.00
    C2,Ann,2026-03-06,MARRIOTT DOWNTOWN,612.40
    C3,Ann,2026-05-20,HERTZ 0231,450.00
    C4,Ann,2026-05-22,HERTZ 0231,-300.00
    """
  papers = """
    id,employee,date,merchant,category,paid,amount,currency,number
    R1,Ann,2026-03-05,Marriott,hotel,card,812.40,,9051
    R2,Ann,2026-03-05,Marriott,hotel,card,812.40,,9051
    R3,Ann,2026-03-05,Hertz,car_rental,card,150.00,,
    """
  decided = """
    decision,receipt,charge
    match,R2,C2
    match,R3,C3
    """
  stdout = """
    Ann
      Card: 1,262.40 charged = 1,062.40 supported + 200.00 unsupported
      Charges lacking receipts: 200.00
        C1  2026-02-01  MARRIOTT DOWNTOWN  200.00
      Cash to reimburse: none
      Apparently claimed twice: 812.40
        R1  2026-03-05  Marriott  812.40  looks like Ann's R2
      Refunds: 300.00
        C4  2026-05-22  HERTZ 0231  300.00  set against C3
      Other matches: 1,062.40
        C2  2026-03-06  MARRIOTT DOWNTOWN  612.40  R2 (Marriott, 812.40); by decision
        C3  2026-05-20  HERTZ 0231         450.00  R3 (Hertz, 150.00); by decision

    """
  expect run_on(statement, papers, "--all", decided) == CommandResult { stdout }
}

test "a receipt can't be both paid and matched" with scenarios {
  statement = """
    id,employee,date,merchant,amount
    C1,Ann,2026-03-03,LUIGIS,60.00
    """
  papers = """
    id,employee,date,merchant,category,paid,amount,currency,number
    R1,Ann,2026-03-02,Luigi's,restaurant,cash,50.00,,
    """
  decided = """
    decision,receipt,charge
    pay,R1,
    match,R1,C1
    """
  message = "decisions: line 3: R1 can't have both pay and match"
  expect run_on(statement, papers, "--all", decided) == refusal(message)
}

test "a cash receipt for one of a decided match's charges is held, in any category" with scenarios {
  statement = """
    id,employee,date,merchant,amount
    C1,Ann,2026-03-03,UBER *TRIP,24.00
    C2,Ann,2026-03-03,UBER *TRIP,4.00
    C3,Ann,2026-03-05,UNITED 0162341,412.20
    C4,Ann,2026-03-06,UNITED 0162342,39.00
    """
  papers = """
    id,employee,date,merchant,category,paid,amount,currency,number
    R1,Ann,2026-03-02,Uber,taxi,card,24.00,,
    R2,Ann,2026-03-02,Uber,taxi,cash,4.00,,
    R3,Ann,2026-03-01,Uber,taxi,cash,21.00,,
    R4,Ann,2026-03-04,United Airlines,flight,card,451.20,,
    R5,Ann,2026-03-05,United Airlines,flight,cash,39.00,,
    R6,Ann,2026-03-12,United Airlines,flight,cash,39.00,,
    """
  decided = """
    decision,receipt,charge
    match,R1,C1
    match,R1,C2
    match,R4,C3
    match,R4,C4
    """
  stdout = """
    Ann
      Card: 479.20 charged = 479.20 supported + 0.00 unsupported
      Charges lacking receipts: none
      Cash to reimburse: 60.00
        R3  2026-03-01  Uber             21.00
        R6  2026-03-12  United Airlines  39.00
      Apparently claimed twice: 43.00
        R2  2026-03-02  Uber              4.00  looks like Ann's R1
        R5  2026-03-05  United Airlines  39.00  looks like Ann's R4

    """
  expect run_on(statement, papers, decided: decided) == CommandResult { stdout }
}

test "pay, or apart from that very charge, frees a decided piece's receipt" with scenarios {
  (ruling, cash) = each(("pay,R2,", "4.00"), ("apart,R2,C2", "4.00"), ("apart,R2,C1", "none"))
  statement = """
    id,employee,date,merchant,amount
    C1,Ann,2026-03-03,UBER,24
    C2,Ann,2026-03-03,UBER,4
    """
  papers = """
    id,employee,date,merchant,category,paid,amount
    R1,Ann,2026-03-02,Uber,taxi,card,24
    R2,Ann,2026-03-02,Uber,taxi,cash,4
    """
  decided = "decision,receipt,charge\nmatch,R1,C1\nmatch,R1,C2\n{ruling}"
  expect run_on(statement, papers, decided: decided).stdout.contains("Cash to reimburse: {cash}\n")
}

test "JSON says what was decided" with scenarios {
  with_tool(() => {
    write_file(
      "decisions",
      "decision,receipt,charge\nmatch,R2,C2\npay,R3,\nreject,R1,\napart,R6,C4\n",
    )
    all = json.parse(printed("--json --decisions decisions"))
    ann = all.root().item(0)
    expect ann.at("charges").item(1).at("basis").text() == "decided"
    expect ann.at("receipts")
        .items()
        .map(
          line => "{line.at("id").text()} {line.at("decision").text()} {line.at("outcome").text()}"
        )
      == ["R1 reject rejected", "R2 match on_card", "R3 pay reimbursed"]
    expect not printed("--json --decisions decisions --employee Bob").contains("decision")
  })
}

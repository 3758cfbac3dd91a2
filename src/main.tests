// The command's report, its JSON and its errors. The tests in topics/ run it on each kind of case.
import json
import server/scenarios { CommandResult, run_command, start_command, write_file }
import ./expenses { Money }
import ./topics/command { printed, refusal, run_on, usual_charges, with_tool }

test "each employee gets their lists" with scenarios {
  stdout = """
    Ann
      Card: 490.50 charged = 472.30 supported + 18.20 unsupported
      Charges lacking receipts: 18.20
        C2  2026-03-04  STAPLES 0042  18.20
      Cash to reimburse: 23.00
        R2  2026-03-02  City Cab  23.00
      Apparently claimed twice: none
      Claimed as cash, but on the card: 50.00
        R3  2026-03-03  Luigi's  50.00  charged as C3

    Bob
      Card: 30.00 charged = 25.00 supported + 5.00 unsupported
      Charges lacking receipts: 5.00
        C4  2026-03-05  STAPLES 0042  5.00  R4 supports 25.00 of 30.00
      Cash to reimburse: none
      Apparently claimed twice: 23.00
        R6  2026-03-02  City Cab  23.00  looks like Ann's R2
      Waiting for a charge: 1,180.00
        R5  2026-03-30  Hertz  1,180.00
      Matches to check: 30.00
        C4  2026-03-05  STAPLES 0042  30.00  R4 (Staples, 25.00): same merchant, but the amounts differ

    """
  with_tool(() => {
    expect run_command("charges receipts") == CommandResult { stdout }
  })
}

test "sheets are in order of name, whatever its case" with scenarios {
  with_tool(() => {
    write_file("charges", "{usual_charges}\nC5,Zed,2026-03-01,A,1\nC6,abe,2026-03-09,A,-1")
    names = printed("")
      .lines()
      .filter(line => not line.is_empty() and not line.starts_with(" "))
      .join(" ")
    expect names == "abe Ann Bob Zed"
  })
}

test "one employee's lists still draw on everyone's lines" with scenarios {
  with_tool(() => {
    bobs = printed("--employee bob")
    expect bobs.starts_with("Bob\n") and printed("").ends_with(bobs)
    expect run_command("charges receipts --employee Zed")
      == refusal("neither list has an employee called Zed")
  })
}

test "JSON has every charge's division and every receipt's outcome" with scenarios {
  with_tool(() => {
    all = json.parse(printed("--json"))
    ann = all.root().item(0)
    dinner = ann.at("charges").item(2)
    expect ["supported", "tip", "unsupported"].map(field => dinner.at(field).decode<Money>())
      == [60, 10, 0]
    expect dinner.at("receipt").text() == "R3"
    expect ann.at("receipts").item(1).at("cash_due").decode<Money>() == 23
    expect all.root().item(1).at("receipts").item(0).at("copy_of").at("id").text() == "R2"
  })
}

test "JSON has these fields, for each kind of line" with scenarios {
  statement = """
    id,employee,date,merchant,amount
    C1,Ann,2026-03-20,CAB,60
    C2,Ann,2026-03-21,SHOP,5
    C3,Ann,2026-03-22,SHOP,-5
    """
  papers = """
    id,employee,date,merchant,category,paid,amount,currency
    R1,ANN,2026-03-02,Cab,taxi,cash,40,EUR
    """
  rates = "date,currency,rate\n2026-03-01,EUR,1.25\n"
  expected = """
    [\{"employee":"Ann","charges":[
    \{"id":"C1","posted":"2026-03-20","merchant":"CAB","amount":60.00,"supported":60.00,
    "unsupported":0.00,"tip":7.50,"refunded":0.00,"receipt":"R1","basis":"late",
    "doubts":["posted late"]},
    \{"id":"C2","posted":"2026-03-21","merchant":"SHOP","amount":5.00,"supported":5.00,
    "unsupported":0.00,"tip":0.00,"refunded":5.00,"doubts":[]}],
    "receipts":[\{"id":"R1","date":"2026-03-02","merchant":"Cab","amount":50.00,
    "foreign":\{"amount":40.000,"currency":"EUR"},"paid":"cash","outcome":"on_card",
    "cash_due":0.00,"charges":["C1"]}],
    "refunds":[\{"id":"C3","posted":"2026-03-22","merchant":"SHOP","amount":5.00,"cancels":"C2"}]}]
    """
  stdout = json.pretty(expected.replace("\n", "")) + "\n"
  expect run_on(statement, papers, "--json", rates: rates) == CommandResult { stdout }
}

test "a file can't send escapes to the terminal" with scenarios {
  with_tool(() => {
    write_file("charges", "{usual_charges}\nC\u{1b},E\u{1b}[2J,2026-03-01,M\u{1b}[2J,1")
    expect printed("").contains("[2J") and not printed("").contains("\u{1b}")
  })
}

test "bad input is refused, and nothing is printed" with scenarios {
  with_tool(() => {
    write_file("bad", "{usual_charges}\nC9,Ann,soon,A,1")
    expect run_command("bad receipts")
      == refusal("bad: line 6: date must be a date such as 2026-03-31")
    expect run_command("missing receipts") == refusal("missing: no such file or folder")
  })
}

test "a reader that goes away ends the tool with 141" with scenarios {
  with_tool(() => {
    process = start_command("charges receipts")
    process.close_output()
    expect process.wait_for_exit(1m) == 141
  })
}

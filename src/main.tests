// These tests run the real main on a simulated machine.
import json
import server/scenarios { CommandResult, run_command, start_command, write_file }
import ./expenses { Money }
import ./samples { march }
import ./topics/command { no_charges, printed, refusal, run_on, usual_charges, with_tool }

test "each employee gets their lists" with scenarios {
  stdout = """
    Ann
      Card: 490.50 charged = 472.30 supported + 18.20 unsupported
      Charges lacking receipts: 18.20
        C2  2026-03-04  STAPLES 0042  18.20
      Cash to reimburse: 23.00
        R2  2026-03-02  City Cab  23.00
      Apparently claimed twice: none
      Claimed as cash, but on the card: 50.00
        R3  2026-03-03  Luigi's  50.00  charged as C3

    Bob
      Card: 30.00 charged = 25.00 supported + 5.00 unsupported
      Charges lacking receipts: 5.00
        C4  2026-03-05  STAPLES 0042  5.00  R4 supports 25.00 of 30.00
      Cash to reimburse: none
      Apparently claimed twice: 23.00
        R6  2026-03-02  City Cab  23.00  looks like Ann's R2
      Waiting for a charge: 1,180.00
        R5  2026-03-30  Hertz  1,180.00
      Matches to check: 30.00
        C4  2026-03-05  STAPLES 0042  30.00  R4 (Staples, 25.00): same merchant, but the amounts differ

    """
  with_tool(() => {
    expect run_command("charges receipts") == CommandResult { stdout }
  })
}

test "the options change the limits" with scenarios {
  with_tool(() => {
    expect printed("--all").contains("60.00  R3 (Luigi's, 50.00) with a tip of 10.00\n")
    expect printed("--tip 15").contains("2.50  R3 supports 57.50 of 60.00\n")
    expect printed("--tip 0").contains("10.00  R3 supports 50.00 of 60.00\n")
    expect printed("--posting-days 1").contains("with a tip of 10.00: posted late\n")
    expect printed("--posting-days 1 --late-days 1").contains("Cash to reimburse: 73.00\n")
    expect run_command("charges receipts --tip 101").exit_code == 2
  })
}

test "--tip is 25%, and may be raised as far as 100%" with scenarios {
  with_tool(() => {
    write_file("charges", usual_charges.replace("60.00", "100.00"))
    expect printed("").contains("37.50  R3 supports 62.50 of 100.00\n")
    expect printed("--tip 99").contains("0.50  R3 supports 99.50 of 100.00\n")
    expect printed("--tip 100 --all").contains("R3 (Luigi's, 50.00) with a tip of 50.00\n")
  })
}

// Returns why each charge was matched with a receipt for 800.00, or "-" if it wasn't. A charge is
// its days after the receipt, and its amount.
fn bases(category: Str, pieces: [(Int, Int)], options: Str) -> List<Text> {
  var statement = "id,employee,date,merchant,amount\n"
  for at, (days, amount) in pieces { statement += "C{at},Ann,{march(days)},HILTON,{amount}\n" }
  write_file("charges", statement)
  write_file(
    "receipts",
    "id,employee,date,merchant,category,paid,amount\nR,Ann,{march(0)},Hilton,{category},cash,800",
  )
  all = json.parse(printed("--json {options}"))
  all.root().item(0).at("charges").items().map(line => Text(line.at("basis").opt_text() else "-"))
}

test "--posting-days is the last day that's in time" with scenarios {
  days = each(0, 1, 6, 8, 45, 366)
  options = "--posting-days {days} --late-days 0"
  with_tool(() => {
    expect bases("other", [(days, 800)], options) == ["exact"]
    expect bases("other", [(days + 1, 800)], options) == ["-"]
    expect bases("hotel", [(days, 200), (days, 600)], options) == ["pieces", "pieces"]
    expect bases("hotel", [(days + 1, 200), (days + 1, 600)], options) == ["-", "-"]
  })
}

test "--late-days is the last day that a charge may post" with scenarios {
  days = each(8, 29, 31, 200, 366)
  options = "--late-days {days}"
  with_tool(() => {
    expect bases("other", [(days, 800)], options) == ["late_exact"]
    expect bases("other", [(days + 1, 800)], options) == ["-"]
    expect bases("hotel", [(0, 600), (days, 200)], options)
      == ["untimely_pieces", "untimely_pieces"]
    expect bases("hotel", [(0, 600), (days + 1, 200)], options) == ["partial_pieces", "-"]
  })
}

test "--deposit-days is the earliest that a hotel may take a deposit" with scenarios {
  days = each(1, 5, 119, 121, 366)
  options = "--deposit-days {days}"
  with_tool(() => {
    expect bases("hotel", [(-days, 200), (1, 600)], options) == ["pieces", "pieces"]
    expect bases("hotel", [(-days - 1, 200), (1, 600)], options) == ["-", "partial_pieces"]
  })
}

test "without options, the limits are 7, 30 and 120 days" with scenarios {
  with_tool(() => {
    expect [7, 8, 30, 31].flat_map(days => bases("other", [(days, 800)], ""))
      == ["exact", "late_exact", "late_exact", "-"]
    expect [120, 121].map(days => bases("hotel", [(-days, 200), (1, 600)], "")[0])
      == ["pieces", "-"]
  })
}

test "a hotel may post a day early, even if a limit is 0 days" with scenarios {
  options = each("--deposit-days 0", "--posting-days 0")
  with_tool(() => {
    expect bases("hotel", [(-1, 200), (-1, 600)], options) == ["pieces", "pieces"]
    expect bases("hotel", [(-1, 810)], options) == ["partial_pieces"]
    expect bases("hotel", [(-2, 810)], "--deposit-days 0") == ["-"]
    expect bases("hotel", [(-2, 200), (-2, 600)], "--posting-days 0")
      == ["untimely_pieces", "untimely_pieces"]
  })
}

test "foreign receipts need rates" with scenarios {
  with_tool(() => {
    write_file("rates", "date,currency,rate\n2026-03-01,JPY,0.0067\n")
    write_file(
      "receipts",
      """
        id,employee,date,merchant,category,paid,amount,currency
        R1,Ann,2026-03-02,United,flight,card,60000,JPY
        R2,Ann,2026-03-02,Ichiran,restaurant,cash,1500,JPY
        """,
    )
    expect printed("--rates rates").contains("R2  2026-03-02  Ichiran  10.05  JPY 1,500\n")
    expect printed("--rates rates").contains("412.30 supported")
    expect printed("--rates rates --rate-margin 1").contains("406.02 supported")
    expect printed("--currency JPY").contains("Cash to reimburse: 1,500.00\n")
    expect run_command("charges receipts")
      == refusal("receipts: line 2: --rates has no rate for JPY within 31 days of 2026-03-02")
  })
}

test "--rate-margin goes either way, and --currency is the rates' own" with scenarios {
  (amount, doubt) = each(
    ("79.99", ": same merchant, but the amounts differ"),
    ("80.00", ""),
    ("120.00", ""),
    ("120.01", ": same merchant, but the amounts differ"),
  )
  statement = "id,employee,date,merchant,amount\nC1,Ann,2026-03-03,AMTRAK,{amount}"
  papers = """
    id,employee,date,merchant,category,paid,amount,currency
    R1,Ann,2026-03-02,Amtrak,train,card,125,USD
    """
  rates = "date,currency,rate\n2026-03-01,USD,0.8\n"
  ended = run_on(statement, papers, "--currency EUR --rate-margin 20 --all", rates: rates)
  expect ended.stdout.contains("{amount}  R1 (Amtrak, USD 125){doubt}\n")
}

test "sheets are in order of name, whatever its case" with scenarios {
  with_tool(() => {
    write_file("charges", "{usual_charges}\nC5,Zed,2026-03-01,A,1\nC6,abe,2026-03-09,A,-1")
    names = printed("")
      .lines()
      .filter(line => not line.is_empty() and not line.starts_with(" "))
      .join(" ")
    expect names == "abe Ann Bob Zed"
  })
}

test "one employee's lists still draw on everyone's lines" with scenarios {
  with_tool(() => {
    bobs = printed("--employee bob")
    expect bobs.starts_with("Bob\n") and printed("").ends_with(bobs)
    expect run_command("charges receipts --employee Zed")
      == refusal("neither list has an employee called Zed")
  })
}

test "JSON has every charge's division and every receipt's outcome" with scenarios {
  with_tool(() => {
    all = json.parse(printed("--json"))
    ann = all.root().item(0)
    dinner = ann.at("charges").item(2)
    expect ["supported", "tip", "unsupported"].map(field => dinner.at(field).decode<Money>())
      == [60, 10, 0]
    expect dinner.at("receipt").text() == "R3"
    expect ann.at("receipts").item(1).at("cash_due").decode<Money>() == 23
    expect all.root().item(1).at("receipts").item(0).at("copy_of").at("id").text() == "R2"
  })
}

test "JSON has these fields, for each kind of line" with scenarios {
  statement = """
    id,employee,date,merchant,amount
    C1,Ann,2026-03-20,CAB,60
    C2,Ann,2026-03-21,SHOP,5
    C3,Ann,2026-03-22,SHOP,-5
    """
  papers = """
    id,employee,date,merchant,category,paid,amount,currency
    R1,ANN,2026-03-02,Cab,taxi,cash,40,EUR
    """
  rates = "date,currency,rate\n2026-03-01,EUR,1.25\n"
  expected = """
    [\{"employee":"Ann","charges":[
    \{"id":"C1","posted":"2026-03-20","merchant":"CAB","amount":60.00,"supported":60.00,
    "unsupported":0.00,"tip":7.50,"refunded":0.00,"receipt":"R1","basis":"late",
    "doubts":["posted late"]},
    \{"id":"C2","posted":"2026-03-21","merchant":"SHOP","amount":5.00,"supported":5.00,
    "unsupported":0.00,"tip":0.00,"refunded":5.00,"doubts":[]}],
    "receipts":[\{"id":"R1","date":"2026-03-02","merchant":"Cab","amount":50.00,
    "foreign":\{"amount":40.000,"currency":"EUR"},"paid":"cash","outcome":"on_card",
    "cash_due":0.00,"charges":["C1"]}],
    "refunds":[\{"id":"C3","posted":"2026-03-22","merchant":"SHOP","amount":5.00,"cancels":"C2"}]}]
    """
  stdout = json.pretty(expected.replace("\n", "")) + "\n"
  expect run_on(statement, papers, "--json", rates: rates) == CommandResult { stdout }
}

test "a file can't send escapes to the terminal" with scenarios {
  with_tool(() => {
    write_file("charges", "{usual_charges}\nC\u{1b},E\u{1b}[2J,2026-03-01,M\u{1b}[2J,1")
    expect printed("").contains("[2J") and not printed("").contains("\u{1b}")
  })
}

test "bad input is refused, and nothing is printed" with scenarios {
  with_tool(() => {
    write_file("bad", "{usual_charges}\nC9,Ann,soon,A,1")
    expect run_command("bad receipts")
      == refusal("bad: line 6: date must be a date such as 2026-03-31")
    expect run_command("missing receipts") == refusal("missing: no such file or folder")
  })
}

test "a reader that goes away ends the tool with 141" with scenarios {
  with_tool(() => {
    process = start_command("charges receipts")
    process.close_output()
    expect process.wait_for_exit(1m) == 141
  })
}

test "a charge in another currency is refused" with scenarios {
  statement = """
    id,employee,date,merchant,amount,currency
    C1,Ann,2026-03-01,STAPLES,20.15,usd
    C2,Ann,2026-03-02,SHELL,30.00,
    C3,Ann,2026-03-03,ICHIRAN,5000,JPY
    """
  with_tool(() => {
    write_file("charges", statement)
    expect run_command("charges receipts") == refusal("charges: line 4: currency must be USD")
    expect run_command("charges receipts --currency JPY")
      == refusal("charges: line 2: currency must be JPY")
  })
}

table Unit | cell: Str | code: Str? {
  blank    | ""        | none
  spaces   | "  "      | none
  dollars  | "USD"     | "USD"
  mixed    | " uSd "   | "USD"
  euros    | "eur"     | "EUR"
  yen      | "JPY"     | "JPY"
  symbol   | "$"       | "$"
}

test "a statement is only read if all of it is in the card's currency" (
  drawn: List<(Unit, i8)>,
  is_european: Bool,
) with scenarios {
  home: Str = if is_european { "EUR" } else { "USD" }
  var statement = "id,employee,date,merchant,amount,Currency\n"
  for at, (unit, amount) in drawn { statement += "C{at},Ann,2026-03-01,A,{amount},{unit.cell}\n" }
  with_tool(() => {
    write_file("charges", statement)
    ended = run_command("charges receipts --currency {home}")
    match drawn.find_where(((unit, _)) => unit.code is some(code) and code != home) {
      some(at) => expect ended == refusal("charges: line {at + 2}: currency must be {home}")
      none => expect ended.exit_code == 0
    }
  })
}

test "yen aren't paid as dollars because of a no-break space after a heading" with scenarios {
  stdout = """
    Ann
      Card: 0.00 charged = 0.00 supported + 0.00 unsupported
      Charges lacking receipts: none
      Cash to reimburse: 80.52
        R1  2026-03-02  Ichiran  80.52  JPY 12,000
      Apparently claimed twice: none

    """
  papers = """
    id,employee,date,merchant,category,paid,amount,currency\u{a0}
    R1,Ann,2026-03-02,Ichiran,restaurant,cash,12000,JPY
    """
  rates = "date,currency,\u{a0}rate\u{3000}\n2026-03-02,JPY,0.00671\n"
  expect run_on(no_charges, papers, rates: rates) == CommandResult { stdout }
}

test "all the limits can be set in one run" with scenarios {
  statement = """
    id,employee,date,merchant,amount
    C1,Ann,2026-02-12,HILTON,200.00
    C2,Ann,2026-03-03,LUIGIS,60.00
    C3,Ann,2026-03-04,AMTRAK,92.00
    C4,Ann,2026-03-05,HERTZ,75.40
    C5,Ann,2026-03-13,SHELL,30.25
    """
  papers = """
    id,employee,date,merchant,category,paid,amount,currency,number
    R1,Ann,2026-03-02,Luigi's,restaurant,card,50.00,,
    R2,Ann,2026-03-02,Hertz,car_rental,card,75.40,EUR,
    R3,Ann,2026-03-02,Shell,fuel,cash,30.25,,
    R4,Ann,2026-03-03,Amtrak,train,card,100.00,USD,
    R5,Ann,2026-03-05,Hilton,hotel,cash,812.40,,
    """
  options =
    "--currency EUR --tip 10 --rate-margin 2 " + "--posting-days 2 --late-days 10 --deposit-days 20"
  rates = """
    date,currency,rate
    2026-03-01,USD,0.90
    2026-03-20,USD,0.80
    """
  stdout = """
    Ann
      Card: 457.65 charged = 222.20 supported + 235.45 unsupported
      Charges lacking receipts: 235.45
        C1  2026-02-12  HILTON  200.00
        C2  2026-03-03  LUIGIS    5.00  R1 supports 55.00 of 60.00
        C3  2026-03-04  AMTRAK    0.20  R4 supports 91.80 of 92.00
        C5  2026-03-13  SHELL    30.25
      Cash to reimburse: 842.65
        R3  2026-03-02  Shell    30.25
        R5  2026-03-05  Hilton  812.40
      Apparently claimed twice: none
      Matches to check: 227.40
        C2  2026-03-03  LUIGIS  60.00  R1 (Luigi's, 50.00) with a tip of 5.00: same merchant, but the amounts differ
        C3  2026-03-04  AMTRAK  92.00  R4 (Amtrak, USD 100): same merchant, but the amounts differ
        C4  2026-03-05  HERTZ   75.40  R2 (Hertz, 75.40): posted late

    """
  expect run_on(statement, papers, options, rates: rates) == CommandResult { stdout }
}

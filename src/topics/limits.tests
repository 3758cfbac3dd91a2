// The options that set how far a charge may be from its receipt.
import json
import server/scenarios { CommandResult, run_command, write_file }
import ../samples { march }
import ./command { printed, run_on, usual_charges, with_tool }

test "the options change the limits" with scenarios {
  with_tool(() => {
    expect printed("--all").contains("60.00  R3 (Luigi's, 50.00) with a tip of 10.00\n")
    expect printed("--tip 15").contains("2.50  R3 supports 57.50 of 60.00\n")
    expect printed("--tip 0").contains("10.00  R3 supports 50.00 of 60.00\n")
    expect printed("--posting-days 1").contains("with a tip of 10.00: posted late\n")
    expect printed("--posting-days 1 --late-days 1").contains("Cash to reimburse: 73.00\n")
    expect run_command("charges receipts --tip 101").exit_code == 2
  })
}

test "--tip is 25%, and may be raised as far as 100%" with scenarios {
  with_tool(() => {
    write_file("charges", usual_charges.replace("60.00", "100.00"))
    expect printed("").contains("37.50  R3 supports 62.50 of 100.00\n")
    expect printed("--tip 99").contains("0.50  R3 supports 99.50 of 100.00\n")
    expect printed("--tip 100 --all").contains("R3 (Luigi's, 50.00) with a tip of 50.00\n")
  })
}

// Returns why each charge was matched with a receipt for 800.00, or "-" if it wasn't. A charge is
// its days after the receipt, and its amount.
fn bases(category: Str, pieces: [(Int, Int)], options: Str) -> List<Text> {
  var statement = "id,employee,date,merchant,amount\n"
  for at, (days, amount) in pieces { statement += "C{at},Ann,{march(days)},HILTON,{amount}\n" }
  write_file("charges", statement)
  write_file(
    "receipts",
    "id,employee,date,merchant,category,paid,amount\nR,Ann,{march(0)},Hilton,{category},cash,800",
  )
  all = json.parse(printed("--json {options}"))
  all.root().item(0).at("charges").items().map(line => Text(line.at("basis").opt_text() else "-"))
}

test "--posting-days is the last day that's in time" with scenarios {
  days = each(0, 1, 6, 8, 45, 366)
  options = "--posting-days {days} --late-days 0"
  with_tool(() => {
    expect bases("other", [(days, 800)], options) == ["exact"]
    expect bases("other", [(days + 1, 800)], options) == ["-"]
    expect bases("hotel", [(days, 200), (days, 600)], options) == ["pieces", "pieces"]
    expect bases("hotel", [(days + 1, 200), (days + 1, 600)], options) == ["-", "-"]
  })
}

test "--late-days is the last day that a charge may post" with scenarios {
  days = each(8, 29, 31, 200, 366)
  options = "--late-days {days}"
  with_tool(() => {
    expect bases("other", [(days, 800)], options) == ["late_exact"]
    expect bases("other", [(days + 1, 800)], options) == ["-"]
    expect bases("hotel", [(0, 600), (days, 200)], options)
      == ["untimely_pieces", "untimely_pieces"]
    expect bases("hotel", [(0, 600), (days + 1, 200)], options) == ["partial_pieces", "-"]
  })
}

test "--deposit-days is the earliest that a hotel may take a deposit" with scenarios {
  days = each(1, 5, 119, 121, 366)
  options = "--deposit-days {days}"
  with_tool(() => {
    expect bases("hotel", [(-days, 200), (1, 600)], options) == ["pieces", "pieces"]
    expect bases("hotel", [(-days - 1, 200), (1, 600)], options) == ["-", "partial_pieces"]
  })
}

test "without options, the limits are 7, 30 and 120 days" with scenarios {
  with_tool(() => {
    expect [7, 8, 30, 31].flat_map(days => bases("other", [(days, 800)], ""))
      == ["exact", "late_exact", "late_exact", "-"]
    expect [120, 121].map(days => bases("hotel", [(-days, 200), (1, 600)], "")[0])
      == ["pieces", "-"]
  })
}

test "a hotel may post a day early, even if a limit is 0 days" with scenarios {
  options = each("--deposit-days 0", "--posting-days 0")
  with_tool(() => {
    expect bases("hotel", [(-1, 200), (-1, 600)], options) == ["pieces", "pieces"]
    expect bases("hotel", [(-1, 810)], options) == ["partial_pieces"]
    expect bases("hotel", [(-2, 810)], "--deposit-days 0") == ["-"]
    expect bases("hotel", [(-2, 200), (-2, 600)], "--posting-days 0")
      == ["untimely_pieces", "untimely_pieces"]
  })
}

test "all the limits can be set in one run" with scenarios {
  statement = """
    id,employee,date,merchant,amount
    C1,Ann,2026-02-12,HILTON,200.00
    C2,Ann,2026-03-03,LUIGIS,60.00
    C3,Ann,2026-03-04,AMTRAK,92.00
    C4,Ann,2026-03-05,HERTZ,75.40
    C5,Ann,2026-03-13,SHELL,30.25
    """
  papers = """
    id,employee,date,merchant,category,paid,amount,currency,number
    R1,Ann,2026-03-02,Luigi's,restaurant,card,50.00,,
    R2,Ann,2026-03-02,Hertz,car_rental,card,75.40,EUR,
    R3,Ann,2026-03-02,Shell,fuel,cash,30.25,,
    R4,Ann,2026-03-03,Amtrak,train,card,100.00,USD,
    R5,Ann,2026-03-05,Hilton,hotel,cash,812.40,,
    """
  options =
    "--currency EUR --tip 10 --rate-margin 2 " + "--posting-days 2 --late-days 10 --deposit-days 20"
  rates = """
    date,currency,rate
    2026-03-01,USD,0.90
    2026-03-20,USD,0.80
    """
  stdout = """
    Ann
      Card: 457.65 charged = 222.20 supported + 235.45 unsupported
      Charges lacking receipts: 235.45
        C1  2026-02-12  HILTON  200.00
        C2  2026-03-03  LUIGIS    5.00  R1 supports 55.00 of 60.00
        C3  2026-03-04  AMTRAK    0.20  R4 supports 91.80 of 92.00
        C5  2026-03-13  SHELL    30.25
      Cash to reimburse: 842.65
        R3  2026-03-02  Shell    30.25
        R5  2026-03-05  Hilton  812.40
      Apparently claimed twice: none
      Matches to check: 227.40
        C2  2026-03-03  LUIGIS  60.00  R1 (Luigi's, 50.00) with a tip of 5.00: same merchant, but the amounts differ
        C3  2026-03-04  AMTRAK  92.00  R4 (Amtrak, USD 100): same merchant, but the amounts differ
        C4  2026-03-05  HERTZ   75.40  R2 (Hertz, 75.40): posted late

    """
  expect run_on(statement, papers, options, rates: rates) == CommandResult { stdout }
}

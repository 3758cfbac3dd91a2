// Foreign receipts, their rates, and the card's own currency.
import server/scenarios { CommandResult, run_command, write_file }
import ./command { no_charges, printed, refusal, run_on, with_tool }

test "foreign receipts need rates" with scenarios {
  with_tool(() => {
    write_file("rates", "date,currency,rate\n2026-03-01,JPY,0.0067\n")
    write_file(
      "receipts",
      """
        id,employee,date,merchant,category,paid,amount,currency
        R1,Ann,2026-03-02,United,flight,card,60000,JPY
        R2,Ann,2026-03-02,Ichiran,restaurant,cash,1500,JPY
        """,
    )
    expect printed("--rates rates").contains("R2  2026-03-02  Ichiran  10.05  JPY 1,500\n")
    expect printed("--rates rates").contains("412.30 supported")
    expect printed("--rates rates --rate-margin 1").contains("406.02 supported")
    expect printed("--currency JPY").contains("Cash to reimburse: 1,500.00\n")
    expect run_command("charges receipts")
      == refusal("receipts: line 2: --rates has no rate for JPY within 31 days of 2026-03-02")
  })
}

test "--rate-margin goes either way, and --currency is the rates' own" with scenarios {
  (amount, doubt) = each(
    ("79.99", ": same merchant, but the amounts differ"),
    ("80.00", ""),
    ("120.00", ""),
    ("120.01", ": same merchant, but the amounts differ"),
  )
  statement = "id,employee,date,merchant,amount\nC1,Ann,2026-03-03,AMTRAK,{amount}"
  papers = """
    id,employee,date,merchant,category,paid,amount,currency
    R1,Ann,2026-03-02,Amtrak,train,card,125,USD
    """
  rates = "date,currency,rate\n2026-03-01,USD,0.8\n"
  ended = run_on(statement, papers, "--currency EUR --rate-margin 20 --all", rates: rates)
  expect ended.stdout.contains("{amount}  R1 (Amtrak, USD 125){doubt}\n")
}

test "yen aren't paid as dollars because of a no-break space after a heading" with scenarios {
  stdout = """
    Ann
      Card: 0.00 charged = 0.00 supported + 0.00 unsupported
      Charges lacking receipts: none
      Cash to reimburse: 80.52
        R1  2026-03-02  Ichiran  80.52  JPY 12,000
      Apparently claimed twice: none

    """
  papers = """
    id,employee,date,merchant,category,paid,amount,currency\u{a0}
    R1,Ann,2026-03-02,Ichiran,restaurant,cash,12000,JPY
    """
  rates = "date,currency,\u{a0}rate\u{3000}\n2026-03-02,JPY,0.00671\n"
  expect run_on(no_charges, papers, rates: rates) == CommandResult { stdout }
}

test "a charge in another currency is refused" with scenarios {
  statement = """
    id,employee,date,merchant,amount,currency
    C1,Ann,2026-03-01,STAPLES,20.15,usd
    C2,Ann,2026-03-02,SHELL,30.00,
    C3,Ann,2026-03-03,ICHIRAN,5000,JPY
    """
  with_tool(() => {
    write_file("charges", statement)
    expect run_command("charges receipts") == refusal("charges: line 4: currency must be USD")
    expect run_command("charges receipts --currency JPY")
      == refusal("charges: line 2: currency must be JPY")
  })
}

table Unit | cell: Str | code: Str? {
  blank    | ""        | none
  spaces   | "  "      | none
  dollars  | "USD"     | "USD"
  mixed    | " uSd "   | "USD"
  euros    | "eur"     | "EUR"
  yen      | "JPY"     | "JPY"
  symbol   | "$"       | "$"
}

test "a statement is only read if all of it is in the card's currency" (
  drawn: List<(Unit, i8)>,
  is_european: Bool,
) with scenarios {
  home: Str = if is_european { "EUR" } else { "USD" }
  var statement = "id,employee,date,merchant,amount,Currency\n"
  for at, (unit, amount) in drawn { statement += "C{at},Ann,2026-03-01,A,{amount},{unit.cell}\n" }
  with_tool(() => {
    write_file("charges", statement)
    ended = run_command("charges receipts --currency {home}")
    match drawn.find_where(((unit, _)) => unit.code is some(code) and code != home) {
      some(at) => expect ended == refusal("charges: line {at + 2}: currency must be {home}")
      none => expect ended.exit_code == 0
    }
  })
}

// A purchase is paid once, however many copies, bills and slips of it are handed in.
import server/scenarios { CommandResult, write_file }
import ../expenses { Charge, Employee, Paid, Receipt, Statement }
import ../policy { Policy }
import ../samples { march }
import ../sheets { reconcile }
import ./command { no_charges, printed, run_on, usual_charges, usual_receipts, with_tool }
import ./generated { Drawn, Line, Merchant, Price, When, cash_due, lists_of }

// Returns the report on two cash fares of 23.00, given each one's day of March and number.
fn two_fares(first: (Int, Str), second: (Int, Str)) -> Text {
  var text = "id,employee,date,merchant,category,paid,amount,number\n"
  for at, (day, number) in [first, second] {
    text += "R{at},Ann,{march(day)},City Cab,taxi,cash,23,{number}\n"
  }

  write_file("receipts", text)
  printed("--employee Ann")
}

test "a copy isn't paid because its number is left out or typed another way" with scenarios {
  number = each("N/A", "-", "004411", "44-11")
  with_tool(() => {
    expect two_fares((2, "4411"), (2, number)).contains("Cash to reimburse: 23.00\n")
  })
}

test "two fares aren't copies because both say that they have no number" with scenarios {
  with_tool(() => {
    expect two_fares((2, "n/a"), (9, "n/a")).contains("Cash to reimburse: 46.00\n")
  })
}

test "a copy with the same date, price and number isn't paid under another name" with scenarios {
  papers = """
    id,employee,date,merchant,category,paid,amount,currency,number
    R1,Ann,2026-03-02,Blue Door Cafe,restaurant,cash,51.37,,4411
    R2,Ann,2026-03-02,JKL Holdings,restaurant,cash,51.37,,4411
    R3,Ann,2026-03-02,Staples,supplies,cash,12.00,,4411
    """
  stdout = """
    Ann
      Card: 0.00 charged = 0.00 supported + 0.00 unsupported
      Charges lacking receipts: none
      Cash to reimburse: 63.37
        R1  2026-03-02  Blue Door Cafe  51.37
        R3  2026-03-02  Staples         12.00
      Apparently claimed twice: 51.37
        R2  2026-03-02  JKL Holdings  51.37  looks like Ann's R1
      Other matches: none

    """
  expect run_on(no_charges, papers, "--all") == CommandResult { stdout }
}

test "a repeated receipt with a charge of its own is pointed out" with scenarios {
  with_tool(() => {
    write_file("charges", "{usual_charges}\nC5,Ann,2026-03-04,UNITED 0162342,412.30")
    write_file("receipts", "{usual_receipts}\nR7,Ann,2026-03-02,United,flight,card,412.30")
    expect printed("").contains("R7 (United, 412.30): looks like R1, but both were charged\n")
  })
}

test "a repeated ticket supports a second charge, unless it has the same number" with scenarios {
  statement = """
    id,employee,date,merchant,amount
    C1,Ann,2026-03-03,METRA,6.75
    C2,Ann,2026-03-04,METRA,6.75
    C3,Bob,2026-03-11,AMTRAK,88.00
    C4,Bob,2026-03-12,AMTRAK,88.00
    """
  papers = """
    id,employee,date,merchant,category,paid,amount,currency,number
    R1,Ann,2026-03-02,Metra,train,card,6.75,,
    R2,Ann,2026-03-02,Metra,train,card,6.75,,
    R3,Bob,2026-03-10,Amtrak,train,card,88.00,,77
    R4,Bob,2026-03-10,Amtrak,train,card,88.00,,0077
    """
  stdout = """
    Ann
      Card: 13.50 charged = 13.50 supported + 0.00 unsupported
      Charges lacking receipts: none
      Cash to reimburse: none
      Apparently claimed twice: none
      Matches to check: 6.75
        C2  2026-03-04  METRA  6.75  R2 (Metra, 6.75): looks like R1, but both were charged

    Bob
      Card: 176.00 charged = 88.00 supported + 88.00 unsupported
      Charges lacking receipts: 88.00
        C4  2026-03-12  AMTRAK  88.00
      Cash to reimburse: none
      Apparently claimed twice: 88.00
        R4  2026-03-10  Amtrak  88.00  looks like Bob's R3

    """
  expect run_on(statement, papers) == CommandResult { stdout }
}

test "cash isn't paid for what's on a colleague's card" with scenarios {
  with_tool(() => {
    write_file("receipts", "{usual_receipts}\nR7,Cy,2026-03-03,Staples,supplies,cash,18.20")
    expect printed("").ends_with("""
      Cy
        Card: 0.00 charged = 0.00 supported + 0.00 unsupported
        Charges lacking receipts: none
        Cash to reimburse: none
        Apparently claimed twice: none
        Claimed as cash, but on the card: 18.20
          R7  2026-03-03  Staples  18.20  looks like Ann's charge C2

      """)
  })
}

test "a copy of a held piece or slip isn't paid, even if it comes first" with scenarios {
  statement = """
    id,employee,date,merchant,amount
    C1,Ann,2026-03-03,DELTA AIR,400.00
    C2,Ann,2026-03-03,DELTA AIR,35.00
    C3,Ann,2026-03-11,LUIGIS,60.00
    """
  papers = """
    id,employee,date,merchant,category,paid,amount,currency,number
    R1,Ann,2026-03-02,Delta,flight,card,435.00,,
    R2,Bob,2026-03-02,Delta,flight,cash,400.00,,777
    R3,Ann,2026-03-02,Delta,flight,cash,400.00,,777
    R4,Bob,2026-03-10,Luigi's,restaurant,cash,50.00,,
    R5,Ann,2026-03-10,Luigi's,restaurant,cash,50.00,,
    R6,Ann,2026-03-10,Luigi's,restaurant,card,60.00,,
    """
  stdout = """
    Ann
      Card: 495.00 charged = 495.00 supported + 0.00 unsupported
      Charges lacking receipts: none
      Cash to reimburse: none
      Apparently claimed twice: 450.00
        R3  2026-03-02  Delta    400.00  looks like Ann's R1
        R5  2026-03-10  Luigi's   50.00  looks like Ann's R6

    Bob
      Card: 0.00 charged = 0.00 supported + 0.00 unsupported
      Charges lacking receipts: none
      Cash to reimburse: none
      Apparently claimed twice: 450.00
        R2  2026-03-02  Delta    400.00  looks like Ann's R3
        R4  2026-03-10  Luigi's   50.00  looks like Ann's R5

    """
  decided = "decision,receipt,charge\nmatch,R1,C1\nmatch,R1,C2\n"
  expect run_on(statement, papers, decided: decided) == CommandResult { stdout }
}

test "a colleague's earlier copy of a bill is paid while its card slip is waiting" with scenarios {
  papers = """
    id,employee,date,merchant,category,paid,amount,currency,number
    R1,Bob,2026-03-02,Luigi's,restaurant,cash,50.00,,
    R2,Ann,2026-03-02,Luigi's,restaurant,cash,50.00,,
    R3,Ann,2026-03-02,Luigi's,restaurant,card,60.00,,
    """
  stdout = """
    Ann
      Card: 0.00 charged = 0.00 supported + 0.00 unsupported
      Charges lacking receipts: none
      Cash to reimburse: none
      Apparently claimed twice: 50.00
        R2  2026-03-02  Luigi's  50.00  looks like Ann's R3
      Waiting for a charge: 60.00
        R3  2026-03-02  Luigi's  60.00

    Bob
      Card: 0.00 charged = 0.00 supported + 0.00 unsupported
      Charges lacking receipts: none
      Cash to reimburse: 50.00
        R1  2026-03-02  Luigi's  50.00
      Apparently claimed twice: none

    """
  expect run_on(no_charges, papers) == CommandResult { stdout }
}

test "with no card and no repeats, every cash receipt is paid" (drawn: List<Drawn>) {
  var receipts = List<Receipt>()
  for at, one in drawn {
    receipts.push(Receipt { ..one.receipt("R{at}", :cash), number: "{at}" })
  }

  expect cash_due(reconcile(Policy {}, Statement {}, receipts))
    == drawn.sum(one => one.price.amount)
}

test "with no card, each purchase is paid once, however often it's claimed" (drawn: List<Drawn>) {
  var receipts = List<Receipt>(), purchases = Set<(When, Merchant, Price)>()
  for at, one in drawn {
    receipts.push(one.receipt("R{at}", :cash))
    _ = purchases.add((one.when, one.merchant, one.price))
  }

  expect cash_due(reconcile(Policy {}, Statement {}, receipts))
    == purchases.keys().sum(((_, _, price)) => price.amount)
}

test "submitting a receipt again as cash gets it no second payment" (
  lines: List<Line>,
  again: Drawn,
  paid: Paid,
) {
  (statement, receipts) = lists_of(lines)
  twice = receipts + [again.receipt("first", paid), again.receipt("second", :cash)]
  for sheet in reconcile(Policy {}, statement, twice) {
    expect sheet.receipts.all(line => line.id != "second" or line.cash_due == 0)
  }
}

test "a colleague's copy of a paper that's on the card isn't paid, wherever it comes" (
  charged: List<(When, Price)>,
  claimed: List<(When, Price, Paid)>,
) {
  merchant = each(Merchant.all)
  var statement = Statement {}, receipts = List<Receipt>()
  for at, (when, price) in charged.first_items(3) {
    statement.charges.push(Drawn { person: :ann, when, merchant, price }.charge("C{at}"))
  }

  for at, (when, price, paid) in claimed.first_items(5) {
    receipts.push(Drawn { person: :ann, when, merchant, price }.receipt("R{at}", paid))
  }

  anns = reconcile(Policy {}, statement, receipts).first() else return
  for at, line in anns.receipts {
    paper = line.copy_of?.id else line.id
    if not anns.charges.any(charge => charge.receipt == paper) { continue }
    for place in 0..=receipts.size {
      var all = copy receipts
      all.insert(place, Receipt { ..receipts[at], id: "R", employee: Employee("Bob"), paid: :cash })
      expect cash_due(reconcile(Policy {}, statement, all)[1..]) == 0
    }
  }
}

test "a person's repeated receipt never supports a different amount" (
  lines: List<Line>,
  again: Drawn,
) {
  (statement, receipts) = lists_of(lines)
  twice = receipts + [again.receipt("first", :card), again.receipt("second", :card)]
  charges = reconcile(Policy {}, statement, twice).flat_map(sheet => sheet.charges)
  first = charges.filter(line => line.receipt == "first").sum(line => line.amount)
  second = charges.filter(line => line.receipt == "second").sum(line => line.amount)
  expect first == 0 or second == 0 or first == second
}

data Paper { has_statement_name: Bool, has_tip: Bool, is_foreign: Bool, paid: Paid }

test "a dinner that's on the card gets no cash, whichever of its papers are submitted" (
  drawn: List<Paper>,
  is_late: Bool,
) {
  var charges: List<Charge> = [samples.charge(if is_late { 22 } else { 11 }, "JKL HOLDINGS", 60)]
  var papers = List<Receipt>()

  // Bob's coffees teach the name. They have to outvote the slips that show the statement's.
  for cup in 0..=drawn.size {
    charges.push(samples.charge(10 * cup + 1, "JKL HOLDINGS", 7.35, by: "Bob"))
    papers.push(samples.receipt(10 * cup, "Blue Door", :restaurant, 7.35, by: "Bob"))
  }

  for paper in drawn {
    name: Str = if paper.has_statement_name { "JKL Holdings" } else { "Blue Door" }
    home = samples.receipt(10, name, :restaurant, if paper.has_tip { 60 } else { 50 }, paper.paid)
    papers.push(if paper.is_foreign { samples.in_euros(home) } else { home })
  }

  expect cash_due(reconcile(Policy {}, Statement { charges }, papers)) == 0
}

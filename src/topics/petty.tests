// With --petty, colleagues may each claim the same small purchase.
import server/scenarios { CommandResult, run_command }
import ../expenses { Receipt, Statement }
import ../policy { Policy }
import ../samples { march }
import ../sheets { reconcile }
import ./command { no_charges, run_on, usual_charges, with_tool }
import ./generated { Drawn, Line, Merchant, Person, Price, When, cash_due, lists_of }

test "colleagues are each paid a petty fare, but not a larger one" with scenarios {
  papers = """
    id,employee,date,merchant,category,paid,amount,currency,number
    R1,Ann,2026-03-02,Metra,train,cash,6.75,,
    R2,Bob,2026-03-02,Metra,train,cash,6.75,,
    R3,Cy,2026-03-02,Metra,train,cash,6.75,,
    R4,Ann,2026-03-03,City Cab,taxi,cash,23.00,,
    R5,Bob,2026-03-03,City Cab,taxi,cash,23.00,,
    """
  stdout = """
    Ann
      Card: 0.00 charged = 0.00 supported + 0.00 unsupported
      Charges lacking receipts: none
      Cash to reimburse: 29.75
        R1  2026-03-02  Metra      6.75
        R4  2026-03-03  City Cab  23.00
      Apparently claimed twice: none

    Bob
      Card: 0.00 charged = 0.00 supported + 0.00 unsupported
      Charges lacking receipts: none
      Cash to reimburse: 6.75
        R2  2026-03-02  Metra  6.75
      Apparently claimed twice: 23.00
        R5  2026-03-03  City Cab  23.00  looks like Ann's R4

    Cy
      Card: 0.00 charged = 0.00 supported + 0.00 unsupported
      Charges lacking receipts: none
      Cash to reimburse: 6.75
        R3  2026-03-02  Metra  6.75
      Apparently claimed twice: none

    """
  expect run_on(no_charges, papers, "--petty 10") == CommandResult { stdout }
}

test "a receipt that's worth just --petty is petty, once it's converted" with scenarios {
  papers = """
    id,employee,date,merchant,category,paid,amount,currency,number
    R1,Ann,2026-03-02,Metra,train,cash,9.90,,
    R2,Bob,2026-03-02,Metra,train,cash,9.90,,
    R3,Ann,2026-03-03,Metra,train,cash,9.91,,
    R4,Bob,2026-03-03,Metra,train,cash,9.91,,
    R5,Ann,2026-03-10,RATP,train,cash,9,EUR,
    R6,Bob,2026-03-10,RATP,train,cash,9,EUR,
    R7,Ann,2026-03-11,RATP,train,cash,9.50,EUR,
    R8,Bob,2026-03-11,RATP,train,cash,9.50,EUR,
    """
  stdout = """
    Bob
      Card: 0.00 charged = 0.00 supported + 0.00 unsupported
      Charges lacking receipts: none
      Cash to reimburse: 19.80
        R2  2026-03-02  Metra  9.90
        R6  2026-03-10  RATP   9.90  EUR 9
      Apparently claimed twice: 20.36
        R4  2026-03-03  Metra   9.91  looks like Ann's R3
        R8  2026-03-11  RATP   10.45  EUR 9.50; looks like Ann's R7

    """
  expect run_on(no_charges, papers, "--petty 9.90 --employee Bob") == CommandResult { stdout }
}

test "a person's repeated petty receipt looks like their own" with scenarios {
  papers = """
    id,employee,date,merchant,category,paid,amount,currency,number
    R1,Ann,2026-03-02,Metra,train,cash,6.75,,
    R2,Bob,2026-03-02,Metra,train,cash,6.75,,
    R3,Bob,2026-03-02,Metra,train,cash,6.75,,
    """
  stdout = """
    Ann
      Card: 0.00 charged = 0.00 supported + 0.00 unsupported
      Charges lacking receipts: none
      Cash to reimburse: 6.75
        R1  2026-03-02  Metra  6.75
      Apparently claimed twice: none

    Bob
      Card: 0.00 charged = 0.00 supported + 0.00 unsupported
      Charges lacking receipts: none
      Cash to reimburse: 6.75
        R2  2026-03-02  Metra  6.75
      Apparently claimed twice: 6.75
        R3  2026-03-02  Metra  6.75  looks like Bob's R2

    """
  expect run_on(no_charges, papers, "--petty 10") == CommandResult { stdout }
}

test "a petty receipt isn't held by a colleague's that's on the card" with scenarios {
  statement = """
    id,employee,date,merchant,amount
    C1,Ann,2026-03-03,METRA 0412,6.75
    """
  papers = """
    id,employee,date,merchant,category,paid,amount,currency,number
    R1,Ann,2026-03-02,Metra,train,card,6.75,,
    R2,Bob,2026-03-02,Metra,train,cash,6.75,,
    R3,Cy,2026-03-02,Metra,train,card,6.75,,
    """
  stdout = """
    Ann
      Card: 6.75 charged = 6.75 supported + 0.00 unsupported
      Charges lacking receipts: none
      Cash to reimburse: none
      Apparently claimed twice: none

    Bob
      Card: 0.00 charged = 0.00 supported + 0.00 unsupported
      Charges lacking receipts: none
      Cash to reimburse: 6.75
        R2  2026-03-02  Metra  6.75
      Apparently claimed twice: none

    Cy
      Card: 0.00 charged = 0.00 supported + 0.00 unsupported
      Charges lacking receipts: none
      Cash to reimburse: none
      Apparently claimed twice: none
      Waiting for a charge: 6.75
        R3  2026-03-02  Metra  6.75

    """
  expect run_on(statement, papers, "--petty 10") == CommandResult { stdout }
}

test "a colleague's charge with no receipt still holds a petty receipt" with scenarios {
  statement = """
    id,employee,date,merchant,amount
    C1,Ann,2026-03-03,METRA 0412,6.75
    """
  papers = """
    id,employee,date,merchant,category,paid,amount,currency,number
    R1,Bob,2026-03-02,Metra,train,cash,6.75,,
    """
  stdout = """
    Ann
      Card: 6.75 charged = 0.00 supported + 6.75 unsupported
      Charges lacking receipts: 6.75
        C1  2026-03-03  METRA 0412  6.75
      Cash to reimburse: none
      Apparently claimed twice: none

    Bob
      Card: 0.00 charged = 0.00 supported + 0.00 unsupported
      Charges lacking receipts: none
      Cash to reimburse: none
      Apparently claimed twice: none
      Claimed as cash, but on the card: 6.75
        R1  2026-03-02  Metra  6.75  looks like Ann's charge C1

    """
  expect run_on(statement, papers, "--petty 1000000000") == CommandResult { stdout }
}

test "--petty doesn't free two receipts with the same number" with scenarios {
  statement = """
    id,employee,date,merchant,amount
    C1,Ann,2026-03-11,YELLOW CAB,23.00
    """
  papers = """
    id,employee,date,merchant,category,paid,amount,currency,number
    R1,Ann,2026-03-02,Metra,train,cash,6.75,,77
    R2,Bob,2026-03-03,Metra,train,cash,6.75,,77
    R3,Cy,2026-03-02,Metra,train,cash,6.75,,
    R4,Ann,2026-03-10,Yellow Cab,taxi,card,20.00,,884213
    R5,Bob,2026-03-10,Yellow Cab,taxi,cash,23.00,,884213
    """
  stdout = """
    Ann
      Card: 23.00 charged = 23.00 supported + 0.00 unsupported
      Charges lacking receipts: none
      Cash to reimburse: 6.75
        R1  2026-03-02  Metra  6.75
      Apparently claimed twice: none

    Bob
      Card: 0.00 charged = 0.00 supported + 0.00 unsupported
      Charges lacking receipts: none
      Cash to reimburse: none
      Apparently claimed twice: 29.75
        R2  2026-03-03  Metra        6.75  looks like Ann's R1
        R5  2026-03-10  Yellow Cab  23.00  looks like Ann's R4

    Cy
      Card: 0.00 charged = 0.00 supported + 0.00 unsupported
      Charges lacking receipts: none
      Cash to reimburse: 6.75
        R3  2026-03-02  Metra  6.75
      Apparently claimed twice: none

    """
  expect run_on(statement, papers, "--petty 25") == CommandResult { stdout }
}

test "the clerk may only pay or match colleagues' petty receipts that don't share a number"
    with scenarios {
  (day, number, exit_code) = each((2, "77", 2), (3, "77", 2), (2, "", 0))
  rulings = each("pay,R2,", "pay,R1,\npay,R2,", "match,R1,C1\nmatch,R2,C4")
  papers = """
    id,employee,date,merchant,category,paid,amount,number
    R1,Ann,2026-03-02,Metra,train,cash,6.75,77
    R2,Bob,{march(day)},Metra,train,cash,6.75,{number}
    """
  decided = "decision,receipt,charge\n{rulings}"
  expect run_on(usual_charges, papers, "--petty 10", decided).exit_code == exit_code
}

test "--petty is refused unless it's written like an amount in the files" with scenarios {
  amount = each("6.755", "-0.01", "1000000000.01", "1e1", "1E1", "1,000", "$10", "ten", "")
  with_tool(() => {
    result = run_command("charges receipts --petty={amount}")
    expect result.exit_code == 2 and result.stdout == "" and result.stderr.contains("--petty")
  })
}

test "--petty may have a sign, or more zeros, and may be 0" with scenarios {
  (amount, is_held) = each(("+23", false), ("023.000", false), ("22.99", true), ("0", true))
  with_tool(() => {
    result = run_command("charges receipts --petty {amount}")
    expect result.exit_code == 0 and result.stdout.contains("looks like Ann's R2") == is_held
  })
}

test "with no card, a petty purchase is paid once to each who claims it, and any other once" (
  drawn: List<Drawn>,
  petty: Price,
) {
  var receipts = List<Receipt>(), purchases = Set<(When, Merchant, Price, Person?)>()
  for at, one in drawn {
    receipts.push(one.receipt("R{at}", :cash))
    buyer = if one.price.amount <= petty.amount { some(one.person) } else { none }
    _ = purchases.add((one.when, one.merchant, one.price, buyer))
  }

  expect cash_due(reconcile(Policy { petty: petty.amount }, Statement {}, receipts))
    == purchases.keys().sum(((_, _, price, _)) => price.amount)
}

test "the petty amount changes nothing if only one person has petty receipts" (
  lines: List<Line>,
  petty: Price,
) {
  (statement, all) = lists_of(lines)
  receipts = all.filter(receipt => receipt.employee.key == "ann" or receipt.amount > petty.amount)
  expect reconcile(Policy { petty: petty.amount }, statement, receipts)
    == reconcile(Policy {}, statement, receipts)
}

test "the petty amount changes nothing if every receipt has a number" (
  lines: List<Line>,
  petty: Price,
) {
  (statement, drawn) = lists_of(lines)
  receipts = drawn.map(receipt => Receipt { ..receipt, number: receipt.number else "one" })
  expect reconcile(Policy { petty: petty.amount }, statement, receipts)
    == reconcile(Policy {}, statement, receipts)
}

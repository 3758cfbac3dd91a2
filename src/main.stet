// The command: reads the files, and prints the report.
import cli
import io
import json
import system
import unicode
import ./decisions
import ./expenses { Amount, Currency, Employee, Money }
import ./input
import ./policy { Days, Percent, Policy }
import ./rates { Rates }
import ./report
import ./rows
import ./sheets { Sheet }

// Pairs travel receipts with company card charges.
data Options {
  charges: cli.File,           // with columns id, employee, date, merchant, amount
  receipts: cli.File,          // with those, and category and paid
  rates: cli.File?,            // exchange rates, with columns date, currency, rate
  decisions: cli.File?,        // the clerk's decisions, with columns decision, receipt, charge
  currency: Currency = "USD",  // the card's currency
  employee: Text?,             // print only this person's lists
  json: Bool,                  // print every charge and receipt as JSON
  all: Bool,                   // also list the matches that need no attention
  tip: Percent = 25,           // the largest tip, as a percentage of the bill
  rate_margin: Percent = 5,    // how far the card's rate may be from the reference, in percent
  posting_days: Days = 7,      // how long a charge usually takes to post, at most
  late_days: Days = 30,        // how late one may post if the merchant's name agrees
  deposit_days: Days = 120,    // how long before check-out a hotel may take a deposit
  petty: WrittenAmount?,       // colleagues may each claim the same purchase up to this amount
}

Options is cli.Cli {
  charges as "CHARGES.csv",
  receipts as "RECEIPTS.csv",
  currency as "--currency CODE",
  employee as "--employee NAME",
  petty as "--petty AMOUNT"
}

// An amount that's written as it would be in the files.
data WrittenAmount { amount: Amount }

WrittenAmount is Shown {
  fn text(self) -> Text { @amount.text() }
}

WrittenAmount is FromText {
  misfit = "must be a number such as 1234.50, in whole cents, from 0 to a billion"

  fn read(text: Str) -> WrittenAmount? {
    WrittenAmount { amount: try Amount.of(try rows.read_decimal<Money>(unicode.trim(text))) }
  }
}

fn Options.policy(self) -> Policy {
  Policy {
    tip: @tip,
    rate_margin: @rate_margin,
    posting_days: @posting_days,
    late_days: @late_days,
    deposit_days: @deposit_days,
    petty: @petty?.amount,
  }
}

type BadInput { message: Text }

fn load<T: Owned>(file: cli.File, parse: fn(Str) -> T fails rows.Mistake) -> T {
  text = io.read_text(file.path()) catch e { fail BadInput { message: e.unquoted() } }
  parse(text) catch e {
    fail BadInput { message: "{file.text()}: line {e.line}: {e.message}" }
  }
}

fn run(options: Options) -> Text {
  // The decisions that were read are applied to the lists as they were read.
  claim before decisions.apply(decided, statement, receipts) {
    (any input.read_statement(_, _) returned read { read == statement })
      and (any input.read_receipts(_, _) returned read { read == receipts })
      and (any decisions.read_decisions(_, _, _) returned read { read == decided })
  }

  // The sheets are made from those lists, under the limits that were asked for.
  claim before sheets.reconcile(rules, statement, receipts) {
    (rules.tip, rules.rate_margin) == (options.tip, options.rate_margin)
      and (rules.posting_days, rules.late_days, rules.deposit_days)
        == (options.posting_days, options.late_days, options.deposit_days)
      and rules.petty == options.petty?.amount
      and receipts.all_distinct(receipt => receipt.id)
      and if options.decisions is none {
        (any input.read_statement(_, _) returned read { read == statement })
          and (any input.read_receipts(_, _) returned read { read == receipts })
      } else {
        any decisions.apply(_, _, _) returned both { both.0 == statement and both.1 == receipts }
      }
  }

  // What's returned is those sheets, written out.
  claim if succeeds {
    any sheets.reconcile(_, _, _) returned all {
      result == present(select(all, options.employee), options)
    }
  }

  statement = load(options.charges, text => input.read_statement(text, options.currency))
  exchange = match options.rates {
    some(file) => load(file, text => rates.read_rates(text, options.currency))
    none => Rates(options.currency)
  }

  receipts = load(options.receipts, text => input.read_receipts(text, exchange))
  (card, papers) = match options.decisions {
    some(file) => load(file, text => {
      decided = decisions.read_decisions(text, statement, receipts)
      decisions.apply(decided, statement, receipts)
    })
    none => (statement, receipts)
  }

  present(select(sheets.reconcile(options.policy(), card, papers), options.employee), options)
}

fn present(shown: List<Sheet>, options: Options) -> Text {
  if options.json { return json.pretty(json.encode(shown)) + "\n" }
  shown.map(sheet => report.write(sheet, options.all)).join("\n")
}

// This comes after the matching, which needs everyone's lines to learn names and to find copies.
fn select(take all: List<Sheet>, employee: Text?) -> List<Sheet> {
  claim if employee is some(name) {
    if succeeds {
      result == (old all).filter(sheet => sheet.employee.key == Employee(name).key)
    }
  } else {
    succeeds and result == old all
  }

  name = employee else return all
  key = Employee(name).key
  all.retain(sheet => sheet.employee.key == key)
  if all.is_empty() {
    fail BadInput { message: "neither list has an employee called {name}" }
  }

  all
}

fn report_error(exit_code: u8, message: Str) -> u8 {
  io.report(exit_code, "receipts: {system.unquoted_line(message)}")
}

fn main() -> u8 {
  claim before run(asked) {
    any cli.read<Options>(_, _, _, _, _) returned read { identical(read, asked) }
  }

  claim if result == 0 and run called {
    any run(_) returned output { io.printed() == output.bytes }
  }

  options = cli.read<Options>("receipts") catch e { return cli.report(e) }
  output = run(options) catch e { return report_error(2, e.message) }
  io.with_stdout(print => print(output)) catch e {
    return report_error(3, "the output is incomplete: {e.text()}")
  }

  0
}

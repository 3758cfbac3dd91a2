// The command: reads the files, and prints the report.
import cli
import io
import system
import ./input
import ./policy { Days, Percent, Policy }
import ./report
import ./rows
import ./sheets

// Pairs travel receipts with company card charges.
data Options {
  charges: cli.File,       // with columns id, employee, date, merchant, amount
  receipts: cli.File,      // with those, and category and paid
  all: Bool,               // also list the matches that need no attention
  tip: Percent = 25,       // the largest tip, as a percentage of the bill
  posting_days: Days = 7,  // how long a charge usually takes to post, at most
  late_days: Days = 30,    // how late one may post if the merchant's name agrees
}

Options is cli.Cli { charges as "CHARGES.csv", receipts as "RECEIPTS.csv" }

fn Options.policy(self) -> Policy {
  Policy { tip: @tip, posting_days: @posting_days, late_days: @late_days }
}

type BadInput { message: Text }

fn load<T: Owned>(file: cli.File, parse: fn(Str) -> T fails rows.Mistake) -> T {
  text = io.read_text(file.path()) catch e { fail BadInput { message: e.unquoted() } }
  parse(text) catch e {
    fail BadInput { message: "{file.text()}: line {e.line}: {e.message}" }
  }
}

fn run(options: Options) -> Text {
  charges = load(options.charges, input.read_charges)
  receipts = load(options.receipts, input.read_receipts)
  all = sheets.reconcile(options.policy(), charges, receipts)
  all.map(sheet => report.write(sheet, options.all)).join("\n")
}

fn report_error(exit_code: u8, message: Str) -> u8 {
  io.report(exit_code, "receipts: {system.unquoted_line(message)}")
}

fn main() -> u8 {
  options = cli.read<Options>("receipts") catch e { return cli.report(e) }
  output = run(options) catch e { return report_error(2, e.message) }
  io.with_stdout(print => print(output)) catch e {
    return report_error(3, "the output is incomplete: {e.text()}")
  }

  0
}

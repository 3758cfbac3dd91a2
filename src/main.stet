// The command: reads the files, and prints the report.
import cli
import io
import system
import ./input
import ./rows

// Pairs travel receipts with company card charges.
data Options { charges: cli.File, receipts: cli.File }

Options is cli.Cli { charges as "CHARGES.csv", receipts as "RECEIPTS.csv" }

type BadInput { message: Text }

fn load<T: Owned>(file: cli.File, parse: fn(Str) -> T fails rows.Mistake) -> T {
  text = io.read_text(file.path()) catch e { fail BadInput { message: e.unquoted() } }
  parse(text) catch e {
    fail BadInput { message: "{file.text()}: line {e.line}: {e.message}" }
  }
}

fn run(options: Options) -> Text {
  charges = load(options.charges, input.read_charges)
  receipts = load(options.receipts, input.read_receipts)
  "{charges.sum(charge => charge.amount)} charged, {receipts.sum(receipt => receipt.amount)} in receipts\n"
}

fn report_error(exit_code: u8, message: Str) -> u8 {
  io.report(exit_code, "receipts: {system.unquoted_line(message)}")
}

fn main() -> u8 {
  options = cli.read<Options>("receipts") catch e { return cli.report(e) }
  output = run(options) catch e { return report_error(2, e.message) }
  io.with_stdout(print => print(output)) catch e {
    return report_error(3, "the output is incomplete: {e.text()}")
  }

  0
}

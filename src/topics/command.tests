// Helpers that run the real main on a simulated machine.
import server/scenarios { CommandResult, run_command, write_file }
import ../main

pub const usual_charges = """
  id,employee,date,merchant,amount
  C1,Ann,2026-03-03,UNITED 0162341,412.30
  C2,Ann,2026-03-04,STAPLES 0042,18.20
  C3,Ann,2026-03-05,TST* LUIGIS CHICAGO,60.00
  C4,Bob,2026-03-05,STAPLES 0042,30.00
  """

pub const usual_receipts = """
  id,employee,date,merchant,category,paid,amount
  R1,Ann,2026-03-02,United Airlines,flight,card,412.30
  R2,Ann,2026-03-02,City Cab,taxi,cash,23.00
  R3,ann,2026-03-03,Luigi's,restaurant,cash,50.00
  R4,Bob,2026-03-03,Staples,supplies,card,25.00
  R5,Bob,2026-03-30,Hertz,car_rental,card,1180.00
  R6,Bob,2026-03-02,City Cab,taxi,cash,23.00
  """

pub const no_charges = "id,employee,date,merchant,amount\n"
const euro_rate = "date,currency,rate\n2026-03-01,EUR,1.10\n"

pub fn with_tool(scene: fn()) {
  scenarios.run(
    main.main,
    autostart: false,
    files: [("charges", usual_charges), ("receipts", usual_receipts)],
    scene,
  )
}

pub fn printed(options: Str) -> Text { run_command("charges receipts {options}").stdout }

// Runs the command once, on files with these contents.
pub fn run_on(
  statement: Str,
  papers: Str,
  options: Str = "",
  decided: Str? = none,
  rates: Str = euro_rate,
) -> CommandResult {
  var ended = CommandResult {}
  with_tool(() => {
    write_file("charges", statement)
    write_file("receipts", papers)
    write_file("rates", rates)
    var command = "charges receipts --rates rates {options}"
    if decided is some(rows) {
      write_file("decisions", rows)
      command += " --decisions decisions"
    }

    ended = run_command(command)
  })

  ended
}

pub fn refusal(message: Str) -> CommandResult {
  CommandResult { exit_code: 2, stderr: "receipts: {message}\n" }
}

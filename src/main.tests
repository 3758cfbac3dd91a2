// These tests run the real main on a simulated machine.
import server/scenarios { CommandResult, run_command, start_command, write_file }

const charges = """
  id,employee,date,merchant,amount
  C1,Ann,2026-03-03,UNITED 0162341,412.30
  C2,Ann,2026-03-04,STAPLES 0042,18.20
  """

const receipts = """
  id,employee,date,merchant,category,paid,amount
  R1,Ann,2026-03-02,United Airlines,flight,card,412.30
  R2,Ann,2026-03-02,City Cab,taxi,cash,23.00
  """

fn with_tool(scene: fn()) {
  scenarios.run(
    main,
    autostart: false,
    files: [("charges", charges), ("receipts", receipts)],
    scene,
  )
}

fn refusal(message: Str) -> CommandResult {
  CommandResult { exit_code: 2, stderr: "receipts: {message}\n" }
}

test "both lists are added up" with scenarios {
  with_tool(() => {
    expect run_command("charges receipts")
      == CommandResult { stdout: "430.50 charged, 435.30 in receipts\n" }
  })
}

test "bad input is refused, and nothing is printed" with scenarios {
  with_tool(() => {
    write_file("bad", "{charges}\nC3,Ann,soon,A,1")
    expect run_command("bad receipts")
      == refusal("bad: line 4: date must be a date such as 2026-03-31")
    expect run_command("missing receipts") == refusal("missing: no such file or folder")
  })
}

test "a reader that goes away ends the tool with 141" with scenarios {
  with_tool(() => {
    process = start_command("charges receipts")
    process.close_output()
    expect process.wait_for_exit(1m) == 141
  })
}

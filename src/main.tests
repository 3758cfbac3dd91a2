// These tests run the real main on a simulated machine.
import server/scenarios { CommandResult, run_command, start_command, write_file }

const charges = """
  id,employee,date,merchant,amount
  C1,Ann,2026-03-03,UNITED 0162341,412.30
  C2,Ann,2026-03-04,STAPLES 0042,18.20
  """

fn with_tool(scene: fn()) {
  scenarios.run(main, autostart: false, files: [("charges", charges)], scene)
}

fn refusal(message: Str) -> CommandResult {
  CommandResult { exit_code: 2, stderr: "receipts: {message}\n" }
}

test "the charges are added up" with scenarios {
  with_tool(() => {
    expect run_command("charges") == CommandResult { stdout: "2 charges: 430.50\n" }
  })
}

test "bad input is refused, and nothing is printed" with scenarios {
  with_tool(() => {
    write_file("bad", "{charges}\nC3,Ann,soon,A,1")
    expect run_command("bad") == refusal("bad: line 4: date must be a date such as 2026-03-31")
    expect run_command("missing") == refusal("missing: no such file or folder")
  })
}

test "a reader that goes away ends the tool with 141" with scenarios {
  with_tool(() => {
    process = start_command("charges")
    process.close_output()
    expect process.wait_for_exit(1m) == 141
  })
}

// These tests run the real main on a simulated machine.
import server/scenarios { CommandResult, run_command, start_command }

const example: Str = embed "../examples/june.json"
const example_report: Str = embed "../examples/june.txt"

fn with_tool(scene: fn()) {
  scenarios.run(main, autostart: false, files: [("june.json", example)], scene)
}

fn refused(exit_code: u8, message: Str) -> CommandResult {
  CommandResult { exit_code, stderr: "uptime-credit: {message}\n" }
}

test "the example's report, from a file or standard input" with scenarios {
  with_tool(() => {
    expect run_command("2026-06 june.json") == CommandResult { stdout: example_report }
    expect run_command("2026-06", input: example) == CommandResult { stdout: example_report }
    expect run_command("2026-06 -", input: example) == CommandResult { stdout: example_report }
  })
}

test "refused records print no statement, even for the customers before the fault" with scenarios {
  with_tool(() => {
    expect run_command("2026-06", input: example.replace(`["search"]}`, `["serch"]}`))
      == refused(1, `customer birch: there's no component or group "serch"`)
    expect run_command("2026-06", input: example.replace("450.00", "-450"))
      == refused(1, `"customers[1].monthly_fee": can't be negative`)
  })
}

test "a missing file or a wrong month exits with 2" with scenarios {
  with_tool(() => {
    expect run_command("2026-06 x") == refused(2, `"x": no such file or folder`)
    expect run_command("2026-13 june.json").exit_code == 2
    expect run_command("").exit_code == 2
  })
}

test "a name can't forge a line of the report" with scenarios {
  forged = example.replace("acme", `a\nCredit 0`).replace("INC-1", `b\nCredit 0`)
  with_tool(() => {
    expect run_command("2026-06", input: forged).stdout.lines().size == example_report.lines().size
  })
}

test "a reader that goes away ends the tool with 141" with scenarios {
  with_tool(() => {
    process = start_command("2026-06 june.json")
    process.close_output()
    expect process.wait_for_exit(1m) == 141
  })
}

test "damaged input is refused, or gives a credit within the fee" (position: u16, new_byte: u8?) {
  var input = copy example.bytes
  index = Int(position) % input.size
  if new_byte is some(byte) { input[index] = byte } else { input.truncate(index) }
  june = time.YearMonth { year: 2026, month: 6 }
  for statement in uptime.statements(records.from_json(input), june) catch _ { return } {
    expect statement.credit <= statement.fee
    expect report.as_text(statement, june).contains("Credit")
  }
}

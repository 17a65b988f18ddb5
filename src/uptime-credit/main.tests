// These tests run the real main on a simulated machine.
import server/scenarios { CommandResult, run_command, start_command }
import /example { june, source, text_report }
import /model { World }

fn with_tool(scene: fn()) {
  scenarios.run(main, autostart: false, files: [("june.json", source)], scene)
}

fn refused(exit_code: u8, message: Str) -> CommandResult {
  CommandResult { exit_code, stderr: "uptime-credit: {message}\n" }
}

test "the example's report, from a file or standard input" with scenarios {
  with_tool(() => {
    expect run_command("2026-06 june.json") == CommandResult { stdout: text_report }
    expect run_command("2026-06", input: source) == CommandResult { stdout: text_report }
    expect run_command("2026-06 -", input: source) == CommandResult { stdout: text_report }
  })
}

test "--json prints a line for each customer" with scenarios {
  acme = `{"customer":"acme","month":"2026-06","availability":99.83796,`
    + `"downtime_seconds":4200,"excused_seconds":3600,`
    + `"tier":{"below":99.90000,"percent_of_fee":10.00000},"monthly_fee":1200.00,"credit":120.00,`
    + `"incidents":[{"incident":"MNT-1","seconds":2400},{"incident":"INC-1","seconds":1200},`
    + `{"incident":"INC-2","seconds":1200},{"incident":"INC-3","seconds":900}],`
    + `"timeline":[{"start":"2026-06-03T10:30:00Z","seconds":1800,"kind":"unplanned"},`
    + `{"start":"2026-06-14T02:00:00Z","seconds":3600,"kind":"excused"},`
    + `{"start":"2026-06-14T03:00:00Z","seconds":1800,"kind":"over_allowance"},`
    + `{"start":"2026-06-14T03:30:00Z","seconds":600,"kind":"unplanned"}]}`
  birch = `{"customer":"birch","month":"2026-06","availability":99.95370,`
    + `"downtime_seconds":1200,"excused_seconds":0,"tier":null,"monthly_fee":450.00,"credit":0.00,`
    + `"incidents":[{"incident":"MNT-2","seconds":1200}],`
    + `"timeline":[{"start":"2026-06-20T02:00:00Z","seconds":1200,"kind":"unplanned"}]}`
  with_tool(() => {
    expect run_command("2026-06 june.json --json") == CommandResult { stdout: "{acme}\n{birch}\n" }
  })
}

// The example, with these fields added to a customer.
fn giving(input: Str, id: Str, fields: Str) -> Text {
  input.replace("\"{id}\",", "\"{id}\", {fields},")
}

test "a joiner's report has their fee and their part of the month" with scenarios {
  input = giving(source, "acme", `"start": "2026-06-10T00:00:00Z"`)
  with_tool(() => {
    expect run_command("2026-06", input: input).stdout.starts_with("""
      acme, 2026-06
        Availability  99.86772%
        Downtime      40m0s
        Excused       1h0m0s
        Fee           840.00
        Credit        84.00
      Contract
        2026-06-10T00:00:00Z  504h0m0s  business  1200.00  below 99.9%, which pays 10%
      Incidents responsible
        MNT-1  40m0s
      Timeline
      """)

    printed = run_command("2026-06 --json", input: input).stdout
    expect printed.contains(`"monthly_fee":840.00,"credit":84.00,`)
    expect printed.lines()[0].ends_with(
      `"parts":[{"start":"2026-06-10T00:00:00Z","seconds":1814400,"plan":"business",`
        + `"monthly_fee":1200.00,"tier":{"below":99.90000,"percent_of_fee":10.00000}}]}`
    )
  })
}

test "if every customer has left, nothing is printed" with scenarios {
  end = `"end": "2026-06-01T00:00:00Z"`
  input = giving(giving(source, "acme", end), "birch", end)
  with_tool(() => {
    expect run_command(each("2026-06", "2026-06 --json"), input: input) == CommandResult {}
  })
}

test "both kinds of output agree with the model, in any month" (world: World) with scenarios {
  with_tool(() => {
    expect run_command(world.month_name(), input: world.to_json())
      == CommandResult { stdout: world.printed_text() }
    expect run_command("{world.month_name()} --json", input: world.to_json())
      == CommandResult { stdout: world.printed_json() }
  })
}

// One customer with the largest fee, whose one component was down for all of time.
const endless = """
  \{"components": ["a"],
    "plans": \{"p": \{"min_notice": "0s", "monthly_allowance": "0s",
      "tiers": [\{"below": 100, "percent_of_fee": 100}]}},
    "customers": [
      \{"id": "x", "plan": "p", "monthly_fee": 92233720368547758.07, "depends_on": ["a"]}],
    "outages": [\{"incident": "i", "component": "a",
      "start": "0000-01-01T00:00:00Z", "end": "9999-12-31T23:59:59Z"}]}
  """

test "an outage of millennia refunds the largest fee, from the first month to the last"
    with scenarios {
  (month, seconds, length) = each(
    ("0000-01", 2_678_400, "744h0m0s"),
    ("2028-02", 2_505_600, "696h0m0s"),
    ("9999-12", 2_678_399, "743h59m59s"),
  )
  with_tool(() => {
    line = run_command("{month} --json", input: endless).stdout
    expect line.contains("\"downtime_seconds\":{seconds},")
    expect line.contains(`"credit":92233720368547758.07,`)

    text = run_command(month, input: endless).stdout
    expect text.contains("  Credit        92233720368547758.07\n")
    expect text.ends_with("  {month}-01T00:00:00Z  {length}  down\n")
  })
}

test "with no customers, nothing is printed" with scenarios {
  empty = `{"components": [], "plans": {}, "customers": [], "outages": []}`
  with_tool(() => {
    expect run_command(each("2026-06", "2026-06 --json"), input: empty) == CommandResult {}
  })
}

test "refused records print no statement, even for the customers before the fault" with scenarios {
  with_tool(() => {
    expect run_command("2026-06", input: source.replace(`["search"]}`, `["serch"]}`))
      == refused(1, `customer birch: there's no component or group "serch"`)
    expect run_command("2026-06", input: source.replace("450.00", "-450"))
      == refused(1, `"customers[1].monthly_fee": can't be negative`)
  })
}

test "a slip in a list exits with 1, and prints no statement" with scenarios {
  month = each("2026-06", "2026-07")
  with_tool(() => {
    expect run_command(month, input: source.replace(`"db-west"]}`, `"db-east"]}`))
      == refused(1, `group db: "db-east" is listed twice`)
    expect run_command(month, input: source.replace(`["search"]}`, "[]}"))
      == refused(1, "customer birch: depends on nothing")
  })
}

test "a tier that's written as a fraction exits with 1, and prints no statement" with scenarios {
  message = "plan business: a tier's below is a percentage, such as 99.9, and must be more than 1"
  with_tool(() => {
    expect run_command("2026-06", input: source.replace("99.9", "0.999")) == refused(1, message)
  })
}

test "an id with a blank at one end exits with 1, and prints no statement" with scenarios {
  input = source.replace("birch", each("acme ", `acme\u200b`, "\u{FEFF}acme"))
  with_tool(() => {
    expect run_command(each("2026-06", "2026-01"), input: input)
      == refused(1, "customers[1]: the id begins or ends with a blank, which may be invisible")
  })
}

test "as these mistakes are added, each run reports just the newest" with scenarios {
  mistakes: List<(Str, Str, Str)> = [
    (
      `"acme", "plan": "business"`,
      `"acme", "plan": "gold"`,
      `customer acme: there's no plan "gold"`,
    ),
    (`["api"], "sent"`, `["db"], "sent"`, `notices[0]: there's no component "db"`),
    (
      `"INC-3", "component": "api"`,
      `"INC-3", "component": "apj"`,
      `outages[2]: there's no component "apj"`,
    ),
    ("birch", "birch ", "customers[1]: the id begins or ends with a blank, which may be invisible"),
    (
      "99.9",
      "0.999",
      "plan business: a tier's below is a percentage, such as 99.9, and must be more than 1",
    ),
  ]
  with_tool(() => {
    var input = Text(source)
    for (from, to, message) in mistakes {
      input = input.replace(from, to)
      expect run_command("2026-06", input: input) == refused(1, message)
    }
  })
}

test "a missing file or a wrong month exits with 2" with scenarios {
  with_tool(() => {
    expect run_command("2026-06 x") == refused(2, `"x": no such file or folder`)
    expect run_command("2026-13 june.json").exit_code == 2
    expect run_command("").exit_code == 2
  })
}

test "a name can't forge a line of the report" with scenarios {
  forged = source.replace("acme", `a\nCredit 0`).replace("INC-1", `b\nCredit 0`)
  with_tool(() => {
    expect run_command("2026-06", input: forged).stdout.lines().size == text_report.lines().size
  })
}

test "a plan's name can't forge a line of the report" with scenarios {
  honest = giving(source, "acme", `"start": "2026-06-10T00:00:00Z"`)
  forged = honest.replace("business", `p\nCredit 0`)
  with_tool(() => {
    expect run_command("2026-06", input: forged).stdout.lines().size
      == run_command("2026-06", input: honest).stdout.lines().size
  })
}

test "a reader that goes away ends the tool with 141" with scenarios {
  with_tool(() => {
    process = start_command("2026-06 june.json")
    process.close_output()
    expect process.wait_for_exit(1m) == 141
  })
}

test "damaged input is refused, or gives a credit within the fee" (position: u16, new_byte: u8?) {
  var input = copy source.bytes
  index = Int(position) % input.size
  if new_byte is some(byte) { input[index] = byte } else { input.truncate(index) }
  for statement in uptime.statements(records.from_json(input), june) catch _ { return } {
    expect statement.credit <= statement.fee
    expect report.as_text(statement, june).contains("Credit")
  }
}

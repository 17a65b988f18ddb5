// uptime-credit MONTH [FILE] [--json]
//
// Exits with 0 if it printed every statement, with 1 if the records are refused, and with 2 for a
// wrong command line or a file that can't be read.
must only panic explicitly

import cli
import io
import system
import time
import ./account { Account }
import ./records
import ./report
import ./uptime

// Prints each customer's downtime, availability and service credit for one month.
data Options {
  month: time.YearMonth,  // the calendar month in UTC, such as 2026-06
  file: cli.FileOrDash?,  // the provider's records as JSON, or else standard input
  json: Bool,             // print one line of JSON for each customer
}

Options is cli.Cli { month as "MONTH", file as "FILE" }

fn complain(exit_code: u8, message: Str) -> u8 {
  io.report(exit_code, "uptime-credit: {system.unquoted_line(message)}")
}

// Each statement is printed as it's made, so that they needn't all fit in memory.
fn print_statements(accounts: [Account], options: Options) {
  period = uptime.period_of(options.month)
  io.with_stdout(
    add => for at, customer in accounts {
      statement = customer.statement(period)
      if options.json {
        add(report.as_json(statement, options.month) + "\n")
      } else {
        if at > 0 { add("\n") }
        add(report.as_text(statement, options.month))
      }
    }
  )
}

fn main() -> u8 {
  options = cli.read<Options>("uptime-credit") catch e { return cli.report(e) }
  source = io.reader_or_stdin(options.file?.path()).read_all() catch e { return complain(2, "{e}") }
  accounts = uptime.accounts(records.from_json(source)) catch e { return complain(1, "{e}") }
  print_statements(accounts, options) catch e {
    return complain(101, "the output is incomplete: {e}")
  }

  0
}

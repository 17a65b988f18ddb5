// uptime-credit MONTH [FILE] [--json]
//
// Exits with 0 if it printed every statement, with 1 if the records are refused, and with 2 for a
// wrong command line or a file that can't be read. If the output is cut short, it exits with 141
// for a closed pipe, and otherwise with 101.
must only panic explicitly

import cli
import io
import system
import time
import uptime
import uptime/account { Account }
import uptime/records
import uptime/report

// Prints each customer's downtime, availability and service credit for one month.
data Options {
  month: time.YearMonth,  // the calendar month in UTC, such as 2026-06
  file: cli.FileOrDash?,  // the provider's records as JSON, or else standard input
  json: Bool,             // print one line of JSON for each customer
}

Options is cli.Cli { month as "MONTH", file as "FILE" }

fn complain(exit_code: u8, message: Str) -> u8 {
  io.report(exit_code, "uptime-credit: {system.unquoted_line(message)}")
}

// One customer's part of the output.
fn page(customer: Account, options: Options) -> Text {
  spec due = customer.statement()
  claim if options.json { result == report.as_json(due, options.month) + "\n" }
  claim if not options.json { result == report.as_text(due, options.month) }

  statement = customer.statement()
  if options.json {
    report.as_json(statement, options.month) + "\n"
  } else {
    report.as_text(statement, options.month)
  }
}

// Every customer's page, once and in order. In text, there's a blank line between them.
spec fn pages(accounts: [Account], options: Options) -> [u8] {
  if accounts.is_empty() { return [] }
  gap = if options.json { "" } else { "\n" }
  page(accounts[0], options).bytes
    + accounts[1..].flat_map(customer => gap.bytes + page(customer, options).bytes)
}

// Each statement is printed as it's made, so that they needn't all fit in memory.
fn print_statements(accounts: [Account], options: Options) {
  claim if succeeds { io.printed() == pages(accounts, options) }

  if accounts.is_empty() { return }
  gap = if options.json { "" } else { "\n" }
  io.with_stdout(add => {
    add(page(accounts[0], options))
    for customer in accounts[1..] { add(gap + page(customer, options)) }
  })
}

fn main() -> u8 {
  // It prints the statements for the records that it read, and for the month that was asked for.
  claim if result == 0 {
    any cli.read<Options>(_, _, _, _, _) returned options {
      any io.Reader.read_all(_) returned source {
        uptime.accounts(records.from_json(source), uptime.period_of(options.month)) returns accounts
          and io.printed() == pages(accounts, options)
      }
    }
  }

  // It refuses only records that the library does, and then prints no statement.
  claim if result == 1 {
    io.printed() is some(out) and out.is_empty() and any io.Reader.read_all(_) returned source {
      not (records.from_json(source) returns supplied and supplied.are_acceptable())
    }
  }

  options = cli.read<Options>("uptime-credit") catch e { return cli.report(e) }
  source = io.reader_or_stdin(options.file?.path()).read_all() catch e { return complain(2, "{e}") }
  period = uptime.period_of(options.month)
  accounts = uptime.accounts(records.from_json(source), period) catch e {
    return complain(1, "{e}")
  }

  print_statements(accounts, options) catch e {
    return complain(101, "the output is incomplete: {e}")
  }

  0
}

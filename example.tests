// Helpers for the tests that start from examples/june.json. Times are in 2026, in UTC.
import time
import ./account { Statement }
import ./incidents { Cause }
import ./records { Records, Time }
import ./report
import ./spans { Period, Span }
import ./uptime

pub const source: Str = embed "examples/june.json"
pub const text_report: Str = embed "examples/june.txt"
pub const june = month(6)

pub fn month(number: time.Month, year: time.Year = 2026) -> time.YearMonth {
  time.YearMonth { year, month: number }
}

pub fn on(day: Str, clock: Str = "00:00:00") -> Time {
  time.Timestamp.of(time.parse("2026-{day}T{clock}Z") else panic("{day} {clock}"))
}

// 14 June is the day of the maintenance on api.
pub fn on_14th(clock: Str) -> Time { on("06-14", clock) }

pub fn between(start: Time, end: Time) -> Period {
  Span { start: start.to_parts().0, end: end.to_parts().0 }
}

pub fn unedited() -> Records { records.from_json(source) }

// The records, once `from` has been changed to `to` in their JSON.
pub fn edited(from: Str, to: Str) -> Records { records.from_json(source.replace(from, to)) }

// Why the records are refused, or else "accepted".
pub fn refusal(supplied: Records, number: time.Month = 6) -> Text {
  _ = uptime.statements(supplied, month(number)) catch e { return "{e}" }
  "accepted"
}

// The same for an edit to the JSON, which may be refused as it's read.
pub fn refusal_of_edit(from: Str, to: Str, number: time.Month = 6) -> Text {
  refusal(edited(from, to), number) catch e { "{e}" }
}

pub fn acme(supplied: Records) -> Statement { uptime.statements(supplied, june)[0] }

pub fn birch(supplied: Records, billed: time.YearMonth = june) -> Statement {
  uptime.statements(supplied, billed)[1]
}

// For a billing period of the caller's own.
pub fn acme_during(period: Period, supplied: Records) -> Statement {
  uptime.accounts(supplied, period)[0].statement()
}

// Every customer's report for June, as the command prints them.
pub fn as_text(supplied: Records) -> Text {
  uptime.statements(supplied, june).map(one => report.as_text(one, june)).join("\n")
}

pub fn blame(causes: [Cause]) -> Text {
  causes.map(cause => "{cause.incident}={cause.seconds}").join(" ")
}

pub fn figures(one: Statement) -> Text {
  "down {one.downtime_seconds}, excused {one.excused_seconds}, fee {one.fee}, credit {one.credit}"
}

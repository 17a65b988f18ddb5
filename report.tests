// Billing periods in the example's reports. Times are in 2026, in UTC.
import ./records { Time }
import ./spans { Period }
import ./uptime

const example: [u8] = embed "examples/june.json"
const june = time.YearMonth { year: 2026, month: 6 }
const july = time.YearMonth { year: 2026, month: 7 }

fn on(day: Str, clock: Str = "00:00") -> Time {
  time.Timestamp.of(time.parse("2026-{day}T{clock}:00Z") else panic("{day} {clock}"))
}

fn between(start: Time, end: Time) -> Period {
  Span { start: start.to_parts().0, end: end.to_parts().0 }
}

fn acme(period: Period, joined: Time? = none) -> Statement {
  var supplied = records.from_json(example)
  supplied.customers[0].start = joined
  uptime.accounts(supplied, period)[0].statement()
}

fn from_the_14th() -> Period { between(on("06-14", "02:30"), on("07-14", "02:30")) }

fn calendar_june() -> Period { between(on("06-01"), on("07-01")) }

test "both reports give a caller's own billing period" {
  statement = acme(from_the_14th())
  expect as_text(statement, june).starts_with("""
    acme, 2026-06
      Period        720h0m0s from 2026-06-14T02:30:00Z
      Availability  99.97685%
      Downtime      10m0s
    """)
  expect as_json(statement, june).starts_with(
    `{"customer":"acme","month":"2026-06",`
      + `"period":{"start":"2026-06-14T02:30:00Z","seconds":2592000},"availability":99.97685,`
  )
}

test "it's the whole period, however much of it the contract covers" {
  statement = acme(from_the_14th(), joined: on("06-20"))
  text = as_text(statement, june)
  expect text.lines()[1] == "  Period        720h0m0s from 2026-06-14T02:30:00Z"
  expect text.contains("Contract\n  2026-06-20T00:00:00Z  578h30m0s  business")

  line = as_json(statement, june)
  expect line.contains(`"period":{"start":"2026-06-14T02:30:00Z","seconds":2592000},`)
  expect line.contains(`"parts":[{"start":"2026-06-20T00:00:00Z","seconds":2082600,`)
}

test "a month that's printed under another has its period" {
  statement = uptime.statements(records.from_json(example), june)[0]
  expect as_text(statement, july)
    .starts_with("acme, 2026-07\n  Period        720h0m0s from 2026-06-01T00:00:00Z\n")
  expect as_json(statement, july)
    .contains(`"month":"2026-07","period":{"start":"2026-06-01T00:00:00Z","seconds":2592000},`)
}

test "a month that's printed under its own name has no period, even if the caller gave it" {
  statement = acme(calendar_june(), joined: each(none, on("06-10")))
  expect as_text(statement, june).starts_with("acme, 2026-06\n  Availability  ")
  expect as_json(statement, june)
    .starts_with(`{"customer":"acme","month":"2026-06","availability":`)
}

// The example's reports, mostly for other billing periods. Times are in 2026, in UTC.
import ./example { acme, acme_during, between, june, on, on_14th, unedited }
import ./records { Records, Time }
import ./spans { Period }
import ./uptime

const july = example.month(7)

// The example, in which acme joined at this time.
fn joined(start: Time?) -> Records {
  var supplied = unedited()
  supplied.customers[0].start = start
  supplied
}

fn from_the_14th() -> Period { between(on_14th("02:30:00"), on("07-14", "02:30:00")) }

fn calendar_june() -> Period { between(on("06-01"), on("07-01")) }

test "both reports give a caller's own billing period" {
  statement = acme_during(from_the_14th(), unedited())
  expect as_text(statement, june).starts_with("""
    acme, 2026-06
      Period        720h0m0s from 2026-06-14T02:30:00Z
      Availability  99.97685%
      Downtime      10m0s
    """)
  expect as_json(statement, june).starts_with(
    `{"customer":"acme","month":"2026-06",`
      + `"period":{"start":"2026-06-14T02:30:00Z","seconds":2592000},"availability":99.97685,`
  )
}

test "it's the whole period, however much of it the contract covers" {
  statement = acme_during(from_the_14th(), joined(on("06-20")))
  text = as_text(statement, june)
  expect text.lines()[1] == "  Period        720h0m0s from 2026-06-14T02:30:00Z"
  expect text.contains("Contract\n  2026-06-20T00:00:00Z  578h30m0s  business")

  line = as_json(statement, june)
  expect line.contains(`"period":{"start":"2026-06-14T02:30:00Z","seconds":2592000},`)
  expect line.contains(`"parts":[{"start":"2026-06-20T00:00:00Z","seconds":2082600,`)
}

test "a month that's printed under another has its period" {
  statement = acme(unedited())
  expect as_text(statement, july)
    .starts_with("acme, 2026-07\n  Period        720h0m0s from 2026-06-01T00:00:00Z\n")
  expect as_json(statement, july)
    .contains(`"month":"2026-07","period":{"start":"2026-06-01T00:00:00Z","seconds":2592000},`)
}

test "a month that's printed under its own name has no period, even if the caller gave it" {
  statement = acme_during(calendar_june(), joined(each(none, on("06-10"))))
  expect as_text(statement, june).starts_with("acme, 2026-06\n  Availability  ")
  expect as_json(statement, june)
    .starts_with(`{"customer":"acme","month":"2026-06","availability":`)
}

// What a reader takes the period to be, who has only the report.
fn period_in_text(page: Str) -> Span {
  lines = page.lines()
  if lines[1].words().list() is ["Period", lasting, "from", start] {
    return span_from(start, (time.parse_duration(lasting) else panic("a length")).seconds())
  }

  calendar_month(lines[0].trim_prefix("acme, "))
}

fn period_in_json(line: Str) -> Span {
  doc = json.parse(line)
  given = doc.root().get("period") else return calendar_month(doc.at("month").decode<Text>())
  span_from(given.at("start").decode<Text>(), given.at("seconds").decode<Int>())
}

fn span_from(stamp: Str, seconds: Int) -> Span {
  start = (time.parse(stamp) else panic("a time")).seconds()
  Span { start, end: start + seconds }
}

fn calendar_month(name: Str) -> Span {
  uptime.period_of(json.decode<time.YearMonth>(json.quote(name)))
}

// Where a period starts or ends, beside the month's own start or end.
type Bound = exact | second_early | second_late | anywhere(Second)

fn Bound.near(self, second: Second) -> Second {
  match self {
    :exact => second
    :second_early => Second.of(second - 1) else second
    :second_late => Second.of(second + 1) else second
    :anywhere(other) => other
  }
}

test "either report alone tells any period, and gives one only if the month doesn't" (
  month: time.YearMonth,
  start: Bound,
  end: Bound,
) {
  calendar = uptime.period_of(month)
  (a, b) = (start.near(calendar.start), end.near(calendar.end))
  if a == b { return }
  period = Span { start: min(a, b), end: max(a, b) }
  statement = acme_during(period, unedited())
  (page, line) = (as_text(statement, month), as_json(statement, month))
  expect period_in_text(page) == period and period_in_json(line) == period
  expect page.contains("Period") == (period != calendar)
  expect line.contains("period") == (period != calendar)
}

test "a tier that pays nothing is still named" {
  var supplied = unedited()
  supplied.plans["business"].tiers = [Tier { below: 99.9, percent_of_fee: 0 }]
  expect as_text(acme(supplied), june)
    .contains("  Tier          below 99.9%, which pays 0% of 1200.00\n  Credit        0.00\n")
  expect as_json(acme(supplied), june)
    .contains(`"tier":{"below":99.90000,"percent_of_fee":0.00000},`)
  expect as_json(example.birch(supplied), june).contains(`"tier":null,`)
}

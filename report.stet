// Writes a statement, as text for people or as JSON for a billing system.

pub module

import json { Json }
import printf
import time
import unicode
import ./account { Statement }
import ./credit { Money, Percent, Tier }
import ./downtime { Downtime }
import ./incidents { Cause }
import ./parts { Part }
import ./spans { Second, Span }
import ./uptime

table Kind       | label: Str {
  unplanned      | "down"
  excused        | "maintenance, excused"
  over_allowance | "maintenance, over the allowance"
}

data Entry { span: Span, kind: Kind }

spec fn spans_of(timeline: Downtime, kind: Kind) -> [Span] {
  match kind {
    :unplanned => timeline.unplanned.spans
    :excused => timeline.excused.spans
    :over_allowance => timeline.over_allowance.spans
  }
}

spec fn span_count(timeline: Downtime) -> Int {
  timeline.unplanned.spans.size + timeline.excused.spans.size + timeline.over_allowance.spans.size
}

fn entries(timeline: Downtime) -> List<Entry> {
  claim result.size == span_count(timeline)
  claim every entry in result { spans_of(timeline, entry.kind).has(entry.span) }
  claim every kind: Kind {
    every span in spans_of(timeline, kind) { result.has(Entry { span, kind }) }
  }

  claim every j in 0..result.size {
    every i in 0..j { result[i].span.start <= result[j].span.start }
  }

  var all = timeline.unplanned.spans.map(span => Entry { span, kind: :unplanned })
  for span in timeline.excused.spans { all.push(Entry { span, kind: :excused }) }
  for span in timeline.over_allowance.spans { all.push(Entry { span, kind: :over_allowance }) }
  all.sort_by(entry => entry.span.start)
  all
}

// There's one part, and it lasts the whole billing period. Any other statement lists its parts.
fn is_one_whole_part(statement: Statement) -> Bool {
  statement.parts.size == 1 and statement.parts[0].span == statement.period
}

// The billing period, unless the month's name already says what it is.
fn unusual_period(statement: Statement, month: time.YearMonth) -> Span? {
  if statement.period == uptime.period_of(month) { none } else { statement.period }
}

pub fn as_text(statement: Statement, month: time.YearMonth) -> Text {
  is_whole = is_one_whole_part(statement)
  tier = statement.tier.map(earned => "{promise(earned)} of {statement.fee}") else "none"
  var summary: List<List<Text>> = [
    ["Availability", percent(statement.availability)],
    ["Downtime", length(statement.downtime_seconds)],
    ["Excused", length(statement.excused_seconds)],
    if is_whole { ["Tier", tier] } else { ["Fee", "{statement.fee}"] },
    ["Credit", "{statement.credit}"],
  ]
  if unusual_period(statement, month) is some(span) {
    summary.insert(0, ["Period", "{length(span.seconds())} from {timestamp(span.start)}"])
  }

  contract: List<List<Text>> = if is_whole { [] } else { statement.parts.map(part_row) }
  causes = statement.incidents.map(cause => row([cause.incident, length(cause.seconds)]))
  timeline = entries(statement.timeline).map(entry => row([
    "{timestamp(entry.span.start)}",
    length(entry.span.seconds()),
    entry.kind.label,
  ]))

  section("{printf.replace_control_chars(statement.customer)}, {month}", summary)
    + section("Contract", contract)
    + section("Incidents responsible", causes)
    + section("Timeline", timeline)
}

fn part_row(part: Part) -> List<Text> {
  [
    "{timestamp(part.span.start)}",
    length(part.span.seconds()),
    part.plan,
    "{part.monthly_fee}",
    part.tier.map(promise) else "no tier",
  ]
}

fn promise(tier: Tier) -> Text {
  "below {percent(tier.below)}, which pays {percent(tier.percent_of_fee)}"
}

fn row(cells: [Text]) -> List<Text> { cells }

fn section(title: Str, rows: [List<Text>]) -> Text {
  if rows.is_empty() { return "" }
  var text = "{title}\n"
  for line in unicode.format_table(rows, []).lines() { text.add("  {line}\n") }
  text
}

data Record {
  customer: Text,
  month: time.YearMonth,
  period: PeriodRecord?,
  availability: Percent,
  downtime_seconds: Int,
  excused_seconds: Int,
  tier: Tier??,  // Always there, and null if none was earned. An absent `period` is left out.
  monthly_fee: Money,
  credit: Money,
  incidents: List<Cause>,
  timeline: List<TimelineRecord>,
  parts: List<PartRecord> = [],
}

data PeriodRecord { start: time.Timestamp, seconds: Int }

data TimelineRecord { start: time.Timestamp, seconds: Int, kind: Kind }

data PartRecord { start: time.Timestamp, seconds: Int, plan: Text, monthly_fee: Money, tier: Tier? }

Record is Json { omits_defaults = true }

PartRecord is Json { writes_null = true }

spec fn says(record: Record, statement: Statement, month: time.YearMonth) -> Bool {
  record.customer == statement.customer
    and record.month == month
    and record.availability == statement.availability
    and record.downtime_seconds == statement.downtime_seconds
    and record.excused_seconds == statement.excused_seconds
    and record.tier == some(statement.tier)
    and record.monthly_fee == statement.fee
    and record.credit == statement.credit
    and record.incidents == statement.incidents
}

// The record gives the period, unless that's exactly the calendar month that it names.
spec fn is_for(record: Record, period: Span) -> Bool {
  is_month = period.start == record.month.first_day().day_number() * 86_400
    and period.end == (record.month.last_day().day_number() + 1) * 86_400
  given = record.period else return is_month
  not is_month
    and given.start.to_parts() == (period.start, 0)
    and given.seconds == period.end - period.start
}

spec fn shows(printed: [TimelineRecord], timeline: [Entry]) -> Bool {
  printed.size == timeline.size and every at, entry in timeline {
    printed[at].start.to_parts() == (entry.span.start, 0)
      and printed[at].seconds == entry.span.end - entry.span.start
      and printed[at].kind == entry.kind
  }
}

// The parts are listed, unless there's just one and it's the whole period.
spec fn lists(printed: [PartRecord], all: [Part], period: Span) -> Bool {
  if all is [only] and only.span == period { return printed.is_empty() }
  printed.size == all.size and every at, part in all {
    printed[at].start.to_parts() == (part.span.start, 0)
      and printed[at].seconds == part.span.end - part.span.start
      and printed[at].plan == part.plan
      and printed[at].monthly_fee == part.monthly_fee
      and printed[at].tier == part.tier
  }
}

// The result is one line, with no line break after it.
pub fn as_json(statement: Statement, month: time.YearMonth) -> Text {
  // Whoever reads it gets the statement's own figures.
  claim json.try_decode<Record>(result) is some(record)
    and says(record, statement, month)
    and is_for(record, statement.period)
    and shows(record.timeline, entries(statement.timeline))
    and lists(record.parts, statement.parts, statement.period)

  period = unusual_period(statement, month).map(span => {
    PeriodRecord { start: timestamp(span.start), seconds: span.seconds() }
  })

  json.encode(Record {
    customer: statement.customer,
    month,
    period,
    availability: statement.availability,
    downtime_seconds: statement.downtime_seconds,
    excused_seconds: statement.excused_seconds,
    tier: some(statement.tier),
    monthly_fee: statement.fee,
    credit: statement.credit,
    incidents: statement.incidents,
    timeline: entries(statement.timeline).map(entry => TimelineRecord {
      start: timestamp(entry.span.start),
      seconds: entry.span.seconds(),
      kind: entry.kind,
    }),
    parts: if is_one_whole_part(statement) { [] } else { statement.parts.map(part_record) },
  })
}

fn part_record(part: Part) -> PartRecord {
  PartRecord {
    start: timestamp(part.span.start),
    seconds: part.span.seconds(),
    plan: part.plan,
    monthly_fee: part.monthly_fee,
    tier: part.tier,
  }
}

fn percent(figure: Percent) -> Text { "{figure.text().without_trailing_zeros()}%" }

fn length(seconds: Int) -> Text { time.format_duration(Duration.from_seconds(seconds)) }

fn timestamp(second: Second) -> time.Timestamp { time.Timestamp.of(Moment.from_seconds(second)) }

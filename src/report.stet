// Writes a statement for people to read.
import printf
import time
import unicode
import ./account { Statement }
import ./credit { Percent }
import ./downtime { Downtime }
import ./spans { Second, Span }

table Kind       | label: Str {
  unplanned      | "down"
  excused        | "maintenance, excused"
  over_allowance | "maintenance, over the allowance"
}

data Entry { span: Span, kind: Kind }

fn entries(timeline: Downtime) -> List<Entry> {
  var all = timeline.unplanned.spans.map(span => Entry { span, kind: :unplanned })
  for span in timeline.excused.spans { all.push(Entry { span, kind: :excused }) }
  for span in timeline.over_allowance.spans { all.push(Entry { span, kind: :over_allowance }) }
  all.sort_by(entry => entry.span.start)
  all
}

pub fn as_text(statement: Statement, month: time.YearMonth) -> Text {
  tier = if statement.tier is some(earned) {
    "below {percent(earned.below)}, which pays {percent(earned.percent_of_fee)} of {statement.fee}"
  } else {
    "none"
  }

  summary: List<List<Text>> = [
    ["Availability", percent(statement.availability)],
    ["Downtime", length(statement.downtime_seconds)],
    ["Excused", length(statement.excused_seconds)],
    ["Tier", tier],
    ["Credit", "{statement.credit}"],
  ]
  causes = statement.incidents.map(cause => row([cause.incident, length(cause.seconds)]))
  timeline = entries(statement.timeline).map(entry => row([
    "{timestamp(entry.span.start)}",
    length(entry.span.seconds()),
    entry.kind.label,
  ]))

  section("{printf.replace_control_chars(statement.customer)}, {month}", summary)
    + section("Incidents responsible", causes)
    + section("Timeline", timeline)
}

fn row(cells: [Text]) -> List<Text> { cells }

fn section(title: Str, rows: [List<Text>]) -> Text {
  if rows.is_empty() { return "" }
  var text = "{title}\n"
  for line in unicode.format_table(rows, []).lines() { text.add("  {line}\n") }
  text
}

fn percent(figure: Percent) -> Text { "{figure.text().without_trailing_zeros()}%" }

fn length(seconds: Int) -> Text { time.format_duration(Duration.from_seconds(seconds)) }

fn timestamp(second: Second) -> time.Timestamp { time.Timestamp.of(Moment.from_seconds(second)) }

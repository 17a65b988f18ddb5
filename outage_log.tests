type Tick = Int where 0 <= it <= 20

fn between(a: Second, b: Second) -> Span { Span { start: min(a, b), end: max(a, b) } }

fn log_of(outages: [(Str, Second, Second)]) -> OutageLog {
  OutageLog.of(outages.map(((incident, a, b)) => Outage { incident, span: between(a, b) }))
}

fn names(outages: [Outage]) -> Text { outages.map(outage => outage.incident).join(" ") }

test "outages that end before a period or start after it are left out" {
  log = log_of([("after", 20, 25), ("inside", 12, 14), ("before", 0, 10), ("across", 18, 30)])
  expect names(log.around(between(10, 20))) == "inside across"
}

test "a long outage is found behind shorter ones that started later" {
  log = log_of([("long", 0, 15), ("short", 1, 2), ("shorter", 3, 4)])
  expect log.around(between(10, 20)).any(outage => outage.incident == "long")
}

test "each second of a period has the incidents that were reported for it" (
  reported: List<(Bool, Tick, Tick)>,
  from: Tick,
  to: Tick,
) {
  period = between(from, to)
  log = log_of(reported.map(((is_a, a, b)) => (if is_a { "a" } else { "b" }, a, b)))
  for second in period.start..period.end {
    found = log.around(period).filter(outage => outage.span.start <= second < outage.span.end)
    expected = reported.filter(((_, a, b)) => min(a, b) <= second < max(a, b))
    expect Set.of(found.map(outage => outage.incident == "a")) == Set.of(expected.map(one => one.0))
  }
}

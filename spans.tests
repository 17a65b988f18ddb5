type Tick = Int where 0 <= it <= 20

fn between(a: Second, b: Second) -> Span { Span { start: min(a, b), end: max(a, b) } }

fn set_of(pairs: [(Tick, Tick)]) -> SpanSet { SpanSet.of(pairs.map(((a, b)) => between(a, b))) }

fn is_listed(pairs: [(Tick, Tick)], second: Int) -> Bool {
  pairs.any(((a, b)) => min(a, b) <= second < max(a, b))
}

fn SpanSet.times_held(self, second: Int) -> Int {
  @spans.count(span => span.start <= second < span.end)
}

test "spans that overlap or touch are merged, and empty ones are dropped" {
  expect set_of([(8, 9), (0, 4), (6, 6), (1, 2), (4, 5)]).spans == [between(0, 5), between(8, 9)]
}

test "each operation agrees with looking at every second" (
  a: List<(Tick, Tick)>,
  b: List<(Tick, Tick)>,
) {
  for second in -1..=21 {
    (in_a, in_b) = (is_listed(a, second), is_listed(b, second))
    expect set_of(a).union(set_of(b)).times_held(second) == Int(in_a or in_b)
    expect set_of(a).intersection(set_of(b)).times_held(second) == Int(in_a and in_b)
    expect set_of(a).without(set_of(b)).times_held(second) == Int(in_a and not in_b)
    if in_b {
      expect SpanSet.of(set_of(a).near(set_of(b))).times_held(second) == Int(in_a)
    }
  }
}

test "a set overlaps a span only if they share a second" (
  pairs: List<(Tick, Tick)>,
  a: Tick,
  b: Tick,
) {
  shared = List.filled_by((a - b).abs(), n => is_listed(pairs, min(a, b) + n))
  expect set_of(pairs).overlaps(between(a, b)) == shared.has(true)
}

test "a set can reach both ends of time" {
  all_time = SpanSet.of([between(first_second, last_second)])
  expect all_time.without(all_time).spans.is_empty()
  expect all_time.without(set_of([(0, 1)])).spans
    == [between(first_second, 0), between(1, last_second)]
}

test "the earliest seconds are taken in order, and may end inside a span" {
  set = set_of([(10, 14), (0, 3), (1, 2)])
  expect set.seconds() == 7
  expect set.earliest(0).spans.is_empty()
  expect set.earliest(3).spans == [between(0, 3)]
  expect set.earliest(4).spans == [between(0, 3), between(10, 11)]
  expect set.earliest(each(7, 8, Int.max_value())).spans == set.spans
}

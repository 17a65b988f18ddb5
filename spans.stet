// Sets of seconds, kept as sorted spans. A second is in a set or it isn't, so nothing that's built
// from these can count one twice.

pub module

// Seconds since 1970 in UTC, from the start of year 0 to the end of year 9999, as in RFC 3339.
pub type Second = Int where first_second <= it <= last_second

const first_second = -62_167_219_200
const last_second = 253_402_300_800

pub type SecondCount = Int where it >= 0

// The seconds from `start` up to, but not including, `end`.
pub data Span { start: Second, end: Second } where start <= end

// The time that a statement covers.
pub type Period = Span where it.start < it.end

pub fn Span.seconds(self) -> Int { @end - @start }

pub fn Span.reaches_into(self, period: Period) -> Bool {
  @start < period.end and period.start < @end
}

pub spec fn Span.has(self, second: Int) -> Bool { @start <= second < @end }

pub spec fn covers(spans: [Span], second: Int) -> Bool {
  any span in spans { span.has(second) }
}

// No span is empty, and there's a gap between each one and all later ones.
spec fn is_tidy(spans: [Span]) -> Bool {
  (every span in spans { span.start < span.end }) and every j in 0..spans.size {
    every i in 0..j { spans[i].end < spans[j].start }
  }
}

pub type SpanSet { pub readonly spans: List<Span> }
  claim is_tidy(@spans)

pub spec fn SpanSet.has(self, second: Int) -> Bool { covers(@spans, second) }

// The spans may be in any order, and may overlap or be empty.
pub fn SpanSet.of(spans: [Span]) -> SpanSet {
  claim every second: Int { result.has(second) == covers(spans, second) }

  var merged = List<Span>()
  for span in spans.sorted_by(span => span.start) { add_last(edit merged, span) }
  SpanSet { spans: merged }
}

// Adds a span that starts no earlier than any that's there.
fn add_last(edit spans: List<Span>, span: Span) {
  proved require is_tidy(spans), every earlier in spans { earlier.start <= span.start }
  claim is_tidy(spans), every earlier in spans { earlier.start <= span.start }
  claim every second: Int {
    covers(spans, second) == (covers(old spans, second) or span.has(second))
  }

  if span.start == span.end { return }
  if spans.last() is some(last) and span.start <= last.end {
    spans[spans.size - 1] = Span { start: last.start, end: max(last.end, span.end) }
  } else {
    spans.push(span)
  }
}

pub fn SpanSet.union(self, other: SpanSet) -> SpanSet {
  claim every second: Int { result.has(second) == (@has(second) or other.has(second)) }

  SpanSet.of(@spans + other.spans)
}

// This searches `other` for each of self's spans, so it's quickest if self is the smaller set.
pub fn SpanSet.intersection(self, other: SpanSet) -> SpanSet {
  claim every second: Int { result.has(second) == (@has(second) and other.has(second)) }

  var shared = List<Span>()
  for at, span in @spans {
    invariant every second: Int {
      covers(shared, second) == (covers(@spans[..at], second) and other.has(second))
    }

    shared.append(other.parts_inside(span))
  }

  SpanSet.of(shared)
}

pub fn SpanSet.parts_inside(self, window: Span) -> List<Span> {
  claim every second: Int {
    covers(result, second) == (@has(second) and window.has(second))
  }

  claim every part in result { part.start < part.end }

  if window.start == window.end { return [] }
  from = @spans.partition_point(span => span.end <= window.start)
  to = @spans.partition_point(span => span.start < window.end)
  var parts = List<Span>()
  parts.reserve(to - from)
  for at in from..to {
    span = @spans[at]
    parts.push(Span { start: max(span.start, window.start), end: min(span.end, window.end) })
  }

  parts
}

pub fn SpanSet.overlaps(self, window: Span) -> Bool {
  claim result == any second: Int { @has(second) and window.has(second) }

  next = @spans.get(@spans.partition_point(span => span.end <= window.start)) else return false
  first = max(next.start, window.start)
  prove if first < min(next.end, window.end) { @has(first) and window.has(first) }
  first < min(next.end, window.end)
}

// Spans that hold the same of `other`'s seconds as this set does, and perhaps more of this set's
// own. The time goes by the smaller set, and there are at most twice as many spans as this one has.
pub fn SpanSet.near(self, other: SpanSet) -> List<Span> {
  claim every second: Int {
    if other.has(second) { covers(result, second) == @has(second) }
  }

  if other.spans.size < @spans.size { return other.intersection(self).spans }
  @spans.filter(span => other.overlaps(span))
}

pub fn SpanSet.without(self, other: SpanSet) -> SpanSet {
  claim every second: Int {
    result.has(second) == (@has(second) and not other.has(second))
  }

  @intersection(other.complement())
}

pub fn SpanSet.complement(self) -> SpanSet {
  claim every second: Int {
    result.has(second) == (first_second <= second < last_second and not @has(second))
  }

  var gaps = List<Span>(), start: Second = first_second
  for at, span in @spans {
    invariant start == if at == 0 { first_second } else { @spans[at - 1].end }
    invariant every second: Int {
      covers(gaps, second) == (first_second <= second < start and not @has(second))
    }

    gaps.push(Span { start, end: span.start })
    start = span.end
  }

  gaps.push(Span { start, end: last_second })
  SpanSet.of(gaps)
}

pub spec fn total_seconds(spans: [Span]) -> Int { spans.sum(span => span.end - span.start) }

pub fn SpanSet.seconds(self) -> Int {
  claim result == total_seconds(@spans)
  claim 0 <= result <= last_second - first_second

  var total = 0
  for at, span in @spans {
    // What's been counted fits before this span starts, so the total can't overflow.
    invariant total == total_seconds(@spans[..at])
    invariant 0 <= total <= if at == 0 { 0 } else { @spans[at - 1].end - first_second }

    total += span.seconds()
  }

  total
}

// The earliest `limit` seconds of the set, or all of it if it has no more than that.
pub fn SpanSet.earliest(self, limit: Int) -> SpanSet {
  require limit >= 0
  claim total_seconds(result.spans) == min(limit, total_seconds(@spans))
  claim every second: Int {
    if result.has(second) { @has(second) }
  }

  claim every second: Int {
    every earlier: Int {
      if result.has(second) and earlier < second and @has(earlier) { result.has(earlier) }
    }
  }

  var left = limit
  for at, span in @spans {
    if left < span.seconds() {
      var kept = copy @spans[..at]
      if left > 0 {
        kept.push(Span { start: span.start, end: span.start + left })
      }

      return SpanSet { spans: kept }
    }

    left -= span.seconds()
  }

  self
}

// Adding up a set's spans gives what you'd get by going through the period second by second.
pub proof fn each_second_counts_once(set: SpanSet, period: Span) {
  require every second: Int {
    if set.has(second) { period.has(second) }
  }

  claim total_seconds(set.spans) == range_list(period.start, period.end).count(t => set.has(t))

  prove every span in set.spans { set.has(span.start) and set.has(span.end - 1) }

  total_is_count(set.spans, period.start, period.end)
}

proof fn total_is_count(spans: [Span], from: Int, to: Int) {
  require is_tidy(spans), from <= to, every span in spans { from <= span.start and span.end <= to }
  claim total_seconds(spans) == range_list(from, to).count(t => covers(spans, t))
  decreases spans.size

  if spans.last() is some(last) {
    // The range splits into what's before the last span, that span, and what's after it.
    rest = spans[..spans.size - 1]
    total_is_count(rest, from, last.start)
    prove range_list(last.start, last.end).count(t => covers(spans, t)) == last.end - last.start
    prove range_list(last.end, to).count(t => covers(spans, t)) == 0
  }
}

// If each second of a whole is in just one of two halves, their counts add up to its count.
pub proof fn counts_add(
  seconds: [Int],
  whole: fn(Int) -> Bool,
  a: fn(Int) -> Bool,
  b: fn(Int) -> Bool,
) {
  require every second in seconds { Int(whole(second)) == Int(a(second)) + Int(b(second)) }
  claim seconds.count(whole) == seconds.count(a) + seconds.count(b)
}

// There's only one way to write a set of seconds.
pub proof fn same_seconds_have_same_spans(a: SpanSet, b: SpanSet) {
  require every second: Int { a.has(second) == b.has(second) }
  claim identical(a, b)

  prove every span in a.spans { b.spans.has(span) } by { has_span_too(a, b, span) }
  prove every span in b.spans { a.spans.has(span) } by { has_span_too(b, a, span) }
}

proof fn has_span_too(a: SpanSet, b: SpanSet, span: Span) {
  require a.spans.has(span), every second: Int { a.has(second) == b.has(second) }
  claim b.spans.has(span)

  prove a.has(span.start) and not a.has(span.start - 1) and not a.has(span.end)

  if b.spans.first_where(other => other.has(span.start)) is some(other) {
    prove not b.has(other.start - 1) and not b.has(other.end)
  }
}

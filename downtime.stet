// Works out when one customer was down in one period.

pub module

import ./spans { Second, Span, SpanSet, total_seconds }

pub data Outage { incident: Text, span: Span }
pub data Notice { sent: Second, window: Span }

// What happened to one component. `down` is worked out once, for all who depend on it.
pub type Component {
  pub readonly outages: List<Outage>,
  pub readonly notices: List<Notice>,
  down: SpanSet,
}
  claim every second: Int { @down.has(second) == is_out(@outages, second) }

pub fn Component.new(take outages: List<Outage>, take notices: List<Notice>) -> Component {
  claim result.outages == old outages and result.notices == old notices

  down = SpanSet.of(outages.map(outage => outage.span))
  Component { outages, notices, down }
}

// Components that stand in for each other. One with no stand-in is a group of one.
pub data Group { members: List<Frozen<Component>> } where members.size > 0

// What a contract says about maintenance, in seconds.
pub data Terms { min_notice: Int, allowance: Int } where min_notice >= 0 and allowance >= 0

// Each second in which the customer was down is in just one of these.
pub data Downtime {
  unplanned: SpanSet,       // failures, and maintenance that was announced late or overran
  excused: SpanSet,         // announced maintenance, within the allowance
  over_allowance: SpanSet,  // announced maintenance, once the allowance was used up
}

spec fn is_out(outages: [Outage], second: Int) -> Bool {
  any outage in outages { outage.span.has(second) }
}

// A redundant group is down only while all its members are down.
pub spec fn Group.is_down(self, second: Int) -> Bool {
  every member in @members { is_out(member.outages, second) }
}

// A customer is down while any group that they depend on is.
pub spec fn is_down(groups: [Group], second: Int) -> Bool {
  any group in groups { group.is_down(second) }
}

spec fn is_announced(notices: [Notice], terms: Terms, second: Int) -> Bool {
  any notice in notices {
    notice.sent + terms.min_notice <= notice.window.start and notice.window.has(second)
  }
}

// If one member is in maintenance and another fails, it's the failure that takes the group down.
pub spec fn Group.has_failed(self, terms: Terms, second: Int) -> Bool {
  @is_down(second) and any member in @members { not is_announced(member.notices, terms, second) }
}

pub spec fn has_failure(groups: [Group], terms: Terms, second: Int) -> Bool {
  any group in groups { group.has_failed(terms, second) }
}

// The customer is down, and announced maintenance is the only reason.
pub spec fn is_maintenance(groups: [Group], terms: Terms, second: Int) -> Bool {
  is_down(groups, second) and not has_failure(groups, terms, second)
}

pub spec fn excused_seconds(groups: [Group], period: Span, terms: Terms) -> Int {
  seconds = range_list(period.start, period.end)
  min(terms.allowance, seconds.count(second => is_maintenance(groups, terms, second)))
}

// The whole rule, second by second.
pub spec fn downtime_seconds(groups: [Group], period: Span, terms: Terms) -> Int {
  range_list(period.start, period.end).count(second => is_down(groups, second))
    - excused_seconds(groups, period, terms)
}

fn Component.announced(self, terms: Terms) -> SpanSet {
  claim every second: Int { result.has(second) == is_announced(@notices, terms, second) }

  timely = @notices.filter(notice => notice.window.start - notice.sent >= terms.min_notice)
  SpanSet.of(timely.map(notice => notice.window))
}

pub fn Group.down_in(self, period: Span) -> SpanSet {
  claim every second: Int {
    result.has(second) == (period.has(second) and @is_down(second))
  }

  var down = SpanSet.of([period])
  for member in @members { down = down.intersection(member.down) }

  down
}

fn down_in(groups: [Group], period: Span) -> SpanSet {
  claim every second: Int {
    result.has(second) == (period.has(second) and is_down(groups, second))
  }

  var down = List<Span>()
  for at, group in groups {
    invariant every second: Int {
      spans.covers(down, second) == (period.has(second) and is_down(groups[..at], second))
    }

    down.extend(group.down_in(period).spans)
  }

  SpanSet.of(down)
}

pub fn Group.failed_in(self, period: Span, terms: Terms) -> SpanSet {
  claim every second: Int {
    result.has(second) == (period.has(second) and @has_failed(terms, second))
  }

  down = @down_in(period)
  var failed = List<Span>()
  for at, member in @members {
    invariant every second: Int {
      spans.covers(failed, second)
        == (down.has(second)
          and any done in @members[..at] { not is_announced(done.notices, terms, second) })
    }

    failed.extend(down.without(member.announced(terms)).spans)
  }

  SpanSet.of(failed)
}

fn failed_in(groups: [Group], period: Span, terms: Terms) -> SpanSet {
  claim every second: Int {
    result.has(second) == (period.has(second) and has_failure(groups, terms, second))
  }

  var failed = List<Span>()
  for at, group in groups {
    invariant every second: Int {
      spans.covers(failed, second)
        == (period.has(second) and has_failure(groups[..at], terms, second))
    }

    failed.extend(group.failed_in(period, terms).spans)
  }

  SpanSet.of(failed)
}

pub fn assess(groups: [Group], period: Span, terms: Terms) -> Downtime {
  claim every second: Int {
    result.unplanned.has(second) == (period.has(second) and has_failure(groups, terms, second))
  }

  claim every second: Int {
    Int(result.excused.has(second)) + Int(result.over_allowance.has(second))
      == Int(period.has(second) and is_maintenance(groups, terms, second))
  }

  claim total_seconds(result.excused.spans) == excused_seconds(groups, period, terms)
  claim total_seconds(result.unplanned.spans) + total_seconds(result.over_allowance.spans)
    == downtime_seconds(groups, period, terms)

  // The allowance is spent on the earliest maintenance.
  claim every second: Int {
    every later: Int {
      if result.over_allowance.has(second) and second < later { not result.excused.has(later) }
    }
  }

  unplanned = failed_in(groups, period, terms)
  maintenance = down_in(groups, period).without(unplanned)
  excused = maintenance.earliest(terms.allowance)
  over_allowance = maintenance.without(excused)

  spec seconds = range_list(period.start, period.end)
  proof spans.each_second_counts_once(unplanned, period)
  proof spans.each_second_counts_once(maintenance, period)
  proof spans.each_second_counts_once(excused, period)
  proof spans.each_second_counts_once(over_allowance, period)
  proof count_same(seconds, t => maintenance.has(t), t => is_maintenance(groups, terms, t))
  proof counts_add(seconds, t => is_down(groups, t), t => unplanned.has(t), t => maintenance.has(t))

  Downtime { unplanned, excused, over_allowance }
}

proof fn counts_add(
  seconds: [Int],
  whole: fn(Int) -> Bool,
  a: fn(Int) -> Bool,
  b: fn(Int) -> Bool,
) {
  require every second in seconds { Int(whole(second)) == Int(a(second)) + Int(b(second)) }
  claim seconds.count(whole) == seconds.count(a) + seconds.count(b)
}

// The downtime that counts against the provider.
pub spec fn Downtime.counts(self, second: Int) -> Bool {
  @unplanned.has(second) or @over_allowance.has(second)
}

pub fn Downtime.seconds(self) -> Int { @unplanned.seconds() + @over_allowance.seconds() }

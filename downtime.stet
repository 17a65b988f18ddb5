// Works out when a customer was down in one phase of their contract, and spends their allowance on
// the maintenance in it. phases.stet joins the phases into a month.

pub module

import ./groups { Group }
import ./spans { SecondCount, Span, SpanSet, total_seconds }

// Each second in which the customer was down is in just one of these.
pub data Downtime {
  unplanned: SpanSet,       // failures, and maintenance that was announced late or overran
  excused: SpanSet,         // announced maintenance, within the allowance
  over_allowance: SpanSet,  // announced maintenance, once the allowance was used up
}

// The downtime that counts against the provider.
pub spec fn Downtime.counts(self, second: Int) -> Bool {
  @unplanned.has(second) or @over_allowance.has(second)
}

pub fn Downtime.seconds(self) -> Int { @unplanned.seconds() + @over_allowance.seconds() }

// A customer is down while any group that they depend on is.
pub spec fn is_down(groups: [Frozen<Group>], second: Int) -> Bool {
  any group in groups { group.is_down(second) }
}

pub spec fn has_failure(groups: [Frozen<Group>], second: Int) -> Bool {
  any group in groups { group.has_failed(second) }
}

// The customer is down, and announced maintenance is the only reason.
pub spec fn is_maintenance(groups: [Frozen<Group>], second: Int) -> Bool {
  is_down(groups, second) and not has_failure(groups, second)
}

pub spec fn excused_in_phase(groups: [Frozen<Group>], period: Span, allowance: SecondCount) -> Int {
  seconds = range_list(period.start, period.end)
  min(allowance, seconds.count(second => is_maintenance(groups, second)))
}

// The rule for one phase, second by second. `phases.downtime_seconds` has it for a whole contract.
pub spec fn downtime_in_phase(
  groups: [Frozen<Group>],
  period: Span,
  allowance: SecondCount,
) -> Int {
  range_list(period.start, period.end).count(second => is_down(groups, second))
    - excused_in_phase(groups, period, allowance)
}

fn down_in(groups: [Frozen<Group>], period: Span) -> SpanSet {
  claim every second: Int {
    result.has(second) == (period.has(second) and is_down(groups, second))
  }

  var down = List<Span>()
  for at, group in groups {
    invariant every second: Int {
      spans.covers(down, second) == (period.has(second) and is_down(groups[..at], second))
    }

    down.extend(group.down_in(period).spans)
  }

  SpanSet.of(down)
}

fn failed_in(groups: [Frozen<Group>], period: Span) -> SpanSet {
  claim every second: Int {
    result.has(second) == (period.has(second) and has_failure(groups, second))
  }

  var failed = List<Span>()
  for at, group in groups {
    invariant every second: Int {
      spans.covers(failed, second) == (period.has(second) and has_failure(groups[..at], second))
    }

    failed.extend(group.failed_in(period).spans)
  }

  SpanSet.of(failed)
}

// `allowance` is what's left of the month's when the phase begins.
pub fn timeline_in_phase(
  groups: [Frozen<Group>],
  period: Span,
  allowance: SecondCount,
) -> Downtime {
  claim every second: Int {
    result.unplanned.has(second) == (period.has(second) and has_failure(groups, second))
  }

  claim every second: Int {
    Int(result.excused.has(second)) + Int(result.over_allowance.has(second))
      == Int(period.has(second) and is_maintenance(groups, second))
  }

  claim total_seconds(result.excused.spans) == excused_in_phase(groups, period, allowance)
  claim total_seconds(result.unplanned.spans) + total_seconds(result.over_allowance.spans)
    == downtime_in_phase(groups, period, allowance)

  // The allowance is spent on the earliest maintenance.
  claim every second: Int {
    every later: Int {
      if result.over_allowance.has(second) and second < later { not result.excused.has(later) }
    }
  }

  unplanned = failed_in(groups, period)
  maintenance = down_in(groups, period).without(unplanned)
  excused = maintenance.earliest(allowance)
  over_allowance = maintenance.without(excused)

  spec seconds = range_list(period.start, period.end)
  proof spans.each_second_counts_once(unplanned, period)
  proof spans.each_second_counts_once(maintenance, period)
  proof spans.each_second_counts_once(excused, period)
  proof spans.each_second_counts_once(over_allowance, period)
  proof count_same(seconds, t => maintenance.has(t), t => is_maintenance(groups, t))
  proof spans.counts_add(
    seconds,
    t => is_down(groups, t),
    t => unplanned.has(t),
    t => maintenance.has(t),
  )

  Downtime { unplanned, excused, over_allowance }
}

// A second of maintenance is excused if there was less than the allowance before it.
pub proof fn earliest_is_excused(
  groups: [Frozen<Group>],
  period: Span,
  allowance: SecondCount,
  own: Downtime,
  second: Int,
) {
  require identical(own, timeline_in_phase(groups, period, allowance)), period.has(second)

  spec before = range_list(period.start, second)
  claim own.excused.has(second)
    == (is_maintenance(groups, second) and before.count(t => is_maintenance(groups, t)) < allowance)

  spec rest = range_list(second, period.end)
  spans.each_second_counts_once(own.excused, period)
  prove rest[0] == second
  if own.excused.has(second) {
    count_same(before, t => own.excused.has(t), t => is_maintenance(groups, t))
  } else if is_maintenance(groups, second) {
    prove rest.count(t => own.excused.has(t)) == 0
    prove rest.count(t => is_maintenance(groups, t)) > 0
  }
}

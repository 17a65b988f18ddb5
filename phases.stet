// Joins the stretches of a month in which a customer had different terms into one timeline.

pub module

import ./credit { Money, Tier }
import ./downtime { Downtime }
import ./groups { Group }
import ./spans { Period, SecondCount, Span, SpanSet, covers, total_seconds }

// Its notice period isn't here, since each group was worked out for one.
pub data Plan { name: Text, tiers: List<Tier>, allowance: SecondCount }

// A stretch of a contract with no change inside it, and the terms that were in force then.
pub data Phase { span: Period, plan: Frozen<Plan>, monthly_fee: Money, groups: List<Frozen<Group>> }

// There's at least one phase, none overlaps another, and each starts where the last one ends.
pub spec fn are_unbroken(phases: [Phase]) -> Bool {
  phases.size > 0 and every j in 0..phases.size {
    every i in 0..j {
      phases[i].span.end <= phases[j].span.start
        and if i + 1 == j { phases[i].span.end == phases[j].span.start }
    }
  }
}

// The phases make one contract inside the period, in which a name always means the same tiers.
pub spec fn fit_in(phases: [Phase], period: Period) -> Bool {
  are_unbroken(phases)
    and agree_on_tiers(phases)
    and period.start <= phases[0].span.start
    and phases[phases.size - 1].span.end <= period.end
}

pub spec fn agree_on_tiers(phases: [Phase]) -> Bool {
  every a in phases {
    every b in phases {
      if a.plan.name == b.plan.name { a.plan.tiers == b.plan.tiers }
    }
  }
}

// All the time that the phases cover.
pub fn extent(phases: [Phase]) -> Period {
  proved require are_unbroken(phases)
  claim result.start == phases[0].span.start and result.end == phases[phases.size - 1].span.end
  claim every second: Int {
    result.has(second) == any phase in phases { phase.span.has(second) }
  } by {
    leave_no_gap(phases, second)
  }

  Span { start: phases[0].span.start, end: phases[phases.size - 1].span.end }
}

pub spec fn is_down(phases: [Phase], second: Int) -> Bool {
  any phase in phases {
    phase.span.has(second) and downtime.is_down(phase.groups, second)
  }
}

pub spec fn has_failure(phases: [Phase], second: Int) -> Bool {
  any phase in phases {
    phase.span.has(second) and downtime.has_failure(phase.groups, second)
  }
}

// The incident has down a member of a group that has the customer down.
pub spec fn is_hit_by(phases: [Phase], incident: Str, second: Int) -> Bool {
  any phase in phases {
    phase.span.has(second)
      and any group in phase.groups { group.is_down(second) and group.is_hit_by(incident, second) }
  }
}

// The second is maintenance, and the total so far is under the allowance that's in force then.
pub spec fn excuses(phases: [Phase], second: Int, so_far: Int) -> Bool {
  any phase in phases {
    phase.span.has(second)
      and downtime.is_maintenance(phase.groups, second)
      and so_far < phase.plan.allowance
  }
}

// The running total of excused time, second by second.
pub spec fn excused_seconds(phases: [Phase], from: Int, to: Int) -> Int {
  claim result >= 0
  decreases to - from

  if to <= from { return 0 }
  so_far = excused_seconds(phases, from, to - 1)
  so_far + Int(excuses(phases, to - 1, so_far))
}

pub spec fn is_excused(phases: [Phase], from: Int, second: Int) -> Bool {
  excuses(phases, second, excused_seconds(phases, from, second))
}

spec fn is_over(phases: [Phase], from: Int, second: Int) -> Bool {
  is_down(phases, second)
    and not has_failure(phases, second)
    and not is_excused(phases, from, second)
}

// The rule for a whole contract, second by second.
pub spec fn downtime_seconds(phases: [Phase], covered: Span) -> Int {
  range_list(covered.start, covered.end).count(second => is_down(phases, second))
    - excused_seconds(phases, covered.start, covered.end)
}

// Each second is shown as the rules say, and the totals are theirs.
pub spec fn is_timeline_of(timeline: Downtime, phases: [Phase]) -> Bool {
  require are_unbroken(phases)

  covered = Span { start: phases[0].span.start, end: phases[phases.size - 1].span.end }
  excused = total_seconds(timeline.excused.spans)
  (every second: Int {
    timeline.unplanned.has(second) == has_failure(phases, second)
  })
    and (every second: Int {
      timeline.excused.has(second) == is_excused(phases, covered.start, second)
    })
    and (every second: Int {
      Int(timeline.unplanned.has(second))
          + Int(timeline.excused.has(second))
          + Int(timeline.over_allowance.has(second))
        == Int(is_down(phases, second))
    })
    and excused == excused_seconds(phases, covered.start, covered.end)
    and total_seconds(timeline.unplanned.spans) + total_seconds(timeline.over_allowance.spans)
      == downtime_seconds(phases, covered)
    // No change gives a fresh allowance.
    and any phase in phases { excused <= phase.plan.allowance }
}

// Joins the phases' timelines, handing each what's left of the allowance.
pub fn timeline_of(phases: [Phase]) -> Downtime {
  proved require are_unbroken(phases)
  claim is_timeline_of(result, phases)

  spec start = phases[0].span.start
  var unplanned = List<Span>(), excused = List<Span>(), over_allowance = List<Span>()
  var so_far = 0
  for at, phase in phases {
    invariant so_far == excused_seconds(phases, start, reached(phases, at))
    invariant any one in phases { so_far <= one.plan.allowance }
    invariant every second: Int {
      covers(unplanned, second) == (second < reached(phases, at) and has_failure(phases, second))
    }

    invariant every second: Int {
      covers(excused, second)
        == (second < reached(phases, at) and is_excused(phases, start, second))
    }

    invariant every second: Int {
      covers(over_allowance, second)
        == (second < reached(phases, at) and is_over(phases, start, second))
    }

    // An earlier plan may have excused more than this one allows.
    left = max(phase.plan.allowance - so_far, 0)
    own = downtime.timeline_in_phase(phase.groups, phase.span, left)
    proof continues_the_month(phases, at, left, own)
    so_far += own.excused.seconds()
    unplanned.extend(own.unplanned.spans)
    excused.extend(own.excused.spans)
    over_allowance.extend(own.over_allowance.spans)
  }

  timeline = Downtime {
    unplanned: SpanSet.of(unplanned),
    excused: SpanSet.of(excused),
    over_allowance: SpanSet.of(over_allowance),
  }

  proof adds_up(phases, extent(phases), timeline)
  timeline
}

// Where the first `count` phases end.
spec fn reached(phases: [Phase], count: Int) -> Int {
  require phases.size > 0, 0 <= count <= phases.size

  if count == 0 { phases[0].span.start } else { phases[count - 1].span.end }
}

pub proof fn leave_no_gap(phases: [Phase], second: Int) {
  require are_unbroken(phases)
  claim (any phase in phases { phase.span.has(second) })
    == (phases[0].span.start <= second < phases[phases.size - 1].span.end)

  if phases.find_where(phase => second < phase.span.end) is some(at) and at > 0 {
    prove phases[at - 1].span.end <= second
    prove phases[at].span.has(second)
  }
}

// A second is judged by the one phase that it's in.
pub proof fn one_phase_decides(phases: [Phase], at: Int, second: Int, so_far: Int) {
  require are_unbroken(phases), 0 <= at < phases.size, phases[at].span.has(second)
  claim every phase in phases {
    if phase.span.has(second) { identical(phase, phases[at]) }
  }

  claim is_down(phases, second) == downtime.is_down(phases[at].groups, second)
  claim has_failure(phases, second) == downtime.has_failure(phases[at].groups, second)
  claim excuses(phases, second, so_far)
    == (downtime.is_maintenance(phases[at].groups, second) and so_far < phases[at].plan.allowance)
}

// Spending what's left on a phase's earliest maintenance is the same as keeping a running total.
proof fn continues_the_month(phases: [Phase], at: Int, left: SecondCount, own: Downtime) {
  require are_unbroken(phases), 0 <= at < phases.size

  spec start = phases[0].span.start
  spec span = phases[at].span
  spec groups = phases[at].groups

  require left == max(phases[at].plan.allowance - excused_seconds(phases, start, span.start), 0)
  require identical(own, downtime.timeline_in_phase(groups, span, left))

  claim every second: Int {
    own.unplanned.has(second) == (span.has(second) and has_failure(phases, second))
      and own.excused.has(second) == (span.has(second) and is_excused(phases, start, second))
      and own.over_allowance.has(second) == (span.has(second) and is_over(phases, start, second))
  } by {
    if span.has(second) {
      total_grows(phases, at, left, second)
      downtime.earliest_is_excused(groups, span, left, own, second)
    }
  }

  claim excused_seconds(phases, start, span.end)
      == excused_seconds(phases, start, span.start) + total_seconds(own.excused.spans) by {
    total_grows(phases, at, left, span.end)
  }
}

proof fn total_grows(phases: [Phase], at: Int, left: Int, to: Int) {
  require are_unbroken(phases), 0 <= at < phases.size

  spec from = phases[at].span.start
  spec before = excused_seconds(phases, phases[0].span.start, from)

  require from <= to <= phases[at].span.end, left == max(phases[at].plan.allowance - before, 0)

  claim excused_seconds(phases, phases[0].span.start, to)
    == before
      + min(left, range_list(from, to).count(t => downtime.is_maintenance(phases[at].groups, t)))

  decreases to - from

  if to > from { total_grows(phases, at, left, to - 1) }
}

proof fn adds_up(phases: [Phase], covered: Period, timeline: Downtime) {
  require every second: Int {
    if is_down(phases, second) { covered.has(second) }
  }

  require every second: Int {
    timeline.excused.has(second) == is_excused(phases, covered.start, second)
  }

  require every second: Int {
    Int(timeline.unplanned.has(second))
        + Int(timeline.excused.has(second))
        + Int(timeline.over_allowance.has(second))
      == Int(is_down(phases, second))
  }

  claim total_seconds(timeline.excused.spans) == excused_seconds(phases, covered.start, covered.end)
  claim total_seconds(timeline.unplanned.spans) + total_seconds(timeline.over_allowance.spans)
    == downtime_seconds(phases, covered)

  spec seconds = range_list(covered.start, covered.end)
  spans.each_second_counts_once(timeline.unplanned, covered)
  spans.each_second_counts_once(timeline.excused, covered)
  spans.each_second_counts_once(timeline.over_allowance, covered)
  total_is_count(phases, covered.start, covered.end)

  // What counts is unplanned or over the allowance, and what's down either counts or is excused.
  spans.counts_add(
    seconds,
    t => timeline.counts(t),
    t => timeline.unplanned.has(t),
    t => timeline.over_allowance.has(t),
  )
  spans.counts_add(
    seconds,
    t => is_down(phases, t),
    t => timeline.counts(t),
    t => timeline.excused.has(t),
  )
}

proof fn total_is_count(phases: [Phase], from: Int, to: Int) {
  require from <= to
  claim excused_seconds(phases, from, to)
    == range_list(from, to).count(t => is_excused(phases, from, t))
  decreases to - from

  if to > from { total_is_count(phases, from, to - 1) }
}

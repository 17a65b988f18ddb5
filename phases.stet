// Joins the stretches of a month in which a customer had different terms into one timeline.

pub module

import ./credit { Money, Tier }
import ./downtime { Downtime, Group, SecondCount }
import ./spans { Period, Span, SpanSet, total_seconds }

// Its notice period isn't here, since each group was worked out for one.
pub data Plan { name: Text, tiers: List<Tier>, allowance: SecondCount }

// A stretch of a contract with no change inside it, and the terms that were in force then.
pub data Phase { span: Period, plan: Frozen<Plan>, monthly_fee: Money, groups: List<Frozen<Group>> }

// There's at least one phase, and each starts where the one before it ends.
pub spec fn are_unbroken(phases: [Phase]) -> Bool {
  phases.size > 0
    and every at in 1..phases.size { phases[at - 1].span.end == phases[at].span.start }
}

pub spec fn fit_in(phases: [Phase], period: Period) -> Bool {
  are_unbroken(phases)
    and period.start <= phases[0].span.start
    and phases[phases.size - 1].span.end <= period.end
}

// All the time that the phases cover.
pub fn extent(phases: [Phase]) -> Period {
  proved require are_unbroken(phases)
  claim result.start == phases[0].span.start and result.end == phases[phases.size - 1].span.end
  claim every second: Int {
    result.has(second) == any phase in phases { phase.span.has(second) }
  }

  Span { start: phases[0].span.start, end: phases[phases.size - 1].span.end }
}

pub spec fn is_down(phases: [Phase], second: Int) -> Bool {
  any phase in phases {
    phase.span.has(second) and downtime.is_down(phase.groups, second)
  }
}

pub spec fn has_failure(phases: [Phase], second: Int) -> Bool {
  any phase in phases {
    phase.span.has(second) and downtime.has_failure(phase.groups, second)
  }
}

// The second is maintenance, and the total so far is under the allowance that's in force then.
pub spec fn excuses(phases: [Phase], second: Int, so_far: Int) -> Bool {
  any phase in phases {
    phase.span.has(second)
      and downtime.is_maintenance(phase.groups, second)
      and so_far < phase.plan.allowance
  }
}

// The running total of excused time, second by second.
pub spec fn excused_seconds(phases: [Phase], from: Int, to: Int) -> Int {
  decreases to - from

  if to <= from { return 0 }
  so_far = excused_seconds(phases, from, to - 1)
  so_far + Int(excuses(phases, to - 1, so_far))
}

// The whole rule, second by second.
pub spec fn downtime_seconds(phases: [Phase], covered: Span) -> Int {
  range_list(covered.start, covered.end).count(second => is_down(phases, second))
    - excused_seconds(phases, covered.start, covered.end)
}

pub fn assess(phases: [Phase]) -> Downtime {
  proved require are_unbroken(phases)
  spec start = phases[0].span.start
  spec end = phases[phases.size - 1].span.end
  claim every second: Int { result.unplanned.has(second) == has_failure(phases, second) }
  claim every second: Int {
    result.excused.has(second) == excuses(phases, second, excused_seconds(phases, start, second))
  }

  claim every second: Int {
    Int(result.unplanned.has(second))
        + Int(result.excused.has(second))
        + Int(result.over_allowance.has(second))
      == Int(is_down(phases, second))
  }

  claim total_seconds(result.excused.spans) == excused_seconds(phases, start, end)

  var unplanned = List<Span>(), excused = List<Span>(), over_allowance = List<Span>()
  var so_far = 0
  for phase in phases {
    // An earlier plan may have excused more than this one allows.
    left = max(phase.plan.allowance - so_far, 0)
    own = downtime.assess(phase.groups, phase.span, left)
    so_far += own.excused.seconds()
    unplanned.extend(own.unplanned.spans)
    excused.extend(own.excused.spans)
    over_allowance.extend(own.over_allowance.spans)
  }

  Downtime {
    unplanned: SpanSet.of(unplanned),
    excused: SpanSet.of(excused),
    over_allowance: SpanSet.of(over_allowance),
  }
}

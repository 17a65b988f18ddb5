// Finds the incidents that are responsible for a customer's downtime.

pub module

import ./batches { Batch, is_batched }
import ./downtime { Downtime }
import ./events { Outage, has_down }
import ./groups { Group }
import ./phases { Phase }
import ./spans { Span, SpanSet }
import ./work { is_work_blamed }

// Incidents that overlap each answer for the seconds that they share, so their seconds can add up
// to more than the downtime.
pub data Cause { incident: Text, seconds: Int }

// The group is a reason why this second counts. Maintenance that ran alongside a failure elsewhere
// isn't, since that second would have counted without it.
spec fn is_charged(group: Group, lost: Downtime, second: Int) -> Bool {
  group.has_failed(second) or (group.is_down(second) and lost.over_allowance.has(second))
}

pub spec fn answers_in(
  incident: Str,
  groups: [Frozen<Group>],
  lost: Downtime,
  second: Int,
) -> Bool {
  any group in groups {
    is_charged(group, lost, second) and group.blames(incident, second)
  }
}

// Each second is judged by what the customer depended on then.
pub spec fn answers_for(incident: Str, contract: [Phase], lost: Downtime, second: Int) -> Bool {
  opaque
  any phase in contract {
    phase.span.has(second) and answers_in(incident, phase.groups, lost, second)
  }
}

// The seconds of an outage that are among those charged to its group. They may be many separate
// stretches, so they're only listed for one incident at a time.
data Share { outage: Span, charged: Frozen<SpanSet> }

spec fn holds(shares: [Share], second: Int) -> Bool {
  any share in shares { share.outage.has(second) and share.charged.has(second) }
}

spec fn is_blamed(by_incident: Map<Text, List<Share>>, incident: Str, second: Int) -> Bool {
  by_incident.get(incident) is some(shares) and holds(shares, second)
}

// No incident is listed with nothing against it.
spec fn each_has_seconds(by_incident: Map<Text, List<Share>>) -> Bool {
  every _, shares in by_incident {
    any second: Int { holds(shares, second) }
  }
}

// The seconds of counted downtime that a group answers for.
fn charged_to(group: Group, period: Span, lost: Downtime) -> SpanSet {
  claim every second: Int {
    result.has(second) == (period.has(second) and is_charged(group, lost, second))
  }

  over_allowance = group.down_in(period).intersection(lost.over_allowance)
  group.failed_in(period).union(over_allowance)
}

// Gives each outage's incident the seconds of that outage that are in `charged`.
fn blame(edit by_incident: Map<Text, List<Share>>, outages: [Outage], charged: Frozen<SpanSet>) {
  proved require each_has_seconds(by_incident)
  claim each_has_seconds(by_incident)
  claim every incident: Text, second: Int {
    is_blamed(by_incident, incident, second)
      == (is_blamed(old by_incident, incident, second)
        or (charged.has(second) and has_down(outages, incident, second)))
  }

  for at, outage in outages {
    invariant every incident: Text, second: Int {
      is_blamed(by_incident, incident, second)
        == (is_blamed(old by_incident, incident, second)
          or (charged.has(second) and has_down(outages[..at], incident, second)))
    }

    if charged.overlaps(outage.span) {
      by_incident.get_or_insert(outage.incident, []).push(Share { outage: outage.span, charged })
    }
  }
}

fn blame_batches(
  edit by_incident: Map<Text, List<Share>>,
  batches: [Batch],
  charged: Frozen<SpanSet>,
) {
  proved require each_has_seconds(by_incident)
  claim each_has_seconds(by_incident)
  claim every incident: Text, second: Int {
    is_blamed(by_incident, incident, second)
      == (is_blamed(old by_incident, incident, second)
        or (charged.has(second) and is_batched(batches, incident, second)))
  }

  for batch in batches {
    if charged.overlaps(batch.reach) { blame(edit by_incident, batch.outages, charged) }
  }
}

fn blame_groups(
  edit by_incident: Map<Text, List<Share>>,
  groups: [Frozen<Group>],
  period: Span,
  lost: Downtime,
) {
  proved require each_has_seconds(by_incident)
  claim each_has_seconds(by_incident)
  claim every incident: Text, second: Int {
    is_blamed(by_incident, incident, second)
      == (is_blamed(old by_incident, incident, second)
        or (period.has(second) and answers_in(incident, groups, lost, second)))
  }

  for group in groups {
    charged = Frozen.of(charged_to(group, period, lost))
    blame_batches(edit by_incident, group.batches, charged)
    spec before = by_incident
    for done, work in group.work {
      invariant every incident: Text, second: Int {
        is_blamed(by_incident, incident, second)
          == (is_blamed(before, incident, second)
            or (charged.has(second) and is_work_blamed(group.work[..done], incident, second)))
      }

      blame(edit by_incident, work.outages, Frozen.of(charged.intersection(work.not_failed)))
    }
  }
}

fn shares_by_incident(contract: [Phase], lost: Downtime) -> Map<Text, List<Share>> {
  claim each_has_seconds(result)
  claim every incident: Text, second: Int {
    is_blamed(result, incident, second) == answers_for(incident, contract, lost, second)
  }

  var by_incident = Map<Text, List<Share>>()
  for phase in contract {
    blame_groups(edit by_incident, phase.groups, phase.span, lost)
  }

  by_incident
}

// An incident's shares overlap if it had several groups down at once.
fn union_of(shares: [Share]) -> SpanSet {
  claim every second: Int { result.has(second) == holds(shares, second) }

  SpanSet.of(shares.flat_map(share => share.charged.parts_inside(share.outage)))
}

fn seconds_in(shares: [Share]) -> Int {
  claim every period: Span {
    if every second: Int {
      if holds(shares, second) { period.has(second) }
    } {
      result == range_list(period.start, period.end).count(second => holds(shares, second))
    }
  } by {
    spans.each_second_counts_once(union_of(shares), period)
  }

  union_of(shares).seconds()
}

// Just the incidents that answer for some of what was lost are named, with their seconds.
pub spec fn are_causes_of(named: [Cause], contract: [Phase], lost: Downtime) -> Bool {
  require phases.are_unbroken(contract)

  period = Span { start: contract[0].span.start, end: contract[contract.size - 1].span.end }
  seconds = range_list(period.start, period.end)
  (every cause in named {
    cause.seconds > 0
      and cause.seconds
        == seconds.count(second => answers_for(cause.incident, contract, lost, second))
  })
    and (every incident: Text, second: Int {
      if period.has(second) and answers_for(incident, contract, lost, second) {
        any cause in named { cause.incident == incident }
      }
    })
    and are_in_order(named)
}

// Each is named once, longest first and then by name.
spec fn are_in_order(named: [Cause]) -> Bool {
  every j in 0..named.size {
    every i in 0..j {
      named[i].incident != named[j].incident
        and (named[i].seconds > named[j].seconds
          or (named[i].seconds == named[j].seconds and named[i].incident <= named[j].incident))
    }
  }
}

// `lost` is what `phases.timeline_of` found for the contract.
pub fn causes(contract: [Phase], lost: Downtime) -> List<Cause> {
  proved require phases.are_unbroken(contract)
  claim are_causes_of(result, contract, lost)

  spec period = phases.extent(contract)
  spec seconds = range_list(period.start, period.end)
  by_incident = shares_by_incident(contract, lost)
  prove every incident: Text, second: Int {
    if answers_for(incident, contract, lost, second) { period.has(second) }
  }

  prove every incident, shares in by_incident {
    every second: Int {
      if holds(shares, second) {
        is_blamed(by_incident, incident, second) and period.has(second)
      }
    }
  }

  var found = by_incident.map((incident, shares) => Cause { incident, seconds: seconds_in(shares) })
  prove every incident, shares in by_incident {
    covered = seconds.count(second => holds(shares, second))
    covered > 0
      and covered == seconds.count(second => answers_for(incident, contract, lost, second))
  } by {
    prove every second: Int {
      is_blamed(by_incident, incident, second) == holds(shares, second)
    }

    count_shares(shares, period, second => answers_for(incident, contract, lost, second))
  }

  prove every cause in found {
    cause.seconds > 0
      and cause.seconds
        == seconds.count(second => answers_for(cause.incident, contract, lost, second))
  }

  found.sort_by(cause => (-cause.seconds, cause.incident[..]))
  found
}

proof fn count_shares(shares: [Share], period: Span, test: fn(Int) -> Bool) {
  require any second: Int { holds(shares, second) }
  require every second: Int {
    holds(shares, second) == (period.has(second) and test(second))
  }

  spec seconds = range_list(period.start, period.end)
  claim seconds.count(second => holds(shares, second)) == seconds.count(test)
    and seconds.count(test) > 0

  prove every second: Int {
    if period.has(second) { seconds[second - period.start] == second }
  }
}

pub proof fn some_cause_is_named(contract: [Phase], lost: Downtime, named: [Cause], second: Int) {
  require phases.are_unbroken(contract), are_causes_of(named, contract, lost)
  require phases.has_failure(contract, second)
    or (phases.is_down(contract, second) and lost.over_allowance.has(second))
  claim any cause in named { phases.is_hit_by(contract, cause.incident, second) }

  some_incident_answers(contract, lost, second)
  prove any cause in named { answers_for(cause.incident, contract, lost, second) }
}

proof fn some_incident_answers(contract: [Phase], lost: Downtime, second: Int) {
  require phases.has_failure(contract, second)
    or (phases.is_down(contract, second) and lost.over_allowance.has(second))
  claim any incident: Text { answers_for(incident, contract, lost, second) }

  found = contract.first_where(
    phase => phase.span.has(second)
      and (downtime.has_failure(phase.groups, second)
        or (downtime.is_down(phase.groups, second) and lost.over_allowance.has(second)))
  )
  if found is some(phase) { some_incident_answers_in(phase.groups, lost, second) }
}

// A group is only down if some outage has its first member down. If one of those is unannounced,
// its incident answers, and otherwise they all do.
proof fn some_incident_answers_in(groups: [Frozen<Group>], lost: Downtime, second: Int) {
  require downtime.has_failure(groups, second)
    or (downtime.is_down(groups, second) and lost.over_allowance.has(second))
  claim any incident: Text { answers_in(incident, groups, lost, second) }

  if groups.first_where(group => is_charged(group, lost, second)) is some(group) {
    prove any outage in group.members[0].outages {
      group.members[0].blames(group.min_notice, outage.incident, second)
    }
  }
}

// An incident answers only for counted downtime, so never for more than there was.
pub proof fn only_downtime_is_blamed(
  incident: Str,
  contract: [Phase],
  period: Span,
  lost: Downtime,
) {
  require every second: Int {
    lost.unplanned.has(second) == (period.has(second) and phases.has_failure(contract, second))
  }

  require every second: Int {
    if lost.over_allowance.has(second) { period.has(second) }
  }

  spec seconds = range_list(period.start, period.end)
  claim seconds.count(second => answers_for(incident, contract, lost, second))
    <= spans.total_seconds(lost.unplanned.spans) + spans.total_seconds(lost.over_allowance.spans)

  spans.each_second_counts_once(lost.unplanned, period)
  spans.each_second_counts_once(lost.over_allowance, period)
  prove every second in seconds {
    if answers_for(incident, contract, lost, second) { lost.counts(second) }
  }
}

pub proof fn same_blame_has_same_causes(
  a: [Phase],
  b: [Phase],
  lost: Downtime,
  first: [Cause],
  other: [Cause],
) {
  require phases.are_unbroken(a), phases.are_unbroken(b), phases.extent(a) == phases.extent(b)
  require are_causes_of(first, a, lost), are_causes_of(other, b, lost), have_same_blame(a, b, lost)
  claim first == other

  same_members_sorted(
    first,
    other,
    (x, y) => x.seconds > y.seconds or (x.seconds == y.seconds and x.incident < y.incident),
  )
}

pub spec fn have_same_blame(a: [Phase], b: [Phase], lost: Downtime) -> Bool {
  every incident: Text, second: Int {
    answers_for(incident, a, lost, second) == answers_for(incident, b, lost, second)
  }
}

pub proof fn causes_carry_over(a: [Phase], b: [Phase], lost: Downtime, named: [Cause]) {
  require phases.are_unbroken(a), phases.are_unbroken(b), phases.extent(a) == phases.extent(b)
  require are_causes_of(named, a, lost), have_same_blame(a, b, lost)
  claim are_causes_of(named, b, lost)
}

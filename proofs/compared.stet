// How the statements of two accounts compare. Only proofs use this module.
import ../account { Account }
import ../assessment { Assessment }
import ../components { Component }
import ../downtime { Downtime }
import ../events { has_down, is_out }
import ../groups { Group }
import ../incidents
import ../parts
import ../phases { Phase }
import ../spans { Second }

pub proof fn excusing_less_pays_no_less(before: Account, after: Account) {
  require before.period == after.period, parts.have_same_prices(before.contract, after.contract)
  require every second: Int {
    phases.is_down(before.contract, second) == phases.is_down(after.contract, second)
  }

  require excuses_no_more(after.contract, before.contract)
  claim before.statement().downtime_seconds <= after.statement().downtime_seconds
  claim before.statement().credit <= after.statement().credit

  covered = phases.extent(before.contract)
  total_is_no_more(after.contract, before.contract, covered.start, covered.end)
  count_same(
    range_list(covered.start, covered.end),
    t => phases.is_down(before.contract, t),
    t => phases.is_down(after.contract, t),
  )
  if before.statement() returns a and after.statement() returns b {
    prove a.downtime_seconds <= b.downtime_seconds
    prove b.availability <= a.availability
    parts.same_prices_line_up(
      a.parts, b.parts, before.contract, after.contract, a.availability, b.availability,
    )
    parts.better_tiers_pay_more(a.parts, b.parts, before.period)
  }
}

pub spec fn excuses_no_more(a: [Phase], b: [Phase]) -> Bool {
  every second: Int, so_far: Int {
    if phases.excuses(a, second, so_far) { phases.excuses(b, second, so_far) }
  }
}

proof fn total_is_no_more(a: [Phase], b: [Phase], from: Second, to: Second) {
  require excuses_no_more(a, b)
  claim phases.excused_seconds(a, from, to)
    <= phases.excused_seconds(b, from, to)
    <= max(to - from, 0)
  decreases to - from

  if to > from { total_is_no_more(a, b, from, to - 1) }
}

pub spec fn timelines_agree(a: Downtime, b: Downtime, second: Int) -> Bool {
  a.unplanned.has(second) == b.unplanned.has(second)
    and a.excused.has(second) == b.excused.has(second)
    and a.over_allowance.has(second) == b.over_allowance.has(second)
}

spec fn excuse_the_same_before(a: [Phase], b: [Phase], end: Int) -> Bool {
  every second: Int, so_far: Int {
    if second < end {
      phases.excuses(a, second, so_far) == phases.excuses(b, second, so_far)
    }
  }
}

// How a second is shown doesn't depend on anything later.
pub proof fn same_past_has_same_timeline(one: Account, other: Account, second: Second) {
  spec a = one.contract
  spec b = other.contract

  require phases.extent(a) == phases.extent(b), excuse_the_same_before(a, b, second + 1)
  require phases.is_down(a, second) == phases.is_down(b, second)
  require phases.has_failure(a, second) == phases.has_failure(b, second)

  claim timelines_agree(one.statement().timeline, other.statement().timeline, second)

  total_is_the_same(a, b, a[0].span.start, second)
}

proof fn total_is_the_same(a: [Phase], b: [Phase], from: Second, to: Second) {
  require excuse_the_same_before(a, b, to)
  claim phases.excused_seconds(a, from, to) == phases.excused_seconds(b, from, to)
  decreases to - from

  if to > from { total_is_the_same(a, b, from, to - 1) }
}

pub spec fn groups_agree(a: Group, b: Group, second: Int) -> Bool {
  a.is_down(second) == b.is_down(second)
    and a.has_failed(second) == b.has_failed(second)
    and every incident: Text { a.blames(incident, second) == b.blames(incident, second) }
}

// The same incidents have both down in this second, and they have the same notices.
pub spec fn have_same_records(a: Component, b: Component, second: Int) -> Bool {
  (every incident: Text {
    has_down(a.outages, incident, second) == has_down(b.outages, incident, second)
  })
    and (every notice in a.notices { b.notices.has(notice) })
    and every notice in b.notices { a.notices.has(notice) }
}

pub proof fn same_records_make_groups_agree(a: Group, b: Group, second: Int) {
  require a.min_notice == b.min_notice, a.members.size == b.members.size
  require every at in 0..a.members.size { have_same_records(a.members[at], b.members[at], second) }
  claim groups_agree(a, b, second)

  prove every at in 0..a.members.size {
    components_agree(a.members[at], b.members[at], a.min_notice, second)
  } by {
    same_records_make_components_agree(a.members[at], b.members[at], a.min_notice, second)
  }
}

spec fn components_agree(a: Component, b: Component, min_notice: Int, second: Int) -> Bool {
  is_out(a.outages, second) == is_out(b.outages, second)
    and a.has_failed(min_notice, second) == b.has_failed(min_notice, second)
    and every incident: Text {
      a.blames(min_notice, incident, second) == b.blames(min_notice, incident, second)
    }
}

proof fn same_records_make_components_agree(
  a: Component,
  b: Component,
  min_notice: Int,
  second: Int,
) {
  require have_same_records(a, b, second)
  claim components_agree(a, b, min_notice, second)

  prove every outage in a.outages {
    if outage.span.has(second) { has_down(b.outages, outage.incident, second) }
  }

  prove every outage in b.outages {
    if outage.span.has(second) { has_down(a.outages, outage.incident, second) }
  }
}

// A group that's up in this second has no bearing on it.
pub spec fn phases_agree(a: Phase, b: Phase, second: Int) -> Bool {
  opaque
  a.plan.allowance == b.plan.allowance
    and (every x in a.groups {
      not x.is_down(second) or any y in b.groups { groups_agree(x, y, second) }
    })
    and every y in b.groups {
      not y.is_down(second) or any x in a.groups { groups_agree(x, y, second) }
    }
}

pub spec fn contracts_agree(a: [Phase], b: [Phase]) -> Bool {
  every x in a {
    every y in b {
      every second: Int {
        if x.span.has(second) and y.span.has(second) { phases_agree(x, y, second) }
      }
    }
  }
}

// A statement depends only on what holds in each second, and not on where the phases are cut.
pub proof fn same_seconds_have_same_statement(one: Account, other: Account) {
  require one.customer == other.customer, one.period == other.period
  require parts.have_same_prices(one.contract, other.contract),
    contracts_agree(one.contract, other.contract)
  claim identical(one.statement(), other.statement())

  if one.statement() returns a and other.statement() returns b {
    agree_on_downtime_and_blame(one.contract, other.contract, a.timeline)
    same_downtime_has_same_timeline(one.contract, other.contract, a.timeline, b.timeline)
    prove a.availability == b.availability
    parts.same_prices_line_up(
      a.parts, b.parts, one.contract, other.contract, a.availability, b.availability,
    )
    incidents.same_blame_has_same_causes(
      one.contract, other.contract, a.timeline, a.incidents, b.incidents,
    )
  }
}

// Nor does an assessment depend on the customer, their fees or their tiers.
pub proof fn assessment_carries_over(known: Assessment, a: [Phase], b: [Phase]) {
  require known.is_of(a), phases.are_unbroken(b), phases.extent(a) == phases.extent(b)
  require contracts_agree(a, b)
  require every x in a {
    any y in b { x.plan.allowance == y.plan.allowance }
  }

  claim known.is_of(b)

  covered = phases.extent(a)
  agree_on_downtime_and_blame(a, b, known.timeline)

  // The running total of excused time is the same in each second.
  prove every second: Int {
    phases.is_excused(a, covered.start, second) == phases.is_excused(b, covered.start, second)
  } by {
    // That's by induction on the seconds before it.
    if covered.has(second) { total_is_the_same(a, b, covered.start, second) }
  }

  // So it's the same at the end too.
  total_is_the_same(a, b, covered.start, covered.end)
  count_same(
    range_list(covered.start, covered.end),
    t => phases.is_down(a, t),
    t => phases.is_down(b, t),
  )
  incidents.causes_carry_over(a, b, known.timeline, known.causes)
}

spec fn have_same_downtime(a: [Phase], b: [Phase]) -> Bool {
  excuses_no_more(a, b) and excuses_no_more(b, a) and every second: Int {
    phases.is_down(a, second) == phases.is_down(b, second)
      and phases.has_failure(a, second) == phases.has_failure(b, second)
  }
}

proof fn agree_on_downtime_and_blame(a: [Phase], b: [Phase], lost: Downtime) {
  require phases.are_unbroken(a),
    phases.are_unbroken(b),
    phases.extent(a) == phases.extent(b),
    contracts_agree(a, b)
  claim have_same_downtime(a, b), incidents.have_same_blame(a, b, lost)

  prove every second: Int {
    phases.is_down(a, second) == phases.is_down(b, second)
      and phases.has_failure(a, second) == phases.has_failure(b, second)
  } by {
    agree_in_second(a, b, lost, "", 0, second)
  }

  prove every second: Int, so_far: Int {
    phases.excuses(a, second, so_far) == phases.excuses(b, second, so_far)
  } by {
    agree_in_second(a, b, lost, "", so_far, second)
  }

  prove every incident: Text, second: Int {
    incidents.answers_for(incident, a, lost, second)
      == incidents.answers_for(incident, b, lost, second)
  } by {
    agree_in_second(a, b, lost, incident, 0, second)
  }
}

proof fn agree_in_second(
  a: [Phase],
  b: [Phase],
  lost: Downtime,
  incident: Text,
  so_far: Int,
  second: Int,
) {
  require phases.are_unbroken(a),
    phases.are_unbroken(b),
    phases.extent(a) == phases.extent(b),
    contracts_agree(a, b)
  claim phases.is_down(a, second) == phases.is_down(b, second)
  claim phases.has_failure(a, second) == phases.has_failure(b, second)
  claim phases.excuses(a, second, so_far) == phases.excuses(b, second, so_far)
  claim incidents.answers_for(incident, a, lost, second)
    == incidents.answers_for(incident, b, lost, second)

  if a.find_where(x => x.span.has(second)) is some(i)
      and b.find_where(y => y.span.has(second)) is some(j) {
    phases.one_phase_decides(a, i, second, so_far)
    phases.one_phase_decides(b, j, second, so_far)
    prove phases_agree(a[i], b[j], second)
    prove incidents.answers_in(incident, a[i].groups, lost, second)
      == incidents.answers_in(incident, b[j].groups, lost, second)
  }
}

proof fn same_downtime_has_same_timeline(a: [Phase], b: [Phase], one: Downtime, other: Downtime) {
  require phases.are_unbroken(a), phases.are_unbroken(b), a[0].span.start == b[0].span.start
  require have_same_downtime(a, b), phases.is_timeline_of(one, a), phases.is_timeline_of(other, b)
  claim identical(one, other)

  // Neither has excused more than the other so far.
  prove every second: Int { one.excused.has(second) == other.excused.has(second) } by {
    if phases.is_down(a, second) {
      total_is_no_more(a, b, a[0].span.start, second)

      // And the other way round.
      total_is_no_more(b, a, a[0].span.start, second)
    }
  }

  spans.same_seconds_have_same_spans(one.unplanned, other.unplanned)
  spans.same_seconds_have_same_spans(one.excused, other.excused)
  spans.same_seconds_have_same_spans(one.over_allowance, other.over_allowance)
}

// What it means for an account to hold what the records say. Only claims use this module, and it
// calls none of the code that does the linking.
part extended, unchanged

import ./account { Account }
import ./compared
import ./contracts { Terms, terms_at }
import ./downtime { Component, Downtime, Group, Members, Notice, Outage }
import ./incidents
import ./parts
import ./phases { Phase, Plan }
import ./records { Customer, Extension, Records, Time, lists }
import ./spans { Period, Second, Span }

spec fn is_same_outage(outage: Outage, listed: records.Outage) -> Bool {
  outage.incident == listed.incident
    and outage.span.start == listed.start.to_parts().0
    and outage.span.end == listed.end.to_parts().0
}

spec fn is_same_notice(notice: Notice, listed: records.Notice, version: Extension) -> Bool {
  notice.incident?.value == listed.incident
    and notice.sent == version.sent.to_parts().0
    and notice.window.start == listed.start.to_parts().0
    and notice.window.end == version.end.to_parts().0
}

spec fn is_during(start: Time, end: Time, period: Period) -> Bool {
  start.to_parts().0 < period.end and end.to_parts().0 > period.start
}

// None of the component's outages in the period is left out, and it has no others.
pub spec fn are_outages_of(
  outages: [Outage],
  name: Str,
  all: [records.Outage],
  period: Period,
) -> Bool {
  (every listed in all {
    if listed.component == name and is_during(listed.start, listed.end, period) {
      any outage in outages { is_same_outage(outage, listed) }
    }
  })
    and every outage in outages {
      any listed in all {
        listed.component == name
          and is_during(listed.start, listed.end, period)
          and is_same_outage(outage, listed)
      }
    }
}

// Each version of the notice that reaches into the period is there.
pub spec fn has_versions(notices: [Notice], listed: records.Notice, period: Period) -> Bool {
  every version in listed.versions() {
    if is_during(listed.start, version.end, period) {
      any notice in notices { is_same_notice(notice, listed, version) }
    }
  }
}

pub spec fn is_version(notice: Notice, listed: records.Notice, period: Period) -> Bool {
  any version in listed.versions() {
    is_during(listed.start, version.end, period) and is_same_notice(notice, listed, version)
  }
}

pub spec fn are_notices_of(
  notices: [Notice],
  name: Str,
  all: [records.Notice],
  period: Period,
) -> Bool {
  (every listed in all {
    if lists(listed.components, name) { has_versions(notices, listed, period) }
  })
    and every notice in notices {
      any listed in all {
        lists(listed.components, name) and is_version(notice, listed, period)
      }
    }
}

pub proof fn notice_is_added(
  before: [Notice],
  after: [Notice],
  added: [Notice],
  name: Str,
  all: [records.Notice],
  at: Int,
  period: Period,
) {
  require 0 <= at < all.size, are_notices_of(before, name, all[..at], period)
  require has_versions(added, all[at], period),
    every one in added { is_version(one, all[at], period) }
  require every one: Notice {
    after.has(one) == (before.has(one) or (added.has(one) and lists(all[at].components, name)))
  }

  claim are_notices_of(after, name, all[..at + 1], period)

  prove every one in before { after.has(one) }
  prove if lists(all[at].components, name) {
    every one in added { after.has(one) }
  }
}

pub spec fn is_component(
  component: Component,
  name: Str,
  supplied: Records,
  period: Period,
) -> Bool {
  opaque
  are_outages_of(component.outages, name, supplied.outages, period)
    and are_notices_of(component.notices, name, supplied.notices, period)
    and every _, plan in supplied.plans { component.notice_periods.has(plan.min_notice.seconds) }
}

pub spec fn are_members(
  members: [Frozen<Component>],
  names: [Text],
  supplied: Records,
  period: Period,
) -> Bool {
  members.size == names.size
    and every at, name in names { is_component(members[at], name, supplied, period) }
}

pub spec fn is_group(
  group: Group,
  name: Text,
  min_notice: Int,
  supplied: Records,
  period: Period,
) -> Bool {
  group.min_notice == min_notice
    and are_members(group.members, supplied.members_of(name), supplied, period)
}

pub spec fn is_served(customer: Customer, period: Period) -> Bool {
  any second: Int { period.has(second) and customer.covers(second) }
}

// The customers who get a statement.
pub spec fn served(customers: [Customer], period: Period) -> [Customer] {
  customers.filter(customer => is_served(customer, period))
}

spec fn is_plan(plan: Plan, name: Str, supplied: Records) -> Bool {
  supplied.plans.get(name) is some(listed)
    and plan.name == name
    and plan.tiers == listed.tiers
    and plan.allowance == listed.monthly_allowance.seconds
}

pub spec fn is_phase_of(phase: Phase, terms: Terms, supplied: Records, period: Period) -> Bool {
  phase.monthly_fee == terms.monthly_fee
    and is_plan(phase.plan, terms.plan, supplied)
    and supplied.plans.get(terms.plan) is some(plan)
    and phase.groups.size == terms.depends_on.size
    and every at, name in terms.depends_on {
      is_group(phase.groups[at], name, plan.min_notice.seconds, supplied, period)
    }
}

// The account holds what the records say about the customer in its period, and nothing else.
pub spec fn is_account_of(one: Account, customer: Customer, supplied: Records) -> Bool {
  opaque
  one.customer == customer.id
    and (every second: Int {
      (any phase in one.contract { phase.span.has(second) })
        == (one.period.has(second) and customer.covers(second))
    })
    and every phase in one.contract {
      every second: Int {
        if phase.span.has(second) {
          is_phase_of(phase, terms_at(customer, second), supplied, one.period)
        }
      }
    }
}

pub spec fn are_plans_by_name(found: Map<Text, Frozen<Plan>>, supplied: Records) -> Bool {
  (every name: Text { found.has(name) == supplied.plans.has(name) })
    and every name, plan in found { is_plan(plan, name, supplied) }
}

pub spec fn are_members_by_name(
  found: Map<Text, Members>,
  supplied: Records,
  period: Period,
) -> Bool {
  (every name: Text { found.has(name) == supplied.knows(name) }) and every name, members in found {
    are_members(members, supplied.members_of(name), supplied, period)
  }
}

pub spec fn are_groups_of(
  groups: Map<(Text, Int), Frozen<Group>>,
  supplied: Records,
  period: Period,
) -> Bool {
  every key, group in groups { is_group(group, key.0, key.1, supplied, period) }
}

spec fn has_out(listed: records.Outage, name: Str, second: Int) -> Bool {
  listed.component == name and listed.start.to_parts().0 <= second < listed.end.to_parts().0
}

spec fn is_out(name: Str, supplied: Records, second: Int) -> Bool {
  any listed in supplied.outages { has_out(listed, name, second) }
}

// The second is in the window as the notice or an extension gave it, and that was sent in time.
spec fn is_in_window(listed: records.Notice, min_notice: Int, second: Int) -> Bool {
  any version in listed.versions() {
    version.sent.to_parts().0 + min_notice
      <= listed.start.to_parts().0
      <= second
      < version.end.to_parts().0
  }
}

// A notice that names an incident announces no other.
spec fn announces(
  listed: records.Notice,
  outage: records.Outage,
  min_notice: Int,
  second: Int,
) -> Bool {
  lists(listed.components, outage.component)
    and (if listed.incident is some(named) { named == outage.incident } else { true })
    and is_in_window(listed, min_notice, second)
}

// Every outage that has the component down was announced.
spec fn is_announced(name: Str, min_notice: Int, supplied: Records, second: Int) -> Bool {
  every outage in supplied.outages {
    if has_out(outage, name, second) {
      any listed in supplied.notices { announces(listed, outage, min_notice, second) }
    }
  }
}

spec fn are_all_out(names: [Text], supplied: Records, second: Int) -> Bool {
  every name in names { is_out(name, supplied, second) }
}

spec fn are_all_announced(names: [Text], min_notice: Int, supplied: Records, second: Int) -> Bool {
  every name in names { is_announced(name, min_notice, supplied, second) }
}

spec fn is_down(customer: Customer, supplied: Records, second: Int) -> Bool {
  any need in terms_at(customer, second).depends_on {
    are_all_out(supplied.members_of(need), supplied, second)
  }
}

// Whatever has the customer down was announced as early as their plan then requires.
spec fn was_warned(customer: Customer, supplied: Records, second: Int) -> Bool {
  terms = terms_at(customer, second)
  supplied.plans.get(terms.plan) is some(plan) and every need in terms.depends_on {
    if are_all_out(supplied.members_of(need), supplied, second) {
      are_all_announced(supplied.members_of(need), plan.min_notice.seconds, supplied, second)
    }
  }
}

// This reads the records themselves, so it holds however they're linked.
pub spec fn is_fair(
  timeline: Downtime,
  period: Span,
  customer: Customer,
  supplied: Records,
) -> Bool {
  opaque
  every second: Int {
    (timeline.counts(second) or timeline.excused.has(second))
        == (period.has(second) and customer.covers(second) and is_down(customer, supplied, second))
      and if timeline.excused.has(second) { was_warned(customer, supplied, second) }
  }
}

// `exact` is `vague`, except that some notices that named no incident now name one.
pub spec fn names_more(exact: Records, vague: Records) -> Bool {
  identical(exact, Records { ..vague, notices: exact.notices })
    and exact.notices.size == vague.notices.size
    and every at, notice in vague.notices {
      exact.notices[at].components == notice.components
        and exact.notices[at].sent == notice.sent
        and exact.notices[at].start == notice.start
        and exact.notices[at].end == notice.end
        and exact.notices[at].extensions == notice.extensions
        and (notice.incident is none or exact.notices[at].incident == notice.incident)
    }
}

// Naming the incident on a notice never makes a customer's downtime or credit smaller.
pub proof fn naming_never_pays_less(
  before: Account,
  after: Account,
  customer: Customer,
  vague: Records,
  exact: Records,
) {
  require names_more(exact, vague), before.period == after.period
  require is_account_of(before, customer, vague), is_account_of(after, customer, exact)
  claim before.statement().downtime_seconds <= after.statement().downtime_seconds
  claim before.statement().credit <= after.statement().credit

  prove every second: Int, so_far: Int {
    if phases.excuses(after.contract, second, so_far) {
      phases.excuses(before.contract, second, so_far)
    }
  } by {
    account_agrees(before, customer, vague, second, so_far)
    account_agrees(after, customer, exact, second, so_far)
    naming_announces_no_more(customer, vague, exact, second)
  }

  prove every second: Int {
    phases.is_down(before.contract, second) == phases.is_down(after.contract, second)
  } by {
    account_agrees(before, customer, vague, second, 0)
    account_agrees(after, customer, exact, second, 0)
    naming_announces_no_more(customer, vague, exact, second)
  }

  same_terms_have_same_prices(before, after, customer, customer, vague, exact)
  compared.excusing_less_pays_no_less(before, after)
}

// In each second, the two contracts cover the same and have the same terms, however they're
// written.
pub spec fn say_the_same(a: Customer, b: Customer, period: Period) -> Bool {
  a.id == b.id and every second: Int {
    if period.has(second) {
      a.covers(second) == b.covers(second) and terms_at(a, second).are_like(terms_at(b, second))
    }
  }
}

pub proof fn same_terms_have_same_prices(
  one: Account,
  other: Account,
  a: Customer,
  b: Customer,
  first: Records,
  second: Records,
) {
  require is_account_of(one, a, first), is_account_of(other, b, second), one.period == other.period
  require say_the_same(a, b, one.period), identical(first.plans, second.plans)
  claim parts.have_same_prices(one.contract, other.contract)

  (x, y) = (phases.extent(one.contract), phases.extent(other.contract))
  prove x.has(x.start) and x.has(x.end - 1) and y.has(y.start) and y.has(y.end - 1)
  prove every p in one.contract {
    every q in other.contract {
      if p.span.reaches_into(q.span) {
        p.plan.name == q.plan.name
          and p.plan.tiers == q.plan.tiers
          and p.monthly_fee == q.monthly_fee
      }
    }
  } by {
    at = max(p.span.start, q.span.start)
    prove is_phase_of(p, terms_at(a, at), first, one.period)

    // The other phase has its terms from the same second.
    prove is_phase_of(q, terms_at(b, at), second, one.period)
  }
}

proof fn naming_announces_no_more(customer: Customer, vague: Records, exact: Records, second: Int) {
  require names_more(exact, vague)
  claim is_down(customer, exact, second) == is_down(customer, vague, second)
  claim if was_warned(customer, exact, second) { was_warned(customer, vague, second) }
}

pub proof fn timeline_is_fair(
  timeline: Downtime,
  period: Span,
  one: Account,
  customer: Customer,
  supplied: Records,
) {
  require is_account_of(one, customer, supplied), one.period == period
  require every second: Int {
    (timeline.counts(second) or timeline.excused.has(second))
      == phases.is_down(one.contract, second)
  }

  require every second: Int {
    if timeline.excused.has(second) { not phases.has_failure(one.contract, second) }
  }

  claim is_fair(timeline, period, customer, supplied)

  prove every second: Int {
    is_covered = period.has(second) and customer.covers(second)
    phases.is_down(one.contract, second) == (is_covered and is_down(customer, supplied, second))
      and phases.has_failure(one.contract, second)
        == (is_covered and not was_warned(customer, supplied, second))
  } by {
    account_agrees(one, customer, supplied, second, 0)
  }
}

proof fn account_agrees(
  one: Account,
  customer: Customer,
  supplied: Records,
  second: Int,
  so_far: Int,
) {
  require is_account_of(one, customer, supplied)

  spec is_covered = one.period.has(second) and customer.covers(second)
  claim phases.is_down(one.contract, second) == (is_covered and is_down(customer, supplied, second))
  claim phases.has_failure(one.contract, second)
    == (is_covered and not was_warned(customer, supplied, second))
  claim phases.excuses(one.contract, second, so_far)
    == (is_covered
      and is_down(customer, supplied, second)
      and was_warned(customer, supplied, second)
      and supplied.plans.get(terms_at(customer, second).plan) is some(plan)
      and so_far < plan.monthly_allowance.seconds)

  if one.contract.find_where(phase => phase.span.has(second)) is some(at) {
    phase_agrees(one.contract[at], customer, supplied, one.period, second)
  }
}

proof fn phase_agrees(
  phase: Phase,
  customer: Customer,
  supplied: Records,
  period: Period,
  second: Int,
) {
  require is_phase_of(phase, terms_at(customer, second), supplied, period), period.has(second)
  claim downtime.is_down(phase.groups, second) == is_down(customer, supplied, second)
  claim downtime.has_failure(phase.groups, second) != was_warned(customer, supplied, second)

  prove every at, need in terms_at(customer, second).depends_on {
    names = supplied.members_of(need)
    phase.groups[at].is_down(second) == are_all_out(names, supplied, second)
      and phase.groups[at].has_failed(second)
        == (are_all_out(names, supplied, second)
          and not are_all_announced(names, phase.groups[at].min_notice, supplied, second))
  } by {
    group_agrees(phase.groups[at], supplied.members_of(need), supplied, period, second)
  }
}

proof fn group_agrees(group: Group, names: [Text], supplied: Records, period: Period, second: Int) {
  require are_members(group.members, names, supplied, period), period.has(second)
  claim group.is_down(second) == are_all_out(names, supplied, second)
  claim group.has_failed(second)
    == (group.is_down(second) and not are_all_announced(names, group.min_notice, supplied, second))

  prove every at, name in names {
    group.members[at].has_failed(group.min_notice, second)
      != is_announced(name, group.min_notice, supplied, second)
  } by {
    component_agrees(group.members[at], name, group.min_notice, supplied, period, second)
  }
}

proof fn component_agrees(
  component: Component,
  name: Str,
  min_notice: Int,
  supplied: Records,
  period: Period,
  second: Int,
) {
  require is_component(component, name, supplied, period), period.has(second)
  claim component.has_failed(min_notice, second) != is_announced(name, min_notice, supplied, second)
}

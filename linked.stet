// What it means for an account to hold what the records say. Only claims use this module, and it
// calls none of the code that does the linking.
import ./account { Account }
import ./downtime { Component, Downtime, Group, Members, Notice, Outage }
import ./records { Customer, Records, Time, lists }
import ./spans { Period, Span }

spec fn is_same_outage(outage: Outage, listed: records.Outage) -> Bool {
  outage.incident == listed.incident
    and outage.span.start == listed.start.to_parts().0
    and outage.span.end == listed.end.to_parts().0
}

spec fn is_same_notice(notice: Notice, listed: records.Notice) -> Bool {
  notice.incident?.value == listed.incident
    and notice.sent == listed.sent.to_parts().0
    and notice.window.start == listed.start.to_parts().0
    and notice.window.end == listed.end.to_parts().0
}

spec fn is_during(start: Time, end: Time, period: Period) -> Bool {
  start.to_parts().0 < period.end and end.to_parts().0 > period.start
}

// None of the component's outages in the period is left out, and it has no others.
pub spec fn are_outages_of(
  outages: [Outage],
  name: Str,
  all: [records.Outage],
  period: Period,
) -> Bool {
  (every listed in all {
    if listed.component == name and is_during(listed.start, listed.end, period) {
      any outage in outages { is_same_outage(outage, listed) }
    }
  })
    and every outage in outages {
      any listed in all {
        listed.component == name
          and is_during(listed.start, listed.end, period)
          and is_same_outage(outage, listed)
      }
    }
}

pub spec fn are_notices_of(
  notices: [Notice],
  name: Str,
  all: [records.Notice],
  period: Period,
) -> Bool {
  (every listed in all {
    if lists(listed.components, name) and is_during(listed.start, listed.end, period) {
      any notice in notices { is_same_notice(notice, listed) }
    }
  })
    and every notice in notices {
      any listed in all {
        lists(listed.components, name)
          and is_during(listed.start, listed.end, period)
          and is_same_notice(notice, listed)
      }
    }
}

pub spec fn is_component(
  component: Component,
  name: Str,
  supplied: Records,
  period: Period,
) -> Bool {
  opaque
  are_outages_of(component.outages, name, supplied.outages, period)
    and are_notices_of(component.notices, name, supplied.notices, period)
}

pub spec fn are_members(
  members: [Frozen<Component>],
  names: [Text],
  supplied: Records,
  period: Period,
) -> Bool {
  members.size == names.size
    and every at, name in names { is_component(members[at], name, supplied, period) }
}

pub spec fn is_group(
  group: Group,
  name: Text,
  min_notice: Int,
  supplied: Records,
  period: Period,
) -> Bool {
  group.min_notice == min_notice
    and are_members(group.members, supplied.members_of(name), supplied, period)
}

pub spec fn is_served(customer: Customer, period: Period) -> Bool {
  any second: Int { period.has(second) and customer.covers(second) }
}

// The customers who get a statement.
pub spec fn served(customers: [Customer], period: Period) -> [Customer] {
  customers.filter(customer => is_served(customer, period))
}

// The account holds what the records say about the customer in its period, and nothing else.
pub spec fn is_account_of(one: Account, customer: Customer, supplied: Records) -> Bool {
  one.customer == customer.id
    and one.contract.size == 1
    and (every second: Int {
      one.contract[0].span.has(second) == (one.period.has(second) and customer.covers(second))
    })
    and one.contract[0].monthly_fee == customer.monthly_fee
    and supplied.plans.get(customer.plan) is some(plan)
    and one.contract[0].plan.tiers == plan.tiers
    and one.contract[0].plan.allowance == plan.monthly_allowance.seconds
    and one.contract[0].groups.size == customer.depends_on.size
    and every at, name in customer.depends_on {
      is_group(one.contract[0].groups[at], name, plan.min_notice.seconds, supplied, one.period)
    }
}

pub spec fn are_members_by_name(
  found: Map<Text, Members>,
  supplied: Records,
  period: Period,
) -> Bool {
  (every name: Text { found.has(name) == supplied.knows(name) }) and every name, members in found {
    are_members(members, supplied.members_of(name), supplied, period)
  }
}

pub spec fn are_groups_of(
  groups: Map<(Text, Int), Frozen<Group>>,
  supplied: Records,
  period: Period,
) -> Bool {
  every key, group in groups { is_group(group, key.0, key.1, supplied, period) }
}

spec fn has_out(listed: records.Outage, name: Str, second: Int) -> Bool {
  listed.component == name and listed.start.to_parts().0 <= second < listed.end.to_parts().0
}

spec fn is_out(name: Str, supplied: Records, second: Int) -> Bool {
  any listed in supplied.outages { has_out(listed, name, second) }
}

// A notice that names an incident announces no other.
spec fn announces(
  listed: records.Notice,
  outage: records.Outage,
  min_notice: Int,
  second: Int,
) -> Bool {
  lists(listed.components, outage.component)
    and (if listed.incident is some(named) { named == outage.incident } else { true })
    and listed.sent.to_parts().0 + min_notice
      <= listed.start.to_parts().0
      <= second
      < listed.end.to_parts().0
}

// Every outage that has the component down was announced.
spec fn is_announced(name: Str, min_notice: Int, supplied: Records, second: Int) -> Bool {
  every outage in supplied.outages {
    if has_out(outage, name, second) {
      any listed in supplied.notices { announces(listed, outage, min_notice, second) }
    }
  }
}

spec fn are_all_out(names: [Text], supplied: Records, second: Int) -> Bool {
  every name in names { is_out(name, supplied, second) }
}

spec fn are_all_announced(names: [Text], min_notice: Int, supplied: Records, second: Int) -> Bool {
  every name in names { is_announced(name, min_notice, supplied, second) }
}

spec fn is_down(customer: Customer, supplied: Records, second: Int) -> Bool {
  any need in customer.depends_on { are_all_out(supplied.members_of(need), supplied, second) }
}

// Whatever has the customer down was announced as early as their plan requires.
spec fn was_warned(customer: Customer, supplied: Records, second: Int) -> Bool {
  supplied.plans.get(customer.plan) is some(plan) and every need in customer.depends_on {
    if are_all_out(supplied.members_of(need), supplied, second) {
      are_all_announced(supplied.members_of(need), plan.min_notice.seconds, supplied, second)
    }
  }
}

// This reads the records themselves, so it holds however they're linked.
pub spec fn is_fair(
  timeline: Downtime,
  period: Span,
  customer: Customer,
  supplied: Records,
) -> Bool {
  opaque
  every second: Int {
    (timeline.counts(second) or timeline.excused.has(second))
        == (period.has(second) and customer.covers(second) and is_down(customer, supplied, second))
      and if timeline.excused.has(second) { was_warned(customer, supplied, second) }
  }
}

// `exact` is `vague`, except that some notices that named no incident now name one.
pub spec fn names_more(exact: Records, vague: Records) -> Bool {
  identical(exact, Records { ..vague, notices: exact.notices })
    and exact.notices.size == vague.notices.size
    and every at, notice in vague.notices {
      exact.notices[at].components == notice.components
        and exact.notices[at].sent == notice.sent
        and exact.notices[at].start == notice.start
        and exact.notices[at].end == notice.end
        and (notice.incident is none or exact.notices[at].incident == notice.incident)
    }
}

// Naming the incident on a notice never makes a customer's downtime or credit smaller.
pub proof fn naming_never_pays_less(
  before: Account,
  after: Account,
  customer: Customer,
  vague: Records,
  exact: Records,
) {
  require names_more(exact, vague), before.period == after.period
  require is_account_of(before, customer, vague), is_account_of(after, customer, exact)
  claim before.statement().downtime_seconds <= after.statement().downtime_seconds
  claim before.statement().credit <= after.statement().credit

  spec seconds = range_list(before.period.start, before.period.end)
  prove every second in seconds {
    downtime.is_down(before.contract[0].groups, second)
        == downtime.is_down(after.contract[0].groups, second)
      and if downtime.has_failure(before.contract[0].groups, second) {
        downtime.has_failure(after.contract[0].groups, second)
      }
  } by {
    account_agrees(before, customer, vague, second)
    account_agrees(after, customer, exact, second)
    naming_announces_no_more(customer, vague, exact, second)
  }

  count_same(
    seconds,
    t => downtime.is_down(before.contract[0].groups, t),
    t => downtime.is_down(after.contract[0].groups, t),
  )
  prove seconds.count(t => downtime.is_maintenance(after.contract[0].groups, t))
    <= seconds.count(t => downtime.is_maintenance(before.contract[0].groups, t))
}

proof fn naming_announces_no_more(customer: Customer, vague: Records, exact: Records, second: Int) {
  require names_more(exact, vague)
  claim is_down(customer, exact, second) == is_down(customer, vague, second)
  claim if was_warned(customer, exact, second) { was_warned(customer, vague, second) }
}

pub proof fn timeline_is_fair(
  timeline: Downtime,
  period: Span,
  one: Account,
  customer: Customer,
  supplied: Records,
) {
  require is_account_of(one, customer, supplied), one.period == period
  require every second: Int {
    (timeline.counts(second) or timeline.excused.has(second))
      == (period.has(second) and downtime.is_down(one.contract[0].groups, second))
  }

  require every second: Int {
    if timeline.excused.has(second) { not downtime.has_failure(one.contract[0].groups, second) }
  }

  claim is_fair(timeline, period, customer, supplied)

  prove every second: Int {
    if period.has(second) {
      downtime.is_down(one.contract[0].groups, second) == is_down(customer, supplied, second)
        and downtime.has_failure(one.contract[0].groups, second)
          != was_warned(customer, supplied, second)
    }
  } by {
    account_agrees(one, customer, supplied, second)
  }
}

proof fn account_agrees(one: Account, customer: Customer, supplied: Records, second: Int) {
  require is_account_of(one, customer, supplied), one.period.has(second)
  claim downtime.is_down(one.contract[0].groups, second) == is_down(customer, supplied, second)
  claim downtime.has_failure(one.contract[0].groups, second)
    != was_warned(customer, supplied, second)

  prove every at, need in customer.depends_on {
    names = supplied.members_of(need)
    one.contract[0].groups[at].is_down(second) == are_all_out(names, supplied, second)
      and one.contract[0].groups[at].has_failed(second)
        == (are_all_out(names, supplied, second)
          and not are_all_announced(names, one.contract[0].groups[at].min_notice, supplied, second))
  } by {
    group_agrees(
      one.contract[0].groups[at],
      supplied.members_of(need),
      supplied,
      one.period,
      second,
    )
  }
}

proof fn group_agrees(group: Group, names: [Text], supplied: Records, period: Period, second: Int) {
  require are_members(group.members, names, supplied, period), period.has(second)
  claim group.is_down(second) == are_all_out(names, supplied, second)
  claim group.has_failed(second)
    == (group.is_down(second) and not are_all_announced(names, group.min_notice, supplied, second))
}

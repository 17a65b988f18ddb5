// What it means for an account to hold what the records say. Only claims use this module, and it
// calls none of the code that does the linking.
part extended, fair, named, paid, unchanged

import ../account { Account }
import ../components { Component }
import ../contracts { Terms, terms_at }
import ../downtime { Downtime }
import ../events { Notice, Outage }
import ../groups { Group, Members }
import ../incidents
import ../parts
import ../phases { Phase, Plan }
import ../records { Customer, Extension, Records, Time, lists }
import ../spans { Period, Second, Span }
import ./compared

spec fn is_same_outage(outage: Outage, listed: records.Outage) -> Bool {
  outage.incident == listed.incident
    and outage.span.start == listed.start.to_parts().0
    and outage.span.end == listed.end.to_parts().0
}

spec fn is_same_notice(notice: Notice, listed: records.Notice, version: Extension) -> Bool {
  notice.incident?.value == listed.incident
    and notice.sent == version.sent.to_parts().0
    and notice.window.start == listed.start.to_parts().0
    and notice.window.end == version.end.to_parts().0
}

spec fn is_during(start: Time, end: Time, period: Period) -> Bool {
  start.to_parts().0 < period.end and end.to_parts().0 > period.start
}

// None of the component's outages in the period is left out, and it has no others.
pub spec fn are_outages_of(
  outages: [Outage],
  name: Str,
  all: [records.Outage],
  period: Period,
) -> Bool {
  (every listed in all {
    if listed.component == name and is_during(listed.start, listed.end, period) {
      any outage in outages { is_same_outage(outage, listed) }
    }
  })
    and every outage in outages {
      any listed in all {
        listed.component == name
          and is_during(listed.start, listed.end, period)
          and is_same_outage(outage, listed)
      }
    }
}

// Each version of the notice that reaches into the period is there.
pub spec fn has_versions(notices: [Notice], listed: records.Notice, period: Period) -> Bool {
  every version in listed.versions() {
    if is_during(listed.start, version.end, period) {
      any notice in notices { is_same_notice(notice, listed, version) }
    }
  }
}

pub spec fn is_version(notice: Notice, listed: records.Notice, period: Period) -> Bool {
  any version in listed.versions() {
    is_during(listed.start, version.end, period) and is_same_notice(notice, listed, version)
  }
}

pub spec fn are_notices_of(
  notices: [Notice],
  name: Str,
  all: [records.Notice],
  period: Period,
) -> Bool {
  (every listed in all {
    if lists(listed.components, name) { has_versions(notices, listed, period) }
  })
    and every notice in notices {
      any listed in all {
        lists(listed.components, name) and is_version(notice, listed, period)
      }
    }
}

pub proof fn notice_is_added(
  before: [Notice],
  after: [Notice],
  added: [Notice],
  name: Str,
  all: [records.Notice],
  at: Int,
  period: Period,
) {
  require 0 <= at < all.size, are_notices_of(before, name, all[..at], period)
  require has_versions(added, all[at], period),
    every one in added { is_version(one, all[at], period) }
  require every one: Notice {
    after.has(one) == (before.has(one) or (added.has(one) and lists(all[at].components, name)))
  }

  claim are_notices_of(after, name, all[..at + 1], period)

  prove every one in before { after.has(one) }
  prove if lists(all[at].components, name) {
    every one in added { after.has(one) }
  }
}

pub spec fn is_component(
  component: Component,
  name: Str,
  supplied: Records,
  period: Period,
) -> Bool {
  opaque
  are_outages_of(component.outages, name, supplied.outages, period)
    and are_notices_of(component.notices, name, supplied.notices, period)
    and every _, plan in supplied.plans { component.notice_periods.has(plan.min_notice.seconds) }
}

pub spec fn are_members(
  members: [Frozen<Component>],
  names: [Text],
  supplied: Records,
  period: Period,
) -> Bool {
  members.size == names.size
    and every at, name in names { is_component(members[at], name, supplied, period) }
}

pub spec fn is_group(
  group: Group,
  name: Text,
  min_notice: Int,
  supplied: Records,
  period: Period,
) -> Bool {
  group.min_notice == min_notice
    and are_members(group.members, supplied.members_of(name), supplied, period)
}

pub spec fn is_served(customer: Customer, period: Period) -> Bool {
  any second: Int { period.has(second) and customer.covers(second) }
}

// The customers who get a statement.
pub spec fn served(customers: [Customer], period: Period) -> [Customer] {
  customers.filter(customer => is_served(customer, period))
}

spec fn is_plan(plan: Plan, name: Str, supplied: Records) -> Bool {
  supplied.plans.get(name) is some(listed)
    and plan.name == name
    and plan.tiers == listed.tiers
    and plan.allowance == listed.monthly_allowance.seconds
}

pub spec fn is_phase_of(phase: Phase, terms: Terms, supplied: Records, period: Period) -> Bool {
  phase.monthly_fee == terms.monthly_fee
    and is_plan(phase.plan, terms.plan, supplied)
    and supplied.plans.get(terms.plan) is some(plan)
    and phase.groups.size == terms.depends_on.size
    and every at, name in terms.depends_on {
      is_group(phase.groups[at], name, plan.min_notice.seconds, supplied, period)
    }
}

// The account holds what the records say about the customer in its period, and nothing else.
pub spec fn is_account_of(one: Account, customer: Customer, supplied: Records) -> Bool {
  opaque
  one.customer == customer.id
    and (every second: Int {
      (any phase in one.contract { phase.span.has(second) })
        == (one.period.has(second) and customer.covers(second))
    })
    and every phase in one.contract {
      every second: Int {
        if phase.span.has(second) {
          is_phase_of(phase, terms_at(customer, second), supplied, one.period)
        }
      }
    }
}

pub spec fn are_plans_by_name(found: Map<Text, Frozen<Plan>>, supplied: Records) -> Bool {
  (every name: Text { found.has(name) == supplied.plans.has(name) })
    and every name, plan in found { is_plan(plan, name, supplied) }
}

pub spec fn are_members_by_name(
  found: Map<Text, Members>,
  supplied: Records,
  period: Period,
) -> Bool {
  (every name: Text { found.has(name) == supplied.knows(name) }) and every name, members in found {
    are_members(members, supplied.members_of(name), supplied, period)
  }
}

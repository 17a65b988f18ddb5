// What it means for an account to hold what the records say. Only claims use this module, and it
// calls none of the code that does the linking.
import ./account { Account }
import ./downtime { Component, Group, Notice, Outage }
import ./records { Customer, Records, lists }

spec fn is_same_outage(outage: Outage, listed: records.Outage) -> Bool {
  outage.incident == listed.incident
    and outage.span.start == listed.start.to_parts().0
    and outage.span.end == listed.end.to_parts().0
}

spec fn is_same_notice(notice: Notice, listed: records.Notice) -> Bool {
  notice.sent == listed.sent.to_parts().0
    and notice.window.start == listed.start.to_parts().0
    and notice.window.end == listed.end.to_parts().0
}

// None of the component's outages is left out, and it has no others.
pub spec fn are_outages_of(outages: [Outage], name: Str, all: [records.Outage]) -> Bool {
  (every listed in all {
    if listed.component == name {
      any outage in outages { is_same_outage(outage, listed) }
    }
  })
    and every outage in outages {
      any listed in all { listed.component == name and is_same_outage(outage, listed) }
    }
}

pub spec fn are_notices_of(notices: [Notice], name: Str, all: [records.Notice]) -> Bool {
  (every listed in all {
    if lists(listed.components, name) {
      any notice in notices { is_same_notice(notice, listed) }
    }
  })
    and every notice in notices {
      any listed in all {
        lists(listed.components, name) and is_same_notice(notice, listed)
      }
    }
}

pub spec fn is_component(component: Component, name: Str, supplied: Records) -> Bool {
  opaque
  are_outages_of(component.outages, name, supplied.outages)
    and are_notices_of(component.notices, name, supplied.notices)
}

pub spec fn is_group(group: Group, names: [Text], supplied: Records) -> Bool {
  group.members.size == names.size
    and every at, name in names { is_component(group.members[at], name, supplied) }
}

// The account holds what the records say about the customer, and nothing else.
pub spec fn is_account_of(one: Account, customer: Customer, supplied: Records) -> Bool {
  one.customer == customer.id
    and one.fee == customer.monthly_fee
    and supplied.plans.get(customer.plan) is some(plan)
    and one.tiers == plan.tiers
    and one.terms.min_notice == plan.min_notice.seconds
    and one.terms.allowance == plan.monthly_allowance.seconds
    and one.groups.size == customer.depends_on.size
    and every at, name in customer.depends_on {
      is_group(one.groups[at], supplied.members_of(name), supplied)
    }
}

pub spec fn are_groups_of(groups: Map<Text, Group>, supplied: Records) -> Bool {
  (every name: Text { groups.has(name) == supplied.knows(name) })
    and every name, group in groups { is_group(group, supplied.members_of(name), supplied) }
}

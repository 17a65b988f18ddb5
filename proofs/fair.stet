// The rules of downtime in the records' own terms, and that an account agrees with them.
part of linked

spec fn has_out(listed: records.Outage, name: Str, second: Int) -> Bool {
  listed.component == name and listed.start.to_parts().0 <= second < listed.end.to_parts().0
}

spec fn is_out(name: Str, supplied: Records, second: Int) -> Bool {
  any listed in supplied.outages { has_out(listed, name, second) }
}

// The second is in the window as the notice or an extension gave it, and that was sent in time.
spec fn is_in_window(listed: records.Notice, min_notice: Int, second: Int) -> Bool {
  any version in listed.versions() {
    version.sent.to_parts().0 + min_notice
      <= listed.start.to_parts().0
      <= second
      < version.end.to_parts().0
  }
}

// A notice that names an incident announces no other.
spec fn announces(
  listed: records.Notice,
  outage: records.Outage,
  min_notice: Int,
  second: Int,
) -> Bool {
  lists(listed.components, outage.component)
    and (if listed.incident is some(named) { named == outage.incident } else { true })
    and is_in_window(listed, min_notice, second)
}

// Every outage that has the component down was announced.
spec fn is_announced(name: Str, min_notice: Int, supplied: Records, second: Int) -> Bool {
  every outage in supplied.outages {
    if has_out(outage, name, second) {
      any listed in supplied.notices { announces(listed, outage, min_notice, second) }
    }
  }
}

spec fn are_all_out(names: [Text], supplied: Records, second: Int) -> Bool {
  every name in names { is_out(name, supplied, second) }
}

spec fn are_all_announced(names: [Text], min_notice: Int, supplied: Records, second: Int) -> Bool {
  every name in names { is_announced(name, min_notice, supplied, second) }
}

spec fn is_down(customer: Customer, supplied: Records, second: Int) -> Bool {
  any need in terms_at(customer, second).depends_on {
    are_all_out(supplied.members_of(need), supplied, second)
  }
}

// Whatever has the customer down was announced as early as their plan then requires.
spec fn was_warned(customer: Customer, supplied: Records, second: Int) -> Bool {
  terms = terms_at(customer, second)
  supplied.plans.get(terms.plan) is some(plan) and every need in terms.depends_on {
    if are_all_out(supplied.members_of(need), supplied, second) {
      are_all_announced(supplied.members_of(need), plan.min_notice.seconds, supplied, second)
    }
  }
}

// This reads the records themselves, so it holds however they're linked.
pub spec fn is_fair(
  timeline: Downtime,
  period: Span,
  customer: Customer,
  supplied: Records,
) -> Bool {
  opaque
  every second: Int {
    (timeline.counts(second) or timeline.excused.has(second))
        == (period.has(second) and customer.covers(second) and is_down(customer, supplied, second))
      and if timeline.excused.has(second) { was_warned(customer, supplied, second) }
  }
}

pub proof fn timeline_is_fair(
  timeline: Downtime,
  period: Span,
  one: Account,
  customer: Customer,
  supplied: Records,
) {
  require is_account_of(one, customer, supplied), one.period == period
  require every second: Int {
    (timeline.counts(second) or timeline.excused.has(second))
      == phases.is_down(one.contract, second)
  }

  require every second: Int {
    if timeline.excused.has(second) { not phases.has_failure(one.contract, second) }
  }

  claim is_fair(timeline, period, customer, supplied)

  prove every second: Int {
    is_covered = period.has(second) and customer.covers(second)
    phases.is_down(one.contract, second) == (is_covered and is_down(customer, supplied, second))
      and phases.has_failure(one.contract, second)
        == (is_covered and not was_warned(customer, supplied, second))
  } by {
    account_agrees(one, customer, supplied, second, 0)
  }
}

proof fn account_agrees(
  one: Account,
  customer: Customer,
  supplied: Records,
  second: Int,
  so_far: Int,
) {
  require is_account_of(one, customer, supplied)

  spec is_covered = one.period.has(second) and customer.covers(second)
  claim phases.is_down(one.contract, second) == (is_covered and is_down(customer, supplied, second))
  claim phases.has_failure(one.contract, second)
    == (is_covered and not was_warned(customer, supplied, second))
  claim phases.excuses(one.contract, second, so_far)
    == (is_covered
      and is_down(customer, supplied, second)
      and was_warned(customer, supplied, second)
      and supplied.plans.get(terms_at(customer, second).plan) is some(plan)
      and so_far < plan.monthly_allowance.seconds)

  if one.contract.find_where(phase => phase.span.has(second)) is some(at) {
    phase_agrees(one.contract[at], customer, supplied, one.period, second)
  }
}

proof fn phase_agrees(
  phase: Phase,
  customer: Customer,
  supplied: Records,
  period: Period,
  second: Int,
) {
  require is_phase_of(phase, terms_at(customer, second), supplied, period), period.has(second)
  claim downtime.is_down(phase.groups, second) == is_down(customer, supplied, second)
  claim downtime.has_failure(phase.groups, second) != was_warned(customer, supplied, second)

  prove every at, need in terms_at(customer, second).depends_on {
    names = supplied.members_of(need)
    phase.groups[at].is_down(second) == are_all_out(names, supplied, second)
      and phase.groups[at].has_failed(second)
        == (are_all_out(names, supplied, second)
          and not are_all_announced(names, phase.groups[at].min_notice, supplied, second))
  } by {
    group_agrees(phase.groups[at], supplied.members_of(need), supplied, period, second)
  }
}

proof fn group_agrees(group: Group, names: [Text], supplied: Records, period: Period, second: Int) {
  require are_members(group.members, names, supplied, period), period.has(second)
  claim group.is_down(second) == are_all_out(names, supplied, second)
  claim group.has_failed(second)
    == (group.is_down(second) and not are_all_announced(names, group.min_notice, supplied, second))

  prove every at, name in names {
    group.members[at].has_failed(group.min_notice, second)
      != is_announced(name, group.min_notice, supplied, second)
  } by {
    component_agrees(group.members[at], name, group.min_notice, supplied, period, second)
  }
}

proof fn component_agrees(
  component: Component,
  name: Str,
  min_notice: Int,
  supplied: Records,
  period: Period,
  second: Int,
) {
  require is_component(component, name, supplied, period), period.has(second)
  claim component.has_failed(min_notice, second) != is_announced(name, min_notice, supplied, second)
}

// The differences between two sets of records that never alter a customer's statement.
part of linked

// Nothing that was down outside a contract, or only while the customer didn't depend on it, changes
// their statement.
pub proof fn other_outages_change_nothing(
  before: Account,
  after: Account,
  customer: Customer,
  first: Records,
  other: Records,
) {
  require identical(other, Records { ..first, outages: other.outages })
  require has_all_that_matters(other, first, customer), has_all_that_matters(first, other, customer)
  require is_account_of(before, customer, first),
    is_account_of(after, customer, other),
    before.period == after.period
  claim identical(before.statement(), after.statement())

  nothing_else_matters(before, after, customer, customer, first, other)
}

// Adding a change that only restates a customer's terms never alters their statement.
pub proof fn restating_changes_nothing(
  before: Account,
  after: Account,
  customer: Customer,
  longer: Customer,
  added: Int,
  first: Records,
  other: Records,
) {
  require identical(other, Records { ..first, customers: other.customers })
  require contracts.is_restated(customer, longer, added)
  require is_account_of(before, customer, first),
    is_account_of(after, longer, other),
    before.period == after.period
  claim identical(before.statement(), after.statement())

  prove every second: Int {
    terms_at(customer, second).are_like(terms_at(longer, second))
  } by {
    contracts.restating_keeps_terms(customer, longer, added, second)
  }

  nothing_else_matters(before, after, customer, longer, first, other)
}

// The contract covers the second, and the customer then needs the component, or a group that has
// it.
spec fn matters(name: Str, customer: Customer, supplied: Records, second: Int) -> Bool {
  customer.covers(second) and any need in terms_at(customer, second).depends_on {
    any member in supplied.members_of(need) { member == name }
  }
}

spec fn is_hit(name: Str, incident: Str, supplied: Records, second: Int) -> Bool {
  any outage in supplied.outages {
    outage.incident == incident and has_out(outage, name, second)
  }
}

// In each second that an outage in `source` matters to the customer, `supplied` has it too.
spec fn has_all_that_matters(supplied: Records, source: Records, customer: Customer) -> Bool {
  every name: Text, incident: Text, second: Int {
    if matters(name, customer, source, second) and is_hit(name, incident, source, second) {
      is_hit(name, incident, supplied, second)
    }
  }
}

spec fn records_agree_for(customer: Customer, first: Records, other: Records) -> Bool {
  identical(first.plans, other.plans)
    and identical(first.redundant_groups, other.redundant_groups)
    and identical(first.notices, other.notices)
    and has_all_that_matters(other, first, customer)
    and has_all_that_matters(first, other, customer)
}

proof fn nothing_else_matters(
  before: Account,
  after: Account,
  a: Customer,
  b: Customer,
  first: Records,
  other: Records,
) {
  require is_account_of(before, a, first),
    is_account_of(after, b, other),
    before.period == after.period
  require say_the_same(a, b, before.period), records_agree_for(a, first, other)
  claim identical(before.statement(), after.statement())

  same_terms_have_same_prices(before, after, a, b, first, other)
  prove every x in before.contract {
    every y in after.contract {
      every second: Int {
        if x.span.has(second) and y.span.has(second) { compared.phases_agree(x, y, second) }
      }
    }
  } by {
    linked_phases_agree(x, y, a, terms_at(b, second), first, other, before.period, second)
  }

  compared.same_seconds_have_same_statement(before, after)
}

proof fn linked_phases_agree(
  x: Phase,
  y: Phase,
  customer: Customer,
  terms: Terms,
  first: Records,
  other: Records,
  period: Period,
  second: Int,
) {
  spec own = terms_at(customer, second)

  require period.has(second),
    customer.covers(second),
    own.are_like(terms),
    records_agree_for(customer, first, other)
  require is_phase_of(x, own, first, period), is_phase_of(y, terms, other, period)

  claim compared.phases_agree(x, y, second)

  prove every i, need in own.depends_on {
    every j, same in terms.depends_on {
      if need == same { compared.groups_agree(x.groups[i], y.groups[j], second) }
    }
  } by {
    prove every name in first.members_of(need) {
      matters(name, customer, first, second) and matters(name, customer, other, second)
    }

    linked_groups_agree(
      x.groups[i],
      y.groups[j],
      first.members_of(need),
      first,
      other,
      period,
      second,
    )
  }

  prove every i, need in own.depends_on {
    terms.depends_on.has(need)
      and any group in y.groups { compared.groups_agree(x.groups[i], group, second) }
  }
}

spec fn has_same_hits(name: Str, first: Records, other: Records, second: Int) -> Bool {
  every incident: Text {
    is_hit(name, incident, first, second) == is_hit(name, incident, other, second)
  }
}

proof fn linked_groups_agree(
  x: Group,
  y: Group,
  names: [Text],
  first: Records,
  other: Records,
  period: Period,
  second: Int,
) {
  require are_members(x.members, names, first, period), are_members(y.members, names, other, period)
  require x.min_notice == y.min_notice, period.has(second), identical(first.notices, other.notices)
  require every name in names { has_same_hits(name, first, other, second) }
  claim compared.groups_agree(x, y, second)

  prove every at, name in names {
    compared.have_same_records(x.members[at], y.members[at], second)
  } by {
    linked_components_have_same_records(
      x.members[at],
      y.members[at],
      name,
      first,
      other,
      period,
      second,
    )
  }

  compared.same_records_make_groups_agree(x, y, second)
}

proof fn linked_components_have_same_records(
  x: Component,
  y: Component,
  name: Str,
  first: Records,
  other: Records,
  period: Period,
  second: Int,
) {
  require is_component(x, name, first, period), is_component(y, name, other, period)
  require period.has(second),
    identical(first.notices, other.notices),
    has_same_hits(name, first, other, second)
  claim compared.have_same_records(x, y, second)
}

// How a customer's prices and credit compare under two sets of records. named.stet, extended.stet
// and unchanged.stet build on this.
part of linked

// In each second, the two contracts cover the same and have the same terms, however they're
// written.
spec fn say_the_same(a: Customer, b: Customer, period: Period) -> Bool {
  a.id == b.id and every second: Int {
    if period.has(second) {
      a.covers(second) == b.covers(second) and terms_at(a, second).are_like(terms_at(b, second))
    }
  }
}

proof fn same_terms_have_same_prices(
  one: Account,
  other: Account,
  a: Customer,
  b: Customer,
  a_records: Records,
  b_records: Records,
) {
  require is_account_of(one, a, a_records),
    is_account_of(other, b, b_records),
    one.period == other.period
  require say_the_same(a, b, one.period), identical(a_records.plans, b_records.plans)
  claim parts.have_same_prices(one.contract, other.contract)

  (x, y) = (phases.extent(one.contract), phases.extent(other.contract))
  prove x.has(x.start) and x.has(x.end - 1) and y.has(y.start) and y.has(y.end - 1)
  prove every p in one.contract {
    every q in other.contract {
      if p.span.reaches_into(q.span) {
        p.plan.name == q.plan.name
          and p.plan.tiers == q.plan.tiers
          and p.monthly_fee == q.monthly_fee
      }
    }
  } by {
    at = max(p.span.start, q.span.start)
    prove is_phase_of(p, terms_at(a, at), a_records, one.period)

    // The other phase has its terms from the same second.
    prove is_phase_of(q, terms_at(b, at), b_records, one.period)
  }
}

// Both have the customer down in this second or neither does, and if `less` warned them, so did
// `more`.
spec fn warns_no_more(less: Records, more: Records, customer: Customer, second: Int) -> Bool {
  is_down(customer, less, second) == is_down(customer, more, second)
    and if was_warned(customer, less, second) { was_warned(customer, more, second) }
}

proof fn warning_less_pays_no_less(
  before: Account,
  after: Account,
  customer: Customer,
  more: Records,
  less: Records,
) {
  require is_account_of(before, customer, more), is_account_of(after, customer, less)
  require before.period == after.period, identical(more.plans, less.plans)
  require every second: Int { warns_no_more(less, more, customer, second) }
  claim before.statement().downtime_seconds <= after.statement().downtime_seconds
  claim before.statement().credit <= after.statement().credit

  prove every second: Int, so_far: Int {
    if phases.excuses(after.contract, second, so_far) {
      phases.excuses(before.contract, second, so_far)
    }
  } by {
    account_agrees(before, customer, more, second, so_far)
    account_agrees(after, customer, less, second, so_far)
  }

  prove every second: Int {
    phases.is_down(before.contract, second) == phases.is_down(after.contract, second)
  } by {
    account_agrees(before, customer, more, second, 0)
    account_agrees(after, customer, less, second, 0)
  }

  same_terms_have_same_prices(before, after, customer, customer, more, less)
  compared.excusing_less_pays_no_less(before, after)
}

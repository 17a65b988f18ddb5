// How a customer's prices and credit compare under two sets of records. named.stet, extended.stet
// and unchanged.stet build on this.
part of linked

// In each second, the two contracts cover the same and have the same terms, however they're
// written.
spec fn say_the_same(a: Customer, b: Customer, period: Period) -> Bool {
  a.id == b.id and every second: Int {
    if period.has(second) {
      a.covers(second) == b.covers(second) and terms_at(a, second).are_like(terms_at(b, second))
    }
  }
}

proof fn same_terms_have_same_prices(
  one: Account,
  other: Account,
  a: Customer,
  b: Customer,
  first: Records,
  second: Records,
) {
  require is_account_of(one, a, first), is_account_of(other, b, second), one.period == other.period
  require say_the_same(a, b, one.period), identical(first.plans, second.plans)
  claim parts.have_same_prices(one.contract, other.contract)

  (x, y) = (phases.extent(one.contract), phases.extent(other.contract))
  prove x.has(x.start) and x.has(x.end - 1) and y.has(y.start) and y.has(y.end - 1)
  prove every p in one.contract {
    every q in other.contract {
      if p.span.reaches_into(q.span) {
        p.plan.name == q.plan.name
          and p.plan.tiers == q.plan.tiers
          and p.monthly_fee == q.monthly_fee
      }
    }
  } by {
    at = max(p.span.start, q.span.start)
    prove is_phase_of(p, terms_at(a, at), first, one.period)

    // The other phase has its terms from the same second.
    prove is_phase_of(q, terms_at(b, at), second, one.period)
  }
}

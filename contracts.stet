// Reads a customer's contract, to find what it says about one period.
import ./credit { Money }
import ./records { Change, Customer, Name, Records, Time }
import ./spans { Period, Second, Span }

pub data Terms { plan: Name, monthly_fee: Money, depends_on: List<Name> }

pub data Stretch { span: Period, terms: Terms }

pub spec fn are_unbroken(all: [Stretch]) -> Bool {
  every j in 0..all.size {
    every i in 0..j {
      all[i].span.end <= all[j].span.start
        and if i + 1 == j { all[i].span.end == all[j].span.start }
    }
  }
}

pub fn second(at: Time) -> Second { at.to_parts().0 }

// The seconds of the period that the contract covers, if there are any.
fn covered(customer: Customer, period: Period) -> Period? {
  claim every at: Int {
    (result is some(span) and span.has(at)) == (period.has(at) and customer.covers(at))
  }

  start = max(period.start, customer.start.map(second) else period.start)
  end = min(period.end, customer.end.map(second) else period.end)
  if start < end { Span { start, end } } else { none }
}

// Each value comes from the last change so far that gives it, or else is the customer's own.
spec fn terms_after(customer: Customer, changes: [Change], at: Int) -> Terms {
  decreases changes.size

  last = changes.last() else return Terms {
    plan: customer.plan,
    monthly_fee: customer.monthly_fee,
    depends_on: customer.depends_on,
  }

  before = terms_after(customer, changes[..changes.size - 1], at)
  if at < last.at.to_parts().0 { before } else { before.after(last) }
}

spec fn Terms.after(self, change: Change) -> Terms {
  Terms {
    plan: change.plan else @plan,
    monthly_fee: change.monthly_fee else @monthly_fee,
    depends_on: change.depends_on else @depends_on,
  }
}

pub spec fn terms_at(customer: Customer, at: Int) -> Terms {
  terms_after(customer, customer.listed_changes(), at)
}

// The order of `depends_on` means nothing.
pub spec fn Terms.are_like(self, other: Terms) -> Bool {
  @plan == other.plan
    and @monthly_fee == other.monthly_fee
    and (every name in @depends_on { other.depends_on.has(name) })
    and every name in other.depends_on { @depends_on.has(name) }
}

pub spec fn Terms.are_known(self, supplied: Records) -> Bool {
  supplied.plans.has(@plan) and every name in @depends_on { supplied.knows(name) }
}

pub proof fn terms_are_known(customer: Customer, changes: [Change], supplied: Records, at: Int) {
  require supplied.can_serve(customer), every change in changes { supplied.can_make(change) }
  claim terms_after(customer, changes, at).are_known(supplied)
  decreases changes.size

  if changes.size > 0 {
    terms_are_known(customer, changes[..changes.size - 1], supplied, at)
  }
}

proof fn later_changes_wait(customer: Customer, changes: [Change], done: Int, at: Int) {
  require 0 <= done <= changes.size,
    every i in done..changes.size { at < changes[i].at.to_parts().0 }
  claim terms_after(customer, changes, at) == terms_after(customer, changes[..done], at)
  decreases changes.size

  if done < changes.size {
    later_changes_wait(customer, changes[..changes.size - 1], done, at)
  }
}

// What the contract covers of the period, cut at each change.
pub fn stretches(customer: Customer, period: Period) -> List<Stretch> {
  proved require customer.is_in_order()
  claim are_unbroken(result)
  claim every at: Int {
    (any stretch in result { stretch.span.has(at) }) == (period.has(at) and customer.covers(at))
  }

  claim every stretch in result {
    every at: Int {
      if stretch.span.has(at) { stretch.terms == terms_at(customer, at) }
    }
  }

  var left = covered(customer, period) else return []
  var terms = Terms {
    plan: customer.plan,
    monthly_fee: customer.monthly_fee,
    depends_on: customer.depends_on,
  }

  var found = List<Stretch>()
  spec changes = customer.listed_changes()
  for done, change in customer.changes else [] {
    // What's been found is final, and `terms` hold for what's left until a later change.
    invariant every stretch in found {
      every at: Int {
        if stretch.span.has(at) { stretch.terms == terms_at(customer, at) }
      }
    }

    invariant every at: Int {
      if left.has(at) { terms == terms_after(customer, changes[..done], at) }
    }

    from = second(change.at)
    prove every at: Int {
      if left.has(at) and at < from { terms == terms_at(customer, at) }
    } by {
      later_changes_wait(customer, changes, done, at)
    }

    if from >= left.end { break }
    if from > left.start {
      found.push(Stretch { span: Span { start: left.start, end: from }, terms })
      left = Span { start: from, end: left.end }
    }

    if change.plan is some(plan) { terms.plan = plan }
    if change.monthly_fee is some(fee) { terms.monthly_fee = fee }
    if change.depends_on is some(names) { terms.depends_on = names }
  }

  found.push(Stretch { span: left, terms })
  found
}

// Each value that the change gives is the one that's already in force.
spec fn restates(change: Change, terms: Terms) -> Bool { terms.are_like(terms.after(change)) }

// `longer` has one more change, at position `added`, which only restates the terms.
pub spec fn is_restated(customer: Customer, longer: Customer, added: Int) -> Bool {
  changes = longer.listed_changes()
  identical(longer, Customer { ..customer, changes: longer.changes })
    and longer.is_in_order()
    and 0 <= added < changes.size
    and identical(changes.without(added), customer.listed_changes())
    and restates(changes[added], terms_at(customer, changes[added].at.to_parts().0))
}

pub proof fn restating_keeps_terms(customer: Customer, longer: Customer, added: Int, at: Int) {
  require is_restated(customer, longer, added)
  claim terms_at(customer, at).are_like(terms_at(longer, at))

  (short, long) = (customer.listed_changes(), longer.listed_changes())
  when = long[added].at.to_parts().0
  later_changes_wait(customer, short, added, when)
  if when <= at {
    same_changes_give_same_terms(customer, customer, long[..added], at, when)
  }

  terms_keep_matching(customer, longer, short, long, added, at)
}

proof fn same_changes_give_same_terms(
  a: Customer,
  b: Customer,
  changes: [Change],
  at: Int,
  when: Int,
) {
  require a.plan == b.plan, a.monthly_fee == b.monthly_fee, a.depends_on == b.depends_on
  require every change in changes {
    (at < change.at.to_parts().0) == (when < change.at.to_parts().0)
  }

  claim terms_after(a, changes, at) == terms_after(b, changes, when)
  decreases changes.size

  if changes.size > 0 {
    same_changes_give_same_terms(a, b, changes[..changes.size - 1], at, when)
  }
}

proof fn terms_keep_matching(
  a: Customer,
  b: Customer,
  short: [Change],
  long: [Change],
  added: Int,
  at: Int,
) {
  require 0 <= added <= short.size, long.size == short.size + 1
  require every i in added..short.size { identical(short[i], long[i + 1]) }
  require terms_after(a, short[..added], at).are_like(terms_after(b, long[..added + 1], at))
  claim terms_after(a, short, at).are_like(terms_after(b, long, at))
  decreases short.size

  if added < short.size {
    terms_keep_matching(a, b, short[..short.size - 1], long[..long.size - 1], added, at)
  }
}

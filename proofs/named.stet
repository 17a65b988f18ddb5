// What naming the incident on a notice can do to a customer's statement.
part of linked

// `exact` is `vague`, except that some notices that named no incident now name one.
pub spec fn names_more(exact: Records, vague: Records) -> Bool {
  identical(exact, Records { ..vague, notices: exact.notices })
    and exact.notices.size == vague.notices.size
    and every at, notice in vague.notices {
      exact.notices[at].components == notice.components
        and exact.notices[at].sent == notice.sent
        and exact.notices[at].start == notice.start
        and exact.notices[at].end == notice.end
        and exact.notices[at].extensions == notice.extensions
        and (notice.incident is none or exact.notices[at].incident == notice.incident)
    }
}

// Naming the incident on a notice never makes a customer's downtime or credit smaller.
pub proof fn naming_never_pays_less(
  before: Account,
  after: Account,
  customer: Customer,
  vague: Records,
  exact: Records,
) {
  require names_more(exact, vague), before.period == after.period
  require is_account_of(before, customer, vague), is_account_of(after, customer, exact)
  claim before.statement().downtime_seconds <= after.statement().downtime_seconds
  claim before.statement().credit <= after.statement().credit

  prove every second: Int, so_far: Int {
    if phases.excuses(after.contract, second, so_far) {
      phases.excuses(before.contract, second, so_far)
    }
  } by {
    account_agrees(before, customer, vague, second, so_far)
    account_agrees(after, customer, exact, second, so_far)
    naming_announces_no_more(customer, vague, exact, second)
  }

  prove every second: Int {
    phases.is_down(before.contract, second) == phases.is_down(after.contract, second)
  } by {
    account_agrees(before, customer, vague, second, 0)
    account_agrees(after, customer, exact, second, 0)
    naming_announces_no_more(customer, vague, exact, second)
  }

  same_terms_have_same_prices(before, after, customer, customer, vague, exact)
  compared.excusing_less_pays_no_less(before, after)
}

proof fn naming_announces_no_more(customer: Customer, vague: Records, exact: Records, second: Int) {
  require names_more(exact, vague)
  claim is_down(customer, exact, second) == is_down(customer, vague, second)
  claim if was_warned(customer, exact, second) { was_warned(customer, vague, second) }
}

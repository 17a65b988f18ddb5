// What naming the incident on a notice can do to a customer's statement.
part of linked

// `exact` is `vague`, except that some notices that named no incident now name one.
pub spec fn names_more(exact: Records, vague: Records) -> Bool {
  identical(exact, Records { ..vague, notices: exact.notices })
    and exact.notices.size == vague.notices.size
    and every at, notice in vague.notices {
      exact.notices[at].components == notice.components
        and exact.notices[at].sent == notice.sent
        and exact.notices[at].start == notice.start
        and exact.notices[at].end == notice.end
        and exact.notices[at].extensions == notice.extensions
        and (notice.incident is none or exact.notices[at].incident == notice.incident)
    }
}

// Naming the incident on a notice never makes a customer's downtime or credit smaller.
pub proof fn naming_never_pays_less(
  before: Account,
  after: Account,
  customer: Customer,
  vague: Records,
  exact: Records,
) {
  require names_more(exact, vague), before.period == after.period
  require is_account_of(before, customer, vague), is_account_of(after, customer, exact)
  claim before.statement().downtime_seconds <= after.statement().downtime_seconds
  claim before.statement().credit <= after.statement().credit

  prove every second: Int { warns_no_more(exact, vague, customer, second) } by {
    naming_announces_no_more(customer, vague, exact, second)
  }

  warning_less_pays_no_less(before, after, customer, vague, exact)
}

proof fn naming_announces_no_more(customer: Customer, vague: Records, exact: Records, second: Int) {
  require names_more(exact, vague)
  claim warns_no_more(exact, vague, customer, second)
}

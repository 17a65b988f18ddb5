// The library's entry point: from a provider's records to each customer's statement for a month.

pub module

import time
import ./account { Account, Statement }
import ./linking
import ./proofs/linked { is_account_of }
import ./records { Records }
import ./refusals
import ./spans { Period, Span }

// Why records were refused.
pub type Problem = refusals.Problem

// One statement for each customer whose contract covers any of the month, in the order they're
// listed.
pub fn statements(supplied: Records, month: time.YearMonth) -> List<Statement> fails Problem {
  claim succeeds == supplied.are_acceptable()
  claim if succeeds {
    accounts(supplied, period_of(month)) returns found
      and result.size == found.size
      and every at, one in found { identical(result[at], one.statement()) }
  }

  // In the records' own terms, no downtime is lost or made up, and only announced work is excused.
  claim if succeeds {
    every at, customer in linked.served(supplied.customers, period_of(month)) {
      linked.is_fair(result[at].timeline, period_of(month), customer, supplied)
    }
  }

  period = period_of(month)
  found = accounts(supplied, period)
  spec served = linked.served(supplied.customers, period)
  var all = List<Statement>()
  for at, one in found {
    invariant all.size == at and every i in 0..at { identical(all[i], found[i].statement()) }

    statement = one.statement()
    proof linked.timeline_is_fair(statement.timeline, period, one, served[at], supplied)
    all.push(statement)
  }

  all
}

// The calendar month in UTC.
pub fn period_of(month: time.YearMonth) -> Period {
  claim result.start == month.first_day().day_number() * 86_400
  claim result.end == (month.last_day().day_number() + 1) * 86_400

  start = month.first_day().start_of_day().seconds()
  Span { start, end: start + time.days_in_month(month.year, month.month) * 24 * 3600 }
}

// No second falls between two months, or is billed in both.
pub proof fn months_meet(month: time.YearMonth, next: time.YearMonth) {
  require next.year * 12 + next.month == month.year * 12 + month.month + 1
  claim period_of(month).end == period_of(next).start
}

// Checks all the records, and links each customer to what happened to their components in the
// period. A customer whose contract covers none of it has no account.
pub fn accounts(supplied: Records, period: Period) -> List<Account> fails Problem {
  spec served = linked.served(supplied.customers, period)
  claim succeeds == supplied.are_acceptable()
  claim if succeeds {
    result.size == served.size and every at, customer in served {
      is_account_of(result[at], customer, supplied) and result[at].period == period
    }
  }

  refusals.check(supplied)
  linking.accounts(supplied, period)
}

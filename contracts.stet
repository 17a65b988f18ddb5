// Reads a customer's contract, to find what it says about one period.
import ./records { Customer, Time }
import ./spans { Period, Second, Span }

pub fn second(at: Time) -> Second { at.to_parts().0 }

pub fn is_in_order(customer: Customer) -> Bool {
  claim result == customer.is_in_order()

  start = customer.start else return true
  end = customer.end else return true
  second(start) < second(end)
}

// The seconds of the period that the contract covers, if there are any.
pub fn covered(customer: Customer, period: Period) -> Period? {
  claim every at: Int {
    (result is some(span) and span.has(at)) == (period.has(at) and customer.covers(at))
  }

  start = max(period.start, customer.start.map(second) else period.start)
  end = min(period.end, customer.end.map(second) else period.end)
  if start < end { Span { start, end } } else { none }
}

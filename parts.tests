import ./handmade { phase, span }
import ./spans { Second }

const month = span(0, 30)
const small = Tier { below: 99.9, percent_of_fee: 10 }
const large = Tier { below: 99, percent_of_fee: 25 }

fn part(start: Second, end: Second, monthly_fee: Money, tier: Tier?, plan: Str = "basic") -> Part {
  Part { span: span(start, end), plan, monthly_fee, tier }
}

test "a part ends only where the plan's name or the fee changes, and has its own plan's tier" {
  basic = handmade.plan("basic", [large])
  contract = [
    phase(2, 5, [], basic, 80),
    phase(5, 10, [], basic, 80),
    phase(10, 15, [], handmade.plan("plus", [small, large]), 80),
    phase(15, 20, [], handmade.plan("same as plus", [small, large]), 80),
    phase(20, 25, [], basic, 80),
    phase(25, 28, [], basic, 90),
  ]
  expect of(contract, 99.5) == [
    part(2, 10, 80, none),
    part(10, 15, 80, small, "plus"),
    part(15, 20, 80, small, "same as plus"),
    part(20, 25, 80, none),
    part(25, 28, 90, none),
  ]
}

test "a share is of the whole period, however little of it is covered" {
  all = [part(5, 15, 300, none), part(15, 20, 1200, large)]
  expect fee(all, month) == 300 and owed(all, month) == 50
}

test "a credit is rounded to the nearest cent, and half a cent goes up" {
  expect owed([part(0, 30, 0.04, small)], month) == 0
  expect owed([part(0, 30, 0.05, small)], month) == 0.01
  expect owed([part(0, 30, 1200, large)], month) == 300
  expect owed([part(0, 30, 1200, none)], month) == 0
}

test "each sum is rounded once, with half a cent going up" {
  expect fee([part(0, 15, 0.01, none)], month) == 0.01
  expect fee([part(0, 14, 0.01, none)], month) == 0
  expect fee([part(0, 15, 0.01, none), part(15, 30, 0.03, none)], month) == 0.02
  expect owed([part(0, 15, 0.04, small), part(15, 30, 0.06, small)], month) == 0.01

  // A tenth of the rounded fee, 0.05, would be rounded up.
  expect owed([part(0, 15, 0.09, small)], month) == 0
}

test "the largest fee can be refunded in full, even for all of time" {
  most = Amount.units(Int.max_value())
  refund = Tier { below: 100, percent_of_fee: 100 }
  period = each(month, Span { start: -62_167_219_200, end: 253_402_300_800 })
  whole: List<Part> = [part(period.start, period.end, most, refund)]
  halves: List<Part> = [part(period.start, 7, most, refund), part(7, period.end, most, refund)]
  all = each(whole, halves)
  expect fee(all, period) == most and owed(all, period) == most
}

// Divides a customer's month into parts, and adds up the fee and the credit for them.

pub module

import ./credit { Amount, Money, Percent, Tier }
import ./phases { Phase, are_unbroken }
import ./spans { Period, Span }

// A longest stretch of covered time with one plan and one fee. `monthly_fee` is for a whole month,
// and `tier` is what the whole statement's availability earns on this plan.
pub data Part { span: Period, plan: Text, monthly_fee: Money, tier: Tier? }

pub fn of(contract: [Phase], achieved: Percent) -> List<Part> {
  proved require are_unbroken(contract)

  var found = List<Part>()
  for phase in contract {
    if found.last() is some(last)
        and last.plan == phase.plan.name
        and last.monthly_fee == phase.monthly_fee {
      found[found.size - 1].span = Span { start: last.span.start, end: phase.span.end }
    } else {
      tier = credit.best_tier(phase.plan.tiers, achieved)
      found.push(Part {
        span: phase.span,
        plan: phase.plan.name,
        monthly_fee: phase.monthly_fee,
        tier,
      })
    }
  }

  found
}

// The parts are in order and inside the period, and don't overlap.
pub spec fn fit_in(all: [Part], period: Period) -> Bool {
  (every part in all {
    period.start <= part.span.start and part.span.end <= period.end
  }) and every at in 1..all.size { all[at - 1].span.end <= all[at].span.start }
}

// The part's share in cents, times the period's seconds.
spec fn Part.weight(self) -> Int { @monthly_fee.units * (@span.end - @span.start) }

// In units of 0.00001%.
spec fn pays(tier: Tier?) -> Int {
  if tier is some(earned) { earned.percent_of_fee.units } else { 0 }
}

// The sum of the parts' shares.
pub fn fee(all: [Part], period: Period) -> Money {
  proved require fit_in(all, period)
  spec length = period.end - period.start
  claim result.units == (2 * all.sum(part => part.weight()) + length) / (2 * length)
  claim never panics

  var total: i128 = 0
  for part in all { total += part.cent_seconds() }
  rounded(total, period.seconds())
}

// The sum of each share times its tier's percentage.
pub fn owed(all: [Part], period: Period) -> Money {
  proved require fit_in(all, period)
  spec whole = (period.end - period.start) * 10_000_000
  claim result.units == (2 * all.sum(part => part.weight() * pays(part.tier)) + whole) / (2 * whole)
  claim result <= fee(all, period)
  claim never panics

  var total: i128 = 0
  for part in all {
    if part.tier is some(earned) { total += part.cent_seconds() * earned.percent_of_fee.units }
  }

  rounded(total, period.seconds() * 10_000_000)
}

// The largest fee, for all of time and times 100%, takes 125 bits.
fn Part.cent_seconds(self) -> i128 { i128(@monthly_fee.units) * @span.seconds() }

// Half a cent goes up.
fn rounded(cents: i128, divisor: i128) -> Money {
  proved require 0 < divisor < 1 << 62, 0 <= cents <= Int.max_value() * divisor

  Amount.units(Int((2 * cents + divisor) / (2 * divisor)))
}

pub proof fn more_downtime_never_pays_less(
  contract: [Phase],
  period: Period,
  less: Int,
  more: Int,
) {
  require phases.fit_in(contract, period), 0 <= less <= more <= phases.extent(contract).seconds()

  spec length = phases.extent(contract).seconds()
  claim owed(of(contract, credit.availability(less, length)), period)
    <= owed(of(contract, credit.availability(more, length)), period)
}

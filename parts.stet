// Divides a customer's month into parts, and adds up the fee and the credit for them.

pub module

import ./credit { Amount, Money, Percent, Tier }
import ./phases { Phase, are_unbroken }
import ./spans { Period, Span }

// A longest stretch of covered time with one plan and one fee. `monthly_fee` is for a whole month,
// and `tier` is what the whole statement's availability earns on this plan.
pub data Part { span: Period, plan: Text, monthly_fee: Money, tier: Tier? }

// None overlaps another, and each starts where the last one ends, with another plan or fee.
pub spec fn are_longest(all: [Part]) -> Bool {
  every j in 0..all.size {
    every i in 0..j {
      all[i].span.end <= all[j].span.start
        and if i + 1 == j {
          all[i].span.end == all[j].span.start
            and (all[i].plan != all[j].plan or all[i].monthly_fee != all[j].monthly_fee)
        }
    }
  }
}

pub spec fn Part.holds(self, phase: Phase) -> Bool {
  @span.start <= phase.span.start
    and phase.span.end <= @span.end
    and @plan == phase.plan.name
    and @monthly_fee == phase.monthly_fee
}

// The parts divide just the time that the contract covers, and have its plans, fees and tiers.
pub spec fn divide(all: [Part], contract: [Phase], achieved: Percent) -> Bool {
  are_longest(all)
    and all.size > 0
    and contract.size > 0
    and all[0].span.start == contract[0].span.start
    and all[all.size - 1].span.end == contract[contract.size - 1].span.end
    and (every phase in contract {
      any part in all { part.holds(phase) }
    })
    and every part in all {
      any phase in contract {
        part.holds(phase) and credit.is_best(part.tier, phase.plan.tiers, achieved)
      }
    }
}

pub fn of(contract: [Phase], achieved: Percent) -> List<Part> {
  proved require are_unbroken(contract)
  claim divide(result, contract, achieved)

  var found = List<Part>()
  for at, phase in contract {
    invariant if at == 0 { found.is_empty() } else { divide(found, contract[..at], achieved) }

    if found.last() is some(last)
        and last.plan == phase.plan.name
        and last.monthly_fee == phase.monthly_fee {
      found[found.size - 1].span = Span { start: last.span.start, end: phase.span.end }
    } else {
      tier = credit.best_tier(phase.plan.tiers, achieved)
      found.push(Part {
        span: phase.span,
        plan: phase.plan.name,
        monthly_fee: phase.monthly_fee,
        tier,
      })
    }
  }

  found
}

// Of the parts' tiers, returns the one that pays most, and of those the lowest.
pub fn best_tier(all: [Part], achieved: Percent) -> Tier? {
  proved require every part in all {
    if part.tier is some(earned) { achieved < earned.below }
  }

  claim if result is not none {
    any part in all { part.tier == result }
  }

  claim every part in all {
    if part.tier is some(earned) { result is some(best) and best.is_as_good_as(earned) }
  }

  credit.best_tier(all.filter_map(part => part.tier), achieved)
}

// Of the tiers that apply on any of the contract's plans, it pays most, and of those it's the
// lowest.
pub spec fn is_best(earned: Tier?, contract: [Phase], achieved: Percent) -> Bool {
  opaque
  (any phase in contract { credit.is_best(earned, phase.plan.tiers, achieved) })
    and every phase in contract {
      every tier in phase.plan.tiers {
        if achieved < tier.below { earned is some(best) and best.is_as_good_as(tier) }
      }
    }
}

// The parts are in order and inside the period, and don't overlap.
pub spec fn fit_in(all: [Part], period: Period) -> Bool {
  (every part in all {
    period.start <= part.span.start and part.span.end <= period.end
  }) and every at in 1..all.size { all[at - 1].span.end <= all[at].span.start }
}

// The part's share in cents, times the period's seconds.
spec fn Part.weight(self) -> Int { @monthly_fee.units * (@span.end - @span.start) }

// In units of 0.00001%.
spec fn pays(tier: Tier?) -> Int {
  if tier is some(earned) { earned.percent_of_fee.units } else { 0 }
}

// The seconds from the start of the period to the end of the last part.
spec fn elapsed(all: [Part], period: Period) -> Int {
  if all.last() is some(last) { last.span.end - period.start } else { 0 }
}

// The sum of the parts' shares.
pub fn fee(all: [Part], period: Period) -> Money {
  proved require fit_in(all, period)
  spec length = period.end - period.start
  claim result.units == (2 * all.sum(part => part.weight()) + length) / (2 * length)
  claim never panics

  var total: i128 = 0
  for at, part in all {
    invariant total == all[..at].sum(done => done.weight())
    invariant 0 <= total <= Int.max_value() * elapsed(all[..at], period)

    total += part.cent_seconds()
  }

  rounded(total, period.seconds())
}

// The sum of each share times its tier's percentage.
pub fn owed(all: [Part], period: Period) -> Money {
  proved require fit_in(all, period)
  spec whole = (period.end - period.start) * 10_000_000
  claim result.units == (2 * all.sum(part => part.weight() * pays(part.tier)) + whole) / (2 * whole)
  claim result <= fee(all, period)
  claim if every part in all { part.tier is none } { result == 0 }
  claim never panics

  var total: i128 = 0
  for at, part in all {
    invariant total == all[..at].sum(done => done.weight() * pays(done.tier))
    invariant 0 <= total <= all[..at].sum(done => done.weight()) * 10_000_000
    invariant all[..at].sum(done => done.weight()) <= Int.max_value() * elapsed(all[..at], period)

    if part.tier is some(earned) { total += part.cent_seconds() * earned.percent_of_fee.units }
  }

  rounded(total, period.seconds() * 10_000_000)
}

// The largest fee, for all of time and times 100%, takes 125 bits.
fn Part.cent_seconds(self) -> i128 { i128(@monthly_fee.units) * @span.seconds() }

// Half a cent goes up.
fn rounded(cents: i128, divisor: i128) -> Money {
  proved require 0 < divisor < 1 << 62, 0 <= cents <= Int.max_value() * divisor

  Amount.units(Int((2 * cents + divisor) / (2 * divisor)))
}

pub proof fn more_downtime_never_pays_less(
  contract: [Phase],
  period: Period,
  less: Int,
  more: Int,
) {
  require phases.fit_in(contract, period), 0 <= less <= more <= phases.extent(contract).seconds()

  spec length = phases.extent(contract).seconds()
  claim owed(of(contract, credit.availability(less, length)), period)
    <= owed(of(contract, credit.availability(more, length)), period)

  (high, low) = (credit.availability(less, length), credit.availability(more, length))
  if of(contract, high) returns a and of(contract, low) returns b {
    same_prices_line_up(a, b, contract, contract, high, low)
    better_tiers_pay_more(a, b, period)
  }
}

// A part has the plan, the fee and the tier that are due in each of its seconds.
proof fn has_phase(all: [Part], contract: [Phase], achieved: Percent, part: Part, second: Int) {
  require divide(all, contract, achieved), are_unbroken(contract), phases.agree_on_tiers(contract)
  require all.has(part), part.span.has(second)
  claim any phase in contract {
    phase.span.has(second)
      and part.holds(phase)
      and credit.is_best(part.tier, phase.plan.tiers, achieved)
  }

  phases.leave_no_gap(contract, second)
}

pub proof fn best_is_best_of_all_plans(all: [Part], contract: [Phase], achieved: Percent) {
  require divide(all, contract, achieved), phases.agree_on_tiers(contract)
  claim is_best(best_tier(all, achieved), contract, achieved)
}

pub proof fn each_second_has_one(all: [Part], second: Int) {
  require are_longest(all), all.size > 0
  claim all.count(part => part.span.has(second))
    == Int(all[0].span.start <= second < all[all.size - 1].span.end)
  decreases all.size

  if all.size > 1 { each_second_has_one(all[..all.size - 1], second) }
}

// Both cover the same time, with the same plan and fee in each second.
pub spec fn have_same_prices(a: [Phase], b: [Phase]) -> Bool {
  a.size > 0
    and b.size > 0
    and a[0].span.start == b[0].span.start
    and a[a.size - 1].span.end == b[b.size - 1].span.end
    and every x in a {
      every y in b {
        if x.span.reaches_into(y.span) {
          x.plan.name == y.plan.name
            and x.plan.tiers == y.plan.tiers
            and x.monthly_fee == y.monthly_fee
        }
      }
    }
}

spec fn Part.is_like(self, other: Part) -> Bool {
  @span == other.span and @plan == other.plan and @monthly_fee == other.monthly_fee
}

// The parts are the same, except that b's tiers may pay more.
pub spec fn pay_no_less(a: [Part], b: [Part]) -> Bool {
  a.size == b.size and every at in 0..a.size {
    a[at].is_like(b[at]) and pays(a[at].tier) <= pays(b[at].tier)
  }
}

// The parts don't depend on how a contract is cut into phases.
pub proof fn same_prices_line_up(
  a: [Part],
  b: [Part],
  a_contract: [Phase],
  b_contract: [Phase],
  high: Percent,
  low: Percent,
) {
  require divide(a, a_contract, high), divide(b, b_contract, low), low <= high
  require are_unbroken(a_contract), are_unbroken(b_contract)
  require phases.agree_on_tiers(a_contract),
    phases.agree_on_tiers(b_contract),
    have_same_prices(a_contract, b_contract)
  claim pay_no_less(a, b)
  claim if low == high { a == b }

  prove every x in a {
    every y in b {
      if x.span.reaches_into(y.span) {
        x.plan == y.plan
          and x.monthly_fee == y.monthly_fee
          and pays(x.tier) <= pays(y.tier)
          and if low == high { x.tier == y.tier }
      }
    }
  } by {
    shared = max(x.span.start, y.span.start)
    has_phase(a, a_contract, high, x, shared)
    has_phase(b, b_contract, low, y, shared)
  }

  line_up(a, b, min(a.size, b.size))
}

proof fn line_up(a: [Part], b: [Part], count: Int) {
  require are_longest(a), are_longest(b), 1 <= count <= min(a.size, b.size)
  require a[0].span.start == b[0].span.start, a[a.size - 1].span.end == b[b.size - 1].span.end
  require every x in a {
    every y in b {
      if x.span.reaches_into(y.span) { x.plan == y.plan and x.monthly_fee == y.monthly_fee }
    }
  }

  claim every at in 0..count { a[at].is_like(b[at]) }
  decreases count

  if count > 1 { line_up(a, b, count - 1) }
  (x, y) = (a[count - 1], b[count - 1])

  // If one ended first, the part after it would have the same plan and fee.
  prove if x.span.end < y.span.end { count < a.size and a[count].span.reaches_into(y.span) }

  // The same goes for the other.
  prove if y.span.end < x.span.end { count < b.size and x.span.reaches_into(b[count].span) }
}

pub proof fn better_tiers_pay_more(a: [Part], b: [Part], period: Period) {
  require fit_in(a, period), fit_in(b, period), pay_no_less(a, b)
  claim owed(a, period) <= owed(b, period)

  sums_grow(a, b)
}

proof fn sums_grow(a: [Part], b: [Part]) {
  require pay_no_less(a, b)
  claim a.sum(part => part.weight() * pays(part.tier))
    <= b.sum(part => part.weight() * pays(part.tier))
  decreases a.size

  if a.size > 0 { sums_grow(a[..a.size - 1], b[..b.size - 1]) }
}

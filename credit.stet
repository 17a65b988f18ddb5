// Turns downtime into availability and a tier. Nothing here uses floats.

pub module

import json { Json }

pub type Amount = Decimal(2)
pub type Money = Amount where it >= 0, "can't be negative"

// Five places are enough for one second of a month to show.
pub type Figure = Decimal(5)
pub type Percent = Figure where 0 <= it <= 100, "must be a percentage from 0 to 100"

const whole: Figure = 100

// Availability below `below` earns `percent_of_fee`.
pub data Tier { below: Percent, percent_of_fee: Percent }

pub Tier is Json

// Rounding down means that a missed promise never looks as if it was kept.
pub fn availability(down_seconds: Int, period_seconds: Int) -> Percent {
  require 0 <= down_seconds <= period_seconds and period_seconds > 0
  claim never panics
  claim result.units == (period_seconds - down_seconds) * 10_000_000 / period_seconds
  claim every promise: Percent {
    (result < promise) == is_missed(promise, down_seconds, period_seconds)
  }

  whole.mul_div(period_seconds - down_seconds, period_seconds, :down)
    else panic("a share of 100 fits")
}

// The exact fraction of the time that was up is less than the promise.
pub spec fn is_missed(promise: Percent, down_seconds: Int, period_seconds: Int) -> Bool {
  (period_seconds - down_seconds) * 10_000_000 < promise.units * period_seconds
}

pub spec fn Tier.is_as_good_as(self, other: Tier) -> Bool {
  @percent_of_fee > other.percent_of_fee
    or (@percent_of_fee == other.percent_of_fee and @below <= other.below)
}

// Of the tiers that apply, it's the one that pays most, and of those the lowest.
pub spec fn is_best(earned: Tier?, tiers: [Tier], achieved: Percent) -> Bool {
  best = earned else return every tier in tiers { achieved >= tier.below }
  tiers.has(best) and achieved < best.below and every tier in tiers {
    if achieved < tier.below { best.is_as_good_as(tier) }
  }
}

pub fn best_tier(tiers: [Tier], achieved: Percent) -> Tier? {
  claim is_best(result, tiers, achieved)

  tiers.filter(tier => achieved < tier.below).max_by(tier => (tier.percent_of_fee, -tier.below))
}

// One customer's contract and dependencies, and their statement for a period.

pub module

import ./credit { Money, Percent, Tier }
import ./downtime { Downtime, Group, SecondCount }
import ./incidents { Cause }
import ./spans { Period }

// `groups` need only hold what happened in `period`, so an account can't be moved to another.
// The whole allowance applies to the period, which is meant to be one billing month.
pub type Account {
  pub customer: Text,
  pub fee: Money,
  pub tiers: List<Tier>,
  pub allowance: SecondCount,
  pub readonly period: Period,
  pub readonly groups: List<Frozen<Group>>,
}

internal fn Account.new(
  take customer: Text,
  fee: Money,
  take tiers: List<Tier>,
  allowance: SecondCount,
  period: Period,
  take groups: List<Frozen<Group>>,
) -> Account {
  Account { customer, fee, tiers, allowance, period, groups }
}

pub data Statement {
  customer: Text,
  fee: Money,
  downtime_seconds: Int,
  excused_seconds: Int,
  availability: Percent,
  tier: Tier?,
  credit: Money,
  incidents: List<Cause>,
  timeline: Downtime,
}

pub fn Account.statement(self) -> Statement {
  spec length = @period.end - @period.start
  spec down = downtime.downtime_seconds(@groups, @period, @allowance)
  claim result.customer == @customer and result.fee == @fee
  claim identical(result.timeline, downtime.assess(@groups, @period, @allowance))
  claim result.downtime_seconds == down and 0 <= down <= length
  claim result.excused_seconds == downtime.excused_seconds(@groups, @period, @allowance)
  claim result.availability.units == (length - down) * 10_000_000 / length
  claim (result.tier is not none)
    == any tier in @tiers { credit.is_missed(tier.below, down, length) }
  claim if result.tier is some(earned) {
    @tiers.has(earned) and credit.is_missed(earned.below, down, length) and every tier in @tiers {
      if credit.is_missed(tier.below, down, length) { tier.percent_of_fee <= earned.percent_of_fee }
    }
  }

  claim result.credit == credit.owed(@fee, result.tier)
  claim result.incidents == incidents.causes(@groups, @period, result.timeline)

  // Whatever the rules above say, neither side can be harmed in these ways.
  claim result.credit <= @fee
  claim result.excused_seconds <= @allowance
  claim if every second: Int { not downtime.is_down(@groups, second) } { result.credit == 0 }

  // No downtime goes unexplained, and no incident is blamed for more than there was.
  claim every second: Int {
    if result.timeline.counts(second) {
      any cause in result.incidents {
        any group in @groups {
          group.is_down(second) and group.is_hit_by(cause.incident, second)
        }
      }
    }
  } by {
    incidents.some_incident_answers(@groups, result.timeline, second)
  }

  claim every cause in result.incidents { 0 < cause.seconds <= result.downtime_seconds } by {
    incidents.only_downtime_is_blamed(cause.incident, @groups, @period, result.timeline)
  }

  timeline = downtime.assess(@groups, @period, @allowance)
  downtime_seconds = timeline.seconds()
  availability = credit.availability(downtime_seconds, @period.seconds())
  tier = credit.best_tier(@tiers, availability)
  Statement {
    customer: @customer,
    fee: @fee,
    downtime_seconds,
    excused_seconds: timeline.excused.seconds(),
    availability,
    tier,
    credit: credit.owed(@fee, tier),
    incidents: incidents.causes(@groups, @period, timeline),
    timeline,
  }
}

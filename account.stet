// One customer's contract and dependencies, and their statement for a period.

pub module

import ./assessment { Assessment }
import ./credit { Money, Percent, Tier }
import ./downtime { Downtime }
import ./incidents { Cause }
import ./parts { Part }
import ./phases { Phase }
import ./spans { Period }

// `contract` is what's covered of `period`, which is meant to be one billing month. Its groups need
// only hold what happened in that period, so an account can't be moved to another.
pub type Account {
  pub customer: Text,
  pub readonly period: Period,
  pub readonly contract: List<Phase>,
  shared: Frozen<Assessment>? = none,  // worked out already, for many accounts that are alike
}
  claim phases.fit_in(@contract, @period)
  claim if @shared is some(known) { known.is_of(@contract) }

internal fn Account.new(
  take customer: Text,
  period: Period,
  take contract: List<Phase>,
) -> Account {
  proved require phases.fit_in(contract, period)

  Account { customer, period, contract }
}

internal fn Account.adopt(edit self, known: Frozen<Assessment>) {
  proved require known.is_of(@contract)
  claim @is_like(old self)

  @shared = known
}

// Whether or not they've adopted an assessment, they say the same.
internal spec fn Account.is_like(self, other: Account) -> Bool {
  @customer == other.customer and @period == other.period and identical(@contract, other.contract)
}

// `fee` is for the time that was covered, and `parts` divide that time, in order.
pub data Statement {
  customer: Text,
  period: Period,
  fee: Money,
  downtime_seconds: Int,
  excused_seconds: Int,
  availability: Percent,
  tier: Tier?,
  credit: Money,
  incidents: List<Cause>,
  timeline: Downtime,
  parts: List<Part>,
}

fn Account.assessment(self) -> Assessment {
  claim result.is_of(@contract)

  if @shared is some(known) { known.value } else { assessment.of(@contract) }
}

pub fn Account.statement(self) -> Statement {
  spec covered = phases.extent(@contract)
  spec length = covered.end - covered.start
  spec down = phases.downtime_seconds(@contract, covered)
  claim result.customer == @customer and result.period == @period
  claim phases.is_timeline_of(result.timeline, @contract)
  claim result.downtime_seconds == down and 0 <= down <= length
  claim result.excused_seconds == phases.excused_seconds(@contract, covered.start, covered.end)
  claim result.availability.units == (length - down) * 10_000_000 / length
  claim every promise: Percent {
    (result.availability < promise) == credit.is_missed(promise, down, length)
  }

  claim result.parts == parts.of(@contract, result.availability)
  claim parts.is_best(result.tier, @contract, result.availability)
  claim result.fee == parts.fee(result.parts, @period)
  claim result.credit == parts.owed(result.parts, @period)
  claim incidents.are_causes_of(result.incidents, @contract, result.timeline)

  // Whatever the rules above say, neither side can be harmed in these ways.
  claim result.credit <= result.fee
  claim any phase in @contract { result.excused_seconds <= phase.plan.allowance }
  claim if every second: Int { not phases.is_down(@contract, second) } { result.credit == 0 }
  claim if result.downtime_seconds == 0 { result.tier is none and result.credit == 0 }
  claim every second: Int {
    result.parts.count(part => part.span.has(second)) == Int(covered.has(second))
  } by {
    parts.each_second_has_one(result.parts, second)
  }

  // No downtime goes unexplained, and no incident is blamed for more than there was.
  claim every second: Int {
    if result.timeline.counts(second) {
      any cause in result.incidents { phases.is_hit_by(@contract, cause.incident, second) }
    }
  } by {
    incidents.some_cause_is_named(@contract, result.timeline, result.incidents, second)
  }

  claim every cause in result.incidents { 0 < cause.seconds <= result.downtime_seconds } by {
    incidents.only_downtime_is_blamed(cause.incident, @contract, covered, result.timeline)
  }

  Assessment { timeline, causes } = take @assessment()
  downtime_seconds = timeline.seconds()
  availability = credit.availability(downtime_seconds, phases.extent(@contract).seconds())
  all = parts.of(@contract, availability)
  prove if every second: Int { not phases.is_down(@contract, second) } {
    downtime_seconds == 0
  } by {
    count_range(range_list(covered.start, covered.end), second => phases.is_down(@contract, second))
  }

  prove if downtime_seconds == 0 { availability == 100 }

  proof parts.best_is_best_of_all_plans(all, @contract, availability)
  Statement {
    customer: @customer,
    period: @period,
    fee: parts.fee(all, @period),
    downtime_seconds,
    excused_seconds: timeline.excused.seconds(),
    availability,
    tier: parts.best_tier(all, availability),
    credit: parts.owed(all, @period),
    incidents: causes,
    timeline,
    parts: all,
  }
}

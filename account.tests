import ./downtime { Component, Group, Notice, Outage }
import ./spans { Span }

fn plan(name: Str, tier: Tier, allowance: Size = 0) -> Frozen<phases.Plan> {
  Frozen.of(phases.Plan { name, tiers: [tier], allowance })
}

test "the allowance decides whether announced maintenance earns a credit" {
  window = Span { start: 100, end: 130 }
  api = Component([Outage { incident: "work", span: window }], [Notice { sent: 0, window }], [100])
  period = Span { start: 0, end: 1000 }
  tier = Tier { below: 99, percent_of_fee: 25 }
  groups: List<Frozen<Group>> = [Frozen.of(Group([Frozen.of(api)], min_notice: 100))]
  var phase = Phase {
    span: period,
    plan: plan("basic", tier, allowance: 20),
    monthly_fee: 80,
    groups,
  }

  kept = Account("acme", period, [phase]).statement()
  expect (kept.downtime_seconds, kept.excused_seconds) == (10, 20)
  expect kept.availability == 99 and kept.tier is none and kept.credit == 0

  phase.plan = plan("basic", tier, allowance: 19)
  missed = Account("acme", period, [phase]).statement()
  expect missed.availability == 98.9 and missed.credit == 20
  expect missed.incidents == [Cause { incident: "work", seconds: 11 }]
}

test "the statement's tier is the one that pays the highest percentage, and then the lower" {
  api = Component([Outage { incident: "crash", span: Span { start: 0, end: 50 } }], [], [0])
  groups: List<Frozen<Group>> = [Frozen.of(Group([Frozen.of(api)], min_notice: 0))]
  best = Tier { below: 98, percent_of_fee: 25 }
  other = each(Tier { below: 99, percent_of_fee: 25 }, Tier { below: 97, percent_of_fee: 24 })
  (early, late) = each((best, other), (other, best))
  first = Phase { span: Span { start: 0, end: 1 }, plan: plan("a", early), monthly_fee: 1, groups }
  second = Phase { ..first, span: Span { start: 1, end: 1000 }, plan: plan("b", late) }
  expect Account("acme", Span { start: 0, end: 1000 }, [first, second]).statement().tier == best
}

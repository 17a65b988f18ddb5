import ./downtime { Component, Notice, Outage }
import ./spans { Span }

test "the allowance decides whether announced maintenance earns a credit" {
  window = Span { start: 100, end: 130 }
  api = Component([Outage { incident: "work", span: window }], [Notice { sent: 0, window }])
  var account = Account(
    customer: "acme",
    fee: 80,
    tiers: [Tier { below: 99, percent_of_fee: 25 }],
    allowance: 20,
    period: Span { start: 0, end: 1000 },
    groups: [Frozen.of(Group([Frozen.of(api)], min_notice: 100))],
  )

  kept = account.statement()
  expect (kept.downtime_seconds, kept.excused_seconds) == (10, 20)
  expect kept.availability == 99 and kept.tier is none and kept.credit == 0

  account.allowance = 19
  missed = account.statement()
  expect missed.availability == 98.9 and missed.credit == 20
  expect missed.incidents == [Cause { incident: "work", seconds: 11 }]
}

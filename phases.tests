import ./downtime { Component, Notice, Outage }
import ./spans { Second }

fn span(start: Second, end: Second) -> Span { Span { start, end } }

// The one component is down from 10 to 70, which was announced 10 seconds before.
fn phase(
  start: Second,
  end: Second,
  allowance: SecondCount,
  min_notice: SecondCount = 10,
) -> Phase {
  window = span(10, 70)
  api = Component(
    [Outage { incident: "work", span: window }],
    [Notice { sent: 0, window }],
    [min_notice],
  )
  groups: List<Frozen<Group>> = [Frozen.of(Group([Frozen.of(api)], min_notice))]
  plan = Frozen.of(Plan { name: "basic", tiers: [], allowance })
  Phase { span: span(start, end), plan, monthly_fee: 80, groups }
}

test "a change neither renews the allowance nor splits a span" {
  at: Second = each(5, 10, 20, 30, 50, 70)
  found = assess([phase(0, at, 20), phase(at, 100, 20)])
  expect found.excused.spans == [span(10, 30)]
  expect found.over_allowance.spans == [span(30, 70)]
}

test "what was excused stays excused under a smaller allowance" {
  found = assess([phase(0, 25, 20), phase(25, 100, 5)])
  expect found.excused.spans == [span(10, 25)]
  expect found.over_allowance.spans == [span(25, 70)]
}

test "a larger allowance excuses only the difference, and only from then on" {
  found = assess([phase(0, 25, 5), phase(25, 45, 20), phase(45, 50, 5), phase(50, 100, 20)])
  expect found.excused.spans == [span(10, 15), span(25, 40)]
  expect found.over_allowance.spans == [span(15, 25), span(40, 70)]
}

test "each second is judged by the notice period in force then" {
  found = assess([phase(0, 15, 99), phase(15, 60, 99, min_notice: 11), phase(60, 100, 99)])
  expect found.excused.spans == [span(10, 15), span(60, 70)]
  expect found.unplanned.spans == [span(15, 60)]
}

test "time outside the phases isn't counted, and uses no allowance" {
  found = assess([phase(40, 65, 20)])
  expect found.excused.spans == [span(40, 60)] and found.seconds() == 5
}

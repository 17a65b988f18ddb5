import ./handmade { alone, min_notice, notice, outage, phase, plan, span }
import ./spans { Second }

// The one component is down from 10 to 70, which was announced 10 seconds before.
fn during_work(
  start: Second,
  end: Second,
  allowed: SecondCount,
  notice_period: SecondCount = min_notice,
) -> Phase {
  api = alone([outage(10, 70)], [notice(0, 10, 70)], notice_period)
  phase(start, end, [api], plan(allowed: allowed))
}

test "a change neither renews the allowance nor splits a span" {
  at: Second = each(5, 10, 20, 30, 50, 70)
  found = timeline_of([during_work(0, at, 20), during_work(at, 100, 20)])
  expect found.excused.spans == [span(10, 30)]
  expect found.over_allowance.spans == [span(30, 70)]
}

test "what was excused stays excused under a smaller allowance" {
  found = timeline_of([during_work(0, 25, 20), during_work(25, 100, 5)])
  expect found.excused.spans == [span(10, 25)]
  expect found.over_allowance.spans == [span(25, 70)]
}

test "a larger allowance excuses only the difference, and only from then on" {
  found = timeline_of([
    during_work(0, 25, 5),
    during_work(25, 45, 20),
    during_work(45, 50, 5),
    during_work(50, 100, 20),
  ])
  expect found.excused.spans == [span(10, 15), span(25, 40)]
  expect found.over_allowance.spans == [span(15, 25), span(40, 70)]
}

test "each second is judged by the notice period in force then" {
  found = timeline_of([
    during_work(0, 15, 99),
    during_work(15, 60, 99, notice_period: 11),
    during_work(60, 100, 99),
  ])
  expect found.excused.spans == [span(10, 15), span(60, 70)]
  expect found.unplanned.spans == [span(15, 60)]
}

test "time outside the phases isn't counted, and uses no allowance" {
  found = timeline_of([during_work(40, 65, 20)])
  expect found.excused.spans == [span(40, 60)] and found.seconds() == 5
}

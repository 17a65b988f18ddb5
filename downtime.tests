import ./events { Notice }
import ./handmade { allowance, alone, component, group, notice, outage, span }

const period = span(0, 100)

test "a second counts once, however many components failed" {
  groups = [alone([outage(10, 30), outage(10, 30)]), alone([outage(20, 40)])]
  expect down_in(groups, period).spans == [span(10, 40)]
}

test "a redundant group is down only while all its members are" {
  trio = group([
    component([outage(10, 50)]),
    component([outage(20, 60)]),
    component([outage(0, 25), outage(45, 70)]),
  ])
  expect down_in([trio], period).spans == [span(20, 25), span(45, 50)]
}

test "a member that fails as the other recovers causes no downtime" {
  pair = group([component([outage(10, 20)]), component([outage(20, 30)])])
  expect down_in([pair], period).seconds() == 0
}

test "only the part of an outage that's inside the period counts" {
  api = alone([outage(-50, 5), outage(95, 150), outage(200, 300)])
  expect down_in([api], period).spans == [span(0, 5), span(95, 100)]
}

test "with no groups, there is no downtime" { expect down_in([], period).seconds() == 0 }

test "maintenance needs the whole notice period before its window starts" {
  on_time = timeline_in_phase([alone([outage(30, 40)], [notice(20, 30, 40)])], period, allowance)
  expect on_time.excused.spans == [span(30, 40)] and on_time.unplanned.seconds() == 0

  late = timeline_in_phase(
    [alone([outage(30, 40)], [notice(each(21, 35, 99), 30, 40)])],
    period,
    allowance,
  )
  expect late.excused.seconds() == 0 and late.unplanned.spans == [span(30, 40)]
}

test "windows are merged only with those that are in time for the same plans" {
  notices: List<Notice> = [
    notice(10, 30, 40),
    notice(21, 40, 50),
    notice(40, 50, 60),
    notice(51, 60, 70),
  ]
  api = component([outage(30, 70)], each(notices, notices.reversed()), [0, 10, 20])
  (period_asked, excused_until) = each((0, 70), (10, 60), (20, 40))
  groups = [group([api], period_asked)]
  expect timeline_in_phase(groups, period, 100).excused.spans == [span(30, excused_until)]
}

test "maintenance that starts early or overruns its window is downtime" {
  result = timeline_in_phase([alone([outage(25, 45)], [notice(0, 30, 40)])], period, allowance)
  expect result.excused.spans == [span(30, 40)]
  expect result.unplanned.spans == [span(25, 30), span(40, 45)]
}

test "only time really down uses the allowance, and what's beyond it is downtime" {
  api = alone([outage(10, 25), outage(60, 70)], [notice(0, 10, 90)])
  result = timeline_in_phase([api], period, allowance)
  expect result.excused.spans == [span(10, 25), span(60, 65)]
  expect result.over_allowance.spans == [span(65, 70)]
}

test "last month's part of a window doesn't use this month's allowance" {
  result = timeline_in_phase([alone([outage(-30, 15)], [notice(-90, -30, 15)])], period, allowance)
  expect result.excused.spans == [span(0, 15)]
}

test "maintenance doesn't hide a failure elsewhere, and that doesn't use the allowance" {
  groups = [alone([outage(10, 40)], [notice(0, 10, 40)]), alone([outage(20, 30)])]
  result = timeline_in_phase(groups, period, allowance)
  expect result.unplanned.spans == [span(20, 30)]
  expect result.excused.spans == [span(10, 20), span(30, 40)]
}

test "a group's downtime is excused only while every member's is announced" {
  pair = group([
    component([outage(10, 40)], [notice(0, 10, 40)]),
    component([outage(20, 30)], [notice(0, 25, 30)]),
  ])
  result = timeline_in_phase([pair], period, allowance)
  expect result.unplanned.spans == [span(20, 25)]
  expect result.excused.spans == [span(25, 30)]
}

test "a failure that redundancy covers doesn't spoil maintenance elsewhere" {
  groups = [
    alone([outage(10, 20)], [notice(0, 10, 20)]),
    group([component([outage(0, 50)]), component([])]),
  ]
  expect timeline_in_phase(groups, period, allowance).excused.spans == [span(10, 20)]
}

test "the total is failures, overruns and maintenance beyond the allowance" {
  groups = [alone([outage(10, 45)], [notice(0, 10, 40)]), alone([outage(42, 50)])]
  expect timeline_in_phase(groups, period, allowance).seconds() == 20
  expect timeline_in_phase(groups, period, 0).seconds() == 40
}

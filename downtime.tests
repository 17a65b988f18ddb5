const period = Span { start: 0, end: 100 }
const min_notice = 10
const allowance = 20

fn span(start: Second, end: Second) -> Span { Span { start, end } }

fn notice(sent: Second, start: Second, end: Second) -> Notice {
  Notice { sent, window: span(start, end) }
}

fn out(times: [(Second, Second)], notices: [Notice] = []) -> Component {
  Component(times.map(((start, end)) => Outage { incident: "", span: span(start, end) }), notices, [
    min_notice,
  ])
}

fn group(members: [Component]) -> Frozen<Group> {
  Frozen.of(Group(members.map(one => Frozen.of(one)), min_notice))
}

test "a second counts once, however many components failed" {
  groups = [group([out([(10, 30), (10, 30)])]), group([out([(20, 40)])])]
  expect down_in(groups, period).spans == [span(10, 40)]
}

test "a redundant group is down only while all its members are" {
  trio = group([out([(10, 50)]), out([(20, 60)]), out([(0, 25), (45, 70)])])
  expect down_in([trio], period).spans == [span(20, 25), span(45, 50)]
}

test "a member that fails as the other recovers causes no downtime" {
  expect down_in([group([out([(10, 20)]), out([(20, 30)])])], period).seconds() == 0
}

test "only the part of an outage that's inside the period counts" {
  api = group([out([(-50, 5), (95, 150), (200, 300)])])
  expect down_in([api], period).spans == [span(0, 5), span(95, 100)]
}

test "with no groups, there is no downtime" { expect down_in([], period).seconds() == 0 }

test "maintenance needs the whole notice period before its window starts" {
  on_time = assess([group([out([(30, 40)], [notice(20, 30, 40)])])], period, allowance)
  expect on_time.excused.spans == [span(30, 40)] and on_time.unplanned.seconds() == 0

  late = assess([group([out([(30, 40)], [notice(each(21, 35, 99), 30, 40)])])], period, allowance)
  expect late.excused.seconds() == 0 and late.unplanned.spans == [span(30, 40)]
}

test "windows are merged only with those that are in time for the same plans" {
  outages = [Outage { incident: "work", span: span(30, 70) }]
  notices: List<Notice> = [
    notice(10, 30, 40),
    notice(21, 40, 50),
    notice(40, 50, 60),
    notice(51, 60, 70),
  ]
  api = Frozen.of(Component(outages, each(notices, notices.reversed()), [0, 10, 20]))
  (period_asked, excused_until) = each((0, 70), (10, 60), (20, 40))
  groups = [Frozen.of(Group([api], period_asked))]
  expect assess(groups, period, 100).excused.spans == [span(30, excused_until)]
}

test "maintenance that starts early or overruns its window is downtime" {
  result = assess([group([out([(25, 45)], [notice(0, 30, 40)])])], period, allowance)
  expect result.excused.spans == [span(30, 40)]
  expect result.unplanned.spans == [span(25, 30), span(40, 45)]
}

test "only time really down uses the allowance, and what's beyond it is downtime" {
  api = out([(10, 25), (60, 70)], [notice(0, 10, 90)])
  result = assess([group([api])], period, allowance)
  expect result.excused.spans == [span(10, 25), span(60, 65)]
  expect result.over_allowance.spans == [span(65, 70)]
}

test "last month's part of a window doesn't use this month's allowance" {
  result = assess([group([out([(-30, 15)], [notice(-90, -30, 15)])])], period, allowance)
  expect result.excused.spans == [span(0, 15)]
}

test "maintenance doesn't hide a failure elsewhere, and that doesn't use the allowance" {
  groups = [group([out([(10, 40)], [notice(0, 10, 40)])]), group([out([(20, 30)])])]
  result = assess(groups, period, allowance)
  expect result.unplanned.spans == [span(20, 30)]
  expect result.excused.spans == [span(10, 20), span(30, 40)]
}

test "a group's downtime is excused only while every member's is announced" {
  pair = group([out([(10, 40)], [notice(0, 10, 40)]), out([(20, 30)], [notice(0, 25, 30)])])
  result = assess([pair], period, allowance)
  expect result.unplanned.spans == [span(20, 25)]
  expect result.excused.spans == [span(25, 30)]
}

test "a failure that redundancy covers doesn't spoil maintenance elsewhere" {
  groups = [group([out([(10, 20)], [notice(0, 10, 20)])]), group([out([(0, 50)]), out([])])]
  expect assess(groups, period, allowance).excused.spans == [span(10, 20)]
}

test "the total is failures, overruns and maintenance beyond the allowance" {
  groups = [group([out([(10, 45)], [notice(0, 10, 40)])]), group([out([(42, 50)])])]
  expect assess(groups, period, allowance).seconds() == 20
  expect assess(groups, period, 0).seconds() == 40
}

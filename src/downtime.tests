const period = Span { start: 0, end: 100 }

fn span(start: Second, end: Second) -> Span { Span { start, end } }

fn out(times: [(Second, Second)]) -> Component {
  Component(times.map(((start, end)) => Outage { incident: "", span: span(start, end) }))
}

fn group(members: [Component]) -> Group { Group { members: members.map(one => Frozen.of(one)) } }

test "a second counts once, however many components failed" {
  groups = [group([out([(10, 30), (10, 30)])]), group([out([(20, 40)])])]
  expect down_in(groups, period).spans == [span(10, 40)]
}

test "a redundant group is down only while all its members are" {
  trio = group([out([(10, 50)]), out([(20, 60)]), out([(0, 25), (45, 70)])])
  expect down_in([trio], period).spans == [span(20, 25), span(45, 50)]
}

test "a member that fails as the other recovers causes no downtime" {
  expect down_in([group([out([(10, 20)]), out([(20, 30)])])], period).seconds() == 0
}

test "only the part of an outage that's inside the period counts" {
  api = group([out([(-50, 5), (95, 150), (200, 300)])])
  expect down_in([api], period).spans == [span(0, 5), span(95, 100)]
}

test "a customer who depends on nothing is never down" { expect down_in([], period).seconds() == 0 }

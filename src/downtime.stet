// Works out when one customer was down in one period.
import ./spans { Second, Span, SpanSet }

pub data Outage { incident: Text, span: Span }

// What happened to one component. `down` is worked out once, for all who depend on it.
pub type Component { pub readonly outages: List<Outage>, down: SpanSet }
  claim every second: Int { @down.has(second) == is_out(@outages, second) }

pub fn Component.new(take outages: List<Outage>) -> Component {
  claim result.outages == old outages

  down = SpanSet.of(outages.map(outage => outage.span))
  Component { outages, down }
}

// Components that stand in for each other. One with no stand-in is a group of one.
pub data Group { members: List<Frozen<Component>> } where members.size > 0

spec fn is_out(outages: [Outage], second: Int) -> Bool {
  any outage in outages { outage.span.has(second) }
}

// A redundant group is down only while all its members are down.
pub spec fn Group.is_down(self, second: Int) -> Bool {
  every member in @members { is_out(member.outages, second) }
}

// A customer is down while any group that they depend on is.
pub spec fn is_down(groups: [Group], second: Int) -> Bool {
  any group in groups { group.is_down(second) }
}

fn Group.down_in(self, period: Span) -> SpanSet {
  claim every second: Int {
    result.has(second) == (period.has(second) and @is_down(second))
  }

  var down = SpanSet.of([period])
  for at, member in @members {
    invariant every second: Int {
      down.has(second)
        == (period.has(second) and every done in @members[..at] { is_out(done.outages, second) })
    }

    down = down.intersection(member.down)
  }

  down
}

pub fn down_in(groups: [Group], period: Span) -> SpanSet {
  claim every second: Int {
    result.has(second) == (period.has(second) and is_down(groups, second))
  }

  var down = List<Span>()
  for at, group in groups {
    invariant every second: Int {
      spans.covers(down, second) == (period.has(second) and is_down(groups[..at], second))
    }

    down.extend(group.down_in(period).spans)
  }

  SpanSet.of(down)
}

// Helpers for the tests that build components, groups and phases by hand, with no records. Times
// are small numbers of seconds.
import ./components { Component }
import ./credit { Money, Tier }
import ./events { Notice, Outage }
import ./groups { Catalog, Group, Members }
import ./phases { Phase, Plan }
import ./spans { Second, SecondCount, Span }

// These are the terms unless a test gives its own.
pub const min_notice = 10
pub const allowance = 20

pub fn span(start: Second, end: Second) -> Span { Span { start, end } }

pub fn outage(start: Second, end: Second, incident: Str = "work") -> Outage {
  Outage { incident, span: span(start, end) }
}

pub fn notice(sent: Second, start: Second, end: Second) -> Notice {
  Notice { sent, window: span(start, end) }
}

pub fn component(
  outages: [Outage],
  notices: [Notice] = [],
  notice_periods: [Int] = [min_notice],
) -> Frozen<Component> {
  Frozen.of(Component(outages, notices, notice_periods))
}

pub fn group(members: Members, notice_period: SecondCount = min_notice) -> Frozen<Group> {
  var catalog = Catalog(Map.of_pairs([(Text("group"), members)]))
  catalog.group("group", notice_period)
}

// A component that has no stand-in.
pub fn alone(
  outages: [Outage],
  notices: [Notice] = [],
  notice_period: SecondCount = min_notice,
) -> Frozen<Group> {
  group([component(outages, notices, [notice_period])], notice_period)
}

pub fn plan(name: Str = "basic", tiers: [Tier] = [], allowed: SecondCount = allowance) -> Plan {
  Plan { name, tiers, allowance: allowed }
}

pub fn phase(
  start: Second,
  end: Second,
  groups: [Frozen<Group>],
  terms: Plan = plan(),
  monthly_fee: Money = 80,
) -> Phase {
  Phase { span: span(start, end), plan: Frozen.of(terms), monthly_fee, groups }
}

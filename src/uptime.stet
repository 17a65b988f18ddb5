// The library's entry point: from a provider's records to each customer's statement for a month.
import time
import ./account { Account, Statement }
import ./downtime { Component, Group, Notice, Outage, Terms }
import ./records { Customer, Records, Time }
import ./spans { Second, Span }

// Names that don't fit together. They're refused, since a misspelled one would hide downtime.
pub type Problem =
  | repeated_name(Text)
  | repeated_customer(Text)
  | unknown_component(name: Text, place: Text)
  | unknown_dependency(name: Text, customer: Text)
  | unknown_plan(name: Text, customer: Text)

pub Problem is Shown {
  fn text(self) -> Text {
    match self {
      :repeated_name(name) => "more than one component or group is called \"{name}\""
      :repeated_customer(id) => "more than one customer is called \"{id}\""
      :unknown_component(name, place) => "{place}: there's no component \"{name}\""
      :unknown_dependency(name, id) => "customer {id}: there's no component or group \"{name}\""
      :unknown_plan(name, id) => "customer {id}: there's no plan \"{name}\""
    }
  }
}

// One statement for each customer, in the order that they're listed.
pub fn statements(supplied: Records, month: time.YearMonth) -> List<Statement> {
  period = period_of(month)
  accounts(supplied).map(one => one.statement(period))
}

// The calendar month in UTC.
pub fn period_of(month: time.YearMonth) -> Span {
  start = month.first_day().start_of_day().seconds()
  Span { start, end: start + time.days_in_month(month.year, month.month) * 24 * 3600 }
}

// Checks all the names, and links each customer to the components that they depend on.
pub fn accounts(supplied: Records) -> List<Account> {
  groups = groups_by_name(supplied)
  var seen = Set<Text>(), found = List<Account>()
  for customer in supplied.customers {
    if seen.has(customer.id) { fail Problem.repeated_customer(customer.id) }
    seen.add(customer.id)
    found.push(account_of(customer, supplied, groups))
  }

  found
}

fn account_of(customer: Customer, supplied: Records, groups: Map<Text, Group>) -> Account {
  plan =
    supplied.plans.get(customer.plan) else fail Problem.unknown_plan(customer.plan, customer.id)
  var needed = List<Group>()
  for name in customer.depends_on {
    needed.push(groups.get(name) else fail Problem.unknown_dependency(name, customer.id))
  }

  Account {
    customer: customer.id,
    fee: customer.monthly_fee,
    tiers: plan.tiers,
    terms: Terms { min_notice: plan.min_notice.seconds, allowance: plan.monthly_allowance.seconds },
    groups: needed,
  }
}

// All that a customer can depend on: each component alone, and each redundant group.
fn groups_by_name(supplied: Records) -> Map<Text, Group> {
  components = components_by_name(supplied)
  var groups = Map<Text, Group>()
  for name, component in components { groups[name] = Group { members: [component] } }
  for name, member_names in supplied.redundant_groups {
    if groups.has(name) { fail Problem.repeated_name(name) }
    var members = List<Frozen<Component>>()
    for member in member_names {
      members.push(
        components.get(member) else fail Problem.unknown_component(member, "group {name}")
      )
    }

    groups[name] = Group { members }
  }

  groups
}

data History { outages: List<Outage> = [], notices: List<Notice> = [] }

fn components_by_name(supplied: Records) -> Map<Text, Frozen<Component>> {
  var histories = Map<Text, History>()
  for name in supplied.components {
    if histories.has(name) { fail Problem.repeated_name(name) }
    histories[name] = History {}
  }

  for at, outage in supplied.outages {
    edit history = histories.get(outage.component)
      else fail Problem.unknown_component(outage.component, "outages[{at}]")
    history.outages.push(Outage { incident: outage.incident, span: span(outage.start, outage.end) })
  }

  for at, notice in supplied.notices {
    window = span(notice.start, notice.end)
    for name in notice.components {
      edit history = histories.get(name) else fail Problem.unknown_component(name, "notices[{at}]")
      history.notices.push(Notice { sent: second(notice.sent), window })
    }
  }

  var components = Map<Text, Frozen<Component>>()
  for name, history in histories {
    components[name] = Frozen.of(Component(history.outages, history.notices))
  }

  components
}

fn span(start: Time, end: Time) -> Span {
  require start <= end

  Span { start: second(start), end: second(end) }
}

fn second(at: Time) -> Second { at.to_parts().0 }

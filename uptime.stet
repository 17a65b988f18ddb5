// The library's entry point: from a provider's records to each customer's statement for a month.

pub module

import time
import ./account { Account, Statement }
import ./alike
import ./components { Component }
import ./contracts { Stretch, second }
import ./events { Notice, Outage }
import ./groups { Group, Members }
import ./proofs/linked {
  are_groups_of, are_members, are_members_by_name, are_notices_of, are_outages_of, is_account_of,
  is_component, is_group,
}
import ./phases { Phase, Plan }
import ./records { Customer, Extension, Name, Names, Records, Time, has_no_repeats, lists }
import ./spans { Period, Span }

// Names, times or tiers that can't be what was meant. A slip in one would change what's paid.
pub type Problem =
  | repeated_name(Text)
  | repeated_customer(Text)
  | padded_id(place: Text)
  | unknown_component(name: Text, place: Text)
  | unknown_dependency(name: Text, customer: Text)
  | unknown_plan(name: Text, customer: Text)
  | listed_twice(name: Text, place: Text)
  | no_dependencies(customer: Text)
  | unnamed_group
  | unnamed_plan
  | tier_too_low(plan: Text)
  | out_of_order(customer: Text)
  | empty_change(customer: Text)
  | extension_not_later(place: Text)
  | extension_sent_earlier(place: Text)

pub Problem is Shown {
  fn text(self) -> Text {
    match self {
      :repeated_name(name) => "more than one component or group is called \"{name}\""
      :repeated_customer(id) => "more than one customer is called \"{id}\""
      :padded_id(place) => "{place}: the id begins or ends with a blank, which may be invisible"
      :unknown_component(name, place) => "{place}: there's no component \"{name}\""
      :unknown_dependency(name, id) => "customer {id}: there's no component or group \"{name}\""
      :unknown_plan(name, id) => "customer {id}: there's no plan \"{name}\""
      :listed_twice(name, place) => "{place}: \"{name}\" is listed twice"
      :no_dependencies(id) => "customer {id}: depends on nothing"
      :unnamed_group => "a group has an empty name"
      :unnamed_plan => "a plan has an empty name"
      :tier_too_low(plan) =>
        "plan {plan}: a tier's below is a percentage, such as 99.9, and must be more than 1"
      :out_of_order(id) => "customer {id}: start, changes and end must be in strict time order"
      :empty_change(id) => "customer {id}: a change must give a plan, monthly_fee or depends_on"
      :extension_not_later(place) => "{place}: must end later than the end that it replaces"
      :extension_sent_earlier(place) => "{place}: sent before the notice or an earlier extension"
    }
  }
}

// One statement for each customer whose contract covers any of the month, in the order they're
// listed.
pub fn statements(supplied: Records, month: time.YearMonth) -> List<Statement> fails Problem {
  claim succeeds == supplied.are_acceptable()
  claim if succeeds {
    accounts(supplied, period_of(month)) returns found
      and result.size == found.size
      and every at, one in found { identical(result[at], one.statement()) }
  }

  // In the records' own terms, no downtime is lost or made up, and only announced work is excused.
  claim if succeeds {
    every at, customer in linked.served(supplied.customers, period_of(month)) {
      linked.is_fair(result[at].timeline, period_of(month), customer, supplied)
    }
  }

  period = period_of(month)
  found = accounts(supplied, period)
  spec served = linked.served(supplied.customers, period)
  var all = List<Statement>()
  for at, one in found {
    invariant all.size == at and every i in 0..at { identical(all[i], found[i].statement()) }

    statement = one.statement()
    proof linked.timeline_is_fair(statement.timeline, period, one, served[at], supplied)
    all.push(statement)
  }

  all
}

// The calendar month in UTC.
pub fn period_of(month: time.YearMonth) -> Period {
  claim result.start == month.first_day().day_number() * 86_400
  claim result.end == (month.last_day().day_number() + 1) * 86_400

  start = month.first_day().start_of_day().seconds()
  Span { start, end: start + time.days_in_month(month.year, month.month) * 24 * 3600 }
}

// No second falls between two months, or is billed in both.
pub proof fn months_meet(month: time.YearMonth, next: time.YearMonth) {
  require next.year * 12 + next.month == month.year * 12 + month.month + 1
  claim period_of(month).end == period_of(next).start
}

// Checks all the records, and links each customer to what happened to their components in the
// period. A customer whose contract covers none of it has no account.
pub fn accounts(supplied: Records, period: Period) -> List<Account> fails Problem {
  spec served = linked.served(supplied.customers, period)
  claim succeeds == supplied.are_acceptable()
  claim if succeeds {
    result.size == served.size and every at, customer in served {
      is_account_of(result[at], customer, supplied) and result[at].period == period
    }
  }

  refuse_slips(supplied)
  members = members_by_name(supplied, period)
  plans = plans_by_name(supplied)
  var groups = Groups()
  var seen = Set<Text>(), found = List<Account>()
  for at, customer in supplied.customers {
    invariant every id: Text {
      seen.has(id) == any done in supplied.customers[..at] { done.id == id }
    }

    invariant every j in 0..at {
      every i in 0..j { supplied.customers[i].id != supplied.customers[j].id }
    }

    // The accounts are in their customers' order.
    invariant found.size == linked.served(supplied.customers[..at], period).size

    // And each holds what the records say about its own customer.
    invariant every i, done in linked.served(supplied.customers[..at], period) {
      is_account_of(found[i], done, supplied) and found[i].period == period
    }

    // A group's number means the same in every account.
    invariant are_self_numbered(groups)
      and every one in found { alike.is_numbered(one.contract, groups.values()) }

    if seen.has(customer.id) { fail Problem.repeated_customer(customer.id) }
    seen.add(customer.id)
    check_contract(customer, supplied, members)
    if account_of(customer, supplied, period, plans, members, edit groups) is some(one) {
      found.push(one)
    }
  }

  alike.share_downtime(edit found, proof_only(groups.values()))
  found
}

// A repeated name, a padded id or an empty list most likely stands where another name was meant, an
// extension that's out of order where another time was, and a promise of 0.999% where 99.9% was.
fn refuse_slips(supplied: Records) {
  claim succeeds == supplied.has_no_slips()

  if supplied.plans.has("") { fail Problem.unnamed_plan }
  for name, plan in supplied.plans {
    if plan.tiers.any(tier => tier.below <= 1) { fail Problem.tier_too_low(name) }
  }

  for group, members in supplied.redundant_groups {
    if group == "" { fail Problem.unnamed_group }
    if first_repeat(members) is some(name) { fail Problem.listed_twice(name, "group {group}") }
  }

  for at, customer in supplied.customers {
    if records.is_padded(customer.id) { fail Problem.padded_id("customers[{at}]") }
    refuse_slip_in_needs(customer.depends_on, customer.id)
    for change in customer.changes else [] {
      if change.depends_on is some(names) { refuse_slip_in_needs(names, customer.id) }
    }
  }

  for at, notice in supplied.notices {
    if first_repeat(notice.components) is some(name) {
      fail Problem.listed_twice(name, "notices[{at}]")
    }

    refuse_slip_in_extensions(notice, at)
  }
}

fn refuse_slip_in_extensions(notice: records.Notice, position: Int) {
  claim succeeds == notice.is_in_order()

  var last = Extension { sent: notice.sent, end: notice.end }
  for at, next in notice.extensions else [] {
    if second(next.end) <= second(last.end) {
      fail Problem.extension_not_later("notices[{position}].extensions[{at}]")
    }

    if second(next.sent) < second(last.sent) {
      fail Problem.extension_sent_earlier("notices[{position}].extensions[{at}]")
    }

    last = next
  }
}

fn refuse_slip_in_needs(names: [Name], id: Str) {
  claim succeeds == (names.size > 0 and has_no_repeats(names))

  if names.is_empty() { fail Problem.no_dependencies(id) }
  if first_repeat(names) is some(name) { fail Problem.listed_twice(name, "customer {id}") }
}

fn first_repeat(names: [Name]) -> Name? {
  claim (result is none) == has_no_repeats(names)

  var seen = Set<Str>()
  for at, name in names {
    invariant every key: Text { seen.has(key) == lists(names[..at], key) }

    if seen.has(name) { return name }
    seen.add(name)
  }

  none
}

// All of it is checked, and not just what's in force in the period.
fn check_contract(customer: Customer, supplied: Records, members: Map<Text, Members>) {
  proved require every name: Text { members.has(name) == supplied.knows(name) }
  claim succeeds == supplied.can_serve(customer)

  id = customer.id
  if not contracts.is_in_order(customer) { fail Problem.out_of_order(id) }
  check_plan(customer.plan, id, supplied)
  check_needs(customer.depends_on, id, members)
  for change in customer.changes else [] {
    if change.plan is none and change.monthly_fee is none and change.depends_on is none {
      fail Problem.empty_change(id)
    }

    if change.plan is some(plan) { check_plan(plan, id, supplied) }
    if change.depends_on is some(names) { check_needs(names, id, members) }
  }
}

fn check_plan(name: Str, id: Str, supplied: Records) {
  if not supplied.plans.has(name) { fail Problem.unknown_plan(name, id) }
}

fn check_needs(names: [Name], id: Str, members: Map<Text, Members>) {
  claim succeeds == every name in names { members.has(name) }

  for name in names {
    if not members.has(name) { fail Problem.unknown_dependency(name, id) }
  }
}

// The groups that have been needed so far, by name and notice period. Accounts share them, so that
// a component's records aren't gone through again for each customer.
type Groups = Map<(Text, Int), Frozen<Group>>

// A group's number is its position.
spec fn are_self_numbered(groups: Groups) -> Bool {
  every at, group in groups.values() { group.number == at }
}

spec fn has_grown(after: Groups, before: Groups) -> Bool {
  are_self_numbered(after)
    and after.size >= before.size
    and every at, group in before.values() { identical(after.values()[at], group) }
}

fn account_of(
  customer: Customer,
  supplied: Records,
  period: Period,
  plans: Map<Text, Frozen<Plan>>,
  members: Map<Text, Members>,
  edit groups: Groups,
) -> Account? {
  proved require supplied.can_serve(customer), linked.are_plans_by_name(plans, supplied)
  proved require are_members_by_name(members, supplied, period),
    are_groups_of(groups, supplied, period)
  proved require are_self_numbered(groups)
  claim are_groups_of(groups, supplied, period)
  claim has_grown(groups, old groups)
  claim if result is some(one) { alike.is_numbered(one.contract, groups.values()) }
  claim (result is not none) == linked.is_served(customer, period)
  claim if result is some(one) {
    is_account_of(one, customer, supplied) and one.period == period
  }

  stretches = contracts.stretches(customer, period)
  if stretches.is_empty() { return none }
  spec (first, last) = (stretches[0].span, stretches[stretches.size - 1].span)
  prove period.has(first.start) and customer.covers(first.start) and period.has(last.end - 1)
  var contract = List<Phase>()
  for at, stretch in stretches {
    invariant contract.size == at and are_groups_of(groups, supplied, period)
    invariant has_grown(groups, old groups) and alike.is_numbered(contract, groups.values())
    invariant every i in 0..at {
      contract[i].span == stretches[i].span
        and linked.is_phase_of(contract[i], stretches[i].terms, supplied, period)
    }

    proof contracts.terms_are_known(
      customer,
      customer.listed_changes(),
      supplied,
      stretch.span.start,
    )
    contract.push(phase_of(stretch, supplied, period, plans, members, edit groups))
  }

  Account(customer.id, period, contract)
}

fn phase_of(
  stretch: Stretch,
  supplied: Records,
  period: Period,
  plans: Map<Text, Frozen<Plan>>,
  members: Map<Text, Members>,
  edit groups: Groups,
) -> Phase {
  proved require stretch.terms.are_known(supplied), linked.are_plans_by_name(plans, supplied)
  proved require are_members_by_name(members, supplied, period),
    are_groups_of(groups, supplied, period)
  proved require are_self_numbered(groups)
  claim are_groups_of(groups, supplied, period)
  claim has_grown(groups, old groups) and alike.are_numbered(result.groups, groups.values())
  claim result.span == stretch.span and linked.is_phase_of(result, stretch.terms, supplied, period)

  terms = stretch.terms
  min_notice = supplied.plans[terms.plan].min_notice.seconds
  var needed = List<Frozen<Group>>()
  for name in terms.depends_on {
    components = members[name]
    number = groups.size
    needed.push(
      groups.get_or_insert_by(
        (name, min_notice),
        () => Frozen.of(Group(components, min_notice, number)),
      )
    )
  }

  Phase {
    span: stretch.span,
    plan: plans[terms.plan],
    monthly_fee: terms.monthly_fee,
    groups: needed,
  }
}

// Accounts share these too.
fn plans_by_name(supplied: Records) -> Map<Text, Frozen<Plan>> {
  claim linked.are_plans_by_name(result, supplied)

  var found = Map<Text, Frozen<Plan>>()
  for name, plan in supplied.plans {
    found[name] =
      Frozen.of(Plan { name, tiers: plan.tiers, allowance: plan.monthly_allowance.seconds })
  }

  found
}

// All that a customer can depend on: each component alone, and each redundant group.
fn members_by_name(supplied: Records, period: Period) -> Map<Text, Members> {
  proved require every notice in supplied.notices { notice.is_in_order() }
  claim succeeds == (supplied.components_fit() and supplied.groups_fit())
  claim if succeeds { are_members_by_name(result, supplied, period) }

  components = components_by_name(supplied, period)
  var found = Map<Text, Members>()
  for name, component in components {
    invariant every key: Text {
      found.has(key) == (components.has(key) and not _rest.has(key))
    }

    invariant every key, members in found {
      members.size == 1 and is_component(members[0], key, supplied, period)
    }

    found[name] = [component]
  }

  for name, member_names in supplied.redundant_groups {
    invariant every key: Text {
      found.has(key)
        == (components.has(key) or (supplied.redundant_groups.has(key) and not _rest.has(key)))
    }

    invariant every key, members in supplied.redundant_groups {
      _rest.has(key)
        or (not components.has(key) and every member in members { components.has(member) })
    }

    invariant every key, members in found {
      if components.has(key) {
        members.size == 1 and is_component(members[0], key, supplied, period)
      } else {
        are_members(members, supplied.members_of(key), supplied, period)
      }
    }

    if found.has(name) { fail Problem.repeated_name(name) }
    found[name] = members_of(name, member_names, components)
  }

  found
}

fn members_of(name: Str, member_names: Names, components: Map<Text, Frozen<Component>>) -> Members {
  claim succeeds == every member in member_names { components.has(member) }
  claim if succeeds {
    result.size == member_names.size
      and every at, member in member_names { identical(components.get(member), some(result[at])) }
  }

  var members = List<Frozen<Component>>()
  for member in member_names {
    members.push(components.get(member) else fail Problem.unknown_component(member, "group {name}"))
  }

  members
}

fn components_by_name(supplied: Records, period: Period) -> Map<Text, Frozen<Component>> {
  proved require every notice in supplied.notices { notice.is_in_order() }
  claim succeeds == supplied.components_fit()
  claim if succeeds {
    every name: Text { result.has(name) == lists(supplied.components, name) }
  }

  claim if succeeds {
    every name, component in result { is_component(component, name, supplied, period) }
  }

  declared = declared_names(supplied.components)
  outages = outages_by_component(supplied.outages, declared, period)
  notices = notices_by_component(supplied.notices, declared, period)
  notice_periods = supplied.plans.map((_, plan) => plan.min_notice.seconds).sorted()
  var components = Map<Text, Frozen<Component>>()
  for name in supplied.components {
    components[name] = Frozen.of(Component(outages[name], notices[name], notice_periods))
  }

  components
}

fn declared_names(names: [Name]) -> Set<Text> {
  claim succeeds == has_no_repeats(names)
  claim if succeeds {
    every name: Text { result.has(name) == lists(names, name) }
  }

  if first_repeat(names) is some(name) { fail Problem.repeated_name(name) }
  var declared = Set<Text>()
  for name in names { declared.add(name) }

  declared
}

fn outages_by_component(
  all: [records.Outage],
  declared: Set<Text>,
  period: Period,
) -> Map<Text, List<Outage>> {
  claim succeeds == every listed in all { declared.has(listed.component) }
  claim if succeeds {
    every name: Text { result.has(name) == declared.has(name) }
  }

  claim if succeeds {
    every name, outages in result { are_outages_of(outages, name, all, period) }
  }

  var found = Map<Text, List<Outage>>()
  for name in declared { found[name] = [] }
  for at, listed in all {
    edit outages = found.get(listed.component)
      else fail Problem.unknown_component(listed.component, "outages[{at}]")
    outage = Outage { incident: listed.incident, span: span(listed.start, listed.end) }
    if outage.span.reaches_into(period) { outages.push(outage) }
  }

  found
}

fn notices_by_component(
  all: [records.Notice],
  declared: Set<Text>,
  period: Period,
) -> Map<Text, List<Notice>> {
  proved require every listed in all { listed.is_in_order() }
  claim succeeds == every listed in all {
    every name in listed.components { declared.has(name) }
  }

  claim if succeeds {
    every name: Text { result.has(name) == declared.has(name) }
  }

  claim if succeeds {
    every name, notices in result { are_notices_of(notices, name, all, period) }
  }

  var found = Map<Text, List<Notice>>()
  for name in declared { found[name] = [] }
  for at, listed in all {
    invariant every name: Text { found.has(name) == declared.has(name) }
    invariant every name, notices in found { are_notices_of(notices, name, all[..at], period) }

    wanted = announcements(listed, period)
    spec before = found
    for done, name in listed.components {
      invariant every key: Text { found.has(key) == declared.has(key) }
      invariant every key in listed.components[..done] { declared.has(key) }
      invariant every key, notices in found {
        every one: Notice {
          notices.has(one)
            == (before[key].has(one) or (wanted.has(one) and lists(listed.components[..done], key)))
        }
      }

      edit notices = found.get(name) else fail Problem.unknown_component(name, "notices[{at}]")
      notices.extend(wanted)
    }

    prove every name, notices in found { are_notices_of(notices, name, all[..at + 1], period) } by {
      linked.notice_is_added(before[name], notices, wanted, name, all, at, period)
    }
  }

  found
}

// Each extension announces the window afresh, from its start to the new end. So it's judged by when
// it was sent itself, and a late one takes nothing from what was announced before.
fn announcements(listed: records.Notice, period: Period) -> List<Notice> {
  proved require listed.is_in_order()
  claim linked.has_versions(result, listed, period)
  claim every notice in result { linked.is_version(notice, listed, period) }

  incident = listed.incident.map(name => Frozen.of(Text(name)))
  var found = List<Notice>()
  found.push(Notice { sent: second(listed.sent), window: span(listed.start, listed.end), incident })
  for one in listed.extensions else [] {
    found.push(Notice { sent: second(one.sent), window: span(listed.start, one.end), incident })
  }

  found.retain(notice => notice.window.reaches_into(period))
  found
}

fn span(start: Time, end: Time) -> Span {
  require start <= end

  Span { start: second(start), end: second(end) }
}

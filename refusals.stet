// Why records are refused, and in what words. The only other refusals are of a value that doesn't
// fit its own type in records.stet.
import json
import ./contracts { second }
import ./records { Customer, Extension, Name, Records, Time, has_no_repeats, lists }

// Names, times or tiers that can't be what was meant. A slip in one would change what's paid.
pub type Problem =
  | repeated_name(Text)
  | repeated_customer(Text)
  | padded_id(place: Text)
  | unknown_component(name: Text, place: Text)
  | unknown_dependency(name: Text, customer: Text)
  | unknown_plan(name: Text, customer: Text)
  | listed_twice(name: Text, place: Text)
  | no_dependencies(customer: Text)
  | unnamed_group
  | unnamed_plan
  | tier_too_low(plan: Text)
  | out_of_order(customer: Text)
  | empty_change(customer: Text)
  | extension_not_later(place: Text)
  | extension_sent_earlier(place: Text)

const below_rule: LogLine = "is a percentage, such as 99.9, and must be more than 1"

pub Problem is Shown {
  fn text(self) -> Text {
    match self {
      :repeated_name(name) => "more than one component or group is called \"{name}\""
      :repeated_customer(id) => "more than one customer is called \"{id}\""
      :padded_id(place) => "{place}: the id begins or ends with a blank, which may be invisible"
      :unknown_component(name, place) => "{place}: there's no component \"{name}\""
      :unknown_dependency(name, id) => "customer {id}: there's no component or group \"{name}\""
      :unknown_plan(name, id) => "customer {id}: there's no plan \"{name}\""
      :listed_twice(name, place) => "{place}: \"{name}\" is listed twice"
      :no_dependencies(id) => "customer {id}: depends on nothing"
      :unnamed_group => "a group has an empty name"
      :unnamed_plan => "a plan has an empty name"
      :tier_too_low(plan) => "plan {plan}: a tier's below {below_rule}"
      :out_of_order(id) => "customer {id}: start, changes and end must be in strict time order"
      :empty_change(id) => "customer {id}: a change must give a plan, monthly_fee or depends_on"
      :extension_not_later(place) => "{place}: must end later than the end that it replaces"
      :extension_sent_earlier(place) => "{place}: sent before the notice or an earlier extension"
    }
  }
}

// Fails with the first problem that it finds, so the order here decides which one is reported. All
// of the records are checked, whichever month they're about.
pub fn check(supplied: Records) fails Problem {
  claim succeeds == supplied.are_acceptable()

  refuse_slips(supplied)
  components = declared_components(supplied.components)
  check_outages_and_notices(supplied, components)
  check_groups(supplied, components)
  check_customers(supplied, components)
}

// A repeated name, a padded id or an empty list most likely stands where another name was meant, an
// extension that's out of order where another time was, and a promise of 0.999% where 99.9% was.
fn refuse_slips(supplied: Records) {
  claim succeeds == supplied.has_no_slips()

  if supplied.plans.has("") { fail Problem.unnamed_plan }
  for name, plan in supplied.plans {
    if plan.tiers.any(tier => tier.below <= 1) { fail Problem.tier_too_low(name) }
  }

  for group, members in supplied.redundant_groups {
    if group == "" { fail Problem.unnamed_group }
    if first_repeat(members) is some(name) { fail Problem.listed_twice(name, "group {group}") }
  }

  for at, customer in supplied.customers {
    if records.is_padded(customer.id) { fail Problem.padded_id("customers[{at}]") }
    refuse_slip_in_needs(customer.depends_on, customer.id)
    for change in customer.changes else [] {
      if change.depends_on is some(names) { refuse_slip_in_needs(names, customer.id) }
    }
  }

  for at, notice in supplied.notices {
    if first_repeat(notice.components) is some(name) {
      fail Problem.listed_twice(name, "notices[{at}]")
    }

    refuse_slip_in_extensions(notice, at)
  }
}

fn refuse_slip_in_extensions(notice: records.Notice, position: Int) {
  claim succeeds == notice.is_in_order()

  var last = Extension { sent: notice.sent, end: notice.end }
  for at, next in notice.extensions else [] {
    if second(next.end) <= second(last.end) {
      fail Problem.extension_not_later("notices[{position}].extensions[{at}]")
    }

    if second(next.sent) < second(last.sent) {
      fail Problem.extension_sent_earlier("notices[{position}].extensions[{at}]")
    }

    last = next
  }
}

fn refuse_slip_in_needs(names: [Name], id: Str) {
  claim succeeds == (names.size > 0 and has_no_repeats(names))

  if names.is_empty() { fail Problem.no_dependencies(id) }
  if first_repeat(names) is some(name) { fail Problem.listed_twice(name, "customer {id}") }
}

fn first_repeat(names: [Name]) -> Name? {
  claim (result is none) == has_no_repeats(names)

  // Most lists have one name, and aren't worth making a set for.
  if names.size < 2 { return none }
  var seen = Set<Str>()
  for at, name in names {
    invariant every key: Text { seen.has(key) == lists(names[..at], key) }

    if not seen.add(name) { return name }
  }

  none
}

spec fn is_set_of(set: Set<Str>, names: [Name]) -> Bool {
  every name: Text { set.has(name) == lists(names, name) }
}

fn declared_components(names: [Name]) -> Set<Str> {
  claim succeeds == has_no_repeats(names)
  claim if succeeds { is_set_of(result, names) }

  var declared = Set<Str>()
  for at, name in names {
    invariant is_set_of(declared, names[..at])

    if not declared.add(name) { fail Problem.repeated_name(name) }
  }

  declared
}

fn check_outages_and_notices(supplied: Records, components: Set<Str>) {
  proved require has_no_repeats(supplied.components), is_set_of(components, supplied.components)
  claim succeeds == supplied.components_fit()

  for at, outage in supplied.outages {
    if not components.has(outage.component) {
      fail Problem.unknown_component(outage.component, "outages[{at}]")
    }
  }

  for at, notice in supplied.notices {
    for name in notice.components {
      if not components.has(name) { fail Problem.unknown_component(name, "notices[{at}]") }
    }
  }
}

fn check_groups(supplied: Records, components: Set<Str>) {
  proved require is_set_of(components, supplied.components)
  claim succeeds == supplied.groups_fit()

  for group, members in supplied.redundant_groups {
    if components.has(group) { fail Problem.repeated_name(group) }
    for name in members {
      if not components.has(name) { fail Problem.unknown_component(name, "group {group}") }
    }
  }
}

fn check_customers(supplied: Records, components: Set<Str>) {
  proved require is_set_of(components, supplied.components)
  claim succeeds == supplied.customers_fit()

  var seen = Set<Str>()
  for at, customer in supplied.customers {
    invariant every id: Text {
      seen.has(id) == any done in supplied.customers[..at] { done.id == id }
    }

    if not seen.add(customer.id) { fail Problem.repeated_customer(customer.id) }
    check_contract(customer, supplied, components)
  }
}

fn check_contract(customer: Customer, supplied: Records, components: Set<Str>) {
  proved require is_set_of(components, supplied.components)
  claim succeeds == supplied.can_serve(customer)

  id = customer.id
  if not is_in_order(customer) { fail Problem.out_of_order(id) }
  check_plan(customer.plan, id, supplied)
  check_needs(customer.depends_on, id, supplied, components)
  for change in customer.changes else [] {
    if change.plan is none and change.monthly_fee is none and change.depends_on is none {
      fail Problem.empty_change(id)
    }

    if change.plan is some(plan) { check_plan(plan, id, supplied) }
    if change.depends_on is some(names) { check_needs(names, id, supplied, components) }
  }
}

fn is_in_order(customer: Customer) -> Bool {
  claim result == customer.is_in_order()

  var latest = customer.start
  for change in customer.changes else [] {
    if not follows(change.at, latest) { return false }
    latest = change.at
  }

  follows(customer.end else return true, latest)
}

fn follows(at: Time, earlier: Time?) -> Bool { second(at) > second(earlier else return true) }

fn check_plan(name: Str, id: Str, supplied: Records) {
  if not supplied.plans.has(name) { fail Problem.unknown_plan(name, id) }
}

fn check_needs(names: [Name], id: Str, supplied: Records, components: Set<Str>) {
  proved require is_set_of(components, supplied.components)
  claim succeeds == every name in names { supplied.knows(name) }

  for name in names {
    if not components.has(name) and not supplied.redundant_groups.has(name) {
      fail Problem.unknown_dependency(name, id)
    }
  }
}

// A `below` of 0.999999 or -1 isn't even a Percent, so it's refused as it's read, before `check`
// sees it. json's own message would hide the plan's name.
pub fn explained(take e: json.Error, source: [u8]) -> json.Error {
  is_below = e.path.contains(".tiers[") and e.path.ends_with("].below")
  if not (is_below and number_at(source, e.offset) is some(n) and n <= 1.0) { return e }
  json.Error { ..e, reason: below_rule }.with_logged_path("{e.path}")
}

const in_numbers = ascii_set("0123456789+-.eE")

fn number_at(source: [u8], offset: Size?) -> F64? {
  rest = try source.slice(try offset, source.size)
  rest[..rest.skip(0, in_numbers)].to_float()
}

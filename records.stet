// What the provider supplies. Each value checks itself here, and `are_acceptable`, at the end, says
// what else must hold of the names, tiers, contracts and extensions. refusals.stet checks that.

pub module

import json { Json }
import time
import unicode
import ./credit { Money, Tier }
import ./refusals

pub data Records {
  components: List<Name>,
  redundant_groups: Map<Text, Names> = Map(),
  plans: Map<Text, Plan>,
  customers: List<Customer>,
  outages: List<Outage>,
  notices: List<Notice> = [],
}

pub data Plan { min_notice: Length, monthly_allowance: Length, tiers: List<Tier> }

// `depends_on` names components and redundant groups, all of which the customer needs.
// The contract covers its `start` but not its `end`, and is open where one is absent.
pub data Customer {
  id: Name,
  plan: Name,
  monthly_fee: Money,
  depends_on: List<Name>,
  start: Time? = none,
  end: Time? = none,
  changes: List<Change>? = none,
}

// From `at` on, the values that are given replace the earlier ones, and the rest carry on.
pub data Change {
  at: Time,
  plan: Name? = none,
  monthly_fee: Money? = none,
  depends_on: List<Name>? = none,
}

// One incident may have many outages, on one component or several.
pub data Outage { incident: Name, component: Name, start: Time, end: Time }
  where start <= end, "ends before it starts"

// With an `incident`, it announces only that one's outages. With none, it announces any.
pub data Notice {
  components: Names,
  sent: Time,
  start: Time,
  end: Time,
  incident: Name? = none,
  extensions: List<Extension>? = none,
} where start <= end, "ends before it starts"

// Carries a notice's window on to a later `end`. It needs as much notice as the window itself.
pub data Extension { sent: Time, end: Time }

pub type Name = Text where not it.is_empty(), "can't be empty"
pub type Names = List<Name> where not it.is_empty(), "needs at least one component"

// Rounding a fraction either way could change a credit, so that's left to the provider.
pub type Time = time.Timestamp where it.to_parts().1 == 0, "must be a whole second"

// A length of time, written as 30m, 72h, 7d or 1h30m.
pub data Length { seconds: Int } where seconds >= 0

pub Length is Shown {
  fn text(self) -> Text { "{@seconds}s" }
}

pub Length is FromText {
  misfit = "must be a length of time in whole seconds, such as 90s, 30m, 72h or 7d"

  fn read(text: Str) -> Length? {
    duration = try time.parse_duration(text)
    if duration < 0s or duration.micros() % 1_000_000 != 0 { return none }
    Length { seconds: duration.seconds() }
  }
}

pub Records is Json

// An unknown field is refused, since a misspelled "notices" would silently excuse nothing.
pub fn from_json(source: [u8]) -> Records fails json.Error {
  json.decode_strict<Records>(source) catch e { fail refusals.explained(e, source) }
}

// A blank at either end can't be seen, so the name would pass for another.
internal fn is_padded(name: Str) -> Bool { unicode.trim_where(name, is_blank).size < name.size }

fn is_blank(c: Char) -> Bool {
  c.is_space() or c is '\u{200B}' | '\u{200C}' | '\u{200D}' | '\u{2060}' | '\u{FEFF}'
}

// Unlike `has`, this takes any text, even one that's no Name.
pub spec fn lists(names: [Name], name: Str) -> Bool {
  any listed in names { listed == name }
}

// The components that stand behind a name in `depends_on`.
pub spec fn Records.members_of(self, name: Text) -> [Text] {
  if @redundant_groups.get(name) is some(members) { members } else { [name] }
}

pub spec fn Customer.covers(self, second: Int) -> Bool {
  (if @start is some(start) { start.to_parts().0 <= second } else { true })
    and if @end is some(end) { second < end.to_parts().0 } else { true }
}

pub spec fn Customer.listed_changes(self) -> [Change] { @changes else [] }

// A time that's absent is in order with any other.
spec fn is_before(a: Time?, b: Time?) -> Bool {
  if a is some(early) and b is some(late) { early.to_parts().0 < late.to_parts().0 } else { true }
}

pub spec fn Customer.is_in_order(self) -> Bool {
  changes = @listed_changes()
  is_before(@start, @end)
    and (every change in changes { is_before(@start, change.at) and is_before(change.at, @end) })
    and every j in 0..changes.size {
      every i in 0..j { is_before(changes[i].at, changes[j].at) }
    }
}

pub spec fn Notice.listed_extensions(self) -> [Extension] { @extensions else [] }

// Every end that's been given for the window, with when it was sent. The first is the notice's own.
pub spec fn Notice.versions(self) -> [Extension] {
  [Extension { sent: @sent, end: @end }] + @listed_extensions()
}

// Each extension ends later than all that came before it, and was sent no earlier.
pub spec fn Notice.is_in_order(self) -> Bool {
  all = @listed_extensions()
  (every one in all { is_before(@end, one.end) and not is_before(one.sent, @sent) })
    and every j in 0..all.size {
      every i in 0..j {
        is_before(all[i].end, all[j].end) and not is_before(all[j].sent, all[i].sent)
      }
    }
}

pub spec fn has_no_repeats(names: [Name]) -> Bool {
  every j in 0..names.size { not names[..j].has(names[j]) }
}

spec fn are_needs(names: [Name]) -> Bool { names.size > 0 and has_no_repeats(names) }

// No list repeats a name, customers always need something, no id is padded, every group and plan
// has a name, every tier promises more than 1%, and every notice's extensions are in order.
pub spec fn Records.has_no_slips(self) -> Bool {
  (every name, members in @redundant_groups { name != "" and has_no_repeats(members) })
    and not @plans.has("")
    and (every _, plan in @plans {
      every tier in plan.tiers { tier.below > 1 }
    })
    and (every customer in @customers { not is_padded(customer.id) })
    and (every customer in @customers {
      are_needs(customer.depends_on) and every change in customer.listed_changes() {
        if change.depends_on is some(names) { are_needs(names) }
      }
    })
    and every notice in @notices { has_no_repeats(notice.components) and notice.is_in_order() }
}

// No component is declared twice, and outages and notices name only those that are declared.
pub spec fn Records.components_fit(self) -> Bool {
  has_no_repeats(@components)
    and (every outage in @outages { @components.has(outage.component) })
    and every notice in @notices {
      every name in notice.components { lists(@components, name) }
    }
}

pub spec fn Records.groups_fit(self) -> Bool {
  every name, members in @redundant_groups {
    not lists(@components, name) and every member in members { @components.has(member) }
  }
}

pub spec fn Records.knows(self, name: Str) -> Bool {
  lists(@components, name) or @redundant_groups.has(name)
}

pub spec fn Records.can_make(self, change: Change) -> Bool {
  (change.plan is not none or change.monthly_fee is not none or change.depends_on is not none)
    and (if change.plan is some(plan) { @plans.has(plan) } else { true })
    and if change.depends_on is some(names) {
      every name in names { @knows(name) }
    } else {
      true
    }
}

pub spec fn Records.can_serve(self, customer: Customer) -> Bool {
  customer.is_in_order()
    and @plans.has(customer.plan)
    and (every name in customer.depends_on { @knows(name) })
    and every change in customer.listed_changes() { @can_make(change) }
}

pub spec fn Records.customers_fit(self) -> Bool {
  (every customer in @customers { @can_serve(customer) }) and every j in 0..@customers.size {
    every i in 0..j { @customers[i].id != @customers[j].id }
  }
}

// Every name is declared once, everything that's referred to exists, no list, id, tier or extension
// has a slip, and every contract is in order.
pub spec fn Records.are_acceptable(self) -> Bool {
  @has_no_slips() and @components_fit() and @groups_fit() and @customers_fit()
}

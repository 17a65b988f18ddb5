// Turns records that were accepted into accounts, by following their names. proofs/linked.stet says
// what the result must be.
import ./account { Account }
import ./alike
import ./components { Component }
import ./contracts { Stretch, second }
import ./events { Notice, Outage }
import ./groups { Catalog, Group, Members }
import ./phases { Phase, Plan }
import ./proofs/linked {
  are_members, are_members_by_name, are_notices_of, are_outages_of, is_account_of, is_component,
}
import ./records { Customer, Name, Names, Records, Time, lists }
import ./spans { Period, Span }

pub fn accounts(supplied: Records, period: Period) -> List<Account> {
  proved require supplied.are_acceptable()
  spec served = linked.served(supplied.customers, period)
  claim result.size == served.size and every at, customer in served {
    is_account_of(result[at], customer, supplied) and result[at].period == period
  }

  var linker = Linker(supplied, period)
  var found = List<Account>()
  for at, customer in supplied.customers {
    // The accounts are in their customers' order.
    invariant found.size == linked.served(supplied.customers[..at], period).size

    // And each holds what the records say about its own customer.
    invariant every i, done in linked.served(supplied.customers[..at], period) {
      is_account_of(found[i], done, supplied) and found[i].period == period
    }

    if linker.account_of(customer) is some(one) { found.push(one) }
  }

  alike.share_downtime(edit found, proof_only(linker.catalog))
  found
}

// The plans and groups that the period's accounts share.
type Linker {
  supplied: read Records,
  period: Period,
  plans: Map<Text, Frozen<Plan>>,
  catalog: Catalog,
}
  claim linked.are_plans_by_name(@plans, @supplied)
  claim are_members_by_name(@catalog.members, @supplied, @period)

fn Linker.new(supplied: Records, period: Period) -> Linker {
  proved require supplied.are_acceptable()
  claim result.is_for(supplied, period)

  catalog = Catalog(members_by_name(supplied, period))
  Linker { supplied, period, plans: plans_by_name(supplied), catalog }
}

spec fn Linker.is_for(self, supplied: Records, period: Period) -> Bool {
  identical(@supplied, supplied) and @period == period
}

// It's `before`, perhaps with more groups.
spec fn Linker.extends(self, before: Linker) -> Bool {
  @is_for(before.supplied, before.period) and @catalog.extends(before.catalog)
}

fn Linker.account_of(edit self, customer: Customer) -> Account? {
  proved require @supplied.can_serve(customer)
  claim @extends(old self)
  claim (result is not none) == linked.is_served(customer, @period)
  claim if result is some(one) {
    is_account_of(one, customer, @supplied) and one.period == @period
  }

  claim if result is some(one) { alike.is_from(one.contract, @catalog) }

  stretches = contracts.stretches(customer, @period)
  if stretches.is_empty() { return none }
  spec (first, last) = (stretches[0].span, stretches[stretches.size - 1].span)
  prove @period.has(first.start) and customer.covers(first.start) and @period.has(last.end - 1)
  var contract = List<Phase>()
  for at, stretch in stretches {
    invariant contract.size == at and @extends(old self) and alike.is_from(contract, @catalog)
    invariant every i in 0..at {
      contract[i].span == stretches[i].span
        and linked.is_phase_of(contract[i], stretches[i].terms, @supplied, @period)
    }

    proof contracts.terms_are_known(
      customer,
      customer.listed_changes(),
      @supplied,
      stretch.span.start,
    )
    contract.push(@phase_of(stretch))
  }

  Account(customer.id, @period, contract)
}

fn Linker.phase_of(edit self, stretch: Stretch) -> Phase {
  proved require stretch.terms.are_known(@supplied)
  claim @extends(old self) and @catalog.has_made(result.groups)
  claim result.span == stretch.span
    and linked.is_phase_of(result, stretch.terms, @supplied, @period)

  terms = stretch.terms
  min_notice = @supplied.plans[terms.plan].min_notice.seconds
  var needed = List<Frozen<Group>>()
  for name in terms.depends_on { needed.push(@catalog.group(name, min_notice)) }

  Phase {
    span: stretch.span,
    plan: @plans[terms.plan],
    monthly_fee: terms.monthly_fee,
    groups: needed,
  }
}

fn plans_by_name(supplied: Records) -> Map<Text, Frozen<Plan>> {
  claim linked.are_plans_by_name(result, supplied)

  var found = Map<Text, Frozen<Plan>>()
  for name, plan in supplied.plans {
    found[name] =
      Frozen.of(Plan { name, tiers: plan.tiers, allowance: plan.monthly_allowance.seconds })
  }

  found
}

// All that a customer can depend on: each component alone, and each redundant group.
fn members_by_name(supplied: Records, period: Period) -> Map<Text, Members> {
  proved require supplied.are_acceptable()
  claim are_members_by_name(result, supplied, period)

  components = components_by_name(supplied, period)
  var found = Map<Text, Members>()
  for name, component in components {
    invariant every key: Text {
      found.has(key) == (components.has(key) and not _rest.has(key))
    }

    invariant every key, members in found {
      members.size == 1 and is_component(members[0], key, supplied, period)
    }

    found[name] = [component]
  }

  for name, member_names in supplied.redundant_groups {
    invariant every key: Text {
      found.has(key)
        == (components.has(key) or (supplied.redundant_groups.has(key) and not _rest.has(key)))
    }

    invariant every key, members in found {
      if components.has(key) {
        members.size == 1 and is_component(members[0], key, supplied, period)
      } else {
        are_members(members, supplied.members_of(key), supplied, period)
      }
    }

    found[name] = members_of(member_names, components)
  }

  found
}

fn members_of(names: Names, components: Map<Text, Frozen<Component>>) -> Members {
  proved require every name in names { components.has(name) }
  claim result.size == names.size
    and every at, name in names { identical(components.get(name), some(result[at])) }

  names.map(name => components[name])
}

fn components_by_name(supplied: Records, period: Period) -> Map<Text, Frozen<Component>> {
  proved require supplied.are_acceptable()
  claim every name: Text { result.has(name) == lists(supplied.components, name) }
  claim every name, component in result { is_component(component, name, supplied, period) }

  outages = outages_by_component(supplied.outages, supplied.components, period)
  notices = notices_by_component(supplied.notices, supplied.components, period)
  notice_periods = supplied.plans.map((_, plan) => plan.min_notice.seconds).sorted()
  var components = Map<Text, Frozen<Component>>()
  for name in supplied.components {
    components[name] = Frozen.of(Component(outages[name], notices[name], notice_periods))
  }

  components
}

fn outages_by_component(
  all: [records.Outage],
  declared: [Name],
  period: Period,
) -> Map<Text, List<Outage>> {
  proved require every listed in all { lists(declared, listed.component) }
  claim every name: Text { result.has(name) == lists(declared, name) }
  claim every name, outages in result { are_outages_of(outages, name, all, period) }

  var found = Map<Text, List<Outage>>()
  for name in declared { found[name] = [] }
  for listed in all {
    // Without this, the claims on `uptime.statements` and `main` have to assume that this returns.
    invariant every name: Text { found.has(name) == lists(declared, name) }

    during = span(listed.start, listed.end)
    if during.reaches_into(period) {
      found[listed.component].push(Outage { incident: listed.incident, span: during })
    }
  }

  found
}

fn notices_by_component(
  all: [records.Notice],
  declared: [Name],
  period: Period,
) -> Map<Text, List<Notice>> {
  proved require every listed in all { listed.is_in_order() }
  proved require every listed in all {
    every name in listed.components { lists(declared, name) }
  }

  claim every name: Text { result.has(name) == lists(declared, name) }
  claim every name, notices in result { are_notices_of(notices, name, all, period) }

  var found = Map<Text, List<Notice>>()
  for name in declared { found[name] = [] }
  for at, listed in all {
    invariant every name: Text { found.has(name) == lists(declared, name) }
    invariant every name, notices in found { are_notices_of(notices, name, all[..at], period) }

    wanted = announcements(listed, period)
    spec before = found
    for done, name in listed.components {
      invariant every key: Text { found.has(key) == lists(declared, key) }
      invariant every key, notices in found {
        every one: Notice {
          notices.has(one)
            == (before[key].has(one) or (wanted.has(one) and lists(listed.components[..done], key)))
        }
      }

      found[name].extend(wanted)
    }

    prove every name, notices in found { are_notices_of(notices, name, all[..at + 1], period) } by {
      linked.notice_is_added(before[name], notices, wanted, name, all, at, period)
    }
  }

  found
}

// Each extension announces the window afresh, from its start to the new end. So it's judged by when
// it was sent itself, and a late one takes nothing from what was announced before.
fn announcements(listed: records.Notice, period: Period) -> List<Notice> {
  proved require listed.is_in_order()
  claim linked.has_versions(result, listed, period)
  claim every notice in result { linked.is_version(notice, listed, period) }

  incident = listed.incident.map(name => Frozen.of(Text(name)))
  var found = List<Notice>()
  found.push(Notice { sent: second(listed.sent), window: span(listed.start, listed.end), incident })
  for one in listed.extensions else [] {
    found.push(Notice { sent: second(one.sent), window: span(listed.start, one.end), incident })
  }

  found.retain(notice => notice.window.reaches_into(period))
  found
}

fn span(start: Time, end: Time) -> Span {
  require start <= end

  Span { start: second(start), end: second(end) }
}

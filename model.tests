// Compares whole statements with a slow model that looks at each tick of time in turn. The model is
// written from the spec's words, and calls nothing of the library's. main.tests compares what the
// command prints with it too.
import json
import time
import ./account { Statement }
import ./downtime { Downtime }
import ./records
import ./report
import ./spans { Span, SpanSet }
import ./uptime

// Time is counted in ticks from an origin near one end of the month. There are few, so that things
// often overlap, but a tick may be as long as a day.
type Tick = Int where -3 <= it <= 16
type Few = Int where 0 <= it <= 8
type Component = a | b | c | d
type Incident = i | j | k
type Edge = start | end

table Unit | seconds: Int {
  second   | 1
  minute   | 60
  hour     | 3600
  day      | 86_400
}

// The first and last years are left out, since ticks before or after them can't be written.
type Year = Int where 1 <= it <= 9998
type Cents = Int where it >= 0

// Percentages are in units of 0.00001.
type Share = Int where 0 <= it <= 10_000_000

data Outage { incident: Incident, component: Component, start: Tick, length: Few }

data Notice {
  component: Component,
  other_components: List<Component>,
  incident: Incident?,
  lead: Tick,
  start: Tick,
  length: Few,
  drawn_extensions: List<Extension>,
}

// It's sent `delay` after its notice, and ends `extra` after the notice's own end.
data Extension { delay: Few, extra: Few }

data Need { component: Component, stand_ins: List<Component> }

// The promise is the availability that `ticks` of downtime would leave, or just above that.
data Tier { ticks: Few, is_raised: Bool, pays: Share }

// Each customer brings a plan of their own, and `plan` picks one of those.
data Change { at: Tick, plan: Few?, fee: Cents?, needs: (Need, List<Need>)? }

data Customer {
  need: Need,
  other_needs: List<Need>,
  min_notice: Few,
  allowance: Few,
  fee: Cents,
  tiers: List<Tier>,
  start: Tick?,
  drawn_end: Tick?,
  drawn_changes: List<Change>,
}

pub data World {
  year: Year,
  month: time.Month,
  unit: Unit,
  edge: Edge,
  outages: List<Outage>,
  notices: List<Notice>,
  first_customers: (Customer, Customer),
  other_customer: Customer?,
}

fn World.customers(self) -> List<Customer> {
  var all: List<Customer> = [@first_customers.0, @first_customers.1]
  if @other_customer is some(customer) { all.push(customer) }
  all
}

fn month_lengths(year: Int) -> [Int; 12] {
  is_leap = year % 4 == 0 and (year % 100 != 0 or year % 400 == 0)
  [31, 28 + Int(is_leap), 31, 30, 31, 30, 31, 31, 30, 31, 30, 31]
}

fn days_before(year: Int) -> Int {
  past = year - 1
  past * 365 + past / 4 - past / 100 + past / 400
}

fn World.month_start(self) -> Int {
  (days_before(@year) - days_before(1970) + month_lengths(@year)[..@month - 1].sum()) * 86_400
}

fn World.month_seconds(self) -> Int { month_lengths(@year)[@month - 1] * 86_400 }

// The second since 1970 at which a tick begins.
fn World.second_of(self, tick: Int) -> Int {
  match @edge {
    :start => @month_start() + tick * @unit.seconds
    :end => @month_start() + @month_seconds() + (tick - 12) * @unit.seconds
  }
}

fn World.is_in_month(self, tick: Int) -> Bool {
  0 <= @second_of(tick) - @month_start() < @month_seconds()
}

fn World.availability(self, ticks_down: Int) -> Int {
  (@month_seconds() - ticks_down * @unit.seconds) * 10_000_000 / @month_seconds()
}

fn World.promise(self, tier: Tier) -> Int {
  min(@availability(tier.ticks) + Int(tier.is_raised), 10_000_000)
}

// Records are refused if a list names something twice, or if a customer needs nothing.
fn Notice.components(self) -> List<Component> { Set.of([@component] + @other_components).keys() }

fn Need.components(self) -> List<Component> { Set.of([@component] + @stand_ins).keys() }

fn Customer.needs(self) -> List<Need> { [@need] + @other_needs }

// They're refused too if a contract's times are out of order, or a change gives nothing.
fn Customer.end(self) -> Tick? {
  end = try @drawn_end
  if @start is some(start) and end <= start { none } else { end }
}

fn Customer.changes(self) -> List<Change> {
  var all = @drawn_changes
    .filter(change => @covers(change.at) and @start != change.at)
    .filter(change => change.plan is not none or change.fee is not none or change.needs is not none)
    .sorted_by(change => change.at)
  all.dedup_by(change => change.at)
  all
}

fn Customer.covers(self, tick: Int) -> Bool {
  not (@start is some(start) and tick < start) and not (@end() is some(end) and tick >= end)
}

// Or if a notice's extensions are out of order.
fn Notice.extensions(self) -> List<Extension> {
  var all = @drawn_extensions.filter(one => one.extra > 0).sorted_by(one => one.extra)
  all.dedup_by(one => one.extra)
  delays = all.map(one => one.delay).sorted()
  List.filled_by(all.size, at => Extension { delay: delays[at], extra: all[at].extra })
}

// Where the window ends, for a customer who needs this much notice.
fn Notice.end(self, min_notice: Int) -> Int {
  latest = @extensions().last_where(one => @lead - one.delay >= min_notice)
  @start + @length + (latest?.extra else 0)
}

data Terms { plan: Int, fee: Cents, needs: List<Need> }

fn World.terms(self, id: Int, tick: Int) -> Terms {
  all = @customers()
  var terms = Terms { plan: id, fee: all[id].fee, needs: all[id].needs() }
  for change in all[id].changes().filter(change => change.at <= tick) {
    if change.plan is some(pick) { terms.plan = pick % all.size }
    if change.fee is some(fee) { terms.fee = fee }
    if change.needs is some((need, others)) { terms.needs = [need] + others }
  }

  terms
}

// The customers who get a statement.
fn World.served(self) -> List<Int> {
  List.filled_by(@customers().size, id => Int(id)).filter(id => not @parts(id).is_empty())
}

fn Outage.covers(self, tick: Int) -> Bool { @start <= tick < @start + @length }

fn World.is_out(self, component: Component, tick: Int) -> Bool {
  @outages.any(outage => outage.component == component and outage.covers(tick))
}

fn World.is_announced(self, outage: Outage, tick: Int, min_notice: Int) -> Bool {
  @notices.any(notice => {
    is_for_it = notice.incident is none or notice.incident == outage.incident
    is_named = is_for_it and notice.components().has(outage.component)
    is_named and notice.lead >= min_notice and notice.start <= tick < notice.end(min_notice)
  })
}

fn World.has_failed(self, component: Component, tick: Int, min_notice: Int) -> Bool {
  @outages.any(
    o => o.component == component and o.covers(tick) and not @is_announced(o, tick, min_notice)
  )
}

// A part of the month. A tier is what was promised, and what it pays.
data Part { start: Int, seconds: Int, plan: Int, fee: Int, tier: (Int, Int)? = none }

// Nothing happens outside these ticks, so the first and the last stand for the rest of the month.
fn World.parts(self, id: Int) -> List<Part> {
  customer = @customers()[id]
  var all = List<Part>()
  for tick in -4..=17 {
    if not @is_in_month(tick) or not customer.covers(tick) { continue }
    start = if tick == -4 { @month_start() } else { @second_of(tick) }
    end = if tick == 17 { @month_start() + @month_seconds() } else { @second_of(tick + 1) }
    terms = @terms(id, tick)
    if not (all.last() is some(last) and (last.plan, last.fee) == (terms.plan, terms.fee)) {
      all.push(Part { start, seconds: 0, plan: terms.plan, fee: terms.fee })
    }

    all[all.size - 1].seconds += end - start
  }

  all
}

fn best(tiers: [(Int, Int)]) -> (Int, Int)? {
  most = try tiers.map(tier => tier.1).max()
  (try tiers.filter(tier => tier.1 == most).map(tier => tier.0).min(), most)
}

data Expected {
  unplanned: List<Int> = [],
  excused: List<Int> = [],
  over_allowance: List<Int> = [],
  blamed: Map<Text, Int> = Map(),  // in seconds
  downtime_seconds: Int = 0,
  excused_seconds: Int = 0,
  availability: Int = 0,
  tier: (Int, Int)? = none,
  parts: List<Part> = [],
  fee: Int = 0,
  credit: Int = 0,
}

fn World.expected(self, id: Int) -> Expected {
  customers = @customers()
  var found = Expected {}
  for tick in -3..30 {
    if not @is_in_month(tick) or not customers[id].covers(tick) { continue }
    terms = @terms(id, tick)
    plan = customers[terms.plan]
    down = terms.needs.filter(need => need.components().all(component => @is_out(component, tick)))
    if down.is_empty() { continue }
    failed = down.filter(need => {
      need.components().any(component => @has_failed(component, tick, plan.min_notice))
    })

    if failed.is_empty() and found.excused.size < plan.allowance {
      found.excused.push(tick)
      continue
    }

    if failed.is_empty() { found.over_allowance.push(tick) } else { found.unplanned.push(tick) }
    culprits = (if failed.is_empty() { down } else { failed }).flat_map(need => need.components())
    at_fault = @outages.filter(o => {
      is_spared =
        @is_announced(o, tick, plan.min_notice) and @has_failed(o.component, tick, plan.min_notice)
      culprits.has(o.component) and o.covers(tick) and not is_spared
    })

    for incident in Incident.all {
      if at_fault.any(o => o.incident == incident) {
        found.blamed.get_or_insert(incident.name, 0) += @unit.seconds
      }
    }
  }

  ticks_down = found.unplanned.size + found.over_allowance.size
  found.downtime_seconds = ticks_down * @unit.seconds
  found.excused_seconds = found.excused.size * @unit.seconds
  found.parts = @parts(id)
  covered = found.parts.sum(part => part.seconds)
  up = covered - found.downtime_seconds
  found.availability = up * 10_000_000 / covered
  var fee: i128 = 0, credit: i128 = 0
  for edit part in found.parts {
    tiers = customers[part.plan].tiers.map(tier => (@promise(tier), Int(tier.pays)))
    part.tier = best(tiers.filter(tier => up * 10_000_000 < tier.0 * covered))
    fee += i128(part.fee) * part.seconds
    if part.tier is some((_, pays)) { credit += i128(part.fee) * part.seconds * pays }
  }

  month = i128(@month_seconds())
  found.fee = Int((fee + month / 2) / month)
  found.credit = Int((credit + month * 5_000_000) / (month * 10_000_000))
  found.tier = best(found.parts.filter_map(part => part.tier))
  found
}

fn World.is_whole(self, expected: Expected) -> Bool {
  expected.parts[0].seconds == @month_seconds()
}

fn money(cents: Int) -> Text { "{cents / 100}.{(cents % 100).zero_pad(2)}" }

fn share(units: Int) -> Text { "{units / 100_000}.{(units % 100_000).zero_pad(5)}" }

fn tier_json(below: Int, pays: Int) -> Text {
  "\{\"below\":{share(below)},\"percent_of_fee\":{share(pays)}}"
}

fn World.stamp(self, tick: Int) -> Text { json.quote("{Moment.from_seconds(@second_of(tick))}") }

fn World.times(self, start: Int, length: Int) -> Text {
  "\"start\": {@stamp(start)}, \"end\": {@stamp(start + length)}"
}

fn names(components: [Component]) -> Text {
  json.encode(components.map(component => Text(component.name)))
}

// Returns the field for these needs, and declares the groups that it names.
fn depends_on(needs: [Need], prefix: Str, edit groups: List<Text>) -> Text {
  var listed = List<Text>()
  for at, need in needs {
    is_direct = need.stand_ins.is_empty() and not listed.has(need.component.name)
    listed.push(if is_direct { Text(need.component.name) } else { "{prefix}-{at}" })
    groups.push("\"{prefix}-{at}\": {names(need.components())}")
  }

  "\"depends_on\": {json.encode(listed)}"
}

pub fn World.to_json(self) -> Text {
  var groups = List<Text>(), plans = List<Text>(), customers = List<Text>()
  for id, customer in @customers() {
    var changes = List<Text>()
    for change in customer.changes() {
      var given = "\"at\": {@stamp(change.at)}"
      if change.plan is some(pick) { given.add(", \"plan\": \"p{pick % @customers().size}\"") }
      if change.fee is some(fee) { given.add(", \"monthly_fee\": {money(fee)}") }
      if change.needs is some((need, others)) {
        given.add(", " + depends_on([need] + others, "g{id}@{change.at}", edit groups))
      }

      changes.push("\{{given}}")
    }

    var contract = depends_on(customer.needs(), "g{id}", edit groups)
    if customer.start is some(start) { contract.add(", \"start\": {@stamp(start)}") }
    if customer.end() is some(end) { contract.add(", \"end\": {@stamp(end)}") }
    if not changes.is_empty() { contract.add(", \"changes\": [{changes.join(",")}]") }

    tiers = customer.tiers.map(tier => tier_json(@promise(tier), tier.pays))
    plans.push("""
      "p{id}": \{"min_notice": "{customer.min_notice * @unit.seconds}s",
        "monthly_allowance": "{customer.allowance * @unit.seconds}s", "tiers": [{tiers.join(",")}]}
      """)
    customers.push("""
      \{"id": "{id}", "plan": "p{id}", "monthly_fee": {money(customer.fee)}, {contract}}
      """)
  }

  outages = @outages.map(o => """
    \{"incident": "{o.incident.name}", "component": "{o.component.name}",
      {@times(o.start, o.length)}}
    """)
  notices = @notices.map(n => {
    incident = if n.incident is some(named) { "\"incident\": \"{named.name}\"," } else { "" }
    listed = n.extensions().map(one => """
      \{"sent": {@stamp(n.start - n.lead + one.delay)},
        "end": {@stamp(n.start + n.length + one.extra)}}
      """)
    extensions = if listed.is_empty() { "" } else { "\"extensions\": [{listed.join(",")}]," }
    """
      \{"components": {names(n.components())}, "sent": {@stamp(n.start - n.lead)}, {incident}
        {extensions} {@times(n.start, n.length)}}
      """
  })

  """
    \{"components": {names(Component.all)}, "redundant_groups": \{{groups.join(",")}},
      "plans": \{{plans.join(",")}}, "customers": [{customers.join(",")}],
      "outages": [{outages.join(",")}], "notices": [{notices.join(",")}]}
    """
}

// Where each run of ticks starts and ends, in seconds since 1970.
fn World.runs(self, ticks: [Int]) -> List<(Int, Int)> {
  firsts = ticks.filter(tick => not ticks.has(tick - 1))
  lasts = ticks.filter(tick => not ticks.has(tick + 1))
  List.filled_by(firsts.size, at => (@second_of(firsts[at]), @second_of(lasts[at] + 1)))
}

pub fn World.month_name(self) -> Text { "{@year.zero_pad(4)}-{@month.zero_pad(2)}" }

data Stretch { start: Int, seconds: Int, kind: Text, label: Text }

fn World.timeline(self, expected: Expected) -> List<Stretch> {
  var all = List<Stretch>()
  for (ticks, kind, label) in [
    (expected.unplanned, "unplanned", "down"),
    (expected.excused, "excused", "maintenance, excused"),
    (expected.over_allowance, "over_allowance", "maintenance, over the allowance"),
  ] {
    for (start, end) in @runs(ticks) {
      all.push(Stretch { start, seconds: end - start, kind, label })
    }
  }

  all.sorted_by(stretch => stretch.start)
}

fn Expected.causes(self) -> List<(Text, Int)> {
  @blamed.map((name, seconds) => (Text(name), seconds)).sorted_by(cause => (-cause.1, cause.0[..]))
}

fn earned_json(tier: (Int, Int)?) -> Text {
  if tier is some((below, pays)) { tier_json(below, pays) } else { "null" }
}

fn part_json(part: Part) -> Text {
  "\{\"start\":\"{utc(part.start)}\",\"seconds\":{part.seconds},\"plan\":\"p{part.plan}\","
    + "\"monthly_fee\":{money(part.fee)},\"tier\":{earned_json(part.tier)}}"
}

// All that the command should print with --json.
pub fn World.printed_json(self) -> Text {
  var lines = ""
  for id in @served() {
    expected = @expected(id)
    incidents =
      expected.causes().map(((name, seconds)) => "\{\"incident\":\"{name}\",\"seconds\":{seconds}}")
    timeline = @timeline(expected).map(one => {
      "\{\"start\":\"{utc(one.start)}\",\"seconds\":{one.seconds},\"kind\":\"{one.kind}\"}"
    })

    var fields: List<(Str, Text)> = [
      ("customer", "\"{id}\""),
      ("month", "\"{@month_name()}\""),
      ("availability", share(expected.availability)),
      ("downtime_seconds", "{expected.downtime_seconds}"),
      ("excused_seconds", "{expected.excused_seconds}"),
      ("tier", earned_json(expected.tier)),
      ("monthly_fee", money(expected.fee)),
      ("credit", money(expected.credit)),
      ("incidents", "[{incidents.join(",")}]"),
      ("timeline", "[{timeline.join(",")}]"),
    ]
    if not @is_whole(expected) {
      fields.push(("parts", "[{expected.parts.map(part_json).join(",")}]"))
    }

    lines.add("\{" + fields.map(((name, value)) => "\"{name}\":{value}").join(",") + "}\n")
  }

  lines
}

fn utc(second: Int) -> Text { "{Moment.from_seconds(second)}".replace(".000Z", "Z") }

fn percent(units: Int) -> Text {
  var digits = share(units)
  while digits.ends_with("0") { _ = digits.pop() }
  digits.trim_suffix(".") + "%"
}

fn clock(seconds: Int) -> Text {
  hours = if seconds >= 3600 { "{seconds / 3600}h" } else { "" }
  minutes = if seconds >= 60 { "{seconds / 60 % 60}m" } else { "" }
  "{hours}{minutes}{seconds % 60}s"
}

fn contract_text(parts: [Part]) -> Text {
  length_width = parts.map(part => clock(part.seconds).size).max() else 0
  fee_width = parts.map(part => money(part.fee).size).max() else 0
  var text = "Contract\n"
  for part in parts {
    tier = part.tier.map(((below, pays)) => "below {percent(below)}, which pays {percent(pays)}")
    text.add("  {utc(part.start)}  {clock(part.seconds).pad_end(length_width)}  p{part.plan}")
    text.add("  {money(part.fee).pad_end(fee_width)}  {tier else "no tier"}\n")
  }

  text
}

fn World.page(self, id: Int) -> Text {
  expected = @expected(id)
  tier = if expected.tier is some((below, pays)) {
    "below {percent(below)}, which pays {percent(pays)} of {money(expected.fee)}"
  } else {
    "none"
  }

  terms = if @is_whole(expected) {
    "Tier          {tier}"
  } else {
    "Fee           {money(expected.fee)}"
  }

  var text = """
    {id}, {@month_name()}
      Availability  {percent(expected.availability)}
      Downtime      {clock(expected.downtime_seconds)}
      Excused       {clock(expected.excused_seconds)}
      {terms}
      Credit        {money(expected.credit)}

    """
  if not @is_whole(expected) { text.add(contract_text(expected.parts)) }
  if not expected.blamed.is_empty() { text.add("Incidents responsible\n") }
  for (name, seconds) in expected.causes() { text.add("  {name}  {clock(seconds)}\n") }

  timeline = @timeline(expected)
  width = timeline.map(one => clock(one.seconds).size).max() else return text
  text.add("Timeline\n")
  for one in timeline {
    text.add("  {utc(one.start)}  {clock(one.seconds).pad_end(width)}  {one.label}\n")
  }

  text
}

// All that the command should print for people.
pub fn World.printed_text(self) -> Text { @served().map(id => @page(id)).join("\n") }

fn bounds(set: SpanSet) -> List<(Int, Int)> {
  set.spans.map(span => (Int(span.start), Int(span.end)))
}

test "statements agree with a model that looks at every tick" (world: World) {
  supplied = records.from_json(world.to_json())
  statements = uptime.statements(supplied, time.YearMonth { year: world.year, month: world.month })
  expect statements.size == world.served().size

  for at, id in world.served() {
    (actual, expected) = (statements[at], world.expected(id))
    expect actual.customer == "{id}"
    expect bounds(actual.timeline.unplanned) == world.runs(expected.unplanned)
    expect bounds(actual.timeline.excused) == world.runs(expected.excused)
    expect bounds(actual.timeline.over_allowance) == world.runs(expected.over_allowance)
    expect Map.of(actual.incidents, cause => (cause.incident, cause.seconds)) == expected.blamed

    down = expected.downtime_seconds
    expect (actual.downtime_seconds, actual.excused_seconds) == (down, expected.excused_seconds)
    expect actual.availability.units == expected.availability
    expect actual.tier.map(tier => (tier.below.units, tier.percent_of_fee.units)) == expected.tier
    expect "{actual.credit}" == money(expected.credit)
    expect "{actual.fee}" == money(expected.fee)
    expect expected.parts == actual.parts.map(part => Part {
      start: part.span.start,
      seconds: part.span.seconds(),
      plan: part.plan.trim_prefix("p").to_int() else panic("plans are numbered"),
      fee: part.monthly_fee.units,
      tier: part.tier.map(tier => (tier.below.units, tier.percent_of_fee.units)),
    })

    // All downtime has a cause, and no incident answers for more than there was.
    expect actual.incidents.sum(cause => cause.seconds) >= down
    expect actual.incidents.all(cause => 0 < cause.seconds <= down)
  }
}

// With 20 copies of each customer, their downtime is worked out once and shared.
test "a crowd's statements agree with the model too" (world: World) {
  month = time.YearMonth { year: world.year, month: world.month }
  var supplied = records.from_json(world.to_json())
  drawn = copy supplied.customers
  for n in 1..20 {
    for one in drawn {
      supplied.customers.push(records.Customer { ..one, id: "{one.id}#{n}" })
    }
  }

  printed = uptime.statements(supplied, month).map(one => {
    report.as_json(Statement { ..one, customer: one.customer.cut('#').0 }, month) + "\n"
  })

  expect printed.join("") == world.printed_json().repeat(20)
}

// This doesn't use the model's answers, so it would notice a rule that's wrong in both.
test "reporting one more outage never lowers a credit" (world: World, outage: Outage) {
  month = time.YearMonth { year: world.year, month: world.month }
  worse = World { ..world, outages: world.outages + [outage] }
  before = uptime.statements(records.from_json(world.to_json()), month)
  for at, after in uptime.statements(records.from_json(worse.to_json()), month) {
    expect after.downtime_seconds >= before[at].downtime_seconds
    expect after.credit >= before[at].credit
  }
}

test "naming a notice's incident never lowers downtime or a credit" (
  world: World,
  notice: Notice,
  incident: Incident,
) {
  month = time.YearMonth { year: world.year, month: world.month }
  vague = World { ..world, notices: world.notices + [Notice { ..notice, incident: none }] }
  exact = World { ..world, notices: world.notices + [Notice { ..notice, incident }] }
  before = uptime.statements(records.from_json(vague.to_json()), month)
  for at, after in uptime.statements(records.from_json(exact.to_json()), month) {
    expect after.downtime_seconds >= before[at].downtime_seconds
    expect after.credit >= before[at].credit
  }
}

// The window is filled with work, and the extension may be added anywhere in the list.
test "adding an extension raises no downtime or credit, and alters nothing earlier" (
  world: World,
  notice: Notice,
  extension: Extension,
  pick: Few,
) {
  all = Notice { ..notice, drawn_extensions: notice.drawn_extensions + [extension] }.extensions()
  if all.is_empty() { return }
  added = pick % all.size
  replaced = notice.start + notice.length + if added == 0 { 0 } else { all[added - 1].extra }

  var short = world
  for start in [notice.start, min(notice.start + 8, 16)] {
    incident = notice.incident else :i
    short.outages.push(Outage { incident, component: notice.component, start, length: 8 })
  }

  var long = copy short
  short.notices.push(Notice { ..notice, drawn_extensions: all[..added] + all[added + 1..] })
  long.notices.push(Notice { ..notice, drawn_extensions: all })

  month = time.YearMonth { year: world.year, month: world.month }
  earlier = SpanSet.of([Span { start: world.second_of(-3), end: world.second_of(replaced) }])
  before = uptime.statements(records.from_json(short.to_json()), month)
  for at, after in uptime.statements(records.from_json(long.to_json()), month) {
    expect after.downtime_seconds <= before[at].downtime_seconds
    expect after.credit <= before[at].credit
    expect entries_in(earlier, after.timeline) == entries_in(earlier, before[at].timeline)
  }
}

fn entries_in(seconds: SpanSet, timeline: Downtime) -> List<List<(Int, Int)>> {
  [timeline.unplanned, timeline.excused, timeline.over_allowance].map(
    set => bounds(set.intersection(seconds))
  )
}

// All that the library says about the first customer, if they get a statement.
fn World.first_statement(self) -> List<Text> {
  month = time.YearMonth { year: @year, month: @month }
  uptime.statements(records.from_json(@to_json()), month)
    .filter(one => one.customer == "0")
    .map(one => report.as_json(one, month))
}

test "a change that restates the terms alters no statement" (world: World, at: Tick) {
  terms = world.terms(0, at)
  needs = terms.needs.reversed()
  var restated = world
  restated.first_customers.0.drawn_changes.push(Change {
    at,
    plan: terms.plan,
    fee: terms.fee,
    needs: (needs[0], needs[1..]),
  })

  expect restated.first_statement() == world.first_statement()
}

test "what's down outside a contract, or while it isn't needed, alters no statement" (
  world: World,
  incident: Incident,
) {
  var worse = world
  for tick in -3..=16 {
    needed = world.terms(0, tick).needs.flat_map(need => need.components())
    for component in Component.all {
      if world.first_customers.0.covers(tick) and needed.has(component) { continue }
      worse.outages.push(Outage { incident, component, start: tick, length: 1 })
    }
  }

  expect worse.first_statement() == world.first_statement()
}

// Compares whole statements with a slow model that looks at each tick of time in turn. The model is
// written from the spec's words, and calls nothing of the library's. main.tests compares what the
// command prints with it too.
import json
import time
import ./records
import ./spans { SpanSet }
import ./uptime

// Time is counted in ticks from an origin near one end of the month. There are few, so that things
// often overlap, but a tick may be as long as a day.
type Tick = Int where -3 <= it <= 16
type Few = Int where 0 <= it <= 8
type Part = a | b | c | d
type Incident = i | j | k
type Edge = start | end

table Unit | seconds: Int {
  second   | 1
  minute   | 60
  hour     | 3600
  day      | 86_400
}

// The first and last years are left out, since ticks before or after them can't be written.
type Year = Int where 1 <= it <= 9998
type Cents = Int where it >= 0

// Percentages are in units of 0.00001.
type Share = Int where 0 <= it <= 10_000_000

data Outage { incident: Incident, part: Part, start: Tick, length: Few }

data Notice {
  part: Part,
  other_parts: List<Part>,
  incident: Incident?,
  lead: Tick,
  start: Tick,
  length: Few,
}

data Need { part: Part, stand_ins: List<Part> }

// The promise is the availability that `ticks` of downtime would leave, or just above that.
data Tier { ticks: Few, is_raised: Bool, pays: Share }

data Customer {
  need: Need,
  other_needs: List<Need>,
  min_notice: Few,
  allowance: Few,
  fee: Cents,
  tiers: List<Tier>,
}

pub data World {
  year: Year,
  month: time.Month,
  unit: Unit,
  edge: Edge,
  outages: List<Outage>,
  notices: List<Notice>,
  first_customers: (Customer, Customer),
  other_customer: Customer?,
}

fn World.customers(self) -> List<Customer> {
  var all: List<Customer> = [@first_customers.0, @first_customers.1]
  if @other_customer is some(customer) { all.push(customer) }
  all
}

fn month_lengths(year: Int) -> [Int; 12] {
  is_leap = year % 4 == 0 and (year % 100 != 0 or year % 400 == 0)
  [31, 28 + Int(is_leap), 31, 30, 31, 30, 31, 31, 30, 31, 30, 31]
}

fn days_before(year: Int) -> Int {
  past = year - 1
  past * 365 + past / 4 - past / 100 + past / 400
}

fn World.month_start(self) -> Int {
  (days_before(@year) - days_before(1970) + month_lengths(@year)[..@month - 1].sum()) * 86_400
}

fn World.month_seconds(self) -> Int { month_lengths(@year)[@month - 1] * 86_400 }

// The second since 1970 at which a tick begins.
fn World.second_of(self, tick: Int) -> Int {
  match @edge {
    :start => @month_start() + tick * @unit.seconds
    :end => @month_start() + @month_seconds() + (tick - 12) * @unit.seconds
  }
}

fn World.is_in_month(self, tick: Int) -> Bool {
  0 <= @second_of(tick) - @month_start() < @month_seconds()
}

fn World.availability(self, ticks_down: Int) -> Int {
  (@month_seconds() - ticks_down * @unit.seconds) * 10_000_000 / @month_seconds()
}

fn World.promise(self, tier: Tier) -> Int {
  min(@availability(tier.ticks) + Int(tier.is_raised), 10_000_000)
}

// Records are refused if a list names something twice, or if a customer needs nothing.
fn Notice.parts(self) -> List<Part> { Set.of([@part] + @other_parts).keys() }

fn Need.parts(self) -> List<Part> { Set.of([@part] + @stand_ins).keys() }

fn Customer.needs(self) -> List<Need> { [@need] + @other_needs }

fn Outage.covers(self, tick: Int) -> Bool { @start <= tick < @start + @length }

fn World.is_out(self, part: Part, tick: Int) -> Bool {
  @outages.any(outage => outage.part == part and outage.covers(tick))
}

fn World.is_announced(self, outage: Outage, tick: Int, min_notice: Int) -> Bool {
  @notices.any(notice => {
    is_for_it = notice.incident is none or notice.incident == outage.incident
    is_named = is_for_it and notice.parts().has(outage.part)
    is_named and notice.lead >= min_notice and notice.start <= tick < notice.start + notice.length
  })
}

fn World.has_failed(self, part: Part, tick: Int, min_notice: Int) -> Bool {
  @outages.any(o => o.part == part and o.covers(tick) and not @is_announced(o, tick, min_notice))
}

data Expected {
  unplanned: List<Int> = [],
  excused: List<Int> = [],
  over_allowance: List<Int> = [],
  blamed: Map<Text, Int> = Map(),  // in seconds
  downtime_seconds: Int = 0,
  excused_seconds: Int = 0,
  availability: Int = 0,
  tier: (Int, Int)? = none,  // what was promised, and what it pays
  credit: Int = 0,
}

fn World.expected(self, customer: Customer) -> Expected {
  var found = Expected {}
  for tick in -3..30 {
    if not @is_in_month(tick) { continue }
    down = customer.needs().filter(need => need.parts().all(part => @is_out(part, tick)))
    if down.is_empty() { continue }
    failed = down.filter(need => {
      need.parts().any(part => @has_failed(part, tick, customer.min_notice))
    })

    if failed.is_empty() and found.excused.size < customer.allowance {
      found.excused.push(tick)
      continue
    }

    if failed.is_empty() { found.over_allowance.push(tick) } else { found.unplanned.push(tick) }
    culprits = (if failed.is_empty() { down } else { failed }).flat_map(need => need.parts())
    at_fault = @outages.filter(o => {
      is_spared = @is_announced(o, tick, customer.min_notice)
        and @has_failed(o.part, tick, customer.min_notice)
      culprits.has(o.part) and o.covers(tick) and not is_spared
    })

    for incident in Incident.all {
      if at_fault.any(o => o.incident == incident) {
        found.blamed.get_or_insert(incident.name, 0) += @unit.seconds
      }
    }
  }

  ticks_down = found.unplanned.size + found.over_allowance.size
  found.downtime_seconds = ticks_down * @unit.seconds
  found.excused_seconds = found.excused.size * @unit.seconds
  found.availability = @availability(ticks_down)
  for tier in customer.tiers {
    promise = @promise(tier)
    up = @month_seconds() - found.downtime_seconds
    if up * 10_000_000 >= promise * @month_seconds() { continue }
    if found.tier is some((lowest, most)) and (most, promise) >= (tier.pays, lowest) { continue }
    found.tier = (promise, tier.pays)
    found.credit = Int((i128(customer.fee) * i128(tier.pays) + 5_000_000) / 10_000_000)
  }

  found
}

fn money(cents: Int) -> Text { "{cents / 100}.{(cents % 100).zero_pad(2)}" }

fn share(units: Int) -> Text { "{units / 100_000}.{(units % 100_000).zero_pad(5)}" }

fn tier_json(below: Int, pays: Int) -> Text {
  "\{\"below\":{share(below)},\"percent_of_fee\":{share(pays)}}"
}

fn World.stamp(self, tick: Int) -> Text { json.quote("{Moment.from_seconds(@second_of(tick))}") }

fn World.times(self, start: Int, length: Int) -> Text {
  "\"start\": {@stamp(start)}, \"end\": {@stamp(start + length)}"
}

fn names(parts: [Part]) -> Text { json.encode(parts.map(part => Text(part.name))) }

pub fn World.to_json(self) -> Text {
  var groups = List<Text>(), plans = List<Text>(), customers = List<Text>()
  for id, customer in @customers() {
    var needs = List<Text>()
    for at, need in customer.needs() {
      is_direct = need.stand_ins.is_empty() and not needs.has(need.part.name)
      needs.push(if is_direct { Text(need.part.name) } else { "g{id}-{at}" })
      groups.push("\"g{id}-{at}\": {names(need.parts())}")
    }

    tiers = customer.tiers.map(tier => tier_json(@promise(tier), tier.pays))
    plans.push("""
      "p{id}": \{"min_notice": "{customer.min_notice * @unit.seconds}s",
        "monthly_allowance": "{customer.allowance * @unit.seconds}s", "tiers": [{tiers.join(",")}]}
      """)
    customers.push("""
      \{"id": "{id}", "plan": "p{id}", "monthly_fee": {money(customer.fee)},
        "depends_on": {json.encode(needs)}}
      """)
  }

  outages = @outages.map(o => """
    \{"incident": "{o.incident.name}", "component": "{o.part.name}", {@times(o.start, o.length)}}
    """)
  notices = @notices.map(n => {
    incident = if n.incident is some(named) { "\"incident\": \"{named.name}\"," } else { "" }
    """
      \{"components": {names(n.parts())}, "sent": {@stamp(n.start - n.lead)}, {incident}
        {@times(n.start, n.length)}}
      """
  })

  """
    \{"components": {names(Part.all)}, "redundant_groups": \{{groups.join(",")}},
      "plans": \{{plans.join(",")}}, "customers": [{customers.join(",")}],
      "outages": [{outages.join(",")}], "notices": [{notices.join(",")}]}
    """
}

// Where each run of ticks starts and ends, in seconds since 1970.
fn World.runs(self, ticks: [Int]) -> List<(Int, Int)> {
  firsts = ticks.filter(tick => not ticks.has(tick - 1))
  lasts = ticks.filter(tick => not ticks.has(tick + 1))
  List.filled_by(firsts.size, at => (@second_of(firsts[at]), @second_of(lasts[at] + 1)))
}

pub fn World.month_name(self) -> Text { "{@year.zero_pad(4)}-{@month.zero_pad(2)}" }

data Stretch { start: Int, seconds: Int, kind: Text, label: Text }

fn World.timeline(self, expected: Expected) -> List<Stretch> {
  var all = List<Stretch>()
  for (ticks, kind, label) in [
    (expected.unplanned, "unplanned", "down"),
    (expected.excused, "excused", "maintenance, excused"),
    (expected.over_allowance, "over_allowance", "maintenance, over the allowance"),
  ] {
    for (start, end) in @runs(ticks) {
      all.push(Stretch { start, seconds: end - start, kind, label })
    }
  }

  all.sorted_by(stretch => stretch.start)
}

fn Expected.causes(self) -> List<(Text, Int)> {
  @blamed.map((name, seconds) => (Text(name), seconds)).sorted_by(cause => (-cause.1, cause.0[..]))
}

// All that the command should print with --json.
pub fn World.printed_json(self) -> Text {
  var lines = ""
  for id, customer in @customers() {
    expected = @expected(customer)
    tier = if expected.tier is some((below, pays)) { tier_json(below, pays) } else { "null" }
    incidents =
      expected.causes().map(((name, seconds)) => "\{\"incident\":\"{name}\",\"seconds\":{seconds}}")
    timeline = @timeline(expected).map(one => {
      "\{\"start\":\"{utc(one.start)}\",\"seconds\":{one.seconds},\"kind\":\"{one.kind}\"}"
    })

    fields: List<(Str, Text)> = [
      ("customer", "\"{id}\""),
      ("month", "\"{@month_name()}\""),
      ("availability", share(expected.availability)),
      ("downtime_seconds", "{expected.downtime_seconds}"),
      ("excused_seconds", "{expected.excused_seconds}"),
      ("tier", tier),
      ("monthly_fee", money(customer.fee)),
      ("credit", money(expected.credit)),
      ("incidents", "[{incidents.join(",")}]"),
      ("timeline", "[{timeline.join(",")}]"),
    ]
    lines.add("\{" + fields.map(((name, value)) => "\"{name}\":{value}").join(",") + "}\n")
  }

  lines
}

fn utc(second: Int) -> Text { "{Moment.from_seconds(second)}".replace(".000Z", "Z") }

fn percent(units: Int) -> Text {
  var digits = share(units)
  while digits.ends_with("0") { _ = digits.pop() }
  digits.trim_suffix(".") + "%"
}

fn clock(seconds: Int) -> Text {
  hours = if seconds >= 3600 { "{seconds / 3600}h" } else { "" }
  minutes = if seconds >= 60 { "{seconds / 60 % 60}m" } else { "" }
  "{hours}{minutes}{seconds % 60}s"
}

fn World.page(self, id: Int, customer: Customer) -> Text {
  expected = @expected(customer)
  tier = if expected.tier is some((below, pays)) {
    "below {percent(below)}, which pays {percent(pays)} of {money(customer.fee)}"
  } else {
    "none"
  }

  var text = """
    {id}, {@month_name()}
      Availability  {percent(expected.availability)}
      Downtime      {clock(expected.downtime_seconds)}
      Excused       {clock(expected.excused_seconds)}
      Tier          {tier}
      Credit        {money(expected.credit)}

    """
  if not expected.blamed.is_empty() { text.add("Incidents responsible\n") }
  for (name, seconds) in expected.causes() { text.add("  {name}  {clock(seconds)}\n") }

  timeline = @timeline(expected)
  width = timeline.map(one => clock(one.seconds).size).max() else return text
  text.add("Timeline\n")
  for one in timeline {
    text.add("  {utc(one.start)}  {clock(one.seconds).pad_end(width)}  {one.label}\n")
  }

  text
}

// All that the command should print for people.
pub fn World.printed_text(self) -> Text {
  customers = @customers()
  List.filled_by(customers.size, id => @page(id, customers[id])).join("\n")
}

fn bounds(set: SpanSet) -> List<(Int, Int)> {
  set.spans.map(span => (Int(span.start), Int(span.end)))
}

test "statements agree with a model that looks at every tick" (world: World) {
  supplied = records.from_json(world.to_json())
  statements = uptime.statements(supplied, time.YearMonth { year: world.year, month: world.month })
  expect statements.size == world.customers().size

  for at, customer in world.customers() {
    (actual, expected) = (statements[at], world.expected(customer))
    expect actual.customer == "{at}"
    expect bounds(actual.timeline.unplanned) == world.runs(expected.unplanned)
    expect bounds(actual.timeline.excused) == world.runs(expected.excused)
    expect bounds(actual.timeline.over_allowance) == world.runs(expected.over_allowance)
    expect Map.of(actual.incidents, cause => (cause.incident, cause.seconds)) == expected.blamed

    down = expected.downtime_seconds
    expect (actual.downtime_seconds, actual.excused_seconds) == (down, expected.excused_seconds)
    expect actual.availability.units == expected.availability
    expect actual.tier.map(tier => (tier.below.units, tier.percent_of_fee.units)) == expected.tier
    expect "{actual.credit}" == money(expected.credit)

    // All downtime has a cause, and no incident answers for more than there was.
    expect actual.incidents.sum(cause => cause.seconds) >= down
    expect actual.incidents.all(cause => 0 < cause.seconds <= down)
  }
}

// This doesn't use the model's answers, so it would notice a rule that's wrong in both.
test "reporting one more outage never lowers a credit" (world: World, outage: Outage) {
  month = time.YearMonth { year: world.year, month: world.month }
  worse = World { ..world, outages: world.outages + [outage] }
  before = uptime.statements(records.from_json(world.to_json()), month)
  for at, after in uptime.statements(records.from_json(worse.to_json()), month) {
    expect after.downtime_seconds >= before[at].downtime_seconds
    expect after.credit >= before[at].credit
  }
}

test "naming a notice's incident never lowers downtime or a credit" (
  world: World,
  notice: Notice,
  incident: Incident,
) {
  month = time.YearMonth { year: world.year, month: world.month }
  vague = World { ..world, notices: world.notices + [Notice { ..notice, incident: none }] }
  exact = World { ..world, notices: world.notices + [Notice { ..notice, incident }] }
  before = uptime.statements(records.from_json(vague.to_json()), month)
  for at, after in uptime.statements(records.from_json(exact.to_json()), month) {
    expect after.downtime_seconds >= before[at].downtime_seconds
    expect after.credit >= before[at].credit
  }
}

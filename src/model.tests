// Compares whole statements with a slow model that looks at each second in turn. The model is
// written from the spec's words, and calls nothing of the library's.
import json
import time
import ./records
import ./spans { SpanSet }
import ./uptime

// Seconds since the start of June 2026. There are few, so that things often overlap.
type Tick = Int where -3 <= it <= 16
type Few = Int where 0 <= it <= 8
type Part = a | b | c | d
type Incident = i | j | k

data Outage { incident: Incident, part: Part, start: Tick, length: Few }
data Notice { part: Part, other_part: Part, lead: Tick, start: Tick, length: Few }
data Need { part: Part, stand_ins: List<Part> }
data Customer { needs: List<Need>, min_notice: Few, allowance: Few }
data World { outages: List<Outage>, notices: List<Notice>, customers: (Customer, Customer) }

fn Need.parts(self) -> List<Part> { [@part] + @stand_ins }

fn Outage.covers(self, tick: Int) -> Bool { @start <= tick < @start + @length }

fn World.is_out(self, part: Part, tick: Int) -> Bool {
  @outages.any(outage => outage.part == part and outage.covers(tick))
}

fn World.is_announced(self, part: Part, tick: Int, min_notice: Int) -> Bool {
  @notices.any(notice => {
    is_named = notice.part == part or notice.other_part == part
    is_named and notice.lead >= min_notice and notice.start <= tick < notice.start + notice.length
  })
}

data Expected {
  unplanned: List<Int> = [],
  excused: List<Int> = [],
  over_allowance: List<Int> = [],
  blamed: Map<Text, Int> = Map(),
}

fn World.expected(self, customer: Customer) -> Expected {
  var found = Expected {}
  for tick in 0..30 {
    down = customer.needs.filter(need => need.parts().all(part => @is_out(part, tick)))
    if down.is_empty() { continue }
    failed = down.filter(need => {
      need.parts().any(part => not @is_announced(part, tick, customer.min_notice))
    })

    if failed.is_empty() and found.excused.size < customer.allowance {
      found.excused.push(tick)
      continue
    }

    if failed.is_empty() { found.over_allowance.push(tick) } else { found.unplanned.push(tick) }
    culprits = (if failed.is_empty() { down } else { failed }).flat_map(need => need.parts())
    for incident in Incident.all {
      if @outages.any(o => o.incident == incident and culprits.has(o.part) and o.covers(tick)) {
        found.blamed.increment(incident.name)
      }
    }
  }

  found
}

const june_first = 1_780_272_000

fn stamp(tick: Int) -> Text { json.quote("{Moment.from_seconds(june_first + tick)}") }

fn times(start: Int, length: Int) -> Text {
  "\"start\": {stamp(start)}, \"end\": {stamp(start + length)}"
}

fn names(parts: [Part]) -> Text { json.encode(parts.map(part => Text(part.name))) }

// In 30 days, 99.9999% allows 2 seconds down, and 99.9997% allows 7.
const tiers = `[{"below": 99.9999, "percent_of_fee": 10}, {"below": 99.9997, "percent_of_fee": 50}]`

fn World.to_json(self) -> Text {
  var groups = List<Text>(), plans = List<Text>(), customers = List<Text>()
  for id, customer in [@customers.0, @customers.1] {
    var needs = List<Text>()
    for at, need in customer.needs {
      needs.push(if need.stand_ins.is_empty() { Text(need.part.name) } else { "g{id}-{at}" })
      groups.push("\"g{id}-{at}\": {names(need.parts())}")
    }

    plans.push("""
      "p{id}": \{"min_notice": "{customer.min_notice}s",
        "monthly_allowance": "{customer.allowance}s", "tiers": {tiers}}
      """)
    customers.push("""
      \{"id": "{id}", "plan": "p{id}", "monthly_fee": 30, "depends_on": {json.encode(needs)}}
      """)
  }

  outages = @outages.map(o => """
    \{"incident": "{o.incident.name}", "component": "{o.part.name}", {times(o.start, o.length)}}
    """)
  notices = @notices.map(n => """
    \{"components": {names([n.part, n.other_part])}, "sent": {stamp(n.start - n.lead)},
      {times(n.start, n.length)}}
    """)
  """
    \{"components": {names(Part.all)}, "redundant_groups": \{{groups.join(",")}},
      "plans": \{{plans.join(",")}}, "customers": [{customers.join(",")}],
      "outages": [{outages.join(",")}], "notices": [{notices.join(",")}]}
    """
}

fn ticks(set: SpanSet) -> List<Int> {
  set.spans.flat_map(span => List.filled_by(span.seconds(), at => span.start + at - june_first))
}

test "statements agree with a model that looks at every second" (world: World) {
  supplied = records.from_json(world.to_json())
  statements = uptime.statements(supplied, time.YearMonth { year: 2026, month: 6 })
  expect statements.map(statement => statement.customer) == ["0", "1"]

  for at, customer in [world.customers.0, world.customers.1] {
    (actual, expected) = (statements[at], world.expected(customer))
    expect ticks(actual.timeline.unplanned) == expected.unplanned
    expect ticks(actual.timeline.excused) == expected.excused
    expect ticks(actual.timeline.over_allowance) == expected.over_allowance
    expect Map.of(actual.incidents, cause => (cause.incident, cause.seconds)) == expected.blamed

    down = expected.unplanned.size + expected.over_allowance.size
    expect (actual.downtime_seconds, actual.excused_seconds) == (down, expected.excused.size)
    expect "{actual.credit}" == if down > 7 { "15.00" } else if down > 2 { "3.00" } else { "0.00" }

    // All downtime has a cause, and no incident answers for more than there was.
    expect actual.incidents.sum(cause => cause.seconds) >= down
    expect actual.incidents.all(cause => 0 < cause.seconds <= down)
  }
}

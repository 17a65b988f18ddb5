#!/bin/sh
# Uses the library as its users do, from a project of their own.
set -eu

library=$(cd "$(dirname "$0")/.." && pwd)
scratch=$(mktemp -d)
trap 'rm -rf "$scratch"' EXIT
cd "$scratch"

stet new billing tool empty > /dev/null
cd billing
stet add "$library" provider/uptime

# This does all that README.md offers a caller, and names each type that it's handed.
cat > src/main.stet <<'END'
import time
import provider/uptime
import provider/uptime/account { Account, Statement }
import provider/uptime/credit { Money, Tier }
import provider/uptime/downtime { Downtime }
import provider/uptime/incidents { Cause }
import provider/uptime/parts { Part }
import provider/uptime/records { Change, Customer, Extension, Length, Notice, Outage, Plan, Records }
import provider/uptime/report
import provider/uptime/spans { Span }

const example: [u8] = embed "june.json"
const june = time.YearMonth { year: 2026, month: 6 }

fn at(second: Int) -> time.Timestamp { time.Timestamp.of(Moment.from_seconds(second)) }

fn built_by_hand(plan: Text) -> Records {
  nothing = Length { seconds: 0 }
  tiers: List<Tier> = [Tier { below: 99, percent_of_fee: 25 }]
  Records {
    components: ["api"],
    plans: Map.of_pairs([("basic", Plan { min_notice: nothing, monthly_allowance: nothing, tiers })]),
    customers: [Customer { id: "cedar", plan, monthly_fee: 80, depends_on: ["api"] }],
    outages: [Outage { incident: "INC-9", component: "api", start: at(10), end: at(30) }],
    notices: [Notice { components: ["api"], sent: at(0), start: at(0), end: at(20), incident: "MNT-1" }],
  }
}

fn main() {
  pages = uptime.statements(records.from_json(example), june).map(one => report.as_text(one, june))
  Console.print(pages.join("\n"))

  period = Span { start: 0, end: 1000 }
  cedar: Account = uptime.accounts(built_by_hand("basic"), period)[0]
  statement: Statement = cedar.statement()
  owed: Money = statement.credit
  cause: Cause = statement.incidents[0]
  timeline: Downtime = statement.timeline
  Console.print("{owed} for {cause.incident}, from {timeline.unplanned.spans[0].start}")
  Console.print(report.as_text(statement, june).lines()[1])

  var changed = built_by_hand("basic")
  raise = Change { at: at(500), monthly_fee: 200 }
  changed.customers[0] = Customer { ..changed.customers[0], start: at(20), end: at(750), changes: [raise] }
  partial = uptime.accounts(changed, period)[0].statement()
  last: Part = partial.parts[1]
  pays = last.tier?.percent_of_fee else 0
  Console.print("{partial.credit} of {partial.fee}")
  Console.print("{last.span.seconds()} s of {last.plan} at {last.monthly_fee} pays {pays}")

  var extended = built_by_hand("basic")
  extended.plans["basic"].monthly_allowance = Length { seconds: 60 }
  longer = Extension { sent: at(0), end: at(25) }
  extended.notices[0] = Notice { ..extended.notices[0], incident: "INC-9", extensions: [longer] }
  Console.print("{uptime.accounts(extended, period)[0].statement().excused_seconds} s excused")

  _ = uptime.accounts(built_by_hand("gold"), period) catch uptime.Problem(problem) {
    if problem is :unknown_plan(name, _) { Console.print("no plan {name}") }
    return
  }
}
END
cp "$library/examples/june.json" src/
stet build --dev -o billing
./billing > out
cat "$library/examples/june.txt" - <<'END' | diff - out

20.00 for INC-9, from 10
  Period        16m40s from 1970-01-01T00:00:00Z
22.10 of 88.40
250 s of basic at 200.00 pays 25.00000
15 s excused
no plan gold
END

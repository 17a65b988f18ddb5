// These crowds are large enough to share their downtime. model.tests draws more of them.
import ./credit
import ./example { june, on }
import ./records { Change, Customer, Length, Records }
import ./report
import ./uptime

test "in a crowd, each kind of customer gets the statement that they'd get alone" {
  var supplied = example.unedited()
  business = copy supplied.plans["business"]
  supplied.components.push("idle")
  supplied.plans["stingy"] = records.Plan { ..business, tiers: [] }
  supplied.plans["lenient"] = records.Plan {
    ..business,
    monthly_allowance: Length { seconds: 7200 },
  }

  supplied.plans["strict"] = records.Plan { ..business, min_notice: Length { seconds: 999_999 } }
  acme = copy supplied.customers[0]
  kinds = [
    acme,
    Customer { ..acme, plan: "stingy", depends_on: ["db", "idle", "api"] },
    Customer { ..acme, plan: "lenient" },
    Customer { ..acme, plan: "strict" },
    Customer { ..acme, depends_on: ["api"] },
    Customer { ..acme, depends_on: ["idle"] },
    Customer { ..acme, start: on("06-10") },
    Customer { ..acme, end: on("06-10") },
    Customer { ..acme, changes: [Change { at: on("06-02"), depends_on: ["search"] }] },
    Customer { ..acme, changes: [Change { at: on("06-10"), depends_on: ["search"] }] },
  ]
  supplied.customers = List.filled_by(kinds.size * enough_to_share, n => {
    Customer { ..kinds[n % kinds.size], id: "c{n}", monthly_fee: credit.Amount.units(n * 1000) }
  })

  for at, statement in uptime.statements(supplied, june) {
    alone = uptime.statements(Records { ..supplied, customers: [supplied.customers[at]] }, june)[0]
    expect report.as_json(statement, june) == report.as_json(alone, june)
  }
}

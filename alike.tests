// These crowds are large enough to share their downtime. model.tests draws more of them.
import ./credit
import ./example { between, blame, june, on }
import ./records { Change, Customer, Length, Records }
import ./report
import ./uptime

test "in a crowd, each kind of customer gets the statement that they'd get alone" {
  var supplied = example.unedited()
  business = copy supplied.plans["business"]
  supplied.components.push("idle")
  supplied.plans["stingy"] = records.Plan { ..business, tiers: [] }
  supplied.plans["lenient"] = records.Plan {
    ..business,
    monthly_allowance: Length { seconds: 7200 },
  }

  supplied.plans["strict"] = records.Plan { ..business, min_notice: Length { seconds: 999_999 } }
  acme = copy supplied.customers[0]
  kinds = [
    acme,
    Customer { ..acme, plan: "stingy", depends_on: ["db", "idle", "api"] },
    Customer { ..acme, plan: "lenient" },
    Customer { ..acme, plan: "strict" },
    Customer { ..acme, depends_on: ["api"] },
    Customer { ..acme, depends_on: ["idle"] },
    Customer { ..acme, start: on("06-10") },
    Customer { ..acme, end: on("06-10") },
    Customer { ..acme, changes: [Change { at: on("06-02"), depends_on: ["search"] }] },
    Customer { ..acme, changes: [Change { at: on("06-10"), depends_on: ["search"] }] },
  ]
  supplied.customers = List.filled_by(kinds.size * enough_to_share, n => {
    Customer { ..kinds[n % kinds.size], id: "c{n}", monthly_fee: credit.Amount.units(n * 1000) }
  })

  for at, statement in uptime.statements(supplied, june) {
    alone = uptime.statements(Records { ..supplied, customers: [supplied.customers[at]] }, june)[0]
    expect report.as_json(statement, june) == report.as_json(alone, june)
  }
}

test "a crowd shares a caller's own period, and one fewer get the same statements unshared" {
  var supplied = example.unedited()
  acme = copy supplied.customers[0]
  supplied.customers = List.filled_by(16, n => {
    Customer { ..acme, id: "c{n}", monthly_fee: credit.Amount.units((n + 1) * 10_000) }
  })

  day = between(on("06-03"), on("06-04"))
  found = uptime.accounts(supplied, day).map(one => one.statement())
  expect found.size == enough_to_share and found[0].credit == 25 and found[15].credit == 400
  for one in found {
    expect (one.downtime_seconds, one.excused_seconds) == (1800, 0)
    expect one.availability == 97.91666 and one.tier?.percent_of_fee == 25
    expect blame(one.incidents) == "INC-1=1200 INC-2=1200 INC-3=900"
  }

  supplied.customers.truncate(15)
  expect uptime.accounts(supplied, day).map(one => report.as_json(one.statement(), june))
    == found[..15].map(one => report.as_json(one, june))
}

// Contracts that start, end or change, in the example's records. Times are in 2026, in UTC.
import time
import ./account { Statement }
import ./credit { Tier }
import ./example { acme, acme_during, between, blame, figures, june, month, on, on_14th, refusal }
import ./parts { Part }
import ./records { Length, Plan, Records }
import ./report
import ./uptime

const tenth = Tier { below: 99.9, percent_of_fee: 10 }
const fifth = Tier { below: 99.99, percent_of_fee: 20 }
const half = Tier { below: 99.9, percent_of_fee: 50 }

// The example, with a premium plan and this contract for acme.
fn example_with(start: Time? = none, end: Time? = none, changes: List<Change>? = none) -> Records {
  var supplied = example.unedited()
  supplied.plans["premium"] = Plan {
    min_notice: Length { seconds: 72 * 3600 },
    monthly_allowance: Length { seconds: 1800 },
    tiers: [fifth, half],
  }

  supplied.customers[0] = Customer { ..supplied.customers[0], start, end, changes }
  supplied
}

fn customers(supplied: Records, number: time.Month) -> List<Text> {
  uptime.statements(supplied, month(number)).map(one => one.customer)
}

// Every statement, in both forms.
fn output(supplied: Records, number: time.Month) -> List<Text> {
  uptime.statements(supplied, month(number))
    .map(one => report.as_text(one, month(number)) + report.as_json(one, month(number)))
}

test "a joiner is counted and billed from their start" {
  supplied = example_with(start: on("06-10"))
  found = acme(supplied)
  expect figures(found) == "down 2400, excused 3600, fee 840.00, credit 84.00"
  expect found.availability == 99.86772 and blame(found.incidents) == "MNT-1=2400"
  expect found.parts == [
    Part {
      span: between(on("06-10"), on("07-01")),
      plan: "business",
      monthly_fee: 1200,
      tier: tenth,
    },
  ]
  expect customers(supplied, 5) == ["birch"]
  expect output(supplied, 7) == output(example_with(), 7)
}

test "a leaver is counted and billed up to their end" {
  found = acme(example_with(end: on("06-03", "10:40:00")))
  expect figures(found) == "down 600, excused 0, fee 97.78, credit 9.78"
  expect found.availability == 99.71590 and blame(found.incidents) == "INC-1=600 INC-2=600"
  expect found.parts.map(part => part.span.seconds()) == [211_200]
}

test "a contract that only touches the month gets no statement" {
  var supplied = each(example_with(end: on("06-01")), example_with(start: on("07-01")))
  expect customers(supplied, 6) == ["birch"]

  supplied.customers[1].end = on("06-01")
  expect customers(supplied, 6).is_empty()
}

test "a contract has to end after it starts, in any month" {
  expect refusal(example_with(on("06-10"), on(each("06-10", "06-09"))), each(6, 1))
    == "customer acme: start, changes and end must be in strict time order"
}

test "a customer who gets no statement is still checked" {
  var supplied = example_with(end: on("06-01"))
  supplied.customers[1].id = "acme"
  expect refusal(supplied, 6) == `more than one customer is called "acme"`
  supplied.customers[0].depends_on = ["cache"]
  expect refusal(supplied, 6) == `customer acme: there's no component or group "cache"`
  supplied.customers[0].plan = "gold"
  expect refusal(supplied, 6) == `customer acme: there's no plan "gold"`
}

test "a caller's own billing period stands for the month, in the fee and the report" {
  period = between(on("06-10"), on("06-20"))
  whole = acme_during(period, example_with(start: on("06-10")))
  expect figures(whole) == "down 2400, excused 3600, fee 1200.00, credit 120.00"
  expect not report.as_text(whole, june).contains("Contract")
  expect not report.as_json(whole, june).contains("parts")

  june_only = example_with(on("06-01"), on("07-01"))
  partial = acme_during(between(on("06-01"), on("07-31")), june_only)
  expect figures(partial) == "down 4200, excused 3600, fee 600.00, credit 60.00"
  expect report.as_text(partial, june).contains("Contract")
  expect report.as_json(partial, june).contains("parts")
}

test "each part earns its own plan's tier, from the month's one availability" {
  upgrade = Change { at: on("06-21"), plan: "premium" }
  var supplied = example_with(changes: [Change { ..upgrade, monthly_fee: 3000 }])
  supplied.customers[1].changes = [upgrade]
  [found, birch] = uptime.statements(supplied, june) else panic("two customers")
  expect figures(found) == "down 4200, excused 3600, fee 1800.00, credit 580.00"
  expect found.availability == 99.83796 and found.tier == half
  expect figures(birch) == "down 1200, excused 0, fee 450.00, credit 30.00"
  expect birch.parts.map(part => part.tier) == [none, fifth]
}

fn Statement.ends_with(self, lines: Str) -> Bool {
  report.as_text(self, june).ends_with("{lines}\n")
}

test "a change to a smaller allowance keeps what was excused, and excuses no more" {
  found = acme(example_with(changes: [Change { at: on_14th("02:45:00"), plan: "premium" }]))
  expect figures(found) == "down 5100, excused 2700, fee 1200.00, credit 390.17"
}

test "a change to a larger allowance excuses only the difference" {
  var supplied = example_with(changes: [Change { at: on_14th("02:45:00"), plan: "business" }])
  supplied.customers[0].plan = "premium"
  expect figures(acme(supplied)) == "down 4200, excused 3600, fee 1200.00, credit 329.83"
  expect acme(supplied).ends_with("""
    Timeline
      2026-06-03T10:30:00Z  30m0s  down
      2026-06-14T02:00:00Z  30m0s  maintenance, excused
      2026-06-14T02:30:00Z  15m0s  maintenance, over the allowance
      2026-06-14T02:45:00Z  30m0s  maintenance, excused
      2026-06-14T03:15:00Z  15m0s  maintenance, over the allowance
      2026-06-14T03:30:00Z  10m0s  down
    """)
}

test "a longer notice period applies from the change on, even inside a window" {
  var supplied = example_with(changes: [Change { at: on_14th("02:20:00"), plan: "premium" }])
  supplied.plans["premium"].min_notice = Length { seconds: 7 * 86_400 }
  found = acme(supplied)
  expect figures(found) == "down 6600, excused 1200, fee 1200.00, credit 390.44"
  expect blame(found.incidents) == "MNT-1=4800 INC-1=1200 INC-2=1200 INC-3=900"
  expect found.ends_with("""
    Timeline
      2026-06-03T10:30:00Z  30m0s    down
      2026-06-14T02:00:00Z  20m0s    maintenance, excused
      2026-06-14T02:20:00Z  1h20m0s  down
    """)
}

test "values carry on from earlier changes, and a change of dependencies makes no part" {
  found = acme(example_with(changes: [
    Change { at: on("05-05"), plan: "premium" },
    Change { at: on("06-01"), monthly_fee: 1500 },
    Change { at: on("06-03", "10:40:00"), depends_on: ["search"] },
    Change { at: on("07-01"), monthly_fee: 9000 },
  ]))
  expect figures(found) == "down 1800, excused 0, fee 1500.00, credit 300.00"
  expect found.availability == 99.93055
    and blame(found.incidents) == "MNT-2=1200 INC-1=600 INC-2=600"
  expect report.as_text(found, june).contains("below 99.99%, which pays 20% of 1500.00")
  expect not report.as_json(found, june).contains("parts")
}

test "the fee and the credit are rounded once" {
  var supplied = example_with(changes: [Change { at: on("06-16"), monthly_fee: 200.05 }])
  supplied.customers[0].monthly_fee = 100.05
  expect figures(acme(supplied)) == "down 4200, excused 3600, fee 150.05, credit 15.01"
}

test "a change that restates the terms alters nothing" {
  same = Change {
    at: on_14th("02:30:00"),
    plan: "business",
    monthly_fee: 1200,
    depends_on: ["db", "api"],
  }

  expect output(example_with(changes: [same]), 6) == output(example_with(), 6)
}

test "null counts as absent, and the list of changes may be empty" {
  fields = each(
    `"start": null, "end": null, "changes": null`,
    `"changes": []`,
    `"changes": [{"at": "2026-06-14T02:30:00Z", "plan": "business", "monthly_fee": null}]`,
    `"changes": [{"at": "2026-07-01T00:00:00Z", "monthly_fee": 0, "plan": null, "depends_on": null}]`,
  )
  supplied = example.edited(`"acme",`, `"acme", ` + fields + ",")
  expect output(supplied, 6) == output(example_with(), 6)
}

test "changes have to be in strict order, and inside the contract, in any month" {
  (early, late) =
    (Change { at: on("06-10"), plan: "premium" }, Change { at: on("06-21"), monthly_fee: 5 })
  supplied = each(
    example_with(changes: [late, early]),
    example_with(changes: [early, Change { ..late, at: early.at }]),
    example_with(start: early.at, changes: [early, late]),
    example_with(end: late.at, changes: [early, late]),
    example_with(start: late.at, changes: [early]),
    example_with(end: early.at, changes: [late]),
  )
  expect refusal(supplied, each(6, 1))
    == "customer acme: start, changes and end must be in strict time order"
}

test "a change needs a value, and each is checked as the customer's own is, in any month" {
  at = on("06-21")
  (change, reason) = each(
    (Change { at }, "a change must give a plan, monthly_fee or depends_on"),
    (Change { at, plan: "gold" }, `there's no plan "gold"`),
    (Change { at, depends_on: ["cache"] }, `there's no component or group "cache"`),
    (Change { at, depends_on: ["api", "api"] }, `"api" is listed twice`),
    (Change { at, depends_on: [] }, "depends on nothing"),
  )
  start: Time? = each(none, on("06-10"))
  expect refusal(example_with(start, changes: [change]), each(6, 1)) == "customer acme: {reason}"
}

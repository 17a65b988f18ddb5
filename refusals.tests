// Faults in the example's records, and near misses that are accepted. contracts.tests and
// extensions.tests have those of their own, and records.tests has single values that don't fit.
import time
import ./credit
import ./example { edited, june, month, on, refusal, refusal_of_edit, unedited }
import ./uptime { statements }

test "a name that refers to nothing is refused" {
  expect refusal_of_edit(`"component": "search"`, `"component": "db"`)
    == `outages[4]: there's no component "db"`
  expect refusal_of_edit(`["api"], "sent"`, `["api", "apj"], "sent"`)
    == `notices[0]: there's no component "apj"`
  expect refusal_of_edit(`"db": ["db-east"`, `"db": ["db"`) == `group db: there's no component "db"`
  expect refusal_of_edit(`["api", "db"]`, `["api", "DB"]`)
    == `customer acme: there's no component or group "DB"`
  expect refusal_of_edit(`"business":`, `"gold":`) == `customer acme: there's no plan "business"`
}

test "a wrong name is refused even in a month that it has no part in" {
  (from, to) =
    each((`"component": "api"`, `"component": "apj"`), (`["api"], "sent"`, `["apj"], "sent"`))
  expect statements(edited(from, to), month(7)) fails :unknown_component("apj", _)
}

test "a name that's used twice is refused" {
  expect refusal_of_edit(`"birch"`, `"acme"`) == `more than one customer is called "acme"`
  expect refusal_of_edit(`["api", "search"`, `["api", "api"`)
    == `more than one component or group is called "api"`
  expect refusal_of_edit(`"db": [`, `"api": [`)
    == `more than one component or group is called "api"`
}

test "a list that repeats a name is refused, in any month" {
  number: time.Month = each(6, 7)
  expect refusal_of_edit(`["db-east", "db-west"]`, `["db-east", "db-east"]`, number)
    == `group db: "db-east" is listed twice`
  expect refusal_of_edit(`["api", "db"]`, `["api", "db", "api"]`, number)
    == `customer acme: "api" is listed twice`
  expect refusal_of_edit(`["api"], "sent"`, `["api", "api"], "sent"`, number)
    == `notices[0]: "api" is listed twice`
  expect refusal_of_edit(`["search"], "sent"`, `["api", "search", "search"], "sent"`, number)
    == `notices[1]: "search" is listed twice`
}

test "a customer who depends on nothing is refused, in any month" {
  expect refusal_of_edit(`["api", "db"]`, "[]", each(6, 7)) == "customer acme: depends on nothing"
}

test "a group or a plan with an empty name is refused, in any month" {
  number: time.Month = each(6, 7)
  expect refusal_of_edit(`{"db":`, `{"": ["api"], "db":`, number) == "a group has an empty name"

  plan = `{"min_notice": "1h", "monthly_allowance": "1h", "tiers": []}`
  expect refusal_of_edit(`"business":`, `"": ` + plan + `, "business":`, number)
    == "a plan has an empty name"
}

const last_tier = `{"below": 95, "percent_of_fee": 100}`

fn too_low(plan: Str) -> Text {
  "plan {plan}: a tier's below is a percentage, such as 99.9, and must be more than 1"
}

// The example, whose plan has just this tier.
fn with_only_tier(below: credit.Percent, percent_of_fee: credit.Percent) -> Records {
  var supplied = unedited()
  supplied.plans["business"].tiers = [credit.Tier { below, percent_of_fee }]
  supplied
}

test "a tier that's written as a fraction is refused" {
  expect refusal(with_only_tier(each(0.999, 1, 0), 10)) == too_low("business")
}

test "such a tier is refused after others, and in a plan that nobody has, in any month" {
  number: time.Month = each(6, 1)
  tier = "\{\"below\": {each("0.999", "1", "0")}, \"percent_of_fee\": 10}"
  expect refusal_of_edit(last_tier, "{last_tier}, {tier}", number) == too_low("business")

  spare = `"spare": {"min_notice": "1h", "monthly_allowance": "1h", "tiers": [` + tier + "]}"
  expect refusal_of_edit(`"business":`, spare + `, "business":`, number) == too_low("spare")
}

test "a tier may be just above 1, and pay less than 1" {
  var supplied = with_only_tier(1.00001, 0.5)
  supplied.outages.push(records.Outage {
    incident: "INC-4",
    component: "search",
    start: on("06-01"),
    end: on("07-01"),
  })

  [acme, birch] = statements(supplied, june) else panic("two customers")
  expect acme.tier is none and acme.credit == 0
  expect birch.availability == 0 and birch.credit == 2.25
}

// The example, with a third customer who is a copy of acme but for the id.
fn with_copy_of_acme(id: records.Name) -> Records {
  var supplied = unedited()
  supplied.customers.push(Customer { ..supplied.customers[0], id })
  supplied
}

test "an id that begins or ends with a blank is refused by its position, in any month" {
  id: records.Name = each(
    "acme ",
    "acme\t",
    "acme\u{A0}",
    "acme\u{3000}",
    "acme\u{200B}",
    " acme",
    "\u{FEFF}acme",
    " ",
    "cedar ",
  )
  expect refusal(with_copy_of_acme(id), each(6, 1))
    == "customers[2]: the id begins or ends with a blank, which may be invisible"
}

test "a blank inside an id is fine, and ids are compared exactly" {
  id: records.Name = each("acme east", "ACME", "ac\u{200B}me")
  found = statements(with_copy_of_acme(id), june)
  expect found.size == 3 and found[2].customer == id and found[2].credit == 120
}

// Each fault is added to those before it.
test "of several faults, it's always the same one that's reported" {
  var supplied = unedited()
  supplied.customers[1].depends_on = ["cache"]
  expect refusal(supplied) == `customer birch: there's no component or group "cache"`
  supplied.customers[1].id = "acme"
  expect refusal(supplied) == `more than one customer is called "acme"`
  supplied.customers[0].changes = [records.Change { at: on("06-10") }]
  expect refusal(supplied).starts_with("customer acme: a change must give")
  supplied.customers[0].end = on("06-09")
  expect refusal(supplied).starts_with("customer acme: start, changes and end")
  supplied.redundant_groups["api"] = ["east"]
  expect refusal(supplied) == `more than one component or group is called "api"`
  supplied.redundant_groups["db"] = ["west"]
  expect refusal(supplied) == `group db: there's no component "west"`
  supplied.notices[1].components = ["db"]
  expect refusal(supplied) == `notices[1]: there's no component "db"`
  supplied.outages[4].component = "db"
  expect refusal(supplied) == `outages[4]: there's no component "db"`
  supplied.components.push("search")
  expect refusal(supplied) == `more than one component or group is called "search"`
  supplied.notices[1].components = ["db", "db"]
  expect refusal(supplied) == `notices[1]: "db" is listed twice`
  supplied.customers[1].depends_on = []
  expect refusal(supplied) == "customer acme: depends on nothing"
  supplied.redundant_groups["db"] = ["west", "west"]
  expect refusal(supplied) == `group db: "west" is listed twice`
  supplied.plans["business"].tiers[2].below = 1
  expect refusal(supplied) == too_low("business")
  supplied.plans[""] = supplied.plans["business"]
  expect refusal(supplied) == "a plan has an empty name"
}

import ./example { edited, refusal_of_edit, unedited }

test "the example is read" {
  records = unedited()
  expect records.plans.get("business")?.min_notice == Length { seconds: 72 * 3600 }
  expect records.customers.map(customer => "{customer.monthly_fee}") == ["1200.00", "450.00"]
  expect records.outages.size == 5 and records.notices.size == 2
}

test "a time may have an offset, or a fraction that's zero" {
  other = edited("2026-06-03T09:00:00Z", "2026-06-03T11:00:00.000+02:00")
  expect other.outages == unedited().outages
}

test "a leap second is read as the midnight that follows it" {
  leap = edited("2026-06-20T02:20:00Z", "2026-06-30T23:59:60Z")
  midnight = edited("2026-06-20T02:20:00Z", "2026-07-01T00:00:00Z")
  expect leap.outages == midnight.outages
}

test "a leap second is accepted only at the end of June or December in UTC" {
  end = "2026-06-20T02:20:00Z"
  expect refusal_of_edit(end, each("2026-12-31T23:59:60Z", "2026-07-01T01:59:60+02:00"))
    == "accepted"
  expect refusal_of_edit(
    end,
    each("2026-06-29T23:59:60Z", "2026-09-30T23:59:60Z", "2026-06-30T23:59:60+02:00"),
  ).starts_with(`"outages[4].end": must be a date and time`)
}

test "a length is a whole number of seconds, and not negative" {
  expect Length.read("1h30m") == Length { seconds: 5400 }
  expect Length.read("7d") == Length { seconds: 604_800 }
  expect Length.read("0s") == Length { seconds: 0 }
  expect Length.read(each("-1s", "1.5s", "72", "", "soon")) is none
}

test "a bad time is refused, with its place" {
  expect refusal_of_edit("09:00:00Z", "12:00:00Z") == `"outages[0]": ends before it starts`
  expect refusal_of_edit("03:30:00Z", "01:00:00Z") == `"notices[0]": ends before it starts`
  expect refusal_of_edit("09:00:00Z", "09:00:00.5Z") == `"outages[0].start": must be a whole second`
  expect refusal_of_edit("09:00:00Z", "09:00:00")
    == `"outages[0].start": must be a date and time, such as 2026-01-02T03:04:05Z`
  expect refusal_of_edit(`"72h"`, `"72"`)
    .starts_with(`"plans.*.min_notice, line 6": must be a length`)
}

test "a bad number is refused, with its place" {
  expect refusal_of_edit("1200.00", "-1") == `"customers[0].monthly_fee": can't be negative`
  expect refusal_of_edit("1200.00", "0.001")
    == `"customers[0].monthly_fee": must have at most 2 digits after the point`
  expect refusal_of_edit("99.9", "100.1")
    == `"plans.*.tiers[0].below, line 9": must be a percentage from 0 to 100`
}

test "an empty group, an empty name, and a misspelled or repeated field are refused" {
  expect refusal_of_edit(`["db-east", "db-west"]`, "[]")
    == `"redundant_groups.*, line 3": needs at least one component`
  expect refusal_of_edit(`"INC-1"`, `""`) == `"outages[0].incident": can't be empty`
  expect refusal_of_edit(`["api"], "sent"`, `["api"], "incident": "", "sent"`)
    == `"notices[0].incident": can't be empty`
  expect refusal_of_edit(`"notices"`, `"notice"`)
    == "line 26: notice isn't allowed here. Did you mean notices?"
  expect refusal_of_edit(`{"db":`, `{"db": ["api"], "db":`)
    == `"redundant_groups.*, line 3": appears twice`
}

test "a bad value in a contract is refused, with its place" {
  change = `"changes": [{"at": "2026-06-21T00:00:00Z", `
  (fields, reason) = each(
    (Text(`"end": "2026-06-21T00:00:00.5Z"`), `"customers[0].end": must be a whole second`),
    (change + `"monthly_fee": -1}]`, `"customers[0].changes[0].monthly_fee": can't be negative`),
    (change + `"plan": ""}]`, `"customers[0].changes[0].plan": can't be empty`),
  )
  expect refusal_of_edit(`"acme",`, `"acme", ` + fields + ",") == reason
  expect refusal_of_edit(`"acme",`, `"acme", ` + change + `"fee": 1}],`)
    .ends_with("mean monthly_fee?")
}

test "a fraction that can't be read as a percentage is refused with its plan's name too" {
  expect refusal_of_edit("99.9", each("0.999999", "-1", "1e-9", "-0.5 "))
    == `"plans.business.tiers[0].below": is a percentage, such as 99.9, and must be more than 1`
}

test "of all characters, just the blanks pad a name, and only at its ends" {
  white_space = "\t\n\u{B}\u{C}\r \u{85}\u{A0}\u{1680}\u{2028}\u{2029}\u{202F}\u{205F}\u{3000}"
  blanks = (white_space + "\u{200B}\u{200C}\u{200D}\u{2060}\u{FEFF}").char_list()
  for code in 0..=0x10_FFFF {
    c = Char.of(u32(code)) else continue
    is_listed = blanks.has(c) or 0x2000 <= code <= 0x200A
    expect ["{c}", "{c}a", "a{c}"].all(name => is_padded(name) == is_listed)
    expect not is_padded("a{c}b")
  }
}

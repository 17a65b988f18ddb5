// Contracts that start, end or change, in the example's records. Times are in 2026, in UTC.
import time
import ./account { Statement }
import ./credit { Tier }
import ./parts { Part }
import ./records { Records }
import ./report
import ./uptime

const example: [u8] = embed "examples/june.json"
const tenth = Tier { below: 99.9, percent_of_fee: 10 }

fn month(number: time.Month) -> time.YearMonth { time.YearMonth { year: 2026, month: number } }

fn on(day: Str, clock: Str = "00:00") -> Time {
  time.Timestamp.of(time.parse("2026-{day}T{clock}:00Z") else panic("{day} {clock}"))
}

fn between(start: Str, end: Str) -> Period {
  Span { start: second(on(start)), end: second(on(end)) }
}

// The example, with this contract for acme.
fn example_with(start: Time? = none, end: Time? = none) -> Records {
  var supplied = records.from_json(example)
  supplied.customers[0] = Customer { ..supplied.customers[0], start, end }
  supplied
}

fn acme(supplied: Records) -> Statement { uptime.statements(supplied, month(6))[0] }

fn customers(supplied: Records, number: time.Month) -> List<Text> {
  uptime.statements(supplied, month(number)).map(one => one.customer)
}

// Every statement, in both forms.
fn output(supplied: Records, number: time.Month) -> List<Text> {
  uptime.statements(supplied, month(number))
    .map(one => report.as_text(one, month(number)) + report.as_json(one, month(number)))
}

fn refusal(supplied: Records, number: time.Month) -> Text {
  _ = uptime.statements(supplied, month(number)) catch e { return "{e}" }
  "accepted"
}

fn Statement.figures(self) -> Text {
  "down {@downtime_seconds}, excused {@excused_seconds}, fee {@fee}, credit {@credit}"
}

fn Statement.blame(self) -> Text {
  @incidents.map(cause => "{cause.incident}={cause.seconds}").join(" ")
}

test "a joiner is counted and billed from their start" {
  supplied = example_with(start: on("06-10"))
  found = acme(supplied)
  expect found.figures() == "down 2400, excused 3600, fee 840.00, credit 84.00"
  expect found.availability == 99.86772 and found.blame() == "MNT-1=2400"
  expect found.parts
    == [Part { span: between("06-10", "07-01"), plan: "business", monthly_fee: 1200, tier: tenth }]
  expect customers(supplied, 5) == ["birch"]
  expect output(supplied, 7) == output(example_with(), 7)
}

test "a leaver is counted and billed up to their end" {
  found = acme(example_with(end: on("06-03", "10:40")))
  expect found.figures() == "down 600, excused 0, fee 97.78, credit 9.78"
  expect found.availability == 99.71590 and found.blame() == "INC-1=600 INC-2=600"
  expect found.parts.map(part => part.span.seconds()) == [211_200]
}

test "a contract that only touches the month gets no statement" {
  var supplied = each(example_with(end: on("06-01")), example_with(start: on("07-01")))
  expect customers(supplied, 6) == ["birch"]

  supplied.customers[1].end = on("06-01")
  expect customers(supplied, 6).is_empty()
}

test "a contract has to end after it starts, in any month" {
  expect refusal(example_with(on("06-10"), on(each("06-10", "06-09"))), each(6, 1))
    == "customer acme: start, changes and end must be in strict time order"
}

test "a customer who gets no statement is still checked" {
  var supplied = example_with(end: on("06-01"))
  supplied.customers[1].id = "acme"
  expect refusal(supplied, 6) == `more than one customer is called "acme"`
  supplied.customers[0].depends_on = ["cache"]
  expect refusal(supplied, 6) == `customer acme: there's no component or group "cache"`
  supplied.customers[0].plan = "gold"
  expect refusal(supplied, 6) == `customer acme: there's no plan "gold"`
}

test "a caller's own billing period stands for the month, in the fee and the report" {
  period = between("06-10", "06-20")
  whole = uptime.accounts(example_with(start: on("06-10")), period)[0].statement()
  expect whole.figures() == "down 2400, excused 3600, fee 1200.00, credit 120.00"
  expect not report.as_text(whole, month(6)).contains("Contract")
  expect not report.as_json(whole, month(6)).contains("parts")

  june_only = example_with(on("06-01"), on("07-01"))
  half = uptime.accounts(june_only, between("06-01", "07-31"))[0].statement()
  expect half.figures() == "down 4200, excused 3600, fee 600.00, credit 60.00"
  expect report.as_text(half, month(6)).contains("Contract")
  expect report.as_json(half, month(6)).contains("parts")
}

// Notices that are extended, in the example's records. The allowance is 4h there, and MNT-1 lasts
// until 04:30. Times are in 2026, in UTC.
import time
import ./records { Extension, Length, Records, Time }
import ./uptime

const example: [u8] = embed "examples/june.json"

fn month(number: time.Month) -> time.YearMonth { time.YearMonth { year: 2026, month: number } }

fn on(day: Str, clock: Str = "00:00:00") -> Time {
  time.Timestamp.of(time.parse("2026-{day}T{clock}Z") else panic("{day} {clock}"))
}

fn at(clock: Str) -> Time { on("06-14", "{clock}:00") }

fn extension(sent: Str, end: Str) -> Extension { Extension { sent: on(sent), end: at(end) } }

// The notice for api, which was sent on 8 June at noon for 02:00 to 03:30, also has these fields.
fn example_with(fields: Str) -> Records {
  var supplied =
    records.from_json(example.replace(`["api"], "sent"`, `["api"], ` + fields + `"sent"`))
  supplied.plans["business"].monthly_allowance = Length { seconds: 4 * 3600 }
  supplied.outages[3].end = at("04:30")
  supplied
}

fn field(extensions: List<Extension>) -> Text {
  listed = extensions.map(one => "\{\"sent\": \"{one.sent}\", \"end\": \"{one.end}\"}")
  "\"extensions\": [{listed.join(", ")}], "
}

fn refusal(fields: Str, number: time.Month) -> Text {
  _ = uptime.statements(example_with(fields), month(number)) catch e { return "{e}" }
  "accepted"
}

test "an extension must end later than the end before it, in any month" {
  number: time.Month = each(6, 1)
  expect refusal(field([extension("06-09", each("03:30", "03:00", "01:00"))]), number)
    == "notices[0].extensions[0]: must end later than the end that it replaces"
  expect refusal(field([extension("06-09", "04:00"), extension("06-09", "04:00")]), number)
    == "notices[0].extensions[1]: must end later than the end that it replaces"
}

test "an extension can't be sent before the notice or the one before it, in any month" {
  number: time.Month = each(6, 1)
  expect refusal(field([extension("06-07", "04:00")]), number)
    == "notices[0].extensions[0]: sent before the notice or an earlier extension"
  expect refusal(field([extension("06-10", "04:00"), extension("06-09", "05:00")]), number)
    == "notices[0].extensions[1]: sent before the notice or an earlier extension"
}

test "extensions may be sent with the notice, and add a second each" {
  sent = on("06-08", "12:00:00")
  ends = [on("06-14", "03:30:01"), on("06-14", "03:30:02")]
  expect refusal(field(ends.map(end => Extension { sent, end })), 6) == "accepted"
}

test "a refusal says which notice it is" {
  var supplied = example_with("")
  supplied.notices[1].extensions = [extension("06-20", "04:00")]
  expect uptime.statements(supplied, month(6)) fails :extension_not_later(
    "notices[1].extensions[0]"
  )
}

test "an extension with a missing or unknown field, or a fraction of a second, is refused" {
  number: time.Month = each(6, 1)
  sent = `"extensions": [{"sent": "2026-06-09T00:00:00Z"`
  expect refusal(sent + "}], ", number) == `"notices[0].extensions[0].end": is needed`
  expect refusal(
    sent + `, "end": "2026-06-14T04:00:00Z", "start": "2026-06-14T03:30:00Z"}], `,
    number,
  ) == `"notices[0].extensions[0]": line 27: the name at column 108 isn't allowed here`
  expect refusal(sent + `, "end": "2026-06-14T04:00:00.5Z"}], `, number)
    == `"notices[0].extensions[0].end": must be a whole second`
}

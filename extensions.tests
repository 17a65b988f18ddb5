// Notices that are extended, in the example's records. The allowance is 4h there, and MNT-1 lasts
// until 04:30. Times are in 2026, in UTC.
import time
import ./account { Statement }
import ./example { acme, birch, blame, figures, june, month, on, on_14th, refusal }
import ./records { Extension, Length, Notice, Outage, Records }
import ./report
import ./uptime

fn extension(sent: Str, end: Str) -> Extension { Extension { sent: on(sent), end: on_14th(end) } }

// The notice for api, which was sent on 8 June at noon for 02:00 to 03:30, also has these fields.
fn example_with(fields: Str) -> Records {
  var supplied = example.edited(`["api"], "sent"`, `["api"], ` + fields + `"sent"`)
  supplied.plans["business"].monthly_allowance = Length { seconds: 4 * 3600 }
  supplied.outages[3].end = on_14th("04:30:00")
  supplied
}

fn extended(extensions: List<Extension>) -> Records {
  listed = extensions.map(one => "\{\"sent\": \"{one.sent}\", \"end\": \"{one.end}\"}")
  example_with("\"extensions\": [{listed.join(", ")}], ")
}

// The timeline's entries for 14 June.
fn Statement.that_day(self) -> List<Text> {
  report.as_text(self, june)
    .lines()
    .filter_map(
      line => line.strip_prefix("  2026-06-14T").map(rest => rest.words().list().join(" "))
    )
}

// acme's failures on 3 June, which no notice touches.
const failures = "INC-1=1200 INC-2=1200 INC-3=900"

test "extensions may be absent, null or empty" {
  found = acme(example_with(each("", `"extensions": null, `, `"extensions": [], `)))
  expect figures(found) == "down 5400, excused 5400, fee 1200.00, credit 120.00"
  expect blame(found.incidents) == "MNT-1=3600 {failures}"
  expect found.availability == 99.79166
}

test "an extension carries the window on, in one entry" {
  supplied = extended([
    Extension { sent: each(on("06-09"), on("06-08", "12:00:00")), end: on_14th("05:00:00") },
  ])
  found = acme(supplied)
  expect figures(found) == "down 1800, excused 9000, fee 1200.00, credit 0.00"
  expect blame(found.incidents) == failures
  expect found.availability == 99.93055
  expect found.that_day() == ["02:00:00Z 2h30m0s maintenance, excused"]
  expect report.as_json(birch(supplied), june) == report.as_json(birch(example_with("")), june)
}

test "work that overruns an extension is downtime" {
  found = acme(extended([extension("06-09", "04:00:00")]))
  expect figures(found) == "down 3600, excused 7200, fee 1200.00, credit 120.00"
  expect blame(found.incidents) == "MNT-1=1800 {failures}"
  expect found.that_day() == ["02:00:00Z 2h0m0s maintenance, excused", "04:00:00Z 30m0s down"]
}

test "a window of no length excuses nothing, but may be extended" {
  var supplied = example.unedited()
  supplied.notices[0].end = on_14th("02:00:00")
  found = acme(supplied)
  expect figures(found) == "down 7800, excused 0, fee 1200.00, credit 120.00"
  expect found.availability == 99.69907

  supplied.notices[0].extensions = [extension("06-09", "03:30:00")]
  expect example.as_text(supplied) == example.text_report
}

test "a notice may be extended again" {
  found = acme(extended([extension("06-09", "04:00:00"), extension("06-10", "04:20:00")]))
  expect figures(found) == "down 2400, excused 8400, fee 1200.00, credit 0.00"
  expect blame(found.incidents) == "{failures} MNT-1=600"
  expect found.that_day() == ["02:00:00Z 2h20m0s maintenance, excused", "04:20:00Z 10m0s down"]
}

test "the added time draws on the same allowance" {
  var supplied = extended([extension("06-09", "05:00:00")])
  supplied.plans["business"].monthly_allowance = Length { seconds: 2 * 3600 }
  found = acme(supplied)
  expect figures(found) == "down 3600, excused 7200, fee 1200.00, credit 120.00"
  expect blame(found.incidents) == "MNT-1=1800 {failures}"
  expect found.that_day()
    == ["02:00:00Z 2h0m0s maintenance, excused", "04:00:00Z 30m0s maintenance, over the allowance"]
}

test "an extension announces only the incident that its notice names" {
  var supplied = extended([extension("06-09", "05:00:00")])
  supplied.notices[0].incident = "MNT-1"
  supplied.outages.push(Outage {
    incident: "INC-4",
    component: "api",
    start: on_14th("04:00:00"),
    end: on_14th("04:20:00"),
  })

  found = acme(supplied)
  expect figures(found) == "down 3000, excused 7800, fee 1200.00, credit 120.00"
  expect blame(found.incidents) == "INC-1=1200 INC-2=1200 INC-4=1200 INC-3=900"
  expect found.that_day() == [
    "02:00:00Z 2h0m0s maintenance, excused",
    "04:00:00Z 20m0s down",
    "04:20:00Z 10m0s maintenance, excused",
  ]
}

test "a notice may be extended into the next month" {
  var supplied = example_with("")
  start = on("06-30", "23:00:00")
  supplied.outages.push(Outage {
    incident: "MNT-3",
    component: "search",
    start,
    end: on("07-01", "00:45:00"),
  })

  supplied.notices.push(Notice {
    components: ["search"],
    sent: on("06-20"),
    start,
    end: on("06-30", "23:30:00"),
    extensions: [Extension { sent: on("06-22"), end: on("07-01", "00:30:00") }],
  })

  first = birch(supplied)
  expect figures(first) == "down 1200, excused 3600, fee 450.00, credit 0.00"
  expect blame(first.incidents) == "MNT-2=1200"
  next = birch(supplied, month(7))
  expect figures(next) == "down 900, excused 1800, fee 450.00, credit 0.00"
  expect blame(next.incidents) == "MNT-3=900"
  expect next.availability == 99.96639
}

test "an extension that's sent exactly the notice period before the window starts is in time" {
  supplied = extended([Extension { sent: on("06-11", "02:00:00"), end: on_14th("05:00:00") }])
  expect acme(supplied).excused_seconds == 9000
}

test "a late extension changes nothing, whether it's sent before, during or after the work" {
  sent = each(on("06-11", "02:00:01"), on("06-13"), on_14th("03:00:00"), on("06-30"), on("12-31"))
  expect report.as_json(acme(extended([Extension { sent, end: on_14th("05:00:00") }])), june)
    == report.as_json(acme(example_with("")), june)
}

test "a late extension leaves the earlier ones standing" {
  found = acme(extended([extension("06-09", "04:00:00"), extension("06-14", "05:00:00")]))
  expect found.that_day() == ["02:00:00Z 2h0m0s maintenance, excused", "04:00:00Z 30m0s down"]
}

test "no extension makes a late notice count" {
  var supplied = example_with("")
  sent = on("06-11", "02:30:00")
  supplied.notices[0].sent = sent
  supplied.notices[0].extensions = [Extension { sent, end: on_14th("05:00:00") }]
  expect acme(supplied).that_day() == ["02:00:00Z 2h30m0s down"]
}

test "each customer's own notice period decides whether an extension was in time" {
  var supplied = extended([extension("06-13", "05:00:00")])
  supplied.plans["basic"] = supplied.plans["business"]
  supplied.plans["basic"].min_notice = Length { seconds: 24 * 3600 }
  supplied.customers[1].plan = "basic"
  supplied.customers[1].depends_on = ["api"]
  expect uptime.statements(supplied, june).map(one => one.excused_seconds) == [5400, 9000]
}

test "an extension must end later than the end before it, in any month" {
  number: time.Month = each(6, 1)
  expect refusal(extended([extension("06-09", each("03:30:00", "03:00:00", "01:00:00"))]), number)
    == "notices[0].extensions[0]: must end later than the end that it replaces"
  expect refusal(extended([extension("06-09", "04:00:00"), extension("06-09", "04:00:00")]), number)
    == "notices[0].extensions[1]: must end later than the end that it replaces"
}

test "an extension can't be sent before the notice or the one before it, in any month" {
  number: time.Month = each(6, 1)
  expect refusal(extended([extension("06-07", "04:00:00")]), number)
    == "notices[0].extensions[0]: sent before the notice or an earlier extension"
  expect refusal(extended([extension("06-10", "04:00:00"), extension("06-09", "05:00:00")]), number)
    == "notices[0].extensions[1]: sent before the notice or an earlier extension"
}

test "extensions may be sent with the notice, and add a second each" {
  sent = on("06-08", "12:00:00")
  ends = [on_14th("03:30:01"), on_14th("03:30:02")]
  expect refusal(extended(ends.map(end => Extension { sent, end })), 6) == "accepted"
}

test "a refusal says which notice it is" {
  var supplied = example_with("")
  supplied.notices[1].extensions = [extension("06-20", "04:00:00")]
  expect uptime.statements(supplied, june) fails :extension_not_later("notices[1].extensions[0]")
}

test "an extension with a missing or unknown field, or a fraction of a second, is refused" {
  number: time.Month = each(6, 1)
  api = `["api"], `
  begun = api + `"extensions": [{"sent": "2026-06-09T00:00:00Z"`
  (rest, reason) = each(
    ("", `"notices[0].extensions[0].end": is needed`),
    (
      `, "end": "2026-06-14T04:00:00Z", "start": "2026-06-14T03:30:00Z"`,
      `"notices[0].extensions[0]": line 27: the name at column 108 isn't allowed here`,
    ),
    (`, "end": "2026-06-14T04:00:00.5Z"`, `"notices[0].extensions[0].end": must be a whole second`),
  )
  expect example.refusal_of_edit(api, begun + rest + "}], ", number) == reason
}

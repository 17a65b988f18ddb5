import ./credit
import ./example { acme, birch, blame, edited, figures, june, month, unedited }

test "the example's statements" {
  [acme, birch] = statements(unedited(), june) else panic("two customers")

  // 30 minutes of failures, 30 beyond the allowance, and 10 beyond the window.
  expect (acme.downtime_seconds, acme.excused_seconds) == (70 * 60, 60 * 60)
  expect acme.availability == 99.83796 and acme.credit == 120
  expect blame(acme.incidents) == "MNT-1=2400 INC-1=1200 INC-2=1200 INC-3=900"

  // The notice was late, but the promise was still kept.
  expect (birch.downtime_seconds, birch.excused_seconds) == (20 * 60, 0)
  expect birch.tier is none and birch.credit == 0
}

test "other months aren't affected" {
  found = statements(unedited(), month(each(5, 7)))
  expect found.map(one => one.downtime_seconds + one.excused_seconds) == [0, 0]
}

test "a month has its real length, and ends where the next begins" {
  expect period_of(month(1, year: 1970)) == Span { start: 0, end: 31 * 86_400 }
  expect period_of(month(2, year: 2028)).seconds() == 29 * 86_400
  expect period_of(month(2, year: 2100)).seconds() == 28 * 86_400
  expect period_of(month(12)).end == period_of(month(1, year: 2027)).start
  expect period_of(month(1, year: 0)).start == -62_167_219_200
  expect period_of(month(12, year: 9999)).end == 253_402_300_800
}

// The example, with one more outage for each of these incidents.
fn with_search_down(incidents: [Str], start: Str, end: Str) -> Records {
  added = incidents.map(name => """
    \{"incident": "{name}", "component": "search", "start": "{start}", "end": "{end}"},
    """)
  edited(`"outages": [`, `"outages": [` + added.join(""))
}

test "an outage that crosses the end of a leap day is split there, to the second" {
  (clock, down, availability, owed) = each(
    ("23:18:15", 2505, credit.Figure(99.90002), "0.00"),
    ("23:18:14", 2506, credit.Figure(99.89998), "45.00"),
  )
  supplied = with_search_down(["INC-4"], "2028-02-29T{clock}Z", "2028-03-01T00:10:00Z")
  february = birch(supplied, month(2, year: 2028))
  expect figures(february) == "down {down}, excused 0, fee 450.00, credit {owed}"
  expect february.availability == availability

  march = birch(supplied, month(3, year: 2028))
  expect march.downtime_seconds == 600 and march.availability == 99.97759
}

test "times with offsets are compared, and put in their months, in UTC" {
  supplied = with_search_down(["INC-4"], "2026-07-01T01:00:00+02:00", "2026-06-30T20:00:00-05:00")
  (first, next) = (birch(supplied), birch(supplied, month(7)))
  expect figures(first) == "down 4800, excused 0, fee 450.00, credit 45.00"
  expect figures(next) == "down 3600, excused 0, fee 450.00, credit 45.00"
  expect first.availability == 99.81481 and next.availability == 99.86559
}

test "incidents of the same length are in the order of their names' bytes" {
  names: List<Str> = ["inc-1", "INC-9", "INC-10"]
  found = birch(with_search_down(names, "2026-06-10T00:00:00Z", "2026-06-10T00:20:00Z"))
  expect figures(found) == "down 2400, excused 0, fee 450.00, credit 0.00"
  expect blame(found.incidents) == "INC-10=1200 INC-9=1200 MNT-2=1200 inc-1=1200"
}

test "a group may have one member, and a component may be needed in several ways" {
  expect acme(edited(`["db-east", "db-west"]`, `["db-east"]`)).downtime_seconds == 9600
  expect acme(edited(`["api", "db"]`, `["db", "db-east"]`)).downtime_seconds == 7200
  expect acme(edited(`{"db":`, `{"east": ["db-east", "api"], "db":`)).downtime_seconds == 4200
}

test "a plan may have no tiers" {
  var supplied = unedited()
  supplied.plans["business"].tiers = []
  found = acme(supplied)
  expect found.downtime_seconds == 4200 and found.credit == 0
}

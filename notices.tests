// What a notice excuses, in the example's records. Times are on 14 June, in UTC.
import ./example { acme, blame, figures, june, on_14th }
import ./records { Name, Names, Notice, Outage, Records }
import ./report

fn outage(incident: Name, component: Name, start: Str, end: Str) -> Outage {
  Outage { incident, component, start: on_14th(start), end: on_14th(end) }
}

// The example's notice for api, from 02:00 to 03:30.
fn notice(incident: Name?, components: Names = ["api"]) -> Notice {
  Notice { ..example.unedited().notices[0], incident, components }
}

// The example, with these in place of its own.
fn with_only(outages: [Outage], notices: [Notice]) -> Records {
  Records { ..example.unedited(), outages, notices }
}

fn work_then_crash() -> List<Outage> {
  [outage("MNT-1", "api", "02:00:00", "02:10:00"), outage("INC-9", "api", "02:30:00", "03:20:00")]
}

test "a crash isn't excused by a notice that names the work" {
  found = acme(with_only(work_then_crash(), [notice("MNT-1")]))
  expect figures(found) == "down 3000, excused 600, fee 1200.00, credit 120.00"
  expect blame(found.incidents) == "INC-9=3000"
  expect found.availability == 99.88425
}

test "a notice that names no incident announces any outage in its window" {
  found = acme(with_only(work_then_crash(), [notice(none)]))
  expect figures(found) == "down 0, excused 3600, fee 1200.00, credit 0.00"
  expect blame(found.incidents) == ""
}

test "each notice stands alone" {
  other = Notice { ..notice(none), start: on_14th("02:30:00"), end: on_14th("03:00:00") }
  found = acme(with_only(work_then_crash(), [notice("MNT-1"), other]))
  expect figures(found) == "down 1200, excused 2400, fee 1200.00, credit 0.00"
  expect blame(found.incidents) == "INC-9=1200"
}

test "a notice that names its incident still has to be in time, and for that component" {
  late = Notice { ..notice("MNT-1"), sent: on_14th("01:00:00") }
  found = acme(with_only(work_then_crash(), [each(late, notice("MNT-1", ["search"]))]))
  expect figures(found) == "down 3600, excused 0, fee 1200.00, credit 120.00"
  expect blame(found.incidents) == "INC-9=3000 MNT-1=600"
}

test "a crash during the work uses no allowance, and the work isn't blamed for it" {
  outages = [
    outage("MNT-1", "api", "02:00:00", "03:30:00"),
    outage("INC-9", "api", "02:10:00", "02:30:00"),
  ]
  found = acme(with_only(outages, [notice("MNT-1")]))
  expect figures(found) == "down 1800, excused 3600, fee 1200.00, credit 0.00"
  expect blame(found.incidents) == "INC-9=1200 MNT-1=600"
  expect report.as_text(found, june).ends_with("""
    Timeline
      2026-06-14T02:00:00Z  10m0s  maintenance, excused
      2026-06-14T02:10:00Z  20m0s  down
      2026-06-14T02:30:00Z  50m0s  maintenance, excused
      2026-06-14T03:20:00Z  10m0s  maintenance, over the allowance

    """)
}

test "work on one member of a group and a crash of the other are both named" {
  outages = [
    outage("MNT-1", "db-east", "02:00:00", "03:00:00"),
    outage("MNT-1", "db-west", "02:00:00", "02:10:00"),
    outage("INC-9", "db-west", "02:30:00", "02:50:00"),
  ]
  found = acme(with_only(outages, [notice("MNT-1", ["db-east", "db-west"])]))
  expect figures(found) == "down 1200, excused 600, fee 1200.00, credit 0.00"
  expect blame(found.incidents) == "INC-9=1200 MNT-1=1200"
}

// The example, once its notice for api has this JSON as its incident.
fn example_naming(incident: Str) -> Records {
  example.edited(`["api"], "sent"`, `["api"], "incident": ` + incident + `, "sent"`)
}

test "the example is the same if its notice names the work, or null" {
  expect example.as_text(example_naming(each(`"MNT-1"`, "null"))) == example.text_report
}

test "a notice for an incident that has no outage excuses nothing" {
  found = acme(example_naming(`"MNT-7"`))
  expect figures(found) == "down 7800, excused 0, fee 1200.00, credit 120.00"
  expect blame(found.incidents) == "MNT-1=6000 INC-1=1200 INC-2=1200 INC-3=900"
  expect found.availability == 99.69907
}

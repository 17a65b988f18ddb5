// What a notice excuses, in the example's records. Times are on 14 June, in UTC.
import time
import ./account { Statement }
import ./records { Name, Names, Notice, Outage, Records, Time }
import ./report
import ./uptime

const example: [u8] = embed "examples/june.json"
const example_report: Str = embed "examples/june.txt"
const june = time.YearMonth { year: 2026, month: 6 }

fn at(clock: Str) -> Time {
  time.Timestamp.of(time.parse("2026-06-14T{clock}:00Z") else panic("{clock}"))
}

fn outage(incident: Name, component: Name, start: Str, end: Str) -> Outage {
  Outage { incident, component, start: at(start), end: at(end) }
}

// The example's notice for api, from 02:00 to 03:30.
fn notice(incident: Name?, components: Names = ["api"]) -> Notice {
  Notice { ..records.from_json(example).notices[0], incident, components }
}

fn acme(outages: [Outage], notices: [Notice]) -> Statement {
  uptime.statements(Records { ..records.from_json(example), outages, notices }, june)[0]
}

fn Statement.summary(self) -> Text {
  causes = @incidents.map(cause => "{cause.incident}={cause.seconds}")
  "down {@downtime_seconds}, excused {@excused_seconds}, credit {@credit}: {causes.join(" ")}"
}

fn work_then_crash() -> List<Outage> {
  [outage("MNT-1", "api", "02:00", "02:10"), outage("INC-9", "api", "02:30", "03:20")]
}

test "a crash isn't excused by a notice that names the work" {
  found = acme(work_then_crash(), [notice("MNT-1")])
  expect found.summary() == "down 3000, excused 600, credit 120.00: INC-9=3000"
  expect found.availability == 99.88425
}

test "a notice that names no incident announces any outage in its window" {
  expect acme(work_then_crash(), [notice(none)]).summary() == "down 0, excused 3600, credit 0.00: "
}

test "each notice stands alone" {
  second = Notice { ..notice(none), start: at("02:30"), end: at("03:00") }
  expect acme(work_then_crash(), [notice("MNT-1"), second]).summary()
    == "down 1200, excused 2400, credit 0.00: INC-9=1200"
}

test "a notice that names its incident still has to be in time, and for that component" {
  late = Notice { ..notice("MNT-1"), sent: at("01:00") }
  expect acme(work_then_crash(), [each(late, notice("MNT-1", ["search"]))]).summary()
    == "down 3600, excused 0, credit 120.00: INC-9=3000 MNT-1=600"
}

test "a crash during the work uses no allowance, and the work isn't blamed for it" {
  outages = [outage("MNT-1", "api", "02:00", "03:30"), outage("INC-9", "api", "02:10", "02:30")]
  found = acme(outages, [notice("MNT-1")])
  expect found.summary() == "down 1800, excused 3600, credit 0.00: INC-9=1200 MNT-1=600"
  expect report.as_text(found, june).ends_with("""
    Timeline
      2026-06-14T02:00:00Z  10m0s  maintenance, excused
      2026-06-14T02:10:00Z  20m0s  down
      2026-06-14T02:30:00Z  50m0s  maintenance, excused
      2026-06-14T03:20:00Z  10m0s  maintenance, over the allowance

    """)
}

test "work on one member of a group and a crash of the other are both named" {
  outages = [
    outage("MNT-1", "db-east", "02:00", "03:00"),
    outage("MNT-1", "db-west", "02:00", "02:10"),
    outage("INC-9", "db-west", "02:30", "02:50"),
  ]
  expect acme(outages, [notice("MNT-1", ["db-east", "db-west"])]).summary()
    == "down 1200, excused 600, credit 0.00: INC-9=1200 MNT-1=1200"
}

// The example's statements, once its notice for api has this JSON as its incident.
fn example_naming(incident: Str) -> List<Statement> {
  source = example.replace(`["api"], "sent"`, `["api"], "incident": ` + incident + `, "sent"`)
  uptime.statements(records.from_json(source), june)
}

test "the example is the same if its notice names the work, or null" {
  pages = example_naming(each(`"MNT-1"`, "null")).map(one => report.as_text(one, june))
  expect pages.join("\n") == example_report
}

test "a notice for an incident that has no outage excuses nothing" {
  found = example_naming(`"MNT-7"`)[0]
  expect found.summary()
    == "down 7800, excused 0, credit 120.00: MNT-1=6000 INC-1=1200 INC-2=1200 INC-3=900"
  expect found.availability == 99.69907
}

# Uptime Credit Calculator

When a hosted service misses its uptime promise, its customers are owed part of their fee back. This
library works out how much. You give it the provider's records of outages, maintenance notices and
customers. For each customer, it returns a statement of the month's downtime, availability and
credit, with the incidents that were responsible. A small command does the same for a JSON file.

## Try it

From this folder, build the command and ask it for June 2026 in the example's records:

    stet build src/uptime-credit/main.stet -o tmp/uptime-credit
    tmp/uptime-credit 2026-06 examples/june.json

It prints [examples/june.txt](examples/june.txt), which begins:

    acme, 2026-06
      Availability  99.83796%
      Downtime      1h10m0s
      Excused       1h0m0s
      Tier          below 99.9%, which pays 10% of 1200.00
      Credit        120.00
    Incidents responsible
      MNT-1  40m0s

For a billing system, `--json` prints one line for each statement. With no file, the command reads
its standard input:

    tmp/uptime-credit 2026-06 --json < examples/june.json

Customers are printed in the order that they're listed. The exit code is 1 if the records are
refused, and 2 for a wrong command line or a file that can't be read. Then no statement is printed.
If the output is cut short, the code is 141 for a closed pipe, and 101 for anything else, such as a
full disk.

## How a credit is worked out

A service is made of *components*, and each customer depends on some of them. An *outage* is a time
when one component was down, and it belongs to a named *incident*. Components that stand in for each
other form a *redundant group*, which is down only while all its members are. A customer is down
while any component or group that they depend on is, and each such second counts once.

A *notice* announces a window of maintenance on some components. Each customer's *plan* says how
long before the window a notice must be sent, and gives a monthly *allowance* of maintenance. A
second is *excused* if every outage that had the customer down was announced in time, and some of
the allowance is left. All other time down is *downtime*, including maintenance that overruns its
window or the allowance.

*Availability* is the percentage of the month that wasn't downtime, so excused time counts as time
up. The month is the calendar month in UTC. A plan also has *tiers*, such as "below 99.9%, pay 10%
of the fee". Exactly 99.9% doesn't earn that tier, and tiers don't add up: the *credit* is what the
best one that was earned pays.

In the example, acme was down for 2h10m. An hour of that was excused, and the rest left it below
99.9%, so it's owed 10% of its fee.

## The records

The records are one JSON object, as in [examples/june.json](examples/june.json), and may cover many
months.

| Field | Holds |
|-|-|
| `components` | Every component's name. |
| `redundant_groups` | Optional. For each group's name, the components that are its members. |
| `plans` | For each plan's name, the `min_notice` that maintenance needs, the `monthly_allowance` of it, and `tiers`. Availability under a tier's `below` earns its `percent_of_fee`. |
| `customers` | Each has an `id`, a `plan` and a `monthly_fee`. `depends_on` names the components and groups that they need. They may have a `start`, an `end` and `changes`. |
| `outages` | Each has an `incident`, a `component`, a `start` and an `end`. List time down for maintenance here too. |
| `notices` | Optional. Each has `components`, when it was `sent`, and its window's `start` and `end`. It may name the `incident` that it's for, and then announces only that one's outages. It may have `extensions`. |

Times are RFC 3339, in whole seconds, and a span includes its start but not its end. Lengths are
written as `90s`, `30m`, `72h` or `7d`. Money has up to two decimal places, and percentages five.
A tier's `below` is a percentage, such as 99.9, so one of 1 or less, such as 0.999, is refused.

A customer's `id` can't begin or end with a blank, even a zero-width one. Blanks inside it are fine.
Ids are compared exactly, so other look-alikes, such as `ACME` and `acme`, are different customers.

**Name the incident on each notice.** One that names none, or gives null, announces any outage of
its components in its window. So an unrelated crash there is excused as maintenance, up to the
allowance.

**Two mistakes give no warning.** The records don't say what time they cover, so a month that they
don't reach is reported as 100%. And an outage's end is taken as written, even in the future, so one
with the wrong year counts as downtime in every month until then.

[NOTES.md](NOTES.md) has the finer rules that were decided where the spec is silent.

### Customers who join, leave or change their terms

A customer's *contract* covers its `start` but not its `end`, and is open where one is absent or
null. Each of its `changes` has a time `at`, and one or more of `plan`, `monthly_fee` and
`depends_on`. From that second on, these replace the earlier values, and the rest carry on. The
start, the changes as listed and the end must be in strict time order.

    {"id": "acme", "plan": "business", "monthly_fee": 1200.00, "depends_on": ["api", "db"],
     "start": "2026-06-10T00:00:00Z",
     "changes": [{"at": "2026-08-21T00:00:00Z", "monthly_fee": 1500.00}]}

A customer whose contract covers none of the month gets no statement. Otherwise their availability
is a percentage of the time that it covers. That time is divided into *parts* wherever the plan or
the fee changes, and each part earns its own plan's tier from the one availability. Unless there's
one part that lasts the whole month, the statement has the fee for what was covered, and lists the
parts. With the contract above, acme's statement for June has these lines:

      Fee           840.00
      Credit        84.00
    Contract
      2026-06-10T00:00:00Z  504h0m0s  business  1200.00  below 99.9%, which pays 10%

In JSON, that fee is `monthly_fee`, and a last field, `parts`, has each part's `start`, `seconds`,
`plan`, full `monthly_fee`, and `tier` or null.

### Maintenance that's extended

An *extension* carries a notice's window on to a new `end`, and has the time that it was `sent`. The
start, the components and any incident stay as they were, and the added time draws on the same
allowance. Each must end later than the end before it, and be sent no earlier than the notice or the
extension before it. A notice's `extensions` may be absent, null or empty.

    {"components": ["api"], "sent": "2026-06-08T12:00:00Z",
     "start": "2026-06-14T02:00:00Z", "end": "2026-06-14T03:30:00Z",
     "extensions": [{"sent": "2026-06-09T00:00:00Z", "end": "2026-06-14T05:00:00Z"}]}

**An extension needs notice too.** It counts only if it was sent the plan's `min_notice` before the
window's start, so none makes a late notice count. A later one, such as one that's sent during the
work, is accepted but excuses nothing, and what was announced before it still stands.

## The library

Add it to your own project with `stet add DIR provider/uptime`, where DIR is this folder and
`provider` is a scope of your choice. Then write `import provider/uptime`, and for its other
modules, `import provider/uptime/records`.

`uptime.statements(records, month)` returns a `Statement` for each customer whose contract covers
any of the month, or fails with an `uptime.Problem` if it refuses the records. A statement's `parts`
each have a `span`, a `plan`, a `monthly_fee` and a `tier`. Build the `Records` yourself, or read
them with `records.from_json`.
[examples/credits.stet](examples/credits.stet) is a whole program that does this:

    stet build examples/credits.stet -o tmp/credits && tmp/credits

For a billing month that isn't a calendar month in UTC, call `uptime.accounts(records, period)` with
a span of your own, and then each account's `statement()`. That span then stands for the month
throughout. A customer whose contract covers none of it has no account.

`report.as_text` and `report.as_json` take the month to print a statement under. Unless its billing
period is exactly that calendar month, both give the whole period, however much the contract covers:

    acme, 2026-06
      Period        720h0m0s from 2026-06-14T02:30:00Z
      Availability  99.97685%

In JSON, it's a field `period` after `month`, with `start` and `seconds`.

## Time and memory

Records from other months cost only their reading. The month's own are merged once for each
component. Then they're worked out once for each component or group and each notice period that
customers use, and the results stay in memory. So 20,000 customers with 100 incidents take 25 MB if
they share a group, and 250 MB with a group each.

Customers are *alike* if their contracts cover the same part of the month and change at the same
times in it, with the same notice period, allowance and needs. Their fees, their tiers, the order of
their needs and those that were never down don't matter. Where 16 or more are alike, `accounts`
works out their timeline and incidents once, and keeps that one copy in memory. Any other customer's
are worked out for their own statement, and then dropped.

| Records | Time | Memory |
|-|-|-|
| 50,000 customers, each with a dozen earlier changes, one in the month and 100 incidents | 3 s | 170 MB |
| 50,000 databases paired with one standby, with a notice of four windows for each | 0.6 s | 240 MB |
| The same with 200,000 | 2 s | 900 MB |
| 50,000 customers who all need 100 components that go down together 100 times | 1.5 s | 390 MB |
| 20,000 who all need one component that's down all month and one that flaps 20,000 times | 0.1 s | 25 MB |

Naming incidents on notices adds little. With an incident for every outage, it can add half to the
time and a third to the memory. An extension costs about as much as writing its notice out again.

These shapes are still slow, since two sizes multiply:

- **Flapping, for customers who aren't alike.** Each pays for every outage of everything that they
  need. That's so if each joins, leaves or changes at their own time in the month, needs their own
  mix of what went down, or has a component of their own that was down too. The table's last two
  shapes then take 1.5 s and 3.5 s for every 1,000 such customers.
- **Many groups or notice periods over the same busy components.** Each goes through its least busy
  member's downtime: 6 s for 2,000 groups of the same two components, which each fail 20,000 times.
- **Many incidents at once on a member that many groups share.** Each group keeps them all. If each
  customer's work is an incident of its own, listed on the shared standby in the same four windows,
  2,000 customers take 6 s and 1.5 GB, and both grow with the square of the customers.
- **Many incidents at once, over many stretches of downtime.** Blame takes time for each incident
  and each stretch inside it: 0.6 s for a customer with 5,000 incidents over 20,000 stretches.

## What's proved

The proofs start from the `Records`, once they've been read, and end at the JSON that's printed.
They take it that Stet's own libraries do what they say. An *account* is what the records say about
one customer in one month, and their statement is worked out from it. All of this holds whether or
not they share a timeline with others who are alike. Time and memory aren't proved.

This is proved of the step from the records to an account:

- Records are accepted exactly when all of these hold:
  - No component or customer is declared twice, and no group has a component's name.
  - Every group and plan has a name, and no list of names repeats one.
  - No customer's id begins or ends with a blank. Finding such a blank is only tested.
  - Every tier's `below` is more than 1, in every plan.
  - Every component, group and plan that's referred to is declared, and only `depends_on` refers to
    groups. A notice's `incident` isn't checked: a misspelled one is accepted, and excuses nothing.
  - Every customer always depends on something, every change gives a value, and each contract's
    times are strictly increasing.
  - Each extension ends later than the notice or extension before it, and was sent no earlier.
- A customer has one account if their contract covers any of the month, and otherwise none. It has
  their id and just the covered seconds, each with the fee, plan, components and groups that are in
  force then. Each component has all the outages, notices and extensions that are for it and reach
  into the month, and no others.
- A month runs from midnight UTC on its first day to midnight after its last, so no second falls
  between two months or into both.

This is proved of the step from an account to a statement:

- Their downtime is the number of covered seconds in which something that they then needed was down,
  less what's excused. Each second counts once, and a redundant group is down only while all its
  members are.
- A second of downtime is excused exactly if every outage that had them down was announced, and the
  time excused so far that month is under the allowance of their plan then. So however often they
  change plan, the total is never more than the largest allowance that they had.
- An outage is announced exactly while it's in the window of a timely notice for its component that
  names its incident or names none. Timely means sent at least that plan's `min_notice` before the
  window's start. An extension lengthens the window only if it's timely too.
- Outages outside their contract, or of what they didn't then depend on, don't alter their
  statement. Nor does adding a change that only restates their terms, even with `depends_on` in
  another order.
- Naming the incident on notices that named none never makes their downtime or their credit smaller.
- Adding an extension never makes their downtime or their credit larger. It changes nothing in their
  timeline before the end that it replaces.
- Each covered second is in exactly one part, which has that second's plan and fee, and no other
  second is in any. The parts are in time order, and each differs from the next in plan or fee.
- Availability is the percentage of the covered time that wasn't downtime, rounded down to five
  places. A part's tier is the one that pays the highest percentage, of those on its plan that the
  exact availability is below. The statement's is the one of its parts' with the highest percentage.
  In a tie, it's the one with the lower `below`.
- A part's share is its monthly fee, in proportion to how much of the month it lasts. The fee is the
  sum of the shares, and the credit is the sum of what each part's tier pays of its share. Each sum
  is rounded once, with half a cent going up.
- The credit is never more than the fee, and more downtime never makes it smaller. A customer with
  no downtime earns no tier and no credit.
- An incident is named exactly if it answers for some counted downtime, as NOTES.md defines that,
  and with the number of seconds that it answers for. Each is named once, longest first and then by
  name. All counted downtime has a named incident, and none is blamed for more than there was.

This is proved of the step from a statement to the output:

- Apart from `--help`, if the command exits with 0, it has printed each account's statement once,
  in order, for the month and in the format that were asked for. It exits with 1 only for records
  that the library refuses, and has then printed no statement.
- A line of JSON reads back as the statement's own figures, tier, incidents and timeline. It has the
  parts too, unless there's just one and it's the whole month. It has the billing period, unless
  that's exactly the calendar month that it names. The text report is only tested.
- In the command, no sum overflows and no index is out of range.

## What's checked at run time

Each value is checked against its type when it's read, or when a caller builds it: a span doesn't
end before it starts, a time is a whole second, a fee or a length isn't negative, a percentage is
from 0 to 100, a component, a customer or an incident has a name, and a group or a notice has a
component. `from_json` then fails, and a caller's code panics, as it does if it gives `accounts` an
empty period.

## What's only tested

Nothing is proved about reading the command line and the file that it names, or about turning JSON
into `Records`, which refuses a repeated group or field. The text report, the names of the JSON's
fields, the wording of refusals, which of several faults is reported and which exit code a failure
gets are only tested too.

The main test compares the library with a slow model that looks at each tick of time in turn. A tick
is from a second to a day long, at either end of a month in the years 1 to 9998. Outages, notices,
extensions, fees, tiers and contracts are all generated. Each statement must match the model's, and
so must all that the command prints, as text and as JSON. Other tests read generated billing periods
back from both reports, and try every character as a blank.

The model is small, with four components, three incidents and up to three customers, or 20 copies of
each. So scripts also run large records through the built command, with up to 50,000 customers, and
check the answers. They check that little time is added by records that change no statement, by
naming incidents, by extensions, by a shared standby, or by flapping for customers who are alike. Up
to 50,000 customers who share a standby or the same flapping must take under 10 s. One more script
uses the library from another project.

To run all the proofs and tests, which takes some minutes:

    stet prove --thorough
    stet test --thorough --scripts

[AGENTS.md](AGENTS.md) says where to find each rule in the code.

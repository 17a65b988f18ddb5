# Uptime Credit Calculator

A library, and a small command, that turn a provider's outages and maintenance notices into each
customer's monthly downtime, availability and service credit, with the incidents responsible.

## The command

    stet build src/uptime-credit/main.stet -o tmp/uptime-credit
    tmp/uptime-credit 2026-06 examples/june.json
    tmp/uptime-credit 2026-06 --json < examples/june.json

The first prints [examples/june.txt](examples/june.txt), which begins:

    acme, 2026-06
      Availability  99.83796%
      Downtime      1h10m0s
      Excused       1h0m0s
      Tier          below 99.9%, which pays 10% of 1200.00
      Credit        120.00
    Incidents responsible
      MNT-1  40m0s

`--json` prints one line for each customer. The exit code is 1 if the records are refused, and 2 for
a wrong command line or a file that can't be read. Then no statement is printed. If the output is cut
short, the code is 141 for a closed pipe, and 101 for anything else, such as a full disk.

## The records

They're one JSON object, as in [examples/june.json](examples/june.json), and may cover many months.

| Field | Holds |
|-|-|
| `components` | Every component's name. |
| `redundant_groups` | Optional. For each group's name, the components that stand in for each other. |
| `plans` | For each plan's name, the `min_notice` that maintenance needs, the `monthly_allowance` of it, and `tiers`. Availability under a tier's `below` earns its `percent_of_fee`. |
| `customers` | Each has an `id`, a `plan` and a `monthly_fee`. `depends_on` names the components and groups that they need, and they're down while any of those is. |
| `outages` | Each has an `incident`, a `component`, a `start` and an `end`. List time down for maintenance here too. |
| `notices` | Optional. Each has `components`, when it was `sent`, and its window's `start` and `end`. It may name the `incident` that it's for, and then announces only that one's outages. |

**Name the incident on each notice.** One that names none announces any outage of its components in
its window, so an unrelated crash there is excused as maintenance, up to the allowance.

Times are RFC 3339, in whole seconds, and a span includes its start but not its end. Lengths are
written as `90s`, `30m`, `72h` or `7d`. Money has up to two decimal places, and percentages five.
[NOTES.md](NOTES.md) has what was decided where the spec is silent.

## The library

Add it to your own project with `stet add DIR provider/uptime`, where DIR is this folder and
`provider` is a scope of your choice. Then write `import provider/uptime`, and for its other modules,
`import provider/uptime/records`.

`uptime.statements(records, month)` returns a `Statement` for each customer. Build the `Records`
yourself, or read them with `records.from_json`. [examples/credits.stet](examples/credits.stet) is a
whole program that does this:

    stet build examples/credits.stet -o tmp/credits && tmp/credits

For a billing month that isn't a calendar month in UTC, call `uptime.accounts(records, period)` with
a span of your own, and then each account's `statement()`.

## Time and memory

Records from other months cost only their reading. The month's own are worked out once for each
component or group and each notice period that customers use, and the results stay in memory. So
20,000 customers with 100 incidents take 25 MB if they share a group, and 210 MB with a group each.
Blame takes time for each incident and each separate stretch of downtime inside it:
0.6 s for a customer with 5,000 incidents open at once, over 20,000 stretches.
Naming incidents on notices adds little memory. It adds little time too, unless there are hundreds of
groups or notice periods to work out, and then a run takes about twice as long.

## What's proved

The proofs start from the `Records`, once they've been read, and end at the JSON that's printed. They
take it that Stet's own libraries do what they say.

From the records to an account:

- Records are accepted exactly when no component or customer is declared twice, no group has a
  component's name, every name refers to something of the right kind, no list of names repeats one,
  every customer depends on something, and every group and plan has a name.
- A customer's account has their id, fee and plan, and just the components and groups that they
  depend on. Each component has all the outages and notices that name it and reach into the
  period, and no others.
- A month runs from midnight UTC on its first day to midnight after its last, so no second falls
  between two months or into both.

From an account to a statement:

- Their downtime is the number of seconds in which something that they need was down, less what's
  excused. Each second counts once, and a redundant group is down only while all its members are.
- A second is excused only if every outage that had them down was inside a window that was announced
  in time, for its component, by a notice that names its incident or names none. The earliest such
  seconds are excused, up to the allowance and no further.
- Naming the incident on notices that named none never makes their downtime or their credit smaller.
- Availability is the share of the period that wasn't downtime, rounded down. The tier is the one
  that pays most, of those that the exact share is below.
- The credit is that tier's share of the fee, to the nearest cent. It's never more than the fee, it's
  nothing for a customer who was never down, and more downtime never makes it smaller.
- An incident is named exactly if it answers for some counted downtime, as NOTES.md defines that,
  and with the number of seconds that it answers for. Each is named once, longest first and then by
  name. All counted downtime has a named incident, and none is blamed for more than there was.

From a statement to the output:

- Apart from `--help`, if the command exits with 0, it has printed each customer's statement once,
  in order, for the month and in the format that were asked for. It exits with 1 only for records
  that the library refuses, and has then printed no statement.
- A line of JSON reads back as the statement's own figures, tier, incidents and timeline. What the
  text report makes of a statement is only tested.
- In the command, no sum overflows and no index is out of range.

## What's checked at run time

Each value is checked against its type when it's read, or when a caller builds it: a span doesn't end
before it starts, a time is a whole second, a fee or a length isn't negative, a percentage is from 0
to 100, a component, a customer or an incident has a name, and a group or a notice has a component.
`from_json` then fails, and a caller's code panics, as it does if it gives `accounts` an empty period.

## What's only tested

These are only tested: reading the command line and the file that it names, turning JSON into
`Records` (which refuses a repeated group or field), the text report, the names of the JSON's fields,
the wording of refusals, and which exit code a failure gets.

model.tests has a model that looks at each tick of time in turn. A tick is from a second to a day
long, at either end of a month in the years 1 to 9998, and fees and tiers are generated too. The
library's statements are compared with it, and so is all that the command prints, as text and as
JSON. The model has four components, three incidents and up to three customers, so test/large.sh
runs 20,000 customers and 86,000 outages through the built command. test/growth.py checks that
records which change no statement add little time, as does naming incidents on notices, and
test/caller.sh uses the library from another project.

# Reviews

## 2027-01-07, second review, at f260f8f

**Two bugs were found, and both are slow runs. No statement was wrong.** Both use 50,000 customers,
the number that the ticket on contracts says should take seconds.

### Bugs

1. **A notice for each customer takes three minutes if their groups share a member.** Each customer
   has their own database, paired with one shared standby. There are four maintenance windows in the
   month, and each customer is sent their own notice of each, which names their pair. Save this as
   gen.py, and run `python3 gen.py 50000 each | tmp/uptime-credit 2026-06 --json`:

       import json, sys
       n, each = int(sys.argv[1]), sys.argv[2] == "each"
       own = [f"db{i}" for i in range(n)]
       weeks = [{"start": f"2026-06-{d:02}T02:00:00Z", "end": f"2026-06-{d:02}T03:00:00Z"}
                for d in (7, 14, 21, 28)]
       lists = [[c, "standby"] for c in own] if each else [own + ["standby"]]
       print(json.dumps({
           "components": own + ["standby"],
           "redundant_groups": {f"g-{c}": [c, "standby"] for c in own},
           "plans": {"p": {"min_notice": "72h", "monthly_allowance": "4h", "tiers": []}},
           "customers": [{"id": c, "plan": "p", "monthly_fee": 100, "depends_on": [f"g-{c}"]}
                         for c in own],
           "outages": [{"incident": "MNT", "component": c, **w}
                       for w in weeks for c in own + ["standby"]],
           "notices": [{"components": names, "sent": "2026-06-01T00:00:00Z", **w}
                       for w in weeks for names in lists],
       }))

   It should take a second or two. With `one` in place of `each`, there's one notice for each window,
   the file is over half as large, and the output is the same, byte for byte. The time it did take
   grows with the square of the customers:

   | Customers | `one` | `each` |
   |-|-|-|
   | 10,000 | 0.1 s | 6 s |
   | 20,000 | 0.2 s | 26 s |
   | 50,000 | 0.6 s | 183 s |

   Naming the incidents doesn't help. If the standby is down in just one window it takes about 60 s,
   and about 24 s if it's never down together with a database. README.md says that records are worked
   out for each group, but gives no hint of such times.
2. **One incident that flaps across the whole platform takes 86 s.** There are 100 components, and no
   groups or notices. One incident has them all down for the first 20 s of each of June's first 100
   minutes, which is 10,000 outages. 50,000 customers on one plan each depend on all 100. It should
   take seconds: if they each depend on just one, the same output takes 1.6 s. 100 separate incidents
   across 50 components took about 50 s. This is the lesser bug, and is akin to item 5 of the first
   review, but it needs only 100 flaps.

### What else was tried

- 4,000 dense sets of records, with up to 2,288 outages, dozens of overlapping named jobs, 30
  extensions to a notice and 38 changes to a contract, against a new second-by-second model. The
  whole text report matched for all 20,000 statements, with their incidents, parts and timelines.
- About 120 other ways to write numbers, lengths, times, fields and arguments, such as exponents,
  ISO lengths, escaped duplicate keys, a byte-order mark and UTF-16. Each was read rightly or refused.
- Input and output that stall for 130 s, named and non-blocking pipes, closed streams, a file size
  limit, and signals during the output. A run that was cut short never exited with 0.
- The library from another project: records written to JSON and read back, 2,000 tasks sharing an
  account's data, and billing periods that cut a maintenance window.
- About 30 large inputs in which two things grow together. 500 extensions for 2,000 components, and
  40,000 changes over 120,000 outages, each took under a second. Apart from the bugs, the slowest
  took 59 s: 20,000 groups of the same two components, which each fail 20,000 times but never
  together. That's too unlikely to count.

### For the owner to decide

These start from examples/june.json. None breaks a rule, and none gives a warning.

1. **A month that the records don't cover is reported as perfect.** Ask for 2025-06 or 2062-06, and
   both customers have 100% and no credit, with exit code 0. The wrong month's file would do the
   same. Should the records say what time they cover?
2. **An outage may end in the future.** With INC-3's end mistyped as 2027, acme is refunded its whole
   1200.00 for June and for each later month that was tried, even 2027-03, which hasn't begun.
3. **Names are compared exactly, so a customer can be paid twice.** List acme again with a space or a
   zero-width space after its id, and both get 120.00. With the second, their headings look the same.
4. **A statement for a caller's own billing period doesn't print that period.** For 14 June at 02:30
   to 14 July at 02:30, `report.as_text` and `report.as_json` give only the month that they're passed,
   with 10 minutes of downtime where calendar June has 70. They also take any month, so June's
   statement can be printed as July's.

## 2027-01-07, at 79a51c2

**No bug was found.**

### What was tried

- 13,870 random sets of records through the built command, against a separate model written from
  NOTES.md. They had groups, late and timely extensions, named incidents, changing contracts, tied
  tiers, time zone offsets and the edges of five months. All 68,002 statements matched in JSON, as
  did their availability, downtime, excused time and credit in text.
- About 150 odd inputs: money, percentages, lengths, times and months at and past their limits,
  control characters in names, repeated and unknown fields, malformed extensions, and a file that's
  empty, cut short or doubled. Also a link, a folder, a full disk, and the command piped into itself.
- The library from another project, with periods of one second and of 10,000 years, the largest fee
  and allowance, and an extension to the year 9999.
- Large inputs, such as 200,000 outages, 100,000 changes, a group of 5,000 and 5,000 notice periods.
  Each took under 7 s, but for the one in item 5.

### For the owner to decide

Items 1 to 4 start from examples/june.json with an allowance of 4h and MNT-1 lasting until 04:30, and
give acme's figures for 2026-06. Items 1 to 3 follow README.md and NOTES.md, but can cost someone.

1. **A notice that names no incident excuses an unrelated crash, and an extension widens that.**
   Extend api's notice to 05:00 on 9 June, and add INC-4 on api from 04:00 to 04:20. The credit is
   0.00 and INC-4 appears nowhere. If the notice names MNT-1, it's 120.00. README.md warns of this,
   but rule 3 in NOTES.md says without exception that maintenance never hides another failure.
   Nothing limits a window's length either, so an extension whose end is mistyped as 2027 excused a
   two-hour crash on 25 June. Should a notice have to name its incident?
2. **A late extension is ignored without a word.** One to 05:00 that's sent on 11 June at 03:00 gives
   72.5 hours' warning of the added time, on a plan that asks for 72. It excuses nothing, and the
   credit is 120.00. A separate notice for the added time, sent at the same moment, makes it 0.00.
   An update sent during the work never counts. This is the open question in NOTES.md, and the ticket
   sets no deadline. Is the window's start the right one, and should the provider be told?
3. **A misspelled incident on a notice is accepted.** With `"incident": "MNT1"` nothing is excused,
   and downtime goes from 5400 to 10800 seconds, with no warning. Other unknown names are refused.
4. **A tier written as a fraction is accepted.** If the only tier is `"below": 0.999`, that's read as
   0.999%, and the credit is 0.00 where 99.9 gives 120.00.
5. **Flapping inside a longer outage is paid for by each customer.** With one component down all
   month and another down 20,000 times, 2,000 customers who need both take 6 s, and 20,000 were
   stopped at 60 s. Yet each statement has two incidents and one timeline entry. A likelier case, one
   day with 1,440 flaps for 20,000 customers, takes 4 s, so this isn't counted as a bug.

NOTES.md says that 23:59:60 is read as the next midnight. That's so only on 30 June and 31 December
in UTC. On other days it's refused, which harms no one.

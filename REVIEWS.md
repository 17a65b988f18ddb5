# Reviews

## 2027-01-07, at 79a51c2

**No bug was found.**

### What was tried

- 13,870 random sets of records through the built command, against a separate model written from
  NOTES.md. They had groups, late and timely extensions, named incidents, changing contracts, tied
  tiers, time zone offsets and the edges of five months. All 68,002 statements matched in JSON, as
  did their availability, downtime, excused time and credit in text.
- About 150 odd inputs: money, percentages, lengths, times and months at and past their limits,
  control characters in names, repeated and unknown fields, malformed extensions, and a file that's
  empty, cut short or doubled. Also a link, a folder, a full disk, and the command piped into itself.
- The library from another project, with periods of one second and of 10,000 years, the largest fee
  and allowance, and an extension to the year 9999.
- Large inputs, such as 200,000 outages, 100,000 changes, a group of 5,000 and 5,000 notice periods.
  Each took under 7 s, but for the one in item 5.

### For the owner to decide

Items 1 to 4 start from examples/june.json with an allowance of 4h and MNT-1 lasting until 04:30, and
give acme's figures for 2026-06. Items 1 to 3 follow README.md and NOTES.md, but can cost someone.

1. **A notice that names no incident excuses an unrelated crash, and an extension widens that.**
   Extend api's notice to 05:00 on 9 June, and add INC-4 on api from 04:00 to 04:20. The credit is
   0.00 and INC-4 appears nowhere. If the notice names MNT-1, it's 120.00. README.md warns of this,
   but rule 3 in NOTES.md says without exception that maintenance never hides another failure.
   Nothing limits a window's length either, so an extension whose end is mistyped as 2027 excused a
   two-hour crash on 25 June. Should a notice have to name its incident?
2. **A late extension is ignored without a word.** One to 05:00 that's sent on 11 June at 03:00 gives
   72.5 hours' warning of the added time, on a plan that asks for 72. It excuses nothing, and the
   credit is 120.00. A separate notice for the added time, sent at the same moment, makes it 0.00.
   An update sent during the work never counts. This is the open question in NOTES.md, and the ticket
   sets no deadline. Is the window's start the right one, and should the provider be told?
3. **A misspelled incident on a notice is accepted.** With `"incident": "MNT1"` nothing is excused,
   and downtime goes from 5400 to 10800 seconds, with no warning. Other unknown names are refused.
4. **A tier written as a fraction is accepted.** If the only tier is `"below": 0.999`, that's read as
   0.999%, and the credit is 0.00 where 99.9 gives 120.00.
5. **Flapping inside a longer outage is paid for by each customer.** With one component down all
   month and another down 20,000 times, 2,000 customers who need both take 6 s, and 20,000 were
   stopped at 60 s. Yet each statement has two incidents and one timeline entry. A likelier case, one
   day with 1,440 flaps for 20,000 customers, takes 4 s, so this isn't counted as a bug.

NOTES.md says that 23:59:60 is read as the next midnight. That's so only on 30 June and 31 December
in UTC. On other days it's refused, which harms no one.

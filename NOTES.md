# Notes

## Open questions about the spec

None.

## Rules that must always hold

1. A second of downtime counts once, however many components failed, and none is left out.
2. A redundant group is down only while all its members are down.
3. Only maintenance that was announced in time is excused, and only inside its announced window.
   It never hides another failure that had me down at the same moment.
4. A second is excused only while the month's total so far is under the allowance of the plan in
   force then. The rest counts as downtime.
5. I get the best credit that my exact availability earns. More downtime never earns me less, and
   the credit is never more than my fee for the month.
6. The incidents named are the ones that caused my counted downtime, and all of it has one named.
7. Records in which a list of names repeats one, or a customer depends on nothing, never yield a
   statement.
8. When a notice names its incident, it never excuses a second in which a different, unannounced
   incident had me down.
9. Naming the incident on a notice never makes my downtime or my credit smaller.
10. Nothing that was down outside my contract, or only while I didn't depend on it, changes my
    statement.
11. Adding a change that only restates my terms never alters my statement, and no change gives me a
    fresh allowance.
12. Each covered second is in exactly one part.
13. Adding an extension never makes my downtime or my credit larger.
14. An extension changes nothing in my timeline before the end that it replaces.
15. Records with a tier whose `below` is 1 or less never yield a statement.
16. Records in which a customer's id begins or ends with a blank never yield a statement.
17. From either report alone, I can tell exactly which billing period it's for.

## Other rules

- A customer gets one statement for the month, or none if their contract covers no second of it.
  Its timeline and incidents are for the whole month, and a change or an extension alone splits no
  entry.
- Each second is judged by the dependencies and the notice period in force then. A notice that was
  sent before the contract or the change still counts.
- Notice is measured to the start of the window, and a late notice excuses nothing. One that's sent
  exactly the notice period before is in time. A notice covers only the components that it names.
- An extension carries its notice's window on to a new end, even in a later month, with the same
  start, components and incident. The added time draws on the same allowance as any other.
- An extension is in time if it was sent at least the notice period before the window's start. A
  late one adds nothing, and takes nothing from the notice or the extensions before it. None makes a
  late notice count.
- A notice that names an incident announces only that incident's outages, and one that names none
  (or gives null) announces any. One whose incident has no outage is accepted, and excuses nothing.
- Each notice stands alone: an outage is announced in a second if any one notice announces it then.
- A component is in announced maintenance only while every outage that has it down is announced.
  Otherwise it has failed.
- A group's downtime is maintenance only while every member is in announced maintenance. If one is
  and another fails, it's the failure that took the customer down.
- Excused maintenance counts as time up, so availability is (covered - downtime) / covered.
- The month is the calendar month in UTC, for every customer. A library caller's own billing period
  stands for it throughout.
- Each customer has their own allowance. Only seconds that are excused use it, so an unused part of
  a window doesn't, and nor does maintenance during a failure. What's left doesn't carry over.
- The allowance isn't reduced for a partial month. What was excused stays excused after a change to
  a smaller allowance, and a change to a larger one excuses nothing that came before it.
- An outage or a window that crosses the end of a month is split there.
- Availability that exactly equals a tier's `below` doesn't earn it. Tiers don't add up, and of two
  that pay the same, the lower is named.
- A part is a longest stretch of the month's covered time with one plan name and one monthly fee.
  Its share is that fee × its seconds / the whole month's, and its tier is the best that the month's
  one exact availability earns on its plan.
- A statement's fee is the sum of the shares, and its credit the sum of each share × its tier's
  percentage. Each sum is exact and is rounded once, with half a cent going up. The statement's tier
  is the one of its parts' that pays the highest percentage.
- An incident answers for each counted second in which it had down a component, or a member of a
  wholly down group, that the customer needs. Maintenance alongside a failure elsewhere isn't
  blamed, and nor is an announced outage while another of the same component is unannounced. But
  maintenance on one member of a group and a failure of another are both named. Overlapping
  incidents each answer for shared seconds, so theirs can exceed the downtime.
- Customers are reported in the order given, and incidents longest first, then by name.
- The records are refused as a whole for an unknown field or name, a component, group or customer
  that's declared twice, a group or notice with no components, an empty name, a span that ends
  before it starts, or a fraction of a second, in whichever month it is. But what's finer than a
  microsecond in a length, or than a nanosecond in a time, is dropped first.
- They're refused too, in any month and naming the customer, if `start`, each `at` as listed and
  `end` aren't strictly increasing, or if a change gives no value. A change's values are checked as
  the customer's own are, whether or not they're in force in the month.
- They're refused too, in any month and naming the notice by its position, if an extension's `end`
  isn't later than the end before it, or it was `sent` earlier than the notice or the extension
  before it. The same `sent` is allowed.
- A tier whose `below` is 1 or less is refused in any month, even if no customer has its plan. The
  refusal names the plan, and says that `below` is a percentage. `percent_of_fee` may be 0 to 100.
- An id that begins or ends with a blank is refused in any month, naming the customer by position. A
  blank is any of Unicode's white space, or U+200B, U+200C, U+200D, U+2060 or U+FEFF.
- A refusal for a repeated name in a list gives the name, and the group, customer or notice that has
  it. One for a customer who depends on nothing says which.
- Names are compared exactly, and a group can't contain a group.
- Leap seconds aren't counted. A time of 23:59:60 is accepted only on 30 June and 31 December in
  UTC, and is read as the midnight that follows it.
- An outage needs an end, so give one that's still going on the time that it's known to have reached.

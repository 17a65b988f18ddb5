# Notes

## Rules that must always hold

1. A second of downtime counts once, however many components failed, and none is left out.
2. A redundant group is down only while all its members are down.
3. A second is excused only if every outage that had me down in it was announced in time, and is
   inside its announced window. So a notice that names its incident never hides another incident's
   failure. One that names none announces any outage of its components, even an unrelated crash.
4. A second is excused only while the month's total so far is under the allowance of the plan in
   force then, and no change gives me a fresh allowance. The rest counts as downtime.
5. I get the best credit that my exact availability earns. More downtime never earns me less, and
   the credit is never more than my fee for the month.
6. The incidents named are the ones that caused my counted downtime, and all of it has one named.
7. Records never yield a statement if a list of names repeats one, a customer depends on nothing, a
   customer's id begins or ends with a blank, or a tier's `below` is 1 or less.
8. Naming the incident on a notice never makes my downtime or my credit smaller.
9. Adding an extension never makes my downtime or my credit larger, and changes nothing in my
   timeline before the end that it replaces.
10. My statement isn't altered by anything that was down outside my contract, or only while I didn't
    depend on it, or by a change that only restates my terms.
11. Each covered second is in exactly one part.
12. From either report alone, I can tell exactly which billing period it's for.

## Other rules

These are the ones that neither SPEC.md nor README.md gives.

- An incident answers for each counted second in which it had down a component, or a member of a
  wholly down group, that the customer needs. Maintenance alongside a failure elsewhere isn't
  blamed, and nor is an announced outage while another of the same component is unannounced. But
  maintenance on one member of a group and a failure of another are both named. Overlapping
  incidents each answer for shared seconds, so theirs can exceed the downtime.
- A statement has one timeline and one list of incidents, however many parts it has. A change or an
  extension alone splits no entry in the timeline.
- A notice that was sent before a contract began, or before a change to it, still counts.
- Each customer has their own allowance. Only seconds that are excused use it, so an unused part of
  a window doesn't, and nor does maintenance during a failure. What's left doesn't carry over.
- The allowance isn't reduced for a partial month. What was excused stays excused after a change to
  a smaller allowance, and a change to a larger one excuses nothing that came before it.
- An outage or a window, extended or not, that crosses the end of a month is split there.
- An outage needs an end, so give one that's still going on the time that it's known to have reached.
- One fault refuses the records as a whole, whichever month it's in, and even if it's in a plan that
  nobody has. An unknown field is such a fault.
- A refusal gives one fault and its place. It names the plan, the group or the customer, and any
  name that's unknown or repeated. It gives an outage, a notice, or a customer whose id has a blank
  at one end, by position.
- A blank is any of Unicode's white space, or U+200B, U+200C, U+200D, U+2060 or U+FEFF.
- The names of components, groups, plans and incidents are compared exactly.
- What's finer than a microsecond in a length, or than a nanosecond in a time, is dropped before
  it's checked for being a whole number of seconds.
- Leap seconds aren't counted. A time of 23:59:60 is accepted only on 30 June and 31 December in
  UTC, and is read as the midnight that follows it.

# Notes

## Open questions about the spec

1. **One member of a redundant group is in announced maintenance, and the other fails. Is that
   excused?** We say no: the maintenance alone would have left the customer up, so it was a failure
   that took them down. A group's downtime is maintenance only while every member's is announced.
2. **Does excused maintenance shorten the month?** We say no: it counts as time up, so availability
   is (month - downtime) / month. Taking it out of the month too would give slightly lower figures.
3. **Whose month is it?** We use the calendar month in UTC, for every customer.
4. **Does a late notice excuse the part of its window that was far enough ahead?** We say no: notice
   is measured to the start of the window, and a late notice excuses nothing.

## Rules that must always hold

1. A second of downtime counts once, however many components failed, and none is left out.
2. A redundant group is down only while all its members are down.
3. Only maintenance that was announced in time is excused, and only inside its announced window.
   It never hides another failure that had me down at the same moment.
4. No more than the monthly allowance is excused. The rest counts as downtime.
5. I get the best credit that my exact availability earns. More downtime never earns me less, and
   the credit is never more than my fee.
6. The incidents named are the ones that caused my counted downtime, and all of it has one named.

#!/usr/bin/env python3
"""An extension costs about as much as writing its notice out again."""
import sys

from timed import DAY, HOUR, at, is_cheap, notice, outage, run, storm

CUSTOMERS, EXTENSIONS = 10_000, 40_000

# A window is extended by a second at a time, and the later half of the extensions are sent too late.
work = [outage("work", "api", DAY, DAY)]
first = notice(["api"], DAY, 1)
extensions = [{"sent": at(n - EXTENSIONS // 2 + 1), "end": at(DAY + 2 + n)} for n in range(EXTENSIONS)]

expected, seconds = run(storm(CUSTOMERS, work, [first] + [{**first, **one} for one in extensions], plans=1))
assert expected.count(b'"seconds":%d,"kind":"over_allowance"' % (1 + EXTENSIONS // 2 - HOUR)) == CUSTOMERS
supplied = storm(CUSTOMERS, work, [{**first, "extensions": extensions}], plans=1)
sys.exit(0 if is_cheap("a notice with many extensions", supplied, expected, seconds) else 1)

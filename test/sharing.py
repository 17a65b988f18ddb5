#!/usr/bin/env python3
"""What many customers share is paid for once. Each case is timed against other records that give
the same statements."""
import itertools
import sys

from timed import DAY, at, is_cheap, notice, outage, plan, run

CUSTOMERS = 10_000
results = []


def paired(standby_of, starts, sent, naming, reports):
    """Each customer's database and standby are down for announced work, twice."""
    pairs = [[f"db{n}", standby_of(n)] for n in range(CUSTOMERS)]
    windows = [(n, day * DAY + starts(n)) for day in (5, 15) for n in range(CUSTOMERS)]
    standbys = sorted({standby for _, standby in pairs})
    return {
        "components": [database for database, _ in pairs] + standbys,
        "redundant_groups": {f"pair{n}": pair for n, pair in enumerate(pairs)},
        "plans": {"p0": plan("1d"), "p1": plan("2d")},
        "customers": [
            {"id": f"c{n}", "plan": f"p{n % 2}", "monthly_fee": 100, "depends_on": [f"pair{n}"]}
            for n in range(CUSTOMERS)
        ],
        "outages": [outage("work", pairs[n][0], start, 40) for n, start in windows]
        + (
            [outage("work", pairs[n][1], start, 40) for n, start in windows]
            if reports == "for each window"
            else [outage("work", standby, 0, 30 * DAY) for standby in standbys]
        ),
        "notices": [
            {**notice(pairs[n], start, 40), "sent": at(sent(n)), "incident": incident}
            for n, start in windows
            for incident in naming(n)
        ],
    }


# However each customer's notices and the standby's outages are written, sharing it is no slower.
STARTS = {"the same": lambda n: 0, "overlapping": lambda n: n % 40, "separate": lambda n: n * 60}
NOTICES = {
    "sent together": (lambda n: 0, lambda n: [None]),
    "sent in turn": (lambda n: n, lambda n: ["work"]),
    "for unused incidents too": (lambda n: -n, lambda n: [None, f"job{n}"]),
}
for windows, kind, reports in itertools.product(STARTS, NOTICES, ["once", "for each window"]):
    shape = (STARTS[windows], *NOTICES[kind], reports)
    expected, seconds = run(paired(lambda n: f"standby{n}", *shape))
    assert expected.count(b'"downtime_seconds":0,"excused_seconds":80,') == CUSTOMERS
    title = f"a standby with {windows} windows, {kind}, and reported down {reports}"
    results.append(is_cheap(title, paired(lambda n: "standby", *shape), expected, seconds))

sys.exit(0 if all(results) else 1)

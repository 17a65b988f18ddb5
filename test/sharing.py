#!/usr/bin/env python3
"""What many customers share is paid for once. Each case is timed against other records that give
the same statements."""
import itertools
import random
import sys

from timed import DAY, MINUTES, at, is_cheap, notice, outage, plan, run

CUSTOMERS = 10_000
PLATFORM = [f"part{n}" for n in range(100)]
results = []


def paired(standby_of, starts, sent, naming, reports):
    """Each customer's database and standby are down for announced work, twice."""
    pairs = [[f"db{n}", standby_of(n)] for n in range(CUSTOMERS)]
    windows = [(n, day * DAY + starts(n)) for day in (5, 15) for n in range(CUSTOMERS)]
    standbys = sorted({standby for _, standby in pairs})
    return {
        "components": [database for database, _ in pairs] + standbys,
        "redundant_groups": {f"pair{n}": pair for n, pair in enumerate(pairs)},
        "plans": {"p0": plan("1d"), "p1": plan("2d")},
        "customers": [
            {"id": f"c{n}", "plan": f"p{n % 2}", "monthly_fee": 100, "depends_on": [f"pair{n}"]}
            for n in range(CUSTOMERS)
        ],
        "outages": [outage("work", pairs[n][0], start, 40) for n, start in windows]
        + (
            [outage("work", pairs[n][1], start, 40) for n, start in windows]
            if reports == "for each window"
            else [outage("work", standby, 0, 30 * DAY) for standby in standbys]
        ),
        "notices": [
            {**notice(pairs[n], start, 40), "sent": at(sent(n)), "incident": incident}
            for n, start in windows
            for incident in naming(n)
        ],
    }


# However each customer's notices and the standby's outages are written, sharing it is no slower.
STARTS = {"the same": lambda n: 0, "overlapping": lambda n: n % 40, "separate": lambda n: n * 60}
NOTICES = {
    "sent together": (lambda n: 0, lambda n: [None]),
    "sent in turn": (lambda n: n, lambda n: ["work"]),
    "for unused incidents too": (lambda n: -n, lambda n: [None, f"job{n}"]),
}
for windows, kind, reports in itertools.product(STARTS, NOTICES, ["once", "for each window"]):
    shape = (STARTS[windows], *NOTICES[kind], reports)
    expected, seconds = run(paired(lambda n: f"standby{n}", *shape))
    assert expected.count(b'"downtime_seconds":0,"excused_seconds":80,') == CUSTOMERS
    title = f"a standby with {windows} windows, {kind}, and reported down {reports}"
    results.append(is_cheap(title, paired(lambda n: "standby", *shape), expected, seconds))


def crowd(needed, outages, notices=()):
    """The customers differ in their fee, their plan's name, the order in which they list what they
    need, and a component of their own that's never down. A tenth of them joined on June 2."""
    own = [f"own{n}" for n in range(CUSTOMERS)]
    return {
        "components": PLATFORM + own,
        "plans": {f"p{n}": plan("1d") for n in range(1_000)},
        "customers": [
            {
                "id": name,
                "plan": f"p{n % 1_000}",
                "monthly_fee": n,
                "depends_on": shuffler.sample(needed + [name], len(needed) + 1),
                "start": None if n % 10 else at(DAY),
            }
            for n, name in enumerate(own)
        ],
        "outages": outages,
        "notices": list(notices),
    }


# Each case has records that flap, and plain ones with the same statements.
shuffler = random.Random(1)
flaps = [2 * DAY + n * 120 for n in range(40)]
long = [outage("long", PLATFORM[0], 0, 30 * DAY)]
flapping = [outage("flap", PLATFORM[1], t, 20) for t in MINUTES]
FLAPPING = {
    f"{kind}{announced}": [
        crowd(
            needed,
            [outage(incident(t), name, t + lag(n), 100 - lag(n)) for t in flaps for n, name in enumerate(needed)],
            [notice(needed, t, 100) for t in flaps if announced],
        )
        for needed in [PLATFORM, PLATFORM[:1]]
    ]
    for kind, incident, lag in [
        ("components that flap together", lambda t: "flap", lambda n: 0),
        ("components that flap one after another", lambda t: "flap", lambda n: n % 50),
        ("an incident for each flap", lambda t: f"flap{t}", lambda n: 0),
    ]
    for announced in ["", ", with notice"]
}
FLAPPING["flapping inside a longer outage"] = [
    crowd(PLATFORM[:2], long + flapping),
    crowd(PLATFORM[:2], long + [outage("flap", PLATFORM[1], DAY, 20 * len(MINUTES))]),
]
FLAPPING["work that flaps inside a longer outage"] = [
    crowd(PLATFORM[:2], long + flapping, [notice(PLATFORM[1:2], t, 20) for t in MINUTES]),
    crowd(PLATFORM[:2], long),
]
for kind, (supplied, plain) in FLAPPING.items():
    expected, seconds = run(plain)
    assert expected
    reading_seconds = run({**supplied, "outages": []})[1]
    results.append(is_cheap(kind, supplied, expected, seconds + reading_seconds))

sys.exit(0 if all(results) else 1)

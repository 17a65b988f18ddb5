#!/usr/bin/env python3
"""Records that don't show in a statement are paid for once, and not once for each customer.

Each kind of such records is added to a quiet month. The statements must stay the same, and many
customers with the extra records must take about as long as the customers and the records do apart.
The same goes for repeated reports of an outage, and the stretches of downtime inside it.
And notices that name their incident must cost about as much as notices that don't, and
extensions about as much as writing the notice out again.
"""
import sys

from timed import DAY, HOUR, at, is_cheap, notice, outage, plan, run

CUSTOMERS, EXTRA = 10_000, 40_000
POOL = [f"node{n}" for n in range(1_000)]


def records(customers, outages=(), notices=(), pool=POOL[:2], plans=2, pairs=1):
    """No two customers need the same things, and all that they share is down on June 1."""
    own = [f"own{n}" for n in range(customers)]
    shared = ["api", "east", "west"] + pool
    return {
        "components": shared + own,
        "redundant_groups": {"pool": pool, **{f"pair{n}": ["east", "west"] for n in range(pairs)}},
        "plans": {f"p{n}": plan(f"{DAY + n}s") for n in range(plans)},
        "customers": [
            {
                "id": name,
                "plan": f"p{n % plans}",
                "monthly_fee": 100,
                "depends_on": [name, "api", f"pair{n % pairs}", "pool"],
            }
            for n, name in enumerate(own)
        ],
        "outages": [outage("storm", name, 0, 12 * HOUR) for name in shared] + list(outages),
        "notices": list(notices),
    }


many = range(EXTRA)
hours_outside = [-(n + 1) * HOUR if n % 2 else 30 * DAY + n * HOUR for n in many]
history = [outage(f"i{t}", name, t, 60) for t in hours_outside for name in ["api", "east", "west"]]
OTHER_MONTHS = {
    "outages in other months": {"outages": history},
    "maintenance in other months": {
        "outages": history,
        "notices": [notice(["api", "east", "west"], t, 30) for t in hours_outside],
    },
    "other months within one long outage": {
        "outages": history + [outage("storm", "api", -EXTRA * HOUR, EXTRA * HOUR + 60)]
    },
}

# Other months must stay cheap even if customers have little in common.
CONTRACTS = {"shared terms": {}, "many notice periods": {"plans": 500}, "many groups": {"pairs": 500}}
KINDS = {
    **{
        f"{kind}, with {contract}": {**extra, **terms}
        for kind, extra in OTHER_MONTHS.items()
        for contract, terms in CONTRACTS.items()
    },
    "outages that a partner covered": {
        "outages": [outage(f"i{n}", ["east", "west"][n % 2], DAY + n * 60, 20) for n in many]
    },
    "outages that a large group covered": {
        "pool": POOL,
        "outages": [outage(f"i{n}", POOL[n % len(POOL)], DAY + n * 60, 20) for n in many],
    },
    "windows that weren't used": {"notices": [notice(["api"], DAY + n * 60, 20) for n in many]},
}


def seconds_alone(extra):
    """What the records take with two customers, and no plan or group to spare."""
    return run(records(2, **{**extra, "plans": 2, "pairs": 1}))[1]


quiet, quiet_seconds = run(records(CUSTOMERS))
assert quiet.count(b'"credit":10.00,"incidents":[{"incident":"storm","seconds":43200}]') == CUSTOMERS
results = [
    is_cheap(kind, records(CUSTOMERS, **extra), quiet, quiet_seconds + seconds_alone(extra))
    for kind, extra in KINDS.items()
]


def with_contract(supplied, fields):
    return {**supplied, "customers": [{**customer, **fields} for customer in supplied["customers"]]}


# Nor must a customer pay for the outages that were outside their contract, or not needed then.
elsewhere = [outage(f"i{n}", name, DAY + n * 60, 20) for n in many for name in ["api", "east", "west"]]
last_day = [outage("late", "api", 29 * DAY, HOUR)]
PARTIAL = {
    "outages before joining": {"start": at(29 * DAY)},
    "outages after leaving": {"end": at(DAY)},
    "outages between two changes": {
        "changes": [{"at": at(DAY), "depends_on": ["pool"]}, {"at": at(29 * DAY), "depends_on": ["api"]}]
    },
}
elsewhere_seconds = seconds_alone({"outages": elsewhere})
for kind, fields in PARTIAL.items():
    expected, seconds = run(with_contract(records(3 * CUSTOMERS, last_day), fields))
    assert expected
    supplied = with_contract(records(3 * CUSTOMERS, last_day + elsewhere), fields)
    results.append(is_cheap(kind, supplied, expected, seconds + elsewhere_seconds))

# An outage that's reported again mustn't be paid for once for each stretch of downtime inside it.
once = [outage("long", name, DAY, 28 * DAY) for name in ["api", "east"]]
minutes = [DAY + n * 60 for n in range(20_000)]
STRETCHES = {
    "a partner that flaps": ([outage("flap", "west", t, 20) for t in minutes] + once, []),
    "windows beside another failure": (
        [outage("other", "own0", DAY, 28 * DAY)] + once,
        [notice(["api"], t, 20) for t in minutes],
    ),
}
REPEATS = {
    "copies": [(DAY, 28 * DAY)] * 2_000,
    "updates": [(DAY, n * 1200) for n in range(2_000)],
    "overlapping reports": [(DAY + n, 14 * DAY) for n in range(2_000)],
}
for stretches, (outages, notices) in STRETCHES.items():
    expected, seconds = run(records(1, outages, notices))
    assert b'"incident":"long"' in expected
    for repeats, spans in REPEATS.items():
        again = [outage("long", name, *span) for span in spans for name in ["api", "east"]]
        apart = seconds + run(records(1, again))[1]
        supplied = records(1, outages + again, notices)
        results.append(is_cheap(f"{repeats}, with {stretches}", supplied, expected, apart))


def naming(incident, plain):
    return {**plain, "incident": incident}


# Each case has records whose notices name incidents, and plain ones with the same statements.
jobs = [outage(f"job{t}", "api", t, 20) for t in minutes]
windows = [notice(["api"], t, 30) for t in minutes]
named = [naming(job["incident"], window) for job, window in zip(jobs, windows)]
copies = [outage("long", "api", DAY, 28 * DAY)] * 2_000


def pool_outages(incident, start, length):
    return [outage(incident, name, start, length) for name in POOL]


crash = pool_outages("crash", DAY + HOUR, HOUR)
NAMED = {
    "a notice for each job": (records(2, jobs, named), records(2, jobs, windows)),
    "named notices among plain ones": (
        records(2, jobs, named[::2] + windows[1::2]),
        records(2, jobs, windows),
    ),
    "many notices for an outage that's reported again": (
        records(2, copies, [naming("long", window) for window in windows]),
        records(2, copies, windows),
    ),
    "a large group that crashes during the work": (
        records(
            CUSTOMERS,
            crash + pool_outages("work", DAY, 2 * HOUR),
            [naming("work", notice(POOL, DAY, 2 * HOUR))],
            POOL,
        ),
        records(CUSTOMERS, crash + pool_outages("work", DAY, HOUR), [notice(POOL, DAY, HOUR)], POOL),
    ),
}
for kind, (supplied, plain) in NAMED.items():
    expected, seconds = run(plain)
    assert expected
    results.append(is_cheap(kind, supplied, expected, seconds))

# Jobs that are all open at once mustn't each be kept in a piece for each gap between crashes.
# The plain records have the same downtime and blame, with the pair down only in those gaps.
open_jobs = [outage(f"job{n}", "east", DAY, 28 * DAY) for n in range(2_000)]
open_notices = [naming(job["incident"], notice(["east"], DAY, 28 * DAY)) for job in open_jobs]
crashes = [outage("crash", name, t, 20) for t in minutes for name in ["api", "east"]]
gaps = [outage("partner", "west", t + 20, 40) for t in minutes]
partner = [outage("partner", "west", DAY, len(minutes) * 60)]
plain = open_jobs + gaps + crashes + [outage("partner", "api", t, 20) for t in minutes]
expected, seconds = run(records(1, plain))
assert b'"incident":"job0","seconds":800000' in expected
supplied = records(1, open_jobs + partner + crashes, open_notices)
results.append(is_cheap("open jobs, with a crash that flaps", supplied, expected, seconds))

# A window is extended by a second at a time, and the later half of the extensions are sent too late.
work = [outage("work", "api", DAY, DAY)]
first = notice(["api"], DAY, 1)
extensions = [{"sent": at(n - EXTRA // 2 + 1), "end": at(DAY + 2 + n)} for n in many]
expected, seconds = run(records(CUSTOMERS, work, [first] + [{**first, **one} for one in extensions], plans=1))
assert expected.count(b'"seconds":%d,"kind":"over_allowance"' % (1 + EXTRA // 2 - HOUR)) == CUSTOMERS
supplied = records(CUSTOMERS, work, [{**first, "extensions": extensions}], plans=1)
results.append(is_cheap("a notice with many extensions", supplied, expected, seconds))

sys.exit(0 if all(results) else 1)

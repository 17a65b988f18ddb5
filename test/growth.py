#!/usr/bin/env python3
"""Records that don't show in a statement are paid for once, and not once for each customer.

Each kind of such records is added to a quiet month. The statements must stay the same, and many
customers with the extra records must take about as long as the customers and the records do apart.
The same goes for repeated reports of an outage, and the stretches of downtime inside it.
And notices that name their incident must cost about as much as notices that don't, and
extensions about as much as writing the notice out again.
Groups that share a member must cost no more than groups that don't.
"""
import functools
import itertools
import json
import os
import resource
import subprocess
import sys
from datetime import datetime, timedelta

HOUR, DAY = 3600, 86_400
CUSTOMERS, EXTRA = 10_000, 40_000
POOL = [f"node{n}" for n in range(1_000)]


@functools.cache
def at(second):
    return (datetime(2026, 6, 1) + timedelta(seconds=second)).isoformat() + "Z"


def outage(incident, component, start, length):
    return {"incident": incident, "component": component, "start": at(start), "end": at(start + length)}


def notice(components, start, length):
    return {"components": components, "sent": at(start - 9 * DAY), "start": at(start), "end": at(start + length)}


def plan(min_notice):
    return {"min_notice": min_notice, "monthly_allowance": "1h", "tiers": [{"below": 99.9, "percent_of_fee": 10}]}


def records(customers, outages=(), notices=(), pool=POOL[:2], plans=2, pairs=1):
    """No two customers need the same things, and all that they share is down on June 1."""
    own = [f"own{n}" for n in range(customers)]
    shared = ["api", "east", "west"] + pool
    return {
        "components": shared + own,
        "redundant_groups": {"pool": pool, **{f"pair{n}": ["east", "west"] for n in range(pairs)}},
        "plans": {f"p{n}": plan(f"{DAY + n}s") for n in range(plans)},
        "customers": [
            {
                "id": name,
                "plan": f"p{n % plans}",
                "monthly_fee": 100,
                "depends_on": [name, "api", f"pair{n % pairs}", "pool"],
            }
            for n, name in enumerate(own)
        ],
        "outages": [outage("storm", name, 0, 12 * HOUR) for name in shared] + list(outages),
        "notices": list(notices),
    }


many = range(EXTRA)
hours_outside = [-(n + 1) * HOUR if n % 2 else 30 * DAY + n * HOUR for n in many]
history = [outage(f"i{t}", name, t, 60) for t in hours_outside for name in ["api", "east", "west"]]
OTHER_MONTHS = {
    "outages in other months": {"outages": history},
    "maintenance in other months": {
        "outages": history,
        "notices": [notice(["api", "east", "west"], t, 30) for t in hours_outside],
    },
    "other months within one long outage": {
        "outages": history + [outage("storm", "api", -EXTRA * HOUR, EXTRA * HOUR + 60)]
    },
}

# Other months must stay cheap even if customers have little in common.
CONTRACTS = {"shared terms": {}, "many notice periods": {"plans": 500}, "many groups": {"pairs": 500}}
KINDS = {
    **{
        f"{kind}, with {contract}": {**extra, **terms}
        for kind, extra in OTHER_MONTHS.items()
        for contract, terms in CONTRACTS.items()
    },
    "outages that a partner covered": {
        "outages": [outage(f"i{n}", ["east", "west"][n % 2], DAY + n * 60, 20) for n in many]
    },
    "outages that a large group covered": {
        "pool": POOL,
        "outages": [outage(f"i{n}", POOL[n % len(POOL)], DAY + n * 60, 20) for n in many],
    },
    "windows that weren't used": {"notices": [notice(["api"], DAY + n * 60, 20) for n in many]},
}


def processor_seconds():
    usage = resource.getrusage(resource.RUSAGE_CHILDREN)
    return usage.ru_utime + usage.ru_stime


def run(supplied, limit=120):
    """Returns what's printed and the processor time that it took, or None and the limit."""
    whole_limit = int(limit) + 1
    before = processor_seconds()
    done = subprocess.run(
        [os.environ["PROGRAM"], "2026-06", "--json"],
        input=json.dumps(supplied).encode(),
        stdout=subprocess.PIPE,
        preexec_fn=lambda: resource.setrlimit(resource.RLIMIT_CPU, (whole_limit, whole_limit)),
    )
    return done.stdout if done.returncode == 0 else None, processor_seconds() - before


def is_cheap(kind, supplied, expected, seconds_apart):
    # Paying for each customer takes many times as long, so this leaves room for noise.
    limit = 3 * seconds_apart + 0.5
    printed, seconds = run(supplied, limit)
    if seconds > limit:
        print(f"{kind}: over {limit:.1f} s, where the parts take {seconds_apart:.1f} s")
    elif printed != expected:
        print(f"{kind}: the statements changed")
    return seconds <= limit and printed == expected


def seconds_alone(extra):
    """What the records take with two customers, and no plan or group to spare."""
    return run(records(2, **{**extra, "plans": 2, "pairs": 1}))[1]


quiet, quiet_seconds = run(records(CUSTOMERS))
assert quiet.count(b'"credit":10.00,"incidents":[{"incident":"storm","seconds":43200}]') == CUSTOMERS
results = [
    is_cheap(kind, records(CUSTOMERS, **extra), quiet, quiet_seconds + seconds_alone(extra))
    for kind, extra in KINDS.items()
]


def with_contract(supplied, fields):
    return {**supplied, "customers": [{**customer, **fields} for customer in supplied["customers"]]}


# Nor must a customer pay for the outages that were outside their contract, or not needed then.
elsewhere = [outage(f"i{n}", name, DAY + n * 60, 20) for n in many for name in ["api", "east", "west"]]
last_day = [outage("late", "api", 29 * DAY, HOUR)]
PARTIAL = {
    "outages before joining": {"start": at(29 * DAY)},
    "outages after leaving": {"end": at(DAY)},
    "outages between two changes": {
        "changes": [{"at": at(DAY), "depends_on": ["pool"]}, {"at": at(29 * DAY), "depends_on": ["api"]}]
    },
}
elsewhere_seconds = seconds_alone({"outages": elsewhere})
for kind, fields in PARTIAL.items():
    expected, seconds = run(with_contract(records(3 * CUSTOMERS, last_day), fields))
    assert expected
    supplied = with_contract(records(3 * CUSTOMERS, last_day + elsewhere), fields)
    results.append(is_cheap(kind, supplied, expected, seconds + elsewhere_seconds))

# An outage that's reported again mustn't be paid for once for each stretch of downtime inside it.
once = [outage("long", name, DAY, 28 * DAY) for name in ["api", "east"]]
minutes = [DAY + n * 60 for n in range(20_000)]
STRETCHES = {
    "a partner that flaps": ([outage("flap", "west", t, 20) for t in minutes] + once, []),
    "windows beside another failure": (
        [outage("other", "own0", DAY, 28 * DAY)] + once,
        [notice(["api"], t, 20) for t in minutes],
    ),
}
REPEATS = {
    "copies": [(DAY, 28 * DAY)] * 2_000,
    "updates": [(DAY, n * 1200) for n in range(2_000)],
    "overlapping reports": [(DAY + n, 14 * DAY) for n in range(2_000)],
}
for stretches, (outages, notices) in STRETCHES.items():
    expected, seconds = run(records(1, outages, notices))
    assert b'"incident":"long"' in expected
    for repeats, spans in REPEATS.items():
        again = [outage("long", name, *span) for span in spans for name in ["api", "east"]]
        apart = seconds + run(records(1, again))[1]
        supplied = records(1, outages + again, notices)
        results.append(is_cheap(f"{repeats}, with {stretches}", supplied, expected, apart))


def naming(incident, plain):
    return {**plain, "incident": incident}


# Each case has records whose notices name incidents, and plain ones with the same statements.
jobs = [outage(f"job{t}", "api", t, 20) for t in minutes]
windows = [notice(["api"], t, 30) for t in minutes]
named = [naming(job["incident"], window) for job, window in zip(jobs, windows)]
copies = [outage("long", "api", DAY, 28 * DAY)] * 2_000


def pool_outages(incident, start, length):
    return [outage(incident, name, start, length) for name in POOL]


crash = pool_outages("crash", DAY + HOUR, HOUR)
NAMED = {
    "a notice for each job": (records(2, jobs, named), records(2, jobs, windows)),
    "named notices among plain ones": (
        records(2, jobs, named[::2] + windows[1::2]),
        records(2, jobs, windows),
    ),
    "many notices for an outage that's reported again": (
        records(2, copies, [naming("long", window) for window in windows]),
        records(2, copies, windows),
    ),
    "a large group that crashes during the work": (
        records(
            CUSTOMERS,
            crash + pool_outages("work", DAY, 2 * HOUR),
            [naming("work", notice(POOL, DAY, 2 * HOUR))],
            POOL,
        ),
        records(CUSTOMERS, crash + pool_outages("work", DAY, HOUR), [notice(POOL, DAY, HOUR)], POOL),
    ),
}
for kind, (supplied, plain) in NAMED.items():
    expected, seconds = run(plain)
    assert expected
    results.append(is_cheap(kind, supplied, expected, seconds))

# Jobs that are all open at once mustn't each be kept in a piece for each gap between crashes.
# The plain records have the same downtime and blame, with the pair down only in those gaps.
open_jobs = [outage(f"job{n}", "east", DAY, 28 * DAY) for n in range(2_000)]
open_notices = [naming(job["incident"], notice(["east"], DAY, 28 * DAY)) for job in open_jobs]
crashes = [outage("crash", name, t, 20) for t in minutes for name in ["api", "east"]]
gaps = [outage("partner", "west", t + 20, 40) for t in minutes]
partner = [outage("partner", "west", DAY, len(minutes) * 60)]
plain = open_jobs + gaps + crashes + [outage("partner", "api", t, 20) for t in minutes]
expected, seconds = run(records(1, plain))
assert b'"incident":"job0","seconds":800000' in expected
supplied = records(1, open_jobs + partner + crashes, open_notices)
results.append(is_cheap("open jobs, with a crash that flaps", supplied, expected, seconds))

# A window is extended by a second at a time, and the later half of the extensions are sent too late.
work = [outage("work", "api", DAY, DAY)]
first = notice(["api"], DAY, 1)
extensions = [{"sent": at(n - EXTRA // 2 + 1), "end": at(DAY + 2 + n)} for n in many]
expected, seconds = run(records(CUSTOMERS, work, [first] + [{**first, **one} for one in extensions], plans=1))
assert expected.count(b'"seconds":%d,"kind":"over_allowance"' % (1 + EXTRA // 2 - HOUR)) == CUSTOMERS
supplied = records(CUSTOMERS, work, [{**first, "extensions": extensions}], plans=1)
results.append(is_cheap("a notice with many extensions", supplied, expected, seconds))


def paired(standby_of, starts, sent, naming, reports):
    """Each customer's database and standby are down for announced work, twice."""
    pairs = [[f"db{n}", standby_of(n)] for n in range(CUSTOMERS)]
    windows = [(n, day * DAY + starts(n)) for day in (5, 15) for n in range(CUSTOMERS)]
    standbys = sorted({standby for _, standby in pairs})
    return {
        "components": [database for database, _ in pairs] + standbys,
        "redundant_groups": {f"pair{n}": pair for n, pair in enumerate(pairs)},
        "plans": {"p0": plan("1d"), "p1": plan("2d")},
        "customers": [
            {"id": f"c{n}", "plan": f"p{n % 2}", "monthly_fee": 100, "depends_on": [f"pair{n}"]}
            for n in range(CUSTOMERS)
        ],
        "outages": [outage("work", pairs[n][0], start, 40) for n, start in windows]
        + (
            [outage("work", pairs[n][1], start, 40) for n, start in windows]
            if reports == "for each window"
            else [outage("work", standby, 0, 30 * DAY) for standby in standbys]
        ),
        "notices": [
            {**notice(pairs[n], start, 40), "sent": at(sent(n)), "incident": incident}
            for n, start in windows
            for incident in naming(n)
        ],
    }


# However each customer's notices and the standby's outages are written, sharing it is no slower.
STARTS = {"the same": lambda n: 0, "overlapping": lambda n: n % 40, "separate": lambda n: n * 60}
NOTICES = {
    "sent together": (lambda n: 0, lambda n: [None]),
    "sent in turn": (lambda n: n, lambda n: ["work"]),
    "for unused incidents too": (lambda n: -n, lambda n: [None, f"job{n}"]),
}
for windows, kind, reports in itertools.product(STARTS, NOTICES, ["once", "for each window"]):
    shape = (STARTS[windows], *NOTICES[kind], reports)
    expected, seconds = run(paired(lambda n: f"standby{n}", *shape))
    assert expected.count(b'"downtime_seconds":0,"excused_seconds":80,') == CUSTOMERS
    title = f"a standby with {windows} windows, {kind}, and reported down {reports}"
    results.append(is_cheap(title, paired(lambda n: "standby", *shape), expected, seconds))

sys.exit(0 if all(results) else 1)

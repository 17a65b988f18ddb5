#!/usr/bin/env python3
"""Records that don't show in a statement are paid for once, and not once for each customer.

With each kind of such records added, the statements must stay the same, and the run must take about
as long as the customers and the records do apart.
"""
import sys

from timed import DAY, HOUR, POOL, at, is_cheap, notice, outage, run, storm

CUSTOMERS, EXTRA = 10_000, 40_000
SHARED = ["api", "east", "west"]


def seconds_alone(extra):
    """What the records take with two customers, and no plan or group to spare."""
    return run(storm(2, **{**extra, "plans": 2, "pairs": 1}))[1]


def other_months():
    """These must stay cheap even if customers have little in common."""
    hours = [-(n + 1) * HOUR if n % 2 else 30 * DAY + n * HOUR for n in range(EXTRA)]
    history = [outage(f"i{t}", name, t, 60) for t in hours for name in SHARED]
    kinds = {
        "outages in other months": {"outages": history},
        "maintenance in other months": {"outages": history, "notices": [notice(SHARED, t, 30) for t in hours]},
        "other months within one long outage": {
            "outages": history + [outage("storm", "api", -EXTRA * HOUR, EXTRA * HOUR + 60)]
        },
    }
    contracts = {"shared terms": {}, "many notice periods": {"plans": 500}, "many groups": {"pairs": 500}}
    return {
        f"{kind}, with {contract}": {**extra, **terms}
        for kind, extra in kinds.items()
        for contract, terms in contracts.items()
    }


def harmless():
    many = range(EXTRA)
    return {
        "outages that a partner covered": {
            "outages": [outage(f"i{n}", ["east", "west"][n % 2], DAY + n * 60, 20) for n in many]
        },
        "outages that a large group covered": {
            "pool": POOL,
            "outages": [outage(f"i{n}", POOL[n % len(POOL)], DAY + n * 60, 20) for n in many],
        },
        "windows that weren't used": {"notices": [notice(["api"], DAY + n * 60, 20) for n in many]},
    }


def check_records_that_touch_nobody():
    quiet, seconds = run(storm(CUSTOMERS))
    assert quiet.count(b'"credit":10.00,"incidents":[{"incident":"storm","seconds":43200}]') == CUSTOMERS
    for kind, extra in {**other_months(), **harmless()}.items():
        yield is_cheap(kind, storm(CUSTOMERS, **extra), quiet, seconds + seconds_alone(extra))


def with_contract(supplied, fields):
    return {**supplied, "customers": [{**customer, **fields} for customer in supplied["customers"]]}


def check_outages_outside_a_contract():
    elsewhere = [outage(f"i{n}", name, DAY + n * 60, 20) for n in range(EXTRA) for name in SHARED]
    last_day = [outage("late", "api", 29 * DAY, HOUR)]
    contracts = {
        "outages before joining": {"start": at(29 * DAY)},
        "outages after leaving": {"end": at(DAY)},
        "outages between two changes": {
            "changes": [{"at": at(DAY), "depends_on": ["pool"]}, {"at": at(29 * DAY), "depends_on": ["api"]}]
        },
    }
    elsewhere_seconds = seconds_alone({"outages": elsewhere})
    for kind, fields in contracts.items():
        expected, seconds = run(with_contract(storm(3 * CUSTOMERS, last_day), fields))
        assert expected
        supplied = with_contract(storm(3 * CUSTOMERS, last_day + elsewhere), fields)
        yield is_cheap(kind, supplied, expected, seconds + elsewhere_seconds)


sys.exit(0 if all([*check_records_that_touch_nobody(), *check_outages_outside_a_contract()]) else 1)

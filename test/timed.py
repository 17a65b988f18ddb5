"""What the timed scripts share: parts of records, and a run of the built program, $PROGRAM."""
import functools
import json
import os
import resource
import subprocess
from datetime import datetime, timedelta

HOUR, DAY = 3600, 86_400
POOL = [f"node{n}" for n in range(1_000)]
MINUTES = [DAY + n * 60 for n in range(20_000)]


@functools.cache
def at(second):
    return (datetime(2026, 6, 1) + timedelta(seconds=second)).isoformat() + "Z"


def outage(incident, component, start, length):
    return {"incident": incident, "component": component, "start": at(start), "end": at(start + length)}


def notice(components, start, length):
    return {"components": components, "sent": at(start - 9 * DAY), "start": at(start), "end": at(start + length)}


def plan(min_notice, percent_of_fee=10, allowance="1h"):
    tiers = [{"below": 99.9, "percent_of_fee": percent_of_fee}]
    return {"min_notice": min_notice, "monthly_allowance": allowance, "tiers": tiers}


def storm(customers, outages=(), notices=(), pool=POOL[:2], plans=2, pairs=1):
    """No two customers need the same things, and all that they share is down on June 1."""
    own = [f"own{n}" for n in range(customers)]
    shared = ["api", "east", "west"] + pool
    return {
        "components": shared + own,
        "redundant_groups": {"pool": pool, **{f"pair{n}": ["east", "west"] for n in range(pairs)}},
        "plans": {f"p{n}": plan(f"{DAY + n}s") for n in range(plans)},
        "customers": [
            {
                "id": name,
                "plan": f"p{n % plans}",
                "monthly_fee": 100,
                "depends_on": [name, "api", f"pair{n % pairs}", "pool"],
            }
            for n, name in enumerate(own)
        ],
        "outages": [outage("storm", name, 0, 12 * HOUR) for name in shared] + list(outages),
        "notices": list(notices),
    }


def processor_seconds():
    usage = resource.getrusage(resource.RUSAGE_CHILDREN)
    return usage.ru_utime + usage.ru_stime


def run(supplied, limit=120):
    """Returns what's printed and the processor time that it took, or None and the limit."""
    whole_limit = int(limit) + 1
    before = processor_seconds()
    done = subprocess.run(
        [os.environ["PROGRAM"], "2026-06", "--json"],
        input=json.dumps(supplied).encode(),
        stdout=subprocess.PIPE,
        preexec_fn=lambda: resource.setrlimit(resource.RLIMIT_CPU, (whole_limit, whole_limit)),
    )
    return done.stdout if done.returncode == 0 else None, processor_seconds() - before


def is_cheap(kind, supplied, expected, seconds_apart):
    # Paying for each customer takes many times as long, so this leaves room for noise.
    limit = 3 * seconds_apart + 0.5
    printed, seconds = run(supplied, limit)
    if seconds > limit:
        print(f"{kind}: over {limit:.1f} s, where the parts take {seconds_apart:.1f} s")
    elif printed != expected:
        print(f"{kind}: the statements changed")
    return seconds <= limit and printed == expected

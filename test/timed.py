"""What the timed scripts share: parts of records, and a run of the built program, $PROGRAM."""
import functools
import json
import os
import resource
import subprocess
from datetime import datetime, timedelta

HOUR, DAY = 3600, 86_400


@functools.cache
def at(second):
    return (datetime(2026, 6, 1) + timedelta(seconds=second)).isoformat() + "Z"


def outage(incident, component, start, length):
    return {"incident": incident, "component": component, "start": at(start), "end": at(start + length)}


def notice(components, start, length):
    return {"components": components, "sent": at(start - 9 * DAY), "start": at(start), "end": at(start + length)}


def plan(min_notice):
    return {"min_notice": min_notice, "monthly_allowance": "1h", "tiers": [{"below": 99.9, "percent_of_fee": 10}]}


def processor_seconds():
    usage = resource.getrusage(resource.RUSAGE_CHILDREN)
    return usage.ru_utime + usage.ru_stime


def run(supplied, limit=120):
    """Returns what's printed and the processor time that it took, or None and the limit."""
    whole_limit = int(limit) + 1
    before = processor_seconds()
    done = subprocess.run(
        [os.environ["PROGRAM"], "2026-06", "--json"],
        input=json.dumps(supplied).encode(),
        stdout=subprocess.PIPE,
        preexec_fn=lambda: resource.setrlimit(resource.RLIMIT_CPU, (whole_limit, whole_limit)),
    )
    return done.stdout if done.returncode == 0 else None, processor_seconds() - before


def is_cheap(kind, supplied, expected, seconds_apart):
    # Paying for each customer takes many times as long, so this leaves room for noise.
    limit = 3 * seconds_apart + 0.5
    printed, seconds = run(supplied, limit)
    if seconds > limit:
        print(f"{kind}: over {limit:.1f} s, where the parts take {seconds_apart:.1f} s")
    elif printed != expected:
        print(f"{kind}: the statements changed")
    return seconds <= limit and printed == expected

#!/usr/bin/env python3
"""Notices that name their incident cost about as much as notices that don't. Each case is timed
against plain records that give the same statements."""
import sys

from timed import DAY, HOUR, MINUTES, POOL, is_cheap, notice, outage, run, storm

CUSTOMERS = 10_000


def naming(incident, plain):
    return {**plain, "incident": incident}


def pool_outages(incident, start, length):
    return [outage(incident, name, start, length) for name in POOL]


def check_named_notices():
    jobs = [outage(f"job{t}", "api", t, 20) for t in MINUTES]
    windows = [notice(["api"], t, 30) for t in MINUTES]
    named = [naming(job["incident"], window) for job, window in zip(jobs, windows)]
    copies = [outage("long", "api", DAY, 28 * DAY)] * 2_000
    crash = pool_outages("crash", DAY + HOUR, HOUR)
    cases = {
        "a notice for each job": (storm(2, jobs, named), storm(2, jobs, windows)),
        "named notices among plain ones": (storm(2, jobs, named[::2] + windows[1::2]), storm(2, jobs, windows)),
        "many notices for an outage that's reported again": (
            storm(2, copies, [naming("long", window) for window in windows]),
            storm(2, copies, windows),
        ),
        "a large group that crashes during the work": (
            storm(
                CUSTOMERS,
                crash + pool_outages("work", DAY, 2 * HOUR),
                [naming("work", notice(POOL, DAY, 2 * HOUR))],
                POOL,
            ),
            storm(CUSTOMERS, crash + pool_outages("work", DAY, HOUR), [notice(POOL, DAY, HOUR)], POOL),
        ),
    }
    for kind, (supplied, plain) in cases.items():
        expected, seconds = run(plain)
        assert expected
        yield is_cheap(kind, supplied, expected, seconds)


def check_open_jobs():
    """Jobs that are all open at once mustn't each be kept in a piece for each gap between crashes.
    The plain records have the same downtime and blame, with the pair down only in those gaps."""
    jobs = [outage(f"job{n}", "east", DAY, 28 * DAY) for n in range(2_000)]
    notices = [naming(job["incident"], notice(["east"], DAY, 28 * DAY)) for job in jobs]
    crashes = [outage("crash", name, t, 20) for t in MINUTES for name in ["api", "east"]]
    gaps = [outage("partner", "west", t + 20, 40) for t in MINUTES]
    partner = [outage("partner", "west", DAY, len(MINUTES) * 60)]
    plain = jobs + gaps + crashes + [outage("partner", "api", t, 20) for t in MINUTES]
    expected, seconds = run(storm(1, plain))
    assert b'"incident":"job0","seconds":800000' in expected
    supplied = storm(1, jobs + partner + crashes, notices)
    yield is_cheap("open jobs, with a crash that flaps", supplied, expected, seconds)


sys.exit(0 if all([*check_named_notices(), *check_open_jobs()]) else 1)

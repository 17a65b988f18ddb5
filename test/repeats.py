#!/usr/bin/env python3
"""An outage that's reported again isn't paid for once for each stretch of downtime inside it."""
import sys

from timed import DAY, MINUTES, is_cheap, notice, outage, run, storm

REPEATS = {
    "copies": [(DAY, 28 * DAY)] * 2_000,
    "updates": [(DAY, n * 1200) for n in range(2_000)],
    "overlapping reports": [(DAY + n, 14 * DAY) for n in range(2_000)],
}


def reports(spans):
    return [outage("long", name, *span) for span in spans for name in ["api", "east"]]


def check_repeats(stretches, others, notices):
    """The other outages and the notices cut the long outage into stretches."""
    outages = others + reports([(DAY, 28 * DAY)])
    expected, seconds = run(storm(1, outages, notices))
    assert b'"incident":"long"' in expected
    for repeats, spans in REPEATS.items():
        apart = seconds + run(storm(1, reports(spans)))[1]
        yield is_cheap(f"{repeats}, with {stretches}", storm(1, outages + reports(spans), notices), expected, apart)


results = [
    *check_repeats("a partner that flaps", [outage("flap", "west", t, 20) for t in MINUTES], []),
    *check_repeats(
        "windows beside another failure",
        [outage("other", "own0", DAY, 28 * DAY)],
        [notice(["api"], t, 20) for t in MINUTES],
    ),
]
sys.exit(0 if all(results) else 1)

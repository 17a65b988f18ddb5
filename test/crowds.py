#!/usr/bin/env python3
"""Tens of thousands of customers who share what went down. Each run must take under 10 s."""
import json
from decimal import Decimal

from timed import DAY, HOUR, at, notice, outage, plan, run


def entries(kind, starts, length):
    return [{"start": at(start), "seconds": length, "kind": kind} for start in starts]


def printed(needs, **records):
    """The lines for customers with these needs, whose fees are 100, 101 and so on."""
    records["plans"] = {"p": plan("72h", allowance="4h")}
    records["customers"] = [
        {"id": f"c{n}", "plan": "p", "monthly_fee": 100 + n, "depends_on": own} for n, own in enumerate(needs)
    ]
    output, seconds = run(records, limit=10)
    assert output and seconds < 10, f"no statements within 10 s, after {seconds:.1f} s"
    lines = output.splitlines()
    assert len(lines) == len(needs)
    return lines


def check(lines, percent_of_fee, **figures):
    """The first line has these figures, and the rest differ from it only in id, fee and credit."""
    first = json.loads(lines[0], parse_float=Decimal)
    assert {name: first[name] for name in figures} == figures, lines[0]

    def own_fields(n):
        credit = Decimal(100 + n) * percent_of_fee / 100
        return b'"c%d"' % n, f'"monthly_fee":{100 + n}.00,"credit":{credit:.2f},'.encode()

    first_id, first_money = own_fields(0)
    assert first_money in lines[0], lines[0]
    for n, line in enumerate(lines):
        own_id, own_money = own_fields(n)
        assert line == lines[0].replace(first_id, own_id).replace(first_money, own_money), line


# Each has a database that's paired with the one standby, and their own notice of four windows.
databases = [f"db{n}" for n in range(50_000)]
weeks = [(day - 1) * DAY + 2 * HOUR for day in (7, 14, 21, 28)]
for naming in [{}, {"incident": "MNT"}]:
    lines = printed(
        [[f"pair-{name}"] for name in databases],
        components=databases + ["standby"],
        redundant_groups={f"pair-{name}": [name, "standby"] for name in databases},
        outages=[outage("MNT", name, start, HOUR) for start in weeks for name in databases + ["standby"]],
        notices=[
            {**notice([name, "standby"], start, HOUR), "sent": at(0), **naming}
            for start in weeks
            for name in databases
        ],
    )
    check(lines, 0, downtime_seconds=0, excused_seconds=14_400, timeline=entries("excused", weeks, HOUR))

# 100 components that everyone needs go down together 100 times, in one incident or in 100.
platform = [f"part{n}" for n in range(100)]
minutes = [60 * n for n in range(100)]
for incident_at, seconds in [(lambda _: "INC", 2000), (lambda start: f"INC-{start:04}", 20)]:
    lines = printed(
        [platform] * 50_000,
        components=platform,
        outages=[outage(incident_at(start), name, start, 20) for start in minutes for name in platform],
    )
    check(
        lines,
        0,
        downtime_seconds=2000,
        availability=Decimal("99.92283"),
        timeline=entries("unplanned", minutes, 20),
        incidents=[{"incident": name, "seconds": seconds} for name in sorted(set(map(incident_at, minutes)))],
    )

# One component flaps while another is down all month.
lines = printed(
    [["api", "search"]] * 20_000,
    components=["api", "search"],
    outages=[outage("LONG", "api", 0, 30 * DAY)] + [outage("FLAP", "search", 120 * n, 20) for n in range(20_000)],
)
check(
    lines,
    10,
    availability=0,
    timeline=entries("unplanned", [0], 30 * DAY),
    incidents=[{"incident": "LONG", "seconds": 2_592_000}, {"incident": "FLAP", "seconds": 400_000}],
)

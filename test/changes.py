#!/usr/bin/env python3
"""50,000 customers, each with a dozen earlier changes and one at their own time in June."""
import json
import os
import subprocess
from decimal import Decimal

from timed import DAY, at, outage, plan

MONTH = 30 * DAY
CUSTOMERS = 50_000


def upgrade_time(n):
    return 1 + 50 * n


def customer(n):
    earlier = [
        {"at": at((k - 13) * MONTH + n), "plan": ["premium", "basic"][k % 2], "monthly_fee": 89 + k}
        for k in range(12)
    ]
    upgrade = {"at": at(upgrade_time(n)), "plan": "premium", "monthly_fee": 300, "depends_on": ["db", "api"]}
    own = {"id": f"c{n}", "plan": "basic", "monthly_fee": 1, "depends_on": ["api", "db"]}
    return {**own, "changes": earlier + [upgrade]}


# Everyone is down for an hour. The pair has 40,000 outages, but never both at once.
covered = [outage(f"i{n}", ["east", "west"][n % 2], DAY + n * 60, 20) for n in range(40_000)]
records = {
    "components": ["api", "east", "west"],
    "redundant_groups": {"db": ["east", "west"]},
    "plans": {"basic": plan("72h", 10), "premium": plan("7d", 50)},
    "customers": [customer(n) for n in range(CUSTOMERS)],
    "outages": [outage("crash", "api", 15 * DAY, 3600)] + covered,
}
lines = subprocess.check_output(
    [os.environ["PROGRAM"], "2026-06", "--json"], input=json.dumps(records).encode(), timeout=30
).splitlines()

assert len(lines) == CUSTOMERS
for n, line in enumerate(lines):
    statement = json.loads(line, parse_float=Decimal)
    before, after = upgrade_time(n), MONTH - upgrade_time(n)
    parts = [(part["seconds"], part["plan"], part["monthly_fee"]) for part in statement["parts"]]
    assert parts == [(before, "basic", 100), (after, "premium", 300)], line
    assert statement["incidents"] == [{"incident": "crash", "seconds": 3600}], line
    assert len(statement["timeline"]) == 1, line
    assert statement["monthly_fee"] * 100 == (10_000 * before + 30_000 * after + MONTH // 2) // MONTH, line
    assert statement["credit"] * 100 == (1_000 * before + 15_000 * after + MONTH // 2) // MONTH, line

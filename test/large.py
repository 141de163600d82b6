#!/usr/bin/env python3
# Runs the built program, $PROGRAM, on 100,000 objects over 20 years, and adds up its report afresh.
import itertools
import json
import os
import random
import subprocess
from collections import Counter
from datetime import date

CEILING = 8_000_000_000
SHIPMENT_LIMIT = 150_000_000
START = date(2027, 1, 1).toordinal()
YEARS = 20


def day(number):
    return date.fromordinal(START + number).isoformat()


rng = random.Random(1)
exhibitions, shipments, objects, stays = [], {}, {}, {}
for show in range(1000):
    opens = rng.randrange(30, 365 * YEARS)
    closes = opens + rng.randrange(60, 200)
    exhibitions.append({"id": f"show{show}", "opens": day(opens), "closes": day(closes)})
    for lender in range(10):
        first, last = opens - rng.randrange(5, 30), closes + rng.randrange(5, 30)
        inbound, outbound = f"in{show}.{lender}", f"out{show}.{lender}"
        for name, departs in [(inbound, first), (outbound, last - 3)]:
            shipments[name] = {
                "id": name, "departs": day(departs), "arrives": day(departs + 3),
                "limit": SHIPMENT_LIMIT,
            }
        for item in range(10):
            name = f"object{show}.{lender}.{item}"
            value = rng.randrange(1, 50_000_000)
            stays[name] = (first, last)
            objects[name] = {
                "id": name, "exhibition": f"show{show}", "value": value,
                "terms": rng.choice(["guarantee_only", "commercial_only"] + 8 * ["either"]),
                "premium": value // rng.randrange(200, 1000),
                "inbound": inbound, "outbound": outbound,
            }

programme = json.dumps({
    "ceiling": CEILING, "exhibitions": exhibitions,
    "shipments": list(shipments.values()), "objects": list(objects.values()),
})

run = subprocess.run([os.environ["PROGRAM"]], input=programme, capture_output=True, text=True)
assert run.returncode == 1, run.stderr
awards, bills, binding = [part.splitlines() for part in run.stdout.split("\n\n")]
rows = [line.split() for line in awards[2:]]
assert sorted(row[0] for row in rows) == sorted(objects)

changes, aboard, due = [0] * (365 * (YEARS + 1)), Counter(), Counter()
for row in rows:
    loan, (first, last), cover = objects[row[0]], stays[row[0]], row[7]
    if cover == "guaranteed":
        changes[first] += loan["value"]
        changes[last + 1] -= loan["value"]
        aboard.update({loan["inbound"]: loan["value"], loan["outbound"]: loan["value"]})
    elif cover == "commercial:":
        due[loan["exhibition"]] += loan["premium"]
    else:
        assert cover == "UNPLACEABLE:" and loan["terms"] == "guarantee_only", row

# The lower bounds show that the limits were really pressed.
assert 0.99 * CEILING < max(itertools.accumulate(changes)) <= CEILING
assert 0.99 * SHIPMENT_LIMIT < max(aboard.values()) <= SHIPMENT_LIMIT
assert [line.split()[:2] for line in bills[2:]] == [
    [show["id"], f"{due[show['id']]:,}.00"] for show in exhibitions
]
assert binding[0] == "The ceiling binds"

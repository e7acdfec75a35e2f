#!/usr/bin/env python3
"""Runs the built program on a busy airport's schedule, and checks the rules on what it prints.

The argument is the number of flights. The default is about a week at the busiest airports.
"""
import json
import os
import random
import subprocess
import sys
import time
from collections import Counter, defaultdict
from datetime import datetime, timedelta
from decimal import ROUND_HALF_UP, Decimal
from itertools import chain

FLIGHTS = int(sys.argv[1]) if len(sys.argv) > 1 else 10_000
START = datetime(2027, 1, 7)
RATES = [30, 0, 45, 66] * 6 + [70]


def stamp(minute):
    return (START + timedelta(minutes=minute)).strftime("%Y-%m-%d %H:%M")


def minute_of(cell):
    return int(cell[5:] or 0) * 1440 + int(cell[:2]) * 60 + int(cell[3:5])


def run(cancellations):
    """Returns each flight's arrival, and the rows of the moves and of the shares."""
    request = {
        "capacity": {"start": stamp(0), "per_hour": RATES},
        "flights": [
            {**f, "scheduled": stamp(f["scheduled"]), "earliest": stamp(f["earliest"])}
            for f in flights.values()
        ],
        "cancellations": cancellations,
    }
    began = time.monotonic()
    done = subprocess.run(
        [os.environ["PROGRAM"]], input=json.dumps(request), stdout=subprocess.PIPE, text=True, check=True
    )
    print(f"{FLIGHTS} flights, {len(cancellations)} canceled: {time.monotonic() - began:.2f} s")
    slots, moves, shares = (
        [line.split() for line in section.splitlines()[2:]] for section in done.stdout.split("\n\n")
    )
    assert len(slots) == FLIGHTS
    return {row[1]: minute_of(row[0]) for row in slots if row[1] != "-"}, moves, shares


rng = random.Random(1)
flights = {}
for number in range(FLIGHTS):
    airline = rng.choice(["AA", "DL", "DL", "DL", "UA", f"X{rng.randrange(200)}"])
    scheduled = rng.randrange(FLIGHTS)
    flights[f"{airline}-{number}"] = {
        "id": f"{airline}-{number}",
        "airline": airline,
        "scheduled": scheduled,
        "earliest": scheduled + rng.choice([0, 0, 0, rng.randrange(300)]),
        "airborne": scheduled < 120 and rng.random() < 0.5,
    }
canceled = [name for name, f in flights.items() if not f["airborne"] and rng.random() < 0.1]

after, moves, shares = run(canceled)

# The canceled flights are rationed as if they were on time.
for name in canceled:
    flights[name]["earliest"] = flights[name]["scheduled"]
assert run(canceled) == (after, moves, shares)
before, _, _ = run([])

# Each slot goes to an airborne flight that can reach it, or else to the first turn that can be used.
in_order = sorted(flights.values(), key=lambda f: f["scheduled"])
in_air = [f for f in in_order if f["airborne"]]
turns = [f["airline"] for f in in_order if not f["airborne"]]
on_ground = defaultdict(list)
for f in in_order:
    if not f["airborne"]:
        on_ground[f["airline"]].append(f)
for name, minute in before.items():
    queues = chain([in_air], (on_ground[airline] for airline in turns))
    queue, first = next((q, f) for q in queues for f in q if f["earliest"] <= minute)
    assert first["id"] == name, (name, first)
    queue.remove(first)
    if not first["airborne"]:
        turns.remove(first["airline"])

assert after.keys() == flights.keys() - set(canceled), "a flight was lost"
for name, minute in after.items():
    assert flights[name]["earliest"] <= minute <= before[name], name
for plan in before, after:
    for hour, landings in Counter(minute // 60 for minute in plan.values()).items():
        assert landings <= RATES[min(hour, len(RATES) - 1)], f"hour {hour} is overfull"

# The moves account for every change. A chain's first row starts with the canceled flight.
replayed = {name: before[name] for name in after}
for row in moves:
    name, origin, target = row[-7:-4]
    if len(row) == 8:
        gap = before[row[0]]
    assert (minute_of(origin), minute_of(target)) == (replayed[name], gap), row
    replayed[name], gap = gap, replayed[name]
assert moves and replayed == after

# Along every chain, another airline only gets a slot if the one that canceled can't use it.
by_airline = defaultdict(list)
for name, flight in flights.items():
    by_airline[flight["airline"]].append(name)
for row in moves:
    if len(row) == 8:
        owner = flights[row[0]]["airline"]
    name, why = row[-7], " ".join(row[-4:])
    if flights[name]["airline"] == owner:
        assert why == f"{owner} has first claim", row
        continue
    assert why == f"{owner} can't use it", row
    for own in by_airline[owner]:
        assert own not in after or not flights[own]["earliest"] <= after[name] < after[own], (row, own)


def delay_of(names):
    return sum(after[name] - flights[name]["scheduled"] for name in names)


def share_row(airline):
    landing = [name for name in by_airline[airline] if name in after]
    saved = sum(before[name] - after[name] for name in landing)
    percent = (Decimal(100 * delay_of(landing)) / total_delay).quantize(Decimal("0.1"), ROUND_HALF_UP)
    counts = [len(landing), len(by_airline[airline]) - len(landing), saved, delay_of(landing)]
    return [airline, *map(str, counts), f"{percent}%"]


total_delay = delay_of(after)
assert shares == [share_row(airline) for airline in sorted(by_airline)]

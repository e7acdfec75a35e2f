#!/usr/bin/env python3
"""Runs the built program on a busy airport's schedule, and checks the rules on what it prints.

The argument is the number of flights. The default is about a week at the busiest airports.
"""
import json
import os
import random
import subprocess
import sys
import time
from collections import Counter, defaultdict
from datetime import datetime, timedelta
from decimal import ROUND_HALF_UP, Decimal
from itertools import chain

FLIGHTS = int(sys.argv[1]) if len(sys.argv) > 1 else 10_000
START = datetime(2027, 1, 7)
RATES = [30, 0, 45, 66] * 6 + [70]


def stamp(minute):
    return (START + timedelta(minutes=minute)).strftime("%Y-%m-%d %H:%M")


def minute_of(cell):
    return int(cell[5:] or 0) * 1440 + int(cell[:2]) * 60 + int(cell[3:5])


def run(cancellations, revisions=()):
    """Returns each flight's arrival, and then the rows of each of the report's other sections."""
    request = {
        "capacity": {"start": stamp(0), "per_hour": RATES},
        "flights": [
            {**f, "scheduled": stamp(f["scheduled"]), "earliest": stamp(f["earliest"])}
            for f in flights.values()
        ],
        "cancellations": cancellations,
        "revisions": revisions,
    }
    began = time.monotonic()
    done = subprocess.run(
        [os.environ["PROGRAM"]], input=json.dumps(request), stdout=subprocess.PIPE, text=True, check=True
    )
    took = time.monotonic() - began
    print(f"{FLIGHTS} flights, {len(cancellations)} canceled, {len(revisions)} revisions: {took:.2f} s")
    slots, *others = (
        [line.split() for line in section.splitlines()[2:]] for section in done.stdout.split("\n\n")
    )
    assert len(slots) == FLIGHTS
    return {row[1]: minute_of(row[0]) for row in slots if row[1] != "-"}, *others


rng = random.Random(1)
flights = {}
for number in range(FLIGHTS):
    airline = rng.choice(["AA", "DL", "DL", "DL", "UA", f"X{rng.randrange(200)}"])
    scheduled = rng.randrange(FLIGHTS)
    flights[f"{airline}-{number}"] = {
        "id": f"{airline}-{number}",
        "airline": airline,
        "scheduled": scheduled,
        "earliest": scheduled + rng.choice([0, 0, 0, rng.randrange(300)]),
        "airborne": scheduled < 120 and rng.random() < 0.5,
    }
canceled = [name for name, f in flights.items() if not f["airborne"] and rng.random() < 0.1]

after, moves, shares = run(canceled)

# The canceled flights are rationed as if they were on time.
for name in canceled:
    flights[name]["earliest"] = flights[name]["scheduled"]
assert run(canceled) == (after, moves, shares)
before, _, _ = run([])

# Each slot goes to an airborne flight that can reach it, or else to the first turn that can be used.
in_order = sorted(flights.values(), key=lambda f: f["scheduled"])
in_air = [f for f in in_order if f["airborne"]]
turns = [f["airline"] for f in in_order if not f["airborne"]]
on_ground = defaultdict(list)
for f in in_order:
    if not f["airborne"]:
        on_ground[f["airline"]].append(f)
for name, minute in before.items():
    queues = chain([in_air], (on_ground[airline] for airline in turns))
    queue, first = next((q, f) for q in queues for f in q if f["earliest"] <= minute)
    assert first["id"] == name, (name, first)
    queue.remove(first)
    if not first["airborne"]:
        turns.remove(first["airline"])

assert after.keys() == flights.keys() - set(canceled), "a flight was lost"
for name, minute in after.items():
    assert flights[name]["earliest"] <= minute <= before[name], name
for plan in before, after:
    for hour, landings in Counter(minute // 60 for minute in plan.values()).items():
        assert landings <= RATES[min(hour, len(RATES) - 1)], f"hour {hour} is overfull"

# The moves account for every change. A chain's first row starts with the canceled flight.
replayed = {name: before[name] for name in after}
for row in moves:
    name, origin, target = row[-7:-4]
    if len(row) == 8:
        gap = before[row[0]]
    assert (minute_of(origin), minute_of(target)) == (replayed[name], gap), row
    replayed[name], gap = gap, replayed[name]
assert moves and replayed == after

# Along every chain, another airline only gets a slot if the one that canceled can't use it.
by_airline = defaultdict(list)
for name, flight in flights.items():
    by_airline[flight["airline"]].append(name)
for row in moves:
    if len(row) == 8:
        owner = flights[row[0]]["airline"]
    name, why = row[-7], " ".join(row[-4:])
    if flights[name]["airline"] == owner:
        assert why == f"{owner} has first claim", row
        continue
    assert why == f"{owner} can't use it", row
    for own in by_airline[owner]:
        assert own not in after or not flights[own]["earliest"] <= after[name] < after[own], (row, own)


def delay_of(names):
    return sum(after[name] - flights[name]["scheduled"] for name in names)


def share_row(airline):
    landing = [name for name in by_airline[airline] if name in after]
    saved = sum(before[name] - after[name] for name in landing)
    percent = (Decimal(100 * delay_of(landing)) / total_delay).quantize(Decimal("0.1"), ROUND_HALF_UP)
    counts = [len(landing), len(by_airline[airline]) - len(landing), saved, delay_of(landing)]
    return [airline, *map(str, counts), f"{percent}%"]


total_delay = delay_of(after)
assert shares == [share_row(airline) for airline in sorted(by_airline)]

# Takeoffs alone change no time, however often the plan is revised.
step = FLIGHTS // 24
takeoffs = [
    {"at": stamp(at), "takeoffs": [name for name in after if 0 <= after[name] - at < step and rng.random() < 0.5]}
    for at in range(0, 24 * step, step)
]
unchanged, _, *sections, _ = run(canceled, takeoffs)
assert unchanged == after and sections == [[]] * 48

# With every kind of news, the past stays as it was, the plan stays safe, and the changes are complete.
latest = {name: dict(flight) for name, flight in flights.items()}  # `run` still sends the day as it began.
revisions, rates = [], RATES
for at, per_hour in (FLIGHTS // 10 + 7, [20, 0, 50]), (FLIGHTS // 4, [130]), (FLIGHTS // 2 + 1, [0, 61]):
    before = after
    revision = {"at": stamp(at), "per_hour": per_hour, "takeoffs": [], "updates": [], "cancellations": []}
    for name, minute in before.items():
        if minute < at:
            continue
        flight = latest[name]
        if not flight["airborne"] and rng.random() < 0.05:
            revision["takeoffs"].append(name)
            flight.update(airborne=True, earliest=minute)
        if rng.random() < 0.2:
            flight["earliest"] = flight["scheduled"] + rng.randrange(600)
            revision["updates"].append({"id": name, "earliest": stamp(flight["earliest"])})
        if not flight["airborne"] and rng.random() < 0.05:
            revision["cancellations"].append(name)
    revisions.append(revision)
    rates = [rates[min(hour, len(rates) - 1)] for hour in range((at + 59) // 60)] + per_hour
    after, *_, changes, _, _ = run(canceled, revisions)

    assert after.keys() == before.keys() - set(revision["cancellations"]), "a flight was lost"
    assert [row for row in after.items() if row[1] < at] == [row for row in before.items() if row[1] < at]
    assert [(row[0], minute_of(row[2]), minute_of(row[3])) for row in changes] == [
        (name, before[name], minute) for name, minute in after.items() if minute != before[name]
    ]
    for hour, landings in Counter(minute // 60 for minute in after.values()).items():
        assert landings <= rates[min(hour, len(rates) - 1)], f"hour {hour} is overfull"
    last_on_ground = -1
    for name, minute in after.items():
        assert latest[name]["earliest"] <= minute, name
        if latest[name]["airborne"]:
            assert last_on_ground < max(at, latest[name]["earliest"]), name
        else:
            last_on_ground = minute

# Notice changes nothing until there's news. Then no flight is moved up without enough of it.
for flight in flights.values():
    flight["notice"] = rng.choice([0, 20, 90, 300, 1440])
before, *_ = run(canceled)
assert before == unchanged == run(canceled, takeoffs)[0]

at = FLIGHTS // 4
waiting = [name for name, minute in before.items() if minute >= at and not flights[name]["airborne"]]
lifted = {"at": stamp(at), "per_hour": [130], "cancellations": waiting[::10]}
after, *_ = run(canceled, [lifted])
assert after.keys() == before.keys() - set(lifted["cancellations"]), "a flight was lost"
spare = [after[name] - at - flights[name]["notice"] for name in waiting if after.get(name, before[name]) < before[name]]
assert min(spare) == 0

# Doubling the rates makes no flight later, whatever the notices and the cancellations.
for hour in 2, 12, len(RATES) - 1:
    doubled = {"at": stamp(hour * 60 - 7), "per_hour": [2 * rate for rate in RATES[hour:]]}
    after, *_ = run(canceled, [doubled])
    assert after != before and after.keys() == before.keys()
    assert [name for name in before if after[name] > before[name]] == []

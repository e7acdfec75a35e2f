#!/usr/bin/env python3
"""Runs the built program on a busy airport's schedule, and checks the rules on what it prints.

The argument is the number of flights. The default is about a week at the busiest airports. No check
changes the day that it's given, and each draws its own news, so they can run in any order.
"""
import json
import os
import random
import subprocess
import sys
import time
from collections import Counter, defaultdict, namedtuple
from datetime import datetime, timedelta
from decimal import ROUND_HALF_UP, Decimal
from functools import cache
from itertools import chain

FLIGHTS = int(sys.argv[1]) if len(sys.argv) > 1 else 10_000
START = datetime(2027, 1, 7)
RATES = [30, 0, 45, 66] * 6 + [70]

# Times are minutes from START.
Flight = namedtuple("Flight", "id airline scheduled earliest airborne notice", defaults=[0])
Day = namedtuple("Day", "flights canceled")

# `arrivals` has each landing flight's time, in slot order. The others are rows of words, and
# `revised` has two lists of those for each revision: its changes, and then its moves.
Report = namedtuple("Report", "arrivals moves revised shares")


def stamp(minute):
    return (START + timedelta(minutes=minute)).strftime("%Y-%m-%d %H:%M")


def minute_of(cell):
    return int(cell[5:] or 0) * 1440 + int(cell[:2]) * 60 + int(cell[3:5])


def run(day, revisions):
    request = {
        "capacity": {"start": stamp(0), "per_hour": RATES},
        "flights": [
            {**f._asdict(), "scheduled": stamp(f.scheduled), "earliest": stamp(f.earliest)} for f in day.flights
        ],
        "cancellations": day.canceled,
        "revisions": revisions,
    }
    began = time.monotonic()
    done = subprocess.run(
        [os.environ["PROGRAM"]], input=json.dumps(request), stdout=subprocess.PIPE, text=True, check=True
    )
    took = time.monotonic() - began
    print(f"  {FLIGHTS} flights, {len(day.canceled)} canceled, {len(revisions)} revisions: {took:.2f} s")
    slots, moves, *revised, shares = (
        [line.split() for line in section.splitlines()[2:]] for section in done.stdout.split("\n\n")
    )
    assert len(slots) == FLIGHTS
    return Report({row[1]: minute_of(row[0]) for row in slots if row[1] != "-"}, moves, revised, shares)


@cache
def planned(day):
    return run(day, [])


def as_if_on_time(day):
    """The same day, but that no canceled flight is reported late."""
    canceled = set(day.canceled)
    flights = (f._replace(earliest=f.scheduled) if f.id in canceled else f for f in day.flights)
    return day._replace(flights=tuple(flights))


def rationed(day):
    """Each flight's time before the cancellations."""
    return planned(as_if_on_time(day)._replace(canceled=())).arrivals


def by_id(flights):
    return {flight.id: flight for flight in flights}


def by_airline(flights):
    fleets = defaultdict(list)
    for flight in flights:
        fleets[flight.airline].append(flight)
    return fleets


def draw_day():
    rng = random.Random(1)
    flights = []
    for number in range(FLIGHTS):
        airline = rng.choice(["AA", "DL", "DL", "DL", "UA", f"X{rng.randrange(200)}"])
        scheduled = rng.randrange(FLIGHTS)
        earliest = scheduled + rng.choice([0, 0, 0, rng.randrange(300)])
        airborne = scheduled < 120 and rng.random() < 0.5
        flights.append(Flight(f"{airline}-{number}", airline, scheduled, earliest, airborne))
    return Day(tuple(flights), tuple(f.id for f in flights if not f.airborne and rng.random() < 0.1))


def with_notices(day):
    rng = random.Random(2)
    flights = (f._replace(notice=rng.choice([0, 20, 90, 300, 1440])) for f in day.flights)
    return day._replace(flights=tuple(flights))


def draw_takeoffs(arrivals):
    """Returns 24 revisions, in each of which half of the flights that land before the next take off."""
    rng = random.Random(3)
    step = FLIGHTS // 24
    revisions = []
    for at in range(0, 24 * step, step):
        due = [name for name, minute in arrivals.items() if at <= minute < at + step]
        revisions.append({"at": stamp(at), "takeoffs": [name for name in due if rng.random() < 0.5]})
    return revisions


def draw_news(flights, arrivals, at):
    """Returns a revision with every kind of news, and the flights by id as that leaves them."""
    rng = random.Random(at)
    revision = {"at": stamp(at), "takeoffs": [], "updates": [], "cancellations": []}
    latest = dict(flights)
    for name, minute in arrivals.items():
        if minute < at:
            continue
        flight = flights[name]
        if not flight.airborne and rng.random() < 0.05:
            revision["takeoffs"].append(name)
            flight = flight._replace(airborne=True, earliest=minute)
        if rng.random() < 0.2:
            flight = flight._replace(earliest=flight.scheduled + rng.randrange(600))
            revision["updates"].append({"id": name, "earliest": stamp(flight.earliest)})
        if not flight.airborne and rng.random() < 0.05:
            revision["cancellations"].append(name)
        latest[name] = flight
    return revision, latest


def expect_none_lost(arrivals, names, canceled):
    assert arrivals.keys() == set(names) - set(canceled), "a flight was lost"


def expect_no_hour_overfull(arrivals, rates):
    for hour, landings in Counter(minute // 60 for minute in arrivals.values()).items():
        assert landings <= rates[min(hour, len(rates) - 1)], f"hour {hour} is overfull"


def expect_same_past(before, after, at):
    assert [row for row in after.items() if row[1] < at] == [row for row in before.items() if row[1] < at]


def expect_all_changes_listed(before, after, changes):
    assert [(row[0], minute_of(row[2]), minute_of(row[3])) for row in changes] == [
        (name, before[name], minute) for name, minute in after.items() if minute != before[name]
    ]


def expect_reachable(arrivals, flights):
    for name, minute in arrivals.items():
        assert flights[name].earliest <= minute, name


def expect_airborne_first(arrivals, flights, at):
    last_on_ground = -1
    for name, minute in arrivals.items():
        if flights[name].airborne:
            assert last_on_ground < max(at, flights[name].earliest), name
        else:
            last_on_ground = minute


def expect_none_later(before, after):
    assert [name for name in after if after[name] > before[name]] == []


def check_canceled_flights_are_rationed_as_if_on_time(day):
    assert planned(as_if_on_time(day)) == planned(day)


def check_each_slot_goes_to_an_airborne_flight_or_the_first_usable_turn(day):
    in_order = sorted(as_if_on_time(day).flights, key=lambda f: f.scheduled)
    in_air = [f for f in in_order if f.airborne]
    turns = [f.airline for f in in_order if not f.airborne]
    on_ground = by_airline(f for f in in_order if not f.airborne)
    for name, minute in rationed(day).items():
        queues = chain([in_air], (on_ground[airline] for airline in turns))
        queue, first = next((q, f) for q in queues for f in q if f.earliest <= minute)
        assert first.id == name, (name, first)
        queue.remove(first)
        if not first.airborne:
            turns.remove(first.airline)


def check_the_plan_can_be_flown(day):
    flights, arrivals = by_id(day.flights), planned(day).arrivals
    expect_none_lost(arrivals, flights, day.canceled)
    expect_reachable(arrivals, flights)
    expect_no_hour_overfull(arrivals, RATES)
    expect_no_hour_overfull(rationed(day), RATES)


def check_the_refill_makes_no_flight_later(day):
    expect_none_later(rationed(day), planned(day).arrivals)


def starts_a_chain(row):
    """Whether this row of the moves begins with the canceled flight."""
    return len(row) == 8


def check_the_moves_account_for_every_change(day):
    first_times, report = rationed(day), planned(day)
    replayed = {name: first_times[name] for name in report.arrivals}
    for row in report.moves:
        name, origin, target = row[-7:-4]
        if starts_a_chain(row):
            gap = first_times[row[0]]
        assert (minute_of(origin), minute_of(target)) == (replayed[name], gap), row
        replayed[name], gap = gap, replayed[name]
    assert report.moves and replayed == report.arrivals


def check_the_airline_that_canceled_has_first_claim_along_its_chain(day):
    flights, fleets, report = by_id(day.flights), by_airline(day.flights), planned(day)
    times = report.arrivals
    for row in report.moves:
        if starts_a_chain(row):
            owner = flights[row[0]].airline
        name, why = row[-7], " ".join(row[-4:])
        if flights[name].airline == owner:
            assert why == f"{owner} has first claim", row
            continue
        assert why == f"{owner} can't use it", row
        for own in fleets[owner]:
            assert own.id not in times or not own.earliest <= times[name] < times[own.id], (row, own)


def check_each_share_counts_its_airlines_own_flights(day):
    first_times, report = rationed(day), planned(day)
    times = report.arrivals
    total_delay = sum(times[f.id] - f.scheduled for f in day.flights if f.id in times)
    expected = []
    for airline, fleet in sorted(by_airline(day.flights).items()):
        landing = [f for f in fleet if f.id in times]
        saved = sum(first_times[f.id] - times[f.id] for f in landing)
        delay = sum(times[f.id] - f.scheduled for f in landing)
        percent = (Decimal(100 * delay) / total_delay).quantize(Decimal("0.1"), ROUND_HALF_UP)
        counts = [len(landing), len(fleet) - len(landing), saved, delay]
        expected.append([airline, *map(str, counts), f"{percent}%"])
    assert report.shares == expected


def check_takeoffs_alone_change_no_time(day):
    arrivals = planned(day).arrivals
    report = run(day, draw_takeoffs(arrivals))
    assert report.arrivals == arrivals and report.revised == [[]] * 48


def check_revisions_keep_the_rules_with_every_kind_of_news(day):
    flights, rates, revisions, reports = by_id(day.flights), RATES, [], [planned(day)]
    for at, per_hour in (FLIGHTS // 10 + 7, [20, 0, 50]), (FLIGHTS // 4, [130]), (FLIGHTS // 2 + 1, [0, 61]):
        before = reports[-1].arrivals
        news, flights = draw_news(flights, before, at)
        rates = [rates[min(hour, len(rates) - 1)] for hour in range((at + 59) // 60)] + per_hour
        revisions.append({**news, "per_hour": per_hour})
        reports.append(run(day, revisions))
        after = reports[-1].arrivals

        expect_none_lost(after, before, news["cancellations"])
        expect_same_past(before, after, at)
        expect_all_changes_listed(before, after, changes=reports[-1].revised[-2])
        expect_no_hour_overfull(after, rates)
        expect_reachable(after, flights)
        expect_airborne_first(after, flights, at)


def check_notice_changes_nothing_until_there_is_news(day):
    arrivals, wary = planned(day).arrivals, with_notices(day)
    assert arrivals == planned(wary).arrivals == run(wary, draw_takeoffs(arrivals)).arrivals


def check_no_flight_is_moved_up_with_too_little_notice(day):
    wary, at = with_notices(day), FLIGHTS // 4
    flights, before = by_id(wary.flights), planned(wary).arrivals
    waiting = [name for name, minute in before.items() if minute >= at and not flights[name].airborne]
    lifted = {"at": stamp(at), "per_hour": [130], "cancellations": waiting[::10]}
    after = run(wary, [lifted]).arrivals
    expect_none_lost(after, before, lifted["cancellations"])
    moved_up = [name for name in waiting if name in after and after[name] < before[name]]
    assert min(after[name] - at - flights[name].notice for name in moved_up) == 0


def check_doubling_the_rates_makes_no_flight_later(day):
    wary = with_notices(day)
    before = planned(wary).arrivals
    for hour in 2, 12, len(RATES) - 1:
        doubled = {"at": stamp(hour * 60 - 7), "per_hour": [2 * rate for rate in RATES[hour:]]}
        after = run(wary, [doubled]).arrivals
        assert after != before and after.keys() == before.keys()
        expect_none_later(before, after)


def main():
    day = draw_day()
    for name, check in globals().items():
        if name.startswith("check_"):
            print(name)
            check(day)


if __name__ == "__main__":
    main()

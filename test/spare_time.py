#!/usr/bin/env python3
"""Checks that time which no job needs changes neither the plan nor how long it takes to make.

Each railway is planned twice by the built program, $PROGRAM: with deadlines that leave every job
room, and with deadlines up to thousands of years later. Only the deadlines differ.
"""
import random
from datetime import datetime, timedelta

from printed_plan import stamp
from timed import timed_plan

ACTIVITIES = ["survey", "tamping", "welding"]
FIRST_NIGHT = datetime(2027, 1, 1, 23)
LAST_MINUTE = datetime(9999, 12, 31, 23, 59)
SOON = datetime(2031, 1, 1)


def regular_windows(count, days_apart, hours):
    starts = [FIRST_NIGHT + timedelta(days=i * days_apart) for i in range(count)]
    return [{"start": stamp(at), "end": stamp(at + timedelta(hours=hours))} for at in starts]


def some_railway(rng, windows):
    lines = [
        {
            "name": f"L{i}",
            "sections": [f"L{i}.{s}" for s in range(12)],
            "allowance_minutes": rng.randint(6000, 9000),
            "diversion": f"L{(i + 1) % 30}",
            "windows": windows,
        }
        for i in range(30)
    ]
    jobs = [
        {
            "id": f"J{i}",
            "team": f"team {rng.randrange(40)}",
            "line": line["name"],
            "sections": rng.sample(line["sections"], rng.randint(1, 3)),
            "activity": rng.choice(ACTIVITIES),
            "incompatible": rng.sample(ACTIVITIES, rng.randint(0, 1)),
            "minutes": rng.randint(20, 360),
            "not_before": stamp(FIRST_NIGHT + timedelta(days=rng.randrange(365))),
        }
        for i, line in enumerate(rng.choices(lines, k=5000))
    ]
    return {"activities": ACTIVITIES, "lines": lines, "jobs": jobs}


def due_at(deadline, given):
    return {**given, "jobs": [{**job, "deadline": stamp(deadline)} for job in given["jobs"]]}


calendars = {
    "one endless window": [{"start": stamp(FIRST_NIGHT), "end": stamp(LAST_MINUTE)}],
    "a window for each decade": regular_windows(790, 3653, 3652 * 24),
    "a window for each night": regular_windows(30 * 365, 1, 6),
}
too_slow = []
for seed, (name, windows) in enumerate(calendars.items()):
    rng = random.Random(seed)
    given = some_railway(rng, windows)
    plan, seconds = timed_plan(due_at(SOON, given))
    assert not plan["refused"]

    for deadline in [datetime(rng.randint(2100, 9999), 6, 1), LAST_MINUTE]:
        far_plan, far_seconds = timed_plan(due_at(deadline, given))
        print(f"{name}: {seconds:.1f} s, and {far_seconds:.1f} s when due in {deadline.year}")
        assert far_plan == plan
        if far_seconds > 2 * seconds + 0.5:
            too_slow.append((name, deadline.year))

assert not too_slow, too_slow

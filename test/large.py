#!/usr/bin/env python3
"""Runs large inputs through the built program, $PROGRAM, and checks the rules on what it prints."""
import json
import os
import random
import subprocess
from datetime import datetime, timedelta

from printed_plan import check, stamp
from printed_text import check_text
from timed import timed_plan

ACTIVITIES = ["inspection", "tamping", "welding", "signal test", "vegetation"]
FIRST_NIGHT = datetime(2027, 7, 1, 23)


def night(day):
    start = FIRST_NIGHT + timedelta(days=day)
    return {"start": stamp(start), "end": stamp(start + timedelta(hours=6))}


def railway(line_count, job_count, allowance, windows):
    rng = random.Random(1)
    lines = [
        {
            "name": f"L{i}",
            "sections": [f"L{i}.{s}" for s in range(12)],
            "allowance_minutes": allowance,
            "diversion": f"L{(i + 1) % line_count}" if line_count > 1 else None,
            "windows": windows,
        }
        for i in range(line_count)
    ]
    jobs = []
    for i in range(job_count):
        line, due = rng.choice(lines), FIRST_NIGHT + timedelta(days=rng.randrange(365))
        jobs.append({
            "id": f"J{i}",
            "team": f"team {rng.randrange(40)}",
            "line": line["name"],
            "sections": rng.sample(line["sections"], rng.randint(1, 3)),
            "activity": rng.choice(ACTIVITIES),
            "incompatible": rng.sample(ACTIVITIES, rng.randint(0, 2)),
            "minutes": rng.randint(20, 370),
            "not_before": stamp(due - timedelta(days=rng.choice([7, 30, 365]))),
            "deadline": stamp(due),
        })
    return {"activities": ACTIVITIES, "lines": lines, "jobs": jobs}


def run(name, given, at_least):
    plan, seconds = timed_plan(given)
    granted = check(given, plan)
    source = json.dumps(given).encode()
    check_text(given, plan, subprocess.check_output([os.environ["PROGRAM"]], input=source).decode())
    print(f"{name}: granted {granted} of {len(given['jobs'])} jobs in {seconds:.1f} s")
    assert granted >= at_least
    return seconds


weekends = [night(day) for day in range(365) if day % 7 in (1, 2)]
run("a national network", railway(200, 20_000, 6000, weekends), at_least=10_000)
run("a network with too few hours", railway(20, 6000, 3000, weekends), at_least=2000)

all_time = [{"start": "0001-01-01 00:00", "end": "9999-12-31 23:59"}]
run("one line that may always close", railway(1, 3000, 100_000, all_time), at_least=1500)

longest = railway(1, 2, 366 * 24 * 60, all_time)
for job in longest["jobs"]:
    job.update(minutes=2_000_000_000, not_before="0001-01-01 00:00", deadline="9999-12-31 23:59")
run("jobs that last for thousands of years", longest, at_least=2)

open_ended = railway(200, 20_000, 6000, [{"start": "2027-01-01 00:00", "end": "9999-12-31 23:59"}])
for job in open_ended["jobs"]:
    job.update(deadline="9999-12-31 23:59")
assert run("jobs with no real deadline", open_ended, at_least=20_000) < 10

#!/usr/bin/env python3
"""Runs large inputs through the built program, $PROGRAM, and checks the rules on what it prints."""
import json
import os
import random
import subprocess
import time
from collections import Counter, defaultdict
from datetime import datetime, timedelta

ACTIVITIES = ["inspection", "tamping", "welding", "signal test", "vegetation"]
FIRST_NIGHT = datetime(2027, 7, 1, 23)
MINUTE = timedelta(minutes=1)


def stamp(moment):
    return moment.isoformat(" ", "minutes")


def parse(period):
    return datetime.fromisoformat(period["start"]), datetime.fromisoformat(period["end"])


def overlap(a, b):
    return a["start"] < b["end"] and b["start"] < a["end"]


def night(day):
    start = FIRST_NIGHT + timedelta(days=day)
    return {"start": stamp(start), "end": stamp(start + timedelta(hours=6))}


def railway(line_count, job_count, allowance, windows):
    rng = random.Random(1)
    lines = [
        {
            "name": f"L{i}",
            "sections": [f"L{i}.{s}" for s in range(12)],
            "allowance_minutes": allowance,
            "diversion": f"L{(i + 1) % line_count}" if line_count > 1 else None,
            "windows": windows,
        }
        for i in range(line_count)
    ]
    jobs = []
    for i in range(job_count):
        line, due = rng.choice(lines), FIRST_NIGHT + timedelta(days=rng.randrange(365))
        jobs.append({
            "id": f"J{i}",
            "team": f"team {rng.randrange(40)}",
            "line": line["name"],
            "sections": rng.sample(line["sections"], rng.randint(1, 3)),
            "activity": rng.choice(ACTIVITIES),
            "incompatible": rng.sample(ACTIVITIES, rng.randint(0, 2)),
            "minutes": rng.randint(20, 370),
            "not_before": stamp(due - timedelta(days=rng.choice([7, 30, 365]))),
            "deadline": stamp(due),
        })
    return {"activities": ACTIVITIES, "lines": lines, "jobs": jobs}


def check_closure(closure, line, jobs):
    span = closure["time"]
    start, end = parse(span)
    assert any(w["start"] <= span["start"] and span["end"] <= w["end"] for w in line["windows"])
    assert sum(entry["minutes_charged"] for entry in closure["jobs"]) == (end - start) // MINUTE
    at_work = []
    for entry in closure["jobs"]:
        job, slot = jobs[entry["id"]], entry["time"]
        start, end = parse(slot)
        assert job["line"] == line["name"] and job["team"] == entry["team"]
        assert entry["minutes_charged"] <= job["minutes"] == (end - start) // MINUTE
        assert max(job["not_before"], span["start"]) <= slot["start"]
        assert slot["end"] <= min(job["deadline"], span["end"])
        assert all(other_slot["start"] <= slot["start"] for _, other_slot in at_work)
        at_work = [(other, when) for other, when in at_work if overlap(slot, when)]
        for other, _ in at_work:
            if set(job["sections"]) & set(other["sections"]):
                assert job["activity"] not in other["incompatible"]
                assert other["activity"] not in job["incompatible"]
        at_work.append((job, slot))


def check(given, plan):
    lines = {line["name"]: line for line in given["lines"]}
    jobs = {job["id"]: job for job in given["jobs"]}
    closed, by_year, by_team = defaultdict(list), Counter(), Counter()
    for closure in plan["closures"]:
        check_closure(closure, lines[closure["line"]], jobs)
        closed[closure["line"]].append(closure["time"])
        for entry in closure["jobs"]:
            by_team[entry["team"]] += entry["minutes_charged"]
        start, end = parse(closure["time"])
        while start < end:
            stop = end if end.year == start.year else datetime(start.year + 1, 1, 1)
            by_year[closure["line"], start.year] += (stop - start) // MINUTE
            start = stop

    for name, line in lines.items():
        assert not any(overlap(a, b) for a in closed[name] for b in closed[line["diversion"]])
    assert all(used <= lines[name]["allowance_minutes"] for (name, _), used in by_year.items())
    assert {(r["line"], r["year"]): r["minutes_closed"] for r in plan["allowances"]} == by_year
    assert {row["team"]: row["minutes"] for row in plan["teams"]} == by_team
    granted = [entry["id"] for closure in plan["closures"] for entry in closure["jobs"]]
    assert sorted(granted + [refusal["id"] for refusal in plan["refused"]]) == sorted(jobs)
    return len(granted)


def run(name, given, at_least):
    source, began = json.dumps(given).encode(), time.monotonic()
    output = subprocess.check_output([os.environ["PROGRAM"], "--json"], input=source)
    seconds = time.monotonic() - began
    granted = check(given, json.loads(output))
    print(f"{name}: granted {granted} of {len(given['jobs'])} jobs in {seconds:.1f} s")
    assert granted >= at_least


weekends = [night(day) for day in range(365) if day % 7 in (1, 2)]
run("a national network", railway(200, 20_000, 6000, weekends), at_least=10_000)

all_time = [{"start": "0001-01-01 00:00", "end": "9999-12-31 23:59"}]
run("one line that may always close", railway(1, 3000, 100_000, all_time), at_least=1500)

longest = railway(1, 2, 366 * 24 * 60, all_time)
for job in longest["jobs"]:
    job.update(minutes=2_000_000_000, not_before="0001-01-01 00:00", deadline="9999-12-31 23:59")
run("jobs that last for thousands of years", longest, at_least=2)

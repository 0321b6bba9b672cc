#!/usr/bin/env python3
"""Runs small, crowded railways through the built program, $PROGRAM, and checks both its reports.

They have what the large ones lack: refusals of every kind, New Year, and windows that touch.
"""
import json
import os
import random
import subprocess
from collections import Counter
from datetime import datetime

from printed_plan import MINUTE, check, stamp
from printed_text import check_text

ACTIVITIES = ["survey", "tamping", "welding"]
NEW_YEAR = datetime(2028, 1, 1)


def at(minutes):
    return stamp(NEW_YEAR + minutes * MINUTE)


def some_line(rng, index):
    windows = [(rng.randint(-30, 20), rng.randint(1, 25)) for _ in range(rng.randrange(6))]
    diversion = rng.randrange(3)
    return {
        "name": f"line {index}",
        "sections": [f"{place} {index}" for place in ["north", "middle", "south"]],
        "allowance_minutes": rng.randrange(25),
        "diversion": None if diversion == index else f"line {diversion}",
        "windows": [{"start": at(start), "end": at(start + length)} for start, length in windows],
    }


def some_job(rng, index, line):
    return {
        "id": f"job {index}",
        "team": f"team {rng.randrange(4)}",
        "line": line["name"],
        "sections": rng.sample(line["sections"], rng.randint(1, 3)),
        "activity": rng.choice(ACTIVITIES),
        "incompatible": rng.sample(ACTIVITIES, rng.randrange(2)),
        "minutes": rng.randint(1, 15),
        "not_before": at(rng.randint(-40, 5)),
        "deadline": at(5 * rng.randint(0, 6)),
    }


def kinds_of(refusal):
    if refusal["reason"] == "no_window":
        return ["short window" if refusal["longest_minutes"] else "no window"]
    kinds = [f"{each['type']} {each.get('year', '')}".strip() for each in refusal["conflicts"]]
    return kinds + ["several conflicts"] * (len(kinds) > 1)


def run(given, *flags):
    source = json.dumps(given)
    return subprocess.check_output([os.environ["PROGRAM"], *flags], input=source, text=True)


seen = Counter()
for seed in range(300):
    rng = random.Random(seed)
    lines = [some_line(rng, index) for index in range(3)]
    jobs = [some_job(rng, index, rng.choice(lines)) for index in range(rng.randrange(30))]
    given = {"activities": ACTIVITIES, "lines": lines, "jobs": jobs}
    try:
        plan = json.loads(run(given, "--json"))
        seen["granted"] += check(given, plan)
        check_text(given, plan, run(given))

        # The order in which teams applied makes no difference.
        assert json.loads(run({**given, "jobs": jobs[::-1]}, "--json")) == plan
    except Exception:
        print(f"seed {seed}: {json.dumps(given)}")
        raise
    seen.update(kind for refusal in plan["refused"] for kind in kinds_of(refusal))

print(dict(seen))
for kind in [
    "granted",
    "no window",
    "short window",
    "diversion",
    "incompatible",
    "allowance 2027",
    "allowance 2028",
    "several conflicts",
]:
    assert seen[kind] > 100, f"too few cases of {kind}"

"""Checks a plan that the built program has printed against its input. The scripts share this."""
from collections import Counter, defaultdict
from datetime import datetime, timedelta

MINUTE = timedelta(minutes=1)


def stamp(moment):
    return moment.isoformat(" ", "minutes")


def parse(period):
    return datetime.fromisoformat(period["start"]), datetime.fromisoformat(period["end"])


def overlap(a, b):
    return a["start"] < b["end"] and b["start"] < a["end"]


def length(period):
    return max((parse(period)[1] - parse(period)[0]) // MINUTE, 0)


def joined(periods):
    """The same minutes, in order, with periods that touch made into one."""
    result = []
    for period in sorted(periods, key=lambda period: period["start"]):
        if result and period["start"] <= result[-1]["end"]:
            result[-1]["end"] = max(result[-1]["end"], period["end"])
        else:
            result.append(dict(period))
    return result


def minutes_by_year(periods):
    minutes = Counter()
    for start, end in map(parse, periods):
        while start < end:
            stop = end if end.year == start.year else datetime(start.year + 1, 1, 1)
            minutes[start.year] += (stop - start) // MINUTE
            start = stop
    return minutes


def are_rivals(a, b):
    is_ruled_out = a["activity"] in b["incompatible"] or b["activity"] in a["incompatible"]
    return is_ruled_out and not set(a["sections"]).isdisjoint(b["sections"])


def check_charges(closure):
    """Each job pays its share rounded down, and the leftover minutes go to those that lost most."""
    entries = closure["jobs"]
    assert entries == sorted(entries, key=lambda entry: (entry["time"]["start"], entry["id"]))
    lengths = [length(entry["time"]) for entry in entries]
    worked = sum(lengths)
    shares = [closure["minutes"] * minutes // worked for minutes in lengths]
    losses = [closure["minutes"] * minutes % worked for minutes in lengths]
    by_loss = sorted(range(len(entries)), key=lambda i: -losses[i])
    for i in by_loss[: closure["minutes"] - sum(shares)]:
        shares[i] += 1
    assert [entry["minutes_charged"] for entry in entries] == shares


def check_closure(closure, line, jobs):
    span = closure["time"]
    start, end = parse(span)
    assert any(w["start"] <= span["start"] and span["end"] <= w["end"] for w in line["windows"])
    assert joined(entry["time"] for entry in closure["jobs"]) == [span]
    assert closure["minutes"] == length(span)
    assert sum(entry["minutes_charged"] for entry in closure["jobs"]) == (end - start) // MINUTE
    check_charges(closure)
    at_work = []
    for entry in closure["jobs"]:
        job, slot = jobs[entry["id"]], entry["time"]
        start, end = parse(slot)
        assert job["line"] == line["name"] and job["team"] == entry["team"]
        assert entry["minutes_charged"] <= job["minutes"] == (end - start) // MINUTE
        assert max(job["not_before"], span["start"]) <= slot["start"]
        assert slot["end"] <= min(job["deadline"], span["end"])
        assert all(other_slot["start"] <= slot["start"] for _, other_slot in at_work)
        at_work = [(other, when) for other, when in at_work if overlap(slot, when)]
        assert not any(are_rivals(job, other) for other, _ in at_work)
        at_work.append((job, slot))


def expected_conflicts(job, time, lines, granted):
    """All that's in the way of the job at this time, as the JSON report would list it."""
    line, conflicts = lines[job["line"]], []
    for name, other_line in lines.items():
        if line["diversion"] == name or other_line["diversion"] == line["name"]:
            conflicts += [
                {"type": "diversion", "job": other["id"], "line": name, "time": when}
                for other, when in granted[name]
                if overlap(time, when)
            ]
    for other, when in granted[line["name"]]:
        if overlap(time, when) and are_rivals(job, other):
            section = next(each for each in other["sections"] if each in job["sections"])
            conflicts.append(
                {"type": "incompatible", "job": other["id"], "section": section, "time": when}
            )
    closed = joined(when for _, when in granted[line["name"]])
    used = minutes_by_year(closed)
    for year, total in minutes_by_year(joined(closed + [time])).items():
        if total > line["allowance_minutes"]:
            needed, left = total - used[year], line["allowance_minutes"] - used[year]
            conflicts.append({"type": "allowance", "year": year, "needed": needed, "left": left})
    return conflicts


def check_refusal(refusal, job, lines, granted):
    usable = [
        {"start": max(w["start"], job["not_before"]), "end": min(w["end"], job["deadline"])}
        for w in lines[job["line"]]["windows"]
    ]
    longest = max(map(length, usable), default=0)
    if longest < job["minutes"]:
        assert refusal == {"reason": "no_window", "id": job["id"], "longest_minutes": longest}
        return

    assert (refusal["reason"], refusal["id"]) == ("blocked", job["id"])
    time = refusal["best_time"]
    assert length(time) == job["minutes"]
    assert any(each["start"] <= time["start"] and time["end"] <= each["end"] for each in usable)
    conflicts = expected_conflicts(job, time, lines, granted)
    assert conflicts and sorted(refusal["conflicts"], key=str) == sorted(conflicts, key=str)


def check_refusals(plan, lines, jobs):
    """Replays the plan, and checks each refusal against the jobs that were granted before it."""
    times = {entry["id"]: entry["time"] for each in plan["closures"] for entry in each["jobs"]}
    refusals, granted = iter(plan["refused"]), defaultdict(list)
    for job in sorted(jobs.values(), key=lambda job: (job["deadline"], -job["minutes"], job["id"])):
        if job["id"] in times:
            granted[job["line"]].append((job, times[job["id"]]))
        else:
            check_refusal(next(refusals), job, lines, granted)


def check(given, plan):
    lines = {line["name"]: {**line, "windows": joined(line["windows"])} for line in given["lines"]}
    jobs = {job["id"]: job for job in given["jobs"]}
    closed, by_year, by_team = defaultdict(list), Counter(), Counter()
    for closure in plan["closures"]:
        check_closure(closure, lines[closure["line"]], jobs)
        closed[closure["line"]].append(closure["time"])
        for entry in closure["jobs"]:
            by_team[entry["team"]] += entry["minutes_charged"]
        for year, minutes in minutes_by_year([closure["time"]]).items():
            by_year[closure["line"], year] += minutes

    starts = [closure["time"]["start"] for closure in plan["closures"]]
    assert starts == sorted(starts)
    for name, line in lines.items():
        assert joined(closed[name]) == closed[name]
        assert not any(overlap(a, b) for a in closed[name] for b in closed[line["diversion"]])
    assert all(used <= lines[name]["allowance_minutes"] for (name, _), used in by_year.items())
    assert {(r["line"], r["year"]): r["minutes_closed"] for r in plan["allowances"]} == by_year
    assert len(plan["allowances"]) == len(by_year)
    assert all(r["allowance"] == lines[r["line"]]["allowance_minutes"] for r in plan["allowances"])
    assert [row["team"] for row in plan["teams"]] == sorted(by_team)
    assert {row["team"]: row["minutes"] for row in plan["teams"]} == by_team
    granted = [entry["id"] for closure in plan["closures"] for entry in closure["jobs"]]
    assert sorted(granted + [refusal["id"] for refusal in plan["refused"]]) == sorted(jobs)
    check_refusals(plan, lines, jobs)
    return len(granted)

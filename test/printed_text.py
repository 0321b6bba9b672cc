"""Works out the text report that should go with a JSON report, which printed_plan.py checks."""


def table(heading, rows, number_columns):
    if not rows:
        return ["None"]
    rows = [heading] + [[str(cell) for cell in row] for row in rows]
    widths = [max(map(len, column)) for column in zip(*rows)]
    pads = [str.ljust] * (len(heading) - number_columns) + [str.rjust] * number_columns
    return ["  ".join(pad(*cell) for pad, *cell in zip(pads, row, widths)) for row in rows]


def minutes(count):
    return "1 minute" if count == 1 else f"{count:,} minutes"


def from_and_to(period):
    return f"from {period['start']} to {period['end']}"


def closure_rows(closure):
    time = closure["time"]
    yield [closure["line"], "", time["start"], time["end"], closure["minutes"]]
    for job in closure["jobs"]:
        time = job["time"]
        yield [f"  {job['id']}", job["team"], time["start"], time["end"], job["minutes_charged"]]


def describe(conflict, job, jobs):
    if conflict["type"] == "allowance":
        return (
            f"it needed {minutes(conflict['needed'])} of the {conflict['year']} allowance, "
            f"which had {conflict['left']} left"
        )
    other, when = jobs[conflict["job"]], from_and_to(conflict["time"])
    if conflict["type"] == "diversion":
        return (
            f"{conflict['line']} can't be closed with {job['line']}, "
            f"and {other['id']} closes it {when}"
        )
    return (
        f"{other['id']} ({other['activity']}) is incompatible, "
        f"and has {conflict['section']} {when}"
    )


def refusal_lines(refusal, jobs):
    job = jobs[refusal["id"]]
    wanted = f"{minutes(job['minutes'])} on {job['line']} by {job['deadline']}"
    yield f"{job['id']} ({job['team']}): {wanted}"
    if refusal["reason"] == "blocked":
        yield f"  Its best time would be {from_and_to(refusal['best_time'])}, but:"
        for conflict in refusal["conflicts"]:
            yield f"  - {describe(conflict, job, jobs)}"
    elif refusal["longest_minutes"] == 0:
        yield "  The line has no window between the job's dates."
    else:
        longest = minutes(refusal["longest_minutes"])
        yield f"  The longest window between the job's dates is {longest}."


def check_text(given, plan, text):
    jobs = {job["id"]: job for job in given["jobs"]}
    closures = [row for closure in plan["closures"] for row in closure_rows(closure)]
    refused = [line for refusal in plan["refused"] for line in refusal_lines(refusal, jobs)]
    teams = [[row["team"], row["minutes"]] for row in plan["teams"]]
    columns = ["line", "year", "minutes_closed", "allowance"]
    usage = [[row[column] for column in columns] for row in plan["allowances"]]
    expected = [
        *["CLOSURES", *table(["Line and jobs", "Team", "From", "To", "Charged"], closures, 1), ""],
        *["REFUSED", *(refused or ["None"]), ""],
        *["CHARGES", *table(["Team", "Minutes"], teams, 1), ""],
        *["ALLOWANCES", *table(["Line", "Year", "Closed", "Allowed"], usage, 2), ""],
    ]
    printed = text.split("\n")
    for line, expected_line in zip(printed, expected):
        assert line == expected_line, f"expected {expected_line!r}, but got {line!r}"
    assert len(printed) == len(expected)

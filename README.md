# Track Closure Hours

A library that shares a railway's closure hours among inspection and repair teams, and a small
command that drives it. Given the lines and the jobs, it returns a closure list, each team's charge
and the conflict behind each refused job.

- Jobs are answered by earliest deadline, then longest first, then by id.
- Each gets the time that closes its line for the fewest extra minutes, and the earliest such time.
  So it joins or lengthens a closure where that saves minutes. A granted job is never moved.
- A closure's minutes are divided among its jobs in proportion to their lengths.
- A refused job is told that no window is long enough, or else its best time and all that was in
  the way then: a closed diversion, an incompatible job or the allowance.

## The command

    stet build
    tmp/main examples/march.json           # prints examples/march.txt
    tmp/main --json < examples/march.json  # prints examples/march.plan.json

It exits with 0 when it has printed a plan, even one with refusals, with 2 for a mistake in the
input, and with 3 if the output was lost. The input is a JSON object with these three fields:

| Field | What it lists |
|-|-|
| `activities` | The names of all the kinds of work. |
| `lines` | Each line's `name`, `sections`, `allowance_minutes` for a calendar year, the `windows` in which it may close, each with a `start` and an `end`, and optionally its `diversion`. |
| `jobs` | Each job's `id`, `team`, `line`, `sections`, `activity`, `minutes` and `deadline`, and optionally its `not_before` time and the activities that it's `incompatible` with. |

Times are written as `2027-03-06 23:00`, on a clock without summer time. A plan for 20,000 jobs on
200 lines takes under a second. The time grows with the square of the number of jobs on one line.

## The library

Start at src/planner.stet. Nothing that it uses reads or writes files. From a module in src/:

```stet
import ./calendar { Span, Time }
import ./jobs { Job }
import ./network { Line, Network }
import ./planner
import ./statement

fn at(text: Str) -> Time { calendar.parse_time(text) else panic("not a time") }

test "a late request shares the night" {
  night = Span { start: at("2027-03-06 23:00"), end: at("2027-03-07 05:00") }
  coast = Line { name: "Coast", sections: ["Viaduct"], allowance: 480, windows: [night] }
  bridge = Job {
    id: "B1",
    team: "Bridges",
    line: "Coast",
    sections: ["Viaduct"],
    activity: "inspection",
    minutes: 240,
    deadline: night.end,
  }

  var plan = planner.plan(Network([coast], ["inspection"]), [bridge])
  expect plan.request(Job { ..bridge, id: "S1", team: "Signals", minutes: 120 }) is :granted(_)
  expect statement.team_totals(plan.schedule).map(total => total.minutes) == [160, 80]
}
```

`plan.answers` has each job's outcome. `statement` also has `closure_list` and `allowance_usage`.

## What's proved

These hold for every plan that the library returns:

- A line and its diversion are never closed together.
- Incompatible jobs never share a section at the same time.
- Each closure's charges add up exactly to its length, and the teams' totals to all the minutes
  closed. A charge is within a minute of the job's exact share, and never above the job's length.
- No line is closed for longer than its allowance in any year.
- A granted job has all its minutes, between its dates, inside a window and inside a closure. A line
  is only closed while a granted job is at work on it.
- `plan` gives every job one answer, in order of deadline. A later request changes no earlier one.
- The reason for a refusal is true: no window had room, or each conflict named was there.

## What's only tested

- That a job gets the best time, and is blocked only if every time has a conflict. This, the order
  of jobs with the same deadline and the completeness of each list of conflicts are compared with
  a planner that tries every minute.
- That each charge goes to the right team's total, who gets a leftover minute, and that the table
  of allowances leaves out no year.
- Where each year begins, that windows which touch are joined, and which inputs are errors.
- Reading the input and printing the plan. test/large.py checks the rules again on the printed JSON.

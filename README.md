# Track Closure Hours

A library that shares a railway's closure hours among inspection and repair teams, and a small
command that drives it. Given the lines and the jobs, it returns a closure list, each team's charge
and the conflict behind each refused job.

- Jobs are answered by earliest deadline, then longest first, then by id.
- Each gets the time that closes its line for the fewest extra minutes, and the earliest such time.
  So it joins or lengthens a closure where that saves minutes. A granted job is never moved.
- A closure's minutes are divided among its jobs in proportion to their lengths.
- A refused job is told that no window is long enough, or else its best time and all that was in
  the way then: a closed diversion, an incompatible job or the allowance.

## The command

    stet build src/closure-hours/main.stet -o tmp/main
    tmp/main examples/march.json           # prints examples/march.txt
    tmp/main --json < examples/march.json  # prints examples/march.plan.json

It exits with 0 when it has printed a plan, even one with refusals, with 2 for a mistake in the
input, and with 3 if the output was lost. The input is a JSON object with these three fields:

| Field | What it lists |
|-|-|
| `activities` | The names of all the kinds of work. |
| `lines` | Each line's `name`, `sections`, `allowance_minutes` for a calendar year, the `windows` in which it may close, each with a `start` and an `end`, and optionally its `diversion`. |
| `jobs` | Each job's `id`, `team`, `line`, `sections`, `activity`, `minutes` and `deadline`, and optionally its `not_before` time and the activities that it's `incompatible` with. |

Times are written as `2027-03-06 23:00`, on a clock without summer time. A plan for 20,000 jobs on
200 lines takes about a second, however far off their deadlines are. The time grows with the square
of the number of jobs on one line, so 20,000 there take about 20 seconds. Jobs that each list
hundreds of sections are slow too, and a job that's refused has tried every window up to its
deadline.

## The library

Add it to your project with `stet add DIR rail/closure_hours`, where DIR is this folder. It needs no
permissions, since it doesn't read or write anything.

```stet
import rail/closure_hours
import rail/closure_hours/calendar { Span, Time }
import rail/closure_hours/jobs { Job }
import rail/closure_hours/network { Line, Network }
import rail/closure_hours/statement

fn at(text: Str) -> Time { calendar.parse_time(text) else panic("not a time") }

test "a late request shares the night" {
  night = Span { start: at("2027-03-06 23:00"), end: at("2027-03-07 05:00") }
  coast = Line { name: "Coast", sections: ["Viaduct"], allowance: 480, windows: [night] }
  bridge = Job {
    id: "B1",
    team: "Bridges",
    line: "Coast",
    sections: ["Viaduct"],
    activity: "inspection",
    minutes: 240,
    deadline: night.end,
  }

  var plan = closure_hours.plan(Network([coast], ["inspection"]), [bridge])
  expect plan.request(Job { ..bridge, id: "S1", team: "Signals", minutes: 120 }) is :granted(_)
  expect statement.team_totals(plan.schedule).map(total => total.minutes) == [160, 80]
}
```

`plan.answers` has each job's outcome. `statement` also has `closure_list` and `allowance_usage`.
To read the code, start at closure_hours.stet.

## What's proved

These hold for every plan that the library returns, from `plan` or after `Plan.request`. Windows
that touch or overlap count as one.

- A line and its diversion are never closed together.
- Incompatible jobs never share a section at the same time.
- No line is closed for longer than its allowance in any year.
- A granted job has all its minutes, between its dates, inside a window and inside a closure, and is
  booked just once. A line is only closed while a granted job is at work on it.
- A job is refused only if it fits nowhere beside the jobs that were granted before it.
- A granted job got the free time that closed its line for the fewest extra minutes, and the
  earliest such time.
- The reason for a refusal was true at the job's turn. Either its longest window is just as long as
  it says, and too short, or the conflicts named are all that were in the way at the time named.
- `plan` gives every job one answer, in order of urgency. A later request changes no earlier answer.
- A network or a job is turned away as an error exactly when it breaks one of the library's rules
  for input, which are in NOTES.md.

These hold for the lists that `statement` returns, which both reports are printed from:

- The closure list has each closure once, earliest first, and each has just its own jobs.
- Each closure's charges add up exactly to its length. A charge is within a minute of the job's
  exact share, and never above the job's length.
- Each team in the closure list has one total, which is the sum of its own jobs' charges. The totals
  add up to all the minutes closed.
- Each row in the table of allowances is right, and no year in which a line closes is left out.

The proofs stop at the library's values, so they don't cover reading or printing. They're about
calls that return, and don't rule out a panic. A few sums and times, and that a closure has a job to
charge, are checked at run time.

## What's only tested

- That the time named in a refusal is the nearest miss. This is compared with a planner that tries
  every minute, on small railways around one New Year.
- Who gets a leftover minute, the order of the jobs in a closure and of the teams, and that the
  table of allowances repeats no row.
- Where each year begins, which is tried for every year.
- Which mistake an error names, and which section a refusal names if a rival holds several.
- Reading the input and printing the plan. test/large.py and test/crowded.py run the built command
  on large railways and on small, crowded ones. They check the rules again on the printed JSON, work
  out each charge and each refusal's reason afresh, and compare every line of the text report with
  the JSON. They need python3.
- That far-off deadlines don't slow the planning of jobs that fit (test/spare_time.py), and that the
  example above works in a project of its own (test/library.sh).

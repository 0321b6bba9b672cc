# Notes

## Open questions
SPEC.md is a short brief, so these are my readings of it.

- **What is urgency?** The earliest deadline goes first. No team or activity has a priority.
- **Is a granted job ever moved to make room?** No. So a job may be refused although a different
  plan would have fitted everyone. If the allowance covers one night, an urgent job that could take
  either of two takes the first, and a job that needs the second is refused, though they could have
  shared it. Moving jobs within their dates would grant more, but change times already given out.
- **How are shared minutes divided?** In proportion to the lengths of the jobs in the closure, even
  those that only follow one another. Two 120-minute jobs side by side pay 60 each. If a third
  starts as they end, all three pay 80, but if it starts a minute later they pay 60, 60 and 120. The
  alternative is to divide each minute among the jobs at work in it, so that a newcomer never raises
  another team's charge.
- **Which year is an allowance for?** The calendar year, with no carry-over. A closure that runs
  over New Year uses each year's allowance for the minutes that fall in that year.
- **Can a team do two jobs at once?** Yes, since the brief gives no count of crews.
- **Which clock?** One that never changes, such as UTC or standard time. Times have no zone, so
  summer time has to be converted before it's given. If it isn't, a six-hour job is granted from
  23:00 to 05:00 on the night that the clocks go forward, with no warning. The alternative is to
  give the network a time zone.
- **May a job be put in the past?** Yes. Nothing reads today's date, so a job with no `not_before`
  takes last year's window if that's still listed. The alternative is a date to plan from.
- **Are "Signals" and "Signals " one team?** No. Teams aren't declared, so a slip in a name splits a
  team's total over two rows. The alternative is to list the teams, as the activities are.

## Rules that must always hold
1. A line and its diversion are never closed together.
2. Incompatible jobs never share a section at the same time.
3. The minutes charged to teams add up exactly to the minutes closed.
4. No line is closed for longer than its allowance in any year.
5. A granted job gets all its minutes, by its deadline, while its line is closed, and a line only
   closes when it may.
6. Sharing a closure never costs a job more than closing the line alone would.
7. Every job gets one answer. It's refused only if it fits nowhere beside the more urgent jobs, and
   the conflict that's named is real.

## Other rules
- A closure shuts the whole line. Sections only decide which jobs can work at the same time.
- A job runs in one piece, and isn't split over nights. Windows that overlap or touch count as one.
- Times that are back to back don't clash, so a diversion may close in the minute that its line
  opens. Back-to-back jobs on one line are in one closure, and share its charge.
- Two jobs are incompatible if either lists the other's activity. A job may list its own.
- Two lines that divert over the same third line may be closed together.
- A leftover minute goes to the job that lost most by rounding down, or in a tie to the one that
  starts first, and then to the first id. A job that joins a closure changes the others' charges.
- A refused job's best time is the one with the fewest jobs in its way, then the smallest overrun of
  the allowance, then the fewest extra minutes, then the earliest start.
- If a rival is in the way on several sections, a refusal names the first in the rival's list.
- A refusal describes the schedule at that job's turn, so the allowance that it calls left may have
  gone to less urgent jobs since.
- No plan is made if the input repeats a line's name or a job's id, puts a section on two lines,
  makes a line its own diversion, has a job with no section, or names an unknown line, section or
  activity. The command also turns away unknown fields and blank names. Names are compared exactly.
- A job whose deadline is before its `not_before` isn't an error. It's refused for want of a window.

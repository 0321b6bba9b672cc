# Notes

## Open questions
SPEC.md is a short brief, so these are my readings of it.

- **What is urgency?** The earliest deadline goes first. No team or activity has a priority.
- **Is a granted job ever moved to make room?** No. So a job may be refused although a different
  plan would have fitted everyone.
- **How are shared minutes divided?** In proportion to the lengths of the jobs in the closure.
- **Which year is an allowance for?** The calendar year, with no carry-over. A closure that runs
  over New Year uses each year's allowance for the minutes that fall in that year.
- **Can a team do two jobs at once?** Yes, since the brief gives no count of crews.
- **Which clock?** One that never changes, such as UTC or standard time. Times have no zone, so
  summer time has to be converted before it's given.

## Rules that must always hold
1. A line and its diversion are never closed together.
2. Incompatible jobs never share a section at the same time.
3. The minutes charged to teams add up exactly to the minutes closed.
4. No line is closed for longer than its allowance in any year.
5. A granted job gets all its minutes, by its deadline, while its line is closed, and a line only
   closes when it may.
6. Sharing a closure never costs a job more than closing the line alone would.
7. Every job gets one answer. It's refused only if it fits nowhere beside the more urgent jobs, and
   the conflict that's named is real.

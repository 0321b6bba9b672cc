// Writes a plan for people to read.
import closure_hours { Answer, Plan }
import printf
import unicode
import closure_hours/calendar { Span, format_time }
import closure_hours/jobs { Job }
import closure_hours/schedule { Conflict, Schedule }
import closure_hours/statement

pub fn write(plan: Plan) -> Text {
  [
    "CLOSURES\n" + closure_table(plan.schedule),
    "REFUSED\n" + refusals(plan),
    "CHARGES\n" + team_table(plan.schedule),
    "ALLOWANCES\n" + allowance_table(plan.schedule),
  ].join("\n")
}

fn closure_table(schedule: Schedule) -> Text {
  var rows = List<List<Text>>()
  for closure in statement.closure_list(schedule) {
    rows.push([closure.line, ""] + time_cells(closure.span) + ["{closure.span.minutes()}"])
    for charge in closure.charges {
      job = charge.booking.job
      rows.push(["  {job.id}", job.team] + time_cells(charge.booking.span) + ["{charge.minutes}"])
    }
  }

  with_heading(["Line and jobs", "Team", "From", "To", "Charged"], rows, [
    :left,
    :left,
    :left,
    :left,
    :right,
  ])
}

fn time_cells(span: Span) -> List<Text> { [format_time(span.start), format_time(span.end)] }

fn team_table(schedule: Schedule) -> Text {
  rows: List<List<Text>> =
    statement.team_totals(schedule).map(total => [total.team, "{total.minutes}"])
  with_heading(["Team", "Minutes"], rows, [:left, :right])
}

fn allowance_table(schedule: Schedule) -> Text {
  rows: List<List<Text>> = statement.allowance_usage(schedule).map(usage => {
    [usage.line, "{usage.year}", "{usage.minutes_closed}", "{usage.allowance}"]
  })

  with_heading(["Line", "Year", "Closed", "Allowed"], rows, [:left, :left, :right, :right])
}

fn with_heading(heading: List<Text>, rows: List<List<Text>>, alignments: [unicode.Align]) -> Text {
  if rows.is_empty() { "None\n" } else { unicode.format_table([heading] + rows, alignments) }
}

fn refusals(plan: Plan) -> Text {
  lines = plan.answers.flat_map(answer => refusal_lines(answer))
  if lines.is_empty() { return "None\n" }
  lines.map(line => printf.replace_control_chars(line) + "\n").join("")
}

// A job that was granted has none.
fn refusal_lines(answer: Answer) -> List<Text> {
  job = answer.job
  title =
    "{job.id} ({job.team}): {minutes(job.minutes)} on {job.line} by {format_time(job.deadline)}"
  match answer.outcome {
    :granted(_) => []
    :no_window(0) => [title, "  The line has no window between the job's dates."]
    :no_window(longest) => [
      title,
      "  The longest window between the job's dates is {minutes(longest)}.",
    ]
    :blocked(nearest, conflicts) => {
      lines: List<Text> = [title, "  Its best time would be {from_and_to(nearest)}, but:"]
      lines + conflicts.map(conflict => "  - {describe(conflict, job)}")
    }
  }
}

fn describe(conflict: Conflict, job: Job) -> Text {
  match conflict {
    :diversion(other) => "{other.job.line} can't be closed with {job.line}, "
      + "and {other.job.id} closes it {from_and_to(other.span)}"
    :incompatible(other, section) => "{other.job.id} ({other.job.activity}) is incompatible, "
      + "and has {section} {from_and_to(other.span)}"
    :allowance(overrun) => "it needed {minutes(overrun.needed)} of the {overrun.year} allowance, "
      + "which had {overrun.left} left"
  }
}

fn from_and_to(span: Span) -> Text { "from {format_time(span.start)} to {format_time(span.end)}" }

fn minutes(count: Int) -> Text { count.with_noun("minute", "minutes") }

// Writes a plan for other programs to read.
import closure_hours { Answer, Plan }
import json { Json }
import closure_hours/calendar { Span, format_time }
import closure_hours/schedule { Conflict, Overrun }
import closure_hours/statement { ListedClosure, TeamTotal, Usage }

data Report is Json {
  closures: List<ClosureEntry>,
  refused: List<Refusal>,
  teams: List<TeamTotal>,
  allowances: List<Usage>,
}

data Period { start: Text, end: Text }
data ClosureEntry { line: Text, time: Period, minutes: Int, jobs: List<JobEntry> }
data JobEntry { id: Text, team: Text, time: Period, minutes_charged: Int }

type Refusal = no_window(NoWindow) | blocked(Blocked)
data NoWindow { id: Text, longest_minutes: Int }
data Blocked { id: Text, best_time: Period, conflicts: List<ConflictEntry> }

type ConflictEntry = diversion(DiversionEntry) | incompatible(SectionEntry) | allowance(Overrun)
data DiversionEntry { job: Text, line: Text, time: Period }
data SectionEntry { job: Text, section: Text, time: Period }

Refusal is Json { tag = :member("reason") }
ConflictEntry is Json { tag = :member("type") }

pub fn write(plan: Plan) -> Text {
  report = Report {
    closures: statement.closure_list(plan.schedule).map(closure => closure_entry(closure)),
    refused: plan.answers.filter_map(answer => refusal(answer)),
    teams: statement.team_totals(plan.schedule),
    allowances: statement.allowance_usage(plan.schedule),
  }

  json.pretty(json.encode(report)) + "\n"
}

fn period(span: Span) -> Period {
  Period { start: format_time(span.start), end: format_time(span.end) }
}

fn closure_entry(closure: ListedClosure) -> ClosureEntry {
  ClosureEntry {
    line: closure.line,
    time: period(closure.span),
    minutes: closure.span.minutes(),
    jobs: closure.charges.map(charge => JobEntry {
      id: charge.booking.job.id,
      team: charge.booking.job.team,
      time: period(charge.booking.span),
      minutes_charged: charge.minutes,
    }),
  }
}

fn refusal(answer: Answer) -> Refusal? {
  match answer.outcome {
    :granted(_) => none
    :no_window(longest) => :no_window(NoWindow { id: answer.job.id, longest_minutes: longest })
    :blocked(nearest, conflicts) => :blocked(Blocked {
      id: answer.job.id,
      best_time: period(nearest),
      conflicts: conflicts.map(conflict => conflict_entry(conflict)),
    })
  }
}

fn conflict_entry(conflict: Conflict) -> ConflictEntry {
  match conflict {
    :diversion(other) => :diversion(DiversionEntry {
      job: other.job.id,
      line: other.job.line,
      time: period(other.span),
    })
    :incompatible(other, section) =>
      :incompatible(SectionEntry { job: other.job.id, section, time: period(other.span) })
    :allowance(overrun) => :allowance(overrun)
  }
}

// The library's entry point. `plan` answers a list of jobs in order of urgency, and `Plan.request`
// fits in one more.
pub module

import ./calendar { Minutes, Span }
import ./closures { Booking }
import ./jobs { Job }
import ./line_schedule { is_as_requested, is_on }
import ./network { Network }
import ./schedule { Conflict, Schedule }
import ./src/search

pub type Outcome =
  | granted(Span)
  | no_window(longest: Minutes)  // The line can't close for long enough between the job's dates.
  | blocked(nearest: Span, conflicts: List<Conflict>)  // What was in the way of the nearest miss.

pub data Answer { job: Job, outcome: Outcome }

pub type Plan {
  pub readonly schedule: Schedule,
  pub readonly answers: List<Answer>,  // These are in the order in which they were decided.
  job_ids: Set<Text>,
}
  claim holds_just(@schedule, @answers)
  // No job is answered twice.
  claim @answers.all_distinct(answer => answer.job.id)
  claim every id: Text { @job_ids.has(id) == is_answered(id, @answers) }
  // A job is never blocked without a conflict to show for it.
  claim every answer in @answers {
    if answer.outcome is :blocked(_, conflicts) { not conflicts.is_empty() }
  }
  // Each answer is right for a schedule of just the jobs that were granted before it.
  claim every i, answer in @answers { was_right(answer, @schedule.network, @answers[..i]) }

spec fn is_answered(id: Text, answers: [Answer]) -> Bool {
  any answer in answers { answer.job.id == id }
}

// The schedule has every job that was granted, at the time that it was told, and no other job.
spec fn holds_just(schedule: Schedule, answers: [Answer]) -> Bool {
  every booking: Booking {
    schedule.has(booking) == any answer in answers { grants(answer, booking) }
  }
}

spec fn grants(answer: Answer, booking: Booking) -> Bool {
  answer.job == booking.job.value and answer.outcome == :granted(booking.span)
}

spec fn was_right(answer: Answer, network: Network, earlier: [Answer]) -> Bool {
  opaque
  any schedule: Schedule {
    schedule.network == network and holds_just(schedule, earlier) and is_right(answer, schedule)
  }
}

spec fn is_right(answer: Answer, schedule: Schedule) -> Bool {
  any line in 0..schedule.lines.size {
    is_on(answer.job, schedule.lines[line].line)
      and is_explained(schedule, line, answer.job, answer.outcome)
  }
}

spec fn is_explained(schedule: Schedule, line: Size, job: Job, outcome: Outcome) -> Bool {
  require line < schedule.lines.size

  own = schedule.lines[line]
  fits_nowhere = every span: Span { not schedule.fits(line, job, span) }
  match outcome {
    :granted(span) => schedule.fits(line, job, span) and every other: Span {
      if schedule.fits(line, job, other) { search.is_no_worse(own, span, other) }
    }
    :no_window(longest) =>
      fits_nowhere and longest < job.minutes and is_longest(longest, own.line.windows, job)
    :blocked(span, conflicts) => {
      if span.minutes() != job.minutes { return false }
      booking = Booking { job: Frozen.of(job), span }
      fits_nowhere
        and is_as_requested(booking, own.line)
        and schedule.names_all(conflicts, line, booking)
        and every conflict in conflicts { schedule.is_real(conflict, line, booking) }
    }
  }
}

// Some window has just this many minutes between the job's dates, and none has more.
spec fn is_longest(longest: Minutes, windows: [Span], job: Job) -> Bool {
  (longest == 0 or any window in windows { job.minutes_available(window) == longest })
    and every window in windows { job.minutes_available(window) <= longest }
}

// The job has a section, and only names what the network has.
spec fn makes_sense(job: Job, network: Network) -> Bool {
  (any line in network.lines { is_on(job, line) })
    and not job.sections.is_empty()
    and network.activities.has(job.activity)
    and every activity in job.incompatible { network.activities.has(activity) }
}

// A job that doesn't make sense on this network, as opposed to one that doesn't fit.
pub data InvalidJob { id: Text, problem: JobProblem }

pub type JobProblem =
  | repeated_id
  | unknown_line(Text)
  | no_sections
  | unknown_section(Text)
  | unknown_activity(Text)

pub InvalidJob is Shown {
  fn text(self) -> LogLine {
    match @problem {
      :repeated_id => "two jobs have the id {@id}"
      :unknown_line(line) => "job {@id} is on an unknown line, {line}"
      :no_sections => "job {@id} has no sections"
      :unknown_section(section) => "job {@id} needs section {section}, which isn't on its line"
      :unknown_activity(activity) => "job {@id} names an unknown activity, {activity}"
    }
  }
}

pub fn plan(network: Network, requested: [Job]) -> Plan fails InvalidJob {
  // Valid input always gets a plan, and other input never does.
  claim succeeds
    == (requested.all_distinct(job => job.id)
      and every job in requested { makes_sense(job, network) })

  // Every job gets one answer, in order of urgency. So by the claims on Plan, a job is only refused
  // if it fits nowhere beside those that are more urgent.
  claim if succeeds {
    result.schedule.network == network
      and is_permutation(result.answers.map(answer => answer.job), requested)
      and every j in 0..result.answers.size {
        every i in 0..j {
          jobs.may_go_before(result.answers[i].job, result.answers[j].job)
        }
      }
  }

  queue = jobs.by_urgency(requested)
  prove queue.all_distinct(job => job.id) == requested.all_distinct(job => job.id)
  var planned = Plan(network)
  for at, job in queue {
    invariant planned.answers.map(answer => answer.job) == queue[..at]
    invariant every done in queue[..at] { makes_sense(done, network) }

    _ = planned.request(job)
  }

  planned
}

pub fn Plan.new(network: Network) -> Plan {
  claim result.schedule.network == network and result.answers.is_empty()

  Plan { schedule: Schedule(network), answers: [], job_ids: Set() }
}

// Grants the job if it fits around those that have been granted, however urgent it is.
pub fn Plan.request(edit self, job: Job) -> Outcome fails InvalidJob {
  claim @schedule.network == old @schedule.network
  claim succeeds == (makes_sense(job, @schedule.network) and not is_answered(job.id, old @answers))

  // No earlier answer changes.
  claim if succeeds { @answers == old @answers + [Answer { job, outcome: result }] }
  claim if fails { identical(self, old self) }

  claim if succeeds { is_right(Answer { job, outcome: result }, old @schedule) }

  line = @find_line(job) catch problem { fail InvalidJob { id: job.id, problem } }
  outcome = decide(edit @schedule, line, job)
  @job_ids.add(job.id)
  @answers.push(Answer { job, outcome })
  outcome
}

// Checks the job, and returns the index of its line.
fn Plan.find_line(self, job: Job) -> Size {
  claim succeeds == (makes_sense(job, @schedule.network) and not is_answered(job.id, @answers))
  claim if succeeds {
    result < @schedule.lines.size and is_on(job, @schedule.lines[result].line)
  }

  if @job_ids.has(job.id) { fail JobProblem.repeated_id }
  index = @schedule.lines.find_where(each => each.line.name == job.line)
    else fail JobProblem.unknown_line(job.line)

  // With no section, a job would slip past every incompatibility.
  if job.sections.is_empty() { fail JobProblem.no_sections }
  for section in job.sections {
    if not @schedule.lines[index].line.sections.has(section) {
      fail JobProblem.unknown_section(section)
    }
  }

  for activity in [job.activity] + job.incompatible {
    if not @schedule.network.activities.has(activity) { fail JobProblem.unknown_activity(activity) }
  }

  index
}

fn decide(edit schedule: Schedule, line: Size, job: Job) -> Outcome {
  require line < schedule.lines.size
  proved require is_on(job, schedule.lines[line].line)
  proved require every booking: Booking {
    if schedule.has(booking) { booking.job.id != job.id }
  }

  claim schedule.network == old schedule.network
  claim every booking: Booking {
    schedule.has(booking)
      == ((old schedule).has(booking) or grants(Answer { job, outcome: result }, booking))
  }

  claim if result is :blocked(_, conflicts) { not conflicts.is_empty() }
  claim is_explained(old schedule, line, job, result)

  span = search.best_span(schedule, line, job) else {
    windows = schedule.lines[line].line.windows
    return :no_window(windows.map(window => job.minutes_available(window)).max() else 0)
  }

  conflicts = schedule.book(line, Booking { job: Frozen.of(job), span })
  if conflicts.is_empty() { :granted(span) } else { :blocked(span, conflicts) }
}

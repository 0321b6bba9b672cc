// The work that teams ask to do, and which jobs can't be done side by side.
pub module

import ./calendar { Minutes, Span, Time }

pub type JobMinutes = Minutes where it > 0

pub data Job {
  id: Text,
  team: Text,
  line: Text,
  sections: List<Text>,  // The job occupies all of these for all of its time.
  activity: Text,
  minutes: JobMinutes,
  deadline: Time,                 // The job has to be finished by then.
  not_before: Time = 0,           // The job can't start before this.
  incompatible: List<Text> = [],  // The activities that can't share a section with it.
}

// How much of a window falls between the job's dates.
pub fn Job.minutes_available(self, window: Span) -> Minutes {
  claim every span: Span {
    if window.contains(span) and @not_before <= span.start and span.end <= @deadline {
      span.minutes() <= result
    }
  }

  // That many minutes are really there.
  spec start = max(window.start, @not_before)
  claim result == 0 or start + result <= min(window.end, @deadline)

  max(min(window.end, @deadline) - max(window.start, @not_before), 0)
}

// Whether the jobs can't share a section. It's enough for either of them to say so.
pub fn Job.is_incompatible_with(self, other: Job) -> Bool {
  @incompatible.has(other.activity) or other.incompatible.has(@activity)
}

// Returns a section that keeps the jobs from running at the same time, if there is one.
pub fn Job.contested_section(self, other: Job) -> Str? {
  claim (result is not none) == are_rivals(self, other)
  claim if result is some(section) { @sections.has(section) and other.sections.has(section) }

  if not @is_incompatible_with(other) { return none }
  try @sections.first_where(section => other.sections.has(section))
}

// The jobs have a section in common, and one of them rules out the other's activity.
pub spec fn are_rivals(a: Job, b: Job) -> Bool {
  (a.incompatible.has(b.activity) or b.incompatible.has(a.activity))
    and any section in a.sections { b.sections.has(section) }
}

pub spec fn may_go_before(a: Job, b: Job) -> Bool {
  if a.deadline != b.deadline { return a.deadline < b.deadline }
  if a.minutes != b.minutes { return a.minutes > b.minutes }
  a.id <= b.id
}

// Puts the most urgent job first: the earliest deadline, and then the longest job, which is the
// hardest to fit. The id settles ties, so the order in which teams applied makes no difference.
pub fn by_urgency(jobs: [Job]) -> List<Job> {
  claim is_permutation(result, jobs)
  claim every j in 0..result.size {
    every i in 0..j { may_go_before(result[i], result[j]) }
  }

  jobs.sorted_by(job => (job.deadline, -job.minutes, job.id[..]))
}

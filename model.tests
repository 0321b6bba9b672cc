// Compares the planner with a slow one that tries every minute, on small and crowded railways. The
// model uses the library's records, but none of its rules.
import random
import ./calendar { Span, Time, year_span }
import ./closure_hours { Outcome, plan }
import ./jobs { Job }
import ./network { Line, Network }

// Everything happens within 20 minutes of New Year, so that many jobs use two years' allowances.
const new_year = year_span(2028).start
const first_minute = new_year - 20
const last_minute = new_year + 20
const activities: List<Text> = ["survey", "tamping", "welding"]

data Railway { lines: List<Line>, jobs: List<Job> }

fn some_railway(seed: u64) -> Railway {
  var rng = random.new(seed)
  lines = List.filled_by(3, i => some_line(edit rng, i))
  Railway { jobs: List.filled_by(rng.below(12), i => some_job(edit rng, i, lines)), lines }
}

fn some_line(edit rng: random.Rng, index: Int) -> Line {
  diversion = rng.below(3)
  Line {
    name: "line {index}",
    sections: ["north {index}", "south {index}"],
    allowance: rng.below(16),
    windows: List.filled_by(rng.below(6), _ => {
      start = first_minute + rng.below(40)
      Span { start, end: min(start + 1 + rng.below(25), last_minute) }
    }),
    diversion: if diversion == index { none } else { "line {diversion}" },
  }
}

fn some_job(edit rng: random.Rng, index: Int, lines: [Line]) -> Job {
  line = lines[rng.below(3)]
  Job {
    id: "job {rng.below(10)}.{index}",
    team: "team {rng.below(3)}",
    line: line.name,
    sections: if rng.below(3) == 0 { line.sections } else { [line.sections[rng.below(2)]] },
    activity: activities[rng.below(3)],
    minutes: 1 + rng.below(12),
    not_before: first_minute + max(rng.below(50) - 25, 0),
    deadline: last_minute - 3 * rng.below(6),
    incompatible: activities.filter(_ => rng.below(4) == 0),
  }
}

data Work { job: Job, start: Time }

fn Work.is_under_way(self, minute: Int) -> Bool { @start <= minute < @start + @job.minutes }

type Model { lines: List<Line>, granted: List<Work> = [] }

fn Model.line(self, name: Str) -> read Line {
  @lines.first_where(line => line.name == name) else panic("jobs name real lines")
}

fn Model.may_close(self, line: Str, minute: Int) -> Bool {
  @line(line).windows.any(window => window.start <= minute < window.end)
}

fn Model.is_closed(self, line: Str, minute: Int) -> Bool {
  @granted.any(work => work.job.line == line and work.is_under_way(minute))
}

fn minutes_between(start: Int, end: Int) -> List<Int> {
  List.filled_by(end - start, i => start + i)
}

// An outcome in a form that's easy to compare. A job is granted if it has a start and no conflicts.
data Verdict { start: Time?, conflicts: List<Text> = [], longest: Int = 0 }

// Returns what it would cost to do this work, and all that's against it.
fn Model.judge(self, work: Work) -> ((Int, Int, Int), Verdict) {
  (job, line) = (work.job, @line(work.job.line))
  minutes = minutes_between(work.start, work.start + job.minutes)
  var conflicts = List<Text>()
  for other in @granted.filter(other => minutes.any(minute => other.is_under_way(minute))) {
    if line.diversion == other.job.line or @line(other.job.line).diversion == line.name {
      conflicts.push("diversion {other.job.id}")
    }

    if job.sections.any(section => other.job.sections.has(section))
        and (job.incompatible.has(other.job.activity) or other.job.incompatible.has(job.activity)) {
      conflicts.push("incompatible {other.job.id}")
    }
  }

  jobs_in_the_way = conflicts.size
  newly_closed = minutes.filter(minute => not @is_closed(line.name, minute))
  var over = 0
  for (year, start, end) in [(2027, first_minute, new_year), (2028, new_year, last_minute)] {
    needed = newly_closed.count(minute => start <= minute < end)
    left =
      line.allowance - minutes_between(start, end).count(minute => @is_closed(line.name, minute))
    if needed > left {
      conflicts.push("allowance {year} {needed} {left}")
      over += needed - left
    }
  }

  (
    (jobs_in_the_way, over, newly_closed.size),
    Verdict { start: work.start, conflicts: conflicts.sorted() },
  )
}

fn Model.request(edit self, job: Job) -> Verdict {
  var options = List<((Int, Int, Int), Verdict)>(), longest = 0, run = 0
  for minute in job.not_before..job.deadline {
    run = if @may_close(job.line, minute) { run + 1 } else { 0 }
    longest = max(longest, run)
    if run >= job.minutes {
      options.push(@judge(Work { job, start: minute + 1 - job.minutes }))
    }
  }

  (_, verdict) = options.min_by(option => option.0) else return Verdict { start: none, longest }
  if verdict.conflicts.is_empty() and verdict.start is some(start) {
    @granted.push(Work { job, start })
  }

  verdict
}

fn verdict_of(outcome: Outcome) -> Verdict {
  match outcome {
    :granted(span) => Verdict { start: span.start }
    :no_window(longest) => Verdict { start: none, longest }
    :blocked(nearest, conflicts) => {
      names: List<Text> = conflicts.map(conflict => match conflict {
        :diversion(other) => "diversion {other.job.id}"
        :incompatible(other, _) => "incompatible {other.job.id}"
        :allowance(overrun) => "allowance {overrun.year} {overrun.needed} {overrun.left}"
      })

      Verdict { start: nearest.start, conflicts: names.sorted() }
    }
  }
}

// Returns the verdicts, once the planner and the model have agreed on them all.
fn compare(railway: Railway) -> List<Verdict> {
  var planned = plan(Network(railway.lines, activities), railway.jobs)
  var model = Model { lines: railway.lines }
  queue = railway.jobs.sorted_by(job => (job.deadline, -job.minutes, job.id[..]))
  verdicts = queue.map(job => model.request(job))
  expect planned.answers.map(answer => answer.job) == queue
  expect planned.answers.map(answer => verdict_of(answer.outcome)) == verdicts

  for schedule in planned.schedule.lines {
    for minute in first_minute..last_minute {
      closures = schedule.closures.count(closure => closure.span.start <= minute < closure.span.end)
      expect closures == if model.is_closed(schedule.line.name, minute) { 1 } else { 0 }
    }
  }

  // A refused job couldn't have joined a closure that was granted after its turn, either.
  for i, job in queue {
    if planned.answers[i].outcome is :granted(_) { continue }
    expect planned.request(Job { ..job, id: "{job.id} again" }) is not :granted(_)
  }

  verdicts
}

test "the planner agrees with the model" (seed: u64) { _ = compare(some_railway(seed)) }

test "the railways that are compared have plenty of every outcome" {
  var verdicts = List<Verdict>()
  for seed in 0..2000 { verdicts.append(compare(some_railway(u64(seed)))) }

  expect verdicts.count(verdict => verdict.start is none) > 100
  expect verdicts.count(verdict => verdict.start is not none and verdict.conflicts.is_empty()) > 100
  for kind in ["diversion", "incompatible", "allowance 2027", "allowance 2028"] {
    expect verdicts.count(verdict => verdict.conflicts.any(name => name.starts_with(kind))) > 100
  }
}

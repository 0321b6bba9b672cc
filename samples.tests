// Small values for the tests to start from.
import ./calendar { Minutes, Span, Time }
import ./closures { Booking }
import ./jobs { Job, JobMinutes }
import ./network { Line, Network }

pub fn span(start: Time, end: Time) -> Span { Span { start, end } }

// A job that's compatible with any other, for a team with the same name.
pub fn survey(id: Str, minutes: JobMinutes) -> Job {
  Job {
    id,
    team: id,
    line: "coast",
    sections: ["pier"],
    activity: "survey",
    minutes,
    deadline: 10_000,
  }
}

// A job that can't share its section with a survey.
pub fn tamping(id: Str, minutes: JobMinutes) -> Job {
  Job { ..survey(id, minutes), activity: "tamping", incompatible: ["survey"] }
}

pub fn booked(job: Job, start: Time) -> Booking {
  Booking { job: Frozen.of(job), span: span(start, start + job.minutes) }
}

pub fn coast(allowance: Minutes, windows: List<Span>) -> Line {
  Line { name: "coast", sections: ["pier", "cliff"], allowance, windows }
}

// The coast line, which diverts over the inland one. Both have this allowance and these windows.
pub fn two_lines(allowance: Minutes, windows: List<Span>) -> Network {
  Network(
    [
      Line { ..coast(allowance, windows), diversion: "inland" },
      Line { name: "inland", sections: ["moor"], allowance, windows },
    ],
    ["survey", "tamping"],
  )
}

pub fn inland(job: Job) -> Job { Job { ..job, line: "inland", sections: ["moor"] } }
